// Adds the admin whom ADMIN_NAME names as the service starts, or gives them a new password.
//
// An admin's password is kept as two hashes. The account library checks logins against its own, but
// can only do that in a request. So the state keeps a startup hash, by which the next start tells
// whether ADMIN_PASSWORD has changed.
import error
import settings
import server/account
import server/members { Member }
import server/rules
import server/saved_state { Tx }
import ./accounts
import ./state { admin_role, database, State }

pub fn set_up() {
  name = settings.text("ADMIN_NAME") else ""
  is_new = database.members().any_by_name(name) is none
  members.add_admin_from_env("ADMIN_NAME", "ADMIN_PASSWORD", database, role: admin_role)

  if admin_named(name) is some(admin)
      and settings.secret("ADMIN_PASSWORD") is some(password)
      and new_startup_hash(admin) is some(startup_hash) {
    if is_new {
      record_first_password(admin, startup_hash)
    } else {
      change_password(admin, password, startup_hash)
    }
  }
}

fn admin_named(name: Str) -> Member? {
  member = try database.members().any_by_name(name)
  if member.role >= admin_role { member } else { none }
}

// Returns none if ADMIN_PASSWORD hasn't changed. An admin from an older release has no startup
// hash. Any password counts as new then, since to ignore one that is would be worse than to sign
// them out once.
fn new_startup_hash(admin: Member) -> Text? {
  default_rules = account.PasswordRules {}
  last = database.state().admin_passwords.get(admin.id)
    else return account.hash_env_password("ADMIN_PASSWORD", default_rules)
  account.hash_env_password_if_changed("ADMIN_PASSWORD", default_rules, last)
}

// The library saved the login hash when it added the admin.
fn record_first_password(admin: Member, startup_hash: Str) {
  database.change(
    rules.no_caller(),
    (state, _) => state.admin_passwords.put(admin.id, startup_hash),
  )
}

fn change_password(admin: Member, password: settings.Secret, startup_hash: Str) {
  login_hash = accounts.hash_new_password(password.expose(), admin.name) catch e {
    Log.line("ADMIN_PASSWORD can't replace the admin's password")
    fail e
  }

  database.change(rules.no_caller(), (state, tx) => {
    replace_password(edit state, edit tx, admin.id, login_hash)
    state.admin_passwords.put(admin.id, startup_hash)
  })

  Log.line("the admin's password was replaced, and their tokens and every reset code were ended")
}

// This also ends all of the admin's tokens.
fn replace_password(edit state: State, edit tx: Tx, id: Str, login_hash: members.PasswordHash) {
  claim before members.set_password(id: member) {
    (old tx).members.get(member) is some(found) and found.role >= admin_role
  }

  // Whoever knew the old password may have made any of them.
  claim if succeeds {
    every member: Text { state.reset_codes.row(member) is none }
  }

  if not (tx.members.get(id) is some(member) and member.role >= admin_role) {
    fail error.forbidden()
  }

  state.reset_codes.clear()
  members.set_password(edit tx, id, login_hash, members.allowed_by_app(), database)
}
