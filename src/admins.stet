// Adds the admin whom ADMIN_NAME names as the service starts, or gives them a new password.
import error
import settings
import server/account
import server/members
import server/rules
import server/saved_state { Tx }
import ./resets
import ./state { admin_role, database, State }

pub fn set_up() {
  name = settings.text("ADMIN_NAME") else ""
  is_new = database.members().any_by_name(name) is none
  members.add_admin_from_env("ADMIN_NAME", "ADMIN_PASSWORD", database, role: admin_role)

  admin = database.members().any_by_name(name) else return
  if admin.role < admin_role { return }
  password = settings.secret("ADMIN_PASSWORD") else return
  hash = hash_if_changed(database.state().admin_passwords.get(admin.id)) else return
  if is_new {
    return database.change(
      rules.no_caller(),
      (state, _) => state.admin_passwords.put(admin.id, hash),
    )
  }

  replacement = resets.hash_as_at_joining(password.expose(), admin.name) catch e {
    Log.line("ADMIN_PASSWORD can't replace the admin's password")
    fail e
  }

  database.change(rules.no_caller(), (state, tx) => {
    replace_password(edit state, edit tx, admin.id, replacement)
    state.admin_passwords.put(admin.id, hash)
  })

  Log.line("the admin's password was replaced, and their tokens and every reset code were ended")
}

// An admin from an older release has no `last`. Any password counts as new then, since to ignore
// one that is would be worse than to sign them out once.
fn hash_if_changed(last: Text?) -> Text? {
  as_at_joining = account.PasswordRules {}
  known = last else return account.hash_env_password("ADMIN_PASSWORD", as_at_joining)
  account.hash_env_password_if_changed("ADMIN_PASSWORD", as_at_joining, known)
}

// This also ends all of the admin's tokens.
fn replace_password(edit state: State, edit tx: Tx, id: Str, password: members.PasswordHash) {
  claim before members.set_password(id: member) {
    (old tx).members.get(member) is some(found) and found.role >= admin_role
  }

  // Whoever knew the old password may have made any of them.
  claim if succeeds {
    every member: Text { state.reset_codes.row(member) is none }
  }

  if not (tx.members.get(id) is some(member) and member.role >= admin_role) {
    fail error.forbidden()
  }

  state.reset_codes.clear()
  members.set_password(edit tx, id, password, members.allowed_by_app(), database)
}
