// Signing up, logging in and out, and appointing staff.
import error
import unicode
import server/http { Anyone, NoLimit, Request, Response, SignedIn }
import server/members
import server/verbs { HasRole, Verbs }
import ./state { admin_role, database, grower_role, staff_role }

pub fn add_routes(edit router: http.Router<Text>) {
  router.write("POST /logout", log_out)
  router.write("PUT /staff/:name", appoint)
  router.write("DELETE /staff/:name", dismiss)

  // These hash a password, so they get a longer time limit.
  router.with(members.slow, group => {
    group.write("POST /join", join)
    group.write("POST /login", log_in)
  })
}

// server/members limits these two itself.
fn join(_: Anyone<NoLimit>, request: Request) -> Response {
  // Staff give out plots by name, and a letter of another script can look just like a Latin one.
  name = members.login_in(request, "name").name
  error.check(name.is_ascii(), "a name can only have ASCII characters", code: "bad_name")

  // The library takes such a name for an unconfirmed address, so it could never be given a plot.
  error.check(not name.has('@'), "a name can't have an @", code: "bad_name")
  members.sign_up_by_name(request, database)
}

// Refuses a password that joining would. `hash_password` makes each of those checks but this one.
pub fn hash_new_password(password: Str, name: Str) -> members.PasswordHash {
  error.check(
    unicode.name_key(password) != unicode.name_key(name),
    "the password can't be the name that you sign in with",
    code: "bad_password",
  )

  members.hash_password(password, database)
}

fn log_in(_: Anyone<NoLimit>, request: Request) -> Response {
  members.log_in_by_name(request, database)
}

fn log_out(caller: SignedIn<Text>, request: Request) -> Response {
  members.log_out(request, caller, database)
}

fn appoint(admin: HasRole<Text, admin_role>, request: Request, name: Str) -> Response {
  set_role(admin, request, name, staff_role)
}

fn dismiss(admin: HasRole<Text, admin_role>, request: Request, name: Str) -> Response {
  set_role(admin, request, name, grower_role)
}

fn set_role(admin: HasRole<Text, admin_role>, request: Request, name: Str, role: Int) -> Response {
  database.write(request, admin.caller, (state, tx) => {
    member = error.found(tx.members.by_name(name))
    if member.role >= admin_role { fail error.conflict("that's an admin", code: "admin") }

    // Staff see other growers' offers.
    if role >= staff_role and state.plots.count_by(it => it.grower, member.id) > 0 {
      fail error.conflict("staff can't be growers", code: "grower_is_staff")
    }

    members.set_role(edit tx, member.id, role, members.allowed_by_app(), database)
    http.empty(204)
  })
}

pub fn name_of(all: members.Members, id: Str) -> Text {
  all.get(id)?.name else panic("no route removes an account")
}
