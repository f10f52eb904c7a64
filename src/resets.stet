// Lets a member who has forgotten their password back in, by a code that the admin hands them.
import error
import json
import sha256
import server/auth
import server/http { Anyone, NoLimit, Request, Response }
import server/members
import server/rules
import server/saved_state { Tx }
import server/verbs { HasRole, Verbs }
import ./accounts
import ./state { admin_role, database, ResetCode, State }

const code_lifetime = 24h

pub fn add_routes(edit router: http.Router<Text>) {
  router.write("POST /members/:name/reset", make_code)
  router.with(members.slow, group => group.write("POST /reset", reset))
}

fn make_code(admin: HasRole<Text, admin_role>, request: Request, name: Str) -> Response {
  database.write(request, admin.caller, (state, tx) => {
    // `by_name` would miss a name with an @ in it, which it takes for an unconfirmed address.
    member = error.found(tx.members.any_by_name(name))
    if member.role >= admin_role { fail error.conflict("that's an admin", code: "admin") }

    code = auth.new_token()
    state.reset_codes.put(member.id, ResetCode {
      hash: code.hash,
      expires_at: tx.now + code_lifetime,
    })

    // Otherwise the response could be saved, to answer a repeat of the request.
    tx.mark_response_secret()
    http.json_with_token(200, "code", code)
  })
}

// It needs no rate limit, since a code can't be guessed, and no password is hashed without one.
fn reset(_: Anyone<NoLimit>, request: Request, body: json.Doc) -> Response {
  code = body.at("code").as_text() else fail bad_code()
  owner = owner_of(database.state(), code, Clock.now())
  typed = body.at("password").as_text()
    else fail error.bad_request("the password is missing", code: "bad_password")
  password = accounts.hash_new_password(typed, accounts.name_of(database.members(), owner))

  // The code may have been used or replaced, or have run out, while the password was hashed.
  database.write(request, rules.no_caller(), (state, tx) => {
    replace_password(edit state, edit tx, code, password)
    http.empty(204)
  })
}

// This also ends all of the member's tokens.
fn replace_password(edit state: State, edit tx: Tx, code: Str, password: members.PasswordHash) {
  claim before members.set_password(id: member) { is_own_code(old state, member, code, old tx.now) }

  owner = use_code(edit state, code, tx.now)
  members.set_password(edit tx, owner, password, members.allowed_by_app(), database)
}

// Returns the id of the member whose code it was.
fn use_code(edit state: State, code: Str, now: Moment) -> Text {
  claim succeeds == any id: Text { is_own_code(old state, id, code, now) }
  claim if succeeds { is_own_code(old state, result, code, now) }

  // It can't be used again, and everyone else's still can.
  claim if succeeds {
    state.reset_codes.row(result) is none
      and state.reset_codes.differs_only_at((old state).reset_codes, result)
  }

  member = owner_of(state, code, now)
  state.reset_codes.remove(member)
  member
}

fn owner_of(state: State, code: Str, now: Moment) -> Text {
  found = state.reset_codes.find(it => it.hash, sha256.sha256(code))
  if found is some((member, saved)) and now < saved.expires_at { return member }
  fail bad_code()
}

spec fn is_own_code(state: State, member: Text, code: Str, now: Moment) -> Bool {
  state.reset_codes.row(member) is some(saved)
    and saved.hash == sha256.sha256_of(code.bytes)
    and now < saved.expires_at
}

fn bad_code() -> error.Error { error.new(403, "that code isn't valid", code: "bad_code") }
