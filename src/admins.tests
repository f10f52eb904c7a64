// What ADMIN_NAME and ADMIN_PASSWORD do when the service starts again.
import random
import server/scenarios {
  anonymous, checkpoint, count_writes_containing, kill, start, start_command,
}
import ./main as server
import ./scenes { code_for, is_refusal, log_in, send_reset, sign_up, try_password, with_server }

const new_password = "a brand new password"

fn expect_no_start(password: Str, name: Str = "fund") {
  kill()
  process = start_command("ADMIN_NAME={name} ADMIN_PASSWORD='{password}'")
  expect process.wait_for_exit(10s) is some(1..) and process.stderr().contains("ADMIN_PASSWORD")
}

test "a new ADMIN_PASSWORD replaces the admin's, and ends their tokens and every code"
    with scenarios {
  with_server(() => {
    (fund, ani, code) = (log_in("fund"), sign_up("ani"), code_for("ani"))
    start([])
    expect fund.get("/auctions").status() == 200

    start(["ADMIN_PASSWORD={new_password}"])
    expect fund.get("/auctions").status() == 401
    expect try_password("fund", "fund password").status() == 401
    back = anonymous().with_login(try_password("fund", new_password))
    expect is_refusal(send_reset(code, "a password for ani"), 403, "bad_code")
    expect ani.get("/my/plots").status() == 200

    expect_no_start("abc")
    start(["ADMIN_PASSWORD="])
    expect try_password("fund", new_password).int_at("role") == 2
    expect back.get("/auctions").status() == 200

    start(["ADMIN_NAME=ani", "ADMIN_PASSWORD=a password for ani"])
    expect try_password("ani", "a password for ani").status() == 401
    expect try_password("ani", "ani password").int_at("role") == 0
  })
}

// Two admins, a member of staff and a grower.
const names = ["fund", "treasurer", "sari", "ani"]

test "only a different password for an admin changes anything, over any restarts" (seed: u64)
    with scenarios {
  with_server(() => {
    var rng = random.new(seed), passwords = names.map(name => Text("{name} password"))
    _ = (sign_up("sari"), sign_up("ani"), sign_up("budi"), log_in("fund").put("/staff/sari", ""))
    start(["ADMIN_NAME=treasurer", "ADMIN_PASSWORD=treasurer password"])

    for round in 0..4 {
      clients = List.filled_by(names.size, at => {
        anonymous().with_login(try_password(names[at], passwords[at]))
      })

      code = clients[rng.below(2)].post("/members/budi/reset", "").text_at("code")
      chosen = rng.below(names.size)
      name = if rng.below(2) == 0 { Text(names[chosen]) } else { names[chosen].upper_ascii() }
      good: List<Text> = [passwords[chosen], "{name} password", "password number {round}"]
      given = rng.choice(good + ["", "abc", "iloveyou", names[chosen]]) else panic("there are some")

      is_new = chosen < 2 and given != "" and given != passwords[chosen]
      is_replaced = is_new and good.has(given)
      if is_new and not is_replaced {
        expect_no_start(given, name)
        start(["ADMIN_PASSWORD="])
      } else {
        start(["ADMIN_NAME={name}", "ADMIN_PASSWORD={given}"])
      }

      if is_replaced {
        expect try_password(name, passwords[chosen]).status() == 401
        passwords[chosen] = given
      }

      for at, client in clients {
        expect client.get("/auctions").status()
          == if is_replaced and at == chosen { 401 } else { 200 }
        expect try_password(names[at], passwords[at]).int_at("role") == [2, 2, 1, 0][at]
      }

      expect send_reset(code, new_password).status() == if is_replaced { 403 } else { 204 }
    }
  })
}

test "adding a second admin ends no code or token" with scenarios {
  with_server(() => {
    (fund, _, code) = (log_in("fund"), sign_up("ani"), code_for("ani"))
    start(["ADMIN_NAME=treasurer", "ADMIN_PASSWORD=treasurer password"])
    start([])
    expect fund.get("/auctions").status() == 200 and send_reset(code, new_password).status() == 204
  })
}

// An older release added the admin, and kept no hash of its own.
fn add_older_admin() {
  with saved_state.Store = database.open() {
    members.add_admin_from_env("OLDER_NAME", "OLDER_PASSWORD", database, role: admin_role)
  }
}

fn serve_older_admin() -> u8 {
  add_older_admin() catch _ { return 1 }
  server.main()
}

test "an admin from an older release gets a new password, even with an @ in their name"
    with scenarios {
  name = each("fund", "fund@desa.id")
  older = ["OLDER_NAME={name}", "OLDER_PASSWORD=fund password"]
  scenarios.run(serve_older_admin, settings: older.map(line => line[..]), () => {
    fund = anonymous().with_login(try_password(name, "fund password"))
    start(["ADMIN_NAME={name}", "ADMIN_PASSWORD={new_password}"])
    expect fund.get("/auctions").status() == 401
    expect try_password(name, "fund password").status() == 401

    back = anonymous().with_login(try_password(name, new_password))
    start([])
    expect back.get("/auctions").status() == 200
  })
}

test "whatever fails, a password is replaced together with its tokens and codes, and isn't kept"
    with scenarios {
  with_server(() => {
    (fund, _, code) = (log_in("fund"), sign_up("ani"), code_for("ani"))
    since = checkpoint()
    simulate(() => start(["ADMIN_PASSWORD={new_password}"]))

    expect try_password("fund", new_password).status() == 200
    expect fund.get("/auctions").status() == 401
    expect is_refusal(send_reset(code, "a password for ani"), 403, "bad_code")
    expect since.places_reached(new_password).is_empty()
    expect count_writes_containing(new_password) == 0
  })
}
