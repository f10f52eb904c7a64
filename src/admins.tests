// What ADMIN_NAME and ADMIN_PASSWORD do when the service starts again.
import server/scenarios { anonymous, kill, start, start_command }
import ./scenes { code_for, is_refusal, log_in, send_reset, sign_up, try_password, with_server }

const new_password = "a brand new password"

fn expect_no_start(password: Str) {
  kill()
  server = start_command("ADMIN_PASSWORD='{password}'")
  expect server.wait_for_exit(10s) is some(1..) and server.stderr().contains("ADMIN_PASSWORD")
}

test "a new ADMIN_PASSWORD replaces the admin's, and ends their tokens and every code"
    with scenarios {
  with_server(() => {
    (fund, ani, code) = (log_in("fund"), sign_up("ani"), code_for("ani"))
    start([])
    expect fund.get("/auctions").status() == 200

    start(["ADMIN_PASSWORD={new_password}"])
    expect fund.get("/auctions").status() == 401
    expect try_password("fund", "fund password").status() == 401
    back = anonymous().with_login(try_password("fund", new_password))
    expect is_refusal(send_reset(code, "a password for ani"), 403, "bad_code")
    expect ani.get("/my/plots").status() == 200

    expect_no_start("abc")
    start(["ADMIN_PASSWORD="])
    expect try_password("fund", new_password).int_at("role") == 2
    expect back.get("/auctions").status() == 200

    start(["ADMIN_NAME=ani", "ADMIN_PASSWORD=a password for ani"])
    expect try_password("ani", "a password for ani").status() == 401
    expect try_password("ani", "ani password").int_at("role") == 0
  })
}
