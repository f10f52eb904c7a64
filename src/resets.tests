import json
import tasks
import server/scenarios {
  anonymous, checkpoint, count_writes_containing, power_loss, Reply, start, wait,
}
import ./scenes {
  closed_valley, code_for, is_refusal, log_in, send_reset, sign_up, try_password, with_server,
}

const new_password = "a brand new password"

test "a grower who forgot their password gets back in, and signs" with scenarios {
  with_server(() => {
    (auction, ani, _) = closed_valley(60)
    (ani_elsewhere, code) = (log_in("ani"), code_for("ani"))
    plots = ani.get("/my/plots")
    expect plots.status() == 200 and try_password("ani", "ani password").status() == 200

    power_loss()
    start([])
    expect is_refusal(send_reset(code, "abc"), 400, "bad_password")
    expect send_reset(code, new_password).status() == 204
    if each(false, true) {
      power_loss()
      start([])
    }

    for client in [ani, ani_elsewhere] { expect client.get("/my/plots").status() == 401 }
    expect try_password("ani", "ani password").status() == 401
    back = anonymous().with_login(try_password("ani", new_password))
    expect back.get("/my/plots").body == plots.body
    expect auction.settle(back, "a", "sign").status() == 204
    expect is_refusal(send_reset(code, new_password), 403, "bad_code")
  })
}

test "only a member's newest code works, for them alone, and for less than a day" with scenarios {
  with_server(() => {
    (_, budi) = (sign_up("ani"), sign_up("budi"))
    (first, second, budis) = (code_for("ani"), code_for("ani"), code_for("budi"))
    for wrong in [first[..], "", second[1..], "{second} "] {
      expect is_refusal(send_reset(wrong, new_password), 403, "bad_code")
    }

    wait(23h)
    expect send_reset(second, new_password).status() == 204
    expect try_password("budi", "budi password").status() == 200
    expect budi.get("/my/plots").status() == 200

    wait(1h)
    expect is_refusal(send_reset(budis, new_password), 403, "bad_code")
  })
}

test "only the admin makes a code, and not for an admin" with scenarios {
  with_server(() => {
    (admin, ani, citra) = (log_in("fund"), sign_up("ani"), sign_up("citra"))
    _ = admin.put("/staff/citra", "")
    expect anonymous().post("/members/ani/reset", "").status() == 401
    for client in [ani, citra] { expect client.post("/members/ani/reset", "").status() == 403 }
    expect admin.post("/members/nobody/reset", "").status() == 404
    expect is_refusal(admin.post("/members/{each("fund", "FUND")}/reset", ""), 409, "admin")
  })
}

test "any other member gets back in, and keeps their role" with scenarios {
  scenes.with_older_accounts(() => {
    (name, role) = each(("citra", 1), ("Pak Ani", 0), ("ani@desa.id", 0))
    if not name.has('@') { _ = sign_up(name) }
    if role == 1 { _ = log_in("fund").put("/staff/{name}", "") }
    expect send_reset(code_for(name), new_password).status() == 204
    expect try_password(name, new_password).int_at("role") == role
  })
}

test "a password that joining would refuse is refused, and leaves the code usable" with scenarios {
  with_server(() => {
    refused: List<Text> = ["", "1234567", "iloveyou", "x".repeat(4_097), "siti_nur", " SITI_Nur "]
    for password in refused {
      login = json.object().put("name", "siti_nur").put("password", password).finish()
      expect is_refusal(anonymous().post("/join", login), 400, "bad_password")
    }

    (siti, code) = (sign_up("siti_nur"), code_for("siti_nur"))
    for password in refused {
      expect is_refusal(send_reset(code, password), 400, "bad_password")
    }

    without_password = json.object().put("code", code).finish()
    expect is_refusal(anonymous().post("/reset", without_password), 400, "bad_password")
    expect siti.get("/my/plots").status() == 200
    expect send_reset(code, "x".repeat(4_096)).status() == 204
  })
}

test "no code or password reaches the log or the disk, even under an idempotency key"
    with scenarios {
  with_server(() => {
    (since, _) = (checkpoint(), sign_up("ani"))
    admin = log_in("fund").with_header("idempotency-key", "make")
    code = admin.post("/members/ani/reset", "").text_at("code")
    expect is_refusal(admin.post("/members/ani/reset", ""), 409, "already_done")

    visitor = anonymous().with_header("idempotency-key", "use")
    expect send_reset(code, "abc", visitor).status() == 400
    expect send_reset(code, new_password, visitor).status() == 204
    expect send_reset(code, new_password, visitor).status() == 403
    for secret in [code[..], new_password] {
      expect since.places_reached(secret).is_empty() and count_writes_containing(secret) == 0
    }
  })
}

test "of two people who use a code at once, only one sets the password" with scenarios {
  with_server(() => {
    (_, code) = (sign_up("ani"), code_for("ani"))
    statuses = simulate(only: [], () => {
      tasks.map_index(2, at => send_reset(code, "password number {at}").status())
    })

    expect statuses.sorted() == [204, 403]
    for at, status in statuses {
      expect try_password("ani", "password number {at}").status()
        == if status == 204 { 200 } else { 401 }
    }
  })
}

test "a login that races a reset leaves no token for the old password" with scenarios {
  with_server(() => {
    (_, code) = (sign_up("ani"), code_for("ani"))
    replies = simulate(only: [], () => tasks.map_index(2, task => {
      if task == 0 { send_reset(code, new_password) } else { try_password("ani", "ani password") }
    }))

    expect replies[0].status() == 204
    if replies[1].status() == 401 { return }
    expect anonymous().with_login(replies[1]).get("/my/plots").status() == 401
  })
}

test "whatever fails, a code is used up just when its password is set" with scenarios {
  with_server(() => {
    (ani, code) = (sign_up("ani"), code_for("ani"))
    reply = simulate(() => send_reset(code, new_password))

    is_set = try_password("ani", new_password).status() == 200
    expect is_set or reply.end is not :status(204)
    expect ani.get("/my/plots").status() == if is_set { 401 } else { 200 }
    expect send_reset(code, new_password).status() == if is_set { 403 } else { 204 }
  })
}
