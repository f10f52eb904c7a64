import json
import tasks
import server/scenarios { anonymous, power_loss, start }
import ./scenes {
  cyrillic_ani, open_auction, sign_up, survey_json, valley, with_older_accounts, with_server,
}

test "an admin appoints and dismisses staff, but can't appoint a grower" with scenarios {
  with_server(() => {
    (auction, citra) = (valley(60).0, sign_up("citra"))
    (admin, corridor) = (auction.fund, "{auction.path}/corridor")
    expect admin.put("/staff/ani", "").text_at("error") == "grower_is_staff"
    expect admin.delete("/staff/fund").status() == 409

    expect admin.put("/staff/citra", "").status() == 204
    expect citra.get(corridor).status() == 200 and citra.delete("/staff/citra").status() == 403
    expect admin.delete("/staff/citra").status() == 204
    expect citra.get(corridor).status() == 403
  })
}

test "logging out ends that token for good, and no other" with scenarios {
  with_server(() => {
    (auction, ani, _) = valley(60)
    (ani_elsewhere, fund_elsewhere) = (scenes.log_in("ani"), scenes.log_in("fund"))
    expect ani.get("/my/plots").status() == 200 and auction.corridor().status() == 200
    for client in [ani, auction.fund] { expect client.post("/logout", "").status() == 204 }

    if each(false, true) {
      power_loss()
      start([])
    }

    refusals = [
      ani.get("/my/plots"),
      auction.bid(ani, "a", 99),
      ani.post("/logout", ""),
      auction.corridor(),
      auction.close(),
    ]

    expect refusals.all(reply => reply.status() == 401)
    expect ani_elsewhere.get("/my/plots").int_at("plots.0.price") == 10
    expect fund_elsewhere.get("{auction.path}/corridor").text_at("stage") == "bidding"
  })
}

test "someone who is given a plot and made staff at once gets only one of the two" with scenarios {
  with_server(() => {
    (auction, _) = (open_auction(60), sign_up("citra"))
    requests = [("/staff/citra", ""), (auction.plot("a"), survey_json("citra", []))]
    statuses = simulate(only: [], () => {
      tasks.map_index(2, at => auction.fund.put(requests[at].0, requests[at].1).status())
    })

    expect statuses == [204, 400] or statuses == [409, 204]
  })
}

test "joining refuses a name with any character outside ASCII" with scenarios {
  with_server(() => {
    _ = sign_up("ani")

    // A Cyrillic a, a dotless i, full-width letters, and a Kelvin sign, which NFC turns into a K.
    for name in ["\u{430}ni", "an\u{131}", "\u{ff41}\u{ff4e}\u{ff49}", "\u{212a}im"] {
      login = json.object().put("name", name).put("password", "a long password").finish()
      form = "name={name.percent_encode()}&password=a+long+password"
      for reply in [anonymous().post("/join", login), anonymous().post("/join", form, :form)] {
        expect reply.status() == 400 and reply.text_at("error") == "bad_name"
      }

      expect anonymous().post("/login", login).status() == 401
    }

    for name in ["Pak Ani", "siti_nur"] { expect sign_up(name).get("/my/plots").status() == 200 }
  })
}

test "joining with no name gets bad_name" with scenarios {
  with_server(() => {
    reply = anonymous().post("/join", `{"password":"a long password"}`)
    expect reply.status() == 400 and reply.text_at("error") == "bad_name"
  })
}

test "joining refuses a name with an @" with scenarios {
  with_server(() => {
    for name in ["ani@desa.id", "@ani", "ani@"] {
      login = json.object().put("name", name).put("password", "a long password").finish()
      form = "name={name.percent_encode()}&password=a+long+password"
      for reply in [anonymous().post("/join", login), anonymous().post("/join", form, :form)] {
        expect reply.status() == 400 and reply.text_at("error") == "bad_name"
      }

      expect anonymous().post("/login", login).status() == 401
    }
  })
}

test "an older account whose name has an @ can still log in" with scenarios {
  with_older_accounts(() => {
    expect scenes.log_in("ani@desa.id").get("/my/plots").status() == 200
  })
}

test "an older account whose name isn't ASCII still works" with scenarios {
  with_older_accounts(() => {
    (auction, grower) = (open_auction(50), scenes.log_in(cyrillic_ani))
    auction.enter("z", cyrillic_ani, [])
    expect auction.bid(grower, "z", 10).status() == 204
    expect scenes.send_reset(scenes.code_for(cyrillic_ani), "a new password").status() == 204
  })
}
