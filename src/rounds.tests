import json
import tasks
import server/scenarios { anonymous, power_loss, start, TestClient }
import ./growers { OwnPlots }
import ./scenes {
  closed_valley, is_refusal, midnight, set_clock, TestAuction, tomorrow, valley, with_server,
}

// Each of the grower's prices, as in "a:10 b:none".
fn prices(grower: TestClient) -> Text {
  plots = json.decode<OwnPlots>(grower.get("/my/plots").body).plots
  plots
    .map(own => if own.price is some(price) { "{own.plot}:{price}" } else { "{own.plot}:none" })
    .join(" ")
}

test "a further round drops the declined bids, and finds a corridor through a new plot"
    with scenarios {
  with_server(() => {
    (auction, ani, budi) = closed_valley(70, all_or_nothing: true)
    auction.sign(ani, ["a", "b"])
    auction.decline(ani, "c")
    auction.sign(budi, ["e"])
    for plot in ["d", "e"] { auction.decline(budi, plot) }

    expect anonymous().post("{auction.path}/reopen", "").status() == 401
    expect ani.post("{auction.path}/reopen", "").status() == 403
    expect auction.reopen().status() == 204
    expect is_refusal(auction.reopen(), 409, "cannot_reopen")
    expect ani.get(auction.path).json_at("takes_bids") == "true"
    expect auction.offers() == "" and auction.corridor().int_at("budget") == 70
    for grower in [ani, budi] { expect not grower.get("/my/plots").contains("offer") }
    expect prices(ani) == "a:10 b:11 c:none" and prices(budi) == "d:none e:none f:22"

    auction.enter("g", "budi", ["b"], ["second"])
    expect auction.bid(budi, "g", 9).status() == 204 and auction.bid(ani, "c", 14).status() == 204
    power_loss()
    start([])
    expect auction.close().status() == 204
    corridor = auction.corridor()
    expect corridor.json_at("chain") == `["a","b","g"]` and corridor.int_at("offers.2.amount") == 14
    expect auction.offers() == "a:open b:open c:open g:open"
      and auction.stage_and_total() == "awarded 44"
    expect is_refusal(auction.reopen(), 409, "cannot_reopen")

    auction.sign(ani, ["a", "b"])
    auction.sign(budi, ["g"])
    expect auction.offers() == "a:signed b:signed c:open g:signed"
  })
}

test "only an all-or-nothing auction is reopened, and only before its last day" with scenarios {
  with_server(() => {
    all_or_nothing = each(true, false)
    (auction, ani, _) = closed_valley(40, tomorrow, all_or_nothing)
    auction.sign(ani, ["a", "c"])
    auction.decline(ani, "b")
    is_late = each(true, false)
    set_clock(if is_late { midnight } else { midnight - 1s })

    before = auction.corridor().body
    if all_or_nothing and not is_late {
      expect auction.reopen().status() == 204
    } else {
      expect is_refusal(auction.reopen(), 409, "cannot_reopen")
      expect auction.corridor().body == before and prices(ani) == "a:10 b:11 c:12"
    }
  })
}

test "each round has its own budget, prices and signatures" with scenarios {
  with_server(() => {
    (auction, ani, _) = closed_valley(50, all_or_nothing: true)
    for round in 1..=3 {
      auction.sign(ani, ["a", "c"])
      expect auction.settle(auction.fund, "b", "lapse").status() == 204
      expect auction.reopen().status() == 204 and prices(ani).contains("b:none")
      expect auction.settle(ani, "a", "sign").status() == 404

      expect auction.set_budget(50 - round).status() == 204
      for plot in ["a", "b"] { expect auction.bid(ani, plot, 10 + round).status() == 204 }
      expect auction.close().status() == 204
      expect auction.offers() == "a:open b:open c:open"
      expect auction.stage_and_total() == "awarded {32 + 2 * round}"
    }
  })
}

test "a plot's new grower sees nothing of the last round's price or offer" with scenarios {
  with_server(() => {
    (auction, ani, budi) = closed_valley(40, all_or_nothing: true)
    auction.sign(ani, ["a"])
    auction.decline(ani, "b")
    _ = auction.reopen()
    auction.enter("a", "budi", ["b", "d"], ["first"])
    expect prices(budi) == "a:none d:20 e:21 f:22" and not budi.get("/my/plots").contains("offer")
  })
}

// Ani has declined b, and the next chain costs 63.
fn over_budget() -> (TestAuction, TestClient) {
  (auction, ani, _) = closed_valley(40, all_or_nothing: true)
  auction.decline(ani, "b")
  (auction, ani)
}

test "a budget that races a reopening doesn't close the new round" with scenarios {
  with_server(() => {
    ((auction, _), budget) = (over_budget(), each(30, 70))
    statuses = simulate(only: [], () => tasks.map_index(2, task => {
      if task == 0 { auction.reopen().status() } else { auction.set_budget(budget).status() }
    }))

    // If the budget comes first, a cut leaves no corridor, and a rise finds a corridor.
    outcome = (statuses, auction.stage_and_total(), auction.corridor().int_at("budget"))
    expect outcome == ([204, 204], "bidding 0", budget)
      or (budget == 70 and outcome == ([409, 204], "awarded 63", 70))
  })
}

test "whatever fails, a reopening is saved whole or not at all" with scenarios {
  with_server(() => {
    (auction, ani) = over_budget()
    fund = auction.fund.with_header("idempotency-key", "reopen")
    reply = simulate(() => fund.post("{auction.path}/reopen", ""))

    if auction.stage_and_total() == "bidding 0" {
      expect auction.offers() == "" and prices(ani) == "a:10 b:none c:12"
    } else {
      expect reply.end is not :status(204) and auction.stage_and_total() == "over_budget 0"
      expect auction.offers() == "a:withdrawn b:declined c:withdrawn"
      expect prices(ani) == "a:10 b:11 c:12"
    }

    expect fund.post("{auction.path}/reopen", "").status() == 204
    expect auction.stage_and_total() == "bidding 0"
  })
}

test "a repeat of a closing or a reopening does nothing in a later round" with scenarios {
  with_server(() => {
    auction = valley(30, all_or_nothing: true).0
    (first, second) = (
      auction.fund.with_header("idempotency-key", "k1"),
      auction.fund.with_header("idempotency-key", "k2"),
    )

    closing = first.new_request("POST", "{auction.path}/close", "")
    reopening = second.new_request("POST", "{auction.path}/reopen", "")
    expect closing.send().status() == 204 and auction.stage_and_total() == "over_budget 0"
    expect reopening.send().status() == 204
    expect closing.send().status() == 204 and auction.stage_and_total() == "bidding 0"

    expect auction.close().status() == 204
    expect reopening.send().status() == 204 and auction.stage_and_total() == "over_budget 0"
    expect auction.corridor().int_at("shortfall") == 3
  })
}
