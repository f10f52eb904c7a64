// What a new budget does after closing.
import tasks
import server/scenarios { anonymous, power_loss, start, TestClient }
import ./scenes {
  closed_valley, is_refusal, midnight, one_plot_auction, open_auction, set_clock, TestAuction,
  tomorrow, valley, with_server,
}

const one_lane = "a:open b:open c:open"
const two_lanes = "a:open b:open c:open d:open e:open f:open"

test "more money widens an awarded corridor" with scenarios {
  with_server(() => {
    auction = closed_valley(40).0
    expect auction.offers() == one_lane and auction.set_budget(96).status() == 204
    power_loss()
    start([])
    expect auction.offers() == two_lanes and auction.stage_and_total() == "awarded 96"
    expect auction.corridor().int_at("budget") == 96 and auction.corridor().int_at("width") == 2
  })
}

test "less money narrows a corridor, and a later budget brings the offers back" with scenarios {
  with_server(() => {
    (auction, _, budi) = closed_valley(96)
    expect auction.offers() == two_lanes and auction.set_budget(40).status() == 204
    expect auction.offers() == "{one_lane} d:withdrawn e:withdrawn f:withdrawn"
    expect auction.stage_and_total() == "awarded 33" and auction.corridor().int_at("width") == 1
    expect is_refusal(auction.settle(budi, "d", "sign"), 409, "not_open")

    expect auction.set_budget(96).status() == 204
    for at in 0..3 {
      offer = budi.get("/my/plots").json_at("plots.{at}.offer")
      expect offer == "\{\"status\":\"open\",\"amount\":{20 + at}}"
    }
  })
}

test "a budget that's too small for any chain withdraws every offer" with scenarios {
  with_server(() => {
    auction = closed_valley(40).0
    for (budget, shortfall) in [(30, 3), (25, 8), (0, 33)] {
      expect auction.set_budget(budget).status() == 204
        and auction.stage_and_total() == "over_budget 0"
      expect auction.corridor().int_at("shortfall") == shortfall
      expect auction.offers() == "a:withdrawn b:withdrawn c:withdrawn"
    }

    expect auction.set_budget(33).status() == 204
    expect auction.stage_and_total() == "awarded 33" and auction.offers() == one_lane
  })
}

test "a larger budget finishes a corridor that a decline had broken" with scenarios {
  with_server(() => {
    (auction, ani, _) = valley(500)
    expect auction.set_budget(60).status() == 204
    _ = auction.close()

    _ = auction.settle(ani, "a", "sign")
    _ = auction.settle(ani, "b", "decline")
    expect auction.set_budget(59).status() == 204 and auction.corridor().int_at("shortfall") == 14
    expect auction.set_budget(72).status() == 204 and auction.corridor().int_at("shortfall") == 1
    expect auction.set_budget(73).status() == 204
    expect auction.offers() == "a:signed b:declined c:withdrawn d:open e:open f:open"
  })
}

test "a withdrawn offer is made again if a later plan needs it" with scenarios {
  with_server(() => {
    (auction, ani, _) = closed_valley(40)
    _ = auction.settle(ani, "a", "sign")
    _ = auction.settle(ani, "c", "decline")
    expect auction.offers() == "a:signed b:withdrawn c:declined"
    _ = auction.set_budget(64)
    expect auction.offers() == "a:signed b:open c:declined e:open f:open"
  })
}

test "no budget brings back a plot that was declined or lapsed" with scenarios {
  with_server(() => {
    (auction, ani, _) = closed_valley(40)
    (client, verb, status) = each((ani, "decline", "declined"), (auction.fund, "lapse", "lapsed"))
    expect auction.settle(client, "b", verb).status() == 204
    expect auction.stage_and_total() == "over_budget 0"
      and auction.corridor().int_at("shortfall") == 23
    for budget in [63, 200] {
      expect auction.set_budget(budget).status() == 204
        and auction.stage_and_total() == "awarded 63"
      expect auction.offers() == "a:withdrawn b:{status} c:withdrawn d:open e:open f:open"
    }
  })
}

test "a new budget keeps the pledges that its plan uses, and a secured corridor stays so"
    with scenarios {
  with_server(() => {
    (auction, ani, budi) = closed_valley(96, all_or_nothing: true)
    auction.sign(ani, ["a", "b"])
    auction.sign(budi, ["d"])
    expect auction.set_budget(40).status() == 204
    expect auction.offers() == "a:pledged b:pledged c:open d:withdrawn e:withdrawn f:withdrawn"

    auction.sign(ani, ["c"])
    expect auction.offers() == "a:signed b:signed c:signed d:withdrawn e:withdrawn f:withdrawn"
    expect auction.set_budget(96).status() == 204 and auction.is_secured()
    expect auction.offers() == "a:signed b:signed c:signed d:open e:open f:open"
    auction.sign(budi, ["d"])
    expect auction.offers() == "a:signed b:signed c:signed d:signed e:open f:open"
  })
}

test "only staff set a budget, and not below zero" with scenarios {
  with_server(() => {
    (auction, ani, _) = closed_valley(40)
    expect anonymous().put("{auction.path}/budget", `{"budget":96}`).status() == 401
    expect ani.put("{auction.path}/budget", `{"budget":96}`).status() == 403
    expect auction.set_budget(-1).status() == 400
    expect auction.fund.put("/auctions/unknown/budget", `{"budget":96}`).status() == 404
    expect auction.corridor().int_at("budget") == 40 and auction.offers() == one_lane
  })
}

test "a budget is at most 1,000,000,000,000,000" with scenarios {
  with_server(() => {
    auction = open_auction(40)
    expect auction.set_budget(1_000_000_000_000_000).status() == 204
    expect auction.set_budget(1_000_000_000_000_001).status() == 400
  })
}

test "from the last day, a new budget ends an awarded auction" with scenarios {
  with_server(() => {
    auction = closed_valley(40, tomorrow).0
    set_clock(midnight)
    expect auction.set_budget(96).status() == 204 and auction.stage_and_total() == "expired 0"
    expect auction.offers() == "a:withdrawn b:withdrawn c:withdrawn"
    expect auction.corridor().int_at("budget") == 96
  })
}

test "a budget can be cut to the signed contracts, but not below them" with scenarios {
  with_server(() => {
    (auction, ani, _) = closed_valley(40, tomorrow)
    auction.sign(ani, ["a", "b"])
    is_late = each(false, true)
    if is_late { set_clock(midnight) }

    // The first try finds the auction awarded, and the second finds it without a corridor.
    for _ in 0..2 {
      before = auction.corridor().body
      expect is_refusal(auction.set_budget(20), 409, "below_contracts")
      expect auction.corridor().body == before

      expect auction.set_budget(21).status() == 204
      expect auction.offers() == "a:signed b:signed c:withdrawn"
      expect auction.stage_and_total() == if is_late { "expired 21" } else { "over_budget 21" }
    }
  })
}

test "a cut may withdraw every pledge, but can't undo a secured corridor" with scenarios {
  with_server(() => {
    (auction, ani, _) = closed_valley(40, all_or_nothing: true)
    auction.sign(ani, ["a", "b"])
    expect auction.set_budget(0).status() == 204 and auction.stage_and_total() == "over_budget 0"
    expect auction.set_budget(40).status() == 204 and auction.offers() == one_lane

    auction.sign(ani, ["a", "b", "c"])
    expect is_refusal(auction.set_budget(32), 409, "below_contracts")
    expect auction.set_budget(33).status() == 204 and auction.is_secured()
  })
}

test "the same budget plans again, and finds a plot that another auction's cut has freed"
    with scenarios {
  with_server(() => {
    (auction, ani, _) = valley(70)
    rival = one_plot_auction(ani, "b", 5)
    for closing in [rival, auction] { expect closing.close().status() == 204 }
    expect auction.offers() == "d:open e:open f:open"

    expect rival.set_budget(4).status() == 204 and auction.set_budget(70).status() == 204
    expect auction.offers() == "{one_lane} d:withdrawn e:withdrawn f:withdrawn"
    expect rival.set_budget(50).status() == 204 and rival.stage_and_total() == "no_chain 0"
  })
}

test "a budget that races the closing is planned with, and neither is refused" with scenarios {
  with_server(() => {
    auction = valley(96).0
    statuses = simulate(only: [], () => tasks.map_index(2, task => {
      if task == 0 { auction.close().status() } else { auction.set_budget(40).status() }
    }))

    expect statuses == [204, 204]
    expect auction.stage_and_total() == "awarded 33" and auction.corridor().int_at("budget") == 40
  })
}

// The budget, the stage, what's committed and the offers, as in "40 awarded 10 a:open".
fn summary(auction: TestAuction) -> Text {
  "{auction.corridor().int_at("budget")} {auction.stage_and_total()} {auction.offers()}"
}

test "of two budgets at once, the one that's kept has its own plan" with scenarios {
  with_server(() => {
    auction = closed_valley(40).0
    statuses =
      simulate(only: [], () => tasks.map_index(2, at => auction.set_budget([30, 96][at]).status()))
    expect statuses == [204, 204]
    expect summary(auction) == "96 awarded 96 {two_lanes}"
      or summary(auction) == "30 over_budget 0 {two_lanes.replace("open", "withdrawn")}"
  })
}

test "if a cut races a signature that it can't cover, one of them is refused" with scenarios {
  with_server(() => {
    all_or_nothing = each(false, true)
    (auction, ani, _) = closed_valley(40, all_or_nothing: all_or_nothing)
    auction.sign(ani, ["a", "b"])
    statuses = simulate(only: [], () => tasks.map_index(2, task => {
      if task == 0 { auction.settle(ani, "c", "sign") } else { auction.set_budget(32) }
    })).map(reply => reply.status())

    after_cut = if all_or_nothing {
      "32 over_budget 0 a:withdrawn b:withdrawn c:withdrawn"
    } else {
      "32 over_budget 21 a:signed b:signed c:withdrawn"
    }

    outcome = (statuses, summary(auction))
    expect outcome == ([204, 409], "40 awarded 33 a:signed b:signed c:signed")
      or outcome == ([409, 204], after_cut)
  })
}

test "whatever fails, a new budget and its plan are saved together" with scenarios {
  with_server(() => {
    auction = closed_valley(83).0
    (budget, planned) = each(
      (96, "96 awarded 96 {two_lanes}"),
      (40, "40 awarded 33 {one_lane} d:withdrawn e:withdrawn"),
    )

    before = summary(auction)
    retrying = TestAuction { ..auction, fund: auction.fund.with_header("idempotency-key", "gift") }
    reply = simulate(() => retrying.set_budget(budget))
    expect summary(auction) == planned
      or (summary(auction) == before and reply.end is not :status(204))
    expect retrying.set_budget(budget).status() == 204 and summary(auction) == planned
  })
}

test "a repeat of an earlier request doesn't undo a later budget" with scenarios {
  with_server(() => {
    auction = valley(40).0
    is_during_bidding = each(true, false)
    if not is_during_bidding { _ = auction.close() }
    retrying = TestAuction { ..auction, fund: auction.fund.with_header("idempotency-key", "cut") }
    expect retrying.set_budget(30).status() == 204
    if is_during_bidding { _ = auction.close() }

    expect auction.set_budget(96).status() == 204 and retrying.set_budget(30).status() == 204
    expect summary(auction) == "96 awarded 96 {two_lanes}"
  })
}
