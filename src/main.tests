// Tests of the whole server. Most of them find each route by themselves.
import server/access_test { Customer }
import server/request_search
import server/scenarios { TestClient, anonymous }
import server/two_worlds
import ./scenes {
  log_in, midnight, one_plot_auction, open_auction, set_clock, sign_up, TestAuction, tomorrow,
  valley, with_server,
}

test "the health check needs no token" with scenarios {
  with_server(() => { expect anonymous().get("/healthz").status() == 200 })
}

// Gives the grower bids in three auctions. One has closed, and has both open and settled offers.
// Another is all-or-nothing, has been reopened, and has a pledge.
fn set_up_grower(name: Str) -> Customer {
  (grower, spare) = (sign_up(name), log_in(name))
  (auction, closed) = (open_auction(100), open_auction(100))
  auction.add_lane(grower, "{name}-new", 60)

  for plot in 0..5 { closed.add_lane(grower, "{name}-{plot}", 20) }

  _ = closed.close()
  _ = closed.settle(grower, "{name}-0", "sign")
  _ = closed.settle(grower, "{name}-1", "decline")
  _ = closed.settle(closed.fund, "{name}-2", "lapse")

  second_round = open_auction(100, all_or_nothing: true)
  for (plot, neighbor, forest) in [("west", "east", "first"), ("east", "west", "second")] {
    second_round.enter("{name}-{plot}", name, ["{name}-{neighbor}"], [forest])
    _ = second_round.bid(grower, "{name}-{plot}", 20)
  }

  _ = second_round.close()
  _ = second_round.settle(grower, "{name}-east", "decline")
  _ = second_round.reopen()
  _ = second_round.bid(grower, "{name}-east", 30)
  _ = second_round.close()
  _ = second_round.settle(grower, "{name}-west", "sign")

  _ = sign_up("{name}-clerk")
  _ = auction.fund.put("/staff/{name}-clerk", "")
  _ = auction.fund.delete("/staff/{name}-clerk")
  _ = scenes.send_reset(scenes.code_for("{name}-clerk"), "a new password")

  (surveyor, spare_fund) = (sign_up("{name}-surveyor"), log_in("fund"))
  _ = auction.fund.put("/staff/{name}-surveyor", "")

  Customer {
    people: [grower],
    staff: [auction.fund],
    leavers: [
      (spare, spare.new_request("POST", "/logout", "")),
      (spare_fund, spare_fund.new_request("POST", "/logout", "")),
      (surveyor, auction.fund.new_request("DELETE", "/staff/{name}-surveyor", "")),
    ],
    staff_only: [
      "/staff/*",
      "POST /members/:name/reset",
      "POST /auctions",
      "PUT /auctions/:id/budget",
      "POST /auctions/:id/plots/:plot/lapse",
      "POST /auctions/:id/close",
      "POST /auctions/:id/reopen",
      "GET /auctions/:id/corridor",
      "GET /auctions/:id/plots",
      "PUT DELETE /auctions/:id/plots/:plot",
    ],
  }
}

test "each route keeps growers apart" with scenarios {
  set_time_limit(5m)
  access_test.run(with_server, set_up_grower, [
    :shared("GET /auctions"),
    :shared("GET /auctions/:id"),
    :shared_input("POST /reset", "code"),
  ])
}

test "no sequence of requests breaks a rule" (seed: request_search.Seed) with scenarios {
  set_time_limit(5m)
  request_search.run(with_server, seed, set_up_grower)
}

// Budi asks a different price in each of two worlds. Ani tries every route in both.
test "a grower can't tell what another asked, before closing or after losing" with scenarios {
  set_time_limit(5m)
  (budget, closes) = each((60, false), (60, true), (5, true))
  two_worlds.run(with_server, worlds => {
    (auction, ani, budi) = valley(budget)
    _ = worlds.secretly_either(
      owner: budi,
      outsiders: [ani, anonymous()],
      () => auction.bid(budi, "e", 21),
      () => auction.bid(budi, "e", 900),
    )

    if closes { _ = auction.close() }
    for outsider in [ani, anonymous()] { _ = outsider.delete("{auction.plot("e")}/bid") }
    _ = ani.delete("{auction.plot("a")}/bid")
  })
}

// The growers read what they can, and try to act on someone else's plot. These replies are compared
// between the worlds too, so a leak that's soon over is still seen.
fn pry(auction: TestAuction, plot: Str, growers: [TestClient]) {
  for grower in growers {
    for path in ["/my/plots", "/auctions", auction.path] { expect grower.get(path).status() == 200 }
  }

  for outsider in growers + [anonymous()] {
    _ = auction.bid(outsider, plot, 25)
    _ = outsider.delete("{auction.plot(plot)}/bid")
    for verb in ["sign", "decline"] { _ = auction.settle(outsider, plot, verb) }
  }
}

// Citra's plot g is a way around e, but is too dear in both worlds. So the fund's shortfall differs
// between them whenever a corridor would need it.
test "a losing price stays secret through reroutes, a raised budget and a second auction"
    with scenarios {
  set_time_limit(5m)
  has_second_auction = each(false, true)
  two_worlds.run(with_server, worlds => {
    (auction, ani, budi) = valley(70, tomorrow)
    citra = sign_up("citra")
    auction.enter("g", "citra", ["d", "f"])
    _ = worlds.secretly_either(
      owner: citra,
      outsiders: [ani, budi, anonymous()],
      () => auction.bid(citra, "g", 500),
      () => auction.bid(citra, "g", 900),
    )

    _ = auction.close()
    _ = auction.settle(ani, "b", "decline")
    expect auction.offers() == "a:withdrawn b:declined c:withdrawn d:open e:open f:open"
    pry(auction, "g", [ani, budi])

    _ = auction.settle(budi, "d", "sign")
    _ = auction.settle(budi, "e", "decline")
    expect auction.offers() == "a:withdrawn b:declined c:withdrawn d:signed e:declined f:withdrawn"
    pry(auction, "g", [ani, budi])

    expect auction.set_budget(400).status() == 204
    expect auction.corridor().text_at("stage") == "over_budget"
    pry(auction, "g", [ani, budi])
    if not has_second_auction { return }

    // The first auction ends, and Budi renews d. So the second has that plot for nothing.
    set_clock(midnight)
    (renewal, second) = (one_plot_auction(budi, "d", 20), open_auction(50))
    _ = renewal.close()
    renewal.sign(budi, ["d"])

    // The plot has changed hands, and its new grower mustn't learn what the last one asked.
    second.enter("d", "budi", ["g"], ["first"])
    second.enter("g", "ani", [], ["second"])
    pry(second, "g", [budi])
    _ = ani.get("/my/plots")
    _ = second.bid(ani, "g", 30)
    _ = second.close()
    expect second.offers() == "g:open"
  })
}

// The budget covers every plot in both worlds, so Budi's price for e is copied into an offer.
test "a price stays secret once it's been offered, whatever becomes of the offer" with scenarios {
  set_time_limit(5m)
  status = each("signed", "declined", "lapsed", "withdrawn")
  two_worlds.run(with_server, worlds => {
    (auction, ani, budi) = valley(200)
    _ = worlds.secretly_either(
      owner: budi,
      outsiders: [ani, anonymous()],
      () => auction.bid(budi, "e", 21),
      () => auction.bid(budi, "e", 29),
    )

    _ = auction.close()
    expect auction.offers().contains("e:open")
    pry(auction, "e", [ani])

    _ = match status {
      "signed" => auction.settle(budi, "e", "sign")
      "declined" => auction.settle(budi, "e", "decline")
      "lapsed" => auction.settle(auction.fund, "e", "lapse")
      else => auction.settle(budi, "f", "decline")
    }

    if status == "withdrawn" { _ = auction.settle(ani, "c", "decline") }
    expect auction.offers().contains("e:{status}")
    pry(auction, "e", [ani])
  })
}

// Budi's price for e is offered only while the budget is high.
test "a price stays secret as the budget goes up and down" with scenarios {
  set_time_limit(5m)
  two_worlds.run(with_server, worlds => {
    (auction, ani, budi) = valley(40)
    _ = worlds.secretly_either(
      owner: budi,
      outsiders: [ani, anonymous()],
      () => auction.bid(budi, "e", 21),
      () => auction.bid(budi, "e", 29),
    )

    _ = auction.close()
    for (budget, status) in [(200, "open"), (40, "withdrawn")] {
      expect auction.set_budget(budget).status() == 204 and auction.offers().contains("e:{status}")
      pry(auction, "e", [ani])
    }
  })
}

// Budi's price for e is pledged, withdrawn, carried into a second round, and then signed for.
test "a price stays secret as a pledge, and across rounds" with scenarios {
  set_time_limit(5m)
  two_worlds.run(with_server, worlds => {
    (auction, ani, budi) = valley(200, all_or_nothing: true)
    _ = worlds.secretly_either(
      owner: budi,
      outsiders: [ani, anonymous()],
      () => auction.bid(budi, "e", 21),
      () => auction.bid(budi, "e", 29),
    )

    _ = auction.close()
    auction.sign(budi, ["e"])
    expect auction.offers().contains("e:pledged")
    pry(auction, "e", [ani])

    auction.decline(ani, "c")
    auction.decline(budi, "f")
    expect auction.reopen().status() == 204
    pry(auction, "e", [ani])

    _ = auction.bid(ani, "c", 12)
    _ = auction.close()
    auction.sign(budi, ["e"])
    auction.sign(ani, ["a", "b", "c"])
    expect auction.offers().contains("e:signed")
    pry(auction, "e", [ani])
  })
}
