// Tests of the whole server, which find each route by themselves.
import server/access_test { Customer }
import server/request_search
import server/scenarios { anonymous }
import server/two_worlds
import ./scenes { log_in, open_auction, sign_up, valley, with_server }

// Gives the grower bids in two auctions. One has closed, and has both open and settled offers.
fn set_up_grower(name: Str) -> Customer {
  (grower, spare) = (sign_up(name), log_in(name))
  (auction, closed) = (open_auction(100), open_auction(100))
  auction.enter("{name}-new", name, [], ["first", "second"])
  _ = auction.bid(grower, "{name}-new", 60)

  for plot in 0..5 {
    closed.enter("{name}-{plot}", name, [], ["first", "second"])
    _ = closed.bid(grower, "{name}-{plot}", 20)
  }

  _ = closed.close()
  _ = closed.settle(grower, "{name}-0", "sign")
  _ = closed.settle(grower, "{name}-1", "decline")
  _ = closed.settle(closed.fund, "{name}-2", "lapse")

  _ = sign_up("{name}-clerk")
  _ = auction.fund.put("/staff/{name}-clerk", "")
  _ = auction.fund.delete("/staff/{name}-clerk")

  (surveyor, spare_fund) = (sign_up("{name}-surveyor"), log_in("fund"))
  _ = auction.fund.put("/staff/{name}-surveyor", "")

  Customer {
    people: [grower],
    staff: [auction.fund],
    leavers: [
      (spare, spare.new_request("POST", "/logout", "")),
      (spare_fund, spare_fund.new_request("POST", "/logout", "")),
      (surveyor, auction.fund.new_request("DELETE", "/staff/{name}-surveyor", "")),
    ],
    staff_only: [
      "/staff/*",
      "POST /auctions",
      "PUT /auctions/:id/budget",
      "POST /auctions/:id/plots/:plot/lapse",
      "POST /auctions/:id/close",
      "GET /auctions/:id/corridor",
      "GET /auctions/:id/plots",
      "PUT DELETE /auctions/:id/plots/:plot",
    ],
  }
}

test "each route keeps growers apart" with scenarios {
  set_time_limit(5m)
  access_test.run(with_server, set_up_grower, [
    :shared("GET /auctions"),
    :shared("GET /auctions/:id"),
  ])
}

test "no sequence of requests breaks a rule" (seed: request_search.Seed) with scenarios {
  set_time_limit(5m)
  request_search.run(with_server, seed, set_up_grower)
}

// Budi asks a different price in each of two worlds. Ani tries every route in both.
test "a grower can't tell what another asked, before closing or after losing" with scenarios {
  set_time_limit(5m)
  (budget, closes) = each((60, false), (60, true), (5, true))
  two_worlds.run(with_server, worlds => {
    (auction, ani, budi) = valley(budget)
    _ = worlds.secretly_either(
      owner: budi,
      outsiders: [ani, anonymous()],
      () => auction.bid(budi, "e", 21),
      () => auction.bid(budi, "e", 900),
    )

    if closes { _ = auction.close() }
    for outsider in [ani, anonymous()] { _ = outsider.delete("{auction.plot("e")}/bid") }
    _ = ani.delete("{auction.plot("a")}/bid")
  })
}
