// Tests of the whole server, which find each route by themselves.
import server/access_test { Customer }
import server/request_search
import server/scenarios
import ./scenes { log_in, open_auction, sign_up, with_server }

fn set_up_grower(name: Str) -> Customer {
  (auction, grower, spare) = (open_auction(100), sign_up(name), log_in(name))
  auction.enter("{name}-1", name, [], ["first", "second"])
  _ = auction.bid(grower, "{name}-1", 60)

  Customer {
    people: [grower],
    staff: [auction.fund],
    leavers: [(spare, spare.new_request("POST", "/logout", ""))],
    staff_only: [
      "POST /auctions",
      "POST /auctions/:id/close",
      "GET /auctions/:id/corridor",
      "GET /auctions/:id/plots",
      "PUT DELETE /auctions/:id/plots/:plot",
    ],
  }
}

test "each route keeps growers apart" with scenarios {
  set_time_limit(5m)
  access_test.run(with_server, set_up_grower)
}

test "no sequence of requests breaks a rule" (seed: request_search.Seed) with scenarios {
  request_search.run(with_server, seed, set_up_grower)
}
