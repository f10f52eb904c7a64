// Tests of the whole server, which find each route by themselves.
import server/access_test { Customer }
import server/request_search
import server/scenarios
import ./scenes { open_auction, sign_up, with_server }

fn set_up_grower(name: Str) -> Customer {
  (auction, grower) = (open_auction(100), sign_up(name))
  auction.enter("{name}-1", name, [], ["first", "second"])

  Customer {
    people: [grower],
    staff: [auction.fund],
    staff_only: [
      "POST /auctions",
      "GET /auctions/:id/plots",
      "PUT DELETE /auctions/:id/plots/:plot",
    ],
  }
}

test "each route keeps growers apart" with scenarios {
  set_time_limit(5m)
  access_test.run(with_server, set_up_grower)
}

test "no sequence of requests breaks a rule" (seed: request_search.Seed) with scenarios {
  request_search.run(with_server, seed, set_up_grower)
}
