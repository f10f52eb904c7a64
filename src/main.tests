// Tests of the whole server, which find each route by themselves.
import server/access_test { Customer }
import server/request_search
import server/scenarios
import ./scenes { auction_json, log_in, sign_up, with_server }

fn set_up_grower(name: Str) -> Customer {
  (fund, grower) = (log_in("fund"), sign_up(name))
  _ = fund.post("/auctions", auction_json(100))

  Customer { people: [grower], staff: [fund], staff_only: ["POST /auctions"] }
}

test "each route keeps growers apart" with scenarios {
  set_time_limit(5m)
  access_test.run(with_server, set_up_grower)
}

test "no sequence of requests breaks a rule" (seed: request_search.Seed) with scenarios {
  request_search.run(with_server, seed, set_up_grower)
}
