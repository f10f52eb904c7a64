import server/scenarios
import ./scenes { auction_json, log_in, sign_up, with_server }

test "only staff open an auction, and only on sound terms" with scenarios {
  with_server(() => {
    fund = log_in("fund")
    expect fund.post("/auctions", auction_json(100)).status() == 201
    expect fund.post("/auctions", auction_json(-1)).status() == 400
    expect fund.post("/auctions", auction_json(100, "2020-01-01")).status() == 400
    expect sign_up("ani").post("/auctions", auction_json(100)).status() == 403
  })
}
