import server/scenarios
import ./scenes { closed_valley, open_auction, sign_up, with_server }

test "a grower names, changes and withdraws a price, which staff don't see" with scenarios {
  with_server(() => {
    (auction, ani) = (open_auction(100), sign_up("ani"))
    auction.enter("a", "ani", [])
    expect auction.bid(ani, "a", 5).status() == 204
    expect auction.bid(ani, "a", 76_543_210).status() == 204
    expect ani.get("/my/plots").int_at("plots.0.price") == 76_543_210
    expect auction.map().json_at("plots.0.has_bid") == "true"
    expect not auction.map().contains("76543210")

    expect ani.delete("{auction.plot("a")}/bid").status() == 204
    expect not ani.get("/my/plots").contains("price")
  })
}

test "a price has to be in range, and for the grower's own plot" with scenarios {
  with_server(() => {
    (auction, ani, budi) = (open_auction(100), sign_up("ani"), sign_up("budi"))
    auction.enter("a", "ani", [])
    for price in [-1, 0, 4_000_000_001] { expect auction.bid(ani, "a", price).status() == 400 }
    expect auction.bid(ani, "a", 4_000_000_000).status() == 204
    for other in [budi, auction.fund] {
      expect auction.bid(other, "a", 5).status() == 404
      expect other.delete("{auction.plot("a")}/bid").status() == 404
    }
  })
}

test "a bid outlasts a correction, but not a change of grower or the plot's removal"
    with scenarios {
  with_server(() => {
    (auction, ani, budi) = (open_auction(100), sign_up("ani"), sign_up("budi"))
    auction.enter("a", "ani", [])
    _ = auction.bid(ani, "a", 5)
    auction.enter("a", "ani", ["b"])
    expect auction.map().json_at("plots.0.has_bid") == "true"

    auction.enter("a", "budi", [])
    expect auction.map().json_at("plots.0.has_bid") == "false"

    _ = auction.bid(budi, "a", 5)
    expect auction.fund.delete(auction.plot("a")).status() == 204
    auction.enter("a", "budi", [])
    expect auction.map().json_at("plots.0.has_bid") == "false"
  })
}

test "a grower's pages have each of their plots once, with its own price and offer" with scenarios {
  with_server(() => {
    (auction, _, budi) = closed_valley(96)
    _ = auction.settle(budi, "f", "sign")

    first = budi.get("/my/plots?limit=2")
    second = budi.get("/my/plots?limit=2&from={first.text_at("next")}")
    expect first.int_at("plots.size") == 2 and second.int_at("plots.size") == 1
    expect not second.contains("next")
    expect first.text_at("plots.0.plot") == "d" and first.int_at("plots.0.price") == 20
    expect first.json_at("plots.1.offer") == `{"status":"open","amount":21}`
    expect second.json_at("plots.0.offer") == `{"status":"signed","amount":22}`
  })
}
