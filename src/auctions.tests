import server/scenarios
import ./scenes { auction_json, log_in, sign_up, valley, with_server }

test "only staff open an auction, and only on sound terms" with scenarios {
  with_server(() => {
    fund = log_in("fund")
    expect fund.post("/auctions", auction_json(100)).status() == 201
    expect fund.post("/auctions", auction_json(-1)).status() == 400
    expect fund.post("/auctions", auction_json(100, "2020-01-01")).status() == 400
    expect sign_up("ani").post("/auctions", auction_json(100)).status() == 403
  })
}

test "a larger budget finishes a corridor that a decline had broken" with scenarios {
  with_server(() => {
    (auction, ani, _) = valley(500)
    expect auction.set_budget(60).status() == 204
    _ = auction.close()
    expect auction.set_budget(99).text_at("error") == "awarded"

    _ = auction.settle(ani, "a", "sign")
    _ = auction.settle(ani, "b", "decline")
    expect auction.set_budget(59).text_at("error") == "closed"
    expect auction.set_budget(72).status() == 204 and auction.corridor().int_at("shortfall") == 1
    expect auction.set_budget(73).status() == 204
    expect auction.offers() == "a:signed b:declined c:withdrawn d:open e:open f:open"
  })
}

test "a withdrawn offer is made again if a later plan needs it" with scenarios {
  with_server(() => {
    (auction, ani, _) = valley(40)
    _ = auction.close()
    _ = auction.settle(ani, "a", "sign")
    _ = auction.settle(ani, "c", "decline")
    expect auction.offers() == "a:signed b:withdrawn c:declined"
    _ = auction.set_budget(64)
    expect auction.offers() == "a:signed b:open c:declined e:open f:open"
  })
}

test "growers see each auction's terms, newest first, but not its budget" with scenarios {
  with_server(() => {
    (auction, ani, _) = valley(60)
    _ = auction.close()
    _ = auction.fund.post("/auctions", auction_json(100, "2050-06-30"))

    first = ani.get("/auctions?limit=1")
    expect first.text_at("auctions.0.uncut_until") == "2050-06-30"
    expect first.json_at("auctions.0.takes_bids") == "true" and not first.contains("budget")
    second = ani.get("/auctions?limit=1&from={first.text_at("next")}")
    expect second.json_at("auctions.0.takes_bids") == "false"
    expect second.json_at("auctions.0") == ani.get(auction.path).body
  })
}
