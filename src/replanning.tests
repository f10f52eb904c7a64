import tasks
import server/scenarios { Call, day, TestClient, wait }
import ./scenes {
  day_after_tomorrow, drawn_auction, open_auction, TestAuction, tomorrow, valley, with_server,
}

const key = "the last request"

// Each request that calls for a plan.
type Occasion = close | decline | lapse | set_budget

// Leads the valley up to that request, and returns it unsent. Its plan has to do without plot b.
fn lead_up_to(occasion: Occasion, auction: TestAuction, ani: TestClient) -> Call {
  if occasion is :close { _ = ani.delete("{auction.plot("b")}/bid") } else { _ = auction.close() }
  if occasion is :set_budget { _ = auction.settle(ani, "b", "decline") }

  fund = auction.fund.with_header("idempotency-key", key)
  grower = ani.with_header("idempotency-key", key)
  match occasion {
    :close => fund.new_request("POST", "{auction.path}/close", "")
    :decline => grower.new_request("POST", "{auction.plot("b")}/decline", "")
    :lapse => fund.new_request("POST", "{auction.plot("b")}/lapse", "")
    :set_budget => fund.new_request("PUT", "{auction.path}/budget", `{"budget":70}`)
  }
}

test "an offer keeps its plot from other auctions for just as long as it can be signed"
    with scenarios {
  with_server(() => {
    (auction, ani, budi) = valley(70)
    has_run_out = each(false, true)
    rival = open_auction(50, if has_run_out { tomorrow } else { day_after_tomorrow })
    for plot in ["e", "z"] { rival.add_lane(budi, plot, 10) }

    _ = rival.close()
    _ = rival.settle(budi, "z", "sign")
    request = lead_up_to(each(Occasion.all), auction, ani)
    wait(day)

    expect request.send().status() == 204
    expect auction.offers().contains("d:open e:open f:open") == has_run_out
    expect rival.offers() == if has_run_out { "e:withdrawn z:signed" } else { "e:open z:signed" }
  })
}

test "from its last day, whatever would plan an auction ends it" with scenarios {
  with_server(() => {
    occasion = each(Occasion.all)
    (auction, ani, _) = valley(if occasion is :set_budget { 40 } else { 70 }, tomorrow)
    request = lead_up_to(occasion, auction, ani)
    wait(day)

    expect request.send().status() == 204
    expect if occasion is :close {
      auction.offers() == ""
    } else {
      not auction.offers().contains("open")
    }

    expect auction.corridor().text_at("stage") == "expired"
  })
}

test "a request that's refused for its idempotency key changes nothing" with scenarios {
  with_server(() => {
    ((auction, ani, _), occasion) = (valley(70), each(Occasion.all))
    request = lead_up_to(occasion, auction, ani)
    other = open_auction(50)
    other.enter("z", "ani", [])
    expect other.bid(ani.with_header("idempotency-key", key), "z", 5).status() == 204
    expect other.fund.with_header("idempotency-key", key).delete(other.plot("z")).status() == 204

    before = auction.corridor().body
    expect request.send().text_at("error") == "key_reused"
    expect auction.corridor().body == before
    if occasion is :close { expect auction.bid(ani, "a", 15).status() == 204 }
  })
}

// The cheapest chain, once a and g are signed, crosses from one lane to the other.
const crossing = ["a:20 b:10 c:20", ". d:5 .", "e:21 f:10 g:20"]

test "a budget that covers the standing offers keeps their width" with scenarios {
  with_server(() => {
    (auction, ani) = drawn_auction(crossing, 101)
    _ = auction.close()
    expect auction.offers() == "a:open b:open c:open e:open f:open g:open" and auction.width() == 2

    auction.sign(ani, ["a", "g"])
    for budget in [104, 101] {
      expect auction.set_budget(budget).status() == 204
      expect auction.offers() == "a:signed b:open c:open e:open f:open g:signed"
      expect auction.stage_and_total() == "awarded 101" and auction.width() == 2
      expect auction.corridor().json_at("chain") == `["a","b","c"]`
    }

    expect auction.set_budget(100).status() == 204
    expect auction.offers() == "a:signed b:open c:open d:open e:withdrawn f:open g:signed"
    expect auction.stage_and_total() == "awarded 85" and auction.width() == 1
  })
}

test "a decline or a lapse keeps the width of the offers that still stand" with scenarios {
  with_server(() => {
    (auction, ani) = drawn_auction(crossing, 102)
    auction.add_lane(ani, "h", 1)
    _ = auction.close()
    expect auction.stage_and_total() == "awarded 102" and auction.width() == 3

    auction.sign(ani, ["a", "g"])
    (client, verb, status) = each((ani, "decline", "declined"), (auction.fund, "lapse", "lapsed"))
    expect auction.settle(client, "h", verb).status() == 204
    expect auction.offers() == "a:signed b:open c:open e:open f:open g:signed h:{status}"
    expect auction.stage_and_total() == "awarded 101" and auction.width() == 2
  })
}

test "a secured auction keeps the width of the offers that widen it" with scenarios {
  with_server(() => {
    (auction, ani) = drawn_auction(crossing, 102, all_or_nothing: true)
    auction.add_lane(ani, "h", 1)
    _ = auction.close()
    auction.sign(ani, ["h", "a", "g"])

    expect auction.set_budget(105).status() == 204
    expect auction.offers() == "a:signed b:open c:open e:open f:open g:signed h:signed"
    expect auction.stage_and_total() == "awarded 102" and auction.width() == 3
    expect auction.is_secured() and auction.corridor().json_at("chain") == `["h"]`
  })
}

test "a plan that keeps its width withdraws the rest of a broken lane" with scenarios {
  with_server(() => {
    (auction, ani) = drawn_auction(crossing[..] + [". . .", "h:1 i:1 j:1"], 104)
    _ = auction.close()
    expect auction.stage_and_total() == "awarded 104" and auction.width() == 3

    auction.sign(ani, ["a", "g"])
    auction.decline(ani, "i")
    expect auction.offers()
      == "a:signed b:open c:open e:open f:open g:signed h:withdrawn i:declined j:withdrawn"
    expect auction.stage_and_total() == "awarded 101" and auction.width() == 2
  })
}

test "more money doesn't trade two lanes for a cheaper chain" with scenarios {
  with_server(() => {
    rows = ["a:19 b:2 c:1 d:8", "e:17 f:9 g:4 h:12", "i:12 j:6 k:1 l:14"]
    (auction, ani) = drawn_auction(rows, 64)
    _ = auction.close()
    expect auction.offers() == "a:open b:open c:open d:open i:open j:open k:open l:open"

    auction.sign(ani, ["a", "c", "j", "k", "l"])
    expect auction.set_budget(66).status() == 204
    expect auction.offers() == "a:signed b:open c:signed d:open i:open j:signed k:signed l:signed"
    expect auction.stage_and_total() == "awarded 63" and auction.width() == 2
  })
}

// Everything that staff can see of the auction.
fn all_of(auction: TestAuction) -> Text { auction.corridor().body + auction.map().body }

test "a request that's refused changes nothing, whenever its sender loses the right to it"
    with scenarios {
  with_server(() => {
    ((auction, ani, _), occasion) = (valley(70), each(Occasion.all))
    sari = scenes.appoint_sari()
    request = lead_up_to(occasion, TestAuction { ..auction, fund: sari }, ani)
    other = open_auction(50)
    other.enter("z", "ani", [])

    (sender, path, body) = if occasion is :decline {
      (ani, "{other.plot("z")}/bid", `{"price":5}`)
    } else {
      (sari, "{other.path}/budget", `{"budget":5}`)
    }

    mishap = each(
      auction.fund.new_request("DELETE", "/staff/sari", ""),
      sender.new_request("POST", "/logout", ""),
      sender.with_header("idempotency-key", key).new_request("PUT", path, body),
    )

    before = all_of(auction)
    (reply, _) = simulate(only: [], () => tasks.all(() => request.send(), () => mishap.send()))
    if reply.status() == 204 {
      expect auction.stage_and_total() == "awarded 63"
    } else {
      expect reply.status() is 401 | 403 | 409 and all_of(auction) == before
    }
  })
}
