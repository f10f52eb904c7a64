import server/scenarios { Call, day, TestClient, wait }
import ./scenes { open_auction, TestAuction, valley, with_server }

const key = "the last request"

// Each request that calls for a plan.
type Occasion = close | decline | lapse | set_budget

// Leads the valley up to that request, and returns it unsent. Its plan has to do without plot b.
fn lead_up_to(occasion: Occasion, auction: TestAuction, ani: TestClient) -> Call {
  if occasion is :close { _ = ani.delete("{auction.plot("b")}/bid") } else { _ = auction.close() }
  if occasion is :set_budget { _ = auction.settle(ani, "b", "decline") }

  fund = auction.fund.with_header("idempotency-key", key)
  grower = ani.with_header("idempotency-key", key)
  match occasion {
    :close => fund.new_request("POST", "{auction.path}/close", "")
    :decline => grower.new_request("POST", "{auction.plot("b")}/decline", "")
    :lapse => fund.new_request("POST", "{auction.plot("b")}/lapse", "")
    :set_budget => fund.new_request("PUT", "{auction.path}/budget", `{"budget":70}`)
  }
}

test "an offer keeps its plot from other auctions for just as long as it can be signed"
    with scenarios {
  with_server(() => {
    (auction, ani, budi) = valley(70)
    has_run_out = each(false, true)
    rival = open_auction(50, if has_run_out { "2027-03-02" } else { "2027-03-03" })
    for plot in ["e", "z"] {
      rival.enter(plot, "budi", [], ["first", "second"])
      _ = rival.bid(budi, plot, 10)
    }

    _ = rival.close()
    _ = rival.settle(budi, "z", "sign")
    request = lead_up_to(each(Occasion.all), auction, ani)
    wait(day)  // It's now 2 March.

    expect request.send().status() == 204
    expect auction.offers().contains("d:open e:open f:open") == has_run_out
    expect rival.offers() == if has_run_out { "e:withdrawn z:signed" } else { "e:open z:signed" }
  })
}

test "from its last day, whatever would plan an auction ends it" with scenarios {
  with_server(() => {
    occasion = each(Occasion.all)
    (auction, ani, _) = valley(if occasion is :set_budget { 40 } else { 70 }, "2027-03-02")
    request = lead_up_to(occasion, auction, ani)
    wait(day)

    expect request.send().status() == 204
    expect not auction.offers().contains("open")
    expect auction.corridor().text_at("stage") == "expired"
  })
}

test "a request that's refused for its idempotency key changes nothing" with scenarios {
  with_server(() => {
    (auction, ani, _) = valley(70)
    request = lead_up_to(each(Occasion.all), auction, ani)
    other = open_auction(50)
    other.enter("z", "ani", [])
    expect other.bid(ani.with_header("idempotency-key", key), "z", 5).status() == 204
    expect other.fund.with_header("idempotency-key", key).delete(other.plot("z")).status() == 204

    before = auction.corridor().body
    expect request.send().text_at("error") == "key_reused"
    expect auction.corridor().body == before
  })
}
