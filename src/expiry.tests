// What becomes of offers and contracts from their last day. replanning.tests tries each request
// that plans then.
import tasks
import server/scenarios { day, power_loss, start, TestClient, wait }
import ./scenes {
  midnight, one_plot_auction, set_clock, sign_up, TestAuction, tomorrow, valley, with_server,
}

test "a contract that would delay no harvest can't be signed" with scenarios {
  with_server(() => {
    ani = sign_up("ani")
    auction = one_plot_auction(ani, "a", 10, tomorrow)
    _ = auction.close()
    wait(day)
    expect auction.settle(ani, "a", "sign").text_at("error") == "expired"
  })
}

test "an offer that can no longer be signed doesn't make a later corridor dearer" with scenarios {
  with_server(() => {
    (later, ani, _) = valley(70)
    _ = one_plot_auction(ani, "b", 10, tomorrow).close()
    wait(day)
    _ = later.close()
    expect later.offers() == "a:open b:open c:open"
  })
}

// Ani signs for z, at 10.
fn contract_until_tomorrow() -> (TestAuction, TestClient) {
  ani = sign_up("ani")
  auction = one_plot_auction(ani, "z", 10, tomorrow)
  _ = auction.close()
  expect auction.settle(ani, "z", "sign").status() == 204
  (auction, ani)
}

fn expect_awarded(auction: TestAuction, offers: Str, committed: Int) {
  corridor = auction.corridor()
  expect corridor.text_at("stage") == "awarded" and corridor.json_at("chain") == `["z"]`
  expect auction.offers() == offers and corridor.int_at("committed") == committed
}

test "a plot is paid for again once its contract has ended, and is then tied up again"
    with scenarios {
  with_server(() => {
    (first, ani) = contract_until_tomorrow()
    renewal = one_plot_auction(ani, "z", 12)
    set_clock(midnight)
    expect renewal.close().status() == 204
    expect_awarded(renewal, "z:open", 12)
    expect renewal.settle(ani, "z", "sign").status() == 204

    if each(false, true) {
      power_loss()
      start([])
    }

    plots = ani.get("/my/plots")
    expect plots.json_at("plots.0.offer") == `{"status":"signed","amount":10}`
    expect plots.json_at("plots.1.offer") == `{"status":"signed","amount":12}`
    expect_awarded(first, "z:signed", 10)
    expect_awarded(renewal, "z:signed", 12)

    (shorter, longer) =
      (one_plot_auction(ani, "z", 15, "2039-01-01"), one_plot_auction(ani, "z", 15, "2041-01-01"))
    for auction in [shorter, longer] { expect auction.close().status() == 204 }
    expect_awarded(shorter, "", 0)
    expect longer.corridor().text_at("stage") == "no_chain"
  })
}

test "an auction that closed just before a contract ended waits for staff to set its budget"
    with scenarios {
  with_server(() => {
    renewal = one_plot_auction(contract_until_tomorrow().1, "z", 12)
    set_clock(midnight - 1s)
    expect renewal.close().status() == 204 and renewal.corridor().text_at("stage") == "no_chain"
    wait(day)
    expect renewal.corridor().text_at("stage") == "no_chain"
    expect renewal.set_budget(50).status() == 204
    expect_awarded(renewal, "z:open", 12)
  })
}

test "of two auctions that close at once, only one renews a contract" with scenarios {
  with_server(() => {
    (_, ani) = contract_until_tomorrow()
    auctions = [one_plot_auction(ani, "z", 12), one_plot_auction(ani, "z", 12, "2041-01-01")]
    wait(day)
    statuses = simulate(only: [], () => tasks.map_index(2, at => auctions[at].close().status()))
    expect statuses == [204, 204]
    expect auctions.map(auction => auction.offers()).sorted() == ["", "z:open"]
  })
}

test "a renewal can't be signed while the clock is set back into the last contract" with scenarios {
  with_server(() => {
    (_, ani) = contract_until_tomorrow()
    renewal = one_plot_auction(ani, "z", 12)
    set_clock(midnight + 1h)
    _ = renewal.close()
    set_clock(midnight - 1h)
    expect renewal.settle(ani, "z", "sign").status() == 409
    wait(2h)
    expect renewal.settle(ani, "z", "sign").status() == 204
  })
}
