import tasks
import server/scenarios
import ./scenes {
  closed_valley, one_plot_auction, open_auction, sign_up, survey_json, valley, with_server,
}

test "closing offers the cheapest chain what its growers asked" with scenarios {
  with_server(() => {
    (auction, ani, budi) = valley(60)
    expect auction.close().status() == 204
    corridor = auction.corridor()
    expect corridor.text_at("stage") == "awarded" and corridor.json_at("chain") == `["a","b","c"]`
    expect corridor.int_at("width") == 1 and corridor.int_at("committed") == 33
    expect auction.offers() == "a:open b:open c:open"
    expect ani.get("/my/plots").json_at("plots.1.offer") == `{"status":"open","amount":11}`
    expect not budi.get("/my/plots").contains("offer")
  })
}

test "no offer is made if the budget is a rupiah short" with scenarios {
  with_server(() => {
    auction = closed_valley(32).0
    corridor = auction.corridor()
    expect corridor.text_at("stage") == "over_budget" and corridor.int_at("shortfall") == 1
    expect auction.offers() == "" and not corridor.contains("secured")
  })
}

test "closing is final" with scenarios {
  with_server(() => {
    (auction, ani, _) = closed_valley(60)
    refusals = [
      auction.close(),
      auction.bid(ani, "a", 50),
      ani.delete("{auction.plot("a")}/bid"),
      auction.fund.put(auction.plot("g"), survey_json("ani", [])),
      auction.fund.delete(auction.plot("a")),
    ]

    expect refusals.all(reply => reply.status() == 409 and reply.text_at("error") == "closed")
  })
}

test "an unfinished map can't be closed" with scenarios {
  with_server(() => {
    (auction, _) = (open_auction(60), sign_up("ani"))
    auction.enter("a", "ani", ["typo"], ["first"])
    expect auction.close().text_at("error") == "unknown_neighbor"
    expect auction.map().json_at("plots.0.unknown_neighbors") == `["typo"]`

    auction.enter("a", "ani", [], ["first"])
    expect auction.close().text_at("error") == "untouched_forest"
    expect auction.corridor().text_at("stage") == "bidding"
  })
}

test "a bid that races the closing is either honored or refused" with scenarios {
  with_server(() => {
    (auction, ani, _) = valley(60)
    statuses = simulate(only: [], () => tasks.map_index(2, task => {
      if task == 0 { auction.close().status() } else { auction.bid(ani, "a", 15).status() }
    }))

    expect statuses == [204, 204] or statuses == [204, 409]
    expect auction.corridor().int_at("offers.0.amount") == if statuses[1] == 204 { 15 } else { 10 }
  })
}

test "of two closings at once, just one succeeds" with scenarios {
  with_server(() => {
    auction = valley(60).0
    statuses = simulate(only: [], () => tasks.map_index(2, _ => auction.close().status()))
    expect statuses.sorted() == [204, 409] and auction.offers() == "a:open b:open c:open"
  })
}

test "of two auctions that close at once, only one offers for a plot" with scenarios {
  with_server(() => {
    ani = sign_up("ani")
    auctions = [one_plot_auction(ani, "a", 10), one_plot_auction(ani, "a", 10)]
    statuses = simulate(only: [], () => tasks.map_index(2, at => auctions[at].close().status()))
    expect statuses == [204, 204]
    expect auctions.map(auction => auction.offers()).sorted() == ["", "a:open"]
  })
}

test "whatever fails during closing, sending it again finishes the job" with scenarios {
  with_server(() => {
    auction = valley(60).0
    fund = auction.fund.with_header("idempotency-key", "close")
    _ = simulate(() => fund.post("{auction.path}/close", ""))
    expect fund.post("{auction.path}/close", "").status() == 204
    expect auction.offers() == "a:open b:open c:open"
  })
}

test "an awarded corridor is secured once its whole chain is under contract, in any auction"
    with scenarios {
  with_server(() => {
    (auction, ani, _) = valley(96)
    other = one_plot_auction(ani, "c", 5, "2041-01-01")
    _ = other.close()
    _ = other.settle(ani, "c", "sign")
    expect not auction.corridor().contains("secured")

    _ = auction.close()
    for plot in ["a", "b"] {
      expect not auction.is_secured()
      expect auction.settle(ani, plot, "sign").status() == 204
    }

    expect auction.is_secured() and auction.offers() == "a:signed b:signed d:open e:open f:open"
  })
}

test "a closing is carried out or changes nothing, whatever becomes of its sender as it waits"
    with scenarios {
  with_server(() => {
    (auction, ani, _) = valley(40)
    sari = scenes.appoint_sari()
    with_key = sari.with_header("idempotency-key", "close")
    (mishap, refusal) = each(
      (auction.fund.new_request("DELETE", "/staff/sari", ""), 403),
      (sari.new_request("POST", "/logout", ""), 401),
      (with_key.new_request("POST", "/auctions", scenes.auction_json(50)), 409),
    )

    closing = with_key.new_request("POST", "{auction.path}/close", "")

    // A plan takes no time in a scene, so a slow disk stands in for it.
    scenarios.set_disk_fault(:slow(2s))
    (reply, _) = tasks.all(
      () => closing.send(),
      () => {
        _ = tasks.sleep(1s)
        mishap.send()
      },
    )

    outcome = (reply.status(), auction.stage_and_total(), auction.bid(ani, "a", 15).status())
    expect outcome == (204, "awarded 33", 409) or outcome == (refusal, "bidding 0", 204)
  })
}

test "a closing whose plan can't be saved gets 503, and any closing then finishes it"
    with scenarios {
  with_server(() => {
    auction = valley(40).0
    keyed = auction.fund.with_header("idempotency-key", "close")

    // A request that's killed has crashed, and the server answers for it.
    is_killed = each(false, true)
    reply = if is_killed {
      simulate(only: [:task_panic], () => keyed.post("{auction.path}/close", ""))
    } else {
      simulate(except: [:task_panic], () => keyed.post("{auction.path}/close", ""))
    }

    if auction.stage_and_total() != "closing 0" { return }

    if reply.end is :status(status) {
      expect status == if is_killed { 500 } else { 503 }
    }

    expect each(keyed, auction.fund).post("{auction.path}/close", "").status() == 204
    expect auction.stage_and_total() == "awarded 33"
  })
}
