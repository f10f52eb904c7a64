import tasks
import server/scenarios { power_loss, start }
import ./scenes { closed_valley, valley, with_server }

test "a decline reroutes through the contracts that are signed" with scenarios {
  with_server(() => {
    (auction, ani, budi) = closed_valley(70)
    for plot in ["a", "b"] { expect auction.settle(ani, plot, "sign").status() == 204 }
    expect auction.settle(ani, "c", "decline").status() == 204

    power_loss()
    start([])
    expect auction.offers() == "a:signed b:signed c:declined e:open f:open"
    corridor = auction.corridor()
    expect corridor.json_at("chain") == `["a","b","e","f"]` and corridor.int_at("committed") == 64
    expect corridor.json_at("offers.2") == `{"plot":"c","grower":"ani","status":"declined"}`
    expect auction.settle(budi, "e", "sign").status() == 204
  })
}

test "when no corridor is left, contracts stand and other offers are withdrawn" with scenarios {
  with_server(() => {
    (auction, ani, _) = closed_valley(60)
    _ = auction.settle(ani, "a", "sign")
    _ = auction.settle(ani, "b", "decline")
    expect auction.offers() == "a:signed b:declined c:withdrawn"
    expect auction.corridor().int_at("shortfall") == 13
    expect auction.settle(ani, "c", "sign").text_at("error") == "not_open"
  })
}

test "an offer is answered once, and only by its grower" with scenarios {
  with_server(() => {
    (auction, ani, budi) = closed_valley(60)
    verb = each("sign", "decline")
    for other in [budi, auction.fund] { expect auction.settle(other, "a", verb).status() == 404 }
    expect auction.settle(budi, "d", verb).status() == 404

    expect auction.settle(ani, "a", "sign").status() == 204
    expect auction.settle(ani, "a", verb).status() == 409
    expect auction.settle(auction.fund, "a", "lapse").status() == 409
  })
}

test "staff let an unanswered offer lapse" with scenarios {
  with_server(() => {
    (auction, _, budi) = closed_valley(70)
    expect auction.settle(budi, "b", "lapse").status() == 403
    expect auction.settle(auction.fund, "b", "lapse").status() == 204
    expect auction.offers() == "a:withdrawn b:lapsed c:withdrawn d:open e:open f:open"
  })
}

test "a signature that races a decline is either kept or refused" with scenarios {
  with_server(() => {
    (auction, ani, _) = closed_valley(70)
    answers = [("b", "decline"), ("a", "sign")]
    statuses = simulate(only: [], () => {
      tasks.map_index(2, at => auction.settle(ani, answers[at].0, answers[at].1).status())
    })

    expect statuses == [204, 204] or statuses == [204, 409]
    expect auction.offers()
      == if statuses[1] == 204 {
        "a:signed b:declined c:withdrawn"
      } else {
        "a:withdrawn b:declined c:withdrawn d:open e:open f:open"
      }
  })
}

test "two growers decline at once" with scenarios {
  with_server(() => {
    (auction, ani, budi) = closed_valley(96)
    answers = [(ani, "b"), (budi, "e")]
    statuses = simulate(only: [], () => {
      tasks.map_index(2, at => auction.settle(answers[at].0, answers[at].1, "decline").status())
    })

    expect statuses == [204, 204] and auction.corridor().text_at("stage") == "no_chain"
    expect not auction.offers().contains("open")
  })
}

test "whatever fails, a decline and its new route are saved together" with scenarios {
  with_server(() => {
    (auction, ani, _) = closed_valley(70)
    retrying = ani.with_header("idempotency-key", "decline")
    reply = simulate(() => auction.settle(retrying, "b", "decline"))

    rerouted = "a:withdrawn b:declined c:withdrawn d:open e:open f:open"
    offers = auction.offers()
    expect offers == rerouted
      or (offers == "a:open b:open c:open" and reply.end is not :status(204))
    expect auction.settle(retrying, "b", "decline").status() == 204
    expect auction.offers() == rerouted
  })
}

test "during bidding there's no offer to settle, and no corridor" with scenarios {
  with_server(() => {
    (auction, ani, _) = valley(60)
    for (client, verb) in [(ani, "sign"), (ani, "decline"), (auction.fund, "lapse")] {
      expect auction.settle(client, "a", verb).status() == 404
    }

    for status in [204, 404] {
      expect ani.delete("{auction.plot("a")}/bid").status() == status
    }

    expect auction.corridor().body == `{"stage":"bidding","budget":60,"committed":0,"offers":[]}`
  })
}
