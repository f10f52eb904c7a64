import tasks
import server/scenarios { power_loss, start }
import ./scenes {
  closed_valley, is_refusal, midnight, one_plot_auction, set_clock, tomorrow, valley, with_server,
}

test "pledges become contracts together, with the chain's last signature" with scenarios {
  with_server(() => {
    (auction, ani, _) = closed_valley(40, all_or_nothing: true)
    auction.sign(ani, ["a", "b"])
    expect auction.offers() == "a:pledged b:pledged c:open"
    expect auction.stage_and_total() == "awarded 33" and not auction.is_secured()
    for at in 0..2 {
      expect auction.corridor().int_at("offers.{at}.amount") == 10 + at
      offer = ani.get("/my/plots").json_at("plots.{at}.offer")
      expect offer == "\{\"status\":\"pledged\",\"amount\":{10 + at}}"
    }

    expect is_refusal(auction.settle(ani, "a", "sign"), 409, "not_open")
    expect is_refusal(auction.settle(auction.fund, "a", "lapse"), 409, "not_open")

    power_loss()
    start([])
    auction.sign(ani, ["c"])
    expect auction.offers() == "a:signed b:signed c:signed" and auction.is_secured()
    expect is_refusal(auction.settle(ani, "a", "decline"), 409, "not_open")
  })
}

test "a decline that leaves no corridor frees the pledges, but not an ordinary auction's contracts"
    with scenarios {
  with_server(() => {
    (all_or_nothing, offers, stage_and_total, shortfall) = each(
      (true, "a:withdrawn b:declined c:withdrawn", "over_budget 0", 23),
      (false, "a:signed b:declined c:signed", "over_budget 22", 45),
    )

    (auction, ani, _) = closed_valley(40, all_or_nothing: all_or_nothing)
    auction.sign(ani, ["a", "c"])
    auction.decline(ani, "b")
    expect auction.offers() == offers and auction.stage_and_total() == stage_and_total
    expect auction.corridor().int_at("shortfall") == shortfall
  })
}

test "a new plan whose chain is pledged binds it, and withdraws what it doesn't use"
    with scenarios {
  with_server(() => {
    (auction, ani, budi) = closed_valley(96, all_or_nothing: true)
    auction.sign(ani, ["a"])
    auction.sign(budi, ["d", "e", "f"])
    expect auction.offers() == "a:pledged b:open c:open d:pledged e:pledged f:pledged"
    expect auction.corridor().json_at("chain") == `["a","b","c"]` and not auction.is_secured()

    expect auction.settle(auction.fund, "b", "lapse").status() == 204
    expect auction.offers() == "a:withdrawn b:lapsed c:withdrawn d:signed e:signed f:signed"
    expect auction.corridor().json_at("chain") == `["d","e","f"]`
    expect auction.stage_and_total() == "awarded 63" and auction.is_secured()
  })
}

test "pledges that widen the chain bind with it, and later signatures bind at once" with scenarios {
  with_server(() => {
    (auction, ani, budi) = closed_valley(96, all_or_nothing: true)
    auction.sign(budi, ["d"])
    auction.sign(ani, ["a", "b", "c"])
    expect auction.offers() == "a:signed b:signed c:signed d:signed e:open f:open"

    auction.sign(budi, ["e"])
    expect auction.offers() == "a:signed b:signed c:signed d:signed e:signed f:open"
    auction.decline(budi, "f")
    expect auction.stage_and_total() == "awarded 74" and auction.is_secured()
  })
}

test "a pledge outlasts a plan that uses it, and needs a new signature after one that doesn't"
    with scenarios {
  with_server(() => {
    (auction, ani, budi) = closed_valley(70, all_or_nothing: true)
    auction.sign(ani, ["a", "b"])
    auction.decline(ani, "c")
    expect auction.offers() == "a:withdrawn b:withdrawn c:declined d:open e:open f:open"

    auction.sign(budi, ["e"])
    auction.decline(budi, "d")
    expect auction.offers() == "a:open b:open c:declined d:declined e:pledged f:open"
    expect auction.corridor().json_at("chain") == `["a","b","e","f"]`
    expect auction.stage_and_total() == "awarded 64"

    auction.decline(budi, "e")
    expect auction.offers()
      == "a:withdrawn b:withdrawn c:declined d:declined e:declined f:withdrawn"
    expect auction.stage_and_total() == "no_chain 0"
  })
}

test "a pledge keeps its plot from other auctions until its last day, and then never binds"
    with scenarios {
  with_server(() => {
    (auction, ani, _) = closed_valley(40, tomorrow, all_or_nothing: true)
    auction.sign(ani, ["a", "b"])
    other = one_plot_auction(ani, "a", 5)
    expect other.close().status() == 204 and other.stage_and_total() == "no_chain 0"

    set_clock(midnight)
    expect is_refusal(auction.settle(ani, "c", "sign"), 409, "expired")
    expect other.set_budget(50).status() == 204
    expect other.stage_and_total() == "awarded 5"
      and other.offers() == "a:open"
      and not other.is_secured()
    expect auction.stage_and_total() == "expired 0"
    expect auction.offers() == "a:withdrawn b:withdrawn c:withdrawn"
    expect is_refusal(auction.reopen(), 409, "cannot_reopen")

    other.sign(ani, ["a"])
    expect other.is_secured()
  })
}

test "from the last day, a lapse binds no pledged chain" with scenarios {
  with_server(() => {
    (auction, _, budi) = closed_valley(96, tomorrow, all_or_nothing: true)
    auction.sign(budi, ["d", "e", "f"])
    set_clock(midnight)
    expect auction.settle(auction.fund, "b", "lapse").status() == 204
    expect auction.stage_and_total() == "expired 0"
  })
}

test "another auction's contract stands in for a pledge" with scenarios {
  with_server(() => {
    (auction, ani, _) = valley(40, all_or_nothing: true)
    other = one_plot_auction(ani, "b", 5)
    _ = other.close()
    other.sign(ani, ["b"])

    _ = auction.close()
    auction.sign(ani, ["a"])
    expect auction.offers() == "a:pledged c:open"
    auction.sign(ani, ["c"])
    expect auction.offers() == "a:signed c:signed" and auction.is_secured()
  })
}

test "a chain's last two signatures bind it, though they come at once" with scenarios {
  with_server(() => {
    (auction, ani, _) = closed_valley(40, all_or_nothing: true)
    auction.sign(ani, ["a"])
    statuses = simulate(only: [], () => {
      tasks.map_index(2, at => auction.settle(ani, ["b", "c"][at], "sign").status())
    })

    expect statuses == [204, 204] and auction.offers() == "a:signed b:signed c:signed"
  })
}

test "if the last signature races the decline of a pledge, all of the chain binds or none"
    with scenarios {
  with_server(() => {
    (auction, ani, _) = closed_valley(40, all_or_nothing: true)
    auction.sign(ani, ["a", "b"])
    answers = [("c", "sign"), ("a", "decline")]
    statuses = simulate(only: [], () => {
      tasks.map_index(2, at => auction.settle(ani, answers[at].0, answers[at].1).status())
    })

    outcome = (statuses, auction.offers())
    expect outcome == ([204, 409], "a:signed b:signed c:signed")
      or outcome == ([409, 204], "a:declined b:withdrawn c:withdrawn")
  })
}

test "whatever fails, pledges bind together with the signature or plan that secures them"
    with scenarios {
  with_server(() => {
    (auction, ani, budi) = closed_valley(96, all_or_nothing: true)
    auction.sign(ani, ["a", "c"])
    auction.sign(budi, ["d", "e", "f"])
    (verb, bound) = each(
      ("sign", "a:signed b:signed c:signed d:signed e:signed f:signed"),
      ("decline", "a:withdrawn b:declined c:withdrawn d:signed e:signed f:signed"),
    )

    (before, retrying) = (auction.offers(), ani.with_header("idempotency-key", verb))
    reply = simulate(() => auction.settle(retrying, "b", verb))
    offers = auction.offers()
    expect offers == bound or (offers == before and reply.end is not :status(204))
    expect auction.settle(retrying, "b", verb).status() == 204 and auction.offers() == bound
  })
}

test "no pledge is made or bound while the clock is set back into its plot's last contract"
    with scenarios {
  with_server(() => {
    (auction, ani, _) = valley(40, all_or_nothing: true)
    earlier = one_plot_auction(ani, "a", 5, tomorrow)
    _ = earlier.close()
    earlier.sign(ani, ["a"])
    set_clock(midnight + 1h)
    _ = auction.close()
    auction.sign(ani, ["b"])

    for plot in ["a", "c"] {
      set_clock(midnight - 1h)
      expect auction.settle(ani, plot, "sign").status() == 409
      set_clock(midnight + 1h)
      auction.sign(ani, [plot])
    }

    expect auction.offers() == "a:signed b:signed c:signed"
  })
}
