import tasks
import server/scenarios
import ./scenes {
  closed_valley, is_refusal, midnight, open_auction, set_clock, sign_up, survey_json, tomorrow,
  with_server,
}

test "staff enter, correct and remove a plot" with scenarios {
  with_server(() => {
    auction = open_auction(100)
    _ = sign_up("ani")
    auction.enter("a", "ani", ["b"], ["first"], tree_age: 19)
    expect auction.map().json_at("plots.0.is_mature") == "false"

    auction.enter("a", "ani", ["b"], ["first"], tree_age: 20)
    map = auction.map()
    expect map.int_at("plots.size") == 1 and map.json_at("plots.0.is_mature") == "true"
    expect map.text_at("plots.0.grower") == "ani" and map.json_at("plots.0.neighbors") == `["b"]`

    expect auction.fund.delete(auction.plot("a")).status() == 204
    expect auction.fund.delete(auction.plot("a")).status() == 404
    expect auction.map().int_at("plots.size") == 0
  })
}

test "a plot that makes no sense is refused" with scenarios {
  with_server(() => {
    (auction, ani) = (open_auction(100), sign_up("ani"))
    (fund, path) = (auction.fund, auction.plot("a"))
    expect fund.put(path, survey_json("nobody", [])).text_at("error") == "unknown_grower"
    expect fund.put(path, survey_json("fund", [])).text_at("error") == "grower_is_staff"
    expect fund.put(path, survey_json("ani", ["a"])).status() == 400
    expect fund.put(path, survey_json("ani", [], ["third"])).status() == 400
    expect fund.put(path, survey_json("ani", [], tree_age: -1)).status() == 400
    expect fund.put(auction.plot("A"), survey_json("ani", [])).status() == 404
    expect fund.put("/auctions/other/plots/a", survey_json("ani", [])).status() == 404
    expect ani.put(path, survey_json("ani", [])).status() == 403
  })
}

test "an id that another auction has for another grower is refused" with scenarios {
  with_server(() => {
    ((first, ani, _), _) = (closed_valley(40), sign_up("cici"))
    first.sign(ani, ["a", "b", "c"])

    (second, as_cicis) = (open_auction(40, "2039-01-01"), survey_json("cici", []))
    for plot in ["a", "d"] {
      expect is_refusal(second.fund.put(second.plot(plot), as_cicis), 409, "id_in_use")
    }

    expect second.map().int_at("plots.size") == 0
    second.enter("g", "cici", [])
    second.enter("a", "ani", [])
    _ = second.bid(ani, "a", 5)

    before = second.map()
    expect is_refusal(second.fund.put(second.plot("a"), as_cicis), 409, "id_in_use")
    expect second.map().body == before.body and before.text_at("plots.0.grower") == "ani"
  })
}

test "an id is free for another grower from its auction's last day" with scenarios {
  with_server(() => {
    ((first, ani, _), _) = (closed_valley(40, tomorrow), sign_up("cici"))
    first.sign(ani, ["a", "b", "c"])

    second = open_auction(40, "2039-01-01")
    set_clock(midnight - 1s)
    expect is_refusal(second.fund.put(second.plot("a"), survey_json("cici", [])), 409, "id_in_use")
    set_clock(midnight)
    second.enter("a", "cici", [])
  })
}

test "of two auctions that give an id to different growers at once, one is refused" with scenarios {
  with_server(() => {
    (auctions, growers) = ([open_auction(40), open_auction(40)], ["ani", "cici"])
    for name in growers { _ = sign_up(name) }
    statuses = simulate(only: [], () => tasks.map_index(2, at => {
      auctions[at].fund.put(auctions[at].plot("a"), survey_json(growers[at], [])).status()
    }))

    expect statuses.sorted() == [204, 409]
  })
}

test "an id is free for another grower once its plot is removed" with scenarios {
  with_server(() => {
    (first, second, _, _) = (open_auction(40), open_auction(40), sign_up("ani"), sign_up("cici"))
    first.enter("a", "ani", [])
    expect is_refusal(second.fund.put(second.plot("a"), survey_json("cici", [])), 409, "id_in_use")
    expect first.fund.delete(first.plot("a")).status() == 204
    second.enter("a", "cici", [])

    expect is_refusal(first.fund.put(first.plot("a"), survey_json("ani", [])), 409, "id_in_use")
    first.enter("a", "cici", [])
  })
}

test "a plot's id has up to 64 characters, and it lists up to 16 neighbors" with scenarios {
  with_server(() => {
    (auction, _) = (open_auction(40), sign_up("ani"))
    auction.enter("p".repeat(64), "ani", [])
    expect auction.fund.put(auction.plot("p".repeat(65)), survey_json("ani", [])).status() == 404

    neighbors = List.filled_by(17, at => "n{at}")
    auction.enter("a", "ani", neighbors[..16])
    expect auction.fund.put(auction.plot("a"), survey_json("ani", neighbors)).status() == 400
  })
}
