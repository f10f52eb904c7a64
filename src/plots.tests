import server/scenarios
import ./scenes { open_auction, sign_up, survey_json, with_server }

test "staff enter, correct and remove a plot" with scenarios {
  with_server(() => {
    auction = open_auction(100)
    _ = sign_up("ani")
    auction.enter("a", "ani", ["b"], ["first"], tree_age: 19)
    expect auction.map().json_at("plots.0.is_mature") == "false"

    auction.enter("a", "ani", ["b"], ["first"], tree_age: 20)
    map = auction.map()
    expect map.int_at("plots.size") == 1 and map.json_at("plots.0.is_mature") == "true"
    expect map.text_at("plots.0.grower") == "ani" and map.json_at("plots.0.neighbors") == `["b"]`

    expect auction.fund.delete(auction.plot("a")).status() == 204
    expect auction.fund.delete(auction.plot("a")).status() == 404
    expect auction.map().int_at("plots.size") == 0
  })
}

test "a plot that makes no sense is refused" with scenarios {
  with_server(() => {
    (auction, ani) = (open_auction(100), sign_up("ani"))
    (fund, path) = (auction.fund, auction.plot("a"))
    expect fund.put(path, survey_json("nobody", [])).text_at("error") == "unknown_grower"
    expect fund.put(path, survey_json("fund", [])).text_at("error") == "grower_is_staff"
    expect fund.put(path, survey_json("ani", ["a"])).status() == 400
    expect fund.put(path, survey_json("ani", [], ["third"])).status() == 400
    expect fund.put(path, survey_json("ani", [], tree_age: -1)).status() == 400
    expect fund.put(auction.plot("A"), survey_json("ani", [])).status() == 404
    expect fund.put("/auctions/other/plots/a", survey_json("ani", [])).status() == 404
    expect ani.put(path, survey_json("ani", [])).status() == 403
  })
}
