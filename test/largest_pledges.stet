// Runs an all-or-nothing auction of the most plots through the built server, for two rounds.
//
// The map is a line, so every plot is in the chain, and all of them bind in one change.
import exec
import json
import tasks
import ./client {
  code, Corridor, open_auction, plot_count, put, set_budget, signed_in, start, Survey, top_price,
}

fn main() {
  server = start()
  (fund, ani) = (signed_in("/login", "fund"), signed_in("/join", "ani"))
  cost = plot_count * top_price
  id = open_auction(fund, cost, all_or_nothing: true)
  codes = List.filled_by(plot_count, at => code((-1, at)))
  bid = json.object().put("price", top_price).finish()
  _ = tasks.map_index(plot_count, 16, at => {
    forests: List<Text> = if at == 0 {
      ["first"]
    } else if at == plot_count - 1 {
      ["second"]
    } else {
      []
    }

    survey = Survey { grower: "ani", tree_age: 30, neighbors: codes[..at].last_items(1), forests }
    put(fund, "/auctions/{id}/plots/{codes[at]}", json.encode(survey))
    put(ani, "/auctions/{id}/plots/{codes[at]}/bid", bid)
  })

  last = codes[plot_count - 1]
  _ = fund.post("/auctions/{id}/close", :empty)
  _ = ani.post("/auctions/{id}/plots/{last}/decline", :empty)
  _ = fund.post("/auctions/{id}/reopen", :empty)
  put(ani, "/auctions/{id}/plots/{last}/bid", bid)
  _ = fund.post("/auctions/{id}/close", :empty)

  // The cut withdraws every offer, and the rise makes them all again.
  for (budget, committed) in [(cost - 1, 0), (cost, cost)] {
    set_budget(fund, id, budget)
    corridor = fund.get("/auctions/{id}/corridor").json()
    if corridor.at("committed").int() != committed { panic("a new budget got the wrong plan") }
  }

  for plot in codes { _ = ani.post("/auctions/{id}/plots/{plot}/sign", :empty) }
  set_budget(fund, id, cost)
  offers = fund.get_json<Corridor>("/auctions/{id}/corridor").offers
  if offers.count(offer => offer.status == "signed") != plot_count { panic("a pledge didn't bind") }
  if exec.stop(server, :term, 10s) is not :exited(0) { panic("the server didn't stop cleanly") }
}
