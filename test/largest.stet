// Runs an auction of the most plots through the built server, and kills the server partway.
//
// The map is a wedge that grows from one plot at the first forest. That's slow to plan, since each
// column is the narrowest part in its turn. Some maps whose plots have more neighbors are slower.
import exec
import json
import tasks
import web
import ./client {
  code, Corridor, Offer, open_auction, plot_count, put, set_budget, signed_in, start, Survey,
  top_price,
}

fn enter_wedge(fund: web.Client, grower: web.Client, id: Str) {
  var cells = List<(Int, Int)>()
  for x in 0..plot_count {
    for y in 0..=x {
      if cells.size < plot_count { cells.push((x, y)) }
    }
  }

  last_column = cells[plot_count - 1].0
  _ = tasks.map_index(plot_count, 16, at => {
    (x, y) = cells[at]
    nearby = cells[..at].filter(((a, b)) => x - a <= 2 and (y - b).abs() <= 3)
    forests: List<Text> = if x == 0 {
      ["first"]
    } else if x == last_column {
      ["second"]
    } else {
      []
    }

    survey = Survey {
      grower: "ani",
      tree_age: 30,
      neighbors: nearby.last_items(16).map(code),
      forests,
    }

    put(fund, "/auctions/{id}/plots/{code((x, y))}", json.encode(survey))

    price = top_price - (at * 7_919 % 3_001) * 1_000_000
    put(
      grower,
      "/auctions/{id}/plots/{code((x, y))}/bid",
      json.object().put("price", price).finish(),
    )
  })
}

// Signs the other offers one by one, more often than a plan can be made.
fn sign_until_declined(fund: web.Client, grower: web.Client, id: Str, refused: Str) {
  loop {
    offers = fund.get_json<Corridor>("/auctions/{id}/corridor").offers
    if offers.has(Offer { plot: refused, status: "declined" }) { return }
    plot = offers.first_where(offer => offer.status == "open" and offer.plot != refused)?.plot
      else panic("a decline had to wait for every other offer to be signed")

    reply = grower.send("/auctions/{id}/plots/{plot}/sign", web.Request { method: "POST" })
    status = match reply.status() {
      204 => "signed"
      409 => "withdrawn"
      else => panic("a signature wasn't answered")
    }

    saved = fund.get_json<Corridor>("/auctions/{id}/corridor").offers
    if not saved.has(Offer { plot, status }) { panic("a signature got the wrong answer") }
    _ = tasks.sleep(200ms)
  }
}

// Sari closes another auction while the wedge is being planned, and is dismissed as she waits.
fn close_behind_the_plan(fund: web.Client, grower: web.Client) {
  (sari, id) = (signed_in("/join", "sari"), open_auction(fund, 10, all_or_nothing: false))
  survey = Survey { grower: "ani", tree_age: 30, neighbors: [], forests: ["first", "second"] }
  put(fund, "/auctions/{id}/plots/a", json.encode(survey))
  put(grower, "/auctions/{id}/plots/a/bid", json.object().put("price", 10).finish())
  _ = fund.request("/staff/sari", web.Request { method: "PUT" })

  (reply, _) = tasks.all(
    () => sari.send("/auctions/{id}/close", web.Request { method: "POST" }),
    () => {
      _ = tasks.sleep(1s)
      fund.request("/staff/sari", web.Request { method: "DELETE" })
    },
  )

  stage = fund.get("/auctions/{id}/corridor").json().at("stage").text()
  if (reply.status(), stage[..]) is not (204, "awarded") | (403, "bidding") {
    panic("a closing was left half done")
  }
}

fn main() {
  var server = start()
  (fund, ani) = (signed_in("/login", "fund"), signed_in("/join", "ani"))
  id = open_auction(fund, plot_count * top_price / 2, all_or_nothing: false)
  enter_wedge(fund, ani, id)

  extra = json.encode(Survey { grower: "ani", tree_age: 30, neighbors: [], forests: [] })
  refusal =
    fund.send("/auctions/{id}/plots/extra", web.Request { method: "PUT", body: :json(extra) })
  if refusal.status() != 409 { panic("a plot over the limit wasn't refused") }

  began = Clock.monotonic()
  _ = tasks.all(
    () => fund.post("/auctions/{id}/close", :empty),
    () => close_behind_the_plan(fund, ani),
  )
  Console.print("closing took {Clock.monotonic() - began}")

  chain = fund.get_json<Corridor>("/auctions/{id}/corridor").chain
  (kept, refused) = (chain[1], chain[chain.size / 2])
  _ = ani.post("/auctions/{id}/plots/{kept}/sign", :empty)
  _ = tasks.all(
    () => ani.post("/auctions/{id}/plots/{refused}/decline", :empty),
    () => sign_until_declined(fund, ani, id, refused),
  )

  _ = exec.stop(server, :kill, 0s)
  server = start()
  corridor = fund.get_json<Corridor>("/auctions/{id}/corridor")
  if corridor.chain.has(refused) { panic("the chain wasn't rerouted") }
  if not corridor.offers.has(Offer { plot: kept, status: "signed" }) { panic("a contract is lost") }
  if not 0 <= corridor.budget - corridor.committed < top_price { panic("the budget was missed") }

  set_budget(fund, id, corridor.budget / 2)
  narrowed = fund.get_json<Corridor>("/auctions/{id}/corridor")
  if not 0 <= corridor.budget / 2 - narrowed.committed < top_price { panic("the cut was missed") }

  plots = fund.get("/auctions/{id}/plots").json()
  if plots.at("plots").items().count() != plot_count { panic("a plot is lost") }
  if exec.stop(server, :term, 10s) is not :exited(0) { panic("the server didn't stop cleanly") }
}
