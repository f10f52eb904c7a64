// The routes by which growers see their plots and name their prices. Each handler only passes
// its inputs to a function that privacy.stet covers, so put any new logic there.
import error
import json { Json }
import server/http { Request, Response, SignedIn }
import server/private_rows { Private }
import server/store
import server/verbs { Verbs }
import ./access
import ./paging { Wanted }
import ./state { database, Plot, PlotId, PlotIndexes, PlotKey, Price, State, Status }

pub fn add_routes(edit router: http.Router<Text>) {
  router.read("GET /my/plots", list)
  router.write("PUT /auctions/:id/plots/:plot/bid", place_bid)
  router.write("DELETE /auctions/:id/plots/:plot/bid", withdraw_bid)
}

pub data OwnOffer is Json { status: Status, amount: Int? }

pub data OwnPlot is Json {
  auction: Text,
  plot: Text,
  tree_age: Int,
  is_mature: Bool,
  price: Int?,
  offer: OwnOffer?,
}

pub data OwnPlots is Json { plots: List<OwnPlot>, next: Text? }

fn list(caller: SignedIn<Text>, request: Request, wanted: Wanted) -> OwnPlots {
  database.read(request, state => own_plots(state, caller, wanted))
}

pub fn own_plots(state: State, caller: SignedIn<Text>, wanted: Wanted) -> OwnPlots {
  page = page_of(state.plots, caller.id, wanted)
  OwnPlots { plots: page.items.map(key => own_plot(state, caller, key)), next: page.next }
}

// It's given just the plots, so that no price can affect which of them are on a page.
fn page_of(
  plots: store.Table<PlotKey, Plot, store.InMemory, PlotIndexes>,
  grower: Str,
  wanted: Wanted,
) -> store.Page<PlotKey> {
  claim every key in result.items { plots.row(key)?.grower == grower }

  plots.all_with_key(it => it.grower, grower).page(wanted.from, wanted.limit, (key, _) => key)
}

fn own_plot(state: State, caller: SignedIn<Text>, key: PlotKey) -> OwnPlot {
  plot = state.plots.get(key) else panic("a page has only plots that are stored")
  auction = state.auctions.get(key.0) else panic("an auction is never removed")
  OwnPlot {
    auction: key.0,
    plot: key.1,
    tree_age: plot.tree_age,
    is_mature: plot.is_mature(auction.terms),
    price: if state.bids.get(key) is some(bid) { access.own_price(caller, bid) } else { none },
    offer: state.offers.get(key).map(offer => {
      OwnOffer { status: offer.status, amount: access.own_price(caller, offer.amount) }
    }),
  }
}

data NewBid is Json { price: Price }

fn place_bid(
  caller: SignedIn<Text>,
  request: Request,
  id: Str,
  plot: PlotId,
  bid: NewBid,
) -> Response {
  database.write(request, caller, (state, tx) => {
    put_bid(edit state, caller, (id, plot), Private(tx.user_id, bid.price))
    http.empty(204)
  })
}

pub fn put_bid(edit state: State, caller: SignedIn<Text>, key: PlotKey, bid: Private<Price>) {
  access.check_own_plot(state, caller, key)
  state.check_bidding(key.0)
  state.bids.put(key, bid)
}

fn withdraw_bid(caller: SignedIn<Text>, request: Request, id: Str, plot: PlotId) -> Response {
  database.write(request, caller, (state, _) => {
    remove_bid(edit state, caller, (id, plot))
    http.empty(204)
  })
}

pub fn remove_bid(edit state: State, caller: SignedIn<Text>, key: PlotKey) {
  access.check_own_plot(state, caller, key)
  state.check_bidding(key.0)
  if not state.bids.has(key) { fail error.not_found() }
  state.bids.remove(key)
}
