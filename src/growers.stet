// The routes by which growers see their plots and name their prices.
import error
import json { Json }
import server/http { Request, Response, SignedIn }
import server/private_rows { Private }
import server/verbs { Verbs }
import ./access
import ./paging { Wanted }
import ./state { database, PlotId, Price, Status }

pub fn add_routes(edit router: http.Router<Text>) {
  router.read("GET /my/plots", list)
  router.write("PUT /auctions/:id/plots/:plot/bid", place_bid)
  router.write("DELETE /auctions/:id/plots/:plot/bid", withdraw_bid)
}

data OwnOffer is Json { status: Status, amount: Int? }

data OwnPlot is Json {
  auction: Text,
  plot: Text,
  tree_age: Int,
  is_mature: Bool,
  price: Int?,
  offer: OwnOffer?,
}

data OwnPlots is Json { plots: List<OwnPlot>, next: Text? }

fn list(caller: SignedIn<Text>, request: Request, wanted: Wanted) -> OwnPlots {
  database.read(request, state => {
    rows = state.plots.all_with_key(it => it.grower, caller.id)
    page = rows.page(wanted.from, wanted.limit, (key, plot) => OwnPlot {
      auction: key.0,
      plot: key.1,
      tree_age: plot.tree_age,
      is_mature: plot.is_mature(state.auction(key.0).terms),
      price: if state.bids.get(key) is some(bid) { access.own_price(caller, bid) } else { none },
      offer: state.offers.get(key).map(offer => {
        OwnOffer { status: offer.status, amount: access.own_price(caller, offer.amount) }
      }),
    })

    OwnPlots { plots: page.items, next: page.next }
  })
}

data NewBid is Json { price: Price }

fn place_bid(
  caller: SignedIn<Text>,
  request: Request,
  id: Str,
  plot: PlotId,
  bid: NewBid,
) -> Response {
  database.write(request, caller, (state, tx) => {
    access.check_own_plot(state, caller, (id, plot))
    state.check_bidding(id)
    state.bids.put((id, plot), Private(tx.user_id, bid.price))
    http.empty(204)
  })
}

fn withdraw_bid(caller: SignedIn<Text>, request: Request, id: Str, plot: PlotId) -> Response {
  database.write(request, caller, (state, _) => {
    access.check_own_plot(state, caller, (id, plot))
    state.check_bidding(id)
    if not state.bids.has((id, plot)) { fail error.not_found() }
    state.bids.remove((id, plot))
    http.empty(204)
  })
}
