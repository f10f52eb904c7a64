// The routes by which staff close the bidding, and see what came of it.
import error
import json { Json }
import server/http { Request, Response, Staff }
import server/verbs { Verbs }
import ./access
import ./accounts
import ./replanning
import ./state { database, Forest, State, Status }
import ./turns

pub fn add_routes(edit router: http.Router<Text>) {
  router.read("GET /auctions/:id/corridor", show_corridor)
  router.with(turns.slow, group => { group.write("POST /auctions/:id/close", close) })
}

// Bidding is stopped in a change of its own, or a grower could put off the plan for ever by
// changing a price. That's the request's own write, so nothing can refuse it afterward. If it's cut
// short then, sending it again finishes the job, even as a repeat.
fn close(staff: Staff<Text>, request: Request, id: Str) -> Response {
  turns.hold_auction(id, () => {
    response = database.write(request, staff, (state, _) => {
      stop_bidding(edit state, id)
      http.empty(204)
    })

    replanning.finish_closing(request, id)
    response
  })
}

fn stop_bidding(edit state: State, id: Str) {
  if state.is_closing(id) { return }
  state.check_bidding(id)
  check_map(state, id)
  _ = state.auctions.update(id, auction => auction.stage = :closing)
}

// Closing can seldom be undone, so a map that's plainly unfinished is refused.
fn check_map(state: State, id: Str) {
  plots = state.plots.all().under(id).values()
  if plots.any(plot => not state.unknown_neighbors(id, plot).is_empty()) {
    fail error.conflict("a plot has a neighbor that hasn't been entered", code: "unknown_neighbor")
  }

  if not Forest.all.all(forest => plots.any(plot => plot.forests.has(forest))) {
    fail error.conflict("each forest has to be touched by a plot", code: "untouched_forest")
  }
}

data OfferView is Json { plot: Text, grower: Text, status: Status, amount: Int? }

data CorridorView is Json {
  stage: Text,
  budget: Int,
  committed: Int,
  chain: List<Text>?,
  width: Int?,
  secured: Bool?,
  shortfall: Int?,
  offers: List<OfferView>,
}

fn show_corridor(staff: Staff<Text>, id: Str) -> CorridorView {
  // The members are read second, so that they include every grower in the state.
  (state, members) = (database.state(), database.members())
  auction = state.auction(id)
  offers = state.offers.all().under(id).to_list().map((((_, plot), offer)) => OfferView {
    plot,
    grower: accounts.name_of(members, offer.amount.owner),
    status: offer.status,
    amount: access.winning_price(staff, offer),
  })

  CorridorView {
    stage: auction.stage.label(),
    budget: auction.budget,
    committed: offers.filter_map(offer => offer.amount).sum(),
    chain: if auction.stage is :awarded(chain, _) { chain } else { none },
    width: if auction.stage is :awarded(_, width) { width } else { none },
    secured: if auction.stage is :awarded(chain, _) {
      chain.all(plot => state.is_under_contract(plot, auction.terms.uncut_until))
    } else {
      none
    },
    shortfall: if auction.stage is :over_budget(shortfall) { shortfall } else { none },
    offers,
  }
}
