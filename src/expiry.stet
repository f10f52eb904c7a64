// Ends auctions whose last day has come, so that an offer which nobody can sign ties up no plot.
import ./market
import ./state { Offer, PlotKey, State }

// Its signed contracts stand.
pub inline fn end(edit state: State, id: Str) {
  market.withdraw_offers(edit state, id, kept_pledges: [])
  _ = state.auctions.update(id, auction => auction.stage = :expired)
}

// Ends each auction that has run out, but still has a pending offer for one of this one's plots.
pub fn free_plots(edit state: State, id: Str, now: Moment) {
  claim withdraws_only_dead_offers(old state, state, now)

  for (_, code) in state.plots.all().under(id).keys() {
    invariant withdraws_only_dead_offers(old state, state, now)

    ((holder, _), _) = state.offers.find(it => it.pending_plot, code) else continue
    if state.auction(holder).terms.have_run_out(now) { end(edit state, holder) }
  }
}

// No terms or contract are touched, nor any offer that can still be signed.
spec fn withdraws_only_dead_offers(before: State, after: State, now: Moment) -> Bool {
  (every id: Text {
    after.auctions.row(id)?.terms == before.auctions.row(id)?.terms
  })
    and every key: PlotKey {
      after.offers.row(key) == before.offers.row(key)
        or (before.offers.row(key) is some(offer)
          and offer.status is :open | :pledged
          and after.offers.row(key) == Offer { ..offer, status: :withdrawn }
          and before.auctions.row(key.0) is some(auction)
          and auction.terms.have_run_out(now))
    }
}
