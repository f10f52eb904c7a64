// Turns an all-or-nothing auction's pledges into contracts, once its whole chain has agreed.
import ./state { State }

// Call this in the same change as each signature and each plan.
pub fn bind(edit state: State, id: Str) {
  if not has_agreed(state, id) { return }
  for key in state.offers.all().under(id).keys() {
    if state.offers.get(key)?.status is some(:pledged) {
      _ = state.offers.update(key, offer => offer.status = :signed)
    }
  }
}

fn has_agreed(state: State, id: Str) -> Bool {
  state.auctions.get(id) is some(auction)
    and auction.terms.all_or_nothing
    and auction.stage is :awarded(chain, _)
    and chain.all(plot => {
      state.offers.get((id, plot))?.status is some(:pledged)
        or state.is_under_contract(plot, auction.terms.uncut_until)
    })
}
