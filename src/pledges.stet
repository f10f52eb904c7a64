// Turns an all-or-nothing auction's pledges into contracts, once its whole chain has agreed.
import ./award
import ./state { Offer, PlotKey, State }

// Call this in the same change as each signature and each plan.
pub fn bind(edit state: State, id: Str) {
  claim identical(state, State { ..old state, offers: state.offers })
  claim every key: PlotKey {
    earlier = (old state).offers.row(key)
    state.offers.row(key)
      == if key.0 == id and award.has_agreed(old state, id) { bound(earlier) } else { earlier }
  }

  // The fund is never bound to pay for part of a chain.
  claim identical(state, old state) or award.is_secured(state, id)

  if not has_agreed(state, id) { return }
  keys = state.offers.all().under(id).keys()
  for done, key in keys {
    invariant every each: PlotKey {
      earlier = (old state).offers.row(each)
      state.offers.row(each) == if keys[..done].has(each) { bound(earlier) } else { earlier }
    }

    if state.offers.get(key)?.status is some(:pledged) {
      _ = state.offers.update(key, offer => offer.status = :signed)
    }
  }
}

// What becomes of an offer when the pledges bind.
spec fn bound(row: Offer?) -> Offer? {
  if row is some(offer) and offer.status is :pledged {
    Offer { ..offer, status: :signed }
  } else {
    row
  }
}

fn has_agreed(state: State, id: Str) -> Bool {
  claim result == award.has_agreed(state, id)

  state.auctions.get(id) is some(auction)
    and auction.terms.all_or_nothing
    and auction.stage is :awarded(chain, _)
    and chain.all(plot => {
      state.offers.get((id, plot))?.status is some(:pledged)
        or state.is_under_contract(plot, auction.terms.uncut_until)
    })
}
