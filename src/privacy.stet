// Proves that what a grower is sent says nothing of anyone else's price. Nothing calls this code.
//
// Each function makes one request of two states that look alike to the grower, and claims that the
// replies are the same, or the refusals. Add one for each new route that a grower may use.
import error
import server/http { SignedIn }
import server/private_rows { Private }
import ./auctions
import ./growers
import ./offers
import ./paging { Wanted }
import ./state { PlotKey, Price, State }

// The states have the same maps and terms, take bids in the same auctions, and have the same bids
// and offers for this grower's plots. All other bids and offers may differ or be missing, and so
// may each budget, chain and shortfall.
spec fn look_alike(one: State, other: State, grower: Str) -> Bool {
  identical(one.plots, other.plots)
    and (every id: Text {
      one.auctions.row(id)?.terms == other.auctions.row(id)?.terms
        and (one.auctions.row(id)?.stage is some(:bidding))
          == (other.auctions.row(id)?.stage is some(:bidding))
    })
    and every key: PlotKey {
      if one.plots.row(key)?.grower == grower {
        identical(one.bids.row(key), other.bids.row(key))
          and identical(one.offers.row(key), other.offers.row(key))
      }
    }
}

type Outcome<T> = replied(T) | refused(error.Error)

fn outcome<T: Owned>(reply: fn() -> T fails error.Error) -> Outcome<T> {
  :replied(reply() catch refusal { return :refused(refusal) })
}

// GET /my/plots
pub fn own_plots_tell_nothing(
  one: State,
  other: State,
  caller: SignedIn<Text>,
  wanted: Wanted,
) -> ProofOnly<Bool> fails nothing {
  claim result

  first = growers.own_plots(one, caller, wanted)
  second = growers.own_plots(other, caller, wanted)
  proof_only(if look_alike(one, other, caller.id) { identical(first, second) })
}

// GET /auctions/:id, whose reply is also each item of GET /auctions
pub fn notice_tells_nothing(one: State, other: State, grower: Str, id: Str) -> ProofOnly<Bool>
    fails nothing {
  claim result

  first = outcome(() => auctions.notice_of(one, id))
  second = outcome(() => auctions.notice_of(other, id))
  proof_only(if look_alike(one, other, grower) { identical(first, second) })
}

// The routes by which a grower changes something. Each replies with a bare 204 unless it refuses.
pub type Write = bid(Private<Price>) | withdraw_bid | sign(now: Moment) | decline

fn refusal_of(state: State, caller: SignedIn<Text>, key: PlotKey, write: Write) -> Outcome<()> {
  var changed = copy state

  // allow(lost-edit): only the reply matters here
  outcome(() => match write {
    :bid(price) => growers.put_bid(edit changed, caller, key, price)
    :withdraw_bid => growers.remove_bid(edit changed, caller, key)
    :sign(now) => offers.sign_own(edit changed, caller, key, now)
    :decline => offers.decline_own(edit changed, caller, key)
  })
}

pub fn writes_tell_nothing(
  one: State,
  other: State,
  caller: SignedIn<Text>,
  key: PlotKey,
  write: Write,
) -> ProofOnly<Bool> fails nothing {
  claim result

  first = refusal_of(one, caller, key, write)
  second = refusal_of(other, caller, key, write)
  proof_only(if look_alike(one, other, caller.id) { identical(first, second) })
}
