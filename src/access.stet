// Who may act on a plot, and who may see a price. Handlers open a sealed price only through these.
import error
import server/http { SignedIn, Staff }
import server/private_rows { Private }
import ./state { Offer, PlotKey, Price, price_in, State }

// Someone else's plot gets 404, as if it didn't exist.
pub fn check_own_plot(state: State, caller: SignedIn<Text>, key: PlotKey) {
  claim succeeds == (state.plots.row(key) is some(plot) and plot.grower == caller.id)

  if error.found(state.plots.get(key)).grower != caller.id { fail error.not_found() }
}

pub fn own_price(caller: SignedIn<Text>, sealed: Private<Price>) -> Price? {
  claim (result is not none) == (sealed.owner == caller.id)
  claim if result is some(price) { price == price_in(sealed) }

  sealed.read(private_rows.read_as(caller.id))
}

// Staff see a price only while the fund stands to pay it.
pub fn winning_price(_: Staff<Text>, offer: Offer) -> Price? {
  claim (result is not none) == (offer.status is :open | :pledged | :signed)
  claim if result is some(price) { price == price_in(offer.amount) }

  if offer.is_live() { offer.amount.read(private_rows.read_as(offer.amount.owner)) } else { none }
}
