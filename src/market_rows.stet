// Reads a Market from the stored rows, and proves that it says just what they do.
part of market

fn market_of(state: State, id: Str, now: Moment) -> Market {
  claim if succeeds {
    state.auctions.row(id) is not none and result.describes(state, id, now)
  }

  lots = usable_lots(state, id, now)
  borders = borders_of(lots)
  land = List.filled_by(lots.size, at => Site {
    price: lots[at].price,
    neighbors: borders[at],
    touches_first: lots[at].plot.forests.has(:first),
    touches_second: lots[at].plot.forests.has(:second),
  })

  (codes, money) = (lots.map(lot => lot.code), money_left(state, id))
  Market { codes, land, money, standing: standing_offers(state, id, codes, money) }
}

fn standing_offers(state: State, id: Str, codes: [Text], money: Int) -> Standing {
  claim if result is :covered(_) { 0 < award.pending_total(state, id) <= money }

  offers = state.offers.all().under(id).values()
  total = offers.sum(offer => if offer.is_pending() { Int(unseal(offer.amount)) } else { 0 })
  if total == 0 { return :no_offers }
  if total > money { return :not_covered }

  var plots = List<Int>()
  for plot, code in codes {
    if state.offers.get((id, code)) is some(offer) and offer.is_pending() { plots.push(plot) }
  }

  :covered(plots)
}

// A plot that a corridor may use, and what it would still cost.
data Lot { code: Text, plot: Plot, price: u32 }

fn usable_lots(state: State, id: Str, now: Moment) -> List<Lot> {
  claim if succeeds {
    every lot in result { lot.is_stored(state, id, now) }
  }

  claim if succeeds { have_own_codes(result) }
  claim if succeeds {
    every code: Text {
      if award.is_usable(state, id, now, code) {
        any lot in result { lot.code == code }
      }
    }
  }

  terms = state.auction(id).terms
  var lots = List<Lot>()
  rows = state.plots.all().under(id).to_list()
  for at, ((_, code), plot) in rows {
    invariant every lot in lots { lot.is_stored(state, id, now) }
    invariant have_own_codes(lots)
    invariant every lot in lots {
      every later in at..rows.size { rows[later].0.1 != lot.code }
    }

    invariant every done in 0..at {
      if award.is_usable(state, id, now, rows[done].0.1) {
        any lot in lots { lot.code == rows[done].0.1 }
      }
    }

    if not plot.is_mature(terms) { continue }
    price = price_to_use(state, id, now, terms, code) else continue
    lots.push(Lot { code, plot, price })
  }

  lots
}

fn money_left(state: State, id: Str) -> Int {
  claim if succeeds {
    state.auctions.row(id) is not none and result == award.money_left(state, id)
  }

  offers = state.offers.all().under(id).values()
  spent = offers.sum(offer => if offer.status is :signed { Int(unseal(offer.amount)) } else { 0 })
  state.auction(id).budget - spent
}

// What it would still cost to have a plot in this auction's corridor, or none if it can't be had.
fn price_to_use(state: State, id: Str, now: Moment, terms: Terms, code: Str) -> u32? {
  proved require state.auctions.row(id)?.terms == terms
  claim if succeeds {
    (result is not none)
      == (award.is_held(state, id, code) or award.is_for_sale(state, id, now, code))
  }

  claim if succeeds and result is some(price) {
    price == award.price_of(state, id, code) and (price == 0) == award.is_held(state, id, code)
  }

  contracts = state.contracts_for(code)
  if contracts.any(contract => contract.uncut_until >= terms.uncut_until) { return 0 }
  if contracts.any(contract => not contract.have_run_out(now)) { return none }
  if state.offers.find(it => it.pending_plot, code) is some(((holder, _), _)) and holder != id {
    return none
  }

  if state.offers.get((id, code))?.status is some(:declined | :lapsed) { return none }
  u32(unseal(try state.bids.get((id, code))))
}

// For each lot, the positions of its neighbors.
fn borders_of(lots: [Lot]) -> List<List<Int>> {
  proved require have_own_codes(lots)
  claim are_real(result, lots)
  claim every i in 0..lots.size { are_entered(result, lots, i, lots[i].plot.neighbors) }

  var positions = Map<Text, Int>()
  for at, lot in lots {
    invariant every code, i in positions { 0 <= i < at and lots[i].code == code }
    invariant every i in 0..at { positions.get(lots[i].code) == i }

    positions[lot.code] = at
  }

  var borders = List.filled(lots.size, List<Int>())
  for at, lot in lots {
    invariant every i in 0..at { are_entered(borders, lots, i, lots[i].plot.neighbors) }

    for done, code in lot.plot.neighbors {
      invariant are_entered(borders, lots, at, lot.plot.neighbors[..done])

      other = positions.get(code) else continue
      borders[at].push_unique(other)
      borders[other].push_unique(at)
    }
  }

  borders
}

spec fn has_code(codes: [PlotId], code: Text) -> Bool {
  any listed in codes { listed == code }
}

// Each border is one that either of its two plots lists.
spec fn are_real(borders: [List<Int>], lots: [Lot]) -> Bool {
  borders.size == lots.size and every i in 0..lots.size {
    every j in borders[i] {
      0 <= j < lots.size
        and (has_code(lots[i].plot.neighbors, lots[j].code)
          or has_code(lots[j].plot.neighbors, lots[i].code))
    }
  }
}

// Lot i has a border, both ways, with each lot that has one of these codes.
spec fn are_entered(borders: [List<Int>], lots: [Lot], i: Int, codes: [PlotId]) -> Bool {
  borders.size == lots.size and 0 <= i < lots.size and every j in 0..lots.size {
    if has_code(codes, lots[j].code) { borders[i].has(j) and borders[j].has(i) }
  }
}

spec fn Lot.is_stored(self, state: State, id: Text, now: Moment) -> Bool {
  state.plots.row((id, @code)) == @plot
    and award.is_usable(state, id, now, @code)
    and @price == award.price_of(state, id, @code)
    and (@price == 0) == award.is_held(state, id, @code)
}

spec fn have_own_codes(lots: [Lot]) -> Bool {
  every i in 0..lots.size {
    every j in 0..i { lots[i].code != lots[j].code }
  }
}

// The market has each usable plot and no other, with its stored price, forests and neighbors.
spec fn Market.describes(self, state: State, id: Text, now: Moment) -> Bool {
  @land.size == @codes.size
    and @money == award.money_left(state, id)
    and (if @standing is :covered(_) { 0 < award.pending_total(state, id) <= @money })
    and (every code: Text {
      if award.is_usable(state, id, now, code) { @codes.has(code) }
    })
    and (every i in 0..@codes.size { is_site_of(@land[i], state, id, now, @codes[i]) })
    and every i in 0..@codes.size {
      every j in 0..@codes.size {
        @land[i].neighbors.has(j) == award.are_neighbors(state, id, @codes[i], @codes[j])
      }
    }
}

spec fn is_site_of(site: Site, state: State, id: Text, now: Moment, code: Text) -> Bool {
  award.is_usable(state, id, now, code)
    and site.price == award.price_of(state, id, code)
    and (site.price == 0) == award.is_held(state, id, code)
    and site.touches_first == award.touches(state, id, code, :first)
    and site.touches_second == award.touches(state, id, code, :second)
}

fn unseal(price: Private<Price>) -> Price {
  price.read(private_rows.read_as(price.owner)) else panic("a price's owner can read it")
}
