// The plots that a plan has bought so far, and the money that it has left.
import ./land { cost_of, is_chain, Site }

pub type Basket {
  pub readonly land: List<Site>,
  pub readonly money: Int,
  pub readonly left: Int,
  pub readonly bought: List<Int>,
  is_bought: List<Bool>,
}
  claim @left >= 0 and @left == @money - cost_of(@land, @bought)
  claim @is_bought.size == @land.size
  claim every plot in 0..@land.size { @is_bought[plot] == @bought.has(plot) }

  // Nothing is bought twice, or bought when it's already held.
  claim every plot in @bought {
    0 <= plot < @land.size and @land[plot].price > 0 and @bought.count(each => each == plot) == 1
  }

pub fn Basket.new(take land: List<Site>, money: Int) -> Basket {
  require money >= 0

  is_bought = List.filled(land.size, false)
  Basket { land, money, left: money, bought: [], is_bought }
}

pub spec fn Basket.holds(self, plot: Int) -> Bool {
  0 <= plot < @land.size and (@land[plot].price == 0 or @bought.has(plot))
}

pub spec fn Basket.grew_from(self, earlier: Basket) -> Bool {
  @land == earlier.land
    and @money == earlier.money
    and every plot in earlier.bought { @bought.has(plot) }
}

// What it would cost to add this plot.
pub fn Basket.price(self, plot: Int) -> u32 {
  if @is_bought[plot] { 0 } else { @land[plot].price }
}

// The land, with each plot that isn't held cut off so that no chain can use it.
pub fn Basket.held_land(self) -> List<Site> {
  claim result.size == @land.size
  claim every plots: List<Int> { cost_of(result, plots) == cost_of(@land, plots) }
  claim every plots: List<Int> {
    is_chain(result, plots) == (is_chain(@land, plots) and every plot in plots { @holds(plot) })
  }

  List.filled_by(@land.size, plot => if @price(plot) == 0 {
    @land[plot]
  } else {
    Site { ..@land[plot], neighbors: [], touches_first: false, touches_second: false }
  })
}

pub fn Basket.can_afford_more(self) -> Bool {
  for plot in 0..@land.size {
    if 0 < @price(plot) <= @left { return true }
  }

  false
}

// Buys each of the plots that isn't held yet. The caller has checked that there's enough money.
pub fn Basket.buy(edit self, plots: [Int]) {
  claim @grew_from(old self)
  claim every plot in plots { @holds(plot) }

  for at, plot in plots {
    invariant @grew_from(old self)
    invariant every done in plots[..at] { @holds(done) }

    price = @price(plot)
    if price == 0 { continue }
    if price > @left { panic("a plan tried to spend more than it has") }
    @left -= price
    @bought.push(plot)
    @is_bought[plot] = true
  }
}
