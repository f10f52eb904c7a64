// The plots that a plan has bought so far, and the money that it has left.
import ./land { Site }

pub type Basket {
  pub readonly land: List<Site>,
  pub readonly money: Int,
  pub readonly left: Int,
  pub readonly bought: List<Int>,
  is_bought: List<Bool>,
}

pub fn Basket.new(take land: List<Site>, money: Int) -> Basket {
  require money >= 0

  is_bought = List.filled(land.size, false)
  Basket { land, money, left: money, bought: [], is_bought }
}

// What it would cost to add this plot.
pub fn Basket.price(self, plot: Int) -> u32 {
  if @is_bought[plot] { 0 } else { @land[plot].price }
}

pub fn Basket.can_afford_more(self) -> Bool {
  for plot in 0..@land.size {
    if 0 < @price(plot) <= @left { return true }
  }

  false
}

// Buys each of the plots that isn't held yet. The caller has checked that there's enough money.
pub fn Basket.buy(edit self, plots: [Int]) {
  for plot in plots {
    price = @price(plot)
    if price == 0 { continue }
    if price > @left { panic("a plan tried to spend more than it has") }
    @left -= price
    @bought.push(plot)
    @is_bought[plot] = true
  }
}
