// Decides which plots to buy: the cheapest chain, and then whatever widens it.
import ./basket { Basket }
import ./chains
import ./land { cost_of, is_chain, is_cheapest_chain, Site }
import ./lanes { Lanes, width }

// `bought` has the chain's plots and those that widen it, apart from any that were already held.
pub data Corridor { chain: List<Int>, bought: List<Int>, width: Int }

pub type Plan = corridor(Corridor) | too_dear(cost: Int) | no_chain

// A corridor has a whole chain, fits the money, and pays for no plot twice.
pub spec fn Plan.is_sound(self, land: [Site], money: Int) -> Bool {
  if self is :corridor(Corridor { chain, bought, .. }) {
    is_chain(land, chain)
      and (every plot in chain { land[plot].price == 0 or bought.has(plot) })
      and cost_of(land, chain) <= money
      and cost_of(land, bought) <= money
      and every plot in bought {
        0 <= plot < land.size and land[plot].price > 0 and bought.count(each => each == plot) == 1
      }
  }
}

// No chain is cheaper, and none that the money covers is overlooked.
pub spec fn Plan.is_cheapest(self, land: [Site], money: Int) -> Bool {
  match self {
    :corridor(corridor) => is_cheapest_chain(land, corridor.chain)
    :too_dear(cost) => cost > money and any chain: List<Int> {
      is_cheapest_chain(land, chain) and cost_of(land, chain) == cost
    }
    :no_chain => every other: List<Int> { not is_chain(land, other) }
  }
}

pub fn plan(land: [Site], money: Int) -> Plan {
  require money >= 0
  claim result.is_sound(land, money)
  claim result.is_cheapest(land, money)

  chain = chains.cheapest(land) else return :no_chain
  if chain.cost > money { return :too_dear(chain.cost) }

  var basket = Basket(land, money)
  basket.buy(chain.plots)
  widen(edit basket)
  :corridor(Corridor { chain: chain.plots, bought: basket.bought, width: width(basket) })
}

// Each round widens the narrowest parts as far as the money allows. Whole lanes come first, since
// only they make the corridor wider from end to end. The pinch points that are left can't be
// helped, so the next round looks past them to the next narrowest parts.
fn widen(edit basket: Basket) {
  claim basket.grew_from(old basket)

  var lanes = Lanes(basket.land)
  while basket.can_afford_more() and not lanes.is_shared_throughout() {
    while lanes.cheapest_addition(basket) is some(way) {
      basket.buy(way.plots)
      lanes.add(way)
    }

    buy_detours(lanes, edit basket)
    for plot in lanes.pinch_points(basket) { lanes.share(plot) }
  }
}

// Buys a way around each pinch point that it can, beginning with the cheapest.
fn buy_detours(lanes: Lanes, edit basket: Basket) {
  claim basket.grew_from(old basket)

  quotes = lanes.pinch_points(basket).filter_map(plot => {
    lanes.cheapest_detour(basket, plot).map(way => (way.cost, plot))
  })

  for (_, plot) in quotes.sorted() {
    // An earlier detour may have used up the money, or made this one cheaper.
    if lanes.cheapest_detour(basket, plot) is some(way) { basket.buy(way.plots) }
  }
}
