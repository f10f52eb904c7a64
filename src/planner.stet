// Decides which plots to buy: the cheapest chain, and then whatever widens it.
import ./basket { Basket }
import ./chains
import ./land { cost_of, is_chain, Site }
import ./lanes { Lanes, width }

// `bought` has the chain's plots and those that widen it, apart from any that were already held.
pub data Corridor { chain: List<Int>, bought: List<Int>, width: Int }

pub type Plan = corridor(Corridor) | too_dear(cost: Int) | no_chain

pub fn plan(land: [Site], money: Int) -> Plan {
  require money >= 0

  // A corridor has a whole chain, fits the money, and pays for no plot twice.
  claim if result is :corridor(Corridor { chain, bought, .. }) {
    is_chain(land, chain)
      and (every plot in chain { land[plot].price == 0 or bought.has(plot) })
      and cost_of(land, bought) <= money
      and every plot in bought {
        land[plot].price > 0 and bought.count(each => each == plot) == 1
      }
  }

  // No chain is cheaper, and none that the money covers is overlooked.
  claim every other: List<Int> {
    if is_chain(land, other) {
      match result {
        :corridor(corridor) => cost_of(land, corridor.chain) <= cost_of(land, other)
        :too_dear(cost) => money < cost <= cost_of(land, other)
        :no_chain => false
      }
    }
  }

  chain = chains.cheapest(land) else return :no_chain
  if chain.cost > money { return :too_dear(chain.cost) }

  var basket = Basket(land, money)
  basket.buy(chain.plots)
  widen(edit basket)
  :corridor(Corridor { chain: chain.plots, bought: basket.bought, width: width(basket) })
}

// Each round widens the narrowest parts as far as the money allows. Whole lanes come first, since
// only they make the corridor wider from end to end. The pinch points that are left can't be
// helped, so the next round looks past them to the next narrowest parts.
fn widen(edit basket: Basket) {
  claim basket.grew_from(old basket)

  var lanes = Lanes(basket.land)
  while basket.can_afford_more() and not lanes.is_shared_throughout() {
    while lanes.cheapest_addition(basket) is some(way) {
      basket.buy(way.plots)
      lanes.add(way)
    }

    buy_detours(lanes, edit basket)
    for plot in lanes.pinch_points(basket) { lanes.share(plot) }
  }
}

// Buys a way around each pinch point that it can, beginning with the cheapest.
fn buy_detours(lanes: Lanes, edit basket: Basket) {
  claim basket.grew_from(old basket)

  quotes = lanes.pinch_points(basket).filter_map(plot => {
    lanes.cheapest_detour(basket, plot).map(way => (way.cost, plot))
  })

  for (_, plot) in quotes.sorted() {
    // An earlier detour may have used up the money, or made this one cheaper.
    if lanes.cheapest_detour(basket, plot) is some(way) { basket.buy(way.plots) }
  }
}
