// Decides which plots to buy. A plan starts from the cheapest chain, or from the lanes of the
// offers that stand if it would otherwise be narrower than they are. It spends the rest on
// widening.
import ./basket { Basket }
import ./chains
import ./land { cost_of, is_chain, is_cheapest_chain, Site }
import ./lanes { Lanes, width }
import ./widening { widen }

// `bought` has the chain's plots and those that widen it, apart from any that were already held.
pub data Corridor { chain: List<Int>, bought: List<Int>, width: Int } where width >= 1

pub type Plan = corridor(Corridor) | too_dear(cost: Int) | no_chain

// The auction's open offers and pledges. Their width is only kept if the money covers them all.
pub type Standing = no_offers | not_covered | covered(plots: List<Int>)

// A corridor has a whole chain, fits the money, and pays for no plot twice.
pub spec fn Plan.is_sound(self, land: [Site], money: Int) -> Bool {
  if self is :corridor(Corridor { chain, bought, .. }) {
    is_chain(land, chain)
      and (every plot in chain { land[plot].price == 0 or bought.has(plot) })
      and cost_of(land, chain) <= money
      and cost_of(land, bought) <= money
      and every plot in bought {
        0 <= plot < land.size and land[plot].price > 0 and bought.count(each => each == plot) == 1
      }
  }
}

// No chain is cheaper, and none that the money covers is overlooked.
pub spec fn Plan.is_cheapest(self, land: [Site], money: Int) -> Bool {
  match self {
    :corridor(corridor) => is_cheapest_chain(land, corridor.chain)
    :too_dear(cost) => cost > money and any chain: List<Int> {
      is_cheapest_chain(land, chain) and cost_of(land, chain) == cost
    }
    :no_chain => every other: List<Int> { not is_chain(land, other) }
  }
}

// No chain through the corridor's own plots is cheaper.
pub spec fn Plan.is_cheapest_inside(self, land: [Site]) -> Bool {
  if self is :corridor(Corridor { chain, bought, .. }) {
    every other: List<Int> {
      if is_chain(land, other)
          and every plot in other { land[plot].price == 0 or bought.has(plot) } {
        cost_of(land, chain) <= cost_of(land, other)
      }
    }
  }
}

pub spec fn Plan.width(self) -> Int {
  if self is :corridor(corridor) { corridor.width } else { 0 }
}

// The cheapest chain only gives way to keep the width of offers that are covered. It's a lane
// itself, so a plan that's wider has at least two.
pub spec fn Plan.is_cheapest_or_wider(self, land: [Site], money: Int, standing: Standing) -> Bool {
  @is_cheapest(land, money) or (standing is :covered(_) and @width() >= 2)
}

pub fn plan(land: [Site], money: Int, standing: Standing = :no_offers) -> Plan {
  require money >= 0
  claim result.is_sound(land, money)
  claim result.is_cheapest_inside(land)
  claim result.is_cheapest_or_wider(land, money, standing)
  claim result == plan_afresh(land, money) or result.width() > plan_afresh(land, money).width()

  fresh = plan_afresh(land, money)
  :corridor(corridor) = fresh else return fresh
  :covered(plots) = standing else return fresh

  var offered = Basket(land, money)
  offered.buy(plots)
  standing_width = width(offered)
  if corridor.width >= standing_width { return fresh }

  kept = plan_from_lanes_of(offered)
  if kept.width < standing_width { panic("a plan is narrower than the offers that stand") }
  :corridor(kept)
}

fn plan_afresh(land: [Site], money: Int) -> Plan {
  require money >= 0
  claim result.is_sound(land, money)
  claim result.is_cheapest(land, money)

  chain = chains.cheapest(land) else return :no_chain
  if chain.cost > money { return :too_dear(chain.cost) }

  var basket = Basket(land, money)
  basket.buy(chain.plots)
  widen(edit basket)
  :corridor(Corridor { chain: chain.plots, bought: basket.bought, width: width(basket) })
}

// Keeps just the plots that make up the lanes, since a decline may have left others of no use.
fn plan_from_lanes_of(offered: Basket) -> Corridor {
  claim Plan.corridor(result).is_sound(offered.land, offered.money)
  claim Plan.corridor(result).is_cheapest_inside(offered.land)

  var kept = Basket(offered.held_land(), offered.money), lanes = Lanes(kept.land)
  while lanes.cheapest_addition(kept) is some(way) {
    kept.buy(way.plots)
    lanes.add(way)
  }

  var basket = Basket(offered.land, offered.money)
  basket.buy(kept.bought)
  widen(edit basket)

  chain = chains.cheapest(basket.held_land()) else panic("a lane is a chain")
  if chain.cost > basket.money { panic("the chain's plots have been bought") }
  Corridor { chain: chain.plots, bought: basket.bought, width: width(basket) }
}
