// The land as the planner sees it: a list of the plots that a corridor may use. Here a plot is
// known by its position in that list.

// `price` is what the plot would still cost, so it's 0 if the fund already has it.
pub data Site { price: u32, neighbors: List<Int>, touches_first: Bool, touches_second: Bool }

// Whether the plots lead out from the first forest, each one next to the one before.
pub spec fn is_trail(land: [Site], plots: [Int]) -> Bool {
  plots.size > 0
    and (every plot in plots { 0 <= plot < land.size })
    and land[plots[0]].touches_first
    and every i in 1..plots.size { land[plots[i - 1]].neighbors.has(plots[i]) }
}

// Whether the plots lead all the way from the first forest to the second.
pub spec fn is_chain(land: [Site], plots: [Int]) -> Bool {
  is_trail(land, plots) and land[plots[plots.size - 1]].touches_second
}

pub spec fn cost_of(land: [Site], plots: [Int]) -> Int {
  plots.sum(plot => if 0 <= plot < land.size { Int(land[plot].price) } else { 0 })
}

pub spec fn is_cheapest_chain(land: [Site], plots: [Int]) -> Bool {
  is_chain(land, plots) and every other: List<Int> {
    if is_chain(land, other) { cost_of(land, plots) <= cost_of(land, other) }
  }
}
