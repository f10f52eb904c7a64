// Small maps, and a slow model that answers questions about them by trying every set of plots. It
// shares no code with the planner. A set of plots is a bit mask.
import random
import ./land { Site }

// Makes a grid whose left edge touches the first forest, and whose right edge touches the second.
// A digit is a plot's price, and a dot is a gap. Plots are numbered in reading order.
pub fn grid(rows: [Str]) -> List<Site> {
  var cells = List<(Int, Int)>()
  for y, row in rows {
    for x, cell in row.bytes {
      if cell != '.' { cells.push((x, y)) }
    }
  }

  cells.map(((x, y)) => Site {
    price: rows[y][x] - '0',
    neighbors: [(x, y - 1), (x - 1, y), (x + 1, y), (x, y + 1)].filter_map(
      cell => cells.find(cell)
    ),
    touches_first: x == 0,
    touches_second: x == rows[y].size - 1,
  })
}

// Up to nine plots with any borders. Prices often tie, and some plots are already held.
pub fn random_land(edit rng: random.Rng) -> List<Site> {
  var land = List<Site>()
  rarity = 2 + rng.below(3)
  for plot in 0..rng.below(10) {
    land.push(Site {
      price: u32(rng.below(6)),
      neighbors: [],
      touches_first: rng.below(if plot < 3 { 2 } else { 12 }) == 0,
      touches_second: rng.below(if plot > 4 { 2 } else { 12 }) == 0,
    })

    for other in 0..plot {
      if rng.below(rarity) > 0 { continue }
      land[plot].neighbors.push(other)
      land[other].neighbors.push(plot)
    }
  }

  land
}

// A grid of up to twelve plots, with gaps. It has longer chains than `random_land`, and so more
// detours.
pub fn random_grid(edit rng: random.Rng) -> List<Site> {
  (height, length) = if rng.below(2) == 0 { (2, 5) } else { (3, 4) }
  random_grid_of(List.filled(height, "?".repeat(length)), edit rng)
}

// In the shape, a # is a plot, a dot is a gap, and a ? is usually a plot.
pub fn random_grid_of(shape: [Text], edit rng: random.Rng) -> List<Site> {
  var rows = List.filled(shape.size, Text(""))
  for y, edit row in rows {
    for cell in shape[y].bytes {
      is_gap = cell == '.' or (cell == '?' and rng.below(5) == 0)
      row.add(if is_gap { "." } else { "{rng.below(4)}" })
    }
  }

  grid(rows.map(row => row[..]))
}

// Two rows, with cheaper plots between them by which a chain could cross from one to the other.
// Returns the land, and what the two rows cost.
pub fn random_ladder(edit rng: random.Rng) -> (List<Site>, Int) {
  var land = grid(["999", if rng.below(2) == 0 { ".3." } else { "939" }, "999"])
  for edit site in land { site.price += u32(rng.below(site.price)) }
  (land, (land.first_items(3) + land.last_items(3)).sum(site => Int(site.price)))
}

pub fn has(set: Int, plot: Int) -> Bool { ((set >> plot) & 1) == 1 }

pub fn set_of(plots: [Int]) -> Int {
  var set = 0
  for plot in plots { set |= 1 << plot }
  set
}

pub fn price_of(land: [Site], set: Int) -> Int {
  var total = 0
  for plot, site in land {
    if has(set, plot) { total += site.price }
  }

  total
}

// Whether an animal can get from one forest to the other without leaving the set.
pub fn can_cross(land: [Site], set: Int) -> Bool {
  var reached = 0
  for _ in land {
    for plot, site in land {
      if has(set, plot) and (site.touches_first or site.neighbors.any(next => has(reached, next))) {
        if site.touches_second { return true }
        reached |= 1 << plot
      }
    }
  }

  false
}

pub fn least_cost(land: [Site]) -> Int? {
  var costs = List<Int>()
  for set in 0..(1 << land.size) {
    if can_cross(land, set) { costs.push(price_of(land, set)) }
  }

  costs.min()
}

// For every set, the fewest of its plots that would have to be felled to stop animals crossing.
// The `spared` plots can't be felled, and where they're enough to cross by, it's `unbreakable`.
pub fn widths(land: [Site], spared: Int = 0) -> List<Int> {
  var found = List<Int>()
  for set in 0..(1 << land.size) {
    var fewest = if can_cross(land, set) { unbreakable } else { 0 }
    for plot in 0..land.size {
      if has(set & ~spared, plot) { fewest = min(fewest, 1 + found[set ^ (1 << plot)]) }
    }

    found.push(fewest)
  }

  found
}

pub const unbreakable = 99

// The plots of `held` without which, once some of the others were felled, animals couldn't cross.
// A dead end isn't one, and nor is a loop that only leads back to where it began.
pub fn useful_plots(land: [Site], held: Int) -> Int {
  crosses = List.filled_by(1 << land.size, set => (set & ~held) == 0 and can_cross(land, set))
  var useful = 0
  for set, is_whole in crosses {
    for plot in 0..land.size {
      if is_whole and not crosses[set & ~(1 << plot)] { useful |= 1 << plot }
    }
  }

  useful
}

test "the model finds no use for a dead end, or for a plot that only skirts a border" {
  expect useful_plots(grid([".1.", "111"]), 0b1111) == 0b1110
  expect useful_plots(grid([".11.", "1111"]), 0b111111) == 0b111100
  expect useful_plots(grid(["11.", "111"]), 0b11111) == 0b11111
}

// For every set, whether animals can cross by it.
pub fn crossings(land: [Site]) -> List<Bool> {
  List.filled_by(1 << land.size, set => can_cross(land, set))
}

// A part of a corridor is a set of its plots whose loss would break it, with none to spare. This is
// the size of the narrowest part that each plot is in, or none for a plot that's in no part.
pub fn part_widths(plot_count: Int, crosses: [Bool], held: Int) -> List<Int?> {
  var found: List<Int?> = List.filled(plot_count, none)
  for left, is_whole in crosses {
    if is_whole or (left & ~held) != 0 { continue }
    part = List.filled_by(plot_count, plot => plot).filter(plot => has(held & ~left, plot))
    if not part.all(plot => crosses[left | (1 << plot)]) { continue }
    for plot in part { found[plot] = min(part.size, found[plot] else part.size) }
  }

  found
}

test "the model counts a strip in each part that's beside it" {
  land = grid(["11", "..", "11", ".1"])
  expect part_widths(5, crossings(land), 0b11111) == [2, 2, 2, 2, none]
}

pub fn already_held(land: [Site]) -> Int {
  var set = 0
  for plot, site in land {
    if site.price == 0 { set |= 1 << plot }
  }

  set
}
