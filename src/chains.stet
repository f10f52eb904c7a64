// Finds the cheapest chain of plots between the forests, by Dijkstra's algorithm.
import ./land { cost_of, is_chain, is_trail, Site }

pub data Trail { plots: List<Int>, cost: Int }

// The cheapest known trail to a plot. It's due until it has been extended to the plot's neighbors.
data Label { trail: Trail, is_due: Bool = true }

// Returns none if no chain joins the forests.
pub fn cheapest(land: [Site]) -> Trail? {
  claim if result is some(chain) {
    is_chain(land, chain.plots) and chain.cost == cost_of(land, chain.plots)
  }

  claim every other: List<Int> {
    if is_chain(land, other) { result is some(chain) and chain.cost <= cost_of(land, other) }
  }

  var labels = List.filled_by(land.size, plot => first_label(land, plot))
  while cheapest_where(labels, (_, label) => label.is_due) is some(plot) {
    // These two are all that the proof needs. The order of the visits only matters for speed.
    invariant are_sound(land, labels)

    // So when no label is due any more, no step anywhere could improve one.
    invariant every each in 0..land.size { is_passed_on(land, labels, each) }

    visit(land, edit labels, plot)
  }

  prove every other: List<Int> {
    if is_trail(land, other) {
      costs_at_most(labels, other[other.size - 1], cost_of(land, other))
    }
  } by {
    no_trail_is_cheaper(land, labels, other)
  }

  end = try cheapest_where(labels, (plot, _) => land[plot].touches_second)
  labels[end]?.trail
}

fn first_label(land: [Site], plot: Int) -> Label? {
  if not land[plot].touches_first { return none }
  Label { trail: Trail { plots: [plot], cost: land[plot].price } }
}

fn cheapest_where(labels: [Label?], is_wanted: pure fn(Int, Label) -> Bool) -> Int? {
  claim if result is some(best) {
    labels.get(best) is some(some(label)) and is_wanted(best, label)
  }

  claim every plot in 0..labels.size {
    if labels[plot] is some(label) and is_wanted(plot, label) {
      result is some(best) and costs_at_most(labels, best, label.trail.cost)
    }
  }

  var found: Int? = none, least = 0
  for plot, entry in labels {
    invariant if found is some(best) {
      labels.get(best) is some(some(label)) and is_wanted(best, label) and label.trail.cost == least
    }

    if entry is some(label)
        and is_wanted(plot, label)
        and (found is none or label.trail.cost < least) {
      found = plot
      least = label.trail.cost
    }
  }

  found
}

// Extends the trail that ends at `plot` to each neighbor that has no cheaper one.
fn visit(land: [Site], edit labels: List<Label?>, plot: Int) {
  proved require are_sound(land, labels)
  proved require every each in 0..land.size { is_passed_on(land, labels, each) }
  claim are_sound(land, labels)
  claim every each in 0..land.size { is_passed_on(land, labels, each) }

  trail = labels[plot]?.trail else panic("only a plot that has a label is visited")
  labels[plot] = Label { trail, is_due: false }
  for at, next in land[plot].neighbors {
    invariant labels[plot] is some(own) and own.trail.cost == trail.cost
    invariant every each in 0..land.size { each == plot or is_passed_on(land, labels, each) }
    invariant are_reached(land, labels, land[plot].neighbors[..at], trail.cost)

    cost = trail.cost + land[next].price
    if labels[next] is some(known) and known.trail.cost <= cost { continue }
    labels[next] = Label { trail: Trail { plots: trail.plots + [next], cost } }
  }
}

spec fn costs_at_most(labels: [Label?], plot: Int, cost: Int) -> Bool {
  0 <= plot < labels.size and labels[plot] is some(label) and label.trail.cost <= cost
}

// Each label is a real trail to its plot, and each plot by the first forest has one.
spec fn are_sound(land: [Site], labels: [Label?]) -> Bool {
  labels.size == land.size and every plot in 0..land.size {
    (if land[plot].touches_first { costs_at_most(labels, plot, land[plot].price) })
      and if labels[plot] is some(label) { leads_to(land, label.trail, plot) }
  }
}

spec fn leads_to(land: [Site], trail: Trail, plot: Int) -> Bool {
  is_trail(land, trail.plots)
    and trail.plots[trail.plots.size - 1] == plot
    and trail.cost == cost_of(land, trail.plots)
}

// None of these plots would gain by a step from a trail of this cost.
spec fn are_reached(land: [Site], labels: [Label?], plots: [Int], cost: Int) -> Bool {
  every plot in plots {
    0 <= plot < land.size and costs_at_most(labels, plot, cost + land[plot].price)
  }
}

// Unless the plot's label is due, its neighbors have had the good of it.
spec fn is_passed_on(land: [Site], labels: [Label?], plot: Int) -> Bool {
  if land.get(plot) is some(site) and labels.get(plot) is some(some(label)) and not label.is_due {
    are_reached(land, labels, site.neighbors, label.trail.cost)
  }
}

// Once nothing is due, a label is as cheap as any trail to its plot, by induction on the trail.
proof fn no_trail_is_cheaper(land: [Site], labels: [Label?], plots: [Int]) {
  require are_sound(land, labels), is_trail(land, plots)
  require every plot in 0..land.size {
    is_passed_on(land, labels, plot) and labels[plot]?.is_due != true
  }

  claim costs_at_most(labels, plots[plots.size - 1], cost_of(land, plots))

  if plots.size > 1 { no_trail_is_cheaper(land, labels, plots[..plots.size - 1]) }
}
