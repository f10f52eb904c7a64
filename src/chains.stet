// Finds the cheapest chain of plots between the forests, by Dijkstra's algorithm.
import ./land { cost_of, is_chain, is_trail, Site }

pub data Trail { plots: List<Int>, cost: Int }

// The cheapest known trail to a plot. It's due until it has been extended to the plot's neighbors.
data Label { trail: Trail, is_due: Bool = true }

// Returns none if no chain joins the forests.
pub fn cheapest(land: [Site]) -> Trail? {
  var labels = List.filled_by(land.size, plot => first_label(land, plot))
  while cheapest_where(labels, (_, label) => label.is_due) is some(plot) {
    visit(land, edit labels, plot)
  }

  end = try cheapest_where(labels, (plot, _) => land[plot].touches_second)
  labels[end]?.trail
}

fn first_label(land: [Site], plot: Int) -> Label? {
  if not land[plot].touches_first { return none }
  Label { trail: Trail { plots: [plot], cost: land[plot].price } }
}

fn cheapest_where(labels: [Label?], is_wanted: pure fn(Int, Label) -> Bool) -> Int? {
  var found: Int? = none, least = 0
  for plot, entry in labels {
    if entry is some(label)
        and is_wanted(plot, label)
        and (found is none or label.trail.cost < least) {
      found = plot
      least = label.trail.cost
    }
  }

  found
}

// Extends the trail that ends at `plot` to each neighbor that has no cheaper one.
fn visit(land: [Site], edit labels: List<Label?>, plot: Int) {
  trail = labels[plot]?.trail else panic("only a plot that has a label is visited")
  labels[plot] = Label { trail, is_due: false }
  for next in land[plot].neighbors {
    cost = trail.cost + land[next].price
    if labels[next] is some(known) and known.trail.cost <= cost { continue }
    labels[next] = Label { trail: Trail { plots: trail.plots + [next], cost } }
  }
}
