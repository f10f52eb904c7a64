// A corridor's lanes: chains from forest to forest that share no plot. Their number is its width,
// which is also the fewest plots whose loss would break it.
//
// The lanes are kept as a flow in a residual network, so a new one can push the others aside. Each
// plot is two nodes, its entry and its exit, joined by an arc that has room for one lane.
import graph
import ./basket { Basket }
import ./land { Site }

const unlimited = 1 << 40

// Arcs come in pairs, so `arc ^ 1` is the reverse of `arc`. The plots' own arcs are first, and each
// has the number of the entry that it leaves.
data Arc { to: Int, room: Int }

pub type Lanes { plot_count: Int, arcs: List<Arc>, leaving: List<List<Int>> }

// A path that one more lane could take, the plots that it enters, and what those would cost.
pub type Way { pub plots: List<Int>, pub cost: Int, arcs: List<u32> }

fn entry(plot: Int) -> Int { 2 * plot }
fn exit(plot: Int) -> Int { 2 * plot + 1 }
fn Lanes.first_forest(self) -> Int { 2 * @plot_count }
fn Lanes.second_forest(self) -> Int { 2 * @plot_count + 1 }

// It starts with no lanes.
pub fn Lanes.new(land: [Site]) -> Lanes {
  leaving = List.filled(2 * land.size + 2, List<Int>())
  var lanes = Lanes { plot_count: land.size, arcs: [], leaving }
  for plot in 0..land.size { lanes.join(entry(plot), exit(plot), 1) }
  for plot, site in land {
    if site.touches_first { lanes.join(lanes.first_forest(), entry(plot), unlimited) }
    if site.touches_second { lanes.join(exit(plot), lanes.second_forest(), unlimited) }
    for next in site.neighbors { lanes.join(exit(plot), entry(next), unlimited) }
  }

  lanes
}

fn Lanes.join(edit self, from: Int, to: Int, room: Int) {
  @leaving[from].push(@arcs.size)
  @arcs.push(Arc { to, room })
  @leaving[to].push(@arcs.size)
  @arcs.push(Arc { to: from, room: 0 })
}

// The plot that this arc crosses from entry to exit, if any.
fn Lanes.plot_of(self, arc: Int) -> Int? {
  if arc < 2 * @plot_count and arc % 2 == 0 { arc / 2 } else { none }
}

fn Lanes.price(self, basket: Basket, arc: Int) -> u32 {
  if @plot_of(arc) is some(plot) { basket.price(plot) } else { 0 }
}

// Returns none if the basket can't afford any way between these nodes.
fn Lanes.cheapest_way(self, basket: Basket, from: Int, to: Int) -> Way? {
  var search = graph.Search.new(@leaving.size)
  search.start([graph.Step { to: from, cost: 0 }])
  while search.next() is some((node, cost)) and cost <= basket.left {
    if node == to {
      path = search.paths.path(to) else panic("a node that was reached has a path")
      return Way { plots: path.edges.filter_map(arc => @plot_of(arc)), cost, arcs: path.edges }
    }

    for arc in @leaving[node] {
      if @arcs[arc].room == 0 { continue }
      _ = search.relax(graph.Step { to: @arcs[arc].to, cost: @price(basket, arc), edge: u32(arc) })
    }
  }

  none
}

// The cheapest way to fit in one more lane, if the basket can afford it.
pub fn Lanes.cheapest_addition(self, basket: Basket) -> Way? {
  @cheapest_way(basket, @first_forest(), @second_forest())
}

// Adds the lane that `cheapest_addition` found.
pub fn Lanes.add(edit self, way: Way) {
  for arc in way.arcs {
    if @arcs[arc].room != unlimited { @arcs[arc].room -= 1 }
    if @arcs[arc ^ 1].room != unlimited { @arcs[arc ^ 1].room += 1 }
  }
}

// The plots that the lanes can't do without, which make up the corridor's narrowest parts.
pub fn Lanes.pinch_points(self, basket: Basket) -> List<Int> {
  free_moves = graph.Graph.of(@leaving, (moves, arcs) => {
    for arc in arcs {
      if @arcs[arc].room > 0 and @price(basket, arc) == 0 { moves.add(@arcs[arc].to) }
    }
  })

  // A full plot's exit leads back to its entry, so the two are in one component just when there's
  // a free detour.
  component = free_moves.strongly_connected_components().labels
  var found = List<Int>()
  for plot in 0..@plot_count {
    is_full = @arcs[entry(plot)].room == 0
    if is_full and component[entry(plot)] != component[exit(plot)] { found.push(plot) }
  }

  found
}

// The cheapest way to keep every lane without this pinch point, if the basket can afford it.
pub fn Lanes.cheapest_detour(self, basket: Basket, plot: Int) -> Way? {
  @cheapest_way(basket, entry(plot), exit(plot))
}

// Lets any number of lanes use this plot, so that it no longer counts as narrow.
pub fn Lanes.share(edit self, plot: Int) { @arcs[entry(plot)].room = unlimited }

// Whether shared plots lead from forest to forest, so that nothing is left to count as narrow.
pub fn Lanes.is_shared_throughout(self) -> Bool {
  shared_moves = graph.Graph.of(@leaving, (moves, arcs) => {
    for arc in arcs {
      if @arcs[arc].room == unlimited { moves.add(@arcs[arc].to) }
    }
  })

  shared_moves.reached([@first_forest()])[@second_forest()]
}

// The width of the corridor that the basket's plots form with those that were already held.
pub fn width(basket: Basket) -> Int {
  var lanes = Lanes(basket.land), count = 0
  while lanes.cheapest_addition(basket) is some(way) and way.cost == 0 {
    lanes.add(way)
    count += 1
  }

  count
}
