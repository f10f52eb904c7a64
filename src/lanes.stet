// A corridor's lanes: chains from forest to forest that share no plot. Their number is its width,
// which is also the fewest plots whose loss would break it.
//
// The lanes are kept as a flow in a residual network, so a new one can push the others aside. Each
// plot is two nodes, its entry and its exit, joined by an arc that has room for one lane.
import graph
import ./basket { Basket }
import ./land { Site }

// Arcs come in pairs, so `id ^ 1` is the reverse of `id`, and the even one leads forward. The
// plots' own arcs are first, and each has the number of the entry that it leaves.
data Arc { id: u32, to: u32 }

type Network { leaving: List<List<Arc>>, is_forward: List<Bool> = [] }

// It's cheap to copy. `load` has each forward arc that lanes use, and how many of them do.
pub type Lanes {
  pub readonly count: Int = 0,
  plot_count: Int,
  network: Frozen<Network>,
  load: Map<u32, i32> = Map(),
  is_shared: List<Bool>,
}

// A path that one more lane could take, the plots that it would have to buy, and what they'd cost.
pub type Way { pub plots: List<Int>, pub cost: Int, arcs: List<u32> }

fn entry(plot: Int) -> Int { 2 * plot }
fn exit(plot: Int) -> Int { 2 * plot + 1 }
fn Lanes.first_forest(self) -> Int { 2 * @plot_count }
fn Lanes.second_forest(self) -> Int { 2 * @plot_count + 1 }

// It starts with no lanes.
pub fn Lanes.new(land: [Site]) -> Lanes {
  (first_forest, second_forest) = (2 * land.size, 2 * land.size + 1)
  var network = Network { leaving: List.filled(2 * land.size + 2, List<Arc>()) }
  for plot in 0..land.size { network.join(entry(plot), exit(plot)) }
  for plot, site in land {
    if site.touches_first { network.join(first_forest, entry(plot)) }
    if site.touches_second { network.join(exit(plot), second_forest) }
    for next in site.neighbors { network.join(exit(plot), entry(next)) }
  }

  is_shared = List.filled(land.size, false)
  Lanes { plot_count: land.size, network: Frozen.of(network), is_shared }
}

fn Network.join(edit self, from: Int, to: Int) {
  id = u32(@is_forward.size)
  @leaving[from].push(Arc { id, to: u32(to) })
  @leaving[to].push(Arc { id: id + 1, to: u32(from) })
  @is_forward.extend([true, false])
}

// The plot that this arc crosses from entry to exit, if any.
fn Lanes.plot_of(self, arc: Int) -> Int? {
  if arc < 2 * @plot_count and arc % 2 == 0 { arc / 2 } else { none }
}

fn Lanes.price(self, basket: Basket, arc: Int) -> u32 {
  if @plot_of(arc) is some(plot) { basket.price(plot) } else { 0 }
}

// Whether one lane is all that this forward arc has room for.
fn Lanes.is_narrow(self, arc: Int) -> Bool { @plot_of(arc) is some(plot) and not @is_shared[plot] }

// For each arc, whether one more lane could take it.
fn Lanes.open_arcs(self) -> List<Bool> {
  var is_open = copy @network.is_forward
  for arc, _ in @load {
    is_open[arc] = not @is_narrow(arc)
    is_open[arc ^ 1] = true
  }

  is_open
}

// Returns none if the basket can't afford any way between these nodes.
fn Lanes.cheapest_way(self, basket: Basket, from: Int, to: Int) -> Way? {
  require 0 <= from < @network.leaving.size

  (network, is_open) = (@network.value, @open_arcs())
  var search = graph.Search.new(network.leaving.size)
  var is_settled = List.filled(network.leaving.size, false)
  search.start([graph.Step { to: from, cost: 0 }])
  while search.next() is some((node, cost)) and cost <= basket.left {
    if node == to {
      arcs = search.paths.path(to)?.edges else panic("a node that was reached has a path")
      plots = arcs.filter(arc => @price(basket, arc) > 0).filter_map(arc => @plot_of(arc))
      return Way { plots, cost, arcs }
    }

    for arc in network.leaving[node] {
      if is_settled[arc.to] or not is_open[arc.id] { continue }
      price = @price(basket, arc.id)
      _ = search.relax(graph.Step { to: arc.to, cost: price, edge: arc.id })

      // Nothing later can beat a free step, and most arcs lead to a node that has had one.
      is_settled[arc.to] = price == 0
    }
  }

  none
}

// The cheapest way to fit in one more lane, if the basket can afford it.
pub fn Lanes.cheapest_addition(self, basket: Basket) -> Way? {
  @cheapest_way(basket, @first_forest(), @second_forest())
}

// Adds the lane that `cheapest_addition` found.
pub fn Lanes.add(edit self, way: Way) {
  @count += 1
  for arc in way.arcs {
    forward = arc - arc % 2
    @load.get_or_insert(forward, 0) += if arc == forward { 1 } else { -1 }
    if @load.get(forward) == 0 { _ = @load.swap_remove(forward) }
  }
}

// Each lane's plots, from the first forest to the second.
pub fn Lanes.routes(self) -> List<List<Int>> {
  var untraced = copy @load, found = List<List<Int>>()
  for _ in 0..@count {
    var route = List<Int>(), node = @first_forest()
    while node != @second_forest() {
      arc = @network.leaving[node].first_where(it => untraced.get(it.id) is some(1..))
        else panic("a lane leaves each node that it enters")
      untraced.get_or_insert(arc.id, 0) -= 1
      if @plot_of(arc.id) is some(plot) { route.push(plot) }
      node = arc.to
    }

    found.push(route)
  }

  found
}

// The plots that the lanes can't do without, which make up the corridor's narrowest parts.
pub fn Lanes.pinch_points(self, basket: Basket) -> List<Int> { @without_detour(basket, 0) }

// The pinch points that have no detour even if each plot can be had that costs up to `top_price`.
pub fn Lanes.without_detour(self, basket: Basket, top_price: Int) -> List<Int> {
  (network, is_open) = (@network.value, @open_arcs())
  usable = graph.Graph.of(network.leaving, (moves, arcs) => {
    for arc in arcs {
      if is_open[arc.id] and @price(basket, arc.id) <= top_price { moves.add(arc.to) }
    }
  })

  // A full plot's exit leads back to its entry, so the two are in one component just when there's
  // a detour.
  component = usable.strongly_connected_components().labels
  var found = List<Int>()
  for plot in 0..@plot_count {
    is_full = not is_open[entry(plot)]
    if is_full and component[entry(plot)] != component[exit(plot)] { found.push(plot) }
  }

  found
}

// The cheapest way to keep every lane without this pinch point, if the basket can afford it.
pub fn Lanes.cheapest_detour(self, basket: Basket, plot: Int) -> Way? {
  @cheapest_way(basket, entry(plot), exit(plot))
}

// Lets any number of lanes use these pinch points, so that they no longer count as narrow.
pub fn Lanes.share(edit self, points: [Int]) {
  for plot in points { @is_shared[plot] = true }
}

// Whether these pinch points lead from forest to forest, with the plots that are already shared.
pub fn Lanes.is_strip(self, points: [Int]) -> Bool {
  var may_cross = copy @is_shared
  for plot in points { may_cross[plot] = true }

  network = @network.value
  var is_reached = List.filled(network.leaving.size, false), due: List<Int> = [@first_forest()]
  while due.pop() is some(node) {
    for arc in network.leaving[node] {
      if is_reached[arc.to] or not network.is_forward[arc.id] { continue }
      if @plot_of(arc.id) is some(plot) and not may_cross[plot] { continue }
      is_reached[arc.to] = true
      due.push(arc.to)
    }
  }

  is_reached[@second_forest()]
}

// The width of the corridor that the basket's plots form with those that were already held.
pub fn width(basket: Basket) -> Int {
  var lanes = Lanes(basket.land)
  while lanes.cheapest_addition(basket) is some(way) and way.cost == 0 { lanes.add(way) }
  lanes.count
}
