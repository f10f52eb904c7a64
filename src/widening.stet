// Spends a plan's spare money on the narrowest parts of its corridor.
//
// A part is a set of plots whose loss would break the corridor, with none to spare. Lanes only show
// the narrowest parts, whose plots are the pinch points. To see past some of those, a view of the
// corridor shares them, which lets any number of lanes through. Take this map, and plenty of money:
//
//              . k l
//              a b c
//     first    . . .    second
//     forest   . d e    forest
//              f g h
//              . i j
//
// 1. The first view shares nothing. It buys the lanes abc and fgh, and has no room for a third.
// 2. It buys the detours kl and de, around c and h. That leaves a, b, f and g as pinch points.
// 3. Sharing all four shows the parts that have none of them, such as {l, c, e, h}. But it hides
//    {a, e, h}, which is narrower. So one more view shares just a and b, and another just f and g.
// 4. That last view has three lanes, and {a, e, h} is one of its narrowest parts. It buys i and j
//    for a fourth.
//
// Without k and l, abc would be a strip: pinch points from forest to forest. A strip is never
// shared, since that would hide every part.
import ./basket { Basket }
import ./lanes { Lanes, Way }

// Which pinch points a view shared, to see past the one that it came from.
type Sharing = nothing | every_lane | one_lane

data View { lanes: Lanes, sharing: Sharing }

// There's one main view at a time: the first, and then each that shares every lane of the last.
fn View.is_main(self) -> Bool { @sharing is :nothing | :every_lane }

// Each round is for the parts of one width, and every view then has that many lanes. Whole lanes
// come first, since they widen all of a view's narrowest parts at once.
pub fn widen(edit basket: Basket) {
  claim basket.grew_from(old basket)

  var views: List<View> = [View { lanes: Lanes(basket.land), sharing: :nothing }]
  var passed = Set<Int>(), unaffordable = Set<Int>()
  while basket.can_afford_more() and not views.is_empty() {
    stuck = buy_a_lane_each(edit views, edit basket)
    detours = find_detours(stuck, basket, edit unaffordable)
    buy_detours(stuck, detours, edit basket)
    for view in stuck { views.append(look_past(view, basket, edit passed)) }
  }
}

// It begins with the cheapest. Removes and returns the views that can't have another lane.
fn buy_a_lane_each(edit views: List<View>, edit basket: Basket) -> List<View> {
  claim basket.grew_from(old basket)

  var additions = List<(View, Way)>(), stuck = List<View>()
  for view in take replace(edit views, []) {
    if view.lanes.cheapest_addition(basket) is some(way) {
      additions.push((view, way))
    } else {
      stuck.push(view)
    }
  }

  additions.sort_by(((_, way)) => way.cost)
  left_when_priced = basket.left
  for (view, addition) in take additions {
    // An earlier lane may have used up the money, or made this one cheaper.
    is_stale = basket.left != left_when_priced
    current = if is_stale { view.lanes.cheapest_addition(basket) } else { some(addition) }
    way = current else {
      stuck.push(view)
      continue
    }

    basket.buy(way.plots)
    var widened = view
    widened.lanes.add(way)
    views.push(widened)
  }

  stuck
}

// A way around a pinch point, in the view that's at that position. Its `plots` are sorted.
data Detour { view: Int, around: Int, plots: List<Int>, cost: Int }

// Buys a way around each pinch point that it can, beginning with the cheapest.
fn buy_detours(views: [View], take detours: List<Detour>, edit basket: Basket) {
  claim basket.grew_from(old basket)

  // Past the corridor's narrowest parts, a tie goes to the detour that helps more pinch points.
  var helped = Map<List<Int>, Int>()
  for detour in detours {
    if views[detour.view].sharing is not :nothing { helped.increment(detour.plots) }
  }

  detours.sort_by(detour => (detour.cost, -(helped.get(detour.plots) else 0), detour.around))
  for detour in detours {
    // An earlier detour may have used up the money, or made this one cheaper.
    way = views[detour.view].lanes.cheapest_detour(basket, detour.around) else continue
    basket.buy(way.plots)
  }
}

// Views have many pinch points in common, and searching each for all of them takes minutes on the
// largest maps. So only the main view tries a plot again, whether this round has found it a detour
// or any round has found that `unaffordable`.
fn find_detours(views: [View], basket: Basket, edit unaffordable: Set<Int>) -> List<Detour> {
  var detours = List<Detour>(), with_detour = Set<Int>()
  for at, view in views {
    hopeless = Set.of(view.lanes.without_detour(basket, top_price: basket.left))
    for plot in view.lanes.pinch_points(basket) {
      is_tried = with_detour.has(plot) or unaffordable.has(plot)
      if hopeless.has(plot) or (is_tried and not view.is_main()) { continue }
      if view.lanes.cheapest_detour(basket, plot) is some(way) {
        detours.push(Detour { view: at, around: plot, plots: way.plots.sorted(), cost: way.cost })
        with_detour.add(plot)
      } else {
        unaffordable.add(plot)
      }
    }
  }

  detours
}

// Returns the views that see past this one's pinch points. A lane only gets one if it has a pinch
// point that hasn't been `passed` before, or their number would grow exponentially.
fn look_past(view: View, basket: Basket, edit passed: Set<Int>) -> List<View> {
  points = Set.of(view.lanes.pinch_points(basket))
  by_lane = view.lanes.routes().map(route => route.filter(plot => points.has(plot)))
  var found = List<View>()
  if view.is_main() and with_shared(view.lanes, by_lane, basket) is some(lanes) {
    found.push(View { lanes, sharing: :every_lane })
  }

  for in_lane in by_lane {
    if in_lane.all(plot => passed.has(plot)) { continue }
    passed.extend(in_lane)

    // That would be the main view again.
    if view.is_main() and in_lane.size == points.size { continue }
    if with_shared(copy view.lanes, [in_lane], basket) is some(lanes) {
      found.push(View { lanes, sharing: :one_lane })
    }
  }

  found
}

// Shares each lane's pinch points, apart from a strip's, and adds the lane that there's then room
// for. Returns none if it could share nothing.
fn with_shared(take lanes: Lanes, by_lane: [List<Int>], basket: Basket) -> Lanes? {
  var has_shared = false
  for points in by_lane {
    if lanes.is_strip(points) { continue }
    lanes.share(points)
    has_shared = true
  }

  if not has_shared { return none }
  lanes.add(lanes.cheapest_addition(basket) else panic("a narrowest part has a plot of each lane"))
  lanes
}
