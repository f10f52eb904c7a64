// Spends a plan's spare money on the narrowest parts of its corridor.
//
// A part is a set of plots whose loss would break the corridor, with none to spare. Lanes only show
// the narrowest parts. To see past those, some of their plots are shared, but that also hides each
// wider part that has one of them, as all do beside a strip. So there are several views of the
// corridor, and each shares different plots.
import ./basket { Basket }
import ./lanes { Lanes, Way }

// The main view shares the pinch points of all its lanes at once, and the others of one at a time.
data View { lanes: Lanes, is_main: Bool }

// Each round is for the parts of one width, and every view then has that many lanes. Whole lanes
// come first, since they widen all of a view's narrowest parts at once.
pub fn widen(edit basket: Basket) {
  claim basket.grew_from(old basket)

  var views: List<View> = [View { lanes: Lanes(basket.land), is_main: true }]
  var passed = Set<Int>(), too_dear = Set<Int>()
  while basket.can_afford_more() and not views.is_empty() {
    stuck = buy_a_lane_each(edit views, edit basket)
    quotes = quote_detours(stuck, basket, edit too_dear)
    buy_detours(stuck, quotes, edit basket, is_narrowest: passed.is_empty())
    for view in stuck { views.append(look_past(view, basket, edit passed)) }
  }
}

// It begins with the cheapest. Removes and returns the views that can't have another lane.
fn buy_a_lane_each(edit views: List<View>, edit basket: Basket) -> List<View> {
  claim basket.grew_from(old basket)

  var quotes = List<(View, Way)>(), stuck = List<View>()
  for view in take replace(edit views, []) {
    if view.lanes.cheapest_addition(basket) is some(way) {
      quotes.push((view, way))
    } else {
      stuck.push(view)
    }
  }

  quotes.sort_by(((_, way)) => way.cost)
  left_when_quoted = basket.left
  for (view, quote) in take quotes {
    // An earlier lane may have used up the money, or made this one cheaper.
    is_stale = basket.left != left_when_quoted
    current = if is_stale { view.lanes.cheapest_addition(basket) } else { some(quote) }
    way = current else {
      stuck.push(view)
      continue
    }

    basket.buy(way.plots)
    var widened = view
    widened.lanes.add(way)
    views.push(widened)
  }

  stuck
}

// A way around a pinch point, in the view that's at that position. Its `plots` are sorted.
data Detour { view: Int, around: Int, plots: List<Int>, cost: Int }

// Buys a way around each pinch point that it can, beginning with the cheapest.
fn buy_detours(views: [View], take quotes: List<Detour>, edit basket: Basket, is_narrowest: Bool) {
  claim basket.grew_from(old basket)

  // Past the corridor's narrowest parts, a tie goes to the detour that helps more pinch points.
  var helped = Map<List<Int>, Int>()
  if not is_narrowest {
    for quote in quotes { helped.increment(quote.plots) }
  }

  quotes.sort_by(quote => (quote.cost, -(helped.get(quote.plots) else 0), quote.around))
  for quote in quotes {
    // An earlier detour may have used up the money, or made this one cheaper.
    way = views[quote.view].lanes.cheapest_detour(basket, quote.around) else continue
    basket.buy(way.plots)
  }
}

// Views have many pinch points in common, and searching each for all of them takes minutes on the
// largest maps. So only the main view tries a plot that has a quote, or has proved `too_dear`.
fn quote_detours(views: [View], basket: Basket, edit too_dear: Set<Int>) -> List<Detour> {
  var quotes = List<Detour>(), quoted = Set<Int>()
  for at, view in views {
    hopeless = Set.of(view.lanes.without_detour(basket, top_price: basket.left))
    for plot in view.lanes.pinch_points(basket) {
      is_tried = quoted.has(plot) or too_dear.has(plot)
      if hopeless.has(plot) or (is_tried and not view.is_main) { continue }
      if view.lanes.cheapest_detour(basket, plot) is some(way) {
        quotes.push(Detour { view: at, around: plot, plots: way.plots.sorted(), cost: way.cost })
        quoted.add(plot)
      } else {
        too_dear.add(plot)
      }
    }
  }

  quotes
}

// Returns the views that see past this one's pinch points. A lane only gets one if it has a pinch
// point that hasn't been `passed` before, or their number would grow exponentially.
fn look_past(view: View, basket: Basket, edit passed: Set<Int>) -> List<View> {
  points = Set.of(view.lanes.pinch_points(basket))
  by_lane = view.lanes.routes().map(route => route.filter(plot => points.has(plot)))
  var found = List<View>()
  if view.is_main and sharing(view.lanes, by_lane, basket) is some(lanes) {
    found.push(View { lanes, is_main: true })
  }

  for in_lane in by_lane {
    if in_lane.all(plot => passed.has(plot)) { continue }
    passed.extend(in_lane)

    // That would be the main view again.
    if view.is_main and in_lane.size == points.size { continue }
    if sharing(copy view.lanes, [in_lane], basket) is some(lanes) {
      found.push(View { lanes, is_main: false })
    }
  }

  found
}

// Shares each lane's pinch points, apart from a strip's, and adds the lane that there's then room
// for. Returns none if it could share nothing.
fn sharing(take lanes: Lanes, by_lane: [List<Int>], basket: Basket) -> Lanes? {
  var has_shared = false
  for points in by_lane {
    if lanes.try_to_share(points) { has_shared = true }
  }

  if not has_shared { return none }
  lanes.add(lanes.cheapest_addition(basket) else panic("a narrowest part has a plot of each lane"))
  lanes
}
