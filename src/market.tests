import random
import time
import server/saved_state
import ./expiry
import ./model { grid }
import ./pledges
import ./rounds
import ./state { Auction, Forest, grower_role, PlotId, staff_role, Status }

// Adds an auction whose bidding has closed. Plot i is called "i". One whose price is 0 has no bid.
fn add_auction(edit state: State, id: Str, land: [Site], budget: Int, until_year: Int = 2040) {
  uncut_until = time.Date.of(until_year, 1, 1) else panic("not a year")
  terms = Terms { first_forest: "Baluran", second_forest: "Ijen", mature_age: 20, uncut_until }
  state.auctions.put(id, Auction { terms, budget, stage: :closing })
  for plot, site in land {
    var forests = List<Forest>()
    if site.touches_first { forests.push(:first) }
    if site.touches_second { forests.push(:second) }

    // Each border is entered from one side only.
    neighbors = site.neighbors.filter(other => other < plot).map(other => PlotId("{other}"))
    state.plots.put((id, "{plot}"), Plot { grower: "ani", tree_age: 20, neighbors, forests })
    if Price.of(site.price) is some(price) { state.bids.put((id, "{plot}"), Private("ani", price)) }
  }
}

fn replan(edit state: State, id: Str, now: Moment = Moment.epoch()) -> Stage {
  decision = decide(state, id, now)
  expect carry_out(edit state, id, now, decision)
  state.auction(id).stage
}

fn answer(edit state: State, id: Str, plot: Str, status: Status) {
  expect state.offers.update((id, plot), offer => offer.status = status)
}

fn plots_with(state: State, id: Str, status: Status) -> List<Text> {
  state.offers.all().under(id).to_list().filter(row => row.1.status == status).map(row => row.0.1)
}

test "a young plot, or one with no bid, is no part of a corridor" {
  var state = State {}
  add_auction(edit state, "x", grid(["1", "0", "5"]), 99)
  _ = state.plots.update(("x", "0"), plot => plot.tree_age = 19)
  expect replan(edit state, "x") == :awarded(["2"], 1)
  expect plots_with(state, "x", :open) == ["2"]
}

test "a decision is dropped if someone signed while it was being made" {
  var state = State {}
  add_auction(edit state, "x", grid(["11", "22"]), 4)
  _ = replan(edit state, "x")
  answer(edit state, "x", "0", :declined)
  decision = decide(state, "x", Moment.epoch())
  answer(edit state, "x", "1", :signed)
  expect not carry_out(edit state, "x", Moment.epoch(), decision)
  expect replan(edit state, "x") == :over_budget(1)
}

test "another auction's plot is free once it's signed, if the contract lasts long enough" {
  var state = State {}
  add_auction(edit state, "x", grid(["4"]), 4)
  add_auction(edit state, "y", grid(["45"]), 5)
  add_auction(edit state, "z", grid(["45"]), 9, until_year: 2041)
  _ = replan(edit state, "x")
  expect replan(edit state, "y") == :no_chain

  answer(edit state, "x", "0", :signed)
  expect replan(edit state, "z") == :no_chain
  expect replan(edit state, "y") == :awarded(["0", "1"], 1)
  expect plots_with(state, "y", :open) == ["1"]
}

fn new_year(year: Int) -> Moment {
  time.parse("{year}-01-01T00:00:00Z") else panic("not a year")
}

test "a decision is dropped if a contract ended while it was being made" {
  var state = State {}
  add_auction(edit state, "x", grid(["4"]), 4)
  add_auction(edit state, "y", grid(["5", "7"]), 7, until_year: 2041)
  _ = replan(edit state, "x")
  answer(edit state, "x", "0", :signed)

  decision = decide(state, "y", new_year(2040) - 1ms)
  expect not carry_out(edit state, "y", new_year(2040), decision)
  expect replan(edit state, "y", new_year(2040)) == :awarded(["0"], 1)
}

fn set_with(state: State, status: Status) -> Int { set_of(plots_with(state, "x", status)) }

fn set_of(plots: [Text]) -> Int {
  model.set_of(plots.map(plot => plot.to_int() else panic("not a number")))
}

test "each plan keeps the contracts, and has the cheapest chain unless it keeps a width" (
  seed: u64,
) {
  var rng = random.new(seed), state = State {}, land = model.random_land(edit rng)
  for edit site in land { site.price += 1 }
  budget = rng.below(30)
  add_auction(edit state, "x", land, budget)

  var signed = 0, declined = 0
  loop {
    before = copy state
    standing = live_set(state)
    stage = replan(edit state, "x")
    var tx = saved_state.fake_tx("ani", Moment.epoch())
    saved_state.run_rules(before, state, edit tx)
    expect tx.broken_rule is none
    expect set_with(state, :signed) == signed and set_with(state, :declined) == declined

    var totals = List<Int>()
    for set in 0..(1 << land.size) {
      if (set & declined) == 0 and model.can_cross(land, set) {
        totals.push(model.price_of(land, set | signed))
      }
    }

    offered = set_with(state, :open)
    :awarded(chain, _) = stage else {
      expect offered == 0
      expect stage
        == if totals.min() is some(least) { :over_budget(least - budget) } else { :no_chain }
      expect totals.all(total => total > budget)
      return
    }

    kept_width = if model.price_of(land, standing) <= budget {
      model.widths(land)[standing]
    } else {
      0
    }

    if kept_width < 2 {
      expect totals.min() == model.price_of(land, set_of(chain) | signed)
    }

    expect model.can_cross(land, offered | signed)
    expect model.price_of(land, offered | signed) <= budget

    // One grower declines, and some of the others have signed by then.
    open = plots_with(state, "x", :open)
    refuser = rng.choice(open) else return
    for plot in open {
      if plot == refuser {
        answer(edit state, "x", plot, :declined)
        declined |= set_of([plot])
      } else if rng.below(3) == 0 {
        answer(edit state, "x", plot, :signed)
        signed |= set_of([plot])
      }
    }
  }
}

test "no plan is narrower than the standing offers that its budget covers" (seed: u64) {
  var rng = random.new(seed)
  (land, two_rows) = model.random_ladder(edit rng)
  widths = model.widths(land)
  for _ in 0..10 {
    var state = State {}
    add_auction(edit state, "x", land, two_rows + rng.below(3))
    _ = replan(edit state, "x")

    for _ in 0..3 {
      for plot in plots_with(state, "x", :open) {
        status = rng.choice([Status.open, :open, :pledged, :signed]) else panic("there are four")
        answer(edit state, "x", plot, if rng.below(20) == 0 { :declined } else { status })
      }

      standing = live_set(state)
      cost = model.price_of(land, standing)
      budget = max(cost - 2 + rng.below(9), model.price_of(land, set_with(state, :signed)))
      _ = state.auctions.update("x", auction => auction.budget = budget)
      _ = replan(edit state, "x")
      if cost <= budget { expect widths[live_set(state)] >= widths[standing] }
    }
  }
}

fn live_set(state: State) -> Int {
  set_with(state, :open) | set_with(state, :pledged) | set_with(state, :signed)
}

// A plain account of one of several auctions over the same land. Sets of plots are bit masks, and
// `land` has this auction's prices.
data Sale {
  id: Text,
  land: List<Site>,
  until_year: Int,
  budget: Int,
  young: Int,
  all_or_nothing: Bool = false,
  open: Int = 0,
  pledged: Int = 0,
  signed: Int = 0,
  refused: Int = 0,
}

fn grower_of(plot: Int) -> Text { ["ani", "budi", "citra"][plot % 3] }

// About one plot in eight is young, and as many have no bid.
fn add_random_sale(edit state: State, edit rng: random.Rng, id: Str, map: [Site]) -> Sale {
  land = map.map(site => Site { ..site, price: u32(rng.below(8)) })
  young = model.set_of(List.filled_by(land.size, plot => plot).filter(_ => rng.below(8) == 0))
  sale = Sale { id, land, until_year: 2040 + rng.below(3), budget: rng.below(20), young }
  add_auction(edit state, id, land, sale.budget, sale.until_year)
  for plot, site in land {
    key: (Text, Text) = (id, "{plot}")
    _ = state.plots.update(key, row => {
      row.grower = grower_of(plot)
      row.tree_age = if model.has(young, plot) { 19 } else { 20 }
    })

    if Price.of(site.price) is some(price) { state.bids.put(key, Private(grower_of(plot), price)) }
  }

  sale
}

// Returns the mature plots that the sale has for nothing, and those that it may buy in this year.
fn Sale.choices(self, sales: [Sale], year: Int) -> (Int, Int) {
  var free = 0, barred = @young | @refused | model.already_held(@land)
  for other in sales {
    if other.until_year <= year { continue }
    barred |= other.signed
    if other.id != @id { barred |= other.open | other.pledged }
    if other.until_year >= @until_year { free |= other.signed }
  }

  (free & ~@young, ((1 << @land.size) - 1) & ~barred)
}

// What the cheapest chain costs, if it can only buy from among some plots.
fn Sale.least_cost(self, free: Int, among: Int) -> Int? {
  List
    .filled_by(1 << @land.size, set => set)
    .filter(set => (set & ~among) == 0 and model.can_cross(@land, set | free))
    .map(set => model.price_of(@land, set))
    .min()
}

// Checks the plan that has just been made for a sale, and returns the plots that are under offer
// or pledged.
fn check_plan(state: State, sale: Sale, sales: [Sale], year: Int) -> Int {
  (free, for_sale) = sale.choices(sales, year)
  money = sale.budget - model.price_of(sale.land, sale.signed)
  least = sale.least_cost(free, among: for_sale)
  stage = state.auction(sale.id).stage
  offered = set_of(plots_with(state, sale.id, :open) + plots_with(state, sale.id, :pledged))
  :awarded(chain, width) = stage else {
    expect offered == 0 and (least is none or least is some(cost) and cost > money)
    expect stage == if least is some(cost) { :over_budget(cost - money) } else { :no_chain }
    return 0
  }

  held = offered | free
  expect (set_of(chain) & ~held) == 0 and model.can_cross(sale.land, set_of(chain))
  expect (offered & ~for_sale) == 0 and model.price_of(sale.land, offered) <= money
  expect (offered & ~model.useful_plots(sale.land, held)) == 0

  widths = model.widths(sale.land)
  left = money - model.price_of(sale.land, offered)
  expect width == widths[held]

  // The cheapest chain only gives way to keep the width of the offers and pledges that stand.
  standing = sale.open | sale.pledged
  is_covered = standing != 0 and model.price_of(sale.land, standing) <= money
  kept_width = if is_covered { widths[standing | free] } else { 0 }
  chain_cost = model.price_of(sale.land, set_of(chain) & ~free)
  expect width >= kept_width and (chain_cost == least or kept_width >= 2)
  expect chain_cost == sale.least_cost(free, among: offered)

  for extra in 0..widths.size {
    if (extra & ~for_sale) != 0 or model.price_of(sale.land, extra) > left { continue }
    expect widths[held | extra] == width
  }

  offered
}

fn check_offers(state: State, sale: Sale) {
  with_status = Status.all.map(status => set_of(plots_with(state, sale.id, status)))
  [open, pledged, signed, declined, lapsed, _] = with_status else panic("there are six")
  expect (open, signed, declined | lapsed) == (sale.open, sale.signed, sale.refused)
  expect pledged == sale.pledged
  for plot, site in sale.land {
    expect state.bids.has((sale.id, "{plot}")) == (site.price > 0)
    offer = state.offers.get((sale.id, "{plot}")) else continue
    expect offer.amount == Private(grower_of(plot), Price(site.price))
  }
}

// The pledges become contracts if each plot of the chain is pledged or can be had for nothing.
fn Sale.bind(edit self, stage: Stage, free: Int) {
  if stage is :awarded(chain, _) and (set_of(chain) & ~(@pledged | free)) == 0 {
    @signed |= @pledged
    @pledged = 0
  }
}

// The plots that were refused lose their bids, and may be offered for again.
fn Sale.reopen(edit self) {
  for plot in 0..@land.size {
    if model.has(@refused, plot) { @land[plot].price = 0 }
  }

  @refused = 0
}

// About half of the plots get a new bid, and then the bidding is stopped.
fn bid_again(edit state: State, edit sale: Sale, edit rng: random.Rng) {
  for plot in 0..sale.land.size {
    if rng.below(2) == 0 { continue }
    price = Price(1 + rng.below(7))
    sale.land[plot].price = u32(price)
    state.bids.put((sale.id, "{plot}"), Private(grower_of(plot), price))
  }

  _ = state.auctions.update(sale.id, auction => auction.stage = :closing)
}

// What a member may do to a sale.
type Event = set_budget(Int) | settle(plot: Int, status: Status) | reopen

fn Event.calls_for_plan(self) -> Bool { self is :set_budget(_) | :settle(_, :declined | :lapsed) }

// Who makes the request, and their role.
fn Event.author(self) -> (Text, Int) {
  if self is :settle(plot, status) and status is not :lapsed {
    (grower_of(plot), grower_role)
  } else {
    ("fund", staff_role)
  }
}

fn Sale.settle(edit self, plot: Int, status: Status) {
  @open &= ~(1 << plot)
  @pledged &= ~(1 << plot)
  match status {
    :signed => @signed |= 1 << plot
    :pledged => @pledged |= 1 << plot
    else => @refused |= 1 << plot
  }
}

// Several sales of one map, both as stored rows and as the model's accounts. `at` picks a sale.
data World { map: List<Site>, state: State = State {}, sales: List<Sale> = [] }

fn random_world(edit rng: random.Rng, all_or_nothing_count: Int) -> World {
  var map = model.random_land(edit rng)
  while model.least_cost(map) is none { map = model.random_land(edit rng) }

  // One id begins another, so that a walk which strayed into the next auction would show.
  var world = World { map }
  for at, id in ["x", "x0", "y"] {
    sale = add_random_sale(edit world.state, edit rng, id, map)
    all_or_nothing = at < all_or_nothing_count
    _ = world.state.auctions.update(id, auction => auction.terms.all_or_nothing = all_or_nothing)
    world.sales.push(Sale { ..sale, all_or_nothing })
  }

  world
}

// Returns none if the sale has a corridor, and nobody is left to answer.
fn World.random_event(self, at: Int, edit rng: random.Rng) -> Event? {
  sale = @sales[at]

  // Staff may set any budget that covers the contracts, even while there are offers.
  if rng.below(5) == 0 {
    return :set_budget(model.price_of(sale.land, sale.signed) + rng.below(20))
  }

  signature = if sale.all_or_nothing { Status.pledged } else { Status.signed }
  answers = plots_with(@state, sale.id, :open)
      .flat_map(code => [signature, signature, :declined, :lapsed].map(status => (code, status)))
    + plots_with(@state, sale.id, :pledged).map(code => (code, Status.declined))
  if rng.choice(answers) is some((code, status)) {
    return :settle(code.to_int() else panic("not a number"), status)
  }

  stage = @state.auction(sale.id).stage
  if sale.all_or_nothing and stage is :over_budget(_) | :no_chain and rng.below(2) == 0 {
    return :reopen
  }

  if stage is :awarded(_, _) { none } else { :set_budget(sale.budget + rng.below(5)) }
}

fn World.apply(edit self, at: Int, event: Event, year: Int) {
  id = @sales[at].id
  match event {
    :set_budget(budget) => {
      _ = @state.auctions.update(id, auction => auction.budget = budget)
      @sales[at].budget = budget
    }
    :settle(plot, status) => {
      answer(edit @state, id, "{plot}", status)
      @sales[at].settle(plot, status)
    }
    :reopen => {
      rounds.start_round(edit @state, id, new_year(year))
      @sales[at].reopen()
    }
  }
}

fn World.plan_and_check(edit self, at: Int, year: Int) {
  id = @sales[at].id
  expiry.free_plots(edit @state, id, new_year(year))
  for edit other in @sales {
    if other.until_year <= year {
      other.open = 0
      other.pledged = 0
    }
  }

  _ = replan(edit @state, id, new_year(year))
  offered = check_plan(@state, @sales[at], @sales, year)
  @sales[at].pledged &= offered
  @sales[at].open = offered & ~@sales[at].pledged
}

// The plots that the sale has for nothing, since their contracts last long enough.
fn World.held_for(self, at: Int, year: Int) -> Int { @sales[at].choices(@sales, year).0 }

fn World.bind_and_check(edit self, at: Int, year: Int) {
  id = @sales[at].id
  pledges.bind(edit @state, id)
  @sales[at].bind(@state.auction(id).stage, @held_for(at, year))
  if @sales[at].all_or_nothing and @sales[at].signed != 0 {
    expect model.can_cross(@map, @held_for(at, year))
  }
}

// The store would save the change, the rows agree with the model, and no plot is tied up twice.
fn World.check_change(self, before: State, event: Event, year: Int) {
  (author, role) = event.author()
  var tx = saved_state.fake_tx(author, new_year(year), role)
  saved_state.run_rules(before, @state, edit tx)
  expect tx.broken_rule is none

  for sale in @sales { check_offers(@state, sale) }
  running = @sales.filter(sale => sale.until_year > year)
  for plot in 0..@map.size {
    expect running.count(sale => model.has(sale.open | sale.pledged | sale.signed, plot)) <= 1
  }
}

test "auctions that share their land each get the plan that a plain model does" (seed: u64) {
  var rng = random.new(seed), world = random_world(edit rng, all_or_nothing_count: each(0, 2))

  // No sale has ended in the first 30 steps. The rest are at the very start of 2040 and of 2041.
  for year in List.filled(30, 2039) + List.filled(10, 2040) + List.filled(10, 2041) {
    (before, at) = (copy world.state, rng.below(world.sales.size))
    if world.sales[at].until_year <= year { continue }
    event = world.random_event(at, edit rng) else continue

    world.apply(at, event, year)
    if event.calls_for_plan() { world.plan_and_check(at, year) }
    world.bind_and_check(at, year)
    world.check_change(before, event, year)
    if event is :reopen { bid_again(edit world.state, edit world.sales[at], edit rng) }
  }
}
