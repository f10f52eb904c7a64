// Steps that the scenes share. A scene runs the real server on a simulated network, disk and clock.
import json
import time
import server/members
import server/rules
import server/saved_state
import server/scenarios { Reply, TestClient, anonymous, as_user, checkpoint, move_clock }
import ./main as server
import ./state { database }

pub const admin_settings = ["ADMIN_NAME=fund", "ADMIN_PASSWORD=fund password"]

pub fn with_server(scene: fn()) { scenarios.run(server.main, settings: admin_settings, scene) }

pub const cyrillic_ani = "\u{430}ni"

// Saves accounts as joining did before such names were refused.
fn add_older_accounts() {
  with saved_state.Store = database.open() {
    for name in [cyrillic_ani, "ani@desa.id"] {
      password = members.hash_password("{name} password", database)
      database.change(rules.no_caller(), (_, tx) => {
        _ = members.add_account(edit tx, name, password, database)
      })
    }
  }
}

fn serve_older_accounts() -> u8 {
  add_older_accounts() catch _ { return 1 }
  server.main()
}

pub fn with_older_accounts(scene: fn()) {
  scenarios.run(serve_older_accounts, settings: admin_settings, scene)
}

// A scene begins on 1 March 2027, just after 09:00 UTC.
pub const tomorrow = "2027-03-02"
pub const day_after_tomorrow = "2027-03-03"
pub const midnight = time.parse("{tomorrow}T00:00:00Z") else panic("not a time")

pub fn set_clock(to: Moment) { move_clock(to - Moment.from_ms(checkpoint().at)) }

pub fn sign_up(name: Str) -> TestClient {
  as_user(name).with_login(anonymous().post("/join", "name={name}&password={name}+password", :form))
}

pub fn log_in(name: Str) -> TestClient {
  as_user(name)
    .with_login(anonymous().post("/login", "name={name}&password={name}+password", :form))
}

pub fn try_password(name: Str, password: Str) -> Reply {
  anonymous().post("/login", json.object().put("name", name).put("password", password).finish())
}

// Makes Sari a member of staff.
pub fn appoint_sari() -> TestClient {
  sari = sign_up("sari")
  expect log_in("fund").put("/staff/sari", "").status() == 204
  sari
}

// The admin makes a reset code for this member.
pub fn code_for(name: Str) -> Text {
  reply = log_in("fund").post("/members/{name.percent_encode()}/reset", "")
  expect reply.status() == 200
  reply.text_at("code")
}

pub fn send_reset(code: Str, password: Str, client: TestClient = anonymous()) -> Reply {
  client.post("/reset", json.object().put("code", code).put("password", password).finish())
}

// `all_or_nothing` is left out unless it's true.
pub fn auction_json(
  budget: Int,
  uncut_until: Str = "2040-01-01",
  all_or_nothing: Bool = false,
) -> Text {
  terms = json.object()
    .put("first_forest", "Baluran")
    .put("second_forest", "Ijen")
    .put("mature_age", 20)
    .put("uncut_until", uncut_until)
    .put("budget", budget)
  if all_or_nothing { terms.put("all_or_nothing", true).finish() } else { terms.finish() }
}

pub fn survey_json(
  grower: Str,
  neighbors: List<Text>,
  forests: List<Text> = [],
  tree_age: Int = 30,
) -> Text {
  json.object()
    .put("grower", grower)
    .put("tree_age", tree_age)
    .put("neighbors", neighbors)
    .put("forests", forests)
    .finish()
}

// An auction, and the member of staff who runs it.
pub data TestAuction { fund: TestClient, path: Text }

pub fn open_auction(
  budget: Int,
  uncut_until: Str = "2040-01-01",
  all_or_nothing: Bool = false,
) -> TestAuction {
  fund = log_in("fund")
  id = fund.post("/auctions", auction_json(budget, uncut_until, all_or_nothing)).text_at("id")
  TestAuction { fund, path: "/auctions/{id}" }
}

pub fn TestAuction.plot(self, plot: Str) -> Text { "{@path}/plots/{plot}" }

pub fn TestAuction.enter(
  self,
  plot: Str,
  grower: Str,
  neighbors: List<Text>,
  forests: List<Text> = [],
  tree_age: Int = 30,
) {
  expect @fund.put(@plot(plot), survey_json(grower, neighbors, forests, tree_age)).status() == 204
}

pub fn TestAuction.map(self) -> Reply { @fund.get("{@path}/plots") }

pub fn TestAuction.bid(self, grower: TestClient, plot: Str, price: Int) -> Reply {
  grower.put("{@plot(plot)}/bid", json.object().put("price", price).finish())
}

// Enters a plot that touches both forests, and has its grower bid for it.
pub fn TestAuction.add_lane(self, grower: TestClient, plot: Str, price: Int) {
  @enter(plot, grower.name, [], ["first", "second"])
  expect @bid(grower, plot, price).status() == 204
}

pub fn TestAuction.set_budget(self, budget: Int) -> Reply {
  @fund.put("{@path}/budget", json.object().put("budget", budget).finish())
}

pub fn TestAuction.close(self) -> Reply { @fund.post("{@path}/close", "") }

pub fn TestAuction.reopen(self) -> Reply { @fund.post("{@path}/reopen", "") }

// `verb` is "sign", "decline" or "lapse".
pub fn TestAuction.settle(self, client: TestClient, plot: Str, verb: Str) -> Reply {
  client.post("{@plot(plot)}/{verb}", "")
}

pub fn TestAuction.sign(self, grower: TestClient, plots: [Str]) {
  for plot in plots { expect @settle(grower, plot, "sign").status() == 204 }
}

pub fn TestAuction.decline(self, grower: TestClient, plot: Str) {
  expect @settle(grower, plot, "decline").status() == 204
}

pub fn TestAuction.corridor(self) -> Reply { @fund.get("{@path}/corridor") }

// The stage and what's committed, as in "awarded 33".
pub fn TestAuction.stage_and_total(self) -> Text {
  reply = @corridor()
  "{reply.text_at("stage")} {reply.int_at("committed")}"
}

pub fn TestAuction.is_secured(self) -> Bool { json.decode<Bool>(@corridor().json_at("secured")) }

// Each offer's plot and status, as in "a:signed b:open".
pub fn TestAuction.offers(self) -> Text {
  reply = @corridor()
  offers = List.filled_by(reply.int_at("offers.size"), at => {
    "{reply.text_at("offers.{at}.plot")}:{reply.text_at("offers.{at}.status")}"
  })

  offers.join(" ")
}

// Returns an auction that's ready to close, with a budget of 50 and a lane of just this plot.
pub fn one_plot_auction(
  grower: TestClient,
  plot: Str,
  price: Int,
  uncut_until: Str = "2040-01-01",
) -> TestAuction {
  auction = open_auction(50, uncut_until)
  auction.add_lane(grower, plot, price)
  auction
}

// Returns an auction that's ready to close, and its growers Ani and Budi. These are their prices:
//
//     first   | a 10 | b 11 | c 12 |  second     Ani
//     forest  | d 20 | e 21 | f 22 |  forest     Budi
pub fn valley(
  budget: Int,
  uncut_until: Str = "2040-01-01",
  all_or_nothing: Bool = false,
) -> (TestAuction, TestClient, TestClient) {
  auction = open_auction(budget, uncut_until, all_or_nothing)
  (ani, budi) = (sign_up("ani"), sign_up("budi"))
  auction.enter("a", "ani", ["b", "d"], ["first"])
  auction.enter("b", "ani", ["c", "e"])
  auction.enter("c", "ani", ["f"], ["second"])
  auction.enter("d", "budi", ["e"], ["first"])
  auction.enter("e", "budi", ["f"])
  auction.enter("f", "budi", [], ["second"])
  for at, plot in ["a", "b", "c"] { expect auction.bid(ani, plot, 10 + at).status() == 204 }
  for at, plot in ["d", "e", "f"] { expect auction.bid(budi, plot, 20 + at).status() == 204 }
  (auction, ani, budi)
}

// The same, when it has just closed.
pub fn closed_valley(
  budget: Int,
  uncut_until: Str = "2040-01-01",
  all_or_nothing: Bool = false,
) -> (TestAuction, TestClient, TestClient) {
  (auction, ani, budi) = valley(budget, uncut_until, all_or_nothing)
  expect auction.close().status() == 204
  (auction, ani, budi)
}

// Returns an auction that's ready to close, and Ani, who has all of its plots. A row such as
// "a:20 . b:10" has each plot's id and price, and a dot for a gap. The leftmost column touches the
// first forest, and the rightmost the second.
pub fn drawn_auction(
  rows: [Str],
  budget: Int,
  all_or_nothing: Bool = false,
) -> (TestAuction, TestClient) {
  (auction, ani) = (open_auction(budget, all_or_nothing: all_or_nothing), sign_up("ani"))
  cells = rows.map(row => row.words().map(cell => Text(cell.cut(':').0)))
  for y, row in rows {
    for x, cell in row.words().list() {
      (plot, price) = cell.cut(':')
      if plot == "." { continue }
      nearby = cells[y][..x].last_items(1) + cells[..y].last_items(1).map(above => above[x])
      var forests = List<Text>()
      if x == 0 { forests.push("first") }
      if x == cells[y].size - 1 { forests.push("second") }
      auction.enter(plot, "ani", nearby.filter(other => other != "."), forests)
      expect auction.bid(ani, plot, price?.to_int() else panic("not a price")).status() == 204
    }
  }

  (auction, ani)
}

pub fn TestAuction.width(self) -> Int { @corridor().int_at("width") }

pub fn is_refusal(reply: Reply, status: Int, reason: Str) -> Bool {
  reply.status() == status and reply.text_at("error") == reason
}
