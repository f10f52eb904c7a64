// What the scripts share, to start the built server and call it.
import exec
import json { Json }
import settings
import web

pub const plot_count = 2_000
pub const top_price = 4_000_000_000
const password = "a long password"

pub data Survey is Json { grower: Text, tree_age: Int, neighbors: List<Text>, forests: List<Text> }
pub data Offer is Json { plot: Text, status: Text }
pub data Corridor is Json { budget: Int, committed: Int, chain: List<Text>, offers: List<Offer> }

// Starts the server, and waits until it says that it's ready.
pub fn start() -> exec.Child {
  program = settings.program("PROGRAM") else panic("PROGRAM isn't set")
  options = exec.Start {
    output: :pipe,
    settings: [
      exec.EnvVar { name: "ADMIN_NAME", value: "fund" },
      exec.EnvVar { name: "ADMIN_PASSWORD", value: password },
    ],
    overrides: exec.any_environment(),
  }

  :started(server) = exec.start(program, options) else panic("the server didn't start")
  if Exec.stream(server, :output)?.next() is none { panic("the server didn't start") }
  server
}

pub fn signed_in(route: Url, name: Str) -> web.Client {
  url = settings.url("URL") else panic("URL isn't set")
  var client = web.Client { site: web.site(url), timeout: 120s }
  login = json.object().put("name", name).put("password", password).finish()
  token = client.post(route, :json(login)).json().at("token").text()
  client.auth = web.bearer_from_secret(token, url)
  client
}

pub fn put(client: web.Client, path: Url, body: json.Whole) {
  _ = client.request(path, web.Request { method: "PUT", body: :json(body) })
}

pub fn open_auction(fund: web.Client, budget: Int, all_or_nothing: Bool) -> Text {
  terms = json.object()
    .put("first_forest", "Baluran")
    .put("second_forest", "Ijen")
    .put("mature_age", 20)
    .put("uncut_until", "2999-01-01")
    .put("all_or_nothing", all_or_nothing)
    .put("budget", budget)
    .finish()
  fund.post("/auctions", :json(terms)).json().at("id").text()
}

pub fn set_budget(fund: web.Client, id: Str, budget: Int) {
  put(fund, "/auctions/{id}/budget", json.object().put("budget", budget).finish())
}

// A plot's id, at the greatest length.
pub fn code(cell: (Int, Int)) -> Text { "{cell.0}.{cell.1}".pad_start(64, 'p') }
