import server/rules
import server/saved_state
import server/scenarios
import server/store
import ./main as server
import ./scenes { auction_json, closed_valley, log_in, sign_up, with_server }

test "only staff open an auction, and only on sound terms" with scenarios {
  with_server(() => {
    fund = log_in("fund")
    expect fund.post("/auctions", auction_json(100)).status() == 201
    expect fund.post("/auctions", auction_json(-1)).status() == 400
    expect fund.post("/auctions", auction_json(100, "2020-01-01")).status() == 400
    expect sign_up("ani").post("/auctions", auction_json(100)).status() == 403
  })
}

test "growers see each auction's terms, newest first, but not its budget" with scenarios {
  with_server(() => {
    (auction, ani, _) = closed_valley(60)
    _ = auction.fund.post("/auctions", auction_json(100, "2050-06-30"))

    first = ani.get("/auctions?limit=1")
    expect first.text_at("auctions.0.uncut_until") == "2050-06-30"
    expect first.json_at("auctions.0.takes_bids") == "true" and not first.contains("budget")
    second = ani.get("/auctions?limit=1&from={first.text_at("next")}")
    expect second.json_at("auctions.0.takes_bids") == "false"
    expect second.json_at("auctions.0") == ani.get(auction.path).body
  })
}

test "a page has 50 auctions, or as many as are asked for up to 200" with scenarios {
  with_server(() => {
    fund = log_in("fund")
    for _ in 0..51 {
      expect fund.post("/auctions", auction_json(100)).status() == 201
    }

    first = fund.get("/auctions")
    second = fund.get("/auctions?from={first.text_at("next")}")
    expect first.int_at("auctions.size") == 50
    expect second.int_at("auctions.size") == 1 and not second.contains(`"next"`)
    expect fund.get("/auctions?limit=200").int_at("auctions.size") == 51
    for limit in [0, 201] { expect fund.get("/auctions?limit={limit}").status() == 400 }
  })
}

test "all_or_nothing is true or false, false if it's left out, and shown to growers"
    with scenarios {
  with_server(() => {
    (fund, ani) = (log_in("fund"), sign_up("ani"))
    body = auction_json(100, all_or_nothing: true)
    expect fund.post("/auctions", body.replace("true", `"yes"`)).status() == 400

    (sent, shown) =
      each((body, "true"), (body.replace("true", "false"), "false"), (auction_json(100), "false"))
    id = fund.post("/auctions", sent).text_at("id")
    expect ani.get("/auctions/{id}").json_at("all_or_nothing") == shown
    expect ani.get("/auctions").json_at("auctions.0.all_or_nothing") == shown
  })
}

// An auction as it was saved before there was `all_or_nothing`.
data OlderTerms {
  first_forest: Name,
  second_forest: Name,
  mature_age: Years,
  uncut_until: time.Date,
}

data OlderAuction { terms: OlderTerms, budget: Money }
type OlderState { auctions: store.Table<Text, OlderAuction> = store.Table() }
OlderState is store.Tables

OlderState is saved_state.Stored {
  keeps_members = true
  fn rules(_before: OlderState, _after: OlderState, edit _tx: saved_state.Tx) {}
}

const older_database = saved_state.Database<OlderState>.new()

fn add_older_auction() {
  uncut_until = time.Date { year: 2040, month: 1, day: 1 }
  terms = OlderTerms { first_forest: "Baluran", second_forest: "Ijen", mature_age: 20, uncut_until }
  with saved_state.Store = older_database.open() {
    older_database.change(rules.no_caller(), (state, _) => {
      state.auctions.insert("older", OlderAuction { terms, budget: 50 })
    })
  }
}

fn serve_older_auction() -> u8 {
  add_older_auction() catch _ { return 1 }
  server.main()
}

test "an auction that was saved before all_or_nothing is ordinary" with scenarios {
  scenarios.run(serve_older_auction, settings: scenes.admin_settings, () => {
    expect sign_up("ani").get("/auctions/older").json_at("all_or_nothing") == "false"
  })
}
