// A sealed-bid auction that buys a corridor of standing teak between two forests.

import cores
import settings
import system
import server/auth
import server/config
import server/http
import server/members
import server/private_rows
import server/saved_state
import server/store
import ./access
import ./accounts
import ./admins
import ./auctions
import ./closing
import ./growers
import ./market
import ./offers
import ./plots
import ./privacy
import ./resets
import ./rounds
import ./state { database, Offer, OfferIndexes, PlotKey, staff_role }
import ./turns

// These are the only functions that can open a sealed price.
claim never uses private_rows.read_as except [
  access.own_price,
  access.winning_price,
  market.decide,
  market.carry_out,
  state.State.rules,
]

// Nor can an index have one, since any code could search that.
claim never uses private_rows.Private.read_for_index

type Offers = store.Table<PlotKey, Offer, store.InMemory, OfferIndexes>

// Nothing changes an offer while a plan is being made. A rehearsal is always rolled back.
claim before market.decide inside turns.take_turn { true }
claim before Offers.put inside turns.take_turn { true }
claim before Offers.update inside turns.take_turn, turns.rehearse { true }
claim before Offers.remove inside turns.take_turn, turns.rehearse { true }

// A reset code is the only way to replace a password, apart from an admin's at startup.
claim never uses members.set_password except [resets.replace_password, admins.replace_password]
claim never uses members.new_password

fn add_routes(edit router: http.Router<Text>) {
  claim never uses members.set_password except [resets.replace_password]

  accounts.add_routes(edit router)
  auctions.add_routes(edit router)
  closing.add_routes(edit router)
  growers.add_routes(edit router)
  offers.add_routes(edit router)
  plots.add_routes(edit router)
  resets.add_routes(edit router)
  rounds.add_routes(edit router)
  router.health("/healthz", () => true)
}

fn sign_in(request: http.SignInRequest) -> auth.SignIn<Text> {
  members.identify_caller(request, database.members())
}

pub fn main() {
  system.private_file_modes()  // so that this machine's other users can't read what it saves
  host = settings.host("HOST") else "127.0.0.1"
  port = settings.port("PORT") else 8080

  http_config = http.Config { max_body: 65_536, staff_role, logged_params: ["id", "plot"] }

  // Check the settings first, since opening the data may upgrade it, and that can't be undone.
  http_config.validate(host)
  with saved_state.Store = database.open() {
    admins.set_up()
    cores.each(config.core_count(port), _ => {
      http.serve(
        host,
        port,
        http_config,
        sign_in,
        http.coded_errors,
        add_routes,
        store: database.upkeep(),
      )
    })
  }
}
