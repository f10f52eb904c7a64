// The routes by which staff enter an auction's map.
import error
import json { Json }
import server/http { Request, Response, Staff }
import server/verbs { Verbs }
import ./accounts
import ./state { database, Forest, Forests, max_plots, Neighbors, Plot, PlotId, staff_role, Years }

pub fn add_routes(edit router: http.Router<Text>) {
  router.read("GET /auctions/:id/plots", list)
  router.write("PUT /auctions/:id/plots/:plot", enter)
  router.write("DELETE /auctions/:id/plots/:plot", remove)
}

// `grower` is the name of their account.
data Survey is Json { grower: Text, tree_age: Years, neighbors: Neighbors, forests: Forests = [] }

fn enter(staff: Staff<Text>, request: Request, id: Str, plot: PlotId, survey: Survey) -> Response {
  database.write(request, staff, (state, tx) => {
    state.check_bidding(id)
    is_new = not state.plots.has((id, plot))
    if is_new and state.plots.count_under(id) >= max_plots {
      fail error.conflict("the auction has too many plots", code: "too_many_plots")
    }

    grower = tx.members.by_name(survey.grower)
      else fail error.bad_request("no grower has that name", code: "unknown_grower")
    error.check(grower.role < staff_role, "staff can't be growers", code: "grower_is_staff")

    Survey { tree_age, neighbors, forests, .. } = survey
    error.check(not neighbors.has(plot), "a plot can't be its own neighbor")

    // If this is other land, a contract for that plot would be taken to protect it.
    if state.is_id_in_use((id, plot), grower.id, tx.now) {
      fail error.conflict("another auction has that id for another grower", code: "id_in_use")
    }

    // A new grower mustn't be held to the last one's price.
    if state.plots.get((id, plot))?.grower != grower.id { state.bids.remove((id, plot)) }
    state.plots.put((id, plot), Plot { grower: grower.id, tree_age, neighbors, forests })
    http.empty(204)
  })
}

fn remove(staff: Staff<Text>, request: Request, id: Str, plot: PlotId) -> Response {
  database.write(request, staff, (state, _) => {
    state.check_bidding(id)
    if not state.plots.has((id, plot)) { fail error.not_found() }
    state.bids.remove((id, plot))
    state.plots.remove((id, plot))
    http.empty(204)
  })
}

data PlotView is Json {
  plot: Text,
  grower: Text,
  tree_age: Int,
  is_mature: Bool,
  neighbors: List<PlotId>,
  unknown_neighbors: List<PlotId>,
  forests: List<Forest>,
  has_bid: Bool,
}

data MapView is Json { plots: List<PlotView> }

fn list(_: Staff<Text>, id: Str) -> MapView {
  // The members are read second, so that they include every grower in the state.
  (state, members) = (database.state(), database.members())
  terms = state.auction(id).terms
  plots = state.plots.all().under(id).to_list().map((((_, plot), row)) => PlotView {
    plot,
    grower: accounts.name_of(members, row.grower),
    tree_age: row.tree_age,
    is_mature: row.is_mature(terms),
    neighbors: row.neighbors,
    unknown_neighbors: state.unknown_neighbors(id, row),
    forests: row.forests,
    has_bid: state.bids.has((id, plot)),
  })

  MapView { plots }
}
