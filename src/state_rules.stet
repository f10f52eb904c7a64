// The rules that every change has to pass, in groups by subject. Those about offers, pledges and
// contracts are in state_offer_rules.stet.
//
// Each rule is checked on every change. One that uses `keeps_rule` is also proved of every route,
// by the `proved require` that follows it. One that uses `guard_rule` has no such proof. Most of
// those depend on a sum, a whole corridor or what earlier changes saved, while a proof starts from
// any rows at all.
//
// `tx.skips_proof` marks a change that's left out of the proofs, though it's still checked. No
// route sets it, but the tests that break a rule on purpose do. `keeps_rule` allows for it, and any
// other `proved require` has to test it.
part of state

pub State is saved_state.Stored {
  keeps_members = true

  // This runs after every change, whichever route made it. If a rule is broken, nothing is saved.
  fn rules(before: State, after: State, edit tx: Tx) {
    // A new table won't compile until it's listed here.
    State { auctions: _, plots: _, bids: _, offers: _, reset_codes: _, admin_passwords: _ } = after

    auction_rules(before, after, edit tx)
    plot_and_bid_rules(before, after, edit tx)
    member_rules(before, after, edit tx)
    offer_rules(before, after, edit tx)

    changed = changed_auctions(before, after)
    pledge_and_contract_rules(before, after, changed, edit tx)
    corridor_rules(after, changed, edit tx)

    // This function needs a `proved require` of its own, to pass its groups' on to each route.
    if not tx.skips_proof {
      proved require binds_only_whole_chains(before, after)
    }
  }
}

fn auction_rules(before: State, after: State, edit tx: Tx) {
  terms_stand = after.auctions.all_changes(before.auctions, (_, earlier, later) => {
    earlier is none or earlier?.terms == later?.terms
  })

  kept_terms_stand = tx.keeps_rule("an auction's terms never change", terms_stand)
  proved require kept_terms_stand

  closed_first = after.auctions.all_changes(before.auctions, (id, _, later) => {
    not before.is_bidding(id) or later?.stage is some(:bidding | :closing)
  })

  tx.guard_rule("only closing ends the bidding", closed_first)

  rightly_reopened = after.auctions.all_changes(before.auctions, (id, earlier, _) => {
    earlier is none
      or before.is_bidding(id)
      or not after.is_bidding(id)
      or (tx.role >= staff_role and earlier is some(was) and was.can_reopen(tx.now))
  })

  kept_rightly_reopened = tx.keeps_rule(
    "only staff reopen an auction, and only an all-or-nothing one with no corridor",
    rightly_reopened,
  )
  proved require kept_rightly_reopened

  budget_stands = after.auctions.all_changes(before.auctions, (id, earlier, later) => {
    earlier is none
      or before.is_bidding(id)
      or earlier?.budget == later?.budget
      or tx.role >= staff_role
  })

  kept_budget_stands = tx.keeps_rule("after closing, only staff change a budget", budget_stands)
  proved require kept_budget_stands
}

fn plot_and_bid_rules(before: State, after: State, edit tx: Tx) {
  own_bids = after.bids.all_new_values(before.bids, bid => bid, bid => bid.owner == tx.user_id)
  kept_own_bids = tx.keeps_rule("nobody names a price for someone else", own_bids)
  proved require kept_own_bids

  bids_fit = after.bids.all_changes(before.bids, (key, _, _) => after.bid_fits_plot(key))
    and after.plots.all_changes(before.plots, (key, _, _) => after.bid_fits_plot(key))
  tx.guard_rule("a bid is from its plot's grower", bids_fit)

  ids_agree = after.plots.all_changes(before.plots, (key, _, later) => {
    if later is some(plot) { not after.is_id_in_use(key, plot.grower, tx.now) } else { true }
  })

  kept_ids_agree = tx.keeps_rule("a plot's id has one grower in all running auctions", ids_agree)
  proved require kept_ids_agree

  closing_is_final = after.plots.all_changes(before.plots, ((id, _), _, _) => before.is_bidding(id))
    and after.bids.all_changes(before.bids, (key, _, later) => {
      was_refused = before.offers.get(key)?.status is some(:declined | :lapsed)
      before.is_bidding(key.0) or (after.is_bidding(key.0) and was_refused and later is none)
    })

  kept_closing_is_final =
    tx.keeps_rule("plots and bids never change while bidding is closed", closing_is_final)
  proved require kept_closing_is_final
}

fn State.bid_fits_plot(self, key: PlotKey) -> Bool {
  bid = @bids.get(key) else return true
  @plots.get(key)?.grower == bid.owner
}

fn member_rules(before: State, after: State, edit tx: Tx) {
  growers_arent_staff = after.plots.all_new_values(
    before.plots,
    plot => plot.grower,
    grower => not is_staff(tx, grower),
  )
  staff_arent_growers = tx.members.new_roles().all(given => {
    given.role < staff_role or after.plots.count_by(it => it.grower, given.id) == 0
  })

  tx.guard_rule("staff have no plots", growers_arent_staff and staff_arent_growers)

  made_by_admin = after.reset_codes.all_changes(before.reset_codes, (id, _, later) => {
    later is none
      or (tx.role >= admin_role and tx.members.get(id) is some(member) and member.role < admin_role)
  })

  tx.guard_rule("only an admin makes a reset code, and not for an admin", made_by_admin)
}

fn is_staff(tx: Tx, id: Str) -> Bool {
  tx.members.get(id) is some(member) and member.role >= staff_role
}
