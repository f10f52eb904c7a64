# Notes

## Open questions
- **What is a corridor's width?** Plots have neighbors but no shapes, so it's taken to be the number
  of lanes: chains from forest to forest that share no plot. A dead end widens nothing.
- **What if a decline leaves no corridor within the budget?** Signed contracts stand, and every
  unsigned offer is withdrawn. So the fund can be left paying for part of a corridor. Widening makes
  that likelier, as its contracts can use up the money that a reroute needs. The alternative is to
  offer the widening plots only once the chain is signed.
- **May a plot be paid for again once its contract has run out?** For now it never is, so no later
  corridor can use it. The alternative is to pay once for each period.
- **Does bidding close at a set time?** For now it closes when staff say so.
- **May a grower learn anything of others' prices from their own offers?** Getting an offer, or
  losing one, shows roughly how their price compares. That's taken to be allowed. Someone with many
  plots can decline them in order of price, and so place a rival's between two of their own.
- **May staff learn a losing price?** They see it while it's under offer, and a shortfall gives the
  cheapest chain's total, which may be one plot's price. Staff who are dismissed may then have plots.
- **Who vouches for a grower's account?** Anyone can join under any free name, even one that looks
  like another's, and staff give out plots by name. A forgotten password can't be reset.

## Rules that must always hold
1. Offers are only open while they and the signed contracts form an unbroken corridor of mature
   plots between the two forests, which lasts until the auction's `uncut_until`.
2. An auction's open offers and signed contracts never cost more than its budget.
3. The corridor is built on the cheapest chain there is.
4. No grower is offered less than they asked.
5. No plot is paid for twice.
6. A signed contract is never changed or taken back. Only an open offer can be signed, declined or
   lapsed, and only a withdrawn one can be made again.
7. No grower is ever shown another grower's price.
8. An offer is only made, and only keeps its plot from other auctions, while it can be signed.

## Other rules
- A plot is mature if its `tree_age` is at least the auction's `mature_age`.
- Two plots are neighbors if either lists the other.
- Closing is refused while a listed neighbor hasn't been entered, or no plot touches a forest.
- A bid is dropped if staff remove its plot or give it to another grower.
- Spare money first buys whole lanes, and then detours around the narrowest parts, cheapest first.
  It then moves on to the next narrowest parts. That's greedy, so some other choice may be wider.
  Money that can widen none of them isn't spent.
- Each new plan starts afresh from the signed contracts, so it may withdraw an unsigned offer, and
  a later plan may make it again. A plot that was declined or lapsed gets no more offers in that
  auction, though the auction may still use it for free if it's later signed in another.
- After closing, a budget can't be cut, and can only be set while there's no corridor.
- A plot's id means the same land in every auction. An auction can't use a plot that's under offer
  in another. One that's signed in another is used for free if that contract lasts at least as
  long, and otherwise can't be used.
- An offer can't be made or signed from the start of its `uncut_until` day, in UTC. From then, a
  closing, decline, lapse or new budget makes the auction `expired`, which withdraws its open offers
  and drops its chain and width. So does a plan for another auction that has the plot of one of
  those offers. Until then they're still shown as open.
- A signature counts from when it gets its turn, and not from when it was sent.
- Staff see a price only while it's offered or signed, and a shortfall if there's no corridor.
  Growers see neither the budget nor anyone else's plots or offers.
- Staff can't have plots, and someone who has plots can't be made staff.
- Accounts and auctions are never deleted. Paying growers happens outside the service.
