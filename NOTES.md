# Notes

## Open questions
- **May the first start after this upgrade sign the admin out?** The same `ADMIN_PASSWORD` should
  change nothing, but the account library can't compare a password outside a request, and older
  releases kept no hash of their own. So for an admin whom one of them added, the first password
  that's given counts as new, even if it's the same. Ignoring one that is new would be worse.
- **How should land that changes hands be offered for again?** A closed auction's map can't be
  corrected, so it keeps each id for its old grower until its last day, even if that plot lost. A
  new id gets around that, but the service then can't tell if the land is paid for twice.

## Decisions
- **Widening is offered at closing,** and doesn't wait for the chain to be signed. *Known limit* of
  an ordinary auction: if a decline leaves no corridor within the budget, signed contracts stand and
  every unsigned offer is withdrawn, so the fund can be left paying for part of a corridor. Widening
  makes that likelier, as its contracts can use up the money that a reroute needs. In 286 trial
  auctions, waiting would only have cut those left with part of a corridor from 117 to 95. An
  all-or-nothing auction doesn't have this limit.
- **A corridor's width** is its number of lanes: chains from forest to forest that share no plot.
- **Bidding closes when staff say so.**
- **What a grower can infer from their own offers is allowed,** though someone with many plots can
  decline them in order of price, and so place a rival's between two of their own.
- **What staff can infer from offers and shortfalls is allowed,** though it may be a losing price.
- **A declined plot that's later signed in another auction may be used for free.** So may a lapsed
  one.

## Rules that must always hold
1. Offers are only open or pledged while they and the signed contracts form an unbroken corridor of
   mature plots between the two forests, which lasts until the auction's `uncut_until`.
2. An auction's open offers, pledges and signed contracts never cost more than its budget.
3. The corridor is built on the cheapest chain there is, unless that plan would break rule 16. Its
   chain is then the cheapest through the plots that it uses.
4. No grower is offered less than they asked.
5. No plot is paid for twice for the same time: at any moment it has at most one running contract,
   or offer or pledge that can become one, over all auctions.
6. A signed contract is never changed or taken back. Only an open offer can be signed or lapsed,
   only an open or pledged one declined, and within a round only a withdrawn one can be made again.
7. No grower is ever shown another grower's price, in any round.
8. An offer or pledge is only made, and only keeps its plot from other auctions, while it can become
   a contract.
9. A password is only replaced with that member's own valid code, or an admin's by starting the
   service with a different `ADMIN_PASSWORD`.
10. No reset code can be read from the log or the saved data.
11. An all-or-nothing auction has no signed contract unless contracts that last long enough form an
    unbroken corridor between its forests, even after a crash or requests that race.
12. No contract is made without its own grower's signature on that offer, at that amount, given
    since the offer was last made.
13. A new budget and the plan that's made with it are saved together or not at all, even after a
    crash or requests that race.
14. A request that's refused changes nothing.
15. No plot is entered under an id that another auction, before its last day, has for another
    grower.
16. A new plan is never narrower than the offers, pledges and contracts that still stand, if the
    budget covers them.

## Other rules
- A plot is mature if its `tree_age` is at least the auction's `mature_age`.
- Two plots are neighbors if either lists the other.
- Closing is refused while a listed neighbor hasn't been entered, or no plot touches a forest.
- Plots that were saved before rule 15 stay, even if their ids clash. Such a plot can be removed or
  given to the other auction's grower, but any other correction gets 409 `id_in_use`.
- A bid is dropped if staff remove its plot or give it to another grower.
- A *part* of a corridor is a set of plots whose loss would break it, with none to spare. A strip
  counts toward each part that's beside it.
- Spare money first buys whole lanes, and then detours around the narrowest parts, cheapest first.
  It then does the same for the next narrowest parts, whatever runs beside them. There, of two
  detours that cost the same, it takes the one that gets around more plots. That's greedy, so some
  other choice may be wider.
- A detour has to take some plot out of all its narrowest parts, so a plot that only links two
  lanes isn't bought. Money that can buy no lane or detour isn't spent. *Known limit:* it doesn't
  try every part, since there are exponentially many. Where neighbors cross each other, as on a map
  that counts plots which meet at a corner, it can miss a part that zigzags between lanes.
- Each new plan starts afresh from the signed contracts, so it may withdraw an unsigned offer, and
  a later plan may make it again. A plot that was declined or lapsed gets no more offers in that
  round.
- Where that plan would break rule 16, it starts instead from the lanes that the standing offers,
  pledges and contracts make, and spends the rest as usual. So it may still withdraw an offer that
  isn't part of those lanes. The budget has to cover every standing offer for this, even one that a
  decline has left of no use.
- After closing, staff may raise or lower the budget at any stage, and the auction plans again as it
  does after a decline, even if the amount is the same.
- A budget below the auction's own signed contracts gets 409 `below_contracts`, even from its
  `uncut_until` day. Open offers and pledges don't count toward that, since a plan can withdraw
  them.
- An auction is secured when every plot of its chain is under a contract that lasts long enough,
  there or in another auction.
- In an all-or-nothing auction, a signature makes a pledge. As soon as a signature or a new plan
  leaves every plot of the chain pledged or under such a contract, all the pledges become contracts
  together. Once it's secured, a signature makes a contract at once.
- A pledge can be declined, but not signed again or lapsed. Otherwise it's treated as an open offer,
  here and below. Plans count it at its full price. One that still uses the plot leaves it pledged,
  and any other withdraws it, so that it needs a new signature if it's offered again.
- Staff may reopen an all-or-nothing auction that's `over_budget` or `no_chain`, before its
  `uncut_until` day, any number of times. That clears its offers, and drops the bids for plots that
  were declined or lapsed. All else stays, and can be changed as before the first closing.
- A plot's id means the same land in every auction. An auction can't use a plot that's under offer
  in another. One with a running contract in another is used for free if that lasts at least as
  long, and otherwise can't be used.
- A contract runs until the start of its `uncut_until` day, in UTC. From then it ties up nothing, so
  another auction may offer for the plot, at the price bid there. It stays `signed`, with its
  amount, and still counts in its own auction's `committed`.
- Dates go by the machine's clock. If that's set back into a contract that had ended, signing the
  plot's next offer gets 409 until it has ended again. So does a signature that would bind a pledge
  for that plot.
- The date alone plans nothing again.
- An offer can't be made or signed from the start of its `uncut_until` day, in UTC. From then, a
  closing, decline, lapse or new budget makes the auction `expired`, which withdraws its open offers
  and drops its chain and width. So does a plan for another auction that has the plot of one of
  those offers. Until then they're still shown as open.
- A signature counts from when it gets its turn, and not from when it was sent. So does a new
  budget: if the auction has been reopened by then, it's set as during bidding, and plans nothing.
- A closing counts from when it stops the bidding. Its plan is made even if its sender is then
  dismissed or logs out, and its `Idempotency-Key` is used up from then.
- A new budget waits for a closing of its auction that's under way. A closing that gets 503, for
  want of time or because its plan can't be saved, isn't refused but cut short: it may have stopped
  the bidding, and has to be sent again, with the same key or another.
- Staff see a price only while it's offered, pledged or signed, and a shortfall if there's no
  corridor. Growers see neither the budget nor anyone else's plots or offers.
- Staff can't have plots, and someone who has plots can't be made staff.
- Nobody can join under a name with an @ or a character outside ASCII. Older accounts that have one
  stay as they are: one with an @ can log in, but can't be given a plot or made staff.
- Only the admin makes a reset code, and not for an admin. Making one changes no password or token.
  It works once, for less than 24 hours, and only while it's that member's newest.
- Using a code sets the member's password and ends all their tokens. A password that joining would
  refuse, such as the member's own name, is refused and leaves the code usable.
- A new `ADMIN_PASSWORD` ends every unused reset code, whichever admin made it. Adding an admin ends
  none. As for a first admin, it's also refused if it's blank or has a control character, such as a
  line break. An empty one counts as none.
- Accounts and auctions are never deleted. Paying growers happens outside the service.
