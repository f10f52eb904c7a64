# Notes

## Rules that must always hold
1. Offers are only open or pledged while they and the signed contracts form an unbroken corridor of
   mature plots between the two forests, which lasts until the auction's `uncut_until`.
2. An auction's open offers, pledges and signed contracts never cost more than its budget.
3. A plan is built on the cheapest chain there is, unless it would then be narrower than the offers,
   pledges and contracts that still stand, and the budget covers them all, even one that a decline
   has left of no use. Then it's built on their lanes, and its chain is the cheapest through the
   plots that it uses. Any offer outside those lanes may still be withdrawn.
4. No grower is offered less than they asked.
5. No plot is paid for twice for the same time: at any moment it has at most one running contract,
   offer or pledge, over all auctions. An offer or pledge is only made, and only keeps its plot from
   other auctions, while it can become a contract.
6. No contract is made without its own grower's signature on that offer, at that amount, given since
   the offer was last made. Once made, it's never changed or taken back.
7. Only an open offer can be signed or lapsed, only an open or pledged one declined, and within a
   round only a withdrawn one can be made again.
8. An all-or-nothing auction has no signed contract unless contracts that last long enough form an
   unbroken corridor between its forests, even after a crash or requests that race.
9. No plot is entered under an id that another auction, before its last day, has for another grower.
10. No grower is ever shown another grower's price, in any round.
11. A request that's refused changes nothing. A new budget and its plan are saved together or not at
    all, even after a crash or requests that race.
12. A password is only replaced with that member's own valid code, or an admin's by starting the
    service with a different `ADMIN_PASSWORD`.
13. No reset code can be read from the log or the saved data.

## Other rules

### The map and the bids
- Closing is refused while a listed neighbor hasn't been entered, or no plot touches a forest.
- A bid is dropped if staff remove its plot or give it to another grower.
- A plot with a running contract in another auction is used for free if that lasts at least as long,
  even if it was declined or lapsed here. Otherwise it can't be used.

### Plans
- Each new plan starts afresh from the signed contracts, within rule 3, and counts a pledge at its
  full price. So it may withdraw an unsigned offer, and a later plan may make it again.
- Widening is offered at closing, and doesn't wait for the chain to be signed. So in an ordinary
  auction, its contracts can use up the money that a reroute needs.
- Spare money first buys whole lanes, and then detours around the narrowest parts, cheapest first. A
  *part* is a set of plots whose loss would break the corridor, with none to spare. A strip that's
  one plot wide counts toward each part that's beside it.
- It then does the same for the next narrowest parts, whatever runs beside them. There, of two
  detours that cost the same, it takes the one that gets around more plots. That's greedy, so some
  other choice may be wider.
- A detour has to take some plot out of all its narrowest parts, so a plot that only links two lanes
  isn't bought. Money that can buy no lane or detour isn't spent.
- Widening doesn't try every part, since there are exponentially many. Where neighbors cross each
  other, as on a map that counts plots which meet at a corner, it can miss a part that zigzags
  between lanes.

### Dates
- A contract that has ended stays `signed`, with its amount, and still counts in its own auction's
  `committed` and against a cut in its budget.
- The date alone plans nothing. From an auction's last day, its offers can't be signed, but are
  shown as open until it's `expired`. That withdraws them, and drops its chain and width. A plan for
  another auction that has the plot of one of those offers also makes it `expired`.
- Dates go by the machine's clock. If that's set back into a contract that had ended, signing the
  plot's next offer gets 409 until it has ended again. So does a signature that would bind a pledge
  for that plot.

### Requests that wait
- A signature counts from when it gets its turn, and not from when it was sent. So does a new
  budget: if the auction has been reopened by then, it's set as during bidding, and plans nothing.
- A closing counts from when it stops the bidding. Its plan is made even if its sender is then
  dismissed or logs out, and its `Idempotency-Key` is used up from then. A new budget waits for it.
- A closing that gets 503 isn't refused but cut short. It may have stopped the bidding, and can be
  sent again with the same key or another.

### Members
- Staff see a price only while it's offered, pledged or signed. Growers see neither the budget nor
  anyone else's plots or offers.
- What a grower can infer from their own offers is allowed, though someone with many plots can
  decline them in order of price, and so place a rival's between two of their own.
- Staff can't be given a plot, and someone who has plots can't be made staff. An older account with
  an @ in its name can't be given a plot or made staff.
- Making a reset code changes no password or token, and a password that's refused leaves it usable.
- `ADMIN_PASSWORD` is refused if it's blank or has a control character, such as a line break. An
  empty one counts as none. Adding an admin ends no reset code.
- Accounts and auctions are never deleted.
