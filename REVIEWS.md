# Reviews

## 2027-01-08, of 829e3b1

One bug was found. All of this was tried on the built server:

- About 70,000 closings, answers, budgets and reopenings on 2,300 small maps, with up to three
  auctions sharing the land. Every chain's cost, shortfall, width and total matched a separate model.
- Odd names, dates, prices, plot ids, pages and passwords, strangers, repeats, 300 races of eleven
  requests each, a client that hangs up, and `kill -9` during a closing and during a new budget.
- Ten shapes of map, each of about 2,000 plots. The slowest plan took 11 s.
- A data file cut short. After a clean stop, the server refuses to start. After a crash, the store
  takes it for a torn write, logs that, and starts with what's left.

What happens as a last day passes was only read, and not run.

Unless a case gives its own, the map is the ticket's: a 10, b 11, c 12 above d 20, e 21, f 22.

### Bug: a closing that's refused can still end the bidding for good

**Input.** The admin makes sari staff. An auction is taking bids, on a finished map. sari sends
`POST /auctions/:id/close`, and before it's answered the admin sends `DELETE /staff/sari`. For a wide
window, first start a slow plan in another auction, such as the wedge of test/largest.stet, and
dismiss her a second after she sends it. On an idle server, sending the two within a millisecond
showed it in 39 of 100 tries.

**Right answer.** Either 204 with a plan, or a refusal with the auction still `bidding`. The ticket
and rule 14 of NOTES.md say that a request that's refused changes nothing. NOTES.md excepts only 503.

**What it did.** sari got 403 `right_ended`, but the auction was left at `closing`, with no offers.
Bids and corrections to the map got 409 `closed`, and reopening got 409 `cannot_reopen`, even in an
all-or-nothing auction. Other staff can finish the closing, but growers who hadn't bid are shut out.

Two other refusals left an auction at `closing` too, each tried during the closing's own slow plan:
- 401, when the caller logs out meanwhile.
- 409 `key_reused`, when the caller meanwhile uses the closing's `Idempotency-Key` for another
  request. README.md lists as tested that a request refused for its key changes nothing.

### For the owner to decide

README.md or NOTES.md allows each of these. Each was seen, and could hurt someone.

1. **More money can narrow a corridor.** With a budget of 101, this map gets width 2, from its top
   and bottom rows. a and g sign, and staff raise the budget to 104. The new plan takes the chain
   a, b, d, f, g, withdraws e, and has width 1, though the old offers still fit. Going back to 101
   doesn't restore them. Should a plan keep the standing offers when they make a wider corridor?

       first   | a 20 | b 10 | c 20 |  second
       forest  |      | d  5 |      |  forest
               | e 21 | f 10 | g 20 |

2. **Staff can read losing prices at will.** Close at 40, set the budget to 1,000, read the corridor,
   and go back to 40. That shows the prices of d, e and f, and leaves only three withdrawn offers.
   Their grower could also sign one in between. The spec only hides prices from other growers.
3. **An ordinary auction can pay for trees that join nothing.** At 96, sign a, c, d and f, and
   decline b and e: it's `no_chain`, owes 64, and can't be reopened. A cut does it too: at 96, sign
   d and cut to 20.
4. **An all-or-nothing auction can also pay for a plot that widens nothing.** At 96, sign e, a, b
   and c, and decline d and f. e's contract for 21 stands.
5. **A whole corridor that has agreed doesn't count unless it's the cheapest chain.** At 96, sign d,
   e and f. An ordinary auction shows `secured` false. In an all-or-nothing one nothing binds, and a
   cut to 63, which would just pay for those pledges, withdraws them.
6. **Staff can cancel every pledge** of an unsecured auction, by setting its budget to 0, and can
   then reopen it, having seen the prices.
7. **A contract can't be renewed ahead of time.** While contracts run until tomorrow, an auction
   until 2040 for the same plots is `no_chain`. So the trees are unprotected between the two.
8. **Detours are "cheapest first" by their prices before any is bought.** With 15 to spare, and
   detours of 5, 10 and 12, where buying the first brings the last down to 7, it buys the 5 and the
   10. The 5 and the 7 would widen as many plots for 3 less.
9. **Names that differ only in their spaces are two accounts,** such as "a ni" with one space and
   with two. As with "anl" and "ani", staff could give a plot to the wrong one.
