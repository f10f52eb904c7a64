# Reviews

## 2027-01-08, of 829e3b1

One bug was found. All of this was tried on the built server:

- About 70,000 closings, answers, budgets and reopenings on 2,300 small maps, with up to three
  auctions sharing the land. Every chain's cost, shortfall, width and total matched a separate model.
- Odd names, dates, prices, plot ids, pages and passwords, strangers, repeats, 300 races of eleven
  requests each, a client that hangs up, and `kill -9` during a closing and during a new budget.
- Ten shapes of map, each of about 2,000 plots. The slowest plan took 11 s.
- A data file cut short. After a clean stop, the server refuses to start. After a crash, the store
  takes it for a torn write, logs that, and starts with what's left.

What happens as a last day passes was only read, and not run.

Unless a case gives its own, the map is the ticket's: a 10, b 11, c 12 above d 20, e 21, f 22.

### Bug: a closing that's refused can still end the bidding for good

**Input.** The admin makes sari staff. An auction is taking bids, on a finished map. sari sends
`POST /auctions/:id/close`, and before it's answered the admin sends `DELETE /staff/sari`. For a wide
window, first start a slow plan in another auction, such as the wedge of test/largest.stet, and
dismiss her a second after she sends it. On an idle server, sending the two within a millisecond
showed it in 39 of 100 tries.

**Right answer.** Either 204 with a plan, or a refusal with the auction still `bidding`. The ticket
and rule 14 of NOTES.md say that a request that's refused changes nothing. NOTES.md excepts only 503.

**What it did.** sari got 403 `right_ended`, but the auction was left at `closing`, with no offers.
Bids and corrections to the map got 409 `closed`, and reopening got 409 `cannot_reopen`, even in an
all-or-nothing auction. Other staff can finish the closing, but growers who hadn't bid are shut out.

Two other refusals left an auction at `closing` too, each tried during the closing's own slow plan:
- 401, when the caller logs out meanwhile.
- 409 `key_reused`, when the caller meanwhile uses the closing's `Idempotency-Key` for another
  request. README.md lists as tested that a request refused for its key changes nothing.

### For the owner to decide

README.md or NOTES.md allows each of these. Each was seen, and could hurt someone.

1. **More money can narrow a corridor.** With a budget of 101, this map gets width 2, from its top
   and bottom rows. a and g sign, and staff raise the budget to 104. The new plan takes the chain
   a, b, d, f, g, withdraws e, and has width 1, though the old offers still fit. Going back to 101
   doesn't restore them. Should a plan keep the standing offers when they make a wider corridor?

       first   | a 20 | b 10 | c 20 |  second
       forest  |      | d  5 |      |  forest
               | e 21 | f 10 | g 20 |

2. **Staff can read losing prices at will.** Close at 40, set the budget to 1,000, read the corridor,
   and go back to 40. That shows the prices of d, e and f, and leaves only three withdrawn offers.
   Their grower could also sign one in between. The spec only hides prices from other growers.
3. **An ordinary auction can pay for trees that join nothing.** At 96, sign a, c, d and f, and
   decline b and e: it's `no_chain`, owes 64, and can't be reopened. A cut does it too: at 96, sign
   d and cut to 20.
4. **An all-or-nothing auction can also pay for a plot that widens nothing.** At 96, sign e, a, b
   and c, and decline d and f. e's contract for 21 stands.
5. **A whole corridor that has agreed doesn't count unless it's the cheapest chain.** At 96, sign d,
   e and f. An ordinary auction shows `secured` false. In an all-or-nothing one nothing binds, and a
   cut to 63, which would just pay for those pledges, withdraws them.
6. **Staff can cancel every pledge** of an unsecured auction, by setting its budget to 0, and can
   then reopen it, having seen the prices.
7. **A contract can't be renewed ahead of time.** While contracts run until tomorrow, an auction
   until 2040 for the same plots is `no_chain`. So the trees are unprotected between the two.
8. **Detours are "cheapest first" by their prices before any is bought.** With 15 to spare, and
   detours of 5, 10 and 12, where buying the first brings the last down to 7, it buys the 5 and the
   10. The 5 and the 7 would widen as many plots for 3 less.
9. **Names that differ only in their spaces are two accounts,** such as "a ni" with one space and
   with two. As with "anl" and "ani", staff could give a plot to the wrong one.

## 2027-01-08, a second review, of 0a0b05d

One more bug was found. The code hasn't changed since the review above, so its bug is still open.
This review looked where that one didn't, all on the built server:

- Last days, by shifting the clock that the server sees. About 195,000 steps on 2,800 small maps,
  each shared by four auctions that end on different days, with 600 `kill -9`s, and in half the runs
  a clock that also goes back. Every status code, stage, chain's cost, shortfall and total, and
  every expiry, renewal and binding of pledges, matched a separate model.
- Midnight during a slow plan, as its own auction's last day and as a rival's, and while the last
  signature of a chain waits for its turn.
- Data saved by 8799ac7 and by e5252d2, after a clean stop and after a crash. It all carried over.
  Going back to either release is refused, and loses nothing.
- Writes that the disk refuses, the data folder replaced while in use, a second server on a link to
  that folder, and SIGTERM during a plan. Nothing was lost or half saved.
- Reset codes with odd names, odd passwords and repeats, and paging while plots are removed.
- Widening past the narrowest part, on maps drawn by hand, which found the bug.
- Fifteen maps of about 2,000 plots that fan out into a long band. The slowest plan took 14 s.

### Bug: beside a strip that's one plot wide, the next narrowest parts aren't widened

In these maps all plots are mature, each is a neighbor of those beside, above or below it, and the
numbers are the bids. The leftmost column touches the first forest, and the rightmost the second.

**Input 1: money is left unspent.** Close this with a budget of 1,000.

    a 1 | b 1 | c 1
        |     |
        | d 2 | e 2
    f 1 | g 1 | h 1
        | i 3 | j 3

**Right answer.** All ten plots are offered, for 16. The narrowest part, at a and f, is 2 plots wide
and can't be widened. The next narrowest, at c, e and h, is 3 wide, and i and j would make it 4.
SPEC.md spends "any remaining money widening its narrowest parts". NOTES.md says that a plan "then
moves on to the next narrowest parts", and README.md that what's left can't widen "any narrowest
part, or the next".

**What it did.** `committed` is 10, and i and j get no offer, with 990 left. Take a, b and c off the
map, and it does buy i and j. The loss grows with the map: of a block of 7 by 7 plots that's entered
through one more, it buys all 50 when that's the whole map, and 15 when a strip runs beside it.

**Input 2: money goes to a wider part.** Each `#` or letter is a plot that's bid at 1, and each dot
is a gap. Close this with a budget of 27.

    # # # # # # #
    . . . # # # #
    . # # # # # #
    # # # # # # #
    . p q r x y z

**Right answer.** The top four rows cost 24, and the last 3 go on p, q and r. They widen the third
column from 3 plots to 4, and no narrower part can be widened.

**What it did.** It bought the top four rows, and x, y and z. That takes the last columns from 4
plots to 5, and leaves the third at 3. Counting the ways to break the corridor by felling three
plots, there are 26 with or without x, y and z, and 14 with p, q and r.

Neither case changes `width`, so staff see no sign of it.

### For the owner to decide

Each was seen, and could hurt someone. The numbers go on from the list above.

10. **A plot id that's used again for other land can show a corridor as secured when nothing
    protects it.** ani signs a, b and c until 2040. Staff then open an all-or-nothing auction until
    2039, between two other forests, and also call cici's two plots a and b. It closes as `awarded`
    and `secured`, with `committed` 0, and cici gets no offer. NOTES.md says that an id means the
    same land everywhere, but README.md doesn't, and its examples use single letters. Should
    entering a plot be refused, or flagged, when a running contract for that id is another grower's?
11. **An admin's password can never be changed, nor an admin dismissed.** Restarting with a new
    `ADMIN_PASSWORD` is ignored without a word, and the old one still works. A new `ADMIN_NAME` adds
    a second admin, who gets 409 `admin` for dismissing or resetting the first. So someone who has
    left, or has learned that password, can go on making a reset code for any grower, and with it
    read their prices and sign for them.
12. **A reset that wasn't done can get 409 `already_done`.** ani and then budi use their own codes
    from one address, as at the fund's office, with the same `Idempotency-Key`. budi gets 409
    `already_done`, though his reset isn't carried out. That's how the server library treats the
    keys of callers who aren't signed in, so a client has to make each key at random.
