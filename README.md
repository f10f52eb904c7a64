# Standing Teak Corridor Bids

This HTTP service helps a conservation fund pay smallholders to leave their teak uncut, so that
wildlife can cross between two forests. It takes the growers' sealed prices, and buys the cheapest
unbroken corridor of trees. Paying the growers happens outside the service.

## How an auction works

1. Staff open an auction, with a budget and the day until which the trees have to stay uncut. That
   `uncut_until` day is called its last day below, and counts from its start, in UTC.
2. They enter the plots. A plot is mature if its `tree_age` is at least the auction's `mature_age`,
   and two plots are neighbors if either lists the other.
3. Each grower names a price for each of their plots, which no other grower sees.
4. Staff close the bidding, and the service makes a plan. It finds the cheapest **chain** of mature
   neighbors from one forest to the other, and spends what's left on widening the narrowest parts.
   It offers each of those growers what they asked, or offers nothing if no chain fits the budget.
5. Each grower signs or declines, and staff can let an unanswered offer lapse. After a decline or a
   lapse, the service plans again, and keeps the contracts that are signed.

A corridor's **width** is the most **lanes** that it has room for, where lanes are chains that share
no plot. So if its `width` is 2, animals can still cross when any one plot is felled.

## Running an auction

Build the service, which takes a few minutes, and start it with a first admin:

    stet build
    ADMIN_NAME=fund ADMIN_PASSWORD='a long password' tmp/main

It listens on `HOST` and `PORT` (127.0.0.1:8080), and keeps its data in the folder `DATA` (data/).
Leave it running, and paste this into a second terminal. It needs bash, and curl 7.82 or later. The
admin acts as staff, and a grower named ani has both of the plots.

```sh
api=127.0.0.1:8080
field() { sed "s/.*\"$1\":\"\([^\"]*\)\".*/\1/"; }
send() { curl -s -H "Authorization: Bearer $1" -X "$2" "$api$3" ${4:+--json "$4"} | grep .; }

fund=$(curl -s $api/login --json '{"name":"fund","password":"a long password"}' | field token)
ani=$(curl -s $api/join --json '{"name":"ani","password":"another password"}' | field token)

id=$(send $fund POST /auctions '{"first_forest":"Baluran","second_forest":"Ijen",
  "mature_age":20,"uncut_until":"2040-01-01","budget":50000000}' | field id)
plots=/auctions/$id/plots
send $fund PUT $plots/a '{"grower":"ani","tree_age":25,"neighbors":["b"],"forests":["first"]}'
send $fund PUT $plots/b '{"grower":"ani","tree_age":31,"neighbors":[],"forests":["second"]}'
send $ani PUT $plots/a/bid '{"price":12000000}'
send $ani PUT $plots/b/bid '{"price":15000000}'

send $fund POST /auctions/$id/close
send $ani POST $plots/a/sign
send $fund GET /auctions/$id/corridor
```

Only the last request prints a reply, which is wrapped here:

```json
{"stage":"awarded","budget":50000000,"committed":27000000,"chain":["a","b"],"width":1,
 "secured":false,"offers":[{"plot":"a","grower":"ani","status":"signed","amount":12000000},
 {"plot":"b","grower":"ani","status":"open","amount":15000000}]}
```

Money is in whole rupiah, and `committed` is the total of the contracts and of the offers that may
still become contracts. This corridor isn't `secured` yet, because ani hasn't signed for b. It will
be once every plot of its chain is under a contract that lasts long enough, in this auction or
another.

An auction's `stage` is `bidding`, then `closing`, and then one of these:

| Stage | What it means |
|-|-|
| `awarded` | The offers and contracts form a corridor. |
| `over_budget` | The cheapest chain costs `shortfall` more than the contracts leave of the budget. |
| `no_chain` | The plots that the auction can use form no chain. |
| `expired` | A request would have planned it, but its last day had come. |

If a crash or a 5xx leaves an auction at `closing`, close it again. A closing that's refused leaves
it `bidding`.

## Routes

Send the token from joining or logging in as a bearer token. Anyone who joins is a grower until the
admin appoints them to the staff. `…` stands for `/auctions/:id`.

| Who | Route | What it does |
|-|-|-|
| Anyone | `POST /join`, `POST /login` | Returns a token, which `POST /logout` ends |
| | `POST /reset` | Takes a `code` and a new `password`, and ends that member's tokens |
| | `GET /healthz` | Answers 200 while the service is up |
| Members | `GET /auctions`, `GET …` | The terms, and whether bids are taken |
| Growers | `GET /my/plots` | Their plots, prices and offers |
| | `PUT` or `DELETE …/plots/:plot/bid` | Names or withdraws a price, until closing |
| | `POST …/plots/:plot/sign` or `/decline` | Answers an open offer, or declines a pledge |
| Staff | `POST /auctions` | Opens an auction, which may be `all_or_nothing` |
| | `PUT` or `DELETE …/plots/:plot` | Enters, corrects or removes a plot, until closing |
| | `GET …/plots` | The map, and which plots have a bid |
| | `POST …/close` | Ends the bidding, and makes the offers |
| | `GET …/corridor` | The stage, the chain, its width, whether it's `secured`, the offers and their total |
| | `POST …/plots/:plot/lapse` | Treats an unanswered offer as declined |
| | `PUT …/budget` | Raises or lowers `budget`. After closing, it plans again |
| | `POST …/reopen` | Takes bids again in an all-or-nothing auction that has no corridor |
| Admin | `PUT` or `DELETE /staff/:name` | Appoints or dismisses a member of staff |
| | `POST /members/:name/reset` | Returns a `code` for a member who has forgotten their password |

- `GET /auctions` and `GET /my/plots` come in pages of 50, or of `?limit=` up to 200. Pass a reply's
  `next` as `?from=`.
- An auction has up to 2,000 plots, and each lists up to 16 neighbors. A plot's id is up to 64 of
  `a-z0-9.-`, other than `.` and `..`. A price is from 1 to 4,000,000,000, and a budget is at most
  1,000,000,000,000,000.
- A plan for 2,000 plots usually takes a few seconds at most, and about a minute for the worst map
  that we tried, where each plot has about 32 neighbors. Plans and signatures take turns, over all
  auctions. A request gives up with 503 after 90 s of waiting for its turn, or two minutes in all.
  Send it again then.

## Changing the budget

Staff can raise or lower the budget at any stage. During bidding, that plans nothing. After closing,
the auction plans again just as it does after a decline, even if the amount is the same. This goes
on from the example above, where a is signed and b is open:

```sh
send $fund PUT /auctions/$id/budget '{"budget":20000000}'  # over_budget, and b is withdrawn
send $fund PUT /auctions/$id/budget '{"budget":10000000}'  # 409 below_contracts
send $fund PUT /auctions/$id/budget '{"budget":27000000}'  # awarded, and b is open again
```

- More money may widen the corridor. Less may narrow it, or leave the auction `over_budget`. A later
  budget can bring withdrawn offers back as `open`, unless another auction has taken their plots.
  Declined and lapsed plots stay out.
- **A new plan is never narrower than the offers and contracts that still stand,** if the budget
  covers them. That goes for a decline or a lapse too. Where the cheapest chain would leave too
  little for that width, the plan keeps their lanes and spends the rest on widening.
- **A budget can't go below the auction's signed contracts,** since those are never taken back. In
  an ordinary auction, a cut that does cover them can still leave the fund paying for part of a
  corridor.
- From the last day, a new budget makes a closed auction `expired`, even if it was `awarded`.

## All-or-nothing auctions

In an ordinary auction each signature is a contract, so a late decline can leave the fund paying for
trees that join nothing. With `all_or_nothing`, a signature is only a **pledge** until every plot of
the chain is pledged, or under a contract that lasts long enough. Then all the pledges become
contracts together, and later signatures bind at once. If no corridor is left, nothing is owed, and
staff can reopen the bidding for a new round. This goes on from the example above:

```sh
id=$(send $fund POST /auctions '{"first_forest":"Baluran","second_forest":"Raung","mature_age":20,
  "uncut_until":"2040-01-01","budget":50000000,"all_or_nothing":true}' | field id)
plots=/auctions/$id/plots
send $fund PUT $plots/c '{"grower":"ani","tree_age":25,"neighbors":["d"],"forests":["first"]}'
send $fund PUT $plots/d '{"grower":"ani","tree_age":31,"neighbors":[],"forests":["second"]}'
send $ani PUT $plots/c/bid '{"price":12000000}'
send $ani PUT $plots/d/bid '{"price":15000000}'
send $fund POST /auctions/$id/close
send $ani POST $plots/c/sign           # c is pledged
send $ani POST $plots/d/decline        # no_chain, and c is withdrawn

send $fund POST /auctions/$id/reopen   # c keeps its bid, and d's is dropped
send $ani PUT $plots/d/bid '{"price":18000000}'
send $fund POST /auctions/$id/close
send $ani POST $plots/c/sign           # c needs a new signature
send $ani POST $plots/d/sign           # both are signed
send $fund GET /auctions/$id/corridor  # "secured":true
```

- A grower may decline their pledge, but staff can't let it lapse. Otherwise it's like an open
  offer: it counts in `committed`, keeps its plot from other auctions, and is withdrawn when the
  auction expires.
- A pledge stays if a new plan uses its plot. Otherwise it's withdrawn, and needs a new signature if
  it's offered again.
- An auction can be reopened while it's `over_budget` or `no_chain`, before its last day, any number
  of times. That clears its offers, and drops the bids for plots that were declined or lapsed. The
  map, the budget and the prices can then be changed as before the first closing.
- **Growers who had an offer may ask for more in the next round.** They've learned that the fund
  wanted their plot at that price, and that it still has no corridor.

## The same land in several auctions

**A plot's id means the same land in every auction,** so a contract for plot a in one counts for
plot a in all the others. Use the fund's own code for each piece of land, and never for another.

- A contract runs until its auction's last day. From then, another auction may offer for its plot.
  One that closed earlier with no corridor tries again when its budget is set.
- Entering or correcting a plot gets 409 `id_in_use` if another auction has that id for a different
  grower, until that auction's last day.
- **A clash between one grower's own plots isn't caught.** If two of them get the same id, a
  contract for one is taken to protect the other, and a corridor can wrongly show as `secured`.

A closed auction's map can't be corrected, so it keeps each id for its grower until its last day,
even if that plot lost. If land has changed hands, what staff do depends on the auction that has it
for the old grower:
- If that still takes bids, remove the plot there, and then enter it for the new grower in each.
- If it has closed, and the land is under a contract that lasts long enough, enter the plot for the
  grower who signed. It's then used for free.
- Otherwise wait for that auction's last day, or give the land a new id. The service takes that for
  other land, so first check that the old id has no running contract or pledge, and let any offer
  for it lapse, then and later. Or the land may be paid for twice.

## Names and passwords

Joining refuses a name with an @ or any character outside ASCII, with 400 `bad_name`. That doesn't
catch "anl" beside "ani", or an older account, so staff confirm each name with its grower in person.

If a member forgets their password, the admin makes a reset code and hands it over in person. It
works once, for less than 24 hours, and only while it's that member's newest. The admin could use it
themselves, and so is trusted with every account. No code can be made for an admin.

To change an admin's password, stop the service, and start it with their name and the new password:

    ADMIN_NAME=fund ADMIN_PASSWORD='another long password' tmp/main

That replaces their password, and ends their tokens and every unused reset code. Do it for each
admin whose password is known to someone who has left. Other members' tokens and passwords stay,
including any password that was set with a code before then.

- If joining would refuse the password, the service says so, changes nothing and doesn't start.
- The same password, or none, changes nothing. But starting with an earlier one brings that back, so
  update it wherever the service is started from.
- If `ADMIN_NAME` is a grower or a member of staff, nothing changes. A new name adds another admin.
- An admin who was added by a release that couldn't do this is signed out once. The first start with
  a password counts as a change, even if it's the same one, and such a release can't open the data
  afterward.

## What's proved, and what's only tested

NOTES.md lists the rules that must always hold. In short, they're kept in three ways:

- **Some are proved, for every input.** A saved plan has the cheapest chain, unless it keeps the
  width of the offers that stand. An offer is for exactly the price that was bid, and a signed
  contract never changes. The functions that answer a grower give away nobody else's price.
- **Some are checked on every change,** which isn't saved if it breaks one. Offers form a whole
  corridor within the budget, no plot is paid for twice, and only its grower signs for it.
- **The rest are only tested.** Those include the width, the choice of plots that widen a chain, who
  may use each route, and what happens in races and crashes.

`stet prove` makes the proofs, and `stet test --scripts` runs the tests. The proofs take the
libraries' word for what they do, and don't rule out a panic, though a change that panics isn't
saved. They start from what's stored, so it's only tested that a plot, a price or a budget is stored
just as it was sent. The rest of this page has the detail.

### Proved

**Of each plan that's saved** (src/award.stet has the exact terms)
- An awarded chain joins the forests through mature plots, and each is under offer, pledged or under
  a contract that lasts long enough. No other chain that the auction could use would cost less. A
  plot is free if it's already under such a contract, and otherwise costs what was bid.
- The one exception is an auction whose budget covers its standing offers and pledges. It may get a
  dearer chain, in a corridor whose `width` is at least 2. The planner only chooses that if it's
  wider than its plan for the cheapest chain. Even then, no chain through the corridor's own plots
  is cheaper.
- `over_budget`, its `shortfall` and `no_chain` mean just what the table of stages says. Either way,
  no offer stays open or pledged.
- Offers are only for plots that have a bid, haven't been declined or lapsed in this round, and have
  no running contract, open offer or pledge in another auction. A contract that has ended keeps no
  plot out of the chain.
- A plan keeps a pledge as it is or withdraws it, and makes none. It changes nothing but its own
  auction's offers and stage. To free plots for it, another auction's offers are withdrawn only from
  that auction's last day.

**Of pledges, reopening and budgets**
- Binding turns all of an auction's pledges into contracts if every plot of its chain is pledged or
  under a contract that lasts long enough, and otherwise none. It changes nothing else.
- Reopening goes ahead just when this page says it can. It clears that auction's offers, drops just
  the bids that were declined or lapsed, and sets the stage to `bidding`. Otherwise it changes
  nothing.
- Setting a budget is refused just for an unknown auction, or an amount below its signed contracts,
  and then changes nothing. Otherwise it changes only that budget.

All of that is proved of the functions that do the work. It's only tested that the routes call them,
and that a plan does get saved.

**Of every route**
- An offer is made only for a mature plot, and before the auction's last day. It's for exactly the
  price that was bid, and so is its pledge or contract.
- An offer starts out open. Only an open one is pledged or lapsed, only an open or pledged one is
  signed, declined or withdrawn, and only a withdrawn one is opened again. It's only removed by a
  change that leaves its auction taking bids, and a signed contract never changes.
- Only an all-or-nothing auction has pledges. It only makes a contract in a change that leaves it
  `secured`. No auction makes a pledge or a contract from its last day.
- An auction's terms never change. Nor do its plots and bids while it's closed, except that
  reopening drops declined and lapsed bids.
- Only staff let an offer lapse, change a closed auction's budget, or reopen an auction, and they
  only reopen one when this page says they can. Nobody saves a bid in someone else's name.
- No plot is entered or corrected under an id that another auction, before its last day, has for
  another grower.
- Plans are only made in a request's turn, and offers only changed there or in a rehearsal. It's
  only tested that turns go one at a time, and that a rehearsal saves nothing.

**Of prices**
- Only the planning code, the store's rules and two other functions can open a stored price. One of
  the two opens it for the grower who named it, and the other opens an open, pledged or signed offer
  for staff. Both give exactly the price that was sealed. Any code can still compare one with a
  guess.
- As long as a grower's own bids and offers are the same, so are their replies, whatever others have
  bid or been offered, and whatever the budget, chain or shortfall. That covers `GET /my/plots`,
  `GET /auctions/:id`, and whether and how a bid, withdrawal, signature or decline is refused.

That second proof (src/privacy.stet) covers the functions that those handlers call. It leaves out
the handlers themselves, the checks on every change, `GET /auctions`, and how long a reply takes,
including a 503. Whether a grower gets an offer does depend on what others asked, as in any auction.
So do whether their pledge binds, and whether staff can reopen the bidding.

Neither proof keeps a losing price from staff. After closing, they can see most of them by raising
the budget until those plots get offers, or infer one from a shortfall.

**Of passwords**
- Only two functions replace a password. The one that routes can reach does so only for a member
  whose saved code matches the one that it was given, and hasn't expired. The other does so only for
  an admin, and leaves no reset code.
- The function that uses up a code removes it, and nobody else's.

### Checked on every change

- Offers are only open or pledged while they and the signed contracts form a whole corridor of
  mature plots. Another auction's contract counts only if it lasts as long as this one needs.
- An all-or-nothing auction only makes a contract if contracts alone then form such a corridor.
- An auction's open offers, pledges and signed contracts are within its budget.
- A plot has at most one open offer or pledge, over all auctions, and isn't offered, pledged or
  signed for while another contract for it is running.
- A bid is from its plot's grower, and only they sign or decline its offer. Someone else's request
  can only make a contract of a pledge.
- An auction that takes bids has no offers, and only closing ends the bidding.
- Staff have no plots.
- Only an admin makes a reset code, and not for an admin.

The planner also checks, on every call, that its plan is as wide as it finds the standing offers to
be.

### Only tested

- Widths and widening are compared with a model that tries every set of plots on small maps. No
  money goes on a plot that widens nothing, what's left can't widen any narrowest part or the next,
  and no plan is narrower than the standing offers that its budget covers. On grids, what's left
  can't widen the narrowest part that any plot is in, and a strip beside a corridor changes nothing
  about how that's widened. NOTES.md says what can be missed on other maps.
- Three auctions that share their land are compared with that model, through closings, answers,
  pledges, new budgets and further rounds, before and after their contracts end.
- No reply of any route tells a grower anything of another's price, whether before closing, through
  reroutes, new budgets, a second round or a second auction.
- An offer that can no longer be signed keeps its plot from no other auction.
- A decline gets through while others sign. A closing, decline, lapse or new budget is carried out
  or changes nothing, if its sender is dismissed, logs out or uses its idempotency key again.
- A reset code works once, is replaced by a newer one, expires after 24 hours, and reaches neither
  the log nor the disk. A reset sets the password that was sent, unless joining would refuse it, and
  ends the member's tokens.
- A start replaces an admin's password, and ends their tokens, just when `ADMIN_PASSWORD` is
  different and sound.
- Joining refuses a name with an @ or outside ASCII, and older accounts with one can log in. An
  auction that was saved before `all_or_nothing` loads as an ordinary one.
- Only the right members can use each route, the replies show what this page says, and a token is
  dead after logout.
- Bids, signatures, declines, budgets, closings, reopenings, appointments and resets are raced
  against each other. Plans, budgets, pledges that bind, reopenings and resets are saved whole or
  not at all, through crashes and disk faults.
