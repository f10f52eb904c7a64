# Standing Teak Corridor Bids

An HTTP service that takes growers' sealed prices for leaving their teak uncut, and buys the
cheapest unbroken corridor of trees between two forests.

Staff open an auction and enter its plots, and growers name a price for each of theirs. At closing
the service offers contracts for the cheapest chain of mature plots, and spends what's left on
widening it. If a grower declines, it plans again and keeps the contracts that are signed. In
an all-or-nothing auction, no contract is made until a whole chain has agreed. Staff can raise or
lower the budget while growers answer. Paying growers happens outside the service.

A plot is mature if its `tree_age` is at least the auction's `mature_age`, and two plots are
neighbors if either lists the other. A corridor's width is its number of lanes, which are chains
from forest to forest that share no plot.

## Running it

    stet build
    ADMIN_NAME=fund ADMIN_PASSWORD='a long password' tmp/main

It listens on `HOST` and `PORT` (127.0.0.1:8080), and keeps its data in the folder `DATA` (data/).
This is a whole auction:

```sh
api=127.0.0.1:8080
field() { sed "s/.*\"$1\":\"\([^\"]*\)\".*/\1/"; }
send() { curl -s -H "Authorization: Bearer $1" -X "$2" "$api$3" ${4:+--json "$4"}; }

fund=$(curl -s $api/login --json '{"name":"fund","password":"a long password"}' | field token)
ani=$(curl -s $api/join --json '{"name":"ani","password":"another password"}' | field token)

id=$(send $fund POST /auctions '{"first_forest":"Baluran","second_forest":"Ijen",
  "mature_age":20,"uncut_until":"2040-01-01","budget":50000000}' | field id)
plots=/auctions/$id/plots
send $fund PUT $plots/a '{"grower":"ani","tree_age":25,"neighbors":["b"],"forests":["first"]}'
send $fund PUT $plots/b '{"grower":"ani","tree_age":31,"neighbors":[],"forests":["second"]}'
send $ani PUT $plots/a/bid '{"price":12000000}'
send $ani PUT $plots/b/bid '{"price":15000000}'

send $fund POST /auctions/$id/close
send $ani POST $plots/a/sign
send $fund GET /auctions/$id/corridor
```

## Changing the admin's password

Stop the service, and start it with that admin's name and the new password:

    ADMIN_NAME=fund ADMIN_PASSWORD='another long password' tmp/main

That replaces their password, and ends their tokens and every unused reset code. Do it for each
admin whose password is known to someone who has left. Other members' tokens and passwords stay,
including any password that was set with a code before then.

- If joining would refuse the password, the service says so, changes nothing and doesn't start.
- The same password, or none, changes nothing. But starting with an earlier one brings that back, so
  update it wherever the service is started from.
- If `ADMIN_NAME` is a grower or a member of staff, nothing changes. A new name adds another admin.
- For an admin who was added by a release that couldn't do this, the first start with a password
  counts as a change, even if it's the same one. Such a release can't open the data afterward.

## Plot ids

**An id means the same land in every auction,** so a contract for plot a in one counts for plot a in
all the others. Use the fund's own code for each piece of land, and never use it again for another.

- Entering or correcting a plot gets 409 `id_in_use` if another auction has that id for a different
  grower, until that auction's `uncut_until` day begins. Plots that are already saved stay.
- **A clash between one grower's own plots isn't caught.** If two of them get the same id, a
  contract for one is taken to protect the other, and a corridor can wrongly show as `secured`.

A closed auction's map can't be corrected, so it keeps each id for its grower until its last day,
even if that plot lost. If land has changed hands, what staff do depends on the auction that has it
for the old grower:
- If that still takes bids, remove the plot there, and then enter it for the new grower in each.
- If it has closed, and the land is under a contract that lasts long enough, enter the plot for the
  grower who signed. It's then used for free.
- Otherwise wait for that auction's `uncut_until` day, or give the land a new id. The service takes
  that for other land, so first check that the old id has no running contract or pledge, and let
  any offer for it lapse, then and later. Or the land may be paid for twice.

## Changing the budget

Staff can raise or lower the budget after closing, even if the auction is `awarded`. It then plans
again, just as it does after a decline, and so it does if they set the same amount. This goes on
from the example above, where a is signed and b is open:

```sh
send $fund PUT /auctions/$id/budget '{"budget":20000000}'  # over_budget, and b is withdrawn
send $fund PUT /auctions/$id/budget '{"budget":10000000}'  # 409 below_contracts
send $fund PUT /auctions/$id/budget '{"budget":27000000}'  # awarded, and b is open again
```

- More money may widen the corridor. Less may narrow it, or leave the auction `over_budget`, with
  its `shortfall`. A later budget can bring withdrawn offers back as `open`, unless another auction
  has taken their plots. Declined and lapsed plots stay out for that round.
- **A new plan is never narrower than the offers, pledges and contracts that still stand,** if the
  budget covers them. That goes for a decline or a lapse too. Where the cheapest chain would leave
  too little for that width, the plan keeps their lanes and spends the rest on widening. Its chain
  is then the cheapest through the plots that it uses.
- **A budget can't go below the auction's signed contracts,** since those are never taken back. That
  gets 409 `below_contracts`, and changes nothing. In an ordinary auction, a cut that does cover
  them can still leave the fund paying for part of a corridor.
- It works alike in an all-or-nothing auction. A pledge stays if the new plan uses its plot.
  Otherwise it's withdrawn, and needs a new signature if it's offered again.
- From the `uncut_until` day, a new budget makes the auction `expired`, even if it was `awarded`.
- During bidding, setting the budget plans nothing.

## All-or-nothing auctions

In an ordinary auction each signature is a contract, so a late decline can leave the fund paying for
trees that join nothing. With `all_or_nothing`, a signature is only a pledge until every plot of the
chain is pledged, or under a contract that lasts long enough. Then all the pledges become contracts
together, and later signatures bind at once. If no corridor is left, nothing is owed, and staff can
reopen the bidding. This goes on from the example above:

```sh
id=$(send $fund POST /auctions '{"first_forest":"Baluran","second_forest":"Raung","mature_age":20,
  "uncut_until":"2040-01-01","budget":50000000,"all_or_nothing":true}' | field id)
plots=/auctions/$id/plots
send $fund PUT $plots/c '{"grower":"ani","tree_age":25,"neighbors":["d"],"forests":["first"]}'
send $fund PUT $plots/d '{"grower":"ani","tree_age":31,"neighbors":[],"forests":["second"]}'
send $ani PUT $plots/c/bid '{"price":12000000}'
send $ani PUT $plots/d/bid '{"price":15000000}'
send $fund POST /auctions/$id/close
send $ani POST $plots/c/sign           # c is pledged
send $ani POST $plots/d/decline        # no_chain, and c is withdrawn

send $fund POST /auctions/$id/reopen   # c keeps its bid, and d's is dropped
send $ani PUT $plots/d/bid '{"price":18000000}'
send $fund POST /auctions/$id/close
send $ani POST $plots/c/sign           # c needs a new signature
send $ani POST $plots/d/sign           # both are signed
send $fund GET /auctions/$id/corridor  # "secured":true
```

- A grower may decline their pledge, but staff can't let it lapse. Otherwise it's like an open
  offer: it counts in `committed`, keeps its plot from other auctions, and is withdrawn when the
  auction expires, or by a plan that doesn't use it.
- An auction can be reopened while it's `over_budget` or `no_chain`, before its `uncut_until` day,
  any number of times. That clears its offers, and drops the bids for plots that were declined or
  lapsed. The map, the budget and the prices can then be changed as before the first closing.
- **Growers who had an offer may ask for more in the next round.** They've learned that the fund
  wanted their plot at that price, and that it still has no corridor.

## Routes

Money is in whole rupiah. `…` stands for `/auctions/:id`.

| Who | Route | What it does |
|-|-|-|
| Anyone | `POST /join`, `POST /login` | Returns a token, which `POST /logout` ends |
| | `POST /reset` | Takes a `code` and a new `password`, and ends that member's tokens |
| Members | `GET /auctions`, `GET …` | The terms, and whether bids are taken |
| Growers | `GET /my/plots` | Their plots, prices and offers |
| | `PUT` or `DELETE …/plots/:plot/bid` | Names or withdraws a price, until closing |
| | `POST …/plots/:plot/sign` or `/decline` | Answers an open offer, or declines a pledge |
| Staff | `POST /auctions` | Opens an auction, which may be `all_or_nothing` |
| | `PUT` or `DELETE …/plots/:plot` | Enters, corrects or removes a plot, until closing |
| | `GET …/plots` | The map, and which plots have a bid |
| | `POST …/close` | Ends the bidding, and makes the offers |
| | `GET …/corridor` | The stage, the chain, its width, whether it's `secured`, the offers and their total |
| | `POST …/plots/:plot/lapse` | Treats an unanswered offer as declined |
| | `PUT …/budget` | Raises or lowers `budget`. After closing, it plans again |
| | `POST …/reopen` | Takes bids again in an all-or-nothing auction that has no corridor |
| Admin | `PUT` or `DELETE /staff/:name` | Appoints or dismisses a member of staff |
| | `POST /members/:name/reset` | Returns a `code` for a member who has forgotten their password |

- An auction's stage is `bidding`, `closing`, and then `awarded`, `over_budget` (with its
  `shortfall`) or `no_chain`. If a crash or a 5xx leaves it at `closing`, close it again. A closing
  that's refused leaves it `bidding`. From its `uncut_until` day, a request that would plan it makes
  it `expired`.
- An `awarded` auction is `secured` when every plot of its chain is under a contract that lasts long
  enough, there or in another auction.
- A contract runs until the start of its `uncut_until` day, in UTC. From then another auction may
  offer for its plot. One that closed earlier with no corridor tries again when its budget is set.
- `POST /join` refuses a name with an @ or any character outside ASCII, with 400 `bad_name`. That
  doesn't catch "anl" beside "ani", or an older account, so staff confirm each name with its grower
  in person.
- The admin hands a reset code over in person. It works once, for less than 24 hours, and only while
  it's that member's newest. The admin could use it themselves, and so is trusted with every
  account. No code can be made for an admin.
- `GET /auctions` and `GET /my/plots` come in pages. Pass a reply's `next` as `?from=`.
- An auction has up to 2,000 plots, and each lists up to 16 neighbors. A plot's id is up to 64 of
  `a-z0-9.-`, other than `.` and `..`. A price is from 1 to 4,000,000,000.
- A plan for 2,000 plots usually takes a few seconds at most, and about a minute for the worst map
  that we tried, where each plot has about 32 neighbors. Plans and signatures take turns, over all
  auctions. A request gives up with 503 after 90 s of waiting for its turn, or two minutes in all.
  Send it again then.

## How the rules are kept

The proofs take the store's and the other libraries' word for what they do, and don't rule out a
panic. A change that panics isn't saved. The proofs also start from what's stored. That a plot, a
price or a budget is stored just as it was sent is only tested.

**Proved of each plan that's saved** (src/award.stet has the exact terms)
- An awarded chain joins the forests through mature plots on the stored map, and no other chain
  that the auction could use would cost less. A plot is free if it's already under a contract that
  lasts long enough, and otherwise costs what was bid. Each of the chain's plots is under offer,
  pledged, or under such a contract.
- The one exception is an auction whose budget covers its standing offers and pledges, which may
  get a dearer chain in a corridor whose `width` is at least 2. The planner only chooses that if
  it's wider than its plan for the cheapest chain. Even then, no chain through the corridor's own
  plots is cheaper.
- `over_budget` means that the cheapest chain costs exactly `shortfall` more than the signed
  contracts leave of the budget, and `no_chain` that there's no chain. Either way, no offer stays
  open or pledged.
- Its offers are only for plots that have a bid, haven't been declined or lapsed in this round,
  and have no running contract, open offer or pledge in another auction. A contract that has ended
  keeps no plot out of the chain.
- A plan keeps a pledge as it is or withdraws it, and makes none. It changes nothing but its own
  auction's offers and stage.
- To free plots for a plan, another auction's offers are withdrawn only once its last day has begun.

These are proved of the functions that free the plots and save the plan. That the routes call them,
and that a plan does get saved, is only tested. So are the width, that it's no less than the
standing offers', and the choice of plots that widen the chain. The planner also checks, on every
call, that its plan is as wide as it finds those offers to be.

**Proved of binding pledges, and of reopening**
- Binding turns all of an auction's pledges into contracts if every plot of its chain is pledged or
  under a contract that lasts long enough, and otherwise none. It changes nothing else.
- Reopening goes ahead just when the auction is all-or-nothing, is `over_budget` or `no_chain`, and
  hasn't reached its last day. It clears that auction's offers, drops just the bids that were
  declined or lapsed, and sets the stage to `bidding`. Otherwise it changes nothing.

That each signature and plan is followed by binding, and that the route reopens, are only tested.

**Proved of setting a budget**
- The function that sets it refuses just an unknown auction, or an amount below that auction's
  signed contracts, and then changes nothing. Otherwise it changes only that budget.

That the route calls it, and saves a new plan in the same change, are only tested.

**Proved of every route**
- An offer is made only for a mature plot, and before the auction's last day. It's for exactly the
  price that was bid, and stays so.
- An offer starts out open. Only an open one is pledged or lapsed, only an open or pledged one is
  signed, declined or withdrawn, and only a withdrawn one is opened again. A pledge or contract has
  the amount that was offered. An offer is only removed by a change that leaves its auction taking
  bids, and a signed contract never changes.
- Only an all-or-nothing auction has pledges. It only makes a contract in a change that leaves every
  plot of its chain under a contract that lasts long enough.
- Only staff let an offer lapse, and no pledge or contract is made once its last day has begun.
- An auction's terms never change. Nor do its plots and bids while it's closed, except that
  reopening drops declined and lapsed bids. While it's closed, only staff change its budget.
- Only staff reopen an auction, and only an all-or-nothing one that's `over_budget` or `no_chain`,
  before its last day.
- Nobody saves a bid in someone else's name.
- No plot is entered or corrected under an id that another auction, before its last day, has for
  another grower.
- Plans are made, and offers changed, only by requests that ask for a turn. That they then go one at
  a time is only tested.

**Proved of prices**
- Only the planning code, the store's rules and two other functions can open a stored price. One of
  the two opens it for the grower who named it, and the other opens an open, pledged or signed offer
  for staff. Both give exactly the price that was sealed. Any code can still compare one with a
  guess.
- As long as a grower's own bids and offers are the same, so are their replies, whatever others have
  bid or been offered, and whatever the budget, chain or shortfall. That covers `GET /my/plots`,
  `GET /auctions/:id`, and whether and how a bid, withdrawal, signature or decline is refused.

That second proof (src/privacy.stet) covers the functions that those handlers call. It leaves out
the handlers themselves, the checks on every change, `GET /auctions`, and how long a reply takes,
including a 503. And whether a grower gets an offer does depend on what others asked, as in any
auction. So do whether their pledge binds, and whether staff can reopen the bidding.

Neither proof keeps a losing price from staff. After closing, they can see most of them by raising
the budget until those plots get offers.

**Proved of passwords**
- Only two functions call the account library to replace a password. The one that routes can reach
  does so only for a member whose saved code has the hash of the one that it was given, and hasn't
  expired. The other does so only for an admin, and leaves no reset code.
- The function that uses up a code removes it, and nobody else's.

That each reset calls that function, so that a code works only once, is only tested. So is that the
route passes on the code and password that were sent, that a newer code replaces an older one, and
that a code expires after 24 hours. So is that a start replaces an admin's password just when
`ADMIN_PASSWORD` is different and sound, and ends their tokens.

**Checked on every change,** which isn't saved if it breaks one of these
- Offers are only open or pledged while they and the signed contracts form a whole corridor of
  mature plots. Another auction's contract counts only if it lasts as long as this one needs.
- An all-or-nothing auction only makes a contract if contracts alone then form such a corridor.
- An auction's open offers, pledges and signed contracts are within its budget.
- A plot has at most one open offer or pledge, over all auctions, and isn't offered, pledged or
  signed for while another contract for it is running.
- A bid is from its plot's grower, and only they sign or decline its offer. Someone else's request
  can only make a contract of a pledge.
- An auction that takes bids has no offers, and only closing ends the bidding.
- Staff have no plots.
- Only an admin makes a reset code, and not for an admin.

**Only tested**
- Widths and widening, against a model that tries every set of plots on small maps. No money goes
  on a plot that widens nothing, and what's left can't widen any narrowest part, or the next.
  On grids, it can't widen the narrowest part that any plot is in, and a strip beside a corridor
  changes nothing about how that's widened. NOTES.md says what can be missed on other maps.
- Closings, answers, pledges, raised and lowered budgets and further rounds in three auctions that
  share their land, against that model, before and after their contracts end.
- That no reply of any route tells a grower anything of another's price: before closing, through
  reroutes, a raised or lowered budget, a second round and a second auction, and whatever becomes of
  an offer for it.
- That an offer which can no longer be signed keeps its plot from no other auction.
- That a decline gets through while others sign, and that a request which is refused for its
  idempotency key changes nothing.
- That a closing, decline, lapse or new budget is carried out or changes nothing, if its sender is
  dismissed, logs out or uses its key again meanwhile.
- That joining refuses a name with an @ or outside ASCII, and that older accounts with one can log
  in.
- That a reset ends the member's tokens, refuses the passwords that joining does, and puts no code
  in the log or on the disk.
- Who may use each route, what the replies show, including `secured`, and that a token is dead after
  logout.
- That an auction which was saved before `all_or_nothing` loads as an ordinary one.
- Bids, signatures, declines, budgets, closings, reopenings, appointments and resets that race, and
  crashes and disk faults as plans, budgets, pledges that bind, reopenings and resets are saved.
