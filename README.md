# Standing Teak Corridor Bids

An HTTP service that takes growers' sealed prices for leaving their teak uncut, and buys the
cheapest unbroken corridor of trees between two forests.

Staff open an auction and enter its plots, and growers name a price for each of theirs. At closing
the service offers contracts for the cheapest chain of mature plots, and spends what's left on
widening it. If a grower declines, it plans again and keeps the contracts that are signed.

## Running it

    stet build
    ADMIN_NAME=fund ADMIN_PASSWORD='a long password' tmp/main

It listens on `HOST` and `PORT` (127.0.0.1:8080), and keeps its data in the folder `DATA` (data/).
This is a whole auction:

```sh
api=127.0.0.1:8080
field() { sed "s/.*\"$1\":\"\([^\"]*\)\".*/\1/"; }
send() { curl -s -H "Authorization: Bearer $1" -X "$2" "$api$3" ${4:+--json "$4"}; }

fund=$(curl -s $api/login --json '{"name":"fund","password":"a long password"}' | field token)
ani=$(curl -s $api/join --json '{"name":"ani","password":"another password"}' | field token)

id=$(send $fund POST /auctions '{"first_forest":"Baluran","second_forest":"Ijen",
  "mature_age":20,"uncut_until":"2040-01-01","budget":50000000}' | field id)
plots=/auctions/$id/plots
send $fund PUT $plots/a '{"grower":"ani","tree_age":25,"neighbors":["b"],"forests":["first"]}'
send $fund PUT $plots/b '{"grower":"ani","tree_age":31,"neighbors":[],"forests":["second"]}'
send $ani PUT $plots/a/bid '{"price":12000000}'
send $ani PUT $plots/b/bid '{"price":15000000}'

send $fund POST /auctions/$id/close
send $ani POST $plots/a/sign
send $fund GET /auctions/$id/corridor
```

## Routes

Money is in whole rupiah. `…` stands for `/auctions/:id`.

| Who | Route | What it does |
|-|-|-|
| Anyone | `POST /join`, `POST /login` | Returns a token, which `POST /logout` ends |
| Members | `GET /auctions`, `GET …` | The terms, and whether bids are taken |
| Growers | `GET /my/plots` | Their plots, prices and offers |
| | `PUT` or `DELETE …/plots/:plot/bid` | Names or withdraws a price, until closing |
| | `POST …/plots/:plot/sign` or `/decline` | Answers an open offer |
| Staff | `POST /auctions` | Opens an auction |
| | `PUT` or `DELETE …/plots/:plot` | Enters, corrects or removes a plot, until closing |
| | `GET …/plots` | The map, and which plots have a bid |
| | `POST …/close` | Ends the bidding, and makes the offers |
| | `GET …/corridor` | The stage, the chain, its width, the offers and their total |
| | `POST …/plots/:plot/lapse` | Treats an unanswered offer as declined |
| | `PUT …/budget` | Sets `budget`. After closing, it tries again for a corridor |
| Admin | `PUT` or `DELETE /staff/:name` | Appoints or dismisses a member of staff |

- An auction's stage is `bidding`, `closing`, and then `awarded`, `over_budget` (with its
  `shortfall`) or `no_chain`. If a crash leaves it at `closing`, close it again.
- `GET /auctions` and `GET /my/plots` come in pages. Pass a reply's `next` as `?from=`.
- An auction has up to 2,000 plots, and each lists up to 16 neighbors. A plot's id is up to 64 of
  `a-z0-9.-`. A price is from 1 to 4,000,000,000.
- A plan for 2,000 plots usually takes under a second, and about 15 s for the worst map that we
  tried. It starts again if someone answers an offer meanwhile, and gives up with 503 after two
  minutes. Send the request again then.

## How the rules are kept

**Proved**
- Of the plots and prices that it's given, the planner picks a chain that joins the forests, and no
  other chain is cheaper. It never turns down an auction in which a chain is affordable. Its plan
  includes every plot of that chain, and buys no plot twice. Reading those plots from the stored
  map, and the widening, are only tested.
- Whichever route makes an offer, it's for exactly the price that was bid, and stays so.
- No route changes an auction's terms, or its plots and bids once it has closed.
- Only the planner, the store's rules and two other functions can open a stored price. One of the
  two opens it for the grower who named it. The other opens an open or signed offer for staff.

**Checked on every change,** which isn't saved if it breaks one of these
- Offers are only open while they and the signed contracts form a whole corridor of mature plots.
- An auction's open offers and signed contracts are within its budget.
- A plot has at most one open offer or signed contract, over all auctions.
- A bid is from its plot's grower, only they sign for it, and a signed contract never changes.

**Only tested**
- Widths, widening and rerouting, against a model that tries every set of plots on small maps.
- That no reply tells a grower anything of another's losing price, and who may use each route.
- Bids, signatures, declines and closings that race, and crashes and disk faults as plans are saved.
