# Reprint or Wait

Bookshops may send unsold books back, so a publisher with an empty warehouse can pay for a reprint just
before thousands of copies come home. This service helps to avoid that. A distributor's staff record
each book's deliveries, shipments, returns and damage, and some shops report their weekly sales. The
service estimates how many copies are unsold in shops, and learns from other books when those are likely
to come back. It then tells the publisher to wait, to ask particular shops for copies, or to reprint.

It's an HTTP service, written in Stet, and keeps its data in Postgres 14 or later.

## Try it
Run this in bash, from the top of the project. It needs Stet, Postgres, curl 7.82 or later and GNU date.
It starts a separate copy of the service, on an empty database and a free port, so you can run it at any
time without touching your own records. It records a book whose warehouse is empty. One shop has sold all
80 of its copies, at 10 a week, and another has sold none of its 200.

```bash
(
  scratch=$(mktemp -d) || exit
  token=a-token-just-for-this-example
  start() {  # with a database for the scratch folder alone, and none of your service's settings
    stet build --dev -o "$scratch/main" >&2 &&
      exec env -i PATH="$PATH" HOME="$HOME" ${PG_BIN:+"PG_BIN=$PG_BIN"} DATA="$scratch" PORT=0 \
        ADMIN_TOKEN=$token kit/bin/with-database "$scratch/main"
  }
  read -r _ port < <(start 2> example.log) || { cat example.log >&2; rm -r "$scratch"; exit 1; }
  server=$!
  trap 'kill $server; wait; rm -r "$scratch"' EXIT

  api() {
    curl -sS --noproxy '*' -X "$1" "127.0.0.1:$port$2" -H "Authorization: Bearer $token" ${3:+--json "$3"} -w '\n'
  }
  monday() { date -u -d "$(($(date -u +%u) - 1 + 7 * $1)) days ago" +%F; }  # $1 weeks ago

  api POST /publishers '{"name":"Alder Press"}'
  api POST /shops '{"name":"Corner Books"}'
  api POST /shops '{"name":"Station Books"}'
  api POST /titles '{"publisher_id":1,"isbn":"9780306406157","name":"Low Tide","category":"crime","lead_weeks":2}'
  day=$(monday 8)
  api POST /titles/1/movements '{"reference":"P1","kind":"delivery","copies":280,"day":"'$day'"}'
  api POST /titles/1/movements '{"reference":"S1","kind":"shipment","shop_id":1,"copies":80,"day":"'$day'"}'
  api POST /titles/1/movements '{"reference":"S2","kind":"shipment","shop_id":2,"copies":200,"day":"'$day'"}'
  for n in 8 7 6 5 4 3 2 1; do
    api PUT /shops/1/reports/$(monday $n) '{"sales":[{"isbn":"9780306406157","copies":10}]}'
    api PUT /shops/2/reports/$(monday $n) '{"sales":[]}'
  done
  api GET /titles/1/projection
)
```

The first build can take a minute or so. The service's log is in example.log, and the example's records
aren't used again. The last reply includes these fields:

```json
"advice":"ask_shops", "ask":[{"shop_id":2,"name":"Station Books","copies":60}],
"horizon_weeks":6, "demand_in_horizon":60, "usable_returns_in_horizon":0, "estimated_in_shops":200
```

To keep records of your own while you try it, set ADMIN_TOKEN as below and use `stet run`. That uses the
database in DATABASE_URL, or else one that it keeps for this folder from run to run.

To run it for real, `stet build` writes the program to tmp/main. Set DATABASE_URL to its database, and
ADMIN_TOKEN to a secret of at least 16 bytes. It creates its tables, and listens on 127.0.0.1:8080 unless
you set HOST or PORT. Several copies can share a database.

## Reading the advice
The advice looks ahead as far as the *horizon*, which is the time that a reprint takes and four weeks
more, counting this week as a whole one. In the example that's six weeks, in which Corner Books will want
60 copies. The warehouse has none, and no other book has shown that any will come back. But Station Books
can spare 60, so there's no need to reprint.

| `advice` | What it means |
|-|-|
| `wait` | There will be enough by the end of the horizon. The `reason` is `enough_stock` if the warehouse has enough now, `returns_will_refill` if it also takes the undamaged returns, or `reprint_on_order` if it takes that too. |
| `ask_shops` | There won't be enough, unless the shops in `ask` send back those copies, besides the returns that are expected anyway. |
| `reprint` | Asking shops wouldn't be enough. Print `reprint_copies`, which will last until 13 weeks after the horizon. |

`weeks` shows each week's demand, returns and closing stock, which is negative while orders wait. With
any advice, orders may wait before the copies come, and `first_short_week` says when that begins.
`learned_from` says whether returns were learned from the book's `category`, `all_titles` or `nothing`.

## The words used here
- A shop's *holding* is the copies that it's estimated to have, and its *pace* is its sales in a week.
- A shop *reports* if it has sent a report for any of the last four finished weeks. Otherwise it's *silent*.
- A *reorder* is a shipment after the week of a shop's first. The *pace of reorders* is how many copies
  silent shops reorder in a week.
- The *age* of a shop's stock is the number of weeks since it was last new.
- *Comparable titles* are the other books from which one learns how fast copies sell, when they come back,
  and the *damage rate*, which is the share of returns that can't be sold again.
- The *fade* is the percentage by which a book's sales are expected to fall each week.
- A past week was *short* if the warehouse had too few copies for shops to order what they wanted.

## What's proved, and what's only tested
The numbers are those of the rules in NOTES.md. `stet prove` checks the proofs, and `stet test --scripts`
runs the tests, which need psql. The tests that run the whole service are in src/scenes/.

**Proved.** The advice is proved to follow from the estimates, and not that the estimates are right. These
hold for every answer that's given, though a request can still fail.
- A shop's holding is never negative, and never more than its shipments less its returns and known sales,
  as they're shown beside it (1).
- If the warehouse's count and a shop's totals match their entries, they still do after a movement, a void
  or a corrected report. A return adds only its undamaged copies to the warehouse, and a total is refused
  only if it would be impossible or over the limit (1, 2, 6).
- Expected returns count as usable only after the damage rate is taken off. Given comparable titles' rate,
  the book's is never below it, and counts each of its own returns, whatever its day. While fewer than 50
  are back, each damaged one adds at most two percentage points (2, 7, 8). A rate is pooled over titles and
  ages, so it can be lower than that of the one title whose returns came at some age.
- The chances of a return and the damage rate are worked out by the rules below from comparable titles'
  totals. Those count each shop's returns from the week of its first shipment to the last finished week,
  and a title's history from its first shipment. Nothing but totals is learned from other titles, though
  that hides nothing if there's just one (5).
- You're told to wait exactly when the horizon doesn't end with orders waiting, and the `reason` fits the
  figures. A reprint is advised only when demand in the horizon is more than the warehouse and the usable
  returns together (3).
- Each week's demand, returns and closing stock follow the rules below, from the estimates and the fade
  that's shown. A shop that reports adds to demand just what its holding can't cover (14).
- No shop is asked twice, for no copies, or while it has a part in the pace of reorders. An ask leaves it
  enough for the horizon's sales with no fade, and for the returns that are expected of it by then (4).
- A reprint, and each ask, is a whole number of cartons. The reprint, or the asks together after damage,
  are enough as the table above says, and with one carton fewer they wouldn't be (13).
- The fade that's used is the one that you try, or else your setting, or else the measured one, which
  follows the formula below. A shop's sales in a week that's marked as short and sold out make no
  difference to that (11).
- Every route is for staff alone, except `/healthz` and those in `open_routes` in src/main.stet, which
  need a token (5).

**Checked at run time.** The database refuses any write, from any program, that would overdraw the
warehouse, use a reference twice, leave a shop with more returned and sold than shipped, or make a total
of movements differ from their sum. It doesn't check a shop's total of known sales against its reports.
The server does that whenever it makes an estimate, and also checks that a shop that reports has no part
in the pace of reorders. If either fails, that title's holdings and projection get 500, as does its page
of `/projections`.

**Only tested.**
- The SQL, the sorting of records by shop and week, and a reply's JSON, names and dates are only tested.
- So are the estimates: where a holding falls within its limits, the paces, a stock's age, the weeks since
  a shipment, which weeks were reported or short, the pairs of all shops together, and what comparable
  titles held and returned at each age. Most are compared with slow models, on generated histories (9, 11).
  In a simulated market where one shop in four reports, estimated stock is within 10% of the truth, and
  expected returns within 15%. The service hasn't been tried on real sales.
- Tests alone check which titles are comparable, which rates are borrowed, that what a title teaches is
  saved, and how much of a reprint is still to come, and when.
- A slow model checks which shops are asked, for how much, and that you're told to ask when that would do.
  Tests check that a fade or a carton changes nothing that it shouldn't (12).
- Every route is tried as another party and in each role, to test who counts as staff, and that a publisher
  or a shop sees only its own records (5). NOTES.md says what ids and pooled rates give away.
- Entries are tested to count once through repeats, simultaneous writes, lost replies and crashes, and only
  a true repeat gets `already_recorded` (6, 10).
- test/readme_example.py runs the example above as it's written, beside other records in `stet run`'s
  database or in DATABASE_URL, with their service stopped and running (15).
- test/largest.py runs the built program on a title with three years in 2,000 shops.

## Reference

### Routes
Each takes a bearer token, except `GET /healthz`. The distributor's staff may use them all, and
ADMIN_TOKEN is the first staff token. A list takes `limit`, and `after` with the last page's `next`.

| Route | Who else | Notes |
|-|-|-|
| `GET`, `POST /accounts` | | `name`, and a `role` of `staff`, `publisher` with a `publisher_id`, or `shop` with a `shop_id` |
| `POST /accounts/:id/token` | | Returns a token, and ends the last one. Not for the admin's account |
| `DELETE /accounts/:id` | | |
| `GET`, `POST /publishers` | | `name` |
| `POST /shops` | | `name` |
| `GET /shops` | A shop sees itself | |
| `POST /titles` | | `publisher_id`, `isbn`, `name`, `category`, and `lead_weeks`, which is how long a reprint takes (1 to 52). `carton_copies` is how many copies a carton holds, from 1 to 1,000, and is 1 if it's left out |
| `GET /titles`, `/titles/:id` | Its publisher | Includes the copies in the `warehouse` |
| `PATCH /titles/:id` | Its publisher | `name`, `lead_weeks`, `carton_copies`, or for staff, `category` |
| `POST /titles/:id/movements` | | `reference`, `day`, `copies` and `kind`: a `delivery` from the printer, a `shipment` or `return` with a `shop_id`, or `damage` in the warehouse. A return says how many of its copies are `damaged`. A title's references are unique: the same kind, day, shop, copies and damaged count again get 409 with `already_recorded`, and anything else 409 with `reference_in_use` |
| `GET /titles/:id/movements` | Its publisher | |
| `DELETE /titles/:id/movements/:id` | | Voids a mistake, unless that would leave too few copies somewhere |
| `GET`, `PUT`, `DELETE /shops/:id/reports/:monday` | That shop | A finished week's `sales`, each an `isbn` and `copies`. A title that's left out sold none |
| `GET`, `PUT`, `DELETE /titles/:id/reprint` | Its publisher | A reprint on order: the `copies` still to come, and `due_on`. `GET` shows them as they were put, and how many have been `delivered` since |
| `GET`, `PUT`, `DELETE /titles/:id/fade` | Its publisher | Your own figure for the title's fade, a whole `percent` from 0 to 50. It lasts until it's replaced or removed |
| `GET /titles/:id/holdings` | Its publisher | Each shop's totals and `estimated_holding` |
| `GET /titles/:id/projection` | Its publisher | The advice and its figures. `?fade_percent=`, from 0 to 50, tries a fade and saves nothing |
| `GET /projections` | Its publisher | The same for all of its books, ten at a time, each with its own fade |

### The rules, and the limits of each guess
**Holdings.** In a week that a shop didn't report, it's taken to have sold the same share of its stock as
the shops that did. With no reports, the last rate goes on, or at first that of comparable titles. A
week's sample is made up, at the earlier rate, to a fifth of all shops' stock before that week's sales,
but to at least 20 copies and at most 200.
- *Limits:* A real rush that only small shops report shows late, and 200 copies speak for a trade of any
  size. Silent shops are taken to be like the others.

**Age.** A shop's stock is new in the week of its first shipment. It's new again in a week with a
shipment, once its shipments since it was last new come to a tenth of its holding before that week's.
- *Limits:* All of a shop's stock has one age. So shipping it a tenth more hides its coming returns, and a
  smaller shipment is expected back along with the old stock.

**Returns.** Comparable titles show what share of shops' holdings comes back in a week, at each age.
They're up to 50 others in the category with 13 weeks of history, or if there aren't three, from any
category. With none, no returns are expected. If the category's titles held fewer than 50 copies at some
age, that sample is made up to 50 at the chance that titles from any category give. Those can include
the category's own.
- *Limits:* Other categories may come back at other times, and 50 copies at an age outweigh them all.

**Damage.** Comparable titles' rate is their damaged returns over their returned copies, or zero if there
are no such titles. With fewer than 50 back, a category's sample is made up to 50 at the rate of titles
from any category, and theirs is made up with sound copies. If the category borrows a chance of a return
from them at any age, it also borrows their damage rate, if that's worse. A book's own rate counts each of
its returns at once, made up to 50 copies at the comparable titles' rate. The worse of its rate and theirs
is used, for expected returns and for asks, and a doubtful fraction of a copy counts as damaged.
- *Limits:* The rate is rough while few copies are back. One rate covers every age, so another category's
  damage can count against all of a book's returns, even for an age that its shops won't reach.
- *A limit of borrowing a rate:* The day of your book's return can matter through other titles. It bears
  on the sales rate that the book teaches, and so on the stock that silent comparable titles held. In a
  category that held about 50 copies at one age, redating one return took usable returns from 5 to 55.

**Demand.** Each shop starts at the pace of its latest four weeks that count, among the last 26, and orders
what its holding can't cover. Its pace falls by the share of its stock that it's expected to return. The
pace of reorders starts at silent shops' average over the last four weeks. A week's demand is what
reporting shops order, plus the greater of what silent shops order and the pace of reorders.
- *Limits:* A silent shop's one large order looks like weekly demand, and a shop that reports is taken to
  empty its shelf before it orders. The advice can change each Monday until last week's reports are in,
  and doesn't say which are missing.

**Shortages.** A week is short if the warehouse both began and ended it empty, or with fewer than 20 copies
and less than a week's demand. Here that's the greater of all shops' paces together and the pace of
reorders, as they stood before that week. If a shop has less than one copy left after a short week's
sales, that week counts toward its pace only if it would raise it. If none of a title's shops has reported
any of the last 26 finished weeks, the same goes for a short week and the pace of reorders, which is then
the average of the latest four of those weeks that count.
- *Limits:* A book that shops have let go can look short, and be reprinted, for up to 26 weeks. One report
  from one shop has a shortage of reorders forgotten in four weeks. A long shortage wears down silent
  shops' paces if few shops report, since their holdings dwindle without running out.
- *What hides a shortage:* One lost copy or one missed report can leave a sold-out shop with an estimated
  copy, so that its pace falls to nothing and the advice is `wait`. Twenty copies in the warehouse hide
  one too, even loose ones that are less than a carton, and a Sunday's delivery does for its whole week.

**The fade.** As each projected week begins, including this one, each shop's pace and the pace of reorders
fall by the fade, rounded down to a thousandth of a copy. A projection shows the `fade_percent` that it
used, and the `measured_fade_percent`. Its `fade_from` is `query`, `setting`, `sales`, or `nothing` if no
pair counts. A *pair* is two consecutive weeks at one shop. It counts if both are among the last 13
finished weeks, were reported by that shop, and come after the week of its first shipment, and neither is
a short week that left it with less than one copy. Over all pairs, E is the earlier weeks' sales and L the
later weeks'. The measured fade is 100 × (E − L) / max(E, 100), rounded down, and kept from 0 to 20.
- *Limits:* It knows nothing of seasons or prizes, shows little while few copies are reported, and never
  projects growth. A shop that runs out or sends the book back when there's no shortage looks like a
  decline, as does one very good week when it's the oldest of the 13. One small shop can set the fade for
  all. If a shop has missed reports, whether it sold out goes by its estimated holding.

**A reprint on order.** A delivery counts toward it if it's recorded after the order, and isn't dated more
than 14 days before the day on which the order was last put. An older build saved no such day, so its
orders count a later entry whatever its date.
- *Limits:* Correcting a delivery from those 14 days uses the order up, and the order's own delivery counts
  twice if it's dated before them. Putting the order again mends either. An order that's due a day after
  the horizon doesn't stop another reprint from being advised.

**Asks and cartons.** Shops are asked if at most 25 of them can close the gap in whole cartons, allowing
for damage. A shop can spare its holding, less the horizon's sales with no fade, and less the returns
that are expected of it by then with the fade. It isn't asked until five weeks after its latest shipment
of any size, or while its own reorders count in the pace of reorders. None is asked if there are no sales
reports for the book or its comparable titles. A reprint and the total that's asked for are rounded up to
whole cartons, and shown as copies, while what a shop can spare is rounded down. Anything else may be of
any number of copies, and a carton changes no holding, weekly figure or advice to wait.
- *Limits:* Shops' loose copies aren't pooled, so a larger carton can turn an ask into a reprint, and the
  reply doesn't say so.

**Size.** A request has 30 seconds and 1 GB. A title with ten years in 5,000 shops fits, unless they all
report a sale every week, when it gets 507. A page of ten such titles can get 504, so ask for fewer.
