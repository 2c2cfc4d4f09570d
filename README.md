# Reprint or Wait

An HTTP service on Postgres that estimates how many copies of a book are unsold in shops, and tells
its publisher whether to reprint, wait for returns, or ask particular shops for their surplus.

## Running it
It needs Postgres 14 or later. `stet build` writes the program to tmp/main.

    export ADMIN_TOKEN=$(openssl rand -hex 16)
    DATABASE_URL=postgres://user:password@localhost/books tmp/main

It creates its tables, and listens on 127.0.0.1:8080 unless you set HOST or PORT. Several copies can
share a database. In this example the warehouse is empty, one shop has sold out, and another has sold
nothing:

    api() { curl -s -X "$1" "127.0.0.1:8080$2" -H "Authorization: Bearer $ADMIN_TOKEN" ${3:+--json "$3"}; echo; }
    monday() { date -u -d "$(($(date -u +%u) - 1 + 7 * $1)) days ago" +%F; }  # $1 weeks ago

    api POST /publishers '{"name":"Alder Press"}'
    api POST /shops '{"name":"Corner Books"}'
    api POST /shops '{"name":"Station Books"}'
    api POST /titles '{"publisher_id":1,"isbn":"9780306406157","name":"Low Tide","category":"crime","lead_weeks":2}'
    day=$(monday 8)
    api POST /titles/1/movements '{"reference":"P1","kind":"delivery","copies":280,"day":"'$day'"}'
    api POST /titles/1/movements '{"reference":"S1","kind":"shipment","shop_id":1,"copies":80,"day":"'$day'"}'
    api POST /titles/1/movements '{"reference":"S2","kind":"shipment","shop_id":2,"copies":200,"day":"'$day'"}'
    for n in 8 7 6 5 4 3 2 1; do
      api PUT /shops/1/reports/$(monday $n) '{"sales":[{"isbn":"9780306406157","copies":10}]}'
      api PUT /shops/2/reports/$(monday $n) '{"sales":[]}'
    done
    api GET /titles/1/projection

The reply has `"advice":"ask_shops"` and `"ask":[{"shop_id":2,"name":"Station Books","copies":60}]`.

## Routes
Each takes a bearer token, except `GET /healthz`. The distributor's staff may use them all, and
ADMIN_TOKEN is the first of those. A list takes `limit`, and `after` with the last page's `next`.

| Route | Who else | |
|-|-|-|
| `GET`, `POST /accounts` | | `name`, and a `role` of `staff`, `publisher` with a `publisher_id`, or `shop` with a `shop_id` |
| `POST /accounts/:id/token` | | Returns a token, and ends the last one. Not for the admin's account |
| `DELETE /accounts/:id` | | |
| `GET`, `POST /publishers` | | `name` |
| `POST /shops` | | `name` |
| `GET /shops` | A shop sees itself | |
| `POST /titles` | | `publisher_id`, `isbn`, `name`, `category`, and `lead_weeks`, which is how long a reprint takes (1 to 52). `carton_copies` is how many copies a carton holds, from 1 to 1,000, and is 1 if it's left out |
| `GET /titles`, `/titles/:id` | Its publisher | Includes `carton_copies`, and the copies in the `warehouse` |
| `PATCH /titles/:id` | Its publisher | `name`, `lead_weeks`, `carton_copies`, or for staff, `category` |
| `POST /titles/:id/movements` | | `reference`, `day`, `copies` and `kind`: a `delivery` from the printer, a `shipment` or `return` with a `shop_id`, or `damage` in the warehouse. A return says how many of its copies are `damaged`. A title's references are unique: the same kind, day, shop, copies and damaged count again get 409 with `already_recorded`, and anything else 409 with `reference_in_use` |
| `GET /titles/:id/movements` | Its publisher | |
| `DELETE /titles/:id/movements/:id` | | Voids a mistake, unless that would leave too few copies somewhere |
| `GET`, `PUT`, `DELETE /shops/:id/reports/:monday` | That shop | A finished week's `sales`, each an `isbn` and `copies`. A title that's left out sold none |
| `GET`, `PUT`, `DELETE /titles/:id/reprint` | Its publisher | A reprint on order: the `copies` still to come, and `due_on`. `GET` shows them as they were put, and how many have been `delivered` since |
| `GET`, `PUT`, `DELETE /titles/:id/fade` | Its publisher | Your own figure for the title's fade, a whole `percent` from 0 to 50. It lasts until it's replaced or removed |
| `GET /titles/:id/holdings` | Its publisher | Each shop's totals and `estimated_holding` |
| `GET /titles/:id/projection` | Its publisher | The `advice`, and `weeks` of demand, returns and closing stock, which is negative while orders wait. `?fade_percent=`, from 0 to 50, tries a fade and saves nothing |
| `GET /projections` | Its publisher | The same for all of its books, ten at a time, each with its own fade |

## How it decides
- **Holdings.** In a week that a shop didn't report, it's taken to have sold the same share of its stock
  as the shops that did. With no reports, the last rate goes on, or at first that of comparable titles.
  A week's sample is made up, at the earlier rate, to a fifth of all shops' estimated stock before that
  week's sales, but to at least 20 copies and at most 200. This is a guess: a real rush that only small
  shops report shows late, and 200 copies speak for a trade of any size.
- **Age.** A shop's stock is new in the week of its first shipment. It's new again in a week with a
  shipment, once all of its shipments since it was last new come to at least a tenth of its estimated
  holding before that week's. Its age counts from then. This is a guess: all of a shop's stock has one
  age. So shipping it a tenth more still hides its coming returns, and a smaller shipment is expected
  back along with the old stock.
- **Returns.** Comparable titles show what share of shops' stock comes back in a week, at each age of
  that stock, which is estimated just as their own holdings are. They're up to 50 others in the category
  with 13 weeks of history, or if there aren't three, from any category. With none, no returns are
  expected. If the category's titles held fewer than 50 copies at some age, that sample is made up to 50
  at the chance that titles from any category give. Those are the ones that would be used if the category
  had too few, so they can include its own. This is a guess: other categories may come back at other
  times, and 50 copies at an age outweigh them all.
- **Damage.** Comparable titles' rate is their damaged returns over their returned copies. With fewer
  than 50 back, a category's sample is made up to 50 at the rate of those titles from any category, and
  theirs is made up with sound copies. With no such titles it's zero. If the category's sample of stock is
  made up at any age at which those titles give a chance of a return, the worse of its rate and theirs
  is used. This is a guess: one rate covers every age, so another category's damage can count against
  all of a book's returns, even if the age that was made up is one that its shops won't reach.
  Borrowing a rate also lets the day of your book's return matter. That day bears on the sales rate that
  the book teaches, and so on the stock that silent comparable titles held. In a category that held about
  50 copies at one age, redating one return took a book's usable returns from 5 to 55.
  The title's own rate counts every return that isn't voided, whatever its day, and at once. With 50 or
  more copies back, it's the damaged ones over all of them. With fewer, the sample is made up to 50 with
  copies that are damaged at the comparable titles' rate, so one damaged copy turns 10% into 11.8%. The
  worse of the two rates is used, for expected returns and for the size of an ask, and a doubtful
  fraction of a copy counts as damaged. While few copies have come back, the rate is only a guess.
- **Demand.** Each shop starts at the pace of its latest four weeks that count, among the last 26, and
  orders what its shelf can't cover. Its pace falls by the share of its stock that it's expected to
  return. A shop *reports* if it has reported any of the last four finished weeks. The *pace of reorders*
  starts at the other shops' average over the last four weeks. A week's demand is what reporting shops'
  shelves can't cover, plus the greater of what the others' can't cover and the pace of reorders. This is
  a guess: a silent shop's one large order still looks like weekly demand, and a shop that reports is
  taken to empty its shelf before it orders.
- **The fade.** As each projected week begins, including this one, each shop's pace and the pace of
  reorders fall by the fade, and are rounded down to a thousandth of a copy. It only looks ahead, so it
  changes no holding, starting pace, short week or damage rate, and nothing that a title teaches. A
  projection shows the `fade_percent` that it used, and `fade_from`: the `query` if that has one, or else
  your `setting`, or else the measure, which is from `sales`, or from `nothing` if no pair counts. It
  always shows the `measured_fade_percent` too, so that you can see when a setting is out of date.
- **The measured fade.** A *pair* is two consecutive weeks at one shop. It counts if both are among the
  last 13 finished weeks, were reported by that shop, and come after the week of its first shipment, and
  neither is a short week after whose sales it had less than one copy left. Over all pairs, E is the
  earlier weeks' sales and L the later weeks'. The fade is 100 × (E − L) / max(E, 100), rounded down, and
  kept from 0 to 20. This is a guess: it can't tell a season from a decline, shows little while few
  copies are reported, and never projects growth. A shop that runs out or sends the book back while the
  warehouse isn't short looks like a decline too. If a shop has missed reports, whether it sold out goes
  by its estimated stock.
- **Shortages.** The warehouse is *short* in a week if it both began and ended it empty, or with fewer
  than 20 copies and less than a week's demand. That demand is the shops' paces added up, or the pace of
  reorders if that's more, as they stood before that week, so the four weeks before it say which shops
  report. If a shop has less than one copy left after a short week's sales, that week counts toward its
  pace only if it would raise it. This is a guess: a book that shops have let go can look short while a
  few copies are left, for up to 26 weeks, and 20 copies hide a shortage however many are wanted.
- **Shortages with no reports.** If none of a title's shops has reported any of the last 26 finished
  weeks, a short week counts toward the pace of reorders only if it would raise it. That pace is then a
  quarter of the reorders in the latest four weeks that count, among those 26. This is a guess too:
  nothing shows whether shops still want the book, so a reprint can be advised for 26 weeks after they've
  stopped. And one report from one shop is enough to have the shortage forgotten in four weeks.
- **A reprint on order.** A delivery counts toward it if it's recorded after the order, and isn't dated
  more than 14 days before the day on which the order was last put. This is a guess: correcting an
  earlier delivery from those 14 days still uses the order up, and the order's own delivery counts as
  both stock and still to come if it's dated before them. Putting the order again mends either. An order
  that was saved with no such day counts a later entry whatever its day, until it's put again.
- **Advice.** The horizon is the lead time and four weeks more. If the warehouse, usable returns and a
  reprint on order cover demand by then, it's `wait`, with a `reason`. Otherwise it's `ask_shops`, if at
  most 25 can spare the difference in whole cartons, allowing for damage. Otherwise it's `reprint`, with
  enough `reprint_copies` for 13 weeks past the horizon. A shop can spare its holding, less the horizon's
  sales at its *unfaded* pace, and less the returns that are expected of it by then with the fade. It
  isn't asked while any of its own reorders are in the four weeks that give the pace of reorders.
- **Cartons.** A reprint is rounded up to whole cartons, and so is the total that's asked for, after
  allowing for damage. Both are shown as copies. What a shop can spare is rounded down, so a larger
  carton can turn an ask into a reprint, and shops' loose copies aren't pooled. Movements, reports and a
  reprint on order may be of any number of copies, and loose copies count as stock. A carton changes no
  holding, no weekly figure and no advice to wait.

## Other limits
- **One lost copy or one missed report can hide a shortage.** Either can leave a sold-out shop with an
  estimated copy. Its empty weeks then count, its pace falls to nothing, and the advice can be `wait`.
- A long shortage wears down silent shops' paces if few shops report, since their estimated stock
  dwindles without running out.
- A delivery on a Sunday makes that whole week count as supplied. And a warehouse that ships whole
  cartons may be left with 20 loose copies, and so never look short.
- The advice can change each Monday until last week's reports are in, and doesn't say which are missing.
- One small shop can set the fade for all, if no other reports. One very good week looks like a steep
  fade when it's the oldest of the 13.
- A reprint on order that's due a day after the horizon doesn't stop another from being advised.
- A reply doesn't say when shops' loose copies would have saved a reprint.
- A page of `/projections` has 30 seconds. Ten titles that each have ten years in 5,000 shops get 504,
  so ask for fewer, as with `?limit=5`.
- It knows nothing of seasons or prizes, and takes silent shops to be like the others.

## What's proved, and what's tested
The numbers are those of the rules in NOTES.md.

**Proved.** These hold for every answer that's given, though a request can still fail. The proofs cover
the calculations, and not the SQL that reads and saves the records, sorting those by shop and week, or a
reply's JSON, names and dates. Those are only tested.

The advice is proved to follow from the estimates, and not that the estimates are right. These are only
tested: where a shop's holding falls within its limits, its starting pace, its stock's age, the weeks since
its last shipment, its part of the starting pace of reorders, the copies that comparable titles held and
returned at each age, and how much of a reprint is still to come, and when.
- **Holdings (1).** A shop's estimated holding is never negative, and never more than its shipments less
  its returns and known sales, as they're shown beside it.
- **Totals (1, 2, 6).** If the warehouse's count and a shop's totals match their entries, they still do
  after a movement, a void or a corrected report. A return adds only its undamaged copies to the
  warehouse. A total is refused only if it would be impossible or over the limit.
- **Damage (2, 7, 8).** Expected returns count as usable only after the damage rate is taken off. That
  rate follows the rule above, and counts each of the title's returns, whatever its day. While fewer than
  50 copies are back, each damaged one puts it at most two percentage points above comparable titles'
  rate. It's never below their rate, and if other titles raised the chance of a return at any age, it's
  never below those titles' either. This is less than rule 2: each rate is pooled over titles and ages,
  so it can be lower than that of the one title whose returns came at some age.
- **Comparable titles.** A title's age is counted from its first shipment. The damage that it teaches
  counts each shop's returns, from the week of that shop's first shipment to the last finished week. The
  chances of a return and the damage rate are worked out from the chosen titles' totals, made up to 50
  copies if there are fewer. Which titles are chosen, which rates make up the 50, which sales rate a
  study borrows, and saving what a title teaches are only tested.
- **Advice (3).** You're told to wait exactly when the horizon's last week doesn't end short, and the
  `reason` fits the figures. A reprint is advised only when `demand_in_horizon` is more than the
  `warehouse` and `usable_returns_in_horizon` together. It's enough for the horizon's last week and the
  13 after it. An ask is enough for the horizon's last week, after damage, but only if all of the
  expected returns still come too. With any advice, earlier weeks may be short.
- **The weekly figures (3, 14).** Each week's demand and returns follow the rules above, from the estimates
  and the `fade_percent` that's shown. Each `closing_stock` follows from the one before, and the
  horizon's totals are the sums of its weeks. A shop that has reported any of the last four finished
  weeks adds to a week's demand just what its estimated shelf can't cover. That it has no part in the pace
  of reorders is checked whenever an estimate is made.
- **Asks (4).** No shop is asked twice, or for no copies. Whatever the fade or the carton, an ask leaves
  the shop's estimated holding enough for the horizon's sales at its unfaded pace, and for the returns
  that are expected of it by then. No shop that's asked has a part in the pace of reorders.
- **Cartons (13).** A reprint, and each ask, is a whole number of the title's cartons. With one carton
  fewer, the reprint, or the asks together, wouldn't be enough. Which shops are asked, how many cartons
  each is asked for, and that you're told to ask and not to reprint when that would do, are only tested.
- **The fade (11).** A figure that you try comes first, then your setting, and then the measured fade, and
  `fade_from` says which was used. The measured fade follows the formula above. At each shop, just the
  pairs that the rule names count, so its sales in a short week that left it sold out make no difference.
  Finding which of its weeks were reported, or were short and left it sold out, and adding up all shops'
  pairs, are only tested.
- **Access (5).** Every route is for staff alone, except `/healthz`, and those in the `open_routes` list
  in src/main.stet, which need a token. Who counts as staff, and that a publisher or a shop sees only its
  own records, are only tested. The rates that are learned from other titles depend only on their pooled
  totals, and on the rates that make up the 50. That hides nothing if there's just one such title.

**Checked at run time.** The database refuses any write, from any program, that would overdraw the
warehouse, use a reference twice, or leave a shop's totals with more returned and sold than shipped. It
also keeps the warehouse's count, and a shop's shipments and returns, equal to the sums of the movements.
It doesn't check a shop's total of known sales against its reports, so SQL can store a sale that the API
would refuse. The server checks that total whenever it makes an estimate. If it's wrong, that title's
holdings and projection get 500, and so does the page of `/projections` that has it.

**Only tested:**
- **Who may see what (5).** Every route, including staff's and any new one, is tried as another party,
  in each role, and after an account is removed. A publisher's replies are the same, byte for byte,
  whether or not another has a new book, and for two sets of comparable titles with the same rates. A
  shop's are the same whatever another reports. NOTES.md says what ids and rates give away.
- **That each entry counts once (6),** against a plain list of entries, and with repeats, simultaneous
  writes, lost replies and crashes.
- **That only a repeat gets `already_recorded` (10),** with entries that differ in each field, sent in
  turn and at once.
- **Shortages (9).** Both paces are compared with a slow model of the rules after each week of generated
  histories, and a short week is added to others to see that no sold-out shop's pace falls. Just one
  step is proved: adding a week that's marked as capped by a shortage doesn't lower a pace.
- **Whose reorders count (4, 14).** That model gives each shop's part of the pace of reorders. Each
  week's demand is also worked out again for generated shops, with any shipments and reports.
- **A stock's age,** and the ages that a title teaches, against a slow model on generated shipments. Extra
  copies that come to under a tenth of an unsold stock put off none of its returns.
- **What a title teaches** goes by the stock that its holdings show, a week after comparable titles' sales
  rate changes, and its own sales rate stays the same. That's tried on generated shops and rates.
- **Which weeks count toward the fade (11).** All shops' pairs are compared with a slow model on generated
  histories, some with shortages and some with missed reports. A book that sells steadily until a
  shortage shows no fade.
- **That a fade changes nothing else (12).** Holdings, movements, what a title teaches and another title's
  projection are compared before and after one is set, tried and removed.
- **Which shops are asked for cartons, and when a reprint is advised instead (13),** against a slow model
  that takes one carton at a time, with a carton of 1 and with others. A title's holdings and its advice
  to wait, with the weekly figures, are compared before and after its carton is changed.
- **A week's sample, and which deliveries count toward an order,** against the rules above, on generated
  cases.
- **The estimates.** In a simulated market where one shop in four reports, estimated stock is within 10%
  of the truth, and expected returns within 15%, on the low side. It hasn't been tried on real sales.
- **Size.** test/largest.py, which needs psql, projects a title with three years in 2,000 shops, which
  takes about half a second. Ten years in 5,000 shops took four seconds and 500 MB, and recording one of
  its movements took 7 ms, or 25 ms once 93,000 of its returns had damage. If all 5,000 shops report a
  sale every week, it needs over the limit of 1 GB, and gets 507. A warehouse that held from 1 to 19
  copies for all ten years added half a second, and studying that title then took 3 s of the 10 s of
  processor time that a study may use.
