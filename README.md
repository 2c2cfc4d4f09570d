# Reprint or Wait

An HTTP service on Postgres that estimates how many copies of a book are unsold in shops, and tells
its publisher whether to reprint, wait for returns, or ask particular shops for their surplus.

## Running it
It needs Postgres 14 or later. `stet build` writes the program to tmp/main.

    export ADMIN_TOKEN=$(openssl rand -hex 16)
    DATABASE_URL=postgres://user:password@localhost/books tmp/main

It creates its tables, and listens on 127.0.0.1:8080 unless you set HOST or PORT. Several copies can
share a database. In this example the warehouse is empty, one shop has sold out, and another has sold
nothing:

    api() { curl -s -X "$1" "127.0.0.1:8080$2" -H "Authorization: Bearer $ADMIN_TOKEN" ${3:+--json "$3"}; echo; }
    monday() { date -u -d "$(($(date -u +%u) - 1 + 7 * $1)) days ago" +%F; }  # $1 weeks ago

    api POST /publishers '{"name":"Alder Press"}'
    api POST /shops '{"name":"Corner Books"}'
    api POST /shops '{"name":"Station Books"}'
    api POST /titles '{"publisher_id":1,"isbn":"9780306406157","name":"Low Tide","category":"crime","lead_weeks":2}'
    day=$(monday 8)
    api POST /titles/1/movements '{"reference":"P1","kind":"delivery","copies":280,"day":"'$day'"}'
    api POST /titles/1/movements '{"reference":"S1","kind":"shipment","shop_id":1,"copies":80,"day":"'$day'"}'
    api POST /titles/1/movements '{"reference":"S2","kind":"shipment","shop_id":2,"copies":200,"day":"'$day'"}'
    for n in 8 7 6 5 4 3 2 1; do
      api PUT /shops/1/reports/$(monday $n) '{"sales":[{"isbn":"9780306406157","copies":10}]}'
      api PUT /shops/2/reports/$(monday $n) '{"sales":[]}'
    done
    api GET /titles/1/projection

The reply has `"advice":"ask_shops"` and `"ask":[{"shop_id":2,"name":"Station Books","copies":60}]`.

## Routes
Each takes a bearer token, except `GET /healthz`. The distributor's staff may use them all, and
ADMIN_TOKEN is the first of those. A list takes `limit`, and `after` with the last page's `next`.

| Route | Who else | |
|-|-|-|
| `GET`, `POST /accounts` | | `name`, and a `role` of `staff`, `publisher` with a `publisher_id`, or `shop` with a `shop_id` |
| `POST /accounts/:id/token` | | Returns a token, and ends the last one |
| `DELETE /accounts/:id` | | |
| `GET`, `POST /publishers` | | `name` |
| `POST /shops` | | `name` |
| `GET /shops` | A shop sees itself | |
| `POST /titles` | | `publisher_id`, `isbn`, `name`, `category`, and `lead_weeks`, which is how long a reprint takes (1 to 52) |
| `GET /titles`, `/titles/:id` | Its publisher | Includes the copies in the `warehouse` |
| `PATCH /titles/:id` | Its publisher | `name`, `lead_weeks`, or for staff, `category` |
| `POST /titles/:id/movements` | | `reference`, `day`, `copies` and `kind`: a `delivery` from the printer, a `shipment` or `return` with a `shop_id`, or `damage` in the warehouse. A return says how many of its copies are `damaged`. A title's references are unique |
| `GET /titles/:id/movements` | Its publisher | |
| `DELETE /titles/:id/movements/:id` | | Voids a mistake, unless that would leave too few copies somewhere |
| `GET`, `PUT`, `DELETE /shops/:id/reports/:monday` | That shop | A finished week's `sales`, each an `isbn` and `copies`. A title that's left out sold none |
| `GET`, `PUT`, `DELETE /titles/:id/reprint` | Its publisher | A reprint on order: the `copies` still to come, and `due_on` |
| `GET /titles/:id/holdings` | Its publisher | Each shop's totals and `estimated_holding` |
| `GET /titles/:id/projection` | Its publisher | The `advice`, and `weeks` of demand, returns and closing stock, which is negative while orders wait |
| `GET /projections` | Its publisher | The same for all of its books, ten at a time |

## How it decides
- **Holdings.** In a week that a shop didn't report, it's taken to have sold the same share of its stock
  as the shops that did. With no reports, the last rate goes on, or at first that of comparable titles.
- **Returns.** Comparable titles show what share of shops' stock comes back in each week after a
  shipment. They're up to 50 others in the category with 13 weeks of history, or if there aren't three,
  from any category. With none, no returns are expected.
- **Damage.** Comparable titles' rate is their damaged returns over their returned copies, or over 50 if
  they've had fewer back. With no such titles it's zero. The title's own rate counts every return that
  isn't voided, whatever its day, and at once. With 50 or more copies back, it's the damaged ones over
  all of them. With fewer, the sample is made up to 50 with copies that are damaged at the comparable
  titles' rate, so one damaged copy turns 10% into 11.8%. The worse of the two rates is used, for
  expected returns and for the size of an ask, and a doubtful fraction of a copy counts as damaged.
  While few copies have come back, the rate is only a guess.
- **Demand.** Each shop keeps the pace of its last four weeks, leaving out those in which both it and the
  warehouse were empty, and orders what its shelf can't cover. Demand is never below the last four
  weeks' average of reorders.
- **Advice.** The horizon is the lead time and four weeks more. If the warehouse, usable returns and a
  reprint on order cover demand by then, it's `wait`, with a `reason`. Otherwise it's `ask_shops`, if at
  most 25 can spare the difference, allowing for damage. Otherwise it's `reprint`, with enough
  `reprint_copies` for 13 weeks past the horizon.

It knows nothing of seasons, prizes or a book's decline, and takes silent shops to be like the others.

## What's proved, and what's tested
Proved, for every input to the functions that decide:
- A shop's estimated holding is from zero to its shipments less its returns and known sales. That those
  totals match the entries is only tested.
- A return adds only its undamaged copies to the warehouse. Of the returns that are expected, no more
  count as usable than the damage rate allows.
- That rate follows the rule above, given the totals of returned and damaged copies. While fewer than 50
  of a title's copies are back, each damaged one puts it at most two percentage points above comparable
  titles' rate. Adding up those totals is only tested, and so is that a return's day doesn't matter.
- A reprint is advised only when projected demand in the horizon exceeds the warehouse's stock and the
  usable returns expected in it. Waiting is advised exactly when those and a reprint on order are
  enough, and a reprint or an ask is large enough to close the gap. The projection's figures are only
  tested.
- A shop's surplus leaves it enough for its estimated sales and expected returns, and no ask is larger
  than the surplus that's given for that shop. Passing one to the other is only tested.

The database checks on every write that the warehouse isn't overdrawn, that no shop has returned and
sold more than it was shipped, and that no reference is used twice.

Only tested: who may see what, retries and simultaneous writes, the SQL, and the replies. In a simulated
market where one shop in four reports, estimated stock is within 10% of the truth, and expected returns
within 15%, on the low side. It hasn't been tried on real sales. test/largest.py, which needs psql,
projects a title with three years in 2,000 shops, which takes about half a second. Ten years in 5,000
shops took four seconds and 500 MB.
