# Notes
README.md explains the terms, and gives the rules by which the estimates are made.

## What must always hold
1. A shop's estimated holding is never negative, and never more than its shipments less its returns
   and known sales.
2. A damaged copy never counts as supply, whether it's back already or only expected. Returns that are
   learned from titles of any category are expected with at least those titles' damage rate.
3. I'm told to reprint only when projected demand exceeds my warehouse stock and the usable returns
   that are expected in time, which is within the title's lead time and four weeks more.
4. Whatever the fade or the carton, no shop is asked for copies that it would sell within the horizon at
   its unfaded pace, or that are already expected back by then. Nor is it asked for any while its own
   reorders count as demand.
5. A publisher sees only its own books, and a shop only its own reports.
6. Each shipment, return and sale counts once, even if it's sent twice or along with others, and the
   warehouse never ships copies that it doesn't have.
7. For a given damage rate of comparable titles, the day on which a return of my book is dated makes no
   difference to its damage rate.
8. While fewer than 50 copies of my book are back, each damaged one raises its damage rate by at most
   two percentage points above the comparable titles' rate.
9. A short week never lowers a sold-out shop's pace, except by making earlier weeks too old to count.
10. I get `already_recorded` only when that very entry is on record.
11. A short week that leaves a shop sold out never counts toward my book's fade.
12. A fade that I set or try changes nothing but that title's projection.
13. Every reprint that's advised, and every ask, is a whole number of cartons. The rounding never leaves
    me short, and adds less than one carton to a reprint, or to the total that's asked for.
14. A shop that reports adds to demand only what its shelf can't cover.
15. README.md's example never changes a record that I already had, whatever my settings, and even while
    my service is running. It gives the answer that README.md shows, however often I run it.

## Other rules
- Days are in UTC. A movement's day is from 2000-01-03 to today.
- Entries may be made in any order of their days. Only the totals so far have to add up.
- If a shop reports more for a week than it had by then, going by its entries' days, those sales count
  for that shop and its stock, but are left out of that week's sample. A title's history begins with
  its first shipment.
- An entry that would have a shop sell or return more than it was shipped is refused, until staff
  record the missing shipment or correct the wrong entry.
- Other publishers' titles teach return timing and damage as pooled rates, and aren't named. A rate may
  be pooled from one title, and if that has had under 50 copies back, its counts can be worked out.
- Titles and movements are numbered across all publishers, so the gaps in a publisher's own ids show how
  many were entered for the rest.
- An import or a repair in SQL has to change movements and their totals in one transaction. The server
  won't start on an older database whose totals differ from its movements.
- A warehouse's stock, and one shop's shipments of one title, are each at most 1,000,000,000 copies.
- A publisher's, a shop's or a title's name has 1 to 200 characters, and isn't blank. No two publishers
  or two shops share one. An account's has 1 to 100, and may be another's too.
- The admin's account can't be removed, and its only token is ADMIN_TOKEN.
- A report is saved whole or not at all. It has at most 10,000 lines, and its refusal names one ISBN
  that's at fault. An unknown ISBN is refused just as one that the shop was never sent. A line of 0
  copies is dropped, even for an unknown ISBN, and the rest read back in order of ISBN.
- Estimates are kept in thousandths of a copy and rounded when they're shown, so the shops' holdings
  may not add up exactly to their total.
- What a title teaches is worked out within about five minutes of its being added, by the API or in
  SQL, and of a change to its movements or sales by the API. Anything else, such as a report that it
  sold none, or a change in comparable titles' sales rate, counts within a week. Its own holdings and
  advice follow any change at once.
- The sales rate that a title teaches goes by its own records alone, as if none of its copies sold until
  a shop reported.
- A title has one reprint on order at a time, due within 730 days. If it's late, it's expected this
  week, and after four weeks, not at all. More may be delivered than was ordered.
- Returns are expected as a share of what a shop still holds. So some are expected this week even if it
  has already sent some, and meeting an ask can lead to a smaller one.
- A shop that returns all of its copies is expected to order again, at its earlier pace less the fade.
- Whether a short week raises a pace is judged against the earlier weeks that are still among the last
  26. So a shop that sold all it got is remembered for 26 weeks from its last sale.
- A title's shops are those that have been shipped it. Any report of theirs counts, for whether that
  shop reports and for the pace of reorders, even if it's for a week before they had the title. One that
  leaves the title out is a week with no sales, for the fade too.
- Of more than 50 comparable titles, the newest with a year of history come first, and then the oldest
  of the rest. A change of category counts at once.
- A sales rate that's learned from under 50 of comparable titles' copies is scaled down. So is a chance
  of a return that's learned from under 50 copies of titles from any category.
- Comparable titles' rates leave out returns that are dated in the week of their last study, or before
  the week of that shop's first shipment.
- A damage rate is rounded up to a millionth, so at a third, 59 of 90 expected returns are usable.
- A publisher sees each shop's name and known sales for its own books.
- An empty `fade_percent` gets 400. `GET /projections` ignores that option, whatever its value.
- Shops are asked in order of the copies that they can spare, loose ones included, and then of their ids.
