# Reviews

## 2027-01-09, of 6fe1a06
**I found one bug.** The code is as it was for the last review, so I looked where that didn't. I ran
the built server on Postgres.
- I compared what a title teaches with the holdings that are shown for it, and tried ordinary trade
  events: advance copies, replacements, a special order, and restocking after a reprint.
- I upgraded a database from the first release (fede5b4), with that build still running, and then dumped
  and restored it. Nothing was lost, and the database still refused a wrong total.
- I cut the database's connections 125 times during 3,000 writes, and retried each 503. Each counted once.
- An `Idempotency-Key` gave nobody another party's reply, and didn't work for a removed account.
- After reports on 10,000 titles in 200 shops, all of them had been studied in six minutes. Of forty
  such reports at once, seven got 503, none was half saved, and a delivery waited 24 s.

### Bugs
1. **Titles with no sales reports teach too few returns, which brings a needless reprint.** All of these
   titles are in one category, and no shop reports unless it says so.
   - *Input.* One title was shipped 1,000 copies 13 weeks ago, and its shop reported 100 sold that week.
     So the other titles are taken to sell 10% of their stock a week. Three of them were each shipped
     10,000 to another shop 18 weeks ago, and `/holdings` shows 1,501 left of each. Record a return of
     those 1,501 for each, dated last week, and let them be studied. My book has a lead time of 2 weeks
     and an empty warehouse. One shop was shipped 10,000 of it 17 weeks ago, and another 200 in each of
     the last five finished weeks, so demand in the horizon is 1,200.
   - *The right answer* is `wait` with `returns_will_refill`, and 1,449 usable returns. README.md says
     that comparable titles show "what share of shops' stock comes back", and that with no reports, that
     stock sells at comparable titles' rate. By the service's own estimate, all of the stock came back
     at this age. It does give that answer if the three titles' shop reports the very sales that had
     been estimated for it, which changes no holding.
   - *The program* expects 218 returns, and advises a reprint of 3,899. It learns that 15% comes back, as
     if none of the 10,000 had been sold, and then takes 15% of what my shop has left after its sales.

   It also turned `wait` into `reprint` for a book whose own shops all report. A comment in
   src/study.stet suggests that the shortcut was chosen, but neither README.md nor NOTES.md mentions it.

### For the owner to decide
Each of these follows a rule in README.md or NOTES.md, and the worst are first. The last review's ten
are still open too. A reprint takes two weeks, and shops report every week, unless it says otherwise.

*The owner has since decided them all. The bug and points 1 to 3 are mended, and the rest stay as they are.*

1. **Any large second shipment is taken for weekly demand, even if shops report that it's unsold.**
   - *Advance copies.* Ten shops were each shipped 500 three weeks ago, which emptied the warehouse, and
     each sells 5 a week. The advice is `wait`. If one of each shop's copies went three weeks before the
     rest, it's to reprint 23,703, with 4,850 unsold in shops.
   - *Replacements.* A shop was shipped 1,000 and sells 5 a week, and the warehouse has 1,500. Two weeks
     ago it returned 900 damaged, and was sent 900 more. `wait` becomes a reprint of 3,675.
   - *Restocking after a reprint.* A sold-out shop sold 100 a week, and the advice was to reprint 1,900.
     They came last week, and the shop took 1,500 and sold 100. The advice is to reprint 6,725 more.
2. **One extra copy hides all of a shop's coming returns.** Comparable titles had 800 of 1,000 back after
   17 weeks. Slow has had 1,000 unsold for 15 weeks, and Busy is sold out at 100 a week. The advice is
   `wait` with `returns_will_refill`. If Slow is sent one copy this week, as for a customer's order, all
   of its stock counts as new. No returns are expected in time, and the advice is to reprint 1,700.
3. **A shop can be asked for copies to fill its own orders.** The only shop never reports, and ordered 100
   a week for 20 weeks, until the warehouse ran out. Comparable titles sell 2% of their stock a week. Four
   weeks after its last shipment, the advice is to reprint 1,900. After five, it's to ask that same shop
   for 600, since it's estimated to hold 1,502, although its reorders are the whole demand.
4. **A delivery on a Sunday makes the whole week count as supplied.** A shop that sold 100 a week has been
   sold out for four weeks, and 500 copies have just reached the empty warehouse. If they came this
   Monday, the advice is to reprint 1,400. If they came the day before, the shop's empty week counts,
   demand is 450 and not 600, and the advice is `wait` with `enough_stock`.
5. **A full page of the largest titles never loads.** With ten titles that each have ten years in 5,000
   shops, a quarter of which report, `GET /projections` got 504 after 30 s on both tries. Each title alone
   takes about 4 s, and `?limit=5` took 19 s.

## 2027-01-09, of fdf44f4
**I found no bug.** I read the code and its claims, and ran the built server on Postgres.
- 240 random titles, with misdated and voided entries, corrected reports, comparable titles, fades,
  cartons and reprints on order, all matched a separate model that I wrote after reading the code.
- Odd cartons, fades, text, dates and paging gave no 500. Strangers and other parties were refused.
- I raced 5,600 requests across two servers, and killed and restarted one. There was no 500, lost
  entry or wrong total. Forty reports of 2,000 lines, sent at once, were all saved in 9 s.
- Three titles whose studies fail didn't hold up the other 1,997. A page of six titles, each with ten
  years in 5,000 shops, took 13 s. I didn't try ten, which could come near the time limit of 30 s.

### For the owner to decide
Each of these follows a rule in README.md or NOTES.md, but could cost a publisher sales or a printing.
The worst are first, and I've left out what the last review's list settled. A reprint takes two weeks.
The warehouse is empty, and shops report every week, unless it says otherwise.

*The owner has since decided them all. Point 2 is mended, and the rest stay as they are.*

1. **One missed report, or one unsold copy, hides a shortage.** Twelve weeks ago a shop was shipped 80.
   It sold 10 a week, and has been sold out for four weeks, so the advice is to reprint 190. If just
   its second week's report is missing, it's estimated to have a copy left. Its empty weeks then count,
   demand is 0, and the advice is `wait` with `enough_stock`. It's the same if it was shipped 81, and
   one copy was lost or stolen. Then one empty week is enough to cut the reprint from 189 to 57.
2. **Returns that were learned from damaged copies can all count as usable.** README.md allows this,
   but rule 2 in NOTES.md reads as if it didn't. Three titles in another category each had 800 of 1,000
   back after 17 weeks, all damaged. My category's three are 14 weeks old. My book is 15 weeks old, with
   one shop sold out at 10 a week and another holding 200, and the advice is to reprint 190. Once one
   of my category's titles has had 50 sound copies back, at two weeks old, 160 usable returns are
   expected, going by the other category alone. The advice is `wait` with `returns_will_refill`.
3. **One small shop sets the fade for the whole trade.** A silent shop has reordered 1,000 a week, and
   the warehouse has 3,000. The only shop that reports sold 5 in each of the last four weeks, and the
   advice is to reprint 16,000. If it sold 25, 25, 5 and 5, which is more, the fade is 20% for all
   shops, and the advice is `wait` with `enough_stock`.
4. **A shortage wears down silent shops' paces.** Twenty shops were each shipped 80. One reports, and
   sold 10 a week until it had none. The advice is then to reprint 2,860. After four more weeks of
   shortage it's 1,477, and after eight, 504. The others' estimated stock dwindles, but stays over a
   copy, so their falling sales count. With one reporting shop in four, the reprint holds steady.
5. **One good week looks like a steep fade, 13 weeks later.** A shop has sold 100 a week for 16 weeks
   and has none left. The warehouse has 300, and the advice is to reprint 1,600. If it sold 400 in one
   of those weeks, as at a signing, that's unchanged when the week is 12 or 14 weeks ago. When it's 13
   weeks ago, the fade is 20%, and the advice is `wait` with `enough_stock`.
6. **Less than a carton of loose copies hides a shortage.** A book comes in cartons of 24. A shop that
   sold 120 a week has been sold out for four weeks. With 19 copies in the warehouse, the advice is to
   reprint 2,280. With 20 or 23, demand is 0, and it's `wait` with `enough_stock`. This is the known
   limit of 20, but a warehouse that ships whole cartons may often be left with that many.
7. **The advice can change each Monday, until the reports are in.** Busy was shipped 80 and has sold 10
   a week, Slow has sold none of 200, and the warehouse has 40. Slow is asked for 20. Until Busy's
   report for last week comes, demand is 35 or 36 and not 60, and the advice is `wait` with
   `enough_stock`. Nothing in the reply says that reports are missing.
8. **One empty report makes a shortage be forgotten.** A silent shop reordered 100 a week until the
   warehouse ran out, four weeks ago, and the advice is to reprint 1,900. If a shop that has one copy
   sent one report 20 weeks ago, before the book was out, it's `wait` with `enough_stock`.
9. **A large order that's due a day after the horizon brings a second reprint.** A sold-out shop sold
   100 a week, and 5,000 are on order. If they're due on the horizon's last day, the advice is `wait`.
   A day later, it's to reprint 600.
10. **A carton can turn an ask into a reprint.** The gap is 60, and a shop has 70 and has never sold
    one. With a carton of 1 it's asked for 60, and with 24 the advice is to reprint 192. It's the same
    if ten such shops have 23 each. The reply doesn't say that loose copies would have done.

## 2027-01-09, of 9aad0b1
I read the code and its claims against SPEC.md, and ran the built server on Postgres. I tried odd
text, dates and paging, misdated and corrected entries, each gap that README.md or NOTES.md names,
and ten years of history in 5,000 shops. I also raced 4,000 requests across two servers and killed
one, which gave no 500, deadlock or wrong total. In most examples, a reprint takes two weeks.

### Bugs, all fixed
1. **A sale that's dated before its shipment sold out every silent shop.** Two shops were shipped 100
   and 1,000 copies, and the first reported 20 sold, for the wrong year. Both were estimated to hold
   none, and the advice was to reprint 20,520. A shipment that's dated a week late gave 11,020. The
   report says nothing about what share of a stock sells, so they now hold 80 and 1,000. Such a report
   also made a new title pass for a year old, and took another publisher's expected returns from 65
   to 0.
2. **Staff could keep their access after being removed.** `POST /accounts/1/token` gave any of them a
   second token for the admin's account. It outlasted their own account, and a change of ADMIN_TOKEN.
   It now gets 409, and any such token is ended.
3. **A title that was imported in SQL was never studied,** until the API changed it, so it taught no
   other title about returns. NOTES.md promised a study every week.

### For the owner to decide
Each of these follows a rule in README.md or NOTES.md, and SPEC.md doesn't settle it, so I left it.
The worst are first.

*The owner has since decided them all. Points 1 to 5 and 10 are mended, and the rest stay as they are.*

1. **One stray copy hides a shortage.** A shop that sold 10 a week has been sold out for four weeks,
   and the advice is to reprint 190. If another shop sent back one sound copy five weeks ago, it's
   `wait` with `enough_stock`, since the warehouse wasn't empty. It could count as empty while it has
   less than a week's sales, but then a book that shops have let go could be reprinted.
2. **With no sales reports, a shortage is forgotten in four weeks.** A shop reordered 100 a week until
   the warehouse was empty. The advice is to reprint 1,900, and four weeks later `enough_stock`, with
   no stock. Reorders could be remembered for 26 weeks, as sales are, with the same risk.
3. **Correcting an old delivery uses up a reprint on order.** With 280 on order, staff entered the first
   printing again with the right day, and voided the old entry. `wait` became a reprint of 665. Putting
   the order again mends it. Counting only deliveries that are dated after the order would too, but
   then one that's entered late could count as both stock and still to come.
4. **One small shop can speak for the whole trade.** The only shop that reports sells its 20 copies in
   a week. A silent shop's 1,000 are then taken as sold too, and the advice is to reprint 19,380. The
   sample could have to be a share of all shops' stock, and not just 20 copies.
5. **Young comparable titles hide later returns.** A book that was shipped 15 weeks ago expects 65 back,
   going by older titles. Once three titles in its category are 13 weeks old, it expects none. Ages
   that they haven't reached could be learned from all titles.
6. **A single comparable title gives its counts away.** Another publisher's had 17 back, 3 of them
   damaged. My projection showed rates of 34% and 6%, which are those counts over 50. Needing three
   titles of other publishers would blur them, but leave a small distributor with no expected returns.
7. **Returns that have come this week are partly expected again.** A shop with 100 copies was expected
   to return 50 this week, and did. Another 25 were then expected, and `ask_shops` became `wait` until
   Monday. This week's forecast could be reduced by what has already come.
8. **Meeting an ask can lead to another.** A shop with 100 copies was expected to return 50, and was
   asked for 10 more. Once it had sent those, 45 were expected, and it was asked for 5. An ask could be
   made larger to allow for that.
9. **A shop that returns all of its copies is expected to order them again,** at its earlier pace.
   Returning its last 100 raised demand by 100. That keeps a return from hiding demand, but is wrong
   for a shop that has dropped the book.
10. **A different entry with a used reference looks like a repeat.** Two shops' returns were both
    numbered RN-1, and the second got `already_recorded`. A client that takes that for success loses
    it. It could have a code of its own.
11. **A shop can be asked for copies that are due back just after the horizon.** It was asked for 60 of
    its 70, when 35 were expected a week too late. That seems right, since the asking brings them in time.
12. **Ids show how busy other publishers are.** My titles got 10 and 16 when others added five between.
13. **One title can fail a page of `/projections`.** If all of 5,000 shops report a sale every week for
    ten years, that title gets 507, and so does its page. One whose known sales were changed in SQL
    without their total gets 500. A page could show an error for that title alone.
