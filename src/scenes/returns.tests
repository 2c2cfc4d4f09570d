// When copies are expected back, going by comparable titles.
import keys
import server/scenarios { Reply }
import ../main { server_keys, with_server }
import ./helpers/checks {
  expect_learned_from, expect_refill, expect_reprint, expect_returns, usable_returns,
}
import ./helpers/requests {
  Party, add_publisher, add_shop, admin, move, projection_of, report, wait_for_studies,
}
import ./helpers/setups {
  add_comparables, add_half_returned, add_mostly_returned, empty_warehouse, sold_out, stocked_title,
  supply, trade_of, unsold,
}

with scenarios
with Keys, keys.KeyChecks = server_keys()

// ## Which titles are comparable

test "timing comes from the title's category, once that has enough titles" {
  with_server(() => {
    trade = empty_warehouse(overstock: 200)
    add_half_returned("poetry", 2, age: 10)
    wait_for_studies()
    expect_learned_from(trade.projection(), "all_titles", titles: 2)
    expect usable_returns(trade.projection()) == 100

    // These come back in the first week past the horizon.
    add_half_returned("crime", 3, age: 14)
    wait_for_studies()
    reply = trade.projection()
    expect_learned_from(reply, "category", titles: 3)
    expect usable_returns(reply) == 0
    expect reply.int_at("weeks.6.usable_returns") == 100
  })
}

test "the 50 comparable titles are the newest that have a year of history" {
  set_time_limit(120s)
  with_server(() => {
    for weeks_ago in [53, 51] { _ = add_comparables("crime", 1, 10_000, weeks_ago) }
    add_comparables("crime", 50, 100, weeks_ago: 52).send_back(50, weeks_ago: 35)
    title = stocked_title([add_shop("Corner")], 200, weeks_ago: 15)
    wait_for_studies()
    expect_learned_from(projection_of(title), "category", titles: 50)
    expect usable_returns(projection_of(title)) == 100
  })
}

test "a title that changes its category learns from the new one at once" {
  with_server(() => {
    add_comparables("crime", 3, 100, weeks_ago: 30).send_back(50, weeks_ago: 13)
    add_comparables("poetry", 3, 100, weeks_ago: 30).send_back(20, weeks_ago: 13)
    title = stocked_title([add_shop("Corner")], 200, weeks_ago: 15)
    wait_for_studies()
    expect usable_returns(projection_of(title)) == 100

    expect admin().patch("/titles/{title}", `{"category":"poetry"}`).status() == 200
    expect usable_returns(projection_of(title)) == 40

    expect admin().patch("/titles/{title}", `{"category":"travel"}`).status() == 200
    expect usable_returns(projection_of(title)) == 70
    expect_learned_from(projection_of(title), "all_titles", titles: 6)
  })
}

test "a report for the wrong year doesn't make a new title comparable" {
  with_server(() => {
    (trade, shop) = (empty_warehouse(overstock: 200), add_shop("Corner"))
    expect report(shop, 56, [(stocked_title([shop], 100), 1)]).status() == 204
    wait_for_studies()
    expect_learned_from(trade.projection(), "nothing", titles: 0)
  })
}

test "young titles in the category don't hide the later returns that others show, or their damage" {
  (damaged, usable) = each((5, 90), (50, 0))
  with_server(() => {
    (alder, shop) = (add_publisher("Alder"), add_shop("Corner"))
    title = stocked_title([shop], 200, weeks_ago: 15, publisher: alder)
    for _ in 0..3 {
      _ = stocked_title([shop], 100, weeks_ago: 13, publisher: alder)
    }

    add_half_returned("poetry", 3, age: 16, damaged: damaged)
    wait_for_studies()
    reply = projection_of(title)
    expect_returns(reply, week: 1, usable, damaged: 100 - usable)
    expect_learned_from(reply, "category", titles: 3)
  })
}

type Few = Int where 0 <= it <= 20

// A title that one shop took. If it's young, its returns came at 5 weeks and it's now 13 weeks old.
// Otherwise they came at 16 weeks.
data Precedent { is_young: Bool, kept: Few, sound: Few, damaged: Few }
  where @kept + @sound + @damaged > 0

type Precedents = List<Precedent> where it.size <= 3

fn Precedent.back(self) -> Int { @sound + @damaged }

fn Precedent.add(self, publisher: Party, shop: Party, category: Str) {
  (weeks_ago, age) = if @is_young { (13, 5) } else { (30, 16) }
  title = stocked_title([shop], @kept + @back(), weeks_ago, category, publisher)
  if @back() > 0 {
    _ = move(title, "return", @back(), shop.id, weeks_ago - age, @damaged)
  }
}

// README.md's rules, in millionths, for the chance of a return at 16 weeks and for its damage.
fn plain_rates(titles: [Precedent], assumed: (Int, Int)) -> (Int, Int) {
  older = titles.filter(title => not title.is_young)
  (held, late) = (older.sum(title => title.kept + title.back()), older.sum(title => title.back()))
  (back, damaged) = (titles.sum(title => title.back()), titles.sum(title => title.damaged))
  (
    (late * 1_000_000 + max(50 - held, 0) * assumed.0) / max(held, 50),
    (damaged * 1_000_000 + max(50 - back, 0) * assumed.1).ceil_div(max(back, 50)),
  )
}

// Whether the category's sample is made up at an age at which some title had copies back.
fn borrows_returns(similar: [Precedent], all: [Precedent]) -> Bool {
  held_early = similar.sum(title => title.kept + title.back())
  held_late = similar.filter(title => not title.is_young).sum(title => title.kept + title.back())
  all.any(title => title.back() > 0 and (if title.is_young { held_early } else { held_late }) < 50)
}

test "what a category has seen too little of is made up from all titles" (
  similar: [Precedent; 3],
  others: Precedents,
) {
  with_server(() => {
    (alder, shop) = (add_publisher("Alder"), add_shop("Corner"))
    title = stocked_title([shop], 1_000_000, weeks_ago: 16, publisher: alder)
    for one in similar { one.add(alder, shop, "crime") }
    for one in others { one.add(alder, shop, "poetry") }
    wait_for_studies()

    of_any = plain_rates(others + similar, assumed: (0, 0))
    (chance, pooled) = plain_rates(similar, assumed: of_any)
    damage = if borrows_returns(similar, others + similar) { max(pooled, of_any.1) } else { pooled }
    reply = projection_of(title)
    usable = reply.int_at("weeks.0.usable_returns")
    expect usable + reply.int_at("weeks.0.damaged_returns") == chance
    expect usable == chance * (1_000_000 - damage) / 1_000_000
  })
}

// ## The age of a shop's stock

// Projects a book whose slow shop holds 1,000, and is shipped more last week and this week.
fn topped_up(last_week: Int, this_week: Int) -> Reply {
  _ = add_mostly_returned("crime", 3)
  trade = trade_of(sold_out(100), unsold(1000, weeks_ago: 15))
  if last_week > 0 { supply(trade.title, trade.slow, last_week, weeks_ago: 1) }
  if this_week > 0 { supply(trade.title, trade.slow, this_week, weeks_ago: 0) }
  wait_for_studies()
  trade.projection()
}

test "a few extra copies don't hide a shop's coming returns" {
  (last_week, this_week, usable) = each((0, 0, 800), (0, 1, 801), (0, 99, 879), (60, 45, 884))
  with_server(() => expect_refill(topped_up(last_week, this_week), usable))
}

test "extra copies that come to a tenth of a shop's stock make it new" {
  (last_week, this_week) = each((0, 100), (60, 46))
  with_server(() => {
    reply = topped_up(last_week, this_week)
    expect usable_returns(reply) == 0
    expect_reprint(reply, demand: 600, copies: 1700)
  })
}

test "an extra copy doesn't change the age at which a title teaches its returns" {
  with_server(() => {
    others = add_mostly_returned("crime", 3)
    for title in others.titles { supply(title, others.shop, 1, weeks_ago: 20) }
    trade = trade_of(sold_out(100), unsold(1000, weeks_ago: 15))
    wait_for_studies()
    expect_refill(trade.projection(), usable: 799)
  })
}
