// The warehouse's count and each shop's totals are the sums of the entries, each counted once.
import keys
import sql
import server/scenarios
import server/test_db
import ../main { server_keys, with_server }
import ../stock
import ./helpers/requests {
  Party, add_publisher, add_shop, add_title, admin, let_pass, move, report, report_path,
  sold_totals, void, warehouse,
}
import ./helpers/setups { stocked_title }

with scenarios
with Keys, keys.KeyChecks = server_keys()

test "a return, a report and a void count once, whatever fails before they're sent again" {
  with_server(() => {
    shop = add_shop("Corner")
    title = stocked_title([shop], 10)
    mistake = move(title, "return", 1, shop.id).int_at("id")
    simulate(() => send_three(shop, title, mistake))
    let_pass(1m)
    send_three(shop, title, mistake)
    expect warehouse(title) == 2 and sold_totals() == ["2"]
    expect test_db.rows("select returned from balance") == [[some("3")]]
  })
}

fn send_three(shop: Party, title: Int, mistake: Int) {
  _ = move(title, "return", 3, shop.id, damaged: 1)
  _ = report(shop, 1, [(title, 2)])
  _ = void(title, mistake)
}

// ## Against a plain list of entries

// With so few values, steps often repeat each other, or run into a limit.
type Either = Int where 0 <= it <= 1
type Handful = Int where 1 <= it <= 4

data Moved { title: Either, kind: stock.Kind, shop: Either, copies: Handful, has_damage: Bool }
data Reported { shop: Either, week: Either, copies: [Handful?; 2] }
type Step = enter(Moved) | void(Size) | send(Reported) | withdraw(shop: Either, week: Either)
type Steps = List<Step> where it.size <= 20

// The entries that count, with each movement's id.
data Ledger { moved: List<(Int, Moved)> = [], reported: List<Reported> = [] }

fn Moved.damaged(self) -> Int {
  if @kind is :shop_return and @has_damage { 1 } else { 0 }
}

fn Ledger.warehouse(self, title: Int) -> Int {
  @moved.filter(((_, one)) => one.title == title).sum(((_, one)) => match one.kind {
    :delivery | :shop_return => one.copies - one.damaged()
    :shipment | :damage => -one.copies
  })
}

// What the shop was shipped, has returned and has sold.
fn Ledger.totals(self, title: Int, shop: Int) -> (Int, Int, Int) {
  own = @moved.map(((_, one)) => one).filter(one => one.title == title and one.shop == shop)
  (
    own.filter(one => one.kind is :shipment).sum(one => one.copies),
    own.filter(one => one.kind is :shop_return).sum(one => one.copies),
    @reported.filter(one => one.shop == shop).sum(one => one.copies[title] else 0),
  )
}

fn Ledger.is_possible(self) -> Bool {
  [0, 1].all(
    title => @warehouse(title) >= 0 and [0, 1].all(shop => {
      (shipped, returned, sold) = @totals(title, shop)
      returned + sold <= shipped
    })
  )
}

// Takes the step on the server, which has to accept it exactly when the totals stay possible.
fn Ledger.take_step(edit self, step: Step, shops: [Party]) {
  var wanted = copy self
  match step {
    :enter(one) => {
      shop_id = if one.kind.has_shop() { some(shops[one.shop].id) } else { none }
      kind = if one.kind is :shop_return { "return" } else { one.kind.name }
      reply = move(one.title + 1, kind, one.copies, shop_id, 3 * one.shop, one.damaged())
      is_repeat = @moved.any(((_, other)) => Moved { ..other, has_damage: one.has_damage } == one)
      wanted.moved.push((if reply.status() == 201 { reply.int_at("id") } else { 0 }, one))
      expect reply.status() == if wanted.is_possible() and not is_repeat { 201 } else { 409 }
      if is_repeat { return }
    }
    :void(pick) => {
      if @moved.is_empty() { return }
      (id, one) = wanted.moved.remove(pick % @moved.size)
      reply = void(one.title + 1, id)
      expect reply.status() == if wanted.is_possible() { 204 } else { 409 }
    }
    :send(new) => {
      wanted.reported.retain(one => (one.shop, one.week) != (new.shop, new.week))
      wanted.reported.push(new)
      sales = [0, 1].filter_map(title => new.copies[title].map(copies => (title + 1, Int(copies))))
      reply = report(shops[new.shop], new.week + 1, sales)
      expect reply.status() == if wanted.is_possible() { 204 } else { 409 }
    }
    :withdraw(shop, week) => {
      wanted.reported.retain(one => (one.shop, one.week) != (shop, week))
      reply = shops[shop].client.delete(report_path(shops[shop], week + 1))
      expect reply.status() == if wanted.reported.size < @reported.size { 204 } else { 404 }
    }
  }

  if wanted.is_possible() { self = wanted }
}

fn Ledger.expect_shown(self, title: Int) {
  expect warehouse(title + 1) == @warehouse(title)

  reply = admin().get("/titles/{title + 1}/holdings")
  stocked = [0, 1].filter(shop => @totals(title, shop).0 > 0)
  expect reply.int_at("shops.size") == stocked.size
  for at, shop in stocked {
    (shipped, returned, sold) = @totals(title, shop)
    expect reply.int_at("shops.{at}.shop_id") == shop + 1
    expect reply.int_at("shops.{at}.shipped") == shipped
    expect reply.int_at("shops.{at}.returned") == returned
    expect reply.int_at("shops.{at}.known_sales") == sold
    expect 0 <= reply.int_at("shops.{at}.estimated_holding") <= shipped - returned - sold
  }
}

// Each title starts with copies in the warehouse and in a shop, so that most steps can succeed.
fn opening_steps(title: Either) -> List<Step> {
  delivery = Moved { title, kind: :delivery, shop: 0, copies: 4, has_damage: false }
  [
    :enter(delivery),
    :enter(Moved { ..delivery, shop: 1 }),
    :enter(Moved { ..delivery, copies: 3 }),
    :enter(Moved { ..delivery, kind: :shipment }),
    :enter(Moved { ..delivery, kind: :shipment, shop: 1, copies: 3 }),
  ]
}

test "the server's totals agree with a plain list of entries" (steps: Steps) {
  with_server(() => {
    (alder, shops) = (add_publisher("Alder"), [add_shop("Corner"), add_shop("Station")])
    var ledger = Ledger {}
    for title in [0, 1] {
      _ = add_title(alder)
      for step in opening_steps(title) { ledger.take_step(step, shops) }
    }

    for step in steps {
      ledger.take_step(step, shops)
      for title in [0, 1] { ledger.expect_shown(title) }
    }
  })
}
