// Reprints on order.
import keys
import server/scenarios { day }
import ../main { server_keys, with_server }
import ./helpers/checks { expect_wait }
import ./helpers/requests {
  add_publisher, add_shop, add_title, admin, days_ago, deliver, delivered, let_pass, monday, move,
  order_reprint, projection_of, void,
}
import ./helpers/setups { empty_warehouse, report_weeks, steady }

with scenarios
with Keys, keys.KeyChecks = server_keys()

test "a reprint that's on order isn't advised again, or counted twice as it arrives" {
  with_server(() => {
    trade = empty_warehouse(overstock: 1)
    expect order_reprint(trade.publisher.client, trade.title, 190, monday(-2)).status() == 204
    expect_wait(trade.projection(), "reprint_on_order")
    expect trade.projection().int_at("weeks.2.reprint_due") == 190

    delivery = move(trade.title, "delivery", 150).int_at("id")
    expect trade.projection().int_at("weeks.2.reprint_due") == 40
    expect trade.projection().int_at("weeks.18.closing_stock") == 0

    path = "/titles/{trade.title}/reprint"
    _ = void(trade.title, delivery)
    expect trade.publisher.client.get(path).int_at("delivered") == 0
    expect trade.publisher.client.delete(path).status() == 204
    expect trade.projection().text_at("advice") == "reprint"
  })
}

test "correcting an old delivery doesn't use up a reprint on order" {
  with_server(() => {
    (alder, busy) = (add_publisher("Alder"), add_shop("Busy"))
    title = add_title(alder)
    misdated = move(title, "delivery", 80, weeks_ago: 8).int_at("id")
    _ = move(title, "shipment", 80, busy.id, weeks_ago: 8)
    report_weeks(busy, title, steady(10, weeks: 8))
    expect order_reprint(alder.client, title, 100, monday(-1)).status() == 204

    expect move(title, "delivery", 80, weeks_ago: 9).status() == 201
    expect void(title, misdated).status() == 204
    expect delivered(title) == 0
    expect_wait(projection_of(title), "reprint_on_order")

    expect deliver(title, 5, days_ago(15)).status() == 201
    expect deliver(title, 30, days_ago(14)).status() == 201
    expect delivered(title) == 30
  })
}

type Days = Int where 1 <= it <= 9
type DaysOld = Int where 0 <= it <= 24
type OrderStep = put | deliver(DaysOld) | void_latest | pass(Days)
type OrderSteps = List<OrderStep> where it.size <= 12

// Days are counted from the start of the test.
data Delivery { id: Int, copies: Int, day: Int }

test "an order counts just the later deliveries that could be its own" (steps: OrderSteps) {
  with_server(() => {
    title = add_title(add_publisher("Alder"))
    var today = 0, put_on = 0, since_put = List<Delivery>()
    for at, step in [OrderStep.put] + steps {
      match step {
        :put => {
          expect order_reprint(admin(), title, 100, monday(-44)).status() == 204
          put_on = today
          since_put.clear()
        }
        :deliver(age) => {
          id = deliver(title, 1 << at, days_ago(age - today)).int_at("id")
          since_put.push(Delivery { id, copies: 1 << at, day: today - age })
        }
        :void_latest => if since_put.pop() is some(latest) {
          expect void(title, latest.id).status() == 204
        }
        :pass(days) => {
          let_pass(day * days)
          today += days
        }
      }

      expect delivered(title)
        == since_put.filter(one => put_on - one.day <= 14).sum(one => one.copies)
    }
  })
}

test "a reprint is due within 730 days" {
  with_server(() => {
    title = add_title(add_publisher("Alder"))
    expect order_reprint(admin(), title, 100, days_ago(-731)).status() == 400
    expect order_reprint(admin(), title, 100, days_ago(-730)).status() == 204
  })
}

test "a delivery of more than was ordered leaves nothing to come" {
  with_server(() => {
    title = add_title(add_publisher("Alder"))
    for days_ahead in [730, 7] {
      expect order_reprint(admin(), title, 100, days_ago(-days_ahead)).status() == 204
    }

    expect deliver(title, 120, days_ago(0)).status() == 201
    expect admin().get("/titles/{title}/reprint").int_at("copies") == 100
    expect delivered(title) == 120

    reply = projection_of(title)
    expect reply.int_at("weeks.size") == 19
    for week in 0..19 {
      expect reply.int_at("weeks.{week}.reprint_due") == 0
      expect reply.int_at("weeks.{week}.closing_stock") == 120
    }
  })
}

test "a late reprint is expected for four more weeks" {
  with_server(() => {
    trade = empty_warehouse(overstock: 1)
    expect order_reprint(trade.publisher.client, trade.title, 190, monday(1)).status() == 400
    expect order_reprint(trade.publisher.client, trade.title, 190, monday(0)).status() == 204
    let_pass(day * 34)
    expect trade.projection().int_at("weeks.0.reprint_due") == 190
    let_pass(day)
    expect trade.projection().text_at("advice") == "reprint"
  })
}

test "a publisher can't see or change another's reprint" {
  with_server(() => {
    (alder, birch) = (add_publisher("Alder"), add_publisher("Birch"))
    title = add_title(alder)
    expect order_reprint(alder.client, title, 100, monday(-2)).status() == 204
    expect order_reprint(birch.client, title, 1, monday(-2)).status() == 404
    expect birch.client.get("/titles/{title}/reprint").status() == 404
    expect birch.client.delete("/titles/{title}/reprint").status() == 404
    expect alder.client.get("/titles/{title}/reprint").int_at("copies") == 100
  })
}
