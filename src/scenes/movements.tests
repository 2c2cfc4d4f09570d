// Recording and voiding movements.
import keys
import tasks
import time { Date }
import server/scenarios { Reply }
import ../main { server_keys, with_server }
import ./helpers/requests {
  Slip, add_publisher, add_shop, add_title, admin, days_ago, deliver, holdings, move, void,
  warehouse,
}
import ./helpers/setups { stocked_title }

with scenarios
with Keys, keys.KeyChecks = server_keys()

test "the warehouse follows deliveries, shipments, returns and damage" {
  with_server(() => {
    (alder, shop) = (add_publisher("Alder"), add_shop("Corner"))
    title = add_title(alder)
    expect move(title, "delivery", 100).status() == 201
    expect move(title, "shipment", 60, shop.id).status() == 201
    expect move(title, "return", 20, shop.id, damaged: 5).status() == 201
    expect move(title, "damage", 3).status() == 201
    expect warehouse(title) == 52
    expect alder.client.get("/titles/{title}/movements").text_at("items.2.kind") == "return"

    expect move(title, "shipment", 53, shop.id).text_at("code") == "warehouse_is_short"
    expect move(title, "return", 41, shop.id).text_at("code") == "more_than_shipped"
    expect move(title, "delivery", 1_000_000_000).text_at("code") == "too_many_copies"
    expect move(title, "delivery", 100).text_at("code") == "already_recorded"
    expect warehouse(title) == 52
    expect alder.client.get("/titles/{title}/movements").int_at("items.size") == 4
  })
}

test "a movement that makes no sense is refused" {
  with_server(() => {
    (title, shop) = (add_title(add_publisher("Alder")), add_shop("Corner"))
    expect move(title, "delivery", 0).status() == 400
    expect move(title, "delivery", 5, shop.id).status() == 400
    expect move(title, "delivery", 5, damaged: 1).status() == 400
    expect move(title, "delivery", 5, weeks_ago: -1).status() == 400
    expect move(title, "delivery", 5, weeks_ago: 2000).status() == 400
    expect move(title, "shipment", 5).status() == 400
    expect move(title, "return", 5, shop.id, damaged: 6).status() == 400
    expect move(title, "shipment", 5, 99).status() == 404
    expect move(99, "delivery", 5).status() == 404
  })
}

test "a movement is dated from 2000-01-03 to today" {
  with_server(() => {
    title = add_title(add_publisher("Alder"))
    expect deliver(title, 5, Date { year: 2000, month: 1, day: 3 }).status() == 201
    expect deliver(title, 5, Date { year: 2000, month: 1, day: 2 }).status() == 400
    expect deliver(title, 5, days_ago(-1)).status() == 400
  })
}

test "a movement can be voided once, unless later ones depend on it" {
  with_server(() => {
    (title, shop) = (add_title(add_publisher("Alder")), add_shop("Corner"))
    delivery = move(title, "delivery", 100).int_at("id")
    shipment = move(title, "shipment", 60, shop.id).int_at("id")
    returned = move(title, "return", 20, shop.id, damaged: 5).int_at("id")
    expect void(title, delivery).text_at("code") == "warehouse_is_short"
    expect void(title, shipment).text_at("code") == "more_than_shipped"
    expect void(title, returned).status() == 204
    expect void(title, returned).status() == 404
    expect warehouse(title) == 40
    expect move(title, "return", 20, shop.id).status() == 201
    expect warehouse(title) == 60
  })
}

test "shipments at the same time can't overdraw the warehouse" {
  with_server(() => {
    (title, shop) = (add_title(add_publisher("Alder")), add_shop("Corner"))
    _ = move(title, "delivery", 100)
    statuses = tasks.map_index(4, i => move(title, "shipment", 40, shop.id, weeks_ago: i).status())
    expect statuses.sorted() == [201, 201, 409, 409]
    expect warehouse(title) == 20
  })
}

test "a movement that's sent again after a lost reply counts once" {
  with_server(() => {
    title = add_title(add_publisher("Alder"))
    _ = simulate(only: [:lost_reply], () => move(title, "delivery", 100))
    _ = move(title, "delivery", 100)
    expect warehouse(title) == 100
  })
}

test "copies of one return, or of its void, at the same time count once" {
  with_server(() => {
    shop = add_shop("Corner")
    title = stocked_title([shop], 10)
    _ = move(title, "delivery", 50)
    replies = tasks.map_index(3, _ => move(title, "return", 3, shop.id, damaged: 1))
    expect replies.map(reply => reply.status()).sorted() == [201, 409, 409]
    expect warehouse(title) == 52 and holdings(title) == [7]

    recorded = replies.first_where(reply => reply.status() == 201) else panic("one was recorded")
    id = recorded.int_at("id")
    expect tasks.map_index(3, _ => void(title, id).status()).sorted() == [204, 404, 404]
    expect warehouse(title) == 50 and holdings(title) == [10]
  })
}

// ## References

fn outcome(reply: Reply) -> Text {
  if reply.status() == 201 { "201" } else { "{reply.status()} {reply.text_at("code")}" }
}

test "another entry with a used reference isn't taken for a repeat" {
  with_server(() => {
    (corner, station) = (add_shop("Corner"), add_shop("Station"))
    title = stocked_title([corner, station], 10)
    first = Slip {
      reference: "RN-1",
      kind: "return",
      day: days_ago(0),
      copies: 5,
      shop_id: corner.id,
      damaged: 0,
    }

    expect outcome(first.send(title)) == "201"
    expect outcome(first.send(title)) == "409 already_recorded"
    expect outcome(Slip { ..first, shop_id: station.id }.send(title)) == "409 reference_in_use"
    expect outcome(Slip { ..first, damaged: 1 }.send(title)) == "409 reference_in_use"
    expect warehouse(title) == 5 and holdings(title) == [5, 10]
  })
}

// Each kind of entry, with one reference, and two values for each other field that it has.
fn all_slips() -> List<Slip> {
  var slips = List<Slip>()
  for dated in [days_ago(0), days_ago(1)] {
    for copies in [1, 2] {
      slip = Slip { reference: "RN-1", kind: "delivery", day: dated, copies, damaged: 0 }
      for kind in ["delivery", "damage"] { slips.push(Slip { ..slip, kind }) }
      for shop_id in [1, 2] {
        slips.push(Slip { ..slip, kind: "shipment", shop_id })
        for damaged in [0, 1] {
          slips.push(Slip { ..slip, kind: "return", shop_id, damaged })
        }
      }
    }
  }

  slips
}

type Pick = Int where 0 <= it < 32

test "only the entry that's on record gets already_recorded, even if others come at once" (
  rounds: [[Pick; 3]; 2],
) {
  with_server(() => {
    title = stocked_title([add_shop("Corner"), add_shop("Station")], 10)
    _ = move(title, "delivery", 10)
    (slips, path) = (all_slips(), "/titles/{title}/movements")
    for picks in rounds {
      replies = tasks.map_index(3, at => slips[picks[at]].send(title))
      winner = replies.find_where(reply => reply.status() == 201) else panic("one is recorded")
      (recorded, id) = (slips[picks[winner]], replies[winner].int_at("id"))
      for at, reply in replies {
        if at != winner {
          expect outcome(reply) == wanted_refusal(slips[picks[at]], recorded)
        }
      }

      entries = admin().get(path).body
      for slip in slips {
        expect outcome(slip.send(title)) == wanted_refusal(slip, recorded)
      }

      expect admin().get(path).body == entries

      // Only that entry changed the totals. Once it's voided, it's no longer on record.
      expect void(title, id).status() == 204
      expect warehouse(title) == 10 and holdings(title) == [10, 10]
    }
  })
}

fn wanted_refusal(sent: Slip, recorded: Slip) -> Text {
  if sent == recorded { "409 already_recorded" } else { "409 reference_in_use" }
}
