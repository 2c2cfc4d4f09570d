// Sales that fade.
import keys
import sql
import tasks
import server/scenarios { anonymous }
import server/test_db
import ../main { server_keys, with_server }
import ./helpers/checks {
  expect_asks, expect_fade, expect_reprint, expect_returns, expect_wait, usable_returns,
}
import ./helpers/requests {
  add_publisher, add_shop, add_title, admin, holdings, let_pass, monday, move, projection_of,
  set_fade, try_fade, wait_for_studies,
}
import ./helpers/setups {
  add_usual_comparables, both_selling, reordered_title, selling_title, steady, stocked_title,
}

with scenarios
with Keys, keys.KeyChecks = server_keys()

// After its first week, it sells a tenth less each week, and 3,900 in all.
fn fading_title(delivered: Int, shipped: Int = 3900) -> Int {
  selling_title(delivered, shipped, [461, 1000, 900, 810, 729])
}

fn measured_fade(title: Int) -> Int { projection_of(title).int_at("measured_fade_percent") }

// ## Measuring it

test "the measured fade follows a corrected or a withdrawn report at once" {
  with_server(() => {
    title = fading_title(4000)
    expect measured_fade(title) == 10

    path = "/shops/1/reports/{monday(1)}"
    expect admin().put(path, `{"sales":[]}`).status() == 204
    expect measured_fade(title) == 20
    expect admin().delete(path).status() == 204
    expect measured_fade(title) == 10
  })
}

test "the fade is measured over the last 13 finished weeks" {
  (busy_weeks_ago, percent) = each((13, 7), (14, 0))
  with_server(() => {
    sales = List.filled_by(15, at => some(if 15 - at == busy_weeks_ago { 20 } else { 10 }))
    expect measured_fade(selling_title(900, 800, sales)) == percent
  })
}

test "a fading book needs a smaller reprint, even if its shop has stock through a shortage" {
  (shipped, demand) = each((3900, 3626), (4000, 3526))
  with_server(() => {
    reply = projection_of(fading_title(4000, shipped))
    expect_fade(reply, 10, "sales", measured: 10)
    expect_reprint(reply, demand, copies: 6592)
  })
}

test "sales that end with a shop's stock are a fade only if it could have had more" {
  (delivered, percent, demand, copies) = each((450, 0, 600, 1900), (470, 20, 37, 29))
  with_server(() => {
    reply = projection_of(selling_title(delivered, 450, [100, 100, 100, 100, 50, 0, 0, 0]))
    expect_fade(reply, percent, "sales", measured: percent)
    expect_reprint(reply, demand, copies)
  })
}

test "a few sales show only a little of their fade" {
  with_server(() => {
    reply = projection_of(selling_title(200, 100, [30, 12, 10, 8, 6]))
    expect_fade(reply, 6, "sales", measured: 6)
    expect reply.int_at("demand_in_horizon") == 10
  })
}

test "rising sales give no fade" {
  with_server(() => {
    expect_fade(projection_of(selling_title(200, 100, [30, 6, 8, 10, 12])), 0, "sales", measured: 0)
  })
}

test "a shop's first week, and weeks with a gap between them, make no pair" {
  with_server(() => {
    title = selling_title(200, 100, [30, 12, none, 8, none])
    expect_fade(projection_of(title), 0, "nothing", measured: 0)
  })
}

// ## Trying one

test "a fade that's tried is used for just that reply, even if it's zero" {
  with_server(() => {
    title = fading_title(7900)
    plain = projection_of(title)
    expect_wait(plain, "enough_stock")

    tried = try_fade(title, "0")
    expect_fade(tried, 0, "query", measured: 10)
    expect_reprint(tried, demand: 5159, copies: 12_335)

    expect projection_of(title).body == plain.body
    for query in ["", "?fade_percent=0", "?fade_percent=x"] {
      expect admin().get("/projections{query}").json_at("items.0") == plain.body
    }
  })
}

test "with no fade, a fading book's pace is held" {
  with_server(() => expect_reprint(try_fade(fading_title(4000), "0"), demand: 5159, copies: 16_235))
}

test "only a whole number from 0 to 50 can be tried" {
  with_server(() => {
    title = add_title(add_publisher("Alder"))
    expect_fade(try_fade(title, "50"), 50, "query", measured: 0)
    for percent in ["51", "-1", "2.5", "x", "", "10%25", "10&fade_percent=20"] {
      expect try_fade(title, percent).status() == 400
    }
  })
}

// ## Setting one

test "staff or its publisher set a title's fade, until it's replaced or removed" {
  with_server(() => {
    alder = add_publisher("Alder")
    title = add_title(alder)
    path = "/titles/{title}/fade"
    for client in [admin(), alder.client] {
      expect client.get(path).status() == 404 and client.delete(path).status() == 404
      for percent in [0, 50] {
        expect set_fade(client, title, percent).status() == 204
        expect client.get(path).body == "\{\"percent\":{percent}}"
      }

      expect client.delete(path).status() == 204
    }

    expect admin().get(path).status() == 404
    expect set_fade(admin(), 99, 10).status() == 404
  })
}

test "only a whole number from 0 to 50 can be set" {
  with_server(() => {
    title = add_title(add_publisher("Alder"))
    path = "/titles/{title}/fade"
    expect set_fade(admin(), title, 10).status() == 204
    for percent in ["51", "-1", "2.5", "null", `"20"`] {
      expect admin().put(path, "\{\"percent\":{percent}}").status() == 400
    }

    expect admin().put(path, `{}`).status() == 400
    expect admin().get(path).int_at("percent") == 10
  })
}

test "nobody else can see or change a title's fade" {
  with_server(() => {
    (alder, birch, shop) = (add_publisher("Alder"), add_publisher("Birch"), add_shop("Corner"))
    title = add_title(alder)
    path = "/titles/{title}/fade"
    expect set_fade(alder.client, title, 10).status() == 204
    for (client, status) in [(birch.client, 404), (shop.client, 403), (anonymous(), 401)] {
      expect client.get(path).status() == status and client.delete(path).status() == status
      expect set_fade(client, title, 20).status() == status
    }

    expect alder.client.get(path).int_at("percent") == 10
  })
}

test "of fades that are set or removed at the same time, one counts" {
  with_server(() => {
    title = add_title(add_publisher("Alder"))
    path = "/titles/{title}/fade"
    expect tasks.map_index(3, at => set_fade(admin(), title, at + 1).status()) == [204, 204, 204]
    expect 1 <= admin().get(path).int_at("percent") <= 3
    expect tasks.map_index(3, _ => admin().delete(path).status()).sorted() == [204, 404, 404]
  })
}

test "a setting slows reorders, outlasts a restart, and gives way to a fade that's tried" {
  with_server(() => {
    title = reordered_title(add_shop("Silent"), 500, weeks_ago: 9)
    (plain, held) = (projection_of(title), holdings(title))
    expect_fade(plain, 0, "nothing", measured: 0)
    expect_reprint(plain, demand: 600, copies: 1900)

    expect set_fade(admin(), title, 10).status() == 204
    faded = projection_of(title)
    expect_fade(faded, 10, "setting", measured: 0)
    expect_reprint(faded, demand: 422, copies: 778)
    let_pass(1m)
    expect projection_of(title).body == faded.body

    tried = try_fade(title, "50")
    expect_fade(tried, 50, "query", measured: 0)
    expect_reprint(tried, demand: 98, copies: 100)
    expect admin().get("/projections").json_at("items.0") == faded.body
    expect holdings(title) == held

    expect admin().delete("/titles/{title}/fade").status() == 204
    expect projection_of(title).body == plain.body and holdings(title) == held
  })
}

test "a setting of zero overrules the measured fade, which is still shown" {
  with_server(() => {
    title = fading_title(4000)
    expect set_fade(admin(), title, 0).status() == 204
    expect_fade(projection_of(title), 0, "setting", measured: 10)
    expect_reprint(projection_of(title), demand: 5159, copies: 16_235)
  })
}

// ## What it changes

test "a fade makes an ask smaller" {
  with_server(() => {
    trade = both_selling(overstock: 200)
    expect_asks(trade.projection(), [(trade.slow, 60)])

    expect set_fade(trade.publisher.client, trade.title, 10).status() == 204
    expect trade.projection().int_at("demand_in_horizon") == 42
    expect_asks(trade.projection(), [(trade.slow, 42)])
  })
}

test "a shop isn't asked for copies that it could spare only if its sales faded" {
  with_server(() => {
    trade = both_selling(overstock: 170)
    expect set_fade(trade.publisher.client, trade.title, 10).status() == 204
    expect holdings(trade.title) == [0, 90]
    expect_reprint(trade.projection(), demand: 42, copies: 78)
  })
}

test "a fade leaves a shop more to return" {
  with_server(() => {
    title = selling_title(280, 280, steady(10, weeks: 8))
    add_usual_comparables()
    wait_for_studies()
    expect_returns(projection_of(title), week: 2, usable: 76, damaged: 9)

    expect set_fade(admin(), title, 50).status() == 204
    expect_returns(projection_of(title), week: 2, usable: 86, damaged: 10)
  })
}

// All that can be seen of two titles, but for the first one's fade and projection.
fn all_but_projection(title: Int, other: Int) -> List<Text> {
  paths = ["/titles", "/titles/{other}/projection", "/titles/{other}/fade"]
    + [title, other].flat_map(id => ["/titles/{id}/holdings", "/titles/{id}/movements"])
  lessons = test_db.rows("select lesson::text from lesson order by title_id")
  paths.map(path => admin().get(path).body) + lessons.map(row => row[0] else "null")
}

test "a fade that's set or tried changes no holding, no lesson and no other title" {
  with_server(() => {
    // The other title learns its sales and returns from this one, which has a silent shop.
    title = selling_title(2000, 1000, List.filled_by(15, at => some(60 - 3 * at)))
    (birch, silent) = (add_publisher("Birch"), add_shop("Silent"))
    _ = move(title, "shipment", 1000, silent.id, weeks_ago: 15)
    expect move(title, "return", 200, silent.id, weeks_ago: 5, damaged: 20).status() == 201
    other = stocked_title([silent], 500, weeks_ago: 8, publisher: birch)
    expect set_fade(birch.client, other, 5).status() == 204
    wait_for_studies()
    expect usable_returns(projection_of(other)) > 0
    before = all_but_projection(title, other)

    expect set_fade(admin(), title, 50).status() == 204 and try_fade(title, "30").status() == 200
    page = admin().get("/projections")
    expect page.int_at("items.0.fade_percent") == 50 and page.int_at("items.1.fade_percent") == 5

    // Withdrawing a report and sending it again has the title studied again.
    path = "/shops/1/reports/{monday(1)}"
    sales = admin().get(path).json_at("sales")
    expect admin().delete(path).status() == 204
    expect admin().put(path, "\{\"sales\":{sales}}").status() == 204
    wait_for_studies()
    expect all_but_projection(title, other) == before

    expect admin().delete("/titles/{title}/fade").status() == 204
    expect all_but_projection(title, other) == before
  })
}
