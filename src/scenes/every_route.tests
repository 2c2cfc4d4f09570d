// Checks of all of the routes at once.
import keys
import sql
import server/access_test { Customer }
import server/request_search
import server/scenarios
import server/test_db
import ../main { server_keys, with_server }
import ./helpers/requests {
  add_account, add_publisher, add_shop, add_title, admin, monday, move, order_reprint, report,
  report_path, set_fade, void,
}
import ./helpers/setups { supply }

with scenarios
with Keys, keys.KeyChecks = server_keys()

const shops_paths: Str = "/shops /shops/:shop_id/reports/:week"

const publishers_paths: Text =
  "/projections /titles /titles/:id /titles/:id/movements /titles/:id/reprint"
    + " /titles/:id/fade /titles/:id/holdings /titles/:id/projection"

// A publisher, and the one shop that stocks its book.
fn set_up_customer(name: Str) -> Customer {
  // The access test repeats staff's first requests. These keep it from signing out the customer.
  _ = add_shop("{name}'s idle shop")
  _ = admin().delete("/accounts/{add_shop("{name}'s closed shop").account_id}")
  _ = admin().post("/accounts", `{"name":"Picker","role":"staff"}`)

  (publisher, shop) = (add_publisher(name), add_shop("{name}'s shop"))
  title = add_title(publisher, "{name}'s book")
  supply(title, shop, 30, weeks_ago: 8)
  _ = move(title, "return", 4, shop.id, weeks_ago: 2, damaged: 1)
  for weeks_ago in [1, 2] { _ = report(shop, weeks_ago, [(title, 5)]) }
  _ = shop.client.get(report_path(shop, 1))
  _ = shop.client.delete(report_path(shop, 2))
  _ = order_reprint(publisher.client, title, 100, monday(-2))
  _ = set_fade(publisher.client, title, 10)

  mistake = move(title, "delivery", 7).int_at("id")
  _ = void(title, mistake)
  _ = move(title, "damage", 1)
  _ = publisher.client.patch("/titles/{title}", `{"lead_weeks":3,"carton_copies":12}`)
  (spare, closed) = (
    add_account("publisher", "{name}'s editor", publisher.id),
    add_account("shop", "{name}'s clerk", shop.id),
  )

  // These name what's allowed, so a new route has to refuse everyone until it's added here.
  people = [publisher.client, shop.client]
  Customer {
    people,
    staff: [admin()],
    staff_only: [
      "GET /* except /healthz {publishers_paths} {shops_paths}",
      "POST /*",
      "PUT PATCH DELETE /* except /titles/:id /titles/:id/reprint /titles/:id/fade"
        + " /shops/:shop_id/reports/:week",
    ],
    refused: [
      (shop.client, "/* except /healthz {shops_paths}"),
      (publisher.client, "/* except /healthz {publishers_paths}"),
    ],
    never_changes: [
      (people, "select account::text from account"),
      (people, "select * from movement"),
      (people, "select id, publisher_id, isbn, category, warehouse from title"),
      ([publisher.client], "select * from sale"),
      ([shop.client], "select id, carton_copies from title"),
      ([shop.client], "select * from reprint"),
      ([shop.client], "select * from fade_setting"),
    ],
    leavers: [spare, closed].map(
      one => (one.client, admin().new_request("DELETE", "/accounts/{one.account_id}", ""))
    ),
  }
}

// The access test finds these by itself, but would also take a 404 for a refusal.
const staff_routes: List<Text> = [
  "GET /accounts",
  "POST /accounts",
  "DELETE /accounts/:id",
  "POST /accounts/:id/token",
  "GET /publishers",
  "POST /publishers",
  "POST /shops",
  "POST /titles",
  "POST /titles/:id/movements",
  "DELETE /titles/:id/movements/:movement_id",
]

test "publishers and shops can't use staff's routes, even on their own records" {
  with_server(() => {
    for client in set_up_customer("Alder").people {
      for route in staff_routes {
        (method, path) = route.replace(":id", "1").replace(":movement_id", "1").cut(' ')
        target = path else panic("a route has a path")
        reply = match method {
          "GET" => client.get(target)
          "POST" => client.post(target, "\{}")
          else => client.delete(target)
        }

        expect reply.status() == 403
      }
    }
  })
}

// This finds each route by itself, including any that's added later.
test "each route keeps publishers and shops apart" {
  set_time_limit(5m)
  access_test.run(with_server, set_up_customer, read_rows: test_db.rows)
}

fn set_up_with_staff(name: Str) -> Customer {
  customer = set_up_customer(name)
  Customer { people: customer.people + [admin()] }
}

test "no sequence of requests causes a server error" (seed: request_search.Seed) {
  set_time_limit(5m)
  request_search.run(with_server, seed, set_up_with_staff, requests: 200)
}
