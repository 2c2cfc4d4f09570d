// The requests that scenes send. They're the admin's, unless a helper is given another party.
import json { Json }
import time { Date }
import server/scenarios { Reply, TestClient, as_user, kill, start, wait }
import server/test_db

// ## Time

// Every scene begins on Monday 2027-03-01.
pub fn days_ago(days: Int) -> Date {
  Date { year: 2027, month: 3, day: 1 }.plus_days(-days) else panic("it's a real day")
}

pub fn monday(weeks_ago: Int) -> Date { days_ago(7 * weeks_ago) }

// Time passes quickest while the server is off.
pub fn let_pass(time: Duration) {
  kill()
  wait(time)
  start([])
  wait(10s)
}

// A title teaches others nothing until it's been studied. No other helper waits for that.
pub fn wait_for_studies() { let_pass(6m) }

// ## Parties

pub const admin_token: Str = "the admin's token for tests"

pub fn with_token(name: Str, token: Str) -> TestClient {
  as_user(name).with_header("authorization", "Bearer {token}")
}

pub fn admin() -> TestClient { with_token("admin", admin_token) }

pub fn named(name: Str) -> Text { json.object().put("name", name).finish() }

// A publisher or a shop, and someone who's signed in for it.
pub data Party { id: Int, name: Text, account_id: Int, client: TestClient }

pub fn add_publisher(name: Str) -> Party { add_party("publisher", name) }
pub fn add_shop(name: Str) -> Party { add_party("shop", name) }

fn add_party(role: Str, name: Str) -> Party {
  add_account(role, name, admin().post("/{role}s", named(name)).int_at("id"))
}

pub fn add_account(role: Str, name: Str, id: Int) -> Party {
  account = json.object().put("name", name).put("role", role).put("{role}_id", id).finish()
  account_id = admin().post("/accounts", account).int_at("id")
  token = admin().post("/accounts/{account_id}/token", "").text_at("token")
  Party { id, name, account_id, client: with_token(name, token) }
}

// ## Titles

// The ISBN that `add_title` gives the nth title.
pub fn isbn_of(n: Int) -> Text {
  digits = "978{n.zero_pad(9)}"
  var sum = 0
  for at, byte in digits.bytes {
    sum += Int(byte - '0') * if at % 2 == 0 { 1 } else { 3 }
  }

  "{digits}{(10 - sum % 10) % 10}"
}

// A reprint takes two weeks, so the horizon is six.
pub fn post_title(publisher: Party, number: Str, name: Str, category: Str) -> Reply {
  title = json.object().put("publisher_id", publisher.id).put("isbn", number).put("name", name)
  admin().post("/titles", title.put("category", category).put("lead_weeks", 2).finish())
}

pub fn add_title(publisher: Party, name: Str = "A Book", category: Str = "crime") -> Int {
  number = isbn_of(admin().get("/titles").int_at("items.size") + 1)
  post_title(publisher, number, name, category).int_at("id")
}

pub fn set_carton(client: TestClient, title: Int, copies: Int) -> Reply {
  client.patch("/titles/{title}", json.object().put("carton_copies", copies).finish())
}

pub fn set_fade(client: TestClient, title: Int, percent: Int) -> Reply {
  client.put("/titles/{title}/fade", json.object().put("percent", percent).finish())
}

pub fn order_reprint(client: TestClient, title: Int, copies: Int, due_on: Date) -> Reply {
  order = json.object().put("copies", copies).put("due_on", "{due_on}").finish()
  client.put("/titles/{title}/reprint", order)
}

// The copies that have been delivered toward the title's reprint on order.
pub fn delivered(title: Int) -> Int { admin().get("/titles/{title}/reprint").int_at("delivered") }

// ## Movements

// A movement as it's sent. A field that's none is left out.
pub data Slip is Json {
  reference: Text,
  kind: Text,
  day: Date,
  copies: Int,
  shop_id: Int? = none,
  damaged: Int? = none,
}

pub fn Slip.send(self, title: Int) -> Reply {
  admin().post("/titles/{title}/movements", json.encode(self))
}

// A movement on a Monday. The same arguments, apart from `damaged`, give the same reference.
pub fn move(
  title: Int,
  kind: Str,
  copies: Int,
  shop_id: Int? = none,
  weeks_ago: Int = 0,
  damaged: Int = 0,
  serial: Int = 0,
) -> Reply {
  reference = "{kind} {copies} {shop_id else 0} {weeks_ago} {serial}"
  Slip { reference, kind, day: monday(weeks_ago), copies, shop_id, damaged }.send(title)
}

// A delivery on any day.
pub fn deliver(title: Int, copies: Int, day: Date) -> Reply {
  Slip { reference: "{copies} on {day}", kind: "delivery", day, copies }.send(title)
}

pub fn void(title: Int, movement: Int) -> Reply {
  admin().delete("/titles/{title}/movements/{movement}")
}

pub fn warehouse(title: Int) -> Int { admin().get("/titles/{title}").int_at("warehouse") }

// ## Sales reports

pub fn report_path(shop: Party, weeks_ago: Int) -> Text {
  "/shops/{shop.id}/reports/{monday(weeks_ago)}"
}

// Each sale is a title's id and its copies.
pub fn report(shop: Party, weeks_ago: Int, sales: [(Int, Int)]) -> Reply {
  lines = sales.map(((title, copies)) => {
    json.object().put("isbn", isbn_of(title)).put("copies", copies).finish()
  })

  shop.client.put(report_path(shop, weeks_ago), "\{\"sales\":[{lines.join(",")}]}")
}

// Each shop's known sales of each title, as they're saved.
pub fn sold_totals() -> List<Text> {
  test_db.rows("select sold from balance order by title_id, shop_id").map(row => row[0] else "null")
}

// ## Estimates

// Each shop's estimated holding, in the order in which the shops were added.
pub fn holdings(title: Int) -> List<Int> {
  reply = admin().get("/titles/{title}/holdings")
  List.filled_by(reply.int_at("shops.size"), at => reply.int_at("shops.{at}.estimated_holding"))
}

pub fn projection_of(title: Int) -> Reply { admin().get("/titles/{title}/projection") }

pub fn try_fade(title: Int, percent: Str) -> Reply {
  admin().get("/titles/{title}/projection?fade_percent={percent}")
}
