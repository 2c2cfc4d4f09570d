// These tests run the real server beside an empty database, on a simulated network and clock.
// Each begins on Monday 2027-03-01.
import json
import keys { FakeKeys }
import server/db { Schema }
import server/scenarios { TestClient, anonymous, as_user }
import server/test_db

with scenarios

const admin_token: Str = "the admin's token for tests"

// The test database accepts any client, so its password is empty.
with Keys, KeyChecks =
  FakeKeys.with_keys([("DATABASE_URL", "".bytes), ("ADMIN_TOKEN", admin_token.bytes)])

fn with_server(scene: fn()) { test_db.run(main, database.Migrations.steps, scene) }

fn with_token(name: Str, token: Str) -> TestClient {
  as_user(name).with_header("authorization", "Bearer {token}")
}

fn admin() -> TestClient { with_token("admin", admin_token) }

fn named(name: Str) -> Text { json.object().put("name", name).finish() }

test "staff add a publisher once" {
  with_server(() => {
    expect anonymous().post("/publishers", named("Alder")).status() == 401
    expect admin().post("/publishers", named("Alder")).text_at("name") == "Alder"
    expect admin().post("/publishers", named("Alder")).text_at("code") == "name_taken"
    expect admin().post("/publishers", named(" ")).status() == 400
  })
}

test "only staff hand out tokens, and a new token ends the last one" {
  with_server(() => {
    id = admin().post("/accounts", `{"name":"ann","role":"publisher"}`).int_at("id")
    ann = with_token("ann", admin().post("/accounts/{id}/token", "").text_at("token"))
    expect ann.post("/accounts/{id}/token", "").status() == 403
    expect admin().post("/accounts/{id}/token", "").status() == 201
    expect ann.post("/accounts/{id}/token", "").status() == 401
  })
}
