// Accounts, their roles and their tokens.
import json
import keys
import server/scenarios
import ../main { server_keys, with_server }
import ./helpers/requests { add_shop, admin, with_token }

with scenarios
with Keys, keys.KeyChecks = server_keys()

test "only staff hand out tokens, and a new token ends the last one" {
  with_server(() => {
    shop = add_shop("Corner")
    expect shop.client.post("/accounts/{shop.account_id}/token", "").status() == 403
    expect shop.client.get("/shops").status() == 200
    expect admin().post("/accounts/{shop.account_id}/token", "").status() == 201
    expect shop.client.get("/shops").status() == 401
  })
}

test "a removed account can't sign in, and the admin's can't be removed" {
  with_server(() => {
    shop = add_shop("Corner")
    expect admin().delete("/accounts/{shop.account_id}").status() == 204
    expect shop.client.get("/shops").status() == 401
    expect admin().delete("/accounts/1").status() == 409
    expect admin().get("/accounts").int_at("items.size") == 1
  })
}

test "staff can't take a token for the admin's account, and so outlast their own" {
  with_server(() => {
    id = admin().post("/accounts", `{"name":"Picker","role":"staff"}`).int_at("id")
    picker = with_token("Picker", admin().post("/accounts/{id}/token", "").text_at("token"))
    expect picker.post("/accounts/1/token", "").status() == 409
    expect admin().post("/accounts/1/token", "").status() == 409
    expect admin().get("/accounts").status() == 200
  })
}

test "an account acts for exactly the party that its role calls for" {
  with_server(() => {
    _ = add_shop("Corner")
    expect admin().post("/accounts", `{"name":"a","role":"publisher"}`).status() == 400
    expect admin().post("/accounts", `{"name":"a","role":"staff","shop_id":1}`).status() == 400
    expect admin().post("/accounts", `{"name":"a","role":"shop","shop_id":9}`).status() == 404
    expect admin().post("/accounts", `{"name":"a","role":"staff"}`).status() == 201
  })
}

test "an account's name has at most 100 characters, and may be another's too" {
  with_server(() => {
    for (size, status) in [(101, 400), (100, 201), (100, 201)] {
      account = json.object().put("name", "é".repeat(size)).put("role", "staff").finish()
      expect admin().post("/accounts", account).status() == status
    }
  })
}
