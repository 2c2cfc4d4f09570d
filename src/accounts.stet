// Staff add accounts, and hand out their tokens.
import error
import json { Json }
import sql { Row }
import server/auth
import server/db { Page, Tx }
import server/http { Created, Staff }
import server/owned
import server/row
import server/verbs { Verbs }
import ./access { Role }

pub fn add_routes(edit router: http.Router<Text>) {
  router.change("POST /accounts", add_account)
  router.read("GET /accounts", list_accounts)
  router.change("DELETE /accounts/:id", remove_account)

  // A token is never stored, so a retry can't be sent the same one. It gets a new one.
  router.change("POST /accounts/:id/token", replace_token, key: :ignored)
}

type AccountName = Text where 1 <= it.char_count() <= 100

data NewAccount is Json {
  name: AccountName,
  role: Role,
  publisher_id: Int? = none,
  shop_id: Int? = none,
}

data Key is Json, Row { id: Int }

fn add_account(staff: Staff<Text>, edit tx: Tx, new: NewAccount) -> Created<Key> {
  error.check(
    (new.role == :publisher) == (new.publisher_id is not none),
    "a publisher's account needs a publisher_id, and no other may have one",
  )
  error.check(
    (new.role == :shop) == (new.shop_id is not none),
    "a shop's account needs a shop_id, and no other may have one",
  )
  if new.publisher_id is some(id) { _ = error.found(tx.find<Key>(access.publishers(staff), id)) }
  if new.shop_id is some(id) { _ = error.found(tx.find<Key>(access.shops(staff), id)) }

  Created(row.required(tx.execute_one<Key>("""
    insert into {access.accounts(staff)} (name, role, publisher_id, shop_id)
    values ({new.name}, {new.role}, {new.publisher_id}, {new.shop_id}) returning id
    """)))
}

data Account is Json, Row { id: Int, name: Text, role: Role, publisher_id: Int?, shop_id: Int? }

fn list_accounts(staff: Staff<Text>, paging: owned.Wanted<100>) -> Page<Account> {
  db.page<Account>(access.accounts(staff), "id", paging.page())
}

fn remove_account(staff: Staff<Text>, edit tx: Tx, id: Int) {
  if id == access.admin_id { fail error.conflict("the admin's account can't be removed") }
  tx.must_change("delete from {access.accounts(staff)} where id = {id}")
}

// The account's last token stops working. `must_change` fails with 404 if no row matches.
fn replace_token(staff: Staff<Text>, edit tx: Tx, id: Int) -> http.Response {
  if id == access.admin_id {
    fail error.conflict("the admin's token is set by ADMIN_TOKEN")
  }

  token = auth.new_token()
  tx.must_change("update {access.accounts(staff)} set token_hash = {token.hash} where id = {id}")
  http.json_with_token(201, "token", token)
}
