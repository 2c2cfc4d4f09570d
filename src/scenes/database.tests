// What the database refuses by itself, whichever program writes to it.
import keys
import sql
import server/db
import server/scenarios
import server/test_db
import ../main { server_keys, with_server }
import ./helpers/requests { add_shop, move }
import ./helpers/setups { stocked_title }

with scenarios
with Keys, keys.KeyChecks = server_keys()

// Writes in one transaction, as another program might. Returns the rule that refused it.
fn refusal_of(write: fn(edit db.Tx)) -> Text {
  db.transaction(tx => write(edit tx)) catch e { return "{e.log_tag()}" }
  "none"
}

test "the database refuses impossible totals, whoever writes them" {
  with_server(() => {
    _ = stocked_title([add_shop("Corner")], 10)
    with db.Pool = db.new_pool(), db.Db = test_db.of_scene() {
      expect db.transaction(tx => tx.execute("update balance set sold = 11")) fails _
      expect db.transaction(tx => tx.execute("update title set warehouse = -1")) fails _

      // This adds up, but overdraws the warehouse.
      expect refusal_of(tx => {
        tx.execute("update movement set copies = 9 where kind = 'delivery'")
        tx.execute("update title set warehouse = -1")
      }) == "constraint"

      db.transaction(tx => tx.execute("update balance set sold = 10"))
    }
  })
}

test "the database refuses totals that differ from the movements behind them" {
  with_server(() => {
    (shop, _) = (add_shop("Corner"), add_shop("Station"))
    title = stocked_title([shop], 10)
    _ = move(title, "return", 4, shop.id, damaged: 1)
    _ = move(title, "damage", 1)

    with db.Pool = db.new_pool(), db.Db = test_db.of_scene() {
      expect refusal_of(tx => tx.execute("update title set warehouse = 3")) == "warehouse_adds_up"
      expect refusal_of(tx => tx.execute("update movement set damaged = 0")) == "warehouse_adds_up"
      for kind in ["delivery", "damage"] {
        refusal = refusal_of(tx => tx.execute("delete from movement where kind = {kind}"))
        expect refusal == "warehouse_adds_up"
      }

      for kind in ["shipment", "return"] {
        refusal = refusal_of(tx => tx.execute("update movement set copies = 5 where kind = {kind}"))
        expect refusal == "balance_adds_up"
      }

      both_raised = refusal_of(tx => tx.execute("update balance set shipped = 11, returned = 5"))
      expect both_raised == "balance_adds_up"

      with_no_balance = refusal_of(tx => tx.execute("""
        insert into movement (title_id, reference, kind, day, shop_id, copies, damaged)
        values (1, 'stray', 'shipment', '2027-03-01', 2, 1, 0)
        """))
      expect with_no_balance == "foreign_key"

      db.transaction(tx => {
        tx.execute("update movement set voided_at = now() where kind = 'damage'")
        tx.execute("update title set warehouse = 3")
      })
    }
  })
}
