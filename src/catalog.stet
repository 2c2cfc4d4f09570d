// The publishers, shops and titles that the distributor deals with. Staff keep these lists.
import error
import json { Json }
import sql { Row }
import server/db { Tx }
import server/http { Created, Staff }
import server/row_ids { Id }
import server/verbs { Verbs }
import ./access { Publishers }

pub fn add_routes(edit router: http.Router<Text>) {
  router.change("POST /publishers", add_publisher)
}

type Name = Text where 1 <= it.char_count() <= 200 and not it.is_blank()
data Named is Json { name: Name }

data Publisher is Json, Row { id: Id<Publishers>, name: Text }

fn add_publisher(staff: Staff<Text>, edit tx: Tx, new: Named) -> Created<Publisher> {
  added = tx.execute_one<Publisher>("""
    insert into {access.publishers(staff)} (name) values ({new.name})
    on conflict (name) do nothing returning *
    """)
  Created(added else fail error.conflict("a publisher has that name", code: "name_taken"))
}
