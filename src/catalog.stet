// The publishers and shops that the distributor deals with. Staff keep these lists.
import error
import json { Json }
import sql { Row }
import server/db { Page, Tx }
import server/http { Created, Staff }
import server/owned
import server/row_ids { Id }
import server/verbs { Verbs }
import ./access { Publishers, Shops, Viewer }

pub fn add_routes(edit router: http.Router<Text>) {
  router.change("POST /publishers", add_publisher)
  router.read("GET /publishers", list_publishers)
  router.change("POST /shops", add_shop)
  router.query("GET /shops", list_shops)
}

type Paging = owned.Wanted<100>

// The name of a publisher, a shop or a title.
pub type CatalogName = Text where 1 <= it.char_count() <= 200 and not it.is_blank()
data Named is Json { name: CatalogName }

data Publisher is Json, Row { id: Id<Publishers>, name: Text }

fn add_publisher(staff: Staff<Text>, edit tx: Tx, new: Named) -> Created<Publisher> {
  added = tx.execute_one<Publisher>("""
    insert into {access.publishers(staff)} (name) values ({new.name})
    on conflict (name) do nothing returning *
    """)
  Created(added else fail error.conflict("a publisher has that name", code: "name_taken"))
}

fn list_publishers(staff: Staff<Text>, paging: Paging) -> Page<Publisher> {
  db.page<Publisher>(access.publishers(staff), "id", paging.page())
}

data Shop is Json, Row { id: Id<Shops>, name: Text }

fn add_shop(staff: Staff<Text>, edit tx: Tx, new: Named) -> Created<Shop> {
  added = tx.execute_one<Shop>("""
    insert into {access.shops(staff)} (name) values ({new.name})
    on conflict (name) do nothing returning *
    """)
  Created(added else fail error.conflict("a shop has that name", code: "name_taken"))
}

fn list_shops(viewer: Viewer, edit tx: Tx, paging: Paging) -> Page<Shop> {
  tx.page<Shop>(access.visible_shops(viewer), "id", paging.page())
}
