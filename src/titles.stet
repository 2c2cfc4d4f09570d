// The books. Staff add them, and each publisher sees its own.
import error
import json { Json }
import sql { Row }
import server/db { Page, Tx }
import server/http { Created, Staff }
import server/owned
import server/row_ids { Id }
import server/verbs { Verbs }
import ./access { Titles, Viewer }
import ./catalog { CatalogName }
import ./isbn { Isbn }
import ./stock { CartonCopies, Copies }

pub fn add_routes(edit router: http.Router<Text>) {
  router.change("POST /titles", add_title)
  router.query("GET /titles", list_titles)
  router.query("GET /titles/:id", show_title)
  router.change("PATCH /titles/:id", change_title)
}

const category_bytes = ascii_set_where(c => c is 'a'..='z' | '0'..='9' | '-')

// Titles in one category are comparable, so a category has only one spelling.
type Category = Text
  where 1 <= it.size <= 60 and it.bytes.all(byte => category_bytes.has(byte)),
    "must be 1 to 60 lower-case letters, digits and hyphens"

// How long a reprint takes to reach the warehouse.
pub type LeadWeeks = Int where 1 <= it <= 52

pub data Title is Json, Row {
  id: Id<Titles>,
  publisher_id: Int,
  isbn: Text,
  name: Text,
  category: Text,
  lead_weeks: LeadWeeks,
  carton_copies: CartonCopies = 1,
  warehouse: Copies,
}

data NewTitle is Json {
  publisher_id: Int,
  isbn: Isbn,
  name: CatalogName,
  category: Category,
  lead_weeks: LeadWeeks,
  carton_copies: CartonCopies = 1,
}

fn add_title(staff: Staff<Text>, edit tx: Tx, new: NewTitle) -> Created<Title> {
  publisher_id = error.found(
    tx.one<Int>("select id from {access.publishers(staff)} where id = {new.publisher_id}")
  )
  added = tx.execute_one<Title>("""
    insert into {access.titles(staff)}
      (publisher_id, isbn, name, category, lead_weeks, carton_copies)
    values
      ({publisher_id}, {new.isbn}, {new.name}, {new.category}, {new.lead_weeks}, {new.carton_copies})
    on conflict (isbn) do nothing returning *
    """)
  Created(added else fail error.conflict("a title has that ISBN", code: "isbn_taken"))
}

fn list_titles(viewer: Viewer, edit tx: Tx, paging: owned.Wanted<100>) -> Page<Title> {
  tx.page<Title>(access.own_titles(viewer), "id", paging.page())
}

// Another publisher's title gets 404, as if it didn't exist.
fn show_title(viewer: Viewer, edit tx: Tx, id: Int) -> Title {
  error.found(tx.find<Title>(access.own_titles(viewer), id))
}

data Changes {
  name: CatalogName? = none,
  category: Category? = none,
  lead_weeks: LeadWeeks? = none,
  carton_copies: CartonCopies? = none,
}

Changes is Json { null_is_none = false }

fn change_title(viewer: Viewer, edit tx: Tx, id: Int, changes: Changes) -> Title {
  titles = access.own_titles(viewer)
  before = error.found(tx.find_for_update<Title>(titles, id))

  // A title's category affects other publishers' advice.
  if changes.category is not none { viewer.require_staff() }

  var after = copy before
  if changes.name is some(name) { after.name = name }
  if changes.category is some(category) { after.category = category }
  if changes.lead_weeks is some(weeks) { after.lead_weeks = weeks }
  if changes.carton_copies is some(copies) { after.carton_copies = copies }
  tx.save(titles, before, after)
  after
}
