// Who is calling, and which rows they may reach. A statement takes each table from one of these
// functions, so a handler can't forget the rule.

import error
import json { Json }
import keys
import sql { Row }
import server/auth
import server/db { Tx }
import server/http { SignedIn, Staff }
import server/row_ids
import server/tables
import server/verbs

// ## Callers

// In order of rank, since the library knows a role by its number.
pub type Role = shop | publisher | staff
pub Role is Json
pub Role is Row

// The first migration adds this account, which is staff.
pub const admin_id = 1

data TokenOwner is Row { id: Int, role: Role }

// The admin's token is a setting. Every other is stored, as its hash.
pub fn sign_in(request: http.SignInRequest, admin_token: keys.Key) -> auth.SignIn<Text> {
  proof = auth.verify_key("ADMIN_TOKEN", request.bearer(), admin_token) catch e {
    return auth.key_unavailable(e)
  }

  if proof is not none {
    return auth.by_proof_lookup(proof, _ => :found("{admin_id}", Int(Role.staff)))
  }

  auth.by_hash(request.bearer(), hash => {
    owner = Accounts.whole().find_by_token<TokenOwner>("token_hash", hash) else return :unknown
    :found("{owner.id}", Int(owner.role))
  })
}

type Party = distributor | publisher(Int) | shop(Int)

// Anyone who's signed in, and the party that they act for.
pub check Viewer { party: Party }

data Ties is Row { role: Role, publisher_id: Int?, shop_id: Int? }

pub Viewer is verbs.Caller<Text> {
  checks = ["has an account"]

  fn admit(take by: SignedIn<Text>, _given: (), edit tx: Tx) -> Viewer {
    ties = tx.one<Ties>("select role, publisher_id, shop_id from {Accounts.readable(by.owner())}")
      else fail error.new(401, "this account has been removed")

    Viewer {
      party: match ties.role {
        :staff => :distributor
        :publisher => :publisher(ties.publisher_id else panic("acts_for_one_party holds"))
        :shop => :shop(ties.shop_id else panic("acts_for_one_party holds"))
      },
    }
  }
}

pub fn Viewer.require_staff(self) {
  if @party is not :distributor {
    fail error.forbidden("only the distributor's staff may do that")
  }
}

// ## Tables

pub type Accounts {}

Accounts is tables.OfMember {
  name = "account"
  member_column = "id"
}

pub fn accounts(staff: Staff<Text>) -> sql.Writable<Accounts, sql.Everyone> {
  Accounts.whole().for_staff(staff)
}

pub type Publishers {}
Publishers is tables.Shared { name = "publisher" }

pub Publishers is row_ids.Table {
  Key = Int
  fn column() -> row_ids.Column { Publishers.whole().ids_in("id") }
}

pub fn publishers(_: Staff<Text>) -> sql.Writable<Publishers, sql.Everyone> { Publishers.rows() }

pub type Shops {}
Shops is tables.Shared { name = "shop" }

pub Shops is row_ids.Table {
  Key = Int
  fn column() -> row_ids.Column { Shops.whole().ids_in("id") }
}

pub fn shops(_: Staff<Text>) -> sql.Writable<Shops, sql.Everyone> { Shops.rows() }

pub fn visible_shops(viewer: Viewer) -> sql.Rows<Shops> {
  match viewer.party {
    :distributor => Shops.rows().read_only()
    :shop(id) => Shops.rows().where("id = {id}").read_only()
    :publisher(_) => fail error.forbidden()
  }
}

pub type Titles {}

Titles is tables.Shared {
  name = "title"
  fixed = ["publisher_id", "isbn"]
}

pub Titles is row_ids.Table {
  Key = Int
  fn column() -> row_ids.Column { Titles.whole().ids_in("id") }
}

pub fn titles(_: Staff<Text>) -> sql.Writable<Titles, sql.Everyone> { Titles.rows() }

// Staff reach every title, and a publisher only its own.
pub fn own_titles(viewer: Viewer) -> sql.Writable<Titles, sql.Everyone> {
  match viewer.party {
    :distributor => Titles.rows()
    :publisher(id) => Titles.rows().where("publisher_id = {id}")
    :shop(_) => fail error.forbidden()
  }
}

pub type Movements {}
Movements is tables.Shared { name = "movement" }

pub Movements is row_ids.Table {
  Key = Int
  fn column() -> row_ids.Column { Movements.whole().ids_in("id") }
}

pub fn movements(_: Staff<Text>) -> sql.Writable<Movements, sql.Everyone> { Movements.rows() }

pub type Balances {}
Balances is tables.Shared { name = "balance" }

pub fn balances(_: Staff<Text>) -> sql.Writable<Balances, sql.Everyone> { Balances.rows() }

pub type Reports {}
Reports is tables.Shared { name = "report" }

pub type Sales {}
Sales is tables.Shared { name = "sale" }

pub type Reprints {}
Reprints is tables.Shared { name = "reprint" }

pub type FadeSettings {}
FadeSettings is tables.Shared { name = "fade_setting" }

pub type Lessons {}
Lessons is tables.Shared { name = "lesson" }

// ## One shop's reports

// The shop in the path, if the caller may report its sales. Staff may do that for any shop.
pub check Reporter { pub id: Int }

pub data InShop { shop_id: Int }

pub Reporter is verbs.Caller<Text> {
  checks = ["that shop or staff"]

  fn admit(take by: SignedIn<Text>, given: InShop, edit tx: Tx) -> Reporter {
    shops = visible_shops(Viewer.admit(by, (), edit tx))
    Reporter { id: error.found(tx.one<Int>("select id from {shops} where id = {given.shop_id}")) }
  }
}

pub fn Reporter.reports(self) -> sql.Writable<Reports, sql.Everyone> {
  Reports.rows().restrict_to("shop_id = {@id}")
}

pub fn Reporter.sales(self) -> sql.Writable<Sales, sql.Everyone> {
  Sales.rows().restrict_to("shop_id = {@id}")
}

pub fn Reporter.balances(self) -> sql.Writable<Balances, sql.Everyone> {
  Balances.rows().restrict_to("shop_id = {@id}")
}

// The titles that have been shipped to the shop.
pub fn Reporter.titles(self) -> sql.Writable<Titles, sql.Everyone> {
  Titles.rows().where("exists (select 1 from {@balances()} own where own.title_id = title.id)")
}

// ## One title's records

// A title whose records the caller may read, whose reprint it may order, and whose fade it may set.
pub check OpenTitle { pub id: Int }

pub fn open_title(viewer: Viewer, edit tx: Tx, id: Int) -> OpenTitle {
  OpenTitle { id: error.found(tx.one<Int>("select id from {own_titles(viewer)} where id = {id}")) }
}

pub fn OpenTitle.movements(self) -> sql.Rows<Movements> {
  Movements.rows().where("title_id = {@id}").read_only()
}

pub fn OpenTitle.sales(self) -> sql.Rows<Sales> {
  Sales.rows().where("title_id = {@id}").read_only()
}

pub fn OpenTitle.balances(self) -> sql.Rows<Balances> {
  Balances.rows().where("title_id = {@id}").read_only()
}

pub fn OpenTitle.reprint(self) -> sql.Writable<Reprints, sql.Everyone> {
  Reprints.rows().restrict_to("title_id = {@id}")
}

pub fn OpenTitle.fade_setting(self) -> sql.Writable<FadeSettings, sql.Everyone> {
  FadeSettings.rows().restrict_to("title_id = {@id}")
}

// The shops that have been shipped the title.
pub fn OpenTitle.shops(self) -> sql.Rows<Shops> {
  Shops.rows().where("id in (select own.shop_id from {@balances()} own)").read_only()
}

// Which weeks those shops reported. This has no sales in it.
pub fn OpenTitle.reports(self) -> sql.Rows<Reports> {
  Reports.rows().where("shop_id in (select own.shop_id from {@balances()} own)").read_only()
}

// These are any publisher's, so only rates that are pooled from them may be shown.
pub fn OpenTitle.other_lessons(self) -> sql.Rows<Lessons> {
  Lessons.rows().where("title_id <> {@id}").read_only()
}

pub fn OpenTitle.lessons_in_category(self) -> sql.Rows<Lessons> {
  @other_lessons().where("""
    title_id in (
      select other.id from {Titles.rows()} other
      where other.category = (select own.category from {Titles.rows()} own where own.id = {@id}))
    """)
}

// ## The background job
// These have no caller, so package.stet lets only study.stet use them.

pub fn titles_for_job() -> sql.Writable<Titles, sql.Everyone> { Titles.rows() }
pub fn lessons_for_job() -> sql.Writable<Lessons, sql.Everyone> { Lessons.rows() }
pub fn open_for_job(id: Int) -> OpenTitle { OpenTitle { id } }
