// Helpers for the scenes, which run the real server beside an empty database. Their clock starts
// on 2027-03-01 at 09:00 UTC.
import json { Json }
import keys { FakeKeys }
import sql
import time { Date }
import server/db { Db, Schema }
import server/scenarios { Reply, TestClient, as_user }
import server/test_db
import ./criteria { Criteria }
import ./database
import ./main
import ./samples { monthly, usual }

const admin_token: Str = "the admin's token for tests"

// The test database accepts any client, so its password is empty.
pub fn test_keys() -> FakeKeys {
  FakeKeys.with_keys([("DATABASE_URL", "".bytes), ("ADMIN_TOKEN", admin_token.bytes)])
}

pub fn with_server(scene: fn()) { test_db.run(main.main, database.Migrations.steps, scene) }

pub fn with_token(name: Str, token: Str) -> TestClient {
  as_user(name).with_header("authorization", "Bearer {token}")
}

pub fn admin() -> TestClient { with_token("admin", admin_token) }

pub fn hire(role: Str) -> TestClient {
  body = json.object().text("name", "a {role}").text("role", role).finish()
  new_token(admin().post("/accounts", body).int_at("id"))
}

// The account's last token stops working.
pub fn new_token(account: Int) -> TestClient {
  with_token("account {account}", admin().post("/accounts/{account}/token", "").text_at("token"))
}

pub fn viaduct_json(name: Str, criteria: Criteria = usual) -> Text {
  fields = json.object()
    .int("waiting_days", criteria.waiting_days)
    .int("max_gap_days", criteria.max_gap_days)
    .int("window_days", criteria.window_days)
    .int("max_movement", criteria.max_movement)
    .int("max_difference", criteria.max_difference)
  json.object().text("name", name).object("criteria", fields).finish()
}

// A crew, with the ids of the viaduct that they work on and the reference point that they read
// from. In a scene's first site, both are 1.
pub data Site {
  engineer: TestClient,
  surveyor: TestClient,
  manager: TestClient,
  viaduct: Int = 1,
  reference: Int = 1,
}

pub fn Site.new(
  name: Str = "North",
  criteria: Criteria = usual,
  reference_name: Str = "BM1",
  reference_height: Int = 5_000_000,
) -> Site {
  var crew = Site {
    engineer: hire("engineer"),
    surveyor: hire("surveyor"),
    manager: hire("site_manager"),
  }

  crew.viaduct = crew.add_viaduct(name, criteria)
  crew.reference = crew.add_reference(reference_name, reference_height)
  crew
}

pub fn Site.add_viaduct(self, name: Str, criteria: Criteria = usual) -> Int {
  @engineer.post("/viaducts", viaduct_json(name, criteria)).int_at("id")
}

// Returns the same crew and reference point, on a new viaduct.
pub fn Site.on_new_viaduct(self, name: Str, criteria: Criteria = usual) -> Site {
  Site { ..copy self, viaduct: @add_viaduct(name, criteria) }
}

pub fn Site.add_pier(self, name: Str, chainage_mm: Int) -> Int {
  body = json.object().text("name", name).int("chainage_mm", chainage_mm).finish()
  @engineer.post("/viaducts/{@viaduct}/piers", body).int_at("id")
}

pub fn Site.add_stretch(self, name: Str, from_pier: Int, to_pier: Int) -> Reply {
  body = json.object().text("name", name).int("from_pier_id", from_pier).int("to_pier_id", to_pier)
  @engineer.post("/viaducts/{@viaduct}/stretches", body.finish())
}

pub fn Site.sign_off(self, stretch: Int, day: Date, note: Str = "fit for track") -> Reply {
  body = json.object().text("day", "{day}").text("note", note).finish()
  @engineer.post("/stretches/{stretch}/sign-offs", body)
}

pub fn Site.add_reference(self, name: Str, height: Int) -> Int {
  body = json.object().text("name", name).int("height", height).finish()
  @surveyor.post("/references", body).int_at("id")
}

pub fn Site.correct(
  self,
  reference: Int,
  day: Date,
  height: Int,
  confirmed: Bool? = none,
) -> Reply {
  body = confirming(json.object().text("day", "{day}").int("height", height), confirmed)
  @surveyor.post("/references/{reference}/corrections", body)
}

pub type EntryKind = reading | correction | load | sign_off

// This is sent by whoever makes that kind of entry.
pub fn Site.withdraw(
  self,
  kind: EntryKind,
  id: Int,
  reason: Str = "a slip",
  confirmed: Bool? = none,
) -> Reply {
  body = confirming(json.object().text("reason", reason), confirmed)
  match kind {
    :reading => @surveyor.post("/readings/{id}/withdrawal", body)
    :correction => @surveyor.post("/corrections/{id}/withdrawal", body)
    :load => @manager.post("/loads/{id}/withdrawal", body)
    :sign_off => @engineer.post("/sign-offs/{id}/withdrawal", body)
  }
}

fn confirming(take body: json.Writer, confirmed: Bool?) -> Text {
  if confirmed is some(is_so) { body.put("confirmed", is_so).finish() } else { body.finish() }
}

pub fn Site.add_marker(self, pier: Int, name: Str) -> Int {
  @surveyor.post("/piers/{pier}/markers", json.object().text("name", name).finish()).int_at("id")
}

pub fn Site.read(
  self,
  marker: Int,
  day: Date,
  height: Int,
  reference: Int? = none,
  already_corrected: Bool? = none,
) -> Reply {
  var body = json.object()
    .int("reference_id", reference else @reference)
    .text("day", "{day}")
    .int("height", height)
  if already_corrected is some(is_so) { body = body.put("already_corrected", is_so) }
  @surveyor.post("/markers/{marker}/readings", body.finish())
}

pub fn Site.load(
  self,
  pier: Int,
  day: Date,
  stage: Str = "girder erected",
  confirmed: Bool? = none,
) -> Reply {
  body = confirming(json.object().text("day", "{day}").text("stage", stage), confirmed)
  @manager.post("/piers/{pier}/loads", body)
}

// Adds a pier that was loaded on day 40. It has been read every 15 days from then on, and had
// sunk by each of these amounts.
pub fn Site.add_observed_pier(self, name: Str, chainage_mm: Int, settlements: [Int]) -> Int {
  pier = @add_pier(name, chainage_mm)
  marker = @add_marker(pier, "A")
  expect @load(pier, day(40)).status() == 201
  for i, settlement in settlements {
    expect @read(marker, day(40 + 15 * i), 5_100_000 - settlement).status() == 201
  }

  pier
}

// Adds pier number `n`, 30 m beyond the last, and loads it on day 0. Returns the id of its marker.
pub fn Site.add_loaded_pier(self, n: Int) -> Int {
  pier = @add_pier("P{n}", (n - 1) * 30_000)
  expect @load(pier, day(0)).status() == 201
  @add_marker(pier, "A")
}

// Reads a marker at 600000 every ten days, from day 0.
pub fn Site.read_still(self, marker: Int, until: Int, reference: Int? = none) {
  for number in 0..=until by 10 {
    expect @read(marker, day(number), 600_000, reference).status() == 201
  }
}

// Has this many still piers, and a reference point at 500000. A pier's marker has its id. Stretch 1
// runs from pier 1 to `stretch_to`.
pub fn still_site(piers: Int, until: Int, stretch_to: Int = 1) -> Site {
  crew = Site(criteria: monthly, reference_height: 500_000)
  for pier in 1..=piers { crew.read_still(crew.add_loaded_pier(pier), until) }
  expect crew.add_stretch("S", 1, stretch_to).status() == 201
  crew
}

// One pier was still until day 60. Its reference point was then found to have sunk by 300 from day
// 65.
pub fn corrected_site() -> Site {
  crew = still_site(piers: 1, until: 60)
  expect crew.correct(1, day(65), 499_700).status() == 201
  crew
}

// Each row has a day's number and a height.
pub fn Site.read_all(self, marker: Int, rows: [(Int, Int)]) {
  for (number, height) in rows { expect @read(marker, day(number), height).status() == 201 }
}

pub data Recorded is Json { corrected_height: Int, settlement: Int, is_blind_join: Bool }

// Returns a pier's corrected and joined record.
pub fn Site.record_of(self, pier: Int) -> List<Recorded> {
  json.decode<List<Recorded>>(@manager.get("/piers/{pier}/settlement").json_at("points"))
}

// Days go by number, and a scene starts on this one.
pub const today = 100

pub fn day(number: Int) -> Date {
  Date { year: 2027, month: 3, day: 1 }.plus_days(number - today) else panic("that's not a date")
}

// Sends a statement straight to the database, and returns true if a rule there refuses it.
pub fn is_refused(statement: Sql) -> Bool {
  with db.Pool = db.new_pool(), Db = test_db.of_scene() {
    _ = db.execute(db.unchecked(statement)) catch e {
      return e.operator_message().starts_with("it broke the rule")
    }
  }

  false
}
