// Helpers for the scenes, which run the real server beside an empty database. Their clock starts
// on 2027-03-01 at 09:00 UTC.
import json
import keys { FakeKeys }
import server/db { Schema }
import server/scenarios { TestClient, as_user }
import server/test_db
import ./database
import ./main

const admin_token: Str = "the admin's token for tests"

// The test database accepts any client, so its password is empty.
pub fn test_keys() -> FakeKeys {
  FakeKeys.with_keys([("DATABASE_URL", "".bytes), ("ADMIN_TOKEN", admin_token.bytes)])
}

pub fn with_server(scene: fn()) { test_db.run(main.main, database.Migrations.steps, scene) }

fn with_token(name: Str, token: Str) -> TestClient {
  as_user(name).with_header("authorization", "Bearer {token}")
}

pub fn admin() -> TestClient { with_token("admin", admin_token) }

pub fn hire(role: Str) -> TestClient {
  body = json.object().text("name", "a {role}").text("role", role).finish()
  id = admin().post("/accounts", body).int_at("id")
  with_token(role, admin().post("/accounts/{id}/token", "").text_at("token"))
}

// A pier waits 60 days, is read at least every 20, and in its last 30 may move by 1 mm, or by
// 0.5 mm against a neighbor.
pub fn viaduct_json(name: Str) -> Text {
  criteria = json.object()
    .int("waiting_days", 60)
    .int("max_gap_days", 20)
    .int("window_days", 30)
    .int("max_movement", 100)
    .int("max_difference", 50)
  json.object().text("name", name).object("criteria", criteria).finish()
}

// The people on a site that has one viaduct, whose id is 1.
pub data Site { engineer: TestClient, surveyor: TestClient, manager: TestClient }

pub fn Site.new() -> Site {
  crew = Site {
    engineer: hire("engineer"),
    surveyor: hire("surveyor"),
    manager: hire("site_manager"),
  }

  expect crew.engineer.post("/viaducts", viaduct_json("North")).int_at("id") == 1
  crew
}

pub fn Site.add_pier(self, name: Str, chainage_mm: Int) -> Int {
  body = json.object().text("name", name).int("chainage_mm", chainage_mm).finish()
  @engineer.post("/viaducts/1/piers", body).int_at("id")
}
