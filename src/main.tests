// Scenes about the whole server. Each module's own are beside it.
import sql
import server/access_test { Customer }
import server/request_search
import server/scenarios { TestClient, anonymous }
import server/test_db
import ./site { Site, admin, day, hire, viaduct_json, with_server }

with scenarios, Keys, KeyChecks = site.test_keys()

test "only the admin hands out tokens, and a new token ends the last one" {
  with_server(() => {
    engineer = hire("engineer")
    expect engineer.post("/viaducts", viaduct_json("North")).status() == 201
    expect anonymous().post("/viaducts", viaduct_json("South")).status() == 401
    expect engineer.post("/accounts/2/token", "").status() == 403
    expect admin().post("/accounts/2/token", "").status() == 201
    expect engineer.post("/viaducts", viaduct_json("South")).status() == 401
  })
}

test "someone whose token is revoked is shut out, and is still on the list" {
  with_server(() => {
    viewer = hire("viewer")
    expect admin().delete("/accounts/2/token").status() == 204
    expect viewer.get("/viaducts").status() == 401
    expect admin().get("/accounts").json_at("items.1")
      == `{"id":2,"name":"a viewer","role":"viewer"}`
  })
}

test "the first admin's token is a setting, so no route claims to replace or revoke it" {
  with_server(() => {
    expect admin().call(each("POST", "DELETE"), "/accounts/1/token", "").status() == 409
  })
}

test "whoever it belongs to, a token stops working just if the admin is told that it has" {
  with_server(() => {
    holders = [admin()] + Role.all.map(role => hire(role.name))
    (ended, method) = (each(0..holders.size), each("POST", "DELETE"))
    is_done = admin().call(method, "/accounts/{ended + 1}/token", "").status() < 300
    for i, holder in holders {
      expect holder.get("/viaducts").status() == if is_done and i == ended { 401 } else { 200 }
    }
  })
}

test "a token that's in the database can't sign anyone in as the first admin" {
  stored: Sql = "update account set token_hash = sha256('a token from an older build')"
  test_db.run(main, database.Migrations.steps, inserts: [stored], () => {
    expect site.with_token("thief", "a token from an older build").get("/accounts").status() == 401
  })
}

const writes: [(Str, Str, Str)] = [
  ("admin", "POST", "/accounts"),
  ("admin", "POST", "/accounts/9/token"),
  ("admin", "DELETE", "/accounts/9/token"),
  ("engineer", "POST", "/viaducts"),
  ("engineer", "PATCH", "/viaducts/9"),
  ("engineer", "POST", "/viaducts/9/piers"),
  ("engineer", "PATCH", "/piers/9"),
  ("engineer", "DELETE", "/piers/9"),
  ("engineer", "POST", "/viaducts/9/stretches"),
  ("engineer", "DELETE", "/stretches/9"),
  ("engineer", "POST", "/stretches/9/sign-offs"),
  ("engineer", "POST", "/sign-offs/9/withdrawal"),
  ("surveyor", "POST", "/references"),
  ("surveyor", "POST", "/references/9/corrections"),
  ("surveyor", "POST", "/corrections/9/withdrawal"),
  ("surveyor", "POST", "/piers/9/markers"),
  ("surveyor", "POST", "/markers/9/readings"),
  ("surveyor", "POST", "/readings/9/withdrawal"),
  ("site_manager", "POST", "/piers/9/loads"),
  ("site_manager", "POST", "/loads/9/withdrawal"),
]

test "each write is open to just one role" {
  with_server(() => {
    for role in Role.all {
      client = hire(role.name)
      for (allowed, method, path) in writes {
        expect (client.call(method, path, "\{}").status() == 403) == (role.name != allowed)
      }
    }
  })
}

// Has some of everything. A scene may have several, each with its own name.
fn busy_site(name: Str) -> Site {
  crew = Site(name, reference_name: name)
  _ = crew.correct(crew.reference, day(50), 4_999_990)
  first = crew.add_observed_pier("{name} 1", 100_000, [0, 10])
  second = crew.add_observed_pier("{name} 2", 132_700, [0, 90])
  _ = crew.add_stretch(name, first, second)
  _ = crew.engineer.delete("/piers/{crew.add_pier("{name} 3", 165_400)}")

  // This one sank as its neighbor did, so that doesn't hold its stretch back.
  settled = crew.add_observed_pier("{name} 4", 198_100, [0, 90, 90, 90, 90])
  stretch = crew.add_stretch("{name} settled", settled, settled).int_at("id")
  expect crew.sign_off(stretch, day(100)).status() == 201
  crew
}

fn customer_of(crew: Site) -> Customer {
  Customer { people: [crew.engineer, crew.surveyor, crew.manager, admin()] }
}

fn set_up_site(name: Str) -> Customer { customer_of(busy_site(name)) }

fn set_up_roles(name: Str) -> Customer {
  crew = busy_site(name)
  Site { engineer, surveyor, manager, .. } = crew
  (boss, viewer) = (admin(), hire("viewer"))
  var customer = customer_of(crew)
  customer.people.push(viewer)

  // The test can't make up a page's `after`, so these show it one.
  _ = crew.add_viaduct("{name} 2")
  _ = crew.add_reference("{name} 2", 0)
  for list in ["accounts", "references", "viaducts", "viaducts/1/piers", "piers/1/readings"] {
    next = viewer.get("/{list}?limit=1").text_at("next")
    expect viewer.get("/{list}?after={next.percent_encode()}").status() == 200
  }

  not_engineers: List<TestClient> = [surveyor, manager, boss, viewer]
  not_surveyors: List<TestClient> = [engineer, manager, boss, viewer]
  not_managers: List<TestClient> = [engineer, surveyor, boss, viewer]
  customer.never_changes = [
    (not_engineers, "select * from viaduct"),
    (not_engineers, "select * from pier"),
    (not_engineers, "select * from stretch"),
    (not_engineers, "select * from sign_off"),
    (not_surveyors, "select * from reference_point"),
    (not_surveyors, "select * from correction"),
    (not_surveyors, "select * from marker"),
    (not_surveyors, "select * from reading"),
    (not_managers, "select * from pier_load"),
  ]

  customer
}

// This finds the routes for itself, so it also covers one that's left out of `writes`.
test "no route lets a role change another's tables" {
  set_time_limit(10m)
  access_test.run(with_server, set_up_roles, [:shared("/*")], read_rows: test_db.rows)
}

test "no sequence of requests causes a panic or a 500" (seed: request_search.Seed) {
  set_time_limit(10m)
  request_search.run(with_server, seed, set_up_site, requests: 300)
}
