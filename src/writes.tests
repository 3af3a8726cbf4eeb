import keys { KeyChecks }
import sql
import tasks
import server/scenarios
import server/test_db
import ./locks { held_up }
import ./site { Site, admin, corrected_site, day, hire, new_token, with_server }

with scenarios, Keys, KeyChecks = site.test_keys()

fn revoke(account: Int) {
  expect admin().delete("/accounts/{account}/token").status() == 204
}

fn ready_site() -> Site {
  crew = corrected_site()
  expect crew.read(1, day(70), 600_000, already_corrected: true).status() == 201
  crew
}

test "a signing that's held up isn't saved if its token is revoked or replaced meanwhile" {
  with_server(() => {
    var crew = ready_site()

    // One holds up its check, and the other its saving.
    lock: Sql = if each(true, false) { "lock reading" } else { "lock sign_off in share mode" }
    (has_key, method) = (each(false, true), each("DELETE", "POST"))
    if has_key {
      crew.engineer = crew.engineer.with_header("idempotency-key", "one")
    }

    status = held_up(
      lock,
      () => crew.sign_off(1, day(70)),
      () => {
        expect admin().call(method, "/accounts/2/token", "").status() < 300
      },
    )

    expect status == 401 and crew.manager.get("/stretches/1/sign-offs").int_at("items.size") == 0

    crew.engineer = new_token(2)
    if has_key {
      crew.engineer = crew.engineer.with_header("idempotency-key", "one")
    }

    expect crew.sign_off(1, day(70)).status() == 201
  })
}

// These are their accounts' ids.
const engineer = 2
const surveyor = 3
const manager = 4
const other_admin = 5

const new_viaduct: Str = """
  \{"name":"West","criteria":
    \{"waiting_days":1,"max_gap_days":1,"window_days":1,"max_movement":1,"max_difference":1}}
  """
const new_stretch: Str = `{"name":"T","from_pier_id":1,"to_pier_id":1}`
const new_reading: Str = `{"reference_id":1,"day":"2027-03-01","height":0}`
const confirmed_withdrawal: Str = `{"reason":"a slip","confirmed":true}`

// Each has who sends it, the table that it writes, its method, its path and its body.
const site_writes: [(Int, Sql, Str, Str, Str)] = [
  (engineer, "viaduct", "POST", "/viaducts", new_viaduct),
  (engineer, "viaduct", "PATCH", "/viaducts/1", `{"name":"South"}`),
  (engineer, "pier", "POST", "/viaducts/1/piers", `{"name":"P3","chainage_mm":90000}`),
  (engineer, "pier", "PATCH", "/piers/1", `{"name":"First"}`),
  (engineer, "pier", "DELETE", "/piers/2", ""),
  (engineer, "stretch", "POST", "/viaducts/1/stretches", new_stretch),
  (engineer, "stretch", "DELETE", "/stretches/2", ""),
  (engineer, "sign_off", "POST", "/stretches/1/sign-offs", `{"day":"2027-01-30","note":"fit"}`),
  (engineer, "sign_off", "POST", "/sign-offs/1/withdrawal", `{"reason":"a slip"}`),
  (surveyor, "reference_point", "POST", "/references", `{"name":"BM2","height":0}`),
  (surveyor, "correction", "POST", "/references/1/corrections", `{"day":"2027-03-01","height":0}`),
  (surveyor, "correction", "POST", "/corrections/1/withdrawal", confirmed_withdrawal),
  (surveyor, "marker", "POST", "/piers/1/markers", `{"name":"B"}`),
  (surveyor, "reading", "POST", "/markers/1/readings", new_reading),
  (surveyor, "reading", "POST", "/readings/1/withdrawal", `{"reason":"a slip"}`),
  (manager, "pier_load", "POST", "/piers/1/loads", `{"day":"2027-03-01","stage":"deck cast"}`),
  (manager, "pier_load", "POST", "/loads/1/withdrawal", `{"reason":"a slip"}`),
]

// The same request is saved if it's someone else's token that's revoked.
fn check_held_up(account: Int, lock: Sql, rows: Sql, method: Str, path: Str, body: Str) {
  (first, before) = (new_token(account), test_db.rows(rows))
  expect held_up(lock, () => first.call(method, path, body), () => revoke(account)) == 401
  expect test_db.rows(rows) == before

  second = new_token(account)
  bystander = if account == engineer { surveyor } else { engineer }
  expect held_up(lock, () => second.call(method, path, body), () => revoke(bystander)) < 300
  expect test_db.rows(rows) != before
}

test "no other write that's held up is saved if its token is revoked meanwhile" {
  with_server(() => {
    crew = ready_site()
    _ = (crew.add_pier("P2", 30_000), crew.add_stretch("Spare", 1, 1), crew.sign_off(1, day(70)))
    for (account, table, method, path, body) in site_writes {
      (lock, rows): (Sql, Sql) = ("lock {table} in share mode", "select * from {table} order by id")
      check_held_up(account, lock, rows, method, path, body)
    }
  })
}

test "an admin's write that's held up isn't saved if their token is revoked meanwhile" {
  with_server(() => {
    _ = (Site(), hire("admin"), hire("viewer"))
    rows: Sql = "select id, token_hash::text from account where id > {other_admin} order by id"
    for method in ["POST", "DELETE"] {
      lock: Sql = "select id from account where id = 6 for update"
      check_held_up(other_admin, lock, rows, method, "/accounts/6/token", "")
    }

    new = `{"name":"a friend","role":"admin"}`
    check_held_up(
      other_admin,
      "alter sequence account_id_seq cache 1",
      rows,
      "POST",
      "/accounts",
      new,
    )
  })
}

test "of two admins who revoke each other at once, one is left" {
  with_server(() => {
    admins = [hire("admin"), hire("admin")]
    statuses = tasks.map_index(2, i => admins[i].delete("/accounts/{3 - i}/token").status())
    expect statuses.sorted() == [204, 401]
    for i, status in statuses {
      expect admins[i].get("/accounts").status() == if status == 204 { 200 } else { 401 }
    }
  })
}

test "an admin may replace or revoke their own token" {
  with_server(() => {
    own = hire("admin")
    expect own.call(each("POST", "DELETE"), "/accounts/2/token", "").status() < 300
    expect own.get("/accounts").status() == 401
  })
}
