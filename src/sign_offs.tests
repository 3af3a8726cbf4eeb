import keys { KeyChecks }
import tasks
import server/scenarios
import server/test_db
import ./model { SignOffLine }
import ./samples { monthly }
import ./site { Site, day, hire, is_refused, still_site, with_server }

with scenarios, Keys, KeyChecks = site.test_keys()

// Stretch 1 runs from P1 to P2, and P3 is beyond it. Each was loaded on day 0, and was still until
// day 80. A pier's marker has its id.
fn settled_site() -> Site {
  crew = Site(criteria: monthly, reference_height: 0)
  _ = crew.add_reference("BM2", 0)
  for pier in 1..=3 {
    crew.read_still(crew.add_loaded_pier(pier), until: 80, reference: reference_for(pier))
  }

  expect crew.add_stretch("S", 1, 2).status() == 201
  crew
}

fn signed_site() -> Site {
  crew = settled_site()
  expect crew.sign_off(1, day(70)).status() == 201
  crew
}

// P1 is read from BM1, and the others from BM2.
fn reference_for(pier: Int) -> Int { min(pier, 2) }

fn read(crew: Site, piers: [Int], number: Int, height: Int) {
  for pier in piers {
    expect crew.read(pier, day(number), height, reference_for(pier)).status() == 201
  }
}

fn count_sign_offs(crew: Site) -> Int {
  crew.manager.get("/stretches/1/sign-offs").int_at("items.size")
}

test "only an engineer signs off, for a day that has come and on which the stretch is ready" {
  with_server(() => {
    crew = settled_site()
    early = crew.sign_off(1, day(50))
    expect early.status() == 409 and early.text_at("code") == "not_ready"
    expect early.contains("held by 2 pier(s) and 0 pair(s)")
    expect crew.sign_off(1, day(101)).status() == 400
    expect crew.sign_off(1, Date { year: 1899, month: 12, day: 31 }).status() == 400
    expect Site { ..copy crew, engineer: crew.surveyor }.sign_off(1, day(70)).status() == 403
    expect crew.sign_off(2, day(70)).status() == 404
    expect crew.manager.get("/stretches/2/sign-offs").status() == 404
    expect count_sign_offs(crew) == 0

    expect crew.sign_off(1, day(70)).status() == 201 and count_sign_offs(crew) == 1
    expect crew.engineer.delete("/stretches/1").status() == 409
  })
}

test "a note has 1 to 1,000 characters" {
  with_server(() => {
    crew = settled_site()
    for note in ["", " ", "墩".repeat(1001)] {
      expect crew.sign_off(1, day(70), note).status() == 400
    }

    expect crew.sign_off(1, day(70), "墩".repeat(1000)).text_at("note") == "墩".repeat(1000)
  })
}

test "a sign-off saves who signed, and the stretch's whole report for its day" {
  with_server(() => {
    crew = settled_site()
    report = crew.engineer.get("/stretches/1/report?on={day(70)}").body
    signed = crew.sign_off(1, day(70))
    expect signed.json_at("report") == report and signed.int_at("entry.recorded_by") == 2
    expect crew.manager.get("/stretches/1/sign-offs").json_at("items.0")
      == `{"id":1,"stretch_id":1,"day":"2027-01-30","note":"fit for track","entry":`
        + "{signed.json_at("entry")}}"
  })
}

test "a sign-off that wouldn't stand today is refused, and says why" {
  with_server(() => {
    crew = settled_site()
    _ = crew.load(2, day(85))
    read(crew, [1, 2, 3], 90, 599_899)
    refused = crew.sign_off(1, day(70))
    expect refused.status() == 409 and refused.text_at("code") == "would_lapse"
    expect refused.text_at("error")
      == "that sign-off wouldn't stand today; new_load at pier 2; moved at pier 1 and 1 more"
    expect count_sign_offs(crew) == 0
  })
}

test "a pier that's moving today can't be signed off for an earlier day, but that lapses nothing" {
  with_server(() => {
    crew = still_site(piers: 1, until: 80)
    crew.read_all(1, [(90, 599_910)])
    expect crew.sign_off(1, day(90)).status() == 201

    crew.read_all(1, [(100, 599_820)])
    refused = crew.sign_off(1, day(90))
    expect refused.status() == 409 and refused.text_at("code") == "not_ready_today"
    expect refused.contains("held by 1 pier(s) and 0 pair(s)")
    expect crew.sign_off(1, day(100)).text_at("code") == "not_ready"
    expect count_sign_offs(crew) == 1 and status_on(crew, 100) == "stands"
  })
}

test "a stretch can't be signed off for an earlier day while a pair needs reading" {
  with_server(() => {
    crew = still_site(piers: 2, until: 70)
    crew.read_all(2, [(80, 599_000), (90, 598_000), (100, 597_000)])
    refused = crew.sign_off(1, day(70))
    expect refused.status() == 409 and refused.text_at("code") == "not_ready_today"
  })
}

test "a retried sign-off is saved once, and gets its first answer even if it has lapsed since" {
  with_server(() => {
    crew = settled_site()
    retrying = Site { ..copy crew, engineer: crew.engineer.with_header("idempotency-key", "one") }
    replies = tasks.map_index(3, _ => retrying.sign_off(1, day(70)).body)
    _ = crew.load(2, day(85))
    again = retrying.sign_off(1, day(70))
    expect again.status() == 201 and replies.all(body => body == again.body)
    expect count_sign_offs(crew) == 1
  })
}

test "of a sign-off and its stretch's deletion that arrive at once, just one is saved" {
  with_server(() => {
    crew = settled_site()
    signer = each(0, 1)
    statuses = tasks.map_index(2, i => {
      if i == signer { return crew.sign_off(1, day(70)).status() }
      crew.engineer.delete("/stretches/1").status()
    })

    outcome = (statuses[signer], statuses[1 - signer], test_db.rows("select id from sign_off").size)
    expect outcome == (201, 409, 1) or outcome == (404, 204, 0)
  })
}

test "the database lets nothing that a sign-off saved be changed or deleted" {
  with_server(() => {
    _ = signed_site().add_stretch("Spare", 3, 3)
    withdrawn: Sql = "withdrawn_by = 1, withdrawn_at = now(), withdrawn_because = 'a slip'"
    changes: List<Sql> = [
      "id = 9",
      "stretch_id = 2",
      "day = day - 1",
      "note = 'unfit'",
      "report = 'null'",
      "waiting_days = 1",
      "max_gap_days = 1",
      "window_days = 1",
      "max_movement = 1",
      "max_difference = 1",
      "pier_ids = array[1, 3]",
      "pier_waiting_days = array[60, 1]",
      "recorded_by = 1",
      "recorded_at = 'epoch'",
    ]

    for change in changes {
      expect is_refused("update sign_off set {withdrawn}, {change}")
    }

    expect is_refused("delete from sign_off")
    expect not is_refused("update sign_off set {withdrawn}")
    expect is_refused("update sign_off set withdrawn_because = 'another slip'")
  })
}

// Returns the sign-off that the stretch's report shows, which its viaduct's has to show too.
fn reported(crew: Site, query: Str = "") -> SignOffLine? {
  own = crew.manager.get("/stretches/1/report{query}").json_at("stretch.sign_off")
  expect crew.manager.get("/viaducts/1/report{query}").json_at("stretches.0.sign_off") == own
  json.decode_strict<SignOffLine?>(own)
}

// Returns the only sign-off's status on a day, or else its lapses. The reports have to agree.
fn status_on(crew: Site, number: Int) -> Text {
  query = if number == 100 { "" } else { "?on={day(number)}" }
  reply = crew.manager.get("/sign-offs/1{query}")
  lapses = List.filled_by(Size(reply.int_at("lapses.size")), i => {
    "{reply.text_at("lapses.{i}.reason")} {reply.json_at("lapses.{i}.pier_ids")}"
  })

  expect reported(crew, query) == json.decode<SignOffLine>(reply.body)
  expect (reply.text_at("status") == "lapsed") == not lapses.is_empty()
  if lapses.is_empty() { reply.text_at("status") } else { lapses.join("; ") }
}

test "a sign-off reads back as it was signed, on any day from its own until today" {
  with_server(() => {
    crew = settled_site()
    signed = crew.sign_off(1, day(70))
    expect hire("viewer").get("/sign-offs/1").body == signed.body
    expect status_on(crew, 70) == "stands" and status_on(crew, 100) == "stands"
    for number in [69, 101] {
      expect crew.manager.get("/sign-offs/1?on={day(number)}").status() == 400
    }

    expect crew.manager.get("/sign-offs/2").status() == 404
  })
}

test "a new load lapses a sign-off from its day, until it's withdrawn" {
  with_server(() => {
    crew = signed_site()
    load = crew.load(2, day(85)).int_at("id")
    expect status_on(crew, 84) == "stands"
    expect status_on(crew, 85) == "new_load [2]" and status_on(crew, 100) == "new_load [2]"
    expect crew.sign_off(1, day(70)).status() == 409
    _ = crew.withdraw(:load, load)
    expect status_on(crew, 100) == "stands"
  })
}

test "a late correction undermines a sign-off, whatever the tolerances have become" {
  with_server(() => {
    crew = signed_site()
    saved = crew.manager.get("/sign-offs/1").json_at("report")
    _ = crew.correct(1, day(65), -101)
    for number in [90, 100] { read(crew, [1, 2, 3], number, 600_000) }
    expect crew.manager.get("/stretches/1/report").json_at("stretch.is_ready") == "true"
    expect status_on(crew, 100) == "basis_changed [1,2]"

    looser = `{"criteria":{"max_movement":500,"max_difference":500}}`
    expect crew.engineer.patch("/viaducts/1", looser).status() == 200
    expect status_on(crew, 100) == "basis_changed [1,2]"

    reply = crew.manager.get("/sign-offs/1")
    expect reply.json_at("report") == saved and reply.json_at("report.stretch.is_ready") == "true"
    expect reply.int_at("report.piers.0.settlement") == 0
    expect reply.int_at("report.criteria.max_movement") == 100
    expect reply.int_at("report.criteria.max_difference") == 50
  })
}

test "piers that have moved too far lapse a sign-off, even once they've come back" {
  with_server(() => {
    crew = signed_site()
    for (number, height) in [(90, 599_900), (95, 599_899), (100, 600_000)] {
      read(crew, [1, 2, 3], number, height)
    }

    expect status_on(crew, 94) == "stands"
    expect status_on(crew, 95) == "moved [1,2]" and status_on(crew, 100) == "moved [1,2]"
  })
}

test "a pier beyond the end that sinks unevenly lapses a sign-off" {
  with_server(() => {
    crew = signed_site()
    for (number, height) in [(90, 599_950), (100, 599_949)] {
      read(crew, [1, 2], number, 600_000)
      read(crew, [3], number, height)
    }

    expect status_on(crew, 99) == "stands" and status_on(crew, 100) == "uneven [2,3]"
    _ = crew.load(1, day(95))
    expect status_on(crew, 100) == "new_load [1]; uneven [2,3]"
  })
}

test "a blind join lapses a sign-off, until the old marker's last reading is entered" {
  with_server(() => {
    crew = signed_site()
    _ = crew.read(crew.add_marker(1, "B"), day(90), 640_000)
    expect status_on(crew, 100) == "not_watched [1]"
    read(crew, [1], 90, 600_000)
    expect status_on(crew, 100) == "stands"
  })
}

test "a sign-off lapses if its piers change, but not if the waiting period does" {
  with_server(() => {
    crew = signed_site()
    added = crew.add_pier("P4", 15_000)
    expect status_on(crew, 100) == "piers_changed [4]"
    _ = crew.engineer.delete("/piers/{added}")
    expect status_on(crew, 100) == "stands"

    _ = crew.engineer.patch("/viaducts/1", `{"criteria":{"waiting_days":200}}`)
    expect crew.manager.get("/stretches/1/report").json_at("stretch.is_ready") == "false"
    expect status_on(crew, 100) == "stands"
  })
}

test "a sign-off keeps each pier's own waiting period, and notices one that's moved out" {
  with_server(() => {
    crew = settled_site()
    _ = crew.engineer.patch("/piers/3", `{"chainage_mm":15000,"waiting_days":30}`)
    _ = crew.load(3, day(40))
    expect crew.sign_off(1, day(70)).status() == 201
    _ = crew.engineer.patch("/piers/3", `{"waiting_days":null}`)
    expect status_on(crew, 100) == "stands"
    _ = crew.load(2, day(40))
    expect status_on(crew, 100) == "basis_changed [2]"
    _ = crew.engineer.patch("/piers/3", `{"chainage_mm":60000}`)
    expect status_on(crew, 100) == "piers_changed [3]"
  })
}

test "a sign-off is withdrawn once, for every day, and still keeps its stretch" {
  with_server(() => {
    crew = signed_site()
    _ = crew.load(2, day(85))
    statuses = tasks.map_index(3, _ => { crew.withdraw(:sign_off, 1, "wrong stretch").status() })

    expect statuses.sorted() == [204, 409, 409]
    expect status_on(crew, 70) == "withdrawn" and status_on(crew, 100) == "withdrawn"
    expect crew.manager.get("/sign-offs/1").text_at("entry.withdrawn_because") == "wrong stretch"
    expect crew.engineer.delete("/stretches/1").status() == 409
  })
}

test "reports show a sign-off from its day on, and are otherwise as they were" {
  with_server(() => {
    crew = settled_site()
    was = crew.manager.get("/viaducts/1/report").body
    _ = crew.sign_off(1, day(70))
    expect reported(crew, "?on={day(69)}") is none
    shown = `"sign_off":{"id":1,"day":"2027-01-30","status":"stands","lapses":[]}`
    expect was.contains(`"sign_off":null`)
    expect crew.manager.get("/viaducts/1/report").body == was.replace(`"sign_off":null`, shown)
  })
}

test "reports show the last sign-off that was entered, even if it's older or withdrawn" {
  with_server(() => {
    crew = signed_site()
    expect crew.sign_off(1, day(60)).status() == 201
    expect reported(crew) == SignOffLine { id: 2, day: day(60), status: "stands", lapses: [] }

    for status in [204, 409] { expect crew.withdraw(:sign_off, 2).status() == status }

    expect reported(crew) == SignOffLine { id: 2, day: day(60), status: "withdrawn", lapses: [] }
    expect crew.manager.get("/sign-offs/1").text_at("status") == "stands"

    page = crew.manager.get("/stretches/1/sign-offs?limit=1")
    rest = crew.manager.get("/stretches/1/sign-offs?after={page.text_at("next").percent_encode()}")
    expect count_sign_offs(crew) == 2
    expect page.int_at("items.0.id") == 2 and rest.int_at("items.0.id") == 1
  })
}
