import keys { KeyChecks }
import tasks
import server/scenarios
import server/test_db
import ./site { Site, corrected_site, day, is_refused, still_site, with_server }
import ./database
import ./main

with scenarios, Keys, KeyChecks = site.test_keys()

test "a wrong reading is withdrawn and entered again, and the original stays" {
  with_server(() => {
    crew = Site()
    marker = crew.add_marker(crew.add_pier("P1", 0), "A")
    expect crew.read(marker, day(100), 5_100_000).status() == 201
    expect crew.read(marker, day(100), 5_010_000).text_at("code") == "day_taken"
    expect crew.withdraw(:reading, 1).status() == 204
    expect crew.read(marker, day(100), 5_010_000).status() == 201

    listed = crew.manager.get("/piers/1/readings")
    expect listed.int_at("items.0.height") == 5_100_000
    expect listed.int_at("items.0.entry.withdrawn_by") == 3
    expect listed.int_at("items.1.height") == 5_010_000
  })
}

test "a reading needs a marker, a reference point, a day that has come and a whole height" {
  with_server(() => {
    crew = Site()
    marker = crew.add_marker(crew.add_pier("P1", 0), "A")
    expect crew.read(9, day(100), 0).status() == 404
    expect crew.read(marker, day(100), 0, reference: 9).text_at("field") == "reference_id"
    expect crew.read(marker, day(101), 0).text_at("field") == "day"
    expect crew.read(marker, day(100), 1_000_000_001).text_at("field") == "height"
    fraction = `{"reference_id":1,"day":"2027-03-01","height":51000.5}`
    expect crew.surveyor.post("/markers/{marker}/readings", fraction).text_at("field") == "height"
  })
}

test "the database refuses to change or delete a reading, or its pier" {
  with_server(() => {
    crew = Site()
    _ = crew.read(crew.add_marker(crew.add_pier("P1", 0), "A"), day(100), 5_100_000)
    expect is_refused("update reading set height = 0")
    expect is_refused("update reading set day = day - 1")
    expect is_refused("delete from reading")
    expect crew.engineer.delete("/piers/1").status() == 409

    _ = crew.withdraw(:reading, 1)
    expect is_refused("update reading set withdrawn_because = 'something else'")
  })
}

test "a marker and its replacement share at most one day" {
  with_server(() => {
    crew = Site()
    pier = crew.add_pier("P1", 0)
    (first, second) = (crew.add_marker(pier, "A"), crew.add_marker(pier, "B"))
    expect crew.read(second, day(95), 200).status() == 201
    expect crew.read(first, day(96), 100).status() == 409
    expect crew.read(first, day(95), 100).status() == 201
    expect crew.read(second, day(94), 200).status() == 409
    expect crew.engineer.get("/piers/{pier}/markers").text_at("items.1.name") == "B"
  })
}

test "a marker that's never read has no effect, and no two of a pier's share a name" {
  with_server(() => {
    crew = still_site(piers: 1, until: 90)
    _ = crew.add_marker(1, "B")
    crew.read_all(1, [(100, 599_990)])
    report = crew.manager.get("/stretches/1/report")
    expect report.json_at("piers.0.holds") == "[]" and report.int_at("piers.0.settlement") == 10
    expect report.json_at("stretch.is_ready") == "true"
    expect crew.surveyor.post("/piers/1/markers", `{"name":"A"}`).text_at("code") == "name_taken"
  })
}

test "of two readings that clash and arrive at once, just one is saved" {
  with_server(() => {
    crew = Site()
    pier = crew.add_pier("P1", 0)
    (first, second) = (crew.add_marker(pier, "A"), crew.add_marker(pier, "B"))
    sent = [(first, day(99)), each((first, day(99)), (second, day(98)))]
    statuses = tasks.map_index(2, i => crew.read(sent[i].0, sent[i].1, 100).status())
    expect statuses.has(201) and statuses.has(409)
  })
}

test "a retry saves a reading once, even if a reply is lost" {
  with_server(() => {
    var crew = Site()
    marker = crew.add_marker(crew.add_pier("P1", 0), "A")
    crew.surveyor = crew.surveyor.with_header("idempotency-key", "k")
    _ = simulate(only: [:lost_reply], () => crew.read(marker, day(100), 100))
    expect crew.read(marker, day(100), 100).status() == 201
    expect crew.engineer.get("/piers/1/readings").int_at("items.size") == 1
  })
}

// ## Readings that are already corrected

fn read_plain(crew: Site, number: Int, height: Int, marker: Int = 1) {
  expect crew.read(marker, day(number), height).json_at("already_corrected") == "false"
}

fn read_flagged(crew: Site, number: Int, height: Int, marker: Int = 1) {
  reply = crew.read(marker, day(number), height, already_corrected: true)
  expect reply.status() == 201 and reply.int_at("height") == height
  expect reply.json_at("already_corrected") == "true"
}

data Listed is Json { height: Int, already_corrected: Bool }

// Returns the list of readings after the first seven, which it checks.
fn listed(crew: Site) -> List<(Int, Bool)> {
  items = json.decode<List<Listed>>(crew.manager.get("/piers/1/readings").json_at("items"))
  expect items[..7].all(item => item == Listed { height: 600_000, already_corrected: false })
  items[7..].map(item => (item.height, item.already_corrected))
}

// Returns each corrected height and settlement after day 60. The record has no blind join.
fn later_points(crew: Site) -> List<(Int, Int)> {
  points = crew.record_of(1)
  expect not points.any(point => point.is_blind_join)
  points[7..].map(point => (point.corrected_height, point.settlement))
}

fn holds_on_day_70(crew: Site) -> Text {
  crew.manager.get("/piers/1/report?on={day(70)}").json_at("pier.holds")
}

test "a reading that's already corrected enters the record as it was typed" {
  with_server(() => {
    crew = corrected_site()
    read_flagged(crew, 70, 600_000)
    expect listed(crew) == [(600_000, true)] and later_points(crew) == [(600_000, 0)]
    expect crew.manager.get("/piers/1/report?on={day(70)}").json_at("pier.qualifies") == "true"
  })
}

test "a reading that should have been flagged is withdrawn and entered again" {
  with_server(() => {
    crew = corrected_site()
    id = crew.read(1, day(70), 600_000, already_corrected: false).int_at("id")
    expect later_points(crew) == [(599_700, 300)] and holds_on_day_70(crew) == `["still_moving"]`

    expect crew.withdraw(:reading, id).status() == 204
    read_flagged(crew, 70, 600_000)
    expect later_points(crew) == [(600_000, 0)] and holds_on_day_70(crew) == "[]"
    expect listed(crew) == [(600_000, false), (600_000, true)]
  })
}

test "the two kinds of reading may be mixed on one marker" {
  with_server(() => {
    crew = corrected_site()
    read_plain(crew, 70, 600_300)
    read_flagged(crew, 80, 599_990)
    read_plain(crew, 90, 600_280)
    expect later_points(crew) == [(600_000, 0), (599_990, 10), (599_980, 20)]
  })
}

test "a flagged reading from before any correction was worked out from the registered height" {
  with_server(() => {
    crew = corrected_site()
    read_flagged(crew, 62, 599_995)
    expect later_points(crew) == [(599_995, 5)]
  })
}

test "a flagged reading allows for the correction of its own day, and not the latest" {
  with_server(() => {
    crew = corrected_site()
    _ = crew.correct(1, day(75), 499_500)
    read_flagged(crew, 70, 600_000)
    read_flagged(crew, 80, 599_980)
    expect later_points(crew) == [(600_000, 0), (599_980, 20)]
  })
}

test "the two kinds of reading may be mixed across a replacement" {
  with_server(() => {
    crew = corrected_site()
    read_plain(crew, 70, 600_300)
    second = crew.add_marker(1, "B")
    read_flagged(crew, 70, 640_000, second)
    read_plain(crew, 80, 640_290, second)
    expect later_points(crew) == [(600_000, 0), (640_000, 0), (639_990, 10)]
  })
}

test "the flag is true or false, and changes nothing about who may enter what" {
  with_server(() => {
    crew = corrected_site()
    for flag in [`"yes"`, "1", "0", `"true"`, "null"] {
      body = `{"reference_id":1,"day":"2027-01-30","height":600000,"already_corrected":` + "{flag}}"
      refused = crew.surveyor.post("/markers/1/readings", body)
      expect refused.status() == 400 and refused.text_at("field") == "already_corrected"
    }

    by_engineer = Site { ..copy crew, surveyor: crew.engineer }
    expect by_engineer.read(1, day(70), 600_000, already_corrected: true).status() == 403
    expect crew.read(1, day(60), 600_000, already_corrected: true).status() == 409
    expect crew.read(1, day(101), 600_000, already_corrected: true).status() == 400
    expect crew.read(1, day(70), 1_000_000_001, already_corrected: true).status() == 400
    expect listed(crew) == []
  })
}

test "a flagged reading moves by just what its surveyor couldn't have allowed for" {
  with_server(() => {
    crew = corrected_site()
    read_flagged(crew, 70, 600_000)
    for number in [64, 71] { _ = crew.correct(1, day(number), 499_000) }
    expect later_points(crew) == [(600_000, 0)]

    overtaking = crew.correct(1, day(70), 499_650, confirmed: true).int_at("id")
    expect later_points(crew) == [(599_950, 50)]
    for id in [1, 2, overtaking] {
      expect crew.withdraw(:correction, id, confirmed: true).status() == 204
    }

    expect later_points(crew) == [(600_300, -300)]

    _ = crew.correct(1, day(66), 499_700, confirmed: true)
    expect later_points(crew) == [(600_000, 0)] and listed(crew) == [(600_000, true)]
  })
}

test "a flagged reading may be at a height's limit, however large the correction" {
  with_server(() => {
    crew = Site()
    (marker, limit) = (crew.add_marker(crew.add_pier("P1", 0), "A"), each(1, -1) * 1_000_000_000)
    reference = crew.add_reference("BM2", limit)
    _ = crew.correct(reference, day(70), -limit)
    expect crew.read(marker, day(70), limit, reference, already_corrected: true).status() == 201
    expect crew.manager.get("/piers/1/settlement").int_at("points.0.corrected_height") == limit
  })
}

test "a flagged reading and a correction that arrive at once count as one after the other" {
  with_server(() => {
    crew = corrected_site()
    reader = each(0, 1)
    statuses = tasks.map_index(2, i => {
      if i == reader {
        return crew.read(1, day(70), 600_000, already_corrected: true).status()
      }

      crew.correct(1, day(68), 499_650).status()
    })

    outcome = (statuses[1 - reader], test_db.rows("select id from correction").size)
    expect outcome == (201, 2) or outcome == (409, 1)
    expect statuses[reader] == 201 and later_points(crew) == [(600_000, 0)]
  })
}

test "a reading from before there was a flag is false, and is still corrected" {
  steps = database.Migrations.steps
  old_rows: Sql = """
    insert into viaduct values (1, 'North', 60, 30, 30, 100, 50);
    insert into pier values (1, 1, 'P1', 0);
    insert into marker values (1, 1, 'A');
    insert into reference_point values (1, 'BM1', 500000);
    insert into correction values (1, 1, '2027-01-25', 499700, 1);
    insert into reading values (1, 1, 1, 1, '2027-01-30', 600300, 1)
    """
  test_db.run(main.main, steps[..20], inserts: [old_rows], () => {
    expect site.admin().get("/piers/1/readings").json_at("items.0.already_corrected") == "false"
    expect site.admin().get("/piers/1/settlement").int_at("points.0.corrected_height") == 600_000
  })
}
