import keys { KeyChecks }
import server/scenarios
import ./samples { monthly }
import ./site { Site, day, still_site, with_server }

with scenarios, Keys, KeyChecks = site.test_keys()

fn settlements(crew: Site, pier: Int) -> List<Int> {
  crew.record_of(pier).map(point => point.settlement)
}

test "readings are joined across a replaced marker, in whatever order they were entered" {
  with_server(() => {
    crew = Site()
    pier = crew.add_pier("P1", 0)
    (first, second) = (crew.add_marker(pier, "A"), crew.add_marker(pier, "B"))
    expect settlements(crew, pier) == []

    _ = crew.read(second, day(100), 5_149_995)
    _ = crew.read(second, day(93), 5_150_000)
    _ = crew.read(first, day(93), 5_099_980)
    _ = crew.read(first, day(86), 5_100_000)
    expect settlements(crew, pier) == [0, 20, 20, 25]

    // Without the old marker's last reading, nobody knows what happened that week.
    _ = crew.withdraw(:reading, 3)
    expect settlements(crew, pier) == [0, 0, 5]
    expect crew.record_of(pier)[1].is_blind_join
  })
}

test "a correction applies to its own reference point's readings, from its date" {
  with_server(() => {
    crew = Site()
    pier = crew.add_pier("P1", 0)
    (marker, other_reference) = (crew.add_marker(pier, "A"), crew.add_reference("BM2", 4_000_000))
    for number in [97, 98, 99] { _ = crew.read(marker, day(number), 5_100_000) }
    _ = crew.read(marker, day(100), 5_099_990, reference: other_reference)

    // The reference point sank by 0.3 mm, so a pier that seemed still had sunk with it.
    _ = crew.correct(1, day(98), 4_999_970)
    expect settlements(crew, pier) == [0, 30, 30, 10]
    expect crew.engineer.get("/piers/{pier}/settlement").int_at("points.1.corrected_height")
      == 5_099_970
    expect crew.engineer.get("/piers/{pier}/readings").int_at("items.1.height") == 5_100_000

    _ = crew.correct(1, day(99), 4_999_960)
    expect settlements(crew, pier) == [0, 30, 40, 10]
    _ = crew.withdraw(:correction, 1)
    expect settlements(crew, pier) == [0, 0, 40, 10]
  })
}

fn finding(crew: Site, query: Str = "") -> (Text, Text) {
  reply = crew.engineer.get("/piers/1/report{query}")
  expect reply.json_at("pier.qualifies") == "{reply.int_at("pier.holds.size") == 0}"
  (reply.json_at("pier.holds"), reply.text_at("pier.earliest_date"))
}

test "a pier's report gives its figures" {
  with_server(() => {
    crew = Site()
    _ = crew.add_observed_pier("P1", 0, [0, 400, 600, 680, 700])
    expect crew.manager.get("/piers/1/report").json_at("pier")
      == `{"pier_id":1,"name":"P1","qualifies":true,"holds":[],"earliest_date":"2027-03-01",`
        + `"waiting_days":60,"loaded_on":"2026-12-31","observed_since":"2026-12-31",`
        + `"last_read_on":"2027-03-01","settlement":700,"recent_movement":100}`
  })
}

test "the latest load that stands restarts the period, whenever it was entered" {
  with_server(() => {
    crew = Site()
    pier = crew.add_observed_pier("P1", 0, [0, 0, 0, 0, 0])
    for number in [80, -100] {
      expect crew.load(pier, day(number), confirmed: true).status() == 201
    }

    expect finding(crew) == (`["waiting_since_load"]`, "{day(145)}")
    expect finding(crew, "?on={day(79)}") == (`["waiting_since_load"]`, "{day(100)}")
    expect crew.engineer.get("/piers/1/report?on={day(101)}").status() == 400

    _ = crew.withdraw(:load, 2)
    expect finding(crew) == ("[]", "{day(100)}")
  })
}

test "a withdrawn reading can leave a gap, and a correction can show movement" {
  with_server(() => {
    crew = Site()
    _ = crew.add_observed_pier("P1", 0, [0, 0, 0, 0, 0])
    _ = crew.correct(1, day(85), 4_999_899)
    expect finding(crew) == (`["still_moving"]`, "{day(115)}")
    _ = crew.withdraw(:reading, 2)
    expect finding(crew) == (`["waiting_since_gap","still_moving"]`, "{day(130)}")
  })
}

test "a pier's own waiting period replaces the viaduct's" {
  with_server(() => {
    crew = Site()
    _ = crew.add_observed_pier("P1", 0, [0, 0, 0, 0, 0])
    _ = crew.engineer.patch("/viaducts/1", `{"criteria":{"waiting_days":180}}`)
    expect finding(crew) == (`["waiting_since_load"]`, "{day(220)}")
    _ = crew.engineer.patch("/piers/1", `{"waiting_days":60}`)
    expect finding(crew) == ("[]", "{day(100)}")
  })
}

test "a viaduct's report names the neighbors that are sinking unevenly" {
  with_server(() => {
    crew = Site()
    expect crew.engineer.get("/viaducts/1/report").json_at("piers") == "[]"

    // Neighbors go by chainage, and not by when they were added.
    _ = crew.add_observed_pier("P1", 0, [0, 0, 0, 0, 0])
    _ = crew.add_observed_pier("P3", 65_400, [0, 0, 0, 40, 80])
    expect crew.engineer.get("/viaducts/1/report").json_at("uneven_neighbors")
      == `[{"pier_ids":[1,2],"names":["P1","P3"],"verdict":"uneven","earliest_date":"2027-03-16",`
        + `"compared_from":"2027-01-30","compared_to":"2027-03-01","difference":80}]`

    _ = crew.add_observed_pier("P2", 32_700, [0, 0, 0, 20, 40])
    report = crew.engineer.get("/viaducts/1/report")
    expect report.json_at("uneven_neighbors") == "[]" and report.text_at("piers.1.name") == "P2"
  })
}

// Returns what's found for a stretch, which its own report and its viaduct's have to agree on.
fn readiness_of(crew: Site, stretch: Int, query: Str = "") -> (Text, Text, Text) {
  own = crew.engineer.get("/stretches/{stretch}/report{query}")
  expect own.json_at("stretch")
    == crew.engineer.get("/viaducts/1/report{query}").json_at("stretches.{stretch - 1}")
  (piers, pairs) = (own.json_at("stretch.held_by_piers"), own.json_at("stretch.held_by_pairs"))
  expect own.json_at("stretch.is_ready") == "{piers == "[]" and pairs == "[]"}"
  (piers, pairs, own.text_at("stretch.earliest_date"))
}

test "a stretch waits for every pier between its ends, including one that's added later" {
  with_server(() => {
    crew = Site()
    first = crew.add_observed_pier("P1", 0, [0, 0, 0, 0, 0])
    last = crew.add_observed_pier("P3", 65_400, [0, 0, 0, 0, 0])
    _ = crew.add_pier("P4", 98_100)
    _ = crew.add_stretch("East", last, first)
    expect readiness_of(crew, 1) == ("[]", "[]", "{day(100)}")
    report = crew.engineer.get("/stretches/1/report")
    expect report.int_at("piers.size") == 2 and report.text_at("neighbors.1.verdict") == "unknown"

    _ = crew.add_pier("P2", 32_700)
    expect readiness_of(crew, 1) == ("[4]", "[[1,4],[4,2]]", "{day(160)}")
  })
}

test "uneven neighbors hold a stretch back, even if one is just outside it" {
  with_server(() => {
    crew = Site()
    for i, sank in [0, 0, 80, 80] {
      _ = crew.add_observed_pier("P{i}", i * 32_700, [0, 0, 0, 0, sank])
    }

    for i, (from, to) in [(1, 4), (1, 2), (3, 4), (4, 4)] { _ = crew.add_stretch("S{i}", from, to) }
    for stretch in 1..=3 {
      expect readiness_of(crew, stretch) == ("[]", "[[2,3]]", "{day(130)}")
    }

    expect readiness_of(crew, 4) == ("[]", "[]", "{day(100)}")
  })
}

test "a neighbor that loses its marker, or isn't read, doesn't free a stretch before its date" {
  with_server(() => {
    crew = Site()
    _ = crew.engineer.patch("/viaducts/1", `{"criteria":{"max_gap_days":30}}`)
    (inside, beyond) = (crew.add_pier("P1", 0), crew.add_pier("P2", 32_700))
    (still, sinking) = (crew.add_marker(inside, "A"), crew.add_marker(beyond, "A"))
    _ = crew.add_stretch("East", inside, inside)
    for pier in [inside, beyond] { _ = crew.load(pier, day(-30)) }
    for number in -30..=100 by 10 { _ = crew.read(still, day(number), 5_100_000) }
    for number in -30..=30 by 10 { _ = crew.read(sinking, day(number), 5_099_400 - 20 * number) }

    is_lost = each(true, false)
    (marker, resumed) = if is_lost { (crew.add_marker(beyond, "B"), 40) } else { (sinking, 70) }
    for number in resumed..=100 by 10 { _ = crew.read(marker, day(number), 5_000_000) }

    expect readiness_of(crew, 1, "?on={day(30)}") == ("[]", "[[1,2]]", "{day(60)}")
    cleared = day(resumed + 30)
    for number in [resumed, resumed + 29] {
      query = "?on={day(number)}"
      expect readiness_of(crew, 1, query) == ("[]", "[[1,2]]", "{cleared}")

      // A marker that was kept shows how far the pier sank while nobody was reading it.
      (compared_to, difference) = if is_lost { (30, 600) } else { (number - number % 10, 98_800) }
      pair = crew.engineer.get("/viaducts/1/report{query}")
      expect pair.text_at("uneven_neighbors.0.compared_to") == "{day(compared_to)}"
      expect pair.int_at("uneven_neighbors.0.difference") == difference
    }

    expect readiness_of(crew, 1, "?on={cleared}") == ("[]", "[]", "{cleared}")
  })
}

test "a neighbor that's read too seldom is still named if its marker shows it sinking unevenly" {
  with_server(() => {
    crew = Site()
    (inside, beyond) = (crew.add_pier("P1", 0), crew.add_pier("P2", 32_700))
    (still, sinking) = (crew.add_marker(inside, "A"), crew.add_marker(beyond, "A"))
    _ = crew.add_stretch("East", inside, inside)
    for pier in [inside, beyond] { _ = crew.load(pier, day(16)) }
    for number in 16..=100 by 7 { _ = crew.read(still, day(number), 5_100_000) }

    // Each visit is a day late, and finds that the pier has sunk by another 21 mm.
    for number in 16..=100 by 21 {
      _ = crew.read(sinking, day(number), 5_110_000 - 100 * number)
    }

    expect readiness_of(crew, 1) == ("[]", "[[1,2]]", "{day(130)}")
    report = crew.engineer.get("/viaducts/1/report")
    expect report.text_at("uneven_neighbors.0.compared_from") == "{day(58)}"
    expect report.int_at("uneven_neighbors.0.difference") == 4200
  })
}

// ## A pier that's behind with its readings

// Returns the verdict on the only pair, and whether the stretch is ready.
fn outcome_on(crew: Site, number: Int) -> (Text, Bool) {
  report = crew.engineer.get("/stretches/1/report?on={day(number)}")
  (report.text_at("neighbors.0.verdict"), report.json_at("stretch.is_ready") == "true")
}

test "a neighbor that has sunk since a pier was last read holds that pier's stretch" {
  with_server(() => {
    crew = still_site(piers: 2, until: 70)
    crew.read_all(2, [(80, 599_000), (90, 598_000), (100, 597_000)])
    expect outcome_on(crew, 100) == ("needs_reading", false)
    expect readiness_of(crew, 1) == ("[]", "[[1,2]]", "{day(100)}")
    expect crew.engineer.get("/viaducts/1/report").json_at("uneven_neighbors") == "[]"
    expect crew.sign_off(1, day(100)).text_at("code") == "not_ready"

    crew.read_all(1, [(100, 600_000)])
    expect outcome_on(crew, 100) == ("uneven", false)
  })
}

test "a pair needs reading once one has moved beyond the tolerance, until the other is read" {
  with_server(() => {
    crew = still_site(piers: 2, until: 70, stretch_to: 2)
    crew.read_all(2, [(80, 599_950), (90, 599_949)])
    expect outcome_on(crew, 89) == ("even", true)
    for number in [90, 100] { expect outcome_on(crew, number) == ("needs_reading", false) }

    crew.read_all(1, [(90, 599_980)])
    expect outcome_on(crew, 100) == ("even", true)
  })
}

test "a pair no longer needs reading once the pier that's behind is overdue" {
  with_server(() => {
    crew = still_site(piers: 2, until: 60)
    for number in 70..=100 by 10 { crew.read_all(1, [(number, 599_940)]) }
    expect outcome_on(crew, 90) == ("needs_reading", false)
    expect outcome_on(crew, 91) == ("unknown", true)
  })
}

test "a pair across an end that needs reading doesn't put off its stretch's date" {
  with_server(() => {
    crew = still_site(piers: 1, until: 90)
    crew.read_all(crew.add_marker(crew.add_pier("P2", 30_000), "A"), [(95, 0), (100, -51)])
    expect outcome_on(crew, 99) == ("unknown", true)
    expect outcome_on(crew, 100) == ("needs_reading", false)
    expect readiness_of(crew, 1) == ("[]", "[[1,2]]", "{day(100)}")
    expect crew.engineer.get("/stretches/1/report").text_at("neighbors.0.earliest_date")
      == "{day(125)}"
  })
}

// Returns the verdict and the date of a pair that touches stretch 1, by its position in the report.
fn pair_of(crew: Site, at: Int) -> (Text, Text) {
  report = crew.engineer.get("/stretches/1/report")
  (report.text_at("neighbors.{at}.verdict"), report.text_at("neighbors.{at}.earliest_date"))
}

test "a stretch may be held across both ends, and only the uneven pair puts off its date" {
  with_server(() => {
    crew = Site(criteria: monthly, reference_height: 500_000)
    (sunk, late) = each((1, 3), (3, 1))
    for pier in 1..=3 { _ = crew.add_loaded_pier(pier) }
    crew.read_still(2, until: 90)
    crew.read_still(sunk, until: 80)
    crew.read_all(sunk, [(90, 599_949)])
    crew.read_all(late, [(95, 600_000), (100, 599_949)])
    _ = crew.add_stretch("S", 2, 2)

    (uneven, unread) = if sunk == 1 { (0, 1) } else { (1, 0) }
    expect pair_of(crew, uneven) == ("uneven", "{day(120)}")
    expect pair_of(crew, unread) == ("needs_reading", "{day(125)}")
    expect readiness_of(crew, 1) == ("[]", "[[1,2],[2,3]]", "{day(120)}")
  })
}

test "movement on a new marker counts toward needing a reading, but the replacement doesn't" {
  with_server(() => {
    crew = still_site(piers: 2, until: 70)
    crew.read_all(2, [(80, 600_000)])
    crew.read_all(crew.add_marker(2, "B"), [(80, 640_000), (90, 639_950), (100, 639_949)])
    expect outcome_on(crew, 99) == ("even", true)
    expect outcome_on(crew, 100) == ("needs_reading", false)
  })
}

test "a long gap starts a pair's window again, though it isn't a blind join" {
  with_server(() => {
    crew = still_site(piers: 2, until: 40, stretch_to: 2)
    for number in 50..=100 by 10 { crew.read_all(1, [(number, 600_000)]) }
    crew.read_all(2, [(80, 600_000), (90, 600_000), (100, 600_000)])

    expect not crew.record_of(2).any(point => point.is_blind_join)
    expect crew.engineer.get("/piers/2/report").json_at("pier.holds") == `["waiting_since_gap"]`
    expect pair_of(crew, 0) == ("unknown", "{day(110)}")
    expect readiness_of(crew, 1) == ("[2]", "[[1,2]]", "{day(140)}")
  })
}
