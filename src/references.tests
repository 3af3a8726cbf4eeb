import keys { KeyChecks }
import random
import server/scenarios { Reply, wait }
import server/test_db
import ./locks { held_up }
import ./samples { monthly }
import ./site { Site, day, hire, is_refused, still_site, with_server }

with scenarios, Keys, KeyChecks = site.test_keys()

test "no two reference points share a name" {
  with_server(() => {
    twin = Site().surveyor.post("/references", `{"name":"BM1","height":0}`)
    expect twin.status() == 409 and twin.text_at("code") == "name_taken"
  })
}

test "a wrong correction is withdrawn and entered again, and both stay on record" {
  with_server(() => {
    crew = Site()
    expect crew.correct(1, day(91), 4_999_000).status() == 201
    expect crew.correct(1, day(91), 4_999_900).text_at("code") == "day_taken"
    expect crew.withdraw(:correction, 1, "").status() == 400
    expect crew.withdraw(:correction, 1, "typo").status() == 204
    expect crew.withdraw(:correction, 1, "again").status() == 409
    expect crew.correct(1, day(91), 4_999_900).status() == 201

    listed = crew.engineer.get("/references/1/corrections")
    expect listed.int_at("items.0.height") == 4_999_000
    expect listed.text_at("items.0.entry.withdrawn_because") == "typo"
    expect listed.int_at("items.1.height") == 4_999_900
    expect crew.correct(9, day(91), 0).status() == 404
  })
}

test "a date can't be in the future, by the clock in China" {
  with_server(() => {
    crew = Site()
    wait(6h)  // It's now 23:00 there.
    expect crew.correct(1, day(101), 0).text_at("field") == "day"
    wait(1h)
    expect crew.correct(1, day(101), 0).status() == 201
    expect crew.correct(1, day(-59_900), 0).status() == 400
  })
}

test "the database refuses to change or delete a correction" {
  with_server(() => {
    _ = Site().correct(1, day(100), 4_999_000)
    expect is_refused("update correction set height = 0")
    expect is_refused("delete from correction")
  })
}

// ## Corrections that come after a reading that's already corrected

// The reference point rose by 300. The surveyor allowed for that, and found the pier 300 lower.
fn read_sunk(crew: Site) -> Int {
  crew.read(1, day(70), 599_700, already_corrected: true).int_at("id")
}

fn settlement_of(crew: Site, pier: Int = 1) -> Int {
  crew.manager.get("/piers/{pier}/report").int_at("pier.settlement")
}

test "a correction that a reading allowed for has to wait until that's withdrawn" {
  with_server(() => {
    crew = still_site(piers: 1, until: 60)
    reading = read_sunk(crew)
    refused = crew.correct(1, day(65), 500_300)
    expect settlement_of(crew) == 300
    expect refused.status() == 409 and refused.text_at("code") == "would_move_readings"
    expect crew.manager.get("/references/1/corrections").json_at("items") == "[]"

    _ = crew.withdraw(:reading, reading)
    expect crew.correct(1, day(65), 500_300).status() == 201
    _ = read_sunk(crew)
    expect settlement_of(crew) == 300
    expect crew.manager.get("/piers/1/report").json_at("pier.holds") == `["still_moving"]`
  })
}

test "entering or withdrawing a correction only needs confirming if it moves a flagged reading" {
  with_server(() => {
    crew = still_site(piers: 1, until: 60)
    _ = read_sunk(crew)
    expect crew.correct(1, day(65), 500_300, confirmed: false).status() == 409
    expect crew.correct(1, day(65), 500_000).status() == 201
    expect crew.correct(1, day(65), 500_300).text_at("code") == "day_taken"
    unneeded = crew.manager.get("/references/1/corrections").int_at("items.0.id")
    expect crew.withdraw(:correction, unneeded).status() == 204

    added = crew.correct(1, day(65), 500_300, confirmed: true)
    expect added.status() == 201 and not added.contains("confirmed") and settlement_of(crew) == 0

    id = added.int_at("id")
    expect crew.withdraw(:correction, id).text_at("code") == "would_move_readings"
    expect settlement_of(crew) == 0
    expect crew.withdraw(:correction, id, confirmed: true).status() == 204
    expect settlement_of(crew) == 300
    expect crew.withdraw(:correction, id).text_at("code") == "already_withdrawn"
    expect crew.withdraw(:correction, 99).status() == 404

    for (number, height) in [(71, 499_000), (68, 500_000), (65, 500_300)] {
      expect crew.correct(1, day(number), height).status() == 201 and settlement_of(crew) == 300
    }
  })
}

test "the flagged readings of every viaduct are counted, and any surveyor may confirm" {
  with_server(() => {
    crew = still_site(piers: 1, until: 60)
    crew.read_still(crew.on_new_viaduct("South", monthly).add_loaded_pier(1), until: 60)
    for marker in 1..=2 {
      expect crew.read(marker, day(70), 600_000, already_corrected: true).status() == 201
    }

    refused = crew.correct(1, day(65), 499_970)
    expect refused.text_at("code") == "would_move_readings"
    expect refused.contains("would move 2 reading(s)")

    other = Site { ..copy crew, surveyor: hire("surveyor") }
    expect other.correct(1, day(65), 499_970, confirmed: true).status() == 201
    for pier in 1..=2 { expect settlement_of(crew, pier) == 30 }
  })
}

test "a correction or its withdrawal is confirmed by true or false, and nothing else" {
  with_server(() => {
    crew = Site()
    _ = crew.correct(1, day(0), 0)
    for (path, start) in [
      ("/references/1/corrections", `{"day":"2027-01-25","height":500300,"confirmed":`),
      ("/corrections/1/withdrawal", `{"reason":"a slip","confirmed":`),
    ] {
      for value in [`"yes"`, `"true"`, "1", "null"] {
        refused = crew.surveyor.post(path, "{start}{value}}")
        expect refused.status() == 400 and refused.text_at("field") == "confirmed"
      }

      expect crew.surveyor.post(path, "{start}false}").status() < 300
    }
  })
}

// Pier 1 has just flagged readings.
fn flagged_heights(crew: Site) -> List<Int> {
  crew.record_of(1).map(point => point.corrected_height)
}

// Makes a change, and confirms it if it's asked to. It's judged by what the record then shows.
fn check_asks_first(crew: Site, change: fn(Bool?) -> Reply) {
  (heights, rows) = (flagged_heights(crew), test_db.rows("select * from correction order by id"))
  reply = change(none)
  expect flagged_heights(crew) == heights
  if not reply.contains("would_move_readings") { return }

  expect reply.status() == 409 and test_db.rows("select * from correction order by id") == rows
  expect change(true).status() < 300
  var moved = 0
  for i, height in flagged_heights(crew) {
    if height != heights[i] { moved += 1 }
  }

  expect moved > 0 and reply.contains("would move {moved} reading(s)")
}

// Days and heights are few, so that a correction often falls on a reading's day, or changes
// nothing.
test "a drawn change to the corrections asks first just if it moves flagged readings" (seed: u64) {
  set_time_limit(5m)
  with_server(() => {
    var rng = random.new(seed), last_id = 0
    crew = Site()
    _ = crew.add_reference("BM2", 5_000_001)
    for pier in 1..=2 { _ = crew.add_marker(crew.add_pier("P{pier}", pier), "A") }
    for _ in 0..40 {
      (reference, date) = (rng.between(1, 2), day(rng.below(8)))
      height = 5_000_000 + rng.below(3)
      match rng.below(8) {
        0 | 1 => _ = crew.read(1, date, height, reference, already_corrected: true)
        2 => _ = crew.read(2, date, height, reference)
        3 => _ = crew.withdraw(:reading, rng.between(1, 6))
        4 | 5 if last_id > 0 => {
          id = rng.between(max(last_id - 3, 1), last_id)
          check_asks_first(crew, confirmed => crew.withdraw(:correction, id, confirmed: confirmed))
        }
        else => check_asks_first(crew, confirmed => {
          reply = crew.correct(reference, date, height, confirmed)
          if reply.status() == 201 { last_id = reply.int_at("id") }
          reply
        })
      }
    }
  })
}

test "a flagged reading and a correction that overlap count as one after the other" {
  with_server(() => {
    crew = still_site(piers: 1, until: 60)
    if each(true, false) {
      status = held_up(
        "lock reading in share mode",
        () => crew.read(1, day(70), 599_700, already_corrected: true),
        () => { expect crew.correct(1, day(65), 500_300).status() == 201 },
      )
      expect status == 201
    } else {
      status = held_up(
        "lock correction in share mode",
        () => crew.correct(1, day(65), 500_300),
        () => { _ = read_sunk(crew) },
      )
      expect status == 409
    }

    expect settlement_of(crew) == 300
  })
}
