import keys { KeyChecks }
import random
import tasks
import server/scenarios
import server/test_db
import ./site { Site, day, is_refused, still_site, with_server }

with scenarios, Keys, KeyChecks = site.test_keys()

test "loads are listed by date, and can be withdrawn but not changed" {
  with_server(() => {
    crew = Site()
    pier = crew.add_pier("P1", 0)
    expect crew.load(pier, day(100), "girder erected").status() == 201
    expect crew.load(pier, day(10), "pier cast", confirmed: true).status() == 201
    expect crew.load(pier, day(101)).status() == 400
    expect crew.load(9, day(100)).status() == 404
    expect is_refused("update pier_load set day = day - 1")
    expect is_refused("delete from pier_load")
    expect crew.withdraw(:load, 1, "wrong pier").status() == 204

    listed = crew.surveyor.get("/piers/{pier}/loads")
    expect listed.text_at("items.0.stage") == "pier cast"
    expect listed.text_at("items.1.entry.withdrawn_because") == "wrong pier"
  })
}

fn is_ready(crew: Site) -> Bool {
  crew.manager.get("/stretches/1/report").json_at("stretch.is_ready") == "true"
}

test "a load that's dated before the pier's latest has to be confirmed" {
  with_server(() => {
    crew = still_site(piers: 1, until: 100)
    refused = crew.load(1, day(95 - 365))
    expect refused.status() == 409 and refused.text_at("code") == "restarts_nothing"
    expect refused.text_at("error").contains("2026-11-21")

    added = crew.load(1, day(95 - 365), confirmed: true)
    expect added.status() == 201 and not added.contains("confirmed") and is_ready(crew)
    expect crew.load(1, day(0)).status() == 201

    latest = crew.load(1, day(95)).int_at("id")
    expect not is_ready(crew)
    expect crew.load(1, day(90)).text_at("code") == "restarts_nothing"
    expect crew.load(1, day(90), confirmed: false).text_at("error").contains("2027-02-24")
    _ = crew.withdraw(:load, latest)
    expect crew.load(1, day(90)).status() == 201
  })
}

test "a load is confirmed by true or false, and nothing else" {
  with_server(() => {
    crew = still_site(piers: 1, until: 0)
    for value in [`"yes"`, `"true"`, "1", "null"] {
      body = `{"day":"2027-03-01","stage":"deck cast","confirmed":` + "{value}}"
      refused = crew.manager.post("/piers/1/loads", body)
      expect refused.status() == 400 and refused.text_at("field") == "confirmed"
    }

    expect crew.load(1, day(101), confirmed: true).text_at("field") == "day"
    expect crew.load(1, day(100), confirmed: false).status() == 201
  })
}

fn loaded_on(crew: Site, pier: Int) -> Date {
  json.decode<Date>(crew.manager.get("/piers/{pier}/report").json_at("pier.loaded_on"))
}

test "a drawn load is either the one that its pier's report goes by, or is refused" (seed: u64) {
  set_time_limit(5m)
  with_server(() => {
    var rng = random.new(seed)
    crew = Site()
    for pier in 1..=2 { _ = crew.add_pier("P{pier}", pier) }
    for _ in 0..20 {
      (pier, date) = (rng.between(1, 2), day(rng.between(38, 43) - 365 * rng.below(2)))
      saved = test_db.rows("select id from pier_load").size
      reply = crew.load(pier, date)
      latest = loaded_on(crew, pier)
      if reply.status() == 201 {
        expect latest == date
      } else {
        expect reply.text_at("code") == "restarts_nothing" and reply.contains("{latest}")
        expect latest > date and test_db.rows("select id from pier_load").size == saved
      }

      if rng.chance(0.5) { _ = crew.withdraw(:load, rng.between(1, saved + 1)) }
    }
  })
}

test "of three loads that arrive at once, the latest is saved, and is the one that counts" {
  with_server(() => {
    crew = still_site(piers: 1, until: 0)
    statuses = tasks.map_index(3, i => crew.load(1, day(90 + i)).status())
    expect statuses[2] == 201 and statuses.all(status => status is 201 | 409)
    expect test_db.rows("select id from pier_load").size == 1 + statuses.count(each => each == 201)
    expect loaded_on(crew, 1) == day(92)
  })
}
