import keys { KeyChecks }
import tasks
import server/scenarios
import ./site { Site, is_refused, march_1, with_server }

with scenarios, Keys, KeyChecks = site.test_keys()

test "a wrong reading is withdrawn and entered again, and the original stays" {
  with_server(() => {
    crew = Site()
    marker = crew.add_marker(crew.add_pier("P1", 0), "A")
    expect crew.read(marker, march_1(0), 5_100_000).status() == 201
    expect crew.read(marker, march_1(0), 5_010_000).text_at("code") == "day_taken"
    expect crew.surveyor.post("/readings/1/withdrawal", `{"reason":"typo"}`).status() == 204
    expect crew.read(marker, march_1(0), 5_010_000).status() == 201

    listed = crew.manager.get("/piers/1/readings")
    expect listed.int_at("items.0.height") == 5_100_000
    expect listed.int_at("items.0.entry.withdrawn_by") == 3
    expect listed.int_at("items.1.height") == 5_010_000
  })
}

test "a reading needs a marker, a reference point, a day that has come and a whole height" {
  with_server(() => {
    crew = Site()
    marker = crew.add_marker(crew.add_pier("P1", 0), "A")
    expect crew.read(9, march_1(0), 0).status() == 404
    expect crew.read(marker, march_1(0), 0, reference: 9).text_at("field") == "reference_id"
    expect crew.read(marker, march_1(1), 0).text_at("field") == "day"
    expect crew.read(marker, march_1(0), 1_000_000_001).text_at("field") == "height"
    fraction = `{"reference_id":1,"day":"2027-03-01","height":51000.5}`
    expect crew.surveyor.post("/markers/{marker}/readings", fraction).text_at("field") == "height"
  })
}

test "the database refuses to change or delete a reading, or its pier" {
  with_server(() => {
    crew = Site()
    _ = crew.read(crew.add_marker(crew.add_pier("P1", 0), "A"), march_1(0), 5_100_000)
    expect is_refused("update reading set height = 0")
    expect is_refused("update reading set day = day - 1")
    expect is_refused("delete from reading")
    expect crew.engineer.delete("/piers/1").status() == 409

    _ = crew.surveyor.post("/readings/1/withdrawal", `{"reason":"typo"}`)
    expect is_refused("update reading set withdrawn_because = 'something else'")
  })
}

test "a marker and its replacement share at most one day" {
  with_server(() => {
    crew = Site()
    pier = crew.add_pier("P1", 0)
    (first, second) = (crew.add_marker(pier, "A"), crew.add_marker(pier, "B"))
    expect crew.read(second, march_1(-5), 200).status() == 201
    expect crew.read(first, march_1(-4), 100).status() == 409
    expect crew.read(first, march_1(-5), 100).status() == 201
    expect crew.read(second, march_1(-6), 200).status() == 409
    expect crew.engineer.get("/piers/{pier}/markers").text_at("items.1.name") == "B"
  })
}

test "of two readings that clash and arrive at once, just one is saved" {
  with_server(() => {
    crew = Site()
    pier = crew.add_pier("P1", 0)
    (first, second) = (crew.add_marker(pier, "A"), crew.add_marker(pier, "B"))
    sent = [(first, march_1(-1)), each((first, march_1(-1)), (second, march_1(-2)))]
    statuses = tasks.map_index(2, i => crew.read(sent[i].0, sent[i].1, 100).status())
    expect statuses.has(201) and statuses.has(409)
  })
}

test "a retry saves a reading once, even if a reply is lost" {
  with_server(() => {
    var crew = Site()
    marker = crew.add_marker(crew.add_pier("P1", 0), "A")
    crew.surveyor = crew.surveyor.with_header("idempotency-key", "k")
    _ = simulate(only: [:lost_reply], () => crew.read(marker, march_1(0), 100))
    expect crew.read(marker, march_1(0), 100).status() == 201
    expect crew.engineer.get("/piers/1/readings").int_at("items.size") == 1
  })
}
