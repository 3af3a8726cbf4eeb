import keys { KeyChecks }
import server/scenarios { wait }
import ./site { Site, is_refused, march_1, with_server }

with scenarios, Keys, KeyChecks = site.test_keys()

test "a wrong correction is withdrawn and entered again, and both stay on record" {
  with_server(() => {
    crew = Site()
    expect crew.correct(1, march_1(-9), 4_999_000).status() == 201
    expect crew.correct(1, march_1(-9), 4_999_900).text_at("code") == "day_taken"
    expect crew.surveyor.post("/corrections/1/withdrawal", `{"reason":""}`).status() == 400
    expect crew.surveyor.post("/corrections/1/withdrawal", `{"reason":"typo"}`).status() == 204
    expect crew.surveyor.post("/corrections/1/withdrawal", `{"reason":"again"}`).status() == 409
    expect crew.correct(1, march_1(-9), 4_999_900).status() == 201

    listed = crew.engineer.get("/references/1/corrections")
    expect listed.int_at("items.0.height") == 4_999_000
    expect listed.text_at("items.0.entry.withdrawn_because") == "typo"
    expect listed.int_at("items.1.height") == 4_999_900
    expect crew.correct(9, march_1(-9), 0).status() == 404
  })
}

test "a date can't be in the future, by the clock in China" {
  with_server(() => {
    crew = Site()
    wait(6h)  // It's now 23:00 there.
    expect crew.correct(1, march_1(1), 0).text_at("field") == "day"
    wait(1h)
    expect crew.correct(1, march_1(1), 0).status() == 201
    expect crew.correct(1, march_1(-60_000), 0).status() == 400
  })
}

test "the database refuses to change or delete a correction" {
  with_server(() => {
    _ = Site().correct(1, march_1(0), 4_999_000)
    expect is_refused("update correction set height = 0")
    expect is_refused("delete from correction")
  })
}
