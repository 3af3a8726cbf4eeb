import keys { KeyChecks }
import server/scenarios
import ./site { Site, is_refused, march_1, with_server }

with scenarios, Keys, KeyChecks = site.test_keys()

test "loads are listed by date, and can be withdrawn but not changed" {
  with_server(() => {
    crew = Site()
    pier = crew.add_pier("P1", 0)
    expect crew.load(pier, march_1(0), "girder erected").status() == 201
    expect crew.load(pier, march_1(-90), "pier cast").status() == 201
    expect crew.load(pier, march_1(1)).status() == 400
    expect crew.load(9, march_1(0)).status() == 404
    expect is_refused("update pier_load set day = day - 1")
    expect is_refused("delete from pier_load")
    expect crew.manager.post("/loads/1/withdrawal", `{"reason":"wrong pier"}`).status() == 204

    listed = crew.surveyor.get("/piers/{pier}/loads")
    expect listed.text_at("items.0.stage") == "pier cast"
    expect listed.text_at("items.1.entry.withdrawn_because") == "wrong pier"
  })
}
