import keys { KeyChecks }
import server/scenarios
import ./site { Site, with_server }

with scenarios, Keys, KeyChecks = site.test_keys()

test "a stretch runs between two piers of its own viaduct, and keeps them from being removed" {
  with_server(() => {
    crew = Site()
    (first, second) = (crew.add_pier("P1", 0), crew.add_pier("P2", 32_700))
    other = crew.on_new_viaduct("South").add_pier("P1", 0)

    expect crew.add_stretch("East", first, other).text_at("field") == "to_pier_id"
    expect crew.add_stretch("East", other, first).text_at("field") == "from_pier_id"
    expect crew.add_stretch("East", first, second).status() == 201
    expect crew.add_stretch("East", first, first).text_at("code") == "name_taken"
    expect crew.manager.get("/viaducts/1/stretches").int_at("items.size") == 1

    expect crew.engineer.delete("/piers/{second}").status() == 409
    expect crew.engineer.delete("/stretches/1").status() == 204
    expect crew.engineer.delete("/piers/{second}").status() == 204
  })
}
