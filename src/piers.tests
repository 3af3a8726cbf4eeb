import keys { KeyChecks }
import server/scenarios
import ./site { Site, with_server }

with scenarios, Keys, KeyChecks = site.test_keys()

test "piers are listed along the line, and no two share a name or a place" {
  with_server(() => {
    crew = Site()
    _ = crew.add_pier("P2", 32_700)
    _ = crew.add_pier("P1", 0)
    listed = crew.engineer.get("/viaducts/1/piers")
    expect listed.text_at("items.0.name") == "P1" and listed.text_at("items.1.name") == "P2"

    twin = each(`{"name":"P1","chainage_mm":5}`, `{"name":"P3","chainage_mm":0}`)
    expect crew.engineer.post("/viaducts/1/piers", twin).status() == 409
    expect crew.engineer.patch("/piers/1", twin).status() == 409
    expect crew.engineer.post("/viaducts/9/piers", twin).status() == 404
  })
}

test "a pier that was entered wrongly can be changed or removed" {
  with_server(() => {
    crew = Site()
    pier = crew.add_pier("P1", 0)
    changed = crew.engineer.patch("/piers/{pier}", `{"chainage_mm":7,"waiting_days":45}`)
    expect changed.text_at("name") == "P1" and changed.int_at("waiting_days") == 45
    expect crew.engineer.patch("/piers/{pier}", `{"waiting_days":null}`).status() == 200
    expect crew.engineer.get("/viaducts/1/piers").json_at("items.0")
      == `{"id":1,"viaduct_id":1,"name":"P1","chainage_mm":7}`

    expect crew.engineer.delete("/piers/{pier}").status() == 204
    expect crew.engineer.delete("/piers/{pier}").status() == 404
  })
}
