import keys { KeyChecks }
import server/scenarios
import ./site { hire, viaduct_json, with_server }

with scenarios, Keys, KeyChecks = site.test_keys()

test "a viaduct needs a name of its own, and criteria that make sense" {
  with_server(() => {
    engineer = hire("engineer")
    added = engineer.post("/viaducts", viaduct_json("丹昆特大桥"))
    expect added.status() == 201 and added.text_at("name") == "丹昆特大桥"
    expect added.int_at("criteria.waiting_days") == 60
    expect engineer.post("/viaducts", viaduct_json("丹昆特大桥")).text_at("code") == "name_taken"
    expect engineer.post("/viaducts", viaduct_json(" ")).status() == 400
    expect engineer.post("/viaducts", viaduct_json("South").replace("60", "0")).status() == 400
    expect engineer.post("/viaducts", `{"name":"South"}`).status() == 400
  })
}

test "an engineer changes one tolerance, and the rest stay" {
  with_server(() => {
    engineer = hire("engineer")
    _ = engineer.post("/viaducts", viaduct_json("North"))
    expect engineer.patch("/viaducts/1", `{"criteria":{"max_movement":80}}`).status() == 200
    expect engineer.patch("/viaducts/1", `{"criteria":{"max_movement":-1}}`).status() == 400
    listed = hire("viewer").get("/viaducts")
    expect listed.int_at("items.0.criteria.max_movement") == 80
    expect listed.int_at("items.0.criteria.max_difference") == 50
  })
}
