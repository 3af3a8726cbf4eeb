// Scenes about the whole server. Each module's own are beside it.
import server/scenarios { anonymous }
import ./site { admin, hire, viaduct_json, with_server }

with scenarios, Keys, KeyChecks = site.test_keys()

test "only the admin hands out tokens, and a new token ends the last one" {
  with_server(() => {
    engineer = hire("engineer")
    expect engineer.post("/viaducts", viaduct_json("North")).status() == 201
    expect anonymous().post("/viaducts", viaduct_json("South")).status() == 401
    expect engineer.post("/accounts/2/token", "").status() == 403
    expect admin().post("/accounts/2/token", "").status() == 201
    expect engineer.post("/viaducts", viaduct_json("South")).status() == 401
  })
}
