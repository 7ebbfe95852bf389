import server/scenarios { anonymous }
import ./scenes { add_person, admin, corner_shop, with_server }

with scenarios
with Keys, KeyChecks = scenes.test_keys()

test "only staff hand out tokens, and a new token ends the last one" {
  with_server(() => {
    ann = add_person("ann")
    expect anonymous().post("/claims", corner_shop).status() == 401
    expect ann.client.post("/claims", corner_shop).status() == 201
    expect ann.client.post("/accounts/{ann.id}/token", "").status() == 403
    expect admin().post("/accounts/{ann.id}/token", "").status() == 201
    expect ann.client.post("/claims", corner_shop).status() == 401
  })
}
