import json
import server/access_test { Customer }
import server/scenarios { anonymous }
import ./samples
import ./scenes { add_person, admin, corner_shop, open_case, with_server }

with scenarios
with Keys, KeyChecks = scenes.test_keys()

test "only staff hand out tokens, and a new token ends the last one" {
  with_server(() => {
    ann = add_person("ann")
    expect anonymous().post("/claims", corner_shop).status() == 401
    expect ann.client.post("/claims", corner_shop).status() == 201
    expect ann.client.post("/accounts/{ann.id}/token", "").status() == 403
    expect admin().post("/accounts/{ann.id}/token", "").status() == 201
    expect ann.client.post("/claims", corner_shop).status() == 401
  })
}

fn set_up_customer(name: Str) -> Customer {
  case = open_case(name)
  _ = case.file(samples.salvage("{name}'s lot", 10))
  _ = case.file(samples.delivery("{name}'s note", 2, samples.tea(10, 2)))
  _ = case.family.get(
    "{case.path}/records?after={case.family.get("{case.path}/records?limit=1").text_at("next")}"
  )
  _ = case.family.get("{case.path}/book?department=Grocery")
  _ = case.exclude(json.object().int("record", 2).text("reason", "{name} never signed").finish())
  _ = case.exclude(`{"department": "Grocery", "amount": 1, "reason": "Out of date"}`)
  _ = case.family.post("/claims", corner_shop)
  _ = case.family.get("/claims?after={case.family.get("/claims?limit=1").text_at("next")}")
  Customer {
    people: [case.family, case.adjuster],
    staff: [admin()],
    staff_only: ["/accounts/*", "/claims/:claim_id/parties/:account"],
    refused: [
      (case.adjuster, "POST /claims/:claim_id/* except /claims/:claim_id/exclusions/*"),
      (case.family, "POST /claims/:claim_id/exclusions/*"),
    ],
  }
}

// This finds each route by itself, and fails if one claim's people can see or change another's.
test "each route keeps claims apart" {
  set_time_limit(5m)
  access_test.run(with_server, set_up_customer)
}
