// The most that a claim or a record may hold.
import json
import keys
import server/scenarios
import /src/samples { count, tea }
import /src/scenes { with_server }
import /src/tea_shop { claim_with, expect_loss, november, usual }

with scenarios
with Keys, keys.KeyChecks = scenes.test_keys()

test "a shop has up to 50 departments, and a count up to 10,000 lines" {
  with_server(() => {
    case = claim_with(usual())
    for n in 1..=50 {
      reply =
        case.family.post("{case.path}/departments", json.object().text("name", "D{n}").finish())
      expect reply.status() == if n <= 49 { 204 } else { 400 }
    }

    longest = count(november(6), List.filled(10_000, tea(1, 2)))
    too_long = json.encode(longest).replace("[", `[{"item":"Tea","quantity":1,"unit_cost":2},`)
    expect case.family.post("{case.path}/records", too_long).status() == 400
    expect case.file(longest).status() == 201
    expect_loss(case, 19_760, 20_000)
  })
}
