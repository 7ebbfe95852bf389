// How much rests on a missing record.
import json
import keys
import server/scenarios
import /src/samples { at, count, takings, tea }
import /src/scenes { with_server }
import /src/tea_shop { bell_estimate, cautions, claim_with, counted, expect_loss, november, quiet }

with scenarios
with Keys, keys.KeyChecks = scenes.test_keys()

test "a missing note has all of its lines for a department at stake, and no others" {
  with_server(() => {
    case = claim_with(counted() + quiet())
    expect case.family.post("{case.path}/departments", `{"name": "Hardware"}`).status() == 204
    for lost in [
      bell_estimate("9", [("Hardware", 500), ("Grocery", 30), ("Grocery", 40)]),
      bell_estimate("10", [("Grocery", 200)]),
    ] {
      expect case.file(:missing_note(lost)).status() == 201
    }

    report = json.parse(case.report().body)
    gaps = report.at("missing").items().filter(gap => gap.at("department").text() == "Grocery")
    expect gaps.map(gap => (gap.at("find").at("number").text(), gap.at("at_stake").json()))
      == [("10", "200.00"), ("9", "70.00")]
  })
}

test "a missing markup has the most that may be costed by markup at stake" {
  with_server(() => {
    case = claim_with([
      count(november(3), [tea(500, 2)]),
      takings(november(4), 100),
      takings(november(5), 200),
      takings(november(7), 0, at(14)),
    ])
    expect_loss(case, 500, 1000)
    expect case.report().json_at("missing.0")
      == `{"department":"Grocery","find":{"kind":"markup"},"at_stake":500.00}`
    expect cautions(case) == "[]"
  })
}
