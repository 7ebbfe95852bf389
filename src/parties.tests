import keys
import server/scenarios
import ./scenes { add_person, admin, open_case, with_server }

with scenarios
with Keys, keys.KeyChecks = scenes.test_keys()

test "only staff put someone on a claim, or take them off" {
  with_server(() => {
    (case, bo) = (open_case(), add_person("bo"))
    seat = "{case.path}/parties/{bo.id}"
    expect bo.client.get(case.path).status() == 404
    expect case.family.put(seat, `{"side": "adjuster"}`).status() == 403

    for _ in 0..2 {
      expect admin().put(seat, `{"side": "family"}`).status() == 204
    }

    expect admin().put(seat, `{"side": "adjuster"}`).text_at("code") == "other_side"
    expect bo.client.get("{case.path}/parties").json_at("items.2")
      == `{"account":4,"side":"family"}`

    expect case.family.delete(seat).status() == 403
    expect admin().delete(seat).status() == 204
    expect bo.client.get(case.path).status() == 404
  })
}

test "a party needs a real claim and a real account" {
  with_server(() => {
    case = open_case()
    expect admin().put("{case.path}/parties/99", `{"side": "family"}`).status() == 404
    expect admin().put("/claims/nowhere/parties/2", `{"side": "family"}`).status() == 404
  })
}
