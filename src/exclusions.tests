import keys
import tasks
import server/scenarios
import ./samples { count, delivery, missing_note, takings, tea }
import ./scenes { Case, admin, open_case, tamper, with_server }

with scenarios
with Keys, keys.KeyChecks = scenes.test_keys()

// There's 100 of counted stock, and record 3 is a note for 20 more.
fn stocked_shop() -> Case {
  case = open_case()
  for record in [count(5, [tea(50, 2)]), takings(6, 0), delivery("17", 6, tea(10, 2))] {
    expect case.file(record).status() == 201
  }

  case
}

const unsigned_note: Str = `{"record": 3, "reason": "Not signed for"}`

test "an exclusion stays in the report with its reason, once it's lifted and its maker has left" {
  with_server(() => {
    case = stocked_shop()
    expect case.exclude(unsigned_note).int_at("id") == 1
    expect case.report().json_at("loss") == `{"low":100.00,"high":100.00}`
    expect case.report().json_at("left_out") == `[{"record":3,"because":"excluded"}]`
    expect case.report().text_at("exclusions.0.reason") == "Not signed for"

    expect case.lift(1).status() == 204
    expect case.lift(1).text_at("code") == "lifted"
    expect case.report().json_at("loss") == `{"low":120.00,"high":120.00}`

    expect case.void(3).status() == 204
    expect admin().delete("{case.path}/parties/3").status() == 204
    shown = case.report()
    expect shown.text_at("exclusions.0.reason") == "Not signed for"
    expect shown.text_at("exclusions.0.lift_reason") == "Satisfied"
    expect case.family.get("{case.path}/exclusions").json_at("items") == shown.json_at("exclusions")
  })
}

test "an excluded amount comes off its department until it's lifted" {
  with_server(() => {
    case = stocked_shop()
    _ = case.exclude(`{"department": "Grocery", "amount": 30.50, "reason": "Out of date"}`)
    expect case.report().json_at("loss") == `{"low":89.50,"high":89.50}`
    expect case.report().json_at("departments.0.excluded") == "30.50"
    _ = case.lift(1)
    expect case.report().json_at("loss") == `{"low":120.00,"high":120.00}`
  })
}

test "only an adjuster excludes, and needs one target and a reason" {
  with_server(() => {
    case = stocked_shop()
    expect case.family.post("{case.path}/exclusions", unsigned_note).status() == 403
    for body in [
      `{"record": 3}`,
      `{"record": 3, "reason": " "}`,
      `{"reason": "No"}`,
      `{"department": "Grocery", "reason": "No"}`,
      `{"department": "Toys", "amount": 1, "reason": "No"}`,
      `{"record": 3, "department": "Grocery", "amount": 1, "reason": "No"}`,
    ] {
      expect case.exclude(body).status() == 400
    }

    expect case.exclude(`{"record": 9, "reason": "No"}`).status() == 404
    expect case.exclude(unsigned_note).status() == 201
    expect case.exclude(unsigned_note).text_at("code") == "excluded"
    expect case.family.post("{case.path}/exclusions/1/lift", `{"reason": "No"}`).status() == 403
  })
}

test "the family can't get round an exclusion by entering the record again" {
  with_server(() => {
    case = stocked_shop()
    _ = case.exclude(unsigned_note)
    expect case.void(3).text_at("code") == "excluded"
    expect case.file(delivery("17", 6, tea(10, 2))).text_at("code") == "duplicate"
  })
}

test "an excluded estimate gives way to the real note, and can't come back" {
  with_server(() => {
    case = stocked_shop()
    _ = case.file(missing_note("18", 6, 50))
    _ = case.exclude(`{"record": 4, "reason": "No paper"}`)
    expect case.file(delivery("18", 6, tea(5, 2))).int_at("id") == 5
    expect case.report().json_at("loss") == `{"low":130.00,"high":130.00}`
    expect case.report().text_at("exclusions.0.reason") == "No paper"

    _ = case.void(5)
    expect case.file(missing_note("18", 6, 50)).text_at("code") == "excluded"
  })
}

test "when one side voids a record as the other excludes it, only one succeeds" {
  with_server(() => {
    case = stocked_shop()
    statuses = tasks.map_index(
      2,
      i => (if i == 0 { case.void(3) } else { case.exclude(unsigned_note) }).status(),
    )
    expect statuses == [204, 409] or statuses == [409, 201]
  })
}

test "the database refuses to lose or reword an exclusion" {
  with_server(() => {
    case = stocked_shop()
    _ = case.exclude(unsigned_note)
    expect tamper("delete from exclusion") fails error.Error { .. }
    expect tamper("update exclusion set reason = 'Other'") fails error.Error { .. }
    _ = case.lift(1)
    expect tamper("update exclusion set lift_reason = 'Other'") fails error.Error { .. }
  })
}
