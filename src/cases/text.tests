// Text that nobody can see.
import json
import keys
import server/scenarios { Reply }
import /src/scenes { with_server }
import /src/tea_shop { claim_with, expect_loss, sale_to, usual }

with scenarios
with Keys, keys.KeyChecks = scenes.test_keys()

test "a reason or a buyer that can't be seen is refused, and other text is kept as typed" {
  with_server(() => {
    case = claim_with(usual())
    exclusion = json.object().text("department", "Grocery").int("amount", 40)
    typed = "Out of\u{200b} date"
    expect case.exclude((copy exclusion).text("reason", typed).finish()).status() == 201
    expect case.report().text_at("exclusions.0.reason") == typed

    for unseen in ["\u{200b}", "\u{3164}", "\u{2060} \u{feff}"] {
      because = json.object().text("reason", unseen).finish()
      expect case.exclude((copy exclusion).text("reason", unseen).finish()).status() == 400
      expect case.adjuster.post("{case.path}/exclusions/1/lift", because).status() == 400
      expect case.family.post("{case.path}/records/5/void", because).status() == 400
      expect case.file(sale_to(unseen)).status() == 400
    }

    expect_loss(case, 880, 1460)
  })
}

fn expect_refusal(reply: Reply, field: Str, why: Str) {
  expect reply.status() == 400
  expect reply.text_at("field") == field and reply.text_at("error") == "{field}: {why}"
}

test "a refusal names the blank field, and words spaces differently from what's invisible" {
  with_server(() => {
    case = claim_with(usual())
    spaces = case.exclude(`{"record": 5, "reason": " "}`)
    expect_refusal(spaces, "reason", "must have 1 to 1000 characters, and not be blank")
    expect_refusal(case.exclude(`{"record": 5, "reason": "\u200b"}`), "reason", "can't be blank")

    department = case.family.post("{case.path}/departments", `{"name": "\u200b"}`)
    expect_refusal(department, "name", "can't be blank")
    sale = json.encode(sale_to("\u{200b}")).replace("Grocery", "Toys")
    expect_refusal(case.family.post("{case.path}/records", sale), "buyer", "can't be blank")
  })
}

test "of two faults, a record's invisible text comes last, and an exclusion's comes in its turn" {
  with_server(() => {
    case = claim_with(usual())
    sale = json.encode(sale_to("\u{200b}")).replace("200.00", "-1")
    expect case.family.post("{case.path}/records", sale).text_at("field") == "price"

    exclusion = case.exclude(`{"department": "\u200b", "amount": -1, "reason": "Out of date"}`)
    expect_refusal(exclusion, "department", "can't be blank")
  })
}
