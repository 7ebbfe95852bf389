// Text that nobody can see.
import json
import keys
import server/scenarios
import /src/scenes { with_server }
import /src/tea_shop { claim_with, expect_loss, sale_to, usual }

with scenarios
with Keys, keys.KeyChecks = scenes.test_keys()

test "a reason or a buyer that can't be seen is refused, and other text is kept as typed" {
  with_server(() => {
    case = claim_with(usual())
    exclusion = json.object().text("department", "Grocery").int("amount", 40)
    typed = "Out of\u{200b} date"
    expect case.exclude((copy exclusion).text("reason", typed).finish()).status() == 201
    expect case.report().text_at("exclusions.0.reason") == typed

    for unseen in ["\u{200b}", "\u{3164}", "\u{2060} \u{feff}"] {
      because = json.object().text("reason", unseen).finish()
      expect case.exclude((copy exclusion).text("reason", unseen).finish()).status() == 400
      expect case.adjuster.post("{case.path}/exclusions/1/lift", because).status() == 400
      expect case.family.post("{case.path}/records/5/void", because).status() == 400
      expect case.file(sale_to(unseen)).status() == 400
    }

    expect_loss(case, 880, 1460)
  })
}
