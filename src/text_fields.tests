import json
import keys
import unicode
import server/scenarios { TestClient }
import ./bodies { Because }
import ./records { Goods }
import ./samples { count, removal, sale, salvage_sale, takings, tea, total }
import ./scenes { corner_shop, open_case, with_server }
import ./spelling

with scenarios
with Keys, keys.KeyChecks = scenes.test_keys()

fn is_a_reason(text: Str) -> Bool {
  json.try_decode<Because>(json.object().text("reason", text).finish())?.reason == text
}

test "a reason needs one character that isn't a space, a control or default-ignorable" {
  for code in 0..=0x10ffff {
    c = Char.of(u32(code)) else continue
    is_unseen =
      unicode.category(c).label is "Zs" | "Zl" | "Zp" | "Cc" or unicode.is_default_ignorable(c)
    expect is_a_reason("\u{200b}{c} ") == not is_unseen
  }
}

test "a format character that can be seen isn't blank, but doesn't count in a label" {
  expect is_a_reason("\u{600}") and spelling.label_key("\u{600}17") == "17"
}

const blanks: [Str] = ["\u{200b}", "\u{3164}", "\u{2060} \u{feff}", "\u{1}\u{a0}\u{e0041}", " "]

// Sends a good body with each of its strings made blank in turn, and then as it is.
fn expect_no_blank(client: TestClient, path: Str, body: Str) {
  pieces = body.split('"').map(piece => copy piece)
  for at in 1..pieces.size by 2 {
    if pieces[at + 1].starts_with(":") { continue }
    for blank in blanks {
      changed = pieces[..at].join(`"`) + json.quote(blank) + pieces[at + 1..].join(`"`)
      expect client.post(path, changed).status() == 400
    }
  }

  expect client.post(path, body).status() is 201 | 204
}

test "no text in a claim, a record or a reason may be blank" {
  set_time_limit(120s)
  with_server(() => {
    case = open_case()
    expect_no_blank(case.family, "/claims", corner_shop)
    expect_no_blank(case.family, "{case.path}/departments", `{"name": "Toys"}`)
    for record in samples.labeled("A") + [
      count(1, [tea(1, 1), tea(1, 2)]),
      removal(3, tea(1, 1)),
      sale(3, "Tea", 1, 1),
      takings(3, 1),
      total(4, 5, 1, ["Grocery", "Hardware"]),
      salvage_sale("B", 1),
    ] {
      expect_no_blank(case.family, "{case.path}/records", json.encode(record))
    }

    expect_no_blank(case.family, "{case.path}/records/1/void", `{"reason": "Mistyped"}`)
    for (path, body) in [
      ("", `{"record": 2, "reason": "Not signed for"}`),
      ("", `{"department": "Grocery", "amount": 1, "reason": "Out of date"}`),
      ("/1/lift", `{"reason": "Satisfied"}`),
    ] {
      expect_no_blank(case.adjuster, "{case.path}/exclusions{path}", body)
    }
  })
}

test "a refusal says which line is blank" {
  with_server(() => {
    reply = open_case().file(count(1, [tea(1, 1), Goods { ..tea(1, 1), item: "\u{200b}" }]))
    expect reply.text_at("error") == "lines[1].item: can't be blank"
  })
}
