// Claims that an older build saved, as today's server finds them.
import error
import json
import keys
import tasks
import server/scenarios
import ./old_builds { Build, upgrade }
import ./records { Count, Delivery, Goods, MissingNote, Record }
import ./samples { count, delivery, missing_note, note, salvage, salvage_sale, takings, tea }
import ./scenes { Case, corner_shop, open_case, tamper }
import ./tea_shop {
  bell_estimate, bell_note, expect_duplicate, expect_loss, note_from, sale_to, tea_shop, usual,
}

with scenarios
with Keys, keys.KeyChecks = scenes.test_keys()

// ## Copies of a paper

test "a note that's found after an upgrade voids its estimate, even an excluded one" {
  build = each(Build.all)
  build.with_claim(tea_shop, () => {
    build.save(usual() + [:missing_note(bell_estimate("17", [("Grocery", 300)]))])
    case = upgrade()
    expect_loss(case, 920, 1800)
    if each(false, true) {
      expect case.exclude(`{"record": 6, "reason": "No paper"}`).status() == 201
    }

    expect case.file(:delivery(bell_note("17"))).status() == 201
    expect_loss(case, 1120, 1700)
    expect case.report().json_at("left_out") == `[{"record":6,"because":"voided"}]`
  })
}

test "a note that an older build saved counts once when it's retyped in Turkish capitals" {
  build = each(Build.all)
  (first, again) = each(("Yıldız Gıda", "YILDIZ GIDA"), ("İpek", "ipek"))
  build.with_claim(tea_shop, () => {
    build.save(usual() + [note_from(first)])
    case = upgrade()
    expect_duplicate(case, note_from(again))
    expect_loss(case, 1120, 1700)
  })
}

test "a new record is matched against those with an old identity" {
  Build.made_up.with_claim(corner_shop, () => {
    Build.made_up.save(samples.labeled("É-0107/b") + [count(2, []), takings(2, 1)])
    case = upgrade()
    for at, record in samples.labeled("#e\u{301} 1.07B") + [count(2, []), takings(2, 5)] {
      expect case.file(record).text_at("error") == "that's already entered, as record {at + 1}"
    }

    // These have the same digits from 1 to 9.
    for record in samples.labeled("É-017/b") + samples.labeled("É-0107/c") {
      expect case.file(record).status() == 201
    }

    expect open_case("bo").file(takings(2, 1)).status() == 201
  })
}

test "a lot with an old identity keeps its sale out too" {
  build = each(Build.all)
  build.with_claim(corner_shop, () => {
    build.save([salvage("B-7", 60)])
    case = upgrade()
    expect case.file(salvage_sale("b 007", 100)).text_at("code") == "duplicate"
    expect case.void(1).status() == 204 and case.file(salvage_sale("b 007", 100)).status() == 201
  })
}

test "two old copies both stand, and each keeps a third out until it's voided" {
  build = each(Build.at_50c47bd, Build.made_up)
  build.with_claim(corner_shop, () => {
    build.save(["DN 17", "DN-17"].map(number => delivery(number, 6, tea(100, 2))))
    case = upgrade()
    expect case.report().json_at("loss.high") == "400.00"

    third = delivery("DN.17", 6, tea(100, 2))
    expect case.void(1).status() == 204
    expect case.exclude(`{"record": 2, "reason": "Not signed for"}`).status() == 201
    expect case.file(third).text_at("error") == "that's already entered, as record 2"
    expect case.lift(1).status() == 204 and case.void(2).status() == 204
    expect tasks.map_index(3, _ => case.file(third).status()).sorted() == [201, 409, 409]
    expect case.report().json_at("loss.high") == "200.00"
  })
}

test "a note voids all of its old estimates, and an excluded one can't come back" {
  build = each(Build.at_50c47bd, Build.made_up)
  build.with_claim(corner_shop, () => {
    build.save(["DN-17", "DN/17"].map(number => missing_note(number, 6, 50)))
    build.save([delivery("#DN17", 6, tea(1, 1))])
    case = upgrade()
    expect case.exclude(`{"record": 2, "reason": "No paper"}`).status() == 201

    found = delivery("DN 17", 6, tea(10, 2))
    expect case.file(found).text_at("error") == "that's already entered, as record 3"
    expect case.report().json_at("loss.high") == "51.00"

    expect case.void(3).status() == 204 and case.file(found).int_at("id") == 4
    expect case.report().json_at("loss.high") == "20.00"
    expect case.void(4).status() == 204
    expect case.file(missing_note("dn 017", 6, 50)).text_at("code") == "excluded"
  })
}

// Returns each kind of paper for each pair of spellings, as it was first typed and as it's retyped.
fn retypings(spellings: [Str]) -> List<(Record, Record)> {
  var pairs = List<(Record, Record)>()
  for first in spellings {
    for second in spellings {
      again = samples.labeled("{second}x{pairs.size + 1}")
      for at, paper in samples.labeled("{first}x{pairs.size + 1}") {
        pairs.push((paper, again[at]))
      }
    }
  }

  pairs
}

fn expect_found_note_to_replace(case: Case, id: Int, estimate: MissingNote, is_excluded: Bool) {
  if is_excluded {
    expect case.exclude(json.object().int("record", id).text("reason", "No paper").finish())
        .status()
      == 201
  }

  found =
    Record.delivery(Delivery { ..note(estimate.number, 2, tea(1, 1)), supplier: estimate.supplier })
  note_id = case.file(found).int_at("id")
  expect case.family.get("{case.path}/records/{id}").text_at("void_reason") == "The note was found."
  expect case.file(found).text_at("error") == "that's already entered, as record {note_id}"

  expect case.void(note_id).status() == 204
  expect case.file(:missing_note(estimate)).status() == if is_excluded { 409 } else { 201 }
}

// Some spellings of a label have the same identity in every build, and some have another in each.
table Label  | spellings: [Str] {
  punctuated | ["dn17", "DN 17", "DN-17", "#dn 017"]
  turkish    | ["KIL", "kıl", "KİL", "KI\u{307}L"]
}

test "a paper counts once and a note replaces its estimate, whichever build saved the first" {
  set_time_limit(120s)
  (build, pairs) = (each(Build.all), retypings(each(Label.all).spellings))
  build.with_claim(corner_shop, () => {
    build.save(pairs.map(pair => pair.0))
    case = upgrade()
    for at, (_, again) in pairs {
      expect case.file(again).text_at("error") == "that's already entered, as record {at + 1}"
      if again is :missing_note(estimate) {
        expect_found_note_to_replace(case, at + 1, estimate, at % 2 == 0)
      }
    }
  })
}

test "what was voided or entered twice before an upgrade stays so" {
  build = each(Build.all)
  build.with_claim(corner_shop, () => {
    copies = [delivery("Kır 1", 6, tea(10, 2)), delivery("KIR 1", 6, tea(10, 2))]
    build.save([missing_note("Kır 2", 6, 50), salvage("Kır", 5)].list() + copies)
    tamper("""
      insert into exclusion (claim_id, id, record_id, reason, made_by)
      select id, 1, 1, 'No paper', 3 from claim
      """)
    tamper("update record set voided_by = 2, voided_at = now(), void_reason = 'No' where id <= 2")

    case = upgrade()
    expect case.report().json_at("loss.high") == "40.00"
    expect case.file(missing_note("KIR 2", 6, 50)).text_at("code") == "excluded"
    expect case.file(salvage("KIR", 5)).status() == 201

    third = delivery("kir 1", 6, tea(10, 2))
    expect case.void(4).status() == 204 and case.file(third).text_at("code") == "duplicate"
    expect case.void(3).status() == 204 and case.file(third).status() == 201
    expect tamper("update record set void_reason = 'Other' where id = 1") fails error.Error { .. }
  })
}

// ## Text that would now be refused

test "an older claim keeps two departments that now have the same name, and can add others" {
  Build.at_f54e063.with_claim(
    corner_shop.replace(`"Grocery", "Hardware"`, `"Fırın", "FIRIN"`),
    () => {
      case = upgrade()
      path = "{case.path}/departments"
      expect case.family.post(path, `{"name": "FİRİN"}`).status() == 400
      expect case.family.post(path, `{"name": "Toys"}`).status() == 204
      expect case.adjuster.get(case.path).json_at("departments") == `["Fırın","FIRIN","Toys"]`
    },
  )
}

test "a claim that already has a buyer and a reason that can't be seen still opens" {
  Build.at_f54e063.with_claim(tea_shop, () => {
    unseen = "\u{200b}"
    Build.at_f54e063.save(usual() + [sale_to(unseen)])
    tamper("""
      insert into exclusion (claim_id, id, department, amount, reason, made_by)
      select id, 1, 'Grocery', 40, {unseen}, 3 from claim
      """)

    case = upgrade()
    expect_loss(case, 680, 1260)
    expect case.report().text_at("salvage_lots.0.buyer") == unseen
    expect case.report().text_at("exclusions.0.reason") == unseen
    expect case.family.get("{case.path}/records").text_at("items.5.record.buyer") == unseen
    expect_duplicate(case, sale_to("Hart Auctions"))
    expect case.void(6).status() == 204 and case.lift(1).status() == 204
  })
}

test "an older claim whose names are blank keeps its figures, but takes no more blank text" {
  (build, unseen) = (each(Build.all), "\u{200b}")
  build.with_claim(corner_shop.replace("Corner Stores", unseen).replace("Hardware", unseen), () => {
    lines: List<Goods> = [Goods { item: unseen, quantity: 10, unit_cost: 2 }]
    build.save([:count(Count { department: unseen, day: samples.day(5), lines })])
    case = upgrade()
    expect case.report().json_at("loss.high") == "20.00"
    expect case.family.get(case.path).text_at("shop") == unseen
    expect case.family.get("{case.path}/book?department=%E2%80%8B").json_at("stock.high") == "20.00"

    expect case.file(samples.salvage("A", 1, unseen)).status() == 400
    amount = json.object().text("department", unseen).int("amount", 1).text("reason", "No")
    expect case.exclude(amount.finish()).status() == 400
    expect case.family.post("{case.path}/departments", `{"name": "Toys"}`).status() == 204
    expect case.file(samples.salvage("A", 1, "Toys")).status() == 201
    expect case.exclude(`{"record": 1, "reason": "No department"}`).status() == 201
  })
}
