// One paper or one item, typed in two ways.
import keys
import server/scenarios
import /src/records { Delivered, Delivery, Goods, MissingNote, Removal }
import /src/samples { day, salvage, salvage_sale }
import /src/scenes { with_server }
import /src/tea_shop {
  bell_estimate, bell_note, claim_with, counted, expect_duplicate, expect_loss, note_from, november,
  quiet, usual,
}

with scenarios
with Keys, keys.KeyChecks = scenes.test_keys()

test "a retyped note or lot counts once" {
  with_server(() => {
    case = claim_with(counted() + quiet() + [:delivery(bell_note("DN 17"))])
    expect_duplicate(case, :delivery(bell_note("DN-17")))
    expect_duplicate(case, :delivery(bell_note("#dn 017.")))
    expect_loss(case, 1200, 1200)
    expect case.file(:delivery(bell_note("DN 170"))).status() == 201
    expect_loss(case, 1400, 1400)

    id = case.file(salvage("A-1", 60)).int_at("id")
    expect_duplicate(case, salvage("A1", 60))
    expect_loss(case, 1340, 1340)
    expect case.report().text_at("salvage_lots.0.lot") == "A-1"
    expect case.family.get("{case.path}/records/{id}").text_at("record.lot") == "A-1"
  })
}

test "a retyped note voids its estimate, and can't get round an exclusion" {
  with_server(() => {
    estimate = MissingNote { ..bell_estimate("DN-17", [("Grocery", 300)]), supplier: "Bell & Co." }
    found = Delivery { ..bell_note("DN 17"), supplier: "Bell & Co" }
    case = claim_with(counted() + quiet() + [:missing_note(estimate), :delivery(found)])
    expect case.report().json_at("left_out") == `[{"record":5,"because":"voided"}]`
    expect_loss(case, 1200, 1200)

    expect case.exclude(`{"record": 6, "reason": "Not signed for"}`).status() == 201
    expect_duplicate(case, :delivery(Delivery { ..found, number: "DN.17" }))
    expect_loss(case, 1000, 1000)
  })
}

test "a note that's retyped in Turkish capitals counts once, and other accents still count" {
  (first, again) = each(("Yıldız Gıda", "YILDIZ GIDA"), ("İpek", "ipek"))
  with_server(() => {
    case = claim_with(usual() + [note_from(first)])
    expect_duplicate(case, note_from(again))
    expect_loss(case, 1120, 1700)
    expect case.family.get("{case.path}/records/6").text_at("record.supplier") == first

    expect case.file(note_from("Café")).status() == 201
    expect case.file(note_from("CAFE")).status() == 201
  })
}

test "a lot that's retyped in Turkish capitals comes off once" {
  with_server(() => {
    case = claim_with(usual() + [salvage("Kırık 1", 200)])
    expect_duplicate(case, salvage_sale("KIRIK 1", 200))
    expect_loss(case, 720, 1300)
  })
}

test "goods that are removed in Turkish capitals leave the loss" {
  with_server(() => {
    department = "Grocery"
    came = Delivered { department, item: "Fındık", quantity: 100, unit_cost: 2 }
    went = Goods { item: "FINDIK", quantity: 100, unit_cost: 0 }
    case = claim_with(
      usual() + [
        :delivery(Delivery { ..bell_note("17"), lines: [came] }),
        :removal(Removal { department, reference: "Van", day: day(november(6)), lines: [went] }),
      ]
    )
    expect_loss(case, 920, 1500)
  })
}

test "a note whose number matches by accident voids an estimate" {
  with_server(() => {
    case = claim_with(usual() + [:missing_note(bell_estimate("1/11", [("Grocery", 200)]))])
    expect_loss(case, 920, 1700)
    expect case.file(:delivery(bell_note("11/1", 1))).status() == 201
    expect_loss(case, 922, 1502)
    expect case.report().json_at("left_out") == `[{"record":6,"because":"voided"}]`
  })
}
