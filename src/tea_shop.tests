// The shop that the worked cases in cases/ are about. It opens every day, and burned on 2026-11-07
// at 14:30. Its Tea costs 2.00.
import time { Date }
import ./records { Amount, Delivery, Estimate, MissingNote, Quantity, Record, SalvageSale }
import ./samples { at, count, day, markup, note, takings, tea }
import ./scenes { Case, open_case }

pub const tea_shop: Str = """
  \{"shop": "Tea Shop", "fire": \{"day": "2026-11-07", "time": "14:30"}, "departments": ["Grocery"]}
  """

// Returns the number by which samples.tests knows a day of November 2026.
pub fn november(date: Int) -> Int {
  time.days_between(day(0), Date { year: 2026, month: 11, day: date })
}

pub fn markups() -> List<Record> { [markup(25), markup(50)] }

// These are records 1 to 5, and give 920 to 1500.
pub fn usual() -> List<Record> {
  markups()
    + [count(november(2), [tea(1000, 2)]), takings(november(3), 150), takings(november(4), 300)]
}

// These give 1000, with the takings of `quiet`.
pub fn counted() -> List<Record> { [count(november(5), [tea(500, 2)]), markup(50)] }

// Nothing is sold on the last two days.
pub fn quiet() -> List<Record> { [takings(november(6), 0), takings(november(7), 0, at(14))] }

// Every build has given "Bell" the same key, which isn't so of the samples' "Bell & Sons".
pub fn bell_note(number: Str, quantity: Quantity = 100) -> Delivery {
  Delivery { ..note(number, november(6), tea(quantity, 2)), supplier: "Bell" }
}

pub fn bell_estimate(number: Str, lines: [(Str, Amount)]) -> MissingNote {
  estimates = lines.map(((department, up_to)) => Estimate { department, up_to })
  MissingNote { supplier: "Bell", number, day: day(november(6)), lines: estimates }
}

pub fn note_from(supplier: Str) -> Record { :delivery(Delivery { ..bell_note("17"), supplier }) }

pub fn sale_to(buyer: Str) -> Record {
  :salvage_sale(SalvageSale { department: "Grocery", lot: "B", buyer, price: 200 })
}

pub fn claim_with(records: [Record], shop: Str = tea_shop) -> Case {
  case = open_case(shop: shop)
  for record in records { expect case.file(record).status() == 201 }
  case
}

pub fn range(low: Int, high: Int) -> Text { "\{\"low\":{low}.00,\"high\":{high}.00}" }

pub fn expect_loss(case: Case, low: Int, high: Int) {
  expect case.report().json_at("loss") == range(low, high)
}

pub fn expect_duplicate(case: Case, record: Record) {
  reply = case.file(record)
  expect reply.status() == 409 and reply.text_at("code") == "duplicate"
}

pub fn cautions(case: Case) -> Text { case.report().json_at("departments.0.cautions") }
