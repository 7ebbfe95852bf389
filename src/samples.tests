// Short ways to write records, for every test. A day is a number, where 1 is Monday 2027-02-01. The
// corner shop's fire was on day 6 at 22:30.
import time { Date, TimeOfDay }
import ./evidence { Filed }
import ./money { Markup }
import ./records {
  Amount, Count, Delivered, Delivery, Departments, Estimate, Goods, ItemSales, MissingNote,
  PastMarkup, Quantity, Record, Removal, Salvage, SalvageSale, Sold, Takings, TakingsTotal,
  UnitCost,
}
import ./shop { Day, Fire, Shop }
import ./text_fields { Name }

pub fn day(number: Int) -> Day {
  Date { year: 2027, month: 1, day: 31 }.plus_days(number) else panic("that's a date")
}

pub fn at(hour: Int, minute: Int = 0) -> TimeOfDay {
  TimeOfDay.of(hour, minute, 0) else panic("that's a time")
}

pub fn fire() -> Fire { Fire { day: day(6), time: at(22, 30) } }

pub fn corner_stores() -> Shop {
  Shop {
    name: "Corner Stores",
    fire: fire(),
    closed_on: Set.of([:sunday]),
    departments: ["Grocery", "Hardware"],
  }
}

// Numbers the records from 1.
pub fn standing(records: [Record]) -> List<Filed> {
  List.filled_by(records.size, i => Filed { id: i + 1, status: :standing, record: records[i] })
}

// Only the day of the fire needs a time, so a record has none on other days unless it's given one.
fn usual_time(on: Int) -> TimeOfDay? {
  if on == 6 { at(18) } else { none }
}

pub fn tea(quantity: Quantity, unit_cost: UnitCost) -> Goods {
  Goods { item: "Tea", quantity, unit_cost }
}

pub fn count(on: Int, take lines: List<Goods>) -> Record {
  :count(Count { department: "Grocery", day: day(on), time: usual_time(on), lines })
}

pub fn count_at(on: Int, hour: Int, take lines: List<Goods>) -> Record {
  :count(Count { department: "Grocery", day: day(on), time: at(hour), lines })
}

pub fn note(number: Str, on: Int, goods: Goods) -> Delivery {
  Goods { item, quantity, unit_cost } = goods
  lines: List<Delivered> = [Delivered { department: "Grocery", item, quantity, unit_cost }]
  Delivery { supplier: "Bell & Sons", number, day: day(on), time: usual_time(on), lines }
}

pub fn delivery(number: Str, on: Int, goods: Goods) -> Record { :delivery(note(number, on, goods)) }

pub fn missing_note(number: Str, on: Int, up_to: Amount) -> Record {
  lines: List<Estimate> = [Estimate { department: "Grocery", up_to }]
  :missing_note(MissingNote {
    supplier: "Bell & Sons",
    number,
    day: day(on),
    time: usual_time(on),
    lines,
  })
}

pub fn removal(on: Int, goods: Goods) -> Record {
  :removal(Removal {
    department: "Grocery",
    reference: "Lock-up",
    day: day(on),
    time: usual_time(on),
    lines: [goods],
  })
}

pub fn roll(on: Int, item: Str, quantity: Quantity, amount: Amount) -> ItemSales {
  lines: List<Sold> = [Sold { item, quantity, amount }]
  ItemSales { department: "Grocery", reference: item, day: day(on), time: usual_time(on), lines }
}

pub fn sale(on: Int, item: Str, quantity: Quantity, amount: Amount) -> Record {
  :item_sales(roll(on, item, quantity, amount))
}

pub fn takings(on: Int, amount: Amount, time: TimeOfDay? = none) -> Record {
  :takings(Takings { department: "Grocery", day: day(on), time: time else usual_time(on), amount })
}

pub fn statement(from: Int, to: Int, amount: Amount) -> TakingsTotal {
  TakingsTotal {
    departments: ["Grocery"],
    from: day(from),
    to: day(to),
    time: usual_time(to),
    amount,
    source: "Statement 41",
  }
}

pub fn total(from: Int, to: Int, amount: Amount, departments: Departments = ["Grocery"]) -> Record {
  :takings_total(TakingsTotal { ..statement(from, to, amount), departments })
}

pub fn markup(percent: Markup) -> Record {
  :markup(PastMarkup { department: "Grocery", period: "A year at {percent}", percent })
}

pub fn salvage(lot: Str, value: Amount, department: Str = "Grocery") -> Record {
  :salvage(Salvage { department, lot, description: "Smoke damaged", value })
}

pub fn salvage_sale(
  lot: Str,
  price: Amount,
  costs: Amount = 0,
  department: Str = "Grocery",
) -> Record {
  :salvage_sale(SalvageSale { department, lot, buyer: "Hart Auctions", price, costs })
}

// Returns a paper for each place that a label can go. No two of them are copies.
pub fn labeled(label: Name) -> List<Record> {
  (department, lines) = ("Grocery", [Estimate { department: "Grocery", up_to: 1 }].list())
  [
    delivery(label, 2, tea(1, 1)),
    :delivery(Delivery { ..note("No. 12", 2, tea(1, 1)), supplier: label }),
    :missing_note(MissingNote { supplier: "Cole 3", number: label, day: day(2), lines }),
    :missing_note(MissingNote { supplier: label, number: "No. 45", day: day(2), lines }),
    :removal(Removal { department, reference: label, day: day(2), lines: [] }),
    :item_sales(ItemSales { department, reference: label, day: day(2), lines: [] }),
    :markup(PastMarkup { department, period: label, percent: 50 }),
    salvage(label, 1),
  ]
}
