import json
import ./book
import ./copies { identity_of }
import ./dossier { Stored }
import ./loss
import ./plain
import ./records { Amount, Count, ItemSales, PastMarkup, Record, Sold, Takings }
import ./samples { count, sale, statement, takings, total }

// Returns what the report says of the first total, and the takings of each of its open days.
fn first_split(records: [Record]) -> (Total, List<Range>) {
  filed = samples.standing(records)
  first = share_out(filed, samples.corner_stores())[0]
  (first.total, first.shares.map(share => share.takings))
}

fn least_takings(records: [Record]) -> List<Money> { first_split(records).1.map(each => each.low) }

fn hardware_takings(on: Int, amount: Amount) -> Record {
  :takings(Takings { department: "Hardware", day: samples.day(on), amount })
}

fn with_unbanked(amount: Amount, unbanked: Amount) -> Record {
  :takings_total(TakingsTotal { ..statement(1, 3, amount), unbanked })
}

test "a day is known by its takings or its item sales, whichever are more, even before a count" {
  (shown, open) = first_split([
    total(1, 4, 200),
    takings(1, 50),
    sale(1, "Tea", 1, 20),
    takings(2, 10),
    sale(2, "Tea", 1, 20),
    sale(2, "Rice", 1, 10),
    sale(3, "Tea", 1, 40),
    count(3, []),
    takings(each(0, 5), 999),
    hardware_takings(4, 999),
  ])
  expect shown == Total { record: 1, known: 120, agrees: true, shared: exactly(80) }
  expect open == [exactly(80), exactly(40)]
}

test "a closed day is open only if something was sold on it, and a day of zero takings never is" {
  no_lines = ItemSales { department: "Grocery", reference: "1", day: samples.day(0), lines: [] }
  expect least_takings([total(0, 2, 90), :item_sales(no_lines)]) == [45, 45]
  expect least_takings([total(0, 2, 90), sale(0, "Tea", 1, 0)]) == [30, 30, 30]
  expect least_takings([total(0, 2, 90), takings(1, 0)]) == [90]
}

test "a total disagrees if too much is known, or too little with no day open" {
  cases: List<(Amount, Bool, Bool, Range)> = [
    (99.99, true, true, between(0.01, 20.01)),
    (110, true, true, between(0, 10)),
    (120, true, true, exactly(0)),
    (120.01, true, false, exactly(0)),
    (99.99, false, false, exactly(0)),
    (100, false, true, exactly(0)),
    (120, false, true, exactly(0)),
    (120.01, false, false, exactly(0)),
  ]
  for (known, is_open, agrees, shared) in cases {
    last = takings(if is_open { 4 } else { 3 }, 0)
    (shown, open) = first_split([with_unbanked(100, 20), takings(1, known), takings(2, 0), last])
    expect shown == Total { record: 1, known, agrees, shared }
    expect open == if agrees and is_open { [shared].list() } else { [] }
  }
}

test "the least, and what the most adds, are each rounded by themselves" {
  expect first_split([with_unbanked(0.02, 0.02)]).1
    == [between(0.01, 0.02), between(0.01, 0.02), exactly(0)]
}

test "a day weighs its department's average over whole days, rounded down" {
  expect least_takings([
    total(4, 5, 60, ["Grocery", "Hardware"]),
    takings(-9, 0.02),
    takings(1, 0.03),
    takings(2, 0),
    takings(6, 500),
    sale(1, "Tea", 1, 500),
    hardware_takings(1, 0.01),
  ]) == [20, 10, 20, 10]
}

test "all weigh the same if a department with an open day has no whole day" {
  both = total(4, 4, 60, ["Grocery", "Hardware"])
  expect least_takings([both, takings(1, 500), hardware_takings(1, 0)]) == [30, 30]

  // Toys has none, but it has no open day either.
  no_toys = Record.takings(Takings { department: "Toys", day: samples.day(4), amount: 0 })
  three = total(4, 4, 60, ["Grocery", "Toys", "Hardware"])
  expect least_takings([three, no_toys, takings(1, 2), hardware_takings(1, 1)]) == [40, 20]
}

test "spare cents go to the earliest days, in the total's own order of departments" {
  filed = samples.standing([total(1, 2, 0.03, ["Hardware", "Grocery"])])
  shares = share_out(filed, samples.corner_stores())[0].shares
  expect shares.filter(share => share.takings.low == 0).map(share => share.till)
    == [Till { department: "Grocery", day: samples.day(2) }]
}

// Papers from Saturday to the Wednesday after, which needn't agree with each other.
type On = Int where -1 <= it <= 3
type Cents = Int where 0 <= it <= 40
type Which = grocery | hardware
type Cover = one(Which) | both(Which)  // The second holds the one that's named first.

type Scrap = took(Which, On, Cents) | sold(Which, On, Cents) | banked(Cover, On, On, Cents, Cents)

fn Which.title(self) -> Name {
  if self is :grocery { "Grocery" } else { "Hardware" }
}

fn Scrap.record(self) -> Record {
  match self {
    :took(which, on, cents) => :takings(Takings {
      department: which.title(),
      day: samples.day(on),
      amount: Money.units(cents),
    })
    :sold(which, on, cents) => :item_sales(ItemSales {
      department: which.title(),
      reference: "1",
      day: samples.day(on),
      lines: [Sold { item: "Tea", quantity: 1, amount: Money.units(cents) }],
    })
    :banked(cover, a, b, cents, besides) => :takings_total(TakingsTotal {
      ..statement(min(a, b), max(a, b), Money.units(cents * 3)),
      unbanked: Money.units(besides),
      departments: match cover {
        :one(which) => [which.title()]
        :both(:grocery) => ["Grocery", "Hardware"]
        :both(:hardware) => ["Hardware", "Grocery"]
      },
    })
  }
}

fn clash(a: Record, b: Record) -> Bool {
  match (a, b) {
    (:takings(_), :takings(_)) => identity_of(a) == identity_of(b)
    (:takings_total(x), :takings_total(y)) =>
      x.from <= y.to and y.from <= x.to and a.departments().has_any(b.departments())
    else => false
  }
}

// Leaves out those that the server would refuse as duplicates.
fn entered(scraps: [Scrap]) -> List<Record> {
  var records = List<Record>()
  for record in scraps.map(scrap => scrap.record()) {
    if not records.any(other => clash(record, other)) { records.push(record) }
  }

  records
}

test "the books take all that a total says, once, and leave recorded days alone" (
  scraps: List<Scrap>,
) {
  (filed, shop) = (samples.standing(entered(scraps)), samples.corner_stores())
  splits = share_out(filed, shop)
  for split in splits.filter(each => not each.shares.is_empty()) {
    :takings_total(bank) = filed[split.total.record - 1].record else panic("that's a total")
    var deducted = exactly(0)
    for name in bank.departments {
      bare = book.roll_forward(name, filed, [], shop).days
      for entry in book.roll_forward(name, filed, splits, shop).days {
        if not (bank.from <= entry.day <= bank.to) { continue }
        deducted = deducted.plus(entry.sales.by_markup).plus(exactly(entry.sales.by_item))
        was = bare.first_where(each => each.day == entry.day) else continue
        if was.takings_are is :recorded { expect entry.sales == was.sales }
      }
    }

    expect deducted == between(max(bank.amount, split.total.known), bank.amount + bank.unbanked)
  }
}

// Each department has a markup, and Hardware a count at noon on some day.
fn with_stock(scraps: [Scrap], counted_on: On) -> List<Record> {
  (department, lines) = ("Hardware", [samples.tea(900, 0.01)].list())
  entered(scraps) + [
    samples.delivery("1", 2, samples.tea(900, 0.01)),
    samples.markup(0),
    :count(Count { department, day: samples.day(counted_on), time: samples.at(12), lines }),
    :markup(PastMarkup { department, period: "2025", percent: 0 }),
  ]
}

fn stocks(records: [Record]) -> List<Range> {
  loss.assess(samples.corner_stores(), samples.standing(records), []).departments
    .map(each => each.stock)
}

test "totals that needn't agree give the figures of the plain working, in any order" (
  scraps: List<Scrap>,
  counted_on: On,
) {
  (records, shop) = (with_stock(scraps, counted_on), samples.corner_stores())
  stored = records.map(record => Stored { id: 0, is_voided: false, body: json.AsText(record) })
  found = stocks(records)
  expect found.map(each => each.low.units) == plain.work_out(shop, stored, [], :low).0
  expect found.map(each => each.high.units) == plain.work_out(shop, stored, [], :high).0
  expect stocks(records.reversed()) == found
}
