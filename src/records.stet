// The kinds of record that a family enters. Their types bound every number, so that the totals of
// a claim that's within its quota fit in an Int.
import json { Json }
import time { TimeOfDay }
import unicode
import ./money { Markup, Money }
import ./shop { Day, Name }
import ./spelling

pub type Quantity = Int where 1 <= it <= 100_000
pub type UnitCost = Money where 0 <= it <= 1_000_000
pub type Amount = Money where 0 <= it <= 1_000_000_000
pub type Lines<T> = List<T> where it.size <= 10_000

// One that an older build saved may be invisible.
pub type Remark = Text
  where 1 <= it.char_count() <= 1000 and not unicode.trim(it).is_empty(),
    "must have 1 to 1000 characters, and not be blank"

pub type Place = shop | elsewhere

pub data Goods { item: Name, quantity: Quantity, unit_cost: UnitCost }

// All of a department's stock in one place, at its `time` or else at the close of its day.
pub data Count {
  department: Name,
  day: Day,
  time: TimeOfDay? = none,
  place: Place = :shop,
  lines: Lines<Goods>,
}

pub data Delivered { department: Name, item: Name, quantity: Quantity, unit_cost: UnitCost }

// A supplier's delivery note. It's entered whole, though it may have goods for several departments.
pub data Delivery {
  supplier: Name,
  number: Name,
  day: Day,
  time: TimeOfDay? = none,
  place: Place = :shop,
  lines: Lines<Delivered>,
}

pub data Estimate { department: Name, up_to: Amount }

// A delivery to the shop whose note hasn't been found.
pub data MissingNote {
  supplier: Name,
  number: Name,
  day: Day,
  time: TimeOfDay? = none,
  lines: Lines<Estimate>,
}

// Goods that left the shop unsold, as for a lock-up, a repairer or a return to the supplier.
pub data Removal {
  department: Name,
  reference: Name,
  day: Day,
  time: TimeOfDay? = none,
  lines: Lines<Goods>,
}

// `amount` is what the customer paid for the whole line.
pub data Sold { item: Name, quantity: Quantity, amount: Amount }

// A till roll or a receipt that survived.
pub data ItemSales {
  department: Name,
  reference: Name,
  day: Day,
  time: TimeOfDay? = none,
  lines: Lines<Sold>,
}

// All that a department took in a day, including the sales that are known by item.
pub data Takings { department: Name, day: Day, time: TimeOfDay? = none, amount: Amount }

pub type Departments = List<Name>
  where not it.is_empty() and Set.of(it).size == it.size, "must have one or more, without repeats"

// All that some departments took on a run of days, as a bank statement shows it.
pub data TakingsTotal {
  departments: Departments,
  from: Day,
  to: Day,
  time: TimeOfDay? = none,
  amount: Amount,
  unbanked: Amount = 0,  // The most that was taken besides, such as wages paid from the till.
  source: Name,
} where from <= to, "can't end before it begins"

pub data PastMarkup { department: Name, period: Name, percent: Markup }

// A lot of goods that came through the fire, and what it's worth now.
pub data Salvage { department: Name, lot: Name, description: Remark, value: Amount }

// A whole lot that was sold after the fire.
pub data SalvageSale {
  department: Name,
  lot: Name,
  buyer: Name,
  price: Amount,
  costs: Amount = 0,  // What it cost the family to sell it, such as carting and commission.
}

pub fn SalvageSale.proceeds(self) -> Money { max(@price - @costs, 0) }

pub type Record =
  | count(Count)
  | delivery(Delivery)
  | missing_note(MissingNote)
  | removal(Removal)
  | item_sales(ItemSales)
  | takings(Takings)
  | takings_total(TakingsTotal)
  | markup(PastMarkup)
  | salvage(Salvage)
  | salvage_sale(SalvageSale)

pub Record is Json { tag = :member("kind") }

pub data When { day: Day, time: TimeOfDay? }

// On one day, that's only known if both have a time.
pub fn When.is_after(self, other: When) -> Bool {
  if @day != other.day { return @day > other.day }
  @time is some(mine) and other.time is some(theirs) and mine > theirs
}

pub fn Record.when(self) -> When? {
  match self {
    :count(count) => When { day: count.day, time: count.time }
    :delivery(note) => When { day: note.day, time: note.time }
    :missing_note(note) => When { day: note.day, time: note.time }
    :removal(removal) => When { day: removal.day, time: removal.time }
    :item_sales(sales) => When { day: sales.day, time: sales.time }
    :takings(takings) => When { day: takings.day, time: takings.time }
    :takings_total(total) => When { day: total.to, time: total.time }
    :markup(_) | :salvage(_) | :salvage_sale(_) => none
  }
}

pub fn Record.departments(self) -> Set<Text> {
  match self {
    :count(count) => Set.of([count.department])
    :delivery(note) => Set.of(note.lines.map(line => line.department))
    :missing_note(note) => Set.of(note.lines.map(line => line.department))
    :removal(removal) => Set.of([removal.department])
    :item_sales(sales) => Set.of([sales.department])
    :takings(takings) => Set.of([takings.department])
    :takings_total(total) => Set.of(total.departments)
    :markup(markup) => Set.of([markup.department])
    :salvage(salvage) => Set.of([salvage.department])
    :salvage_sale(sale) => Set.of([sale.department])
  }
}

pub fn Record.is_about(self, department: Str) -> Bool {
  match self {
    :count(count) => count.department == department
    :delivery(note) => note.lines.any(line => line.department == department)
    :missing_note(note) => note.lines.any(line => line.department == department)
    :removal(removal) => removal.department == department
    :item_sales(sales) => sales.department == department
    :takings(takings) => takings.department == department
    :takings_total(total) => total.departments.any(name => name == department)
    :markup(markup) => markup.department == department
    :salvage(salvage) => salvage.department == department
    :salvage_sale(sale) => sale.department == department
  }
}

// Returns a label without its punctuation, symbols, spaces and invisible characters.
fn letters_and_numbers(label: Str) -> Text {
  var kept = "", is_in_symbol = false
  for c in label.chars {
    category = unicode.category(c)
    if c.is_space() or category is :control | :format or unicode.is_default_ignorable(c) {
      continue
    }

    // A mark belongs to what it follows, as the stroke of a "≠" does if it's typed apart.
    if not spelling.is_mark(c) { is_in_symbol = unicode.is_punctuation_or_symbol(c) }
    if not is_in_symbol { kept.push_char(c) }
  }

  kept
}

// A number that's all zeros keeps one.
fn without_leading_zeros(text: Str) -> Text {
  var kept = "", is_in_number = false, ends_in_leading_zero = false
  for c in text.chars {
    digit = unicode.digit_value(c)
    if ends_in_leading_zero and digit is not none { _ = kept.pop() }
    ends_in_leading_zero = digit == 0 and (ends_in_leading_zero or not is_in_number)
    is_in_number = digit is not none
    kept.push_char(c)
  }

  kept
}

// Returns a label in a form that ignores how it was typed, so "DN 17" and "#dn-017" are the same.
pub fn label_key(label: Str) -> Text {
  without_leading_zeros(spelling.key(letters_and_numbers(label)))
}

// Two records with the same identity are copies of one paper, and only one of them may be entered.
// This is saved with each record, so a change to it needs a migration.
pub fn Record.identity(self) -> List<Text> {
  match self {
    :count(count) => ["count", count.department, "{count.day}", count.place.name]
    :delivery(note) => ["note", label_key(note.supplier), label_key(note.number)]
    :missing_note(note) => ["note", label_key(note.supplier), label_key(note.number)]
    :removal(removal) => [
      "removal",
      removal.department,
      "{removal.day}",
      label_key(removal.reference),
    ]
    :item_sales(sales) => [
      "item_sales",
      sales.department,
      "{sales.day}",
      label_key(sales.reference),
    ]
    :takings(takings) => ["takings", takings.department, "{takings.day}"]
    :takings_total(total) =>
      ["takings_total", "{total.from}", "{total.to}"].list() + total.departments.sorted()
    :markup(markup) => ["markup", markup.department, label_key(markup.period)]
    :salvage(salvage) => ["salvage", label_key(salvage.lot)]
    // A lot that was both valued and sold would come off the loss twice.
    :salvage_sale(sale) => ["salvage", label_key(sale.lot)]
  }
}

// A note is the same paper as any other with its supplier and number, whatever day, place or lines
// it's entered with, and so is its estimate. A lot is the same whichever department it's put in,
// and whether it's valued or sold.
pub proof fn copies_share_an_identity(a: Record, b: Record) {
  require match (a, b) {
    (:delivery(x), :delivery(y)) => x.supplier == y.supplier and x.number == y.number
    (:delivery(x), :missing_note(y)) => x.supplier == y.supplier and x.number == y.number
    (:missing_note(x), :missing_note(y)) => x.supplier == y.supplier and x.number == y.number
    (:salvage(x), :salvage(y)) => x.lot == y.lot
    (:salvage(x), :salvage_sale(y)) => x.lot == y.lot
    (:salvage_sale(x), :salvage_sale(y)) => x.lot == y.lot
    (:takings(x), :takings(y)) => x.department == y.department and x.day == y.day
    else => false
  }

  claim if a.identity() returns first and b.identity() returns second { first == second }
}
