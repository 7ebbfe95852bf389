// The kinds of record that a family enters. Their types bound every number, so that the totals of
// a claim that's within its quota fit in an Int.
import json { Json }
import time { TimeOfDay }
import ./money { Markup, Money }
import ./shop { Day, Fire }
import ./text_fields { Name, Remark }

pub type Quantity = Int where 1 <= it <= 100_000
pub type UnitCost = Money where 0 <= it <= 1_000_000
pub type Amount = Money where 0 <= it <= 1_000_000_000
pub type Lines<T> = List<T> where it.size <= 10_000

pub type Place = shop | elsewhere

pub data Goods { item: Name, quantity: Quantity, unit_cost: UnitCost }

// All of a department's stock in one place, at its `time` or else at the close of its day.
pub data Count {
  department: Name,
  day: Day,
  time: TimeOfDay? = none,
  place: Place = :shop,
  lines: Lines<Goods>,
}

pub data Delivered { department: Name, item: Name, quantity: Quantity, unit_cost: UnitCost }

// A supplier's delivery note. It's entered whole, though it may have goods for several departments.
pub data Delivery {
  supplier: Name,
  number: Name,
  day: Day,
  time: TimeOfDay? = none,
  place: Place = :shop,
  lines: Lines<Delivered>,
}

pub data Estimate { department: Name, up_to: Amount }

// A delivery to the shop whose note hasn't been found.
pub data MissingNote {
  supplier: Name,
  number: Name,
  day: Day,
  time: TimeOfDay? = none,
  lines: Lines<Estimate>,
}

// Goods that left the shop unsold, as for a lock-up, a repairer or a return to the supplier.
pub data Removal {
  department: Name,
  reference: Name,
  day: Day,
  time: TimeOfDay? = none,
  lines: Lines<Goods>,
}

// `amount` is what the customer paid for the whole line.
pub data Sold { item: Name, quantity: Quantity, amount: Amount }

// A till roll or a receipt that survived.
pub data ItemSales {
  department: Name,
  reference: Name,
  day: Day,
  time: TimeOfDay? = none,
  lines: Lines<Sold>,
}

// All that a department took in a day, including the sales that are known by item.
pub data Takings { department: Name, day: Day, time: TimeOfDay? = none, amount: Amount }

// Estimates go by whole days of trade, which a holiday and the day of the fire aren't.
pub fn Takings.is_whole_day(self, fire: Fire) -> Bool { @amount > 0 and @day != fire.day }

pub type Departments = List<Name>
  where not it.is_empty() and Set.of(it).size == it.size, "must have one or more, without repeats"

// All that some departments took on a run of days, as a bank statement shows it.
pub data TakingsTotal {
  departments: Departments,
  from: Day,
  to: Day,
  time: TimeOfDay? = none,
  amount: Amount,
  unbanked: Amount = 0,  // The most that was taken besides, such as wages paid from the till.
  source: Name,
} where from <= to, "can't end before it begins"

pub data PastMarkup { department: Name, period: Name, percent: Markup }

// A lot of goods that came through the fire, and what it's worth now.
pub data Salvage { department: Name, lot: Name, description: Remark, value: Amount }

// A whole lot that was sold after the fire.
pub data SalvageSale {
  department: Name,
  lot: Name,
  buyer: Name,
  price: Amount,
  costs: Amount = 0,  // What it cost the family to sell it, such as carting and commission.
}

pub fn SalvageSale.proceeds(self) -> Money { max(@price - @costs, 0) }

pub type Record =
  | count(Count)
  | delivery(Delivery)
  | missing_note(MissingNote)
  | removal(Removal)
  | item_sales(ItemSales)
  | takings(Takings)
  | takings_total(TakingsTotal)
  | markup(PastMarkup)
  | salvage(Salvage)
  | salvage_sale(SalvageSale)

pub Record is Json { tag = :member("kind") }

pub data When { day: Day, time: TimeOfDay? }

// On one day, that's only known if both have a time.
pub fn When.is_after(self, other: When) -> Bool {
  if @day != other.day { return @day > other.day }
  @time is some(mine) and other.time is some(theirs) and mine > theirs
}

pub fn Record.when(self) -> When? {
  match self {
    :count(count) => When { day: count.day, time: count.time }
    :delivery(note) => When { day: note.day, time: note.time }
    :missing_note(note) => When { day: note.day, time: note.time }
    :removal(removal) => When { day: removal.day, time: removal.time }
    :item_sales(sales) => When { day: sales.day, time: sales.time }
    :takings(takings) => When { day: takings.day, time: takings.time }
    :takings_total(total) => When { day: total.to, time: total.time }
    :markup(_) | :salvage(_) | :salvage_sale(_) => none
  }
}

pub fn Record.departments(self) -> Set<Text> {
  match self {
    :count(count) => Set.of([count.department])
    :delivery(note) => Set.of(note.lines.map(line => line.department))
    :missing_note(note) => Set.of(note.lines.map(line => line.department))
    :removal(removal) => Set.of([removal.department])
    :item_sales(sales) => Set.of([sales.department])
    :takings(takings) => Set.of([takings.department])
    :takings_total(total) => Set.of(total.departments)
    :markup(markup) => Set.of([markup.department])
    :salvage(salvage) => Set.of([salvage.department])
    :salvage_sale(sale) => Set.of([sale.department])
  }
}

pub fn Record.is_about(self, department: Str) -> Bool {
  match self {
    :count(count) => count.department == department
    :delivery(note) => note.lines.any(line => line.department == department)
    :missing_note(note) => note.lines.any(line => line.department == department)
    :removal(removal) => removal.department == department
    :item_sales(sales) => sales.department == department
    :takings(takings) => takings.department == department
    :takings_total(total) => total.departments.any(name => name == department)
    :markup(markup) => markup.department == department
    :salvage(salvage) => salvage.department == department
    :salvage_sale(sale) => sale.department == department
  }
}
