// The loss of the whole shop: what was in its departments, less what was excluded or salvaged.
import json { Json }
import time { Date, TimeOfDay }
import ./book { Book, Opening }
import ./evidence { Filed }
import ./missing { Gap }
import ./money { Money, Range, between, exactly }
import ./records { Amount }
import ./shop { Fire, Shop }

// An amount of a department's stock that the adjuster has excluded.
pub data Disallowed { department: Text, amount: Amount }

pub data Department {
  department: Text,
  count: Opening?,
  stock: Range,
  excluded: Money,
  claimable: Range,  // An exclusion can take all of its department's stock, but no other's.
  gaps: List<Gap> = [],
}

pub Department is Json { skip gaps }

pub data Assessment {
  loss: Range,
  stock: Range,
  claimable: Range,
  salvage: Money,
  departments: List<Department>,
}

pub Assessment is Json

fn is_for_book(filed: Filed, fire: Fire) -> Bool {
  filed.left_out(fire) is none and filed.record is not :salvage(_)
}

// Returns the records that the stock books are written from. Salvage isn't among them.
pub fn stock_records(records: [Filed], fire: Fire) -> List<Filed> {
  records.filter(filed => is_for_book(filed, fire))
}

fn salvage_value(filed: Filed) -> Money {
  if filed.status is :standing and filed.record is :salvage(lot) { lot.value } else { 0 }
}

fn roll_department(
  name: Str,
  shop: Shop,
  records: [Filed],
  disallowed: [Disallowed],
) -> Department {
  rolled = book.roll_forward(name, records, shop)
  Book { count, stock, .. } = rolled
  excluded = disallowed.sum(each => if each.department == name { each.amount } else { 0 })
  claimable = stock.minus(exactly(excluded)).at_least(0)
  gaps = missing.gaps_in(rolled, records)
  Department { department: name, count, stock, excluded, claimable, gaps }
}

// Whether a department's figures are its book's stock, less what's excluded from it.
pub spec fn is_worked_out(
  shown: Department,
  shop: Shop,
  records: [Filed],
  disallowed: [Disallowed],
) -> Bool {
  book.roll_forward(shown.department, records, shop) returns _
    and shown.stock == book.roll_forward(shown.department, records, shop).stock
    and shown.excluded == amount_against(shown.department, disallowed)
    and shown.claimable.low == max(shown.stock.low - shown.excluded, 0)
    and shown.claimable.high == max(shown.stock.high - shown.excluded, 0)
}

fn roll_departments(shop: Shop, records: [Filed], disallowed: [Disallowed]) -> List<Department> {
  claim result.size == shop.departments.size
  claim every at, shown in result {
    shown.department == shop.departments[at] and is_worked_out(shown, shop, records, disallowed)
  }

  var departments = List<Department>()
  for name in shop.departments {
    departments.push(roll_department(name, shop, records, disallowed))
  }

  departments
}

fn total(ranges: [Range]) -> Range {
  between(ranges.sum(range => range.low), ranges.sum(range => range.high))
}

pub spec fn amount_against(department: Str, disallowed: [Disallowed]) -> Money {
  disallowed.sum(each => if each.department == department { each.amount } else { 0 })
}

// Salvage comes off the whole shop's stock, so a lot that's worth more than its own department's
// stock still counts in full.
pub fn assess(shop: Shop, records: [Filed], disallowed: [Disallowed]) -> Assessment {
  claim 0 <= result.loss.low <= result.loss.high
  claim result.loss.low == max(result.claimable.low - result.salvage, 0)
  claim result.loss.high == max(result.claimable.high - result.salvage, 0)

  // Each department is in the total once, less what's excluded from it.
  claim result.departments.map(each => each.department) == shop.departments
  claim result.claimable.low == result.departments.sum(each => each.claimable.low)
  claim result.claimable.high == result.departments.sum(each => each.claimable.high)
  claim every shown in result.departments {
    is_worked_out(shown, shop, stock_records(records, shop.fire), disallowed)
  }

  departments = roll_departments(shop, stock_records(records, shop.fire), disallowed)
  stock = total(departments.map(each => each.stock))
  claimable = total(departments.map(each => each.claimable))
  salvage = records.sum(filed => salvage_value(filed))
  loss = claimable.minus(exactly(salvage)).at_least(0)
  Assessment { loss, stock, claimable, salvage, departments }
}

// ## What must never happen
// Each of these compares a claim `without` some record to the same claim `with_it`, wherever among
// the others it was filed.

spec fn adds(without: [Filed], extra: Filed, at: Int, with_it: [Filed]) -> Bool {
  0 <= at <= without.size and with_it == without[..at] + [extra] + without[at..]
}

spec fn is_late(day: Date, time: TimeOfDay?, fire: Fire) -> Bool {
  day > fire.day or (day == fire.day and time is some(clock) and clock >= fire.time)
}

// Goods that weren't in the shop when it burned change no figure, not even through their prices.
pub proof fn absent_goods_never_enter(
  shop: Shop,
  disallowed: [Disallowed],
  without: [Filed],
  extra: Filed,
  at: Int,
  with_it: [Filed],
) {
  require adds(without, extra, at, with_it)
  require match extra.record {
    :delivery(note) => note.place is :elsewhere or is_late(note.day, note.time, shop.fire)
    :missing_note(note) => is_late(note.day, note.time, shop.fire)
    :count(count) => count.place is :elsewhere or is_late(count.day, count.time, shop.fire)
    else => false
  }

  claim if assess(shop, without, disallowed) returns before
      and assess(shop, with_it, disallowed) returns after {
    after == before
  }
}

// A lot takes its value off both figures, no more and no less, until they reach zero.
pub proof fn salvage_comes_off_once(
  shop: Shop,
  disallowed: [Disallowed],
  without: [Filed],
  extra: Filed,
  at: Int,
  with_it: [Filed],
) {
  require adds(without, extra, at, with_it) and extra.status is :standing

  claim if extra.record is :salvage(lot)
      and assess(shop, without, disallowed) returns before
      and assess(shop, with_it, disallowed) returns after {
    after.loss.low == max(before.loss.low - lot.value, 0)
      and after.loss.high == max(before.loss.high - lot.value, 0)
  }
}

// Selling the salvage, or carting it away, doesn't take it off a second time.
pub proof fn nothing_leaves_after_the_fire(
  shop: Shop,
  disallowed: [Disallowed],
  without: [Filed],
  extra: Filed,
  at: Int,
  with_it: [Filed],
) {
  require adds(without, extra, at, with_it)
  require match extra.record {
    :item_sales(sales) => is_late(sales.day, sales.time, shop.fire)
    :takings(takings) => is_late(takings.day, takings.time, shop.fire)
    :removal(removal) => is_late(removal.day, removal.time, shop.fire)
    else => false
  }

  claim if assess(shop, without, disallowed) returns before
      and assess(shop, with_it, disallowed) returns after {
    after == before
  }
}

pub proof fn only_standing_records_count(
  shop: Shop,
  disallowed: [Disallowed],
  without: [Filed],
  extra: Filed,
  at: Int,
  with_it: [Filed],
) {
  require adds(without, extra, at, with_it) and extra.status is not :standing
  claim if assess(shop, without, disallowed) returns before
      and assess(shop, with_it, disallowed) returns after {
    after == before
  }
}

pub spec fn standing(records: [Filed]) -> [Filed] {
  records.filter(filed => filed.status is :standing)
}

// The same, for any number of records at once.
pub proof fn same_standing_same_loss(shop: Shop, disallowed: [Disallowed], a: [Filed], b: [Filed]) {
  require standing(a) == standing(b)
  claim if assess(shop, a, disallowed) returns first
      and assess(shop, b, disallowed) returns second {
    first == second
  }

  only_standing_is_read(a, shop.fire)
  only_standing_is_read(b, shop.fire)
}

proof fn only_standing_is_read(records: [Filed], fire: Fire) {
  claim records.filter(filed => is_for_book(filed, fire))
    == standing(records).filter(filed => is_for_book(filed, fire))
  claim records.sum(filed => salvage_value(filed))
    == standing(records).sum(filed => salvage_value(filed))
}
