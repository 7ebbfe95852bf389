// The terms that claims use for what a department's records say. Each is read straight from the
// list of records, and shares nothing with the code that sorts them out. None of this is ever run.
import time { Date, TimeOfDay }
import ./evidence { Filed }
import ./money { Markups, Money, Percent, Range }
import ./records { Count, Delivered, Estimate, Goods, Sold, TakingsTotal, When }
import ./sales { Sales }
import ./sharing { Share, Split }
import ./shop { Fire, Shop, Weekday }
import ./spelling
import ./tills { Till }

// ## One record

pub spec fn goods_for(lines: [Delivered], department: Str) -> [Goods] {
  lines
    .filter(line => line.department == department)
    .map(line => Goods { item: line.item, quantity: line.quantity, unit_cost: line.unit_cost })
}

pub spec fn estimate_for(lines: [Estimate], department: Str) -> Money {
  lines.sum(line => if line.department == department { line.up_to } else { 0 })
}

pub spec fn delivered_by(filed: Filed, department: Str, day: Date) -> [Goods] {
  :delivery(note) = filed.record else return []
  if note.day == day { goods_for(note.lines, department) } else { [] }
}

pub spec fn estimated_by(filed: Filed, department: Str, day: Date) -> Money {
  :missing_note(note) = filed.record else return 0
  if note.day == day { estimate_for(note.lines, department) } else { 0 }
}

pub spec fn removed_by(filed: Filed, department: Str, day: Date) -> [Goods] {
  :removal(removal) = filed.record else return []
  if removal.department == department and removal.day == day { removal.lines } else { [] }
}

pub spec fn sold_by(filed: Filed, department: Str, day: Date) -> [Sold] {
  :item_sales(roll) = filed.record else return []
  if roll.department == department and roll.day == day { roll.lines } else { [] }
}

pub spec fn taken_by(filed: Filed, department: Str, day: Date) -> [Money] {
  :takings(takings) = filed.record else return []
  if takings.department == department and takings.day == day { [takings.amount] } else { [] }
}

// The takings of a whole day of trade, which missing takings are estimated by.
pub spec fn whole_day_by(filed: Filed, department: Str, fire: Fire) -> [Money] {
  :takings(takings) = filed.record else return []
  is_whole = takings.amount > 0 and takings.day != fire.day
  if takings.department == department and is_whole { [takings.amount] } else { [] }
}

pub spec fn markup_by(filed: Filed, department: Str) -> [Percent] {
  :markup(markup) = filed.record else return []
  if markup.department == department { [markup.percent] } else { [] }
}

pub spec fn count_by(filed: Filed, department: Str) -> [Count] {
  :count(count) = filed.record else return []
  if count.department == department { [count] } else { [] }
}

pub spec fn is_about(filed: Filed, department: Str, day: Date) -> Bool {
  match filed.record {
    :count(count) => count.day == day and count.department == department
    :delivery(note) => note.day == day and any line in note.lines { line.department == department }
    :missing_note(note) => note.day == day
      and any line in note.lines { line.department == department }
    :removal(removal) => removal.day == day and removal.department == department
    :item_sales(roll) => roll.day == day and roll.department == department
    :takings(takings) => takings.day == day and takings.department == department
    :takings_total(_) | :markup(_) | :salvage(_) | :salvage_sale(_) => false
  }
}

spec fn is_later(day: Date, time: TimeOfDay?, count: When) -> Bool {
  day > count.day
    or (day == count.day and time is some(clock) and count.time is some(mark) and clock > mark)
}

// Whether a count already shows what a record says. One that has a time may have come partway
// through its day's takings.
pub spec fn is_in_count(filed: Filed, last: When?) -> Bool {
  count = last else return false
  match filed.record {
    :count(_) => true
    :delivery(note) => not is_later(note.day, note.time, count)
    :missing_note(note) => not is_later(note.day, note.time, count)
    :removal(removal) => not is_later(removal.day, removal.time, count)
    :item_sales(roll) => not is_later(roll.day, roll.time, count)
    :takings(takings) =>
      takings.day < count.day or (takings.day == count.day and count.time is none)
    :takings_total(total) => total.to < count.day or (total.to == count.day and count.time is none)
    :markup(_) | :salvage(_) | :salvage_sale(_) => false
  }
}

// The money that a record shows to have been taken on the day of a count, and before it.
pub spec fn taken_early_by(filed: Filed, department: Str, last: When?) -> [Money] {
  count = last else return []
  match filed.record {
    :item_sales(roll) if not is_later(roll.day, roll.time, count) =>
      sold_by(filed, department, count.day).map(sold => sold.amount)
    :takings(takings)
      if takings.time is not none and not is_later(takings.day, takings.time, count) =>
        taken_by(filed, department, count.day)
    else => []
  }
}

// ## All of the records

pub spec fn since(records: [Filed], count: When?) -> [Filed] {
  records.filter(filed => not is_in_count(filed, count))
}

pub spec fn since_count(records: [Filed], department: Str) -> [Filed] {
  since(records, counted_at(records, department))
}

pub spec fn delivered_on(records: [Filed], department: Str, day: Date) -> [Goods] {
  since_count(records, department).flat_map(filed => delivered_by(filed, department, day))
}

pub spec fn estimated_on(records: [Filed], department: Str, day: Date) -> Money {
  claim result >= 0

  since_count(records, department).sum(filed => estimated_by(filed, department, day))
}

pub spec fn removed_on(records: [Filed], department: Str, day: Date) -> [Goods] {
  since_count(records, department).flat_map(filed => removed_by(filed, department, day))
}

pub spec fn sold_on(records: [Filed], department: Str, day: Date) -> [Sold] {
  since_count(records, department).flat_map(filed => sold_by(filed, department, day))
}

// The database lets no more than one of these stand.
pub spec fn takings_on(records: [Filed], department: Str, day: Date) -> [Money] {
  since_count(records, department).flat_map(filed => taken_by(filed, department, day))
}

// It's none unless this is the day of the count.
pub spec fn taken_early(records: [Filed], department: Str, day: Date) -> [Money]? {
  count = counted_at(records, department)
  if count?.day != day { return none }
  records.flat_map(filed => taken_early_by(filed, department, count))
}

pub spec fn whole_days(records: [Filed], department: Str, fire: Fire) -> [Money] {
  claim every amount in result { amount > 0 }

  records.flat_map(filed => whole_day_by(filed, department, fire))
}

pub spec fn markups(records: [Filed], department: Str) -> [Percent] {
  records.flat_map(filed => markup_by(filed, department))
}

pub spec fn counts(records: [Filed], department: Str) -> [Count] {
  records.flat_map(filed => count_by(filed, department))
}

pub spec fn latest(all: [Count]) -> Count? {
  claim (result is none) == all.is_empty()
  claim if result is some(last) {
    all.has(last) and every count in all { count.day <= last.day }
  }

  last = all.last() else return none
  if latest(all[..all.size - 1]) is some(other) and other.day >= last.day { other } else { last }
}

pub spec fn last_count(records: [Filed], department: Str) -> Count? {
  latest(counts(records, department))
}

pub spec fn counted_at(records: [Filed], department: Str) -> When? {
  count = last_count(records, department) else return none
  When { day: count.day, time: count.time }
}

pub spec fn counted(records: [Filed], department: Str) -> [Goods] {
  count = last_count(records, department) else return []
  count.lines
}

// All that came in, from the count to the end of some `days`.
pub spec fn arrived(records: [Filed], department: Str, days: [Date]) -> [Goods] {
  counted(records, department) + days.flat_map(day => delivered_on(records, department, day))
}

pub spec fn has_record(records: [Filed], department: Str, day: Date) -> Bool {
  any filed in records { is_about(filed, department, day) }
}

// With no count, every day is.
pub spec fn is_after_count_day(records: [Filed], department: Str, day: Date) -> Bool {
  count = last_count(records, department) else return true
  count.day < day
}

pub spec fn shares_for(splits: [Split], department: Str) -> [Share] {
  splits.flat_map(each => each.shares.filter(share => share.till.department == department))
}

// The server lets only one total cover a department's day. `shares` are that department's.
pub spec fn shared_on(shares: [Share], day: Date) -> Range? {
  last = shares.last() else return none
  if last.till.day == day { last.takings } else { shared_on(shares[..shares.size - 1], day) }
}

// Whether a stock book has begun by this day.
pub spec fn has_begun(records: [Filed], shares: [Share], department: Str, day: Date) -> Bool {
  if last_count(records, department) is some(count) {
    return count.day < day or (count.day == day and count.time is not none)
  }

  any earlier: Date {
    earlier <= day
      and (has_record(records, department, earlier) or shared_on(shares, earlier) is not none)
  }
}

// Whether these are the days of a stock book, each once and in order.
pub spec fn are_book_days(
  days: [Date],
  records: [Filed],
  shares: [Share],
  department: Str,
  fire: Fire,
) -> Bool {
  days.strictly_sorted((a, b) => a < b) and every day: Date {
    days.has(day) == (has_begun(records, shares, department, day) and day <= fire.day)
  }
}

// ## A total
// These go by all the records, including those from before a count.

pub spec fn all_takings(records: [Filed], till: Till) -> [Money] {
  records.flat_map(filed => taken_by(filed, till.department, till.day))
}

pub spec fn all_sold(records: [Filed], till: Till) -> [Sold] {
  records.flat_map(filed => sold_by(filed, till.department, till.day))
}

pub spec fn known_of(records: [Filed], till: Till) -> Money {
  max(all_takings(records, till).last() else 0, all_sold(records, till).sum(sold => sold.amount))
}

pub spec fn is_open(records: [Filed], till: Till, shop: Shop) -> Bool {
  is_closed = shop.closed_on.has(Weekday.all[till.day.weekday() - 1])
  all_takings(records, till).is_empty() and not (is_closed and all_sold(records, till).is_empty())
}

// It's in cents, and is zero if there's no day to go by.
pub spec fn average(records: [Filed], department: Str, fire: Fire) -> Int {
  days = whole_days(records, department, fire)
  if days.is_empty() { 0 } else { days.sum().units.floor_div(days.size) }
}

pub spec fn weights(records: [Filed], open: [Till], fire: Fire) -> [Int] {
  if any till in open { whole_days(records, till.department, fire).is_empty() } {
    return open.map(_ => 1)
  }

  open.map(till => average(records, till.department, fire))
}

pub spec fn covered_by(total: TakingsTotal) -> [Till] {
  total.from.through(total.to)
    .flat_map(day => total.departments.map(department => Till { department, day }))
}

pub spec fn known_in(total: TakingsTotal, records: [Filed]) -> Money {
  covered_by(total).sum(till => known_of(records, till))
}

pub spec fn open_in(total: TakingsTotal, records: [Filed], shop: Shop) -> [Till] {
  covered_by(total).filter(till => is_open(records, till, shop))
}

pub spec fn disagrees(total: TakingsTotal, records: [Filed], shop: Shop) -> Bool {
  known_in(total, records) > total.amount + total.unbanked
    or (known_in(total, records) < total.amount and open_in(total, records, shop).is_empty())
}

pub spec fn totals(records: [Filed]) -> [Filed] {
  records.filter(filed => filed.record is :takings_total(_))
}

// ## Ranges

pub spec fn least(amounts: [Money]) -> Money {
  claim amounts.is_empty() or (amounts.has(result) and every each in amounts { result <= each })

  last = amounts.last() else return 0
  if amounts.size == 1 { last } else { min(least(amounts[..amounts.size - 1]), last) }
}

pub spec fn most(amounts: [Money]) -> Money {
  claim amounts.is_empty() or (amounts.has(result) and every each in amounts { each <= result })

  last = amounts.last() else return 0
  if amounts.size == 1 { last } else { max(most(amounts[..amounts.size - 1]), last) }
}

pub spec fn spans(range: Range?, amounts: [Money]) -> Bool {
  found = range else return amounts.is_empty()
  not amounts.is_empty() and found.low == least(amounts) and found.high == most(amounts)
}

pub spec fn spans_markups(range: Markups?, percents: [Percent]) -> Bool {
  found = range else return percents.is_empty()
  percents.has(found.lowest)
    and percents.has(found.highest)
    and every each in percents { found.lowest <= each <= found.highest }
}

// ## A day's sales
// `arrived` is all that was counted or delivered up to the end of that day.

pub spec fn cost(lines: [Goods]) -> Money { lines.sum(goods => goods.unit_cost * goods.quantity) }

pub spec fn units(lines: [Goods], key: Str) -> Int {
  claim result >= 0

  lines.sum(goods => if spelling.key(goods.item) == key { goods.quantity } else { 0 })
}

pub spec fn costs_of(arrived: [Goods], key: Str) -> [Money] {
  claim every each in result { each >= 0 }

  arrived.filter(goods => spelling.key(goods.item) == key).map(goods => goods.unit_cost)
}

// What was paid for the lines whose items have a known cost.
pub spec fn paid_by_item(rolls: [Sold], arrived: [Goods]) -> Money {
  rolls.sum(sold => if costs_of(arrived, spelling.key(sold.item)).is_empty() {
    0
  } else {
    sold.amount
  })
}

pub spec fn least_cost(rolls: [Sold], arrived: [Goods]) -> Money {
  claim result >= 0

  rolls.sum(sold => least(costs_of(arrived, spelling.key(sold.item))) * sold.quantity)
}

pub spec fn most_cost(rolls: [Sold], arrived: [Goods]) -> Money {
  claim result >= 0

  rolls.sum(sold => most(costs_of(arrived, spelling.key(sold.item))) * sold.quantity)
}

// Whether each cent that a day took is costed either by item or by markup, and never by both.
pub spec fn is_costed(
  sales: Sales,
  takings: Range,
  rolls: [Sold],
  arrived: [Goods],
  past: Markups?,
) -> Bool {
  on_rolls = rolls.sum(sold => sold.amount)
  sales.by_item == paid_by_item(rolls, arrived)
    and sales.by_item + sales.by_markup.low == max(takings.low, on_rolls)
    and sales.by_item + sales.by_markup.high == max(takings.high, on_rolls)
    and sales.by_markup.low >= 0
    and money.cost_of_takings(sales.by_markup, past) returns _
    and sales.cost.low
      == least_cost(rolls, arrived) + money.cost_of_takings(sales.by_markup, past).low
    and sales.cost.high
      == most_cost(rolls, arrived) + money.cost_of_takings(sales.by_markup, past).high
}
