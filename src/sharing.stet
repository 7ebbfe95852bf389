// Shares each total out among the days whose own takings are lost.
import json { Json }
import time { Date }
import ./evidence { Filed }
import ./money { Money, Range, between, exactly }
import ./records { Departments, TakingsTotal }
import ./shop { Fire, Shop }
import ./terms
import ./text_fields { Name }
import ./tills { Till, Tills }

// What a report says of a total.
pub data Total { record: Int, known: Money, agrees: Bool, shared: Range }
pub Total is Json

// An open day, whose `takings` are its item sales and its part of total number `record`.
pub data Share { record: Int, till: Till, takings: Range }

pub data Split { total: Total, departments: [Name], shares: List<Share> }

// Whether each open day has its item sales and its own part of the `rest`.
spec fn are_shares(
  shares: [Share],
  record: Int,
  rest: Range,
  open: [Till],
  records: [Filed],
  fire: Fire,
) -> Bool {
  weights = terms.weights(records, open, fire)
  shares.size == open.size and every at, share in shares {
    share.record == record
      and share.till == open[at]
      and (share.takings.low - terms.known_of(records, open[at])).units
        == money.part_of(rest.low, weights, at)
      and (share.takings.high - share.takings.low).units
        == money.part_of(rest.high - rest.low, weights, at)
  }
}

// Whether a split is what the records make of a total.
pub spec fn is_split(
  split: Split,
  record: Int,
  total: TakingsTotal,
  records: [Filed],
  shop: Shop,
) -> Bool {
  (shown, open) = (split.total, terms.open_in(total, records, shop))
  shown.record == record
    and shown.known == terms.known_in(total, records)
    and shown.agrees == not terms.disagrees(total, records, shop)
    and if shown.agrees and not open.is_empty() {
      shown.shared.low == max(total.amount - shown.known, 0)
        and shown.shared.high == total.amount + total.unbanked - shown.known
        and are_shares(split.shares, record, shown.shared, open, records, shop.fire)
    } else {
      shown.shared.low == 0 and shown.shared.high == 0 and split.shares.is_empty()
    }
}

pub spec fn is_split_of(split: Split, filed: Filed, records: [Filed], shop: Shop) -> Bool {
  filed.record is :takings_total(total) and is_split(split, filed.id, total, records, shop)
}

// Whether the shares add just what was shared out to their days' item sales, and none of those days
// has takings of its own.
pub spec fn adds_up(split: Split, records: [Filed]) -> Bool {
  by_item = split.shares.sum(share => terms.all_sold(records, share.till).sum(sold => sold.amount))
  split.shares.sum(share => share.takings.low) == by_item + split.total.shared.low
    and split.shares.sum(share => share.takings.high) == by_item + split.total.shared.high
    and every share in split.shares { terms.all_takings(records, share.till).is_empty() }
}

// They're in the order that spare cents are given out in.
fn covered_by(total: TakingsTotal) -> List<Till> {
  claim result == terms.covered_by(total)

  // Each of its departments and days is there once, and no other.
  claim every till: Till {
    result.count_of(till)
      == if total.from <= till.day <= total.to
          and any name in total.departments { name == till.department } {
            1
          } else {
            0
          }
  } by {
    each_till_once(total.from.through(total.to), total.departments, till)
  }

  total.from.through(total.to)
    .flat_map(day => total.departments.map(department => Till { department, day }))
}

fn weights_of(open: [Till], tills: Tills) -> List<Int> {
  claim result == terms.weights(tills.records, open, tills.fire)

  averages = open.map(till => tills.average(till.department).units)
  if averages.has(0) { List.filled(open.size, 1) } else { averages }
}

fn shares_of(record: Int, rest: Range, open: [Till], tills: Tills) -> List<Share> {
  from open
  claim are_shares(result, record, rest, open, tills.records, tills.fire)
  claim result.sum(share => share.takings.low) == open.sum(till => tills.known(till)) + rest.low
  claim result.sum(share => share.takings.high) == open.sum(till => tills.known(till)) + rest.high

  weights = weights_of(open, tills)
  (least, added) = (money.apportion(rest.low, weights), money.apportion(rest.width(), weights))
  List.filled_by(open.size, at => {
    low = tills.known(open[at]) + least[at]
    Share { record, till: open[at], takings: between(low, low + added[at]) }
  })
}

fn split(record: Int, total: TakingsTotal, tills: Tills, shop: Shop) -> Split {
  from total
  proved require tills.fire == shop.fire
  claim is_split(result, record, total, tills.records, shop)
  claim adds_up(result, tills.records)

  covered = covered_by(total)
  known = covered.sum(till => tills.known(till))
  open = covered.filter(till => tills.is_open(till, shop))
  prove open == terms.open_in(total, tills.records, shop)
  most = total.amount + total.unbanked
  agrees = known <= most and (known >= total.amount or not open.is_empty())

  var shared = exactly(0), shares = List<Share>()
  if agrees and not open.is_empty() {
    shared = between(max(total.amount - known, 0), most - known)
    shares = shares_of(record, shared, open, tills)
  }

  Split { total: Total { record, known, agrees, shared }, departments: total.departments, shares }
}

// `records` are those that count.
pub fn share_out(records: [Filed], shop: Shop) -> List<Split> {
  claim result.size == terms.totals(records).size
  claim every at, each in result { is_split_of(each, terms.totals(records)[at], records, shop) }
  claim every each in result { adds_up(each, records) }

  if not records.any(filed => filed.record is :takings_total(_)) { return [] }

  on_paper = tills.of(records, shop.fire)
  var splits = List<Split>()
  for at, filed in records {
    invariant splits.size == terms.totals(records[..at]).size
    invariant every i, each in splits {
      is_split_of(each, terms.totals(records[..at])[i], records, shop) and adds_up(each, records)
    }

    if filed.record is :takings_total(total) { splits.push(split(filed.id, total, on_paper, shop)) }
  }

  splits
}

pub fn shares_for(department: Str, splits: [Split]) -> List<Share> {
  from splits
  claim result == terms.shares_for(splits, department)

  splits.flat_map(each => each.shares.filter(share => share.till.department == department))
}

proof fn each_till_once(days: [Date], names: [Name], till: Till) {
  require every i in 0..days.size, j in 0..i { days[i] != days[j] }
  require every i in 0..names.size, j in 0..i { names[i] != names[j] }
  claim days.flat_map(day => names.map(department => Till { department, day })).count_of(till)
    == if days.has(till.day) and any name in names { name == till.department } { 1 } else { 0 }

  if days.last() is some(day) {
    each_till_once(days[..days.size - 1], names, till)
    each_name_once(day, names, till)
  }
}

proof fn each_name_once(day: Date, names: [Name], till: Till) {
  require every i in 0..names.size, j in 0..i { names[i] != names[j] }
  claim names.map(department => Till { department, day }).count_of(till)
    == if day == till.day and any name in names { name == till.department } { 1 } else { 0 }

  if names.size > 0 { each_name_once(day, names[..names.size - 1], till) }
}
