// Shares each total out among the days whose own takings are lost.
import json { Json }
import ./evidence { Filed }
import ./money { Money, Range, between, exactly }
import ./records { Departments, TakingsTotal }
import ./shop { Name, Shop }
import ./terms
import ./tills { Till, Tills }

// What a report says of a total.
pub data Total { record: Int, known: Money, agrees: Bool, shared: Range }
pub Total is Json

// An open day, whose `takings` are its item sales and its part of total number `record`.
pub data Share { record: Int, till: Till, takings: Range }

pub data Split { total: Total, departments: [Name], shares: List<Share> }

// They're in the order that spare cents are given out in.
fn covered_by(total: TakingsTotal) -> List<Till> {
  total.from.through(total.to)
    .flat_map(day => total.departments.map(department => Till { department, day }))
}

fn weights_of(open: [Till], tills: Tills) -> List<Int> {
  averages = open.map(till => tills.average(till.department).units)
  if averages.has(0) { List.filled(open.size, 1) } else { averages }
}

fn shares_of(record: Int, rest: Range, open: [Till], tills: Tills) -> List<Share> {
  from open

  weights = weights_of(open, tills)
  (least, added) = (money.apportion(rest.low, weights), money.apportion(rest.width(), weights))
  List.filled_by(open.size, at => {
    low = tills.known(open[at]) + least[at]
    Share { record, till: open[at], takings: between(low, low + added[at]) }
  })
}

fn split(record: Int, total: TakingsTotal, tills: Tills, shop: Shop) -> Split {
  from total

  covered = covered_by(total)
  known = covered.sum(till => tills.known(till))
  open = covered.filter(till => tills.is_open(till, shop))
  most = total.amount + total.unbanked
  agrees = known <= most and (known >= total.amount or not open.is_empty())

  var shared = exactly(0), shares = List<Share>()
  if agrees and not open.is_empty() {
    shared = between(max(total.amount - known, 0), most - known)
    shares = shares_of(record, shared, open, tills)
  }

  Split { total: Total { record, known, agrees, shared }, departments: total.departments, shares }
}

// `records` are those that count.
pub fn share_out(records: [Filed], shop: Shop) -> List<Split> {
  if not records.any(filed => filed.record is :takings_total(_)) { return [] }

  on_paper = tills.of(records, shop.fire)
  records.filter_map(filed => {
    :takings_total(total) = filed.record else return none
    split(filed.id, total, on_paper, shop)
  })
}

pub fn shares_for(department: Str, splits: [Split]) -> List<Share> {
  from splits
  claim result == terms.shares_for(splits, department)

  splits.flat_map(each => each.shares.filter(share => share.till.department == department))
}
