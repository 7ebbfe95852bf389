// What each department's own papers say that it took, on any day before or since its count.
import time { Date }
import ./evidence { Filed }
import ./money { Money }
import ./shop { Fire, Shop }
import ./terms

// One department's trade on one day.
pub data Till { department: Str, day: Date }

// The days of trade that a department's estimates go by.
data WholeDays { count: Int = 0, takings: Money = 0 }

pub type Tills {
  takings: Map<Till, Money>,
  item_sales: Map<Till, Money>,  // It leaves out a day whose rolls have no lines.
  whole_days: Map<Str, WholeDays>,
  pub readonly records: ProofOnly<List<Filed>>,
  pub readonly fire: ProofOnly<Fire>,
}
  claim every till: Till {
    has_day(@takings.get(till), @item_sales.get(till), @records, till)
  }
  claim every department: Str {
    has_history(@whole_days.get(department), terms.whole_days(@records, department, @fire))
  }

spec fn has_day(takings: Money?, item_sales: Money?, records: [Filed], till: Till) -> Bool {
  takings == terms.all_takings(records, till).last()
    and (item_sales is none) == terms.all_sold(records, till).is_empty()
    and (item_sales else 0) == terms.all_sold(records, till).sum(sold => sold.amount)
}

spec fn has_history(found: WholeDays?, days: [Money]) -> Bool {
  seen = found else return days.is_empty()
  seen.count == days.size and seen.takings == days.sum() and 0 < seen.count <= seen.takings.units
}

pub fn of(records: [Filed], fire: Fire) -> Tills {
  claim result.records == records and result.fire == fire

  var takings = Map<Till, Money>(), item_sales = Map<Till, Money>()
  var whole_days = Map<Str, WholeDays>()
  for at, filed in records {
    invariant every till: Till {
      has_day(takings.get(till), item_sales.get(till), records[..at], till)
    }

    invariant every department: Str {
      has_history(whole_days.get(department), terms.whole_days(records[..at], department, fire))
    }

    if filed.record is :takings(took) {
      takings[Till { department: took.department, day: took.day }] = took.amount
      if took.is_whole_day(fire) {
        edit seen = whole_days.get_or_insert(took.department, WholeDays {})
        seen.count += 1
        seen.takings += took.amount
      }
    } else if filed.record is :item_sales(roll) and not roll.lines.is_empty() {
      till = Till { department: roll.department, day: roll.day }
      item_sales.get_or_insert(till, 0) += roll.lines.sum(sold => sold.amount)
    }
  }

  Tills { takings, item_sales, whole_days, records: proof_only(records), fire: proof_only(fire) }
}

pub fn Tills.known(self, till: Till) -> Money {
  claim result == terms.known_of(@records, till)

  max(@takings.get(till) else 0, @item_sales.get(till) else 0)
}

// Whether it may have taken more than is known.
pub fn Tills.is_open(self, till: Till, shop: Shop) -> Bool {
  claim result == terms.is_open(@records, till, shop)

  not @takings.has(till) and not shop.was_closed(till.day, @item_sales.has(till))
}

// It's zero only if the department has no whole day to go by.
pub fn Tills.average(self, department: Str) -> Money {
  claim result.units == terms.average(@records, department, @fire)
  claim (result == 0) == terms.whole_days(@records, department, @fire).is_empty()

  seen = @whole_days.get(department) else return 0
  seen.takings.div(seen.count, :floor)
}
