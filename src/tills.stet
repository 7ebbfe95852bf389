// What each department's own papers say that it took, on any day before or since its count.
import time { Date, TimeOfDay }
import ./evidence { Filed }
import ./money { Money }
import ./shop { Fire, Shop }
import ./terms

// One department's trade on one day.
pub data Till { department: Str, day: Date }

// What a till's own papers say.
pub data Trade {
  takings: Money? = none,
  read_at: TimeOfDay? = none,       // The time of those takings.
  item_sales: Money? = none,        // It's none if the rolls have no lines.
  last_roll_at: TimeOfDay? = none,  // The latest time on any roll.
}

// The days of trade that a department's estimates go by.
data WholeDays { count: Int = 0, takings: Money = 0 }

pub type Tills {
  trades: Map<Till, Trade>,
  whole_days: Map<Str, WholeDays>,
  pub readonly records: ProofOnly<List<Filed>>,
  pub readonly fire: ProofOnly<Fire>,
}
  claim every till: Till { has_day(@trades.get(till) else Trade {}, @records, till) }
  claim every department: Str {
    has_history(@whole_days.get(department), terms.whole_days(@records, department, @fire))
  }

spec fn has_day(trade: Trade, records: [Filed], till: Till) -> Bool {
  trade.takings == terms.all_takings(records, till).last()
    and (trade.item_sales is none) == terms.all_sold(records, till).is_empty()
    and (trade.item_sales else 0) == terms.all_sold(records, till).sum(sold => sold.amount)
}

spec fn has_history(found: WholeDays?, days: [Money]) -> Bool {
  seen = found else return days.is_empty()
  seen.count == days.size and seen.takings == days.sum() and 0 < seen.count <= seen.takings.units
}

pub fn of(records: [Filed], fire: Fire) -> Tills {
  claim result.records == records and result.fire == fire

  var trades = Map<Till, Trade>(), whole_days = Map<Str, WholeDays>()
  for at, filed in records {
    invariant every till: Till { has_day(trades.get(till) else Trade {}, records[..at], till) }

    invariant every department: Str {
      has_history(whole_days.get(department), terms.whole_days(records[..at], department, fire))
    }

    if filed.record is :takings(took) {
      edit trade =
        trades.get_or_insert(Till { department: took.department, day: took.day }, Trade {})
      (trade.takings, trade.read_at) = (took.amount, took.time)
      if took.is_whole_day(fire) {
        edit seen = whole_days.get_or_insert(took.department, WholeDays {})
        seen.count += 1
        seen.takings += took.amount
      }
    } else if filed.record is :item_sales(roll) {
      edit trade =
        trades.get_or_insert(Till { department: roll.department, day: roll.day }, Trade {})
      if roll.time is some(time) { trade.last_roll_at = max(trade.last_roll_at else time, time) }
      if not roll.lines.is_empty() {
        trade.item_sales = (trade.item_sales else 0) + roll.lines.sum(sold => sold.amount)
      }
    }
  }

  Tills { trades, whole_days, records: proof_only(records), fire: proof_only(fire) }
}

pub fn Tills.trade(self, till: Till) -> Trade { @trades.get(till) else Trade {} }

pub fn Tills.known(self, till: Till) -> Money {
  claim result == terms.known_of(@records, till)

  trade = @trade(till)
  max(trade.takings else 0, trade.item_sales else 0)
}

// Whether it may have taken more than is known.
pub fn Tills.is_open(self, till: Till, shop: Shop) -> Bool {
  claim result == terms.is_open(@records, till, shop)

  trade = @trade(till)
  trade.takings is none and not shop.was_closed(till.day, trade.item_sales is not none)
}

// It's zero only if the department has no whole day to go by.
pub fn Tills.average(self, department: Str) -> Money {
  claim result.units == terms.average(@records, department, @fire)
  claim (result == 0) == terms.whole_days(@records, department, @fire).is_empty()

  seen = @whole_days.get(department) else return 0
  seen.takings.div(seen.count, :floor)
}
