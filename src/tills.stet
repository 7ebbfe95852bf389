// What each department's own papers say that it took, on any day before or since its count.
import time { Date }
import ./evidence { Filed }
import ./money { Money }
import ./shop { Fire, Shop, Weekday }

// One department's trade on one day.
pub data Till { department: Str, day: Date }

// The days of trade that a department's estimates go by.
data WholeDays { count: Int = 0, takings: Money = 0 }

pub type Tills {
  takings: Map<Till, Money> = Map(),
  item_sales: Map<Till, Money> = Map(),  // It leaves out a day whose rolls have no lines.
  whole_days: Map<Str, WholeDays> = Map(),
}

pub fn of(records: [Filed], fire: Fire) -> Tills {
  var tills = Tills {}
  for filed in records {
    if filed.record is :takings(took) {
      tills.takings[Till { department: took.department, day: took.day }] = took.amount
      if took.amount > 0 and took.day != fire.day {
        edit seen = tills.whole_days.get_or_insert(took.department, WholeDays {})
        seen.count += 1
        seen.takings += took.amount
      }
    } else if filed.record is :item_sales(roll) and not roll.lines.is_empty() {
      till = Till { department: roll.department, day: roll.day }
      tills.item_sales.get_or_insert(till, 0) += roll.lines.sum(sold => sold.amount)
    }
  }

  tills
}

pub fn Tills.known(self, till: Till) -> Money {
  max(@takings.get(till) else 0, @item_sales.get(till) else 0)
}

// Whether it may have taken more than is known.
pub fn Tills.is_open(self, till: Till, shop: Shop) -> Bool {
  not @takings.has(till)
    and (@item_sales.has(till) or not shop.closed_on.has(Weekday.all[till.day.weekday() - 1]))
}

// It's zero only if the department has no whole day to go by.
pub fn Tills.average(self, department: Str) -> Money {
  seen = @whole_days.get(department) else return 0
  seen.takings.div(seen.count, :floor)
}
