// Writes a department's stock book again, from its last count to the fire. All stock is at cost.
import json { Json }
import time { Date }
import ./evidence { Filed }
import ./money { Markups, Money, Range, between, exactly }
import ./papers { DayPapers }
import ./prices
import ./removals
import ./sales { Sales }
import ./shop { Shop, Weekday }

// Where a day's takings come from. They're `unknown` if there's no day to estimate them by.
pub type Source = recorded | closed | estimated | unknown

pub data Entry {
  day: Date,
  records: List<Int>,
  delivered: Money,
  without_note: Money,
  removed: Money,
  removed_in_doubt: Money,  // The part of `removed` that only comes off the low figure.
  takings_are: Source,
  takings: Range,
  sales: Sales,
  balance: Range,  // At the close of the day. It's below zero if more has gone out than came in.
}

pub data Opening { record: Int, day: Date, value: Money }

pub data Book {
  department: Text,
  count: Opening?,
  before_count: List<Int>,  // These records don't move the stock, since the count came after them.
  usual_takings: Range?,
  markups: Markups?,
  markup_records: List<Int>,
  days: List<Entry>,
  stock: Range,  // At the moment of the fire.
}

pub Book is Json

fn takings_of(day: Date, papers: DayPapers, usual: Range?, shop: Shop) -> (Source, Range) {
  if papers.takings is some(amount) { return (:recorded, exactly(amount)) }
  if shop.closed_on.has(Weekday.all[day.weekday() - 1]) and papers.sold.is_empty() {
    return (:closed, exactly(0))
  }

  range = usual else return (:unknown, exactly(0))

  // The fire may have come before the shop opened.
  (:estimated, if day == shop.fire.day { between(0, range.high) } else { range })
}

// `records` are those that may count. With no count among them, the book starts empty, on the day
// of the department's first record.
pub fn roll_forward(department: Str, records: [Filed], shop: Shop) -> Book {
  claim result.stock.low >= 0

  sorted = papers.of_department(department, records, shop.fire)
  var known = prices.empty(), opening: Opening? = none, first_day = sorted.days.keys().min()
  if sorted.count is some(count) {
    opening = Opening { record: count.record, day: count.day, value: known.receive(count.lines) }
    first_day = count.day.plus_days(1)
  }

  no_papers = DayPapers {}
  dates = first_day.map(first => first.through(shop.fire.day)) else []
  removed = removals.values(
    sorted.count?.lines else [],
    dates.map(day => (sorted.days.get(day) else no_papers).moved),
  )

  var days = List<Entry>(), balance = exactly(opening?.value else 0)
  for at, day in dates {
    today = sorted.days.get(day) else no_papers
    delivered = known.receive(today.moved.delivered)
    (takings_are, takings) = takings_of(day, today, sorted.usual_takings, shop)
    sold = known.sales_of(takings, today.sold, sorted.markups)
    balance = balance.plus(between(delivered, delivered + today.moved.without_note))
      .minus(removed[at])
      .minus(sold.cost)

    // Anything at all may have been sold.
    if takings_are is :unknown { balance = between(min(balance.low, 0), balance.high) }

    days.push(Entry {
      day,
      records: today.records,
      delivered,
      without_note: today.moved.without_note,
      removed: removed[at].high,
      removed_in_doubt: removed[at].width(),
      takings_are,
      takings,
      sales: sold,
      balance,
    })
  }

  Book {
    department,
    count: opening,
    before_count: sorted.before_count(),
    usual_takings: sorted.usual_takings,
    markups: sorted.markups,
    markup_records: sorted.markup_records,
    days,
    stock: balance.at_least(0),
  }
}
