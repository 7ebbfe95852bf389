// Writes a department's stock book again, from its last count to the fire. All stock is at cost.
part lemmas/later_gains

import json { Json }
import time { Date, TimeOfDay }
import ./evidence { Filed }
import ./money { Markups, Money, Range, between, exactly }
import ./papers { DayPapers, Movements }
import ./prices
import ./records { Goods, When }
import ./removals { Leeway, Removed }
import ./sales { ItemSale, Sales }
import ./sharing { Share, Split }
import ./shop { Day, Shop, Weekday }
import ./terms

// Where a day's takings come from. They're `unknown` if there's no day to estimate them by.
pub type Source = recorded | shared | closed | estimated | unknown

pub data Entry {
  day: Date,
  records: List<Int>,
  delivered: Money,
  without_note: Money,
  removed: Money,
  removed_in_doubt: Money,     // The part of `removed` that only comes off the low figure.
  leeway: Leeway = Leeway {},  // What `stop_at_zero` went by.
  takings_are: Source,
  takings: Range,  // On the day of the count, it's the part that may have come after it.
  items: List<ItemSale> = [],  // The lines of its till rolls, as they were costed.
  sales: Sales,
  balance: Range,  // At the close of the day. Only the low one can be below zero.
}

pub Entry is Json {
  skip leeway
  skip items
}

pub data Opening { record: Int, day: Day, time: TimeOfDay?, value: Money }

pub fn Opening.when(self) -> When { When { day: @day, time: @time } }

pub data Book {
  department: Text,
  count: Opening?,
  before_count: List<Int>,  // These records don't move the stock, since the count came after them.
  usual_takings: Range?,
  markups: Markups?,
  markup_records: List<Int>,
  days: List<Entry>,
  stock: Range,  // At the moment of the fire.
}

pub Book is Json

// Whether `takings` are what can have come since the count, of a day's `low` to `high`.
spec fn is_rest(takings: Range, low: Money, high: Money, early: [Money]?) -> Bool {
  before = early else return takings.low == low and takings.high == high
  takings.low == 0 and takings.high == max(high - before.sum(), 0)
}

pub spec fn is_closed(day: Date, has_sales: Bool, early: [Money]?, shop: Shop) -> Bool {
  shop.closed_on.has(Weekday.all[day.weekday() - 1])
    and not has_sales
    and (early else []).is_empty()
}

pub spec fn are_takings(
  source: Source,
  takings: Range,
  day: Date,
  recorded: Money?,
  shared: Range?,
  has_sales: Bool,
  early: [Money]?,
  usual: Range?,
  shop: Shop,
) -> Bool {
  if recorded is some(amount) {
    return source is :recorded and is_rest(takings, amount, amount, early)
  }

  if shared is some(share) {
    return source is :shared and is_rest(takings, share.low, share.high, early)
  }

  if is_closed(day, has_sales, early, shop) {
    return source is :closed and is_rest(takings, 0, 0, early)
  }

  range = usual else return source is :unknown and is_rest(takings, 0, 0, early)
  source is :estimated
    and is_rest(takings, if day == shop.fire.day { 0 } else { range.low }, range.high, early)
}

// On the day of the count, `early` is what's known to have been taken before it.
fn takings_of(
  day: Date,
  papers: DayPapers,
  early: [Money]?,
  usual: Range?,
  shop: Shop,
) -> (Source, Range) {
  proved require usual is none or (usual?.low else 0) > 0
  claim are_takings(
    result.0,
    result.1,
    day,
    papers.takings,
    papers.shared,
    not papers.sold.is_empty(),
    early,
    usual,
    shop,
  )

  has_sales = not papers.sold.is_empty() or not (early else []).is_empty()
  (source, whole) = whole_takings(day, papers, has_sales, usual, shop)
  before = early else return (source, whole)

  // Nothing says which side of the count the rest was taken on.
  (source, between(0, max(whole.high - before.sum(), 0)))
}

fn whole_takings(
  day: Date,
  papers: DayPapers,
  has_sales: Bool,
  usual: Range?,
  shop: Shop,
) -> (Source, Range) {
  if papers.takings is some(amount) { return (:recorded, exactly(amount)) }
  if papers.shared is some(share) { return (:shared, share) }
  if shop.was_closed(day, has_sales) { return (:closed, exactly(0)) }

  range = usual else return (:unknown, exactly(0))

  // The fire may have come before the shop opened.
  (:estimated, if day == shop.fire.day { between(0, range.high) } else { range })
}

// Whether a day's entry is what the records say of that day. `arrived` has all that came in by
// then.
pub spec fn is_entered(
  entry: Entry,
  arrived: [Goods],
  records: [Filed],
  shares: [Share],
  department: Str,
  usual: Range?,
  markups: Markups?,
  shop: Shop,
) -> Bool {
  rolls = terms.sold_on(records, department, entry.day)
  recorded = terms.takings_on(records, department, entry.day).last()
  entry.delivered == terms.cost(terms.delivered_on(records, department, entry.day))
    and entry.without_note == terms.estimated_on(records, department, entry.day)
    and are_takings(
      entry.takings_are,
      entry.takings,
      entry.day,
      recorded,
      terms.shared_on(shares, entry.day),
      not rolls.is_empty(),
      terms.taken_early(records, department, entry.day),
      usual,
      shop,
    )
    and terms.is_costed(entry.sales, entry.takings, rolls, arrived, markups)
}

// The most that a day can have added to the stock.
pub spec fn high_gain(day: Entry) -> Money {
  day.delivered + day.without_note - (day.removed - day.removed_in_doubt) - day.sales.cost.low
}

// `dropped` is the part of the unbacked removals that didn't come off, as the balance was at zero.
pub spec data High { balance: Money, dropped: Money }

// The balance after some entries. Each thing in them is added or taken off once.
pub spec fn high_after(opening: Money, entries: [Entry]) -> High {
  claim result.balance >= min(opening, 0) and result.dropped >= 0
  claim result.dropped
    <= if entries.last() is some(day) { day.leeway.unbacked + day.leeway.excusable } else { 0 }

  day = entries.last() else return High { balance: opening, dropped: 0 }
  was = high_after(opening, entries[..entries.size - 1])
  kept = min(was.dropped, day.leeway.unbacked + day.leeway.excusable)
  left = was.balance + high_gain(day) - (was.dropped - kept)
  High { balance: max(left, 0), dropped: max(kept, min(kept - left, day.leeway.unbacked)) }
}

pub spec fn low_after(opening: Money, entries: [Entry]) -> Money {
  day = entries.last() else return opening
  low = low_after(opening, entries[..entries.size - 1])
    + day.delivered
    - day.removed
    - day.sales.cost.high
  if day.takings_are is :unknown { min(low, 0) } else { low }
}

pub spec fn Book.dates(self) -> [Date] { @days.map(entry => entry.day) }

pub spec fn are_movements(
  moved: [Movements],
  records: [Filed],
  department: Str,
  days: [Date],
) -> Bool {
  moved.size == days.size and every at, day in days {
    moved[at].delivered == terms.delivered_on(records, department, day)
      and moved[at].without_note == terms.estimated_on(records, department, day)
      and moved[at].removed == terms.removed_on(records, department, day)
  }
}

pub spec fn has_removals(entries: [Entry], counted: [Goods], moved: [Movements]) -> Bool {
  removals.values(counted, moved) returns _
    and removals.values(counted, moved).size == entries.size
    and every at, entry in entries {
      entry.removed == removals.values(counted, moved)[at].value.high
        and entry.removed - entry.removed_in_doubt == removals.values(counted, moved)[at].value.low
        and entry.leeway == removals.values(counted, moved)[at].leeway
    }
}

// Whether a book has each day once, each day has its own records and no others, and the stock is
// the count with all of those days' gains and losses.
pub spec fn is_written(
  book: Book,
  records: [Filed],
  shares: [Share],
  department: Str,
  shop: Shop,
) -> Bool {
  counted = terms.counted(records, department)
  terms.are_book_days(book.dates(), records, shares, department, shop.fire)
    and terms.spans(book.usual_takings, terms.whole_days(records, department, shop.fire))
    and terms.spans_markups(book.markups, terms.markups(records, department))
    and every at, entry in book.days {
      is_entered(
        entry,
        terms.arrived(records, department, book.dates()[..at + 1]),
        records,
        shares,
        department,
        book.usual_takings,
        book.markups,
        shop,
      )
    }
    and every at, entry in book.days {
      entry.balance.high == high_after(terms.cost(counted), book.days[..at + 1]).balance
    }
    and any moved: List<Movements> {
      are_movements(moved, records, department, book.dates())
        and has_removals(book.days, counted, moved)
    }
    and book.stock.low == max(low_after(terms.cost(counted), book.days), 0)
    and book.stock.high == high_after(terms.cost(counted), book.days).balance
}

// Returns the high balance at a day's close. A shortfall is dropped, since goods can't have left
// before they came. But an unbacked removal that was `dropped` in that way can't also make up for a
// later one that's stated too low, or that one's goods would stay in the loss.
fn stop_at_zero(high: Money, leeway: Leeway, edit dropped: Money) -> Money {
  still_due = max(dropped - leeway.unbacked - leeway.excusable, 0)
  dropped -= still_due
  shortfall = max(still_due - high, 0)
  dropped += min(shortfall, max(leeway.unbacked - dropped, 0))
  high - still_due + shortfall
}

// `records` are those that may count, and `splits` are their totals. With no count, the book starts
// empty, on the day of the department's first record or share.
pub fn roll_forward(department: Str, records: [Filed], splits: [Split], shop: Shop) -> Book {
  claim result.department == department and result.stock.low >= 0

  claim is_written(result, records, terms.shares_for(splits, department), department, shop)

  // Whatever went out before a day, the high figure has all that's been gained from that day on.
  // Only a removal from that day on can take off more, and only after an unbacked one.
  claim every first in 0..result.days.size {
    if every i in 0..first { result.days[i].leeway.unbacked == 0 }
        or every i in first..result.days.size {
          terms.removed_on(records, department, result.days[i].day).is_empty()
        } {
      result.stock.high >= result.days[first..].sum(day => high_gain(day))
    }
  }

  spec counted_value = terms.cost(terms.counted(records, department))
  shares = sharing.shares_for(department, splits)
  sorted = papers.of_department(department, records, shares, shop.fire)
  var known = prices.empty(), opening: Opening? = none
  if sorted.count is some(count) {
    value = known.receive(count.lines)
    opening = Opening { record: count.record, day: count.when.day, time: count.when.time, value }
  }

  dates = sorted.book_days(shop.fire)
  prove terms.are_book_days(dates, records, shares, department, shop.fire)
  moved = sorted.movements(dates)
  prove are_movements(moved, records, department, dates)
  removed = removals.values(sorted.count?.lines else [], moved)

  no_papers = DayPapers {}
  var days = List<Entry>(), balance = exactly(opening?.value else 0), dropped: Money = 0
  for at, day in dates {
    invariant days.size == at and every i in 0..at { days[i].day == dates[i] }
    invariant known.arrived == terms.arrived(records, department, dates[..at])
    invariant every i in 0..at {
      is_entered(
        days[i],
        terms.arrived(records, department, dates[..i + 1]),
        records,
        shares,
        department,
        sorted.usual_takings,
        sorted.markups,
        shop,
      )
    }

    invariant balance.low == low_after(counted_value, days)
    invariant balance.high == high_after(counted_value, days).balance
    invariant dropped == high_after(counted_value, days).dropped
    invariant every i in 0..at {
      days[i].balance.high == high_after(counted_value, days[..i + 1]).balance
    }

    invariant dropped >= 0 and balance.low + dropped <= balance.high

    today = sorted.days.get(day) else no_papers
    prove papers.is_gathered(today, terms.since_count(records, department), department, day)
    delivered = known.receive(today.moved.delivered)
    prove known.arrived == terms.arrived(records, department, dates[..at + 1])
    early = sorted.taken_early_on(day)
    (takings_are, takings) = takings_of(day, today, early, sorted.usual_takings, shop)
    (items, sold) = known.sales_of(takings, today.sold, sorted.markups)
    Removed { value, leeway } = removed[at]
    balance = balance.plus(between(delivered, delivered + today.moved.without_note))
      .minus(value)
      .minus(sold.cost)
    balance = between(balance.low, stop_at_zero(balance.high, leeway, edit dropped))

    // Anything at all may have been sold.
    if takings_are is :unknown { balance = between(min(balance.low, 0), balance.high) }

    days.push(Entry {
      day,
      records: today.records,
      delivered,
      without_note: today.moved.without_note,
      removed: value.high,
      removed_in_doubt: value.width(),
      leeway,
      takings_are,
      takings,
      items,
      sales: sold,
      balance,
    })

    prove balance.low == low_after(counted_value, days)
  }

  prove days.map(entry => entry.day) == dates
  prove has_removals(days, terms.counted(records, department), moved)
  prove every first in 0..days.size { keeps_gains(counted_value, days, first) } by {
    gains_are_kept(counted_value, days, first)
  }

  prove every i in 0..days.size {
    is_calm(days, i) or not terms.removed_on(records, department, days[i].day).is_empty()
  }

  Book {
    department,
    count: opening,
    before_count: sorted.before_count,
    usual_takings: sorted.usual_takings,
    markups: sorted.markups,
    markup_records: sorted.markup_records,
    days,
    stock: balance.at_least(0),
  }
}
