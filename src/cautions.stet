// The reasons that a department's range may look surer than it is. None of them changes a figure.
// Each one's rule is here, and only reads what other modules have worked out.
import json { Json }
import time { Date }
import ./book { Book, Entry }
import ./evidence { Filed }
import ./records { Record }
import ./sales { ItemSale }
import ./sharing { Share, Split }
import ./shop { is_in_later_minute }
import ./tills { Till, Tills }

pub type Caution =
  | one_markup
  | one_takings
  | untimed_paper
  | split_total
  | total_disagrees
  | below_cost
  | rolls_disagree

pub Caution is Json

// `records` and `splits` are those that the book was written from, and `tills` sums them by day.
pub fn about(book: Book, records: [Filed], splits: [Split], tills: Tills) -> List<Caution> {
  Caution.all.filter(caution => caution.applies(book, records, splits, tills))
}

fn Caution.applies(self, book: Book, records: [Filed], splits: [Split], tills: Tills) -> Bool {
  match self {
    :one_markup => book.markups is some(past)
      and past.lowest == past.highest
      and book.days.any(entry => entry.sales.by_markup.high > 0)
    :one_takings => book.usual_takings is some(usual)
      and usual.low == usual.high
      and book.days.any(entry => entry.takings_are is :estimated)
    :untimed_paper => book.count is some(count)
      and count.time is not none
      and records.any(
        filed => is_untimed_on(count.day, filed.record) and filed.record.is_about(book.department)
      )
    :split_total => splits.any(split => is_partly_in(book, split.shares))
    :total_disagrees => splits.any(
      split => not split.total.agrees and split.departments.any(name => name == book.department)
    )
    :below_cost => book.days.any(entry => entry.items.any(is_below_cost))
    :rolls_disagree => book.days.any(entry => has_rolls_beyond_takings(entry, book, tills))
  }
}

// Whether a book has some of a total's shares, while others may be in its count or another book.
fn is_partly_in(book: Book, shares: [Share]) -> Bool {
  first = book.days.first() else return false
  shares.any(share => share.till.day >= first.day and share.till.department == book.department)
    and shares.any(
      share => share.till.department != book.department
        or (book.count is some(count) and share.till.day <= count.day)
    )
}

// Such a paper is taken to be in that day's count, though it may have come after it.
fn is_untimed_on(day: Date, record: Record) -> Bool {
  record is :delivery(_) | :missing_note(_) | :removal(_) | :item_sales(_)
    and record.when() is some(when)
    and when.day == day
    and when.time is none
}

fn is_below_cost(item: ItemSale) -> Bool { item.amount * 2 < item.least_cost() }

// Whether a day's rolls come to more than its takings, or go on after those were read. On the day
// of a count, that includes the rolls from before it, which the book leaves out.
fn has_rolls_beyond_takings(entry: Entry, book: Book, tills: Tills) -> Bool {
  if entry.takings_are is not :recorded { return false }
  trade = tills.trade(Till { department: book.department, day: entry.day })
  if trade.takings is some(takings) and (trade.item_sales else 0) > takings { return true }
  trade.last_roll_at is some(last)
    and trade.read_at is some(time)
    and is_in_later_minute(last, time)
}
