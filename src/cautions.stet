// The reasons that a department's range may look surer than it is. None of them changes a figure.
import json { Json }
import time { Date, TimeOfDay }
import ./book { Book }
import ./evidence { Filed }
import ./money { Money }
import ./records { Record }
import ./sharing { Share, Split }
import ./shop { is_in_later_minute }

pub type Caution =
  | one_markup
  | one_takings
  | untimed_paper
  | split_total
  | total_disagrees
  | below_cost
  | rolls_disagree

pub Caution is Json

// `records` and `splits` are those that the book was written from.
pub fn about(book: Book, records: [Filed], splits: [Split]) -> List<Caution> {
  Caution.all.filter(caution => caution.applies(book, records, splits))
}

fn Caution.applies(self, book: Book, records: [Filed], splits: [Split]) -> Bool {
  match self {
    :one_markup => book.markups is some(past)
      and past.lowest == past.highest
      and book.days.any(entry => entry.sales.by_markup.high > 0)
    :one_takings => book.usual_takings is some(usual)
      and usual.low == usual.high
      and book.days.any(entry => entry.takings_are is :estimated)
    :untimed_paper => book.count is some(count)
      and count.time is not none
      and records.any(
        filed => is_untimed_on(count.day, filed.record) and filed.record.is_about(book.department)
      )
    :split_total => splits.any(split => is_partly_in(book, split.shares))
    :total_disagrees => splits.any(
      split => not split.total.agrees and split.departments.any(name => name == book.department)
    )
    :below_cost => book.days.any(entry => entry.sales.has_line_below_cost)
    :rolls_disagree => has_rolls_beyond_takings(book, records)
  }
}

// Whether a book has some of a total's shares, while others may be in its count or another book.
fn is_partly_in(book: Book, shares: [Share]) -> Bool {
  first = book.days.first() else return false
  shares.any(share => share.till.day >= first.day and share.till.department == book.department)
    and shares.any(
      share => share.till.department != book.department
        or (book.count is some(count) and share.till.day <= count.day)
    )
}

// Such a paper is taken to be in that day's count, though it may have come after it.
fn is_untimed_on(day: Date, record: Record) -> Bool {
  record is :delivery(_) | :missing_note(_) | :removal(_) | :item_sales(_)
    and record.when() is some(when)
    and when.day == day
    and when.time is none
}

// A day's takings, less the rolls that have been seen so far.
data Reading { left: Money, time: TimeOfDay? }

// This goes by the records, since the count's day in a book leaves out what came before the count.
fn has_rolls_beyond_takings(book: Book, records: [Filed]) -> Bool {
  first = book.days.first() else return false
  var readings = Map<Date, Reading>()
  for filed in records {
    :takings(took) = filed.record else continue
    if took.department == book.department and took.day >= first.day {
      readings[took.day] = Reading { left: took.amount, time: took.time }
    }
  }

  for filed in records {
    :item_sales(roll) = filed.record else continue
    if roll.department != book.department { continue }
    edit reading = readings.get(roll.day) else continue
    reading.left -= roll.lines.sum(sold => sold.amount)
    if reading.left < 0 { return true }
    if roll.time is some(sold_at) and reading.time is some(read_at) {
      if is_in_later_minute(sold_at, read_at) { return true }
    }
  }

  false
}
