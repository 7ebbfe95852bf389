// The reasons that a department's range may look surer than it is. None of them changes a figure.
import json { Json }
import time { Date }
import ./book { Book }
import ./evidence { Filed }
import ./records { Record }
import ./sharing { Share, Split }

pub type Caution =
  | one_markup
  | one_takings
  | untimed_paper
  | split_total
  | total_disagrees
  | below_cost

pub Caution is Json

// `records` and `splits` are those that the book was written from.
pub fn about(book: Book, records: [Filed], splits: [Split]) -> List<Caution> {
  Caution.all.filter(caution => caution.applies(book, records, splits))
}

fn Caution.applies(self, book: Book, records: [Filed], splits: [Split]) -> Bool {
  match self {
    :one_markup => book.markups is some(past)
      and past.lowest == past.highest
      and book.days.any(entry => entry.sales.by_markup.high > 0)
    :one_takings => book.usual_takings is some(usual)
      and usual.low == usual.high
      and book.days.any(entry => entry.takings_are is :estimated)
    :untimed_paper => book.count is some(count)
      and count.time is not none
      and records.any(
        filed => is_untimed_on(count.day, filed.record) and filed.record.is_about(book.department)
      )
    :split_total => splits.any(split => is_partly_in(book, split.shares))
    :total_disagrees => splits.any(
      split => not split.total.agrees and split.departments.any(name => name == book.department)
    )
    :below_cost => book.days.any(entry => entry.sales.has_line_below_cost)
  }
}

// Whether a book has some of a total's shares, while others may be in its count or another book.
fn is_partly_in(book: Book, shares: [Share]) -> Bool {
  first = book.days.first() else return false
  shares.any(share => share.till.day >= first.day and share.till.department == book.department)
    and shares.any(
      share => share.till.department != book.department
        or (book.count is some(count) and share.till.day <= count.day)
    )
}

// Such a paper is taken to be in that day's count, though it may have come after it.
fn is_untimed_on(day: Date, record: Record) -> Bool {
  record is :delivery(_) | :missing_note(_) | :removal(_) | :item_sales(_)
    and record.when() is some(when)
    and when.day == day
    and when.time is none
}
