// The reasons that a department's range may look surer than it is. None of them changes a figure.
import json { Json }
import time { Date }
import ./book { Book }
import ./evidence { Filed }
import ./records { Record }

pub type Caution = one_markup | one_takings | untimed_paper
pub Caution is Json

// `records` are those that the book was written from.
pub fn about(book: Book, records: [Filed]) -> List<Caution> {
  Caution.all.filter(caution => caution.applies(book, records))
}

fn Caution.applies(self, book: Book, records: [Filed]) -> Bool {
  match self {
    :one_markup => book.markups is some(past)
      and past.lowest == past.highest
      and book.days.any(entry => entry.sales.by_markup.high > 0)
    :one_takings => book.usual_takings is some(usual)
      and usual.low == usual.high
      and book.days.any(entry => entry.takings_are is :estimated)
    :untimed_paper => book.count is some(count)
      and count.time is not none
      and records.any(
        filed => is_untimed_on(count.day, filed.record) and filed.record.is_about(book.department)
      )
  }
}

// Such a paper is taken to be in that day's count, though it may have come after it.
fn is_untimed_on(day: Date, record: Record) -> Bool {
  record is :delivery(_) | :missing_note(_) | :removal(_) | :item_sales(_)
    and record.when() is some(when)
    and when.day == day
    and when.time is none
}
