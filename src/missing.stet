// The records that are worth looking for, and how much hangs on each.
import json { Json }
import time { Date }
import ./book { Book, Entry }
import ./evidence { Filed }
import ./money { Money }
import ./papers

pub data Days { from: Date, to: Date }
pub data Note { record: Int, supplier: Text, number: Text, day: Date }

pub type Paper =
  | count
  | takings(Days)
  | markup
  | item_sales(Days)  // Till rolls, for days that only have a total.
  | delivery_note(Note)
  | deliveries(Days)  // More went out than came in, so something arrived in these days.

pub Paper is Json { tag = :member("kind") }

// `at_stake` is none if there's no limit to it.
pub data Gap { department: Text, find: Paper, at_stake: Money? }
pub Gap is Json { writes_null = true }

pub const max_shown = 100

// A department's gaps. A full claim may have too many to hold, so `kept` has just those that a
// report might show.
pub data Gaps { kept: List<Gap> = [], count: Int = 0 }

// Most records could only narrow a range, so no more than its width hangs on one.
pub fn Gap.within(self, width: Money) -> Gap {
  if @find is :count | :deliveries(_) { return self }
  Gap { ..self, at_stake: min(@at_stake else width, width) }
}

// `records` are those that the book was written from.
pub fn gaps_in(book: Book, records: [Filed]) -> Gaps {
  claim every gap in result.kept { gap.department == book.department }
  claim result.kept.size <= max_shown + 1

  var gaps = List<Gap>()
  department = book.department
  if book.count is none {
    gaps.push(Gap { department, find: :count, at_stake: none })
  } else if shortfall(book) is some((days, amount)) {
    gaps.push(Gap { department, find: :deliveries(days), at_stake: amount })
  }

  var doubts = lost_takings(book) + lost_notes(book, records) + money_only(book)
  count = gaps.size + doubts.size
  doubts.sort_by(((_, doubt)) => -doubt)
  for (find, doubt) in doubts.first_items(max_shown) {
    gaps.push(Gap { department, find, at_stake: doubt })
  }

  Gaps { kept: gaps, count }
}

pub fn most_at_stake_first(gaps: [Gap]) -> List<Gap> {
  gaps.sorted_by(gap => (gap.at_stake is not none, -(gap.at_stake else 0)))
}

// Returns the days up to the one when the most had gone out beyond all that can have come in. The
// high balance doesn't show that, since it stops at zero.
fn shortfall(book: Book) -> (Days, Money)? {
  var left = book.count?.value else 0, worst: (Days, Money)? = none
  for entry in book.days {
    left += entry.delivered + entry.without_note
    left -= entry.removed - entry.removed_in_doubt + entry.sales.cost.low
    if -left > (worst?.1 else 0) {
      worst = (Days { from: book.days[0].day, to: entry.day }, -left)
    }
  }

  worst
}

// How uncertain the cost is of what a day didn't sell by item.
fn doubt_of(entry: Entry, book: Book) -> Money {
  if entry.takings_are is :unknown { return book.stock.width() }
  money.cost_of_takings(entry.sales.by_markup, book.markups).width()
}

// Days in a row make one gap, even if the shop was closed in between.
fn lost_takings(book: Book) -> List<(Paper, Money)> {
  var runs = List<(Days, Money)>(), is_in_run = false
  for entry in book.days {
    match entry.takings_are {
      :closed => {}
      :recorded | :shared => is_in_run = false
      :estimated | :unknown => {
        if not is_in_run { runs.push((Days { from: entry.day, to: entry.day }, 0)) }
        is_in_run = true
        edit run = runs[runs.size - 1]
        run.0.to = entry.day
        run.1 = min(run.1 + doubt_of(entry, book), book.stock.width())
      }
    }
  }

  runs.map(((days, doubt)) => (Paper.takings(days), doubt))
}

fn lost_notes(book: Book, records: [Filed]) -> List<(Paper, Money)> {
  counted_at = book.count?.when()
  records.filter_map(filed => {
    :missing_note(note) = filed.record else return none
    if papers.is_in_count(filed, counted_at) { return none }

    lines = note.lines.filter(line => line.department == book.department)
    if lines.is_empty() { return none }

    wanted = Note { record: filed.id, supplier: note.supplier, number: note.number, day: note.day }
    (Paper.delivery_note(wanted), lines.sum(line => line.up_to))
  })
}

// Takings that no item explains need a markup, and once they have one, only till rolls would help.
fn money_only(book: Book) -> List<(Paper, Money)> {
  if book.markups is none {
    unexplained = book.days.sum(entry => entry.sales.by_markup.high)
    return if unexplained > 0 { [(:markup, unexplained)] } else { [] }
  }

  days = book.days.filter(
    entry => entry.takings_are is :recorded | :shared and doubt_of(entry, book) > 0
  )
  if days.is_empty() { return [] }
  span = Days { from: days[0].day, to: days[days.size - 1].day }
  [(:item_sales(span), days.sum(entry => doubt_of(entry, book)))]
}
