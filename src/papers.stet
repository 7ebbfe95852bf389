// Sorts out one department's records by kind and by day.
import time { Date }
import ./evidence { Filed }
import ./money { Markups, Money, Range }
import ./records { Goods, Sold }
import ./shop { Day, Fire }

pub data LastCount { record: Int, day: Day, lines: List<Goods> }

// What came in on a day, and what left without being sold.
pub data Movements {
  delivered: List<Goods> = [],
  without_note: Money = 0,  // The most that came in on notes that are missing.
  removed: List<Goods> = [],
}

pub data DayPapers {
  records: List<Int> = [],
  moved: Movements = Movements {},
  sold: List<Sold> = [],
  takings: Money? = none,
}

pub data Papers {
  count: LastCount? = none,
  markups: Markups? = none,
  markup_records: List<Int> = [],
  usual_takings: Range? = none,  // From the quietest whole day of trade to the busiest.
  days: Map<Date, DayPapers> = Map(),
}

pub fn of_department(department: Str, records: [Filed], fire: Fire) -> Papers {
  var papers = Papers {}
  for filed in records { papers.add(department, filed, fire) }
  papers
}

fn Papers.add(edit self, department: Str, filed: Filed, fire: Fire) {
  match filed.record {
    :count(count) => if count.department == department {
      _ = @day_of(count.day, filed.id)
      if @count is some(last) and last.day >= count.day { return }
      @count = LastCount { record: filed.id, day: count.day, lines: count.lines }
    }
    :delivery(note) => for line in note.lines {
      if line.department != department { continue }
      goods = Goods { item: line.item, quantity: line.quantity, unit_cost: line.unit_cost }
      @day_of(note.day, filed.id).moved.delivered.push(goods)
    }
    :missing_note(note) => for line in note.lines {
      if line.department == department {
        @day_of(note.day, filed.id).moved.without_note += line.up_to
      }
    }
    :removal(removal) => if removal.department == department {
      @day_of(removal.day, filed.id).moved.removed.extend(removal.lines)
    }
    :item_sales(sales) => if sales.department == department {
      @day_of(sales.day, filed.id).sold.extend(sales.lines)
    }
    :takings(takings) => if takings.department == department {
      @day_of(takings.day, filed.id).takings = takings.amount
      if takings.amount > 0 and takings.day != fire.day {
        @usual_takings = money.widened(@usual_takings, takings.amount)
      }
    }
    :markup(markup) => if markup.department == department {
      seen = @markups else Markups { lowest: markup.percent, highest: markup.percent }
      @markups = Markups {
        lowest: min(seen.lowest, markup.percent),
        highest: max(seen.highest, markup.percent),
      }

      @markup_records.push(filed.id)
    }
    :salvage(_) => {}
  }
}

// Returns the records whose goods the last count has already taken in, including older counts.
pub fn Papers.before_count(self) -> List<Int> {
  count = @count else return []
  var earlier = List<Int>()
  for day, papers in @days {
    if day <= count.day { earlier.extend(papers.records) }
  }

  earlier.filter(record => record != count.record).sorted()
}

// Returns a day's papers, with `record` listed among them.
fn Papers.day_of(edit self, day: Date, record: Int) -> edit DayPapers {
  edit papers = @days.get_or_insert(day, DayPapers {})
  if papers.records.last() != record { papers.records.push(record) }
  papers
}
