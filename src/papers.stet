// Sorts out one department's records by kind and by day.
import time { Date }
import ./evidence { Filed }
import ./money { Markups, Money, Range }
import ./records { Count, Delivery, Goods, MissingNote, Sold }
import ./shop { Day, Fire }
import ./terms

pub data LastCount { record: Int, day: Day, lines: List<Goods> }

// What came in on a day, and what left without being sold.
pub data Movements {
  delivered: List<Goods> = [],
  without_note: Money = 0,  // The most that came in on notes that are missing.
  removed: List<Goods> = [],
}

pub data DayPapers {
  records: List<Int> = [],
  moved: Movements = Movements {},
  sold: List<Sold> = [],
  takings: Money? = none,
}

pub data Papers {
  count: LastCount? = none,
  markups: Markups? = none,
  markup_records: List<Int> = [],
  usual_takings: Range? = none,  // From the quietest whole day of trade to the busiest.
  days: Map<Date, DayPapers> = Map(),
}

pub spec fn Papers.on(self, day: Date) -> DayPapers { @days.get(day) else DayPapers {} }

// Whether a day's papers are what the records say of it, with nothing left out and nothing twice.
pub spec fn is_gathered(papers: DayPapers, records: [Filed], department: Str, day: Date) -> Bool {
  papers.moved.delivered == terms.delivered_on(records, department, day)
    and papers.moved.without_note == terms.estimated_on(records, department, day)
    and papers.moved.removed == terms.removed_on(records, department, day)
    and papers.sold == terms.sold_on(records, department, day)
    and papers.takings == terms.takings_on(records, department, day).last()
}

pub spec fn is_count(found: LastCount?, count: Count?) -> Bool {
  last = found else return count is none
  count is some(sheet) and last.day == sheet.day and last.lines == sheet.lines
}

pub fn of_department(department: Str, records: [Filed], fire: Fire) -> Papers {
  claim every day: Date { is_gathered(result.on(day), records, department, day) }
  claim every day: Date {
    result.days.has(day) == terms.has_record(records, department, day)
  }

  claim is_count(result.count, terms.last_count(records, department))
  claim terms.spans(result.usual_takings, terms.whole_days(records, department, fire))
  claim terms.spans_markups(result.markups, terms.markups(records, department))

  var papers = Papers {}
  for at, filed in records {
    invariant every day: Date { is_gathered(papers.on(day), records[..at], department, day) }
    invariant every day: Date {
      papers.days.has(day) == terms.has_record(records[..at], department, day)
    }

    invariant is_count(papers.count, terms.last_count(records[..at], department))
    invariant terms.spans(papers.usual_takings, terms.whole_days(records[..at], department, fire))
    invariant terms.spans_markups(papers.markups, terms.markups(records[..at], department))

    papers.add(department, filed, fire)
  }

  papers
}

spec fn gains(was: DayPapers, now: DayPapers, filed: Filed, department: Str, day: Date) -> Bool {
  now.moved.delivered == was.moved.delivered + terms.delivered_by(filed, department, day)
    and now.moved.without_note
      == was.moved.without_note + terms.estimated_by(filed, department, day)
    and now.moved.removed == was.moved.removed + terms.removed_by(filed, department, day)
    and now.sold == was.sold + terms.sold_by(filed, department, day)
    and now.takings == (terms.taken_by(filed, department, day).last() else was.takings)
}

spec fn first_lines(filed: Filed, count: Int) -> Filed {
  match filed.record {
    :delivery(note) if 0 <= count <= note.lines.size => Filed {
      ..filed,
      record: :delivery(Delivery { ..note, lines: note.lines[..count] }),
    }
    :missing_note(note) if 0 <= count <= note.lines.size => Filed {
      ..filed,
      record: :missing_note(MissingNote { ..note, lines: note.lines[..count] }),
    }
    else => filed
  }
}

fn Papers.add(edit self, department: Str, filed: Filed, fire: Fire) {
  claim every day: Date { gains((old self).on(day), @on(day), filed, department, day) }
  claim every day: Date {
    @days.has(day) == ((old @days).has(day) or terms.is_about(filed, department, day))
  }

  claim if filed.record is :count(count)
      and count.department == department
      and not (old @count is some(last) and last.day >= count.day) {
    is_count(@count, count)
  } else {
    @count == old @count
  }

  claim @usual_takings
    == if terms.whole_day_by(filed, department, fire) is [amount] {
      money.widened(old @usual_takings, amount)
    } else {
      old @usual_takings
    }

  claim if terms.markup_by(filed, department) is [percent] {
    @markups is some(now)
      and now.lowest == min((old @markups)?.lowest else percent, percent)
      and now.highest == max((old @markups)?.highest else percent, percent)
  } else {
    @markups == old @markups
  }

  match filed.record {
    :count(count) => if count.department == department {
      _ = @day_of(count.day, filed.id)
      if @count is some(last) and last.day >= count.day { return }
      @count = LastCount { record: filed.id, day: count.day, lines: count.lines }
    }
    :delivery(note) => for at, line in note.lines {
      invariant every day: Date {
        gains((old self).on(day), @on(day), first_lines(filed, at), department, day)
      }

      invariant every day: Date {
        @days.has(day)
          == ((old @days).has(day) or terms.is_about(first_lines(filed, at), department, day))
      }

      if line.department != department { continue }
      goods = Goods { item: line.item, quantity: line.quantity, unit_cost: line.unit_cost }
      @day_of(note.day, filed.id).moved.delivered.push(goods)
    }
    :missing_note(note) => for at, line in note.lines {
      invariant every day: Date {
        gains((old self).on(day), @on(day), first_lines(filed, at), department, day)
      }

      invariant every day: Date {
        @days.has(day)
          == ((old @days).has(day) or terms.is_about(first_lines(filed, at), department, day))
      }

      if line.department == department {
        @day_of(note.day, filed.id).moved.without_note += line.up_to
      }
    }
    :removal(removal) => if removal.department == department {
      @day_of(removal.day, filed.id).moved.removed.extend(removal.lines)
    }
    :item_sales(sales) => if sales.department == department {
      @day_of(sales.day, filed.id).sold.extend(sales.lines)
    }
    :takings(takings) => if takings.department == department {
      @day_of(takings.day, filed.id).takings = takings.amount
      if takings.amount > 0 and takings.day != fire.day {
        @usual_takings = money.widened(@usual_takings, takings.amount)
      }
    }
    :markup(markup) => if markup.department == department {
      seen = @markups else Markups { lowest: markup.percent, highest: markup.percent }
      @markups = Markups {
        lowest: min(seen.lowest, markup.percent),
        highest: max(seen.highest, markup.percent),
      }

      @markup_records.push(filed.id)
    }
    :salvage(_) => {}
  }
}

pub spec fn Papers.has_begun(self, day: Date) -> Bool {
  if @count is some(count) { return count.day < day }
  any earlier: Date { earlier <= day and @days.has(earlier) }
}

// Returns the days from the count to the fire. With no count, they start at the first record.
pub fn Papers.book_days(self, fire: Fire) -> List<Date> {
  claim result.strictly_sorted((a, b) => a < b)
  claim every day: Date { result.has(day) == (@has_begun(day) and day <= fire.day) }

  first_day = if @count is some(count) { count.day.plus_days(1) } else { @days.keys().min() }
  first = first_day else return []
  first.through(fire.day)
}

pub fn Papers.movements(self, days: [Date]) -> List<Movements> {
  claim result.size == days.size and every at, day in days { result[at] == @on(day).moved }

  days.map(day => @days.get(day)?.moved else Movements {})
}

// Returns the records whose goods the last count has already taken in, including older counts.
pub fn Papers.before_count(self) -> List<Int> {
  count = @count else return []
  var earlier = List<Int>()
  for day, papers in @days {
    if day <= count.day { earlier.extend(papers.records) }
  }

  earlier.filter(record => record != count.record).sorted()
}

// Returns a day's papers, with `record` listed among them.
fn Papers.day_of(edit self, day: Date, record: Int) -> edit DayPapers {
  edit papers = @days.get_or_insert(day, DayPapers {})
  if papers.records.last() != record { papers.records.push(record) }
  papers
}
