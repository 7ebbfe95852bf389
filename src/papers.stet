// Sorts out one department's records by kind and by day.
import time { Date }
import ./evidence { Filed }
import ./money { Markups, Money, Range }
import ./records { Count, Delivery, Goods, MissingNote, Sold, When }
import ./sharing { Share }
import ./shop { Fire }
import ./terms

pub data LastCount { record: Int, when: When, lines: List<Goods> }

// What came in on a day, and what left without being sold.
pub data Movements {
  delivered: List<Goods> = [],
  without_note: Money = 0,  // The most that came in on notes that are missing.
  removed: List<Goods> = [],
}

pub data DayPapers {
  records: List<Int> = [],
  moved: Movements = Movements {},
  sold: List<Sold> = [],
  takings: Money? = none,
  shared: Range? = none,  // What a total makes its takings.
}

pub data Papers {
  count: LastCount? = none,
  // The records that it has already taken in, including older counts.
  before_count: List<Int> = [],
  taken_early: List<Money> = [],  // What's known to have been taken on its day, and before it.
  markups: Markups? = none,
  markup_records: List<Int> = [],
  usual_takings: Range? = none,  // From the quietest whole day of trade to the busiest.
  days: Map<Date, DayPapers> = Map(),
}

pub spec fn Papers.on(self, day: Date) -> DayPapers { @days.get(day) else DayPapers {} }

// Whether a day's papers are what the records `since` the count say of it, with nothing left out
// and nothing twice.
pub spec fn is_gathered(papers: DayPapers, since: [Filed], department: Str, day: Date) -> Bool {
  papers.moved.delivered == since.flat_map(filed => terms.delivered_by(filed, department, day))
    and papers.moved.without_note == since.sum(filed => terms.estimated_by(filed, department, day))
    and papers.moved.removed == since.flat_map(filed => terms.removed_by(filed, department, day))
    and papers.sold == since.flat_map(filed => terms.sold_by(filed, department, day))
    and papers.takings == since.flat_map(filed => terms.taken_by(filed, department, day)).last()
}

pub spec fn is_count(found: LastCount?, count: Count?) -> Bool {
  last = found else return count is none
  count is some(sheet)
    and last.when.day == sheet.day
    and last.when.time == sheet.time
    and last.lines == sheet.lines
}

fn last_count(department: Str, records: [Filed]) -> LastCount? {
  claim is_count(result, terms.last_count(records, department))

  var last: LastCount? = none
  for at, filed in records {
    invariant is_count(last, terms.last_count(records[..at], department))

    :count(count) = filed.record else continue
    if count.department != department { continue }
    if last is some(other) and other.when.day >= count.day { continue }
    when = When { day: count.day, time: count.time }
    last = LastCount { record: filed.id, when, lines: count.lines }
  }

  last
}

// Whether the `last` count already shows what a record says. One that has a time may have come
// partway through its day's takings.
pub fn is_in_count(filed: Filed, last: When?) -> Bool {
  claim result == terms.is_in_count(filed, last)

  count = last else return false
  when = filed.record.when() else return false
  match filed.record {
    :count(_) => true
    :takings(_) | :takings_total(_) if when.day == count.day => count.time is none
    else => not when.is_after(count)
  }
}

fn taken_early_by(filed: Filed, department: Str, last: When?) -> List<Money> {
  claim result == terms.taken_early_by(filed, department, last)

  count = last else return []
  when = filed.record.when() else return []
  if when.day != count.day or when.is_after(count) { return [] }
  match filed.record {
    :item_sales(roll) if roll.department == department => roll.lines.map(sold => sold.amount)
    :takings(took) if took.department == department and took.time is not none => [took.amount]
    else => []
  }
}

pub fn of_department(department: Str, records: [Filed], shares: [Share], fire: Fire) -> Papers {
  spec counted_at = terms.counted_at(records, department)
  claim every day: Date {
    is_gathered(result.on(day), terms.since(records, counted_at), department, day)
  }

  claim every day: Date {
    if counted_at is none {
      result.days.has(day)
        == (terms.has_record(records, department, day) or terms.shared_on(shares, day) is not none)
    }
  }

  claim every day: Date { result.on(day).shared == terms.shared_on(shares, day) }

  claim is_count(result.count, terms.last_count(records, department))
  claim result.taken_early
    == records.flat_map(filed => terms.taken_early_by(filed, department, counted_at))
  claim terms.spans(result.usual_takings, terms.whole_days(records, department, fire))
  claim terms.spans_markups(result.markups, terms.markups(records, department))

  var papers = Papers { count: last_count(department, records) }
  count = copy papers.count?.when
  prove count == counted_at
  for at, filed in records {
    invariant every day: Date {
      is_gathered(papers.on(day), terms.since(records[..at], count), department, day)
    }

    invariant every day: Date {
      if count is none {
        papers.days.has(day) == terms.has_record(records[..at], department, day)
      }
    }

    invariant every day: Date { papers.on(day).shared is none }
    invariant papers.taken_early
      == records[..at].flat_map(each => terms.taken_early_by(each, department, count))
    invariant terms.spans(papers.usual_takings, terms.whole_days(records[..at], department, fire))
    invariant terms.spans_markups(papers.markups, terms.markups(records[..at], department))

    papers.learn_from(department, filed, fire)
    papers.taken_early.append(taken_early_by(filed, department, count))
    if not is_in_count(filed, count) {
      papers.add(department, filed)
    } else if filed.record.is_about(department) and filed.id != papers.count?.record {
      papers.before_count.push(filed.id)
    }
  }

  papers.add_shares(shares)
  papers
}

spec fn gains_share(was: DayPapers, now: DayPapers, share: Range?) -> Bool {
  now.moved == was.moved
    and now.sold == was.sold
    and now.takings == was.takings
    and now.shared == (share else was.shared)
}

fn Papers.add_shares(edit self, shares: [Share]) {
  claim identical(self, Papers { ..old self, days: @days })
  claim every day: Date {
    gains_share((old self).on(day), @on(day), terms.shared_on(shares, day))
  }

  claim every day: Date {
    @days.has(day) == ((old @days).has(day) or terms.shared_on(shares, day) is not none)
  }

  for at, share in shares {
    invariant every day: Date {
      gains_share((old self).on(day), @on(day), terms.shared_on(shares[..at], day))
    }

    invariant every day: Date {
      @days.has(day) == ((old @days).has(day) or terms.shared_on(shares[..at], day) is not none)
    }

    edit papers = @day_of(share.till.day, share.record)
    papers.records.sort()
    papers.shared = share.takings
  }
}

spec fn gains(was: DayPapers, now: DayPapers, filed: Filed, department: Str, day: Date) -> Bool {
  now.moved.delivered == was.moved.delivered + terms.delivered_by(filed, department, day)
    and now.moved.without_note
      == was.moved.without_note + terms.estimated_by(filed, department, day)
    and now.moved.removed == was.moved.removed + terms.removed_by(filed, department, day)
    and now.sold == was.sold + terms.sold_by(filed, department, day)
    and now.takings == (terms.taken_by(filed, department, day).last() else was.takings)
    and now.shared == was.shared
}

spec fn first_lines(filed: Filed, count: Int) -> Filed {
  match filed.record {
    :delivery(note) if 0 <= count <= note.lines.size => Filed {
      ..filed,
      record: :delivery(Delivery { ..note, lines: note.lines[..count] }),
    }
    :missing_note(note) if 0 <= count <= note.lines.size => Filed {
      ..filed,
      record: :missing_note(MissingNote { ..note, lines: note.lines[..count] }),
    }
    else => filed
  }
}

// Estimates go by all of a department's takings and markups, even those from before its count.
fn Papers.learn_from(edit self, department: Str, filed: Filed, fire: Fire) {
  claim @usual_takings
    == if terms.whole_day_by(filed, department, fire) is [amount] {
      money.widened(old @usual_takings, amount)
    } else {
      old @usual_takings
    }

  claim if terms.markup_by(filed, department) is [percent] {
    @markups is some(now)
      and now.lowest == min((old @markups)?.lowest else percent, percent)
      and now.highest == max((old @markups)?.highest else percent, percent)
  } else {
    @markups == old @markups
  }

  if filed.record is :takings(takings) and takings.department == department {
    if takings.is_whole_day(fire) {
      @usual_takings = money.widened(@usual_takings, takings.amount)
    }
  } else if filed.record is :markup(markup) and markup.department == department {
    seen = @markups else Markups { lowest: markup.percent, highest: markup.percent }
    @markups = Markups {
      lowest: min(seen.lowest, markup.percent),
      highest: max(seen.highest, markup.percent),
    }

    @markup_records.push(filed.id)
  }
}

fn Papers.add(edit self, department: Str, filed: Filed) {
  claim every day: Date { gains((old self).on(day), @on(day), filed, department, day) }
  claim every day: Date {
    if filed.record is not :count(_) {
      @days.has(day) == ((old @days).has(day) or terms.is_about(filed, department, day))
    }
  }

  claim if filed.record is :count(_) { identical(@days, old @days) }

  match filed.record {
    :delivery(note) => for at, line in note.lines {
      invariant every day: Date {
        gains((old self).on(day), @on(day), first_lines(filed, at), department, day)
      }

      invariant every day: Date {
        @days.has(day)
          == ((old @days).has(day) or terms.is_about(first_lines(filed, at), department, day))
      }

      if line.department != department { continue }
      goods = Goods { item: line.item, quantity: line.quantity, unit_cost: line.unit_cost }
      @day_of(note.day, filed.id).moved.delivered.push(goods)
    }
    :missing_note(note) => for at, line in note.lines {
      invariant every day: Date {
        gains((old self).on(day), @on(day), first_lines(filed, at), department, day)
      }

      invariant every day: Date {
        @days.has(day)
          == ((old @days).has(day) or terms.is_about(first_lines(filed, at), department, day))
      }

      if line.department == department {
        @day_of(note.day, filed.id).moved.without_note += line.up_to
      }
    }
    :removal(removal) => if removal.department == department {
      @day_of(removal.day, filed.id).moved.removed.extend(removal.lines)
    }
    :item_sales(sales) => if sales.department == department {
      @day_of(sales.day, filed.id).sold.extend(sales.lines)
    }
    :takings(takings) => if takings.department == department {
      @day_of(takings.day, filed.id).takings = takings.amount
    }
    :count(_) | :takings_total(_) | :markup(_) | :salvage(_) | :salvage_sale(_) => {}
  }
}

pub spec fn Papers.has_begun(self, day: Date) -> Bool {
  if @count is some(count) {
    return count.when.day < day or (count.when.day == day and count.when.time is not none)
  }

  any earlier: Date { earlier <= day and @days.has(earlier) }
}

// Returns the days from the count to the fire. With no count, they start at the first record
// or share.
pub fn Papers.book_days(self, fire: Fire) -> List<Date> {
  claim result.strictly_sorted((a, b) => a < b)
  claim every day: Date { result.has(day) == (@has_begun(day) and day <= fire.day) }

  first_day: Date? = match @count?.when {
    none => @days.keys().min()
    some(when) if when.time is none => when.day.plus_days(1)
    some(when) => when.day
  }

  first = first_day else return []
  first.through(fire.day)
}

pub fn Papers.movements(self, days: [Date]) -> List<Movements> {
  claim result.size == days.size and every at, day in days { result[at] == @on(day).moved }

  days.map(day => @days.get(day)?.moved else Movements {})
}

// It's none unless this is the day of the count.
pub fn Papers.taken_early_on(self, day: Date) -> [Money]? {
  if @count?.when.day == day { @taken_early } else { none }
}

// Returns a day's papers, with `record` listed among them.
fn Papers.day_of(edit self, day: Date, record: Int) -> edit DayPapers {
  edit papers = @days.get_or_insert(day, DayPapers {})
  if papers.records.last() != record { papers.records.push(record) }
  papers
}
