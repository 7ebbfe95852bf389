// A slow, plain working of a loss, in cents, from the words of README.md and NOTES.md. It follows
// each unit by itself, and calls none of the code that works out a loss.
import time { Date, TimeOfDay }
import ./dossier { Stored }
import ./exclusions { Exclusion }
import ./records { Goods, ItemSales, Record, Sold, Takings, TakingsTotal, When }
import ./shop { Shop }

pub type Figure = low | high

fn counts_toward_loss(stored: Stored, exclusions: [Exclusion], shop: Shop) -> Bool {
  record = stored.body.value
  if stored.is_voided
      or exclusions.any(each => each.record == stored.id and each.lifted_at is none) {
    return false
  }

  if record is :count(sheet) and sheet.place is :elsewhere { return false }
  if record is :delivery(note) and note.place is :elsewhere { return false }
  when = record.when() else return true
  if record is :takings(_) | :takings_total(_) | :item_sales(_) and when.time is some(clock) {
    return (when.day, clock.ms_since_midnight() / 60_000)
      <= (shop.fire.day, shop.fire.time.ms_since_midnight() / 60_000)
  }

  (when.day, when.time else shop.fire.time) < (shop.fire.day, shop.fire.time)
}

fn that_count(stored: [Stored], exclusions: [Exclusion], shop: Shop) -> List<Record> {
  stored.filter(each => counts_toward_loss(each, exclusions, shop)).map(each => each.body.value)
}

fn spelled_plainly(item: Str) -> Text { item.replace("ı", "i").replace("İ", "i").lower_ascii() }

data Working {
  cents: Int = 0,
  prices: List<(Text, Int)> = [],  // Every item and cost that has come in.
  units: List<(Text, Int)> = [],   // The same for each unit that hasn't been removed.
  least_removed: Map<Text, Int> = Map(),
  valued: Map<Text, Int> = Map(),
  excusable: Int = 0,
  came_in: Map<Text, Int> = Map(),
  unbacked: Map<Text, Int> = Map(),
  dropped: Int = 0,  // The part of that which never came off the high figure.
}

fn Working.receive(edit self, item: Str, quantity: Int, cost: Int) {
  @cents += quantity * cost
  @came_in.get_or_insert(spelled_plainly(item), 0) += quantity * cost
  @prices.push((spelled_plainly(item), cost))
  for _ in 0..quantity { @units.push((spelled_plainly(item), cost)) }
}

fn Working.costs(self, item: Str) -> List<Int> {
  @prices.filter(each => each.0 == spelled_plainly(item)).map(each => each.1)
}

fn Working.remove(edit self, lines: [Goods], figure: Figure) {
  var added = 0  // to what was stated
  @units.sort()
  for goods in lines {
    item = spelled_plainly(goods.item)
    stated = goods.quantity * goods.unit_cost.units
    raised = max(stated, goods.quantity * (@costs(item).min() else 0))
    @cents -= stated
    added += raised - stated
    @valued.get_or_insert(item, 0) += raised
    for _ in 0..goods.quantity {
      cheapest = @units.remove(@units.find_where(unit => unit.0 == item) else break)
      @least_removed.get_or_insert(item, 0) += cheapest.1
    }
  }

  for item, least in @least_removed {
    short = max(least - @valued[item], 0)
    @valued[item] += short
    added += short
  }

  excused = if figure is :high { min(added, @excusable) } else { 0 }
  @excusable -= excused
  @cents -= added - excused

  for item, valued in @valued {
    unspent = min(@unbacked.get(item) else 0, valued - (@least_removed.get(item) else 0))
    @unbacked[item] = max(unspent, valued - (@came_in.get(item) else 0))
  }

  if @dropped > @unbacked.values().sum() + @excusable {
    @cents -= @dropped - @unbacked.values().sum() - @excusable
    @dropped = @unbacked.values().sum() + @excusable
  }
}

fn Working.stop_at_zero(edit self) {
  if @cents >= 0 { return }
  if @dropped < @unbacked.values().sum() {
    @dropped = min(@dropped - @cents, @unbacked.values().sum())
  }

  @cents = 0
}

data OpenDay { department: Text, day: Date, weight: Int, cents: Int }

fn average_of(department: Str, papers: [Record], shop: Shop) -> Int? {
  var cents = 0, days = 0
  for paper in papers {
    :takings(took) = paper else continue
    if took.department != department or took.day == shop.fire.day or took.amount == 0 { continue }
    (cents, days) = (cents + took.amount.units, days + 1)
  }

  if days == 0 { none } else { cents / days }
}

fn deal(cents: Int, edit open: List<OpenDay>) {
  whole = open.sum(each => each.weight)
  var left = cents
  for edit each in open {
    each.cents += cents * each.weight / whole
    left -= cents * each.weight / whole
  }

  for at in 0..left { open[at].cents += 1 }
}

// Returns a total's open days with their takings, which are the most for the low figure.
fn share(total: TakingsTotal, papers: [Record], shop: Shop, figure: Figure) -> List<OpenDay> {
  var known = 0, open = List<OpenDay>()
  for day in total.from.through(total.to) {
    for department in total.departments {
      var in_till: Int? = none, sold = List<Int>()
      for paper in papers.filter(paper => paper.when()?.day == day) {
        if not paper.departments().has(department) { continue }
        if paper is :takings(took) { in_till = took.amount.units }
        if paper is :item_sales(roll) { sold.extend(roll.lines.map(line => line.amount.units)) }
      }

      known += max(in_till else 0, sold.sum())
      if in_till is not none or (day.weekday() == 7 and sold.is_empty()) { continue }
      weight = average_of(department, papers, shop) else -1
      open.push(OpenDay { department, day, weight, cents: sold.sum() })
    }
  }

  (least, most) = (total.amount.units - known, (total.amount + total.unbanked).units - known)
  if most < 0 or open.is_empty() { return [] }
  if open.any(each => each.weight == -1) {
    for edit each in open { each.weight = 1 }
  }

  deal(max(least, 0), edit open)
  if figure is :low { deal(most - max(least, 0), edit open) }
  open
}

// `papers` are all that mention the department, but for totals, and `shared` are its own days.
fn stock_of(
  department: Str,
  papers: [Record],
  shared: [OpenDay],
  shop: Shop,
  figure: Figure,
) -> Int {
  var work = Working {}, markups = List<Int>(), whole_days = List<Int>()
  var counted: When? = none
  dated = papers.filter_map(paper => paper.when()?.day) + shared.map(each => each.day)
  var first_day = dated.min() else return 0
  for paper in papers.sorted_by(paper => paper.when()?.day else shop.fire.day) {
    if paper is :markup(past) { markups.push(past.percent.units) }
    if paper is :takings(took) and took.day < shop.fire.day and took.amount > 0 {
      whole_days.push(took.amount.units)
    }

    if paper is :count(sheet) {
      work = Working {}
      for goods in sheet.lines {
        work.receive(goods.item, goods.quantity, goods.unit_cost.units)
      }

      counted = paper.when()
      first_day =
        sheet.day.plus_days(if sheet.time is none { 1 } else { 0 }) else panic("that's a date")
    }
  }

  for day in first_day.through(shop.fire.day) {
    var removed = List<Goods>(), sold = List<Sold>(), in_till: Int? = none
    for each in shared {
      if each.day == day { in_till = each.cents }
    }

    count_time: TimeOfDay? = if counted?.day == day { counted?.time } else { none }
    var early = List<Int>()  // Money that was taken before the count.
    for paper in papers.filter(paper => paper.when()?.day == day) {
      if count_time is some(mark) and (paper.when()?.time else mark) <= mark {
        if paper is :item_sales(roll) { early.extend(roll.lines.map(line => line.amount.units)) }
        :takings(took) = paper else continue
        if took.time is not none { early.push(took.amount.units) }
      }

      match paper {
        :delivery(note) => for line in note.lines {
          if line.department == department {
            work.receive(line.item, line.quantity, line.unit_cost.units)
          }
        }
        :missing_note(note) => for line in note.lines {
          if line.department != department or figure is :low { continue }
          work.cents += line.up_to.units
          work.excusable += line.up_to.units
        }
        :removal(removal) => removed.extend(removal.lines)
        :item_sales(roll) => sold.extend(roll.lines)
        :takings(took) => in_till = took.amount.units
        :count(_) | :takings_total(_) | :markup(_) | :salvage(_) | :salvage_sale(_) => {}
      }
    }

    work.remove(removed, figure)
    if figure is :high { work.stop_at_zero() }

    if in_till is none and day.weekday() == 7 and sold.is_empty() and early.is_empty() { continue }
    guess = if figure is :low {
      whole_days.max()
    } else if day == shop.fire.day {
      0
    } else {
      whole_days.min()
    }

    var taken = (in_till else guess else 0) - early.sum()
    if count_time is not none and figure is :high { taken = 0 }

    var rest = max(taken, sold.sum(line => line.amount.units))
    for line in sold {
      known = work.costs(line.item)
      work.cents -= line.quantity
        * ((if figure is :low { known.max() } else { known.min() }) else continue)
      rest -= line.amount.units
    }

    if figure is :low {
      work.cents -= (rest * 10_000).ceil_div(10_000 + (markups.min() else 0))
      if in_till is none and whole_days.is_empty() { work.cents = min(work.cents, 0) }
    } else if markups.max() is some(highest) {
      work.cents -= rest * 10_000 / (10_000 + highest)
    }

    if figure is :high { work.stop_at_zero() }
  }

  max(work.cents, 0)
}

// Returns each department's stock, and the loss. The shop is closed on Sundays.
pub fn work_out(
  shop: Shop,
  stored: [Stored],
  exclusions: [Exclusion],
  figure: Figure,
) -> (List<Int>, Int) {
  papers = that_count(stored, exclusions, shop)
  var shared = List<OpenDay>()
  for paper in papers {
    if paper is :takings_total(total) { shared.append(share(total, papers, shop, figure)) }
  }

  var stocks = List<Int>(), loss = 0
  for name in shop.departments {
    own = papers.filter(paper => paper.departments().has(name) and paper is not :takings_total(_))
    stock = stock_of(name, own, shared.filter(each => each.department == name), shop, figure)
    in_force = exclusions.filter(each => each.department == name and each.lifted_at is none)
    loss += max(stock - in_force.sum(each => each.amount?.units else 0), 0)
    stocks.push(stock)
  }

  for paper in papers {
    if paper is :salvage(lot) { loss -= lot.value.units }
    if paper is :salvage_sale(sale) and sale.price > sale.costs {
      loss -= sale.price.units - sale.costs.units
    }
  }

  (stocks, max(loss, 0))
}

// ## Cautions about till rolls

// Whether a paper moves the stock, and isn't in the last count already.
fn follows(paper: Record, counted: When?) -> Bool {
  count = counted else return true
  when = paper.when() else return false
  if when.time is some(clock) and count.time is some(mark) {
    return (when.day, clock) > (count.day, mark)
  }

  when.day > count.day
}

fn is_below_cost(roll: ItemSales, papers: [Record], count: Record?) -> Bool {
  var work = Working {}
  if count is some(:count(sheet)) {
    for goods in sheet.lines {
      work.receive(goods.item, goods.quantity, goods.unit_cost.units)
    }
  }

  for paper in papers {
    :delivery(note) = paper else continue
    if note.day > roll.day { continue }
    for line in note.lines {
      if line.department == roll.department {
        work.receive(line.item, line.quantity, line.unit_cost.units)
      }
    }
  }

  roll.lines.any(
    line => work.costs(line.item).min() is some(least)
      and line.amount.units * 2 < least * line.quantity
  )
}

fn cannot_hold(took: Takings, papers: [Record]) -> Bool {
  var cents = 0
  for paper in papers {
    :item_sales(roll) = paper else continue
    if roll.day != took.day { continue }
    cents += roll.lines.sum(line => line.amount.units)
    if roll.time is some(sold_at) and took.time is some(read_at) {
      if sold_at.ms_since_midnight() / 60_000 > read_at.ms_since_midnight() / 60_000 { return true }
    }
  }

  cents > took.amount.units
}

// A count with a time leaves some of its own day for the book.
fn is_in_book(day: Date, counted: When?) -> Bool {
  count = counted else return true
  day > count.day or (day == count.day and count.time is not none)
}

// Returns the names of those that a department has.
pub fn roll_cautions(department: Str, shop: Shop, stored: [Stored]) -> List<Str> {
  papers = that_count(stored, [], shop).filter(paper => paper.departments().has(department))
  count = papers
    .filter(paper => paper is :count(_))
    .sorted_by(paper => paper.when()?.day else shop.fire.day)
    .pop()
  since = papers.filter(paper => follows(paper, count?.when()))

  var names = List<Str>()
  if since.any(paper => paper is :item_sales(roll) and is_below_cost(roll, since, count)) {
    names.push("below_cost")
  }

  if papers.any(
    paper => paper is :takings(took)
      and is_in_book(took.day, count?.when())
      and cannot_hold(took, papers)
  ) {
    names.push("rolls_disagree")
  }

  names
}
