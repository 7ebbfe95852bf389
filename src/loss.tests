import ./records { Delivery, Record }
import ./samples { count, delivery, markup, note, removal, sale, salvage, takings, tea }
import ./trading { Event }

// The shop has 880 to 900 of stock, before `more`.
fn loss_with(more: List<Record>, disallowed: [Disallowed] = []) -> Range {
  var records: List<Record> = [count(5, [tea(500, 2)]), takings(6, 150), markup(25), markup(50)]
  records.append(more)
  assess(samples.corner_stores(), samples.standing(records), disallowed).loss
}

expect loss_with([]) == between(880, 900)
expect loss_with([delivery("1", 6, tea(10, 2))]) == between(900, 920)
expect loss_with([delivery("1", 7, tea(10, 2))]) == between(880, 900)

expect loss_with([:delivery(Delivery { ..note("1", 6, tea(10, 2)), place: :elsewhere })])
  == between(880, 900)

test "salvage that's stored and then sold comes off once" {
  expect loss_with([
    salvage("A", 100),
    removal(7, tea(50, 2)),
    sale(8, "Tea", 50, 100),
    takings(8, 100),
  ]) == between(780, 800)
}

test "salvage counts in full, even from a department that had no stock on paper" {
  expect loss_with([salvage("A", 100, "Hardware")]) == between(780, 800)
}

test "salvage can't make the loss negative" {
  expect loss_with([salvage("A", 890)]) == between(0, 10)
  expect loss_with([salvage("A", 890), salvage("B", 890)]) == exactly(0)
}

test "an excluded amount only comes out of its own department" {
  expect loss_with([], [Disallowed { department: "Grocery", amount: 890 }]) == between(0, 10)
  expect loss_with([], [Disallowed { department: "Hardware", amount: 890 }]) == between(880, 900)
}

test "a sale that's on a roll and in the takings takes off only its cost, wherever the roll is filed" {
  before: List<Record> = [
    count(4, [tea(500, 2)]),
    delivery("1", 5, tea(10, 3)),
    markup(25),
    markup(50),
    takings(5, 150),
    takings(6, 0),
  ]
  expect loss_of(before) == between(910, 930)

  var after = copy before
  after[4] = takings(5, 150 + 45)
  after.insert(each(0..7), sale(5, "Tea", 10, 45))
  expect loss_of(after) == between(910 - 30, 930 - 20)
}

fn loss_of(papers: [Record]) -> Range {
  assess(samples.corner_stores(), samples.standing(papers), []).loss
}

test "the range holds what was really in the shop, in whatever order papers turn up" (
  events: List<Event>,
) {
  grocery = trading.trade(events)
  found = loss_of(grocery.papers)
  expect found.low <= grocery.stock_at_fire <= found.high
  expect loss_of(grocery.papers.reversed()) == found
}

// A slow, plain working of a simulated grocery's stock, in cents, from README.md's words. It's the
// high figure if `is_high`, and otherwise the low one.
fn plain_stock(papers: [Record], is_high: Bool) -> Int {
  var stock = 0, costs = List<(Text, Int)>(), whole_days = List<Int>()
  for paper in papers {
    if paper is :takings(took) and took.day < samples.day(6) and took.amount > 0 {
      whole_days.push(took.amount.units)
    }
  }

  for number in 0..=6 {
    todays = papers.filter(paper => paper.when()?.day == samples.day(number))
    for paper in todays {
      if paper is :missing_note(lost) and is_high { stock += lost.lines[0].up_to.units }
      arrived: List<(Text, Int, Int)> = match paper {
        :count(sheet) => sheet.lines.map(line => (line.item, line.quantity, line.unit_cost.units))
        :delivery(sent) if sent.place is :shop =>
          sent.lines.map(line => (line.item, line.quantity, line.unit_cost.units))
        else => []
      }

      for (item, quantity, cost) in arrived {
        stock += quantity * cost
        costs.push((item, cost))
      }
    }

    var by_item = 0, in_till: Int? = if number == 0 { 0 } else { none }
    for paper in todays {
      if paper is :removal(gone) {
        stock -= gone.lines[0].quantity * gone.lines[0].unit_cost.units
      }

      if paper is :takings(took) { in_till = took.amount.units }
      if paper is :item_sales(roll) {
        sold = roll.lines[0]
        known = costs.filter(each => each.0 == sold.item).map(each => each.1).sorted()
        stock -= sold.quantity * known[if is_high { 0 } else { known.size - 1 }]
        by_item += sold.amount.units
      }
    }

    guess = if not is_high { whole_days.max() } else if number == 6 { 0 } else { whole_days.min() }
    rest = max((in_till else guess else panic("a lost day has a stand-in")) - by_item, 0)
    stock -= if is_high { rest * 100 / 150 } else { (rest * 100).ceil_div(125) }
  }

  max(stock, 0)
}

test "the range is no wider than a plain working makes it" (events: List<Event>) {
  papers = trading.trade(events).papers
  expect loss_of(papers).low.units == plain_stock(papers, false)
  expect loss_of(papers).high.units == plain_stock(papers, true)
}
