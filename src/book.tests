import ./records { Delivered, Delivery, ItemSales, Record, Takings }
import ./samples {
  count, count_at, delivery, markup, missing_note, note, removal, sale, takings, tea,
}

fn book_of(records: [Record], department: Str = "Grocery") -> Book {
  (filed, shop) = (samples.standing(records), samples.corner_stores())
  roll_forward(department, filed, sharing.share_out(filed, shop), shop)
}

fn stock_of(records: [Record]) -> Range { book_of(records).stock }

test "a count is rolled forward by deliveries, removals and takings" {
  book = book_of([
    takings(6, 150),
    count(4, [tea(500, 2)]),
    delivery("1", 5, tea(100, 2)),
    takings(5, 300),
    removal(6, tea(25, 2)),
    markup(50),
    markup(25),
  ])

  expect book.days.map(entry => entry.balance) == [between(960, 1000), between(790, 850)]
  expect book.days.map(entry => entry.records) == [[3, 4], [1, 5]]
  expect book.stock == between(790, 850)
}

test "the last count already has all that happened up to the close of its day" {
  expect stock_of([
    count(5, [tea(50, 2)]),
    count(1, [tea(900, 9)]),
    delivery("1", 5, tea(10, 2)),
    takings(5, 30),
    takings(6, 0),
  ]) == exactly(100)
  expect stock_of([count(6, [tea(50, 2)]), takings(6, 30)]) == exactly(100)
}

test "what happens after a morning count moves the stock" {
  morning = count_at(6, 8, [tea(500, 2)])
  expect stock_of([morning, takings(6, 0), removal(6, tea(500, 2))]) == exactly(0)
  expect stock_of([morning, takings(6, 0), delivery("1", 6, tea(100, 2))]) == exactly(1200)
  expect stock_of([morning, takings(6, 30), sale(6, "Tea", 10, 30)]) == exactly(980)
}

test "a paper from the count's day is in the count, unless its time is later" {
  evening = count_at(6, each(18, 20), [tea(500, 2)])
  book = book_of([evening, takings(6, 90), delivery("1", 6, tea(9, 2)), removal(6, tea(5, 2))])
  expect book.stock == exactly(1000) and book.before_count == [3, 4]

  untimed = delivery("1", 5, tea(9, 2))
  expect stock_of([count_at(5, 8, [tea(500, 2)]), untimed, takings(5, 0), takings(6, 0)])
    == exactly(1000)
}

test "takings may be from either side of a count, but a sale from before it isn't deducted again" {
  whole_day = Takings { department: "Grocery", day: samples.day(5), amount: 300 }
  records: List<Record> = [count_at(5, 12, [tea(500, 2)]), markup(50), takings(6, 0)]
  expect stock_of(records + [:takings(whole_day)]) == between(800, 1000)

  roll = samples.roll(5, "Tea", 10, 30)
  early = Record.item_sales(ItemSales { ..roll, time: samples.at(9) })
  expect stock_of(records + [:takings(whole_day), early]) == between(820, 1000)
  expect stock_of(records + [takings(4, 300), early]) == between(820, 1000)
}

test "a sold item cost what it had cost by that day" {
  records = [count(4, [tea(50, 2)]), delivery("1", 6, tea(10, 3)), takings(5, 0), takings(6, 0)]
  expect stock_of(records.list() + [sale(5, " TEA", 10, 40)]) == exactly(110)
  expect stock_of(records.list() + [sale(6, "tea", 10, 40)]) == between(100, 110)
}

test "goods that were taken elsewhere leave at no less than they cost" {
  expect stock_of([count(5, [tea(50, 2)]), takings(6, 0), removal(6, tea(50, 0.01))]) == exactly(0)
}

test "a missing note only raises the high figure" {
  expect stock_of([count(5, [tea(50, 2)]), takings(6, 0), missing_note("1", 6, 30)])
    == between(100, 130)
}

test "missing takings lie between the quietest day's and the busiest's" {
  book =
    book_of([count(-1, [tea(500, 2)]), takings(-5, 40), takings(1, 10), takings(2, 0), markup(0)])
  expect book.days.map(entry => entry.takings_are)
    == [:closed, :recorded, :recorded, :estimated, :estimated, :estimated, :estimated]
  expect book.days[3].takings == between(10, 40) and book.days[6].takings == between(0, 40)
  expect book.stock == between(1000 - 10 - 4 * 40, 1000 - 10 - 3 * 10)
}

test "a sale on a closed day shows that the shop was open" {
  book = book_of([count(-1, [tea(500, 2)]), sale(0, "Tea", 1, 3), takings(1, 10)])
  expect book.days[0].takings_are is :estimated
}

test "with no takings to go by, everything may have been sold" {
  expect stock_of([count(each(1, 6), [tea(50, 2)])]) == between(0, 100)
}

test "with no count, the book starts empty" {
  expect stock_of([]) == exactly(0)
  expect stock_of([delivery("1", 6, tea(50, 2)), takings(6, 0)]) == exactly(100)
}

test "stock is never below zero, though the low balance shows the shortfall" {
  book = book_of([count(5, [tea(5, 2)]), takings(6, 30), markup(0)])
  expect book.stock == exactly(0) and book.days[0].balance == between(-20, 0)
}

test "what goes out comes off that day's delivery in the high figure, but not off a later one" {
  out = each(takings(5, 60), removal(5, tea(30, 2)), sale(5, "Tea", 30, 90))
  records = [count(4, [tea(5, 2)]), markup(0), takings(6, 0), out]
  expect stock_of(records.list() + [delivery("1", 5, tea(50, 2))]).high == 50
  expect stock_of(records.list() + [delivery("1", 6, tea(50, 2))]).high == 100
  expect stock_of(records.list() + [missing_note("1", 6, 100)]).high == 100
}

test "each department takes its own lines of a note" {
  var mixed = note("1", 6, tea(5, 2))
  mixed.lines.push(Delivered { department: "Hardware", item: "Nails", quantity: 7, unit_cost: 1 })
  expect book_of([:delivery(mixed)]).stock.high == 10
  expect book_of([:delivery(mixed)], "Hardware").stock.high == 7
}

test "a book says which records came before its count, and what its estimates go by" {
  book = book_of([
    takings(4, 30),
    count(4, []),
    takings(5, 50),
    count(1, []),
    delivery("1", 2, tea(1, 1)),
  ])
  expect book.before_count == [1, 4, 5]
  expect book.usual_takings == between(30, 50)
}

test "a total is before the count only if all of its days are" {
  totals = [samples.total(1, 2, 0), samples.total(3, 4, 0), samples.total(1, 2, 0, ["Hardware"])]
  expect book_of(totals.list() + [count(4, [])]).before_count == [1, 2]
  expect book_of(totals.list() + [each(count(3, []), count_at(4, 8, []))]).before_count == [1]
}

test "a share of nothing replaces an estimate, and no share is used for another day's" {
  book = book_of([
    count(2, [tea(50, 2)]),
    takings(3, 10),
    samples.total(3, 4, 10),
    samples.total(5, 5, 70),
  ])
  expect book.days.map(entry => entry.takings_are) == [:recorded, :shared, :shared, :estimated]
  expect book.days.map(entry => entry.takings)
    == [exactly(10), exactly(0), exactly(70), between(0, 10)]
  expect book_of([samples.total(5, 5, 70)]).days[1].takings_are is :unknown
}

test "a share on the day of a count may be from either side of it, less the earlier till rolls" {
  roll = samples.roll(6, "Tea", 10, 30)
  early = Record.item_sales(ItemSales { ..roll, time: samples.at(9) })
  records: List<Record> = [count_at(6, 20, [tea(500, 2)]), markup(50), samples.total(6, 6, 300)]
  expect stock_of(records) == between(800, 1000)
  expect stock_of(records + [early]) == between(820, 1000)
}

test "a total doesn't start a book on a day that has no share" {
  expect book_of([samples.total(0, 2, 10)]).days[0].day == samples.day(1)
  expect book_of([samples.total(1, 5, 10), takings(5, 20)]).days[0].day == samples.day(5)
}
