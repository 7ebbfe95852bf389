import json
import ./book
import ./dossier { Stored }
import ./plain
import ./records { Record }
import ./samples { count, delivery, markup, missing_note, removal, sale, takings, tea }

// Tea for 1000 is counted on day 4, a free sample comes on day 5, and nothing is sold.
fn book_with(more: List<Record>) -> book.Book {
  var records: List<Record> = [count(4, [tea(500, 2)]), delivery("1", 5, tea(1, 0))]
  records.append(more + [takings(5, 0), takings(6, 0)])
  book.roll_forward("Grocery", samples.standing(records), [], samples.corner_stores())
}

fn stock_with(more: List<Record>) -> Range { book_with(more).stock }

test "a free sample doesn't let the rest of an item leave for nothing" {
  expect stock_with([removal(6, tea(501, 0))]) == exactly(0)
  expect stock_with([removal(6, tea(600, 0))]) == exactly(0)
  expect stock_with([removal(6, Goods { ..tea(501, 0), item: " TEA" })]) == exactly(0)
}

test "the sample leaves only once, however a removal is split" {
  expect stock_with([removal(6, tea(1, 0))]) == exactly(1000)
  expect stock_with([removal(5, tea(1, 0)), removal(6, tea(1, 0))]) == exactly(998)
  expect stock_with(List.filled(501, removal(6, tea(1, 0)))) == exactly(0)
}

test "one dear unit doesn't cover for the others" {
  expect stock_with([delivery("2", 5, tea(1, 900)), removal(6, tea(500, 0))]) == exactly(902)
}

test "goods that come later can't be the ones that left" {
  expect stock_with([removal(5, tea(501, 0)), delivery("2", 6, tea(501, 0))]) == exactly(0)
}

test "true costs are believed, whichever units leave first" {
  expect stock_with([removal(5, tea(1, 2)), removal(6, tea(1, 0))]) == exactly(998)
  expect stock_with([removal(6, tea(500, 2))]) == exactly(0)
}

test "the order of a day's removals doesn't matter" {
  (low, high) = (removal(6, tea(11, 0)), removal(6, tea(1, 5)))
  expect stock_with([low, high]) == exactly(978) and stock_with([high, low]) == exactly(978)
}

test "a missing note excuses a low cost in the high figure, up to its own amount" {
  expect stock_with([missing_note("2", 5, 100), removal(6, tea(101, 1))]) == between(800, 999)
  expect stock_with([missing_note("2", 5, 0.01), removal(6, tea(501, 0))]) == between(0, 0.02)
  expect stock_with([missing_note("2", 5, 10), removal(5, tea(11, 0)), removal(6, tea(10, 0))])
    == between(960, 980)

  day = book_with([missing_note("2", 5, 100), removal(6, tea(101, 1))]).days[1]
  expect day.removed == 200 and day.removed_in_doubt == 99
}

test "a note from after a removal doesn't excuse it" {
  expect stock_with([removal(5, tea(501, 0)), missing_note("2", 6, 30)]) == between(0, 30)
}

test "an item that no paper has priced leaves at its stated cost" {
  expect stock_with([removal(6, Goods { item: "Rice", quantity: 10, unit_cost: 3 })])
    == exactly(970)
}

test "goods that came cheaper on a missing note, and left again, take nothing off the high figure" {
  records = [
    count(5, [tea(500, 2)]),
    missing_note("1", 6, 150),
    removal(6, tea(100, 1.50)),
    takings(6, 0),
  ]
  expect book.roll_forward("Grocery", samples.standing(records), [], samples.corner_stores()).stock
    == between(800, 1000)
}

fn high_of(records: [Record]) -> Money {
  book.roll_forward("Grocery", samples.standing(records), [], samples.corner_stores()).stock.high
}

// The first tea to be removed is on no paper, so the book runs short by 1000 once the rice is sold.
fn short_by_a_removal() -> List<Record> {
  [
    count(2, [Goods { item: "Rice", quantity: 100, unit_cost: 10 }]),
    removal(3, tea(500, 2)),
    sale(4, "Rice", 100, 1500),
    delivery("1", 5, tea(100, 1)),
    delivery("2", 5, tea(400, 3)),
  ]
}

test "a shortfall that the high figure has dropped doesn't let later goods leave too cheaply" {
  expect high_of(short_by_a_removal()) == 1300
  expect high_of(short_by_a_removal() + [removal(6, tea(100, 1))]) == 1200
  expect high_of(short_by_a_removal() + [removal(6, tea(400, 1))]) == 300
  expect high_of(short_by_a_removal() + [removal(6, tea(500, each(0, 1, 3)))]) == 0
}

test "a missing note still excuses such a removal, up to its own amount" {
  expect high_of(short_by_a_removal() + [missing_note("3", 6, 400), removal(6, tea(400, 1))])
    == 1300 + 400 - (1000 - 400)
  expect high_of(short_by_a_removal() + [missing_note("3", 6, 600), removal(6, tea(400, 1))])
    == 1300 + 600 - 400
}

test "a removal that the papers bear out still makes up for a later one, after a shortfall" {
  rice = Goods { item: "Rice", quantity: 9, unit_cost: 10 }
  expect high_of([
    count(3, [tea(1, 0), tea(1, 50)]),
    markup(0),
    removal(4, tea(1, 50)),
    takings(4, each(0, 20)),
    delivery("1", 5, rice),
    takings(5, 0),
    removal(6, tea(1, 0)),
  ]) == 90
}

test "so does an unbacked one, as far as it really came off the high figure" {
  var records = short_by_a_removal()
  records[2] = sale(4, "Rice", 20, 300)
  expect high_of(records + [removal(6, tea(400, 1))]) == 1300 - 400
  records[2] = sale(4, "Rice", 50, 750)
  expect high_of(records + [removal(6, tea(400, 1))]) == 1300 - 400 - 100
}

// Papers that needn't agree with each other, so that the book often runs short.
type Small = Int where 0 <= it <= 4
type Kind = delivery | missing_note | removal | sale
data Scrap { kind: Kind, later_by: Small, is_rice: Bool, quantity: Small, cost: Small }

fn Scrap.record(self, on: Int) -> Record {
  goods = Goods { ..tea(@quantity + 1, Money(@cost)), item: if @is_rice { "Rice" } else { "Tea" } }
  match @kind {
    :delivery => delivery("1", on, goods)
    :missing_note => missing_note("1", on, goods.unit_cost)
    :removal => removal(on, goods)
    :sale => sale(on, goods.item, goods.quantity, goods.unit_cost * goods.quantity)
  }
}

fn with_markup(scraps: [Scrap]) -> List<Record> {
  scraps.map(scrap => scrap.record(2 + scrap.later_by)) + [markup(0)]
}

test "what went out before anything came never lowers the high figure" (
  earlier: List<Scrap>,
  later: List<Scrap>,
) {
  out = earlier.filter(scrap => scrap.kind is :removal | :sale).map(scrap => scrap.record(1))
  expect high_of(out + with_markup(later)) >= high_of(with_markup(later))
}

test "papers that don't agree give the figures of the plain working" (scraps: List<Scrap>) {
  records = with_markup(scraps)
  stored = records.map(record => Stored { id: 0, is_voided: false, body: json.AsText(record) })
  shop = samples.corner_stores()
  stock = book.roll_forward("Grocery", samples.standing(records), [], shop).stock
  expect stock.low.units == plain.work_out(shop, stored, [], :low).1
  expect stock.high.units == plain.work_out(shop, stored, [], :high).1
}
