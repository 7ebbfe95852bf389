import ./book
import ./records { Record }
import ./samples { count, delivery, missing_note, removal, takings, tea }

// Tea for 1000 is counted on day 4, a free sample comes on day 5, and nothing is sold.
fn book_with(more: List<Record>) -> book.Book {
  var records: List<Record> = [count(4, [tea(500, 2)]), delivery("1", 5, tea(1, 0))]
  records.append(more + [takings(5, 0), takings(6, 0)])
  book.roll_forward("Grocery", samples.standing(records), samples.corner_stores())
}

fn stock_with(more: List<Record>) -> Range { book_with(more).stock }

test "a free sample doesn't let the rest of an item leave for nothing" {
  expect stock_with([removal(6, tea(501, 0))]) == exactly(0)
  expect stock_with([removal(6, tea(600, 0))]) == exactly(0)
  expect stock_with([removal(6, Goods { ..tea(501, 0), item: " TEA" })]) == exactly(0)
}

test "the sample leaves only once, however a removal is split" {
  expect stock_with([removal(6, tea(1, 0))]) == exactly(1000)
  expect stock_with([removal(5, tea(1, 0)), removal(6, tea(1, 0))]) == exactly(998)
  expect stock_with(List.filled(501, removal(6, tea(1, 0)))) == exactly(0)
}

test "one dear unit doesn't cover for the others" {
  expect stock_with([delivery("2", 5, tea(1, 900)), removal(6, tea(500, 0))]) == exactly(902)
}

test "goods that come later can't be the ones that left" {
  expect stock_with([removal(5, tea(501, 0)), delivery("2", 6, tea(501, 0))]) == exactly(0)
}

test "true costs are believed, whichever units leave first" {
  expect stock_with([removal(5, tea(1, 2)), removal(6, tea(1, 0))]) == exactly(998)
  expect stock_with([removal(6, tea(500, 2))]) == exactly(0)
}

test "the order of a day's removals doesn't matter" {
  (low, high) = (removal(6, tea(11, 0)), removal(6, tea(1, 5)))
  expect stock_with([low, high]) == exactly(978) and stock_with([high, low]) == exactly(978)
}

test "a missing note excuses a low cost in the high figure, up to its own amount" {
  expect stock_with([missing_note("2", 5, 100), removal(6, tea(101, 1))]) == between(800, 999)
  expect stock_with([missing_note("2", 5, 0.01), removal(6, tea(501, 0))]) == between(0, 0.02)
  expect stock_with([missing_note("2", 5, 10), removal(5, tea(11, 0)), removal(6, tea(10, 0))])
    == between(960, 980)

  day = book_with([missing_note("2", 5, 100), removal(6, tea(101, 1))]).days[1]
  expect day.removed == 200 and day.removed_in_doubt == 99
}

test "a note from after a removal doesn't excuse it" {
  expect stock_with([removal(5, tea(501, 0)), missing_note("2", 6, 30)]) == between(0, 30)
}

test "an item that no paper has priced leaves at its stated cost" {
  expect stock_with([removal(6, Goods { item: "Rice", quantity: 10, unit_cost: 3 })])
    == exactly(970)
}

test "goods that came cheaper on a missing note, and left again, take nothing off the high figure" {
  records = [
    count(5, [tea(500, 2)]),
    missing_note("1", 6, 150),
    removal(6, tea(100, 1.50)),
    takings(6, 0),
  ]
  expect book.roll_forward("Grocery", samples.standing(records), samples.corner_stores()).stock
    == between(800, 1000)
}
