import ./records { Delivery, Record }
import ./samples { count, delivery, markup, note, removal, sale, salvage, takings, tea }

// The shop has 880 to 900 of stock, before `more`.
fn loss_with(more: List<Record>, disallowed: [Disallowed] = []) -> Range {
  var records: List<Record> = [count(5, [tea(500, 2)]), takings(6, 150), markup(25), markup(50)]
  records.append(more)
  assess(samples.corner_stores(), samples.standing(records), disallowed).loss
}

expect loss_with([]) == between(880, 900)
expect loss_with([delivery("1", 6, tea(10, 2))]) == between(900, 920)
expect loss_with([delivery("1", 7, tea(10, 2))]) == between(880, 900)

expect loss_with([:delivery(Delivery { ..note("1", 6, tea(10, 2)), place: :elsewhere })])
  == between(880, 900)

test "salvage that's stored and then sold comes off once" {
  expect loss_with([
    salvage("A", 100),
    removal(7, tea(50, 2)),
    sale(8, "Tea", 50, 100),
    takings(8, 100),
  ]) == between(780, 800)
}

test "salvage counts in full, even from a department that had no stock on paper" {
  expect loss_with([salvage("A", 100, "Hardware")]) == between(780, 800)
}

test "salvage can't make the loss negative" {
  expect loss_with([salvage("A", 890)]) == between(0, 10)
  expect loss_with([salvage("A", 890), salvage("B", 890)]) == exactly(0)
}

test "an excluded amount only comes out of its own department" {
  expect loss_with([], [Disallowed { department: "Grocery", amount: 890 }]) == between(0, 10)
  expect loss_with([], [Disallowed { department: "Hardware", amount: 890 }]) == between(880, 900)
}
