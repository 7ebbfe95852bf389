import ./dossier { Stored }
import ./plain
import ./records { Delivery, MissingNote, Record, Removal }
import ./samples {
  count, delivery, markup, note, removal, sale, salvage, salvage_sale, takings, tea,
}
import ./trading { Deposit, Event, World }

// The shop has 880 to 900 of stock, before `more`.
fn loss_with(more: List<Record>, disallowed: [Disallowed] = []) -> Range {
  var records: List<Record> = [count(5, [tea(500, 2)]), takings(6, 150), markup(25), markup(50)]
  records.append(more)
  assess(samples.corner_stores(), samples.standing(records), disallowed).loss
}

expect loss_with([]) == between(880, 900)
expect loss_with([delivery("1", 6, tea(10, 2))]) == between(900, 920)
expect loss_with([delivery("1", 7, tea(10, 2))]) == between(880, 900)

expect loss_with([:delivery(Delivery { ..note("1", 6, tea(10, 2)), place: :elsewhere })])
  == between(880, 900)

test "salvage that's stored and then sold comes off once" {
  expect loss_with([
    salvage("A", 100),
    removal(7, tea(50, 2)),
    sale(8, "Tea", 50, 100),
    takings(8, 100),
  ]) == between(780, 800)
}

test "salvage counts in full, even from a department that had no stock on paper" {
  expect loss_with([salvage("A", 100, "Hardware")]) == between(780, 800)
}

test "salvage can't make the loss negative" {
  expect loss_with([salvage("A", 890)]) == between(0, 10)
  expect loss_with([salvage("A", 890), salvage("B", 890)]) == exactly(0)
}

test "a sale's proceeds come off in full, even from a department that had no stock on paper" {
  expect loss_with([salvage_sale("A", 120, 20, "Hardware")]) == between(780, 800)
}

test "costs that eat up a lot's price take nothing from another lot" {
  costly = salvage_sale("B", 40, each(40, 40.01, 1_000_000_000))
  expect loss_with([salvage("A", 60), costly, salvage_sale("C", 40)]) == between(780, 800)
}

test "an excluded amount only comes out of its own department" {
  expect loss_with([], [Disallowed { department: "Grocery", amount: 890 }]) == between(0, 10)
  expect loss_with([], [Disallowed { department: "Hardware", amount: 890 }]) == between(880, 900)
}

test "a sale that's on a roll and in the takings takes off only its cost, wherever the roll is filed" {
  before: List<Record> = [
    count(4, [tea(500, 2)]),
    delivery("1", 5, tea(10, 3)),
    markup(25),
    markup(50),
    takings(5, 150),
    takings(6, 0),
  ]
  expect loss_of(before) == between(910, 930)

  var after = copy before
  after[4] = takings(5, 150 + 45)
  after.insert(each(0..7), sale(5, "Tea", 10, 45))
  expect loss_of(after) == between(910 - 30, 930 - 20)
}

fn loss_of(papers: [Record]) -> Range {
  assess(samples.corner_stores(), samples.standing(papers), []).loss
}

fn reported(world: World, stored: List<Stored>) -> Assessment {
  dossier.of(world.shop(), stored, world.exclusions).report().figures.value
}

test "the range holds what was really in the shop, in whatever order papers turn up" (
  events: List<Event>,
) {
  world = trading.trade(events)
  found = reported(world, world.stored)

  // If the family understates a removal, no paper says that the dearer units were the ones to go.
  expect world.true_loss() <= found.loss.high
  if world.is_honest { expect found.loss.low <= world.true_loss() }
  for at, department in trading.Department.all {
    expect world.stock_at_fire(department) <= found.departments[at].stock.high
    if world.is_honest {
      expect found.departments[at].stock.low <= world.stock_at_fire(department)
    }
  }

  expect reported(world, world.stored.reversed()).loss == found.loss
}

test "a shop whose papers are true has no caution about its till rolls" (events: List<Event>) {
  world = trading.trade(events)
  for shown in reported(world, world.stored).departments {
    expect not shown.cautions.any(caution => caution.name is "below_cost" | "rolls_disagree")
  }
}

fn without(stored: [Stored], burned: [u8]) -> List<Stored> {
  stored.filter(each => not burned.any(at => Int(at) % stored.size + 1 == each.id))
}

// The `burned` papers are taken out too, though one may be a count or the only markup.
test "the range is no wider than a plain working makes it" (
  events: List<Event>,
  deposits: List<Deposit>,
  burned: List<u8>,
) {
  world = trading.trade(events)
  banked = world.banked(deposits)
  (rest, banked_rest) = (without(world.stored, burned), without(banked, burned))
  for stored in [world.stored, rest, banked, banked_rest] {
    found = reported(world, stored)
    expect (found.departments.map(each => each.stock.low.units), found.loss.low.units)
      == plain.work_out(world.shop(), stored, world.exclusions, :low)
    expect (found.departments.map(each => each.stock.high.units), found.loss.high.units)
      == plain.work_out(world.shop(), stored, world.exclusions, :high)
  }
}

test "true totals agree, and the range still holds the truth unless one is split" (
  events: List<Event>,
  deposits: List<Deposit>,
) {
  world = trading.trade(events)
  found = reported(world, world.banked(deposits))
  expect found.totals.all(total => total.agrees)
  for at, department in trading.Department.all {
    shown = found.departments[at]
    if shown.cautions.has(:split_total) { continue }
    expect world.stock_at_fire(department) <= shown.stock.high
    if world.is_honest { expect shown.stock.low <= world.stock_at_fire(department) }
  }
}

// Returns a paper as a family might have entered it, with no time unless one is demanded.
fn without_time(record: Record, fire: Fire) -> Record {
  if record.when()?.day == fire.day { return record }
  match record {
    :delivery(note) => :delivery(Delivery { ..note, time: none })
    :missing_note(note) => :missing_note(MissingNote { ..note, time: none })
    :removal(gone) => :removal(Removal { ..gone, time: none })
    :item_sales(roll) => :item_sales(ItemSales { ..roll, time: none })
    else => record
  }
}

// Returns a paper as a till would print it, if what's counted and delivered is a case of 24.
fn sold_singly(record: Record) -> Record {
  :item_sales(roll) = record else return record
  lines = roll.lines.map(sold => Sold { ..sold, quantity: sold.quantity * 24 })
  :item_sales(ItemSales { ..roll, lines })
}

table Lack      | caution: Str {
  second_markup | "one_markup"
  times         | "untimed_paper"
  one_unit      | "below_cost"
}

fn lacking(lack: Lack, world: World) -> List<Stored> {
  match lack {
    :second_markup => world.stored.filter(
      each => not (each.body.value is :markup(past) and past.period is "50" | "125")
    )
    :times => world.stored.map(each => Stored {
      ..each,
      body: json.AsText(without_time(each.body.value, world.shop().fire)),
    })
    :one_unit =>
      world.stored.map(each => Stored { ..each, body: json.AsText(sold_singly(each.body.value)) })
  }
}

test "a range that misses the truth for want of a second markup, a time or one unit has a caution" (
  events: List<Event>,
  lack: Lack,
) {
  world = trading.trade(events)
  found = reported(world, lacking(lack, world))
  for at, department in trading.Department.all {
    (shown, truth) = (found.departments[at], world.stock_at_fire(department))
    if truth > shown.stock.high or (world.is_honest and truth < shown.stock.low) {
      expect shown.cautions.any(caution => caution.name == lack.caution)
    }
  }
}
