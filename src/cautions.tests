import time { TimeOfDay }
import ./copies { identity_of }
import ./dossier { Stored }
import ./loss
import ./money { Money }
import ./plain
import ./records { Amount, Count, Delivered, Delivery, Goods, ItemSales, PastMarkup, Sold, Takings }
import ./samples {
  count, count_at, delivery, markup, missing_note, note, removal, sale, takings, tea, total,
}

fn of_departments(filed: [Filed]) -> List<List<Caution>> {
  loss.assess(samples.corner_stores(), filed, []).departments.map(each => each.cautions)
}

fn raised(records: [Record]) -> List<Caution> { of_departments(samples.standing(records))[0] }

test "one markup is a caution only if some takings may be costed by it" {
  day = [count(5, [tea(50, 2)]), takings(6, 30)].list()
  same_again = Record.markup(PastMarkup { department: "Grocery", period: "2024", percent: 50 })
  expect raised(day + [markup(50)]) == [:one_markup]
  expect raised(day + [markup(50), same_again]) == [:one_markup]
  expect raised(day + [markup(50), sale(6, "Rice", 10, 30)]) == [:one_markup]

  expect raised(day).is_empty()
  expect raised(day + [markup(50), markup(50.01)]).is_empty()
  expect raised(day + [markup(50), sale(6, "Tea", 10, 30)]).is_empty()
  expect raised([count(5, [tea(50, 2)]), markup(50)]).is_empty()

  // The day of the fire may have taken nothing, but it may not.
  expect raised([count(5, [tea(50, 2)]), markup(50), takings(3, 10), takings(4, 20)])
    == [:one_markup]
}

test "one day's takings is a caution only if another day is estimated by it" {
  counted = [count(3, [tea(50, 2)]), takings(4, 10)].list()
  expect raised(counted + [takings(6, 99)]) == [:one_takings]
  expect raised(counted + [takings(5, each(0, 10))]) == [:one_takings]

  expect raised(counted + [takings(each(1, 5), 10.01)]).is_empty()
  expect raised(counted + [takings(5, 10), takings(6, 10)]).is_empty()
  expect raised([count(3, [tea(50, 2)])]).is_empty()
}

fn papers_on(on: Int) -> List<Record> {
  [
    delivery("1", on, tea(1, 2)),
    missing_note("2", on, 9),
    removal(on, tea(1, 2)),
    sale(on, "Tea", 1, 3),
  ]
}

test "an untimed paper is a caution only on the day of the last count, if that has a time" {
  (morning, kind) = (count_at(4, 8, [tea(50, 2)]), each(0..4))
  paper = papers_on(4)[kind]
  expect raised([morning, paper]) == [:untimed_paper]

  expect raised([morning, papers_on(each(3, 5))[kind]]).is_empty()
  expect raised([count(4, [tea(50, 2)]), paper]).is_empty()
  expect raised([morning, count_at(5, 8, []), paper]).is_empty()
  expect raised([morning, takings(4, 0)]).is_empty()
  expect raised([morning, :delivery(Delivery { ..note("1", 4, tea(1, 2)), time: samples.at(7) })])
    .is_empty()
}

test "cautions come in order, and only from a department's own records that count" {
  hardware = Count { department: "Hardware", day: samples.day(4), time: samples.at(8), lines: [] }
  elsewhere = Delivery { ..note("2", 4, tea(1, 2)), place: :elsewhere }
  var filed = samples.standing([
    markup(50),
    takings(5, 30),
    delivery("1", 4, tea(1, 2)),
    count_at(4, 8, [tea(50, 2)]),
    :count(hardware),
    :delivery(elsewhere),
  ])
  expect of_departments(filed) == [[:one_markup, :one_takings, :untimed_paper], []]

  for edit struck in filed[..3] { struck.status = each(:voided, :excluded) }
  expect of_departments(filed) == [[], []]
}

test "a total is split only if a book has one of its shares, and may not have them all" {
  (both, counted) = (total(3, 4, 50, ["Grocery", "Hardware"]), count(3, []))
  expect of_departments(samples.standing([both])) == [[:split_total], [:split_total]]
  expect raised([counted, total(each(1, 3), 4, 50)]) == [:split_total]
  expect raised([count_at(3, 8, []), total(3, 3, 50)]) == [:split_total]

  expect raised([total(1, 6, 50)]).is_empty()
  expect raised([counted, total(1, 3, 50), total(4, 6, 50)]).is_empty()
  expect raised([counted, total(3, 4, 50), takings(each(3, 4), 0)]).is_empty()
  expect of_departments(samples.standing([both, takings(3, 0), takings(4, 0)])) == [[], []]
  expect of_departments(samples.standing([both, count(4, [])])) == [[], [:split_total]]
}

test "a total that disagrees is a caution for each department that it names, if it counts" {
  var filed =
    samples.standing([total(1, 1, 5, ["Hardware", "Grocery"]), takings(1, 6), count(6, [])])
  expect of_departments(filed).map(all => all.has(:total_disagrees)) == [true, true]
  filed[0].status = each(:voided, :excluded)
  expect of_departments(filed).map(all => all.has(:total_disagrees)) == [false, false]

  expect of_departments(samples.standing([total(0, 0, 5), total(6, 7, 5, ["Hardware"])]))
    == [[:total_disagrees], []]
  expect raised([count(3, []), markup(0), total(0, 0, 5), total(3, 4, 5)])
    == [:one_markup, :split_total, :total_disagrees]
}

test "each line is held against the least that its item had cost by that day" {
  counted = [count(3, [tea(50, 4)]), takings(4, 90), takings(5, 90), takings(6, 90)].list()
  cheap = sale(5, "TEA", 10, 19.99)
  expect raised(counted + [cheap, sale(5, "Tea", 1, 70)]) == [:below_cost]
  expect raised(counted + [cheap, delivery("1", each(3, 6), tea(1, 1))]) == [:below_cost]

  expect raised(counted + [cheap, delivery("1", each(4, 5), tea(1, 1))]).is_empty()
  expect raised(counted + [sale(each(3, 7), "Tea", 10, 0), sale(5, "Rice", 10, 0)]).is_empty()
}

fn roll_at(time: TimeOfDay?, amount: Amount) -> Record {
  :item_sales(ItemSales { ..samples.roll(5, "Tea", 1, amount), reference: "{amount}", time })
}

// Nothing is taken on the day of the fire, so no day is estimated.
fn raised_for_friday(records: List<Record>) -> List<Caution> { raised(records + [takings(6, 0)]) }

test "all of a day's rolls are held against its takings, if the book has any of that day" {
  day = [roll_at(samples.at(9), 20), roll_at(samples.at(15), 10)].list()
  expect raised_for_friday(day + [takings(5, 29.99)]) == [:rolls_disagree]
  expect raised_for_friday(day + [takings(5, 29.99), count_at(5, each(8, 12, 20), [])])
    == [:rolls_disagree]

  expect raised_for_friday(day + [takings(5, 30)]).is_empty()
  expect raised_for_friday(day + [takings(5, 30), count_at(5, each(8, 12, 20), [])]).is_empty()
  expect raised_for_friday(day + [takings(5, 29.99), count(each(5, 6), [])]).is_empty()
  expect raised_for_friday(day + [total(5, 5, 30)]).is_empty()
}

test "a roll is later than the takings only by the minute, and if both have a time" {
  expect raised_for_friday([takings(5, 30, samples.at(12)), roll_at(samples.at(12, 1), 10)])
    == [:rolls_disagree]
  expect raised_for_friday([takings(5, 30, samples.at(12)), roll_at(TimeOfDay.of(12, 0, 59), 10)])
    .is_empty()
  expect raised_for_friday([takings(5, 30, samples.at(12)), roll_at(none, 10)]).is_empty()
  expect raised_for_friday([takings(5, 30), roll_at(samples.at(18), 10)]).is_empty()
}

test "the cautions about rolls come last, and a roll that's left out raises neither" {
  var filed =
    samples.standing([roll_at(none, 1), takings(5, 0), count(4, [tea(9, 3)]), total(0, 0, 5)])
  expect of_departments(filed) == [[:total_disagrees, :below_cost, :rolls_disagree], []]
  filed[0].status = each(:voided, :excluded)
  expect of_departments(filed) == [[:total_disagrees], []]
}

// Papers that needn't agree with each other. Their times are around the fire's minute, and their
// days around its day, so that they often meet.
type Kind = count | delivery | roll | takings
type Small = Int where 0 <= it <= 3
type Line { is_rice: Bool, extra_units: Small, money: Small }
type FewLines = List<Line> where 1 <= it.size <= 2

table Stamp  | minute: Int | second: Int {
  early      | 29          | 59
  at_fire    | 30          | 0
  seconds_on | 30          | 59
  late       | 31          | 0
}

type Scrap { kind: Kind, which_day: Small, stamp: Stamp?, lines: FewLines, oddity: Oddity? }

type Oddity = hardware | voided

fn Scrap.record(self, number: Int) -> Record {
  department = if @oddity is some(:hardware) { "Hardware" } else { "Grocery" }
  day = samples.day([5, 6, 4, 7][@which_day])
  time =
    @stamp.map(stamp => TimeOfDay.of(22, stamp.minute, stamp.second) else panic("that's a time"))
  goods = @lines.map(line => Goods {
    item: if line.is_rice { "Rice" } else { "Tea" },
    quantity: 1 + line.extra_units,
    unit_cost: Money(line.money),
  })

  match @kind {
    :count => :count(Count { department, day, time, lines: goods })
    :delivery => :delivery(Delivery {
      supplier: "Bell",
      number: "{number}",
      day,
      time,
      lines: goods.map(each => Delivered {
        department,
        item: each.item,
        quantity: each.quantity,
        unit_cost: each.unit_cost,
      }),
    })
    :roll => :item_sales(ItemSales {
      department,
      reference: "{number}",
      day,
      time,
      lines: goods.map(each => Sold {
        item: each.item,
        quantity: each.quantity,
        amount: each.unit_cost,
      }),
    })
    :takings =>
      :takings(Takings { department, day, time, amount: goods.sum(each => each.unit_cost) })
  }
}

// Leaves out a second count or takings for one day, which the server would refuse.
fn entered(scraps: [Scrap]) -> List<Stored> {
  var stored = List<Stored>(), taken = Set<List<Text>>()
  for number, scrap in scraps {
    (record, is_voided) = (scrap.record(number), scrap.oddity is some(:voided))
    if is_voided or taken.add(identity_of(record)) {
      stored.push(Stored { id: number + 1, is_voided, body: json.AsText(record) })
    }
  }

  stored
}

test "drawn papers have the cautions about till rolls that a plain working gives" (
  scraps: List<Scrap>,
) {
  (shop, stored) = (samples.corner_stores(), entered(scraps))
  for shown in dossier.of(shop, stored, []).report().figures.value.departments {
    names = shown.cautions
      .map(caution => caution.name)
      .filter(name => name is "below_cost" | "rolls_disagree")
    expect names == plain.roll_cautions(shown.department, shop, stored)
  }
}
