// A simulated shop, whose true loss is known. It trades from a Friday's count until after its fire,
// and only some of its papers survive. Nothing here calls the code that works out a loss.
import json
import time { TimeOfDay }
import ./dossier { Stored }
import ./exclusions { Exclusion }
import ./money { Money, Percent }
import ./records {
  Count, Delivered, Delivery, Estimate, Goods, ItemSales, MissingNote, PastMarkup, Place, Record,
  Removal, Sold, Takings, TakingsTotal,
}
import ./samples
import ./shop { Fire, Shop }

// Both departments stock both items, at their own prices and markups.
pub table Department | title: Str | least_margin: Int {
  grocery            | "Grocery"  | 25
  hardware           | "Hardware" | 100
}

pub type Item = tea | rice
pub type Few = Int where 1 <= it <= 9
pub type Cost = Int where 0 <= it <= 4
pub type Margin = Int where 0 <= it <= 25  // above the department's least

pub data Line { department: Department, item: Item, quantity: Few, cost: Cost }
pub type Note = List<Line> where 1 <= it.size <= 3
pub type Basket = List<(Item, Few)> where 1 <= it.size <= 2

pub type Till = kept | lost  // what becomes of its takings
pub type Struck = voided | excluded

pub type Event =
  | deliver(Note)
  | deliver_elsewhere(Note)
  | deliver_and_lose_note(Note)
  | pass_on_and_lose_note(Department, Item, Few)
  | sell_by_item(Department, Basket, Margin)
  | sell(Department, Basket, Margin)
  | take_away(Department, Basket)
  | take_away_and_understate(Department, Basket, Cost)
  | count_elsewhere(Department)
  | count_while_open(Department)
  | close(Till)
  | close_and_count(Department)
  | fire_while_open(Till)
  | salvage(Department, Few)
  | sell_salvage(Department, Few, Cost)
  | enter_falsely(Struck)
  | exclude_and_lift
  | exclude_amount(Department, Few)

type Counter {
  shelves: Map<Item, Deque<Int>> = Map(),  // The cost of each unit, oldest first.
  papered: List<(Item, Int)> = [],         // The costs on its last count and on notes since.
  counted_on: Int? = none,
  till: Money = 0,
  taken: Map<Int, Money> = Map(),  // On each day, up to the fire.
  has_roll: Bool = false,
  is_till_read: Bool = false,
  stock_at_fire: Money = 0,
  excluded: Money = 0,
}

pub type World {
  pub readonly stored: List<Stored> = [],
  pub readonly exclusions: List<Exclusion> = [],
  pub readonly is_honest: Bool = true,
  counters: List<Counter> = [Counter {}, Counter {}],
  fire: Fire? = none,
  salvaged: Money = 0,
  today: Int = -2,
  second: Int = 0,
}

// If `events` has no fire, it comes after the last day's close.
pub fn trade(events: [Event]) -> World {
  var world = World {}
  for department in Department.all {
    for item in Item.all {
      world.shelve(Line { department, item, quantity: 9, cost: 2 + Int(department) })
    }

    world.count(department, none)
    for margin in [department.least_margin, department.least_margin + 25] {
      world.enter(:markup(PastMarkup {
        department: department.title,
        period: "{margin}",
        percent: Percent(margin),
      }))
    }
  }

  world.today += 1
  for event in events { world.happen(event) }
  for department in Department.all { world.read_till(department, :kept) }
  world.burn()
  world
}

pub fn World.shop(self) -> Shop {
  Shop { ..samples.corner_stores(), fire: @fire else panic("`trade` ends with a fire") }
}

pub fn World.stock_at_fire(self, department: Department) -> Money {
  @counters[Int(department)].stock_at_fire
}

pub fn World.true_loss(self) -> Money {
  max(@counters.sum(each => max(each.stock_at_fire - each.excluded, 0)) - @salvaged, 0)
}

// A run of days that one department, or the whole shop, paid into the bank.
pub data Deposit { days: Few, department: Department?, kept_back: Cost, slack: Cost }

// Returns the papers, with a true total for each deposit. They follow on from the first count's
// day.
pub fn World.banked(self, deposits: [Deposit]) -> List<Stored> {
  var stored = copy @stored, first = -2
  fire = @shop().fire
  for deposit in deposits {
    days = List.filled_by(deposit.days, n => first + n).filter(day => samples.day(day) <= fire.day)
    last = days.last() else break
    departments = Department.all.filter(each => (deposit.department else each) == each)
    taken = departments.sum(each => days.sum(day => @counters[Int(each)].taken.get(day) else 0))
    total = TakingsTotal {
      ..samples.statement(first, last, max(taken - Money(deposit.kept_back), 0)),
      departments: departments.map(each => each.title),
      time: fire.time,
      unbanked: Money(deposit.kept_back + deposit.slack),
    }

    stored.push(Stored {
      id: stored.size + 1,
      is_voided: false,
      body: json.AsText(:takings_total(total)),
    })

    first = last + 1
  }

  stored
}

// Each paper has its own second, and the first after the fire has the very second of the fire.
fn World.now(self) -> TimeOfDay {
  TimeOfDay.of(9 + @second / 3600, @second / 60 % 60, @second % 60) else panic("that's a time")
}

// What the till takes after the fire isn't from the same minute, which would count.
fn World.wait_for_till(edit self) {
  if @fire is some(fire) and fire.day == samples.day(@today) {
    @second = max(@second, (fire.time.hour - 9) * 3600 + (fire.time.minute + 1) * 60)
  }
}

fn World.enter(edit self, take record: Record, is_voided: Bool = false) {
  @stored.push(Stored { id: @stored.size + 1, is_voided, body: json.AsText(record) })
  @second += 1
}

// Names are typed in either case, and sometimes on a Turkish keyboard.
fn World.spelled(self, item: Item) -> Text {
  name = if @stored.size % 2 == 0 { item.name } else { item.name.upper_ascii() }
  if @stored.size % 3 == 0 { name.replace("i", "ı").replace("I", "İ") } else { name }
}

fn World.shelve(edit self, line: Line) {
  edit units = @counters[Int(line.department)].shelves.get_or_insert(line.item, Deque())
  for _ in 0..line.quantity { units.push_back(line.cost) }
}

// Returns the cost of each unit, of which there may be fewer than were wanted.
fn World.unshelve(edit self, department: Department, item: Item, wanted: Few) -> List<Int> {
  edit units = @counters[Int(department)].shelves.get_or_insert(item, Deque())
  var costs = List<Int>()
  for _ in 0..wanted { costs.push(units.pop_front() else break) }
  costs
}

// The service takes one count of a department in a day.
fn World.count(edit self, department: Department, time: TimeOfDay?) {
  if @counters[Int(department)].counted_on == @today { return }
  @counters[Int(department)].counted_on = @today

  var units = List<(Item, Int)>()
  for item, costs in @counters[Int(department)].shelves {
    units.extend(costs.map(cost => (item, cost)))
  }

  lines = units.chunks_by(unit => unit).map(same => Goods {
    item: @spelled(same[0].0),
    quantity: same.size,
    unit_cost: Money(same[0].1),
  })

  @counters[Int(department)].papered = units
  @enter(:count(Count { department: department.title, day: samples.day(@today), time, lines }))
}

fn World.deliver(edit self, note: Note, place: Place) {
  for line in note {
    if place is :elsewhere { continue }
    @shelve(line)
    @counters[Int(line.department)].papered.push((line.item, line.cost))
  }

  lines = note.map(line => Delivered {
    department: line.department.title,
    item: @spelled(line.item),
    quantity: line.quantity,
    unit_cost: Money(line.cost),
  })

  @enter(:delivery(Delivery {
    supplier: "Bell",
    number: "{@stored.size}",
    day: samples.day(@today),
    time: @now(),
    place,
    lines,
  }))
}

// The range supposes that such goods cost what some paper says, and at least half the most.
fn World.deliver_and_lose_note(edit self, note: Note) {
  var lines = List<Estimate>()
  for line in note {
    papered = @counters[Int(line.department)].papered
    (_, cost) = papered.first_where(each => each.0 == line.item and each.1 >= 2) else continue
    @shelve(Line { ..line, cost })
    lines.push(Estimate {
      department: line.department.title,
      up_to: Money(line.quantity * cost + line.cost),
    })
  }

  if lines.is_empty() { return }
  @enter(:missing_note(MissingNote {
    supplier: "Bell",
    number: "{@stored.size}",
    day: samples.day(@today),
    time: @now(),
    lines,
  }))
}

// Goods at half the most that anything costs go straight on to the lock-up, at their true cost.
fn World.pass_on_and_lose_note(edit self, department: Department, item: Item, quantity: Few) {
  estimate = Estimate { department: department.title, up_to: Money(quantity * 2) }
  @enter(:missing_note(MissingNote {
    supplier: "Bell",
    number: "{@stored.size}",
    day: samples.day(@today),
    time: @now(),
    lines: [estimate],
  }))

  @enter(:removal(Removal {
    department: department.title,
    reference: "{@stored.size}",
    day: samples.day(@today),
    time: @now(),
    lines: [Goods { item: @spelled(item), quantity, unit_cost: 2 }],
  }))
}

fn World.sell(edit self, department: Department, basket: Basket, margin: Margin, keeps_roll: Bool) {
  var lines = List<Sold>()
  for (item, wanted) in basket {
    costs = @unshelve(department, item, wanted)
    paid = Money.units(costs.sum() * (100 + department.least_margin + margin))
    @counters[Int(department)].till += paid
    if not costs.is_empty() {
      lines.push(Sold { item: @spelled(item), quantity: costs.size, amount: paid })
    }
  }

  if not keeps_roll or lines.is_empty() { return }
  @counters[Int(department)].has_roll = true
  @wait_for_till()
  @enter(:item_sales(ItemSales {
    department: department.title,
    reference: "{@stored.size}",
    day: samples.day(@today),
    time: @now(),
    lines,
  }))
}

fn World.take_away(edit self, department: Department, basket: Basket, most_stated: Cost) {
  var lines = List<Goods>()
  for (item, wanted) in basket {
    for same in @unshelve(department, item, wanted).chunks_by(cost => cost) {
      if same[0] > most_stated and @fire is none { @is_honest = false }
      lines.push(Goods {
        item: @spelled(item),
        quantity: same.size,
        unit_cost: Money(min(same[0], most_stated)),
      })
    }
  }

  @enter(:removal(Removal {
    department: department.title,
    reference: "{@stored.size}",
    day: samples.day(@today),
    time: @now(),
    lines,
  }))
}

fn World.read_till(edit self, department: Department, fate: Till) {
  Counter { till, has_roll, is_till_read, .. } = copy @counters[Int(department)]
  @counters[Int(department)].is_till_read = true
  is_sunday = @today.floor_mod(7) == 0
  if is_till_read or (is_sunday and till == 0 and not has_roll) { return }
  if @fire is none { @counters[Int(department)].taken[@today] = till }

  // An estimate can only hold a day that's like one that survives, so an older one stands in. With
  // no roll, nothing would show that the shop had opened on a Sunday.
  is_lost = fate is :lost and till > 0 and (has_roll or not is_sunday)
  day = samples.day(if is_lost { -10 - @stored.size } else { @today })
  @wait_for_till()
  @enter(:takings(Takings { department: department.title, day, time: @now(), amount: till }))

  // Whatever the till takes later is entered too.
  if is_lost and @fire is none { @counters[Int(department)].is_till_read = false }
}

fn World.close(edit self, fate: Till, counted: Department?) {
  for department in Department.all { @read_till(department, fate) }
  if counted is some(department) { @count(department, @now()) }
  for edit counter in @counters {
    (counter.till, counter.has_roll, counter.is_till_read) = (0, false, false)
  }

  (@today, @second) = (@today + 1, 0)
}

fn World.burn(edit self) {
  if @fire is not none { return }
  @fire = Fire { day: samples.day(@today), time: @now() }
  for edit counter in @counters {
    counter.stock_at_fire =
      Money(counter.shelves.values().sum(units => units.map(cost => cost).sum()))
  }
}

fn World.exclude(edit self, record: Int?, department: Text?, amount: Money?, is_lifted: Bool) {
  lifted_at: Moment? = if is_lifted { Moment.epoch() } else { none }
  @exclusions.push(Exclusion {
    id: @exclusions.size + 1,
    record,
    department,
    amount,
    reason: "Disputed",
    made_by: 3,
    made_at: Moment.epoch(),
    lifted_by: lifted_at.map(_ => 3),
    lifted_at,
    lift_reason: lifted_at.map(_ => "Satisfied"),
  })
}

// Enters one paper of each kind, for things that never happened, and strikes them all out.
fn World.enter_falsely(edit self, struck: Struck) {
  for record in [
    samples.count(@today, [samples.tea(99, 7)]),
    samples.delivery("X", @today, samples.tea(99, 7)),
    samples.missing_note("Y", @today, 99),
    samples.removal(@today, samples.tea(1, 7)),
    samples.sale(@today, "Tea", 1, 7),
    samples.takings(@today, 99),
    samples.total(@today - 2, @today, 999),
    samples.markup(900),
    samples.salvage("Z", 7),
    samples.salvage_sale("W", 9, 2),
  ] {
    @enter(record, struck is :voided)
    if struck is :excluded { @exclude(@stored.size, none, none, false) }
  }
}

fn World.happen(edit self, event: Event) {
  match event {
    :deliver(note) => @deliver(note, :shop)
    :deliver_elsewhere(note) => @deliver(note, :elsewhere)
    :deliver_and_lose_note(note) => @deliver_and_lose_note(note)
    :pass_on_and_lose_note(department, item, few) => @pass_on_and_lose_note(department, item, few)
    :sell_by_item(department, basket, margin) => @sell(department, basket, margin, true)
    :sell(department, basket, margin) => @sell(department, basket, margin, false)
    :take_away(department, basket) => @take_away(department, basket, 4)
    :take_away_and_understate(department, basket, stated) => @take_away(department, basket, stated)
    :count_elsewhere(department) => @enter(:count(Count {
      department: department.title,
      day: samples.day(@today),
      time: @now(),
      place: :elsewhere,
      lines: [samples.tea(99, 7)],
    }))
    :count_while_open(department) => @count(department, @now())
    :close(fate) => @close(fate, none)
    :close_and_count(department) => @close(:kept, department)
    :fire_while_open(fate) => if @fire is none {
      // The takings are entered with the time of the fire.
      second = copy @second
      for department in Department.all {
        @read_till(department, fate)
        @second = second
      }

      @burn()
    }
    :salvage(department, value) => {
      @salvaged += Money(value)
      @enter(samples.salvage("{@stored.size}", Money(value), department.title))
    }
    :sell_salvage(department, price, costs) => {
      if price > costs { @salvaged += Money(price - costs) }
      @enter(samples.salvage_sale("{@stored.size}", Money(price), Money(costs), department.title))
    }
    :enter_falsely(struck) => @enter_falsely(struck)
    :exclude_and_lift => {
      @exclude(@stored.size, none, none, true)
      @exclude(none, "Grocery", 5, true)
    }
    :exclude_amount(department, few) => {
      @counters[Int(department)].excluded += Money(few * 5)
      @exclude(none, department.title, Money(few * 5), false)
    }
  }
}
