// A simulated grocery, whose true stock is known. It trades from its count until after the fire,
// and only some of its papers survive. Nothing here calls the code that works out a loss.
import ./money { Money }
import ./records { Delivery, Goods, Record }
import ./samples

pub type Item = tea | rice
pub type Few = Int where 1 <= it <= 9
pub type Cost = Int where 1 <= it <= 4
pub type Margin = Int where 25 <= it <= 50

pub type Event =
  | deliver(Item, Few, Cost)
  | deliver_elsewhere(Item, Few, Cost)
  | deliver_and_lose_note(Item, Few)
  | sell_by_item(Item, Few, Margin)
  | sell(Item, Few, Margin)
  | take_away(Item, Few)
  | close
  | close_and_lose_takings

const counted_cost = 2

pub type Grocery {
  pub readonly papers: List<Record> = [],
  pub readonly stock_at_fire: Money = 0,
  shelves: Map<Item, Deque<Int>> = Map(),  // The cost of each unit, oldest first.
  today: Int = 1,
  till: Money = 0,
}

// The count is on day 0, the fire follows day 6, and whatever is left of `events` comes after it.
pub fn trade(events: [Event]) -> Grocery {
  var grocery = Grocery {}
  lines = Item.all.map(item => grocery.shelve(item, 9, counted_cost))
  grocery.papers.extend([samples.count(0, lines), samples.markup(25), samples.markup(50)])
  for event in events { grocery.happen(event) }
  while grocery.today <= 6 { grocery.happen(:close) }
  grocery
}

fn Grocery.shelve(edit self, item: Item, quantity: Few, cost: Cost) -> Goods {
  for _ in 0..quantity { @shelves.get_or_insert(item, Deque()).push_back(cost) }
  Goods { item: item.name, quantity, unit_cost: Money(cost) }
}

// Returns the cost of each unit, of which there may be fewer than were wanted.
fn Grocery.unshelve(edit self, item: Item, wanted: Few) -> List<Int> {
  var costs = List<Int>()
  for _ in 0..wanted {
    costs.push(@shelves.get_or_insert(item, Deque()).pop_front() else break)
  }

  costs
}

fn Grocery.happen(edit self, event: Event) {
  number = "{@papers.size}"
  match event {
    :deliver(item, quantity, cost) => {
      goods = @shelve(item, quantity, cost)
      @papers.push(samples.delivery(number, @today, goods))
    }
    :deliver_elsewhere(item, quantity, cost) => {
      note =
        samples.note(number, @today, Goods { item: item.name, quantity, unit_cost: Money(cost) })
      @papers.push(:delivery(Delivery { ..note, place: :elsewhere }))
    }
    :deliver_and_lose_note(item, quantity) => {
      _ = @shelve(item, quantity, counted_cost)
      @papers.push(samples.missing_note(number, @today, Money(quantity * counted_cost)))
    }
    :sell_by_item(item, wanted, margin) | :sell(item, wanted, margin) => {
      costs = @unshelve(item, wanted)
      paid = Money.units(costs.sum() * (100 + margin))
      @till += paid
      if event is :sell_by_item(_, _, _) and not costs.is_empty() {
        @papers.push(samples.sale(@today, item.name, costs.size, paid))
      }
    }
    :take_away(item, wanted) => for cost in @unshelve(item, wanted) {
      @papers.push(samples.removal(@today, Goods {
        item: item.name,
        quantity: 1,
        unit_cost: Money(cost),
      }))
    }
    :close | :close_and_lose_takings => {
      // An estimate can only hold a day that's like one that survives, so an older one stands in.
      is_lost = event is :close_and_lose_takings and @till > 0
      @papers.push(samples.takings(if is_lost { -@today } else { @today }, @till))
      if @today == 6 {
        @stock_at_fire = Money(@shelves.values().sum(units => units.map(cost => cost).sum()))
      }

      @today += 1
      @till = 0
    }
  }
}
