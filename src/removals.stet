// What the goods were worth that left a department unsold. Whatever part of their cost isn't taken
// off would stay in the loss, so the cost that the family states is held against what came in.
import unicode
import ./money { Money, Range, between, exactly }
import ./papers { Movements }
import ./records { Goods, Quantity, UnitCost }

data Lot { quantity: Quantity, unit_cost: UnitCost }

fn is_cheaper(a: Lot, b: Lot) -> Bool { a.unit_cost < b.unit_cost }

// The units of one item that have come in and haven't been removed. Nobody knows which ones a
// removal took, so it's taken to be the cheapest. Sales are left out for the same reason.
type Shelf {
  lots: Heap<Lot> = Heap(),
  least_cost: Money? = none,
  undervalued: Money = 0,  // What the removed units cost, less what they've been valued at.
}

fn Shelf.receive(edit self, goods: Goods) {
  @lots.push(Lot { quantity: goods.quantity, unit_cost: goods.unit_cost }, is_cheaper)
  @least_cost = min(@least_cost else goods.unit_cost, goods.unit_cost)
}

// Returns the goods' stated cost, at no less than the least that the item has cost.
fn Shelf.remove(edit self, goods: Goods) -> Money {
  var wanted: Int = goods.quantity
  while wanted > 0 {
    lot = @lots.pop(is_cheaper) else break
    taken = min(wanted, lot.quantity)
    if taken < lot.quantity {
      @lots.push(Lot { ..lot, quantity: lot.quantity - taken }, is_cheaper)
    }

    @undervalued += lot.unit_cost * taken
    wanted -= taken
  }

  stated = max(goods.unit_cost, @least_cost else 0) * goods.quantity
  @undervalued -= stated
  stated
}

// Returns how far the removals so far fall short of the least that they can have cost.
fn Shelf.make_up(edit self) -> Money {
  shortfall = max(@undervalued, 0)
  @undervalued -= shortfall
  shortfall
}

type Shelves { items: Map<Text, Shelf> = Map() }

fn Shelves.shelf_for(edit self, goods: Goods) -> edit Shelf {
  @items.get_or_insert(unicode.name_key(goods.item), Shelf {})
}

fn Shelves.receive(edit self, lines: [Goods]) {
  for goods in lines { @shelf_for(goods).receive(goods) }
}

// Returns what a day's removals are stated to be worth, and how far that falls short. It's only
// made up once they're all in, so the order of their lines doesn't matter.
fn Shelves.remove(edit self, lines: [Goods]) -> (Money, Money) {
  var stated: Money = 0, shortfall: Money = 0
  for goods in lines { stated += @shelf_for(goods).remove(goods) }
  for goods in lines { shortfall += @shelf_for(goods).make_up() }
  (stated, shortfall)
}

// Returns the value of each day's removals. It's a range only if they were stated too low for the
// papers that survive, and cheaper goods may have come on a note that's missing. Such a note
// excuses no more than its own amount, or one for a penny could hide any removal.
pub fn values(counted: [Goods], days: [Movements]) -> List<Range> {
  claim result.size == days.size

  // Most departments have none, and needn't pay for following their units.
  if days.all(day => day.removed.is_empty()) { return List.filled(days.size, exactly(0)) }

  var shelves = Shelves {}, excusable: Money = 0, removed = List<Range>()
  shelves.receive(counted)
  for day in days {
    shelves.receive(day.delivered)
    excusable += day.without_note

    (stated, shortfall) = shelves.remove(day.removed)
    excused = min(shortfall, excusable)
    excusable -= excused
    removed.push(between(stated + shortfall - excused, stated + shortfall))
  }

  removed
}
