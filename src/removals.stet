// What the goods were worth that left a department unsold. Whatever part of their cost isn't taken
// off would stay in the loss, so the cost that the family states is held against what came in.
part lemmas/shelves

import ./money { Money, Range, between, exactly }
import ./papers { Movements }
import ./records { Goods, Quantity, UnitCost }
import ./spelling
import ./terms

// Some units of an item that came in at one price.
data Batch { quantity: Quantity, unit_cost: UnitCost }

fn is_cheaper(a: Batch, b: Batch) -> Bool { a.unit_cost < b.unit_cost }

// The units of one item that have come in and haven't been removed. Nobody knows which ones a
// removal took, so it's taken to be the cheapest. Sales are left out for the same reason.
type Shelf {
  batches: Heap<Batch> = Heap(),
  held: Money = 0,  // What the batches cost.
  least_cost: Money? = none,

  // What the removed units cost, less what they've been valued at. Any part of that value that's
  // beyond all that had come in is moved to `unbacked`.
  undervalued: Money = 0,
  unbacked: Money = 0,
}
  claim @held == @batches.items().sum(batch => batch.unit_cost * batch.quantity)

fn Shelf.receive(edit self, goods: Goods) {
  claim @units() == (old self).units() + goods.quantity and @undervalued == old @undervalued
  claim @cost() == (old self).cost() + goods.unit_cost * goods.quantity
  claim every most in 0..=100_000 {
    @capped(most) == (old self).capped(most) + goods.unit_cost * min(goods.quantity, most)
  }

  @batches.push(Batch { quantity: goods.quantity, unit_cost: goods.unit_cost }, is_cheaper)
  @held += goods.unit_cost * goods.quantity
  @least_cost = min(@least_cost else goods.unit_cost, goods.unit_cost)
}

// Returns the goods' stated cost, at no less than the least that the item has cost.
fn Shelf.remove(edit self, goods: Goods) -> Money {
  claim result >= goods.unit_cost * goods.quantity
  claim @units() == max((old self).units() - goods.quantity, 0)
  claim @cost() + @undervalued == (old self).cost() + old @undervalued - result
  claim every most in 0..=100_000 { @capped(most) <= (old self).capped(most) }

  var wanted: Int = goods.quantity
  while wanted > 0 {
    invariant wanted >= 0 and @units() - wanted == (old self).units() - goods.quantity
    invariant @cost() + @undervalued == (old self).cost() + old @undervalued and @held == @cost()
    invariant every most in 0..=100_000 { @capped(most) <= (old self).capped(most) }

    batch = @batches.pop(is_cheaper) else break
    taken = min(wanted, batch.quantity)
    if taken < batch.quantity {
      @batches.push(Batch { ..batch, quantity: batch.quantity - taken }, is_cheaper)
    }

    @held -= batch.unit_cost * taken
    @undervalued += batch.unit_cost * taken
    wanted -= taken
  }

  stated = max(goods.unit_cost, @least_cost else 0) * goods.quantity
  @undervalued -= stated
  stated
}

// Returns how far the removals so far fall short of the least that they can have cost, and the
// change in `unbacked`, which is used to make that up first.
fn Shelf.make_up(edit self) -> (Money, Money) {
  (under, over) = (max(@undervalued, 0), max(-@undervalued - @held, 0))
  used = min(under, @unbacked)
  @undervalued += over - under
  @unbacked += over - used
  (under - used, over - used)
}

type Shelves { items: Map<Text, Shelf> = Map(), unbacked: Money = 0 }

fn Shelves.shelf_for(edit self, goods: Goods) -> edit Shelf {
  @items.get_or_insert(spelling.key(goods.item), Shelf {})
}

fn Shelves.receive(edit self, lines: [Goods]) {
  claim @have_received(old self, lines)

  for at, goods in lines {
    invariant @have_received(old self, lines[..at])

    @shelf_for(goods).receive(goods)
  }
}

// Returns what a day's removals are worth by the papers that survive. A shortfall is only made up
// once they're all in, so the order of their lines doesn't matter.
fn Shelves.remove(edit self, lines: [Goods]) -> Money {
  claim result >= terms.cost(lines) and @have_lost(old self, lines, result)
  claim every key: Text { @is_settled(key) or not (old self).is_settled(key) }
  claim if lines.is_empty() { @unbacked == old @unbacked and result == 0 }

  var stated: Money = 0, shortfall: Money = 0
  for at, goods in lines {
    invariant stated >= terms.cost(lines[..at]) and @have_lost(old self, lines[..at], stated)
    invariant every key: Text {
      @is_settled(key) == (old self).is_settled(key) or terms.units(lines[..at], key) > 0
    }

    stated += @shelf_for(goods).remove(goods)
  }

  for at, goods in lines {
    invariant shortfall >= 0 and @have_lost(old self, lines, stated + shortfall)
    invariant every key: Text {
      @is_settled(key) or not (old self).is_settled(key) or terms.units(lines[at..], key) > 0
    }

    (short, change) = @shelf_for(goods).make_up()
    shortfall += short
    @unbacked += change
  }

  stated + shortfall
}

pub spec fn arrived(counted: [Goods], days: [Movements]) -> [Goods] {
  counted + days.flat_map(day => day.delivered)
}

pub spec fn units_left(counted: [Goods], days: [Movements], key: Str) -> Int {
  claim result >= 0

  day = days.last() else return terms.units(counted, key)
  max(
    units_left(counted, days[..days.size - 1], key)
      + terms.units(day.delivered, key)
      - terms.units(day.removed, key),
    0,
  )
}

// The cost of what came in, counting no more of any line than there are units of its item left.
pub spec fn most_left(counted: [Goods], days: [Movements]) -> Money {
  arrived(counted, days).sum(
    goods => goods.unit_cost
      * min(goods.quantity, units_left(counted, days, spelling.key(goods.item)))
  )
}

// How far later removals could be stated too low, and the high figure not lose the difference.
// - `unbacked` is what earlier ones were valued at, beyond all that had come in of their items.
// - `excusable` is what the missing notes so far haven't yet excused.
pub data Leeway { unbacked: Money = 0, excusable: Money = 0 } where unbacked >= 0 and excusable >= 0

pub data Removed { value: Range, leeway: Leeway }  // The leeway is at the close of the day.

// Whether the last of these days' removals is at its stated cost in the high figure, or else no
// missing note has anything left to excuse it with.
spec fn is_excused(removed: [Removed], days: [Movements]) -> Bool {
  removed.last() is some(last)
    and days.last() is some(day)
    and (last.value.low == terms.cost(day.removed)
      or removed.sum(each => each.value.high) - removed.sum(each => each.value.low)
        == days.sum(each => each.without_note))
}

pub spec fn leeway_after(removed: [Removed]) -> Leeway { removed.last()?.leeway else Leeway {} }

// What came in, less the part of the removals' value that it backs.
pub spec fn value_left(counted: [Goods], days: [Movements], removed: [Removed]) -> Money {
  terms.cost(arrived(counted, days))
    - removed.sum(each => each.value.high)
    + leeway_after(removed).unbacked
}

// Whether a day that removes nothing leaves the leeway alone, except that a note may add to it.
pub spec fn is_undisturbed(was: Leeway, now: Leeway) -> Bool {
  now.unbacked == was.unbacked and now.excusable >= was.excusable
}

// Returns the value of each day's removals. It's a range only if they were stated too low for the
// papers that survive, and cheaper goods may have come on a note that's missing. Such a note
// excuses no more than its own amount, or one for a penny could hide any removal.
pub fn values(counted: [Goods], days: [Movements]) -> List<Removed> {
  claim result.size == days.size

  // No more stays in stock than the units that weren't removed, and no stated cost is lowered.
  spec are_notes_sound = every day in days { day.without_note >= 0 }
  claim if are_notes_sound {
    value_left(counted, days, result) <= most_left(counted, days)
      and result.sum(each => each.value.high)
          - result.sum(each => each.value.low)
          + leeway_after(result).excusable
        <= days.sum(day => day.without_note)
      and every at, day in days { result[at].value.low >= terms.cost(day.removed) }
  }

  // Whatever is removed beyond all that came in is unbacked, and only a removal uses up leeway.
  claim if are_notes_sound {
    every at in 0..days.size {
      value_left(counted, days[..at + 1], result[..at + 1]) >= 0
        and (is_undisturbed(leeway_after(result[..at]), result[at].leeway)
          or not days[at].removed.is_empty())
    }
  }

  // The high figure loses more than the stated cost only once the notes so far are used up.
  claim if are_notes_sound {
    every at in 0..days.size { is_excused(result[..at + 1], days[..at + 1]) }
  }

  // Most departments have none, and needn't pay for following their units.
  if days.all(day => day.removed.is_empty()) {
    proof all_is_left(counted, days)
    return List.filled(days.size, Removed { value: exactly(0), leeway: Leeway {} })
  }

  var shelves = Shelves {}, excusable: Money = 0, removed = List<Removed>()
  shelves.receive(counted)
  for at, day in days {
    invariant removed.size == at and shelves.are_after(counted, days[..at])
    invariant if are_notes_sound {
      excusable >= 0
        and shelves.value()
          == terms.cost(arrived(counted, days[..at])) - removed.sum(each => each.value.high)
        and removed.sum(each => each.value.high) - removed.sum(each => each.value.low) + excusable
          == days[..at].sum(each => each.without_note)
        and every i in 0..at { removed[i].value.low >= terms.cost(days[i].removed) }
        and every i in 0..at { is_excused(removed[..i + 1], days[..i + 1]) }
    }

    invariant leeway_after(removed) == Leeway { unbacked: shelves.unbacked, excusable }
    invariant if are_notes_sound {
      every i in 0..at {
        value_left(counted, days[..i + 1], removed[..i + 1]) >= 0
          and (is_undisturbed(leeway_after(removed[..i]), removed[i].leeway)
            or not days[i].removed.is_empty())
      }
    }

    spec at_dawn = shelves
    shelves.receive(day.delivered)
    excusable += day.without_note

    spec stocked = shelves
    worth = shelves.remove(day.removed)
    stated = day.removed.sum(goods => goods.unit_cost * goods.quantity)
    excused = min(worth - stated, excusable)
    excusable -= excused
    leeway = Leeway { unbacked: shelves.unbacked, excusable }
    removed.push(Removed { value: between(worth - excused, worth), leeway })
    proof one_more_day(at_dawn, stocked, shelves, worth, counted, days[..at + 1])
    proof value_is_within_limit(shelves, counted, days[..at + 1])
  }

  proof value_is_within_limit(shelves, counted, days)
  removed
}
