// The steps from what's on each shelf to the limit that `values` claims.
part of removals

spec fn Shelf.units(self) -> Int { @batches.items().sum(batch => batch.quantity) }

spec fn Shelf.cost(self) -> Money {
  @batches.items().sum(batch => batch.unit_cost * batch.quantity)
}

// What the shelf's units cost, counting no more than `most` of each batch. No batch has over
// 100,000.
spec fn Shelf.capped(self, most: Int) -> Money {
  @batches.items().sum(batch => batch.unit_cost * min(batch.quantity, most))
}

spec fn capped_cost(lines: [Goods], key: Str, most: Int) -> Money {
  lines.sum(goods => if spelling.key(goods.item) == key {
    goods.unit_cost * min(goods.quantity, most)
  } else {
    0
  })
}

spec fn Shelves.units(self, key: Str) -> Int {
  if @items.get(key) is some(shelf) { shelf.units() } else { 0 }
}

spec fn Shelves.capped(self, key: Str, most: Int) -> Money {
  if @items.get(key) is some(shelf) { shelf.capped(most) } else { 0 }
}

// Whether an item's removals are valued at no less than its cheapest units, and no more than all.
spec fn Shelves.is_settled(self, key: Str) -> Bool {
  shelf = @items.get(key) else return true
  -shelf.cost() <= shelf.undervalued <= 0
}

// What came in, less what the removals have been valued at.
spec fn Shelves.value(self) -> Money {
  @items.entry_list().sum(entry => entry.value.cost() + entry.value.undervalued) - @unbacked
}

// Whether the shelves hold just the units that are left after these days, out of those that came.
spec fn Shelves.are_after(self, counted: [Goods], days: [Movements]) -> Bool {
  every key: Text {
    @units(key) == units_left(counted, days, key)
      and @is_settled(key)
      and every most in 0..=100_000 {
        @capped(key, most) <= capped_cost(arrived(counted, days), key, most)
      }
  }
}

spec fn Shelves.have_received(self, was: Shelves, lines: [Goods]) -> Bool {
  @value() == was.value() + terms.cost(lines) and @unbacked == was.unbacked and every key: Text {
    @units(key) == was.units(key) + terms.units(lines, key)
      and (@is_settled(key) or not was.is_settled(key))
      and every most in 0..=100_000 {
        @capped(key, most) == was.capped(key, most) + capped_cost(lines, key, most)
      }
  }
}

spec fn Shelves.have_lost(self, was: Shelves, lines: [Goods], valued_at: Money) -> Bool {
  @value() == was.value() - valued_at and every key: Text {
    @units(key) == max(was.units(key) - terms.units(lines, key), 0)
      and every most in 0..=100_000 { @capped(key, most) <= was.capped(key, most) }
  }
}

proof fn one_more_day(
  at_dawn: Shelves,
  stocked: Shelves,
  at_dusk: Shelves,
  valued_at: Money,
  counted: [Goods],
  days: [Movements],
) {
  require days.size > 0

  spec earlier = days[..days.size - 1]
  spec day = days[days.size - 1]

  require at_dawn.are_after(counted, earlier) and stocked.have_received(at_dawn, day.delivered)
  require at_dusk.have_lost(stocked, day.removed, valued_at)
  require every key: Text { at_dusk.is_settled(key) or not stocked.is_settled(key) }

  claim arrived(counted, days) == arrived(counted, earlier) + day.delivered
  claim at_dusk.are_after(counted, days)
}

// Each line belongs to one item, so the items' limits add up to no more than the whole one.
proof fn items_share_the_limit(
  counted: [Goods],
  days: [Movements],
  lines: [Goods],
  entries: [MapEntry<Text, Shelf>],
) {
  require every j in 0..entries.size {
    every i in 0..j { entries[i].key != entries[j].key }
  }

  require every entry in entries {
    entry.value.cost() + entry.value.undervalued
      <= capped_cost(lines, entry.key, min(units_left(counted, days, entry.key), 100_000))
  }

  claim entries.sum(entry => entry.value.cost() + entry.value.undervalued)
    <= share(counted, days, lines, entries)

  if entries.last() is some(last) {
    spec others = entries[..entries.size - 1]
    items_share_the_limit(counted, days, lines, others)
  }
}

// The part of the limit that's for the items among `entries`.
spec fn share(
  counted: [Goods],
  days: [Movements],
  lines: [Goods],
  entries: [MapEntry<Text, Shelf>],
) -> Money {
  lines.sum(goods => if is_among(entries, spelling.key(goods.item)) {
    goods.unit_cost * min(goods.quantity, units_left(counted, days, spelling.key(goods.item)))
  } else {
    0
  })
}

spec fn is_among(entries: [MapEntry<Text, Shelf>], key: Str) -> Bool {
  any entry in entries { entry.key == key }
}

proof fn value_is_within_limit(shelves: Shelves, counted: [Goods], days: [Movements]) {
  require shelves.are_after(counted, days)
  claim 0 <= shelves.value() + shelves.unbacked <= most_left(counted, days)

  spec lines = arrived(counted, days)
  spec entries = shelves.items.entry_list()

  // No batch is larger than all of its item's units, so capping the batches at that changes
  // nothing.
  prove every entry in entries {
    entry.value.cost() + entry.value.undervalued
      <= capped_cost(lines, entry.key, min(units_left(counted, days, entry.key), 100_000))
  }

  items_share_the_limit(counted, days, lines, entries)
}

proof fn all_is_left(counted: [Goods], days: [Movements]) {
  require every day in days { day.removed.is_empty() }
  claim most_left(counted, days) == terms.cost(arrived(counted, days))

  spec lines = arrived(counted, days)
  prove every goods in lines {
    units_left(counted, days, spelling.key(goods.item)) >= goods.quantity
  } by {
    no_unit_has_gone(counted, days, spelling.key(goods.item))
  }
}

proof fn no_unit_has_gone(counted: [Goods], days: [Movements], key: Str) {
  require every day in days { day.removed.is_empty() }
  claim units_left(counted, days, key) == terms.units(arrived(counted, days), key)

  if days.size > 0 { no_unit_has_gone(counted, days[..days.size - 1], key) }
}
