// Goods that were delivered after the fire, held elsewhere or taken away before it never enter the
// loss. Nor does any paper that's timed after the fire's minute.
part of loss

// ## Goods that came late, or were held elsewhere

spec fn is_late(day: Date, time: TimeOfDay?, fire: Fire) -> Bool {
  day > fire.day or (day == fire.day and time is some(clock) and clock >= fire.time)
}

spec fn is_past_the_minute(day: Date, time: TimeOfDay?, fire: Fire) -> Bool {
  day > fire.day
    or (day == fire.day
      and time is some(clock)
      and clock.hour * 60 + clock.minute > fire.time.hour * 60 + fire.time.minute)
}

// No paper of any kind that's timed after the minute of the fire changes a figure.
pub proof fn nothing_enters_after_the_minute(
  shop: Shop,
  disallowed: [Disallowed],
  without: [Filed],
  extra: Filed,
  at: Int,
  with_it: [Filed],
) {
  require adds(without, extra, at, with_it)
  require match extra.record {
    :count(count) => is_past_the_minute(count.day, count.time, shop.fire)
    :delivery(note) => is_past_the_minute(note.day, note.time, shop.fire)
    :missing_note(note) => is_past_the_minute(note.day, note.time, shop.fire)
    :removal(removal) => is_past_the_minute(removal.day, removal.time, shop.fire)
    :item_sales(roll) => is_past_the_minute(roll.day, roll.time, shop.fire)
    :takings(takings) => is_past_the_minute(takings.day, takings.time, shop.fire)
    :takings_total(total) => is_past_the_minute(total.to, total.time, shop.fire)
    :markup(_) | :salvage(_) | :salvage_sale(_) => false
  }

  claim if assess(shop, without, disallowed) returns before
      and assess(shop, with_it, disallowed) returns after {
    after == before
  } by {
    left_out_is_not_read(without, extra, at, with_it, shop.fire)
  }
}

// Goods that weren't in the shop when it burned change no figure, not even through their prices.
pub proof fn absent_goods_never_enter(
  shop: Shop,
  disallowed: [Disallowed],
  without: [Filed],
  extra: Filed,
  at: Int,
  with_it: [Filed],
) {
  require adds(without, extra, at, with_it)
  require match extra.record {
    :delivery(note) => note.place is :elsewhere or is_late(note.day, note.time, shop.fire)
    :missing_note(note) => is_late(note.day, note.time, shop.fire)
    :count(count) => count.place is :elsewhere or is_late(count.day, count.time, shop.fire)
    else => false
  }

  claim if assess(shop, without, disallowed) returns before
      and assess(shop, with_it, disallowed) returns after {
    after == before
  } by {
    left_out_is_not_read(without, extra, at, with_it, shop.fire)
  }
}

// ## Goods that were taken away

// Whatever cost is stated for removed goods, no line of a count or a note is in the loss for more
// units than there are of its item left. So an item that was all taken away adds nothing. Missing
// notes may add their own amount to the high figure, and excuse as much again.
pub proof fn removed_goods_never_enter(
  shop: Shop,
  disallowed: [Disallowed],
  all: [Filed],
  which: Int,
  days: [Date],
  moved: List<Movements>,
) {
  // `days` are those of department `which`, and `moved` is what its records say of each.
  require 0 <= which < shop.departments.size

  spec department = shop.departments[which]
  spec records = for_book(all, shop.fire)
  spec splits = sharing.share_out(records, shop)
  spec shares = terms.shares_for(splits, department)

  require terms.are_book_days(days, records, shares, department, shop.fire)
  require book.are_movements(moved, records, department, days)

  spec limit = removals.most_left(terms.counted(records, department), moved)
  claim if assess(shop, all, disallowed) returns figures {
    figures.departments.get(which) is some(shown)
      and shown.claimable.low <= limit
      and shown.claimable.high <= limit + 2 * moved.sum(day => day.without_note)
      and figures.loss.low <= figures.departments.sum(each => each.claimable.low)
      and figures.loss.high <= figures.departments.sum(each => each.claimable.high)
  } by {
    stock_is_what_stayed(
      records,
      shares,
      department,
      shop,
      book.roll_forward(department, records, splits, shop),
      days,
      moved,
    )
  }
}
