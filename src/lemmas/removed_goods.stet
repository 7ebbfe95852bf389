// The steps from the value of a department's removals to its stock, for
// `removed_goods_never_enter`.
part of loss

proof fn stock_is_what_stayed(
  records: [Filed],
  shares: [Share],
  department: Str,
  shop: Shop,
  rolled: Book,
  days: [Date],
  moved: List<Movements>,
) {
  require book.is_written(rolled, records, shares, department, shop)
  require terms.are_book_days(days, records, shares, department, shop.fire)
    and book.are_movements(moved, records, department, days)

  spec counted = terms.counted(records, department)
  spec limit = removals.most_left(counted, moved)
  claim rolled.stock.low <= limit
    and rolled.stock.high <= limit + 2 * moved.sum(day => day.without_note)

  same_days(records, records, shares, department, shop.fire, days, rolled.dates())
  prove book.has_removals(rolled.days, counted, moved)

  spec values = removals.values(counted, moved)

  sales_only_lower(counted, rolled.days, moved, values)
}

spec fn is_moved(entry: Entry, moved: Movements, removed: removals.Removed) -> Bool {
  entry.delivered == terms.cost(moved.delivered)
    and entry.without_note == moved.without_note
    and moved.without_note >= 0
    and entry.removed == removed.value.high
    and entry.removed - entry.removed_in_doubt == removed.value.low
    and entry.leeway == removed.leeway
    and entry.sales.cost.low >= 0
}

proof fn sales_only_lower(
  counted: [Goods],
  entries: [Entry],
  moved: [Movements],
  values: [removals.Removed],
) {
  require entries.size == moved.size == values.size
  require every i in 0..moved.size { is_moved(entries[i], moved[i], values[i]) }
  require every i in 0..moved.size {
    removals.value_left(counted, moved[..i + 1], values[..i + 1]) >= 0
  }

  spec came_in = terms.cost(removals.arrived(counted, moved))
  spec high = book.high_after(terms.cost(counted), entries)
  claim book.low_after(terms.cost(counted), entries)
    <= came_in - values.sum(each => each.value.high)
  claim high.balance - high.dropped
    <= came_in + moved.sum(day => day.without_note) - values.sum(each => each.value.low)
  claim moved.sum(day => day.without_note) - values.sum(each => each.value.low)
    >= -values.sum(each => each.value.high)

  if moved.size > 0 {
    spec last = moved.size - 1
    sales_only_lower(counted, entries[..last], moved[..last], values[..last])
    prove moved[..last + 1] == moved and values[..last + 1] == values
    prove removals.value_left(counted, moved, values) >= 0
  }
}
