// Salvage reduces the claim exactly once, whether a lot is valued or sold.
part of loss

// A lot takes its value off both figures, no more and no less, until they reach zero.
pub proof fn salvage_comes_off_once(
  shop: Shop,
  disallowed: [Disallowed],
  without: [Filed],
  extra: Filed,
  at: Int,
  with_it: [Filed],
) {
  require adds(without, extra, at, with_it) and extra.status is :standing

  claim if extra.record is :salvage(lot)
      and assess(shop, without, disallowed) returns before
      and assess(shop, with_it, disallowed) returns after {
    after.loss.low == max(before.loss.low - lot.value, 0)
      and after.loss.high == max(before.loss.high - lot.value, 0)
  }
}

// A lot that's sold takes its proceeds off both figures, until they reach zero, and moves no stock.
pub proof fn proceeds_come_off_once(
  shop: Shop,
  disallowed: [Disallowed],
  without: [Filed],
  extra: Filed,
  at: Int,
  with_it: [Filed],
) {
  require adds(without, extra, at, with_it) and extra.status is :standing

  claim if extra.record is :salvage_sale(sale)
      and assess(shop, without, disallowed) returns before
      and assess(shop, with_it, disallowed) returns after {
    proceeds = if sale.costs > sale.price { 0 } else { sale.price - sale.costs }
    after.salvage == before.salvage + proceeds
      and after.loss.low == max(before.loss.low - proceeds, 0)
      and after.loss.high == max(before.loss.high - proceeds, 0)
      and after.departments == before.departments
  }

  // Whatever it cost to sell, the loss is no more than without it, and all that came off for the
  // other lots still does. Nor does the family lose more than the buyer paid.
  claim if extra.record is :salvage_sale(sale)
      and assess(shop, without, disallowed) returns before
      and assess(shop, with_it, disallowed) returns after {
    before.salvage <= after.salvage
      and before.loss.low - sale.price <= after.loss.low <= before.loss.low
      and before.loss.high - sale.price <= after.loss.high <= before.loss.high
  }
}

// Salvage that's carted away doesn't come off a second time. Nor does any that goes through the
// till, by `nothing_enters_after_the_minute`.
pub proof fn nothing_is_removed_after_the_fire(
  shop: Shop,
  disallowed: [Disallowed],
  without: [Filed],
  extra: Filed,
  at: Int,
  with_it: [Filed],
) {
  require adds(without, extra, at, with_it)
  require extra.record is :removal(removal) and is_late(removal.day, removal.time, shop.fire)
  claim if assess(shop, without, disallowed) returns before
      and assess(shop, with_it, disallowed) returns after {
    after == before
  } by {
    left_out_is_not_read(without, extra, at, with_it, shop.fire)
  }
}
