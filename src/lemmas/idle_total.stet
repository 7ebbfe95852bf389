// The steps from a total that disagrees to the same loss, for `disagreeing_total_changes_nothing`.
part of loss

// ## The other totals

spec fn has_same_tills(a: [Filed], b: [Filed], fire: Fire) -> Bool {
  every till: Till {
    terms.all_takings(a, till) == terms.all_takings(b, till)
      and terms.all_sold(a, till) == terms.all_sold(b, till)
  }
    and every name: Str {
      terms.whole_days(a, name, fire) == terms.whole_days(b, name, fire)
    }
}

proof fn same_rest(total: TakingsTotal, a: [Filed], b: [Filed], shop: Shop) {
  require has_same_tills(a, b, shop.fire)
  claim terms.known_in(total, a) == terms.known_in(total, b)
  claim terms.open_in(total, a, shop) == terms.open_in(total, b, shop)
}

proof fn same_shares(
  before: Split,
  after: Split,
  filed: Filed,
  a: [Filed],
  b: [Filed],
  shop: Shop,
) {
  require has_same_tills(a, b, shop.fire)
  require sharing.is_split_of(before, filed, a, shop) and sharing.is_split_of(after, filed, b, shop)
  claim after.shares == before.shares

  if filed.record is :takings_total(total) {
    same_rest(total, a, b, shop)
    spec open = terms.open_in(total, a, shop)
    prove terms.weights(a, open, shop.fire) == terms.weights(b, open, shop.fire)
  }
}

proof fn empty_split_adds_nothing(before: [Split], after: [Split], at: Int, name: Str) {
  require 0 <= at <= before.size and after.size == before.size + 1 and after[at].shares.is_empty()
  require every i, split in before {
    after[if i < at { i } else { i + 1 }].shares == split.shares
  }

  claim terms.shares_for(after, name) == terms.shares_for(before, name)

  if at < before.size {
    empty_split_adds_nothing(before[..before.size - 1], after[..before.size], at, name)
  } else {
    same_splits(before, after[..at], name)
  }
}

proof fn same_splits(before: [Split], after: [Split], name: Str) {
  require after.size == before.size and every i, split in before { after[i].shares == split.shares }
  claim terms.shares_for(after, name) == terms.shares_for(before, name)

  if before.size > 0 {
    same_splits(before[..before.size - 1], after[..after.size - 1], name)
  }
}

spec fn are_splits(splits: [Split], records: [Filed], shop: Shop) -> Bool {
  splits.size == terms.totals(records).size and every at, split in splits {
    sharing.is_split_of(split, terms.totals(records)[at], records, shop)
  }
}

proof fn no_share_changes(
  earlier: [Filed],
  extra: Filed,
  later: [Filed],
  a: [Filed],
  b: [Filed],
  before: [Split],
  after: [Split],
  shop: Shop,
) {
  require a == earlier + later and b == earlier + [extra] + later
  require extra.record is :takings_total(total) and terms.disagrees(total, a, shop)
  require are_splits(before, a, shop) and are_splits(after, b, shop)
  claim every name: Text {
    terms.shares_for(after, name) == terms.shares_for(before, name)
  } by {
    empty_split_adds_nothing(before, after, terms.totals(earlier).size, name)
  }

  spec at = terms.totals(earlier).size
  if extra.record is :takings_total(total) { same_rest(total, a, b, shop) }
  prove every i, split in before {
    after[if i < at { i } else { i + 1 }].shares == split.shares
  } by {
    spec moved = if i < at { i } else { i + 1 }
    same_shares(split, after[moved], terms.totals(a)[i], a, b, shop)
  }
}

// ## The books

proof fn books_ignore_a_total(
  earlier: [Filed],
  extra: Filed,
  later: [Filed],
  department: Str,
  fire: Fire,
) {
  require extra.record is :takings_total(_)

  spec a = earlier + later
  spec b = earlier + [extra] + later
  claim reads_the_same(a, b, department, fire)

  prove every day: Date {
    has_same_goods(a, b, department, day) and has_same_till(a, b, department, day)
  } by {
    insertion(earlier, extra, later, department, day)
  }
}

proof fn same_figures(
  shop: Shop,
  disallowed: [Disallowed],
  a: [Filed],
  b: [Filed],
  splits: [Split],
  new_splits: [Split],
  before: Assessment,
  after: Assessment,
) {
  require is_totaled(before, shop, a, splits, disallowed)
    and is_totaled(after, shop, b, new_splits, disallowed)
  require before.salvage == after.salvage
  require every name: Text { reads_the_same(a, b, name, shop.fire) }
  require every name: Text {
    terms.shares_for(new_splits, name) == terms.shares_for(splits, name)
  }

  claim has_same_figures(before, after)

  prove every i, name in shop.departments {
    after.departments[i].stock == before.departments[i].stock
      and after.departments[i].claimable == before.departments[i].claimable
  } by {
    same_stock(
      a,
      b,
      terms.shares_for(splits, name),
      name,
      shop,
      book.roll_forward(name, a, splits, shop),
      book.roll_forward(name, b, new_splits, shop),
    )
  }
}
