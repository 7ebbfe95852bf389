// A record that's voided or excluded changes no figure, and nor does a total that disagrees.
part of loss

// ## Voided and excluded records

pub proof fn only_standing_records_count(
  shop: Shop,
  disallowed: [Disallowed],
  without: [Filed],
  extra: Filed,
  at: Int,
  with_it: [Filed],
) {
  require adds(without, extra, at, with_it) and extra.status is not :standing
  claim if assess(shop, without, disallowed) returns before
      and assess(shop, with_it, disallowed) returns after {
    after == before
  } by {
    left_out_is_not_read(without, extra, at, with_it, shop.fire)
  }
}

pub spec fn standing(records: [Filed]) -> [Filed] {
  records.filter(filed => filed.status is :standing)
}

// The figures depend on the standing records alone, however many others there are.
pub proof fn same_standing_same_loss(shop: Shop, disallowed: [Disallowed], a: [Filed], b: [Filed]) {
  require standing(a) == standing(b)
  claim if assess(shop, a, disallowed) returns first
      and assess(shop, b, disallowed) returns second {
    first == second
  }

  only_standing_is_read(a, shop.fire)
  only_standing_is_read(b, shop.fire)
}

// ## Totals

// A total that disagrees with the other records changes no figure, in any department.
pub proof fn disagreeing_total_changes_nothing(
  shop: Shop,
  disallowed: [Disallowed],
  without: [Filed],
  extra: Filed,
  at: Int,
  with_it: [Filed],
) {
  require adds(without, extra, at, with_it)
  require extra.record is :takings_total(total)
    and terms.disagrees(total, for_book(without, shop.fire), shop)

  claim if assess(shop, without, disallowed) returns before
      and assess(shop, with_it, disallowed) returns after {
    has_same_figures(before, after)
  } by {
    spec a = for_book(without, shop.fire)
    spec b = for_book(with_it, shop.fire)
    spec earlier = for_book(without[..at], shop.fire)
    spec later = for_book(without[at..], shop.fire)
    prove without == without[..at] + without[at..]
    prove a == earlier + later
    prove b == earlier + for_book([extra], shop.fire) + later
    prove assess(shop, with_it, disallowed).salvage == assess(shop, without, disallowed).salvage
    if is_for_book(extra, shop.fire) {
      prove b == earlier + [extra] + later
      spec splits = sharing.share_out(a, shop)
      spec new_splits = sharing.share_out(b, shop)
      no_share_changes(earlier, extra, later, a, b, splits, new_splits, shop)
      prove every name: Text { reads_the_same(a, b, name, shop.fire) } by {
        books_ignore_a_total(earlier, extra, later, name, shop.fire)
      }

      same_figures(
        shop,
        disallowed,
        a,
        b,
        splits,
        new_splits,
        assess(shop, without, disallowed),
        assess(shop, with_it, disallowed),
      )
    } else {
      prove a == b
    }
  }
}

spec fn has_same_figures(before: Assessment, after: Assessment) -> Bool {
  after.loss == before.loss
    and after.claimable == before.claimable
    and after.departments.size == before.departments.size
    and every at, shown in after.departments {
      shown.stock == before.departments[at].stock
        and shown.claimable == before.departments[at].claimable
    }
}
