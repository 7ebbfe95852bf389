// What an exclusion does to the figures. That each stays visible, with its reason, is claimed in
// dossier.stet, on `Dossier.report`.
part of dossier

// Each of these compares a dossier `without` some exclusion to the same claim `with_it`.
spec fn adds(without: [Exclusion], extra: Exclusion, at: Int, with_it: [Exclusion]) -> Bool {
  0 <= at <= without.size and with_it == without[..at] + [extra] + without[at..]
}

pub proof fn lifted_exclusion_changes_nothing(
  shop: Shop,
  stored: List<Stored>,
  without: List<Exclusion>,
  extra: Exclusion,
  at: Int,
  with_it: List<Exclusion>,
) {
  require adds(without, extra, at, with_it) and extra.lifted_at is not none
  claim if of(shop, stored, without).report() returns before
      and of(shop, stored, with_it).report() returns after {
    after.figures.value == before.figures.value
  } by {
    prove with_it.filter_map(to_take_off) == without.filter_map(to_take_off)
    prove every id: Int { is_excluded(id, with_it) == is_excluded(id, without) }
    prove of(shop, stored, with_it).records == of(shop, stored, without).records
  }
}

// Excluding a record is the same as never entering it, and so leaves the `others` alone.
pub proof fn exclusion_takes_out_just_its_record(
  shop: Shop,
  stored: List<Stored>,
  others: List<Stored>,
  without: List<Exclusion>,
  extra: Exclusion,
  at: Int,
  with_it: List<Exclusion>,
) {
  require adds(without, extra, at, with_it) and extra.lifted_at is none and extra.amount is none
  require others == stored.filter(each => extra.record != each.id)
  claim if of(shop, others, without).report() returns never_entered
      and of(shop, stored, with_it).report() returns excluded {
    excluded.figures.value == never_entered.figures.value
  } by {
    same_records_stand(stored, without, extra, at, with_it)
    prove with_it.filter_map(to_take_off) == without.filter_map(to_take_off)
    spec all = of(shop, stored, with_it).records
    spec rest = of(shop, others, without).records
    loss.same_standing_same_loss(shop, without.filter_map(to_take_off), all, rest)
  }
}

proof fn same_records_stand(
  stored: [Stored],
  without: [Exclusion],
  extra: Exclusion,
  at: Int,
  with_it: [Exclusion],
) {
  require adds(without, extra, at, with_it) and extra.lifted_at is none
  claim loss.standing(stored.map(each => with_status(each, with_it))) == loss.standing(
    stored.filter(each => extra.record != each.id).map(each => with_status(each, without))
  )

  prove every id: Int {
    is_excluded(id, with_it) == (extra.record == id or is_excluded(id, without))
  }

  if stored.size > 0 {
    same_records_stand(stored[..stored.size - 1], without, extra, at, with_it)
  }
}
