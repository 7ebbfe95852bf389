// The steps from a record that's left out to the same loss, for several of the claims in rules/.
part of loss

// The proofs that use this can find it by themselves, but only after a long search.
proof fn left_out_is_not_read(
  without: [Filed],
  extra: Filed,
  at: Int,
  with_it: [Filed],
  fire: Fire,
) {
  require adds(without, extra, at, with_it) and extra.left_out(fire) is not none
  claim with_it.filter(filed => is_for_book(filed, fire))
    == without.filter(filed => is_for_book(filed, fire))
  claim with_it.sum(filed => salvage_value(filed)) == without.sum(filed => salvage_value(filed))
}

proof fn only_standing_is_read(records: [Filed], fire: Fire) {
  claim records.filter(filed => is_for_book(filed, fire))
    == standing(records).filter(filed => is_for_book(filed, fire))
  claim records.sum(filed => salvage_value(filed))
    == standing(records).sum(filed => salvage_value(filed))
}
