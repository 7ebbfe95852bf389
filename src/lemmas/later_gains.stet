// The steps from each day's high balance to the claim that earlier days leave later goods alone.
part of book

// Whether day number `at` used up none of the leeway.
spec fn is_calm(entries: [Entry], at: Int) -> Bool {
  now = entries.get(at)?.leeway else return true
  was = entries.get(at - 1)?.leeway else return true
  removals.is_undisturbed(was, now)
}

spec fn keeps_gains(opening: Money, entries: [Entry], first: Int) -> Bool {
  0 <= first <= entries.size
    and if every i in 0..first { entries[i].leeway.unbacked == 0 }
        or every i in first..entries.size { is_calm(entries, i) } {
          high_after(opening, entries).balance >= entries[first..].sum(day => high_gain(day))
        }
}

proof fn gains_are_kept(opening: Money, entries: [Entry], first: Int) {
  require opening >= 0 and 0 <= first <= entries.size

  spec high = high_after(opening, entries)
  claim keeps_gains(opening, entries, first)
  claim if every i in 0..first { entries[i].leeway.unbacked == 0 } {
    high.balance - high.dropped >= entries[first..].sum(day => high_gain(day))
  }

  if entries.size > 0 {
    spec earlier = entries[..entries.size - 1]
    gains_are_kept(opening, earlier, min(first, earlier.size))
    if first == entries.size { nothing_is_dropped(opening, entries) }
  }
}

proof fn nothing_is_dropped(opening: Money, entries: [Entry]) {
  claim if every entry in entries { entry.leeway.unbacked == 0 } {
    high_after(opening, entries).dropped == 0
  }

  if entries.size > 0 { nothing_is_dropped(opening, entries[..entries.size - 1]) }
}
