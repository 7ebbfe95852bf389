# Notes

## Open questions about the spec
None.

## Rules that must always hold
1. Goods that were delivered after the fire, held elsewhere or taken away before it never enter the
   loss. Nor does any paper that's timed after the fire's minute.
2. No sale is deducted twice. One that's known by item never comes off again through its day's takings
   or a total, and nor do a day's recorded takings. A total's shares add up to exactly its rest.
3. Salvage reduces the claim exactly once, whether a lot is valued or sold. The costs of selling one lot
   never raise the loss, or reduce what comes off for another lot.
4. Every exclusion by an adjuster stays visible with its reason, and a new one's reason can't be blank.
5. A record that's voided or excluded changes no figure. Nor does a total that disagrees, or a caution.
6. One paper counts once, however it's punctuated or capitalized, and a found note replaces its estimate,
   whichever build saved the first record.
7. The low figure is never above the high one, and neither is below zero.
8. Sales and removals on earlier days never take anything off a later day's delivery in the high
   figure.
9. Only a claim's own family and adjuster see it. Only the family enters records, and only the
   adjuster excludes them.

## Other rules

### The loss
- The loss is in one currency, with no tax, policy limit or allowance for theft. An adjuster can take such
  an allowance off as an exclusion.
- A department's stock is never below zero, and an excluded amount takes nothing from another
  department. Salvage comes off in full, whichever department it's from.
- If more went out than came in, the high balance stops at zero at the close of that day, and the low
  one carries the shortfall on.
- A missing note adds to the high figure alone. Once its note has voided it, it stays voided, even if that
  note is left out or voided itself.
- Salvage of an excluded delivery's goods still comes off, unless it's excluded too.
- Goods that come to the shop from the family's own lock-up are entered as a delivery. Goods that
  were carried out during the fire are entered as salvage.

### The count and the fire
- A count stands for its `time`, or with none for the close of its day. Records up to that moment are
  in the count already. So is a paper from its day, if either has no time.
- If a count has a time, its day's takings may be from either side of it. The high figure loses only
  the later till rolls. The low one loses all but the earlier rolls, or none of the takings if their
  own time is no later than the count's.
- With no count, a department starts empty on the day of its first record or its first share, so both
  figures may be too low. A total that gives it no share doesn't start it.
- Takings, totals and item sales count up to the end of the fire's minute. Any other paper counts only if
  it's from before the fire's exact time.
- Takings or a total that count on the day of the fire are taken to cover that whole day, even a noon
  reading. Later takings are left out and estimated, even if nothing was sold in between.
- The date of the fire and the closed days can't be changed. A wrong one needs a new claim.

### Sales and estimates
- An item that was sold cost between the least and the most that it had cost since the count. One that no
  count or note has priced is costed by markup.
- Sold units aren't followed, as removed ones are. So after one free sample, that item's sales take
  nothing off the high figure.
- If a day's item sales come to more than its takings, the items are believed.
- With no markup, takings may have cost anything from nothing up to their own amount.
- Missing takings with no share of a total lie between the quietest and the busiest whole day of trade, even
  if there's only one. For the day of the fire they may be nothing.
- A whole day of trade is one with recorded takings, even from before the count. Takings of 0, shares and
  the day of the fire don't count as one.
- With no whole day of trade, the low figure supposes that all the stock was sold, and the high figure that
  none was.
- A day in `closed_on` needs no takings, unless something was sold on it. A holiday is entered as
  takings of 0, as is the day of a fire that came before opening.

### Totals
- A total is dated by `to`, so one that ends after the day of the fire is left out. A book lists it in
  `before_count` only if the count already has all of its days.
- What's `known` is each covered day's takings, or its item sales if they're more or it has no takings.
- A day is open if it has no takings, unless it's a closed day with no item sales. The open days share the
  rest, which is from `amount` up to `amount` plus `unbanked`, less what's known. With no open day, nothing is
  shared, whatever its `unbanked`.
- An open day weighs its department's average over whole days of trade. All weigh the same if one of their
  departments has none. Shares are rounded down, and spare cents go to the earliest days, in the order of
  `departments`.
- An open day took its share and its item sales, and is costed as recorded takings with no time are. That
  counts as its own day's sales for rule 8, though the money may have been taken earlier.
- Two totals clash by their departments and days alone, even if one is from after the fire. `source` is only
  shown, since one statement may give several totals.

### Removals
- A removal is valued at its stated cost, but at no less than the least that the item has cost. An
  item's removals together are valued at no less than the cheapest units that had come in by then,
  each taken once.
- What that adds to the stated cost comes off the high figure only as far as it's more than the missing notes
  so far, since cheaper goods may have come on those. The book shows the rest as `removed_in_doubt`, and a
  missing note's `at_stake` doesn't include it.
- A removal's stated cost is believed whenever the cheapest units could bear it out, even ones that
  were sold, or if its item is named differently from its count. If dearer ones really left, the
  difference stays in both figures until the adjuster excludes it.
- A missing note excuses a cheap removal only up to its own amount, and doesn't change what a sale
  cost. So until it's found, the high figure may be too low if its goods cost less than half as much as
  the others and were removed, or were cheaper at all and were sold by item.
- A removal may be valued at more than all that had come in of its item. That excess makes up for
  later removals of the item that are stated too low, but in the high figure not once it's been dropped
  by a stop at zero, since rule 1 comes first. The high balance then falls by more than the later day's
  `removed`. Missing notes excuse that too.

### Cautions and missing records
- Records that are left out raise no caution. Days with nothing to estimate them by raise neither
  `one_markup` nor `one_takings`, and takings with no time don't raise `untimed_paper`.
- `split_total` is raised if a book has a day from a total whose open days are in several departments, or
  include one on or before the count's day.
- `below_cost` goes by the least that a line is costed at, so a gift or a clearance raises it and an unpriced
  item doesn't. It misses goods that are counted singly and sold by the case, packs of two, and any mix-up
  of units in a removal.
- A roll with no lines raises `rolls_disagree` if it's timed after the takings.
- `at_stake` is measured once exclusions and salvage are off. For `deliveries` it's how much more went out
  than came in. For a missing count it's null, and that comes first.
- A report shows the 100 missing records that matter most, and `missing_count` says how many there are.
  A missing note is listed, ranked and counted once for each of its departments.

### Names and copies
- Text in a claim, a record or a reason is kept as typed, but gets 400 if it's blank: nothing but spaces,
  control characters and Unicode's default-ignorable ones.
- Blank text that an older build saved is still shown. A department with such a name keeps its figures, and
  its records can be voided or excluded, but a new record or excluded amount that names it gets 400.
- Suppliers, numbers, references, periods and lots are matched without their case, spaces, punctuation,
  symbols and invisible characters, and then without the leading zeros of each run of digits. A number that's
  all zeros is 0, so "A0" isn't "A". Two that are nothing but punctuation are the same.
- Items are matched without their case, but their spaces and punctuation count.
- Wherever case is ignored, I, ı, İ and i are one letter, and other accents count.
- A department is named exactly as it was declared, and can't be renamed or removed. A new one can't
  differ from another only in case, but a claim that already has two such keeps them.
- A lot is the same in any department. A supplier's number that comes round again needs something added,
  such as its year.
- Copies that were both entered while an older build still told them apart both stand, until they're
  voided or excluded. A new record is matched against each.
- An excluded record can't be voided or entered again. But a note voids even an excluded `missing_note`,
  which then can't come back until that exclusion is lifted.

### People and sizes
- Anyone who isn't on a claim gets 404 for it, including staff. Nobody is on both sides at once, and any of
  a claim's adjusters may lift any of its exclusions.
- Staff are trusted: any can join a claim, and one who opens a claim can choose its adjuster.
- An account may open a claim while it's on fewer than 100. A claim has up to 50 departments, 1,000
  exclusions, and 50,000 records of 16 MB in all, counting those that were lifted or voided.
- A record has up to 4 MB, and is from at most ten years before the fire. A quantity is 1 to 100,000, a
  unit cost at most 1,000,000, any other amount at most 1,000,000,000, and a markup at most 10,000 percent.
