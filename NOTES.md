# Notes

## Open questions about the spec
None.

## Rules that must always hold
1. Goods that were delivered after the fire, held elsewhere or taken away before it never enter the
   loss. Nor does any paper that's timed after the fire's minute.
2. No sale is deducted twice. One that's known by item never comes off again through its day's takings
   or a total, and nor do a day's recorded takings. A total's shares add up to exactly its rest.
3. Salvage reduces the claim exactly once, whether a lot is valued or sold. The costs of selling one lot
   never raise the loss, or reduce what comes off for another lot.
4. Every exclusion by an adjuster stays visible with its reason, and a new one's reason can't be blank.
5. A record that's voided or excluded changes no figure. Nor does a total that disagrees, or a caution.
6. One paper counts once, however it's punctuated or capitalized, and a found note replaces its estimate,
   whichever build saved the first record.
7. The low figure is never above the high one, and neither is below zero.
8. Sales and removals on earlier days never take anything off a later day's delivery in the high
   figure.
9. Only a claim's own family and adjuster see it. Only the family enters records, and only the
   adjuster excludes them.

## Other rules
- The loss is at cost, in one currency, with no tax, policy limit or allowance for theft. An adjuster
  can take such an allowance off as an exclusion.
- Takings are kept by department and day. Money that's only known for several of either is entered as
  a total, and what the other papers don't explain is shared out among its open days.
- A share counts as its own day's sales, for rule 8 too, though the money may have been taken earlier.
- A total with no open day shares out nothing, whatever its `unbanked`.
- A total's `source` is only shown, since one statement may give several totals. Two totals clash
  by their departments and days alone, even if one is from after the fire.
- A total that ends on the day of the fire is taken to cover that whole day, as takings are.
- A book lists a total in `before_count` only if the count already has all of its days.
- A count stands for its `time`, or with none for the close of its day. Records up to that moment are
  in the count already, and don't move the stock. So is a paper from its day, if either has no time.
- If a count has a time, its day's takings may be from either side of it. The high figure loses only
  the later till rolls. The low one loses all but the earlier rolls, or none of the takings if their
  own time is no later than the count's.
- Takings that count on the day of the fire are taken to be the whole day's, even a noon reading. Those
  that are timed after its minute are left out and estimated, even if nothing was sold in between.
- Seconds don't matter to whether takings and item sales are from the fire's minute. Any other paper
  counts only if it's from before the fire's exact time.
- With no count, a department starts empty on the day of its first record or its first share, so both
  figures may be too low. A total that gives it no share doesn't start it.
- Any history makes an estimate. One day's takings, or one markup, gives a range with no width, however
  many days it stands for, and only a caution says so.
- With no markup, takings may have cost anything from nothing up to their own amount.
- With no day of trade to estimate missing takings by, the low figure supposes that all the stock
  was sold, and the high figure that none was. Those days raise neither `one_markup` nor `one_takings`.
- A day in `closed_on` needs no takings, unless something was sold on it. A holiday is entered as
  takings of 0, as is the day of a fire that came before opening. Zeros aren't used in estimates, and
  nor are shares or the day of the fire. Takings from before the count are.
- If a day's item sales come to more than its takings, the items are believed. On the day of a timed
  count, the rolls from before it count toward `rolls_disagree` too. A roll with no lines raises that
  caution if it's timed after the takings.
- Sold units aren't followed, as removed ones are. So after one free sample, that item's sales take
  nothing off the high figure.
- An item that no count or note has priced is costed by markup, and never raises `below_cost`. A gift
  or a clearance that's costed by item does.
- A removal is valued at its stated cost, but at no less than the least that the item has cost. An
  item's removals together are valued at no less than the cheapest units that had come in by then,
  each taken once. All that's added to the stated cost comes off the high figure only as far as it's
  more than the missing notes so far, since cheaper goods may have come on those. The book shows the
  rest as `removed_in_doubt`, and a missing note's `at_stake` doesn't include it.
- A removal's stated cost is believed whenever the cheapest units could bear it out, even ones that
  were sold, or if its item is named differently from its count. If dearer ones really left, the
  difference stays in both figures until the adjuster excludes it.
- A missing note excuses a cheap removal only up to its own amount, and doesn't change what a sale
  cost. So until it's found, the high figure may be too low if its goods cost less than half as much as
  the others and were removed, or were cheaper at all and were sold by item.
- A removal may be valued at more than all that had come in of its item. That excess makes up for
  later removals of the item that are stated too low, but in the high figure not once it's been dropped
  by a stop at zero, since rule 1 comes first. The high balance then falls by more than the later day's
  `removed`. Missing notes excuse that too.
- Goods that come to the shop from the family's own lock-up are entered as a delivery. Goods that
  were carried out during the fire are entered as salvage.
- A department's stock is never below zero, and an excluded amount takes nothing from another
  department. Salvage comes off in full, whichever department it's from.
- A lot has one record, either `salvage` or `salvage_sale`, whichever department it's put in. Another
  of either kind gets 409 `duplicate` until that one is voided, so an excluded one keeps it out too. A
  sale never replaces a lot's `salvage` by itself.
- An adjuster excludes either a record or an amount of one department's stock.
- An excluded delivery is treated as never having happened. Sales and salvage of its goods still come
  off, unless they're excluded too.
- A department is named exactly as it was declared, and can't be renamed or removed. A new one can't
  differ from another only in case, as "Fırın" and "FIRIN" do, but a claim that has both keeps them.
- A department whose name is blank, which an older build let in, keeps its figures, and its records can
  be voided or excluded. A new record or excluded amount that names it gets 400, as any blank text does.
- Items are matched without regard to case, but their spaces and punctuation count.
- In a supplier, number, reference, period or lot, accents count, and a number that's all zeros is 0,
  so "A0" isn't "A". Two that are nothing but punctuation are the same.
- Copies that were both entered while an older build still told them apart both stand, until they're
  voided or excluded. A new record is matched against each.
- The date of the fire and the closed days can't be changed. A wrong one needs a new claim.
- A second copy of a paper gets 409 `duplicate` until the first is voided. A supplier's number that
  comes round again needs something added, such as its year.
- A delivery note voids any `missing_note` that has its supplier and number, even an excluded one.
  Otherwise an excluded record can't be voided or entered again.
- Staff choose the adjuster, and never the family. Staff are trusted: one who opens a claim can choose
  its adjuster, and any can join a claim or replace its people's tokens.
- Any of a claim's adjusters may lift any of its exclusions. Staff don't see a claim unless they're
  on it, and nobody is on both sides at once.
- A report shows the 100 missing records that matter most, and `missing_count` says how many there are.
  A missing note is listed, ranked and counted once for each of its departments.
- An account may open a claim while it's on fewer than 100. A claim has up to 50 departments, 1,000
  exclusions, and 50,000 records of 16 MB in all, counting those that were lifted or voided.
- A record has up to 10,000 lines and 4 MB, and is from at most ten years before the fire. A quantity
  is 1 to 100,000, a unit cost at most 1,000,000, any other amount at most 1,000,000,000, and a
  markup 0 to 10,000 percent.
