# Reviews

## 2027-01-09, at a6f0a7f
One small bug. Everything here was seen through the built program, on Postgres.

"The tea shop" is the claim in TICKET.md's cases, whose loss is 920.00 to 1500.00. In every claim
below, the fire is on 2026-11-07 and the markups are 25 and 50 percent.

### Bug
**1. A Turkish name that's retyped in capitals makes one paper count twice.** In the tea shop, enter
note "17" from "Yıldız Gıda", for 100 Tea at 2.00 on the 6th. Then enter its duplicate from
"YILDIZ GIDA".
- The right answer is 409 `duplicate`, and a loss of 1120.00 to 1700.00. The names differ only in case,
  README.md says that suppliers and lots are matched without it, and one paper counts once.
- The program gave 201, and 1320.00 to 1900.00, with no caution. "İpek" and "ipek" do the same.
- So does salvage: lot "Kırık 1", valued at 200, was then sold as "KIRIK 1" for 200. The loss was
  520.00 to 1100.00, and should have stayed at 720.00 to 1300.00.

I only saw this with ı and İ. "Weiß" and "WEISS" are matched, and so is a Greek final sigma.

### For the owner to decide
These follow README.md or NOTES.md, but could hurt someone. None of them raises a caution.

1. **A noon reading on the day of the fire swallows the afternoon's till rolls.** Count 1000 Tea at 2.00
   on the 6th, with the fire at 22:00. Takings of 150 at 12:00 give 1880.00 to 1900.00. A roll at 18:00,
   of 50 Tea for 150, then makes it exactly 1900.00, with nothing `missing`. The papers show 1780.00 to
   1800.00 at most. Should a sale that's timed after its day's takings raise a caution?
2. **An excluded valuation keeps the real sale out.** In the tea shop, lot B is valued at 60, and the
   adjuster excludes that. The family's sale of B for 300 gets 409 `duplicate`, and the void that
   README.md asks for gets 409 `excluded`. Nothing comes off for B until the adjuster lifts the
   exclusion, and neither refusal says to do that.
3. **A label that's worded differently is another paper.** Salvage "B" and a sale of "Lot B", each for
   200, take off 400. One note also counts twice as "2026/017" and "2026/17", as "DN 17" and "17", as
   "Nº 17" and "N° 17", as "17" and the full-width "１７", or from "Bell & Sons" and "Bell and Sons".
   An excluded note "1" comes back as "1a". Should a likely copy raise a caution?
4. **A receipt that's also on a till roll comes off twice.** In the tea shop, a roll of 50 Tea for 150 on
   the 3rd gives 940.00 to 1500.00. That sale's receipt, under its own reference, makes it 840.00 to
   1400.00, though the items now come to twice the day's takings.
5. **Goods that left the shop can stay in the loss.** With no other trade:
   - 100 "Green tea" at 10.00 are counted, and removed as "Green-tea" at 0. Both figures are 1000.00.
   - 100 Tea at 1.00 and 100 at 10.00 are counted. 100 are sold by item, and 100 are removed at 1.00.
     None are left, but the loss is 0.00 to 900.00.
   - 1000 Tea at 2.00 are counted in the shop, and the next day `elsewhere`, with no removal. Both
     figures are 2000.00.
6. **The high figure can be far too low while a note is missing.** 100 Tea at 10.00 are counted, 100 more
   come at 1.00 on a missing note, and 100 are sold by item for 150. If the cheap ones were sold, 1000.00
   burned. The loss is 0.00 to 100.00, and the note has only 100.00 at stake.
7. **A count's second sheet can wipe out the first.** On the same day it gets 409 `duplicate`. Dated the
   next day it's a whole new count, so 10 Jam at 1.00 on the 3rd take the tea shop's loss to 0.00.
   `missing` then asks for `deliveries`. README.md doesn't say that a count must be entered whole.
8. **A mistyped note takes an estimate away.** A missing note of 100 makes the tea shop's high
   figure 1600.00. A delivery that's given its number by mistake voids it, even one from after the fire.
   Once that's voided too, the figure is 1500.00 and the note isn't `missing`, until it's entered again.
9. **Salvage of excluded goods comes off another department.** Add a department with 500.00 of stock to
   the tea shop, and exclude all 500. Selling its lot for 200 makes the loss 720.00 to 1300.00.
10. **Selling costs can still raise the loss, by way of a void.** Lot B, valued at 200, gives 720.00 to
    1300.00. Voided, and sold for 200 with costs of 250, it gives 920.00 to 1500.00. This bears on the
    open question in NOTES.md.

### What else was tried, with nothing found
- The ticket's seven cases, and README.md's walk-through.
- Odd input: misspelled and repeated fields, nulls, fractions of a cent, NUL, half a surrogate pair, times
  around midnight and the fire's minute, the years 1900 and 9999, and departments such as `NULL` and `a,b`.
- 2,500 drawn shops from a simulation written for this review, with timed counts, removals, lost rolls and
  takings, true totals and salvage sales. The range missed the truth in 46, and each had `split_total`.
- Two servers on one database, with 150 rounds each of racing a lot's salvage against its sale, a void
  against an exclusion, overlapping totals, and retries with one key. One write won each time.
- Strangers, staff who aren't on the claim, an adjuster who has left, and another person's retry key.
- Killing the server during writes. Every sale that it had accepted was there after the restart.
- Records that were filed by the build at 50c47bd, and retyped after upgrading. Each kept its copy out.
- 16 MB of lines together with a ten-year total for 50 departments and 1,000 lifted exclusions, and a
  claim of 50,000 totals. Each report took under a second, and paging gave every record once.

## 2027-01-09, a second look, at 5ddc02e
One more bug, which only affects claims from before an upgrade. The code is the same as above, and so
are the tea shop, the fire and the markups. Everything was seen through the built program, on Postgres.

### Bug
**1. After an upgrade, a missing note that's been found gets 500.** With the build at 50c47bd, enter the
tea shop, and a `missing_note` "17" from "Bell", for up to 300 on the 6th. The loss is 920.00 to 1800.00.
Stop that build, and start this one on its database. Enter the `delivery` "17" from "Bell", for 100 Tea
at 2.00 on the 6th.
- The right answer is 201, with the estimate voided, and a loss of 1120.00 to 1700.00. NOTES.md says that
  a note voids any `missing_note` with its supplier and number, and the old build gives just that.
- The program gave 500 `it failed`, on every retry, and the loss stayed at 920.00 to 1800.00. Its log says
  "it broke the rule record_is_only_voided".
- The note goes in if the family first voids the estimate by hand, but nothing tells them to. If the
  adjuster has excluded the estimate, that void gets 409 `excluded`, so they're stuck until it's lifted.

"DN 17" fails too. Estimates that were entered as "DN-17" or "017", or from "Bell & Sons", are replaced
as they should be.

### For the owner to decide
These follow README.md or NOTES.md, but could hurt someone. None of them raises a caution.

1. **Goods that are counted by the case and sold singly wreck the figure.** Count 50 Tea at 48.00 on the
   5th, in cases of 24, with takings of 90 on the 6th and 0 on the 7th. The loss is 2328.00 to 2340.00.
   The 6th's till roll, which `missing` asks for, has 30 Tea for 90. That makes it exactly 960.00, with
   nothing `missing`, where 2340.00 burned. Should a sale far below its cost raise a caution?
2. **A different note can take an estimate away, with no refusal.** In the tea shop, Bell's missing note
   "1/11", of up to 200, makes the high figure 1700.00. Bell's note "11/1", for 2.00, gets 201 and voids it
   as "found", which leaves 1502.00. README.md says to add a letter, but here no 409 prompts that.
3. **A lost note's number may be lost too.** Entered as "?", that estimate stays when the note turns up
   as "17", for 200. The high figure is then 1900.00, and not 1700.00. A second "?" from Bell gets 409
   `duplicate`, and any note of Bell's that's numbered "-" voids the first.
4. **An exclusion can be shown as in force, and yet take nothing off.** In the tea shop:
   - A note for 200 from the 1st, before the count, is excluded. The loss stays at 920.00 to 1500.00.
   - A count of 5000 Tea on the 6th is excluded. The family enters it again for 00:00 on the 7th, and the
     loss goes from 920.00 to 1500.00 up to 9760.00 to 10000.00.
5. **An amount that's excluded twice comes off twice.** Send an exclusion of 500 twice, with the same
   reason and no `idempotency-key`. Both get 201, and the tea shop's loss is 0.00 to 500.00. A reason may
   also be just a zero-width space, so that the family sees none.
6. **Goods that never came into the shop can come off its stock.** In the tea shop, a removal of 100 Jam at
   3.00 makes the loss 620.00 to 1200.00, though no count or note has any Jam.
7. **Some ordinary papers can't be entered.** A unit cost of 0.004, a quantity of 2.5, a refund's line of -3,
   a clearance's markup of -10, and a department's count of 10,001 lines each get 400. README.md doesn't
   say what to enter for them.
8. **Staff who leave can keep a way in.** Any of them can get a token for account 1, the admin. It still
   made a new staff account after their own token was replaced and ADMIN_TOKEN was changed. Replacing
   account 1's token stops it, but no route lists the accounts or removes one.

### What else was tried, with nothing found
- Cutting the database's connections at random, while six callers retried 600 writes with their keys, and
  read the loss. Each of the 751 failed writes got 503, each write counted once, and each report added up.
- A key that's reused with another body, on another claim, after a refusal, and after leaving the claim.
- 600 drawn claims with three departments. Entering the records in another order changed no figure, caution
  or `at_stake`. The shop's `stock` was its departments' sum, and `/book` agreed with `/loss`. Each book
  listed each of its records once (totals weren't checked), and each day of lost takings was in `missing`.
- Full claims of sales and of removals at the largest cost, and of Greek, Vietnamese and Korean item names.
  Each report took under 1.5 seconds. Eight reads of a full claim at once didn't hold up a small one.
- Odd paths, ids, `after`, `limit` and `department` queries, and a shop that's closed on every day.
