# Stock on the Night It Burned

An HTTP service, on Postgres, that reconstructs a family shop's stock at the moment of a fire. The
family enters what paper is left. It and the insurer's adjuster then see a low and a high figure for
the loss, the evidence behind them, and the missing records that matter most.

## Running it
It needs Postgres 14 or later. `stet release` builds it in out/. Its settings are DATABASE_URL,
ADMIN_TOKEN (16 bytes or more), and optionally HOST, PORT (8080) and HOSTS, its own host names. Stop
an older build before you start this one, or it could let a retyped paper in, or fail on a total or a
salvage sale.

With the server running on an empty database, and ADMIN_TOKEN set in your shell:

```sh
call() { curl -s "127.0.0.1:${PORT:-8080}$3" -X "$2" -H "Authorization: Bearer $1" ${4:+--json "$4"}; }
field() { python3 -c "import json, sys; print(json.load(sys.stdin)['$1'])"; }

# Staff add the accounts, which are numbered from 2.
call $ADMIN_TOKEN POST /accounts '{"name": "Ann", "role": "member"}'
call $ADMIN_TOKEN POST /accounts '{"name": "Bo", "role": "member"}'
ann=$(call $ADMIN_TOKEN POST /accounts/2/token | field token)
bo=$(call $ADMIN_TOKEN POST /accounts/3/token | field token)

# Ann opens a claim, and staff make Bo its adjuster.
claim=/claims/$(call $ann POST /claims '{"shop": "Corner Stores", "departments": ["Grocery"],
  "fire": {"day": "2026-11-07", "time": "22:30"}, "closed_on": ["sunday"]}' | field id)
call $ADMIN_TOKEN PUT $claim/parties/3 '{"side": "adjuster"}'

enter() { call $ann POST $claim/records "$1"; }
enter '{"kind": "count", "department": "Grocery", "day": "2026-11-05",
  "lines": [{"item": "Tea", "quantity": 500, "unit_cost": 2.00}]}'
enter '{"kind": "delivery", "supplier": "Bell", "number": "17", "day": "2026-11-06",
  "lines": [{"department": "Grocery", "item": "Tea", "quantity": 100, "unit_cost": 2.00}]}'
enter '{"kind": "takings", "department": "Grocery", "day": "2026-11-06", "amount": 180}'
enter '{"kind": "item_sales", "department": "Grocery", "reference": "Roll 1", "day": "2026-11-06",
  "lines": [{"item": "Tea", "quantity": 10, "amount": 30}]}'
enter '{"kind": "markup", "department": "Grocery", "period": "2024", "percent": 25}'
enter '{"kind": "markup", "department": "Grocery", "period": "2025", "percent": 50}'
enter '{"kind": "salvage", "department": "Grocery", "lot": "A", "description": "Tins", "value": 60}'
call $bo POST $claim/exclusions '{"department": "Grocery", "amount": 40, "reason": "Out of date"}'

call $ann GET $claim/loss
```

The loss is 816.00 to 980.00, and the first thing to look for is the last day's takings. If those
burned, a bank statement can stand in for them:

```sh
enter '{"kind": "takings_total", "departments": ["Grocery"], "from": "2026-11-06", "to": "2026-11-07",
  "time": "22:30", "amount": 330, "unbanked": 15, "source": "Statement 41"}'
call $ann GET $claim/loss
```

That leaves 150.00 to 165.00 for the last day, and the loss is 828.00 to 880.00. When some damaged
goods are sold:

```sh
enter '{"kind": "salvage_sale", "department": "Grocery", "lot": "B", "buyer": "Hart Auctions",
  "price": 300, "costs": 45.50}'
call $ann GET $claim/loss
```

That takes off 254.50 more, and the loss is 573.50 to 625.50.

## Routes
A request has a bearer token, and a write may have an `idempotency-key`. A refusal is
`{"error", "code"}`, where the code is optional. Anyone who isn't on a claim gets 404 for it.

Text in a claim, a record or a reason gets 400 if it's blank: nothing but spaces, control characters and
invisible ones (Unicode's default-ignorable). Other text is kept as typed. A claim in which an older build
saved such text still shows it.

| Route | Who | What it does |
|-|-|-|
| `POST /accounts`, `POST /accounts/:id/token` | staff | Adds an account, or replaces its token |
| `POST /claims`, `GET /claims` | any account | Opens a claim as its family, or lists one's own |
| `PUT`, `DELETE /claims/:c/parties/:account` | staff | Puts someone on a `side`, `family` or `adjuster`, or takes them off |
| `POST /claims/:c/departments` | family | Adds a department by `name` |
| `POST /claims/:c/records` | family | Enters a record |
| `POST /claims/:c/records/:id/void` | family | Voids one, with a `reason` |
| `POST /claims/:c/exclusions` | adjuster | Excludes a `record`, or an `amount` of a `department`, with a `reason` |
| `POST /claims/:c/exclusions/:id/lift` | adjuster | Lifts an exclusion, with a `reason` |
| `GET /claims/:c/loss` | both sides | The figures, cautions, totals, missing records, salvage, records left out, and exclusions |
| `GET /claims/:c/book?department=` | both sides | A department's stock book, day by day, with the records behind each day |
| `GET /claims/:c`, and below it `/parties`, `/records`, `/records/:id`, `/exclusions` | both sides | What was entered |

The lists of claims and records come in pages: pass a page's `next` as `?after=`.

## Records
Days and times are by the shop's clock. A record from the day of the fire also needs a `time`. Money
has two decimal places, and quantities are whole. A `place` is `shop`, the default, or `elsewhere`.

**Enter an item's counts, notes, removals and sales in one unit.** If tea came in cases of 24 and was
sold by the packet, enter it all in packets. Nothing says what a case holds, so a packet that's sold
would come off as a whole case. The caution `below_cost` won't catch every mix-up. It misses goods that
are counted singly and sold by the case, packs of two, and any mix-up in a removal.

For the day of the fire, enter all that was taken before it, with the fire's own time, whenever the
till was read. Takings, totals and item sales from that very minute count. Other kinds from then, and
anything later, are left out as `after_fire`.

| `kind` | Fields | There's one for each |
|-|-|-|
| `count` | `department`, `day`, `place`, `lines` of `item`, `quantity`, `unit_cost` | department, day and place |
| `delivery` | `supplier`, `number`, `day`, `place`, `lines` of `department`, `item`, `quantity`, `unit_cost` | supplier and number |
| `missing_note`, a delivery with no paper | `supplier`, `number`, `day`, `lines` of `department`, `up_to` | supplier and number |
| `removal`, goods that left unsold | `department`, `reference`, `day`, `lines` as a count's | department, day and reference |
| `item_sales` | `department`, `reference`, `day`, `lines` of `item`, `quantity`, `amount` (the line's total) | department, day and reference |
| `takings`, including any item sales | `department`, `day`, `amount` | department and day |
| `takings_total`, from the bank | `departments`, `from`, `to`, `amount`, `unbanked`, `source` | department and day that it covers |
| `markup`, on cost | `department`, `period`, `percent` | department and period |
| `salvage` | `department`, `lot`, `description`, `value` (what it's worth now) | lot, valued or sold |
| `salvage_sale`, a whole lot sold after the fire | `department`, `lot`, `buyer`, `price`, `costs` | lot, valued or sold |

Suppliers, numbers, references, periods and lots are shown as they were typed, but are matched without
their case, spaces, punctuation, symbols and invisible characters, and then without the leading zeros
of each run of digits. So "DN 17" and "#dn-017" are one note. So are "1-23" and "12-3": if those are
different papers, add a letter to one. Items are matched without their case. Wherever case is ignored, I,
ı, İ and i are one letter, and other accents count.

### Salvage that's sold
`price` is what the buyer paid, and `costs`, if there were any, are what it cost to sell the lot, such
as carting and commission. The proceeds are the price less the costs, or zero if the costs are more.
They're part of the report's `salvage`, and move no department's stock. In `salvage_lots` a sale's
`value` is its proceeds, and it also has its `buyer`, `price` and `costs`.

**If the lot is already entered as `salvage`, void that record first.** Until then its sale gets 409
`duplicate`, since the lot would come off twice. If only part of a lot was sold, void it and enter the
two parts as lots of their own.

### Bank statements
Enter a `takings_total` for each run of days that a statement lets you add up.
- `from` and `to` are the first and last day on which the money was taken, and not when it was banked.
  A total is dated by `to`, so one that ends on the day of the fire needs a `time`, and one that ends
  later is left out.
- `departments` are all those whose money is in it, and `amount` is all that they took on those days.
  Don't take off the takings or till rolls that survive.
- `unbanked`, if there was any, is the most that was taken besides, such as wages paid from the till.

What's `known` is each covered day's takings, or its item sales if they're more or it has no takings.
The rest, from `amount` up to `amount` plus `unbanked`, less what's known, is shared among the open
days. Those have no takings, and aren't closed days with no item sales. Each weighs its department's
average takings, or all weigh the same if one of their departments has none to go by. Shares are
rounded down, and spare cents go to the earliest days, in the order of `departments`.

**The split between days and departments is a guess.** Only the sum comes from the bank, and the range
isn't widened for the guess. Short totals, for one department each, leave the least to it.

The report's `totals` has each one that counts, with its `record`, what's `known`, whether it `agrees`
with the other papers, and what was `shared`. In a book, an open day's `takings_are` is `shared`.

## How the loss is worked out
Each department starts from its last count in the shop, and gains its deliveries and loses its
removals and sales up to the fire, all at cost.
- A count with a `time` is followed by the rest of its own day. One with none is from the close.
- An item that was sold cost between the least and the most that it had cost since the count.
- The rest of a day's takings is turned into cost at the lowest and the highest past markup.
- A day with a share of a total took that and its item sales, and is costed as recorded takings with no
  time are.
- Other missing takings lie between the quietest and the busiest recorded day of trade. For the day of
  the fire they may be nothing.
- A missing note adds to the high figure alone.
- Removed goods cost what the family states, but no less than as many of the item's cheapest units.
- If more went out than came in, the high balance stops at zero at the close of that day, and the low
  one carries the shortfall on. So a misdated paper can raise the high figure: if a delivery is dated
  after the sale of its goods, they stay in. Check the dates whenever `missing` asks for `deliveries`.

Excluded amounts come off their departments, and salvage comes off the total. `missing` ranks what to
look for by `at_stake`: how much of the range rests on it, once exclusions and salvage are off, or for
`deliveries`, how much more went out than came in. It's null for a missing count, which has no limit
and comes first.

If a note's goods really came and were partly sold, an adjuster should exclude an amount, and not the
note. An excluded note never happened, so its sales would come off other goods, and the family would
lose their cost twice.

Each department has a list of `cautions`, which say that its range may miss the truth. They change no
figure, and records that are left out raise none.

| Caution | What it means | What to do |
|-|-|-|
| `one_markup` | Some takings may be costed by markup, and all the markups are the same | Enter other periods' markups, above all the lowest and the highest, or the till rolls |
| `one_takings` | Some day's takings are estimated, and the quietest and busiest recorded days took the same | Enter the missing takings, or those of more days, even from before the count |
| `untimed_paper` | The last count has a time, and a delivery, missing note, removal or till roll from that day has none, so it's taken to be in the count | Void that paper, and enter it again with its time. The book lists it in `before_count` |
| `split_total` | A day in the book is shared from a total whose open days are in several departments, or include one on or before the count's day. So it's a guess how much of that money moves this stock | Void the total, and enter one for each department, or for each side of the count, if the paying-in slips show that. Or enter the takings of the other departments, or of the days up to the count |
| `total_disagrees` | A total that names the department is ignored. What's known is more than its `amount` plus `unbanked`, or is less than its `amount` with no day open | Find it in `totals`, and check its days, departments and `unbanked`, and the takings and till rolls in it. Void whichever is wrong, and enter it again. If the shop opened on a closed day, enter that day's takings |
| `below_cost` | A line of a till roll is costed by item, and its `amount` is less than half of the least that its goods are costed at. They may be counted by the case and sold singly | Find the day, as below. Void the papers that are in another unit, and enter them again in the till's. If the goods really went that cheaply, the figures stand |
| `rolls_disagree` | A day in the book has recorded takings, and its item sales together come to more, or one is timed in a later minute. A sale may come off twice, or later money not at all | Find the day, as below. Void a receipt that's also on a roll. If the till was read early, void those takings and enter the whole day's, or leave them to be estimated. Otherwise void whichever amount or time is wrong, and enter it again |

To find the day for `below_cost`, read the department's `/book`. Start with a day whose `sales.cost.low`
is more than it took, though good sales can hide a cheap one, so any day with till rolls may be it. Open
its `records` by `/records/:id`. Hold each line's `amount`, divided by its `quantity`, against the item's
lowest `unit_cost` in the count and the notes up to that day.

For `rolls_disagree`, look in the `/book` at the days whose `takings_are` is `recorded`. The items come to
too much where `sales.by_item` plus `sales.by_markup.high` is more than `takings.high`. If no day shows
that, compare the times in each day's `records`. On the day of a count, open its takings and all of its
rolls, including those in `before_count`, since the book only shows what came after the count.

## What's proved, and what isn't
The proofs start from a claim's rows as they were read from the database, and end at the report
before it's written as JSON. They hold whenever it gives an answer. src/loss.stet, src/book.stet,
src/sharing.stet and src/dossier.stet state them, in the words that src/terms.stet defines.

**They're about records, and not the goods themselves.** The same goods count twice if they're entered
under two labels, such as lots "B" and "Lot B", or on both a till roll and a receipt. Goods that left the
shop unsold after its count stay in the loss until a removal is entered, even if they're counted elsewhere.

**Records that are left out.**
- A delivery or a count that's marked as elsewhere, or dated at or after the fire, changes no figure.
  Nor does a voided or an excluded record, or any paper from after the fire's minute. But entering any
  note voids its `missing_note`, and leaving the note out doesn't bring that back.
- No other record from before the fire is left out, and nor are takings, totals and item sales from its
  minute. One that's already in the last count doesn't move the stock again.

**Goods that were taken away.**
- However low a removal's stated cost is, a department's figures have a ceiling. That's the cost of its
  last count and later notes, with each line cut down to the units that removals have left of its item.
  So an item that was all taken away, under the same name, adds nothing to it. Missing notes can take the
  high figure above the ceiling, by at most twice their own amount.
- The ceiling is loose if an item came in many small lots. It also ignores sales, so if some of an item
  was sold and the rest was removed at too low a cost, part of it can stay in the loss. That removals are
  valued at just the cheapest units, and never at too much, is only tested.
- A removal that's stated too low may have been of cheap goods from a missing note. So the high figure
  takes off more than the stated cost only once such differences have used up the missing notes so far.
  That this also holds after the high balance has stopped at zero (NOTES.md) is only tested.

**Later deliveries.** A book's high balance is never below zero. From any day on, a department's high
stock is at least what came in, less what was sold and removed in those same days, whatever went out
earlier. One case is only tested, and so is recognizing it: an earlier removal was valued at more than
all that had come in of its item, and there's a later removal too.

**Item sales.**
- A stock book has each day from the count to the fire once, with that day's own deliveries, till
  rolls and takings. Each cent of those sales is costed by item or by markup, and never by both.
- Adding a sale to both a till roll and its day's takings takes no more than the cost of its goods off
  the loss. That's proved for a sale after the count's day, of items whose cost is known, which changes
  no other day's estimate and no share of a total.
- Such a sale takes off all of that cost, unless a figure reaches zero, the high balance does on that
  day or a later one, or the low figure already supposes that everything was sold.
- If a count has a time, till rolls from earlier that day are taken out of the day's takings, and later
  ones are costed as on any other day. The rest of those takings can only come off the low figure.

**Totals.**
- What's known, which days are open, whether a total agrees and each day's share are as given above, to
  the cent, with each covered department and day taken once. The shares add up to exactly the rest, in
  both figures.
- What's known is taken out before anything is shared. An open day gets its own item sales back, once,
  and a day with recorded takings gets no share.
- A book costs a shared day as it does recorded takings, and estimates other days by recorded takings
  alone. That no two totals cover one department's day is checked by the server when they're entered,
  and is only tested.
- A total that disagrees, or is voided, excluded or from after the fire's minute, changes neither the
  loss nor any department's stock.

**Salvage.**
- A lot's record takes exactly its value off both figures, down to zero, or its proceeds if it's a sale.
  Removals from the fire on, and item sales and takings after its minute, change nothing, so they can't
  take it off again.
- Whatever a lot cost to sell, the loss is no more than with no record of that lot, and no less comes
  off for the other lots. The loss does rise if a valuation is voided for a sale with smaller proceeds.
- A sale changes no department's figures, and if it's voided or excluded, no figure at all.
- The report lists each lot's record once, unless it's voided or excluded, and their values add up to
  its `salvage`.

**Exclusions.**
- The report shows every exclusion with its reason, whether or not it's been lifted.
- One that's been lifted changes no figure. One that's in force on a record gives the figures that
  there would be without that record, which is listed as excluded unless it's also been voided.
- Each department loses just the amounts that are in force against it, down to zero.

**The range.**
- The low figure is never above the high one or below zero.
- Takings are turned into cost at the lowest and the highest markup, to the cent, rounded outward. With
  no markup, they cost no more than their own amount. That the range then runs all the way from nothing
  to that amount is only tested.
- A missing record's `at_stake` is no more than the width of the range, or of its department's, unless
  it's a count or `deliveries`.

**Copies of a paper.** Each record is saved with an identity, such as a note's supplier and number.
- It's proved that notes with exactly the same supplier and number have the same identity. So do a lot's
  salvage and its sales, and a department's takings for one day.
- The database checks on every write that no two records have the same saved identity, unless one is
  voided, and that no record or exclusion is deleted or reworded.
- The rest is only tested: the other kinds' identities, ignoring how a label is typed, telling different
  papers apart, and matching against records that an older build saved. The server does that last
  check, and not the database.

**Only tested:**
- That the range holds the true loss, against a simulated shop with two departments, closed days, valued
  and sold salvage, voids, exclusions, and recounts and a fire at any moment. That shop's markups are
  within its past ones, and its lost takings are like a day that survives. Goods on its lost notes cost
  at least half the most, and if they're sold, what another paper says. Where it understates a removal,
  only the high figure is tested. Both figures are also compared, to the cent, with a plain working, and
  so are those of drawn papers that don't agree with each other. With that shop's true totals added,
  each agrees, and a department's range still holds its stock unless it has `split_total`.
- Saving and loading a claim, the refusals and the JSON, against plain lists of what was granted.
- Which spellings are one item. The proofs take that from the same function as the code.
- That blank text is refused, in each field, and that a claim which already has some still opens.
- Upgrades, from the tables and rows of two older builds: a copy is refused, and a note that's found
  voids its estimate.
- Finding and ranking the missing records, and which records a stock book lists behind each day.
- That `/book` shows the book that the loss was worked out from, and the report's `stock` for the whole
  shop. That sum is only tried with one department.
- Which cautions are raised. If that shop is left with one markup, has no times on its papers, or sells
  singly from cases of 24, a range that misses its true stock has the caution for that.
  `below_cost` and `rolls_disagree` are also compared with a plain working, on drawn papers.
- That a claim at its quota gets an answer, whichever kind of lines it's filled with, and so does one
  that's full of salvage sales, or whose every day is covered by totals.
- Who may see and do what. Every route is tried as another claim's people, as the other side and as
  someone who has left, and outsiders' replies are compared with and without a claim's papers.
