# Stock on the Night It Burned

After a fire, a family has to show its insurer what was in its shop, although the stock book burned too.
This HTTP service works that out from the papers that are left. It starts from each department's last
count, adds what was delivered, and takes off what was sold or taken away, all at cost.

Where papers are missing it has to estimate, so the loss is a low and a high figure. The family and the
insurer's adjuster both see those, the evidence behind them, and what's most worth looking for.

## Working out a loss
This builds the server, and starts it on a new, empty database for trying it out. `kill %1` stops it.

```sh
stet build
export ADMIN_TOKEN=a-secret-for-trying-it-out
DATA=$(mktemp -d) sh kit/bin/with-database tmp/main > server.log 2>&1 &
until curl -sf "127.0.0.1:${PORT:-8080}/healthz"; do sleep 1; done
```

The service's staff add the accounts and choose the adjuster. The family opens the claim and enters its
papers, and the adjuster excludes whatever the insurer won't accept.

```sh
call() { curl -s "127.0.0.1:${PORT:-8080}$3" -X "$2" -H "Authorization: Bearer $1" ${4:+--json "$4"}; }
field() { python3 -c "import json, sys; print(json.load(sys.stdin)['$1'])"; }

# Staff add Ann and Bo. Account 1 is the admin's.
call $ADMIN_TOKEN POST /accounts '{"name": "Ann", "role": "member"}'
call $ADMIN_TOKEN POST /accounts '{"name": "Bo", "role": "member"}'
ann=$(call $ADMIN_TOKEN POST /accounts/2/token | field token)
bo=$(call $ADMIN_TOKEN POST /accounts/3/token | field token)

# Ann opens a claim, and staff make Bo its adjuster.
claim=/claims/$(call $ann POST /claims '{"shop": "Corner Stores", "departments": ["Grocery"],
  "fire": {"day": "2026-11-07", "time": "22:30"}, "closed_on": ["sunday"]}' | field id)
call $ADMIN_TOKEN PUT $claim/parties/3 '{"side": "adjuster"}'

# Ann enters what she has, and Bo excludes some stock.
enter() { call $ann POST $claim/records "$1"; }
enter '{"kind": "count", "department": "Grocery", "day": "2026-11-05",
  "lines": [{"item": "Tea", "quantity": 500, "unit_cost": 2.00}]}'
enter '{"kind": "delivery", "supplier": "Bell", "number": "17", "day": "2026-11-06",
  "lines": [{"department": "Grocery", "item": "Tea", "quantity": 100, "unit_cost": 2.00}]}'
enter '{"kind": "takings", "department": "Grocery", "day": "2026-11-06", "amount": 180}'
enter '{"kind": "item_sales", "department": "Grocery", "reference": "Roll 1", "day": "2026-11-06",
  "lines": [{"item": "Tea", "quantity": 10, "amount": 30}]}'
enter '{"kind": "markup", "department": "Grocery", "period": "2024", "percent": 25}'
enter '{"kind": "markup", "department": "Grocery", "period": "2025", "percent": 50}'
enter '{"kind": "salvage", "department": "Grocery", "lot": "A", "description": "Tins", "value": 60}'
call $bo POST $claim/exclusions '{"department": "Grocery", "amount": 40, "reason": "Out of date"}'

echo; call $ann GET $claim/loss | field loss
```

The last line is `{'low': 816.0, 'high': 980.0}`. Tea for 1200.00 came in. The till roll's tea cost 20.00,
and the rest of that day's takings cost 100.00 to 120.00 at the two markups. The last day's takings are
lost, so goods that cost up to 144.00 may have gone. Salvage and the exclusion take off 100.00.

## Entering the papers
Each paper is a record. A record is never changed, so void a wrong one and enter it again. A second copy
of a paper gets 409 `duplicate`.

| `kind` | What it is | Its fields | There's one for each |
|-|-|-|-|
| `count` | A department's stock | `department`, `day`, `place`, `lines` of `item`, `quantity`, `unit_cost` | department, day and place |
| `delivery` | A supplier's note | `supplier`, `number`, `day`, `place`, `lines` of `department`, `item`, `quantity`, `unit_cost` | supplier and number |
| `missing_note` | An estimate of a lost note, which is voided when the note is entered | `supplier`, `number`, `day`, `lines` of `department`, `up_to` | supplier and number |
| `removal` | Goods that left unsold | `department`, `reference`, `day`, `lines` as a count's | department, day and reference |
| `item_sales` | A till roll or a receipt | `department`, `reference`, `day`, `lines` of `item`, `quantity`, `amount` (for the whole line) | department, day and reference |
| `takings` | A day's money, including any item sales | `department`, `day`, `amount` | department and day |
| `takings_total` | Several days' money, from the bank | `departments`, `from`, `to`, `amount`, `unbanked`, `source` | department and day that it covers |
| `markup` | A past markup on cost | `department`, `period`, `percent` | department and period |
| `salvage` | A lot that survived, at what it's worth now | `department`, `lot`, `description`, `value` | lot, valued or sold |
| `salvage_sale` | A whole lot that was sold after the fire | `department`, `lot`, `buyer`, `price`, `costs` | lot, valued or sold |

A `place` is `shop`, the default, or `elsewhere`. Days and times are by the shop's clock. Any dated record
may have a `time`, and one from the day of the fire needs it. Enter all that was taken on that day with
the fire's own time, whenever the till was read.

**Use one unit for each item.** If tea came in cases of 24 and was sold by the packet, enter it all in
packets. Otherwise each packet that's sold comes off as a whole case.

**If takings burned, use the bank statement.** A total's `amount` is all that its `departments` took,
including any takings and till rolls that survive. `from` and `to` are the days when the money was taken,
and not when it was banked. `unbanked` is the most that was taken besides, such as wages paid from the
till. What the other papers don't explain is shared among the days that have no takings. That split is a
guess which doesn't widen the range, so short totals for one department each are best.

**When a valued lot is sold, void its `salvage` first.** The sale then takes off its `price` less any
`costs` of selling it, or nothing if the costs are more. If only part was sold, enter two lots.

## Reading the report
`GET /claims/:c/loss` gives the `stock` at the fire, what's `claimable` after excluded amounts, and the
`loss` after salvage. It lists the lots, the totals, the records that were `left_out`, and every exclusion.
`missing` ranks what to look for by `at_stake`, which is how much of the range rests on it. Each
department's `/book` shows its stock day by day, with the records behind each day.

If `missing` asks for `deliveries`, more went out than came in. Check the dates, since a delivery that's
dated after the sale of its goods keeps them in the high figure.

A department's `cautions` say that its range may miss the truth:

| Caution | What it means | What to do |
|-|-|-|
| `one_markup` | Takings are costed by markup, and all the markups are the same. | Enter the lowest and the highest of other periods, or the till rolls. |
| `one_takings` | A day is estimated, and all the recorded days took the same. | Enter its takings, or those of more days, even from before the count. |
| `untimed_paper` | The count has a time and a paper from its day has none, so that's taken to be in the count. | Find it in the book's `before_count`, and enter it again with its time. |
| `split_total` | A total is shared among several departments, or across the count. | Replace it with one for each department or each side of the count, or enter the other days' takings. |
| `total_disagrees` | A total is ignored, since the other papers show more than it holds, or less with no day to share the rest. | Find it in `totals`, and correct it or the papers for its days. If the shop opened on a closed day, enter that day's takings. |
| `below_cost` | A line of a till roll fetched under half of its cost, as when goods are counted by the case and sold singly. | Enter the papers again in the till's unit. If the goods really went that cheaply, the figures stand. |
| `rolls_disagree` | A day's till rolls come to more than its takings, or one is timed in a later minute. | Void a receipt that's also on a roll, replace an early reading with the whole day's takings, or correct the amount or time. |

To find the day for the last two, read the book, and open a day's `records`:
- For `below_cost`, start where `sales.cost.low` is more than the day took, though any day with till rolls
  may be it. Compare each line's price for one unit with the item's lowest `unit_cost` so far.
- For `rolls_disagree`, look for a `recorded` day whose `sales.by_item` plus `sales.by_markup.high` is more
  than `takings.high`, and failing that, compare the times. On the count's day, include the rolls in
  `before_count`.

## Limits to know about
- **A later sheet is a new count,** which replaces the last one. Enter a count whole. If another sheet
  turns up, void the count and enter it again with all of its lines.
- **An excluded valuation keeps its lot's sale out,** and can't be voided. Ask the adjuster to lift the
  exclusion first.
- **Labels are matched by their letters and digits.** "DN 17" and "#dn-017" are one paper. But "DN 17" and
  "17" are two, and so are "2026/017" and "2026/17", so write each label in one way and void any copy.
- **Labels can match by accident,** as "1/11" and "11/1" do, so add a letter to one. Such a note voids the
  other's estimate with no refusal, so check `left_out` and enter the estimate again with its letter. An
  estimate with a made-up number has to be voided by hand when its note is found.
- **An exclusion is of one record.** If a count is entered again for another day, the adjuster has to
  exclude that one too.
- **An amount that's excluded twice comes off twice.** Lift one of the two, and send an `idempotency-key`
  with a request that may be retried.
- **An excluded note never happened,** so its sales come off other goods. If its goods really came and were
  partly sold, the adjuster should exclude an amount instead.
- **A removal comes off even if no count or note has its item.** Only enter goods that were in the shop's
  stock, under the name that they came in by.
- **Goods can count twice with no warning,** as when they're on both a till roll and a receipt. Enter them
  once. Goods that left after the count need a removal, even if they're counted elsewhere.
- **Fractions of a cent or a unit are refused.** Choose a unit that makes them whole, such as a box of
  1,000 or a gram.
- **Negative amounts and markups are refused.** Take a refund off the sale and the takings that it
  reverses. Enter a clearance by its till rolls, or else have the adjuster exclude the rest of its cost.
- **A record of over 10,000 lines is refused.** Merge lines with the same item and cost, or enter a paper
  in parts with different labels. A count can't be in parts, so divide its department.
- **Staff can get a token for any account,** including account 1, and it outlives a new ADMIN_TOKEN. When
  one of them leaves, replace the token of every account, above all account 1 and the other staff's.

## Routes
Every request has a bearer token. A refusal has an `error`, and may have a `code` or a `field`. The lists
of claims and records come in pages, so pass a page's `next` as `?after=`.

| Route | Who | What it does |
|-|-|-|
| `POST /accounts`, `POST /accounts/:id/token` | staff | Adds an account, or replaces its token |
| `POST /claims`, `GET /claims` | any account | Opens a claim as its family, or lists one's own |
| `PUT`, `DELETE /claims/:c/parties/:account` | staff | Puts someone on a `side`, `family` or `adjuster`, or takes them off |
| `POST /claims/:c/departments` | family | Adds a department by `name` |
| `POST /claims/:c/records` | family | Enters a record |
| `POST /claims/:c/records/:id/void` | family | Voids one, with a `reason` |
| `POST /claims/:c/exclusions` | adjuster | Excludes a `record`, or an `amount` of a `department`, with a `reason` |
| `POST /claims/:c/exclusions/:id/lift` | adjuster | Lifts an exclusion, with a `reason` |
| `GET /claims/:c/loss`, `GET /claims/:c/book?department=` | both sides | Shows the report, or a stock book |
| `GET /claims/:c`, and below it `/parties`, `/records`, `/records/:id`, `/exclusions` | both sides | Shows what was entered |

## Running it for real
`stet release` builds the server in out/. It needs DATABASE_URL, for Postgres 14 or later, and an
ADMIN_TOKEN of 16 bytes or more. HOST, PORT (8080) and HOSTS, its own host names, are optional. Stop an
older build before you start a newer one, or it could let a copy in, or fail on a new kind of record.

[NOTES.md](NOTES.md) has the finer rules, and [AGENTS.md](AGENTS.md) says where things are in the code.

## What's proved
The proofs run from a claim's rows, as they were read from the database, to the report, before it's written
as JSON. They hold whenever there's an answer. They're about the records, which may not match the goods.

**Goods that weren't there** (src/rules/absent_goods.stet, src/evidence.stet, src/removals.stet)
- A delivery or a count changes no figure if it's marked as elsewhere, or dated at or after the fire. Nor
  does any paper from after the fire's minute. No other record from before the fire is left out, unless
  it's voided or excluded.
- However low a removal's stated cost is, a department's figures have a ceiling. That's the cost of its count
  and later notes, with each line cut down to the units that removals have left of its item. So an item that
  was all taken away adds nothing. The ceiling ignores sales, and is loose if an item came in many small
  batches. Missing notes can take the high figure above it by twice their amount.
- A removal takes more than its stated cost off the high figure only once the missing notes so far can't
  explain the difference. After the high balance has stopped at zero, that's only tested.

**Sales** (src/rules/item_sales.stet, src/book.stet, src/sharing.stet)
- A book has each day from the count to the fire once, with that day's own papers. What's already in the
  count doesn't move the stock again.
- Each cent of a day's sales is costed by item or by markup, and never by both. Takings are costed at the
  lowest and the highest markup, rounded outward, or with no markup at no more than their own amount.
- Adding a sale to both a till roll and its day's takings takes just the cost of its goods off the loss. It
  takes less only if a figure or a high balance reaches zero, or the low figure supposes that everything
  was sold. That's proved for a sale after the count's day, of items whose cost is known, which changes no
  other day's estimate or share.
- A total is shared out to the cent as NOTES.md says. What the other papers show is taken out first, the
  shares add up to exactly the rest, and a day with recorded takings gets none.
- From any day on, the high stock is at least what came in less what went out in those days, whatever went
  out earlier. One case is only tested, and so is recognizing it: there's a later removal, and an earlier one
  was valued at more than had come in of its item.

**Salvage** (src/rules/salvage.stet, src/dossier.stet)
- A lot's record takes exactly its value or its proceeds off both figures, down to zero. A sale moves no
  department's stock, and its costs never raise the loss or reduce what comes off for another lot. The
  loss does rise if a valuation is voided for a sale that brought in less.
- A removal from the fire on changes no figure, so carting salvage away doesn't take it off again.
- The report lists each lot that counts once, and they add up to its `salvage`.

**Exclusions and voids** (src/rules/exclusions.stet, src/rules/ignored_records.stet, src/dossier.stet)
- The report shows every exclusion with its reason, and one that's been lifted changes no figure.
- A department loses just the amounts that are in force against it, down to zero.
- A voided or excluded record gives the same figures as if it weren't on file. A total that disagrees
  changes neither the loss nor any department's stock.

**The range** (src/loss.stet, src/dossier.stet)
- The low figure is never above the high one, or below zero.
- No more is `at_stake` on a missing record than the width of the range, unless it's a count or `deliveries`.

**Copies** (src/copies.stet)
- Two notes with exactly the same supplier and number have the same identity. So do two records with exactly
  the same lot, and a department's takings for one day.

The database checks on every write that no two unvoided records have the same saved identity, and that no
record or exclusion is deleted or reworded.

## What's only tested
- That the range holds the true loss is tested against a simulated shop, whose markups and lost papers are
  like those that survive. Where it understates a removal, only the high figure is tested.
- Both figures, and the two cautions about till rolls, are compared with a slow, plain working. That covers
  the exact value of a removal, and the full width of the range when there's no markup.
- The other cautions, the missing records and their order, the records that a book lists and the whole
  shop's `stock` are only tested. So is `/book`, though the function behind it is proved to give the
  loss's own book.
- The rest of matching copies is only tested: the other kinds of paper, labels and items that are typed
  differently, totals that overlap, and records that an older build saved.
- Saving, loading, the JSON and the refusals are tested through the routes, including blank text and
  upgrades from two older builds.
- Who may see and do what is tested by trying every route as a stranger, as the other side, and as someone
  who has left.
- Scripts fill a claim to its quota with each kind of lines, with totals and with salvage sales, and check
  that the built program still answers.
