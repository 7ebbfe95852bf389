// The loss of the whole shop: what was in its departments, less what was excluded or salvaged.
// What must never happen to it is claimed in rules/, and the steps of those proofs are in lemmas/.
part rules/absent_goods, rules/ignored_records, rules/item_sales, rules/salvage
part lemmas/idle_total, lemmas/left_out, lemmas/one_more_sale, lemmas/removed_goods
part lemmas/two_books

import json { Json }
import time { Date, TimeOfDay }
import ./book { Book, Entry, Opening }
import ./cautions { Caution }
import ./evidence { Filed }
import ./missing { Gaps }
import ./money { Markups, Money, Range, between, exactly }
import ./papers { Movements }
import ./records { Amount, Goods, ItemSales, Sold, Takings, TakingsTotal, When }
import ./removals
import ./sales { ItemSale }
import ./sharing { Share, Split, Total }
import ./shop { Fire, Shop, Weekday }
import ./terms
import ./tills { Till, Tills }

// An amount of a department's stock that the adjuster has excluded.
pub data Disallowed { department: Text, amount: Amount }

pub data Department {
  department: Text,
  count: Opening?,
  stock: Range,
  excluded: Money,
  claimable: Range,  // An exclusion can take all of its department's stock, but no other's.
  cautions: List<Caution>,
  gaps: Gaps = Gaps {},
}

pub Department is Json { skip gaps }

pub data Assessment {
  loss: Range,
  stock: Range,
  claimable: Range,
  salvage: Money,
  departments: List<Department>,
  totals: List<Total>,
}

pub Assessment is Json

fn is_for_book(filed: Filed, fire: Fire) -> Bool {
  filed.left_out(fire) is none and filed.record is not :salvage(_) | :salvage_sale(_)
}

// The same rule for claims, so that a slip in the code's isn't in both.
spec fn for_book(records: [Filed], fire: Fire) -> [Filed] {
  records.filter(
    filed => filed.left_out(fire) is none and filed.record is not :salvage(_) | :salvage_sale(_)
  )
}

// Calls `write` with what the stock books are written from: the records that count, other than
// salvage, and their totals' splits. It can't return them, since the splits borrow from the
// records.
inline fn with_book_sources<T: Owned>(
  shop: Shop,
  records: [Filed],
  write: fn([Filed], [Split]) -> T,
) -> T {
  counting = records.filter(filed => is_for_book(filed, shop.fire))
  write(counting, sharing.share_out(counting, shop))
}

// Returns the book that a department's stock in `assess` is taken from.
pub fn book_of(department: Str, shop: Shop, records: [Filed]) -> Book {
  spec for_books = for_book(records, shop.fire)
  claim if sharing.share_out(for_books, shop) returns shared
      and book.roll_forward(department, for_books, shared, shop) returns written {
    result == written
  }

  with_book_sources(
    shop,
    records,
    (counting, splits) => book.roll_forward(department, counting, splits, shop),
  )
}

fn salvage_value(filed: Filed) -> Money {
  if filed.status is not :standing { return 0 }
  match filed.record {
    :salvage(lot) => lot.value
    :salvage_sale(sale) => sale.proceeds()
    else => 0
  }
}

fn roll_department(
  name: Str,
  shop: Shop,
  records: [Filed],
  splits: [Split],
  on_paper: Tills,
  disallowed: [Disallowed],
) -> Department {
  rolled = book.roll_forward(name, records, splits, shop)
  Book { count, stock, .. } = rolled
  excluded = disallowed.sum(each => if each.department == name { each.amount } else { 0 })
  claimable = stock.minus(exactly(excluded)).at_least(0)
  gaps = missing.gaps_in(rolled, records)
  doubts = cautions.about(rolled, records, splits, on_paper)
  Department { department: name, count, stock, excluded, claimable, cautions: doubts, gaps }
}

// Whether a department's figures are its book's stock, less what's excluded from it.
pub spec fn is_worked_out(
  shown: Department,
  shop: Shop,
  records: [Filed],
  splits: [Split],
  disallowed: [Disallowed],
) -> Bool {
  book.roll_forward(shown.department, records, splits, shop) returns _
    and shown.stock == book.roll_forward(shown.department, records, splits, shop).stock
    and every gap in shown.gaps.kept { gap.department == shown.department }
    and shown.gaps.kept.size <= missing.max_shown + 1
    and shown.excluded == amount_against(shown.department, disallowed)
    and shown.claimable.low == max(shown.stock.low - shown.excluded, 0)
    and shown.claimable.high == max(shown.stock.high - shown.excluded, 0)
}

fn roll_departments(
  shop: Shop,
  records: [Filed],
  splits: [Split],
  disallowed: [Disallowed],
) -> List<Department> {
  claim result.size == shop.departments.size
  claim every at, shown in result {
    shown.department == shop.departments[at]
      and is_worked_out(shown, shop, records, splits, disallowed)
  }

  on_paper = tills.of(records, shop.fire)
  var departments = List<Department>()
  for name in shop.departments {
    departments.push(roll_department(name, shop, records, splits, on_paper, disallowed))
  }

  departments
}

fn sum_of(ranges: [Range]) -> Range {
  between(ranges.sum(range => range.low), ranges.sum(range => range.high))
}

pub spec fn amount_against(department: Str, disallowed: [Disallowed]) -> Money {
  disallowed.sum(each => if each.department == department { each.amount } else { 0 })
}

// Whether each department is in the loss once, and the salvage comes off it once.
pub spec fn is_totaled(
  figures: Assessment,
  shop: Shop,
  records: [Filed],
  splits: [Split],
  disallowed: [Disallowed],
) -> Bool {
  figures.departments.map(each => each.department) == shop.departments
    and every shown in figures.departments {
      is_worked_out(shown, shop, records, splits, disallowed)
    }
    and figures.totals == splits.map(each => each.total)
    and figures.claimable.low == figures.departments.sum(each => each.claimable.low)
    and figures.claimable.high == figures.departments.sum(each => each.claimable.high)
    and figures.loss.low == max(figures.claimable.low - figures.salvage, 0)
    and figures.loss.high == max(figures.claimable.high - figures.salvage, 0)
}

// Salvage comes off the whole shop's stock, so a lot that's worth more than its own department's
// stock still counts in full.
pub fn assess(shop: Shop, records: [Filed], disallowed: [Disallowed]) -> Assessment {
  claim 0 <= result.loss.low <= result.loss.high
  claim result.loss.low == max(result.claimable.low - result.salvage, 0)
  claim result.loss.high == max(result.claimable.high - result.salvage, 0)
  claim result.salvage == records.sum(filed => salvage_value(filed))

  spec for_books = for_book(records, shop.fire)
  claim sharing.share_out(for_books, shop) returns _
  claim is_totaled(result, shop, for_books, sharing.share_out(for_books, shop), disallowed)

  // However many records there are, it holds only the gaps that a report might show.
  claim every shown in result.departments { shown.gaps.kept.size <= 101 }

  (departments, totals) = with_book_sources(shop, records, (counting, splits) => {
    (roll_departments(shop, counting, splits, disallowed), splits.map(each => each.total))
  })

  stock = sum_of(departments.map(each => each.stock))
  claimable = sum_of(departments.map(each => each.claimable))
  salvage = records.sum(filed => salvage_value(filed))
  loss = claimable.minus(exactly(salvage)).at_least(0)
  Assessment { loss, stock, claimable, salvage, departments, totals }
}

// Most claims in rules/ compare the records `without` some `extra` one to the same `with_it`,
// wherever among the others it was filed.
spec fn adds(without: [Filed], extra: Filed, at: Int, with_it: [Filed]) -> Bool {
  0 <= at <= without.size and with_it == without[..at] + [extra] + without[at..]
}
