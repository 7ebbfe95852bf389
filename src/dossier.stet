// All that's on file for a claim, and the report that's made from it.
part rules/exclusions

import format { Flat }
import json { Json }
import sql { Row }
import ./evidence { Filed, LeftOut, Status }
import ./exclusions { Exclusion }
import ./loss { Assessment, Disallowed }
import ./missing { Gap }
import ./money { Money }
import ./records { Record }
import ./shop { Shop }

// A record as the database has it, which doesn't say whether it's excluded.
pub data Stored { id: Int, is_voided: Bool, body: json.AsText<Record> }
pub Stored is Row

pub type Dossier {
  pub readonly shop: Shop,
  pub readonly records: List<Filed>,
  pub readonly exclusions: List<Exclusion>,  // Includes those that have been lifted.
}

spec fn is_excluded(id: Int, exclusions: [Exclusion]) -> Bool {
  any each in exclusions { each.record == id and each.lifted_at is none }
}

spec fn status_of(stored: Stored, exclusions: [Exclusion]) -> Status {
  if stored.is_voided { return :voided }
  if is_excluded(stored.id, exclusions) { :excluded } else { :standing }
}

spec fn with_status(stored: Stored, exclusions: [Exclusion]) -> Filed {
  Filed { id: stored.id, status: status_of(stored, exclusions), record: stored.body.value }
}

pub fn of(take shop: Shop, take stored: List<Stored>, take exclusions: List<Exclusion>) -> Dossier {
  claim identical(result.shop, old shop) and result.exclusions == old exclusions
  claim result.records == (old stored).map(each => with_status(each, old exclusions))

  var excluded = Set<Int>()
  for at, each in exclusions {
    invariant every id: Int { excluded.has(id) == is_excluded(id, exclusions[..at]) }

    if each.lifted_at is none and each.record is some(id) { excluded.add(id) }
  }

  var records = List<Filed>()
  for at, each in take stored {
    invariant records == (old stored)[..at].map(one => with_status(one, exclusions))

    status: Status = if each.is_voided {
      :voided
    } else if excluded.has(each.id) {
      :excluded
    } else {
      :standing
    }

    records.push(Filed { id: each.id, status, record: take each.body.value })
  }

  Dossier { shop, records, exclusions }
}

// Only a lot that was sold has a buyer, a price and costs.
pub data SalvageLot {
  record: Int,
  department: Text,
  lot: Text,
  value: Money,
  buyer: Text? = none,
  price: Money? = none,
  costs: Money? = none,
}

pub data Omission { record: Int, because: LeftOut }

pub data Report {
  figures: Flat<Assessment>,
  missing: List<Gap>,  // Those that matter most.
  missing_count: Int,
  salvage_lots: List<SalvageLot>,
  left_out: List<Omission>,
  exclusions: List<Exclusion>,
}

pub Report is Json

fn to_take_off(exclusion: Exclusion) -> Disallowed? {
  if exclusion.lifted_at is not none { return none }
  Disallowed { department: try exclusion.department, amount: try exclusion.amount }
}

spec fn amount_in_force(exclusion: Exclusion, department: Str) -> Money {
  if exclusion.lifted_at is none and exclusion.department == department {
    exclusion.amount else 0
  } else {
    0
  }
}

proof fn amounts_add_up(exclusions: [Exclusion], department: Str) {
  claim loss.amount_against(department, exclusions.filter_map(to_take_off))
    == exclusions.sum(each => amount_in_force(each, department))
}

spec fn as_lot(filed: Filed) -> SalvageLot? {
  if filed.status is not :standing { return none }
  match filed.record {
    :salvage(saved) => SalvageLot {
      record: filed.id,
      department: saved.department,
      lot: saved.lot,
      value: saved.value,
    }
    :salvage_sale(sale) => SalvageLot {
      record: filed.id,
      department: sale.department,
      lot: sale.lot,
      value: if sale.costs > sale.price { 0 } else { sale.price - sale.costs },
      buyer: sale.buyer,
      price: sale.price,
      costs: sale.costs,
    }
    else => none
  }
}

// A count, or a delivery that nobody has entered, could move the figures outside their range.
spec fn is_within_range(gap: Gap, figures: Assessment) -> Bool {
  if gap.find is :count | :deliveries(_) { return true }
  gap.at_stake is some(amount)
    and amount <= figures.loss.high - figures.loss.low
    and any shown in figures.departments {
      shown.department == gap.department and amount <= shown.claimable.high - shown.claimable.low
    }
}

// Exclusions and salvage may have narrowed the range that the stock books left.
fn ranked_gaps(figures: Assessment) -> List<Gap> {
  proved require every shown in figures.departments {
    every gap in shown.gaps.kept { gap.department == shown.department }
  }

  claim every gap in result { is_within_range(gap, figures) }

  var gaps = List<Gap>()
  for shown in figures.departments {
    width = min(shown.claimable.width(), figures.loss.width())
    for gap in shown.gaps.kept { gaps.push(gap.within(width)) }
  }

  missing.most_at_stake_first(gaps)
}

pub fn Dossier.report(self) -> Report {
  // Every exclusion is shown whole, with its reason, whether or not it's been lifted.
  claim result.exclusions == @exclusions

  // The figures are the ones that the claims in loss.stet and rules/ are about.
  claim loss.assess(@shop, @records, @exclusions.filter_map(to_take_off)) returns _
  claim result.figures.value == loss.assess(@shop, @records, @exclusions.filter_map(to_take_off))

  // A department loses just the amounts that are in force against it.
  claim every shown in result.figures.value.departments {
    shown.excluded == @exclusions.sum(each => amount_in_force(each, shown.department))
  }

  // A record is listed as excluded exactly if it is.
  claim every id: Int {
    result.left_out.has(Omission { record: id, because: :excluded })
      == any filed in @records { filed.id == id and filed.status is :excluded }
  }

  // Each standing lot is listed by its own record alone, and they add up to what comes off.
  claim result.salvage_lots == @records.filter_map(as_lot)
  claim result.salvage_lots.sum(lot => lot.value) == result.figures.value.salvage

  // No more is said to rest on a missing record than the range that's left to settle.
  claim every gap in result.missing { is_within_range(gap, result.figures.value) }

  var salvage_lots = List<SalvageLot>(), left_out = List<Omission>()
  for filed in @records {
    if filed.left_out(@shop.fire) is some(because) {
      left_out.push(Omission { record: filed.id, because })
    } else if filed.record is :salvage(saved) {
      salvage_lots.push(SalvageLot {
        record: filed.id,
        department: saved.department,
        lot: saved.lot,
        value: saved.value,
      })
    } else if filed.record is :salvage_sale(sale) {
      salvage_lots.push(SalvageLot {
        record: filed.id,
        department: sale.department,
        lot: sale.lot,
        value: sale.proceeds(),
        buyer: sale.buyer,
        price: sale.price,
        costs: sale.costs,
      })
    }
  }

  figures = loss.assess(@shop, @records, @exclusions.filter_map(to_take_off))
  prove every shown in figures.departments {
    shown.excluded == @exclusions.sum(each => amount_in_force(each, shown.department))
  } by {
    amounts_add_up(@exclusions, shown.department)
  }

  gaps = ranked_gaps(figures)
  Report {
    figures: Flat(figures),
    missing: gaps.first_items(missing.max_shown),
    missing_count: figures.departments.sum(each => each.gaps.count),
    salvage_lots,
    left_out,
    exclusions: @exclusions,
  }
}
