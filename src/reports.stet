// What both sides read: the loss, and the stock books behind it. They're worked out afresh for each
// request, from one snapshot of the claim.
import format { Flat }
import json { Json }
import server/db { Tx }
import server/http
import server/verbs { Verbs }
import ./access { Party }
import ./book { Book }
import ./claims
import ./evidence { Filed, LeftOut }
import ./exclusions { Exclusion }
import ./filing
import ./loss { Assessment, Disallowed }
import ./missing { Gap }
import ./money { Money }
import ./shop { Shop }

pub fn add_routes(edit router: http.Router<Text>) {
  // Reading a full claim takes longer than a request is usually given.
  router.with(http.Options { cpu: 10s }, group => {
    group.read("GET /claims/:claim_id/loss", show_loss)
    group.read("GET /claims/:claim_id/book", show_book)
  })
}

fn filed_records(edit tx: Tx, party: Party) -> List<Filed> {
  stored = tx.all<filing.WithStatus>("select * from {filing.with_status(party)} filed order by id")
  var records = List<Filed>()
  for each in take stored {
    records.push(Filed { id: each.id, status: each.status, record: take each.body.value })
  }

  records
}

data Dossier { shop: Shop, records: List<Filed>, exclusions: List<Exclusion> }

fn read_dossier(party: Party) -> Dossier {
  db.snapshot(tx => Dossier {
    shop: claims.shop_of(edit tx, party),
    records: filed_records(edit tx, party),
    exclusions: exclusions.all_of(edit tx, party),
  })
}

const max_gaps_shown = 100

data Lot { record: Int, department: Text, lot: Text, value: Money }
data Omission { record: Int, because: LeftOut }

data Report is Json {
  figures: Flat<Assessment>,
  missing: List<Gap>,  // Those that matter most.
  missing_count: Int,
  salvage_lots: List<Lot>,
  left_out: List<Omission>,
  exclusions: List<Exclusion>,
}

fn Dossier.report(self) -> Report {
  var salvage_lots = List<Lot>(), left_out = List<Omission>()
  for filed in @records {
    if filed.left_out(@shop.fire) is some(because) {
      left_out.push(Omission { record: filed.id, because })
    } else if filed.record is :salvage(saved) {
      salvage_lots.push(Lot {
        record: filed.id,
        department: saved.department,
        lot: saved.lot,
        value: saved.value,
      })
    }
  }

  disallowed = @exclusions.filter(each => each.lifted_at is none).filter_map(each => {
    Disallowed { department: try each.department, amount: try each.amount }
  })

  figures = loss.assess(@shop, @records, disallowed)
  gaps = missing.most_at_stake_first(figures.departments.flat_map(each => each.gaps))
  Report {
    figures: Flat(figures),
    missing: gaps.first_items(max_gaps_shown),
    missing_count: gaps.size,
    salvage_lots,
    left_out,
    exclusions: @exclusions,
  }
}

fn show_loss(party: Party, request: http.Request) -> Report {
  dossier = read_dossier(party)
  request.compute(() => dossier.report())
}

data WhichBook is http.Query { department: Text }

fn show_book(party: Party, request: http.Request, which: WhichBook) -> Book {
  Dossier { shop, records, .. } = read_dossier(party)
  filing.check_department(shop, which.department)
  request.compute(
    () => book.roll_forward(which.department, loss.stock_records(records, shop.fire), shop)
  )
}
