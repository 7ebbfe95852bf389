// What both sides read: the loss, and the stock books behind it. They're worked out afresh for each
// request, from one snapshot of the claim.
import server/db
import server/http
import server/verbs { Verbs }
import ./access { Party }
import ./book { Book }
import ./claims
import ./dossier { Dossier, Report, Stored }
import ./exclusions
import ./loss

pub fn add_routes(edit router: http.Router<Text>) {
  // Reading a full claim takes longer than a request is usually given.
  router.with(http.Options { cpu: 10s }, group => {
    group.read("GET /claims/:claim_id/loss", show_loss)
    group.read("GET /claims/:claim_id/book", show_book)
  })
}

fn read_dossier(party: Party) -> Dossier {
  db.snapshot(
    tx => dossier.of(
      claims.shop_of(edit tx, party),
      tx.all<Stored>("""
        select id, voided_at is not null as is_voided, body from {access.records_of(party)} order by id
        """),
      exclusions.all_of(edit tx, party),
    )
  )
}

fn show_loss(party: Party, request: http.Request) -> Report {
  claim if succeeds {
    any read_dossier(_) returned found { identical(result, found.report()) }
  }

  on_file = read_dossier(party)
  request.compute(() => on_file.report())
}

data WhichBook is http.Query { department: Text }

fn show_book(party: Party, request: http.Request, which: WhichBook) -> Book {
  on_file = read_dossier(party)
  claims.check_department(on_file.shop, which.department)
  request.compute(() => loss.book_of(which.department, on_file.shop, on_file.records))
}
