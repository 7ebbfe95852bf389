// Who is on a claim. Staff decide, so that a family can't choose or dismiss its own adjuster.
import error
import json { Json }
import sql { Row }
import server/db { Tx }
import server/http { Staff }
import server/verbs { Verbs }
import ./access { Party, Side }

pub fn add_routes(edit router: http.Router<Text>) {
  router.query("GET /claims/:claim_id/parties", list_parties)
  router.change("PUT /claims/:claim_id/parties/:account", add_party)
  router.change("DELETE /claims/:claim_id/parties/:account", remove_party)
}

data Listed is Json, Row { account: Int, side: Side }
data Parties is Json { items: List<Listed> }

fn list_parties(party: Party, edit tx: Tx) -> Parties {
  Parties {
    items: tx.all<Listed>(
      "select who::bigint as account, role as side from {access.seats_of(party)} order by n"
    ),
  }
}

data NewParty is Json { side: Side }

fn add_party(staff: Staff<Text>, edit tx: Tx, claim_id: Str, account: Int, new: NewParty) {
  _ = error.found(
    tx.one<Text>("select id from {access.claims_for_staff(staff)} where id = {claim_id}")
  )
  _ = error.found(
    tx.one<Int>("select id from {access.accounts_for_staff(staff)} where id = {account}")
  )

  (seats, who) = (access.seats_for_staff(staff), "{account}")
  tx.execute("""
    insert into {seats} (tenant, who, role) values ({claim_id}, {who}, {new.side})
    on conflict (tenant, who) do nothing
    """)

  side = tx.one<Side>("select role from {seats} where tenant = {claim_id} and who = {who}")
  if side != new.side {
    fail error.conflict("nobody can be on both sides", code: "other_side")
  }
}

fn remove_party(staff: Staff<Text>, edit tx: Tx, claim_id: Str, account: Int) {
  (seats, who) = (access.seats_for_staff(staff), "{account}")
  tx.must_change("delete from {seats} where tenant = {claim_id} and who = {who}")
}
