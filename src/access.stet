// Who is calling, and which rows they may reach. A statement takes each table from one of these
// functions, and the library adds the owner's condition, so a handler can't forget it.

import error
import json { Json }
import keys
import sql { Row }
import server/auth
import server/db { Tx }
import server/http { SignedIn, Staff }
import server/owned
import server/row_ids
import server/tables { Admits, OfTenant }
import server/verbs

// ## Accounts

// In order of rank, since the library knows a role by its number.
pub type Role = member | staff
pub Role is Json
pub Role is Row

// The first migration adds this account, which is staff.
const admin_id: Str = "1"

data TokenOwner is Row { id: Int, role: Role }

// The admin's token is a setting. Every other is stored, as its hash.
pub fn sign_in(request: http.SignInRequest, admin_token: keys.Key) -> auth.SignIn<Text> {
  proof = auth.verify_key("ADMIN_TOKEN", request.bearer(), admin_token) catch e {
    return auth.key_unavailable(e)
  }

  if proof is not none {
    return auth.by_proof_lookup(proof, _ => :found(copy admin_id, Int(Role.staff)))
  }

  auth.by_hash(request.bearer(), hash => {
    owner = Accounts.whole().find_by_token<TokenOwner>("token_hash", hash) else return :unknown
    :found("{owner.id}", Int(owner.role))
  })
}

pub type Accounts {}

Accounts is tables.OfMember {
  name = "account"
  member_column = "id"
}

pub fn accounts_for_staff(staff: Staff<Text>) -> sql.Writable<Accounts, sql.Everyone> {
  Accounts.whole().for_staff(staff)
}

// ## Claims
// Each claim is a tenant, whose members are its family and its adjusters.

pub type Side = family | adjuster
pub Side is Json
pub Side is Row

pub type Claims {}

Claims is tables.OfTenant {
  name = "claim"
  tenant_column = "id"
  fixed = ["fire_day", "fire_time"]
}

pub Claims is row_ids.Table {
  fn column() -> row_ids.Column { Claims.whole().ids_in("id") }
}

// Makes the caller the family of a new claim, and returns the place to insert its row.
pub fn new_claim(edit tx: Tx, caller: SignedIn<Text>) -> sql.Writable<Claims> {
  Claims.writable(owned.create_tenant(edit tx, caller.owner(), Side.family.name))
}

data Seat is Row { role: Side }
type Seats = tables.Seats<Seat>

// Someone on either side of the claim in the path. Anyone else gets 404.
pub check Party { tenant: owned.Tenant, pub readonly account: Int, pub readonly side: Side }

// A party on the family's side. An adjuster gets 403.
pub check Family { pub readonly party: Party }

// A party on the insurer's side. The family gets 403.
pub check Adjuster { pub readonly party: Party }

pub data InClaim { claim_id: Text }

fn admit_party(edit tx: Tx, caller: SignedIn<Text>, path: InClaim) -> Party {
  (tenant, seat) = Seats.admit_in(edit tx, caller.owner(), path.claim_id)
  account = caller.id.to_int() else panic("`sign_in` only gives numbers")
  Party { tenant, account, side: seat.role }
}

pub Party is verbs.Caller<Text> {
  checks = ["party"]
  may_write = false
  fn admit(take by: SignedIn<Text>, given: InClaim, edit tx: Tx) -> Party {
    admit_party(edit tx, by, given)
  }
}

pub Family is verbs.Caller<Text> {
  checks = ["party", "family"]
  fn admit(take by: SignedIn<Text>, given: InClaim, edit tx: Tx) -> Family {
    party = admit_party(edit tx, by, given)
    if party.side is not :family { fail error.forbidden("only the family may do that") }
    Family { party }
  }
}

pub Adjuster is verbs.Caller<Text> {
  checks = ["party", "adjuster"]
  fn admit(take by: SignedIn<Text>, given: InClaim, edit tx: Tx) -> Adjuster {
    party = admit_party(edit tx, by, given)
    if party.side is not :adjuster { fail error.forbidden("only an adjuster may do that") }
    Adjuster { party }
  }
}

pub fn claims_of(caller: SignedIn<Text>) -> sql.Rows<Claims> {
  Claims.readable_in(Seats.tenants_of(caller.owner()))
}

pub fn claim_of(party: Party) -> sql.Rows<Claims> { Claims.readable(party.tenant) }

pub fn claim_to_edit(family: Family) -> sql.Writable<Claims> {
  Claims.writable(family.party.tenant)
}

pub fn claims_for_staff(staff: Staff<Text>) -> sql.Rows<Claims> {
  Claims.whole().for_staff(staff).read_only()
}

pub fn seats_of(party: Party) -> sql.Rows<Seats> { Seats.readable(party.tenant) }

pub fn seats_for_staff(staff: Staff<Text>) -> sql.Writable<Seats, sql.Everyone> {
  Seats.whole().for_staff(staff)
}

// ## What a claim holds

pub type Records {}

Records is tables.OfTenant {
  name = "record"
  tenant_column = "claim_id"
}

pub fn records_of(party: Party) -> sql.Rows<Records> { Records.readable(party.tenant) }

pub fn records_to_file(family: Family) -> sql.Writable<Records> {
  Records.writable(family.party.tenant)
}

pub type Exclusions {}

Exclusions is tables.OfTenant {
  name = "exclusion"
  tenant_column = "claim_id"
}

pub fn exclusions_of(party: Party) -> sql.Rows<Exclusions> { Exclusions.readable(party.tenant) }

pub fn exclusions_to_make(adjuster: Adjuster) -> sql.Writable<Exclusions> {
  Exclusions.writable(adjuster.party.tenant)
}
