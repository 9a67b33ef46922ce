// Who is calling, and which rows they may reach. A statement takes each table from one of these
// functions, and one that can write asks for the caller who is allowed to.

import json { Json }
import keys
import sql { Row }
import server/auth
import server/http { Staff }
import server/tables
import server/verbs

// ## Callers

// In order of rank, since the library knows a role by its number. An engineer only reads. A
// recorder, such as an inspector or the factory's own system, also reports what happened. Staff
// also manage the accounts.
pub type Role = engineer | recorder | staff
pub Role is Json
pub Role is Row

const recorder_rank = 1
expect Int(Role.recorder) == recorder_rank

pub type Recorder = verbs.HasRole<Text, recorder_rank>

// The first migration adds this account, which is staff.
const admin_id: Str = "1"

data TokenOwner is Row { id: Int, role: Role }

// The admin's token is a setting. Every other is stored, as its hash.
pub fn sign_in(request: http.SignInRequest, admin_token: keys.Key) -> auth.SignIn<Text> {
  proof = auth.verify_key("ADMIN_TOKEN", request.bearer(), admin_token) catch e {
    return auth.key_unavailable(e)
  }

  if proof is not none {
    return auth.by_proof_lookup(proof, _ => :found(copy admin_id, Int(Role.staff)))
  }

  auth.by_hash(request.bearer(), hash => {
    owner = Accounts.whole().find_by_token<TokenOwner>("token_hash", hash) else return :unknown
    :found("{owner.id}", Int(owner.role))
  })
}

// ## Tables
// There's one factory, so everyone who is signed in reads the same records.

pub type Accounts {}

Accounts is tables.OfMember {
  name = "account"
  member_column = "id"
}

pub fn accounts_for_staff(staff: Staff<Text>) -> sql.Writable<Accounts, sql.Everyone> {
  Accounts.whole().for_staff(staff)
}

pub type Moves {}
Moves is tables.Shared { name = "move" }

pub fn moves() -> sql.Rows<Moves> { Moves.rows().read_only() }
pub fn moves_for(_: Recorder) -> sql.Writable<Moves, sql.Everyone> { Moves.rows() }

pub type Handlings {}
Handlings is tables.Shared { name = "handling" }

pub fn handlings() -> sql.Rows<Handlings> { Handlings.rows().read_only() }
pub fn handlings_for(_: Recorder) -> sql.Writable<Handlings, sql.Everyone> { Handlings.rows() }

pub type Inspections {}
Inspections is tables.Shared { name = "inspection" }

pub fn inspections() -> sql.Rows<Inspections> { Inspections.rows().read_only() }

pub fn inspections_for(_: Recorder) -> sql.Writable<Inspections, sql.Everyone> {
  Inspections.rows()
}
