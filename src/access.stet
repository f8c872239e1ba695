// Who is calling, and which rows they may reach. A statement takes each table from one of these
// functions, and the library adds the owner's condition, so a handler can't forget it.

import error
import json { Json }
import keys
import sql { Row }
import server/auth
import server/http { SignedIn, Staff }
import server/tables

// ## Callers

// In order of rank, since the library knows a role by its number. An analyst is a student or a
// chemist, and instructors are the library's Staff.
pub type Role = analyst | instructor
pub Role is Json
pub Role is Row

// The first migration adds this account, which is an instructor's.
const admin_id: Str = "1"

data TokenOwner is Row { id: Int, role: Role }

// The admin's token is a setting. Every other is stored, as its hash.
pub fn sign_in(request: http.SignInRequest, admin_token: keys.Key) -> auth.SignIn<Text> {
  proof = auth.verify_key("ADMIN_TOKEN", request.bearer(), admin_token) catch e {
    return auth.key_unavailable(e)
  }

  if proof is not none {
    return auth.by_proof_lookup(proof, _ => :found(copy admin_id, Int(Role.instructor)))
  }

  auth.by_hash(request.bearer(), hash => {
    owner = Accounts.whole().find_by_token<TokenOwner>("token_hash", hash) else return :unknown
    :found("{owner.id}", Int(owner.role))
  })
}

// ## Tables

pub type Accounts {}

Accounts is tables.OfMember {
  name = "account"
  member_column = "id"
}

pub type Runs {}

Runs is tables.OfMember {
  name = "run"
  member_column = "analyst_id"
}

// Whoever hands out tokens can act in anyone's name, so other instructors may not.
pub fn accounts_for_admin(staff: Staff<Text>) -> sql.Writable<Accounts, sql.Everyone> {
  if staff.id != admin_id { fail error.forbidden("only the admin manages accounts") }
  Accounts.whole().for_staff(staff)
}

pub fn own_runs(caller: SignedIn<Text>) -> sql.Writable<Runs> { Runs.writable(caller.owner()) }
