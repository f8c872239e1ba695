// Who is calling, and which rows they may reach. A statement takes each table from one of these
// functions, and the library adds the owner's condition, so a handler can't forget it.

import error
import json { Json }
import keys
import sql { Row }
import server/auth
import server/db { Tx }
import server/db_group
import server/http { MaybeStaff, SignedIn, Staff }
import server/tables
import ./actor { Actor }

// ## Callers

// In order of rank, since the library knows a role by its number. An analyst is a student or a
// chemist, and instructors are the library's Staff.
pub type Role = analyst | instructor
pub Role is Json
pub Role is Row

// The first migration adds this account, which is an instructor's.
const admin_id: Str = "1"

data TokenOwner is Row { id: Int, role: Role }

// The admin's token is a setting. Every other is stored, as its hash.
pub fn sign_in(request: http.SignInRequest, admin_token: keys.Key) -> auth.SignIn<Text> {
  proof = auth.verify_key("ADMIN_TOKEN", request.bearer(), admin_token) catch e {
    return auth.key_unavailable(e)
  }

  if proof is not none {
    return auth.by_proof_lookup(proof, _ => :found(copy admin_id, Int(Role.instructor)))
  }

  auth.by_hash(request.bearer(), hash => {
    owner = Accounts.whole().find_by_token<TokenOwner>("token_hash", hash) else return :unknown
    :found("{owner.id}", Int(owner.role))
  })
}

pub fn actor(user: MaybeStaff<Text>) -> Actor {
  id = user.caller.id.to_int() else panic("sign_in gives every caller an account's id")
  Actor { id, is_instructor: user.staff is not none, now: Clock.now() }
}

// ## Tables

pub type Accounts {}

Accounts is tables.OfMember {
  name = "account"
  member_column = "id"
}

pub type Runs {}

Runs is tables.OfMember {
  name = "run"
  member_column = "analyst_id"
}

pub type Readings {}

Readings is tables.OfParent {
  Parent = Runs
  name = "reading"
  parent_column = "run_id"
}

pub type SignOffs {}

SignOffs is tables.OfParent {
  Parent = Runs
  name = "sign_off"
  parent_column = "run_id"
}

pub type Amendments {}

Amendments is tables.OfParent {
  Parent = Runs
  name = "amendment"
  parent_column = "run_id"
}

pub type Determinations {}

Determinations is tables.OfMember {
  name = "determination"
  member_column = "analyst_id"
}

// Which runs each determination has.
pub type Members {}

Members is tables.OfParent {
  Parent = Determinations
  name = "determination_run"
  parent_column = "determination_id"
  owner_column = "analyst_id"
}

pub type DeterminationSignOffs {}

DeterminationSignOffs is tables.OfParent {
  Parent = Determinations
  name = "determination_sign_off"
  parent_column = "determination_id"
}

// Whoever hands out tokens can act in anyone's name, so other instructors may not.
pub fn accounts_for_admin(staff: Staff<Text>) -> sql.Writable<Accounts, sql.Everyone> {
  if staff.id != admin_id { fail error.forbidden("only the admin manages accounts") }
  Accounts.whole().for_staff(staff)
}

// The account whose stored token is to be replaced.
pub fn token_holder(staff: Staff<Text>, id: Int) -> sql.Writable<Accounts, sql.Everyone> {
  accounts = accounts_for_admin(staff)
  if "{id}" == admin_id {
    fail error.forbidden("to replace the admin's token, change ADMIN_TOKEN", code: "admin_token")
  }

  accounts.where("id = {id}")
}

// Instructors see every run, and an analyst only their own.
pub fn visible_runs(user: MaybeStaff<Text>) -> sql.Rows<Runs> {
  if user.staff is some(staff) { return Runs.whole().for_staff(staff).read_only() }
  Runs.readable(user.caller.owner())
}

fn visible_parents(user: MaybeStaff<Text>) -> sql.Parents<Runs> {
  if user.staff is some(staff) { return Runs.whole().for_staff(staff).as_parents() }
  Runs.as_parents(user.caller.owner())
}

pub fn visible_readings(user: MaybeStaff<Text>) -> sql.Rows<Readings> {
  Readings.under(visible_parents(user)).readable()
}

pub fn visible_sign_offs(user: MaybeStaff<Text>) -> sql.Rows<SignOffs> {
  SignOffs.under(visible_parents(user)).readable()
}

pub fn visible_amendments(user: MaybeStaff<Text>) -> sql.Rows<Amendments> {
  Amendments.under(visible_parents(user)).readable()
}

// Determinations are seen as runs are.
pub fn visible_determinations(user: MaybeStaff<Text>) -> sql.Rows<Determinations> {
  if user.staff is some(staff) { return Determinations.whole().for_staff(staff).read_only() }
  Determinations.readable(user.caller.owner())
}

fn determinations_as_parents(user: MaybeStaff<Text>) -> sql.Parents<Determinations> {
  if user.staff is some(staff) { return Determinations.whole().for_staff(staff).as_parents() }
  Determinations.as_parents(user.caller.owner())
}

pub fn visible_members(user: MaybeStaff<Text>) -> sql.Rows<Members> {
  Members.under(determinations_as_parents(user)).readable()
}

pub fn visible_determination_sign_offs(user: MaybeStaff<Text>) -> sql.Rows<DeterminationSignOffs> {
  DeterminationSignOffs.under(determinations_as_parents(user)).readable()
}

pub data Person is Json, Row { id: Int, name: Text }

// Everyone's names, for saying who did what to a run or a determination that the caller can see.
pub fn people() -> sql.Rows<Person> { Accounts.whole().any_owner_read<Person>("true") }

pub fn person(edit tx: Tx, id: Int) -> Person {
  tx.find<Person>(people(), id) else fail error.other("account {id} is missing")
}

// ## Groups
// A run's rows can only be written through one of these keys, which only run_store may ask for.

pub fn own_group(caller: SignedIn<Text>, id: Int) -> db_group.Key { group(caller.owner(), id) }

// Fails with 404 unless the user can see the run. run.stet decides what they may do to it.
pub fn visible_group(edit tx: Tx, user: MaybeStaff<Text>, id: Int) -> db_group.Key {
  analyst_id = tx.one<Int>("select analyst_id from {visible_runs(user)} where id = {id}")
  group(http.any_owner("{error.found(analyst_id)}"), id)
}

fn group(analyst: auth.Owner, id: Int) -> db_group.Key {
  db_group.owned_tables(Runs.writable(analyst))
    .with_table(Readings.under(Runs.as_parents(analyst)).writable())
    .with_table(SignOffs.under(Runs.as_parents(analyst)).writable())
    .with_table(Amendments.under(Runs.as_parents(analyst)).writable())
    .key(["{id}"])
}

// ## Writing a determination
// Only determination_store may ask for these.

pub fn writable_determinations(analyst: auth.Owner) -> sql.Writable<Determinations> {
  Determinations.writable(analyst)
}

pub fn writable_members(analyst: auth.Owner, id: Int) -> sql.Writable<Members> {
  Members.under(Determinations.as_parents(analyst)).writable().under_parent(id)
}

pub fn writable_determination_sign_offs(
  analyst: auth.Owner,
  id: Int,
) -> sql.Writable<DeterminationSignOffs> {
  DeterminationSignOffs.under(Determinations.as_parents(analyst)).writable().under_parent(id)
}

// Returns its analyst, or fails with 404 unless the user can see it. determination.stet decides
// what they may do to it.
pub fn lock_determination(edit tx: Tx, user: MaybeStaff<Text>, id: Int) -> auth.Owner {
  analyst_id = tx.one<Int>("select analyst_id from {visible_determinations(user)} where id = {id}")
  analyst = http.any_owner("{error.found(analyst_id)}")
  _ = error.found(
    tx.one<Int>(
      "select id from {writable_determinations(analyst)} where id = {id} for no key update"
    )
  )
  analyst
}
