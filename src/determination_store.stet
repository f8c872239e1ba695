// Loads and saves determinations. Their rows are only ever added to, and every change goes through
// `keep_rules`, whose claims are proved for each change that the program makes.
import error
import json { AsText }
import sql { Row }
import server/db { Tx }
import server/http { MaybeStaff }
import server/row
import ./access
import ./actor { Actor }
import ./concordance { Tolerance }
import ./determination { Determination, RunTitre, SignOff, can_be_joined }
import ./outcome { Figures, RunSoFar }
import ./quota
import ./run_store
import ./setup { Setup }

data Head is Row { analyst_id: Int, created_at: Moment, tolerance_ml: Tolerance }

// The blank is in the same table as the replicates, so that one unique key keeps a run from being
// in a determination twice.
data Member is Row { number: Int, run_id: Int }

const blank_number = 0
const first_replicate_number = 1

pub data SignOffRow is Row {
  instructor_id: Int,
  signed_at: Moment,
  version: Int,
  setup: AsText<Setup>,
  figures: AsText<Figures>,
  runs: AsText<List<RunTitre>>,
  blank: AsText<RunTitre>?,
}

fn SignOffRow.of(signed: SignOff) -> SignOffRow {
  claim result.sign_off() == signed

  SignOffRow {
    instructor_id: signed.instructor_id,
    signed_at: signed.signed_at,
    version: signed.version,
    setup: AsText(signed.setup),
    figures: AsText(signed.figures),
    runs: AsText(signed.runs),
    blank: signed.blank.map(kept => AsText(kept)),
  }
}

pub fn SignOffRow.sign_off(self) -> SignOff {
  SignOff {
    instructor_id: @instructor_id,
    signed_at: @signed_at,
    version: @version,
    setup: @setup.value,
    figures: @figures.value,
    runs: @runs.value,
    blank: @blank?.value,
  }
}

// `tx` has to be a snapshot or hold the determination's lock, or the rows could be of different
// versions.
pub fn load(edit tx: Tx, user: MaybeStaff<Text>, id: Int) -> Determination {
  head =
    error.found(tx.one<Head>("select * from {access.visible_determinations(user)} where id = {id}"))
  members = tx.all<Member>(
    "select * from {access.visible_members(user)} where determination_id = {id} order by number"
  )
  sign_offs = tx.all<SignOffRow>("""
    select * from {access.visible_determination_sign_offs(user)} where determination_id = {id}
    order by version
    """)
  (runs, blank) = load_runs(
    edit tx,
    user,
    members.filter(member => member.number != blank_number).map(member => member.run_id),
    members.first_where(member => member.number == blank_number)?.run_id,
  )
  Determination {
    analyst_id: head.analyst_id,
    created_at: head.created_at,
    tolerance_ml: head.tolerance_ml,
    runs,
    blank,
    sign_offs: sign_offs.map(found => found.sign_off()),
  }
}

pub data SignOffSoFar is Row { determination_id: Int, signed: SignOffRow, is_current: Bool }

// For the list and the sheet, which load no determination. It has to agree with
// `Determination.is_current`.
pub fn sign_offs_so_far(user: MaybeStaff<Text>) -> sql.Rows<SignOffSoFar> {
  """
    select signed.*, coalesce(signed.version = (
        select sum(run.version)::bigint
        from {access.visible_members(user)} member join {access.visible_runs(user)} on run.id = member.run_id
        where member.determination_id = signed.determination_id
      ), false) as is_current
    from {access.visible_determination_sign_offs(user)} signed
    """
}

// Has a row for each determination, whose `run_id` is the first of its `runs`.
pub fn first_replicates(user: MaybeStaff<Text>) -> sql.Rows<access.Members> {
  access.visible_members(user).where("number = {first_replicate_number}")
}

// Returns the replicates and the blank as they all were at one moment.
fn load_runs(
  edit tx: Tx,
  user: MaybeStaff<Text>,
  run_ids: [Int],
  blank_id: Int?,
) -> (List<RunSoFar>, RunSoFar?) {
  var ids = copy run_ids
  if blank_id is some(id) { ids.push(id) }
  var runs = run_store.load_so_far(edit tx, user, ids)
  blank = if blank_id is none { none } else { runs.pop() }
  (runs, blank)
}

pub type RunIds = List<Int> where not it.is_empty()

pub fn create(
  edit tx: Tx,
  user: MaybeStaff<Text>,
  tolerance_ml: Tolerance,
  run_ids: RunIds,
  blank_id: Int?,
) -> (Int, Determination) {
  // This comes first, so that a request can't have thousands of runs loaded.
  determination.check_count(run_ids.size)
  (runs, blank) = load_runs(edit tx, user, run_ids, blank_id)
  actor = access.actor(user)
  made = Determination(actor, tolerance_ml, runs, blank)
  quota.check(edit tx, user, actor, :determinations)

  id = row.required(tx.execute_one<Int>("""
    insert into {access.writable_determinations(user.caller.owner())} (created_at, tolerance_ml)
    values ({made.created_at}, {made.tolerance_ml}) returning id
    """))
  _ = tx.insert_all(access.writable_members(user.caller.owner(), id), members_of(made))
  (id, made)
}

// Returns the determination as it's now stored. One that the user can't see gets 404.
//
// Its changes take turns under its row's lock. Its runs aren't locked, so one may change before
// this commits, just as it could a moment later.
pub fn update(
  edit tx: Tx,
  user: MaybeStaff<Text>,
  id: Int,
  change: pure fn(edit Determination, Actor) fails error.Error,
) -> Determination {
  claim if succeeds { keep_rules returned _ }

  analyst = access.lock_determination(edit tx, user, id)
  before = load(edit tx, user, id)
  var after = copy before
  keep_rules(edit after, access.actor(user), change)

  if after.runs.size > before.runs.size {
    _ = tx.insert_all(
      access.writable_members(analyst, id),
      members_of(after)[members_of(before).size..],
    )
  }

  for signed in after.sign_offs[before.sign_offs.size..] {
    tx.insert(access.writable_determination_sign_offs(analyst, id), SignOffRow.of(signed))
  }

  after
}

fn keep_rules(
  edit stored: Determination,
  actor: Actor,
  change: pure fn(edit Determination, Actor) fails error.Error,
) {
  spec before = old stored

  // Runs and sign-offs are only ever added, and nothing else changes.
  claim stored == Determination { ..before, runs: stored.runs, sign_offs: stored.sign_offs }
  claim before.runs.is_prefix_of(stored.runs) and before.sign_offs.is_prefix_of(stored.sign_offs)

  // Only its analyst adds a run, and only until its first sign-off.
  claim if stored.runs != before.runs {
    actor.id == before.analyst_id
      and stored.sign_offs.is_empty()
      and can_be_joined(before.analyst_id, stored.runs, before.blank)
  }

  // Only another instructor signs, in their own name, and for just the reviewed runs that it has.
  claim every i in before.sign_offs.size..stored.sign_offs.size {
    actor.is_instructor
      and actor.id != before.analyst_id
      and stored.sign_offs[i].instructor_id == actor.id
      and before.is_all_reviewed()
      and before.is_kept_by(stored.sign_offs[i])
  }

  // A result is never signed for a sample that it doesn't come from.
  claim every i in before.sign_offs.size..stored.sign_offs.size {
    signed = stored.sign_offs[i]
    any run in before.runs {
      signed.figures.used.has(run.id) and signed.setup.sample == run.setup.sample
    }
  }

  change(edit stored, actor)
}

fn members_of(stored: Determination) -> List<Member> {
  var members = List<Member>()
  if stored.blank is some(blank) {
    members.push(Member { number: blank_number, run_id: blank.id })
  }

  for at, run in stored.runs {
    members.push(Member { number: first_replicate_number + at, run_id: run.id })
  }

  members
}
