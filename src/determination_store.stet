// Loads and saves determinations. Their rows are only ever added to, and every change goes through
// `keep_rules`, whose claims are proved for each change that the program makes.
import error
import sql { Row }
import server/db { Tx }
import server/http { MaybeStaff }
import server/row
import ./access
import ./concordance { Tolerance }
import ./determination { Determination, can_be_joined }
import ./outcome { RunSoFar }
import ./run { Actor }
import ./run_store

data Head is Row { analyst_id: Int, created_at: Moment, tolerance_ml: Tolerance }

// Replicates are numbered from 1. The blank is in the same table, so that one unique key keeps a
// run from being in a determination twice.
data Member is Row { number: Int, run_id: Int }

const blank_number = 0

// `tx` has to be a snapshot or hold the determination's lock, or the rows could be of different
// versions.
pub fn load(edit tx: Tx, user: MaybeStaff<Text>, id: Int) -> Determination {
  head =
    error.found(tx.one<Head>("select * from {access.visible_determinations(user)} where id = {id}"))
  members = tx.all<Member>(
    "select * from {access.visible_members(user)} where determination_id = {id} order by number"
  )
  (runs, blank) = load_runs(
    edit tx,
    user,
    members.filter(member => member.number != blank_number).map(member => member.run_id),
    members.first_where(member => member.number == blank_number)?.run_id,
  )
  Determination {
    analyst_id: head.analyst_id,
    created_at: head.created_at,
    tolerance_ml: head.tolerance_ml,
    runs,
    blank,
  }
}

// Returns the replicates and the blank as they all were at one moment.
fn load_runs(
  edit tx: Tx,
  user: MaybeStaff<Text>,
  run_ids: [Int],
  blank_id: Int?,
) -> (List<RunSoFar>, RunSoFar?) {
  var ids = copy run_ids
  if blank_id is some(id) { ids.push(id) }
  var runs = run_store.load_so_far(edit tx, user, ids)
  blank = if blank_id is none { none } else { runs.pop() }
  (runs, blank)
}

// As with runs, those that are made at the same moment can go a few over the limit.
fn check_quota(edit tx: Tx, user: MaybeStaff<Text>, actor: Actor) {
  recent = row.required(tx.one<Int>("""
    select count(*) from {access.visible_determinations(user)}
    where analyst_id = {actor.id} and created_at > {actor.now - 24h}
    """))
  if recent >= run_store.max_runs_a_day {
    fail error.new(
      429,
      "nobody makes over {run_store.max_runs_a_day} determinations in a day",
      code: "too_many_runs",
    )
  }
}

pub type RunIds = List<Int> where not it.is_empty()

pub fn create(
  edit tx: Tx,
  user: MaybeStaff<Text>,
  tolerance_ml: Tolerance,
  run_ids: RunIds,
  blank_id: Int?,
) -> (Int, Determination) {
  // This comes first, so that a request can't have thousands of runs loaded.
  determination.check_count(run_ids.size)
  (runs, blank) = load_runs(edit tx, user, run_ids, blank_id)
  actor = access.actor(user)
  made = Determination(actor, tolerance_ml, runs, blank)
  check_quota(edit tx, user, actor)

  id = row.required(tx.execute_one<Int>("""
    insert into {access.writable_determinations(user.caller.owner())} (created_at, tolerance_ml)
    values ({made.created_at}, {made.tolerance_ml}) returning id
    """))
  _ = tx.insert_all(access.writable_members(user.caller.owner(), id), members_of(made))
  (id, made)
}

// Returns the determination as it's now stored. One that the user can't see gets 404.
//
// Its changes take turns under its row's lock. Its runs aren't locked, so one may change before
// this commits, just as it could a moment later.
pub fn update(
  edit tx: Tx,
  user: MaybeStaff<Text>,
  id: Int,
  change: pure fn(edit Determination, Actor) fails error.Error,
) -> Determination {
  claim if succeeds { keep_rules returned _ }

  analyst = access.lock_determination(edit tx, user, id)
  before = load(edit tx, user, id)
  var after = copy before
  keep_rules(edit after, access.actor(user), change)

  if after.runs.size > before.runs.size {
    _ = tx.insert_all(
      access.writable_members(analyst, id),
      members_of(after)[members_of(before).size..],
    )
  }

  after
}

fn keep_rules(
  edit stored: Determination,
  actor: Actor,
  change: pure fn(edit Determination, Actor) fails error.Error,
) {
  spec before = old stored

  // Runs are only ever added, and nothing else changes.
  claim stored == Determination { ..before, runs: stored.runs }
  claim before.runs.is_prefix_of(stored.runs)

  // Only its analyst adds one.
  claim if stored.runs != before.runs {
    actor.id == before.analyst_id and can_be_joined(before.analyst_id, stored.runs, before.blank)
  }

  change(edit stored, actor)
}

fn members_of(stored: Determination) -> List<Member> {
  var members = List<Member>()
  if stored.blank is some(blank) {
    members.push(Member { number: blank_number, run_id: blank.id })
  }

  for at, run in stored.runs { members.push(Member { number: at + 1, run_id: run.id }) }

  members
}
