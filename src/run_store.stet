// Loads and saves runs. A run and its readings are locked and written as one group, and every
// change goes through `keep_rules`, whose claims are proved for each change that the program makes.
import error
import json { AsText }
import sql { Row }
import server/db { Tx }
import server/db_group
import server/http { MaybeStaff }
import ./access
import ./actor { Actor }
import ./burette { Reading }
import ./correction { SavedWithAmendment }
import ./outcome { RunSoFar }
import ./quota
import ./run { Amendment, Reason, Run, SignOff, history_stays, is_reviewed }
import ./setup { Setup }
import ./titration { Results, Titration }

// `tx` has to be a snapshot, or the rows could be of different versions.
pub fn load(edit tx: Tx, user: MaybeStaff<Text>, id: Int) -> Run {
  head = error.found(tx.one<RunRow>("select * from {access.visible_runs(user)} where id = {id}"))
  readings = tx.all<Reading>(
    "select * from {access.visible_readings(user)} where run_id = {id} order by number"
  )
  sign_off =
    tx.one<SignOffRow>("select * from {access.visible_sign_offs(user)} where run_id = {id}")
  amendments = tx.all<AmendmentRow>(
    "select * from {access.visible_amendments(user)} where run_id = {id} order by number"
  )
  Rows { head, readings: numbered(readings), sign_off, amendments: numbered(amendments) }.run()
}

// Returns these runs in order, or fails with 404. It's one statement, so even outside a snapshot
// each run's figures are those of its version. Of a signed-off run, it reads only the latest entry.
pub fn load_so_far(edit tx: Tx, user: MaybeStaff<Text>, ids: [Int]) -> List<RunSoFar> {
  rows = tx.all<SoFarRow>("""
    select run.*, entry.author_id, entry.amended_setup, entry.results, (
        select json_agg(reading order by number) from {access.visible_readings(user)}
        where run_id = run.id and entry.results is null
      ) as readings
    from {access.visible_runs(user)} left join lateral (
      select 0 as number, instructor_id as author_id, null::jsonb as amended_setup, results
      from {access.visible_sign_offs(user)} where run_id = run.id
      union all
      select number, author_id, setup, results
      from {access.visible_amendments(user)} where run_id = run.id
      order by number desc limit 1
    ) entry on true
    where run.id = any({ids})
    """)
  ids.map(id => error.found(rows.first_where(found => found.id == id)).so_far())
}

pub fn create(edit tx: Tx, user: MaybeStaff<Text>, take titration: Titration) -> (Int, Run) {
  claim if succeeds {
    result.1.titration == titration and result.1.has_right_figures()
  }

  actor = access.actor(user)
  quota.check(edit tx, user, actor, :runs)
  run = Run { analyst_id: actor.id, started_at: actor.now, titration }
  id = db_group.next_id(edit tx, "run (id)")
  _ = save(edit tx, access.own_group(user.caller, id), rows => {
    if rows.head is not none { fail error.other("run {id} exists, so run_id_seq is behind") }
    run
  })

  (id, run)
}

// Returns the run as it's now stored. One that the user can't see gets 404.
pub fn update(
  edit tx: Tx,
  user: MaybeStaff<Text>,
  id: Int,
  change: pure fn(edit Run, Actor) fails error.Error,
) -> Run {
  claim if succeeds { keep_rules returned _ }

  (key, actor) = (access.visible_group(edit tx, user, id), access.actor(user))
  save(edit tx, key, rows => {
    var run = rows.run()
    keep_rules(edit run, actor, change)
    run
  })
}

// Locks a group, and stores the run that `next` makes from its rows.
fn save(edit tx: Tx, key: db_group.Key, next: pure fn(Rows) -> Run fails error.Error) -> Run {
  (saved, _) = db_group.update(edit tx, key, Rows {}, Rows.tables, Rows.is_valid, rows => {
    replace_run(edit rows, next)
  })

  saved
}

fn replace_run(edit rows: Rows, next: pure fn(Rows) -> Run fails error.Error) -> Run {
  // A run that's already there is only ever replaced by its own next version.
  claim if succeeds and (old rows.head) is some(before) {
    rows.head is some(after)
      and after.analyst_id == before.analyst_id
      and after.started_at == before.started_at
      and after.version == before.version + 1
  }

  run = next(rows)
  rows = Rows.of(run)
  run
}

fn keep_rules(edit run: Run, actor: Actor, change: pure fn(edit Run, Actor) fails error.Error) {
  claim run.analyst_id == old run.analyst_id and run.started_at == old run.started_at
  claim if succeeds { run.version == old run.version + 1 }

  // Only its analyst changes a run's setup or readings.
  claim if actor.id != run.analyst_id { run.titration == old run.titration }

  // A signed-off run stays as it was signed.
  claim if (old run.sign_off) is not none {
    run.titration == old run.titration and run.sign_off == old run.sign_off
  }

  // Only an instructor signs, in their own name, for someone else's run and its own results.
  claim if (old run.sign_off) is none and run.sign_off is some(signed) {
    actor.is_instructor
      and signed.instructor_id == actor.id
      and actor.id != run.analyst_id
      and signed.results == run.titration.results()
  }

  // Amendments are only ever added, to a signed-off run, in the name of whoever adds them.
  spec earlier = (old run).amendments
  claim run.amendments.size >= earlier.size and run.amendments[..earlier.size] == earlier
  claim every i in earlier.size..run.amendments.size {
    (old run.sign_off) is not none
      and run.amendments[i].author_id == actor.id
      and (actor.id == run.analyst_id or actor.is_instructor)
  }

  // What's entered counts as reviewed just when it's from an instructor other than the analyst.
  spec is_reviewer = actor.is_instructor and actor.id != (old run).analyst_id
  claim if (old run.sign_off) is none and run.sign_off is some(signed) {
    is_reviewed(run.analyst_id, signed.instructor_id) == is_reviewer
  }

  claim every i in earlier.size..run.amendments.size {
    is_reviewed(run.analyst_id, run.amendments[i].author_id) == is_reviewer
  }

  // Of a run's 100 amendments, only a reviewer can use up the last 20.
  claim every i in earlier.size..run.amendments.size { i < 100 and (is_reviewer or i < 80) }

  // Each keeps the setup and results of the signed run, with it and those before it made.
  claim every i in earlier.size..run.amendments.size { run.is_amendment_right(i) }
  claim if (old run).has_right_figures() { run.has_right_figures() }
  claim if (old run).has_fitting_amendments() { run.has_fitting_amendments() }

  change(edit run, actor)
  run.version += 1
  proof if run.titration == old run.titration { history_stays(old run, run) }
}

// ## Rows

data RunRow is Row { analyst_id: Int, started_at: Moment, version: Int, setup: Setup }
data SignOffRow is Row { instructor_id: Int, signed_at: Moment, results: AsText<Results> }

data AmendmentRow is Row {
  author_id: Int,
  amended_at: Moment,
  reason: Reason,
  corrections: AsText<SavedWithAmendment>,
  setup: AsText<Setup>,
  results: AsText<Results>,
}

fn AmendmentRow.of(amendment: Amendment) -> AmendmentRow {
  AmendmentRow {
    author_id: amendment.author_id,
    amended_at: amendment.amended_at,
    reason: amendment.reason,
    corrections: AsText(amendment.corrections),
    setup: AsText(amendment.setup),
    results: AsText(amendment.results),
  }
}

fn AmendmentRow.amendment(self) -> Amendment {
  Amendment {
    author_id: @author_id,
    amended_at: @amended_at,
    reason: @reason,
    corrections: @corrections.value,
    setup: @setup.value,
    results: @results.value,
  }
}

// An open run has `readings`. A signed-off one has its latest entry's author and results instead.
data SoFarRow is Row {
  id: Int,
  analyst_id: Int,
  version: Int,
  setup: Setup,
  readings: AsText<List<Reading>>?,
  author_id: Int?,
  amended_setup: AsText<Setup>?,
  results: AsText<Results>?,
}

fn SoFarRow.so_far(self) -> RunSoFar {
  results = match @results {
    some(kept) => kept.value
    none => stored_titration(@setup, @readings?.value else []).results()
  }

  RunSoFar {
    id: @id,
    analyst_id: @analyst_id,
    version: @version,
    setup: @amended_setup?.value else @setup,
    titre_ml: results.endpoint?.ml,
    is_latest_reviewed: @author_id is some(author_id) and is_reviewed(@analyst_id, author_id),
  }
}

// A Map's keys are its rows' numbers, which count from 1.
data Rows {
  head: RunRow? = none,
  readings: Map<Int, Reading> = Map(),
  sign_off: SignOffRow? = none,
  amendments: Map<Int, AmendmentRow> = Map(),
}

fn Rows.tables(edit self, edit tables: db_group.Tables) {
  tables.row("run (analyst_id, id)", edit @head)
  tables.rows("reading (run_id, number)", edit @readings)
  tables.row("sign_off (run_id)", edit @sign_off)
  tables.rows("amendment (run_id, number)", edit @amendments)
}

fn Rows.is_valid(self) -> Bool {
  head = @head else return @readings.is_empty()
  in_order(@readings) is some(readings)
    and burette.first_fault(readings, head.setup.capacity_ml) is none
}

fn Rows.of(run: Run) -> Rows {
  head = RunRow {
    analyst_id: run.analyst_id,
    started_at: run.started_at,
    version: run.version,
    setup: run.titration.setup,
  }

  sign_off = run.sign_off.map(signed => SignOffRow {
    instructor_id: signed.instructor_id,
    signed_at: signed.signed_at,
    results: AsText(signed.results),
  })

  amendments = numbered(run.amendments.map(amendment => AmendmentRow.of(amendment)))
  Rows { head, readings: numbered(run.titration.readings), sign_off, amendments }
}

// Only another program could have left rows that aren't a run, so that's a 500.
fn Rows.run(self) -> Run {
  head = error.found(@head)
  readings = in_order(@readings) else fail error.other("a run's stored readings have a gap")
  amendments = in_order(@amendments) else fail error.other("a run's stored amendments have a gap")
  titration = stored_titration(head.setup, readings)
  sign_off = @sign_off.map(row => SignOff {
    instructor_id: row.instructor_id,
    signed_at: row.signed_at,
    results: row.results.value,
  })

  Run {
    analyst_id: head.analyst_id,
    started_at: head.started_at,
    version: head.version,
    titration,
    sign_off,
    amendments: amendments.map(row => row.amendment()),
  }
}

fn stored_titration(take setup: Setup, take readings: List<Reading>) -> Titration {
  Titration(setup, readings) catch e {
    fail error.other("a run's stored readings break a rule: {e}")
  }
}

// Nothing calls this. It's here for its claim, which proves that turning a run into rows and back
// loses nothing. What Postgres does with the rows is only tested.
pub fn survives_as_rows(run: Run) -> Bool {
  claim succeeds and result

  rows = Rows.of(run)
  rows.is_valid() and rows.run() == run
}

fn numbered<T: Copy + Owned>(items: [T]) -> Map<Int, T> {
  claim result.size == items.size
  claim every at in 0..items.size { identical(result.get(at + 1), some(items[at])) }

  var rows = Map<Int, T>()
  for at, item in items {
    invariant rows.size == at and every number, _ in rows { number <= at }

    rows[at + 1] = item
  }

  rows
}

// Returns none if a number is missing.
fn in_order<T: Copy + Owned>(rows: Map<Int, T>) -> List<T>? {
  claim (result is not none) == every number in 1..=rows.size { rows.has(number) }
  claim if result is some(items) {
    items.size == rows.size
      and every at in 0..items.size { identical(rows.get(at + 1), some(items[at])) }
  }

  var items = List<T>()
  for number in 1..=rows.size { items.push(try rows.get(number)) }
  items
}
