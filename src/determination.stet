// A determination, and what each person may do to it. It has copies of its runs, which are loaded
// with it and never saved.
import error
import json { Json }
import ./actor { Actor }
import ./concordance { Titre, Tolerance }
import ./outcome { Figures, Outcome, Problem, RunSoFar, are_alike, do_setups_match, is_outcome_of }
import ./setup { Setup }

const max_replicates = 10

pub type Replicates = List<RunSoFar> where 1 <= it.size <= max_replicates

pub data RunTitre { id: Int, version: Int, titre_ml: Titre? }

pub RunTitre is Json {
  writes_null = true
  is_saved = true
}

pub fn RunTitre.of(run: RunSoFar) -> RunTitre {
  RunTitre { id: run.id, version: run.version, titre_ml: run.titre_ml }
}

// All that was signed is kept, so that no amendment or later build can change it. `setup` is that
// of the first run that's used.
pub data SignOff {
  instructor_id: Int,
  signed_at: Moment,
  version: Int,
  setup: Setup,
  figures: Figures,
  runs: List<RunTitre>,
  blank: RunTitre?,
}

pub data Determination {
  analyst_id: Int,
  created_at: Moment,
  tolerance_ml: Tolerance,
  runs: Replicates,
  blank: RunSoFar?,
  sign_offs: List<SignOff> = [],
}

// ## What its runs have to be

pub spec fn are_own(analyst_id: Int, runs: [RunSoFar], blank: RunSoFar?) -> Bool {
  (every run in runs { run.analyst_id == analyst_id })
    and if blank is some(water) { water.analyst_id == analyst_id }
}

pub spec fn are_distinct(runs: [RunSoFar], blank: RunSoFar?) -> Bool {
  every j in 0..runs.size {
    (every i in 0..j { runs[i].id != runs[j].id })
      and if blank is some(water) { water.id != runs[j].id }
  }
}

// Setups can come to differ afterwards, when a run is corrected or amended.
pub spec fn can_be_joined(analyst_id: Int, runs: [RunSoFar], blank: RunSoFar?) -> Bool {
  are_own(analyst_id, runs, blank)
    and are_distinct(runs, blank)
    and runs.size <= 10
    and are_alike(runs, blank)
}

// ## What a sign-off has to be

pub spec fn Determination.is_all_reviewed(self) -> Bool {
  (every run in @runs { run.is_latest_reviewed })
    and if @blank is some(water) { water.is_latest_reviewed }
}

spec fn is_titre_of(kept: RunTitre, run: RunSoFar) -> Bool {
  kept.id == run.id and kept.version == run.version and kept.titre_ml == run.titre_ml
}

spec fn is_setup_of_first_used(setup: Setup, runs: [RunSoFar], used: [Int]) -> Bool {
  any at in 0..runs.size {
    runs[at].setup == setup
      and used.has(runs[at].id)
      and every earlier in 0..at { not used.has(runs[earlier].id) }
  }
}

// It has the runs as they are now, and the figures that follow from them.
pub spec fn Determination.is_kept_by(self, signed: SignOff) -> Bool {
  signed.version == sum_of_versions(@runs, @blank)
    and is_setup_of_first_used(signed.setup, @runs, signed.figures.used)
    and is_outcome_of(:answer(signed.figures), @runs, @blank, @tolerance_ml)
    and signed.runs.size == @runs.size
    and (every at in 0..@runs.size { is_titre_of(signed.runs[at], @runs[at]) })
    and match @blank {
      some(water) => signed.blank is some(kept) and is_titre_of(kept, water)
      none => signed.blank is none
    }
}

// ## Looking at one

pub spec fn sum_of_versions(runs: [RunSoFar], blank: RunSoFar?) -> Int {
  runs.sum(run => run.version) + (blank?.version else 0)
}

pub fn Determination.version(self) -> Int {
  claim result == sum_of_versions(@runs, @blank)

  @runs.sum(run => run.version) + (@blank?.version else 0)
}

// A run's version only goes up, so the sum stays the same only while none of them changes.
pub fn Determination.is_current(self, signed: SignOff) -> Bool {
  claim result == (signed.version == sum_of_versions(@runs, @blank))

  signed.version == @version()
}

pub fn Determination.outcome(self) -> Outcome {
  claim is_outcome_of(result, @runs, @blank, @tolerance_ml)

  outcome.of(@runs, @blank, @tolerance_ml)
}

// ## Making and changing one

pub fn check_count(replicates: Int) {
  if replicates > max_replicates {
    fail error.new(
      422,
      "a determination has at most {max_replicates} runs",
      code: "too_many_replicates",
    )
  }
}

fn check_runs(analyst_id: Int, runs: [RunSoFar], blank: RunSoFar?) {
  claim succeeds == can_be_joined(analyst_id, runs, blank)

  if runs.any(run => run.analyst_id != analyst_id)
      or (blank is some(water) and water.analyst_id != analyst_id) {
    fail error.forbidden("a determination has only its analyst's runs")
  }

  for at, run in runs {
    if runs[..at].any(earlier => earlier.id == run.id) or blank?.id == run.id {
      fail error.new(422, "run {run.id} would be in it twice", code: "duplicate_run")
    }
  }

  check_count(runs.size)
  if not do_setups_match(runs, blank) { fail refusal(:setups_differ) }
}

pub fn Determination.new(
  actor: Actor,
  tolerance_ml: Tolerance,
  take runs: Replicates,
  take blank: RunSoFar?,
) -> Determination {
  claim succeeds == can_be_joined(actor.id, runs, blank)
  claim if succeeds {
    result
      == Determination { analyst_id: actor.id, created_at: actor.now, tolerance_ml, runs, blank }
  }

  check_runs(actor.id, runs, blank)
  Determination { analyst_id: actor.id, created_at: actor.now, tolerance_ml, runs, blank }
}

pub fn Determination.add_run(edit self, actor: Actor, run: RunSoFar) {
  spec earlier = old @runs
  claim succeeds
    == (actor.id == @analyst_id
      and @sign_offs.is_empty()
      and can_be_joined(@analyst_id, earlier + [run], @blank))
  claim if succeeds { @runs == earlier + [run] }
  claim self == if succeeds { Determination { ..old self, runs: @runs } } else { old self }

  if actor.id != @analyst_id {
    fail error.forbidden("only its analyst adds to a determination")
  }

  if not @sign_offs.is_empty() {
    fail error.conflict("the determination has been signed off", code: "signed_off")
  }

  runs: List<RunSoFar> = (copy @runs) + [run]
  check_runs(@analyst_id, runs, @blank)
  @runs = runs
}

pub fn Determination.sign(edit self, actor: Actor, reviewed_version: Int) {
  spec earlier = old @sign_offs
  claim succeeds
    == (actor.is_instructor
      and actor.id != @analyst_id
      and reviewed_version == sum_of_versions(@runs, @blank)
      and (every signed in earlier { signed.version != reviewed_version })
      and @is_all_reviewed()
      and outcome.of(@runs, @blank, @tolerance_ml) is :answer(_))

  claim if succeeds {
    @sign_offs.last() is some(added)
      and @sign_offs == earlier + [added]
      and added.instructor_id == actor.id
      and added.signed_at == actor.now
      and @is_kept_by(added)
  }

  claim self
    == if succeeds { Determination { ..old self, sign_offs: @sign_offs } } else { old self }

  if not actor.is_instructor {
    fail error.forbidden("only an instructor signs a determination off")
  }

  if actor.id == @analyst_id {
    fail error.forbidden("nobody signs off their own determination", code: "own_run")
  }

  if @sign_offs.any(signed => @is_current(signed)) {
    fail error.conflict("the determination is signed off", code: "signed_off")
  }

  if reviewed_version != @version() {
    fail error.conflict(
      "the determination is at version {@version()}, so look at it again",
      code: "stale",
    )
  }

  if @runs.any(run => not run.is_latest_reviewed)
      or (@blank is some(water) and not water.is_latest_reviewed) {
    fail error.conflict(
      "each run has to be signed off, with its latest entry reviewed",
      code: "unreviewed",
    )
  }

  figures = match @outcome() {
    :answer(found) => found
    :problem(problem) => fail refusal(problem)
  }

  first_used =
    @runs.first_where(run => figures.used.has(run.id)) else panic("an answer uses two runs or more")
  @sign_offs.push(SignOff {
    instructor_id: actor.id,
    signed_at: actor.now,
    version: reviewed_version,
    setup: first_used.setup,
    figures,
    runs: @runs.map(run => RunTitre.of(run)),
    blank: @blank.map(run => RunTitre.of(run)),
  })
}

fn refusal(problem: Problem) -> error.Error {
  match problem {
    :setups_differ => error.new(422, "the runs' setups don't match", code: "setups_differ")
    :not_concordant => error.new(422, "no two titres agree", code: "not_concordant")
    :no_blank_endpoint => error.new(422, "the blank has no endpoint", code: "no_blank_endpoint")
    :no_net_titre => error.new(422, "the net titre is zero or less", code: "no_net_titre")
  }
}

// ## Lemmas

// run_store's claims say that every change raises a run's version.
spec fn is_same_or_later(now: RunSoFar, then: RunSoFar) -> Bool {
  now == then or now.version > then.version
}

// As runs change or are added, a version never comes back. So whoever names the current one has
// seen just these runs, and a sign-off that has it is of just these runs.
pub proof fn version_tells_any_change(then: Determination, now: Determination) {
  require then.runs.size <= now.runs.size
  require every at in 0..then.runs.size { is_same_or_later(now.runs[at], then.runs[at]) }
  require every run in now.runs { run.version >= 1 }
  require match then.blank {
    some(was) => now.blank is some(water) and is_same_or_later(water, was)
    none => now.blank is none
  }

  claim (sum_of_versions(now.runs, now.blank) == sum_of_versions(then.runs, then.blank))
    == (now.runs == then.runs and now.blank == then.blank)

  sum_only_grows(then.runs, now.runs)
}

proof fn sum_only_grows(then: [RunSoFar], now: [RunSoFar]) {
  require then.size <= now.size and every run in now { run.version >= 1 }
  require every at in 0..then.size { is_same_or_later(now[at], then[at]) }
  claim now == then or now.sum(run => run.version) > then.sum(run => run.version)

  if not now.is_empty() {
    sum_only_grows(then[..min(then.size, now.size - 1)], now[..now.size - 1])
  }
}
