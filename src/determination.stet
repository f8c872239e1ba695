// A determination, and what each person may do to it. It has copies of its runs, which are loaded
// with it and never saved.
import error
import json { Json }
import ./concordance { Titre, Tolerance }
import ./outcome { Outcome, RunSoFar, are_alike, do_setups_match, is_outcome_of }
import ./run { Actor }

const max_replicates = 10

pub type Replicates = List<RunSoFar> where 1 <= it.size <= max_replicates

pub data RunTitre { id: Int, version: Int, titre_ml: Titre? }
pub RunTitre is Json { writes_null = true }

pub fn RunTitre.of(run: RunSoFar) -> RunTitre {
  RunTitre { id: run.id, version: run.version, titre_ml: run.titre_ml }
}

pub data Determination {
  analyst_id: Int,
  created_at: Moment,
  tolerance_ml: Tolerance,
  runs: Replicates,
  blank: RunSoFar?,
}

// ## What its runs have to be

pub spec fn are_own(analyst_id: Int, runs: [RunSoFar], blank: RunSoFar?) -> Bool {
  (every run in runs { run.analyst_id == analyst_id })
    and if blank is some(water) { water.analyst_id == analyst_id }
}

pub spec fn are_distinct(runs: [RunSoFar], blank: RunSoFar?) -> Bool {
  every j in 0..runs.size {
    (every i in 0..j { runs[i].id != runs[j].id })
      and if blank is some(water) { water.id != runs[j].id }
  }
}

// Setups can come to differ afterwards, when a run is corrected or amended.
pub spec fn can_be_joined(analyst_id: Int, runs: [RunSoFar], blank: RunSoFar?) -> Bool {
  are_own(analyst_id, runs, blank)
    and are_distinct(runs, blank)
    and runs.size <= 10
    and are_alike(runs, blank)
}

// ## Looking at one

pub spec fn sum_of_versions(runs: [RunSoFar], blank: RunSoFar?) -> Int {
  runs.sum(run => run.version) + (blank?.version else 0)
}

pub fn Determination.version(self) -> Int {
  claim result == sum_of_versions(@runs, @blank)

  @runs.sum(run => run.version) + (@blank?.version else 0)
}

pub fn Determination.outcome(self) -> Outcome {
  claim is_outcome_of(result, @runs, @blank, @tolerance_ml)

  outcome.of(@runs, @blank, @tolerance_ml)
}

// ## Making and changing one

pub fn check_count(replicates: Int) {
  if replicates > max_replicates {
    fail error.new(
      422,
      "a determination has at most {max_replicates} runs",
      code: "too_many_replicates",
    )
  }
}

fn check_runs(analyst_id: Int, runs: [RunSoFar], blank: RunSoFar?) {
  claim succeeds == can_be_joined(analyst_id, runs, blank)

  if runs.any(run => run.analyst_id != analyst_id)
      or (blank is some(water) and water.analyst_id != analyst_id) {
    fail error.forbidden("a determination has only its analyst's runs")
  }

  for at, run in runs {
    if runs[..at].any(earlier => earlier.id == run.id) or blank?.id == run.id {
      fail error.new(422, "run {run.id} would be in it twice", code: "duplicate_run")
    }
  }

  check_count(runs.size)
  if not do_setups_match(runs, blank) {
    fail error.new(422, "the runs' setups don't match", code: "setups_differ")
  }
}

pub fn Determination.new(
  actor: Actor,
  tolerance_ml: Tolerance,
  take runs: Replicates,
  take blank: RunSoFar?,
) -> Determination {
  claim succeeds == can_be_joined(actor.id, runs, blank)
  claim if succeeds {
    result
      == Determination { analyst_id: actor.id, created_at: actor.now, tolerance_ml, runs, blank }
  }

  check_runs(actor.id, runs, blank)
  Determination { analyst_id: actor.id, created_at: actor.now, tolerance_ml, runs, blank }
}

pub fn Determination.add_run(edit self, actor: Actor, run: RunSoFar) {
  spec earlier = old @runs
  claim succeeds
    == (actor.id == @analyst_id and can_be_joined(@analyst_id, earlier + [run], @blank))
  claim if succeeds { @runs == earlier + [run] }
  claim self == if succeeds { Determination { ..old self, runs: @runs } } else { old self }

  if actor.id != @analyst_id {
    fail error.forbidden("only its analyst adds to a determination")
  }

  runs: List<RunSoFar> = (copy @runs) + [run]
  check_runs(@analyst_id, runs, @blank)
  @runs = runs
}
