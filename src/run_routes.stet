// The routes that change runs.
import format
import json { Json }
import server/db { Tx }
import server/http { Created, MaybeStaff }
import server/verbs { Verbs }
import ./burette { Level, Reading }
import ./correction { SentForAmendment, SentForOpenRun }
import ./review { Review }
import ./run { Reason, Run }
import ./run_store
import ./setup { Ph, Setup }
import ./titration { Results, Titration }

// Each change is one transaction. One that's sent again with the same idempotency-key header gets
// the first reply.
pub fn add_routes(edit router: http.Router<Text>) {
  router.change("POST /runs", start_run)
  router.change("POST /runs/:id/readings", record_reading)
  router.change("POST /runs/:id/corrections", correct)
  router.change("POST /runs/:id/sign-off", sign_off)
  router.change("POST /runs/:id/amendments", amend)
}

// The reply to every change.
data Progress is Json { id: Int, version: Int, results: Results }

fn progress(id: Int, run: Run) -> Progress {
  Progress { id, version: run.version, results: run.latest_results() }
}

data NewRun is Json { setup: Setup, start_ml: Level, start_ph: Ph? = none }

fn start_run(user: MaybeStaff<Text>, edit tx: Tx, new: NewRun) -> Created<Progress> {
  start = Reading { kind: :start, ml: new.start_ml, ph: new.start_ph }
  (id, run) = run_store.create(edit tx, user, Titration(new.setup, [start]))
  Created(progress(id, run))
}

data NewReading is Json { version: Int? = none, reading: format.Flat<Reading> }

fn record_reading(
  user: MaybeStaff<Text>,
  edit tx: Tx,
  id: Int,
  new: NewReading,
) -> Created<Progress> {
  saved = run_store.update(edit tx, user, id, (run, actor) => {
    run.record(actor, new.version, new.reading.value)
  })

  Created(progress(id, saved))
}

data Edit is Json { version: Int, corrections: SentForOpenRun }

fn correct(user: MaybeStaff<Text>, edit tx: Tx, id: Int, sent: Edit) -> Progress {
  saved = run_store.update(edit tx, user, id, (run, actor) => {
    run.correct(actor, sent.version, sent.corrections)
  })

  progress(id, saved)
}

fn sign_off(user: MaybeStaff<Text>, edit tx: Tx, id: Int, review: Review) -> Progress {
  progress(id, run_store.update(edit tx, user, id, (run, actor) => run.sign(actor, review.version)))
}

data NewAmendment is Json { version: Int, reason: Reason, corrections: SentForAmendment }

fn amend(user: MaybeStaff<Text>, edit tx: Tx, id: Int, new: NewAmendment) -> Created<Progress> {
  saved = run_store.update(edit tx, user, id, (run, actor) => {
    run.amend(actor, new.version, new.reason, new.corrections)
  })

  Created(progress(id, saved))
}
