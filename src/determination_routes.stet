// The routes that change determinations.
import json { Json }
import server/db { Tx }
import server/http { Created, MaybeStaff }
import server/verbs { Verbs }
import ./concordance { Tolerance }
import ./determination { Determination }
import ./determination_store { RunIds }
import ./outcome { OutcomeView }
import ./review { Review }
import ./run_store

pub fn add_routes(edit router: http.Router<Text>) {
  router.change("POST /determinations", make)
  router.change("POST /determinations/:id/runs", add_run)
  router.change("POST /determinations/:id/sign-off", sign_off)
}

// The reply to every change.
data Progress is Json { id: Int, version: Int, results: OutcomeView }

fn progress(id: Int, saved: Determination) -> Progress {
  Progress { id, version: saved.version(), results: saved.outcome().view() }
}

data NewDetermination is Json { runs: RunIds, blank: Int? = none, tolerance_ml: Tolerance = 0.1 }

fn make(user: MaybeStaff<Text>, edit tx: Tx, new: NewDetermination) -> Created<Progress> {
  (id, made) = determination_store.create(edit tx, user, new.tolerance_ml, new.runs, new.blank)
  Created(progress(id, made))
}

data NewReplicate is Json { run: Int }

fn add_run(user: MaybeStaff<Text>, edit tx: Tx, id: Int, new: NewReplicate) -> Created<Progress> {
  run = run_store.load_so_far(edit tx, user, [new.run])[0]
  saved =
    determination_store.update(edit tx, user, id, (stored, actor) => stored.add_run(actor, run))
  Created(progress(id, saved))
}

fn sign_off(user: MaybeStaff<Text>, edit tx: Tx, id: Int, review: Review) -> Progress {
  saved = determination_store.update(
    edit tx,
    user,
    id,
    (stored, actor) => stored.sign(actor, review.version),
  )
  progress(id, saved)
}
