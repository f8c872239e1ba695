// Shows determinations to those who may see them.
import json { Json }
import server/db { Tx }
import server/http { MaybeStaff }
import server/verbs { Verbs }
import ./access { Person }
import ./concordance { Tolerance }
import ./determination { RunTitre }
import ./determination_store
import ./outcome { Outcome, OutcomeView }
import ./run_view { person }
import ./setup { Setup }

pub fn add_routes(edit router: http.Router<Text>) {
  router.query("GET /determinations/:id", show_determination)
}

// ## One determination

data SignOffView {
  instructor: Person,
  signed_at: Moment,
  version: Int,
  is_current: Bool,
  setup: Setup,
  runs: List<RunTitre>,
  blank: RunTitre?,
  results: OutcomeView,
}

SignOffView is Json { writes_null = true }

data DeterminationView {
  id: Int,
  version: Int,
  analyst: Person,
  created_at: Moment,
  tolerance_ml: Tolerance,
  runs: List<RunTitre>,
  blank: RunTitre?,
  results: OutcomeView,
  sign_offs: List<SignOffView>,
}

DeterminationView is Json { writes_null = true }

fn show_determination(user: MaybeStaff<Text>, edit tx: Tx, id: Int) -> DeterminationView {
  found = determination_store.load(edit tx, user, id)
  sign_offs = found.sign_offs.map(signed => SignOffView {
    instructor: person(edit tx, signed.instructor_id),
    signed_at: signed.signed_at,
    version: signed.version,
    is_current: found.is_current(signed),
    setup: signed.setup,
    runs: signed.runs,
    blank: signed.blank,
    results: Outcome.answer(signed.figures).view(),
  })

  DeterminationView {
    id,
    version: found.version(),
    analyst: person(edit tx, found.analyst_id),
    created_at: found.created_at,
    tolerance_ml: found.tolerance_ml,
    runs: found.runs.map(run => RunTitre.of(run)),
    blank: found.blank.map(run => RunTitre.of(run)),
    results: found.outcome().view(),
    sign_offs,
  }
}
