// Shows determinations to those who may see them.
import json { Json }
import server/db { Tx }
import server/http { MaybeStaff }
import server/verbs { Verbs }
import ./access { Person }
import ./concordance { Tolerance }
import ./determination { RunTitre }
import ./determination_store
import ./outcome { OutcomeView }
import ./run_view { person }

pub fn add_routes(edit router: http.Router<Text>) {
  router.query("GET /determinations/:id", show_determination)
}

// ## One determination

data DeterminationView {
  id: Int,
  version: Int,
  analyst: Person,
  created_at: Moment,
  tolerance_ml: Tolerance,
  runs: List<RunTitre>,
  blank: RunTitre?,
  results: OutcomeView,
}

DeterminationView is Json { writes_null = true }

fn show_determination(user: MaybeStaff<Text>, edit tx: Tx, id: Int) -> DeterminationView {
  found = determination_store.load(edit tx, user, id)
  DeterminationView {
    id,
    version: found.version(),
    analyst: person(edit tx, found.analyst_id),
    created_at: found.created_at,
    tolerance_ml: found.tolerance_ml,
    runs: found.runs.map(run => RunTitre.of(run)),
    blank: found.blank.map(run => RunTitre.of(run)),
    results: found.outcome().view(),
  }
}
