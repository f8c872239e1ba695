// Shows determinations to those who may see them.
import json { Json }
import sql { Row }
import server/db { Page, Tx }
import server/http { MaybeStaff }
import server/owned
import server/verbs { Verbs }
import ./access { Person }
import ./concordance { Tolerance }
import ./determination { RunTitre }
import ./determination_store
import ./listing { Filter }
import ./outcome { Outcome, OutcomeView }
import ./setup { Setup }

pub fn add_routes(edit router: http.Router<Text>) {
  router.read("GET /determinations", list_determinations)
  router.query("GET /determinations/:id", show_determination)
}

// ## The list

// `sample` is the first run's, as amended so far, and `signed_off` is whether a sign-off is
// current.
data Summary is Json, Row {
  id: Int,
  analyst_id: Int,
  analyst: Text,
  sample: Text,
  created_at: Moment,
  signed_off: Bool,
}

fn list_determinations(
  user: MaybeStaff<Text>,
  request: http.Request,
  filter: Filter,
  paging: owned.Wanted<100>,
) -> Page<Summary> {
  rows: sql.Rows<Summary> = """
    select determination.id, determination.analyst_id, person.name as analyst, determination.created_at,
      coalesce((
        select setup ->> 'sample' from {access.visible_amendments(user)} where run_id = run.id
        order by number desc limit 1
      ), run.sample) as sample,
      coalesce((
        select is_current from {determination_store.sign_offs_so_far(user)} signed
        where signed.determination_id = determination.id order by signed.version desc limit 1
      ), false) as signed_off
    from {access.visible_determinations(user)}
    join {access.people()} person on person.id = determination.analyst_id
    join {determination_store.first_replicates(user)} member on member.determination_id = determination.id
    join {access.visible_runs(user)} on run.id = member.run_id
    """
  listing.page(request, filter, paging, rows)
}

// ## One determination

data SignOffView {
  instructor: Person,
  signed_at: Moment,
  version: Int,
  is_current: Bool,
  setup: Setup,
  runs: List<RunTitre>,
  blank: RunTitre?,
  results: OutcomeView,
}

SignOffView is Json { writes_null = true }

data DeterminationView {
  id: Int,
  version: Int,
  analyst: Person,
  created_at: Moment,
  tolerance_ml: Tolerance,
  runs: List<RunTitre>,
  blank: RunTitre?,
  results: OutcomeView,
  sign_offs: List<SignOffView>,
}

DeterminationView is Json { writes_null = true }

fn show_determination(user: MaybeStaff<Text>, edit tx: Tx, id: Int) -> DeterminationView {
  found = determination_store.load(edit tx, user, id)
  sign_offs = found.sign_offs.map(signed => SignOffView {
    instructor: access.person(edit tx, signed.instructor_id),
    signed_at: signed.signed_at,
    version: signed.version,
    is_current: found.is_current(signed),
    setup: signed.setup,
    runs: signed.runs,
    blank: signed.blank,
    results: Outcome.answer(signed.figures).view(),
  })

  DeterminationView {
    id,
    version: found.version(),
    analyst: access.person(edit tx, found.analyst_id),
    created_at: found.created_at,
    tolerance_ml: found.tolerance_ml,
    runs: found.runs.map(run => RunTitre.of(run)),
    blank: found.blank.map(run => RunTitre.of(run)),
    results: found.outcome().view(),
    sign_offs,
  }
}
