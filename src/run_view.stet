// Shows runs to those who may see them.
import format
import json { Json }
import sql { Row }
import server/db { Page, Tx }
import server/http { MaybeStaff }
import server/owned
import server/verbs { Verbs }
import ./access { Person }
import ./burette { Reading, Segment }
import ./correction { SavedCorrection }
import ./listing { Filter }
import ./run { is_reviewed }
import ./run_store
import ./setup { Ml, Setup }
import ./titration { Results, Titration }

pub fn add_routes(edit router: http.Router<Text>) {
  router.read("GET /runs", list_runs)
  router.query("GET /runs/:id", show_run)
}

// ## The list

data Summary is Json, Row {
  id: Int,
  analyst_id: Int,
  analyst: Text,
  sample: Text,
  started_at: Moment,
  signed_off: Bool,
}

fn list_runs(
  user: MaybeStaff<Text>,
  request: http.Request,
  filter: Filter,
  paging: owned.Wanted<100>,
) -> Page<Summary> {
  rows: sql.Rows<Summary> = """
    select run.id, run.analyst_id, person.name as analyst, run.sample, run.started_at,
      exists (select 1 from {access.visible_sign_offs(user)} where run_id = run.id) as signed_off
    from {access.visible_runs(user)} join {access.people()} person on person.id = run.analyst_id
    """
  listing.page(request, filter, paging, rows)
}

// ## One run

data ReadingView is Json { number: Int, reading: format.Flat<Reading>, delivered_ml: Ml }

data TitrationView is Json {
  setup: Setup,
  readings: List<ReadingView>,
  segments: List<Segment>,
  results: Results,
}

data SignOffView is Json { instructor: Person, signed_at: Moment }

data AmendmentView is Json {
  number: Int,
  author: Person,
  reviewed: Bool,
  amended_at: Moment,
  reason: Text,
  corrections: List<SavedCorrection>,
  results: Results,
}

// `titration` is as it was signed, and `amended` is the same with every amendment.
data RunView {
  id: Int,
  version: Int,
  analyst: Person,
  started_at: Moment,
  titration: format.Flat<TitrationView>,
  sign_off: SignOffView?,
  amendments: List<AmendmentView>,
  amended: TitrationView?,
}

RunView is Json { writes_null = true }

fn view(titration: Titration, results: Results) -> TitrationView {
  totals = burette.running_totals(titration.readings)
  TitrationView {
    setup: titration.setup,
    readings: List.filled_by(totals.size, at => {
      ReadingView {
        number: at + 1,
        reading: format.Flat(titration.readings[at]),
        delivered_ml: totals[at],
      }
    }),
    segments: burette.segments(titration.readings).values(),
    results,
  }
}

fn show_run(user: MaybeStaff<Text>, edit tx: Tx, id: Int) -> RunView {
  run = run_store.load(edit tx, user, id)
  var amendments = List<AmendmentView>()
  for at, amendment in run.amendments {
    amendments.push(AmendmentView {
      number: at + 1,
      author: access.person(edit tx, amendment.author_id),
      reviewed: is_reviewed(run.analyst_id, amendment.author_id),
      amended_at: amendment.amended_at,
      reason: amendment.reason,
      corrections: amendment.corrections,
      results: amendment.results,
    })
  }

  amended = if amendments.is_empty() {
    none
  } else {
    some(view(run.amended(), run.latest_results()))
  }

  RunView {
    id,
    version: run.version,
    analyst: access.person(edit tx, run.analyst_id),
    started_at: run.started_at,
    titration: format.Flat(view(run.titration, run.unamended_results())),
    sign_off: if run.sign_off is some(signed) {
      SignOffView {
        instructor: access.person(edit tx, signed.instructor_id),
        signed_at: signed.signed_at,
      }
    } else {
      none
    },
    amendments,
    amended,
  }
}
