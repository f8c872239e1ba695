// The signed-off runs as a CSV download, with a row for each sign-off and each amendment.
import csv
import json { AsText }
import sql { Row }
import server/http { MaybeStaff }
import server/verbs { Verbs }
import ./access
import ./concentration { Concentration }
import ./endpoint { Method }
import ./run { is_reviewed }
import ./setup { Capacity, Coefficient, FineMl, Ml, Ph, SampleVolume, Setup, TitrantMolarity }
import ./sheet { Dated, Period }
import ./titration { Results }

pub fn add_routes(edit router: http.Router<Text>) { router.read("GET /results.csv", download) }

// A sign-off is amendment 0, and has no `amended_setup`.
data Entry is Row {
  run_id: Int,
  amendment: Int,
  is_latest: Bool,
  analyst_id: Int,
  analyst: Text,
  started_at: Moment,
  setup: Setup,
  amended_setup: AsText<Setup>?,
  results: AsText<Results>,
  author_id: Int,
  entered_by: Text,
  entered_at: Moment,
  reason: Text,
}

// A run is in the sheet, with all of its rows, if it was signed or amended on one of the days.
fn entries(user: MaybeStaff<Text>, period: Period) -> sql.Statement<Entry> {
  (sign_offs, amendments) = (access.visible_sign_offs(user), access.visible_amendments(user))
  dated: sql.Rows<Dated> = """
    select run_id as id, signed_at as entered_at from {sign_offs}
    union all
    select run_id, amended_at from {amendments}
    """
  """
    select run.*, entry.*, analyst.name as analyst, author.name as entered_by,
      entry.amendment = max(entry.amendment) over (partition by run.id) as is_latest
    from (
      select run_id, 0 as amendment, instructor_id as author_id, signed_at as entered_at,
        '' as reason, null::jsonb as amended_setup, results
      from {sign_offs}
      union all
      select run_id, number, author_id, amended_at, reason, setup, results from {amendments}
    ) entry
    join {access.visible_runs(user)} on run.id = entry.run_id
    join {access.people()} analyst on analyst.id = run.analyst_id
    join {access.people()} author on author.id = entry.author_id
    where run.id in (select id from {period.narrow(dated)} dated)
    order by run.id, entry.amendment
    """
}

// Each field is a column of the sheet. A new one goes last, so that no column moves.
data Line is csv.Csv {
  run: Int,
  amendment: Int,
  is_latest: Bool,
  analyst: Text,
  started_at: Moment,
  sample: Text,
  analyte: Text,
  titrant: Text,
  capacity_ml: Capacity,
  sample_ml: SampleVolume,
  titrant_molarity: TitrantMolarity,
  analyte_moles: Coefficient,
  titrant_moles: Coefficient,
  delivered_ml: Ml,
  endpoint_method: Method?,
  endpoint_ml: FineMl?,
  analyte_molarity: Concentration?,
  entered_by: Text,
  entered_at: Moment,
  reason: Text,
  reviewed: Bool,
  endpoint_ph: Ph?,
}

fn Entry.line(self) -> Line {
  setup = @amended_setup?.value else @setup
  results = @results.value
  Line {
    run: @run_id,
    amendment: @amendment,
    is_latest: @is_latest,
    analyst: @analyst,
    started_at: @started_at,
    sample: setup.sample,
    analyte: setup.analyte,
    titrant: setup.titrant,
    capacity_ml: setup.capacity_ml,
    sample_ml: setup.sample_ml,
    titrant_molarity: setup.titrant_molarity,
    analyte_moles: setup.analyte_moles,
    titrant_moles: setup.titrant_moles,
    delivered_ml: results.delivered_ml,
    endpoint_method: results.endpoint?.method,
    endpoint_ml: results.endpoint?.ml,
    analyte_molarity: results.analyte_molarity,
    entered_by: @entered_by,
    entered_at: @entered_at,
    reason: @reason,
    reviewed: is_reviewed(@analyst_id, @author_id),
    endpoint_ph: setup.endpoint_ph,
  }
}

fn download(user: MaybeStaff<Text>, request: http.Request, period: Period) -> http.Response {
  sheet.download(request, "results.csv", entries(user, period), Entry.line)
}
