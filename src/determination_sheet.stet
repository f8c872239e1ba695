// The signed-off determinations as a CSV download, with a row for each sign-off.
import csv
import format
import sql { Row }
import server/http { MaybeStaff }
import server/verbs { Verbs }
import ./access
import ./concentration { Concentration }
import ./concordance { Titre, Tolerance }
import ./determination_store { SignOffRow }
import ./setup { FineMl }
import ./sheet { Dated, Period }
import ./spread { Percent }

pub fn add_routes(edit router: http.Router<Text>) {
  router.read("GET /determinations.csv", download)
}

data Entry is Row {
  determination_id: Int,
  is_current: Bool,
  analyst: Text,
  tolerance_ml: Tolerance,
  signed: SignOffRow,
  signed_by: Text,
}

// A determination is in the sheet, with all of its rows, if it was signed on one of the days.
fn entries(user: MaybeStaff<Text>, period: Period) -> sql.Statement<Entry> {
  sign_offs = access.visible_determination_sign_offs(user)
  dated: sql.Rows<Dated> = "select determination_id as id, signed_at as entered_at from {sign_offs}"
  """
    select signed.*, determination.tolerance_ml, analyst.name as analyst, signer.name as signed_by
    from {determination_store.sign_offs_so_far(user)} signed
    join {access.visible_determinations(user)} on determination.id = signed.determination_id
    join {access.people()} analyst on analyst.id = determination.analyst_id
    join {access.people()} signer on signer.id = signed.instructor_id
    where determination.id in (select id from {period.narrow(dated)} dated)
    order by determination.id, signed.version
    """
}

// Each field is a column of the sheet.
data Line is csv.Csv {
  determination: Int,
  is_current: Bool,
  analyst: Text,
  sample: Text,
  analyte: Text,
  runs: Text,
  used: Text,
  tolerance_ml: Tolerance,
  blank_ml: Titre?,
  mean_ml: FineMl,
  analyte_molarity: Concentration,
  rsd_percent: Percent,
  signed_by: Text,
  signed_at: Moment,
}

fn Entry.line(self) -> Line {
  signed = @signed.sign_off()
  Line {
    determination: @determination_id,
    is_current: @is_current,
    analyst: @analyst,
    sample: signed.setup.sample,
    analyte: signed.setup.analyte,
    runs: signed.runs.map(run => "{run.id}").join(" "),
    used: signed.figures.used.map(id => "{id}").join(" "),
    tolerance_ml: @tolerance_ml,
    blank_ml: signed.blank?.titre_ml,
    mean_ml: signed.figures.mean_ml,
    analyte_molarity: signed.figures.analyte_molarity,
    rsd_percent: signed.figures.rsd_percent,
    signed_by: @signed_by,
    signed_at: signed.signed_at,
  }
}

// A name gets a ' in front if a spreadsheet would change it, as it would 007. Left to their type,
// so would `runs` and `used`, and a program would read that as part of the first id.
table format_of(column: Str) -> csv.ColumnFormat {
  "analyst" or "sample" or "analyte" or "signed_by" => :words
  else => :general
}

const formats = format.names_of<Line, csv.Format>().map(column => format_of(column))

fn download(user: MaybeStaff<Text>, request: http.Request, period: Period) -> http.Response {
  sheet.download(request, "determinations.csv", entries(user, period), Entry.line, formats)
}
