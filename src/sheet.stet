// What the sheets of runs and of determinations share.
import csv
import sql { Row }
import time { Date }
import server/db
import server/http
import server/sheets
import ./query

// These are days in UTC.
pub data Period is http.Query { from: Date? = none, through: Date? = none }

// A time when the run or the determination with this id was signed or amended.
pub data Dated is Row { id: Int, entered_at: Moment }

pub fn Period.narrow(self, dated: sql.Rows<Dated>) -> sql.Rows<Dated> {
  dated.where("""
    (entered_at at time zone 'UTC')::date
      between coalesce({@from}::date, '-infinity') and coalesce({@through}::date, 'infinity')
    """)
}

// Answers with a CSV file that has a line for each entry. Without `formats`, a column's type
// decides which of its cells get a ' in front, to keep a spreadsheet from changing them.
pub fn download<Entry: Row, Line: csv.Csv>(
  request: http.Request,
  file_name: Str,
  entries: sql.Statement<Entry>,
  line_of: fn(Entry) -> Line,
  formats: List<csv.ColumnFormat> = [],
) -> http.Response {
  query.check_names<Period>(request)
  var lines = csv.Writer.for_people(',', formats)
  lines.write_header<Line>()
  db.each_batch(entries, (batch: List<Entry>) => {
    for entry in batch {
      lines.write_record(line_of(entry)) catch e { panic("a Line fits its own header: {e}") }
    }
  })

  sheets.download(file_name, lines)
}
