// What scenes read from replies, lists and sheets.
import csv
import server/scenarios { Reply, TestClient }

pub fn is_refused(reply: Reply, status: Int, code: Str) -> Bool {
  reply.status() == status and reply.text_at("code") == code
}

// It's a 400 that names this field or query parameter.
pub fn is_bad_field(reply: Reply, field: Str) -> Bool {
  reply.status() == 400 and reply.text_at("field") == field
}

// The endpoint's method, volume and readings, and then the concentration.
pub fn endpoint_of(reply: Reply) -> Text {
  parts = ["ml", "from_reading", "to_reading"].map(name => reply.json_at("results.endpoint.{name}"))
  method = reply.text_at("results.endpoint.method")
  "{method} {parts.join(" ")} {reply.json_at("results.analyte_molarity")}"
}

// The version, and then the results or their problem.
pub fn outcome_of(reply: Reply, prefix: Str = "") -> Text {
  parts = ["used", "mean_ml", "analyte_molarity", "rsd_percent"].map(
    name => reply.json_at("{prefix}results.{name}")
  )
  version = reply.int_at("{prefix}version")
  if reply.json_at("{prefix}results.problem") == "null" { return "{version} {parts.join(" ")}" }
  expect parts.all(part => part == "null")
  "{version} {reply.text_at("{prefix}results.problem")}"
}

pub fn determination_ids(client: TestClient, query: Str = "") -> List<Int> {
  page = client.get("/determinations{query}")
  var ids = List<Int>()
  for at in 0..page.int_at("items.size") { ids.push(page.int_at("items.{at}.id")) }
  ids
}

// ## Sheets

// A sheet, without its byte-order mark.
pub fn text_of(download: Reply) -> Text { download.body.trim_prefix("\u{feff}") }

// Returns the named columns of each row, joined by spaces.
pub fn columns_of(download: Reply, columns: Str) -> List<Text> {
  rows = csv.rows(text_of(download), ',')
  places = columns.words().map(name => rows[0].find(name) else panic("no such column"))
  rows[1..].map(row => places.map(at => row[at]).join(" "))
}

pub fn run_rows(client: TestClient, columns: Str, query: Str = "") -> List<Text> {
  columns_of(client.get("/results.csv{query}"), columns)
}

pub const figure_columns: Str =
  "capacity_ml sample_ml titrant_molarity analyte_moles titrant_moles "
    + "delivered_ml endpoint_method endpoint_ml analyte_molarity endpoint_ph"

pub fn determination_rows(client: TestClient, columns: Str, query: Str = "") -> List<Text> {
  columns_of(client.get("/determinations.csv{query}"), columns)
}
