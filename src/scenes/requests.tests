// The requests that scenes send. Each body is built in one place.
import json
import server/scenarios { Reply, TestClient }
import ./lab { admin }

// ## Runs

// Unless it's told otherwise, this is 25 mL of acid, titrated with 0.1 M base from a 50 mL burette.
// Each figure is sent as it's written, so it can be one that's refused.
pub fn setup_json(
  sample: Str = "Flask 1",
  analyte: Str = "HCl",
  capacity_ml: Str = "50",
  sample_ml: Str = "25",
  molarity: Str = "0.1",
  analyte_moles: Int? = none,
  titrant_moles: Int? = none,
  endpoint_ph: Str? = none,
) -> Text {
  var setup = json.object()
    .text("sample", sample)
    .text("analyte", analyte)
    .text("titrant", "NaOH")
    .raw("capacity_ml", capacity_ml)
    .raw("sample_ml", sample_ml)
    .raw("titrant_molarity", molarity)
  if analyte_moles is some(moles) { setup = setup.put("analyte_moles", moles) }
  if titrant_moles is some(moles) { setup = setup.put("titrant_moles", moles) }
  if endpoint_ph is some(ph) { setup = setup.raw("endpoint_ph", ph) }
  setup.finish()
}

// Tests write a reading as a notebook has it, such as "24.5", "refill 0" or "24.6 pH 9.2 marked",
// where `marked` means that the colour changed.
data Noted { ml: Text, ph: Text?, is_refill: Bool, is_marked: Bool }

fn Noted.new(reading: Str) -> Noted {
  (ml, ph) = reading.trim_prefix("refill ").trim_suffix(" marked").cut_text(" pH ")
  Noted {
    ml,
    ph,
    is_refill: reading.starts_with("refill "),
    is_marked: reading.ends_with(" marked"),
  }
}

pub fn reading_json(reading: Str) -> Text {
  noted = Noted(reading)
  var body = json.object().raw("ml", noted.ml)
  if noted.is_refill { body = body.text("kind", "refill") }
  if noted.ph is some(ph) { body = body.raw("ph", ph) }
  if noted.is_marked { body = body.put("colour_changed", true) }
  body.finish()
}

pub fn new_run_json(first_reading: Str = "0.5", setup: Str = setup_json()) -> Text {
  noted = Noted(first_reading)
  var body = json.object().raw("start_ml", noted.ml).raw("setup", setup)
  if noted.ph is some(ph) { body = body.raw("start_ph", ph) }
  body.finish()
}

pub fn add_reading(client: TestClient, run: Str, reading: Str) -> Reply {
  client.post("{run}/readings", reading_json(reading))
}

// Returns the path of a new run with these readings, which have commas between them. The first is
// the start, and the run's version is how many there are.
pub fn run_with(client: TestClient, readings: Str = "0.5", setup: Str = setup_json()) -> Text {
  all = readings.split_text(", ").list()
  run = "/runs/{client.post("/runs", new_run_json(all[0], setup)).int_at("id")}"
  for reading in all[1..] { expect add_reading(client, run, reading).status() == 201 }
  run
}

pub const plain_run: Str = "0, 10, 20 marked"
pub const refilled_curve: Str = "30.15 pH 1.1, 49.65 pH 1.9, refill 0.5, 5.45 pH 4.2, 5.55 pH 9.8"

pub const two_jumps: Str =
  "0 pH 1.8, 9.9 pH 3.9, 10.1 pH 5.5, 19.9 pH 8.9, 20.1 pH 10.1, 22 pH 11.0"

pub const marked_past_8_2: Str = "0 pH 3, 24.5 pH 7.2, 24.6 pH 9.2 marked"

// ## Corrections

pub fn replacing(number: Int, reading: Str) -> Text {
  json.object()
    .text("type", "replace_reading")
    .put("number", number)
    .raw("reading", reading)
    .finish()
}

pub fn inserting(number: Int, reading: Str) -> Text {
  json.object()
    .text("type", "insert_reading")
    .put("number", number)
    .raw("reading", reading)
    .finish()
}

pub fn removing(number: Int) -> Text {
  json.object().text("type", "remove_reading").put("number", number).finish()
}

pub fn replacing_setup(setup: Str) -> Text {
  json.object().text("type", "replace_setup").raw("setup", setup).finish()
}

// Makes reading 2 the colour change, at `ml`.
pub fn marking(ml: Str) -> Text { replacing(2, reading_json("{ml} marked")) }

// A run that's corrected with this no longer matches its replicates.
pub fn with_smaller_sample() -> Text { replacing_setup(setup_json(sample_ml: "20")) }

fn with_corrections(version: Int, corrections: [Text]) -> json.Writer {
  json.object().put("version", version).raw_list("corrections", corrections)
}

pub fn correct(client: TestClient, run: Str, version: Int, corrections: [Text]) -> Reply {
  client.post("{run}/corrections", with_corrections(version, corrections).finish())
}

// ## Signing and amending

pub fn sign(client: TestClient, run: Str, version: Int) -> Reply {
  client.post("{run}/sign-off", json.object().put("version", version).finish())
}

pub fn sign_runs(instructor: TestClient, runs: [Int]) {
  for id in runs { expect sign(instructor, "/runs/{id}", 2).status() == 200 }
}

pub fn amend(
  client: TestClient,
  run: Str,
  version: Int,
  corrections: [Text],
  reason: Str = "Misread",
) -> Reply {
  client.post(
    "{run}/amendments",
    with_corrections(version, corrections).text("reason", reason).finish(),
  )
}

pub fn approve(client: TestClient, run: Str, version: Int, reason: Str = "Checked") -> Reply {
  amend(client, run, version, [], reason)
}

// ## Determinations

pub fn id_of(path: Str) -> Int {
  path.cut_last('/').1?.to_int() else panic("a path ends in an id")
}

// Returns the ids of new runs at version 2, whose samples are named from Flask 1 on.
pub fn replicates(client: TestClient, titres: Str, setup: Str = setup_json()) -> List<Int> {
  var ids = List<Int>()
  for ml in titres.words() {
    ids.push(
      id_of(run_with(client, "0, {ml} marked", setup.replace("Flask 1", "Flask {ids.size + 1}")))
    )
  }

  ids
}

pub fn determine(
  client: TestClient,
  runs: [Int],
  blank: Int? = none,
  tolerance_ml: Str? = none,
) -> Reply {
  var body = json.object().ints("runs", runs)
  if blank is some(id) { body = body.put("blank", id) }
  if tolerance_ml is some(ml) { body = body.raw("tolerance_ml", ml) }
  client.post("/determinations", body.finish())
}

pub fn add_run(client: TestClient, path: Str, run: Int) -> Reply {
  client.post("{path}/runs", json.object().put("run", run).finish())
}

// Returns the path of a new determination at version 9, whose two runs and blank are signed off.
pub fn ready_to_sign(analyst: TestClient, name: Str = "Flask 1") -> Text {
  runs = replicates(analyst, "24.50 24.55 0.55", setup_json(name))
  sign_runs(admin(), runs)
  "/determinations/{determine(analyst, runs[..2], blank: runs[2]).int_at("id")}"
}

// Makes determination 1, at version 9, whose first run is of another sample and isn't used.
pub fn determine_two_batches(analyst: TestClient) {
  for (ml, sample) in [("30.00", "Batch 6"), ("24.55", "Batch 7 B"), ("24.50", "Batch 7 A")] {
    sign_runs(admin(), [id_of(run_with(analyst, "0, {ml} marked", setup_json(sample)))])
  }

  expect determine(analyst, [1, 2, 3]).status() == 201
}

// Signs determination 1, of five runs, and determination 2, of the last two of them.
pub fn sign_overlapping_determinations(analyst: TestClient) {
  runs = replicates(analyst, "24.50 24.55 24.60 26.00 26.05")
  sign_runs(admin(), runs)
  expect determine(analyst, runs).status() == 201 and determine(analyst, runs[3..]).status() == 201
  expect sign(admin(), "/determinations/1", 15).status() == 200
  expect sign(admin(), "/determinations/2", 6).status() == 200
}
