// These tests run the real server beside an empty database, on a simulated network and clock.
import error
import json
import sql
import server/access_test { Customer }
import server/db { Schema }
import server/request_search
import server/scenarios { Reply, TestClient, anonymous, kill, start }
import server/test_db
import server/two_worlds
import ./bench
import ./burette { Kind, Reading }
import ./correction {
  NewSetup, Numbered, NumberedReading, NumberedReplacement, Replacement, Request, Requests,
}
import ./determination { Determination, RunTitre }
import ./outcome { Outcome, RunSoFar }
import ./run { Actor, Run }
import ./setup { Ml, Ph, Setup }
import ./titration { Results, Titration }
import ./scenes/lab {
  add_account, admin, before_add_run_endpoint_ph, before_admin_has_no_stored_token,
  before_refuse_earlier_builds, execute_all, this_build, with_saved_rows, with_server, with_token,
}
import ./scenes/replies {
  columns_of, determination_ids, determination_rows, endpoint_of, outcome_of, run_rows,
}
import ./scenes/requests {
  add_reading, add_run, amend, approve, correct, determine, determine_two_batches, id_of, inserting,
  marking, ready_to_sign, removing, replacing, replacing_setup, replicates, run_with, setup_json,
  sign, sign_runs, two_jumps,
}

with main

test "a token that an earlier build stored for the admin stops working, and others don't" {
  tokens: Sql = """
    insert into account (name, role) values ('ann', 'analyst');
    update account set token_hash = sha256(convert_to('the stored token of ' || name, 'UTF8'))
    """
  with_saved_rows([tokens], made_by: before_admin_has_no_stored_token, () => {
    expect with_token("thief", "the stored token of admin").get("/runs").status() == 401
    expect with_token("ann", "the stored token of ann").get("/runs").status() == 200
  })
}

// ## Dilute results

// These rows are as the program saved them when every concentration had six places.
test "saved figures stay as they were, and an approval works them out afresh" {
  saved: Sql = """
    insert into account (name, role) values ('Ann', 'analyst');
    insert into run (analyst_id, started_at, sample, analyte, titrant, capacity_ml, sample_ml,
      titrant_molarity, analyte_moles, titrant_moles, version)
    values (2, now(), 'Flask 1', 'HCl', 'NaOH', 50, 100, 0.0001, 1, 1, 3);
    insert into reading values (1, 1, 'start', 0, null, false), (1, 2, 'addition', 0.45, null, true);
    insert into sign_off values (1, 1, now(), '\{"delivered_ml": 0.45, "analyte_molarity": 0.000000,
      "endpoint": \{"method": "indicator", "ml": 0.450, "from_reading": 1, "to_reading": 2}}')
    """
  with_saved_rows([saved], () => {
    ida = add_account("Ida", :instructor)
    signed = run_rows(ida, "{figure_columns} entered_by entered_at reviewed")[0]
    expect ida.get("/runs/1").json_at("results.analyte_molarity") == "0.000000"
    expect run_rows(ida, "analyte_molarity") == ["0.000000"]

    expect approve(ida, "/runs/1", 3).json_at("results.analyte_molarity") == "0.00000045"
    run = ida.get("/runs/1")
    expect run.json_at("results.analyte_molarity") == "0.000000"
    expect run.json_at("amendments.0.results.analyte_molarity") == "0.00000045"
    expect run.json_at("amended.results.analyte_molarity") == "0.00000045"
    expect run_rows(ida, "analyte_molarity") == ["0.000000", "0.00000045"]
    expect run_rows(ida, "{figure_columns} entered_by entered_at reviewed")[0] == signed
  })
}

// ## A set pH

// These rows are as the program saved them before a setup could have an endpoint_ph.
const rows_without_endpoint_ph: Sql = """
  insert into account (name, role) values ('Ann', 'analyst');
  insert into run (analyst_id, started_at, sample, analyte, titrant, capacity_ml, sample_ml,
    titrant_molarity, analyte_moles, titrant_moles, version)
  select 2, now(), 'A', 'HCl', 'NaOH', 50, 25, 0.1, 1, 1, version from unnest(array[5, 4]) version;
  insert into reading select id, 1, 'start', 0, 3, false from run;
  insert into reading select id, 2, 'addition', 24.5, 7.2, false from run;
  insert into reading select id, 3, 'addition', 24.6, 10.2, false from run;
  insert into sign_off select id, 1, now(), '\{"delivered_ml": 24.60, "analyte_molarity": 0.098200,
    "endpoint": \{"method": "ph_curve", "ml": 24.550, "from_reading": 2, "to_reading": 3}}' from run;
  insert into amendment
  select 1, 1, 1, now(), 'Mislabelled',
    jsonb_build_array(jsonb_build_object('type', 'replace_setup', 'setup', setup)), setup, results
  from sign_off, jsonb('\{"sample": "B", "analyte": "HCl", "titrant": "NaOH", "sample_ml": 25.00,
    "capacity_ml": 50.00, "analyte_moles": 1, "titrant_moles": 1, "titrant_molarity": 0.100000}') setup
  where run_id = 1;
  insert into determination (analyst_id, created_at, tolerance_ml) values (2, now(), 0.1);
  insert into determination_run values (1, 1, 2, 1), (1, 2, 2, 2);
  insert into determination_sign_off
  select 1, 9, 1, now(), setup,
    '\{"used": [1, 2], "mean_ml": 24.550, "rsd_percent": 0.00, "analyte_molarity": 0.098200}',
    '[\{"id": 1, "version": 5, "titre_ml": 24.550}, \{"id": 2, "version": 4, "titre_ml": 24.550}]'
  from amendment
  """

test "what was saved before there was an endpoint_ph is shown as it was, and can be given one" {
  setup = `{"sample":"B","analyte":"HCl","titrant":"NaOH","capacity_ml":50.00,"sample_ml":25.00,`
    + `"titrant_molarity":0.100000,"analyte_moles":1,"titrant_moles":1}`
  results = `{"delivered_ml":24.60,"endpoint":{"method":"ph_curve","ml":24.550,"from_reading":2,`
    + `"to_reading":3},"analyte_molarity":0.098200}`
  with_saved_rows([rows_without_endpoint_ph], made_by: before_add_run_endpoint_ph, () => {
    (run, signed) = (admin().get("/runs/1"), admin().get("/determinations/1"))
    expect run.json_at("setup") == setup.replace(`"B"`, `"A"`)
    for part in ["amended.setup", "amendments.0.corrections.0.setup"] {
      expect run.json_at(part) == setup
    }

    for part in ["results", "amended.results", "amendments.0.results"] {
      expect run.json_at(part) == results
    }

    expect signed.json_at("sign_offs.0.setup") == setup
    for prefix in ["", "sign_offs.0."] {
      expect outcome_of(signed, prefix) == "9 [1,2] 24.550 0.098200 0.00"
    }

    expect amend(admin(), "/runs/2", 4, [replacing_setup(setup_json(endpoint_ph: "8.2"))]).status()
      == 201
    expect run_rows(admin(), "run endpoint_ml endpoint_ph")
      == ["1 24.550 ", "1 24.550 ", "2 24.550 ", "2 24.530 8.200"]
    expect determination_rows(admin(), "mean_ml is_current") == ["24.550 false"]
  })
}

// ## A curve that ends before the colour change

// These rows are as they were saved when any curve outranked a colour change.
const signed_at_early_curve: Sql = """
  insert into run (analyst_id, started_at, sample, analyte, titrant, capacity_ml, sample_ml,
    titrant_molarity, analyte_moles, titrant_moles, version)
  values (1, now(), 'Flask 1', 'HCl', 'NaOH', 50, 25, 0.1, 1, 1, 5);
  insert into reading values (1, 1, 'start', 0, 2.9, false), (1, 2, 'addition', 1, 3.4, false),
    (1, 3, 'addition', 10, 4.6, false), (1, 4, 'addition', 25, null, true);
  insert into account (name, role) values ('Ivo', 'instructor');
  insert into sign_off values (1, 2, now(), '\{"delivered_ml": 25.00, "analyte_molarity": 0.002000,
    "endpoint": \{"method": "ph_curve", "ml": 0.500, "from_reading": 1, "to_reading": 2}}')
  """

test "a run that was signed at a curve that stopped early keeps its figures until it's approved" {
  with_saved_rows([signed_at_early_curve], made_by: before_refuse_earlier_builds, () => {
    (signed, columns) =
      ("ph_curve 0.500 1 2 0.002000", "endpoint_method endpoint_ml analyte_molarity")
    expect endpoint_of(admin().get("/runs/1")) == signed
    expect run_rows(admin(), columns) == ["ph_curve 0.500 0.002000"]
    expect determine(admin(), [1]).status() == 201
    expect admin().get("/determinations/1").json_at("runs.0.titre_ml") == "0.500"

    expect approve(add_account("Ida", :instructor), "/runs/1", 5).status() == 201
    expect run_rows(admin(), columns) == ["ph_curve 0.500 0.002000", "indicator 25.000 0.100000"]
    expect admin().get("/determinations/1").json_at("runs.0.titre_ml") == "25.000"
    expect endpoint_of(admin().get("/runs/1")) == signed
  })
}

// ## A replaced reading's kind

// These rows are as they were saved when a replacement that named no kind was an addition.
const amended_to_an_addition: Sql = """
  insert into account (name, role) values ('Ann', 'analyst');
  insert into run (analyst_id, started_at, sample, analyte, titrant, capacity_ml, sample_ml,
    titrant_molarity, analyte_moles, titrant_moles, version)
  values (2, now(), 'Flask 1', 'HCl', 'NaOH', 50, 25, 0.1, 1, 1, 6);
  insert into reading values (1, 1, 'start', 0, null, false), (1, 2, 'addition', 10, null, false),
    (1, 3, 'refill', 12, null, false), (1, 4, 'addition', 20, null, true);
  insert into sign_off values (1, 1, now(), '\{"delivered_ml": 18.00, "analyte_molarity": 0.072000,
    "endpoint": \{"method": "indicator", "ml": 18.000, "from_reading": 3, "to_reading": 4}}');
  insert into amendment values (1, 1, 2, now(), 'Misread',
    '[\{"type": "replace_reading", "number": 3,
      "reading": \{"ml": 12.05, "kind": "addition", "colour_changed": false}}]',
    '\{"sample": "Flask 1", "analyte": "HCl", "titrant": "NaOH", "sample_ml": 25.00,
      "capacity_ml": 50.00, "analyte_moles": 1, "titrant_moles": 1, "titrant_molarity": 0.100000}',
    '\{"delivered_ml": 20.00, "analyte_molarity": 0.080000,
      "endpoint": \{"method": "indicator", "ml": 20.000, "from_reading": 3, "to_reading": 4}}')
  """

test "a saved amendment that made a refill an addition still does, even once it's approved" {
  with_saved_rows([amended_to_an_addition], made_by: before_refuse_earlier_builds, () => {
    shown = admin().get("/runs/1")
    expect shown.text_at("amended.readings.2.kind") == "addition"
    expect shown.json_at("amended.results.endpoint.ml") == "20.000"
    expect endpoint_of(approve(admin(), "/runs/1", 6)) == "indicator 20.000 3 4 0.080000"
    expect admin().get("/runs/1").json_at("amended") == shown.json_at("amended")
  })
}

// ## Earlier builds

// The schema of a build that has just the first `count` migrations.
type Earlier<count> {}
Earlier<count> is Schema { steps = copy database.Migrations.steps[..count] }

// A build migrates before it serves, and exits if that fails.
fn would_start<S: Schema>() -> Bool {
  var opened = test_db.of_scene()
  with db.Pool = db.new_pool() {
    opened.migrate<S>() catch _ { return false }
  }

  true
}

test "each earlier build is named for the first migration that it lacks" {
  for (build, first_lacked) in [
    (before_admin_has_no_stored_token, "add constraint admin_has_no_stored_token"),
    (before_add_run_endpoint_ph, "alter table run add endpoint_ph"),
    (before_refuse_earlier_builds, "select 1 as refuse_earlier_builds"),
  ] {
    expect database.Migrations.steps[build].statement().with_placeholders().contains(first_lacked)
  }
}

test "no build from before refuse_earlier_builds starts on a new database or an upgraded one" {
  made_by = each(0, before_add_run_endpoint_ph, before_refuse_earlier_builds)
  with_saved_rows([], made_by, () => {
    setup = setup_json(titrant_moles: 2, endpoint_ph: "9.5")
    run = run_with(add_account("Ann"), two_jumps, setup)
    kill()
    expect not would_start<Earlier<before_add_run_endpoint_ph>>()
    expect not would_start<Earlier<before_refuse_earlier_builds>>()
    expect would_start<database.Migrations>()

    start([])
    expect endpoint_of(sign(admin(), run, 6)) == "set_ph 20.000 4 5 0.040000"
  })
}

const before_the_last = this_build - 1

type OneBehind {}
OneBehind is Schema { steps = copy database.Migrations.steps[..before_the_last] }

// Every earlier build lacks that one, so this also fails if a later migration lets some start.
test "a build that lacks the last migration doesn't start, whichever build made the database" {
  made_by = each(
    0,
    before_admin_has_no_stored_token,
    before_add_run_endpoint_ph,
    before_the_last,
    this_build,
  )
  with_saved_rows([], made_by, () => {
    expect admin().get("/runs").status() == 200
    expect not would_start<OneBehind>()
  })
}

// ## Against a run in memory
// The claims are about a run in memory. This tests what they leave out: that the handlers, the
// tables, the JSON and the sheet pass on just what that run has.

type Place = Int where 0 <= it <= 4
data Addition { hundredths: u8, ph: Ph?, is_marked: Bool }

type Mend =
  | new_setup(Setup)
  | reread(Place, Addition, Kind?)
  | put_in(Place, Addition)
  | take_out(Place)

type Mends = List<Mend> where 1 <= it.size <= 3

type Step =
  | pour(Addition)
  | top_up(u8)
  | mend(Mends)
  | mend_by_instructor(Mends)
  | mend_stale(Mends)
  | approve
  | approve_by_analyst
  | restart

type Steps = List<Step> where it.size <= 8

// A reading follows on from the one at `at`, so that most are accepted.
fn Addition.after(self, titration: Titration, at: Int) -> Reading {
  level = titration.readings[min(at, titration.readings.size - 1)].ml
  Reading { ml: level + Ml.units(@hundredths), ph: @ph, colour_changed: @is_marked }
}

fn Mend.correction(self, titration: Titration) -> Request {
  match self {
    :new_setup(setup) => :replace_setup(NewSetup { setup })
    :reread(at, new, kind) => {
      ml = new.after(titration, at).ml
      reading = Replacement { kind, ml, ph: some(new.ph), colour_changed: new.is_marked }
      :replace_reading(NumberedReplacement { number: at + 2, reading })
    }
    :put_in(at, new) =>
      :insert_reading(NumberedReading { number: at + 2, reading: new.after(titration, at) })
    :take_out(at) => :remove_reading(Numbered { number: at + 1 })
  }
}

fn corrections_of(mends: Mends, run: Run) -> Requests {
  mends.map(mend => mend.correction(run.amended()))
}

// Postgres can't keep that character, so the server refuses it.
fn would_store_nul(run: Run) -> Bool {
  has_nul(run.titration.setup) or run.amendments.any(amendment => {
    amendment.corrections.any(each => each is :replace_setup(new) and has_nul(new.setup))
  })
}

fn has_nul(setup: Setup) -> Bool { "{setup.sample}{setup.analyte}{setup.titrant}".has(0) }

// Someone as the server knows them, and as a run in memory does.
data Caller { client: TestClient, actor: Actor }

// Adds the accounts of an analyst and an instructor, which have to be the first.
fn ann_and_ida() -> (Caller, Caller) {
  ann = Actor { id: 2, is_instructor: false, now: Moment.epoch() }
  ida = Actor { ..ann, id: 3, is_instructor: true }
  (
    Caller { client: add_account("Ann"), actor: ann },
    Caller { client: add_account("Ida", :instructor), actor: ida },
  )
}

// A run in memory, and the path of the same run on the server. Each change is made to both.
data Twin { path: Text, model: Run }

// Makes a change to the model, and expects the server's reply to agree with how that went.
fn Twin.expect_same(edit self, reply: Reply, change: fn(edit Run) fails error.Error) {
  var changed = copy @model
  change(edit changed) catch refusal {
    expect reply.status() == refusal.status
    return
  }

  if would_store_nul(changed) {
    expect reply.status() == 400
    return
  }

  @model = Run { ..changed, version: changed.version + 1 }
  expect reply.status() is 200 | 201 and reply.int_at("version") == @model.version
  expect reply.json_at("results") == json.encode(@model.latest_results())
}

fn Twin.record(edit self, by: Caller, reading: Reading) {
  reply = by.client.post("{@path}/readings", json.encode(reading))
  @expect_same(reply, run => run.record(by.actor, none, reading))
}

// Corrects the run if it's open, and otherwise amends it.
fn Twin.mend(edit self, by: Caller, version: Int, corrections: Requests) {
  sent = corrections.map(each => json.encode(each))
  if @model.sign_off is none {
    reply = correct(by.client, @path, version, sent)
    @expect_same(reply, run => run.correct(by.actor, version, corrections))
  } else {
    reply = amend(by.client, @path, version, sent, "Misread")
    @expect_same(reply, run => run.amend(by.actor, version, "Misread", corrections))
  }
}

fn Twin.sign(edit self, by: Caller) {
  version = @model.version
  @expect_same(sign(by.client, @path, version), run => run.sign(by.actor, version))
}

fn Twin.approve(edit self, by: Caller) {
  version = @model.version
  reply = approve(by.client, @path, version, "Checked")
  @expect_same(reply, run => run.amend(by.actor, version, "Checked", []))
}

fn expect_shown(shown: Reply, prefix: Str, titration: Titration) {
  expect shown.json_at("{prefix}setup") == json.encode(titration.setup)
  expect shown.json_at("{prefix}results") == json.encode(titration.results())
  expect shown.json_at("{prefix}segments")
    == json.encode(burette.segments(titration.readings).values())
  expect shown.int_at("{prefix}readings.size") == titration.readings.size
  for at, reading in titration.readings {
    row = shown.json_at("{prefix}readings.{at}")
    expect json.decode<Reading>(row) == reading
      and shown.int_at("{prefix}readings.{at}.number") == at + 1
    expect shown.json_at("{prefix}readings.{at}.delivered_ml")
      == json.encode(burette.delivered(titration.readings[..at + 1]))
  }
}

const figure_columns: Str = "capacity_ml sample_ml titrant_molarity analyte_moles titrant_moles "
  + "delivered_ml endpoint_method endpoint_ml analyte_molarity endpoint_ph"

fn figures(setup: Setup, results: Results) -> Text {
  found = if results.endpoint is some(at) and results.analyte_molarity is some(molarity) {
    "{at.method.name} {at.ml} {molarity}"
  } else {
    "  "
  }

  endpoint_ph = if setup.endpoint_ph is some(ph) { "{ph}" } else { "" }
  "{setup.capacity_ml} {setup.sample_ml} {setup.titrant_molarity} {setup.analyte_moles} "
    + "{setup.titrant_moles} {results.delivered_ml} {found} {endpoint_ph}"
}

fn expect_served(client: TestClient, model: Run) {
  shown = client.get("/runs/1")
  expect shown.int_at("version") == model.version
  expect_shown(shown, "", model.titration)
  expect shown.int_at("amendments.size") == model.amendments.size
  if not model.amendments.is_empty() { expect_shown(shown, "amended.", model.amended()) }

  var rows = List<Text>()
  if model.sign_off is some(signed) { rows.push(figures(model.titration.setup, signed.results)) }
  for at, amendment in model.amendments {
    expect shown.int_at("amendments.{at}.author.id") == amendment.author_id
    expect shown.json_at("amendments.{at}.corrections") == json.encode(amendment.corrections)
    expect shown.json_at("amendments.{at}.results") == json.encode(amendment.results)
    rows.push(figures(amendment.setup, amendment.results))
  }

  expect run_rows(client, figure_columns) == rows
}

test "the server agrees with a run in memory" (while_open: Steps, once_signed: Steps) {
  set_time_limit(5m)
  with_server(() => {
    (ann, ida) = ann_and_ida()
    titration = Titration(bench.acid(), [bench.start(0.5)])
    var twin = Twin {
      path: run_with(ann.client, "0.5"),
      model: Run { analyst_id: ann.actor.id, started_at: ann.actor.now, titration },
    }

    for is_open in [true, false] {
      for step in if is_open { while_open } else { once_signed } {
        before = twin.model
        match step {
          :pour(new) => twin.record(ann, new.after(before.titration, burette.max_readings))
          :top_up(level) => twin.record(ann, bench.refill(Ml.units(level)))
          :mend(mends) => twin.mend(ann, before.version, corrections_of(mends, before))
          :mend_by_instructor(mends) =>
            twin.mend(ida, before.version, corrections_of(mends, before))
          :mend_stale(mends) => twin.mend(ann, before.version - 1, corrections_of(mends, before))
          :approve => twin.approve(ida)
          :approve_by_analyst => twin.approve(ann)
          :restart => {
            kill()
            start([])
          }
        }

        expect_served(ann.client, twin.model)
      }

      twin.sign(ida)
      expect_served(ida.client, twin.model)
    }
  })
}

// ## Determinations

test "a determination that was signed with an unused run's setup keeps it" {
  figures = `{"used":[2,3],"mean_ml":24.525,"analyte_molarity":0.098100,"rsd_percent":0.14}`
  runs = `[{"id":1,"version":3,"titre_ml":30.000},{"id":2,"version":3,"titre_ml":24.550},`
    + `{"id":3,"version":3,"titre_ml":24.500}]`
  with_server(() => {
    ann = add_account("Ann")
    determine_two_batches(ann)

    // This row is as it was saved when a sign-off had the first run's setup.
    execute_all([
      """
        insert into determination_sign_off values (1, 9, 1, now(), {setup_json("Batch 6")}::text::jsonb,
          {figures}::text::jsonb, {runs}::text::jsonb)
        """,
    ])
    expect ann.get("/determinations/1").text_at("sign_offs.0.setup.sample") == "Batch 6"
    expect determination_rows(ann, "sample analyte_molarity") == ["Batch 6 0.098100"]

    expect approve(admin(), "/runs/1", 3).status() == 201
    expect sign(admin(), "/determinations/1", 10).status() == 200
    expect determination_rows(ann, "sample is_current") == ["Batch 6 false", "Batch 7 B true"]
  })
}

// ## Against a determination in memory
// The claims take each run as it is so far. This tests the statement that reads that, against whole
// runs, and that the handlers, the tables, the list and the sheet pass on what the claims are
// about.

type RunIndex = Int where 0 <= it <= 3
type Hundredths = Int where 0 <= it <= 15

type LabStep =
  | reread_titre(RunIndex, Hundredths, Bool)
  | change_sample(RunIndex)
  | set_endpoint_ph(RunIndex)
  | review(RunIndex)
  | add(RunIndex)
  | sign_earlier_version
  | sign_as_it_is
  | review_all_and_sign

data Lab { ann: Caller, ida: Caller, runs: List<Twin>, model: Determination }

fn Twin.so_far(self, reviewer: Caller) -> RunSoFar {
  whole = @model
  last_author = whole.amendments.last()?.author_id else whole.sign_off?.instructor_id
  RunSoFar {
    id: id_of(@path),
    analyst_id: whole.analyst_id,
    version: whole.version,
    setup: whole.amended().setup,
    titre_ml: whole.amended().results().endpoint?.ml,
    is_latest_reviewed: last_author == reviewer.actor.id,
  }
}

// Gives the determination in memory its runs as they are now.
fn Lab.reload_runs(edit self) {
  @model.runs = @model.runs.map(member => @runs[member.id - 1].so_far(@ida))
  @model.blank = @model.blank.map(member => @runs[member.id - 1].so_far(@ida))
}

fn Lab.mend(edit self, at: Int, correction: Request) {
  @runs[at].mend(@ann, @runs[at].model.version, [correction])
  @reload_runs()
}

fn Lab.review(edit self, at: Int) {
  if @runs[at].model.sign_off is none { @runs[at].sign(@ida) } else { @runs[at].approve(@ida) }
  @reload_runs()
}

fn Lab.expect_same(edit self, reply: Reply, change: fn(edit Determination) fails error.Error) {
  change(edit @model) catch refusal {
    expect reply.status() == refusal.status and reply.text_at("code") == refusal.code
    return
  }

  expect reply.status() is 200 | 201 and reply.int_at("version") == @model.version()
  expect reply.json_at("results") == json.encode(@model.outcome().view())
}

fn Lab.sign(edit self, version: Int) {
  (reply, signer) = (sign(@ida.client, "/determinations/1", version), @ida.actor)
  @expect_same(reply, model => model.sign(signer, version))
}

fn Lab.make(edit self, step: LabStep) {
  match step {
    :reread_titre(at, hundredths, colour_changed) => {
      reading = Replacement { ml: Ml.units(usual_hundredths(at) + hundredths), colour_changed }
      @mend(at, :replace_reading(NumberedReplacement { number: 2, reading }))
    }
    :change_sample(at) =>
      @mend(at, :replace_setup(NewSetup { setup: Setup { ..bench.acid(), sample_ml: 20 } }))
    :set_endpoint_ph(at) =>
      @mend(at, :replace_setup(NewSetup { setup: Setup { ..bench.acid(), endpoint_ph: 8.2 } }))
    :review(at) => @review(at)
    :add(at) => {
      (added, analyst) = (@runs[at].so_far(@ida), @ann.actor)
      reply = add_run(@ann.client, "/determinations/1", added.id)
      @expect_same(reply, model => model.add_run(analyst, added))
    }
    :sign_earlier_version => @sign(@model.version() - 1)
    :sign_as_it_is => @sign(@model.version())
    :review_all_and_sign => {
      for at in 0..@runs.size {
        if not @runs[at].so_far(@ida).is_latest_reviewed { @review(at) }
      }

      @sign(@model.version())
    }
  }
}

// The fourth run is the one that may be a blank.
fn usual_hundredths(at: Int) -> Int {
  if at == 3 { 50 } else { 2450 }
}

fn Lab.expect_served(self) {
  shown = @ann.client.get("/determinations/1")
  (runs, blank) =
    (@model.runs.map(run => RunTitre.of(run)), @model.blank.map(run => RunTitre.of(run)))
  expect shown.int_at("version") == @model.version()
  expect shown.json_at("results") == json.encode(@model.outcome().view())
  expect shown.json_at("runs") == json.encode(runs) and shown.json_at("blank") == json.encode(blank)
  expect shown.int_at("sign_offs.size") == @model.sign_offs.size

  var rows = List<Text>(), is_signed_off = false
  for at, signed in @model.sign_offs {
    // This goes by each run, and not by the sum of their versions.
    is_current = signed.runs == runs and signed.blank == blank
    if is_current { is_signed_off = true }
    expect shown.json_at("sign_offs.{at}.is_current") == "{is_current}"
    expect shown.json_at("sign_offs.{at}.setup") == json.encode(signed.setup)
    expect shown.json_at("sign_offs.{at}.runs") == json.encode(signed.runs)
    expect shown.json_at("sign_offs.{at}.blank") == json.encode(signed.blank)
    expect shown.json_at("sign_offs.{at}.results")
      == json.encode(Outcome.answer(signed.figures).view())
    found = signed.figures
    rows.push(
      "{is_current} {signed.setup.sample} {found.mean_ml} {found.analyte_molarity} {found.rsd_percent}"
    )
  }

  expect determination_rows(@ann.client, "is_current sample mean_ml analyte_molarity rsd_percent")
    == rows
  expect determination_ids(@ann.client, "?signed_off={is_signed_off}") == [1]
}

test "the server agrees with a determination in memory" (has_blank: Bool, steps: [LabStep; 6]) {
  set_time_limit(5m)
  with_server(() => {
    (ann, ida) = ann_and_ida()
    var runs = List<Twin>()
    for at in 0..4 {
      ml = Ml.units(usual_hundredths(at))
      setup = Setup { ..bench.acid(), sample: "Flask {at + 1}" }
      path = run_with(ann.client, "0, {ml} marked", json.encode(setup))
      titration = Titration(setup, [bench.start(0), bench.marked(ml)])
      run = Run { analyst_id: ann.actor.id, started_at: ann.actor.now, version: 2, titration }
      runs.push(Twin { path, model: run })
    }

    expect determine(ann.client, [2, 1], blank: if has_blank { 4 } else { none }).status() == 201
    blank = if has_blank { some(runs[3].so_far(ida)) } else { none }
    model = Determination(ann.actor, 0.1, [runs[1].so_far(ida), runs[0].so_far(ida)], blank)
    var lab = Lab { ann, ida, runs, model }
    for step in steps {
      lab.make(step)
      lab.expect_served()
    }

    lab.make(:review_all_and_sign)
    lab.expect_served()
  })
}

// ## Query parameters

test "a list or a sheet refuses a query parameter that it doesn't take, and names it" {
  with_server(() => {
    for (path, name) in [
      ("/results.csv?to=2020-01-01", "to"),
      ("/results.csv?from=2020-01-01&limit=1", "limit"),
      ("/determinations.csv?form=2027-01-08", "form"),
      ("/runs?signedoff=true", "signedoff"),
      ("/determinations?analyst=2", "analyst"),
      ("/accounts?limt=1", "limt"),
    ] {
      refusal = admin().get(path)
      expect refusal.status() == 400 and refusal.text_at("field") == name
    }

    expect anonymous().get("/runs?signedoff=true").status() == 401
    expect add_account("Ida", :instructor).get("/accounts?limt=1").status() == 403
  })
}

test "a list or a sheet takes its own query parameters, however they're encoded" {
  with_server(() => {
    sign_runs(admin(), replicates(add_account("Ann"), "24.50 24.55"))
    path = "/runs?analyst_id=2&signed_off=true&limit=1"
    first = admin().get(path)
    expect first.status() == 200 and first.int_at("items.0.id") == 1
    second = admin().get("{path}&after={first.text_at("next")}")
    expect second.status() == 200 and second.int_at("items.0.id") == 2

    for query in ["?from=2020-01-01&through=2020-01-01", "?&%74hrough=2020-01-01&from="] {
      download = admin().get("/results.csv{query}")
      expect download.status() == 200 and columns_of(download, "run").is_empty()
    }
  })
}

table parameters_of(path: Str) -> Str {
  "/accounts"                             => "limit after"
  "/runs" or "/determinations"            => "analyst_id signed_off limit after"
  "/results.csv" or "/determinations.csv" => "from through"
  else                                    => ""
}

type ParameterName = Text where 1 <= it.size <= 40

// An empty value suits every other parameter.
fn with_value(name: Str) -> Text {
  if name == "limit" { "limit=1" } else { "{name}=" }
}

// This finds the routes by itself, so it covers a list or a sheet that's added later.
test "every list and sheet takes just its own query parameters" (drawn: ParameterName) {
  set_time_limit(2m)
  with_server(() => {
    names: List<Text> = [
      "analyst_id",
      "signed_off",
      "limit",
      "after",
      "from",
      "through",
      "From",
      "analyst-id",
      "limit[]",
      "after ",
      drawn,
    ]
    for (method, path) in scenarios.served_routes() {
      if method != "GET" or path.contains(":") or path == "/healthz" { continue }
      taken = parameters_of(path).words().list()
      for name in names {
        if taken.has(name) {
          expect admin().get("{path}?{with_value(name)}").status() == 200
          continue
        }

        sent = name.percent_encode()
        for query in ["{sent}=1", "{with_value(taken.first() else sent)}&{sent}"] {
          refusal = admin().get("{path}?{query}")
          expect refusal.status() == 400 and refusal.text_at("field") == name
        }
      }
    }
  })
}

// ## Privacy

// How far Ann's run has got when its readings become the secret.
type Stage = recorded | corrected | signed_off | amended

// Takes a run at version 2 to that stage. Only `ml`, and what follows from it, tells the worlds
// apart.
fn work_on(ann: TestClient, run: Str, stage: Stage, ml: Str) -> Reply {
  match stage {
    :recorded => add_reading(ann, run, "{ml} marked")
    :corrected => correct(ann, run, 2, [marking(ml)])
    :signed_off => {
      expect correct(ann, run, 2, [marking(ml)]).status() == 200
      sign(admin(), run, 3)
    }
    :amended => {
      expect sign(admin(), run, 2).status() == 200
      amend(ann, run, 3, [marking(ml)])
    }
  }
}

// Sends what the run's analyst or an instructor could at some stage, and returns what came back.
// Some would be refused because of a reading, or of the run's version.
fn pry(outsider: TestClient, run: Str) -> List<Text> {
  var replies: List<Reply> = [outsider.get(run), add_reading(outsider, run, "20")]
  for version in 2..=4 {
    replies.push(outsider.post("{run}/readings", "\{\"ml\":20,\"version\":{version}}"))
    replies.push(correct(outsider, run, version, [marking("20")]))
    replies.push(amend(outsider, run, version, [marking("20")]))
    replies.push(sign(outsider, run, version))
  }

  replies.map(reply => "{reply.status()} {reply.body}")
}

fn lists_and_sheets() -> List<Text> {
  [
    "/runs?analyst_id=2",
    "/runs?signed_off=true",
    "/runs?signed_off=false",
    "/runs?limit=1",
    "/results.csv?from=2027-03-01&through=2027-03-01",
  ]
}

test "nothing that an analyst is sent depends on another's readings" {
  set_time_limit(5m)
  stage = each(Stage.all)
  two_worlds.run(with_server, worlds => {
    (ann, bo) = (add_account("ann"), add_account("bo"))
    (anns, bos) = (run_with(ann, "0.5, 10"), run_with(bo, "0.5, 10"))
    _ = worlds.secretly_either(
      owner: ann,
      outsiders: [bo, anonymous()],
      () => work_on(ann, anns, stage, "15"),
      () => work_on(ann, anns, stage, "25"),
    )
    _ = pry(bo, anns)
    expect work_on(bo, bos, :amended, "12").status() == 201
    worlds.also_get(lists_and_sheets())
  })
}

test "an analyst can't tell how far another's run has got" {
  set_time_limit(5m)
  two_worlds.run(with_server, worlds => {
    (ann, bo) = (add_account("ann"), add_account("bo"))
    (anns, bos) = (run_with(ann, "0.5, 10"), run_with(bo, "0.5, 10"))
    _ = worlds.secretly(
      owner: ann,
      outsiders: [bo, anonymous()],
      () => work_on(ann, anns, :amended, "15"),
    )
    _ = pry(bo, anns)
    expect work_on(bo, bos, :amended, "12").status() == 201
    worlds.also_get(lists_and_sheets())
  })
}

test "another analyst's run is refused just as one that doesn't exist" {
  with_server(() => {
    (ann, bo) = (add_account("ann"), add_account("bo"))
    run = run_with(ann, "0.5, 10")
    expect work_on(ann, run, each(Stage.all), "15").status() is 200 | 201
    refusals = pry(bo, run)
    expect refusals.all(refusal => refusal.starts_with("404 "))
    expect refusals == pry(bo, "/runs/99")
  })
}

// Names another's determination and run in each way that there is. The outsider has a determination
// at `own_path`, of `own_run`.
fn pry_at_determination(
  outsider: TestClient,
  own_path: Str,
  own_run: Int,
  path: Str,
  run: Int,
) -> List<Text> {
  replies = [
    outsider.get(path),
    add_run(outsider, path, run),
    add_run(outsider, path, own_run),
    sign(outsider, path, 9),
    sign(outsider, path, 10),
    add_run(outsider, own_path, run),
    determine(outsider, [own_run, run]),
    determine(outsider, [own_run], blank: run),
    determine(outsider, [run], blank: run),
  ]
  replies.map(reply => "{reply.status()} {reply.body}")
}

test "another analyst's determination is refused just as one that doesn't exist" {
  with_server(() => {
    (ann, bo) = (add_account("Ann"), add_account("Bo"))
    anns = ready_to_sign(ann)
    if each(false, true) { expect sign(admin(), anns, 9).status() == 200 }
    expect determination_ids(bo).is_empty() and determination_rows(bo, "determination").is_empty()

    bos = ready_to_sign(bo)
    refusals = pry_at_determination(bo, bos, 4, anns, 1)
    expect refusals.all(refusal => refusal.starts_with("404 ") and refusal == refusals[0])
    expect refusals == pry_at_determination(bo, bos, 4, "/determinations/99", 99)
  })
}

test "an analyst can't tell whether another's determination is signed" {
  set_time_limit(5m)
  two_worlds.run(with_server, worlds => {
    (ann, bo) = (add_account("ann"), add_account("bo"))
    (anns, bos) = (ready_to_sign(ann), ready_to_sign(bo))
    _ = worlds.secretly(owner: ann, outsiders: [bo, anonymous()], () => sign(admin(), anns, 9))
    (_, _) = (pry_at_determination(bo, bos, 4, anns, 1), pry(bo, "/runs/1"))
    expect sign(admin(), bos, 9).status() == 200
    worlds.also_get([
      "/determinations?analyst_id=2",
      "/determinations?signed_off=true",
      "/determinations?signed_off=false",
      "/determinations.csv?from=2027-03-01&through=2027-03-01",
    ])
  })
}

// ## Every route

fn correction_of_each_kind() -> List<Text> {
  setup = setup_json(analyte_moles: 1, titrant_moles: 2, endpoint_ph: "8.2")
  reading = `{"kind":"addition","ml":5,"ph":7,"colour_changed":false}`
  [replacing_setup(setup), inserting(2, reading), replacing(2, reading), removing(2)]
}

fn amend_each_way(client: TestClient, run: Str, version: Int) {
  for at, correction in correction_of_each_kind() {
    expect amend(client, run, version + at, [correction]).status() == 201
  }
}

// The access test can't get one of these kinds to work on an amendment.
test "another analyst can't amend a run with any kind of correction" {
  correction = correction_of_each_kind()[each(0..4)]
  with_server(() => {
    (ann, bo) = (add_account("ann"), add_account("bo"))
    run = run_with(ann, "0.5, 10")
    expect sign(admin(), run, 2).status() == 200
    before = ann.get(run).body
    expect amend(bo, run, 3, [correction]).status() == 404 and ann.get(run).body == before
    expect amend(ann, run, 3, [correction]).status() == 201
  })
}

// Takes some runs as far as a sign-off, and returns the path of the one that's signed, at
// version 3.
fn work_until_signed(analyst: TestClient, name: Str) -> Text {
  for _ in 0..2 { _ = run_with(analyst, "0.5, 10, refill 0", setup_json(name)) }

  corrected = run_with(analyst, "0.5, 10", setup_json(name))
  for at, correction in correction_of_each_kind() {
    expect correct(analyst, corrected, 2 + at, [correction]).status() == 200
  }

  signed = run_with(analyst, "0.5, 10", setup_json(name))
  expect sign(admin(), signed, 2).status() == 200
  _ = analyst.get("/runs?after={analyst.get("/runs?limit=1").text_at("next")}")
  signed
}

// The access test gets its records by sending the set-up's requests again as the analyst, who can't
// sign a run off. So these runs, each at version 1, are put in already signed.
fn insert_signed_runs(name: Str) {
  results = `{"delivered_ml":9.50,"endpoint":null,"analyte_molarity":null}`
  statements: List<sql.Statement> = [
    // With small ids, it would take a pH of 6 for the id of someone else's run.
    "select setval('run_id_seq', coalesce(max(id), 70000)) from run",
    """
      insert into run (analyst_id, started_at, sample, analyte, titrant, capacity_ml, sample_ml,
        titrant_molarity, analyte_moles, titrant_moles)
      select id, now(), name, 'HCl', 'NaOH', 50, 25, 0.1, 1, 1
      from account, generate_series(1, 2) where name = {name}
      """,
    "insert into reading select id, 1, 'start', 0.5, null, false from run where sample = {name}",
    "insert into reading select id, 2, 'addition', 10, null, false from run where sample = {name}",
    "insert into sign_off select id, 1, now(), {results}::text::jsonb from run where sample = {name}",
  ]
  execute_all(statements)
}

// Gives this analyst's last determination a row in the sheet. Signing it by its route would take
// more signed runs, and the access test then finds no open one for some kinds of correction.
fn insert_determination_sign_off(name: Str) {
  figures = `{"used":[],"mean_ml":9.500,"analyte_molarity":0.038000,"rsd_percent":0.00}`
  execute_all([
    """
      insert into determination_sign_off
      select max(determination.id), 1, 1, now(), {setup_json(name)}::text::jsonb, {figures}::text::jsonb, '[]'
      from determination join account on account.id = analyst_id where name = {name}
      """,
  ])
}

// This uses the first two runs of `work_until_signed` as replicates, and its last as the blank.
fn work_on_determinations(analyst: TestClient) {
  page = analyst.get("/runs")
  runs = [4, 3, 1].map(back => page.int_at("items.{page.int_at("items.size") - back}.id"))
  made = determine(analyst, runs[..1], blank: runs[2], tolerance_ml: "0.2")
  expect add_run(analyst, "/determinations/{made.int_at("id")}", runs[1]).status() == 201
  expect determine(analyst, runs[..2]).status() == 201
  _ = analyst.get("/determinations?after={analyst.get("/determinations?limit=1").text_at("next")}")
}

fn set_up_analyst(name: Str) -> Customer {
  analyst = add_account(name)
  insert_signed_runs(name)
  amend_each_way(analyst, "/runs/{analyst.get("/runs?signed_off=true").int_at("items.0.id")}", 1)
  _ = work_until_signed(analyst, name)
  work_on_determinations(analyst)
  insert_determination_sign_off(name)
  Customer {
    people: [analyst],
    staff: [admin()],
    staff_only: ["/accounts/*", "/runs/:id/sign-off", "/determinations/:id/sign-off"],
  }
}

// This finds each route by itself, and fails if one analyst can see or change another's data.
test "each route keeps analysts apart" {
  set_time_limit(5m)
  access_test.run(with_server, set_up_analyst)
}

// With an instructor among its people, a search can get a run signed off and go on to amend it.
fn set_up_bench(name: Str) -> Customer {
  analyst = add_account(name)
  amend_each_way(analyst, work_until_signed(analyst, name), 3)
  work_on_determinations(analyst)
  expect sign(admin(), ready_to_sign(analyst, name), 9).status() == 200
  Customer { people: [analyst, admin()] }
}

test "no request gets a 500" (seed: request_search.Seed) {
  set_time_limit(10m)
  request_search.run(with_server, seed, set_up_bench)
}
