// What earlier builds saved, and that those builds no longer start.
import json
import sql
import server/db { Schema }
import server/scenarios { kill, start }
import server/test_db
import ../database
import ../main
import ./lab {
  add_account, admin, before_add_run_endpoint_ph, before_admin_has_no_stored_token,
  before_refuse_earlier_builds, execute_all, this_build, with_key, with_saved_rows, with_server,
  with_token,
}
import ./replies { determination_rows, endpoint_of, figure_columns, outcome_of, run_rows }
import ./requests {
  amend, approve, determine, determine_two_batches, replacing, replacing_setup, run_with,
  setup_json, sign, two_jumps,
}

with main

// ## What they saved

test "a token that an earlier build stored for the admin stops working, and others don't" {
  tokens: Sql = """
    insert into account (name, role) values ('ann', 'analyst');
    update account set token_hash = sha256(convert_to('the stored token of ' || name, 'UTF8'))
    """
  with_saved_rows([tokens], made_by: before_admin_has_no_stored_token, () => {
    expect with_token("thief", "the stored token of admin").get("/runs").status() == 401
    expect with_token("ann", "the stored token of ann").get("/runs").status() == 200
  })
}

// These rows are as the program saved them when every concentration had six places.
test "saved figures stay as they were, and an approval works them out afresh" {
  saved: Sql = """
    insert into account (name, role) values ('Ann', 'analyst');
    insert into run (analyst_id, started_at, sample, analyte, titrant, capacity_ml, sample_ml,
      titrant_molarity, analyte_moles, titrant_moles, version)
    values (2, now(), 'Flask 1', 'HCl', 'NaOH', 50, 100, 0.0001, 1, 1, 3);
    insert into reading values (1, 1, 'start', 0, null, false), (1, 2, 'addition', 0.45, null, true);
    insert into sign_off values (1, 1, now(), '\{"delivered_ml": 0.45, "analyte_molarity": 0.000000,
      "endpoint": \{"method": "indicator", "ml": 0.450, "from_reading": 1, "to_reading": 2}}')
    """
  with_saved_rows([saved], () => {
    ida = add_account("Ida", :instructor)
    signed = run_rows(ida, "{figure_columns} entered_by entered_at reviewed")[0]
    expect ida.get("/runs/1").json_at("results.analyte_molarity") == "0.000000"
    expect run_rows(ida, "analyte_molarity") == ["0.000000"]

    expect approve(ida, "/runs/1", 3).json_at("results.analyte_molarity") == "0.00000045"
    run = ida.get("/runs/1")
    expect run.json_at("results.analyte_molarity") == "0.000000"
    expect run.json_at("amendments.0.results.analyte_molarity") == "0.00000045"
    expect run.json_at("amended.results.analyte_molarity") == "0.00000045"
    expect run_rows(ida, "analyte_molarity") == ["0.000000", "0.00000045"]
    expect run_rows(ida, "{figure_columns} entered_by entered_at reviewed")[0] == signed
  })
}

// These rows are as the program saved them before a setup could have an endpoint_ph.
const rows_without_endpoint_ph: Sql = """
  insert into account (name, role) values ('Ann', 'analyst');
  insert into run (analyst_id, started_at, sample, analyte, titrant, capacity_ml, sample_ml,
    titrant_molarity, analyte_moles, titrant_moles, version)
  select 2, now(), 'A', 'HCl', 'NaOH', 50, 25, 0.1, 1, 1, version from unnest(array[5, 4]) version;
  insert into reading select id, 1, 'start', 0, 3, false from run;
  insert into reading select id, 2, 'addition', 24.5, 7.2, false from run;
  insert into reading select id, 3, 'addition', 24.6, 10.2, false from run;
  insert into sign_off select id, 1, now(), '\{"delivered_ml": 24.60, "analyte_molarity": 0.098200,
    "endpoint": \{"method": "ph_curve", "ml": 24.550, "from_reading": 2, "to_reading": 3}}' from run;
  insert into amendment
  select 1, 1, 1, now(), 'Mislabelled',
    jsonb_build_array(jsonb_build_object('type', 'replace_setup', 'setup', setup)), setup, results
  from sign_off, jsonb('\{"sample": "B", "analyte": "HCl", "titrant": "NaOH", "sample_ml": 25.00,
    "capacity_ml": 50.00, "analyte_moles": 1, "titrant_moles": 1, "titrant_molarity": 0.100000}') setup
  where run_id = 1;
  insert into determination (analyst_id, created_at, tolerance_ml) values (2, now(), 0.1);
  insert into determination_run values (1, 1, 2, 1), (1, 2, 2, 2);
  insert into determination_sign_off
  select 1, 9, 1, now(), setup,
    '\{"used": [1, 2], "mean_ml": 24.550, "rsd_percent": 0.00, "analyte_molarity": 0.098200}',
    '[\{"id": 1, "version": 5, "titre_ml": 24.550}, \{"id": 2, "version": 4, "titre_ml": 24.550}]'
  from amendment
  """

test "what was saved before there was an endpoint_ph is shown as it was, and can be given one" {
  setup = `{"sample":"B","analyte":"HCl","titrant":"NaOH","capacity_ml":50.00,"sample_ml":25.00,`
    + `"titrant_molarity":0.100000,"analyte_moles":1,"titrant_moles":1}`
  results = `{"delivered_ml":24.60,"endpoint":{"method":"ph_curve","ml":24.550,"from_reading":2,`
    + `"to_reading":3},"analyte_molarity":0.098200}`
  with_saved_rows([rows_without_endpoint_ph], made_by: before_add_run_endpoint_ph, () => {
    (run, signed) = (admin().get("/runs/1"), admin().get("/determinations/1"))
    expect run.json_at("setup") == setup.replace(`"B"`, `"A"`)
    for part in ["amended.setup", "amendments.0.corrections.0.setup"] {
      expect run.json_at(part) == setup
    }

    for part in ["results", "amended.results", "amendments.0.results"] {
      expect run.json_at(part) == results
    }

    expect signed.json_at("sign_offs.0.setup") == setup
    for prefix in ["", "sign_offs.0."] {
      expect outcome_of(signed, prefix) == "9 [1,2] 24.550 0.098200 0.00"
    }

    expect amend(admin(), "/runs/2", 4, [replacing_setup(setup_json(endpoint_ph: "8.2"))]).status()
      == 201
    expect run_rows(admin(), "run endpoint_ml endpoint_ph")
      == ["1 24.550 ", "1 24.550 ", "2 24.550 ", "2 24.530 8.200"]
    expect determination_rows(admin(), "mean_ml is_current") == ["24.550 false"]
  })
}

// These rows are as they were saved when any curve outranked a colour change.
const signed_at_early_curve: Sql = """
  insert into run (analyst_id, started_at, sample, analyte, titrant, capacity_ml, sample_ml,
    titrant_molarity, analyte_moles, titrant_moles, version)
  values (1, now(), 'Flask 1', 'HCl', 'NaOH', 50, 25, 0.1, 1, 1, 5);
  insert into reading values (1, 1, 'start', 0, 2.9, false), (1, 2, 'addition', 1, 3.4, false),
    (1, 3, 'addition', 10, 4.6, false), (1, 4, 'addition', 25, null, true);
  insert into account (name, role) values ('Ivo', 'instructor');
  insert into sign_off values (1, 2, now(), '\{"delivered_ml": 25.00, "analyte_molarity": 0.002000,
    "endpoint": \{"method": "ph_curve", "ml": 0.500, "from_reading": 1, "to_reading": 2}}')
  """

test "a run that was signed at a curve that stopped early keeps its figures until it's approved" {
  with_saved_rows([signed_at_early_curve], made_by: before_refuse_earlier_builds, () => {
    (signed, columns) =
      ("ph_curve 0.500 1 2 0.002000", "endpoint_method endpoint_ml analyte_molarity")
    expect endpoint_of(admin().get("/runs/1")) == signed
    expect run_rows(admin(), columns) == ["ph_curve 0.500 0.002000"]
    expect determine(admin(), [1]).status() == 201
    expect admin().get("/determinations/1").json_at("runs.0.titre_ml") == "0.500"

    expect approve(add_account("Ida", :instructor), "/runs/1", 5).status() == 201
    expect run_rows(admin(), columns) == ["ph_curve 0.500 0.002000", "indicator 25.000 0.100000"]
    expect admin().get("/determinations/1").json_at("runs.0.titre_ml") == "25.000"
    expect endpoint_of(admin().get("/runs/1")) == signed
  })
}

// These rows are as they were saved when a replacement that named no kind was an addition.
const amended_to_an_addition: Sql = """
  insert into account (name, role) values ('Ann', 'analyst');
  insert into run (analyst_id, started_at, sample, analyte, titrant, capacity_ml, sample_ml,
    titrant_molarity, analyte_moles, titrant_moles, version)
  values (2, now(), 'Flask 1', 'HCl', 'NaOH', 50, 25, 0.1, 1, 1, 6);
  insert into reading values (1, 1, 'start', 0, null, false), (1, 2, 'addition', 10, null, false),
    (1, 3, 'refill', 12, null, false), (1, 4, 'addition', 20, null, true);
  insert into sign_off values (1, 1, now(), '\{"delivered_ml": 18.00, "analyte_molarity": 0.072000,
    "endpoint": \{"method": "indicator", "ml": 18.000, "from_reading": 3, "to_reading": 4}}');
  insert into amendment values (1, 1, 2, now(), 'Misread',
    '[\{"type": "replace_reading", "number": 3,
      "reading": \{"ml": 12.05, "kind": "addition", "colour_changed": false}}]',
    '\{"sample": "Flask 1", "analyte": "HCl", "titrant": "NaOH", "sample_ml": 25.00,
      "capacity_ml": 50.00, "analyte_moles": 1, "titrant_moles": 1, "titrant_molarity": 0.100000}',
    '\{"delivered_ml": 20.00, "analyte_molarity": 0.080000,
      "endpoint": \{"method": "indicator", "ml": 20.000, "from_reading": 3, "to_reading": 4}}')
  """

test "a saved amendment that made a refill an addition still does, even once it's approved" {
  with_saved_rows([amended_to_an_addition], made_by: before_refuse_earlier_builds, () => {
    shown = admin().get("/runs/1")
    expect shown.text_at("amended.readings.2.kind") == "addition"
    expect shown.json_at("amended.results.endpoint.ml") == "20.000"
    expect endpoint_of(approve(admin(), "/runs/1", 6)) == "indicator 20.000 3 4 0.080000"
    expect admin().get("/runs/1").json_at("amended") == shown.json_at("amended")
  })
}

test "a determination that was signed with an unused run's setup keeps it" {
  figures = `{"used":[2,3],"mean_ml":24.525,"analyte_molarity":0.098100,"rsd_percent":0.14}`
  runs = `[{"id":1,"version":3,"titre_ml":30.000},{"id":2,"version":3,"titre_ml":24.550},`
    + `{"id":3,"version":3,"titre_ml":24.500}]`
  with_server(() => {
    ann = add_account("Ann")
    determine_two_batches(ann)

    // This row is as it was saved when a sign-off had the first run's setup.
    execute_all([
      """
        insert into determination_sign_off values (1, 9, 1, now(), {setup_json("Batch 6")}::text::jsonb,
          {figures}::text::jsonb, {runs}::text::jsonb)
        """,
    ])
    expect ann.get("/determinations/1").text_at("sign_offs.0.setup.sample") == "Batch 6"
    expect determination_rows(ann, "sample analyte_molarity") == ["Batch 6 0.098100"]

    expect approve(admin(), "/runs/1", 3).status() == 201
    expect sign(admin(), "/determinations/1", 10).status() == 200
    expect determination_rows(ann, "sample is_current") == ["Batch 6 false", "Batch 7 B true"]
  })
}

// The program wrote these before its types were renamed and moved. There are two determinations
// that share runs, and run 6, whose second amendment had an idempotency key.
const rows_before_tidying: Str = embed "before_tidying/rows.json"
const answers_before_tidying: Str = embed "before_tidying/answers.txt"

test "what was saved before the tidying is shown byte for byte, and its key gets its first reply" {
  with_server(() => {
    rows = json.parse(rows_before_tidying)
    execute_all([
      "insert into account select * from json_populate_recordset(null::account, {rows.at("account").json()}::text::json)",
      "insert into run select * from json_populate_recordset(null::run, {rows.at("run").json()}::text::json)",
      "insert into reading select * from json_populate_recordset(null::reading, {rows.at("reading").json()}::text::json)",
      "insert into sign_off select * from json_populate_recordset(null::sign_off, {rows.at("sign_off").json()}::text::json)",
      "insert into amendment select * from json_populate_recordset(null::amendment, {rows.at("amendment").json()}::text::json)",
      "insert into determination select * from json_populate_recordset(null::determination, {rows.at("determination").json()}::text::json)",
      "insert into determination_run select * from json_populate_recordset(null::determination_run, {rows.at("determination_run").json()}::text::json)",
      "insert into determination_sign_off select * from json_populate_recordset(null::determination_sign_off, {rows.at("determination_sign_off").json()}::text::json)",
      "insert into acted_once select * from json_populate_recordset(null::acted_once, {rows.at("acted_once").json()}::text::json)",
    ])
    resent = amend(with_key(admin(), "k"), "/runs/6", 5, [replacing(3, `{"ml":12.05}`)])
    expect resent.status() == 201 and resent.int_at("version") == 6
    expect endpoint_of(resent) == "indicator 17.950 3 4 0.071800"

    var answers = ""
    for line in answers_before_tidying.lines() {
      if line.strip_prefix("GET ") is some(path) {
        answers.add("{line}\n{admin().get(path).body}\n")
      }
    }

    expect answers == answers_before_tidying
  })
}

// ## That they don't start

test "each earlier build is named for the first migration that it lacks" {
  for (build, first_lacked) in [
    (before_admin_has_no_stored_token, "add constraint admin_has_no_stored_token"),
    (before_add_run_endpoint_ph, "alter table run add endpoint_ph"),
    (before_refuse_earlier_builds, "select 1 as refuse_earlier_builds"),
  ] {
    expect database.Migrations.steps[build].statement().with_placeholders().contains(first_lacked)
  }
}

// The schema of a build that has just the first `count` migrations.
type Earlier<count> {}

Earlier<count> is Schema { steps = copy database.Migrations.steps[..count] }

// A build migrates before it serves, and exits if that fails.
fn would_start<S: Schema>() -> Bool {
  var opened = test_db.of_scene()
  with db.Pool = db.new_pool() {
    opened.migrate<S>() catch _ { return false }
  }

  true
}

test "no build from before refuse_earlier_builds starts on a new database or an upgraded one" {
  made_by = each(0, before_add_run_endpoint_ph, before_refuse_earlier_builds)
  with_saved_rows([], made_by, () => {
    setup = setup_json(titrant_moles: 2, endpoint_ph: "9.5")
    run = run_with(add_account("Ann"), two_jumps, setup)
    kill()
    expect not would_start<Earlier<before_add_run_endpoint_ph>>()
    expect not would_start<Earlier<before_refuse_earlier_builds>>()
    expect would_start<database.Migrations>()

    start([])
    expect endpoint_of(sign(admin(), run, 6)) == "set_ph 20.000 4 5 0.040000"
  })
}

const before_the_last = this_build - 1
type OneBehind {}

OneBehind is Schema { steps = copy database.Migrations.steps[..before_the_last] }

// Every earlier build lacks that one, so this also fails if a later migration lets some start.
test "a build that lacks the last migration doesn't start, whichever build made the database" {
  made_by = each(
    0,
    before_admin_has_no_stored_token,
    before_add_run_endpoint_ph,
    before_the_last,
    this_build,
  )
  with_saved_rows([], made_by, () => {
    expect admin().get("/runs").status() == 200
    expect not would_start<OneBehind>()
  })
}
