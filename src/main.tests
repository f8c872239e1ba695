// These tests try every route, and scenes/ has a file for each subject. They all run the real
// server beside an empty database, on a simulated network and clock.
import sql
import server/access_test { Customer }
import server/request_search
import server/scenarios { TestClient }
import ./scenes/lab { add_account, admin, execute_all, with_server }
import ./scenes/requests {
  add_run, amend, correct, determine, inserting, ready_to_sign, removing, replacing,
  replacing_setup, run_with, setup_json, sign,
}

with main

fn correction_of_each_kind() -> List<Text> {
  setup = setup_json(analyte_moles: 1, titrant_moles: 2, endpoint_ph: "8.2")
  reading = `{"kind":"addition","ml":5,"ph":7,"colour_changed":false}`
  [replacing_setup(setup), inserting(2, reading), replacing(2, reading), removing(2)]
}

fn amend_each_way(client: TestClient, run: Str, version: Int) {
  for at, correction in correction_of_each_kind() {
    expect amend(client, run, version + at, [correction]).status() == 201
  }
}

// The access test can't get one of these kinds to work on an amendment.
test "another analyst can't amend a run with any kind of correction" {
  correction = correction_of_each_kind()[each(0..4)]
  with_server(() => {
    (ann, bo) = (add_account("ann"), add_account("bo"))
    run = run_with(ann, "0.5, 10")
    expect sign(admin(), run, 2).status() == 200
    before = ann.get(run).body
    expect amend(bo, run, 3, [correction]).status() == 404 and ann.get(run).body == before
    expect amend(ann, run, 3, [correction]).status() == 201
  })
}

// Takes some runs as far as a sign-off, and returns the path of the one that's signed, at
// version 3.
fn work_until_signed(analyst: TestClient, name: Str) -> Text {
  for _ in 0..2 { _ = run_with(analyst, "0.5, 10, refill 0", setup_json(name)) }

  corrected = run_with(analyst, "0.5, 10", setup_json(name))
  for at, correction in correction_of_each_kind() {
    expect correct(analyst, corrected, 2 + at, [correction]).status() == 200
  }

  signed = run_with(analyst, "0.5, 10", setup_json(name))
  expect sign(admin(), signed, 2).status() == 200
  _ = analyst.get("/runs?after={analyst.get("/runs?limit=1").text_at("next")}")
  signed
}

// The access test gets its records by sending the set-up's requests again as the analyst, who can't
// sign a run off. So these runs, each at version 1, are put in already signed.
fn insert_signed_runs(name: Str) {
  results = `{"delivered_ml":9.50,"endpoint":null,"analyte_molarity":null}`
  statements: List<sql.Statement> = [
    // With small ids, it would take a pH of 6 for the id of someone else's run.
    "select setval('run_id_seq', coalesce(max(id), 70000)) from run",
    """
      insert into run (analyst_id, started_at, sample, analyte, titrant, capacity_ml, sample_ml,
        titrant_molarity, analyte_moles, titrant_moles)
      select id, now(), name, 'HCl', 'NaOH', 50, 25, 0.1, 1, 1
      from account, generate_series(1, 2) where name = {name}
      """,
    "insert into reading select id, 1, 'start', 0.5, null, false from run where sample = {name}",
    "insert into reading select id, 2, 'addition', 10, null, false from run where sample = {name}",
    "insert into sign_off select id, 1, now(), {results}::text::jsonb from run where sample = {name}",
  ]
  execute_all(statements)
}

// Gives this analyst's last determination a row in the sheet. Signing it by its route would take
// more signed runs, and the access test then finds no open one for some kinds of correction.
fn insert_determination_sign_off(name: Str) {
  figures = `{"used":[],"mean_ml":9.500,"analyte_molarity":0.038000,"rsd_percent":0.00}`
  execute_all([
    """
      insert into determination_sign_off
      select max(determination.id), 1, 1, now(), {setup_json(name)}::text::jsonb, {figures}::text::jsonb, '[]'
      from determination join account on account.id = analyst_id where name = {name}
      """,
  ])
}

// This uses the first two runs of `work_until_signed` as replicates, and its last as the blank.
fn work_on_determinations(analyst: TestClient) {
  page = analyst.get("/runs")
  runs = [4, 3, 1].map(back => page.int_at("items.{page.int_at("items.size") - back}.id"))
  made = determine(analyst, runs[..1], blank: runs[2], tolerance_ml: "0.2")
  expect add_run(analyst, "/determinations/{made.int_at("id")}", runs[1]).status() == 201
  expect determine(analyst, runs[..2]).status() == 201
  _ = analyst.get("/determinations?after={analyst.get("/determinations?limit=1").text_at("next")}")
}

fn set_up_analyst(name: Str) -> Customer {
  analyst = add_account(name)
  insert_signed_runs(name)
  amend_each_way(analyst, "/runs/{analyst.get("/runs?signed_off=true").int_at("items.0.id")}", 1)
  _ = work_until_signed(analyst, name)
  work_on_determinations(analyst)
  insert_determination_sign_off(name)
  Customer {
    people: [analyst],
    staff: [admin()],
    staff_only: ["/accounts/*", "/runs/:id/sign-off", "/determinations/:id/sign-off"],
  }
}

// This finds each route by itself, and fails if one analyst can see or change another's data.
test "each route keeps analysts apart" {
  set_time_limit(5m)
  access_test.run(with_server, set_up_analyst)
}

// With an instructor among its people, a search can get a run signed off and go on to amend it.
fn set_up_bench(name: Str) -> Customer {
  analyst = add_account(name)
  amend_each_way(analyst, work_until_signed(analyst, name), 3)
  work_on_determinations(analyst)
  expect sign(admin(), ready_to_sign(analyst, name), 9).status() == 200
  Customer { people: [analyst, admin()] }
}

test "no request gets a 500" (seed: request_search.Seed) {
  set_time_limit(10m)
  request_search.run(with_server, seed, set_up_bench)
}
