// These tests run the real server beside an empty database, on a simulated network and clock.
import sql
import server/access_test { Customer }
import server/request_search
import server/scenarios { Reply, TestClient, anonymous }
import server/two_worlds
import ./scenes/lab { add_account, admin, execute_all, with_server }
import ./scenes/replies { determination_ids, determination_rows }
import ./scenes/requests {
  add_reading, add_run, amend, correct, determine, inserting, marking, ready_to_sign, removing,
  replacing, replacing_setup, run_with, setup_json, sign,
}

with main

// ## Privacy

// How far Ann's run has got when its readings become the secret.
type Stage = recorded | corrected | signed_off | amended

// Takes a run at version 2 to that stage. Only `ml`, and what follows from it, tells the worlds
// apart.
fn work_on(ann: TestClient, run: Str, stage: Stage, ml: Str) -> Reply {
  match stage {
    :recorded => add_reading(ann, run, "{ml} marked")
    :corrected => correct(ann, run, 2, [marking(ml)])
    :signed_off => {
      expect correct(ann, run, 2, [marking(ml)]).status() == 200
      sign(admin(), run, 3)
    }
    :amended => {
      expect sign(admin(), run, 2).status() == 200
      amend(ann, run, 3, [marking(ml)])
    }
  }
}

// Sends what the run's analyst or an instructor could at some stage, and returns what came back.
// Some would be refused because of a reading, or of the run's version.
fn pry(outsider: TestClient, run: Str) -> List<Text> {
  var replies: List<Reply> = [outsider.get(run), add_reading(outsider, run, "20")]
  for version in 2..=4 {
    replies.push(outsider.post("{run}/readings", "\{\"ml\":20,\"version\":{version}}"))
    replies.push(correct(outsider, run, version, [marking("20")]))
    replies.push(amend(outsider, run, version, [marking("20")]))
    replies.push(sign(outsider, run, version))
  }

  replies.map(reply => "{reply.status()} {reply.body}")
}

fn lists_and_sheets() -> List<Text> {
  [
    "/runs?analyst_id=2",
    "/runs?signed_off=true",
    "/runs?signed_off=false",
    "/runs?limit=1",
    "/results.csv?from=2027-03-01&through=2027-03-01",
  ]
}

test "nothing that an analyst is sent depends on another's readings" {
  set_time_limit(5m)
  stage = each(Stage.all)
  two_worlds.run(with_server, worlds => {
    (ann, bo) = (add_account("ann"), add_account("bo"))
    (anns, bos) = (run_with(ann, "0.5, 10"), run_with(bo, "0.5, 10"))
    _ = worlds.secretly_either(
      owner: ann,
      outsiders: [bo, anonymous()],
      () => work_on(ann, anns, stage, "15"),
      () => work_on(ann, anns, stage, "25"),
    )
    _ = pry(bo, anns)
    expect work_on(bo, bos, :amended, "12").status() == 201
    worlds.also_get(lists_and_sheets())
  })
}

test "an analyst can't tell how far another's run has got" {
  set_time_limit(5m)
  two_worlds.run(with_server, worlds => {
    (ann, bo) = (add_account("ann"), add_account("bo"))
    (anns, bos) = (run_with(ann, "0.5, 10"), run_with(bo, "0.5, 10"))
    _ = worlds.secretly(
      owner: ann,
      outsiders: [bo, anonymous()],
      () => work_on(ann, anns, :amended, "15"),
    )
    _ = pry(bo, anns)
    expect work_on(bo, bos, :amended, "12").status() == 201
    worlds.also_get(lists_and_sheets())
  })
}

test "another analyst's run is refused just as one that doesn't exist" {
  with_server(() => {
    (ann, bo) = (add_account("ann"), add_account("bo"))
    run = run_with(ann, "0.5, 10")
    expect work_on(ann, run, each(Stage.all), "15").status() is 200 | 201
    refusals = pry(bo, run)
    expect refusals.all(refusal => refusal.starts_with("404 "))
    expect refusals == pry(bo, "/runs/99")
  })
}

// Names another's determination and run in each way that there is. The outsider has a determination
// at `own_path`, of `own_run`.
fn pry_at_determination(
  outsider: TestClient,
  own_path: Str,
  own_run: Int,
  path: Str,
  run: Int,
) -> List<Text> {
  replies = [
    outsider.get(path),
    add_run(outsider, path, run),
    add_run(outsider, path, own_run),
    sign(outsider, path, 9),
    sign(outsider, path, 10),
    add_run(outsider, own_path, run),
    determine(outsider, [own_run, run]),
    determine(outsider, [own_run], blank: run),
    determine(outsider, [run], blank: run),
  ]
  replies.map(reply => "{reply.status()} {reply.body}")
}

test "another analyst's determination is refused just as one that doesn't exist" {
  with_server(() => {
    (ann, bo) = (add_account("Ann"), add_account("Bo"))
    anns = ready_to_sign(ann)
    if each(false, true) { expect sign(admin(), anns, 9).status() == 200 }
    expect determination_ids(bo).is_empty() and determination_rows(bo, "determination").is_empty()

    bos = ready_to_sign(bo)
    refusals = pry_at_determination(bo, bos, 4, anns, 1)
    expect refusals.all(refusal => refusal.starts_with("404 ") and refusal == refusals[0])
    expect refusals == pry_at_determination(bo, bos, 4, "/determinations/99", 99)
  })
}

test "an analyst can't tell whether another's determination is signed" {
  set_time_limit(5m)
  two_worlds.run(with_server, worlds => {
    (ann, bo) = (add_account("ann"), add_account("bo"))
    (anns, bos) = (ready_to_sign(ann), ready_to_sign(bo))
    _ = worlds.secretly(owner: ann, outsiders: [bo, anonymous()], () => sign(admin(), anns, 9))
    (_, _) = (pry_at_determination(bo, bos, 4, anns, 1), pry(bo, "/runs/1"))
    expect sign(admin(), bos, 9).status() == 200
    worlds.also_get([
      "/determinations?analyst_id=2",
      "/determinations?signed_off=true",
      "/determinations?signed_off=false",
      "/determinations.csv?from=2027-03-01&through=2027-03-01",
    ])
  })
}

// ## Every route

fn correction_of_each_kind() -> List<Text> {
  setup = setup_json(analyte_moles: 1, titrant_moles: 2, endpoint_ph: "8.2")
  reading = `{"kind":"addition","ml":5,"ph":7,"colour_changed":false}`
  [replacing_setup(setup), inserting(2, reading), replacing(2, reading), removing(2)]
}

fn amend_each_way(client: TestClient, run: Str, version: Int) {
  for at, correction in correction_of_each_kind() {
    expect amend(client, run, version + at, [correction]).status() == 201
  }
}

// The access test can't get one of these kinds to work on an amendment.
test "another analyst can't amend a run with any kind of correction" {
  correction = correction_of_each_kind()[each(0..4)]
  with_server(() => {
    (ann, bo) = (add_account("ann"), add_account("bo"))
    run = run_with(ann, "0.5, 10")
    expect sign(admin(), run, 2).status() == 200
    before = ann.get(run).body
    expect amend(bo, run, 3, [correction]).status() == 404 and ann.get(run).body == before
    expect amend(ann, run, 3, [correction]).status() == 201
  })
}

// Takes some runs as far as a sign-off, and returns the path of the one that's signed, at
// version 3.
fn work_until_signed(analyst: TestClient, name: Str) -> Text {
  for _ in 0..2 { _ = run_with(analyst, "0.5, 10, refill 0", setup_json(name)) }

  corrected = run_with(analyst, "0.5, 10", setup_json(name))
  for at, correction in correction_of_each_kind() {
    expect correct(analyst, corrected, 2 + at, [correction]).status() == 200
  }

  signed = run_with(analyst, "0.5, 10", setup_json(name))
  expect sign(admin(), signed, 2).status() == 200
  _ = analyst.get("/runs?after={analyst.get("/runs?limit=1").text_at("next")}")
  signed
}

// The access test gets its records by sending the set-up's requests again as the analyst, who can't
// sign a run off. So these runs, each at version 1, are put in already signed.
fn insert_signed_runs(name: Str) {
  results = `{"delivered_ml":9.50,"endpoint":null,"analyte_molarity":null}`
  statements: List<sql.Statement> = [
    // With small ids, it would take a pH of 6 for the id of someone else's run.
    "select setval('run_id_seq', coalesce(max(id), 70000)) from run",
    """
      insert into run (analyst_id, started_at, sample, analyte, titrant, capacity_ml, sample_ml,
        titrant_molarity, analyte_moles, titrant_moles)
      select id, now(), name, 'HCl', 'NaOH', 50, 25, 0.1, 1, 1
      from account, generate_series(1, 2) where name = {name}
      """,
    "insert into reading select id, 1, 'start', 0.5, null, false from run where sample = {name}",
    "insert into reading select id, 2, 'addition', 10, null, false from run where sample = {name}",
    "insert into sign_off select id, 1, now(), {results}::text::jsonb from run where sample = {name}",
  ]
  execute_all(statements)
}

// Gives this analyst's last determination a row in the sheet. Signing it by its route would take
// more signed runs, and the access test then finds no open one for some kinds of correction.
fn insert_determination_sign_off(name: Str) {
  figures = `{"used":[],"mean_ml":9.500,"analyte_molarity":0.038000,"rsd_percent":0.00}`
  execute_all([
    """
      insert into determination_sign_off
      select max(determination.id), 1, 1, now(), {setup_json(name)}::text::jsonb, {figures}::text::jsonb, '[]'
      from determination join account on account.id = analyst_id where name = {name}
      """,
  ])
}

// This uses the first two runs of `work_until_signed` as replicates, and its last as the blank.
fn work_on_determinations(analyst: TestClient) {
  page = analyst.get("/runs")
  runs = [4, 3, 1].map(back => page.int_at("items.{page.int_at("items.size") - back}.id"))
  made = determine(analyst, runs[..1], blank: runs[2], tolerance_ml: "0.2")
  expect add_run(analyst, "/determinations/{made.int_at("id")}", runs[1]).status() == 201
  expect determine(analyst, runs[..2]).status() == 201
  _ = analyst.get("/determinations?after={analyst.get("/determinations?limit=1").text_at("next")}")
}

fn set_up_analyst(name: Str) -> Customer {
  analyst = add_account(name)
  insert_signed_runs(name)
  amend_each_way(analyst, "/runs/{analyst.get("/runs?signed_off=true").int_at("items.0.id")}", 1)
  _ = work_until_signed(analyst, name)
  work_on_determinations(analyst)
  insert_determination_sign_off(name)
  Customer {
    people: [analyst],
    staff: [admin()],
    staff_only: ["/accounts/*", "/runs/:id/sign-off", "/determinations/:id/sign-off"],
  }
}

// This finds each route by itself, and fails if one analyst can see or change another's data.
test "each route keeps analysts apart" {
  set_time_limit(5m)
  access_test.run(with_server, set_up_analyst)
}

// With an instructor among its people, a search can get a run signed off and go on to amend it.
fn set_up_bench(name: Str) -> Customer {
  analyst = add_account(name)
  amend_each_way(analyst, work_until_signed(analyst, name), 3)
  work_on_determinations(analyst)
  expect sign(admin(), ready_to_sign(analyst, name), 9).status() == 200
  Customer { people: [analyst, admin()] }
}

test "no request gets a 500" (seed: request_search.Seed) {
  set_time_limit(10m)
  request_search.run(with_server, seed, set_up_bench)
}
