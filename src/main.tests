// These tests run the real server beside an empty database, on a simulated network and clock.
import error
import json
import sql
import server/access_test { Customer }
import server/request_search
import server/scenarios { Reply, TestClient, anonymous, kill, start }
import server/two_worlds
import ./bench
import ./burette { Kind, Reading }
import ./correction {
  NewSetup, Numbered, NumberedReading, NumberedReplacement, Replacement, Request, Requests,
}
import ./determination { Determination, RunTitre }
import ./outcome { Outcome, RunSoFar }
import ./run { Actor, Run }
import ./setup { Ml, Ph, Setup }
import ./titration { Results, Titration }
import ./scenes/lab { add_account, admin, execute_all, with_server }
import ./scenes/replies { determination_ids, determination_rows, figure_columns, run_rows }
import ./scenes/requests {
  add_reading, add_run, amend, approve, correct, determine, id_of, inserting, marking,
  ready_to_sign, removing, replacing, replacing_setup, run_with, setup_json, sign,
}

with main

// ## Against a run in memory
// The claims are about a run in memory. This tests what they leave out: that the handlers, the
// tables, the JSON and the sheet pass on just what that run has.

type Place = Int where 0 <= it <= 4
data Addition { hundredths: u8, ph: Ph?, is_marked: Bool }

type Mend =
  | new_setup(Setup)
  | reread(Place, Addition, Kind?)
  | put_in(Place, Addition)
  | take_out(Place)

type Mends = List<Mend> where 1 <= it.size <= 3

type Step =
  | pour(Addition)
  | top_up(u8)
  | mend(Mends)
  | mend_by_instructor(Mends)
  | mend_stale(Mends)
  | approve
  | approve_by_analyst
  | restart

type Steps = List<Step> where it.size <= 8

// A reading follows on from the one at `at`, so that most are accepted.
fn Addition.after(self, titration: Titration, at: Int) -> Reading {
  level = titration.readings[min(at, titration.readings.size - 1)].ml
  Reading { ml: level + Ml.units(@hundredths), ph: @ph, colour_changed: @is_marked }
}

fn Mend.correction(self, titration: Titration) -> Request {
  match self {
    :new_setup(setup) => :replace_setup(NewSetup { setup })
    :reread(at, new, kind) => {
      ml = new.after(titration, at).ml
      reading = Replacement { kind, ml, ph: some(new.ph), colour_changed: new.is_marked }
      :replace_reading(NumberedReplacement { number: at + 2, reading })
    }
    :put_in(at, new) =>
      :insert_reading(NumberedReading { number: at + 2, reading: new.after(titration, at) })
    :take_out(at) => :remove_reading(Numbered { number: at + 1 })
  }
}

fn corrections_of(mends: Mends, run: Run) -> Requests {
  mends.map(mend => mend.correction(run.amended()))
}

// Postgres can't keep that character, so the server refuses it.
fn would_store_nul(run: Run) -> Bool {
  has_nul(run.titration.setup) or run.amendments.any(amendment => {
    amendment.corrections.any(each => each is :replace_setup(new) and has_nul(new.setup))
  })
}

fn has_nul(setup: Setup) -> Bool { "{setup.sample}{setup.analyte}{setup.titrant}".has(0) }

// Someone as the server knows them, and as a run in memory does.
data Caller { client: TestClient, actor: Actor }

// Adds the accounts of an analyst and an instructor, which have to be the first.
fn ann_and_ida() -> (Caller, Caller) {
  ann = Actor { id: 2, is_instructor: false, now: Moment.epoch() }
  ida = Actor { ..ann, id: 3, is_instructor: true }
  (
    Caller { client: add_account("Ann"), actor: ann },
    Caller { client: add_account("Ida", :instructor), actor: ida },
  )
}

// A run in memory, and the path of the same run on the server. Each change is made to both.
data Twin { path: Text, model: Run }

// Makes a change to the model, and expects the server's reply to agree with how that went.
fn Twin.expect_same(edit self, reply: Reply, change: fn(edit Run) fails error.Error) {
  var changed = copy @model
  change(edit changed) catch refusal {
    expect reply.status() == refusal.status
    return
  }

  if would_store_nul(changed) {
    expect reply.status() == 400
    return
  }

  @model = Run { ..changed, version: changed.version + 1 }
  expect reply.status() is 200 | 201 and reply.int_at("version") == @model.version
  expect reply.json_at("results") == json.encode(@model.latest_results())
}

fn Twin.record(edit self, by: Caller, reading: Reading) {
  reply = by.client.post("{@path}/readings", json.encode(reading))
  @expect_same(reply, run => run.record(by.actor, none, reading))
}

// Corrects the run if it's open, and otherwise amends it.
fn Twin.mend(edit self, by: Caller, version: Int, corrections: Requests) {
  sent = corrections.map(each => json.encode(each))
  if @model.sign_off is none {
    reply = correct(by.client, @path, version, sent)
    @expect_same(reply, run => run.correct(by.actor, version, corrections))
  } else {
    reply = amend(by.client, @path, version, sent, "Misread")
    @expect_same(reply, run => run.amend(by.actor, version, "Misread", corrections))
  }
}

fn Twin.sign(edit self, by: Caller) {
  version = @model.version
  @expect_same(sign(by.client, @path, version), run => run.sign(by.actor, version))
}

fn Twin.approve(edit self, by: Caller) {
  version = @model.version
  reply = approve(by.client, @path, version, "Checked")
  @expect_same(reply, run => run.amend(by.actor, version, "Checked", []))
}

fn expect_shown(shown: Reply, prefix: Str, titration: Titration) {
  expect shown.json_at("{prefix}setup") == json.encode(titration.setup)
  expect shown.json_at("{prefix}results") == json.encode(titration.results())
  expect shown.json_at("{prefix}segments")
    == json.encode(burette.segments(titration.readings).values())
  expect shown.int_at("{prefix}readings.size") == titration.readings.size
  for at, reading in titration.readings {
    row = shown.json_at("{prefix}readings.{at}")
    expect json.decode<Reading>(row) == reading
      and shown.int_at("{prefix}readings.{at}.number") == at + 1
    expect shown.json_at("{prefix}readings.{at}.delivered_ml")
      == json.encode(burette.delivered(titration.readings[..at + 1]))
  }
}

fn figures(setup: Setup, results: Results) -> Text {
  found = if results.endpoint is some(at) and results.analyte_molarity is some(molarity) {
    "{at.method.name} {at.ml} {molarity}"
  } else {
    "  "
  }

  endpoint_ph = if setup.endpoint_ph is some(ph) { "{ph}" } else { "" }
  "{setup.capacity_ml} {setup.sample_ml} {setup.titrant_molarity} {setup.analyte_moles} "
    + "{setup.titrant_moles} {results.delivered_ml} {found} {endpoint_ph}"
}

fn expect_served(client: TestClient, model: Run) {
  shown = client.get("/runs/1")
  expect shown.int_at("version") == model.version
  expect_shown(shown, "", model.titration)
  expect shown.int_at("amendments.size") == model.amendments.size
  if not model.amendments.is_empty() { expect_shown(shown, "amended.", model.amended()) }

  var rows = List<Text>()
  if model.sign_off is some(signed) { rows.push(figures(model.titration.setup, signed.results)) }
  for at, amendment in model.amendments {
    expect shown.int_at("amendments.{at}.author.id") == amendment.author_id
    expect shown.json_at("amendments.{at}.corrections") == json.encode(amendment.corrections)
    expect shown.json_at("amendments.{at}.results") == json.encode(amendment.results)
    rows.push(figures(amendment.setup, amendment.results))
  }

  expect run_rows(client, figure_columns) == rows
}

test "the server agrees with a run in memory" (while_open: Steps, once_signed: Steps) {
  set_time_limit(5m)
  with_server(() => {
    (ann, ida) = ann_and_ida()
    titration = Titration(bench.acid(), [bench.start(0.5)])
    var twin = Twin {
      path: run_with(ann.client, "0.5"),
      model: Run { analyst_id: ann.actor.id, started_at: ann.actor.now, titration },
    }

    for is_open in [true, false] {
      for step in if is_open { while_open } else { once_signed } {
        before = twin.model
        match step {
          :pour(new) => twin.record(ann, new.after(before.titration, burette.max_readings))
          :top_up(level) => twin.record(ann, bench.refill(Ml.units(level)))
          :mend(mends) => twin.mend(ann, before.version, corrections_of(mends, before))
          :mend_by_instructor(mends) =>
            twin.mend(ida, before.version, corrections_of(mends, before))
          :mend_stale(mends) => twin.mend(ann, before.version - 1, corrections_of(mends, before))
          :approve => twin.approve(ida)
          :approve_by_analyst => twin.approve(ann)
          :restart => {
            kill()
            start([])
          }
        }

        expect_served(ann.client, twin.model)
      }

      twin.sign(ida)
      expect_served(ida.client, twin.model)
    }
  })
}

// ## Against a determination in memory
// The claims take each run as it is so far. This tests the statement that reads that, against whole
// runs, and that the handlers, the tables, the list and the sheet pass on what the claims are
// about.

type RunIndex = Int where 0 <= it <= 3
type Hundredths = Int where 0 <= it <= 15

type LabStep =
  | reread_titre(RunIndex, Hundredths, Bool)
  | change_sample(RunIndex)
  | set_endpoint_ph(RunIndex)
  | review(RunIndex)
  | add(RunIndex)
  | sign_earlier_version
  | sign_as_it_is
  | review_all_and_sign

data Lab { ann: Caller, ida: Caller, runs: List<Twin>, model: Determination }

fn Twin.so_far(self, reviewer: Caller) -> RunSoFar {
  whole = @model
  last_author = whole.amendments.last()?.author_id else whole.sign_off?.instructor_id
  RunSoFar {
    id: id_of(@path),
    analyst_id: whole.analyst_id,
    version: whole.version,
    setup: whole.amended().setup,
    titre_ml: whole.amended().results().endpoint?.ml,
    is_latest_reviewed: last_author == reviewer.actor.id,
  }
}

// Gives the determination in memory its runs as they are now.
fn Lab.reload_runs(edit self) {
  @model.runs = @model.runs.map(member => @runs[member.id - 1].so_far(@ida))
  @model.blank = @model.blank.map(member => @runs[member.id - 1].so_far(@ida))
}

fn Lab.mend(edit self, at: Int, correction: Request) {
  @runs[at].mend(@ann, @runs[at].model.version, [correction])
  @reload_runs()
}

fn Lab.review(edit self, at: Int) {
  if @runs[at].model.sign_off is none { @runs[at].sign(@ida) } else { @runs[at].approve(@ida) }
  @reload_runs()
}

fn Lab.expect_same(edit self, reply: Reply, change: fn(edit Determination) fails error.Error) {
  change(edit @model) catch refusal {
    expect reply.status() == refusal.status and reply.text_at("code") == refusal.code
    return
  }

  expect reply.status() is 200 | 201 and reply.int_at("version") == @model.version()
  expect reply.json_at("results") == json.encode(@model.outcome().view())
}

fn Lab.sign(edit self, version: Int) {
  (reply, signer) = (sign(@ida.client, "/determinations/1", version), @ida.actor)
  @expect_same(reply, model => model.sign(signer, version))
}

fn Lab.make(edit self, step: LabStep) {
  match step {
    :reread_titre(at, hundredths, colour_changed) => {
      reading = Replacement { ml: Ml.units(usual_hundredths(at) + hundredths), colour_changed }
      @mend(at, :replace_reading(NumberedReplacement { number: 2, reading }))
    }
    :change_sample(at) =>
      @mend(at, :replace_setup(NewSetup { setup: Setup { ..bench.acid(), sample_ml: 20 } }))
    :set_endpoint_ph(at) =>
      @mend(at, :replace_setup(NewSetup { setup: Setup { ..bench.acid(), endpoint_ph: 8.2 } }))
    :review(at) => @review(at)
    :add(at) => {
      (added, analyst) = (@runs[at].so_far(@ida), @ann.actor)
      reply = add_run(@ann.client, "/determinations/1", added.id)
      @expect_same(reply, model => model.add_run(analyst, added))
    }
    :sign_earlier_version => @sign(@model.version() - 1)
    :sign_as_it_is => @sign(@model.version())
    :review_all_and_sign => {
      for at in 0..@runs.size {
        if not @runs[at].so_far(@ida).is_latest_reviewed { @review(at) }
      }

      @sign(@model.version())
    }
  }
}

// The fourth run is the one that may be a blank.
fn usual_hundredths(at: Int) -> Int {
  if at == 3 { 50 } else { 2450 }
}

fn Lab.expect_served(self) {
  shown = @ann.client.get("/determinations/1")
  (runs, blank) =
    (@model.runs.map(run => RunTitre.of(run)), @model.blank.map(run => RunTitre.of(run)))
  expect shown.int_at("version") == @model.version()
  expect shown.json_at("results") == json.encode(@model.outcome().view())
  expect shown.json_at("runs") == json.encode(runs) and shown.json_at("blank") == json.encode(blank)
  expect shown.int_at("sign_offs.size") == @model.sign_offs.size

  var rows = List<Text>(), is_signed_off = false
  for at, signed in @model.sign_offs {
    // This goes by each run, and not by the sum of their versions.
    is_current = signed.runs == runs and signed.blank == blank
    if is_current { is_signed_off = true }
    expect shown.json_at("sign_offs.{at}.is_current") == "{is_current}"
    expect shown.json_at("sign_offs.{at}.setup") == json.encode(signed.setup)
    expect shown.json_at("sign_offs.{at}.runs") == json.encode(signed.runs)
    expect shown.json_at("sign_offs.{at}.blank") == json.encode(signed.blank)
    expect shown.json_at("sign_offs.{at}.results")
      == json.encode(Outcome.answer(signed.figures).view())
    found = signed.figures
    rows.push(
      "{is_current} {signed.setup.sample} {found.mean_ml} {found.analyte_molarity} {found.rsd_percent}"
    )
  }

  expect determination_rows(@ann.client, "is_current sample mean_ml analyte_molarity rsd_percent")
    == rows
  expect determination_ids(@ann.client, "?signed_off={is_signed_off}") == [1]
}

test "the server agrees with a determination in memory" (has_blank: Bool, steps: [LabStep; 6]) {
  set_time_limit(5m)
  with_server(() => {
    (ann, ida) = ann_and_ida()
    var runs = List<Twin>()
    for at in 0..4 {
      ml = Ml.units(usual_hundredths(at))
      setup = Setup { ..bench.acid(), sample: "Flask {at + 1}" }
      path = run_with(ann.client, "0, {ml} marked", json.encode(setup))
      titration = Titration(setup, [bench.start(0), bench.marked(ml)])
      run = Run { analyst_id: ann.actor.id, started_at: ann.actor.now, version: 2, titration }
      runs.push(Twin { path, model: run })
    }

    expect determine(ann.client, [2, 1], blank: if has_blank { 4 } else { none }).status() == 201
    blank = if has_blank { some(runs[3].so_far(ida)) } else { none }
    model = Determination(ann.actor, 0.1, [runs[1].so_far(ida), runs[0].so_far(ida)], blank)
    var lab = Lab { ann, ida, runs, model }
    for step in steps {
      lab.make(step)
      lab.expect_served()
    }

    lab.make(:review_all_and_sign)
    lab.expect_served()
  })
}

// ## Privacy

// How far Ann's run has got when its readings become the secret.
type Stage = recorded | corrected | signed_off | amended

// Takes a run at version 2 to that stage. Only `ml`, and what follows from it, tells the worlds
// apart.
fn work_on(ann: TestClient, run: Str, stage: Stage, ml: Str) -> Reply {
  match stage {
    :recorded => add_reading(ann, run, "{ml} marked")
    :corrected => correct(ann, run, 2, [marking(ml)])
    :signed_off => {
      expect correct(ann, run, 2, [marking(ml)]).status() == 200
      sign(admin(), run, 3)
    }
    :amended => {
      expect sign(admin(), run, 2).status() == 200
      amend(ann, run, 3, [marking(ml)])
    }
  }
}

// Sends what the run's analyst or an instructor could at some stage, and returns what came back.
// Some would be refused because of a reading, or of the run's version.
fn pry(outsider: TestClient, run: Str) -> List<Text> {
  var replies: List<Reply> = [outsider.get(run), add_reading(outsider, run, "20")]
  for version in 2..=4 {
    replies.push(outsider.post("{run}/readings", "\{\"ml\":20,\"version\":{version}}"))
    replies.push(correct(outsider, run, version, [marking("20")]))
    replies.push(amend(outsider, run, version, [marking("20")]))
    replies.push(sign(outsider, run, version))
  }

  replies.map(reply => "{reply.status()} {reply.body}")
}

fn lists_and_sheets() -> List<Text> {
  [
    "/runs?analyst_id=2",
    "/runs?signed_off=true",
    "/runs?signed_off=false",
    "/runs?limit=1",
    "/results.csv?from=2027-03-01&through=2027-03-01",
  ]
}

test "nothing that an analyst is sent depends on another's readings" {
  set_time_limit(5m)
  stage = each(Stage.all)
  two_worlds.run(with_server, worlds => {
    (ann, bo) = (add_account("ann"), add_account("bo"))
    (anns, bos) = (run_with(ann, "0.5, 10"), run_with(bo, "0.5, 10"))
    _ = worlds.secretly_either(
      owner: ann,
      outsiders: [bo, anonymous()],
      () => work_on(ann, anns, stage, "15"),
      () => work_on(ann, anns, stage, "25"),
    )
    _ = pry(bo, anns)
    expect work_on(bo, bos, :amended, "12").status() == 201
    worlds.also_get(lists_and_sheets())
  })
}

test "an analyst can't tell how far another's run has got" {
  set_time_limit(5m)
  two_worlds.run(with_server, worlds => {
    (ann, bo) = (add_account("ann"), add_account("bo"))
    (anns, bos) = (run_with(ann, "0.5, 10"), run_with(bo, "0.5, 10"))
    _ = worlds.secretly(
      owner: ann,
      outsiders: [bo, anonymous()],
      () => work_on(ann, anns, :amended, "15"),
    )
    _ = pry(bo, anns)
    expect work_on(bo, bos, :amended, "12").status() == 201
    worlds.also_get(lists_and_sheets())
  })
}

test "another analyst's run is refused just as one that doesn't exist" {
  with_server(() => {
    (ann, bo) = (add_account("ann"), add_account("bo"))
    run = run_with(ann, "0.5, 10")
    expect work_on(ann, run, each(Stage.all), "15").status() is 200 | 201
    refusals = pry(bo, run)
    expect refusals.all(refusal => refusal.starts_with("404 "))
    expect refusals == pry(bo, "/runs/99")
  })
}

// Names another's determination and run in each way that there is. The outsider has a determination
// at `own_path`, of `own_run`.
fn pry_at_determination(
  outsider: TestClient,
  own_path: Str,
  own_run: Int,
  path: Str,
  run: Int,
) -> List<Text> {
  replies = [
    outsider.get(path),
    add_run(outsider, path, run),
    add_run(outsider, path, own_run),
    sign(outsider, path, 9),
    sign(outsider, path, 10),
    add_run(outsider, own_path, run),
    determine(outsider, [own_run, run]),
    determine(outsider, [own_run], blank: run),
    determine(outsider, [run], blank: run),
  ]
  replies.map(reply => "{reply.status()} {reply.body}")
}

test "another analyst's determination is refused just as one that doesn't exist" {
  with_server(() => {
    (ann, bo) = (add_account("Ann"), add_account("Bo"))
    anns = ready_to_sign(ann)
    if each(false, true) { expect sign(admin(), anns, 9).status() == 200 }
    expect determination_ids(bo).is_empty() and determination_rows(bo, "determination").is_empty()

    bos = ready_to_sign(bo)
    refusals = pry_at_determination(bo, bos, 4, anns, 1)
    expect refusals.all(refusal => refusal.starts_with("404 ") and refusal == refusals[0])
    expect refusals == pry_at_determination(bo, bos, 4, "/determinations/99", 99)
  })
}

test "an analyst can't tell whether another's determination is signed" {
  set_time_limit(5m)
  two_worlds.run(with_server, worlds => {
    (ann, bo) = (add_account("ann"), add_account("bo"))
    (anns, bos) = (ready_to_sign(ann), ready_to_sign(bo))
    _ = worlds.secretly(owner: ann, outsiders: [bo, anonymous()], () => sign(admin(), anns, 9))
    (_, _) = (pry_at_determination(bo, bos, 4, anns, 1), pry(bo, "/runs/1"))
    expect sign(admin(), bos, 9).status() == 200
    worlds.also_get([
      "/determinations?analyst_id=2",
      "/determinations?signed_off=true",
      "/determinations?signed_off=false",
      "/determinations.csv?from=2027-03-01&through=2027-03-01",
    ])
  })
}

// ## Every route

fn correction_of_each_kind() -> List<Text> {
  setup = setup_json(analyte_moles: 1, titrant_moles: 2, endpoint_ph: "8.2")
  reading = `{"kind":"addition","ml":5,"ph":7,"colour_changed":false}`
  [replacing_setup(setup), inserting(2, reading), replacing(2, reading), removing(2)]
}

fn amend_each_way(client: TestClient, run: Str, version: Int) {
  for at, correction in correction_of_each_kind() {
    expect amend(client, run, version + at, [correction]).status() == 201
  }
}

// The access test can't get one of these kinds to work on an amendment.
test "another analyst can't amend a run with any kind of correction" {
  correction = correction_of_each_kind()[each(0..4)]
  with_server(() => {
    (ann, bo) = (add_account("ann"), add_account("bo"))
    run = run_with(ann, "0.5, 10")
    expect sign(admin(), run, 2).status() == 200
    before = ann.get(run).body
    expect amend(bo, run, 3, [correction]).status() == 404 and ann.get(run).body == before
    expect amend(ann, run, 3, [correction]).status() == 201
  })
}

// Takes some runs as far as a sign-off, and returns the path of the one that's signed, at
// version 3.
fn work_until_signed(analyst: TestClient, name: Str) -> Text {
  for _ in 0..2 { _ = run_with(analyst, "0.5, 10, refill 0", setup_json(name)) }

  corrected = run_with(analyst, "0.5, 10", setup_json(name))
  for at, correction in correction_of_each_kind() {
    expect correct(analyst, corrected, 2 + at, [correction]).status() == 200
  }

  signed = run_with(analyst, "0.5, 10", setup_json(name))
  expect sign(admin(), signed, 2).status() == 200
  _ = analyst.get("/runs?after={analyst.get("/runs?limit=1").text_at("next")}")
  signed
}

// The access test gets its records by sending the set-up's requests again as the analyst, who can't
// sign a run off. So these runs, each at version 1, are put in already signed.
fn insert_signed_runs(name: Str) {
  results = `{"delivered_ml":9.50,"endpoint":null,"analyte_molarity":null}`
  statements: List<sql.Statement> = [
    // With small ids, it would take a pH of 6 for the id of someone else's run.
    "select setval('run_id_seq', coalesce(max(id), 70000)) from run",
    """
      insert into run (analyst_id, started_at, sample, analyte, titrant, capacity_ml, sample_ml,
        titrant_molarity, analyte_moles, titrant_moles)
      select id, now(), name, 'HCl', 'NaOH', 50, 25, 0.1, 1, 1
      from account, generate_series(1, 2) where name = {name}
      """,
    "insert into reading select id, 1, 'start', 0.5, null, false from run where sample = {name}",
    "insert into reading select id, 2, 'addition', 10, null, false from run where sample = {name}",
    "insert into sign_off select id, 1, now(), {results}::text::jsonb from run where sample = {name}",
  ]
  execute_all(statements)
}

// Gives this analyst's last determination a row in the sheet. Signing it by its route would take
// more signed runs, and the access test then finds no open one for some kinds of correction.
fn insert_determination_sign_off(name: Str) {
  figures = `{"used":[],"mean_ml":9.500,"analyte_molarity":0.038000,"rsd_percent":0.00}`
  execute_all([
    """
      insert into determination_sign_off
      select max(determination.id), 1, 1, now(), {setup_json(name)}::text::jsonb, {figures}::text::jsonb, '[]'
      from determination join account on account.id = analyst_id where name = {name}
      """,
  ])
}

// This uses the first two runs of `work_until_signed` as replicates, and its last as the blank.
fn work_on_determinations(analyst: TestClient) {
  page = analyst.get("/runs")
  runs = [4, 3, 1].map(back => page.int_at("items.{page.int_at("items.size") - back}.id"))
  made = determine(analyst, runs[..1], blank: runs[2], tolerance_ml: "0.2")
  expect add_run(analyst, "/determinations/{made.int_at("id")}", runs[1]).status() == 201
  expect determine(analyst, runs[..2]).status() == 201
  _ = analyst.get("/determinations?after={analyst.get("/determinations?limit=1").text_at("next")}")
}

fn set_up_analyst(name: Str) -> Customer {
  analyst = add_account(name)
  insert_signed_runs(name)
  amend_each_way(analyst, "/runs/{analyst.get("/runs?signed_off=true").int_at("items.0.id")}", 1)
  _ = work_until_signed(analyst, name)
  work_on_determinations(analyst)
  insert_determination_sign_off(name)
  Customer {
    people: [analyst],
    staff: [admin()],
    staff_only: ["/accounts/*", "/runs/:id/sign-off", "/determinations/:id/sign-off"],
  }
}

// This finds each route by itself, and fails if one analyst can see or change another's data.
test "each route keeps analysts apart" {
  set_time_limit(5m)
  access_test.run(with_server, set_up_analyst)
}

// With an instructor among its people, a search can get a run signed off and go on to amend it.
fn set_up_bench(name: Str) -> Customer {
  analyst = add_account(name)
  amend_each_way(analyst, work_until_signed(analyst, name), 3)
  work_on_determinations(analyst)
  expect sign(admin(), ready_to_sign(analyst, name), 9).status() == 200
  Customer { people: [analyst, admin()] }
}

test "no request gets a 500" (seed: request_search.Seed) {
  set_time_limit(10m)
  request_search.run(with_server, seed, set_up_bench)
}
