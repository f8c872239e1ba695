// The claims take each run as it is so far. This tests the statement that reads that, against whole
// runs, and that the handlers, the tables, the list and the sheet pass on what the claims are
// about.
import error
import json
import server/scenarios { Reply }
import ../bench
import ../correction { NewSetup, NumberedReading, SentCorrection, SentReplacement }
import ../determination { Determination, RunTitre }
import ../main
import ../outcome { Outcome, RunSoFar }
import ../run { Run }
import ../setup { Ml, Setup }
import ../titration { Titration }
import ./lab { with_server }
import ./replies { determination_ids, determination_rows }
import ./requests { add_run, determine, id_of, run_with, sign }
import ./twin { Caller, Twin, ann_and_ida }

with main

type RunIndex = Int where 0 <= it <= 3
type Hundredths = Int where 0 <= it <= 15

type LabStep =
  | reread_titre(RunIndex, Hundredths, Bool)
  | change_sample(RunIndex)
  | set_endpoint_ph(RunIndex)
  | review(RunIndex)
  | add(RunIndex)
  | sign_earlier_version
  | sign_as_it_is
  | review_all_and_sign

data Lab { ann: Caller, ida: Caller, runs: List<Twin>, model: Determination }

fn Twin.so_far(self, reviewer: Caller) -> RunSoFar {
  whole = @model
  last_author = whole.amendments.last()?.author_id else whole.sign_off?.instructor_id
  RunSoFar {
    id: id_of(@path),
    analyst_id: whole.analyst_id,
    version: whole.version,
    setup: whole.amended().setup,
    titre_ml: whole.amended().results().endpoint?.ml,
    is_latest_reviewed: last_author == reviewer.actor.id,
  }
}

// Gives the determination in memory its runs as they are now.
fn Lab.reload_runs(edit self) {
  @model.runs = @model.runs.map(member => @runs[member.id - 1].so_far(@ida))
  @model.blank = @model.blank.map(member => @runs[member.id - 1].so_far(@ida))
}

fn Lab.mend(edit self, at: Int, correction: SentCorrection) {
  @runs[at].mend(@ann, @runs[at].model.version, [correction])
  @reload_runs()
}

fn Lab.review(edit self, at: Int) {
  if @runs[at].model.sign_off is none { @runs[at].sign(@ida) } else { @runs[at].approve(@ida) }
  @reload_runs()
}

fn Lab.expect_same(edit self, reply: Reply, change: fn(edit Determination) fails error.Error) {
  change(edit @model) catch refusal {
    expect reply.status() == refusal.status and reply.text_at("code") == refusal.code
    return
  }

  expect reply.status() is 200 | 201 and reply.int_at("version") == @model.version()
  expect reply.json_at("results") == json.encode(@model.outcome().view())
}

fn Lab.sign(edit self, version: Int) {
  (reply, signer) = (sign(@ida.client, "/determinations/1", version), @ida.actor)
  @expect_same(reply, model => model.sign(signer, version))
}

fn Lab.make(edit self, step: LabStep) {
  match step {
    :reread_titre(at, hundredths, colour_changed) => {
      reading = SentReplacement { ml: Ml.units(usual_hundredths(at) + hundredths), colour_changed }
      @mend(at, :replace_reading(NumberedReading { number: 2, reading }))
    }
    :change_sample(at) =>
      @mend(at, :replace_setup(NewSetup { setup: Setup { ..bench.acid(), sample_ml: 20 } }))
    :set_endpoint_ph(at) =>
      @mend(at, :replace_setup(NewSetup { setup: Setup { ..bench.acid(), endpoint_ph: 8.2 } }))
    :review(at) => @review(at)
    :add(at) => {
      (added, analyst) = (@runs[at].so_far(@ida), @ann.actor)
      reply = add_run(@ann.client, "/determinations/1", added.id)
      @expect_same(reply, model => model.add_run(analyst, added))
    }
    :sign_earlier_version => @sign(@model.version() - 1)
    :sign_as_it_is => @sign(@model.version())
    :review_all_and_sign => {
      for at in 0..@runs.size {
        if not @runs[at].so_far(@ida).is_latest_reviewed { @review(at) }
      }

      @sign(@model.version())
    }
  }
}

// The fourth run is the one that may be a blank.
fn usual_hundredths(at: Int) -> Int {
  if at == 3 { 50 } else { 2450 }
}

fn Lab.expect_served(self) {
  shown = @ann.client.get("/determinations/1")
  (runs, blank) =
    (@model.runs.map(run => RunTitre.of(run)), @model.blank.map(run => RunTitre.of(run)))
  expect shown.int_at("version") == @model.version()
  expect shown.json_at("results") == json.encode(@model.outcome().view())
  expect shown.json_at("runs") == json.encode(runs) and shown.json_at("blank") == json.encode(blank)
  expect shown.int_at("sign_offs.size") == @model.sign_offs.size

  var rows = List<Text>(), is_signed_off = false
  for at, signed in @model.sign_offs {
    // This goes by each run, and not by the sum of their versions.
    is_current = signed.runs == runs and signed.blank == blank
    if is_current { is_signed_off = true }
    expect shown.json_at("sign_offs.{at}.is_current") == "{is_current}"
    expect shown.json_at("sign_offs.{at}.setup") == json.encode(signed.setup)
    expect shown.json_at("sign_offs.{at}.runs") == json.encode(signed.runs)
    expect shown.json_at("sign_offs.{at}.blank") == json.encode(signed.blank)
    expect shown.json_at("sign_offs.{at}.results")
      == json.encode(Outcome.answer(signed.figures).view())
    found = signed.figures
    rows.push(
      "{is_current} {signed.setup.sample} {found.mean_ml} {found.analyte_molarity} {found.rsd_percent}"
    )
  }

  expect determination_rows(@ann.client, "is_current sample mean_ml analyte_molarity rsd_percent")
    == rows
  expect determination_ids(@ann.client, "?signed_off={is_signed_off}") == [1]
}

test "the server agrees with a determination in memory" (has_blank: Bool, steps: [LabStep; 6]) {
  set_time_limit(5m)
  with_server(() => {
    (ann, ida) = ann_and_ida()
    var runs = List<Twin>()
    for at in 0..4 {
      ml = Ml.units(usual_hundredths(at))
      setup = Setup { ..bench.acid(), sample: "Flask {at + 1}" }
      path = run_with(ann.client, "0, {ml} marked", json.encode(setup))
      titration = Titration(setup, [bench.start(0), bench.marked(ml)])
      run = Run { analyst_id: ann.actor.id, started_at: ann.actor.now, version: 2, titration }
      runs.push(Twin { path, model: run })
    }

    expect determine(ann.client, [2, 1], blank: if has_blank { 4 } else { none }).status() == 201
    blank = if has_blank { some(runs[3].so_far(ida)) } else { none }
    model = Determination(ann.actor, 0.1, [runs[1].so_far(ida), runs[0].so_far(ida)], blank)
    var lab = Lab { ann, ida, runs, model }
    for step in steps {
      lab.make(step)
      lab.expect_served()
    }

    lab.make(:review_all_and_sign)
    lab.expect_served()
  })
}
