// The claims are about a run in memory. This tests what they leave out: that the handlers, the
// tables, the JSON and the sheet pass on just what that run has.
import json
import server/scenarios { Reply, TestClient, kill, start }
import ../bench
import ../burette { Kind, Reading }
import ../correction {
  NewSetup, Numbered, NumberedReading, SentCorrection, SentForOpenRun, SentReplacement,
}
import ../main
import ../run { Run }
import ../setup { Ml, Ph, Setup }
import ../titration { Results, Titration }
import ./lab { with_server }
import ./replies { figure_columns, run_rows }
import ./requests { run_with }
import ./twin { Twin, ann_and_ida }

with main

type Place = Int where 0 <= it <= 4

data Addition { hundredths: u8, ph: Ph?, is_marked: Bool }

type Mend =
  | new_setup(Setup)
  | reread(Place, Addition, Kind?)
  | put_in(Place, Addition)
  | take_out(Place)

type Mends = List<Mend> where 1 <= it.size <= 3

type Step =
  | pour(Addition)
  | top_up(u8)
  | mend(Mends)
  | mend_by_instructor(Mends)
  | mend_stale(Mends)
  | approve
  | approve_by_analyst
  | restart

type Steps = List<Step> where it.size <= 8

// A reading follows on from the one at `at`, so that most are accepted.
fn Addition.after(self, titration: Titration, at: Int) -> Reading {
  level = titration.readings[min(at, titration.readings.size - 1)].ml
  Reading { ml: level + Ml.units(@hundredths), ph: @ph, colour_changed: @is_marked }
}

fn Mend.correction(self, titration: Titration) -> SentCorrection {
  match self {
    :new_setup(setup) => :replace_setup(NewSetup { setup })
    :reread(at, new, kind) => {
      ml = new.after(titration, at).ml
      reading = SentReplacement { kind, ml, ph: some(new.ph), colour_changed: new.is_marked }
      :replace_reading(NumberedReading { number: at + 2, reading })
    }
    :put_in(at, new) =>
      :insert_reading(NumberedReading { number: at + 2, reading: new.after(titration, at) })
    :take_out(at) => :remove_reading(Numbered { number: at + 1 })
  }
}

fn corrections_of(mends: Mends, run: Run) -> SentForOpenRun {
  mends.map(mend => mend.correction(run.amended()))
}

fn expect_shown(shown: Reply, prefix: Str, titration: Titration) {
  expect shown.json_at("{prefix}setup") == json.encode(titration.setup)
  expect shown.json_at("{prefix}results") == json.encode(titration.results())
  expect shown.json_at("{prefix}segments")
    == json.encode(burette.segments(titration.readings).values())
  expect shown.int_at("{prefix}readings.size") == titration.readings.size
  for at, reading in titration.readings {
    row = shown.json_at("{prefix}readings.{at}")
    expect json.decode<Reading>(row) == reading
      and shown.int_at("{prefix}readings.{at}.number") == at + 1
    expect shown.json_at("{prefix}readings.{at}.delivered_ml")
      == json.encode(burette.delivered(titration.readings[..at + 1]))
  }
}

fn figures(setup: Setup, results: Results) -> Text {
  found = if results.endpoint is some(at) and results.analyte_molarity is some(molarity) {
    "{at.method.name} {at.ml} {molarity}"
  } else {
    "  "
  }

  endpoint_ph = if setup.endpoint_ph is some(ph) { "{ph}" } else { "" }
  "{setup.capacity_ml} {setup.sample_ml} {setup.titrant_molarity} {setup.analyte_moles} "
    + "{setup.titrant_moles} {results.delivered_ml} {found} {endpoint_ph}"
}

fn expect_served(client: TestClient, model: Run) {
  shown = client.get("/runs/1")
  expect shown.int_at("version") == model.version
  expect_shown(shown, "", model.titration)
  expect shown.int_at("amendments.size") == model.amendments.size
  if not model.amendments.is_empty() { expect_shown(shown, "amended.", model.amended()) }

  var rows = List<Text>()
  if model.sign_off is some(signed) { rows.push(figures(model.titration.setup, signed.results)) }
  for at, amendment in model.amendments {
    expect shown.int_at("amendments.{at}.author.id") == amendment.author_id
    expect shown.json_at("amendments.{at}.corrections") == json.encode(amendment.corrections)
    expect shown.json_at("amendments.{at}.results") == json.encode(amendment.results)
    rows.push(figures(amendment.setup, amendment.results))
  }

  expect run_rows(client, figure_columns) == rows
}

test "the server agrees with a run in memory" (while_open: Steps, once_signed: Steps) {
  set_time_limit(5m)
  with_server(() => {
    (ann, ida) = ann_and_ida()
    titration = Titration(bench.acid(), [bench.start(0.5)])
    var twin = Twin {
      path: run_with(ann.client, "0.5"),
      model: Run { analyst_id: ann.actor.id, started_at: ann.actor.now, titration },
    }

    for is_open in [true, false] {
      for step in if is_open { while_open } else { once_signed } {
        before = twin.model
        match step {
          :pour(new) => twin.record(ann, new.after(before.titration, burette.max_readings))
          :top_up(level) => twin.record(ann, bench.refill(Ml.units(level)))
          :mend(mends) => twin.mend(ann, before.version, corrections_of(mends, before))
          :mend_by_instructor(mends) =>
            twin.mend(ida, before.version, corrections_of(mends, before))
          :mend_stale(mends) => twin.mend(ann, before.version - 1, corrections_of(mends, before))
          :approve => twin.approve(ida)
          :approve_by_analyst => twin.approve(ann)
          :restart => {
            kill()
            start([])
          }
        }

        expect_served(ann.client, twin.model)
      }

      twin.sign(ida)
      expect_served(ida.client, twin.model)
    }
  })
}
