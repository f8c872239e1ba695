// Corrections to an open run, and what a correction means there or in an amendment.
import server/scenarios { Reply, TestClient }
import ../main
import ./lab { add_account, admin, with_server }
import ./replies { endpoint_of, is_bad_field, is_refused }
import ./requests {
  amend, correct, inserting, marked_past_8_2, marking, plain_run, reading_json, removing, replacing,
  replacing_setup, run_with, setup_json, sign, two_jumps,
}

with main

// ## To an open run

test "an analyst corrects an open run, as they last saw it" {
  with_server(() => {
    (ann, ida) = (add_account("ann"), add_account("ida", :instructor))
    run = run_with(ann, "0.5, 10, 20")
    expect correct(ida, run, 3, [marking("12")]).status() == 403
    expect is_refused(correct(ann, run, 2, [marking("12")]), 409, "stale")
    expect is_refused(correct(ann, run, 3, [marking("21")]), 422, "goes_down")
    expect correct(ann, run, 3, []).status() == 400
    expect correct(ann, run, 3, [marking("12")]).json_at("results.endpoint.ml") == "11.500"
  })
}

test "removing a reading renumbers the rest, and a setup can be replaced" {
  with_server(() => {
    ann = add_account("ann")
    path = run_with(ann, "0.5, 10, 20")
    corrections = [removing(2), replacing_setup(setup_json("Flask 2"))]
    expect correct(ann, path, 3, corrections).status() == 200
    run = ann.get(path)
    expect run.int_at("readings.size") == 2 and run.json_at("readings.1.ml") == "20.00"
    expect run.text_at("setup.sample") == "Flask 2" and run.int_at("version") == 4
  })
}

test "a correction adds, changes or drops an endpoint_ph" {
  with_server(() => {
    (ann, setup) = (add_account("Ann"), setup_json(titrant_moles: 2))
    run = run_with(ann, two_jumps, setup)
    first = ann.get(run)
    expect endpoint_of(first) == "ph_curve 10.000 2 3 0.020000"
    expect not first.contains("endpoint_ph")

    added = replacing_setup(setup_json(titrant_moles: 2, endpoint_ph: "9.5"))
    expect endpoint_of(correct(ann, run, 6, [added])) == "set_ph 20.000 4 5 0.040000"
    expect ann.get(run).json_at("setup.endpoint_ph") == "9.500"
    changed = replacing_setup(setup_json(titrant_moles: 2, endpoint_ph: "10.1"))
    expect endpoint_of(correct(ann, run, 7, [changed])) == "set_ph 20.100 4 5 0.040200"
    expect correct(ann, run, 8, [replacing_setup(setup)]).status() == 200
    for part in ["setup", "results"] { expect ann.get(run).json_at(part) == first.json_at(part) }
  })
}

// ## To an open run or a signed one

// Corrects an open run, or else signs it off first and amends it.
fn correct_or_amend(
  analyst: TestClient,
  run: Str,
  as_amendment: Bool,
  corrections: [Text],
) -> Reply {
  version = analyst.get(run).int_at("version")
  if not as_amendment { return correct(analyst, run, version, corrections) }
  expect sign(admin(), run, version).status() == 200
  amend(analyst, run, version + 1, corrections)
}

test "a request has at most a hundred corrections" {
  as_amendment = each(false, true)
  with_server(() => {
    (ann, correction) = (add_account("Ann"), replacing(2, `{"ml":11}`))
    most =
      correct_or_amend(ann, run_with(ann, plain_run), as_amendment, List.filled(100, correction))
    expect endpoint_of(most) == "indicator 20.000 2 3 0.080000"
    too_many =
      correct_or_amend(ann, run_with(ann, plain_run), as_amendment, List.filled(101, correction))
    expect is_bad_field(too_many, "corrections")
  })
}

test "a reading that isn't there is refused before one that goes down" {
  as_amendment = each(false, true)
  with_server(() => {
    (ann, too_high) = (add_account("Ann"), replacing(2, `{"ml":30}`))
    alone = correct_or_amend(ann, run_with(ann, plain_run), as_amendment, [too_high])
    expect is_refused(alone, 422, "goes_down")
    missing = replacing(4, `{"ml":40}`)
    both = correct_or_amend(ann, run_with(ann, plain_run), as_amendment, [too_high, missing])
    expect is_refused(both, 422, "no_such_reading")
  })
}

test "a correction's reading can't have an unknown field, or a null for its kind or colour change" {
  as_amendment = each(false, true)
  with_server(() => {
    ann = add_account("Ann")
    for (correction, field) in [
      (replacing(2, `{"ml":11,"colour_changed":null}`), "colour_changed"),
      (replacing(2, `{"ml":11,"color_changed":true}`), "color_changed"),
      (inserting(2, `{"ml":5,"kind":null}`), "kind"),
    ] {
      refusal = correct_or_amend(ann, run_with(ann, plain_run), as_amendment, [correction])
      expect is_bad_field(refusal, "corrections[0].reading.{field}")
    }
  })
}

// ## A replaced reading

// Its endpoint is 18 mL.
const refilled_to_12: Str = "0, 10, refill 12, 20 marked"

test "a replaced reading keeps its kind unless it names one, and an inserted one is an addition" {
  as_amendment = each(false, true)
  with_server(() => {
    ann = add_account("Ann")
    cases: List<(List<Text>, Str, Str)> = [
      ([replacing(3, `{"ml":12.05}`)], "17.950 3 4 0.071800", "start addition refill addition"),
      (
        [replacing(3, `{"kind":"addition","ml":12.05}`)],
        "20.000 3 4 0.080000",
        "start addition addition addition",
      ),
      ([replacing(1, `{"ml":0.1}`)], "17.900 3 4 0.071600", "start addition refill addition"),
      (
        [inserting(2, `{"ml":5}`), replacing(4, `{"ml":0.5}`)],
        "29.500 4 5 0.118000",
        "start addition addition refill addition",
      ),
    ]
    for (corrections, expected, kinds) in cases {
      run = run_with(ann, refilled_to_12)
      expect endpoint_of(ann.get(run)) == "indicator 18.000 3 4 0.072000"
      expect endpoint_of(correct_or_amend(ann, run, as_amendment, corrections))
        == "indicator {expected}"
      (shown, prefix) = (ann.get(run), if as_amendment { "amended." } else { "" })
      for at, kind in kinds.words().list() {
        expect shown.text_at("{prefix}readings.{at}.kind") == kind
      }
    }
  })
}

test "a replaced reading drops a pH or a colour change that it leaves out, and its kind can't be null" {
  with_server(() => {
    ann = add_account("Ann")
    run = run_with(ann, marked_past_8_2)
    refusal = correct_or_amend(ann, run, false, [replacing(3, `{"kind":null,"ml":24.6}`)])
    expect is_bad_field(refusal, "corrections[0].reading.kind")

    corrections = [replacing(2, `{"ml":24.5,"ph":null}`), replacing(3, `{"ml":24.6}`)]
    expect correct_or_amend(ann, run, false, corrections).json_at("results.endpoint") == "null"
    for at in [1, 2] {
      expect not ann.get(run).json_at("readings.{at}").contains(`"ph"`)
    }
  })
}

test "an amendment shows the kind that its replacement kept" {
  with_server(() => {
    ann = add_account("Ann")
    run = run_with(ann, refilled_to_12)
    expect correct_or_amend(ann, run, true, [replacing(3, `{"ml":12.05}`)]).status() == 201
    expect ann.get(run).json_at("amendments.0.corrections")
      == "[{replacing(3, `{"kind":"refill","ml":12.05,"colour_changed":false}`)}]"
  })
}

test "a replacement keeps the kind of a reading that an earlier amendment inserted" {
  with_server(() => {
    ann = add_account("Ann")
    run = run_with(ann, plain_run)
    expect endpoint_of(sign(admin(), run, 3)) == "indicator 20.000 2 3 0.080000"
    inserted = amend(ann, run, 4, [inserting(3, reading_json("refill 12"))])
    expect endpoint_of(inserted) == "indicator 18.000 3 4 0.072000"
    replaced = amend(ann, run, 5, [replacing(3, `{"ml":12.05}`)])
    expect endpoint_of(replaced) == "indicator 17.950 3 4 0.071800"

    shown = ann.get(run)
    expect shown.text_at("amended.readings.2.kind") == "refill"
    expect shown.int_at("readings.size") == 3 and shown.json_at("results.endpoint.ml") == "20.000"
  })
}
