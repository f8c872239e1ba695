// A setup with readings that fit it, and the results that follow from them.
import error
import json { Json }
import ./burette { Fault, Reading, are_valid, max_readings, sum_of_differences }
import ./concentration { Concentration, is_close, is_nearest }
import ./endpoint { Endpoint }
import ./endpoint_spec { is_endpoint_of, is_marked_past_every_ph, lies_between_readings }
import ./setup { Ml, Setup }

pub type Titration { pub readonly setup: Setup, pub readonly readings: List<Reading> }
  claim are_valid(@readings, @setup.capacity_ml)

pub fn Titration.new(take setup: Setup, take readings: List<Reading>) -> Titration {
  claim succeeds == are_valid(readings, setup.capacity_ml)
  claim if succeeds { result.setup == setup and result.readings == readings }

  if burette.first_fault(readings, setup.capacity_ml) is some(fault) { fail refusal(fault) }
  Titration { setup, readings }
}

fn refusal(fault: Fault) -> error.Error {
  match fault {
    :no_start => error.new(422, "the first reading has to be the start", code: "no_start")
    :too_many_readings =>
      error.new(422, "a run has at most {max_readings} readings", code: "too_many_readings")
    :second_start(n) => error.new(422, "reading {n} would be a second start", code: "second_start")
    :over_capacity(n) =>
      error.new(422, "reading {n} would be over the burette's capacity", code: "over_capacity")
    :goes_down(n) => error.new(422, "reading {n} would go down without a refill", code: "goes_down")
    :mark_without_addition(n) =>
      error.new(422, "reading {n} adds nothing to change the colour", code: "mark_without_addition")
    :second_mark(n) =>
      error.new(422, "reading {n} would be a second colour change", code: "second_mark")
  }
}

// ## Results

// A titration that has no endpoint has no concentration either.
pub data Results { delivered_ml: Ml, endpoint: Endpoint?, analyte_molarity: Concentration? }

pub Results is Json {
  writes_null = true
  is_saved = true
}

pub spec fn are_results_of(results: Results, setup: Setup, readings: [Reading]) -> Bool {
  results.delivered_ml.units == sum_of_differences(readings, readings.size)
    and is_endpoint_of(results.endpoint, readings, setup.endpoint_ph)
    and match results.endpoint {
      some(found) =>
        results.analyte_molarity is some(molarity) and is_nearest(molarity, setup, found.ml)
      none => results.analyte_molarity is none
    }
}

// That definition leaves no choice, so no other answer could pass for a titration's results.
pub proof fn has_one_answer(titration: Titration, a: Results, b: Results) {
  require are_results_of(a, titration.setup, titration.readings)
  require are_results_of(b, titration.setup, titration.readings)
  claim a == b

  endpoint_spec.has_one_endpoint(
    a.endpoint, b.endpoint, titration.readings, titration.setup.endpoint_ph,
  )

  if a.endpoint is some(found) and (a.analyte_molarity, b.analyte_molarity) is (some(x), some(y)) {
    concentration.has_one_nearest(x, y, titration.setup, found.ml)
  }
}

pub fn Titration.results(self) -> Results {
  claim are_results_of(result, @setup, @readings)
  claim if result.endpoint is some(found) { lies_between_readings(found, @readings) }

  // Someone who marked the colour change is never left without an answer.
  claim if @readings.any(reading => reading.colour_changed) { result.analyte_molarity is not none }

  // Someone who stopped reading the pH before the colour changed gets the volume at that change,
  // unless they named a pH to titrate to.
  claim every mark: Int {
    if @setup.endpoint_ph is none and is_marked_past_every_ph(@readings, mark) {
      result.endpoint is some(found)
        and found.method is :indicator
        and found.ml.units == 10 * sum_of_differences(@readings, mark)
    }
  }

  // However dilute the sample, its concentration is close, and is zero only if the endpoint is.
  claim if result.endpoint is some(found) and result.analyte_molarity is some(molarity) {
    is_close(molarity, @setup, found.ml) and (molarity.units == 0) == (found.ml == 0)
  }

  // No figure is negative, and the endpoint never takes more titrant than left the burette.
  claim result.delivered_ml >= 0
  claim if result.endpoint is some(found) { 0 <= found.ml.units <= 10 * result.delivered_ml.units }
  claim if result.analyte_molarity is some(molarity) { molarity.units >= 0 }

  found = endpoint.find(@readings, @setup.endpoint_ph)
  Results {
    delivered_ml: burette.delivered(@readings),
    endpoint: found,
    analyte_molarity: found.map(at => Concentration.at_endpoint(@setup, at.ml)),
  }
}
