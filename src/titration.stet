// A setup with readings that fit it, and the results that follow from them.
import error
import json { Json }
import ./burette { Fault, Reading, are_valid, max_readings, sum_of_differences }
import ./endpoint { Endpoint, FineMl, lies_between_readings }
import ./setup { Ml, Molarity, Setup }

pub type Titration { pub readonly setup: Setup, pub readonly readings: List<Reading> }
  claim are_valid(@readings, @setup.capacity_ml)

pub fn Titration.new(take setup: Setup, take readings: List<Reading>) -> Titration {
  claim succeeds == are_valid(readings, setup.capacity_ml)
  claim if succeeds { result.setup == setup and result.readings == readings }

  if burette.first_fault(readings, setup.capacity_ml) is some(fault) { fail refusal(fault) }
  Titration { setup, readings }
}

fn refusal(fault: Fault) -> error.Error {
  match fault {
    :no_start => error.new(422, "the first reading has to be the start", code: "no_start")
    :too_many_readings =>
      error.new(422, "a run has at most {max_readings} readings", code: "too_many_readings")
    :second_start(n) => error.new(422, "reading {n} would be a second start", code: "second_start")
    :over_capacity(n) =>
      error.new(422, "reading {n} would be over the burette's capacity", code: "over_capacity")
    :goes_down(n) => error.new(422, "reading {n} would go down without a refill", code: "goes_down")
    :mark_without_addition(n) =>
      error.new(422, "reading {n} adds nothing to change the colour", code: "mark_without_addition")
    :second_mark(n) =>
      error.new(422, "reading {n} would be a second colour change", code: "second_mark")
  }
}

// ## Results

// A titration that has no endpoint has no concentration either.
pub data Results { delivered_ml: Ml, endpoint: Endpoint?, analyte_molarity: Molarity? }

pub Results is Json {
  writes_null = true
  is_saved = true
}

pub fn Titration.results(self) -> Results {
  claim result.delivered_ml.units == sum_of_differences(@readings, @readings.size)
  claim match result.endpoint {
    some(found) => lies_between_readings(found, @readings)
      and result.analyte_molarity is some(molarity)
      and is_nearest(molarity, @setup, found.ml)
    none => result.analyte_molarity is none
  }

  found = endpoint.find(@readings)
  Results {
    delivered_ml: burette.delivered(@readings),
    endpoint: found,
    analyte_molarity: found.map(at => concentration(@setup, at.ml)),
  }
}

// At the endpoint, the moles of analyte and of titrant are in the equation's ratio. This says that
// no other last digit would balance them better. Both sides count trillionths of a mole.
spec fn is_nearest(molarity: Molarity, setup: Setup, endpoint_ml: FineMl) -> Bool {
  last_digit = 10 * setup.sample_ml.units * setup.titrant_moles
  titrant = setup.titrant_molarity.units * endpoint_ml.units * setup.analyte_moles
  2 * (molarity.units * last_digit - titrant).abs() <= last_digit
}

fn concentration(setup: Setup, endpoint_ml: FineMl) -> Molarity {
  claim is_nearest(result, setup, endpoint_ml)

  sample_thousandths = 10 * setup.sample_ml.units
  setup.titrant_molarity.mul_div(
    endpoint_ml.units * setup.analyte_moles,
    sample_thousandths * setup.titrant_moles,
    :half_even,
  ) else panic("the ranges of a setup and its readings keep this within an Int")
}
