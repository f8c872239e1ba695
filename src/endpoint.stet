// Finds a titration's endpoint, from its pH curve or its indicator. endpoint_spec.stet says what it
// has to be.
import json { Json }
import ./burette { Reading, are_well_formed, never_go_down }
import ./endpoint_spec {
  is_by_indicator, is_close_to_line, is_endpoint_of, lies_between_readings, ph_gap, reaches,
}
import ./set_ph
import ./setup { FineMl, Ph }
import ./steepest_step

pub type Method = ph_curve | indicator | set_ph
pub Method is Json

// `ml` is the volume delivered at the endpoint, which lies between the two numbered readings.
pub data Endpoint { method: Method, ml: FineMl, from_reading: Int, to_reading: Int }
pub Endpoint is Json

pub fn find(readings: [Reading], endpoint_ph: Ph?) -> Endpoint? {
  proved require are_well_formed(readings) and never_go_down(readings)
  claim is_endpoint_of(result, readings, endpoint_ph)
  claim if result is some(endpoint) { lies_between_readings(endpoint, readings) }
  claim if readings.any(reading => reading.colour_changed) { result is not none }
  claim if result is some(endpoint) and endpoint.method is :set_ph {
    endpoint_ph is some(ph) and is_close_to_line(endpoint, readings, ph)
  }

  // Someone who titrated as far as their pH is never left without it, or given another endpoint.
  claim if endpoint_ph is some(ph) and reaches(readings, ph) {
    result is some(endpoint)
      and endpoint.method is :set_ph
      and ph_gap(readings, endpoint.from_reading, endpoint.to_reading, ph) == 0
  }

  if endpoint_ph is some(ph) { return set_ph.find(readings, ph) else by_indicator(readings) }
  colour_change = by_indicator(readings)
  steepest_step.find(readings, colour_change) else colour_change
}

// The end of the addition that changed the colour.
fn by_indicator(readings: [Reading]) -> Endpoint? {
  proved require are_well_formed(readings) and never_go_down(readings)
  claim is_by_indicator(result, readings)
  claim if result is some(endpoint) { lies_between_readings(endpoint, readings) }

  at = try readings.find_where(reading => reading.colour_changed)
  ml = FineMl.units(10 * burette.running_totals(readings)[at].units)
  Endpoint { method: :indicator, ml, from_reading: at, to_reading: at + 1 }
}
