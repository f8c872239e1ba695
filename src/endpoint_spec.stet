// What a titration's endpoint has to be. These speak only of the readings, by their numbers, and
// share nothing with the code that finds it.
import ./burette { Reading, are_well_formed, never_go_down, sum_of_differences }
import ./endpoint { Endpoint }
import ./setup { Ph }

pub spec fn lies_between_readings(endpoint: Endpoint, readings: [Reading]) -> Bool {
  1 <= endpoint.from_reading < endpoint.to_reading <= readings.size
    and 10 * sum_of_differences(readings, endpoint.from_reading) <= endpoint.ml.units
    and endpoint.ml.units <= 10 * sum_of_differences(readings, endpoint.to_reading)
}

// ## The pH curve

// A reading is on the pH curve if it has a pH, and no later one has a pH at the same volume.
spec fn is_on_curve(readings: [Reading], number: Int) -> Bool {
  is_on_curve_so_far(readings, number, readings.size)
}

pub spec fn is_on_curve_so_far(readings: [Reading], number: Int, count: Int) -> Bool {
  1 <= number <= count <= readings.size
    and readings[number - 1].ph is not none
    and every later in number..count {
      readings[later].ph is none or volume_between(readings, number, later + 1) != 0
    }
}

// A step leads from one reading on the curve to the next.
spec fn is_step(readings: [Reading], from: Int, to: Int) -> Bool {
  from < to
    and is_on_curve(readings, from)
    and is_on_curve(readings, to)
    and every between in from + 1..to { not is_on_curve(readings, between) }
}

spec fn volume_between(readings: [Reading], from: Int, to: Int) -> Int {
  sum_of_differences(readings, to) - sum_of_differences(readings, from)
}

spec fn ph_change(readings: [Reading], from: Int, to: Int) -> Int {
  (ph_units(readings, to) - ph_units(readings, from)).abs()
}

spec fn ph_units(readings: [Reading], number: Int) -> Int {
  if 1 <= number <= readings.size and readings[number - 1].ph is some(ph) { ph.units } else { 0 }
}

// ## Its steepest step

// The curve has a steepest part if it has at least three points, and isn't flat.
pub spec fn has_steepest_part(readings: [Reading]) -> Bool {
  has_three_points(readings) and any from: Int {
    any to: Int {
      is_step(readings, from, to) and ph_change(readings, from, to) > 0
    }
  }
}

spec fn has_three_points(readings: [Reading]) -> Bool {
  any a: Int {
    any b: Int {
      any c: Int {
        a < b < c
          and is_on_curve(readings, a)
          and is_on_curve(readings, b)
          and is_on_curve(readings, c)
      }
    }
  }
}

// Each earlier step is less steep than this one, and no later one is steeper.
spec fn is_first_steepest(readings: [Reading], from: Int, to: Int) -> Bool {
  is_step(readings, from, to) and every a: Int {
    every b: Int {
      if is_step(readings, a, b) {
        ours = ph_change(readings, from, to) * volume_between(readings, a, b)
        theirs = ph_change(readings, a, b) * volume_between(readings, from, to)
        if a < from { theirs < ours } else { theirs <= ours }
      }
    }
  }
}

pub spec fn is_middle_of_steepest(endpoint: Endpoint, readings: [Reading]) -> Bool {
  (from, to) = (endpoint.from_reading, endpoint.to_reading)
  endpoint.method is :ph_curve
    and is_first_steepest(readings, from, to)
    and 2 * endpoint.ml.units
      == 10 * (sum_of_differences(readings, from) + sum_of_differences(readings, to))
}

// ## A set pH

// How far a pH is from those that a step includes.
pub spec fn ph_gap(readings: [Reading], from: Int, to: Int, ph: Ph) -> Int {
  (first, last) = (ph_units(readings, from), ph_units(readings, to))
  max(0, max(min(first, last) - ph.units, ph.units - max(first, last)))
}

spec fn is_sloping_step(readings: [Reading], from: Int, to: Int) -> Bool {
  is_step(readings, from, to) and ph_change(readings, from, to) > 0
}

// Of the steps that aren't flat, each earlier one is further from the pH, and no later one is
// nearer.
pub spec fn is_first_nearest(readings: [Reading], from: Int, to: Int, ph: Ph) -> Bool {
  is_sloping_step(readings, from, to) and every a: Int {
    every b: Int {
      if is_sloping_step(readings, a, b) {
        (ours, theirs) = (ph_gap(readings, from, to, ph), ph_gap(readings, a, b, ph))
        if a < from { ours < theirs } else { ours <= theirs }
      }
    }
  }
}

// The straight line through a step's points, in thousandths of a millilitre and of a pH.
pub spec data Line { from_ml: Int, to_ml: Int, from_ph: Int, to_ph: Int }

pub spec fn line_through(readings: [Reading], from: Int, to: Int) -> Line {
  Line {
    from_ml: 10 * sum_of_differences(readings, from),
    to_ml: 10 * sum_of_differences(readings, to),
    from_ph: ph_units(readings, from),
    to_ph: ph_units(readings, to),
  }
}

// How far a volume is from where the line has this pH, times the step's change of pH.
spec fn Line.miss(self, ph: Ph, ml: Int) -> Int {
  ((ml - @from_ml) * (@to_ph - @from_ph) - (@to_ml - @from_ml) * (ph.units - @from_ph)).abs()
}

// The volume is the hundredth that's nearest to there, and a tie goes to the even one.
pub spec fn Line.rounds_to(self, ph: Ph, ml: Int) -> Bool {
  opaque
  (miss, half) = (@miss(ph, ml), 5 * (@to_ph - @from_ph).abs())
  ml % 10 == 0 and (miss < half or (miss == half and ml % 20 == 0))
}

pub spec fn is_on_nearest_line(endpoint: Endpoint, readings: [Reading], ph: Ph) -> Bool {
  (from, to) = (endpoint.from_reading, endpoint.to_reading)
  endpoint.method is :set_ph
    and is_first_nearest(readings, from, to, ph)
    and line_through(readings, from, to).rounds_to(ph, endpoint.ml.units)
}

// A line can reach the pH far from its step, and that's no endpoint.
pub spec fn is_at_set_ph(endpoint: Endpoint, readings: [Reading], ph: Ph) -> Bool {
  is_on_nearest_line(endpoint, readings, ph) and lies_between_readings(endpoint, readings)
}

pub spec fn has_endpoint_at_ph(readings: [Reading], ph: Ph) -> Bool {
  any endpoint: Endpoint { is_at_set_ph(endpoint, readings, ph) }
}

// It's within 0.005 mL of where its step's line has this pH.
pub spec fn is_close_to_line(endpoint: Endpoint, readings: [Reading], ph: Ph) -> Bool {
  (from, to) = (endpoint.from_reading, endpoint.to_reading)
  is_sloping_step(readings, from, to)
    and line_through(readings, from, to).miss(ph, endpoint.ml.units)
      <= 5 * ph_change(readings, from, to)
}

// Some step rises or falls to this pH, from it or through it.
pub spec fn reaches(readings: [Reading], ph: Ph) -> Bool {
  any from: Int {
    any to: Int {
      is_sloping_step(readings, from, to) and ph_gap(readings, from, to, ph) == 0
    }
  }
}

// ## The colour change

spec fn is_at_colour_change(endpoint: Endpoint, readings: [Reading]) -> Bool {
  endpoint.method is :indicator
    and readings.get(endpoint.to_reading - 1) is some(marked)
    and marked.colour_changed
    and endpoint.from_reading == endpoint.to_reading - 1
    and endpoint.ml.units == 10 * sum_of_differences(readings, endpoint.to_reading)
}

pub spec fn is_by_indicator(found: Endpoint?, readings: [Reading]) -> Bool {
  if readings.any(reading => reading.colour_changed) {
    found is some(endpoint) and is_at_colour_change(endpoint, readings)
  } else {
    found is none
  }
}

// The colour changed at a greater volume than the curve's last point, and so than all of them.
pub spec fn ends_before_colour_change(readings: [Reading]) -> Bool {
  any at in 0..readings.size {
    readings[at].colour_changed and every number: Int {
      if is_on_curve(readings, number) { volume_between(readings, number, at + 1) > 0 }
    }
  }
}

// The colour changed at this reading, after more titrant than at any reading that has a pH.
pub spec fn is_marked_past_every_ph(readings: [Reading], mark: Int) -> Bool {
  1 <= mark <= readings.size
    and readings[mark - 1].colour_changed
    and every at in 0..readings.size {
      readings[at].ph is none or volume_between(readings, at + 1, mark) > 0
    }
}

// ## Which of them decides

// The pH curve decides if it can, and otherwise the indicator does.
pub spec fn is_endpoint_of(found: Endpoint?, readings: [Reading], endpoint_ph: Ph?) -> Bool {
  if endpoint_ph is some(ph) and has_endpoint_at_ph(readings, ph) {
    found is some(endpoint) and is_at_set_ph(endpoint, readings, ph)
  } else if endpoint_ph is none
      and has_steepest_part(readings)
      and not ends_before_colour_change(readings) {
    found is some(endpoint) and is_middle_of_steepest(endpoint, readings)
  } else {
    is_by_indicator(found, readings)
  }
}

// ## Lemmas

pub proof fn has_one_endpoint(a: Endpoint?, b: Endpoint?, readings: [Reading], endpoint_ph: Ph?) {
  require are_well_formed(readings) and never_go_down(readings)
  require is_endpoint_of(a, readings, endpoint_ph) and is_endpoint_of(b, readings, endpoint_ph)
  claim a == b

  if (a, b, endpoint_ph) is (some(x), some(y), some(ph)) and has_endpoint_at_ph(readings, ph) {
    has_one_nearest_line(x, y, readings, ph)
  }
}

pub proof fn has_one_nearest_line(a: Endpoint, b: Endpoint, readings: [Reading], ph: Ph) {
  require is_on_nearest_line(a, readings, ph) and is_on_nearest_line(b, readings, ph)
  claim a == b

  has_one_rounding(line_through(readings, a.from_reading, a.to_reading), ph, a.ml.units, b.ml.units)
}

proof fn has_one_rounding(line: Line, ph: Ph, a: Int, b: Int) {
  require line.from_ph != line.to_ph and line.rounds_to(ph, a) and line.rounds_to(ph, b)
  claim a == b
}
