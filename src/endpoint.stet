// Finds a titration's endpoint, from its pH curve or its indicator.
import json { Json }
import ./burette { Reading, are_well_formed, never_go_down, sum_of_differences }
import ./setup { FineMl, Ml, Ph }

pub type Method = ph_curve | indicator | set_ph
pub Method is Json

// `ml` is the volume delivered at the endpoint, which lies between the two numbered readings.
pub data Endpoint { method: Method, ml: FineMl, from_reading: Int, to_reading: Int }
pub Endpoint is Json

// ## What the endpoint has to be
// These speak only of the readings, by their numbers, and share nothing with the code below.

pub spec fn lies_between_readings(endpoint: Endpoint, readings: [Reading]) -> Bool {
  1 <= endpoint.from_reading < endpoint.to_reading <= readings.size
    and 10 * sum_of_differences(readings, endpoint.from_reading) <= endpoint.ml.units
    and endpoint.ml.units <= 10 * sum_of_differences(readings, endpoint.to_reading)
}

// A reading is on the pH curve if it has a pH, and no later one has a pH at the same volume.
spec fn is_on_curve(readings: [Reading], number: Int) -> Bool {
  is_on_curve_so_far(readings, number, readings.size)
}

spec fn is_on_curve_so_far(readings: [Reading], number: Int, count: Int) -> Bool {
  1 <= number <= count <= readings.size
    and readings[number - 1].ph is not none
    and every later in number..count {
      readings[later].ph is none or volume_between(readings, number, later + 1) != 0
    }
}

// A step leads from one reading on the curve to the next.
spec fn is_step(readings: [Reading], from: Int, to: Int) -> Bool {
  from < to
    and is_on_curve(readings, from)
    and is_on_curve(readings, to)
    and every between in from + 1..to { not is_on_curve(readings, between) }
}

spec fn volume_between(readings: [Reading], from: Int, to: Int) -> Int {
  sum_of_differences(readings, to) - sum_of_differences(readings, from)
}

spec fn ph_change(readings: [Reading], from: Int, to: Int) -> Int {
  (ph_units(readings, to) - ph_units(readings, from)).abs()
}

spec fn ph_units(readings: [Reading], number: Int) -> Int {
  if 1 <= number <= readings.size and readings[number - 1].ph is some(ph) { ph.units } else { 0 }
}

// The curve has a steepest part if it has at least three points, and isn't flat.
spec fn has_steepest_part(readings: [Reading]) -> Bool {
  has_three_points(readings) and any from: Int {
    any to: Int {
      is_step(readings, from, to) and ph_change(readings, from, to) > 0
    }
  }
}

spec fn has_three_points(readings: [Reading]) -> Bool {
  any a: Int {
    any b: Int {
      any c: Int {
        a < b < c
          and is_on_curve(readings, a)
          and is_on_curve(readings, b)
          and is_on_curve(readings, c)
      }
    }
  }
}

// Each earlier step is less steep than this one, and no later one is steeper.
spec fn is_first_steepest(readings: [Reading], from: Int, to: Int) -> Bool {
  is_step(readings, from, to) and every a: Int {
    every b: Int {
      if is_step(readings, a, b) {
        ours = ph_change(readings, from, to) * volume_between(readings, a, b)
        theirs = ph_change(readings, a, b) * volume_between(readings, from, to)
        if a < from { theirs < ours } else { theirs <= ours }
      }
    }
  }
}

spec fn is_middle_of_steepest(endpoint: Endpoint, readings: [Reading]) -> Bool {
  (from, to) = (endpoint.from_reading, endpoint.to_reading)
  endpoint.method is :ph_curve
    and is_first_steepest(readings, from, to)
    and 2 * endpoint.ml.units
      == 10 * (sum_of_differences(readings, from) + sum_of_differences(readings, to))
}

// How far a pH is from those that a step includes.
spec fn ph_gap(readings: [Reading], from: Int, to: Int, ph: Ph) -> Int {
  (first, last) = (ph_units(readings, from), ph_units(readings, to))
  max(0, max(min(first, last) - ph.units, ph.units - max(first, last)))
}

spec fn is_sloping_step(readings: [Reading], from: Int, to: Int) -> Bool {
  is_step(readings, from, to) and ph_change(readings, from, to) > 0
}

// Of the steps that aren't flat, each earlier one is further from the pH, and no later one is
// nearer.
spec fn is_first_nearest(readings: [Reading], from: Int, to: Int, ph: Ph) -> Bool {
  is_sloping_step(readings, from, to) and every a: Int {
    every b: Int {
      if is_sloping_step(readings, a, b) {
        (ours, theirs) = (ph_gap(readings, from, to, ph), ph_gap(readings, a, b, ph))
        if a < from { ours < theirs } else { ours <= theirs }
      }
    }
  }
}

// The straight line through a step's points, in thousandths of a millilitre and of a pH.
spec data Line { from_ml: Int, to_ml: Int, from_ph: Int, to_ph: Int }

spec fn line_through(readings: [Reading], from: Int, to: Int) -> Line {
  Line {
    from_ml: 10 * sum_of_differences(readings, from),
    to_ml: 10 * sum_of_differences(readings, to),
    from_ph: ph_units(readings, from),
    to_ph: ph_units(readings, to),
  }
}

// How far a volume is from where the line has this pH, times the step's change of pH.
spec fn Line.miss(self, ph: Ph, ml: Int) -> Int {
  ((ml - @from_ml) * (@to_ph - @from_ph) - (@to_ml - @from_ml) * (ph.units - @from_ph)).abs()
}

// The volume is the hundredth that's nearest to there, and a tie goes to the even one.
spec fn Line.rounds_to(self, ph: Ph, ml: Int) -> Bool {
  opaque
  (miss, half) = (@miss(ph, ml), 5 * (@to_ph - @from_ph).abs())
  ml % 10 == 0 and (miss < half or (miss == half and ml % 20 == 0))
}

spec fn is_on_nearest_line(endpoint: Endpoint, readings: [Reading], ph: Ph) -> Bool {
  (from, to) = (endpoint.from_reading, endpoint.to_reading)
  endpoint.method is :set_ph
    and is_first_nearest(readings, from, to, ph)
    and line_through(readings, from, to).rounds_to(ph, endpoint.ml.units)
}

// A line can reach the pH far from its step, and that's no endpoint.
spec fn is_at_set_ph(endpoint: Endpoint, readings: [Reading], ph: Ph) -> Bool {
  is_on_nearest_line(endpoint, readings, ph) and lies_between_readings(endpoint, readings)
}

spec fn has_endpoint_at_ph(readings: [Reading], ph: Ph) -> Bool {
  any endpoint: Endpoint { is_at_set_ph(endpoint, readings, ph) }
}

// It's within 0.005 mL of where its step's line has this pH.
spec fn is_close_to_line(endpoint: Endpoint, readings: [Reading], ph: Ph) -> Bool {
  (from, to) = (endpoint.from_reading, endpoint.to_reading)
  is_sloping_step(readings, from, to)
    and line_through(readings, from, to).miss(ph, endpoint.ml.units)
      <= 5 * ph_change(readings, from, to)
}

// Some step rises or falls to this pH, from it or through it.
spec fn reaches(readings: [Reading], ph: Ph) -> Bool {
  any from: Int {
    any to: Int {
      is_sloping_step(readings, from, to) and ph_gap(readings, from, to, ph) == 0
    }
  }
}

spec fn is_at_colour_change(endpoint: Endpoint, readings: [Reading]) -> Bool {
  endpoint.method is :indicator
    and readings.get(endpoint.to_reading - 1) is some(marked)
    and marked.colour_changed
    and endpoint.from_reading == endpoint.to_reading - 1
    and endpoint.ml.units == 10 * sum_of_differences(readings, endpoint.to_reading)
}

spec fn is_by_indicator(found: Endpoint?, readings: [Reading]) -> Bool {
  if readings.any(reading => reading.colour_changed) {
    found is some(endpoint) and is_at_colour_change(endpoint, readings)
  } else {
    found is none
  }
}

// The colour changed at a greater volume than the curve's last point, and so than all of them.
spec fn ends_before_colour_change(readings: [Reading]) -> Bool {
  any at in 0..readings.size {
    readings[at].colour_changed and every number: Int {
      if is_on_curve(readings, number) { volume_between(readings, number, at + 1) > 0 }
    }
  }
}

// The colour changed at this reading, after more titrant than at any reading that has a pH.
pub spec fn is_marked_past_every_ph(readings: [Reading], mark: Int) -> Bool {
  1 <= mark <= readings.size
    and readings[mark - 1].colour_changed
    and every at in 0..readings.size {
      readings[at].ph is none or volume_between(readings, at + 1, mark) > 0
    }
}

// The pH curve decides if it can, and otherwise the indicator does.
pub spec fn is_endpoint_of(found: Endpoint?, readings: [Reading], endpoint_ph: Ph?) -> Bool {
  if endpoint_ph is some(ph) and has_endpoint_at_ph(readings, ph) {
    found is some(endpoint) and is_at_set_ph(endpoint, readings, ph)
  } else if endpoint_ph is none
      and has_steepest_part(readings)
      and not ends_before_colour_change(readings) {
    found is some(endpoint) and is_middle_of_steepest(endpoint, readings)
  } else {
    is_by_indicator(found, readings)
  }
}

// ## Finding it

pub fn find(readings: [Reading], endpoint_ph: Ph?) -> Endpoint? {
  proved require are_well_formed(readings) and never_go_down(readings)
  claim is_endpoint_of(result, readings, endpoint_ph)
  claim if result is some(endpoint) { lies_between_readings(endpoint, readings) }
  claim if readings.any(reading => reading.colour_changed) { result is not none }
  claim if result is some(endpoint) and endpoint.method is :set_ph {
    endpoint_ph is some(ph) and is_close_to_line(endpoint, readings, ph)
  }

  // Someone who titrated as far as their pH is never left without it, or given another endpoint.
  claim if endpoint_ph is some(ph) and reaches(readings, ph) {
    result is some(endpoint)
      and endpoint.method is :set_ph
      and ph_gap(readings, endpoint.from_reading, endpoint.to_reading, ph) == 0
  }

  if endpoint_ph is some(ph) { return by_set_ph(readings, ph) else by_indicator(readings) }
  colour_change = by_indicator(readings)
  by_ph_curve(readings, colour_change) else colour_change
}

// ## The pH curve

// With only two points there's one slope, and no steepest part.
const min_points = 3

data Point { reading: Int, volume: Ml, ph: Ph }

spec fn is_recorded(point: Point, readings: [Reading]) -> Bool {
  1 <= point.reading <= readings.size
    and readings[point.reading - 1].ph == point.ph
    and point.volume.units == sum_of_differences(readings, point.reading)
}

spec fn is_in_order(points: [Point]) -> Bool {
  every j in 0..points.size {
    every i in 0..j {
      points[i].reading < points[j].reading and points[i].volume < points[j].volume
    }
  }
}

// These points are the whole curve of the first `count` readings.
spec fn is_curve_of(points: [Point], readings: [Reading], count: Int) -> Bool {
  is_in_order(points)
    and (every point in points {
      is_recorded(point, readings) and is_on_curve_so_far(readings, point.reading, count)
    })
    and every number: Int {
      if is_on_curve_so_far(readings, number, count) {
        any point in points { point.reading == number }
      }
    }
}

// If the pH was read several times at one volume, the last counts, since the electrode had settled.
fn curve(readings: [Reading]) -> List<Point> {
  proved require never_go_down(readings)
  claim is_curve_of(result, readings, readings.size)

  volumes = burette.running_totals(readings)
  var points = List<Point>()
  for at, reading in readings {
    invariant is_curve_of(points, readings, at)

    ph = reading.ph else continue
    if points.last() is some(last) and last.volume == volumes[at] { _ = points.pop() }
    points.push(Point { reading: at + 1, volume: volumes[at], ph })
  }

  points
}

// Step i of a curve leads from point i - 1 to point i. The pH may rise or fall.
spec fn rise(points: [Point], step: Int) -> Int {
  if 1 <= step < points.size {
    (points[step].ph.units - points[step - 1].ph.units).abs()
  } else {
    0
  }
}

spec fn width(points: [Point], step: Int) -> Int {
  if 1 <= step < points.size {
    points[step].volume.units - points[step - 1].volume.units
  } else {
    1
  }
}

spec fn is_steeper(points: [Point], step: Int, other: Int) -> Bool {
  rise(points, step) * width(points, other) > rise(points, other) * width(points, step)
}

// Returns the first of the steepest steps, or none if the curve is flat.
fn steepest_step(points: [Point]) -> Int? {
  proved require is_in_order(points)
  claim match result {
    some(step) => 1 <= step < points.size and rise(points, step) > 0
    none => every step in 1..points.size { rise(points, step) == 0 }
  }

  claim if result is some(step) {
    every other in 1..points.size { not is_steeper(points, other, step) }
  }

  claim if result is some(step) {
    every earlier in 1..step { is_steeper(points, step, earlier) }
  }

  var best: Int? = none, best_rise = 0, best_width = 1
  for step in 1..points.size {
    invariant match best {
      some(found) => 1 <= found < step
        and best_rise > 0
        and best_rise == rise(points, found)
        and best_width == width(points, found)
      none => best_rise == 0
    }

    invariant best_width > 0
    invariant every other in 1..step {
      rise(points, other) * best_width <= best_rise * width(points, other)
    }

    step_rise = (points[step].ph - points[step - 1].ph).abs().units
    step_width = (points[step].volume - points[step - 1].volume).units
    if step_rise * best_width > best_rise * step_width {
      best = step
      best_rise = step_rise
      best_width = step_width
    }
  }

  best
}

// The middle of the steepest step. A curve that ends before the colour change gives none, since it
// may have missed the jump.
fn by_ph_curve(readings: [Reading], colour_change: Endpoint?) -> Endpoint? {
  proved require are_well_formed(readings) and never_go_down(readings)
  proved require is_by_indicator(colour_change, readings)
  claim (result is not none)
    == (has_steepest_part(readings) and not ends_before_colour_change(readings))
  claim if result is some(endpoint) { is_middle_of_steepest(endpoint, readings) }
  claim if result is some(endpoint) { lies_between_readings(endpoint, readings) }

  points = curve(readings)
  if points.size < min_points { return none }
  last = points[points.size - 1]
  if colour_change is some(marked) and 10 * last.volume.units < marked.ml.units { return none }
  step = try steepest_step(points)
  (from, to) = (points[step - 1], points[step])
  ml = FineMl.units(5 * (from.volume + to.volume).units)
  Endpoint { method: :ph_curve, ml, from_reading: from.reading, to_reading: to.reading }
}

// ## A set pH

spec fn gap(points: [Point], step: Int, ph: Ph) -> Int {
  if step < 1 or step >= points.size { return 0 }
  (first, last) = (points[step - 1].ph.units, points[step].ph.units)
  max(0, max(min(first, last) - ph.units, ph.units - max(first, last)))
}

// Returns the first of the steps that come nearest to `ph`, passing over those that are flat.
fn nearest_step(points: [Point], ph: Ph) -> Int? {
  claim match result {
    some(step) => 1 <= step < points.size and rise(points, step) > 0
    none => every step in 1..points.size { rise(points, step) == 0 }
  }

  claim if result is some(step) {
    every other in 1..points.size {
      if rise(points, other) > 0 {
        (ours, theirs) = (gap(points, step, ph), gap(points, other, ph))
        if other < step { ours < theirs } else { ours <= theirs }
      }
    }
  }

  var best: Int? = none, best_gap = 0
  for step in 1..points.size {
    invariant match best {
      some(found) => 1 <= found < step
        and rise(points, found) > 0
        and best_gap == gap(points, found, ph)
        and every other in 1..step {
          if rise(points, other) > 0 {
            theirs = gap(points, other, ph)
            if other < found { best_gap < theirs } else { best_gap <= theirs }
          }
        }
      none => every other in 1..step { rise(points, other) == 0 }
    }

    (from, to) = (points[step - 1].ph, points[step].ph)
    if from == to { continue }
    step_gap = (ph.units - ph.units.clamp(min(from, to).units, max(from, to).units)).abs()
    if best is none or step_gap < best_gap {
      best = step
      best_gap = step_gap
    }
  }

  best
}

spec fn line_of(from: Point, to: Point) -> Line {
  Line {
    from_ml: 10 * from.volume.units,
    to_ml: 10 * to.volume.units,
    from_ph: from.ph.units,
    to_ph: to.ph.units,
  }
}

// Where the line through two points has this pH, which may be far outside them.
fn volume_at(from: Point, to: Point, ph: Ph) -> Ml {
  proved require from.ph != to.ph
  claim line_of(from, to).rounds_to(ph, 10 * result.units)
  claim if from.volume <= to.volume and min(from.ph, to.ph) <= ph <= max(from.ph, to.ph) {
    from.volume <= result <= to.volume
  }

  // The whole volume is rounded, since a tie goes by its last digit.
  (low, high) = if from.ph < to.ph { (from, to) } else { (to, from) }
  weighted = low.volume * (high.ph - ph).units + high.volume * (ph - low.ph).units
  weighted.div((high.ph - low.ph).units, :half_even)
}

fn by_set_ph(readings: [Reading], ph: Ph) -> Endpoint? {
  proved require never_go_down(readings)
  claim (result is not none) == has_endpoint_at_ph(readings, ph)
  claim if result is some(endpoint) { is_at_set_ph(endpoint, readings, ph) }
  claim if reaches(readings, ph) { result is not none }

  points = curve(readings)
  step = try nearest_step(points, ph)
  (from, to) = (points[step - 1], points[step])
  volume = volume_at(from, to, ph)
  ml = FineMl.units(10 * volume.units)
  found = Endpoint { method: :set_ph, ml, from_reading: from.reading, to_reading: to.reading }
  prove is_first_nearest(readings, from.reading, to.reading, ph)
  prove line_through(readings, from.reading, to.reading) == line_of(from, to)
  prove every other: Endpoint {
    if is_on_nearest_line(other, readings, ph) { other == found }
  } by {
    has_one_nearest_line(other, found, readings, ph)
  }

  // An endpoint has to lie between its readings, so none is made up for a curve that stops short.
  if from.volume <= volume <= to.volume { found } else { none }
}

// ## The indicator

// The end of the addition that changed the colour.
fn by_indicator(readings: [Reading]) -> Endpoint? {
  proved require are_well_formed(readings) and never_go_down(readings)
  claim is_by_indicator(result, readings)
  claim if result is some(endpoint) { lies_between_readings(endpoint, readings) }

  at = try readings.find_where(reading => reading.colour_changed)
  ml = FineMl.units(10 * burette.running_totals(readings)[at].units)
  Endpoint { method: :indicator, ml, from_reading: at, to_reading: at + 1 }
}

// ## Lemmas

pub proof fn has_one_endpoint(a: Endpoint?, b: Endpoint?, readings: [Reading], endpoint_ph: Ph?) {
  require are_well_formed(readings) and never_go_down(readings)
  require is_endpoint_of(a, readings, endpoint_ph) and is_endpoint_of(b, readings, endpoint_ph)
  claim a == b

  if (a, b, endpoint_ph) is (some(x), some(y), some(ph)) and has_endpoint_at_ph(readings, ph) {
    has_one_nearest_line(x, y, readings, ph)
  }
}

proof fn has_one_nearest_line(a: Endpoint, b: Endpoint, readings: [Reading], ph: Ph) {
  require is_on_nearest_line(a, readings, ph) and is_on_nearest_line(b, readings, ph)
  claim a == b

  has_one_rounding(line_through(readings, a.from_reading, a.to_reading), ph, a.ml.units, b.ml.units)
}

proof fn has_one_rounding(line: Line, ph: Ph, a: Int, b: Int) {
  require line.from_ph != line.to_ph and line.rounds_to(ph, a) and line.rounds_to(ph, b)
  claim a == b
}
