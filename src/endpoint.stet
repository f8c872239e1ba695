// Finds a titration's endpoint, from its pH curve or its indicator.
import json { Json }
import ./burette { Ph, Reading, are_well_formed, never_go_down, sum_of_differences }
import ./setup { Ml }

// Millilitres with one more place than a reading, so that halfway between two readings is exact.
pub type FineMl = Decimal(3)

pub type Method = ph_curve | indicator
pub Method is Json

// `ml` is the volume delivered at the endpoint, which lies between the two numbered readings.
pub data Endpoint { method: Method, ml: FineMl, from_reading: Int, to_reading: Int }
pub Endpoint is Json

pub spec fn lies_between_readings(endpoint: Endpoint, readings: [Reading]) -> Bool {
  1 <= endpoint.from_reading < endpoint.to_reading <= readings.size
    and 10 * sum_of_differences(readings, endpoint.from_reading) <= endpoint.ml.units
    and endpoint.ml.units <= 10 * sum_of_differences(readings, endpoint.to_reading)
}

// The pH curve decides if it can, and otherwise the indicator does.
pub fn find(readings: [Reading]) -> Endpoint? {
  proved require are_well_formed(readings) and never_go_down(readings)
  claim if result is some(endpoint) { lies_between_readings(endpoint, readings) }
  claim if readings.any(reading => reading.colour_changed) { result is not none }

  by_ph_curve(readings) else by_indicator(readings)
}

// ## The pH curve

// With only two points there's one slope, and no steepest part.
const min_points = 3

data Point { reading: Int, volume: Ml, ph: Ph }

spec fn is_recorded(point: Point, readings: [Reading]) -> Bool {
  1 <= point.reading <= readings.size
    and readings[point.reading - 1].ph == point.ph
    and point.volume.units == sum_of_differences(readings, point.reading)
}

spec fn is_in_order(points: [Point]) -> Bool {
  every i in 1..points.size {
    points[i - 1].reading < points[i].reading and points[i - 1].volume < points[i].volume
  }
}

// If the pH was read several times at one volume, the last counts, since the electrode had settled.
fn curve(readings: [Reading]) -> List<Point> {
  proved require never_go_down(readings)
  claim every point in result { is_recorded(point, readings) }
  claim is_in_order(result)

  volumes = burette.running_totals(readings)
  var points = List<Point>()
  for at, reading in readings {
    invariant if points.last() is some(last) {
      last.reading <= at and last.volume.units <= sum_of_differences(readings, at)
    }

    ph = reading.ph else continue
    if points.last() is some(last) and last.volume == volumes[at] { _ = points.pop() }
    points.push(Point { reading: at + 1, volume: volumes[at], ph })
  }

  points
}

// Step i of a curve leads from point i - 1 to point i. The pH may rise or fall.
spec fn rise(points: [Point], step: Int) -> Int {
  if 1 <= step < points.size {
    (points[step].ph.units - points[step - 1].ph.units).abs()
  } else {
    0
  }
}

spec fn width(points: [Point], step: Int) -> Int {
  if 1 <= step < points.size {
    points[step].volume.units - points[step - 1].volume.units
  } else {
    1
  }
}

spec fn is_steeper(points: [Point], step: Int, other: Int) -> Bool {
  rise(points, step) * width(points, other) > rise(points, other) * width(points, step)
}

// Returns the first of the steepest steps, or none if the curve is flat.
fn steepest_step(points: [Point]) -> Int? {
  proved require is_in_order(points)
  claim match result {
    some(step) => 1 <= step < points.size and rise(points, step) > 0
    none => every step in 1..points.size { rise(points, step) == 0 }
  }

  claim if result is some(step) {
    every other in 1..points.size { not is_steeper(points, other, step) }
  }

  var best: Int? = none, best_rise = 0, best_width = 1
  for step in 1..points.size {
    invariant match best {
      some(found) => 1 <= found < step
        and best_rise > 0
        and best_rise == rise(points, found)
        and best_width == width(points, found)
      none => best_rise == 0
    }

    invariant best_width > 0
    invariant every other in 1..step {
      rise(points, other) * best_width <= best_rise * width(points, other)
    }

    step_rise = (points[step].ph - points[step - 1].ph).abs().units
    step_width = (points[step].volume - points[step - 1].volume).units
    if step_rise * best_width > best_rise * step_width {
      best = step
      best_rise = step_rise
      best_width = step_width
    }
  }

  best
}

// The middle of the steepest step.
fn by_ph_curve(readings: [Reading]) -> Endpoint? {
  proved require never_go_down(readings)
  claim if result is some(endpoint) { lies_between_readings(endpoint, readings) }

  points = curve(readings)
  if points.size < min_points { return none }
  step = try steepest_step(points)
  (from, to) = (points[step - 1], points[step])
  ml = FineMl.units(5 * (from.volume + to.volume).units)
  Endpoint { method: :ph_curve, ml, from_reading: from.reading, to_reading: to.reading }
}

// ## The indicator

// The end of the addition that changed the colour.
fn by_indicator(readings: [Reading]) -> Endpoint? {
  proved require are_well_formed(readings) and never_go_down(readings)
  claim if result is some(endpoint) { lies_between_readings(endpoint, readings) }

  at = try readings.find_where(reading => reading.colour_changed)
  ml = FineMl.units(10 * burette.running_totals(readings)[at].units)
  Endpoint { method: :indicator, ml, from_reading: at, to_reading: at + 1 }
}
