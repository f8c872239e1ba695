// Finds a titration's endpoint, from its pH curve or its indicator.
import json { Json }
import ./burette { Reading, are_well_formed, never_go_down, sum_of_differences }
import ./endpoint_spec {
  Line, ends_before_colour_change, has_endpoint_at_ph, has_one_nearest_line, has_steepest_part,
  is_at_set_ph, is_by_indicator, is_close_to_line, is_endpoint_of, is_first_nearest,
  is_middle_of_steepest, is_on_curve_so_far, is_on_nearest_line, lies_between_readings,
  line_through, ph_gap, reaches,
}
import ./setup { FineMl, Ml, Ph }

pub type Method = ph_curve | indicator | set_ph
pub Method is Json

// `ml` is the volume delivered at the endpoint, which lies between the two numbered readings.
pub data Endpoint { method: Method, ml: FineMl, from_reading: Int, to_reading: Int }
pub Endpoint is Json

pub fn find(readings: [Reading], endpoint_ph: Ph?) -> Endpoint? {
  proved require are_well_formed(readings) and never_go_down(readings)
  claim is_endpoint_of(result, readings, endpoint_ph)
  claim if result is some(endpoint) { lies_between_readings(endpoint, readings) }
  claim if readings.any(reading => reading.colour_changed) { result is not none }
  claim if result is some(endpoint) and endpoint.method is :set_ph {
    endpoint_ph is some(ph) and is_close_to_line(endpoint, readings, ph)
  }

  // Someone who titrated as far as their pH is never left without it, or given another endpoint.
  claim if endpoint_ph is some(ph) and reaches(readings, ph) {
    result is some(endpoint)
      and endpoint.method is :set_ph
      and ph_gap(readings, endpoint.from_reading, endpoint.to_reading, ph) == 0
  }

  if endpoint_ph is some(ph) { return by_set_ph(readings, ph) else by_indicator(readings) }
  colour_change = by_indicator(readings)
  by_ph_curve(readings, colour_change) else colour_change
}

// ## The pH curve

// With only two points there's one slope, and no steepest part.
const min_points = 3

data Point { reading: Int, volume: Ml, ph: Ph }

spec fn is_recorded(point: Point, readings: [Reading]) -> Bool {
  1 <= point.reading <= readings.size
    and readings[point.reading - 1].ph == point.ph
    and point.volume.units == sum_of_differences(readings, point.reading)
}

spec fn is_in_order(points: [Point]) -> Bool {
  every j in 0..points.size {
    every i in 0..j {
      points[i].reading < points[j].reading and points[i].volume < points[j].volume
    }
  }
}

// These points are the whole curve of the first `count` readings.
spec fn is_curve_of(points: [Point], readings: [Reading], count: Int) -> Bool {
  is_in_order(points)
    and (every point in points {
      is_recorded(point, readings) and is_on_curve_so_far(readings, point.reading, count)
    })
    and every number: Int {
      if is_on_curve_so_far(readings, number, count) {
        any point in points { point.reading == number }
      }
    }
}

// If the pH was read several times at one volume, the last counts, since the electrode had settled.
fn curve(readings: [Reading]) -> List<Point> {
  proved require never_go_down(readings)
  claim is_curve_of(result, readings, readings.size)

  volumes = burette.running_totals(readings)
  var points = List<Point>()
  for at, reading in readings {
    invariant is_curve_of(points, readings, at)

    ph = reading.ph else continue
    if points.last() is some(last) and last.volume == volumes[at] { _ = points.pop() }
    points.push(Point { reading: at + 1, volume: volumes[at], ph })
  }

  points
}

// Step i of a curve leads from point i - 1 to point i. The pH may rise or fall.
spec fn rise(points: [Point], step: Int) -> Int {
  if 1 <= step < points.size {
    (points[step].ph.units - points[step - 1].ph.units).abs()
  } else {
    0
  }
}

spec fn width(points: [Point], step: Int) -> Int {
  if 1 <= step < points.size {
    points[step].volume.units - points[step - 1].volume.units
  } else {
    1
  }
}

spec fn is_steeper(points: [Point], step: Int, other: Int) -> Bool {
  rise(points, step) * width(points, other) > rise(points, other) * width(points, step)
}

// Returns the first of the steepest steps, or none if the curve is flat.
fn steepest_step(points: [Point]) -> Int? {
  proved require is_in_order(points)
  claim match result {
    some(step) => 1 <= step < points.size and rise(points, step) > 0
    none => every step in 1..points.size { rise(points, step) == 0 }
  }

  claim if result is some(step) {
    every other in 1..points.size { not is_steeper(points, other, step) }
  }

  claim if result is some(step) {
    every earlier in 1..step { is_steeper(points, step, earlier) }
  }

  var best: Int? = none, best_rise = 0, best_width = 1
  for step in 1..points.size {
    invariant match best {
      some(found) => 1 <= found < step
        and best_rise > 0
        and best_rise == rise(points, found)
        and best_width == width(points, found)
      none => best_rise == 0
    }

    invariant best_width > 0
    invariant every other in 1..step {
      rise(points, other) * best_width <= best_rise * width(points, other)
    }

    step_rise = (points[step].ph - points[step - 1].ph).abs().units
    step_width = (points[step].volume - points[step - 1].volume).units
    if step_rise * best_width > best_rise * step_width {
      best = step
      best_rise = step_rise
      best_width = step_width
    }
  }

  best
}

// The middle of the steepest step. A curve that ends before the colour change gives none, since it
// may have missed the jump.
fn by_ph_curve(readings: [Reading], colour_change: Endpoint?) -> Endpoint? {
  proved require are_well_formed(readings) and never_go_down(readings)
  proved require is_by_indicator(colour_change, readings)
  claim (result is not none)
    == (has_steepest_part(readings) and not ends_before_colour_change(readings))
  claim if result is some(endpoint) { is_middle_of_steepest(endpoint, readings) }
  claim if result is some(endpoint) { lies_between_readings(endpoint, readings) }

  points = curve(readings)
  if points.size < min_points { return none }
  last = points[points.size - 1]
  if colour_change is some(marked) and 10 * last.volume.units < marked.ml.units { return none }
  step = try steepest_step(points)
  (from, to) = (points[step - 1], points[step])
  ml = FineMl.units(5 * (from.volume + to.volume).units)
  Endpoint { method: :ph_curve, ml, from_reading: from.reading, to_reading: to.reading }
}

// ## A set pH

spec fn gap(points: [Point], step: Int, ph: Ph) -> Int {
  if step < 1 or step >= points.size { return 0 }
  (first, last) = (points[step - 1].ph.units, points[step].ph.units)
  max(0, max(min(first, last) - ph.units, ph.units - max(first, last)))
}

// Returns the first of the steps that come nearest to `ph`, passing over those that are flat.
fn nearest_step(points: [Point], ph: Ph) -> Int? {
  claim match result {
    some(step) => 1 <= step < points.size and rise(points, step) > 0
    none => every step in 1..points.size { rise(points, step) == 0 }
  }

  claim if result is some(step) {
    every other in 1..points.size {
      if rise(points, other) > 0 {
        (ours, theirs) = (gap(points, step, ph), gap(points, other, ph))
        if other < step { ours < theirs } else { ours <= theirs }
      }
    }
  }

  var best: Int? = none, best_gap = 0
  for step in 1..points.size {
    invariant match best {
      some(found) => 1 <= found < step
        and rise(points, found) > 0
        and best_gap == gap(points, found, ph)
        and every other in 1..step {
          if rise(points, other) > 0 {
            theirs = gap(points, other, ph)
            if other < found { best_gap < theirs } else { best_gap <= theirs }
          }
        }
      none => every other in 1..step { rise(points, other) == 0 }
    }

    (from, to) = (points[step - 1].ph, points[step].ph)
    if from == to { continue }
    step_gap = (ph.units - ph.units.clamp(min(from, to).units, max(from, to).units)).abs()
    if best is none or step_gap < best_gap {
      best = step
      best_gap = step_gap
    }
  }

  best
}

spec fn line_of(from: Point, to: Point) -> Line {
  Line {
    from_ml: 10 * from.volume.units,
    to_ml: 10 * to.volume.units,
    from_ph: from.ph.units,
    to_ph: to.ph.units,
  }
}

// Where the line through two points has this pH, which may be far outside them.
fn volume_at(from: Point, to: Point, ph: Ph) -> Ml {
  proved require from.ph != to.ph
  claim line_of(from, to).rounds_to(ph, 10 * result.units)
  claim if from.volume <= to.volume and min(from.ph, to.ph) <= ph <= max(from.ph, to.ph) {
    from.volume <= result <= to.volume
  }

  // The whole volume is rounded, since a tie goes by its last digit.
  (low, high) = if from.ph < to.ph { (from, to) } else { (to, from) }
  weighted = low.volume * (high.ph - ph).units + high.volume * (ph - low.ph).units
  weighted.div((high.ph - low.ph).units, :half_even)
}

fn by_set_ph(readings: [Reading], ph: Ph) -> Endpoint? {
  proved require never_go_down(readings)
  claim (result is not none) == has_endpoint_at_ph(readings, ph)
  claim if result is some(endpoint) { is_at_set_ph(endpoint, readings, ph) }
  claim if reaches(readings, ph) { result is not none }

  points = curve(readings)
  step = try nearest_step(points, ph)
  (from, to) = (points[step - 1], points[step])
  volume = volume_at(from, to, ph)
  ml = FineMl.units(10 * volume.units)
  found = Endpoint { method: :set_ph, ml, from_reading: from.reading, to_reading: to.reading }
  prove is_first_nearest(readings, from.reading, to.reading, ph)
  prove line_through(readings, from.reading, to.reading) == line_of(from, to)
  prove every other: Endpoint {
    if is_on_nearest_line(other, readings, ph) { other == found }
  } by {
    has_one_nearest_line(other, found, readings, ph)
  }

  // An endpoint has to lie between its readings, so none is made up for a curve that stops short.
  if from.volume <= volume <= to.volume { found } else { none }
}

// ## The indicator

// The end of the addition that changed the colour.
fn by_indicator(readings: [Reading]) -> Endpoint? {
  proved require are_well_formed(readings) and never_go_down(readings)
  claim is_by_indicator(result, readings)
  claim if result is some(endpoint) { lies_between_readings(endpoint, readings) }

  at = try readings.find_where(reading => reading.colour_changed)
  ml = FineMl.units(10 * burette.running_totals(readings)[at].units)
  Endpoint { method: :indicator, ml, from_reading: at, to_reading: at + 1 }
}
