// Finds the endpoint at the pH curve's steepest step, for a setup that has no `endpoint_ph`.
import ./burette { Reading, are_well_formed, never_go_down }
import ./endpoint { Endpoint }
import ./endpoint_spec {
  ends_before_colour_change, has_steepest_part, is_by_indicator, is_middle_of_steepest,
  lies_between_readings,
}
import ./ph_curve { Point, is_in_order, rise }
import ./setup { FineMl }

// With only two points there's one slope, and no steepest part.
const min_points = 3

spec fn width(points: [Point], step: Int) -> Int {
  if 1 <= step < points.size {
    points[step].volume.units - points[step - 1].volume.units
  } else {
    1
  }
}

spec fn is_steeper(points: [Point], step: Int, other: Int) -> Bool {
  rise(points, step) * width(points, other) > rise(points, other) * width(points, step)
}

// Returns the first of the steepest steps, or none if the curve is flat.
fn first_steepest(points: [Point]) -> Int? {
  proved require is_in_order(points)
  claim match result {
    some(step) => 1 <= step < points.size and rise(points, step) > 0
    none => every step in 1..points.size { rise(points, step) == 0 }
  }

  claim if result is some(step) {
    every other in 1..points.size { not is_steeper(points, other, step) }
  }

  claim if result is some(step) {
    every earlier in 1..step { is_steeper(points, step, earlier) }
  }

  var best: Int? = none, best_rise = 0, best_width = 1
  for step in 1..points.size {
    invariant match best {
      some(found) => 1 <= found < step
        and best_rise > 0
        and best_rise == rise(points, found)
        and best_width == width(points, found)
      none => best_rise == 0
    }

    invariant best_width > 0
    invariant every other in 1..step {
      rise(points, other) * best_width <= best_rise * width(points, other)
    }

    step_rise = (points[step].ph - points[step - 1].ph).abs().units
    step_width = (points[step].volume - points[step - 1].volume).units
    if step_rise * best_width > best_rise * step_width {
      best = step
      best_rise = step_rise
      best_width = step_width
    }
  }

  best
}

// The middle of the steepest step. A curve that ends before the colour change gives none, since it
// may have missed the jump.
pub fn find(readings: [Reading], colour_change: Endpoint?) -> Endpoint? {
  proved require are_well_formed(readings) and never_go_down(readings)
  proved require is_by_indicator(colour_change, readings)
  claim (result is not none)
    == (has_steepest_part(readings) and not ends_before_colour_change(readings))
  claim if result is some(endpoint) { is_middle_of_steepest(endpoint, readings) }
  claim if result is some(endpoint) { lies_between_readings(endpoint, readings) }

  points = ph_curve.points_of(readings)
  if points.size < min_points { return none }
  last = points[points.size - 1]
  if colour_change is some(marked) and 10 * last.volume.units < marked.ml.units { return none }
  step = try first_steepest(points)
  (from, to) = (points[step - 1], points[step])
  ml = FineMl.units(5 * (from.volume + to.volume).units)
  Endpoint { method: :ph_curve, ml, from_reading: from.reading, to_reading: to.reading }
}
