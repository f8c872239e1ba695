// Finds the endpoint where the pH curve has the setup's `endpoint_ph`.
import ./burette { Reading, never_go_down }
import ./endpoint { Endpoint }
import ./endpoint_spec {
  Line, has_endpoint_at_ph, has_one_nearest_line, is_at_set_ph, is_first_nearest,
  is_on_nearest_line, line_through, reaches,
}
import ./ph_curve { Point, rise }
import ./setup { FineMl, Ml, Ph }

spec fn gap(points: [Point], step: Int, ph: Ph) -> Int {
  if step < 1 or step >= points.size { return 0 }
  (first, last) = (points[step - 1].ph.units, points[step].ph.units)
  max(0, max(min(first, last) - ph.units, ph.units - max(first, last)))
}

// Returns the first of the steps that come nearest to `ph`, passing over those that are flat.
fn nearest_step(points: [Point], ph: Ph) -> Int? {
  claim match result {
    some(step) => 1 <= step < points.size and rise(points, step) > 0
    none => every step in 1..points.size { rise(points, step) == 0 }
  }

  claim if result is some(step) {
    every other in 1..points.size {
      if rise(points, other) > 0 {
        (ours, theirs) = (gap(points, step, ph), gap(points, other, ph))
        if other < step { ours < theirs } else { ours <= theirs }
      }
    }
  }

  var best: Int? = none, best_gap = 0
  for step in 1..points.size {
    invariant match best {
      some(found) => 1 <= found < step
        and rise(points, found) > 0
        and best_gap == gap(points, found, ph)
        and every other in 1..step {
          if rise(points, other) > 0 {
            theirs = gap(points, other, ph)
            if other < found { best_gap < theirs } else { best_gap <= theirs }
          }
        }
      none => every other in 1..step { rise(points, other) == 0 }
    }

    (from, to) = (points[step - 1].ph, points[step].ph)
    if from == to { continue }
    step_gap = (ph.units - ph.units.clamp(min(from, to).units, max(from, to).units)).abs()
    if best is none or step_gap < best_gap {
      best = step
      best_gap = step_gap
    }
  }

  best
}

spec fn line_of(from: Point, to: Point) -> Line {
  Line {
    from_ml: 10 * from.volume.units,
    to_ml: 10 * to.volume.units,
    from_ph: from.ph.units,
    to_ph: to.ph.units,
  }
}

// Where the line through two points has this pH, which may be far outside them.
fn volume_at(from: Point, to: Point, ph: Ph) -> Ml {
  proved require from.ph != to.ph
  claim line_of(from, to).rounds_to(ph, 10 * result.units)
  claim if from.volume <= to.volume and min(from.ph, to.ph) <= ph <= max(from.ph, to.ph) {
    from.volume <= result <= to.volume
  }

  // The whole volume is rounded, since a tie goes by its last digit.
  (low, high) = if from.ph < to.ph { (from, to) } else { (to, from) }
  weighted = low.volume * (high.ph - ph).units + high.volume * (ph - low.ph).units
  weighted.div((high.ph - low.ph).units, :half_even)
}

pub fn find(readings: [Reading], ph: Ph) -> Endpoint? {
  proved require never_go_down(readings)
  claim (result is not none) == has_endpoint_at_ph(readings, ph)
  claim if result is some(endpoint) { is_at_set_ph(endpoint, readings, ph) }
  claim if reaches(readings, ph) { result is not none }

  points = ph_curve.points_of(readings)
  step = try nearest_step(points, ph)
  (from, to) = (points[step - 1], points[step])
  volume = volume_at(from, to, ph)
  ml = FineMl.units(10 * volume.units)
  found = Endpoint { method: :set_ph, ml, from_reading: from.reading, to_reading: to.reading }
  prove is_first_nearest(readings, from.reading, to.reading, ph)
  prove line_through(readings, from.reading, to.reading) == line_of(from, to)
  prove every other: Endpoint {
    if is_on_nearest_line(other, readings, ph) { other == found }
  } by {
    has_one_nearest_line(other, found, readings, ph)
  }

  // An endpoint has to lie between its readings, so none is made up for a curve that stops short.
  if from.volume <= volume <= to.volume { found } else { none }
}
