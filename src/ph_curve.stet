// A titration's pH against the volume delivered.
import ./burette { Reading, never_go_down, sum_of_differences }
import ./endpoint_spec { is_on_curve_so_far }
import ./setup { Ml, Ph }

pub data Point { reading: Int, volume: Ml, ph: Ph }

spec fn is_recorded(point: Point, readings: [Reading]) -> Bool {
  1 <= point.reading <= readings.size
    and readings[point.reading - 1].ph == point.ph
    and point.volume.units == sum_of_differences(readings, point.reading)
}

pub spec fn is_in_order(points: [Point]) -> Bool {
  every j in 0..points.size {
    every i in 0..j {
      points[i].reading < points[j].reading and points[i].volume < points[j].volume
    }
  }
}

// These points are the whole curve of the first `count` readings.
pub spec fn is_curve_of(points: [Point], readings: [Reading], count: Int) -> Bool {
  is_in_order(points)
    and (every point in points {
      is_recorded(point, readings) and is_on_curve_so_far(readings, point.reading, count)
    })
    and every number: Int {
      if is_on_curve_so_far(readings, number, count) {
        any point in points { point.reading == number }
      }
    }
}

// If the pH was read several times at one volume, the last counts, since the electrode had settled.
pub fn points_of(readings: [Reading]) -> List<Point> {
  proved require never_go_down(readings)
  claim is_curve_of(result, readings, readings.size)

  volumes = burette.running_totals(readings)
  var found = List<Point>()
  for at, reading in readings {
    invariant is_curve_of(found, readings, at)

    ph = reading.ph else continue
    if found.last() is some(last) and last.volume == volumes[at] { _ = found.pop() }
    found.push(Point { reading: at + 1, volume: volumes[at], ph })
  }

  found
}

// Step i of a curve leads from point i - 1 to point i. The pH may rise or fall.
pub spec fn rise(points: [Point], step: Int) -> Int {
  if 1 <= step < points.size {
    (points[step].ph.units - points[step - 1].ph.units).abs()
  } else {
    0
  }
}
