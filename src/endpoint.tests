import ./bench { added, marked, refill, start }

fn on_curve(ml: FineMl, from_reading: Int, to_reading: Int) -> Endpoint {
  Endpoint { method: :ph_curve, ml, from_reading, to_reading }
}

test "the endpoint is the middle of the steepest step, and not of the largest" {
  readings = [start(1, 1), added(25.9, 6), added(25.95, 7), added(26, 9.5), added(30, 12)]
  expect find(readings) == on_curve(24.975, 3, 4)
}

test "the pH may fall" {
  expect find([start(0, 13), added(10, 11), added(10.1, 3), added(20, 1)]) == on_curve(10.05, 2, 3)
}

test "a step may span a refill, and readings that have no pH" {
  readings = [start(0, 1), added(49.9, 3), added(50), refill(2), added(2.1, 11), added(9, 12)]
  expect find(readings) == on_curve(50, 2, 5)
}

test "the last pH at a volume counts" {
  readings = [start(0, 1), added(10, 3), added(10.1, 4), added(10.1, 10), added(10.2, 11)]
  expect find(readings) == on_curve(10.05, 2, 4)
}

test "the first of two steps that are equally steep wins" {
  expect find([start(0, 1), added(1, 4), added(2, 7)]) == on_curve(0.5, 1, 2)
}

test "the indicator decides if there's no curve, or it's flat" {
  expected = Endpoint { method: :indicator, ml: 24.5, from_reading: 2, to_reading: 3 }
  expect find([start(0.5), added(20), marked(25), added(26)]) == expected
  expect find([start(0.5, 1), added(20), marked(25), added(26, 12)]) == expected
  expect find([start(0.5, 7), added(20, 7), marked(25), added(26, 7)]) == expected
  expect find([start(0.5, 1), added(20, 2), marked(25), added(26, 12)]) == on_curve(22.5, 2, 4)
}

expect find([start(0)]) is none
expect find([start(0, 1), added(20, 12)]) is none
expect find([start(0, 1), added(0, 7), refill(0, 12)]) is none

type Small = Int where 0 <= it <= 5
data Drop { hundredths: Small, ph: Small?, refills_first: Bool }

// The model knows the flask's volume, and nothing of burettes. Small numbers make ties common.
test "the endpoint is that of a plain model" (drops: List<Drop>) {
  var readings: List<Reading> = [start(0)], level = 0, in_flask = 0, ph_at = Map<Int, Int>()
  for drop in drops {
    if drop.refills_first {
      level = 3
      readings.push(refill(0.03))
    }

    level += drop.hundredths
    in_flask += drop.hundredths
    readings.push(added(Ml.units(level), drop.ph.map(ph => Ph.units(1000 * ph))))
    if drop.ph is some(ph) { ph_at[in_flask] = ph }
  }

  volumes = ph_at.keys()
  var expected: FineMl? = none, steepest = 0.0
  for i in 1..volumes.size {
    (low, high) = (volumes[i - 1], volumes[i])
    slope = F64((ph_at[high] - ph_at[low]).abs()) / F64(high - low)
    if slope > steepest and volumes.size >= 3 {
      steepest = slope
      expected = FineMl.units((low + high) * 10 / 2)
    }
  }

  expect find(readings)?.ml == expected
}
