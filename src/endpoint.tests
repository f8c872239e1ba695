import ./bench { added, marked, refill, start }
import ./setup { Ml }

fn on_curve(ml: FineMl, from_reading: Int, to_reading: Int) -> Endpoint {
  Endpoint { method: :ph_curve, ml, from_reading, to_reading }
}

test "the endpoint is the middle of the steepest step, and not of the largest" {
  readings = [start(1, 1), added(25.9, 6), added(25.95, 7), added(26, 9.5), added(30, 12)]
  expect find(readings, none) == on_curve(24.975, 3, 4)
}

test "the pH may fall" {
  expect find([start(0, 13), added(10, 11), added(10.1, 3), added(20, 1)], none)
    == on_curve(10.05, 2, 3)
}

test "a step may span a refill, and readings that have no pH" {
  readings = [start(0, 1), added(49.9, 3), added(50), refill(2), added(2.1, 11), added(9, 12)]
  expect find(readings, none) == on_curve(50, 2, 5)
}

test "the last pH at a volume counts" {
  readings = [start(0, 1), added(10, 3), added(10.1, 4), added(10.1, 10), added(10.2, 11)]
  expect find(readings, none) == on_curve(10.05, 2, 4)
}

test "the first of two steps that are equally steep wins" {
  expect find([start(0, 1), added(1, 4), added(2, 7)], none) == on_curve(0.5, 1, 2)
}

test "the indicator decides if there's no curve, or it's flat" {
  expected = Endpoint { method: :indicator, ml: 24.5, from_reading: 2, to_reading: 3 }
  expect find([start(0.5), added(20), marked(25), added(26)], none) == expected
  expect find([start(0.5, 1), added(20), marked(25), added(26, 12)], none) == expected
  expect find([start(0.5, 7), added(20, 7), marked(25), added(26, 7)], none) == expected
  expect find([start(0.5, 1), added(20, 2), marked(25), added(26, 12)], none)
    == on_curve(22.5, 2, 4)
}

expect find([start(0)], none) is none
expect find([start(0, 1), added(20, 12)], none) is none
expect find([start(0, 1), added(0, 7), refill(0, 12)], none) is none

type Small = Int where 0 <= it <= 5
data Drop { hundredths: Small, ph: Small?, refills_first: Bool }

// Returns the readings, and the last pH at each volume in the flask.
fn pour(drops: [Drop], marked_drop: Int? = none) -> (List<Reading>, Map<Int, Int>) {
  var readings: List<Reading> = [start(0)], level = 0, in_flask = 0, ph_at = Map<Int, Int>()
  for at, drop in drops {
    if drop.refills_first {
      level = 3
      readings.push(refill(0.03))
    }

    level += drop.hundredths
    in_flask += drop.hundredths
    reading = added(Ml.units(level), drop.ph.map(ph => Ph.units(1000 * ph)))
    readings.push(Reading { ..reading, colour_changed: marked_drop == at })
    if drop.ph is some(ph) { ph_at[in_flask] = ph }
  }

  (readings, ph_at)
}

// The model knows the flask's volume, and nothing of burettes. Small numbers make ties common.
test "the endpoint is that of a plain model" (drops: List<Drop>, marked_drop: Small?) {
  (readings, ph_at) = pour(drops, marked_drop)
  volumes = ph_at.keys()
  var expected: FineMl? = none, steepest = 0.0
  for i in 1..volumes.size {
    (low, high) = (volumes[i - 1], volumes[i])
    slope = F64((ph_at[high] - ph_at[low]).abs()) / F64(high - low)
    if slope > steepest and volumes.size >= 3 {
      steepest = slope
      expected = FineMl.units((low + high) * 10 / 2)
    }
  }

  if marked_drop is some(at) and at < drops.size {
    at_mark = drops[..at + 1].sum(drop => drop.hundredths)
    if expected is none or volumes.all(volume => volume < at_mark) {
      expected = FineMl.units(10 * at_mark)
    }
  }

  expect find(readings, none)?.ml == expected
}

// ## A set pH

fn at_set_ph(ml: FineMl, from_reading: Int, to_reading: Int) -> Endpoint {
  Endpoint { method: :set_ph, ml, from_reading, to_reading }
}

test "a set pH is found on its step's line, even across a refill" {
  readings = [start(30.15, 1.1), added(49.65, 1.9), refill(0.5), added(5.45, 4.2), added(5.55, 9.8)]
  expect find(readings, 8.2) == at_set_ph(24.52, 4, 5)
  expect find(readings, 5.6) == at_set_ph(24.48, 4, 5)
  expect find(readings, 3.05) == at_set_ph(21.98, 2, 4)
}

test "the pH may fall to a set pH, and a step includes both of its ends" {
  readings = [start(0, 8.1), added(5, 5), added(6, 4)]
  expect find(readings, 4.5) == at_set_ph(5.5, 2, 3)
  expect find(readings, 5) == at_set_ph(5, 1, 2)
  expect find(readings, 4) == at_set_ph(6, 2, 3)
}

test "two points are enough for a set pH, and a tie goes to the volume's even digit" {
  expect find([start(0, 3), added(0.05, 9)], 6) == at_set_ph(0.02, 1, 2)
  expect find([start(0), added(0.01, 3), added(0.06, 9)], 6) == at_set_ph(0.04, 2, 3)
  expect find([start(0), added(0.01, 9), added(0.06, 3)], 6) == at_set_ph(0.04, 2, 3)
}

test "the first step that includes a set pH has it, unless that's flat" {
  expect find([start(0, 3), added(10, 8.4), added(10.1, 8), added(10.2, 9)], 8.2)
    == at_set_ph(9.63, 1, 2)
  expect find([start(0, 3), added(10, 8.4), added(10, 7.8), added(10.2, 8.8)], 8.2)
    == at_set_ph(10.08, 3, 4)
  expect find([start(0, 7), added(1, 7), added(2, 9)], 7) == at_set_ph(1, 2, 3)
}

test "a curve that never reaches a set pH leaves it to the indicator, and not the steepest step" {
  for readings in [
    [start(0), added(5), added(10)],
    [start(0, 8.2), added(5, 8.2), added(10, 8.2)],
    [start(0, 3), added(5, 3.1), added(10, 4)],   // The line has 8.2 after the last reading,
    [start(0, 9), added(5, 9.1), added(10, 12)],  // before the first,
    [start(0, 3), added(5, 8), added(10, 8)],     // or where the pH was seen to be 8.
  ] {
    expect find(readings, 8.2) is none
    expect find((copy readings[..]) + [marked(11)], 8.2)
      == Endpoint { method: :indicator, ml: 11, from_reading: 3, to_reading: 4 }
  }
}

test "a near miss counts if it rounds to the end of its step" {
  expect find([start(0, 3), added(24.5, 7.19), added(24.6, 8.19)], 8.2) == at_set_ph(24.6, 2, 3)
  expect find([start(0, 8.21), added(0.1, 9.21)], 8.2) == at_set_ph(0, 1, 2)
  expect find([start(0, 7.15), added(0.1, 8.15)], 8.2) == at_set_ph(0.1, 1, 2)
  expect find([start(0), added(0.01, 7.15), added(0.11, 8.15)], 8.2) is none
}

type Quarters = Int where -2 <= it <= 22

// A float holds these quarters exactly, and so it does a tie.
test "a set pH's endpoint is that of a plain model" (drops: List<Drop>, quarters: Quarters) {
  (readings, ph_at) = pour(drops)
  (volumes, wanted) = (ph_at.keys(), F64(quarters) / 4)
  var expected: FineMl? = none, nearest = F64.infinity()
  for i in 1..volumes.size {
    (low, high) = (volumes[i - 1], volumes[i])
    (first, last) = (F64(ph_at[low]), F64(ph_at[high]))
    is_included = (wanted - first) * (wanted - last) <= 0
    distance = if is_included { 0.0 } else { min((wanted - first).abs(), (wanted - last).abs()) }
    if first == last or distance >= nearest { continue }

    nearest = distance
    exact = F64(low) + (wanted - first) * F64(high - low) / (last - first)
    below = exact.floor().to_int() else panic("it's small")
    rounded = [below, below + 1].min_by(n => ((F64(n) - exact).abs(), n % 2 != 0))
    expected = if rounded is some(n) and low <= n <= high { FineMl.units(10 * n) } else { none }
  }

  expect find(readings, Ph.units(250 * quarters))?.ml == expected
}
