import ./bench { added, marked, refill, start }

test "a refill adds nothing, and each segment counts from its own start" {
  readings = [start(0.15), added(20), added(49.85), refill(1.2), added(1.2), added(13.45)]
  expect first_fault(readings, 50) is none
  expect segments(readings).values()
    == [Segment { from_ml: 0.15, to_ml: 49.85 }, Segment { from_ml: 1.2, to_ml: 13.45 }]
  expect running_totals(readings) == [0, 19.85, 49.7, 49.7, 49.7, 61.95]
  expect delivered(readings) == 61.95
}

expect delivered([start(3)]) == 0
expect delivered([start(3), refill(0), refill(7)]) == 0

test "the first reading at fault is named" {
  expect first_fault([], 50) == :no_start
  expect first_fault([added(1)], 50) == :no_start
  expect first_fault([start(0), start(1)], 50) == :second_start(2)
  expect first_fault([start(50.01)], 50) == :over_capacity(1)
  expect first_fault([start(0), added(50), refill(50.01)], 50) == :over_capacity(3)
  expect first_fault([start(0), added(9), refill(5), added(4.99)], 50) == :goes_down(4)
  expect first_fault([start(0), marked(1), added(2), marked(3)], 50) == :second_mark(4)
  expect first_fault([start(0), Reading { ..refill(0), colour_changed: true }], 50)
    == :mark_without_addition(2)
}

test "a run has room for a thousand readings" {
  expect first_fault([start(0)] + List.filled(999, added(1)), 50) is none
  expect first_fault([start(0)] + List.filled(1000, added(1)), 50) == :too_many_readings
}

type Action = pour(u8) | top_up(u8)

test "the volume delivered is what went into the flask" (actions: List<Action>) {
  var readings: List<Reading> = [start(0)], level = 0, in_flask = 0
  for action in actions {
    match action {
      :pour(hundredths) => {
        level += hundredths
        in_flask += hundredths
        readings.push(added(Ml.units(level)))
      }
      :top_up(hundredths) => {
        level = hundredths
        readings.push(refill(Ml.units(level)))
      }
    }
  }

  expect delivered(readings).units == in_flask
  expect running_totals(readings).last() == Ml.units(in_flask)
}
