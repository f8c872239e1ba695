import ./bench { acid, added, start }

fn sample_run() -> Run {
  titration = Titration(acid(), [start(0, 1), added(5), added(9, 3)])
  sign_off = SignOff {
    instructor_id: 3,
    signed_at: Moment.epoch() + 1h,
    results: titration.results(),
  }

  Run { analyst_id: 2, started_at: Moment.epoch(), version: 7, titration, sign_off }
}

test "a run comes back from its rows" {
  rows = Rows.of(sample_run())
  expect rows.is_valid() and rows.run() == sample_run()
}

test "rows that another program has damaged aren't taken for a run" {
  var rows = Rows.of(sample_run())
  if each(true, false) { _ = rows.readings.swap_remove(2) } else { rows.readings[3] = added(4) }
  expect not rows.is_valid()
  expect rows.run() fails error.Error { status: 500, .. }
}
