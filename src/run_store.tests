import ./actor { Actor }
import ./bench { acid, added, start }
import ./correction { Numbered }

fn sample_run() -> Run {
  titration = Titration(acid(), [start(0, 1), added(5), added(9, 3)])
  var run = Run { analyst_id: 2, started_at: Moment.epoch(), version: 7, titration }
  instructor = Actor { id: 3, is_instructor: true, now: Moment.epoch() + 1h }
  run.sign(instructor, 7)
  for number in [3, 2] {
    run.amend(instructor, 7, "Not ours", [:remove_reading(Numbered { number })])
  }

  run
}

test "a run comes back from its rows" {
  rows = Rows.of(sample_run())
  expect rows.is_valid() and rows.run() == sample_run()
}

test "rows that another program has damaged aren't taken for a run" {
  var rows = Rows.of(sample_run())
  if each(true, false) { _ = rows.readings.swap_remove(2) } else { rows.readings[3] = added(4) }
  expect not rows.is_valid()
  expect rows.run() fails error.Error { status: 500, .. }
}
