import ./bench { acid, added, start }
import ./correction { NumberedReading }

const ann = Actor { id: 2, is_instructor: false, now: Moment.epoch() }
const ida = Actor { ..ann, id: 3, is_instructor: true }

fn signed_run() -> Run {
  var run = Run {
    analyst_id: ann.id,
    started_at: ann.now,
    titration: Titration(acid(), [start(0)]),
  }

  run.sign(ida, 1)
  run
}

fn one_more_reading() -> Corrections {
  [:insert_reading(NumberedReading { number: 2, reading: added(1) })]
}

test "another analyst can't amend a run" {
  var run = signed_run()
  expect run.amend(Actor { ..ann, id: 4 }, 1, "Mine now", one_more_reading()) fails error.Error {
    status: 403,
    ..,
  }
}

test "a run has room for a hundred amendments" {
  var run = signed_run()
  for _ in 0..100 { run.amend(ida, 1, "Left out", one_more_reading()) }
  expect run.amended().readings.size == 101
  expect run.amend(each(ann, ida), 1, "Left out", one_more_reading()) fails error.Error {
    status: 422,
    ..,
  }
}

test "a reviewer's amendments count toward the analyst's eighty, even if the analyst instructs" {
  analyst = Actor { ..ann, is_instructor: each(false, true) }
  var run = signed_run()
  for _ in 0..79 { run.amend(ida, 1, "Left out", one_more_reading()) }
  run.amend(analyst, 1, "Left out", one_more_reading())
  expect run.amend(analyst, 1, "Left out", one_more_reading()) fails error.Error { status: 422, .. }
}
