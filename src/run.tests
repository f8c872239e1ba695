import json
import ./actor { Actor }
import ./bench { acid, added, refill, start }
import ./burette { Kind }
import ./correction { NumberedReading }

const ann = Actor { id: 2, is_instructor: false, now: Moment.epoch() }
const ida = Actor { ..ann, id: 3, is_instructor: true }

fn signed_run() -> Run {
  var run = Run {
    analyst_id: ann.id,
    started_at: ann.now,
    titration: Titration(acid(), [start(0)]),
  }

  run.sign(ida, 1)
  run
}

fn one_more_reading() -> SentForOpenRun {
  [:insert_reading(NumberedReading { number: 2, reading: added(1) })]
}

test "another analyst can't amend a run" {
  var run = signed_run()
  expect run.amend(Actor { ..ann, id: 4 }, 1, "Mine now", one_more_reading()) fails error.Error {
    status: 403,
    ..,
  }
}

test "a run has room for a hundred amendments" {
  var run = signed_run()
  for _ in 0..100 { run.amend(ida, 1, "Left out", one_more_reading()) }
  expect run.amended().readings.size == 101
  expect run.amend(each(ann, ida), 1, "Left out", one_more_reading()) fails error.Error {
    status: 422,
    ..,
  }
}

test "a reviewer's amendments count toward the analyst's eighty, even if the analyst instructs" {
  analyst = Actor { ..ann, is_instructor: each(false, true) }
  var run = signed_run()
  for _ in 0..79 { run.amend(ida, 1, "Left out", one_more_reading()) }
  run.amend(analyst, 1, "Left out", one_more_reading())
  expect run.amend(analyst, 1, "Left out", one_more_reading()) fails error.Error { status: 422, .. }
}

type Action = replace | insert | remove
data Rewrite { action: Action, place: u8, kind: Kind? }
type Rewrites = List<Rewrite> where 1 <= it.size <= 5

// Makes this in a plain list, and returns it as JSON. The levels stay in order, so that a wrong
// kind gives a wrong volume and isn't refused.
fn Rewrite.make(self, edit readings: List<Reading>) -> Text {
  at = Int(@place) % readings.size
  ml = readings[at].ml
  named = if @kind is some(kind) { ",\"kind\":\"{kind.name}\"" } else { "" }
  reading = "\"reading\":\{\"ml\":{ml}{named}}"
  match @action {
    :replace => {
      if @kind is some(kind) { readings[at].kind = kind }
      "\{\"type\":\"replace_reading\",\"number\":{at + 1},{reading}}"
    }
    :insert => {
      readings.insert(at + 1, Reading { kind: @kind else :addition, ml })
      "\{\"type\":\"insert_reading\",\"number\":{at + 2},{reading}}"
    }
    :remove => {
      _ = readings.remove(at)
      "\{\"type\":\"remove_reading\",\"number\":{at + 1}}"
    }
  }
}

test "whatever a request does first, a reading's kind changes only to one that it names" (
  rewrites: Rewrites,
  as_amendment: Bool,
) {
  var readings: List<Reading> = [start(0), added(10), refill(12), added(20), refill(22), added(30)]
  var run = Run { analyst_id: ann.id, started_at: ann.now, titration: Titration(acid(), readings) }
  var parts = List<Text>()
  for rewrite in rewrites { parts.push(rewrite.make(edit readings)) }
  sent = json.decode_strict<SentForOpenRun>("[{parts.join(",")}]")

  is_valid = burette.first_fault(readings, acid().capacity_ml) is none
  if as_amendment { run.sign(ida, 1) }
  (if as_amendment {
    run.amend(ann, 1, "Misread", sent)
  } else {
    run.correct(ann, 1, sent)
  }) catch refusal {
    expect refusal.status == 422 and not is_valid
    return
  }

  expect run.amended().readings == readings
}
