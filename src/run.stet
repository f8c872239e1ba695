// A run, and what each person may do to it.
import error
import ./burette { Reading }
import ./correction { Corrections }
import ./titration { Titration }

// Whoever is making a change.
pub data Actor { id: Int, is_instructor: Bool, now: Moment }

pub data Run {
  analyst_id: Int,
  started_at: Moment,

  // Goes up with each change, so that a client can say which state of the run it means.
  version: Int = 1,
  titration: Titration,
}

fn Run.check_editable(self, actor: Actor) {
  if actor.id != @analyst_id { fail error.forbidden("only its analyst edits a run") }
}

fn Run.check_version(self, seen: Int) {
  if seen != @version {
    fail error.conflict("the run is at version {@version}, so look at it again", code: "stale")
  }
}

pub fn Run.record(edit self, actor: Actor, reading: Reading) {
  claim if succeeds { @titration.readings == (old @titration.readings) + [reading] }

  @check_editable(actor)
  @titration = Titration(@titration.setup, (copy @titration.readings) + [reading])
}

// A reading's number changes when one before it is inserted or removed, so this needs the version
// that the numbers were taken from.
pub fn Run.correct(edit self, actor: Actor, seen_version: Int, corrections: Corrections) {
  @check_editable(actor)
  @check_version(seen_version)
  @titration = correction.apply(@titration, corrections)
}
