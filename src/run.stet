// A run, and what each person may do to it.
import error
import ./burette { Reading }
import ./titration { Titration }

// Whoever is making a change.
pub data Actor { id: Int, is_instructor: Bool, now: Moment }

pub data Run {
  analyst_id: Int,
  started_at: Moment,

  // Goes up with each change, so that a client can say which state of the run it means.
  version: Int = 1,
  titration: Titration,
}

fn Run.check_editable(self, actor: Actor) {
  if actor.id != @analyst_id { fail error.forbidden("only its analyst edits a run") }
}

pub fn Run.record(edit self, actor: Actor, reading: Reading) {
  claim if succeeds { @titration.readings == (old @titration.readings) + [reading] }

  @check_editable(actor)
  @titration = Titration(@titration.setup, (copy @titration.readings) + [reading])
}
