// A run, and what each person may do to it.
import error
import ./burette { Reading }
import ./correction { Corrections }
import ./titration { Results, Titration }

// Whoever is making a change.
pub data Actor { id: Int, is_instructor: Bool, now: Moment }

// The results are kept as they were signed, so that no later build can work out different ones.
pub data SignOff { instructor_id: Int, signed_at: Moment, results: Results }

pub data Run {
  analyst_id: Int,
  started_at: Moment,

  // Goes up with each change, so that a client can say which state of the run it means.
  version: Int = 1,
  titration: Titration,
  sign_off: SignOff? = none,
}

pub fn Run.results(self) -> Results {
  if @sign_off is some(signed) { signed.results } else { @titration.results() }
}

fn Run.check_open(self) {
  if @sign_off is not none {
    fail error.conflict("the run is signed off", code: "signed_off")
  }
}

fn Run.check_editable(self, actor: Actor) {
  if actor.id != @analyst_id { fail error.forbidden("only its analyst edits a run") }
  @check_open()
}

fn Run.check_version(self, seen: Int) {
  if seen != @version {
    fail error.conflict("the run is at version {@version}, so look at it again", code: "stale")
  }
}

pub fn Run.record(edit self, actor: Actor, reading: Reading) {
  claim if succeeds { @titration.readings == (old @titration.readings) + [reading] }

  @check_editable(actor)
  @titration = Titration(@titration.setup, (copy @titration.readings) + [reading])
}

// A reading's number changes when one before it is inserted or removed, so this needs the version
// that the numbers were taken from.
pub fn Run.correct(edit self, actor: Actor, seen_version: Int, corrections: Corrections) {
  @check_editable(actor)
  @check_version(seen_version)
  @titration = correction.apply(@titration, corrections)
}

pub fn Run.sign(edit self, actor: Actor, reviewed_version: Int) {
  claim succeeds
    == (actor.is_instructor
      and actor.id != @analyst_id
      and (old @sign_off) is none
      and reviewed_version == @version)

  if not actor.is_instructor { fail error.forbidden("only an instructor signs a run off") }
  if actor.id == @analyst_id {
    fail error.forbidden("nobody signs off their own run", code: "own_run")
  }

  @check_open()
  @check_version(reviewed_version)
  @sign_off = SignOff {
    instructor_id: actor.id,
    signed_at: actor.now,
    results: @titration.results(),
  }
}
