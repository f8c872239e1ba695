// A run, and what each person may do to it.
import error
import ./burette { Reading, are_valid }
import ./correction { Corrections, are_acceptable, readings_after, setup_after }
import ./setup { Setup }
import ./titration { Results, Titration, are_results_of }

const max_amendments = 100

// Whoever is making a change.
pub data Actor { id: Int, is_instructor: Bool, now: Moment }

// The results are kept as they were signed, so that no later build can work out different ones.
pub data SignOff { instructor_id: Int, signed_at: Moment, results: Results }

pub type Reason = Text where not it.is_blank() and it.char_count() <= 1000

// `setup` and `results` are the run's with this amendment and those before it.
pub data Amendment {
  author_id: Int,
  amended_at: Moment,
  reason: Reason,
  corrections: Corrections,
  setup: Setup,
  results: Results,
}

pub data Run {
  analyst_id: Int,
  started_at: Moment,

  // Goes up with each change, so that a client can say which state of the run it means.
  version: Int = 1,

  // Once the run is signed off this stays as it is, and `amended` has the corrections.
  titration: Titration,
  sign_off: SignOff? = none,
  amendments: List<Amendment> = [],
}

pub fn Run.unamended_results(self) -> Results {
  if @sign_off is some(signed) { signed.results } else { @titration.results() }
}

pub fn Run.latest_results(self) -> Results {
  if @amendments.last() is some(last) { last.results } else { @unamended_results() }
}

// Each amendment fitted when it was added, so one that doesn't now is the server's fault.
pub fn Run.amended(self) -> Titration {
  correction.apply(@titration, @amendments.flat_map(amendment => amendment.corrections)) catch e {
    fail error.other("a run's stored amendments don't fit it: {e}")
  }
}

fn Run.check_open(self) {
  if @sign_off is not none {
    fail error.conflict("the run is signed off", code: "signed_off")
  }
}

fn Run.check_editable(self, actor: Actor) {
  if actor.id != @analyst_id { fail error.forbidden("only its analyst edits a run") }
  @check_open()
}

fn Run.check_version(self, seen: Int) {
  if seen != @version {
    fail error.conflict("the run is at version {@version}, so look at it again", code: "stale")
  }
}

pub fn Run.record(edit self, actor: Actor, reading: Reading) {
  spec before = old @titration
  claim succeeds
    == (actor.id == @analyst_id
      and @sign_off is none
      and are_valid(before.readings + [reading], before.setup.capacity_ml))

  claim if succeeds {
    @titration.readings == before.readings + [reading] and @titration.setup == before.setup
  }

  claim self == if succeeds { Run { ..old self, titration: @titration } } else { old self }

  @check_editable(actor)
  @titration = Titration(@titration.setup, (copy @titration.readings) + [reading])
}

// A reading's number changes when one before it is inserted or removed, so this needs the version
// that the numbers were taken from.
pub fn Run.correct(edit self, actor: Actor, seen_version: Int, corrections: Corrections) {
  spec before = old @titration
  claim succeeds
    == (actor.id == @analyst_id
      and @sign_off is none
      and seen_version == @version
      and are_acceptable(before.setup, before.readings, corrections))

  claim if succeeds {
    @titration.setup == setup_after(before.setup, corrections)
      and @titration.readings == readings_after(before.readings, corrections)
  }

  claim self == if succeeds { Run { ..old self, titration: @titration } } else { old self }

  @check_editable(actor)
  @check_version(seen_version)
  @titration = correction.apply(@titration, corrections)
}

pub fn Run.sign(edit self, actor: Actor, reviewed_version: Int) {
  claim succeeds
    == (actor.is_instructor
      and actor.id != @analyst_id
      and (old @sign_off) is none
      and reviewed_version == @version)

  claim if succeeds {
    @sign_off is some(signed)
      and signed.instructor_id == actor.id
      and signed.signed_at == actor.now
      and are_results_of(signed.results, @titration.setup, @titration.readings)
  }

  claim self == if succeeds { Run { ..old self, sign_off: @sign_off } } else { old self }

  if not actor.is_instructor { fail error.forbidden("only an instructor signs a run off") }
  if actor.id == @analyst_id {
    fail error.forbidden("nobody signs off their own run", code: "own_run")
  }

  @check_open()
  @check_version(reviewed_version)
  @sign_off = SignOff {
    instructor_id: actor.id,
    signed_at: actor.now,
    results: @titration.results(),
  }
}

pub fn Run.amend(
  edit self,
  actor: Actor,
  seen_version: Int,
  reason: Reason,
  corrections: Corrections,
) {
  if actor.id != @analyst_id and not actor.is_instructor {
    fail error.forbidden("only its analyst or an instructor amends a run")
  }

  if @sign_off is none {
    fail error.conflict("the run isn't signed off, so its analyst can correct it", code: "open")
  }

  @check_version(seen_version)
  if @amendments.size >= max_amendments {
    fail error.new(
      422,
      "a run has at most {max_amendments} amendments",
      code: "too_many_amendments",
    )
  }

  corrected = correction.apply(@amended(), corrections)
  @amendments.push(Amendment {
    author_id: actor.id,
    amended_at: actor.now,
    reason,
    corrections,
    setup: corrected.setup,
    results: corrected.results(),
  })
}
