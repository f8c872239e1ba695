// A run, and what each person may do to it.
import error
import ./actor { Actor }
import ./burette { Reading, are_valid }
import ./correction {
  SavedWithAmendment, SentForAmendment, SentForOpenRun, are_acceptable, as_meant, readings_after,
  setup_after,
}
import ./setup { Setup }
import ./titration { Results, Titration, are_results_of }

const max_amendments = 100

// The rest are left for reviewers, so that the analyst can't keep them from correcting the run.
const max_amendments_for_analyst = 80

// The results are kept as they were signed, so that no later build can work out different ones.
pub data SignOff { instructor_id: Int, signed_at: Moment, results: Results }

pub type Reason = Text where not it.is_blank() and it.char_count() <= 1000

// `setup` and `results` are the run's with this amendment and those before it.
pub data Amendment {
  author_id: Int,
  amended_at: Moment,
  reason: Reason,
  corrections: SavedWithAmendment,
  setup: Setup,
  results: Results,
}

pub data Run {
  analyst_id: Int,
  started_at: Moment,

  // Goes up with each change, so that a client can say which state of the run it means.
  version: Int = 1,

  // Once the run is signed off this stays as it is, and `amended` has the corrections.
  titration: Titration,
  sign_off: SignOff? = none,
  amendments: List<Amendment> = [],
}

// ## What a run's kept figures have to be

// The signed setup, with each of the first `count` amendments made in turn.
pub spec fn Run.setup_as_of(self, count: Int) -> Setup {
  if count <= 0 or count > @amendments.size { return @titration.setup }
  setup_after(@setup_as_of(count - 1), @amendments[count - 1].corrections)
}

pub spec fn Run.readings_as_of(self, count: Int) -> [Reading] {
  if count <= 0 or count > @amendments.size { return @titration.readings }
  readings_after(@readings_as_of(count - 1), @amendments[count - 1].corrections)
}

// This amendment fits the run as those before it left it.
pub spec fn Run.does_amendment_fit(self, at: Int) -> Bool {
  @amendments.get(at) is some(amendment)
    and are_acceptable(@setup_as_of(at), @readings_as_of(at), amendment.corrections)
}

// Unlike the figures, this doesn't depend on how the build that saved the run rounded them.
pub spec fn Run.has_fitting_amendments(self) -> Bool {
  if @sign_off is none { return @amendments.is_empty() }
  every at in 0..@amendments.size { @does_amendment_fit(at) }
}

// This amendment fits, and keeps the setup and the results that the run has once it's made.
pub spec fn Run.is_amendment_right(self, at: Int) -> Bool {
  @amendments.get(at) is some(amendment)
    and @does_amendment_fit(at)
    and amendment.setup == @setup_as_of(at + 1)
    and are_results_of(amendment.results, @setup_as_of(at + 1), @readings_as_of(at + 1))
}

// This isn't a claim on the type, since a stored run keeps the figures of the build that saved it.
pub spec fn Run.has_right_figures(self) -> Bool {
  claim if result { @has_fitting_amendments() }

  signed = @sign_off else return @amendments.is_empty()
  are_results_of(signed.results, @titration.setup, @titration.readings)
    and every at in 0..@amendments.size { @is_amendment_right(at) }
}

// ## Looking at a run

// Whether a sign-off or an amendment is a reviewer's, who is any instructor but the run's analyst.
// Nobody else can enter one, so the ids are enough, however old it is.
pub fn is_reviewed(analyst_id: Int, author_id: Int) -> Bool { author_id != analyst_id }

pub fn Run.unamended_results(self) -> Results {
  claim if @has_right_figures() {
    are_results_of(result, @titration.setup, @titration.readings)
  }

  if @sign_off is some(signed) { signed.results } else { @titration.results() }
}

pub fn Run.latest_results(self) -> Results {
  claim if @has_right_figures() {
    are_results_of(result, @setup_as_of(@amendments.size), @readings_as_of(@amendments.size))
  }

  if @amendments.last() is some(last) { last.results } else { @unamended_results() }
}

// Each amendment fitted when it was added, so one that doesn't now is the server's fault.
pub fn Run.amended(self) -> Titration {
  claim if @has_fitting_amendments() { succeeds }
  claim if succeeds {
    result.setup == @setup_as_of(@amendments.size)
      and result.readings == @readings_as_of(@amendments.size)
  }

  proof all_at_once(self, @amendments.size)
  corrections = @amendments.flat_map(amendment => amendment.corrections)
  correction.apply_saved(@titration, corrections) catch e {
    fail error.other("a run's stored amendments don't fit it: {e}")
  }
}

// ## Changing a run

fn Run.check_open(self) {
  if @sign_off is not none {
    fail error.conflict("the run is signed off", code: "signed_off")
  }
}

fn Run.check_editable(self, actor: Actor) {
  if actor.id != @analyst_id { fail error.forbidden("only its analyst edits a run") }
  @check_open()
}

fn Run.check_version(self, seen: Int) {
  if seen != @version {
    fail error.conflict("the run is at version {@version}, so look at it again", code: "stale")
  }
}

fn Run.check_room(self, actor: Actor) {
  limit = if actor.id == @analyst_id { max_amendments_for_analyst } else { max_amendments }
  if @amendments.size >= limit {
    fail error.new(
      422,
      "you may amend a run only while it has fewer than {limit} amendments",
      code: "too_many_amendments",
    )
  }
}

// Recording a reading raises the version, so one that names a version can't be recorded again.
pub fn Run.record(edit self, actor: Actor, seen_version: Int?, reading: Reading) {
  spec before = old @titration
  claim succeeds
    == (actor.id == @analyst_id
      and @sign_off is none
      and (seen_version is none or seen_version == @version)
      and are_valid(before.readings + [reading], before.setup.capacity_ml))

  claim if succeeds {
    @titration.readings == before.readings + [reading] and @titration.setup == before.setup
  }

  claim self == if succeeds { Run { ..old self, titration: @titration } } else { old self }

  @check_editable(actor)
  if seen_version is some(seen) { @check_version(seen) }
  @titration = Titration(@titration.setup, (copy @titration.readings) + [reading])
}

// A reading's number changes when one before it is inserted or removed, so this needs the version
// that the numbers were taken from.
pub fn Run.correct(edit self, actor: Actor, seen_version: Int, sent: SentForOpenRun) {
  spec before = old @titration
  spec corrections = as_meant(before.readings, sent)
  claim succeeds
    == (actor.id == @analyst_id
      and @sign_off is none
      and seen_version == @version
      and are_acceptable(before.setup, before.readings, corrections))

  claim if succeeds {
    @titration.setup == setup_after(before.setup, corrections)
      and @titration.readings == readings_after(before.readings, corrections)
  }

  claim self == if succeeds { Run { ..old self, titration: @titration } } else { old self }

  @check_editable(actor)
  @check_version(seen_version)
  @titration = correction.apply_sent(@titration, sent).0
}

pub fn Run.sign(edit self, actor: Actor, reviewed_version: Int) {
  claim succeeds
    == (actor.is_instructor
      and actor.id != @analyst_id
      and (old @sign_off) is none
      and reviewed_version == @version)

  claim if succeeds {
    @sign_off is some(signed)
      and signed.instructor_id == actor.id
      and signed.signed_at == actor.now
      and are_results_of(signed.results, @titration.setup, @titration.readings)
  }

  claim self == if succeeds { Run { ..old self, sign_off: @sign_off } } else { old self }

  if not actor.is_instructor { fail error.forbidden("only an instructor signs a run off") }
  if actor.id == @analyst_id {
    fail error.forbidden("nobody signs off their own run", code: "own_run")
  }

  @check_open()
  @check_version(reviewed_version)
  @sign_off = SignOff {
    instructor_id: actor.id,
    signed_at: actor.now,
    results: @titration.results(),
  }
}

pub fn Run.amend(
  edit self,
  actor: Actor,
  seen_version: Int,
  reason: Reason,
  sent: SentForAmendment,
) {
  spec earlier = old @amendments
  spec meant = as_meant((old self).readings_as_of(earlier.size), sent)
  claim if (old self).has_fitting_amendments() {
    succeeds
      == ((actor.id == @analyst_id or actor.is_instructor)
        and @sign_off is not none
        and seen_version == @version
        and (actor.id != @analyst_id or not sent.is_empty())
        and earlier.size < (if actor.id == @analyst_id { 80 } else { 100 })
        and are_acceptable(
          (old self).setup_as_of(earlier.size),
          (old self).readings_as_of(earlier.size),
          meant,
        ))
  }

  claim if succeeds {
    @amendments.last() is some(added)
      and @amendments == earlier + [added]
      and added.author_id == actor.id
      and added.amended_at == actor.now
      and added.reason == reason
      and added.corrections == meant
      and @is_amendment_right(earlier.size)
  }

  claim self == if succeeds { Run { ..old self, amendments: @amendments } } else { old self }

  if actor.id != @analyst_id and not actor.is_instructor {
    fail error.forbidden("only its analyst or an instructor amends a run")
  }

  if @sign_off is none {
    fail error.conflict("the run isn't signed off, so its analyst can correct it", code: "open")
  }

  @check_version(seen_version)
  if sent.is_empty() and actor.id == @analyst_id {
    fail error.new(
      422,
      "only a reviewer amends a run without correcting it",
      code: "no_corrections",
    )
  }

  @check_room(actor)
  (corrected, corrections) = correction.apply_sent(@amended(), sent)
  @amendments.push(Amendment {
    author_id: actor.id,
    amended_at: actor.now,
    reason,
    corrections,
    setup: corrected.setup,
    results: corrected.results(),
  })
}

// ## Lemmas

// Making the amendments' corrections as one list is the same as making each amendment in turn.
proof fn all_at_once(run: Run, count: Int) {
  require 0 <= count <= run.amendments.size

  spec all = run.amendments[..count].flat_map(amendment => amendment.corrections)
  claim setup_after(run.titration.setup, all) == run.setup_as_of(count)
  claim readings_after(run.titration.readings, all) == run.readings_as_of(count)
  claim if run.has_fitting_amendments() {
    are_acceptable(run.titration.setup, run.titration.readings, all)
  }

  if count > 0 {
    all_at_once(run, count - 1)
    correction.in_two_lots(
      run.titration.setup,
      run.titration.readings,
      run.amendments[..count - 1].flat_map(amendment => amendment.corrections),
      run.amendments[count - 1].corrections,
    )
  }
}

// What a run was after some amendments doesn't depend on those that came later.
pub proof fn history_stays(before: Run, after: Run) {
  require after.titration == before.titration and before.amendments.is_prefix_of(after.amendments)
  claim every count in 0..=before.amendments.size {
    after.setup_as_of(count) == before.setup_as_of(count)
      and after.readings_as_of(count) == before.readings_as_of(count)
  }

  claim every at in 0..before.amendments.size {
    after.does_amendment_fit(at) == before.does_amendment_fit(at)
      and after.is_amendment_right(at) == before.is_amendment_right(at)
  }
}
