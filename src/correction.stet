// Corrections to a titration's setup and readings.
//
// What's sent and what's saved differ in one thing. A replacement that's sent may leave out its
// kind, to keep that of the reading that it replaces. An amendment saves it with the kind filled
// in, so that it means the same whenever it's made again, and by whichever build.
import error
import json { Json }
import ./burette { Kind, Level, Reading, are_valid }
import ./setup { Ph, Setup }
import ./titration { Titration }

pub type Correction<Replacement> =
  | replace_setup(NewSetup)
  | replace_reading(NumberedReading<Replacement>)
  | insert_reading(NumberedReading<Reading>)
  | remove_reading(Numbered)

pub data NewSetup { setup: Setup }
pub data Numbered { number: Int }
pub data NumberedReading<R> { number: Int, reading: R }

pub Correction<Replacement: Json> is Json { tag = :member("type") }

pub type SentCorrection = Correction<SentReplacement>
pub type SavedCorrection = Correction<Reading>

// It's a Reading whose `kind` may be left out.
pub data SentReplacement {
  kind: Kind? = none,
  ml: Level,
  ph: PhOrNull? = none,
  colour_changed: Bool = false,
}

// A `?` above means only that the field may be left out, since a `kind` of null is refused. So `ph`
// needs a type that allows null, which means the same as leaving it out.
pub SentReplacement is Json { null_is_none = false }
pub type PhOrNull = Ph?

// An amendment may have no corrections, and then it approves the run as amended so far.
pub type SentForOpenRun = List<SentCorrection> where 1 <= it.size <= 100
pub type SentForAmendment = List<SentCorrection> where it.size <= 100
pub type SavedWithAmendment = List<SavedCorrection> where it.size <= 100

// ## What corrections have to do

// The last new setup counts.
pub spec fn setup_after(setup: Setup, corrections: [SavedCorrection]) -> Setup {
  last = corrections.last() else return setup
  if last is :replace_setup(new) { return new.setup }
  setup_after(setup, corrections[..corrections.size - 1])
}

pub spec fn readings_after(readings: [Reading], corrections: [SavedCorrection]) -> [Reading] {
  last = corrections.last() else return readings
  with_one(readings_after(readings, corrections[..corrections.size - 1]), last)
}

// The readings before and after the one that's named stay as they are, in their order.
spec fn with_one(readings: [Reading], correction: SavedCorrection) -> [Reading] {
  if not fits(readings, correction) { return readings }
  match correction {
    :replace_setup(_) => readings
    :replace_reading(new) => readings[..new.number - 1] + [new.reading] + readings[new.number..]
    :insert_reading(new) => readings[..new.number - 1] + [new.reading] + readings[new.number - 1..]
    :remove_reading(gone) => readings[..gone.number - 1] + readings[gone.number..]
  }
}

// It names a reading that's there, or inserts one just after the last.
spec fn fits(readings: [Reading], correction: SavedCorrection) -> Bool {
  match correction {
    :replace_setup(_) => true
    :replace_reading(new) => 1 <= new.number <= readings.size
    :insert_reading(new) => 1 <= new.number <= readings.size + 1
    :remove_reading(gone) => 1 <= gone.number <= readings.size
  }
}

pub spec fn all_fit(readings: [Reading], corrections: [SavedCorrection]) -> Bool {
  every i in 0..corrections.size {
    fits(readings_after(readings, corrections[..i]), corrections[i])
  }
}

pub spec fn are_acceptable(
  setup: Setup,
  readings: [Reading],
  corrections: [SavedCorrection],
) -> Bool {
  all_fit(readings, corrections)
    and are_valid(
      readings_after(readings, corrections),
      setup_after(setup, corrections).capacity_ml,
    )
}

// Only an insertion adds to the number of readings, and only a removal takes from it.
spec fn size_after(readings: [Reading], corrections: [SavedCorrection]) -> Int {
  readings.size
    + corrections.count(each => each is :insert_reading(_))
    - corrections.count(each => each is :remove_reading(_))
}

// What these are saved as. Each is about the readings as those before it left them.
pub spec fn as_meant(readings: [Reading], sent: [SentCorrection]) -> [SavedCorrection] {
  claim result.size == sent.size

  last = sent.last() else return []
  earlier = as_meant(readings, sent[..sent.size - 1])
  earlier + [meaning(readings_after(readings, earlier), last)]
}

// A replacement takes its kind, and nothing else, from the reading that it replaces. If there's no
// such reading then it doesn't fit, whatever its kind.
spec fn meaning(readings: [Reading], sent: SentCorrection) -> SavedCorrection {
  match sent {
    :replace_setup(new) => :replace_setup(new)
    :replace_reading(new) => {
      given = new.reading
      kind = given.kind else (readings.get(new.number - 1)?.kind else :addition)
      reading = Reading {
        kind,
        ml: given.ml,
        ph: given.ph else none,
        colour_changed: given.colour_changed,
      }

      :replace_reading(NumberedReading { number: new.number, reading })
    }
    :insert_reading(new) => :insert_reading(new)
    :remove_reading(gone) => :remove_reading(gone)
  }
}

// Making some corrections and then some more is the same as making them all.
pub proof fn in_two_lots(
  setup: Setup,
  readings: [Reading],
  first: [SavedCorrection],
  rest: [SavedCorrection],
) {
  spec between = readings_after(readings, first)
  claim setup_after(setup, first + rest) == setup_after(setup_after(setup, first), rest)
  claim readings_after(readings, first + rest) == readings_after(between, rest)
  claim all_fit(readings, first + rest) == (all_fit(readings, first) and all_fit(between, rest))

  if not rest.is_empty() { in_two_lots(setup, readings, first, rest[..rest.size - 1]) }
}

// What the first corrections mean doesn't depend on those that follow.
proof fn meaning_stays(readings: [Reading], sent: [SentCorrection], count: Int) {
  require 0 <= count <= sent.size
  claim as_meant(readings, sent)[..count] == as_meant(readings, sent[..count])

  if count < sent.size { meaning_stays(readings, sent[..sent.size - 1], count) }
}

// ## Making them
// They're made in order, so each number counts the readings as the last one left them. Only the end
// result has to follow the rules, so that readings which depend on each other can be mended
// together.

// Returns the corrected titration, and the corrections as an amendment saves them.
pub fn apply_sent(
  titration: Titration,
  sent: [SentCorrection],
) -> (Titration, List<SavedCorrection>) {
  spec meant = as_meant(titration.readings, sent)
  claim succeeds == are_acceptable(titration.setup, titration.readings, meant)
  claim if succeeds {
    result.0.setup == setup_after(titration.setup, meant)
      and result.0.readings == readings_after(titration.readings, meant)
      and result.1 == meant
  }

  claim if succeeds {
    result.0.readings.size == size_after(titration.readings, meant)
  }

  var setup = titration.setup, readings = copy titration.readings, saved = List<SavedCorrection>()
  for at, next in sent {
    invariant saved == as_meant(titration.readings, sent[..at])
    invariant setup == setup_after(titration.setup, saved)
    invariant readings == readings_after(titration.readings, saved)
    invariant readings.size == size_after(titration.readings, saved)
    invariant all_fit(titration.readings, saved)

    proof meaning_stays(titration.readings, sent, at + 1)
    correction = with_kind(next, readings)
    make(edit setup, edit readings, correction)
    saved.push(correction)
  }

  (Titration(setup, readings), saved)
}

pub fn apply_saved(titration: Titration, corrections: [SavedCorrection]) -> Titration {
  claim succeeds == are_acceptable(titration.setup, titration.readings, corrections)
  claim if succeeds {
    result.setup == setup_after(titration.setup, corrections)
      and result.readings == readings_after(titration.readings, corrections)
  }

  claim if succeeds {
    result.readings.size == size_after(titration.readings, corrections)
  }

  var setup = titration.setup, readings = copy titration.readings
  for at, correction in corrections {
    invariant setup == setup_after(titration.setup, corrections[..at])
    invariant readings == readings_after(titration.readings, corrections[..at])
    invariant all_fit(titration.readings, corrections[..at])

    make(edit setup, edit readings, correction)
  }

  Titration(setup, readings)
}

fn with_kind(sent: SentCorrection, readings: [Reading]) -> SavedCorrection {
  match sent {
    :replace_setup(new) => :replace_setup(new)
    :replace_reading(new) => {
      reading = new.reading.in_place_of(readings[index_of(new.number, readings.size)])
      :replace_reading(NumberedReading { number: new.number, reading })
    }
    :insert_reading(new) => :insert_reading(new)
    :remove_reading(gone) => :remove_reading(gone)
  }
}

fn SentReplacement.in_place_of(self, replaced: Reading) -> Reading {
  Reading {
    kind: @kind else replaced.kind,
    ml: @ml,
    ph: @ph else none,
    colour_changed: @colour_changed,
  }
}

fn make(edit setup: Setup, edit readings: List<Reading>, correction: SavedCorrection) {
  match correction {
    :replace_setup(new) => setup = new.setup
    :replace_reading(new) => readings[index_of(new.number, readings.size)] = new.reading
    :insert_reading(new) => readings.insert(index_of(new.number, readings.size + 1), new.reading)
    :remove_reading(gone) => _ = readings.remove(index_of(gone.number, readings.size))
  }
}

fn index_of(number: Int, last: Int) -> Int {
  if not (1 <= number <= last) {
    fail error.new(422, "reading {number} isn't from 1 to {last}", code: "no_such_reading")
  }

  number - 1
}
