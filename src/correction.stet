// Corrections to a titration's setup and readings.
import error
import json { Json }
import ./burette { Kind, Level, Reading, are_valid }
import ./setup { Ph, Setup }
import ./titration { Titration }

// Each reading has its kind, so one that's saved with an amendment always means the same.
pub type Correction =
  | replace_setup(NewSetup)
  | replace_reading(NumberedReading)
  | insert_reading(NumberedReading)
  | remove_reading(Numbered)

pub data NewSetup { setup: Setup }
pub data Numbered { number: Int }
pub data NumberedReading { number: Int, reading: Reading }

pub Correction is Json {
  tag = :member("type")
  is_saved = true
}

// An amendment that has none approves the run as amended so far.
pub type CorrectionsOrNone = List<Correction> where it.size <= 100

// A correction as it's sent, where a replacement may leave out its kind.
pub type Request =
  | replace_setup(NewSetup)
  | replace_reading(NumberedReplacement)
  | insert_reading(NumberedReading)
  | remove_reading(Numbered)

pub Request is Json { tag = :member("type") }

pub data NumberedReplacement { number: Int, reading: Replacement }

// As in a Reading, `ph` may be null and `kind` may not.
pub data Replacement {
  kind: Kind? = none,
  ml: Level,
  ph: Ph?? = none,
  colour_changed: Bool = false,
}

pub Replacement is Json { null_is_none = false }

pub type Requests = List<Request> where 1 <= it.size <= 100
pub type RequestsOrNone = List<Request> where it.size <= 100

// ## What corrections have to do

// The last new setup counts.
pub spec fn setup_after(setup: Setup, corrections: [Correction]) -> Setup {
  last = corrections.last() else return setup
  if last is :replace_setup(new) { return new.setup }
  setup_after(setup, corrections[..corrections.size - 1])
}

pub spec fn readings_after(readings: [Reading], corrections: [Correction]) -> [Reading] {
  last = corrections.last() else return readings
  with_one(readings_after(readings, corrections[..corrections.size - 1]), last)
}

// The readings before and after the one that's named stay as they are, in their order.
spec fn with_one(readings: [Reading], correction: Correction) -> [Reading] {
  if not fits(readings, correction) { return readings }
  match correction {
    :replace_setup(_) => readings
    :replace_reading(new) => readings[..new.number - 1] + [new.reading] + readings[new.number..]
    :insert_reading(new) => readings[..new.number - 1] + [new.reading] + readings[new.number - 1..]
    :remove_reading(gone) => readings[..gone.number - 1] + readings[gone.number..]
  }
}

// It names a reading that's there, or inserts one just after the last.
spec fn fits(readings: [Reading], correction: Correction) -> Bool {
  match correction {
    :replace_setup(_) => true
    :replace_reading(new) => 1 <= new.number <= readings.size
    :insert_reading(new) => 1 <= new.number <= readings.size + 1
    :remove_reading(gone) => 1 <= gone.number <= readings.size
  }
}

pub spec fn all_fit(readings: [Reading], corrections: [Correction]) -> Bool {
  every i in 0..corrections.size {
    fits(readings_after(readings, corrections[..i]), corrections[i])
  }
}

pub spec fn are_acceptable(setup: Setup, readings: [Reading], corrections: [Correction]) -> Bool {
  all_fit(readings, corrections)
    and are_valid(
      readings_after(readings, corrections),
      setup_after(setup, corrections).capacity_ml,
    )
}

// Each request is about the readings as those before it left them.
pub spec fn as_meant(readings: [Reading], requests: [Request]) -> [Correction] {
  claim result.size == requests.size

  last = requests.last() else return []
  earlier = as_meant(readings, requests[..requests.size - 1])
  earlier + [meaning(readings_after(readings, earlier), last)]
}

// A replacement takes its kind, and nothing else, from the reading that it replaces. If there's no
// such reading then it doesn't fit, whatever its kind.
spec fn meaning(readings: [Reading], request: Request) -> Correction {
  match request {
    :replace_setup(new) => :replace_setup(new)
    :replace_reading(new) => {
      sent = new.reading
      kind = sent.kind else (readings.get(new.number - 1)?.kind else :addition)
      reading = Reading {
        kind,
        ml: sent.ml,
        ph: sent.ph else none,
        colour_changed: sent.colour_changed,
      }

      :replace_reading(NumberedReading { number: new.number, reading })
    }
    :insert_reading(new) => :insert_reading(new)
    :remove_reading(gone) => :remove_reading(gone)
  }
}

// Making some corrections and then some more is the same as making them all.
pub proof fn in_two_lots(
  setup: Setup,
  readings: [Reading],
  first: [Correction],
  rest: [Correction],
) {
  spec between = readings_after(readings, first)
  claim setup_after(setup, first + rest) == setup_after(setup_after(setup, first), rest)
  claim readings_after(readings, first + rest) == readings_after(between, rest)
  claim all_fit(readings, first + rest) == (all_fit(readings, first) and all_fit(between, rest))

  if not rest.is_empty() { in_two_lots(setup, readings, first, rest[..rest.size - 1]) }
}

// What the first requests mean doesn't depend on those that follow.
proof fn meaning_stays(readings: [Reading], requests: [Request], count: Int) {
  require 0 <= count <= requests.size
  claim as_meant(readings, requests)[..count] == as_meant(readings, requests[..count])

  if count < requests.size {
    meaning_stays(readings, requests[..requests.size - 1], count)
  }
}

// ## Making them

// Makes the corrections in order, so each number counts the readings as the last one left them.
// Only the end result has to follow the rules, so that readings which depend on each other can be
// mended together.
pub fn apply(titration: Titration, corrections: [Correction]) -> Titration {
  claim succeeds == are_acceptable(titration.setup, titration.readings, corrections)
  claim if succeeds {
    result.setup == setup_after(titration.setup, corrections)
      and result.readings == readings_after(titration.readings, corrections)
  }

  // Only an insertion adds to the number of readings, and only a removal takes from it.
  claim if succeeds {
    result.readings.size
      == titration.readings.size
        + corrections.count(each => each is :insert_reading(_))
        - corrections.count(each => each is :remove_reading(_))
  }

  var setup = titration.setup, readings = copy titration.readings
  for at, correction in corrections {
    invariant setup == setup_after(titration.setup, corrections[..at])
    invariant readings == readings_after(titration.readings, corrections[..at])
    invariant all_fit(titration.readings, corrections[..at])

    if correction is :replace_setup(new) { setup = new.setup }
    change_readings(edit readings, correction)
  }

  Titration(setup, readings)
}

// Returns the corrections that the requests ask for, with the kinds that they leave out.
pub fn spell_out(titration: Titration, requests: [Request]) -> List<Correction> {
  claim succeeds == all_fit(titration.readings, as_meant(titration.readings, requests))
  claim if succeeds { result == as_meant(titration.readings, requests) }

  var corrections = List<Correction>(), readings = copy titration.readings
  for at, request in requests {
    invariant corrections == as_meant(titration.readings, requests[..at])
    invariant readings == readings_after(titration.readings, corrections)
    invariant all_fit(titration.readings, corrections)

    proof meaning_stays(titration.readings, requests, at + 1)
    correction: Correction = match request {
      :replace_setup(new) => :replace_setup(new)
      :replace_reading(new) => {
        reading = new.reading.in_place_of(readings[index_of(new.number, readings.size)])
        :replace_reading(NumberedReading { number: new.number, reading })
      }
      :insert_reading(new) => :insert_reading(new)
      :remove_reading(gone) => :remove_reading(gone)
    }

    change_readings(edit readings, correction)
    corrections.push(correction)
  }

  corrections
}

fn Replacement.in_place_of(self, replaced: Reading) -> Reading {
  Reading {
    kind: @kind else replaced.kind,
    ml: @ml,
    ph: @ph else none,
    colour_changed: @colour_changed,
  }
}

fn change_readings(edit readings: List<Reading>, correction: Correction) {
  match correction {
    :replace_setup(_) => {}
    :replace_reading(new) => readings[index_of(new.number, readings.size)] = new.reading
    :insert_reading(new) => readings.insert(index_of(new.number, readings.size + 1), new.reading)
    :remove_reading(gone) => _ = readings.remove(index_of(gone.number, readings.size))
  }
}

fn index_of(number: Int, last: Int) -> Int {
  if not (1 <= number <= last) {
    fail error.new(422, "reading {number} isn't from 1 to {last}", code: "no_such_reading")
  }

  number - 1
}
