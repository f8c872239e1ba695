// Corrections to a titration's setup and readings.
import error
import json { Json }
import ./burette { Reading }
import ./setup { Setup }
import ./titration { Titration }

pub type Correction =
  | replace_setup(NewSetup)
  | replace_reading(NumberedReading)
  | insert_reading(NumberedReading)
  | remove_reading(Numbered)

pub data NewSetup { setup: Setup }
pub data Numbered { number: Int }
pub data NumberedReading { number: Int, reading: Reading }

pub Correction is Json {
  tag = :member("type")
  is_saved = true
}

pub type Corrections = List<Correction> where 1 <= it.size <= 100

// Makes the corrections in order, so each number counts the readings as the last one left them.
// Only the end result has to follow the rules, so that readings which depend on each other can be
// mended together.
pub fn apply(titration: Titration, corrections: [Correction]) -> Titration {
  var setup = titration.setup, readings = copy titration.readings
  for correction in corrections {
    match correction {
      :replace_setup(new) => setup = new.setup
      :replace_reading(new) => readings[index_of(new.number, readings.size)] = new.reading
      :insert_reading(new) => readings.insert(index_of(new.number, readings.size + 1), new.reading)
      :remove_reading(gone) => _ = readings.remove(index_of(gone.number, readings.size))
    }
  }

  Titration(setup, readings)
}

fn index_of(number: Int, last: Int) -> Int {
  if not (1 <= number <= last) {
    fail error.new(422, "reading {number} isn't from 1 to {last}", code: "no_such_reading")
  }

  number - 1
}
