// Short ways for tests to write readings and setups.
import ./burette { Level, Reading }
import ./setup { Ph, Setup }

pub fn start(ml: Level, ph: Ph? = none) -> Reading { Reading { kind: :start, ml, ph } }
pub fn added(ml: Level, ph: Ph? = none) -> Reading { Reading { ml, ph } }
pub fn refill(ml: Level, ph: Ph? = none) -> Reading { Reading { kind: :refill, ml, ph } }
pub fn marked(ml: Level) -> Reading { Reading { ml, colour_changed: true } }

// 25 mL of acid, titrated with 0.1 M base from a 50 mL burette.
pub fn acid() -> Setup {
  Setup {
    sample: "Flask 1",
    analyte: "HCl",
    titrant: "NaOH",
    capacity_ml: 50,
    sample_ml: 25,
    titrant_molarity: 0.1,
  }
}
