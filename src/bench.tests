// Short ways for tests to write readings.
import ./burette { Level, Ph, Reading }

pub fn start(ml: Level, ph: Ph? = none) -> Reading { Reading { kind: :start, ml, ph } }
pub fn added(ml: Level, ph: Ph? = none) -> Reading { Reading { ml, ph } }
pub fn refill(ml: Level, ph: Ph? = none) -> Reading { Reading { kind: :refill, ml, ph } }
pub fn marked(ml: Level) -> Reading { Reading { ml, colour_changed: true } }
