// The analyte's concentration: how it's worked out, rounded and written.
import decimal
import format
import json { Json }
import ./setup { FineMl, Setup }

// Moles per litre, in units of the 18th place. The weakest result needs 17 places and the strongest
// has 11 digits before the point, which no Decimal can hold.
pub type Concentration { pub readonly units: i128 }

const places = 18
const sixth_place = 1_000_000_000_000

// ## Writing it

// It has six places, and any further ones up to the last that isn't 0. So a figure that was saved
// when they all had six is shown as it was then.
pub Concentration is Shown, FromText {
  is_number = true

  fn text(self) -> Text {
    var text = decimal.text(@units, places)
    for _ in 6..places {
      if text.ends_with("0") { _ = text.pop() }
    }

    text
  }

  fn read(text: Str) -> Concentration? {
    (whole, after_point) = text.cut('.')
    fraction = try after_point
    if fraction.size > places { return none }
    units = i128.parse("{whole}{fraction.pad_end(places, '0')}") catch _ { return none }
    Concentration { units }
  }
}

// Without this line, JSON would have the text in quotes.
pub Concentration is Json {
  fn put_to(self, edit out: json.Out, _: format.Levels) { out.put_json(text => text.add("{self}")) }

  fn get_from<I: format.Reader of json.In>(edit input: I, _: format.Levels) -> Concentration? {
    input.read_or_unfit(Concentration.read(try input.digits()), "must be a plain decimal")
  }
}

// ## What it has to be
// At the endpoint, the moles of analyte and of titrant are in the equation's ratio. So the exact
// concentration, in units, is `titrant_side` over `sample_side`.

spec fn titrant_side(setup: Setup, thousandths: Int) -> Int {
  1_000_000_000_000 * setup.titrant_molarity.units * thousandths * setup.analyte_moles
}

spec fn sample_side(setup: Setup) -> Int {
  claim result >= 1

  10 * setup.sample_ml.units * setup.titrant_moles
}

// What a 1 in the last digit is worth: the sixth place from 0.001 mol/L up, and below that the
// fourth significant figure.
spec fn last_digit(exact_units: Int) -> Int {
  if exact_units >= 1_000_000_000_000_000 { 1_000_000_000_000 } else { fourth_figure(exact_units) }
}

spec fn fourth_figure(number: Int) -> Int {
  claim result >= 1

  if number < 10_000 { 1 } else { 10 * fourth_figure(number / 10) }
}

// No other multiple of `digit` is nearer to the fraction, and a tie goes to the even one.
pub spec fn is_rounded(units: Int, top: Int, bottom: Int, digit: Int) -> Bool {
  twice_off = 2 * max(units * bottom - top, top - units * bottom)
  digit >= 1
    and units % digit == 0
    and (twice_off < digit * bottom or (twice_off == digit * bottom and units / digit % 2 == 0))
}

// This and the next are for `count` samples that together took this many thousandths of a
// millilitre.
pub spec fn is_nearest_to_mean(
  molarity: Concentration,
  setup: Setup,
  thousandths: Int,
  count: Int,
) -> Bool {
  opaque
  (titrant, samples) = (titrant_side(setup, thousandths), count * sample_side(setup))
  count >= 1 and is_rounded(molarity.units, titrant, samples, last_digit(titrant / samples))
}

// The moles that this concentration stands for are within 0.05% of those that the titrant matched.
pub spec fn is_close_to_mean(
  molarity: Concentration,
  setup: Setup,
  thousandths: Int,
  count: Int,
) -> Bool {
  opaque
  (analyte, titrant) =
    (molarity.units * (count * sample_side(setup)), titrant_side(setup, thousandths))
  9995 * titrant <= 10_000 * analyte <= 10_005 * titrant
}

// A single titre is its own mean.
pub spec fn is_nearest(molarity: Concentration, setup: Setup, endpoint_ml: FineMl) -> Bool {
  is_nearest_to_mean(molarity, setup, endpoint_ml.units, 1)
}

pub spec fn is_close(molarity: Concentration, setup: Setup, endpoint_ml: FineMl) -> Bool {
  is_close_to_mean(molarity, setup, endpoint_ml.units, 1)
}

// ## Working it out

pub fn Concentration.at_endpoint(setup: Setup, endpoint_ml: FineMl) -> Concentration {
  proved require endpoint_ml >= 0
  claim is_nearest(result, setup, endpoint_ml)
  claim is_close(result, setup, endpoint_ml)
  claim result.units >= 0 and (result.units == 0) == (endpoint_ml == 0)

  Concentration.at_mean(setup, endpoint_ml, 1)
}

// At the exact mean of `count` titres. The 18 places have room for four figures unless that's under
// 0.0002 mL.
pub fn Concentration.at_mean(setup: Setup, total_ml: FineMl, count: Int) -> Concentration {
  proved require count >= 1 and (total_ml == 0 or 5 * total_ml.units >= count)
  claim is_nearest_to_mean(result, setup, total_ml.units, count)
  claim is_close_to_mean(result, setup, total_ml.units, count)
  claim result.units >= 0 and (result.units == 0) == (total_ml == 0)

  titrant_units = i128(setup.titrant_molarity.units) * sixth_place
  titrant = titrant_units * total_ml.units * setup.analyte_moles
  sample = i128(count) * (10 * setup.sample_ml.units * setup.titrant_moles)
  step = rounding_step(titrant / sample)
  steps = titrant.div_round(sample * step, :half_even) else never
  proof rounding_is_close(steps * step, titrant, sample, step)
  Concentration { units: steps * step }
}

// The largest power of ten that leaves four figures, up to the sixth place.
fn rounding_step(exact_units: i128) -> i128 {
  claim result == last_digit(exact_units)
  claim result == 1 or 1 < result <= exact_units / 1000

  var step: i128 = 1
  while step < sixth_place and exact_units >= 10_000 * step { step *= 10 }
  step
}

// ## Lemmas

pub proof fn has_one_nearest(a: Concentration, b: Concentration, setup: Setup, ml: FineMl) {
  require is_nearest(a, setup, ml) and is_nearest(b, setup, ml)
  claim a == b

  spec (titrant, sample) = (titrant_side(setup, ml.units), sample_side(setup))
  has_one_rounding(a.units, b.units, titrant, sample, last_digit(titrant / sample))
}

proof fn has_one_rounding(a: Int, b: Int, top: Int, bottom: Int, digit: Int) {
  require bottom >= 1 and is_rounded(a, top, bottom, digit) and is_rounded(b, top, bottom, digit)
  claim a == b
}

// Half of a digit that's at most a thousandth of the value is at most 0.05% of it.
proof fn rounding_is_close(units: Int, top: Int, bottom: Int, digit: Int) {
  require bottom >= 1 and is_rounded(units, top, bottom, digit)
  require top == 0 or 1000 * digit <= top / bottom
  claim 9995 * top <= 10_000 * (units * bottom) <= 10_005 * top
  claim units >= 0 and (units == 0) == (top == 0)
}
