import ./bench { acid }
import ./setup { TitrantMolarity }

// From a sample of 25 mL.
fn shown(titrant_molarity: TitrantMolarity, endpoint_ml: FineMl) -> Text {
  require endpoint_ml >= 0

  "{Concentration.at_endpoint(Setup { ..acid(), titrant_molarity }, endpoint_ml)}"
}

test "a half goes to the even digit" {
  expect shown(0.002005, 12.5) == "0.001002" and shown(0.002007, 12.5) == "0.001004"
  expect shown(0.000205, 12.25) == "0.0001004" and shown(0.000205, 12.75) == "0.0001046"
}

test "four figures give way to six places at 0.001" {
  expect shown(0.001, 24.995) == "0.0009998"
  expect shown(0.000001, 24_999) == "0.001000"
  expect shown(0.001, 25.01) == "0.001000" and shown(0.001, 25.015) == "0.001001"
}

test "it's rounded only once" { expect shown(0.000001, 3908.74) == "0.0001563" }

expect shown(0.1, 0) == "0.000000"

test "the weakest result keeps its figures" {
  setup = Setup { ..acid(), sample_ml: 9999.99, titrant_molarity: 0.000001, titrant_moles: 19 }
  expect "{Concentration.at_endpoint(setup, 0.005)}" == "0.00000000000002632"
}

test "a mean isn't rounded before the concentration is, however small it is" {
  expect "{Concentration.at_mean(acid(), 30.01, 3)}" == "0.040013"
  setup = Setup { ..acid(), sample_ml: 9999.99, titrant_molarity: 0.000001, titrant_moles: 19 }
  expect "{Concentration.at_mean(setup, 0.005, 10)}" == "0.000000000000002632"
}

test "JSON has a plain number, which reads back" (molarity: Concentration) {
  text = json.encode(molarity)
  expect text.trim_prefix("-").bytes.all(byte => byte.is_digit() or byte == '.')
  expect json.decode<Concentration>(text) == molarity
}

// A concentration used to be saved as one of these.
type SixPlaces = Decimal(6)

test "a figure that was saved with six places is shown as it was" (saved: SixPlaces) {
  expect json.encode(json.decode<Concentration>(json.encode(saved))) == json.encode(saved)
}
