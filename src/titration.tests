import ./bench { acid, added, marked, refill, start }

fn molarity_of(results: Results) -> Text { json.encode(results.analyte_molarity) }

test "the concentration comes from the endpoint, and not from all that was delivered" {
  results = Titration(acid(), [start(0.5), marked(24.1), added(30)]).results()
  expect results.delivered_ml == 29.5 and molarity_of(results) == "0.094400"
}

test "a diprotic acid is half as concentrated" {
  sulfuric = Setup { ..acid(), titrant_moles: 2 }
  expect molarity_of(Titration(sulfuric, [start(0), marked(20)]).results()) == "0.040000"
}

expect Titration(acid(), [start(0), added(5)]).results()
  == Results { delivered_ml: 5, endpoint: none, analyte_molarity: none }

expect Titration(acid(), [start(5), added(4)]) fails error.Error { status: 422, .. }

test "the largest figures fit" {
  setup = Setup {
    ..acid(),
    capacity_ml: 1000,
    sample_ml: 0.01,
    titrant_molarity: 50,
    analyte_moles: 20,
  }

  var readings: List<Reading> = [start(0)]
  for _ in 0..499 { readings.extend([added(1000), refill(0)]) }
  results = Titration(setup, readings + [marked(1000)]).results()
  expect results.delivered_ml == 500_000 and molarity_of(results) == "50000000000.000000"
}

test "the largest figures fit at a set pH, even from a line that's almost flat" {
  var readings: List<Reading> = [start(0, -2)]
  for _ in 0..499 { readings.extend([added(1000), refill(0)]) }
  setup = Setup { ..acid(), capacity_ml: 1000, endpoint_ph: 15.999 }
  expect Titration(setup, (copy readings) + [added(1000, 16)]).results().endpoint?.ml == 499_972.22
  expect Titration(setup, readings + [added(1000, -1.999)]).results().endpoint is none
}
