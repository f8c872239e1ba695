import ./bench { acid, added, marked, refill, start }

test "the concentration comes from the endpoint, and not from all that was delivered" {
  results = Titration(acid(), [start(0.5), marked(24.1), added(30)]).results()
  expect results.delivered_ml == 29.5 and results.analyte_molarity == 0.0944
}

test "a diprotic acid is half as concentrated" {
  sulfuric = Setup { ..acid(), titrant_moles: 2 }
  expect Titration(sulfuric, [start(0), marked(20)]).results().analyte_molarity == 0.04
}

test "a half goes to the even digit" {
  weak = Setup { ..acid(), titrant_molarity: 0.000005 }
  expect concentration(weak, 12.5) == 0.000002 and concentration(weak, 17.5) == 0.000004
}

expect Titration(acid(), [start(0), added(5)]).results()
  == Results { delivered_ml: 5, endpoint: none, analyte_molarity: none }

expect Titration(acid(), [start(5), added(4)]) fails error.Error { status: 422, .. }

test "the largest figures fit" {
  setup = Setup {
    ..acid(),
    capacity_ml: 1000,
    sample_ml: 0.01,
    titrant_molarity: 50,
    analyte_moles: 20,
  }

  var readings: List<Reading> = [start(0)]
  for _ in 0..499 { readings.extend([added(1000), refill(0)]) }
  results = Titration(setup, readings + [marked(1000)]).results()
  expect results.delivered_ml == 500_000 and results.analyte_molarity == 50_000_000_000
}
