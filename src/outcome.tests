import ./bench { acid }

fn run_to(titre_ml: Titre?, id: Int = 99, setup: Setup = acid()) -> RunSoFar {
  RunSoFar { id, analyst_id: 2, version: 2, setup, titre_ml, is_latest_reviewed: false }
}

// The runs are numbered from 1.
fn shown(
  titres: [Titre?],
  blank: RunSoFar? = none,
  tolerance: Tolerance = 0.1,
  setup: Setup = acid(),
) -> Text {
  require titres.size <= 10

  match of(List.filled_by(titres.size, at => run_to(titres[at], at + 1, setup)), blank, tolerance) {
    :problem(problem) => problem.name
    :answer(found) => "{found.used} {found.mean_ml} {found.analyte_molarity} {found.rsd_percent}"
  }
}

test "the figures are those of the titres that agree, each rounded once" {
  expect shown([24.4, 24.5, 24.58]) == "[2, 3] 24.540 0.098160 0.23"
  expect shown([24.6, 24.5, 24.4]) == "[2, 3] 24.450 0.097800 0.29"
  expect shown([24, 24, 24.5, 24.55, 24.6]) == "[3, 4, 5] 24.550 0.098200 0.20"
  expect shown([10, 10, 10.01]) == "[1, 2, 3] 10.003 0.040013 0.06"
  expect shown([7.99, 8, 8.01]) == "[1, 2, 3] 8.000 0.032000 0.12"
}

test "a mean that's a tie goes to the even digit" {
  expect shown([10, 10.005]) == "[1, 2] 10.002 0.040010 0.04"
  expect shown([10.005, 10.01]) == "[1, 2] 10.008 0.040030 0.04"
}

test "a run with no endpoint is left out" {
  expect shown([none, 24.62, none, 24.61]) == "[2, 4] 24.615 0.098460 0.03"
}

test "a blank comes off the net titre, and not off the mean" {
  dilute = Setup { ..acid(), sample_ml: 100, titrant_molarity: 0.0001 }
  expect shown([0.45, 0.47], run_to(0.05, setup: dilute), setup: dilute)
    == "[1, 2] 0.460 0.00000041 3.45"
}

test "the problem is the first that applies" {
  expect shown([1, 2], run_to(none, setup: Setup { ..acid(), titrant: "KOH" })) == "setups_differ"
  expect shown([1, 2, none], run_to(none)) == "not_concordant"
  expect shown([0, 0], run_to(none)) == "no_blank_endpoint"
  expect shown([0, 0]) == "no_net_titre"
  expect shown([0.45, 0.47], run_to(each(0.46, 0.465))) == "no_net_titre"
}

test "replicates may differ in sample and burette, and a blank in all but its titrant" {
  for (setup, suits_replicate, suits_blank) in [
    (Setup { ..acid(), sample: "Flask 2", capacity_ml: 10 }, true, true),
    (Setup { ..acid(), analyte: "hcl" }, false, true),
    (Setup { ..acid(), sample_ml: 20 }, false, true),
    (Setup { ..acid(), analyte_moles: 2 }, false, true),
    (Setup { ..acid(), titrant_moles: 2 }, false, true),
    (Setup { ..acid(), endpoint_ph: 8.2 }, false, true),
    (Setup { ..acid(), titrant: "KOH" }, false, false),
    (Setup { ..acid(), titrant_molarity: 0.2 }, false, false),
  ] {
    odd = run_to(none, setup: setup)
    expect do_setups_match([run_to(1), run_to(1), odd], none) == suits_replicate
    expect do_setups_match([run_to(1)], odd) == suits_blank
  }
}
