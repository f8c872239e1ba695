// What follows from some replicate runs and a blank: one set of figures, or why there's none.
import json { Json }
import ./concentration { Concentration, is_close_to_mean, is_nearest_to_mean, is_rounded }
import ./concordance { Range, Titre, Tolerance, is_best }
import ./setup { FineMl, Setup }
import ./spread { Percent, is_rsd_of, total }

// All that a determination knows of a run, as it's been corrected or amended so far.
pub data RunSoFar {
  id: Int,
  analyst_id: Int,
  version: Int,
  setup: Setup,
  titre_ml: Titre?,

  // It's signed off, and its latest entry is a reviewer's.
  is_latest_reviewed: Bool,
}

// `used` has the runs' ids.
pub data Figures {
  used: List<Int>,
  mean_ml: FineMl,
  analyte_molarity: Concentration,
  rsd_percent: Percent,
}

pub Figures is Json { is_saved = true }

pub type Problem = setups_differ | not_concordant | no_blank_endpoint | no_net_titre
pub Problem is Json

pub type Outcome = answer(Figures) | problem(Problem)

// ## What it has to be

pub spec fn are_alike(runs: [RunSoFar], blank: RunSoFar?) -> Bool {
  every run in runs {
    (every other in runs {
      run.setup
        == Setup { ..other.setup, sample: run.setup.sample, capacity_ml: run.setup.capacity_ml }
    })
      and if blank is some(water) {
        water.setup.titrant == run.setup.titrant
          and water.setup.titrant_molarity == run.setup.titrant_molarity
      }
  }
}

spec fn titres_of(runs: [RunSoFar]) -> [Titre] { runs.filter_map(run => run.titre_ml) }

spec fn titres_in(runs: [RunSoFar], range: Range) -> [Titre] {
  titres_of(runs).filter(titre => range.lowest <= titre <= range.highest)
}

// The net titre times the number of titres, in thousandths of a millilitre.
spec fn net_total(titres: [Titre], blank: RunSoFar?) -> Int {
  if blank is some(water) and water.titre_ml is some(titre) {
    total(titres) - titres.size * titre.units
  } else {
    total(titres)
  }
}

spec fn first_problem(runs: [RunSoFar], blank: RunSoFar?, best: Range?) -> Problem? {
  if not are_alike(runs, blank) { return :setups_differ }
  range = best else return :not_concordant
  if blank is some(water) and water.titre_ml is none { return :no_blank_endpoint }
  if net_total(titres_in(runs, range), blank) <= 0 { :no_net_titre } else { none }
}

spec fn are_figures_of(figures: Figures, runs: [RunSoFar], blank: RunSoFar?, range: Range) -> Bool {
  titres = titres_in(runs, range)
  net = net_total(titres, blank)
  used = runs.filter(run => run.titre_ml is some(titre) and range.lowest <= titre <= range.highest)
  runs.first() is some(first)
    and figures.used == used.map(run => run.id)
    and is_rounded(figures.mean_ml.units, total(titres), titres.size, 1)
    and is_nearest_to_mean(figures.analyte_molarity, first.setup, net, titres.size)
    and is_close_to_mean(figures.analyte_molarity, first.setup, net, titres.size)
    and is_rsd_of(figures.rsd_percent, titres, net)
}

spec fn follows_from(outcome: Outcome, runs: [RunSoFar], blank: RunSoFar?, best: Range?) -> Bool {
  match outcome {
    :problem(problem) => first_problem(runs, blank, best) == problem
    :answer(figures) => first_problem(runs, blank, best) is none
      and best is some(range)
      and are_figures_of(figures, runs, blank, range)
  }
}

pub spec fn is_outcome_of(
  outcome: Outcome,
  runs: [RunSoFar],
  blank: RunSoFar?,
  tolerance: Tolerance,
) -> Bool {
  any best: Range? {
    is_best(best, titres_of(runs), tolerance) and follows_from(outcome, runs, blank, best)
  }
}

// ## Working it out

pub fn do_setups_match(runs: [RunSoFar], blank: RunSoFar?) -> Bool {
  claim result == are_alike(runs, blank)

  first = runs.first() else return true
  runs.all(run => is_same_method(run.setup, first.setup))
    and (blank is none or (blank is some(water) and is_same_titrant(water.setup, first.setup)))
}

fn is_same_titrant(a: Setup, b: Setup) -> Bool {
  a.titrant == b.titrant and a.titrant_molarity == b.titrant_molarity
}

fn is_same_method(a: Setup, b: Setup) -> Bool {
  is_same_titrant(a, b)
    and a.analyte == b.analyte
    and a.sample_ml == b.sample_ml
    and a.analyte_moles == b.analyte_moles
    and a.titrant_moles == b.titrant_moles
    and a.endpoint_ph == b.endpoint_ph
}

pub fn of(runs: [RunSoFar], blank: RunSoFar?, tolerance: Tolerance) -> Outcome {
  proved require runs.size <= 10
  claim is_outcome_of(result, runs, blank, tolerance)

  // However large the blank, nobody is told that there's no analyte, or less than none.
  claim if result is :answer(figures) { figures.analyte_molarity.units > 0 }

  of_group(runs, blank, concordance.best_range(runs.filter_map(run => run.titre_ml), tolerance))
}

fn of_group(runs: [RunSoFar], blank: RunSoFar?, best: Range?) -> Outcome {
  proved require runs.size <= 10
  proved require if best is some(range) { titres_in(runs, range).size >= 2 }
  claim follows_from(result, runs, blank, best)
  claim if result is :answer(figures) { figures.analyte_molarity.units > 0 }

  if not do_setups_match(runs, blank) { return :problem(:setups_differ) }
  range = best else return :problem(:not_concordant)
  blank_ml: FineMl = match blank {
    some(water) => water.titre_ml else return :problem(:no_blank_endpoint)
    none => 0
  }

  titres = runs.filter_map(run => run.titre_ml).filter(titre => range.has(titre))
  prove titres == titres_in(runs, range)
  total_ml = FineMl.units(titres.sum(titre => titre.units))
  net_ml = total_ml - blank_ml * titres.size
  prove total_ml.units == total(titres)
  prove net_ml.units == net_total(titres, blank)
  if net_ml <= 0 { return :problem(:no_net_titre) }

  proof total_is_in_fives(titres)
  prove net_ml.units % 5 == 0
  :answer(Figures {
    used: runs.filter(run => run.titre_ml is some(titre) and range.has(titre)).map(run => run.id),
    mean_ml: total_ml.div(titres.size, :half_even),
    analyte_molarity: Concentration.at_mean(runs[0].setup, net_ml, titres.size),
    rsd_percent: spread.rsd(titres, net_ml),
  })
}

// ## Showing it

// Either `problem` is null, or all the others are.
pub data OutcomeView {
  used: List<Int>? = none,
  mean_ml: FineMl? = none,
  analyte_molarity: Concentration? = none,
  rsd_percent: Percent? = none,
  problem: Problem? = none,
}

pub OutcomeView is Json { writes_null = true }

pub fn Outcome.view(self) -> OutcomeView {
  match self {
    :problem(problem) => OutcomeView { problem }
    :answer(figures) => OutcomeView {
      used: figures.used,
      mean_ml: figures.mean_ml,
      analyte_molarity: figures.analyte_molarity,
      rsd_percent: figures.rsd_percent,
    }
  }
}

// ## Lemmas

// So a net titre that's above zero is at least 0.0005 mL, and its concentration has four figures.
proof fn total_is_in_fives(titres: [Titre]) {
  claim total(titres) % 5 == 0

  if not titres.is_empty() { total_is_in_fives(titres[..titres.size - 1]) }
}
