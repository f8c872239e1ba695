// Picks the titres that agree. Whichever group is best has every titre from its lowest to its
// highest, or it could be larger, so those two say which group it is.
import ./setup { FineMl, Ml }

// A run's endpoint volume. It's a multiple of 0.005 mL, since it's at a reading, halfway between
// two, or rounded to 0.01 mL at a set pH. A run has at most 1,000 readings of 1,000 mL.
pub type Titre = FineMl where 0 <= it <= 1_000_000 and it.units % 5 == 0

pub type Tolerance = Ml where 0 <= it <= 5

pub data Range { lowest: Titre, highest: Titre }

// ## What the group has to be

pub spec fn count_between(titres: [Titre], lowest: Titre, highest: Titre) -> Int {
  titres.count(titre => lowest <= titre <= highest)
}

// Two or more titres lie between these, which differ by at most the tolerance.
spec fn is_group(titres: [Titre], tolerance: Tolerance, lowest: Titre, highest: Titre) -> Bool {
  highest.units - lowest.units <= 10 * tolerance.units
    and count_between(titres, lowest, highest) >= 2
}

spec fn is_candidate(range: Range, titres: [Titre], tolerance: Tolerance) -> Bool {
  titres.has(range.lowest)
    and titres.has(range.highest)
    and is_group(titres, tolerance, range.lowest, range.highest)
}

// The larger group wins, then the smaller difference, and then the lower titres.
spec fn is_unbeaten(
  found: Range?,
  titres: [Titre],
  tolerance: Tolerance,
  lowest: Titre,
  highest: Titre,
) -> Bool {
  if not is_group(titres, tolerance, lowest, highest) { return true }
  range = found else return false
  ours = count_between(titres, range.lowest, range.highest)
  theirs = count_between(titres, lowest, highest)
  (our_gap, their_gap) = (range.highest.units - range.lowest.units, highest.units - lowest.units)
  if ours != theirs { return ours > theirs }
  if our_gap != their_gap { our_gap < their_gap } else { range.lowest <= lowest }
}

// It's none only if there's no group.
pub spec fn is_best(found: Range?, titres: [Titre], tolerance: Tolerance) -> Bool {
  (if found is some(range) { is_candidate(range, titres, tolerance) }) and every lowest in titres {
    every highest in titres { is_unbeaten(found, titres, tolerance, lowest, highest) }
  }
}

// ## Finding it

pub fn Range.has(self, titre: Titre) -> Bool { @lowest <= titre <= @highest }

// Returns none if no two titres agree. There are ten at most, so it tries every pair.
pub fn best_range(titres: [Titre], tolerance: Tolerance) -> Range? {
  claim is_best(result, titres, tolerance)

  var best: Range? = none
  for row, lowest in titres {
    invariant if best is some(range) { is_candidate(range, titres, tolerance) }

    // No pair that's been tried is better than the one that's kept.
    invariant every low in titres[..row] {
      every high in titres { is_unbeaten(best, titres, tolerance, low, high) }
    }

    for column, highest in titres {
      invariant every low in titres[..row] {
        every high in titres { is_unbeaten(best, titres, tolerance, low, high) }
      }

      invariant every high in titres[..column] {
        is_unbeaten(best, titres, tolerance, lowest, high)
      }

      range = Range { lowest, highest }
      if range.gap() > 10 * tolerance.units or range.size_in(titres) < 2 { continue }
      if best is some(leader) and leader.rank_in(titres) <= range.rank_in(titres) { continue }
      best = range
    }
  }

  best
}

// In thousandths of a millilitre.
fn Range.gap(self) -> Int { @highest.units - @lowest.units }

fn Range.size_in(self, titres: [Titre]) -> Int {
  claim result == count_between(titres, @lowest, @highest)

  titres.count(titre => @has(titre))
}

// The least is the best.
fn Range.rank_in(self, titres: [Titre]) -> (Int, Int, Int) {
  (-@size_in(titres), @gap(), @lowest.units)
}

// ## Lemmas

// Whichever titres are picked, if they agree then they don't outnumber the best group.
pub proof fn no_group_is_larger(
  titres: [Titre],
  tolerance: Tolerance,
  found: Range?,
  picked: [Int],
) {
  require is_best(found, titres, tolerance)
  require are_places_in(picked, titres)
  require every a in picked {
    every b in picked { titres[a].units - titres[b].units <= 10 * tolerance.units }
  }

  claim match found {
    some(range) => picked.size <= count_between(titres, range.lowest, range.highest)
    none => picked.size <= 1
  }

  spec group = picked.map(at => titres[at])
  if (group.min(), group.max()) is (some(lowest), some(highest)) {
    all_are_counted(titres, picked, lowest, highest)
  }
}

spec fn are_places_in(picked: [Int], titres: [Titre]) -> Bool {
  every j in 0..picked.size {
    0 <= picked[j] < titres.size and every i in 0..j { picked[i] < picked[j] }
  }
}

proof fn all_are_counted(titres: [Titre], picked: [Int], lowest: Titre, highest: Titre) {
  require are_places_in(picked, titres)
  require every at in picked { lowest <= titres[at] <= highest }
  claim picked.size <= count_between(titres, lowest, highest)

  if picked.last() is some(last) {
    all_are_counted(titres[..last], picked[..picked.size - 1], lowest, highest)
  }
}
