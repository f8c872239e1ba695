fn used(titres: [Titre], tolerance: Tolerance = 0.1) -> List<Titre> {
  range = best_range(titres, tolerance) else return []
  titres.filter(titre => range.has(titre))
}

test "the largest group is used, even if a smaller one is tighter" {
  expect used([25.3, 24.5, 24.55, 24.6]) == [24.5, 24.55, 24.6]
  expect used([24, 24, 24.5, 24.55, 24.6]) == [24.5, 24.55, 24.6]
  expect used([25.3, 24.5, 24.55, 24.6], 5).size == 4
}

test "a tie goes to the smaller difference, and then to the lower titres" {
  expect used([24.4, 24.5, 24.58]) == [24.5, 24.58]
  expect used([24.6, 24.5, 24.4]) == [24.5, 24.4]
}

test "it takes two to agree" {
  expect used([]).is_empty() and used([24.5]).is_empty() and used([24.5, 24.605]).is_empty()
  expect used([24.5, 24.505, 24.5], 0) == [24.5, 24.5]
}

// These are close together, so that groups overlap and tie.
type Step = Int where 0 <= it <= 12
type Steps = List<Step> where it.size <= 10

test "no subset of the titres beats the group that's used" (steps: Steps, hundredths: Step) {
  titres: List<Titre> = steps.map(step => FineMl.units(24_000 + 15 * step))
  tolerance = Ml.units(hundredths)

  var best = List<Titre>(), best_rank = (0, 0, 0)
  for subset in 0..1 << titres.size {
    var group = List<Titre>()
    for at, titre in titres {
      if ((subset >> at) & 1) == 1 { group.push(titre) }
    }

    if group.size < 2 { continue }
    units = group.map(titre => titre.units).sorted()
    gap = units[units.size - 1] - units[0]
    rank = (-group.size, gap, units.sum())
    if gap <= 10 * hundredths and rank < best_rank {
      best = group
      best_rank = rank
    }
  }

  expect used(titres, tolerance) == best
}
