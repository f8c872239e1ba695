// How far some titres are from each other, as a relative standard deviation. It's worked out in
// whole numbers, since a float couldn't tell a tie.
import ./concordance { Titre }
import ./setup { FineMl }

pub type Percent = Decimal(2)

// ## What it has to be

pub spec fn total(titres: [Titre]) -> Int { titres.sum(titre => titre.units) }

// The sum of the squares of the titres' distances from their mean. Each distance is multiplied by
// the number of titres, to keep it whole.
spec fn squared_distances(titres: [Titre]) -> Int {
  (count, sum) = (titres.size, total(titres))
  titres.sum(titre => (count * titre.units - sum) * (count * titre.units - sum))
}

// No other whole number is nearer to the fraction's square root, and a tie goes to the even one.
spec fn is_rounded_root(root: Int, top: Int, bottom: Int) -> Bool {
  (below, above) =
    ((2 * root - 1) * (2 * root - 1) * bottom, (2 * root + 1) * (2 * root + 1) * bottom)
  root >= 0
    and (root == 0 or below < 4 * top or (below == 4 * top and root % 2 == 0))
    and (4 * top < above or (4 * top == above and root % 2 == 0))
}

// `net_total` is the net titre times the number of titres, in thousandths of a millilitre, so that
// factor cancels out. A ratio of 1 is 10,000 hundredths of a percent.
pub spec fn is_rsd_of(rsd: Percent, titres: [Titre], net_total: Int) -> Bool {
  opaque
  is_rounded_root(
    rsd.units,
    10_000 * 10_000 * squared_distances(titres),
    (titres.size - 1) * net_total * net_total,
  )
}

// ## Working it out

// The sample standard deviation, as a percentage of the net titre.
pub fn rsd(titres: [Titre], net_total: FineMl) -> Percent {
  proved require titres.size >= 2 and net_total > 0
  claim is_rsd_of(result, titres, net_total.units)

  (count, sum) = (i128(titres.size), titres.sum(titre => i128(titre.units)))
  squares = titres.sum(titre => (count * titre.units - sum) * (count * titre.units - sum))
  Percent.units(
    rounded_root(100_000_000 * squares, (count - 1) * net_total.units * net_total.units)
  )
}

fn rounded_root(top: i128, bottom: i128) -> Int {
  proved require top >= 0 and bottom >= 1
  claim is_rounded_root(result, top, bottom)

  // An odd number of whole halves puts the root at or past the middle of two whole numbers.
  halves = Int(4 * top / bottom).isqrt()
  below = halves / 2
  if halves % 2 == 0 { return below }
  is_tie = bottom * halves * halves == 4 * top
  if is_tie and below % 2 == 0 { below } else { below + 1 }
}
