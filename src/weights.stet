// The members' votes as the counting sees them, with no names, and the unit that they share.

// The votes of a member that has some.
pub type Weight = Size where it > 0

// The weights of the members that something was built from. Only the proofs keep them.
pub type ProofWeights = ProofOnly<List<Size>>

// Votes that only come in hundreds, say, can be counted as hundreds.
pub fn common_unit(weights: [Size]) -> Weight {
  claim divides_all(result, weights)

  var unit = 0
  for at, weight in weights {
    invariant unit >= 0, divides_all(unit, weights[..at])

    unit = unit.gcd(weight)
  }

  max(unit, 1)
}

pub spec fn divides_all(unit: Int, weights: [Size]) -> Bool {
  every weight in weights { weight == 0 or (unit > 0 and weight % unit == 0) }
}

// A member with no votes stays in the list.
pub fn in_units(weights: [Size], unit: Weight) -> List<Size> {
  claim if divides_all(unit, weights) { are_in_units(result, weights, unit) }

  weights.map(weight => Size(weight / unit))
}

pub spec fn are_in_units(scaled: [Size], weights: [Size], unit: Int) -> Bool {
  scaled.size == weights.size and every at, weight in weights { weight == scaled[at] * unit }
}
