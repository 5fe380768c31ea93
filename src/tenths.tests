import ./plain

fn rounded(weights: [Int], counts: [Int]) -> List<Int> {
  power = Power.of(counts.map(count => Nat.from_u64(u64(count))))
  round(weights.map(weight => Size(weight)), power)
}

// Each member's count is its votes.
fn in_proportion(weights: [Int]) -> List<Int> { rounded(weights, weights) }

test "the missing tenths go to the members that lost most" {
  expect in_proportion([4, 2, 1]) == [571, 286, 143]
  expect in_proportion([3, 1, 0]) == [750, 250, 0]
  expect in_proportion([5]) == [1000]
  expect in_proportion([0, 0]) == [0, 0]
}

test "of two that lost the same, the larger share goes first, and then the more votes" {
  expect in_proportion([1, 15]) == [62, 938]
  expect rounded([40, 45, 15], [2, 2, 2]) == [333, 334, 333]
}

test "members with equal votes all get a tenth, or none of them does" {
  // 66.67 would have one tenth, and leave one for the two with 16.67.
  expect in_proportion([4, 1, 1]) == [666, 167, 167]

  // The two with 45.44 lost most, but only one tenth is missing.
  expect in_proportion([4544, 4544, 502, 410]) == [454, 454, 51, 41]

  // Each pair lost a tenth between them, so the larger shares go first.
  expect in_proportion([4545, 4545, 503, 407]) == [455, 455, 50, 40]
}

test "a tenth that equal members can't share doesn't lift a lighter one above them" {
  expect in_proportion([3334, 3334, 3332]) == [333, 333, 333]
}

test "a share that's a whole tenth is never raised to reach 100.0" {
  expect in_proportion([3, 1, 1, 1]) == [500, 167, 167, 167]
}

test "where no fair way adds up to 100.0, the total is the nearest, or the lower of two" {
  expect in_proportion(List.filled(3, 1)) == List.filled(3, 333)
  expect in_proportion(List.filled(6, 1)) == List.filled(6, 167)
  expect in_proportion(List.filled(16, 1)) == List.filled(16, 62)
  expect in_proportion(List.filled(1999, 1)) == List.filled(1999, 1)
  expect in_proportion(List.filled(2000, 1)) == List.filled(2000, 0)
}

test "losses are compared exactly, however long the counts are" {
  // These are just under 6.25% and 93.75% but for the one that's added.
  unit = Nat.from_u64(1).shl(200)
  counts: List<Nat> = [unit.add(Nat.from_u64(1)), unit.mul(Nat.from_u64(15))]
  expect round([1, 15], Power.of(counts)) == [63, 937]
}

// Members are drawn from a few weights, each of which has a count that's no less than the last.
type Weight = Int where 0 <= it <= 4
type Weights = List<Weight> where 1 <= it.size <= 8
type Step = Int where 0 <= it <= 12

test "the rounding matches a model" (drawn: Weights, steps: [Step; 5], is_crowded: Bool) {
  // Counts that are close together are cut to the same figure.
  base = if is_crowded { 5000 } else { 0 }
  weights = drawn.map(weight => Int(weight))
  counts = weights.map(weight => base + steps[..weight + 1].sum(step => Int(step)))
  expect rounded(weights, counts) == plain.tenths(weights, counts)
}

test "members whose votes all differ get just the ticket's rounding" (steps: List<Step>) {
  var weights: List<Int> = [0], counts: List<Int> = [1]
  for at, step in steps {
    weights.push(at + 1)
    counts.push(counts[at] + step)
  }

  tenths = rounded(weights, counts)
  expect tenths == plain.tenths_by_loss(weights, counts) and tenths.sum() == 1000
}
