import ./plain

fn rounded(counts: [Int]) -> List<Int> {
  round(Power.of(counts.map(count => Nat.from_u64(u64(count)))))
}

test "the missing tenths go to the members that lost most" {
  expect rounded([4, 2, 1]) == [571, 286, 143]
  expect rounded([3, 1, 0]) == [750, 250, 0]
  expect rounded([5]) == [1000]
  expect rounded([0, 0]) == [0, 0]
}

test "of two that lost the same, the larger share goes first" {
  expect rounded([1, 15]) == [62, 938]
}

test "members with equal power all get a tenth, or none of them does" {
  // 66.67 would have one tenth, and leave one for the two with 16.67.
  expect rounded([4, 1, 1]) == [666, 167, 167]

  // The two with 45.44 lost most, but only one tenth is missing.
  expect rounded([4544, 4544, 502, 410]) == [454, 454, 51, 41]

  // Each pair lost a tenth between them, so the larger shares go first.
  expect rounded([4545, 4545, 503, 407]) == [455, 455, 50, 40]
}

test "a tenth that equal members can't share doesn't lift a weaker one above them" {
  expect rounded([3334, 3334, 3332]) == [333, 333, 333]
}

test "a share that's a whole tenth is never raised to reach 100.0" {
  expect rounded([3, 1, 1, 1]) == [500, 167, 167, 167]
}

test "where no fair way adds up to 100.0, the total is the nearest, or the lower of two" {
  expect rounded(List.filled(3, 1)) == List.filled(3, 333)
  expect rounded(List.filled(6, 1)) == List.filled(6, 167)
  expect rounded(List.filled(16, 1)) == List.filled(16, 62)
  expect rounded(List.filled(1999, 1)) == List.filled(1999, 1)
  expect rounded(List.filled(2000, 1)) == List.filled(2000, 0)
}

test "losses are compared exactly, however long the counts are" {
  // These are just under 6.25% and 93.75% but for the one that's added.
  unit = Nat.from_u64(1).shl(200)
  counts: List<Nat> = [unit.add(Nat.from_u64(1)), unit.mul(Nat.from_u64(15))]
  expect round(Power.of(counts)) == [63, 937]
}

// Members are drawn from a few weights, each of which has a count that's no less than the last.
type Weight = Int where 0 <= it <= 4
type Weights = List<Weight> where 1 <= it.size <= 8
type Step = Int where 0 <= it <= 12

test "the rounding matches a model" (drawn: Weights, steps: [Step; 5], is_crowded: Bool) {
  // Counts that are close together are cut to the same figure.
  base = if is_crowded { 5000 } else { 0 }
  weights = drawn.map(weight => Int(weight))
  counts = weights.map(weight => base + steps[..weight + 1].sum(step => Int(step)))
  expect rounded(counts) == plain.tenths(counts)
}

test "if the counts all differ, the tenths go just by what each member lost" (steps: List<Step>) {
  var counts: List<Int> = [1]
  for at, step in steps { counts.push(counts[at] + step + 1) }

  tenths = rounded(counts)
  expect tenths == plain.tenths_by_loss(counts) and tenths.sum() == 1000
}
