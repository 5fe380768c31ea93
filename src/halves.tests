import random
import ./plain

type SmallWeight = Int where 1 <= it <= 12
type Few = List<SmallWeight> where it.size <= 7
type SmallThreshold = Int where 0 <= it <= 50

// Divides even a small assembly's work, as a large one's would be.
const fine_grain = Grain { least_job: 1, most_sorted: 3, most_cells: 5 }

test "counts match trying every coalition" (few: Few, threshold: SmallThreshold) {
  weights = few.map(weight => Weight(weight))
  expected = plain.enumerate(few.map(weight => Int(weight)), threshold)
  expect decisive_counts(weights, threshold) == expected
  expect decisive_counts(weights, threshold, fine_grain) == expected
}

test "so do those near a majority, with ties and without" (few: Few) {
  weights = few.map(weight => Weight(weight))
  threshold = weights.sum() / 2 + each(0, 1)
  expected = plain.enumerate(few.map(weight => Int(weight)), threshold)
  expect decisive_counts(weights, threshold, each(Grain {}, fine_grain)) == expected
}

// The sorted partners then have many equal totals, and many coalitions tie.
test "huge weights that repeat match trying every coalition" {
  weights = List.filled_by(each(9, 10), at => 1_000_000_000 + at % 2 * 2)
  threshold = weights.sum() / 2 + each(-2, 0, 1)
  expect decisive_counts(weights.map(weight => Weight(weight)), threshold)
    == plain.enumerate(weights, threshold)
}

test "counts for more members match the plain pairing, whether totals are crowded or far apart" {
  spread = each(3, 500, 1_000_000_007)
  var generator = random.new(u64(spread))
  weights = List.filled_by(17, _ => 1 + generator.below(spread))
  threshold = weights.sum() * each(1, 3, 5) / 6 + each(0, 1)
  expected = List.filled_by(weights.size, member => plain.pair_halves(weights, threshold, member))
  grain = each(Grain {}, fine_grain)
  expect decisive_counts(weights.map(weight => Weight(weight)), threshold, grain) == expected
}

test "the table is used unless it's huge and the members are few" {
  expect is_better(27, 200_000_000)
  expect not is_better(3, 1_000_000)
  expect not is_better(60, 60_000_000)
  expect not is_better(500, 1 << 55)
}

// Their tables would take 2 GB and 8 GB on each core.
test "a few dozen members with billions of votes get no table" {
  expect is_better(56, 1_070_000_000)
  expect is_better(60, 4_000_000_000)
}
