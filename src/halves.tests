import ./plain

type SmallWeight = Int where 1 <= it <= 12
type Few = List<SmallWeight> where it.size <= 7
type SmallThreshold = Int where 0 <= it <= 50

test "counts match trying every coalition" (few: Few, threshold: SmallThreshold) {
  weights = few.map(weight => Weight(weight))
  found = weights.map(weight => decisive_count(weights, threshold, weight))
  expect "{found}" == "{plain.enumerate(few.map(weight => Int(weight)), threshold)}"
}

test "the table is used unless it's huge and the members are few" {
  expect is_better(27, 200_000_000)
  expect not is_better(3, 1_000_000)
  expect not is_better(60, 200_000_000)
  expect not is_better(500, 1 << 55)
}
