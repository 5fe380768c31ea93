import ./budgets { ample }
import ./plain

type SmallWeight = Int where 0 <= it <= 12
type Few = List<SmallWeight> where it.size <= 7
type Votes = Int where 1 <= it <= 50
type Rows = Int where 1 <= it <= 8

test "counts match trying every coalition" (few: Few, votes: Votes, members: Rows) {
  weights = few.map(weight => Size(weight))
  expected = plain.enumerate_either(weights, votes, members)
  expect "{decisive_counts(weights, votes, members, ample)}" == "{expected}"
  expect "{count_with(weights, votes, members, Moduli.below(1 << 32, 7), 1)}" == "{expected}"
}

test "long counts match a recount, with a few rows or many" {
  weights = List.filled_by(70, at => Size(at * at % 7))
  (votes, members) = each((60, 1), (60, 5), (70, 35), (3, 70))
  found = decisive_counts(weights, votes, members, ample)
  for member in 0..4 {
    expect found[member] == plain.recount_either(weights, votes, members, member)
  }
}

test "an entry takes 4 bytes if the counts may have over 45,000 bits, and else 2" {
  expect plane_bytes(45_000, 10, 30_000) == 2 * 300_000
  expect plane_bytes(45_001, 10, 30_000) == 4 * 300_000
  expect plane_bytes(45_001, 10, 4) == 2 * 40
}
