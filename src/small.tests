import big { Nat }
import ./plain

type SmallWeight = Int where 0 <= it <= 12
type Few = List<SmallWeight> where it.size <= 7
type Votes = Int where 0 <= it <= 50
type Members = Int where 0 <= it <= 9

test "counts match trying every coalition" (few: Few, votes: Votes, members: Members) {
  weights = few.map(weight => Size(weight))
  expect decisive_counts(weights, votes, members) == plain.enumerate_either(weights, votes, members)
}

test "counts match a recount, for more members than can be paired" {
  weights = List.filled_by(70, at => Size((at * at % 7) << 48))
  (votes, members) = (5 << 48, each(2, 3, 5))
  found = decisive_counts(weights, votes, members)
  for member in [0, 1, 2, 69] {
    expected = plain.recount_either(weights, votes, members, member)
    expect Nat.from_u64(u64(found[member])) == expected
  }
}
