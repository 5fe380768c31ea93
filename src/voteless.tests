import ./plain
import ./quarters
import ./small

type SmallWeight = Int where 0 <= it <= 3
type Few = List<SmallWeight> where it.size <= 8
type Votes = Int where 1 <= it <= 15
type Members = Int where 0 <= it <= 10

// These are the two ways of counting that need no table.
fn counts_by(is_paired: Bool, weights: [Size], votes: Size, members: Size) -> List<Nat> {
  decisive_counts(weights, votes, members, (few, needed) => {
    if is_paired { return quarters.decisive_counts(few, votes, needed) }
    small.decisive_counts(few, votes, needed)
  })
}

test "counts match trying every coalition" (
  few: Few,
  votes: Votes,
  members: Members,
  is_paired: Bool,
) {
  weights = few.map(weight => Size(weight))
  expected = plain.enumerate_either(weights, votes, members)
  expect "{counts_by(is_paired, weights, votes, members)}" == "{expected}"
}

test "long counts match a recount, however many of the members are needed" {
  weights = List.filled_by(120, at => Size(if at % 30 == 1 { at << 40 } else { 0 }))
  (votes, members) = (100 << 40, each(2, 60, 119))
  found = counts_by(each(true, false), weights, votes, members)
  for member in [0, 1, 91, 119] {
    expect found[member] == plain.recount_either(weights, votes, members, member)
  }
}
