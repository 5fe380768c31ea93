import ./plain

type SmallWeight = Int where 0 <= it <= 3
type Few = List<SmallWeight> where it.size <= 8
type Votes = Int where 1 <= it <= 15
type Members = Int where 0 <= it <= 10

test "counts match trying every coalition" (
  few: Few,
  votes: Votes,
  members: Members,
  method: Method,
) {
  weights = few.map(weight => Size(weight))
  expected = plain.enumerate_either(weights, votes, members)
  expect "{decisive_counts(weights, votes, members, method)}" == "{expected}"
}

test "long counts match a recount, however many of the members are needed" {
  weights = List.filled_by(120, at => Size(if at % 30 == 1 { at << 40 } else { 0 }))
  (votes, members) = (100 << 40, each(2, 60, 119))
  found = decisive_counts(weights, votes, members, each(Method.all))
  for member in [0, 1, 91, 119] {
    expect found[member] == plain.recount_either(weights, votes, members, member)
  }
}
