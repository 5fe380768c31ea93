type SmallWeight = Int where 0 <= it <= 12
type Few = List<SmallWeight> where it.size <= 7
type Limit = Int where -2 <= it <= 40

test "counts match looking at every coalition" (few: Few, votes: Limit, members: Limit) {
  coalitions = coalitions_of(few.map(weight => Size(weight)))
  expect Ranks.of(coalitions).below(votes, members)
    == coalitions.count(coalition => coalition.votes < votes and coalition.members < members)
}

test "each coalition is listed once" {
  expect coalitions_of([5, 0]).map(coalition => (coalition.votes, Int(coalition.members)))
    == [(0, 0), (5, 1), (0, 1), (5, 2)]
}

test "the lighter coalitions are in every count, up to the largest" {
  var lighter: Row = [7; row_size]
  lighter[0] = 0
  ranks = Ranks.of([Coalition { votes: 5, members: max_members }], lighter)
  expect [0, 1, 32, 33, 99].map(members => ranks.below(6, members)) == [0, 7, 7, 8, 8]
  expect ranks.below(5, 33) == 7
}
