// Coalitions in order of their votes, kept so that it's quick to count those that are below both a
// number of votes and a number of members.
part proofs/ranks

import ./proofs/sized

pub const max_members = 32

pub type Headcount = Int where 0 <= it <= max_members
pub data Coalition { votes: Int, members: Headcount }

// Item k is a number of coalitions that have fewer than k members. The last is of them all.
pub const row_size = max_members + 2
pub type Row = [Int; row_size]

const coalitions_per_mark = 16

// Each mark counts the coalitions before its place in the list.
pub type Ranks {
  pub readonly coalitions: List<Coalition>,
  marks: List<Row>,
  pub readonly lighter: ProofOnly<Row>,
}
  claim is_rising(@coalitions)
  claim @marks.size == @coalitions.size / coalitions_per_mark + 1
  claim every at, mark in @marks {
    is_mark(mark, @coalitions[..at * coalitions_per_mark], @lighter)
  }

pub spec fn is_rising(coalitions: [Coalition]) -> Bool {
  every later in 0..coalitions.size {
    every earlier in 0..later { coalitions[earlier].votes <= coalitions[later].votes }
  }
}

spec fn is_mark(mark: Row, before: [Coalition], lighter: Row) -> Bool {
  every limit in 0..row_size { mark[limit] == lighter[limit] + count_smaller(before, limit) }
}

spec fn count_smaller(coalitions: [Coalition], members: Int) -> Int {
  coalitions.count(coalition => coalition.members < members)
}

pub spec fn count_below(coalitions: [Coalition], votes: Int, members: Int) -> Int {
  coalitions.count(coalition => coalition.votes < votes and coalition.members < members)
}

// `lighter` counts some other coalitions, which are included in every count.
pub fn Ranks.of(take coalitions: List<Coalition>, lighter: Row = [0; row_size]) -> Ranks {
  claim is_permutation(result.coalitions, old coalitions), result.lighter == lighter

  coalitions.sort_by_int(coalition => coalition.votes)
  var marks: List<Row> = [lighter], row = lighter
  for at, coalition in coalitions {
    invariant is_mark(row, coalitions[..at], lighter), marks.size == at / coalitions_per_mark + 1

    for limit in 0..row_size { row[limit] += Int(coalition.members < limit) }
    prove is_mark(row, coalitions[..at + 1], lighter)
    if (at + 1) % coalitions_per_mark == 0 { marks.push(row) }
  }

  Ranks { coalitions, marks, lighter: proof_only(lighter) }
}

// Returns how many coalitions have fewer than this many votes.
pub fn Ranks.rank(self, votes: Int) -> Size {
  claim result <= @coalitions.size
  claim every at, coalition in @coalitions { (at < result) == (coalition.votes < votes) }

  @coalitions.partition_point(coalition => coalition.votes < votes)
}

// Returns how many have fewer than this many votes, and also fewer than this many members.
pub fn Ranks.below(self, votes: Int, members: Int) -> Int {
  claim result == @true_count(votes, members)

  rank = @rank(votes)
  mark = rank / coalitions_per_mark
  since_mark = @coalitions[mark * coalitions_per_mark..rank]
  proof count_splits(@coalitions, mark * coalitions_per_mark, rank, votes, members)
  @marks[mark][members.clamp(0, row_size - 1)]
    + since_mark.count(coalition => coalition.members < members)
}

pub spec fn Ranks.true_count(self, votes: Int, members: Int) -> Int {
  @lighter[members.clamp(0, row_size - 1)] + count_below(@coalitions, votes, members)
}

// Returns every coalition of these members.
pub fn coalitions_of(weights: [Size]) -> List<Coalition> {
  require weights.size <= max_members

  claim exactly(result) == all_of(weights)

  var coalitions: List<Coalition> = [Coalition { votes: 0, members: 0 }]
  for at, weight in weights {
    invariant exactly(coalitions) == all_of(weights[..at])

    coalitions += coalitions.map(coalition => coalition.joined(weight, 1))
  }

  coalitions
}

pub fn Coalition.joined(self, votes: Int, members: Int) -> Coalition {
  Coalition { votes: @votes + votes, members: @members + members }
}
