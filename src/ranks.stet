// Coalitions in order of their votes, kept so that it's quick to count those that are below both a
// number of votes and a number of members.

pub const max_members = 32

pub type Headcount = Int where 0 <= it <= max_members
pub data Coalition { votes: Int, members: Headcount }

// Item k is a number of coalitions that have fewer than k members. The last is of them all.
pub const row_size = max_members + 2
pub type Row = [Int; row_size]

const coalitions_per_mark = 16

// Each mark counts the coalitions before its place in the list.
pub type Ranks { pub readonly coalitions: List<Coalition>, marks: List<Row> }

// `lighter` counts some other coalitions, which are included in every count.
pub fn Ranks.of(take coalitions: List<Coalition>, lighter: Row = [0; row_size]) -> Ranks {
  coalitions.sort_by_int(coalition => coalition.votes)
  var marks: List<Row> = [lighter], row = lighter
  for at, coalition in coalitions {
    for limit in 0..row_size { row[limit] += Int(coalition.members < limit) }
    if (at + 1) % coalitions_per_mark == 0 { marks.push(row) }
  }

  Ranks { coalitions, marks }
}

// Returns how many coalitions have fewer than this many votes.
pub fn Ranks.rank(self, votes: Int) -> Size {
  @coalitions.partition_point(coalition => coalition.votes < votes)
}

// Returns how many have fewer than this many votes, and also fewer than this many members.
pub fn Ranks.below(self, votes: Int, members: Int) -> Int {
  rank = @rank(votes)
  mark = rank / coalitions_per_mark
  since_mark = @coalitions[mark * coalitions_per_mark..rank]
  @marks[mark][members.clamp(0, row_size - 1)]
    + since_mark.count(coalition => coalition.members < members)
}

// Returns every coalition of these members.
pub fn coalitions_of(weights: [Size]) -> List<Coalition> {
  require weights.size <= max_members

  var coalitions: List<Coalition> = [Coalition { votes: 0, members: 0 }]
  for weight in weights {
    coalitions += coalitions.map(coalition => coalition.joined(weight, 1))
  }

  coalitions
}

pub fn Coalition.joined(self, votes: Int, members: Int) -> Coalition {
  Coalition { votes: @votes + votes, members: @members + members }
}
