// What a list of every coalition is, and why its counts are the definition's.
part of ranks

// A coalition whose numbers have no limit.
pub spec data Exactly { votes: Int, members: Int }

pub spec fn exactly(coalitions: [Coalition]) -> [Exactly] {
  coalitions.map(coalition => Exactly { votes: coalition.votes, members: coalition.members })
}

pub spec fn all_of(weights: [Size]) -> [Exactly] {
  last = weights.last() else return [Exactly { votes: 0, members: 0 }]
  others = all_of(weights[..weights.size - 1])
  others + all_joined(others, last)
}

pub spec fn all_joined(listed: [Exactly], weight: Size) -> [Exactly] {
  listed.map(each => Exactly { votes: each.votes + weight, members: each.members + 1 })
}

spec fn count_exactly(listed: [Exactly], votes: Int, members: Int) -> Int {
  listed.count(each => each.votes < votes and each.members < members)
}

proof fn list_is_the_definition(weights: [Size], votes: Int, members: Int) {
  claim count_exactly(all_of(weights), votes, members) == sized.below(weights, votes, members)

  if weights.last() is some(last) {
    others = weights[..weights.size - 1]
    list_is_the_definition(others, votes, members)
    list_is_the_definition(others, votes - last, members - 1)
  }
}

pub proof fn all_are_counted(coalitions: [Coalition], weights: [Size], votes: Int, members: Int) {
  require is_permutation(exactly(coalitions), all_of(weights))

  claim count_below(coalitions, votes, members) == sized.below(weights, votes, members)

  list_is_the_definition(weights, votes, members)
  prove count_below(coalitions, votes, members)
    == count_exactly(exactly(coalitions), votes, members)
}

proof fn count_splits(coalitions: [Coalition], mark: Int, rank: Int, votes: Int, members: Int) {
  require 0 <= mark <= rank <= coalitions.size
  require every at, coalition in coalitions { (at < rank) == (coalition.votes < votes) }

  claim count_below(coalitions, votes, members)
    == count_smaller(coalitions[..mark], members.clamp(0, row_size - 1))
      + count_smaller(coalitions[mark..rank], members)
}
