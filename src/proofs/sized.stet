// Coalitions counted by their members as well as by their votes, and the counts under a rule where
// either is enough to win. Nothing here is built into the program.
import big { Nat }
import ../definition { lighter_than }

// How many coalitions have fewer than this many votes, and also fewer than this many members.
pub spec fn below(weights: [Size], votes: Int, members: Int) -> Int {
  claim result >= 0
  claim if votes <= 0 or members <= 0 { result == 0 }

  last = weights.last() else return if votes > 0 and members > 0 { 1 } else { 0 }
  others = weights[..weights.size - 1]
  below(others, votes, members) + below(others, votes - last, members - 1)
}

// A member's count, if a coalition wins with this many votes or with this many members.
pub spec fn either_count(weights: [Size], votes: Int, members: Int, member: Int) -> Int {
  require 0 <= member < weights.size

  others = weights.without(member)
  below(others, votes, members) - below(others, votes - weights[member], members - 1)
}

pub spec fn are_counts(counts: [Nat], weights: [Size], votes: Int, members: Int) -> Bool {
  counts.size == weights.size and every member in 0..weights.size {
    counts[member].value() == either_count(weights, votes, members, member)
  }
}

pub proof fn any_member_divides_out(weights: [Size], member: Int, votes: Int, members: Int) {
  require 0 <= member < weights.size

  claim below(weights, votes, members)
    == below(weights.without(member), votes, members)
      + below(weights.without(member), votes - weights[member], members - 1)

  last = weights.size - 1
  if member < last {
    any_member_divides_out(weights[..last], member, votes, members)
    any_member_divides_out(weights[..last], member, votes - weights[last], members - 1)
  }
}

pub proof fn joining_never_loses(weights: [Size], weight: Size, votes: Int, members: Int) {
  claim below(weights, votes - weight, members - 1) <= below(weights, votes, members)

  if weights.last() is some(last) {
    joining_never_loses(weights[..weights.size - 1], weight, votes, members)
    joining_never_loses(weights[..weights.size - 1], weight, votes - last, members - 1)
  }
}

pub proof fn order_is_ignored(one: [Size], other: [Size], votes: Int, members: Int) {
  require is_permutation(one, other)

  claim below(one, votes, members) == below(other, votes, members)

  if one.last() is some(last) {
    member = other.find(last) else 0
    any_member_divides_out(other, member, votes, members)
    order_is_ignored(one[..one.size - 1], other.without(member), votes, members)
    order_is_ignored(one[..one.size - 1], other.without(member), votes - last, members - 1)
  }
}

// Needing more members than there are leaves just the votes.
pub proof fn only_votes_matter(weights: [Size], votes: Int, members: Int) {
  require members > weights.size

  claim below(weights, votes, members) == lighter_than(weights, votes)

  if weights.last() is some(last) {
    only_votes_matter(weights[..weights.size - 1], votes, members)
    only_votes_matter(weights[..weights.size - 1], votes - last, members - 1)
  }
}

// A member has the same count in any list of the same members.
pub proof fn count_among(weights: [Size], member: Int, others: [Size], votes: Int, members: Int) {
  require 0 <= member < weights.size, is_permutation(weights.without(member), others)

  claim either_count(weights, votes, members, member)
    == below(others, votes, members) - below(others, votes - weights[member], members - 1)

  order_is_ignored(weights.without(member), others, votes, members)
}
