// Counts for a rule where a few members are enough to win, even without the votes. Only a coalition
// that's smaller than that can lose, so it goes through those one by one, however large the votes.
part proofs/small

import ./estimate { Nanoseconds }
import ./proofs/sized { below, either_count }
import ./spread

// Starting the cores takes about this long.
const time_for_cores: Nanoseconds = 100_000.0

// A coalition is visited once for each of its members, which the cores share. It's also visited
// once to count all that lose, and that's on one core, so it takes as long as this many.
const unshared_visits = 4

// Returns each member's count, if a coalition wins with `votes` votes or with `members` members.
pub fn decisive_counts(weights: [Size], votes: Size, members: Size) -> List<Int> {
  claim result.size == weights.size
  claim every member, count in result { count == either_count(weights, votes, members, member) }

  // A member's count is the losing coalitions that it isn't in, less those that it's in.
  losing = count_losing(weights, votes, members)
  is_large = time_to_count(weights.size, members) >= time_for_cores
  counts = spread.filled_by(weights.size, is_large, member => {
    others = weights[..member] + weights[member + 1..]
    losing - 2 * count_losing(others, votes - weights[member], members - 1)
  })

  prove every member, count in counts {
    count == either_count(weights, votes, members, member)
  } by {
    sized.any_member_divides_out(weights, member, votes, members)
  }

  counts
}

// Returns how many coalitions have fewer than this many votes, and fewer than this many members.
fn count_losing(weights: [Size], votes: Int, members: Int) -> Int {
  claim result == below(weights, votes, members)

  if votes <= 0 or members <= 0 { return 0 }
  proof smallest_are_counted(weights, votes)
  if members == 1 { return 1 }
  if members == 2 { return 1 + count_lighter(weights, votes) }

  var count = 1
  for last, weight in weights {
    // A coalition is empty, or else it has a last member and some of those before that one.
    invariant count == below(weights[..last], votes, members)

    count += count_losing(weights[..last], votes - weight, members - 1)
  }

  count
}

simd fn count_lighter(weights: [Size], votes: Int) -> Int {
  weights.count(weight => weight < votes)
}

// Returns about how long `decisive_counts` takes, for an assembly of this many members.
pub fn time_to_count(assembly_size: Size, members: Size) -> Nanoseconds {
  var time = F64(assembly_size) * F64(assembly_size) * estimate.copy_weight, coalitions = 1.0
  for size in 1..min(members, assembly_size + 1) {
    coalitions *= F64(assembly_size + 1 - size) / F64(size)
    each_time = if size == members - 1 { estimate.visit_in_vector } else { estimate.visit_by_call }
    time += coalitions * F64(size + unshared_visits) * each_time
  }

  time
}
