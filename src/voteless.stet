// Lets members be counted with no table, however many others have no votes. One of those is counted
// as well, to stand for them all, and the rest are added afterward.
part proofs/voteless

import big { Nat }
import ./estimate { Nanoseconds }
import ./proofs/sized { either_count }
import ./spread

// Starting the cores takes about as long as adding this many members afterward.
const spare_for_cores = 100

// Returns the weights of the members that are counted.
pub fn counted(weights: [Size]) -> List<Size> {
  claim stands_for(result, weights)

  var chosen = weights.filter(weight => weight > 0)
  if chosen.size < weights.size { chosen.push(0) }

  prove every weight: Size {
    weights.count_of(weight)
      == chosen.count_of(weight) + if weight == 0 { weights.size - chosen.size } else { 0 }
  } by {
    voters_are_the_rest(weights, weight)
  }

  chosen
}

// Returns each member's count, if a coalition wins with `votes` votes or with `members` members.
// `count_few` does that for the counted members, given their weights and how many are needed. This
// is inline so that each caller's proof shows that its `count_few` gives the true counts.
pub inline fn decisive_counts(
  weights: [Size],
  votes: Size,
  members: Size,
  count_few: fn([Size], Size) -> List<Int>,
) -> List<Nat> {
  few = counted(weights)
  (least, most) = needed_range(few.size, weights.size - few.size, members)
  counts = List.filled_by(most - least + 1, at => count_few(few, least + at))
  add_the_rest(weights, Needs { least, counts, few, votes }, members)
}

// Returns the least and the most counted members that a coalition may need, since it may have any
// number of the spare ones. Needing more than there are is all the same, and so is needing none or
// fewer.
fn needed_range(few: Size, spare: Size, members: Size) -> (Size, Size) {
  ((members - spare).clamp(0, few + 1), min(members, few + 1))
}

// Turns the counts among the counted members into everyone's counts among them all.
fn add_the_rest(weights: [Size], needs: Needs, members: Size) -> List<Nat> {
  proved require stands_for(needs.few, weights)

  claim sized.are_counts(result, weights, needs.votes, members)

  few = needs.few
  spec votes = needs.votes
  spare = weights.size - few.size
  by_member = spread.filled_by(few.size, spare >= spare_for_cores, member => {
    needs.count(member, members, spare)
  })

  stand_ins = weights.map(weight => few.find(weight) else panic("every weight was counted"))
  prove every member, stand_in in stand_ins {
    by_member[stand_in].value() == either_count(weights, votes, members, member)
  } by {
    stand_in_has_the_count(weights, member, few, stand_in, votes, members)
  }

  stand_ins.map(stand_in => copy by_member[stand_in])
}

// Returns about how long `decisive_counts` takes, given the time that `count_few` takes for some
// weights. It counts again for each number of members that may be needed.
pub fn time_to_count(
  weights: [Size],
  members: Size,
  time_for_few: fn([Size]) -> Nanoseconds,
) -> Nanoseconds {
  few = counted(weights)
  spare = weights.size - few.size
  (least, most) = needed_range(few.size, spare, members)
  F64(most - least + 1) * time_for_few(few)
    + estimate.add_long_counts * F64(few.size) * F64(spare) * F64(min(spare, members))
}

// The counted members' counts for each number of them that may be needed, from `least` on.
type Needs { least: Int, counts: List<List<Int>>, few: List<Size>, votes: Size }
  claim every at, found in @counts {
    found.size == @few.size
      and every member, count in found { count == either_count(@few, @votes, @least + at, member) }
  }

// A coalition that has some of the spare members needs that many fewer of the counted ones.
fn Needs.count(self, member: Size, members: Size, spare: Size) -> Nat {
  require member < @few.size

  claim result.value() == either_count(with_spare(@few, spare), @votes, members, member)

  subject: ProofOnly<Subject> = proof_only(Subject { few: @few, member, votes: @votes, members })
  by_joined = List.filled_by(spare + 1, joined => {
    Nat.from_u64(u64(@counts[(members - joined).clamp(0, @few.size + 1) - @least][member]))
  })

  prove every joined, count in by_joined { count.value() == subject.count(0, joined) } by {
    need_is_clamped(@few, @votes, members - joined, member)
  }

  add_spare(by_joined, members, subject)
}

// Takes a member's count for each number of spare members that might join, and returns its count
// among them all. Each is either in a coalition or out of it, as in Pascal's triangle. Once
// `members` have joined, the coalition has won, so those counts stay at zero.
fn add_spare(take counts: List<Nat>, members: Size, subject: ProofOnly<Subject>) -> Nat {
  require counts.size > 0
  proved require members == subject.members
  proved require every joined, count in counts { count.value() == subject.count(0, joined) }

  claim result.value() == subject.count((old counts).size - 1, 0)

  size = counts.size
  for added in 0..size - 1 {
    invariant every at in 0..size - added { counts[at].value() == subject.count(added, at) }

    for joined in 0..min(size - added - 1, members) {
      invariant every at in 0..joined { counts[at].value() == subject.count(added + 1, at) }

      proof one_more_spare(subject, added, joined)
      counts[joined] = counts[joined].add(counts[joined + 1])
    }
  }

  counts[0]
}
