// Lets a few members be paired, however many others have no votes. One of those is paired as well,
// to stand for them all, and the rest are added afterward.
import big { Nat }
import ./quarters
import ./spread

// Starting the cores takes about as long as adding this many members afterward.
const spare_for_cores = 100

// Returns the weights of the members that are paired.
pub fn paired(weights: [Size]) -> List<Size> {
  var chosen = weights.filter(weight => weight > 0)
  if chosen.size < weights.size { chosen.push(0) }

  chosen
}

// Returns each member's count, if a coalition wins with `votes` votes or with `members` members.
pub fn decisive_counts(weights: [Size], votes: Size, members: Size) -> List<Nat> {
  require paired(weights).size <= quarters.max_members, votes > 0

  few = paired(weights)
  spare = weights.size - few.size

  // A coalition that has some of the spare members needs that many fewer of the paired ones.
  // Needing more than there are is all the same, and so is needing none or fewer.
  most = min(members, few.size + 1)
  least = (members - spare).clamp(0, most)
  by_need = List.filled_by(most - least + 1, at => quarters.decisive_counts(few, votes, least + at))
  counts = spread.filled_by(few.size, spare >= spare_for_cores, member => {
    add_spare(List.filled_by(spare + 1, joined => {
      Nat.from_u64(u64(by_need[(members - joined).clamp(least, most) - least][member]))
    }))
  })

  weights.map(weight => copy counts[few.find(weight) else panic("every weight was paired")])
}

// Takes a member's count for each number of spare members that might join, and returns its count
// among them all. Each is either in a coalition or out of it, as in Pascal's triangle.
fn add_spare(take counts: List<Nat>) -> Nat {
  require counts.size > 0

  for left in reverse 1..counts.size {
    for joined in 0..left { counts[joined] = counts[joined].add(counts[joined + 1]) }
  }

  counts[0]
}
