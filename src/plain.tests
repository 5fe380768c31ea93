// Slow and obvious versions, which share no code with the program.
import big { Nat }

// Returns how many coalitions weigh each total below `size`, or less.
pub fn table_of(weights: [Int], size: Size) -> List<Nat> {
  var exactly = List.filled(size, Nat.zero())
  if size > 0 { exactly[0] = Nat.from_u64(1) }
  for weight in weights {
    before = copy exactly
    for total in weight..size { exactly[total] = before[total].add(before[total - weight]) }
  }

  var so_far = Nat.zero(), at_most = List<Nat>()
  for count in exactly {
    so_far = so_far.add(count)
    at_most.push(so_far)
  }

  at_most
}

pub fn without(weights: [Int], member: Int) -> List<Int> {
  var others = copy weights
  _ = others.remove(member)
  others
}

// Counts the coalitions that a member tips, from a new table of the others.
pub fn recount(weights: [Int], threshold: Size, member: Int) -> Nat {
  at_most = table_of(without(weights, member), threshold)
  losing = at_most.last() else Nat.zero()
  still_losing = at_most.get(threshold - 1 - weights[member]) else Nat.zero()
  losing.checked_sub(still_losing) else panic("joining never makes a coalition lose")
}

// Tries every coalition, and asks whether it loses without the member and wins with it.
pub fn enumerate(weights: [Int], threshold: Int) -> List<Int> {
  enumerate_by(weights, (votes, _) => votes >= threshold)
}

// The same for any rule. `wins` is given a coalition's votes, and then its number of members.
pub fn enumerate_by(weights: [Int], wins: fn(Int, Int) -> Bool) -> List<Int> {
  var counts = List.filled(weights.size, 0)
  for coalition in 0..(1 << weights.size) {
    var votes = 0, size = 0
    for member, weight in weights {
      if (coalition >> member) % 2 == 1 { (votes, size) = (votes + weight, size + 1) }
    }

    for member, weight in weights {
      is_outside = (coalition >> member) % 2 == 0
      if is_outside and not wins(votes, size) and wins(votes + weight, size + 1) {
        counts[member] += 1
      }
    }
  }

  counts
}

// The options for winning, as whole numbers.
pub data Rule { threshold: Int, min_members: Int?, min_blockers: Int? }

// `outside` is the number of members that aren't in the coalition.
pub fn Rule.wins(self, votes: Int, members: Int, outside: Int) -> Bool {
  if @min_blockers is some(blockers) and outside < blockers { return true }
  votes >= @threshold and members >= (@min_members else 0)
}

pub fn Rule.enumerate(self, weights: [Int]) -> List<Int> {
  enumerate_by(weights, (votes, size) => @wins(votes, size, weights.size - size))
}

// Counts the coalitions that a member tips under any rule, from how many of the others' have each
// number of votes and of members.
pub fn recount_by(weights: [Int], member: Int, wins: fn(Int, Int) -> Bool) -> Nat {
  var coalitions = Map.of_pairs([((0, 0), Nat.from_u64(1))])
  for weight in without(weights, member) {
    for (votes, size), count in copy coalitions {
      edit joined = coalitions.get_or_insert((votes + weight, size + 1), Nat.zero())
      joined = joined.add(count)
    }
  }

  var tipped = Nat.zero()
  for (votes, size), count in coalitions {
    if not wins(votes, size) and wins(votes + weights[member], size + 1) {
      tipped = tipped.add(count)
    }
  }

  tipped
}

// The rule that a coalition wins with enough votes, or else with enough members.
data Either { votes: Int, members: Int }

fn Either.wins(self, held: Int, size: Int) -> Bool { held >= @votes or size >= @members }

pub fn enumerate_either(weights: [Int], votes: Int, members: Int) -> List<Int> {
  enumerate_by(weights, (held, size) => Either { votes, members }.wins(held, size))
}

pub fn recount_either(weights: [Int], votes: Int, members: Int, member: Int) -> Nat {
  recount_by(weights, member, (held, size) => Either { votes, members }.wins(held, size))
}

// Counts the coalitions that a member tips, from the sorted totals of each half of the others.
pub fn pair_halves(weights: [Int], threshold: Int, member: Int) -> Int {
  others = without(weights, member)
  left = sorted_totals(others[..others.size / 2])
  right = sorted_totals(others[others.size / 2..])
  pairs_below(left, right, threshold) - pairs_below(left, right, threshold - weights[member])
}

fn sorted_totals(weights: [Int]) -> List<Int> {
  var totals: List<Int> = [0]
  for weight in weights { totals.append(totals.map(total => total + weight)) }
  totals.sorted()
}

// As the left total rises, fewer of the right ones fit beside it.
fn pairs_below(left: [Int], right: [Int], limit: Int) -> Int {
  var pairs = 0, fitting = right.size
  for total in left {
    while fitting > 0 and total + right[fitting - 1] >= limit { fitting -= 1 }
    pairs += fitting
  }

  pairs
}

// Cuts each share down to a tenth, and gives the missing tenths to the members that lost most, as
// README.md says before its exceptions. That may part members with equal power. Somebody has to
// have a count.
pub fn tenths_by_loss(counts: [Int]) -> List<Int> {
  total = counts.sum()
  var tenths = counts.map(count => 1000 * count / total)
  queue = List
    .filled_by(counts.size, at => at)
    .sorted_by(at => (-(1000 * counts[at] % total), -counts[at]))
  missing = 1000 - tenths.sum()
  for at in queue[..missing] { tenths[at] += 1 }

  tenths
}

pub fn is_fair(counts: [Int], tenths: [Int]) -> Bool {
  for weak, count in counts {
    for strong, other in counts {
      if count <= other and tenths[weak] > tenths[strong] { return false }
    }
  }

  true
}

// A brief table's percentages, in tenths. Where `tenths_by_loss` isn't fair, this tries every
// way to round each share up or down, and chooses as README.md says.
pub fn tenths(counts: [Int]) -> List<Int> {
  total = counts.sum()
  if total == 0 { return counts.map(_ => 0) }
  by_loss = tenths_by_loss(counts)
  if is_fair(counts, by_loss) { return by_loss }

  var ways: List<List<Int>> = [[]]
  for count in counts {
    (down, up) = (1000 * count / total, (1000 * count).ceil_div(total))
    ways = ways.flat_map(way => [way + [down], way + [up]].list())
  }

  largest_first = List.filled_by(counts.size, at => at).sorted_by(at => -counts[at])
  fair = ways.filter(way => is_fair(counts, way))
  fair.min_by(way => {
    errors = List.filled_by(way.size, at => (way[at] * total - 1000 * counts[at]).abs())
    ((way.sum() - 1000).abs(), way.sum(), errors.sum(), largest_first.map(at => -way[at]))
  }) else panic("rounding them all down is fair")
}
