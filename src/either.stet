// Counts for the simplest rule that has both votes and members, which is that either is enough.
// The counts for a double majority are sums and differences of these (double.stet).
import big { Nat }
import ./banzhaf
import ./counts { Weight }
import ./grid
import ./memory { Budget }
import ./quarters
import ./voteless

// A grid of this many takes a gigabyte on each core, and pairing needs next to none.
const affordable_entries = 1 << 29

// A coalition wins with this many votes, or with this many members.
pub data Either { votes: Int, members: Int }

// If one of the two never matters, the rule is an ordinary threshold.
type Way = all_win | by_members | by_votes | by_quarters | by_grid

// Returns each member's count, in the order of `weights`.
pub fn Either.decisive_counts(self, weights: [Size], budget: Budget) -> List<Nat> {
  match @way(weights) {
    :all_win => List.filled(weights.size, Nat.zero())
    :by_members => banzhaf.decisive_counts(one_each(weights), @members, budget)
    :by_votes => banzhaf.decisive_counts(weights, @votes, budget)
    :by_quarters => voteless.decisive_counts(weights, @votes, @members)
    :by_grid => {
      unit = banzhaf.common_unit(weights)
      grid.decisive_counts(in_units(weights, unit), @votes.ceil_div(unit), @members, budget)
    }
  }
}

// Returns the bytes of table that `decisive_counts` holds on each core, or 0 if it builds none.
pub fn Either.bytes_to_count(self, weights: [Size]) -> i128 {
  match @way(weights) {
    :all_win | :by_quarters => 0
    :by_members => banzhaf.bytes_to_count(one_each(weights), @members)
    :by_votes => banzhaf.bytes_to_count(weights, @votes)
    :by_grid => {
      grid.plane_bytes(weights.size, @votes.ceil_div(banzhaf.common_unit(weights)), @members)
    }
  }
}

// Returns how large a table the rule would need, for comparing it with others.
pub fn Either.entries(self, weights: [Size]) -> i128 {
  match @way(weights) {
    :all_win | :by_members => 0
    :by_votes => min(@votes, weights.sum() - @votes + 1)
    :by_quarters | :by_grid => i128(@votes) * @members
  }
}

fn Either.way(self, weights: [Size]) -> Way {
  if @votes <= 0 or @members <= 0 { return :all_win }
  if @votes > most_votes(weights, @members - 1) { return :by_members }
  if @members > weights.size { return :by_votes }

  entries = i128(@votes.ceil_div(banzhaf.common_unit(weights))) * @members
  if needs_quarters(voteless.paired(weights).size, entries) { :by_quarters } else { :by_grid }
}

// Whether a grid would take too much memory, or be slower than pairing.
fn needs_quarters(paired: Size, entries: i128) -> Bool {
  paired <= quarters.max_members and entries > min(affordable_entries, 16 << (paired / 2))
}

// Returns the votes of the heaviest `members` members. Each of them has as many as the heaviest of
// the rest, and perhaps more.
fn most_votes(weights: [Size], members: Size) -> Int {
  next: Size = weights.sorted().get(weights.size - 1 - members) else 0
  members * next + weights.sum(weight => max(weight - next, 0))
}

fn one_each(weights: [Size]) -> List<Size> { List.filled(weights.size, Size(1)) }

// A member with no votes stays, since it still counts as a member.
fn in_units(weights: [Size], unit: Weight) -> List<Size> {
  weights.map(weight => Size(weight / unit))
}
