// Counts for the simplest rule that has both votes and members, which is that either is enough.
// The counts for a double majority are sums and differences of these (double.stet).
part proofs/either

import big { Nat }
import ./banzhaf
import ./definition { decisive_count, lighter_than }
import ./estimate { Nanoseconds }
import ./grid
import ./memory { Budget }
import ./proofs/sized { below, either_count }
import ./quarters
import ./small
import ./vote_table
import ./voteless
import ./weights { Weight, are_in_units, common_unit, in_units }

// Pairing goes through the coalitions of half of the members. Each takes very roughly as long as
// this many entries of a grid, so a grid with no more than that for each is quick enough.
const entries_per_coalition = 16

// A grid of this many takes a gigabyte on each core, and pairing needs next to none.
const affordable_entries = 1 << 29

// Beyond this, a run that has no room for its grid is better refused than left to go on for ever.
const longest_by_small: Nanoseconds = 60.0e9

// A coalition wins with this many votes, or with this many members.
pub data Either { votes: Int, members: Int }

type Way =
  | all_win          // Nobody is decisive.
  | by_members       // The votes never matter, so it's a threshold with a vote each (banzhaf.stet).
  | by_votes         // The members never matter, so it's an ordinary threshold (banzhaf.stet).
  | by_grid(Scaled)  // A table by votes and by members (grid.stet).
  | by_quarters      // The coalitions of each half of the members are paired (quarters.stet).
  | by_small         // The coalitions that have too few members are gone through (small.stet).

// Each member's votes, and the votes that win, in the unit that the members' votes share.
type Scaled { unit: Weight, weights: List<Size>, votes: Size }

// Returns each member's count, in the order of `weights`.
pub fn Either.decisive_counts(self, weights: [Size], budget: Budget) -> List<Nat> {
  proved require @bytes_to_count(weights) returns _
  proved require budget.has_room_for(@bytes_to_count(weights))

  claim sized.are_counts(result, weights, @votes, @members)
  claim is_needed(@bytes_to_count(weights))
  claim before vote_table.decisive_counts(_, _, given) { given == budget }
  claim before grid.decisive_counts(_, _, _, given) { given == budget }

  match @way(weights) {
    :all_win => List.filled(weights.size, Nat.zero())
    :by_members => {
      proof count_by_members(
        weights,
        one_each(weights),
        @votes,
        @members,
        next_heaviest(weights, @members - 1),
      )
      banzhaf.decisive_counts(one_each(weights), @members, budget)
    }
    :by_votes => {
      proof count_by_votes(weights, @votes, @members)
      banzhaf.decisive_counts(weights, @votes, budget)
    }
    :by_grid(scaled) => {
      proof count_in_units(scaled.weights, weights, scaled.unit, @votes, scaled.votes, @members)
      grid.decisive_counts(scaled.weights, scaled.votes, @members, budget)
    }
    :by_quarters => voteless.decisive_counts(weights, @votes, @members, (few, needed) => {
      quarters.decisive_counts(few, @votes, needed)
    })
    :by_small => voteless.decisive_counts(weights, @votes, @members, (few, needed) => {
      small.decisive_counts(few, @votes, needed)
    })
  }
}

// Returns the bytes of table that `decisive_counts` holds on each core, or 0 if it builds none.
pub fn Either.bytes_to_count(self, weights: [Size]) -> i128 {
  match @way(weights) {
    :all_win | :by_quarters | :by_small => 0
    :by_members => banzhaf.bytes_to_count(one_each(weights), @members)
    :by_votes => banzhaf.bytes_to_count(weights, @votes)
    :by_grid(scaled) => @grid_bytes(scaled)
  }
}

// No more memory was asked for than a table that was built takes.
pub spec fn is_needed(bytes: Int) -> Bool {
  banzhaf.is_needed(bytes) or any grid.decisive_counts(weights, votes, members, _) returned _ {
    grid.plane_bytes(weights.size, votes, members) == bytes
  }
}

// Returns about how large a table the rule would need, whether or not it's counted by one. That's
// for comparing it with other rules, and needs no estimate of times.
pub fn Either.entries(self, weights: [Size]) -> i128 {
  if @is_won_by_all() or not @votes_matter(weights) { return 0 }
  if not @members_matter(weights) { return min(@votes, weights.sum() - @votes + 1) }
  i128(@votes) * @members
}

// Returns about how long `decisive_counts` takes.
pub fn Either.time_to_count(self, weights: [Size]) -> Nanoseconds {
  @time_by(@way(weights), weights)
}

pub fn Either.needs_grid(self, weights: [Size]) -> Bool { @way(weights) is :by_grid(_) }

// Takes the first way that suits the rule.
fn Either.way(self, weights: [Size]) -> Way {
  if @is_won_by_all() { return :all_win }
  if not @votes_matter(weights) { return :by_members }
  if not @members_matter(weights) { return :by_votes }

  general = @grid_or_quarters(weights)
  if @suits_small(weights, general) { :by_small } else { general }
}

fn Either.is_won_by_all(self) -> Bool { @votes <= 0 or @members <= 0 }

// Whether a coalition that has too few members can have the votes.
fn Either.votes_matter(self, weights: [Size]) -> Bool {
  require @members > 0

  @votes <= most_votes(weights, @members - 1)
}

// Whether any coalition has the members.
fn Either.members_matter(self, weights: [Size]) -> Bool { @members <= weights.size }

// Chooses between the two ways that suit a rule about any number of members. The first line that
// applies decides, so the times are only estimated for a grid that's large and yet fits.
fn Either.grid_or_quarters(self, weights: [Size]) -> Way {
  scaled = @in_common_unit(weights)
  by_grid: Way = :by_grid(scaled)
  paired = voteless.counted(weights).size
  if paired > quarters.max_members { return by_grid }
  if is_modest_grid(i128(scaled.votes) * @members, paired) { return by_grid }
  if not estimate.fits_by_default(@grid_bytes(scaled)) { return :by_quarters }

  is_quicker = estimate.is_clearly_less(@time_by(by_grid, weights), @time_by(:by_quarters, weights))
  if is_quicker { by_grid } else { :by_quarters }
}

fn is_modest_grid(entries: i128, paired: Size) -> Bool {
  coalitions_of_half = 1 << (paired / 2)
  entries <= min(entries_per_coalition * coalitions_of_half, affordable_entries)
}

// Whether the rule is about so few members that their coalitions are best gone through one by one.
fn Either.suits_small(self, weights: [Size], general: Way) -> Bool {
  time = @time_by(:by_small, weights)
  time <= longest_by_small and estimate.is_clearly_less(time, @time_by(general, weights))
}

fn Either.time_by(self, way: Way, weights: [Size]) -> Nanoseconds {
  match way {
    :all_win | :by_members => 0.0
    :by_votes => banzhaf.time_to_count(weights, @votes)
    :by_grid(scaled) => grid.time_to_count(scaled.weights, scaled.votes, @members)
    :by_quarters =>
      voteless.time_to_count(weights, @members, few => quarters.time_to_count(few, @votes))
    :by_small =>
      voteless.time_to_count(weights, @members, few => small.time_to_count(few.size, @members))
  }
}

fn Either.in_common_unit(self, weights: [Size]) -> Scaled {
  unit = common_unit(weights)
  Scaled { unit, weights: in_units(weights, unit), votes: @votes.ceil_div(unit) }
}

fn Either.grid_bytes(self, scaled: Scaled) -> i128 {
  grid.plane_bytes(scaled.weights.size, scaled.votes, @members)
}

// Returns the votes of the heaviest `members` members. Each of them has as many as the heaviest of
// the rest, and perhaps more.
fn most_votes(weights: [Size], members: Size) -> Int {
  next = next_heaviest(weights, members)
  members * next + weights.sum(weight => max(weight - next, 0))
}

fn next_heaviest(weights: [Size], heavier: Size) -> Size {
  weights.sorted().get(weights.size - 1 - heavier) else 0
}

fn one_each(weights: [Size]) -> List<Size> {
  claim result == ones(weights.size)

  List.filled(weights.size, Size(1))
}
