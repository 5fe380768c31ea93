// Counts for the simplest rule that has both votes and members, which is that either is enough.
// The counts for a double majority are sums and differences of these (double.stet).
part proofs/either

import big { Nat }
import ./banzhaf
import ./definition { decisive_count, lighter_than }
import ./estimate { Nanoseconds }
import ./grid
import ./memory { Budget }
import ./proofs/sized { below, either_count }
import ./quarters
import ./small
import ./vote_table
import ./voteless
import ./weights { Weight, are_in_units, common_unit, in_units }

// A grid of this many takes a gigabyte on each core, and pairing needs next to none.
const affordable_entries = 1 << 29

// Beyond this, a run that has no room for its grid is better refused than left to go on for ever.
const longest_by_small: Nanoseconds = 60.0e9

// A coalition wins with this many votes, or with this many members.
pub data Either { votes: Int, members: Int }

// If one of the two never matters, the rule is an ordinary threshold.
type Way = all_win | by_members | by_votes | by_small | by_quarters | by_grid

// Returns each member's count, in the order of `weights`.
pub fn Either.decisive_counts(self, weights: [Size], budget: Budget) -> List<Nat> {
  proved require @bytes_to_count(weights) returns _
  proved require budget.has_room_for(@bytes_to_count(weights))

  claim sized.are_counts(result, weights, @votes, @members)
  claim is_needed(@bytes_to_count(weights))
  claim before vote_table.decisive_counts(_, _, given) { given == budget }
  claim before grid.decisive_counts(_, _, _, given) { given == budget }

  match @way(weights) {
    :all_win => List.filled(weights.size, Nat.zero())
    :by_members => {
      proof count_by_members(
        weights,
        one_each(weights),
        @votes,
        @members,
        next_heaviest(weights, @members - 1),
      )
      banzhaf.decisive_counts(one_each(weights), @members, budget)
    }
    :by_votes => {
      proof count_by_votes(weights, @votes, @members)
      banzhaf.decisive_counts(weights, @votes, budget)
    }
    :by_small => voteless.decisive_counts(weights, @votes, @members, (few, needed) => {
      small.decisive_counts(few, @votes, needed)
    })
    :by_quarters => voteless.decisive_counts(weights, @votes, @members, (few, needed) => {
      quarters.decisive_counts(few, @votes, needed)
    })
    :by_grid => {
      unit = common_unit(weights)
      (scaled, units) = (in_units(weights, unit), @votes.ceil_div(unit))
      proof count_in_units(scaled, weights, unit, @votes, units, @members)
      grid.decisive_counts(scaled, units, @members, budget)
    }
  }
}

// Returns the bytes of table that `decisive_counts` holds on each core, or 0 if it builds none.
pub fn Either.bytes_to_count(self, weights: [Size]) -> i128 {
  match @way(weights) {
    :all_win | :by_small | :by_quarters => 0
    :by_members => banzhaf.bytes_to_count(one_each(weights), @members)
    :by_votes => banzhaf.bytes_to_count(weights, @votes)
    :by_grid => @grid_bytes(weights)
  }
}

// No more memory was asked for than a table that was built takes.
pub spec fn is_needed(bytes: Int) -> Bool {
  banzhaf.is_needed(bytes) or any grid.decisive_counts(weights, votes, members, _) returned _ {
    grid.plane_bytes(weights.size, votes, members) == bytes
  }
}

// Returns how large a table the rule would need, for comparing it with others.
pub fn Either.entries(self, weights: [Size]) -> i128 {
  match @usual_way(weights) {
    :all_win | :by_members => 0
    :by_votes => min(@votes, weights.sum() - @votes + 1)
    :by_small | :by_quarters | :by_grid => i128(@votes) * @members
  }
}

// Returns about how long `decisive_counts` takes.
pub fn Either.time_to_count(self, weights: [Size]) -> Nanoseconds {
  @time_by(@way(weights), weights)
}

pub fn Either.needs_grid(self, weights: [Size]) -> Bool { @way(weights) is :by_grid }

// The usual way, unless another is clearly quicker.
fn Either.way(self, weights: [Size]) -> Way {
  var way = @usual_way(weights)
  if way is not :by_quarters | :by_grid { return way }

  has_room = estimate.fits_by_default(@grid_bytes(weights))
  if has_room and @is_quicker(:by_grid, way, weights) { way = :by_grid }

  has_time = @time_by(:by_small, weights) <= longest_by_small
  if has_time and @is_quicker(:by_small, way, weights) { way = :by_small }

  way
}

fn Either.is_quicker(self, way: Way, rival: Way, weights: [Size]) -> Bool {
  estimate.is_clearly_less(@time_by(way, weights), @time_by(rival, weights))
}

fn Either.usual_way(self, weights: [Size]) -> Way {
  if @votes <= 0 or @members <= 0 { return :all_win }
  if @votes > most_votes(weights, @members - 1) { return :by_members }
  if @members > weights.size { return :by_votes }

  entries = i128(@votes.ceil_div(common_unit(weights))) * @members
  if suits_quarters(voteless.counted(weights).size, entries) { :by_quarters } else { :by_grid }
}

fn Either.time_by(self, way: Way, weights: [Size]) -> Nanoseconds {
  match way {
    :all_win | :by_members => 0.0
    :by_votes => banzhaf.time_to_count(weights, @votes)
    :by_small =>
      voteless.time_to_count(weights, @members, few => { small.time_to_count(few.size, @members) })
    :by_quarters =>
      voteless.time_to_count(weights, @members, few => { quarters.time_to_count(few, @votes) })
    :by_grid => {
      unit = common_unit(weights)
      grid.time_to_count(in_units(weights, unit), @votes.ceil_div(unit), @members)
    }
  }
}

fn Either.grid_bytes(self, weights: [Size]) -> i128 {
  grid.plane_bytes(weights.size, @votes.ceil_div(common_unit(weights)), @members)
}

// Whether a grid is large enough that pairing is the usual way.
fn suits_quarters(paired: Size, entries: i128) -> Bool {
  paired <= quarters.max_members and entries > min(affordable_entries, 16 << (paired / 2))
}

// Returns the votes of the heaviest `members` members. Each of them has as many as the heaviest of
// the rest, and perhaps more.
fn most_votes(weights: [Size], members: Size) -> Int {
  next = next_heaviest(weights, members)
  members * next + weights.sum(weight => max(weight - next, 0))
}

fn next_heaviest(weights: [Size], heavier: Size) -> Size {
  weights.sorted().get(weights.size - 1 - heavier) else 0
}

fn one_each(weights: [Size]) -> List<Size> {
  claim result == ones(weights.size)

  List.filled(weights.size, Size(1))
}
