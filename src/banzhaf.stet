// Counts the coalitions that each member can tip, by votes alone. That takes one table that's as
// small as it can be (vote_table.stet), unless the members are better paired (halves.stet).
part proofs/banzhaf

import big { Nat }
import ./definition { count_for_weight, decisive_count, lighter_than }
import ./estimate { Nanoseconds }
import ./halves
import ./memory { Budget }
import ./moduli
import ./vote_table { CountsByWeight }
import ./weights { Weight, common_unit, divides_all, in_units }

// Returns each member's count, in the order of `weights`.
pub fn decisive_counts(weights: [Size], threshold: Size, budget: Budget) -> List<Nat> {
  proved require bytes_to_count(weights, threshold) returns _
  proved require budget.has_room_for(bytes_to_count(weights, threshold))

  claim are_true(result, weights, threshold)
  claim follows_weight(weights, result) by { true_counts_follow_weight(result, weights, threshold) }
  claim is_needed(bytes_to_count(weights, threshold))

  (reduced, found) = match way_for([weights], threshold) {
    :no_power => return no_power(weights, threshold)
    :by_halves(left) => (left, count_by_halves(left.voters[0], left.size))
    :by_table(left) => (left, vote_table.decisive_counts(left.voters, left.size, budget)[0])
  }

  counts = read_counts(found, weights, reduced.unit)
  proof read_counts_are_true(counts, found, weights, threshold, reduced.unit, reduced.size)
  counts
}

pub data Comparison { before: List<Nat>, after: List<Nat> }

// Returns the counts for two ways of holding the same votes. If they share a table, it's built
// once, and then only the members that differ are divided out of it or multiplied in.
pub fn compare(before: [Size], after: [Size], threshold: Size, budget: Budget) -> Comparison {
  require before.sum() == after.sum()
  proved require bytes_to_compare(before, after, threshold) returns _
  proved require budget.has_room_for(bytes_to_compare(before, after, threshold))

  claim are_true(result.before, before, threshold), are_true(result.after, after, threshold)
  claim follows_weight(before, result.before), follows_weight(after, result.after) by {
    true_counts_follow_weight(result.before, before, threshold)
  }

  claim is_needed(bytes_to_compare(before, after, threshold))

  // With no table to share, each is counted in its own unit, and in the way that suits it.
  reduced = shared_table(before, after, threshold) else return Comparison {
    before: decisive_counts(before, threshold, budget),
    after: decisive_counts(after, threshold, budget),
  }

  found = vote_table.decisive_counts(reduced.voters, reduced.size, budget)
  counts = Comparison {
    before: read_counts(found[0], before, reduced.unit),
    after: read_counts(found[1], after, reduced.unit),
  }

  proof {
    read_counts_are_true(counts.before, found[0], before, threshold, reduced.unit, reduced.size)
    read_counts_are_true(counts.after, found[1], after, threshold, reduced.unit, reduced.size)
  }

  counts
}

// Returns the bytes of table that `decisive_counts` holds on each core, or 0 if it builds none.
pub fn bytes_to_count(weights: [Size], threshold: Size) -> Int {
  :by_table(reduced) = way_for([weights], threshold) else return 0
  vote_table.plane_bytes(reduced.voters, reduced.size)
}

// The same for `compare`. If it builds two tables, it drops the first before it starts the second.
pub fn bytes_to_compare(before: [Size], after: [Size], threshold: Size) -> Int {
  match shared_table(before, after, threshold) {
    some(reduced) => vote_table.plane_bytes(reduced.voters, reduced.size)
    none => max(bytes_to_count(before, threshold), bytes_to_count(after, threshold))
  }
}

// Returns about how long `decisive_counts` takes over its table, or 0 if it builds none.
pub fn time_to_count(weights: [Size], threshold: Size) -> Nanoseconds {
  :by_table(reduced) = way_for([weights], threshold) else return 0.0
  vote_table.time_to_count(reduced.voters, reduced.size)
}

type Way = no_power | by_halves(Reduced) | by_table(Reduced)

// What's left to count, in a unit that all the votes share. `voters` has a list for each assembly,
// of its members that have votes. `size` is the threshold, and so the entries that a table needs.
type Reduced { unit: Weight, voters: List<List<Weight>>, size: Size }

// Decides how to count some assemblies together, each of which holds the same votes.
fn way_for(assemblies: [List<Size>], threshold: Size) -> Way {
  require assemblies.size > 0

  unit = common_unit(assemblies.flat_map(weights => weights))
  size = table_size(Size(assemblies[0].sum()), threshold, unit)
  if size == 0 { return :no_power }

  voters = assemblies.map(weights => voters_in_units(weights, unit))
  is_paired = voters.any(weights => halves.is_better(weights.size, size))
  reduced = Reduced { unit, voters, size }
  if is_paired { :by_halves(reduced) } else { :by_table(reduced) }
}

// Returns none if the two have no table to share, or if starting afresh is clearly quicker. It is
// if many members change, or if the table that they'd share has a much smaller unit.
fn shared_table(before: [Size], after: [Size], threshold: Size) -> Reduced? {
  :by_table(reduced) = way_for([before, after], threshold) else return none
  shared = vote_table.time_to_count(reduced.voters, reduced.size)
  afresh = time_to_count(before, threshold) + time_to_count(after, threshold)
  if estimate.is_clearly_less(afresh, shared) { none } else { reduced }
}

// No more memory was asked for than a table that was built takes.
pub spec fn is_needed(bytes: Int) -> Bool {
  bytes == 0 or any vote_table.decisive_counts(assemblies, size, _) returned _ {
    vote_table.plane_bytes(assemblies, size) == bytes
  }
}

// Each count is the number of coalitions that lose without that member and win with it.
pub spec fn are_true(counts: [Nat], weights: [Size], threshold: Int) -> Bool {
  counts.size == weights.size and every member in 0..weights.size {
    counts[member].value() == decisive_count(weights, threshold, member)
  }
}

// Equal weights have equal counts, and a heavier member's is never less.
pub spec fn follows_weight(weights: [Size], counts: [Nat]) -> Bool {
  counts.size == weights.size and every light in 0..weights.size {
    every heavy in 0..weights.size {
      if weights[light] <= weights[heavy] { counts[light].value() <= counts[heavy].value() }
    }
  }
}

fn no_power(weights: [Size], threshold: Size) -> List<Nat> {
  require threshold == 0 or threshold > weights.sum()

  claim are_true(result, weights, threshold)

  proof nobody_is_decisive(weights, threshold)
  List.filled(weights.size, Nat.zero())
}

// Returns the threshold in units, or the votes that block it if those are fewer, since both give
// the same counts. That's 0 if every coalition wins, or if none does.
fn table_size(total: Size, threshold: Size, unit: Weight) -> Size {
  claim (result == 0) == (threshold == 0 or threshold > total)
  claim result == 0 or is_in_units(min(threshold, total - threshold + 1), unit, result)

  if threshold > total { return 0 }
  blocking = total - threshold + 1
  min(threshold, blocking).ceil_div(unit)
}

fn voters_in_units(weights: [Size], unit: Weight) -> List<Weight> {
  claim result == units_of(weights, unit)

  in_units(weights.filter(weight => weight > 0), unit).map(weight => Weight(weight))
}

fn count_by_halves(voters: [Weight], size: Size) -> CountsByWeight {
  claim vote_table.are_counts(result, voters, size)

  // The light half's totals are then close together, and many of the heavy half's are beyond them.
  rising = voters.sorted()
  found = halves.decisive_counts(rising, size)
  prove every weight in rising {
    count_for_weight(rising, size, weight) == count_for_weight(voters, size, weight)
  } by {
    definition.count_ignores_order(voters, rising, size, weight)
  }

  Map.of_pairs(List.filled_by(rising.size, at => (Size(rising[at]), Nat.from_u64(u64(found[at])))))
}

// `found` was counted in units, among the members that have votes.
fn read_counts(found: CountsByWeight, weights: [Size], unit: Weight) -> List<Nat> {
  claim are_read(result, found, weights, unit)

  // Each member with no votes may be in or out of any coalition, and so doubles the counts.
  voteless = weights.count(weight => weight == 0)
  proof moduli.powers_agree(voteless)
  weights.map(weight => {
    if weight == 0 { return Nat.zero() }
    count = found.get(weight / unit) else panic("every weight was counted")
    count.shl(voteless)
  })
}
