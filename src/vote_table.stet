// Counts by votes alone, from a table. Each core works through it a plane at a time (plane.stet),
// and then the long counts are restored.
part proofs/vote_table

import big { Nat }
import ./bound
import ./definition { count_for_weight, decisive_count }
import ./estimate { Nanoseconds }
import ./memory { Budget }
import ./moduli { Moduli, Number, Residue }
import ./plane { Plane }
import ./spread
import ./weights { ProofWeights, Weight }

// Starting the cores takes about as long as adding this many entries, or restoring this many
// counts.
const entries_for_cores = 1 << 22
const counts_for_cores = 100

// The number of coalitions that a member of each weight tips.
pub type CountsByWeight = Map<Size, Nat>

// Every weight has a count, and it's the true one.
pub spec fn are_counts(found: CountsByWeight, weights: [Size], threshold: Size) -> Bool {
  (every weight in weights { found.has(weight) }) and every weight, count in found {
    count.value() == count_for_weight(weights, threshold, weight)
  }
}

// Returns the counts for each assembly, at one threshold. The table is built for the first, and
// then only the members that differ are divided out of it or multiplied in.
pub fn decisive_counts(
  assemblies: [List<Weight>],
  threshold: Size,
  budget: Budget,
) -> List<CountsByWeight> {
  require assemblies.size > 0, threshold > 0

  // A table that could take a gigabyte is never built for members who are few enough to pair up.
  proved require threshold <= 1 << 26 or every weights in assemblies { weights.size > 62 }
  proved require plane_bytes(assemblies, threshold) returns _
  proved require budget.has_room_for(plane_bytes(assemblies, threshold))

  claim result.size == assemblies.size
  claim every at, weights in assemblies { are_counts(result[at], weights, threshold) }

  count_with(assemblies, threshold, Moduli.for_bits(most_bits(assemblies, threshold)), budget)
}

// Returns the bytes that each core holds while it counts these assemblies.
pub fn plane_bytes(assemblies: [List<Weight>], threshold: Size) -> Int {
  threshold * moduli.remainder_bytes(most_bits(assemblies, threshold))
}

// Returns about how long `decisive_counts` takes.
pub fn time_to_count(assemblies: [List<Weight>], threshold: Size) -> Nanoseconds {
  stages = stages_of(assemblies)
  plane_time = plane.time_to_build(stages[0].joining, threshold)
    + stages[1..].sum(stage => plane.time_to_change(stage.leaving, stage.joining, threshold))
    + stages.sum(stage => plane.time_to_read(stage.distinct_weights, threshold))
  bits = most_bits(assemblies, threshold)
  estimate.of_table(plane_time, threshold * moduli.remainder_bytes(bits), bits)
}

// Returns a power of two that no count in any assembly is above, as its exponent.
fn most_bits(assemblies: [List<Weight>], threshold: Size) -> Size {
  claim every weights in assemblies { are_below(weights, threshold, Int(2).power(result) + 1) }

  each_bits = assemblies.map(weights => bound.count_bits(weights, threshold))
  bits = each_bits.max() else panic("there's an assembly")
  prove every at, weights in assemblies {
    are_below(weights, threshold, Int(2).power(bits) + 1)
  } by {
    power_grows_with_exponent(2, each_bits[at], bits)
  }

  bits
}

// What it takes to reach an assembly from the one before, and the different weights that it has.
type Stage {
  leaving: List<Weight>,
  joining: List<Weight>,
  distinct_weights: List<Weight>,
  before: ProofWeights,
  staying: ProofWeights,
  after: ProofOnly<List<Weight>>,
}
  claim is_permutation(@before, @staying + @leaving), is_permutation(@staying + @joining, @after)
  claim every weight in @distinct_weights { @after.has(weight) }
  claim every weight in @after { @distinct_weights.has(weight) }

// `found` has the remainder of each distinct weight's count.
spec fn Stage.leaves(self, found: [Int], threshold: Size, prime: Int) -> Bool {
  prime > 0 and found.size == @distinct_weights.size and every place, weight in @distinct_weights {
    found[place] == count_for_weight(@after, threshold, weight) % prime
  }
}

// The first stage starts from nobody, and each later one from where the last ended.
spec fn are_linked(stages: [Stage]) -> Bool {
  every at in 0..stages.size {
    if at == 0 { stages[at].before.size == 0 } else { stages[at].before == stages[at - 1].after }
  }
}

fn count_with(
  assemblies: [List<Weight>],
  threshold: Size,
  moduli: Moduli,
  budget: Budget,
) -> List<CountsByWeight> {
  proved require every weights in assemblies {
    are_below(weights, threshold, moduli.product.value())
  }

  proved require budget.has_room_for(threshold * entry_bytes(moduli))

  claim result.size == assemblies.size
  claim every at, weights in assemblies { are_counts(result[at], weights, threshold) }

  // The planes that are held at once are inside the limit.
  claim before remainders_by_prime(_, size, used, at_once) {
    budget.has_room_for(at_once * size * entry_bytes(used))
  }

  stages = stages_of(assemblies)
  is_large = threshold >= entries_for_cores / max(assemblies[0].size, 1) / moduli.primes.size
  at_once = budget.planes_at_once(moduli.primes.size, threshold * entry_bytes(moduli))
  by_prime = remainders_by_prime(stages, threshold, moduli, if is_large { at_once } else { 1 })
  List.filled_by(stages.size, at => restore_stage(stages, at, threshold, moduli, by_prime))
}

fn stages_of(assemblies: [List<Weight>]) -> List<Stage> {
  List.filled_by(assemblies.size, at => {
    Stage.between(if at == 0 { [] } else { assemblies[at - 1] }, assemblies[at])
  })
}

fn entry_bytes(moduli: Moduli) -> Int {
  if moduli.are_narrow() { 2 } else { 4 }
}

// Returns what each prime's plane gives, and holds at most `at_once` of them at a time.
fn remainders_by_prime(
  stages: [Stage],
  threshold: Size,
  moduli: Moduli,
  at_once: Size,
) -> List<List<List<Int>>> {
  proved require are_linked(stages)

  claim result.size == moduli.primes.size
  claim every at, prime in moduli.primes { are_left(result[at], stages, threshold, prime) }

  are_narrow = moduli.are_narrow()
  spread.filled_in_shares(moduli.primes.size, at_once, at => {
    prime = moduli.primes[at]

    // A chain's shuffle is quick only for 16-bit entries.
    if are_narrow {
      remainders(stages, threshold, u16(prime), is_chained: true)
    } else {
      remainders(stages, threshold, u32(prime), is_chained: false)
    }
  })
}

fn restore_stage(
  stages: [Stage],
  stage: Size,
  threshold: Size,
  moduli: Moduli,
  by_prime: [List<List<Int>>],
) -> CountsByWeight {
  require stage < stages.size, by_prime.size == moduli.primes.size
  proved require every at, prime in moduli.primes {
    are_left(by_prime[at], stages, threshold, prime)
  }

  proved require are_below(stages[stage].after, threshold, moduli.product.value())

  claim are_counts(result, stages[stage].after, threshold)

  weights = stages[stage].distinct_weights
  found = spread.filled_by(weights.size, weights.size >= counts_for_cores, place => {
    (Size(weights[place]), moduli.restore(by_prime.map(of_prime => of_prime[stage][place])))
  })

  spec members = stages[stage].after
  prove every place, weight in weights {
    found[place].0 == weight
      and found[place].1.value() == count_for_weight(members, threshold, weight)
  } by {
    count = Number { value: count_for_weight(members, threshold, weight) }
    definition.count_of_member(members, threshold, members.find(weight) else 0)
    prove 0 <= count.value < moduli.product.value()
    prove moduli.leaves(count.value, by_prime.map(of_prime => of_prime[stage][place]))
  }

  Map.of_pairs(found)
}

spec fn are_below(weights: [Size], threshold: Size, limit: Int) -> Bool {
  every member in 0..weights.size { decisive_count(weights, threshold, member) < limit }
}

spec fn are_left(found: [List<Int>], stages: [Stage], threshold: Size, prime: Int) -> Bool {
  found.size == stages.size
    and every at, stage in stages { stage.leaves(found[at], threshold, prime) }
}

// Returns what one plane gives for each distinct weight of each stage.
fn remainders<R: Residue>(
  stages: [Stage],
  threshold: Size,
  prime: R,
  is_chained: Bool,
) -> List<List<Int>> {
  proved require are_linked(stages)

  claim are_left(result, stages, threshold, prime.int())

  var plane = Plane.of(stages[0].joining, threshold, prime, is_chained)
  var found: List<List<Int>> = [stages[0].read(plane)]
  for at in 1..stages.size {
    invariant is_permutation(plane.members, stages[at - 1].after)

    stage = stages[at]
    plane.divide(stage.leaving, stage.staying)
    plane.multiply(stage.joining)
    found.push(stage.read(plane))
  }

  found
}

fn Stage.read<R: Residue>(self, plane: Plane<R>) -> List<Int> {
  proved require is_permutation(plane.members, @after)

  claim @leaves(result, plane.entries.size, plane.prime.int())

  prove every weight in @distinct_weights {
    plane.members.has(weight)
      and count_for_weight(plane.members, plane.entries.size, weight)
        == count_for_weight(@after, plane.entries.size, weight)
  } by {
    definition.count_ignores_order(plane.members, @after, plane.entries.size, weight)
  }

  plane.decisive_counts(@distinct_weights)
}

fn Stage.between(before: [Weight], after: [Weight]) -> Stage {
  claim result.before == before, result.after == after

  leaving = unmatched(before, after)
  joining = unmatched(after, before).sorted()
  spec staying = canceled(before, leaving)
  proof stage_is_balanced(before, after, leaving, joining)
  Stage {
    leaving,
    joining,
    distinct_weights: Set.of(after).keys().sorted(),
    before: proof_only(before),
    staying: proof_only(staying),
    after: proof_only(after),
  }
}

// Returns what's left of `weights` once each of `others` has canceled one that's equal to it.
fn unmatched(weights: [Weight], others: [Weight]) -> List<Weight> {
  claim is_difference(result, weights, others)

  var spare = Map<Size, Int>(), left = List<Weight>()
  for at, weight in others {
    invariant every each: Weight { (spare.get(each) else 0) == others[..at].count_of(each) }

    spare.increment(weight)
  }

  for at, weight in weights {
    invariant every each: Weight {
      (spare.get(each) else 0) == max(others.count_of(each) - weights[..at].count_of(each), 0)
        and left.count_of(each) == max(weights[..at].count_of(each) - others.count_of(each), 0)
    }

    edit matches = spare.get_or_insert(weight, 0)
    if matches > 0 { matches -= 1 } else { left.push(weight) }
  }

  left
}
