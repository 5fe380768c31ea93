// A table of counts by number of members as well as by weight. Entry t of row r is the number of
// coalitions that have r members or fewer and weigh t or less, so adding a member multiplies the
// table by 1 + y x^w, where y moves down a row. Like the table in plane.stet, it's held as
// remainders, and a core works on one prime's plane at a time.
part proofs/grid

import big { Nat }
import ./estimate { Nanoseconds }
import ./memory { Budget }
import ./moduli { Moduli, Number, Residue, difference_mod, sum_mod }
import ./proofs/model
import ./proofs/sized { below, either_count }
import ./spread
import ./weights { ProofWeights }

// Starting the cores takes about as long as adding a member to this many entries, or restoring this
// many counts.
const entries_for_cores = 1 << 16
const counts_for_cores = 100

// Returns each member's count, if a coalition wins with `votes` votes or with `members` members.
pub fn decisive_counts(weights: [Size], votes: Size, members: Size, budget: Budget) -> List<Nat> {
  require votes > 0, members > 0
  proved require plane_bytes(weights.size, votes, members) returns _
  proved require budget.has_room_for(plane_bytes(weights.size, votes, members))

  claim sized.are_counts(result, weights, votes, members)

  // The planes that are held at once are inside the limit.
  claim before count_with(_, width, rows, used, at_once) {
    budget.has_room_for(at_once * (width * rows * if used.are_narrow() { 2 } else { 4 }))
  }

  bytes = Int(plane_bytes(weights.size, votes, members))
  moduli = Moduli.for_bits(count_bits(weights.size, members))
  proof shift_is_power(weights.size.bit_width())
  prove every member in 0..weights.size {
    0 <= either_count(weights, votes, members, member) < moduli.product.value()
  } by {
    count_is_bounded(weights, votes, members, member, weights.size.bit_width())
  }

  is_large = votes * members >= entries_for_cores / moduli.primes.size
  at_once = budget.planes_at_once(moduli.primes.size, bytes)
  count_with(weights, votes, members, moduli, if is_large { at_once } else { 1 })
}

// Returns the bytes that each core holds while it counts an assembly of this many members.
pub fn plane_bytes(assembly_size: Size, votes: Size, members: Size) -> i128 {
  i128(votes) * members * moduli.remainder_bytes(count_bits(assembly_size, members))
}

// Returns about how long `decisive_counts` takes.
pub fn time_to_count(weights: [Size], votes: Size, members: Size) -> Nanoseconds {
  bytes = plane_bytes(weights.size, votes, members)
  additions = weights.sum(weight => F64(max(votes - weight, 0))) * F64(members - 1)
  entries = F64(votes) * F64(members)
  is_cached = bytes <= estimate.cached_bytes
  each_time = if is_cached { estimate.cached_grid_entry } else { estimate.uncached_grid_entry }
  estimate.of_table((additions + entries) * each_time, bytes, count_bits(weights.size, members))
}

// Returns a power of two that no count is above, as its exponent. A member only tips coalitions of
// fewer than `members` of the others, and with a few rows those are far fewer than all.
fn count_bits(assembly_size: Size, members: Size) -> Size {
  min(assembly_size, members * assembly_size.bit_width())
}

// Holds at most `at_once` planes at a time.
fn count_with(
  weights: [Size],
  votes: Size,
  members: Size,
  moduli: Moduli,
  at_once: Size,
) -> List<Nat> {
  require votes > 0, members > 0
  proved require every member in 0..weights.size {
    0 <= either_count(weights, votes, members, member) < moduli.product.value()
  }

  claim sized.are_counts(result, weights, votes, members)

  are_narrow = moduli.are_narrow()
  by_prime = spread.filled_in_shares(moduli.primes.size, at_once, at => {
    prime = moduli.primes[at]
    if are_narrow {
      remainders(weights, votes, members, u16(prime))
    } else {
      remainders(weights, votes, members, u32(prime))
    }
  })

  prove every at, prime in moduli.primes { are_left(by_prime[at], weights, votes, members, prime) }
  counts = spread.filled_by(weights.size, weights.size >= counts_for_cores, member => {
    moduli.restore(by_prime.map(of_prime => of_prime[member]))
  })

  prove every member in 0..weights.size {
    counts[member].value() == either_count(weights, votes, members, member)
  } by {
    count = Number { value: either_count(weights, votes, members, member) }
    prove moduli.leaves(count.value, by_prime.map(of_prime => of_prime[member]))
  }

  counts
}

// `found` has the remainder of each member's count.
spec fn are_left(found: [Int], weights: [Size], votes: Int, members: Int, prime: Int) -> Bool {
  prime > 0 and found.size == weights.size and every member in 0..weights.size {
    found[member] == either_count(weights, votes, members, member) % prime
  }
}

fn remainders<R: Residue>(weights: [Size], votes: Size, members: Size, prime: R) -> List<Int> {
  require votes > 0, members > 0, prime.int() > 1

  claim are_left(result, weights, votes, members, prime.int())

  var entries = List.filled(members * votes, R.of_int(1))
  for at, weight in weights {
    add_member(edit entries, votes, members, weight, prime, proof_only(weights[..at]))
  }

  List.filled_by(
    weights.size,
    member => read_count(entries, votes, members, weights, member, prime),
  )
}

// It works from the last row, so that it only reads rows that it hasn't changed yet.
fn add_member<R: Residue>(
  edit entries: [R],
  width: Size,
  rows: Size,
  weight: Size,
  prime: R,
  others: ProofWeights,
) {
  require rows > 0
  proved require prime.int() > 0, is_grid(entries, width, rows, others, prime.int())

  spec all = others + [weight]
  claim is_grid(entries, width, rows, all, prime.int())

  if weight >= width { return }

  for row in reverse 1..rows {
    // The earlier rows are still those of the others, and the later ones have the new member.
    invariant every left in 0..row { is_row(entries, width, left, others, prime.int()) }
    invariant every done in row..rows { is_row(entries, width, done, all, prime.int()) }

    add_to_row(edit entries, width, row, weight, prime, others)
  }
}

// Adds to each entry the one that's a row above it, and `weight` before.
fn add_to_row<R: Residue>(
  edit entries: [R],
  width: Size,
  row: Size,
  weight: Size,
  prime: R,
  others: ProofWeights,
) {
  require weight < width
  proved require prime.int() > 0, is_row(entries, width, row, others, prime.int())
  proved require is_row(entries, width, row - 1, others, prime.int())

  claim is_row(entries, width, row, others + [weight], prime.int())
  claim differ_only_in(old entries, entries, width, row)

  start = row * width
  add_run(
    edit entries[start..][weight..width],
    entries[..start][start - width..start - weight],
    prime,
  )
  prove every at in start..start + width {
    entries[at].int() == entry(others + [weight], at - start, row, prime.int())
  } by {
    entry_with(others, weight, at - start, row, prime.int())
  }
}

simd fn add_run<R: Residue>(edit target: [R], source: [R], prime: R) {
  require target.size == source.size

  claim every at in 0..target.size {
    identical(target[at], (old target)[at].plus(source[at], prime))
  }

  for at in 0..target.size { target[at] = target[at].plus(source[at], prime) }
}

// Returns the remainder of a member's count. That's the last entry of the others' table, less the
// one that's a row above it and its weight before. Those two add up to this table's last entry, and
// dividing the member out as far as them takes only the entries on that diagonal.
fn read_count<R: Residue>(
  entries: [R],
  width: Size,
  rows: Size,
  weights: [Size],
  member: Size,
  prime: R,
) -> Int {
  require width > 0, rows > 0, member < weights.size
  proved require prime.int() > 0, is_grid(entries, width, rows, weights, prime.int())

  claim result == either_count(weights, width, rows, member) % prime.int()

  weight = weights[member]
  spec others = weights.without(member)
  steps = if weight == 0 { rows - 1 } else { min(rows - 1, (width - 1) / weight) }
  var quotient = R.of_int(0), earlier = R.of_int(0)
  for back in reverse 0..steps + 1 {
    invariant quotient.int()
      == entry(others, width - 1 - back * weight, rows - 1 - back, prime.int())
    invariant earlier.int()
      == entry(others, width - 1 - back * weight - weight, rows - 2 - back, prime.int())

    (row, total) = (rows - 1 - back, width - 1 - back * weight)
    proof entry_without(weights, member, total, row, prime.int())
    earlier = quotient
    quotient = entries[row * width + total].minus(earlier, prime)
  }

  proof reads_the_count(weights, width, rows, member, prime.int())
  quotient.minus(earlier, prime).int()
}
