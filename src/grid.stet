// A table of counts by number of members as well as by weight. Entry t of row r is the number of
// coalitions that have r members or fewer and weigh t or less, so adding a member multiplies the
// table by 1 + y x^w, where y moves down a row. Like the table in counts.stet, it's held as
// remainders, and a core works on one prime's plane at a time.
import big { Nat }
import ./memory { Budget }
import ./moduli { Moduli, Residue }
import ./spread

// Starting the cores takes about as long as adding a member to this many entries, or restoring this
// many counts.
const entries_for_cores = 1 << 16
const counts_for_cores = 100

// Returns each member's count, if a coalition wins with `votes` votes or with `members` members.
pub fn decisive_counts(weights: [Size], votes: Size, members: Size, budget: Budget) -> List<Nat> {
  require votes > 0, members > 0

  bytes = Int(plane_bytes(weights.size, votes, members))
  moduli = Moduli.for_bits(count_bits(weights.size, members))
  is_large = votes * members >= entries_for_cores / moduli.primes.size
  at_once = budget.planes_at_once(moduli.primes.size, bytes)
  count_with(weights, votes, members, moduli, if is_large { at_once } else { 1 })
}

// Returns the bytes that each core holds while it counts an assembly of this many members.
pub fn plane_bytes(assembly_size: Size, votes: Size, members: Size) -> i128 {
  i128(votes) * members * moduli.remainder_bytes(count_bits(assembly_size, members))
}

// Returns a power of two that no count is above, as its exponent. A member only tips coalitions of
// fewer than `members` of the others, and with a few rows those are far fewer than all.
fn count_bits(assembly_size: Size, members: Size) -> Size {
  min(assembly_size, members * assembly_size.bit_width())
}

// Holds at most `at_once` planes at a time.
fn count_with(
  weights: [Size],
  votes: Size,
  members: Size,
  moduli: Moduli,
  at_once: Size,
) -> List<Nat> {
  are_narrow = moduli.are_narrow()
  by_prime = spread.filled_in_shares(moduli.primes.size, at_once, at => {
    prime = moduli.primes[at]
    if are_narrow {
      remainders(weights, votes, members, u16(prime))
    } else {
      remainders(weights, votes, members, u32(prime))
    }
  })

  spread.filled_by(weights.size, weights.size >= counts_for_cores, member => {
    moduli.restore(by_prime.map(of_prime => of_prime[member]))
  })
}

fn remainders<R: Residue>(weights: [Size], votes: Size, members: Size, prime: R) -> List<Int> {
  var entries = List.filled(members * votes, R.of_int(1))
  for weight in weights { add_member(edit entries, votes, members, weight, prime) }

  weights.map(weight => read_count(entries, votes, members, weight, prime))
}

// It works from the last row, so that it only reads rows that it hasn't changed yet.
fn add_member<R: Residue>(edit entries: [R], width: Size, rows: Size, weight: Size, prime: R) {
  if weight >= width { return }

  for row in reverse 1..rows {
    start = row * width
    add_run(
      edit entries[start..][weight..width],
      entries[..start][start - width..start - weight],
      prime,
    )
  }
}

simd fn add_run<R: Residue>(edit target: [R], source: [R], prime: R) {
  require target.size == source.size

  for at in 0..target.size { target[at] = target[at].plus(source[at], prime) }
}

// Returns the remainder of a member's count. That's the last entry of the others' table, less the
// one that's a row above it and `weight` before. Those two add up to this table's last entry, and
// dividing the member out as far as them takes only the entries on that diagonal.
fn read_count<R: Residue>(entries: [R], width: Size, rows: Size, weight: Size, prime: R) -> Int {
  steps = if weight == 0 { rows - 1 } else { min(rows - 1, (width - 1) / weight) }
  var quotient = R.of_int(0), earlier = R.of_int(0)
  for back in reverse 0..steps + 1 {
    (row, total) = (rows - 1 - back, width - 1 - back * weight)
    earlier = quotient
    quotient = entries[row * width + total].minus(earlier, prime)
  }

  quotient.minus(earlier, prime).int()
}
