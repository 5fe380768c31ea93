// What a plane's entries should be, and why its primes are enough.
part of grid

// The remainder of the number of coalitions that weigh `total` or less, and have `row` members or
// fewer.
spec fn entry(weights: [Size], total: Int, row: Int, prime: Int) -> Int {
  opaque

  claim if prime > 0 { 0 <= result < prime }
  claim if total < 0 or row < 0 { result == 0 }

  if prime > 0 { below(weights, total + 1, row + 1) % prime } else { 0 }
}

spec fn is_row<R: Residue>(
  entries: [R],
  width: Int,
  row: Int,
  weights: [Size],
  prime: Int,
) -> Bool {
  0 <= row * width
    and row * width + width <= entries.size
    and every at in row * width..row * width + width {
      entries[at].int() == entry(weights, at - row * width, row, prime)
    }
}

spec fn is_grid<R: Residue>(
  entries: [R],
  width: Int,
  rows: Int,
  weights: [Size],
  prime: Int,
) -> Bool {
  entries.size == rows * width
    and every row in 0..rows { is_row(entries, width, row, weights, prime) }
}

proof fn entry_without(weights: [Size], member: Int, total: Int, row: Int, prime: Int) {
  require 0 <= member < weights.size, prime > 0

  spec others = weights.without(member)
  claim entry(weights, total, row, prime) == sum_mod(
    entry(others, total, row, prime),
    entry(others, total - weights[member], row - 1, prime),
    prime,
  )

  sized.any_member_divides_out(weights, member, total + 1, row + 1)
  model.remainder_of_sum(
    below(others, total + 1, row + 1),
    below(others, total + 1 - weights[member], row),
    prime,
  )
}

proof fn entry_with(weights: [Size], weight: Size, total: Int, row: Int, prime: Int) {
  require prime > 0

  claim entry(weights + [weight], total, row, prime) == sum_mod(
    entry(weights, total, row, prime),
    entry(weights, total - weight, row - 1, prime),
    prime,
  )

  entry_without(weights + [weight], weights.size, total, row, prime)
}

spec fn differ_only_in<R: Residue>(before: [R], after: [R], width: Int, row: Int) -> Bool {
  after.size == before.size and every at in 0..after.size {
    row * width <= at < row * width + width or after[at].int() == before[at].int()
  }
}

proof fn reads_the_count(weights: [Size], votes: Int, members: Int, member: Int, prime: Int) {
  require 0 <= member < weights.size, prime > 0

  spec others = weights.without(member)
  claim either_count(weights, votes, members, member) % prime == difference_mod(
    entry(others, votes - 1, members - 1, prime),
    entry(others, votes - 1 - weights[member], members - 2, prime),
    prime,
  )

  sized.joining_never_loses(others, weights[member], votes, members)
}

proof fn all_are_bounded(weights: [Size], votes: Int, members: Int) {
  claim below(weights, votes, members) <= Int(2).power(weights.size)

  if weights.last() is some(last) {
    all_are_bounded(weights[..weights.size - 1], votes, members)
    all_are_bounded(weights[..weights.size - 1], votes - last, members - 1)
  }
}

// A small coalition can be written as a choice for each of its places, of a member or of nobody.
proof fn small_ones_are_bounded(weights: [Size], votes: Int, members: Int) {
  require members >= 0

  claim below(weights, votes, members) <= (weights.size + 1).power(members)

  size = weights.size
  if members > 0 and weights.last() is some(last) {
    small_ones_are_bounded(weights[..size - 1], votes, members)
    small_ones_are_bounded(weights[..size - 1], votes - last, members - 1)
    power_grows_with_base(size, size + 1, members - 1)
  }
}

proof fn count_is_bounded(weights: [Size], votes: Int, members: Size, member: Int, width: Size) {
  require 0 <= member < weights.size, weights.size <= Int(2).power(width)

  claim 0 <= either_count(weights, votes, members, member)
  claim either_count(weights, votes, members, member)
    <= Int(2).power(min(weights.size, members * width))

  others = weights.without(member)
  sized.joining_never_loses(others, weights[member], votes, members)
  all_are_bounded(others, votes, members)
  small_ones_are_bounded(others, votes, members)
  power_grows_with_base(weights.size, Int(2).power(width), members)
  power_of_power(2, width, members)
}
