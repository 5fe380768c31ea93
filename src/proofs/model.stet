// What a plane's entries should be, in terms of the definition, and how they change as members come
// and go. Nothing here is built into the program.
import big { is_congruent }
import ../definition { count_for_weight, lighter_than }
import ../moduli { Residue, difference_mod, sum_mod }

// The remainder of the number of coalitions that weigh `total` or less.
pub spec fn entry(members: [Size], total: Int, prime: Int) -> Int {
  opaque

  claim if prime > 0 { 0 <= result < prime }
  claim if total < 0 { result == 0 }

  if prime > 0 { lighter_than(members, total + 1) % prime } else { 0 }
}

pub spec fn is_table<R: Residue>(entries: [R], members: [Size], prime: Int) -> Bool {
  every total in 0..entries.size { entries[total].int() == entry(members, total, prime) }
}

pub proof fn remainder_of_sum(one: Int, other: Int, prime: Int) {
  require one >= 0, other >= 0, prime > 0

  claim (one + other) % prime == sum_mod(one % prime, other % prime, prime)
}

// Adding a member multiplies the table by 1 + x^weight.
pub proof fn entry_with(members: [Size], weight: Size, total: Int, prime: Int) {
  require prime > 0

  claim entry(members + [weight], total, prime)
    == sum_mod(entry(members, total, prime), entry(members, total - weight, prime), prime)

  remainder_of_sum(
    lighter_than(members, total + 1),
    lighter_than(members, total + 1 - weight),
    prime,
  )
}

// The remainder of the number of all the coalitions.
pub spec fn all_coalitions(members: Int, prime: Int) -> Int {
  opaque

  claim if prime > 0 { 0 <= result < prime }

  if prime > 0 { definition.coalition_count(members) % prime } else { 0 }
}

pub proof fn coalitions_double(members: Int, prime: Int) {
  require members >= 0, prime > 0

  claim all_coalitions(members + 1, prime)
    == sum_mod(all_coalitions(members, prime), all_coalitions(members, prime), prime)

  remainder_of_sum(definition.coalition_count(members), definition.coalition_count(members), prime)
}

pub proof fn entry_by_complement(members: [Size], total: Int, prime: Int) {
  require prime > 0

  spec opposite = members.sum() - 1 - total
  claim entry(members, total, prime)
    == difference_mod(all_coalitions(members.size, prime), entry(members, opposite, prime), prime)

  definition.complements_cover_all(members, total + 1)
  remainder_of_sum(lighter_than(members, total + 1), lighter_than(members, opposite + 1), prime)
}

pub proof fn heavy_members_add_nothing<R: Residue>(
  entries: [R],
  members: [Size],
  more: [Size],
  prime: Int,
) {
  spec light = members + more.filter(weight => weight < entries.size)
  claim is_table(entries, members + more, prime) == is_table(entries, light, prime)

  prove every total in 0..entries.size {
    entry(members + more, total, prime) == entry(light, total, prime)
  } by {
    definition.heavy_members_are_in_none(members, more, entries.size, total + 1)
  }
}

pub proof fn table_ignores_order<R: Residue>(entries: [R], one: [Size], other: [Size], prime: Int) {
  require is_permutation(one, other), is_table(entries, one, prime)

  claim is_table(entries, other, prime)

  prove every total in 0..entries.size {
    entry(one, total, prime) == entry(other, total, prime)
  } by {
    entry_ignores_order(one, other, total, prime)
  }
}

pub proof fn entry_ignores_order(one: [Size], other: [Size], total: Int, prime: Int) {
  require is_permutation(one, other)

  claim entry(one, total, prime) == entry(other, total, prime)

  definition.order_is_ignored(one, other, total + 1)
}

// The last entry of a division by 1 + x^weight, of every `weight`th entry, if `quotient` is its
// entry before `next`. Its remainder is never taken, so it may be any size, or negative.
pub spec fn last_quotient<R: Residue>(entries: [R], weight: Int, next: Int, quotient: Int) -> Int {
  decreases entries.size - next

  if weight <= 0 or next < 0 or next >= entries.size { return quotient }
  last_quotient(entries, weight, next + weight, entries[next].int() - quotient)
}

// Each entry of that division is the others' own, give or take some multiple of the prime.
proof fn quotient_counts_others<R: Residue>(
  entries: [R],
  others: [Size],
  weight: Size,
  prime: Int,
  next: Int,
  steps: Int,
  multiple: Int,
) {
  require weight > 0, prime > 0, is_table(entries, others + [weight], prime)
  require next >= 0, steps >= 0, next + steps * weight == entries.size - 1 + weight
  decreases steps

  spec quotient = lighter_than(others, next - weight + 1) + multiple * prime
  claim is_congruent(
    last_quotient(entries, weight, next, quotient),
    lighter_than(others, entries.size),
    prime,
  )

  if steps > 0 {
    later = -(lighter_than(others + [weight], next + 1) / prime) - multiple
    quotient_counts_others(entries, others, weight, prime, next + weight, steps - 1, later)
  }
}

// What's read from a plane for a member of this weight.
pub spec fn count_read<R: Residue>(entries: [R], weight: Size) -> Int {
  require entries.size > 0, weight > 0

  last = entries.size - 1
  2 * last_quotient(entries, weight, last % weight, 0) - entries[last].int()
}

pub proof fn reads_the_count<R: Residue>(
  entries: [R],
  members: [Size],
  weight: Size,
  prime: Int,
  remainder: Int,
) {
  require entries.size > 0, weight > 0, prime > 0, is_table(entries, members, prime)
  require members.has(weight), 0 <= remainder < prime
  require is_congruent(count_read(entries, weight), remainder, prime)

  claim remainder == count_for_weight(members, entries.size, weight) % prime

  (size, last) = (entries.size, entries.size - 1)
  member = members.find(weight) else 0
  others = members.without(member)
  table_ignores_order(entries, members, others + [weight], prime)
  quotient_counts_others(entries, others, weight, prime, last % weight, last / weight + 1, 0)
  definition.count_of_member(members, size, member)
  definition.any_member_divides_out(members, member, size)
  unfold entry(members, last, prime)

  quotient = last_quotient(entries, weight, last % weight, 0)
  big.difference_is_multiple(quotient, lighter_than(others, size), prime)
  big.difference_is_multiple(count_read(entries, weight), remainder, prime)
  multiple = (count_read(entries, weight) - remainder) / prime
    - 2 * ((quotient - lighter_than(others, size)) / prime)
    - lighter_than(members, size) / prime
  prove count_for_weight(members, size, weight) == multiple * prime + remainder
  division_is_unique(count_for_weight(members, size, weight), prime, multiple, remainder)
}
