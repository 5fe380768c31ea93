// What voting power means, and the facts about it that the program relies on. Nothing here is
// built into the program.

// How many coalitions of these members, the empty one included, weigh less than `limit`. Each
// either leaves out the last member or has it.
pub spec fn lighter_than(weights: [Size], limit: Int) -> Int {
  claim result >= 0
  claim if limit <= 0 { result == 0 }

  last = weights.last() else return if limit > 0 { 1 } else { 0 }
  others = weights[..weights.size - 1]
  lighter_than(others, limit) + lighter_than(others, limit - last)
}

// How many coalitions of the others lose, less those that still lose once `member` has joined.
pub spec fn decisive_count(weights: [Size], threshold: Int, member: Int) -> Int {
  require 0 <= member < weights.size

  others = weights.without(member)
  lighter_than(others, threshold) - lighter_than(others, threshold - weights[member])
}

// Any member can be divided out of the counts, and not just the one that came last.
pub proof fn any_member_divides_out(weights: [Size], member: Int, limit: Int) {
  require 0 <= member < weights.size

  claim lighter_than(weights, limit)
    == lighter_than(weights.without(member), limit)
      + lighter_than(weights.without(member), limit - weights[member])

  last = weights.size - 1
  if member < last {
    any_member_divides_out(weights[..last], member, limit)
    any_member_divides_out(weights[..last], member, limit - weights[last])
  }
}

pub proof fn a_higher_limit_admits_more(weights: [Size], low: Int, high: Int) {
  require low <= high

  claim lighter_than(weights, low) <= lighter_than(weights, high)

  if weights.last() is some(last) {
    a_higher_limit_admits_more(weights[..weights.size - 1], low, high)
    a_higher_limit_admits_more(weights[..weights.size - 1], low - last, high - last)
  }
}

// With the members swapped, this also says that equal weights get equal power.
pub proof fn heavier_never_gets_less(weights: [Size], threshold: Int, light: Int, heavy: Int) {
  require 0 <= light < weights.size, 0 <= heavy < weights.size
  require weights[light] <= weights[heavy]

  claim decisive_count(weights, threshold, light) <= decisive_count(weights, threshold, heavy)

  // The counts differ only in coalitions that have one of the two and not the other.
  if light != heavy {
    first = min(light, heavy)
    second = max(light, heavy)
    rest = weights.without(second).without(first)
    prove weights.without(first).without(second - 1) == rest
    any_member_divides_out(weights.without(second), first, threshold)
    any_member_divides_out(weights.without(second), first, threshold - weights[second])
    any_member_divides_out(weights.without(first), second - 1, threshold)
    any_member_divides_out(weights.without(first), second - 1, threshold - weights[first])
    a_higher_limit_admits_more(rest, threshold - weights[heavy], threshold - weights[light])
  }
}

pub proof fn equal_weights_get_equal_power(weights: [Size], threshold: Int, one: Int, other: Int) {
  require 0 <= one < weights.size, 0 <= other < weights.size
  require weights[one] == weights[other]

  claim decisive_count(weights, threshold, one) == decisive_count(weights, threshold, other)

  heavier_never_gets_less(weights, threshold, one, other)
  heavier_never_gets_less(weights, threshold, other, one)
}

pub spec fn coalition_count(members: Int) -> Int {
  claim result >= 1

  if members <= 0 { 1 } else { 2 * coalition_count(members - 1) }
}

// Either a coalition is below the limit, or those outside it are below the opposite limit.
pub proof fn complements_cover_all(weights: [Size], limit: Int) {
  claim lighter_than(weights, limit) + lighter_than(weights, weights.sum() - limit + 1)
    == coalition_count(weights.size)

  if weights.last() is some(last) {
    others = weights[..weights.size - 1]
    complements_cover_all(others, limit)
    complements_cover_all(others, limit - last)
  }
}

// The power to block a vote is the power to pass it, so a count may use the lower threshold.
pub proof fn blocking_gives_the_same_count(weights: [Size], threshold: Int, member: Int) {
  require 0 <= member < weights.size

  claim decisive_count(weights, threshold, member)
    == decisive_count(weights, weights.sum() - threshold + 1, member)

  // Both of the count's terms turn into the other's complement.
  complements_cover_all(weights.without(member), threshold)
  complements_cover_all(weights.without(member), threshold - weights[member])
}

// A member that wins alone is in no losing coalition.
pub proof fn heavy_members_are_in_none(members: [Size], more: [Size], heavy: Int, limit: Int) {
  require limit <= heavy

  claim lighter_than(members + more, limit)
    == lighter_than(members + more.filter(weight => weight < heavy), limit)

  if more.last() is some(last) {
    others = more[..more.size - 1]
    heavy_members_are_in_none(members, others, heavy, limit)
    heavy_members_are_in_none(members, others, heavy, limit - last)
  }
}

pub proof fn with_member(weights: [Size], weight: Size, limit: Int) {
  claim lighter_than(weights + [weight], limit)
    == lighter_than(weights, limit) + lighter_than(weights, limit - weight)
}

pub proof fn order_is_ignored(one: [Size], other: [Size], limit: Int) {
  require is_permutation(one, other)

  claim lighter_than(one, limit) == lighter_than(other, limit)

  if one.last() is some(last) {
    member = other.find(last) else 0
    any_member_divides_out(other, member, limit)
    order_is_ignored(one[..one.size - 1], other.without(member), limit)
    order_is_ignored(one[..one.size - 1], other.without(member), limit - last)
  }
}

// The count of a member that has this weight, or 0 if none has.
pub spec fn count_for_weight(weights: [Size], threshold: Int, weight: Size) -> Int {
  opaque

  member = weights.find(weight) else return 0
  decisive_count(weights, threshold, member)
}

pub proof fn count_among(weights: [Size], others: [Size], weight: Size, threshold: Int) {
  require is_permutation(weights, others + [weight])

  claim weights.has(weight)
  claim count_for_weight(weights, threshold, weight)
    == lighter_than(others, threshold) - lighter_than(others, threshold - weight)

  member = weights.find(weight) else 0
  order_is_ignored(weights.without(member), others, threshold)
}

pub proof fn count_of_member(weights: [Size], threshold: Int, member: Int) {
  require 0 <= member < weights.size

  claim count_for_weight(weights, threshold, weights[member])
    == decisive_count(weights, threshold, member)
  claim 0 <= decisive_count(weights, threshold, member)

  count_among(weights, weights.without(member), weights[member], threshold)
  a_higher_limit_admits_more(weights.without(member), threshold - weights[member], threshold)
}

pub proof fn count_ignores_order(one: [Size], other: [Size], threshold: Int, weight: Size) {
  require is_permutation(one, other), other.has(weight)

  claim one.has(weight)
  claim count_for_weight(one, threshold, weight) == count_for_weight(other, threshold, weight)

  others = other.without(other.find(weight) else 0)
  count_among(one, others, weight, threshold)
}
