// Why each way of counting gives the same counts.
part of either

spec fn ones(size: Int) -> [Size] {
  claim result.size == max(size, 0), every one in result { one == 1 }

  if size <= 0 { [] } else { ones(size - 1) + [1] }
}

// The votes that the members have beyond `level` each.
spec fn excess(weights: [Size], level: Int) -> Int { weights.sum(weight => max(weight - level, 0)) }

// No coalition of fewer than `members` members has these votes.
spec fn is_out_of_reach(weights: [Size], votes: Int, members: Int, level: Size) -> Bool {
  votes > (members - 1) * level + excess(weights, level)
}

proof fn only_members_matter(weights: [Size], votes: Int, members: Int, level: Size) {
  require is_out_of_reach(weights, votes, members, level)

  claim below(weights, votes, members) == lighter_than(ones(weights.size), members)

  if weights.last() is some(last) {
    others = weights[..weights.size - 1]
    only_members_matter(others, votes, members, level)
    only_members_matter(others, votes - last, members - 1, level)
  }
}

proof fn count_by_members(weights: [Size], each: [Size], votes: Int, members: Int, level: Size) {
  require is_out_of_reach(weights, votes, members, level), each == ones(weights.size)

  claim every member in 0..weights.size {
    either_count(weights, votes, members, member) == decisive_count(each, members, member)
  } by {
    others = weights.without(member)
    only_members_matter(others, votes, members, level)
    only_members_matter(others, votes - weights[member], members - 1, level)
  }
}

proof fn count_by_votes(weights: [Size], votes: Int, members: Int) {
  require members > weights.size

  claim every member in 0..weights.size {
    either_count(weights, votes, members, member) == decisive_count(weights, votes, member)
  } by {
    sized.only_votes_matter(weights.without(member), votes, members)
  }
}

// `units` is the votes in units, rounded up.
proof fn below_in_units(
  scaled: [Size],
  weights: [Size],
  unit: Weight,
  votes: Int,
  units: Int,
  members: Int,
) {
  require are_in_units(scaled, weights, unit), (units - 1) * unit < votes <= units * unit

  claim below(weights, votes, members) == below(scaled, units, members)

  if weights.size > 0 {
    last = weights.size - 1
    below_in_units(scaled[..last], weights[..last], unit, votes, units, members)
    below_in_units(
      scaled[..last],
      weights[..last],
      unit,
      votes - weights[last],
      units - scaled[last],
      members - 1,
    )
  }
}

proof fn count_in_units(
  scaled: [Size],
  weights: [Size],
  unit: Weight,
  votes: Int,
  units: Int,
  members: Int,
) {
  require are_in_units(scaled, weights, unit), (units - 1) * unit < votes <= units * unit

  claim every member in 0..weights.size {
    either_count(weights, votes, members, member) == either_count(scaled, units, members, member)
  } by {
    (scaled_others, others) = (scaled.without(member), weights.without(member))
    below_in_units(scaled_others, others, unit, votes, units, members)
    below_in_units(
      scaled_others,
      others,
      unit,
      votes - weights[member],
      units - scaled[member],
      members - 1,
    )
  }
}
