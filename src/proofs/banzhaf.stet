// Why counting in units, without the members that have no votes and against the lower of the two
// thresholds, gives the true counts.
part of banzhaf

proof fn true_counts_follow_weight(counts: [Nat], weights: [Size], threshold: Int) {
  require are_true(counts, weights, threshold)

  claim follows_weight(weights, counts)

  prove every light in 0..weights.size {
    every heavy in 0..weights.size {
      if weights[light] <= weights[heavy] { counts[light].value() <= counts[heavy].value() }
    }
  } by {
    definition.heavier_never_gets_less(weights, threshold, light, heavy)
  }
}

proof fn nobody_is_decisive(weights: [Size], threshold: Int) {
  require threshold <= 0 or threshold > weights.sum()

  claim every member in 0..weights.size { decisive_count(weights, threshold, member) == 0 } by {
    definition.blocking_gives_the_same_count(weights, threshold, member)
  }
}

spec fn units_of(weights: [Size], unit: Weight) -> [Size] {
  weights.filter(weight => weight > 0).map(weight => Size(weight / unit))
}

spec fn doubling(weights: [Size]) -> Int { Int(2).power(weights.count(weight => weight == 0)) }

// `units` is the limit in units, rounded up.
spec fn is_in_units(limit: Int, unit: Int, units: Int) -> Bool {
  (units - 1) * unit < limit <= units * unit
}

proof fn lighter_in_units(weights: [Size], unit: Weight, limit: Int, units: Int) {
  require divides_all(unit, weights), is_in_units(limit, unit, units)

  claim lighter_than(weights, limit)
    == doubling(weights) * lighter_than(units_of(weights, unit), units)

  if weights.last() is some(last) {
    others = weights[..weights.size - 1]
    prove weights == others + [last]
    lighter_in_units(others, unit, limit, units)
    if last == 0 {
      prove units_of(weights, unit) == units_of(others, unit)
      multiply_both_sides(
        doubling(weights),
        2 * doubling(others),
        lighter_than(units_of(others, unit), units),
      )
    } else {
      lighter_in_units(others, unit, limit - last, units - last / unit)
      multiply_both_sides(
        lighter_than(units_of(weights, unit), units),
        lighter_than(units_of(others, unit), units)
          + lighter_than(units_of(others, unit), units - last / unit),
        doubling(others),
      )
    }
  }
}

proof fn count_in_units(weights: [Size], unit: Weight, limit: Int, units: Int, member: Int) {
  require divides_all(unit, weights), is_in_units(limit, unit, units)
  require 0 <= member < weights.size, weights[member] > 0

  spec own = Size(weights[member] / unit)
  claim decisive_count(weights, limit, member)
    == doubling(weights) * count_for_weight(units_of(weights, unit), units, own)

  (earlier, later, others) = (weights[..member], weights[member + 1..], weights.without(member))
  prove weights == earlier + [weights[member]] + later, others == earlier + later
  prove units_of(weights, unit) == units_of(earlier, unit) + [own] + units_of(later, unit)
  prove units_of(others, unit) == units_of(earlier, unit) + units_of(later, unit)
  prove doubling(weights) == doubling(others)
  definition.count_among(units_of(weights, unit), units_of(others, unit), own, units)
  lighter_in_units(others, unit, limit, units)
  lighter_in_units(others, unit, limit - weights[member], units - own)
  multiply_both_sides(
    count_for_weight(units_of(weights, unit), units, own),
    lighter_than(units_of(others, unit), units) - lighter_than(units_of(others, unit), units - own),
    doubling(others),
  )
}

spec fn are_read(counts: [Nat], found: CountsByWeight, weights: [Size], unit: Weight) -> Bool {
  counts.size == weights.size and every member, weight in weights {
    if weight == 0 {
      counts[member].value() == 0
    } else {
      found.get(weight / unit) is some(count)
        and counts[member].value() == count.value() * doubling(weights)
    }
  }
}

proof fn read_counts_are_true(
  counts: [Nat],
  found: CountsByWeight,
  weights: [Size],
  threshold: Int,
  unit: Weight,
  size: Size,
) {
  spec lower = min(threshold, weights.sum() - threshold + 1)

  require divides_all(unit, weights), is_in_units(lower, unit, size)
  require vote_table.are_counts(found, units_of(weights, unit), size),
    are_read(counts, found, weights, unit)

  claim are_true(counts, weights, threshold)

  prove every member in 0..weights.size {
    counts[member].value() == decisive_count(weights, threshold, member)
  } by {
    definition.blocking_gives_the_same_count(weights, threshold, member)
    if weights[member] > 0 and found.get(weights[member] / unit) is some(count) {
      count_in_units(weights, unit, lower, size, member)
      multiply_both_sides(
        count.value(),
        count_for_weight(units_of(weights, unit), size, Size(weights[member] / unit)),
        doubling(weights),
      )
    }
  }
}
