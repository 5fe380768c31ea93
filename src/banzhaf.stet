// Counts the coalitions that each member can tip, from one table that's as small as it can be.
import big { Nat }
import ./counts { Weight }
import ./halves
import ./planes { CountsByWeight }

// Returns each member's count, in the order of `weights`.
pub fn decisive_counts(weights: [Size], threshold: Size) -> List<Nat> {
  claim follows_weight(weights, result)

  unit = common_unit(weights)
  size = table_size(Size(weights.sum()), threshold, unit)
  if size == 0 { return no_power(weights) }
  if needs_halves(weights, size) { return count_by_halves(weights, unit, size) }

  found = planes.decisive_counts([in_units(weights, unit)], size)
  read_counts(found[0], weights, unit)
}

pub data Comparison { before: List<Nat>, after: List<Nat> }

// Returns the counts for two ways of holding the same votes. The table is built once, and then
// only the members that differ are divided out of it or multiplied in.
pub fn compare(before: [Size], after: [Size], threshold: Size) -> Comparison {
  require before.sum() == after.sum()

  claim follows_weight(before, result.before), follows_weight(after, result.after)

  unit = common_unit(before + after)
  size = table_size(Size(before.sum()), threshold, unit)
  if size == 0 {
    return Comparison { before: no_power(before), after: no_power(after) }
  }

  if needs_halves(before, size) and needs_halves(after, size) {
    return Comparison {
      before: count_by_halves(before, unit, size),
      after: count_by_halves(after, unit, size),
    }
  }

  found = planes.decisive_counts([in_units(before, unit), in_units(after, unit)], size)
  Comparison {
    before: read_counts(found[0], before, unit),
    after: read_counts(found[1], after, unit),
  }
}

// Equal weights have equal counts, and a heavier member's is never less.
pub spec fn follows_weight(weights: [Size], counts: [Nat]) -> Bool {
  counts.size == weights.size and every light in 0..weights.size {
    every heavy in 0..weights.size {
      if weights[light] <= weights[heavy] { counts[light].value() <= counts[heavy].value() }
    }
  }
}

fn no_power(weights: [Size]) -> List<Nat> { List.filled(weights.size, Nat.zero()) }

// Votes that only come in hundreds, say, can be counted as hundreds.
fn common_unit(weights: [Size]) -> Weight {
  var unit = 0
  for weight in weights { unit = unit.gcd(weight) }
  max(unit, 1)
}

// Returns the threshold in units, or the votes that block it if those are fewer, since both give
// the same counts. That's 0 if every coalition wins, or if none does.
fn table_size(total: Size, threshold: Size, unit: Weight) -> Size {
  if threshold > total { return 0 }
  blocking = total - threshold + 1
  min(threshold, blocking).ceil_div(unit)
}

fn in_units(weights: [Size], unit: Weight) -> List<Weight> {
  weights.filter(weight => weight > 0).map(weight => Weight(weight / unit))
}

fn needs_halves(weights: [Size], size: Size) -> Bool {
  halves.is_better(weights.count(weight => weight > 0), size)
}

fn count_by_halves(weights: [Size], unit: Weight, threshold_in_units: Size) -> List<Nat> {
  // The light half's totals are then close together, and many of the heavy half's are beyond them.
  voting = in_units(weights, unit).sorted()
  found = halves.decisive_counts(voting, threshold_in_units)
  count_each(weights, weight => {
    member = voting.find(weight / unit) else panic("every member with votes was counted")
    Nat.from_u64(u64(found[member]))
  })
}

fn read_counts(found: CountsByWeight, weights: [Size], unit: Weight) -> List<Nat> {
  count_each(weights, weight => found.get(weight / unit) else panic("every weight was counted"))
}

// Calls `count_of` once for each different weight. It counts among the members that have votes.
fn count_each(weights: [Size], count_of: fn(Weight) -> Nat) -> List<Nat> {
  claim follows_weight(weights, result)

  // Each member with no votes may be in or out of any coalition, and so doubles the counts.
  voteless = weights.count(weight => weight == 0)
  levels = Set.of(weights).keys().sorted()
  var level_counts = List<Nat>()
  for weight in levels {
    invariant every low in 0..level_counts.size {
      every high in low..level_counts.size {
        level_counts[low].value() <= level_counts[high].value()
      }
    }

    count = if weight == 0 { Nat.zero() } else { count_of(weight).shl(voteless) }
    if level_counts.last() is some(lighter) and count.compare(lighter) < 0 {
      panic("a heavier member never gets less")
    }

    level_counts.push(count)
  }

  weights.map(weight => level_counts[levels.find(weight) else panic("every weight has a level")])
}
