// Why a group has each coalition once, and a cut counts those below it.
part of coalitions

// The total of each coalition, in the order of their bits.
spec fn all_totals(weights: [Size], offset: Int) -> [Int] {
  claim result.size == coalition_count(weights.size)

  last = weights.last() else return [offset]
  all_totals(weights[..weights.size - 1], offset)
    + all_totals(weights[..weights.size - 1], offset + last)
}

spec fn shifted(totals: [Int], weight: Int) -> [Int] { totals.map(total => total + weight) }

spec fn is_rising(totals: [Int]) -> Bool {
  every high in 0..totals.size {
    every low in 0..high { totals[low] <= totals[high] }
  }
}

spec fn has_label(members: [u32], label: Int) -> Bool {
  opaque

  any at in 0..members.size { members[at] == label }
}

// Each total is labeled with a place in `all` that has it, and every place is some total's label.
spec fn are_labels(members: [u32], totals: [Int], all: [Int]) -> Bool {
  members.size == all.size
    and totals.size == all.size
    and (every at in 0..all.size { members[at] < all.size and totals[at] == all[members[at]] })
    and (every label in 0..all.size { has_label(members, label) })
}

proof fn one_more_label(members: [u32], added: u32) {
  claim has_label(members + [added], added)
  claim every label: Int {
    if has_label(members, label) { has_label(members + [added], label) }
  }
}

proof fn offset_shifts_totals(weights: [Size], offset: Int, more: Int) {
  claim all_totals(weights, offset + more) == shifted(all_totals(weights, offset), more)

  if weights.last() is some(last) {
    offset_shifts_totals(weights[..weights.size - 1], offset, more)
    offset_shifts_totals(weights[..weights.size - 1], offset + last, more)
  }
}

proof fn totals_with_member(weights: [Size], weight: Size, offset: Int) {
  spec all = all_totals(weights, offset)
  claim all_totals(weights + [weight], offset) == all + shifted(all, weight)

  offset_shifts_totals(weights, offset, weight)
}

proof fn count_is_a_shift(members: Int) {
  require members >= 0

  claim coalition_count(members) == 1 << members
}

proof fn group_doubles(group: Group, weight: Size) {
  spec all = all_totals(group.weights + [weight], group.offset)
  spec size = group.totals.size
  claim size == 1 << group.weights.size, all.size == 2 * size, group.members.size == size
  claim every at, label in group.members {
    label < size
      and all[label] == group.totals[at]
      and all[label + size] == group.totals[at] + weight
  }

  count_is_a_shift(group.weights.size)
  totals_with_member(group.weights, weight, group.offset)
}

proof fn merge_takes_one(merged: [Int], totals: [Int], weight: Int, without: Int, joined: Int) {
  require 0 <= without <= totals.size, 0 <= joined <= totals.size
  require is_permutation(merged, totals[..without] + shifted(totals[..joined], weight))

  claim if without < totals.size {
    is_permutation(
      merged + [totals[without]],
      totals[..without + 1] + shifted(totals[..joined], weight),
    )
  }

  claim if joined < totals.size {
    is_permutation(
      merged + [totals[joined] + weight],
      totals[..without] + shifted(totals[..joined + 1], weight),
    )
  }

  if joined < totals.size {
    prove shifted(totals[..joined + 1], weight)
      == shifted(totals[..joined], weight) + [totals[joined] + weight]
  }
}

proof fn merge_is_whole(group: Group, weight: Size, totals: [Int], members: [u32]) {
  spec size = group.totals.size

  require is_permutation(totals, group.totals + shifted(group.totals, weight))
  require every label in group.members {
    has_label(members, label) and has_label(members, label + size)
  }

  claim is_permutation(totals, all_totals(group.weights + [weight], group.offset))
  claim every label in 0..2 * size { has_label(members, label) }

  all = all_totals(group.weights, group.offset)
  totals_with_member(group.weights, weight, group.offset)
  prove is_permutation(group.totals + shifted(group.totals, weight), all + shifted(all, weight))
  prove every label in 0..size {
    has_label(members, label) and has_label(members, label + size)
  } by {
    unfold has_label(group.members, label)
  }

  prove every label in size..2 * size { has_label(members, label) } by {
    prove has_label(members, (label - size) + size)
  }
}

proof fn exponents_add(one: Int, other: Int) {
  require one >= 0, other >= 0

  claim coalition_count(one + other) == coalition_count(one) * coalition_count(other)
}

pub proof fn counts_multiply(coalitions: Coalitions) {
  claim coalitions.outer.totals.size * coalitions.inner.totals.size
    == coalition_count(coalitions.weights().size)
  claim coalition_count(coalitions.weights().size) <= 1 << max_members

  count_is_a_shift(coalitions.weights().size)
  exponents_add(coalitions.outer.weights.size, coalitions.inner.weights.size)
}

// How many coalitions of `others` stay below the limit, added up over each of these totals.
spec fn pairs_below(totals: [Int], others: [Size], limit: Int) -> Int {
  totals.sum(total => lighter_than(others, limit - total))
}

proof fn pairs_of_all(weights: [Size], offset: Int, others: [Size], limit: Int) {
  claim pairs_below(all_totals(weights, offset), others, limit)
    == lighter_than(others + weights, limit - offset)

  if weights.last() is some(last) {
    rest = weights[..weights.size - 1]
    pairs_of_all(rest, offset, others, limit)
    pairs_of_all(rest, offset + last, others, limit)
  }
}

proof fn pairs_of_group(group: Group, others: [Size], limit: Int) {
  claim pairs_below(group.totals, others, limit)
    == lighter_than(others + group.weights, limit - group.offset)

  pairs_of_all(group.weights, group.offset, others, limit)
}

proof fn split_counts(totals: [Int], end: Int, limit: Int) {
  require splits(totals, end, limit)

  claim pairs_below(totals, [], limit) == end

  if totals.size > 0 {
    split_counts(totals[..totals.size - 1], min(end, totals.size - 1), limit)
  }
}

proof fn split_of_group(group: Group, end: Int, limit: Int) {
  require splits(group.totals, end, limit)

  claim end == lighter_than(group.weights, limit - group.offset)

  split_counts(group.totals, end, limit)
  pairs_of_group(group, [], limit)
}

proof fn runs_add_up(coalitions: Coalitions, total: Int) {
  claim pairs_below(coalitions.outer.totals, coalitions.inner.weights, total)
    == coalitions.below(total)

  (outer, inner) = (coalitions.outer, coalitions.inner)
  pairs_of_group(outer, inner.weights, total)
  definition.order_is_ignored(
    inner.weights + outer.weights,
    coalitions.weights(),
    total - outer.offset,
  )
}

proof fn ends_add_up(coalitions: Coalitions, ends: [u32], total: Int) {
  require coalitions.ends_at(ends, total)

  claim ends.sum() == coalitions.below(total)

  (outer, inner) = (coalitions.outer, coalitions.inner)
  prove every at in 0..ends.size {
    ends[at] == lighter_than(inner.weights, total - outer.totals[at])
  } by {
    split_of_group(inner, ends[at], total - outer.totals[at])
  }

  runs_add_up(coalitions, total)
}

// The totals between two cuts that the first `rows` outer coalitions are part of.
spec fn Coalitions.runs(self, low: Cut, high: Cut, rows: Int) -> [Int] {
  decreases rows

  if rows <= 0 { [] } else { @runs(low, high, rows - 1) + @run(low, high, rows - 1) }
}

spec fn Coalitions.run(self, low: Cut, high: Cut, row: Int) -> [Int] {
  outer = @outer.totals.get(row) else return []
  (start, end) = (low.ends.get(row) else 0, high.ends.get(row) else 0)
  if start <= end <= @inner.totals.size { shifted(@inner.totals[start..end], outer) } else { [] }
}

spec fn are_counted(cells: [u32], start: Int, totals: [Int]) -> Bool {
  every at, cell in cells { cell == totals.count_of(start + at) }
}

proof fn pairs_with_nobody(totals: [Int], limit: Int) {
  claim pairs_below(totals, [], limit) == count_below(totals, limit)

  if totals.size > 0 { pairs_with_nobody(totals[..totals.size - 1], limit) }
}

pub proof fn split_is_the_count(totals: [Int], end: Int, limit: Int) {
  require splits(totals, end, limit)

  claim count_below(totals, limit) == end
}

proof fn shift_moves_the_limit(totals: [Int], more: Int, limit: Int) {
  claim count_below(shifted(totals, more), limit) == count_below(totals, limit - more)
}

proof fn run_is_the_range(coalitions: Coalitions, low: Cut, high: Cut, row: Int, limit: Int) {
  require coalitions.has_cut(low), coalitions.has_cut(high), low.total <= limit <= high.total
  require 0 <= row < coalitions.outer.totals.size

  spec outer = coalitions.outer.totals[row]
  claim count_below(coalitions.run(low, high, row), limit)
    == lighter_than(coalitions.inner.weights, limit - outer) - low.ends[row]

  (totals, start, end) = (coalitions.inner.totals, low.ends[row], high.ends[row])
  pairs_of_group(coalitions.inner, [], limit - outer)
  pairs_with_nobody(totals, limit - outer)
  split_is_the_count(totals[end..], 0, limit - outer)
  shift_moves_the_limit(totals[start..end], outer, limit)
}

proof fn first_runs(coalitions: Coalitions, low: Cut, high: Cut, rows: Int, limit: Int) {
  require coalitions.has_cut(low), coalitions.has_cut(high), low.total <= limit <= high.total
  require 0 <= rows <= coalitions.outer.totals.size
  decreases rows

  claim count_below(coalitions.runs(low, high, rows), limit)
    == pairs_below(coalitions.outer.totals[..rows], coalitions.inner.weights, limit)
      - low.ends[..rows].sum()

  if rows > 0 {
    first_runs(coalitions, low, high, rows - 1, limit)
    run_is_the_range(coalitions, low, high, rows - 1, limit)
  }
}

proof fn runs_are_the_range(coalitions: Coalitions, low: Cut, high: Cut, limit: Int) {
  require coalitions.has_cut(low), coalitions.has_cut(high), low.total <= limit <= high.total

  claim count_below(coalitions.runs(low, high, coalitions.outer.totals.size), limit)
    == coalitions.below(limit) - low.lighter

  first_runs(coalitions, low, high, coalitions.outer.totals.size, limit)
  runs_add_up(coalitions, limit)
  ends_add_up(coalitions, low.ends, low.total)
}

proof fn runs_have_each_total(coalitions: Coalitions, low: Cut, high: Cut, total: Int) {
  require coalitions.has_cut(low), coalitions.has_cut(high), low.total <= total < high.total

  claim coalitions.runs(low, high, coalitions.outer.totals.size).count_of(total)
    == coalitions.below(total + 1) - coalitions.below(total)

  runs_are_the_range(coalitions, low, high, total)
  runs_are_the_range(coalitions, low, high, total + 1)
}
