// Why a tally has every coalition's score once, and gives each member's margin.
part of coalitions

// Adds up the scores of each total, with `votes` more and with every coalition of `others`.
spec fn sum_over(scores: Scoring, totals: [Int], others: [Size], votes: Int) -> Int {
  totals.sum(total => scores.over(others, votes + total))
}

proof fn one_more_total(scores: Scoring, totals: [Int], at: Int, others: [Size], votes: Int) {
  require 0 <= at < totals.size

  claim sum_over(scores, totals[..at + 1], others, votes)
    == sum_over(scores, totals[..at], others, votes) + scores.over(others, votes + totals[at])
}

proof fn sum_over_all(scores: Scoring, weights: [Size], offset: Int, others: [Size], votes: Int) {
  claim sum_over(scores, all_totals(weights, offset), others, votes)
    == scores.over(others + weights, votes + offset)

  if weights.last() is some(last) {
    rest = weights[..weights.size - 1]
    sum_over_all(scores, rest, offset, others, votes)
    sum_over_all(scores, rest, offset + last, others, votes)
  }
}

proof fn sum_over_group(scores: Scoring, group: Group, votes: Int) {
  require group.offset == 0

  claim sum_over(scores, group.totals, [], votes) == scores.over(group.weights, votes)

  sum_over_all(scores, group.weights, 0, [], votes)
}

proof fn nothing_to_sum(scores: Scoring, totals: [Int], votes: Int) {
  require every total in totals { scores.of(votes + total) == 0 }

  claim sum_over(scores, totals, [], votes) == 0
}

// An outer coalition's run has just the inner ones that bring it into the range.
proof fn run_is_scored(coalitions: Coalitions, low: Cut, high: Cut, scores: Scoring, row: Int) {
  require coalitions.has_cut(low), coalitions.has_cut(high), 0 <= row < coalitions.outer.totals.size
  require scores.from == low.total <= high.total == scores.to

  spec outer = coalitions.outer.totals[row]
  spec totals = coalitions.inner.totals
  claim low.ends[row] <= high.ends[row] <= totals.size
  claim every at, total in totals {
    if low.ends[row] <= at < high.ends[row] {
      low.total <= outer + total < high.total
        and scores.of(outer + total) == scores.against(scores.others, outer + total)
    } else {
      scores.of(outer + total) == 0
    }
  }

  claim sum_over(scores, totals, [], outer)
    == sum_over(scores, totals[low.ends[row]..high.ends[row]], [], outer)

  (start, end) = (low.ends[row], high.ends[row])

  nothing_to_sum(scores, totals[..start], outer)
  nothing_to_sum(scores, totals[end..], outer)
}

proof fn sums_grow(
  group: Group,
  other: Group,
  before: [Int],
  after: [Int],
  scores: Scoring,
  end: Int,
) {
  require other.offset == 0, scores.from <= scores.to <= end, after.size == before.size
  require group.has_sums(before, other.weights, scores)
  require every at, total in group.totals {
    after[at] == before[at] + sum_over(scores.between(scores.to, end), other.totals, [], total)
  }

  claim group.has_sums(after, other.weights, scores.between(scores.from, end))

  prove every at, total in group.totals {
    after[at] == scores.between(scores.from, end).over(other.weights, total)
  } by {
    sum_over_group(scores.between(scores.to, end), other, total)
    scoring.ranges_join(scores, end, other.weights, total)
  }
}

proof fn group_size(group: Group) {
  claim group.totals.size <= 1 << max_members
    and group.totals.size.trailing_zeros() == group.weights.size

  count_is_a_shift(group.weights.size)
}

spec fn margin_among(scores: Scoring, weights: [Size], others: [Size], member: Int) -> Int {
  require 0 <= member < weights.size

  rest = others + weights.without(member)
  scores.over(rest, weights[member]) - scores.over(rest, 0)
}

spec fn are_margins(margins: [Int], scores: Scoring, weights: [Size], others: [Size]) -> Bool {
  margins.size == weights.size and every member in 0..weights.size {
    margins[member] == margin_among(scores, weights, others, member)
  }
}

proof fn margins_join(
  scores: Scoring,
  first: [Size],
  second: [Size],
  of_first: [Int],
  of_second: [Int],
) {
  require are_margins(of_first, scores, first, second),
    are_margins(of_second, scores, second, first)

  spec weights = first + second
  claim every member in 0..weights.size {
    (of_first + of_second)[member] == scores.margin(weights, member)
  } by {
    if member < first.size {
      rest = second + first.without(member)
      scoring.over_ignores_order(scores, rest, weights.without(member), 0)
    }
  }
}

// The first sums are those of the coalitions of `weights`, each with every coalition of `others`.
spec fn is_folded(sums: [Int], scores: Scoring, weights: [Size], others: [Size]) -> Bool {
  all_totals(weights, 0).size <= sums.size
    and every at, total in all_totals(weights, 0) { sums[at] == scores.over(others, total) }
}

proof fn fold_gives_margin(
  scores: Scoring,
  weights: [Size],
  others: [Size],
  member: Int,
  before: [Int],
  after: [Int],
) {
  require 0 <= member < weights.size, after.size == before.size
  require is_folded(before, scores, weights[..member + 1], others + weights[member + 1..])

  spec half = 1 << member

  require 2 * half <= before.size,
    every at in 0..half { after[at] == before[at] + before[half + at] }

  claim is_folded(after, scores, weights[..member], others + weights[member..])
  claim before[half..2 * half].sum() - before[..half].sum()
    == margin_among(scores, weights, others, member)

  (earlier, weight, rest) = (weights[..member], weights[member], others + weights[member + 1..])
  (without, joined) = (all_totals(earlier, 0), all_totals(earlier, weight))
  count_is_a_shift(member)
  prove every at in 0..half {
    before[at] == scores.over(rest, without[at])
      and before[half + at] == scores.over(rest, joined[at])
  }

  offset_shifts_totals(earlier, 0, weight)
  prove every at, total in without {
    after[at] == scores.over(others + weights[member..], total)
  } by {
    scoring.over_ignores_order(scores, rest + [weight], others + weights[member..], total)
  }

  sum_over_all(scores, earlier, 0, rest, 0)
  sum_over_all(scores, earlier, weight, rest, 0)
  scoring.over_ignores_order(scores, rest + earlier, others + weights.without(member), 0)
}

proof fn ends_are_equal(low: [u32], high: [u32]) {
  require low.size == high.size, every at in 0..low.size { low[at] <= high[at] }

  claim low.sum() <= high.sum(), if low.sum() == high.sum() { low == high }

  if low.size > 0 { ends_are_equal(low[..low.size - 1], high[..low.size - 1]) }
}

proof fn range_is_empty(coalitions: Coalitions, low: Cut, high: Cut, scores: Scoring) {
  require coalitions.has_cut(low), coalitions.has_cut(high), low.lighter == high.lighter
  require scores.from == low.total <= high.total == scores.to

  spec outer = coalitions.outer.totals
  spec inner = coalitions.inner.totals
  claim every total in outer { sum_over(scores, inner, [], total) == 0 }
  claim every total in inner { sum_over(scores, outer, [], total) == 0 }

  prove every row in 0..outer.size { low.ends[row] <= high.ends[row] } by {
    run_is_scored(coalitions, low, high, scores, row)
  }

  ends_add_up(coalitions, low.ends, low.total)
  ends_add_up(coalitions, high.ends, high.total)
  ends_are_equal(low.ends, high.ends)

  prove every total in outer { sum_over(scores, inner, [], total) == 0 } by {
    nothing_to_sum(scores, inner, total)
  }
}
