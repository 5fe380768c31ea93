// Why each way of scoring gives the true scores, and those give the counts.
part of halves

spec fn are_counts(counts: [Int], own: [Size], others: [Size], threshold: Int) -> Bool {
  counts.size == own.size and every member, weight in own {
    counts[member] == count_for_weight(own + others, threshold, weight)
  }
}

proof fn halves_join(weights: [Size], threshold: Int, middle: Int, first: [Int], second: [Int]) {
  require 0 <= middle <= weights.size
  require are_counts(first, weights[..middle], weights[middle..], threshold)
  require are_counts(second, weights[middle..], weights[..middle], threshold)

  claim every member, weight in weights {
    (first + second)[member] == count_for_weight(weights, threshold, weight)
  } by {
    definition.count_ignores_order(
      weights[middle..] + weights[..middle],
      weights,
      threshold,
      weight,
    )
  }
}

spec fn Pairing.true_score(self, total: Int) -> Int {
  @scores(0, 0).against(@partners.weights(), total)
}

spec fn Pairing.score_from(self, needing_less: Int, needing_all: Int) -> Int {
  winning = needing_less + if @kind is :majority_with_ties { 0 } else { needing_all }
  winning - (coalition_count(@partners.weights().size) - needing_less - needing_all)
}

// A partner's need is below a total just when the coalition that it leaves out wins with less.
proof fn score_by_needs(pairing: Pairing, total: Int) {
  spec less = pairing.partners.below(total)
  claim pairing.true_score(total)
    == pairing.score_from(less, pairing.partners.below(total + 1) - less)

  definition.complements_cover_all(pairing.partners.weights(), pairing.threshold - total)
}

proof fn more_are_below(group: Coalitions, low: Int, high: Int) {
  require low <= high

  claim group.below(low) <= group.below(high)

  definition.a_higher_limit_admits_more(
    group.weights(),
    low - group.outer.offset,
    high - group.outer.offset,
  )
}

spec fn sum_before(cells: [u32], end: Int) -> Int {
  opaque

  decreases end

  if 0 < end <= cells.size { sum_before(cells, end - 1) + cells[end - 1] } else { 0 }
}

spec fn is_accumulated(now: [u32], before: [u32], end: Int, has_ties: Bool) -> Bool {
  now.size == before.size and every at in 0..now.size {
    if at < end {
      now[at] == 2 * sum_before(before, at + 1) - if has_ties { Int(before[at]) } else { 0 }
    } else {
      now[at] == before[at]
    }
  }
}

// Each lane has the sum of the `span` cells that end at its own, or of as many as its row has.
spec fn are_spans(sums: [u32; lanes], cells: [u32], base: Int, span: Int) -> Bool {
  every lane in 0..lanes {
    sums[lane]
      == sum_before(cells, base + lane + 1) - sum_before(cells, base + max(lane + 1 - span, 0))
  }
}

proof fn cells_add_up(group: Coalitions, cells: [u32], start: Int, width: Int, end: Int) {
  require 0 <= end <= width <= cells.size
  require every at in 0..width {
    cells[at] == group.below(start + at + 1) - group.below(start + at)
  }

  decreases end

  claim sum_before(cells, end) == group.below(start + end) - group.below(start)

  if end > 0 { cells_add_up(group, cells, start, width, end - 1) }
}

// These edges go in order from one total to another.
spec fn Pairing.divides(self, edges: [Edge], from: Int, to: Int) -> Bool {
  edges.size > 0
    and edges[0].total == from
    and edges[edges.size - 1].total == to
    and (every edge in edges { @has_edge(edge) })
    and (every at in 1..edges.size { edges[at - 1].total <= edges[at].total })
}

spec fn Pairing.has_margins(self, margins: [Int], from: Int, to: Int) -> Bool {
  margins.size == @own.weights().size and every member in 0..margins.size {
    margins[member] == @scores(from, to).margin(@own.weights(), member)
  }
}

proof fn jobs_add_up(
  pairing: Pairing,
  edges: [Edge],
  margins: [List<Int>],
  member: Int,
  jobs: Int,
) {
  require edges.size == margins.size + 1, 0 <= jobs <= margins.size
  require 0 <= member < pairing.own.weights().size
  require every at in 1..edges.size { edges[at - 1].total <= edges[at].total }
  require every job in 0..margins.size {
    pairing.has_margins(margins[job], edges[job].total, edges[job + 1].total)
  }

  decreases jobs

  claim edges[0].total <= edges[jobs].total
  claim margins[..jobs].sum(of_job => of_job[member])
    == pairing.scores(edges[0].total, edges[jobs].total).margin(pairing.own.weights(), member)

  (own, from) = (pairing.own.weights(), edges[0].total)
  if jobs == 0 {
    scoring.no_margin(pairing.scores(from, from), own, member)
  } else {
    jobs_add_up(pairing, edges, margins, member, jobs - 1)
    scoring.margins_join(
      pairing.scores(from, edges[jobs - 1].total),
      edges[jobs].total,
      own,
      member,
    )
  }
}

proof fn margin_is_the_count(pairing: Pairing, member: Int) {
  spec own = pairing.own.weights()

  require 0 <= member < own.size

  spec count = count_for_weight(own + pairing.partners.weights(), pairing.threshold, own[member])
  claim if pairing.kind is :other {
    pairing.scores(0, own.sum() + 1).margin(own, member) == 2 * count
  } else {
    pairing.scores(0, (own.sum() + 1) / 2).margin(own, member) == count
  }

  if pairing.kind is :other {
    scoring.margin_of_all(pairing.scores(0, own.sum() + 1), own, member)
  } else {
    scoring.margin_of_lighter(pairing.scores(0, (own.sum() + 1) / 2), own, member)
  }
}
