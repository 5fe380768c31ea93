// Every coalition of up to 31 members, in little memory. The members are divided into an outer and
// an inner group, and a coalition is one of the first's joined with one of the second's. So for
// each outer coalition, those whose totals are in some range are one run of the sorted inner ones.
part proofs/coalitions, proofs/tallies

import ./definition { coalition_count, lighter_than }
import ./proofs/scoring { Scoring }
import ./weights { ProofWeights, Weight }

pub const max_members = 31

// Some votes and an offset, neither of which is further from zero than the most votes there can be.
pub type Total = Int where -(1 << 57) <= it <= 1 << 57

// The coalitions of one group, lightest first. Bit i of an item of `members` stands for member i.
pub type Group {
  pub readonly totals: List<Total>,
  members: List<u32>,
  pub readonly weights: ProofWeights,
  pub readonly offset: ProofOnly<Int>,
}
  claim is_rising(@totals), is_permutation(@totals, all_totals(@weights, @offset))
  claim @weights.size <= max_members
  claim are_labels(@members, @totals, all_totals(@weights, @offset))

pub type Coalitions { pub readonly outer: Group, pub readonly inner: Group }
  claim @inner.offset == 0, @outer.weights.size + @inner.weights.size <= max_members

pub spec fn Coalitions.weights(self) -> [Size] { @outer.weights + @inner.weights }

// How many of the coalitions have a total below this one.
pub spec fn Coalitions.below(self, total: Int) -> Int {
  lighter_than(@weights(), total - @outer.offset)
}

// Divides the coalitions at a total. For each outer one, `ends` has how many inner ones join it to
// weigh less than that, and `lighter` is the sum of those.
pub type Cut {
  pub readonly ends: List<u32>,
  pub readonly lighter: Int,
  pub readonly total: ProofOnly<Int>,
}

pub spec fn Coalitions.has_cut(self, cut: Cut) -> Bool {
  cut.lighter == @below(cut.total) and @ends_at(cut.ends, cut.total)
}

spec fn Coalitions.ends_at(self, ends: [u32], total: Int) -> Bool {
  ends.size == @outer.totals.size
    and every at, outer in @outer.totals { splits(@inner.totals, ends[at], total - outer) }
}

// The first `end` totals are below the limit, and the rest aren't.
pub spec fn splits(totals: [Int], end: Int, limit: Int) -> Bool {
  0 <= end <= totals.size and every at in 0..totals.size { (at < end) == (totals[at] < limit) }
}

// A number for each coalition, kept only as its sum over each outer and each inner one.
pub data Tally { outer: List<Int>, inner: List<Int>, scores: ProofOnly<Scoring> }

// The tally has the score of every coalition.
pub spec fn Coalitions.has_tally(self, tally: Tally) -> Bool {
  @outer.has_sums(tally.outer, @inner.weights, tally.scores)
    and @inner.has_sums(tally.inner, @outer.weights, tally.scores)
}

spec fn Group.has_sums(self, sums: [Int], others: [Size], scores: Scoring) -> Bool {
  sums.size == @totals.size
    and every at, total in @totals { sums[at] == scores.over(others, total) }
}

// Every total has `offset` added to it.
pub fn Coalitions.of(weights: [Weight], offset: Int) -> Coalitions {
  require weights.size <= max_members

  claim result.weights() == weights, result.outer.offset == offset

  // The inner group is the larger, so that runs are long.
  outer_size = max(weights.size - 5, 0) / 2
  Coalitions {
    outer: Group.of(weights[..outer_size], offset),
    inner: Group.of(weights[outer_size..], 0),
  }
}

pub fn Coalitions.count(self) -> Int {
  claim result == coalition_count(@weights().size), result <= 1 << max_members

  proof counts_multiply(self)
  @outer.totals.size * @inner.totals.size
}

// Returns the cut below the lightest coalition, and the one above the heaviest.
pub fn Coalitions.outermost_cuts(self) -> (Cut, Cut) {
  claim @has_cut(result.0), result.0.total == Int.min_value()
  claim @has_cut(result.1), result.1.total == Int.max_value()

  runs = @outer.totals.size
  (starts, ends) = (List.filled(runs, u32(0)), List.filled(runs, u32(@inner.totals.size)))
  proof { ends_add_up(self, ends, Int.max_value()) }

  (
    Cut { ends: starts, lighter: 0, total: proof_only(Int.min_value()) },
    Cut { ends, lighter: @count(), total: proof_only(Int.max_value()) },
  )
}

// Returns the cut at a total that's between two other cuts.
pub fn Coalitions.cut(self, total: Int, low: Cut, high: Cut) -> Cut {
  proved require @has_cut(low), @has_cut(high), low.total <= total <= high.total

  claim @has_cut(result), result.total == total

  var ends = copy low.ends, lighter = 0
  for at, outer in @outer.totals {
    invariant ends.size == low.ends.size, lighter == ends[..at].sum()
    invariant every later in at..ends.size { ends[later] == low.ends[later] }
    invariant every done in 0..at {
      splits(@inner.totals, ends[done], total - @outer.totals[done])
    }

    room = total - outer
    run = @inner.totals[low.ends[at]..high.ends[at]]
    ends[at] += u32(run.partition_point(inner => inner < room))
    prove splits(@inner.totals, ends[at], room)
    lighter += ends[at]
  }

  proof ends_add_up(self, ends, total)
  Cut { ends, lighter, total: proof_only(total) }
}

// Returns the total of each coalition between two cuts, in no particular order.
pub fn Coalitions.totals_between(self, low: Cut, high: Cut) -> List<Int> {
  proved require @has_cut(low), @has_cut(high), low.total <= high.total

  claim every limit in low.total..high.total + 1 {
    count_below(result, limit) == @below(limit) - low.lighter
  } by {
    runs_are_the_range(self, low, high, limit)
  }

  var totals = List<Int>()
  for at, outer in @outer.totals {
    invariant totals == @runs(low, high, at)

    run = @inner.totals[low.ends[at]..high.ends[at]]
    for place, inner in run {
      invariant totals == @runs(low, high, at) + shifted(run[..place], outer)

      totals.push(outer + inner)
    }
  }

  totals
}

pub spec fn count_below(totals: [Int], limit: Int) -> Int { totals.count(total => total < limit) }

// Takes a zero for each total from `start` on, and counts the coalitions between two cuts there.
pub inline fn Coalitions.count_totals(self, edit cells: [u32], start: Total, low: Cut, high: Cut) {
  proved require @has_cut(low), @has_cut(high), start == low.total, low.total <= high.total
  proved require every cell in cells { cell == 0 }

  claim every at in 0..min(high.total - start, cells.size) {
    cells[at] == @below(start + at + 1) - @below(start + at)
  } by {
    runs_have_each_total(self, low, high, start + at)
  }

  for at, outer in @outer.totals {
    invariant are_counted(cells, start, @runs(low, high, at))

    run = @inner.totals[low.ends[at]..high.ends[at]]
    for place, inner in run {
      spec seen = @runs(low, high, at) + shifted(run[..place], outer)

      invariant are_counted(cells, start, seen)

      cells[outer + inner - start] += 1
    }
  }
}

pub fn Coalitions.new_tally(self, scores: ProofOnly<Scoring>) -> Tally {
  claim result.scores == scores, if scores.from == scores.to { @has_tally(result) }

  proof if scores.from == scores.to {
    prove every total in @outer.totals + @inner.totals {
      scores.over(@outer.weights, total) == 0 and scores.over(@inner.weights, total) == 0
    } by {
      scoring.empty_range(scores, @outer.weights, total)
    }
  }

  Tally {
    outer: List.filled(@outer.totals.size, 0),
    inner: List.filled(@inner.totals.size, 0),
    scores,
  }
}

// Adds to the tally a score for each coalition between two cuts, which depends only on its total.
pub inline fn Coalitions.add_scores(
  self,
  edit tally: Tally,
  low: Cut,
  high: Cut,
  score_of: fn(Int) -> Int,
) {
  spec scores = (old tally).scores
  proved require @outer.offset == 0, @has_cut(low), @has_cut(high)
  proved require scores.from <= low.total <= high.total, scores.to == low.total, @has_tally(tally)
  proved require every total in low.total..high.total {
    if score_of(total) returns score { score == scores.against(scores.others, total) }
  }

  claim @has_tally(tally), tally.scores == scores.between(scores.from, high.total)

  spec added = scores.between(low.total, high.total)
  for at, outer in @outer.totals {
    invariant tally.outer.size == @outer.totals.size, tally.inner.size == @inner.totals.size

    invariant every column, total in @inner.totals {
      tally.inner[column]
        == (old tally).inner[column] + sum_over(added, @outer.totals[..at], [], total)
    }

    spec before = tally.inner
    proof run_is_scored(self, low, high, added, at)
    run = @inner.totals[low.ends[at]..high.ends[at]]
    edit inner_scores = tally.inner[low.ends[at]..high.ends[at]]
    var sum = 0
    for place, inner in run {
      invariant sum == sum_over(added, run[..place], [], outer), inner_scores.size == run.size
      invariant every column in 0..run.size {
        inner_scores[column]
          == before[low.ends[at] + column]
            + if column < place { added.of(outer + run[column]) } else { 0 }
      }

      proof one_more_total(added, run, place, [], outer)
      score = score_of(outer + inner)
      prove score == added.of(outer + inner)
      inner_scores[place] += score
      sum += score
    }

    tally.outer[at] += sum

    prove every total in @inner.totals {
      sum_over(added, @outer.totals[..at + 1], [], total)
        == sum_over(added, @outer.totals[..at], [], total) + added.of(outer + total)
    } by {
      one_more_total(added, @outer.totals, at, [], total)
    }
  }

  proof {
    sums_grow(@outer, @inner, (old tally).outer, tally.outer, scores, high.total)
    sums_grow(@inner, @outer, (old tally).inner, tally.inner, scores, high.total)
  }

  tally.scores = proof_only(scores.between(scores.from, high.total))
}

// Takes the tally past a range that has no coalitions, which changes none of its sums.
pub inline fn Coalitions.skip(self, edit tally: Tally, low: Cut, high: Cut) {
  spec scores = (old tally).scores
  proved require @outer.offset == 0, @has_cut(low), @has_cut(high), low.lighter == high.lighter
  proved require scores.from <= low.total <= high.total, scores.to == low.total, @has_tally(tally)

  claim @has_tally(tally), tally.scores == scores.between(scores.from, high.total)

  proof {
    range_is_empty(self, low, high, scores.between(low.total, high.total))
    sums_grow(@outer, @inner, tally.outer, tally.outer, scores, high.total)
    sums_grow(@inner, @outer, tally.inner, tally.inner, scores, high.total)
  }

  tally.scores = proof_only(scores.between(scores.from, high.total))
}

// Returns for each member the scores of the coalitions that it's in, less those of the rest.
pub fn Coalitions.margins(self, tally: Tally) -> List<Int> {
  proved require @outer.offset == 0, @has_tally(tally)

  claim result.size == @weights().size
  claim every member in 0..result.size { result[member] == tally.scores.margin(@weights(), member) }

  outer = @outer.margins(tally.outer, @inner.weights, tally.scores)
  inner = @inner.margins(tally.inner, @outer.weights, tally.scores)
  proof margins_join(tally.scores, @outer.weights, @inner.weights, outer, inner)
  outer + inner
}

fn Group.of(weights: [Weight], offset: Int) -> Group {
  claim result.weights == weights, result.offset == offset

  var group = Group {
    totals: [offset],
    members: [0],
    weights: proof_only([]),
    offset: proof_only(offset),
  }

  for member, weight in weights { group = group.with_member(member, weight) }

  group
}

// A member doubles the list, by a merge of the coalitions without it and those with it.
fn Group.with_member(self, member: Size, weight: Weight) -> Group {
  require member < max_members
  proved require member == @weights.size

  claim result.weights == @weights + [weight], result.offset == @offset

  size = @totals.size
  var totals = List.filled(2 * size, Total(0)), members = List.filled(2 * size, u32(0))
  var without = 0, joined = 0
  spec all = all_totals(@weights + [weight], @offset)
  proof group_doubles(self, weight)
  for at in 0..2 * size {
    invariant totals.size == 2 * size, members.size == 2 * size
    invariant 0 <= without <= size, 0 <= joined <= size, without + joined == at
    invariant is_rising(totals[..at])
    invariant every done in 0..at {
      (without == size or totals[done] <= @totals[without])
        and (joined == size or totals[done] <= @totals[joined] + weight)
    }

    invariant is_permutation(totals[..at], @totals[..without] + shifted(@totals[..joined], weight))
    invariant every done in 0..at {
      members[done] < all.size and totals[done] == all[members[done]]
    }

    invariant every done in 0..without { has_label(members[..at], @members[done]) }
    invariant every done in 0..joined { has_label(members[..at], @members[done] + size) }

    spec (earlier_totals, earlier_members) = (totals[..at], members[..at])
    if without < size and @totals[without] < @totals[joined] + weight {
      (totals[at], members[at]) = (@totals[without], @members[without])
      proof merge_takes_one(earlier_totals, @totals, weight, without, joined)
      without += 1
    } else {
      totals[at] = @totals[joined] + weight
      members[at] = with_bit(@members[joined], member)
      proof merge_takes_one(earlier_totals, @totals, weight, without, joined)
      joined += 1
    }

    prove totals[..at + 1] == earlier_totals + [totals[at]]
    prove members[..at + 1] == earlier_members + [members[at]]
    proof one_more_label(earlier_members, members[at])
  }

  proof merge_is_whole(self, weight, totals, members)
  Group { totals, members, weights: proof_only(@weights + [weight]), offset: @offset }
}

inline fn with_bit(members: u32, member: Size) -> u32 {
  require member < max_members

  claim if members < 1 << member { result == members + (1 << member) } by bits

  members | (u32(1) << member)
}

// In the order of their bits, the last member's coalitions are the upper half. Adding those to the
// lower half leaves the same problem for the other members.
fn Group.margins(self, sums: [Int], others: ProofWeights, scores: ProofOnly<Scoring>) -> List<Int> {
  proved require @offset == 0, @has_sums(sums, others, scores)

  claim are_margins(result, scores, @weights, others)

  spec all = all_totals(@weights, 0)
  var by_members = List.filled(sums.size, 0)
  for at, sum in sums {
    invariant every done in 0..at {
      by_members[@members[done]] == scores.over(others, all[@members[done]])
    }

    by_members[@members[at]] = sum
  }

  prove every label in 0..all.size { by_members[label] == scores.over(others, all[label]) } by {
    unfold has_label(@members, label)
  }

  proof group_size(self)
  var margins = List.filled(sums.size.trailing_zeros(), 0)
  for member in reverse 0..margins.size {
    // The later members have been folded in, as if they were among the others.
    invariant is_folded(by_members, scores, @weights[..member], others + @weights[member..])
    invariant every done in member..margins.size {
      margins[done] == margin_among(scores, @weights, others, done)
    }

    spec before = by_members
    margins[member] = fold(edit by_members, 1 << member)
    proof fold_gives_margin(scores, @weights, others, member, before, by_members)
  }

  margins
}

// Adds the second `half` sums to the first, and returns how much more they came to.
inline fn fold(edit sums: [Int], half: Size) -> Int {
  require 2 * half <= sums.size

  claim result == (old sums)[half..2 * half].sum() - (old sums)[..half].sum()
  claim every at in 0..half { sums[at] == (old sums)[at] + (old sums)[half + at] }

  var margin = 0
  for at in 0..half {
    margin += sums[half + at] - sums[at]
    sums[at] += sums[half + at]
  }

  margin
}
