// What the pairing of halves adds up, and why that gives the counts. Nothing here is built into the
// program.
import ../definition { coalition_count, count_for_weight, lighter_than }

// How a half's coalitions are scored against those of `others`. Only the totals in `from..to` score
// anything. A tie scores nothing if `tie_threshold` is one above the threshold, and wins if it's
// the same.
pub spec data Scoring { others: List<Size>, threshold: Int, tie_threshold: Int, from: Int, to: Int }

pub spec fn Scoring.between(self, from: Int, to: Int) -> Scoring { Scoring { ..self, from, to } }

// The partners that a total wins with, less those that it loses with.
pub spec fn Scoring.against(self, partners: [Size], total: Int) -> Int {
  coalition_count(partners.size)
    - lighter_than(partners, @threshold - total)
    - lighter_than(partners, @tie_threshold - total)
}

pub spec fn Scoring.of(self, total: Int) -> Int {
  opaque

  if @from <= total < @to { @against(@others, total) } else { 0 }
}

// Adds up the scores of every coalition of these members, each with `votes` more.
pub spec fn Scoring.over(self, weights: [Size], votes: Int) -> Int {
  last = weights.last() else return @of(votes)
  @over(weights[..weights.size - 1], votes) + @over(weights[..weights.size - 1], votes + last)
}

// The scores of the coalitions that a member is in, less those of the rest.
pub spec fn Scoring.margin(self, weights: [Size], member: Int) -> Int {
  opaque

  require 0 <= member < weights.size

  @over(weights.without(member), weights[member]) - @over(weights.without(member), 0)
}

proof fn over_splits(scoring: Scoring, weights: [Size], member: Int, votes: Int) {
  require 0 <= member < weights.size

  claim scoring.over(weights, votes)
    == scoring.over(weights.without(member), votes)
      + scoring.over(weights.without(member), votes + weights[member])

  last = weights.size - 1
  if member < last {
    over_splits(scoring, weights[..last], member, votes)
    over_splits(scoring, weights[..last], member, votes + weights[last])
  }
}

pub proof fn over_ignores_order(scoring: Scoring, one: [Size], other: [Size], votes: Int) {
  require is_permutation(one, other)

  claim scoring.over(one, votes) == scoring.over(other, votes)

  if one.last() is some(last) {
    member = other.find(last) else 0
    over_splits(scoring, other, member, votes)
    over_ignores_order(scoring, one[..one.size - 1], other.without(member), votes)
    over_ignores_order(scoring, one[..one.size - 1], other.without(member), votes + last)
  }
}

pub proof fn empty_range(scoring: Scoring, weights: [Size], votes: Int) {
  require scoring.from == scoring.to

  claim scoring.over(weights, votes) == 0

  if weights.last() is some(last) {
    empty_range(scoring, weights[..weights.size - 1], votes)
    empty_range(scoring, weights[..weights.size - 1], votes + last)
  }
}

// Scoring two ranges that meet is scoring both at once.
pub proof fn ranges_join(scoring: Scoring, end: Int, weights: [Size], votes: Int) {
  require scoring.from <= scoring.to <= end

  claim scoring.over(weights, votes) + scoring.between(scoring.to, end).over(weights, votes)
    == scoring.between(scoring.from, end).over(weights, votes)

  if weights.last() is some(last) {
    ranges_join(scoring, end, weights[..weights.size - 1], votes)
    ranges_join(scoring, end, weights[..weights.size - 1], votes + last)
  }
}

pub proof fn no_margin(scoring: Scoring, weights: [Size], member: Int) {
  require scoring.from == scoring.to, 0 <= member < weights.size

  claim scoring.margin(weights, member) == 0

  empty_range(scoring, weights.without(member), 0)
}

pub proof fn margins_join(scoring: Scoring, end: Int, weights: [Size], member: Int) {
  require scoring.from <= scoring.to <= end, 0 <= member < weights.size

  claim scoring.margin(weights, member) + scoring.between(scoring.to, end).margin(weights, member)
    == scoring.between(scoring.from, end).margin(weights, member)

  ranges_join(scoring, end, weights.without(member), 0)
}

// If every total scores, then the members may as well be partners.
proof fn over_all(scoring: Scoring, weights: [Size], votes: Int) {
  require scoring.from <= votes, votes + weights.sum() < scoring.to

  claim scoring.over(weights, votes) == scoring.against(scoring.others + weights, votes)

  if weights.last() is some(last) {
    over_all(scoring, weights[..weights.size - 1], votes)
    over_all(scoring, weights[..weights.size - 1], votes + last)
  }
}

// Just the lighter of each coalition and its complement scores, and their scores are opposites.
pub spec fn Scoring.is_majority(self, own_votes: Int) -> Bool {
  @from == 0
    and @to == (own_votes + 1) / 2
    and @threshold + @tie_threshold == own_votes + @others.sum() + 1
}

proof fn over_lighter(scoring: Scoring, own_votes: Int, weights: [Size], votes: Int) {
  require scoring.is_majority(own_votes), 0 <= votes, votes + weights.sum() <= own_votes

  claim scoring.over(weights, votes) - scoring.over(weights, own_votes - votes - weights.sum())
    == scoring.against(scoring.others + weights, votes)

  if weights.last() is some(last) {
    over_lighter(scoring, own_votes, weights[..weights.size - 1], votes)
    over_lighter(scoring, own_votes, weights[..weights.size - 1], votes + last)
  } else {
    definition.complements_cover_all(scoring.others, scoring.threshold - votes)
  }
}

// Joining gains a member its count at each of the two thresholds.
proof fn gain_is_two_counts(scoring: Scoring, own: [Size], member: Int) {
  require 0 <= member < own.size

  spec rest = scoring.others + own.without(member)
  claim scoring.against(rest, own[member]) - scoring.against(rest, 0)
    == count_for_weight(own + scoring.others, scoring.threshold, own[member])
      + count_for_weight(own + scoring.others, scoring.tie_threshold, own[member])

  definition.count_among(own + scoring.others, rest, own[member], scoring.threshold)
  definition.count_among(own + scoring.others, rest, own[member], scoring.tie_threshold)
}

pub proof fn margin_of_all(scoring: Scoring, own: [Size], member: Int) {
  require 0 <= member < own.size, scoring.from == 0, scoring.to == own.sum() + 1
  require scoring.tie_threshold == scoring.threshold

  claim scoring.margin(own, member)
    == 2 * count_for_weight(own + scoring.others, scoring.threshold, own[member])

  over_all(scoring, own.without(member), 0)
  gain_is_two_counts(scoring, own, member)
}

pub proof fn margin_of_lighter(scoring: Scoring, own: [Size], member: Int) {
  require 0 <= member < own.size, scoring.is_majority(own.sum())

  claim scoring.margin(own, member)
    == count_for_weight(own + scoring.others, scoring.threshold, own[member])

  over_lighter(scoring, own.sum(), own.without(member), 0)
  gain_is_two_counts(scoring, own, member)
}
