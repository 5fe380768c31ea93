// What the pairing of halves adds up, and why that gives the counts. Nothing here is built into the
// program.
import ./definition { coalition_count, lighter_than }

// How a half's coalitions are scored against those of `others`. Only the totals in `from..to` score
// anything. A tie scores nothing if `tie_threshold` is one above the threshold, and wins if it's
// the same.
pub spec data Scoring { others: List<Size>, threshold: Int, tie_threshold: Int, from: Int, to: Int }

pub spec fn Scoring.between(self, from: Int, to: Int) -> Scoring { Scoring { ..self, from, to } }

// The partners that a total wins with, less those that it loses with.
pub spec fn Scoring.against(self, partners: [Size], total: Int) -> Int {
  coalition_count(partners.size)
    - lighter_than(partners, @threshold - total)
    - lighter_than(partners, @tie_threshold - total)
}

pub spec fn Scoring.of(self, total: Int) -> Int {
  opaque

  if @from <= total < @to { @against(@others, total) } else { 0 }
}

// Adds up the scores of every coalition of these members, each with `votes` more.
pub spec fn Scoring.over(self, weights: [Size], votes: Int) -> Int {
  last = weights.last() else return @of(votes)
  @over(weights[..weights.size - 1], votes) + @over(weights[..weights.size - 1], votes + last)
}

// The scores of the coalitions that a member is in, less those of the rest.
pub spec fn Scoring.margin(self, weights: [Size], member: Int) -> Int {
  opaque

  require 0 <= member < weights.size

  @over(weights.without(member), weights[member]) - @over(weights.without(member), 0)
}

pub proof fn over_with_member(scoring: Scoring, weights: [Size], weight: Size, votes: Int) {
  claim scoring.over(weights + [weight], votes)
    == scoring.over(weights, votes) + scoring.over(weights, votes + weight)

  prove (weights + [weight])[..weights.size] == weights
}

proof fn over_splits(scoring: Scoring, weights: [Size], member: Int, votes: Int) {
  require 0 <= member < weights.size

  claim scoring.over(weights, votes)
    == scoring.over(weights.without(member), votes)
      + scoring.over(weights.without(member), votes + weights[member])

  last = weights.size - 1
  if member < last {
    over_splits(scoring, weights[..last], member, votes)
    over_splits(scoring, weights[..last], member, votes + weights[last])
    prove weights.without(member)[..last - 1] == weights[..last].without(member)
  } else {
    prove weights.without(member) == weights[..last]
  }
}

pub proof fn over_ignores_order(scoring: Scoring, one: [Size], other: [Size], votes: Int) {
  require is_permutation(one, other)

  claim scoring.over(one, votes) == scoring.over(other, votes)

  permutation_size(one, other)
  if one.last() is some(last) {
    permutation_count_of(one, other, last)
    prove other.has(last)
    member = other.find(last) else 0
    prove is_permutation(one[..one.size - 1], other.without(member))
    over_splits(scoring, other, member, votes)
    over_ignores_order(scoring, one[..one.size - 1], other.without(member), votes)
    over_ignores_order(scoring, one[..one.size - 1], other.without(member), votes + last)
  }
}

pub proof fn empty_range(scoring: Scoring, weights: [Size], votes: Int) {
  require scoring.from == scoring.to

  claim scoring.over(weights, votes) == 0

  if weights.last() is some(last) {
    empty_range(scoring, weights[..weights.size - 1], votes)
    empty_range(scoring, weights[..weights.size - 1], votes + last)
  } else {
    unfold scoring.of(votes)
  }
}

// Scoring two ranges that meet is scoring both at once.
pub proof fn ranges_join(scoring: Scoring, end: Int, weights: [Size], votes: Int) {
  require scoring.from <= scoring.to <= end

  claim scoring.over(weights, votes) + scoring.between(scoring.to, end).over(weights, votes)
    == scoring.between(scoring.from, end).over(weights, votes)

  if weights.last() is some(last) {
    ranges_join(scoring, end, weights[..weights.size - 1], votes)
    ranges_join(scoring, end, weights[..weights.size - 1], votes + last)
  } else {
    unfold scoring.of(votes)
    unfold scoring.between(scoring.to, end).of(votes)
    unfold scoring.between(scoring.from, end).of(votes)
  }
}
