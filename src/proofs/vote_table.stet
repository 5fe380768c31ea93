// Why the members that leave and join turn one assembly into the next.
part of vote_table

spec fn is_difference(left: [Weight], weights: [Weight], others: [Weight]) -> Bool {
  every weight: Weight {
    left.count_of(weight) == max(weights.count_of(weight) - others.count_of(weight), 0)
  }
}

spec fn canceled(weights: [Weight], others: [Weight]) -> [Weight] {
  last = others.last() else return weights
  left = canceled(weights, others[..others.size - 1])
  if left.find(last) is some(at) { left.without(at) } else { left }
}

proof fn canceled_counts(weights: [Weight], others: [Weight], weight: Weight) {
  claim canceled(weights, others).count_of(weight)
    == max(weights.count_of(weight) - others.count_of(weight), 0)
}

proof fn stage_is_balanced(
  before: [Weight],
  after: [Weight],
  leaving: [Weight],
  joining: [Weight],
) {
  require is_difference(leaving, before, after), is_difference(joining, after, before)

  spec staying = canceled(before, leaving)
  claim is_permutation(before, staying + leaving), is_permutation(staying + joining, after)

  prove every weight in before + (staying + leaving) {
    before.count_of(weight) == (staying + leaving).count_of(weight)
  } by {
    canceled_counts(before, leaving, weight)
  }
}
