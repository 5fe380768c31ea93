// Why the smallest coalitions can be counted at once.
part of small

proof fn smallest_are_counted(weights: [Size], votes: Int) {
  require votes > 0

  claim below(weights, votes, 1) == 1
  claim below(weights, votes, 2) == 1 + weights.count(weight => weight < votes)

  if weights.last() is some(last) {
    others = weights[..weights.size - 1]
    smallest_are_counted(others, votes)
    if last < votes { smallest_are_counted(others, votes - last) }
  }
}
