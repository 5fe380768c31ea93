// What follows from the definition of a count under any rule. Nothing here is built into the
// program.
import ../definition { lighter_than }
import ../rule { Rule }

// With no options for members, the definition is the one in definition.stet.
pub proof fn votes_alone_are_a_threshold(rule: Rule, weights: [Size], votes: Int, members: Int) {
  require rule.members is none, rule.any_members is none, members >= 0

  claim rule.losing(weights, votes, members) == lighter_than(weights, rule.votes - votes)

  if weights.last() is some(last) {
    votes_alone_are_a_threshold(rule, weights[..weights.size - 1], votes, members)
    votes_alone_are_a_threshold(rule, weights[..weights.size - 1], votes + last, members + 1)
  }
}

proof fn any_member_divides_out(
  rule: Rule,
  weights: [Size],
  member: Int,
  votes: Int,
  members: Int,
) {
  require 0 <= member < weights.size

  claim rule.losing(weights, votes, members)
    == rule.losing(weights.without(member), votes, members)
      + rule.losing(weights.without(member), votes + weights[member], members + 1)

  last = weights.size - 1
  if member < last {
    any_member_divides_out(rule, weights[..last], member, votes, members)
    any_member_divides_out(rule, weights[..last], member, votes + weights[last], members + 1)
  }
}

proof fn more_votes_never_lose(rule: Rule, weights: [Size], low: Int, high: Int, members: Int) {
  require low <= high

  claim rule.losing(weights, high, members) <= rule.losing(weights, low, members)

  if weights.last() is some(last) {
    more_votes_never_lose(rule, weights[..weights.size - 1], low, high, members)
    more_votes_never_lose(rule, weights[..weights.size - 1], low + last, high + last, members + 1)
  }
}

// With the members swapped, this also says that equal weights get equal power.
pub proof fn heavier_never_gets_less(rule: Rule, weights: [Size], light: Int, heavy: Int) {
  require 0 <= light < weights.size, 0 <= heavy < weights.size
  require weights[light] <= weights[heavy]

  claim rule.decisive_count(weights, light) <= rule.decisive_count(weights, heavy)

  // The counts differ only in coalitions that have one of the two and not the other.
  if light != heavy {
    first = min(light, heavy)
    second = max(light, heavy)
    rest = weights.without(second).without(first)
    prove weights.without(first).without(second - 1) == rest
    any_member_divides_out(rule, weights.without(second), first, 0, 0)
    any_member_divides_out(rule, weights.without(second), first, weights[second], 1)
    any_member_divides_out(rule, weights.without(first), second - 1, 0, 0)
    any_member_divides_out(rule, weights.without(first), second - 1, weights[first], 1)
    more_votes_never_lose(rule, rest, weights[light], weights[heavy], 1)
  }
}
