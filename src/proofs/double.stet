// Why each plan gives a rule's counts.
part of double

spec fn sum_counts(terms: [Either], weights: [Size], member: Int) -> Int {
  require 0 <= member < weights.size

  terms.sum(term => either_count(weights, term.votes, term.members, member))
}

spec fn Plan.is_for(self, weights: [Size], rule: Rule) -> Bool {
  every member in 0..weights.size {
    sum_counts(@added, weights, member) - sum_counts(@taken, weights, member)
      == rule.decisive_count(weights, member)
  }
}

// No coalition has `over_votes` votes or `over_members` members, so the rule can be given by the
// `least` members that win with the votes, and by those that are `enough` without them.
spec data Limits { over_votes: Int, over_members: Int, least: Int, enough: Int }

spec fn Limits.are_for(self, rule: Rule) -> Bool {
  @enough == min(rule.any_members else @over_members, @over_members)
    and @least == min(rule.members else 0, @enough)
}

// A coalition loses if it has too few members, or else too few votes and not enough members.
proof fn losers_add_up(weights: [Size], rule: Rule, limits: Limits, votes: Int, members: Int) {
  require limits.are_for(rule), members >= 0
  require limits.over_votes > votes + weights.sum(), limits.over_members > members + weights.size

  claim rule.losing(weights, votes, members)
    == below(weights, limits.over_votes - votes, limits.least - members)
      + below(weights, rule.votes - votes, limits.enough - members)
      - below(weights, rule.votes - votes, limits.least - members)

  if weights.last() is some(last) {
    losers_add_up(weights[..weights.size - 1], rule, limits, votes, members)
    losers_add_up(weights[..weights.size - 1], rule, limits, votes + last, members + 1)
  }
}

// A coalition has both the votes and the members just when those outside it have too few of both
// to block.
proof fn outsiders_cover_the_rest(
  weights: [Size],
  votes: Int,
  members: Int,
  over_votes: Int,
  over_members: Int,
) {
  require over_votes > weights.sum(), over_members > weights.size

  claim below(weights, weights.sum() - votes + 1, weights.size - members + 1)
    == definition.coalition_count(weights.size)
      - below(weights, votes, over_members)
      - below(weights, over_votes, members)
      + below(weights, votes, members)

  if weights.last() is some(last) {
    others = weights[..weights.size - 1]
    outsiders_cover_the_rest(others, votes, members, over_votes, over_members)
    outsiders_cover_the_rest(others, votes - last, members - 1, over_votes - last, over_members - 1)
  }
}

proof fn outside_counts(weights: [Size], votes: Int, members: Int) {
  spec (over_votes, over_members) = (weights.sum() + 1, weights.size + 1)
  claim every member in 0..weights.size {
    either_count(weights, over_votes - votes, over_members - members, member)
      == either_count(weights, votes, over_members, member)
        + either_count(weights, over_votes, members, member)
        - either_count(weights, votes, members, member)
  } by {
    (others, weight) = (weights.without(member), weights[member])
    outsiders_cover_the_rest(others, votes, members, over_votes, over_members)
    outsiders_cover_the_rest(
      others,
      votes - weight,
      members - 1,
      over_votes - weight,
      over_members - 1,
    )
  }
}

proof fn counts_add_up(weights: [Size], rule: Rule, limits: Limits, member: Int) {
  require 0 <= member < weights.size, limits.are_for(rule)
  require limits.over_votes == weights.sum() + 1, limits.over_members == weights.size + 1

  claim rule.decisive_count(weights, member)
    == either_count(weights, limits.over_votes, limits.least, member)
      + either_count(weights, rule.votes, limits.enough, member)
      - either_count(weights, rule.votes, limits.least, member)

  losers_add_up(weights.without(member), rule, limits, 0, 0)
}

proof fn true_counts_follow_weight(counts: [Nat], weights: [Size], rule: Rule) {
  require are_true(counts, weights, rule)

  claim banzhaf.follows_weight(weights, counts)

  prove every light in 0..weights.size {
    every heavy in 0..weights.size {
      if weights[light] <= weights[heavy] { counts[light].value() <= counts[heavy].value() }
    }
  } by {
    rules.heavier_never_gets_less(rule, weights, light, heavy)
  }
}

proof fn votes_alone_are_true(counts: [Nat], weights: [Size], rule: Rule) {
  require rule.members is none, rule.any_members is none

  claim are_true(counts, weights, rule) == banzhaf.are_true(counts, weights, rule.votes)

  prove every member in 0..weights.size {
    rule.decisive_count(weights, member) == definition.decisive_count(weights, rule.votes, member)
  } by {
    rules.votes_alone_are_a_threshold(rule, weights.without(member), 0, 0)
  }
}
