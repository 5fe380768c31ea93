// Counts under any rule, including a double majority of votes and members.
//
// If some rules' winning coalitions add up to another's, so do their counts. A coalition wins a
// double majority if it has the members, unless it has too few votes and isn't large enough to do
// without them. So that's a sum of rules in which either votes or members are enough (either.stet).
part proofs/double

import big { Nat }
import ./banzhaf { Comparison }
import ./definition
import ./either { Either }
import ./estimate { Nanoseconds }
import ./memory { Budget }
import ./proofs/rules
import ./proofs/sized { below, either_count }
import ./rule { Conditions, Rule }

// A plan that's quicker than this is kept, since estimating the others can take a tenth as long.
const time_worth_saving: Nanoseconds = 250.0e6

// Returns each member's count, in the order of `weights`.
pub fn decisive_counts(weights: [Size], rule: Rule, budget: Budget) -> List<Nat> {
  proved require bytes_to_count(weights, rule) returns _
  proved require budget.has_room_for(bytes_to_count(weights, rule))

  claim are_true(result, weights, rule)
  claim banzhaf.follows_weight(weights, result) by {
    true_counts_follow_weight(result, weights, rule)
  }

  claim either.is_needed(bytes_to_count(weights, rule))

  if rule.is_by_votes_alone() {
    counts = banzhaf.decisive_counts(weights, rule.votes, budget)
    proof votes_alone_are_true(counts, weights, rule)
    return counts
  }

  Plan.best(weights, rule).decisive_counts(weights, budget)
}

// Returns the counts for two ways of holding the same votes. They only share a table if the rule is
// by votes alone.
pub fn compare(
  before: [Size],
  after: [Size],
  conditions: Conditions,
  budget: Budget,
) -> Comparison {
  proved require bytes_to_compare(before, after, conditions) returns _
  proved require budget.has_room_for(bytes_to_compare(before, after, conditions))

  claim are_true(result.before, before, conditions.among(before.size))
  claim are_true(result.after, after, conditions.among(after.size))
  claim banzhaf.follows_weight(before, result.before), banzhaf.follows_weight(after, result.after)
  claim either.is_needed(bytes_to_compare(before, after, conditions))

  (rule_before, rule_after) = (conditions.among(before.size), conditions.among(after.size))
  if rule_before.is_by_votes_alone() {
    counts = banzhaf.compare(before, after, conditions.threshold, budget)
    proof {
      votes_alone_are_true(counts.before, before, rule_before)
      votes_alone_are_true(counts.after, after, rule_after)
    }

    return counts
  }

  Comparison {
    before: decisive_counts(before, rule_before, budget),
    after: decisive_counts(after, rule_after, budget),
  }
}

// Returns the most bytes of table that `decisive_counts` holds on each core, or 0 if it builds
// none. It drops each table before it starts the next.
pub fn bytes_to_count(weights: [Size], rule: Rule) -> i128 {
  if rule.is_by_votes_alone() { return banzhaf.bytes_to_count(weights, rule.votes) }

  Plan.best(weights, rule).bytes_to_count(weights)
}

// The same for `compare`.
pub fn bytes_to_compare(before: [Size], after: [Size], conditions: Conditions) -> i128 {
  (rule_before, rule_after) = (conditions.among(before.size), conditions.among(after.size))
  if rule_before.is_by_votes_alone() {
    return banzhaf.bytes_to_compare(before, after, conditions.threshold)
  }

  max(bytes_to_count(before, rule_before), bytes_to_count(after, rule_after))
}

// Each count is the number of coalitions that lose without that member and win with it.
pub spec fn are_true(counts: [Nat], weights: [Size], rule: Rule) -> Bool {
  counts.size == weights.size and every member in 0..weights.size {
    counts[member].value() == rule.decisive_count(weights, member)
  }
}

// The counts of the rules that are added, less those of the ones that are taken.
type Plan { added: List<Either>, taken: List<Either> }

// A table can count the members inside a coalition, or those outside it who could block, so there
// are up to three plans that give the same counts. This takes the one with the smallest tables,
// unless the quickest passes each test in turn.
fn Plan.best(weights: [Size], rule: Rule) -> Plan {
  claim result.is_for(weights, rule)

  plans = Plan.all(weights, rule)
  smallest = plans.min_by(plan => plan.most_entries(weights)) else panic("there's a plan")
  time_of_smallest = smallest.time_to_count(weights)
  if time_of_smallest < time_worth_saving { return smallest }

  times = plans.map(plan => plan.time_to_count(weights))
  quickest = times.find_min_by(time => time) else panic("there's a plan")
  if not estimate.is_clearly_less(times[quickest], time_of_smallest) { return smallest }
  if not plans[quickest].has_room_in_place_of(smallest, weights) { return smallest }

  plans[quickest]
}

// A plan may need more memory than the other only if it builds no grid, and fits the default.
fn Plan.has_room_in_place_of(self, other: Plan, weights: [Size]) -> Bool {
  bytes = @bytes_to_count(weights)
  if bytes <= other.bytes_to_count(weights) { return true }
  estimate.fits_by_default(bytes) and not @terms().any(term => term.needs_grid(weights))
}

fn Plan.terms(self) -> List<Either> { @added + @taken }

fn Plan.most_entries(self, weights: [Size]) -> i128 {
  @terms().map(term => term.entries(weights)).max() else 0
}

fn Plan.time_to_count(self, weights: [Size]) -> Nanoseconds {
  @terms().sum(term => term.time_to_count(weights))
}

fn Plan.bytes_to_count(self, weights: [Size]) -> i128 {
  max(bytes_to_add(weights, @added), bytes_to_add(weights, @taken))
}

fn Plan.all(weights: [Size], rule: Rule) -> List<Plan> {
  claim every plan in result { plan.is_for(weights, rule) }

  // No coalition has this many votes, or this many members.
  (over_votes, over_members) = (weights.sum() + 1, weights.size + 1)

  (votes, least) = (rule.votes, rule.members else 0)
  enough = min(rule.any_members else over_members, over_members)
  spec limits = Limits { over_votes, over_members, least: min(least, enough), enough }
  prove every member in 0..weights.size {
    rule.decisive_count(weights, member)
      == either_count(weights, over_votes, limits.least, member)
        + either_count(weights, votes, enough, member)
        - either_count(weights, votes, limits.least, member)
  } by {
    counts_add_up(weights, rule, limits, member)
  }

  by_enough = Either { votes: over_votes, members: enough }
  if least >= enough { return [Plan { added: [by_enough], taken: [] }] }

  by_least = Either { votes: over_votes, members: least }
  by_votes = Either { votes, members: over_members }
  (inside_least, inside_enough) =
    (Either { votes, members: least }, Either { votes, members: enough })
  outside_least = Either { votes: over_votes - votes, members: over_members - least }
  outside_enough = Either { votes: over_votes - votes, members: over_members - enough }
  proof {
    outside_counts(weights, votes, least)
    outside_counts(weights, votes, enough)
  }

  [
    Plan { added: [by_least, inside_enough], taken: [inside_least] },
    Plan { added: [by_enough, outside_least], taken: [outside_enough] },
    Plan { added: [by_votes, by_least, by_enough], taken: [inside_least, outside_enough] },
  ]
}

fn Plan.decisive_counts(self, weights: [Size], budget: Budget) -> List<Nat> {
  proved require bytes_to_add(weights, @added) returns _, bytes_to_add(weights, @taken) returns _
  proved require budget.has_room_for(bytes_to_add(weights, @added))
  proved require budget.has_room_for(bytes_to_add(weights, @taken))

  claim result.size == weights.size
  claim every member in 0..weights.size {
    result[member].value()
      == sum_counts(@added, weights, member) - sum_counts(@taken, weights, member)
  }

  claim either.is_needed(bytes_to_add(weights, @added)),
    either.is_needed(bytes_to_add(weights, @taken))

  added = add_counts(weights, @added, budget)
  taken = add_counts(weights, @taken, budget)
  List.filled_by(weights.size, member => {
    added[member].checked_sub(taken[member]) else panic("no count is negative")
  })
}

fn add_counts(weights: [Size], terms: [Either], budget: Budget) -> List<Nat> {
  proved require bytes_to_add(weights, terms) returns _
  proved require budget.has_room_for(bytes_to_add(weights, terms))

  claim result.size == weights.size
  claim every member in 0..weights.size {
    result[member].value() == sum_counts(terms, weights, member)
  }

  claim either.is_needed(bytes_to_add(weights, terms))

  var sums = List.filled(weights.size, Nat.zero())
  for at, term in terms {
    invariant sums.size == weights.size
    invariant every done in terms[..at] { either.is_needed(done.bytes_to_count(weights)) }
    invariant every member in 0..weights.size {
      sums[member].value() == sum_counts(terms[..at], weights, member)
    }

    counts = term.decisive_counts(weights, budget)
    sums = List.filled_by(weights.size, member => sums[member].add(counts[member]))
  }

  sums
}

fn bytes_to_add(weights: [Size], terms: [Either]) -> i128 {
  claim every term in terms {
    term.bytes_to_count(weights) returns _ and term.bytes_to_count(weights) <= result
  }

  claim result == 0 or any term in terms { term.bytes_to_count(weights) == result }

  terms.map(term => term.bytes_to_count(weights)).max() else 0
}
