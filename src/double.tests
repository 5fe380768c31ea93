import ./budgets { ample }
import ./plain

type SmallWeight = Int where 0 <= it <= 12
type Few = List<SmallWeight> where it.size <= 7
type Votes = Int where 0 <= it <= 50
type Members = Int where 0 <= it <= 9
type Blockers = Int where 1 <= it <= 9

fn rule_of(model: plain.Rule, assembly_size: Size) -> Rule {
  Rule {
    votes: model.threshold,
    members: model.min_members.map(members => Size(members)),
    any_members: model.min_blockers.map(blockers => Size(max(assembly_size + 1 - blockers, 0))),
  }
}

fn check_every_plan(weights: [Size], model: plain.Rule) {
  (rule, expected) = (rule_of(model, weights.size), "{model.enumerate(weights)}")
  expect "{decisive_counts(weights, rule, ample)}" == expected
  for plan in Plan.all(weights, rule) {
    expect "{plan.decisive_counts(weights, ample)}" == expected
  }
}

test "every plan matches trying every coalition" (
  few: Few,
  threshold: Votes,
  min_members: Members?,
  min_blockers: Blockers?,
) {
  check_every_plan(few.map(weight => Size(weight)), plain.Rule {
    threshold,
    min_members,
    min_blockers,
  })
}

test "so does every plan for every rule, with ties and members that have no votes" {
  weights: List<Size> = each([0, 2, 2, 4], [3, 0, 1, 0], [0, 0], [5])
  for threshold in 0..=weights.sum() + 2 {
    for min_members in 0..=weights.size + 2 {
      for min_blockers in 1..=weights.size + 2 {
        check_every_plan(weights, plain.Rule { threshold, min_members, min_blockers })
      }

      check_every_plan(weights, plain.Rule { threshold, min_members, min_blockers: none })
    }
  }
}

test "long counts match a recount" {
  weights = List.filled_by(70, at => Size(at * at % 7))
  model = plain.Rule { threshold: each(30, 100), min_members: each(12, 45), min_blockers: 22 }
  found = decisive_counts(weights, rule_of(model, 70), ample)
  for member in [0, 2] {
    expect found[member]
      == plain.recount_by(weights, member, (votes, size) => model.wins(votes, size, 70 - size))
  }
}

// These 100 members have 5,050 votes.
fn entries_for(rule: Rule) -> i128 {
  bytes_to_count(List.filled_by(100, at => Size(1 + at)), rule) / 2
}

test "a table is of those inside a coalition or outside it, whichever is smaller" {
  expect entries_for(Rule { votes: 500, members: 10 }) == 500 * 10
  expect entries_for(Rule { votes: 4551, members: 91 }) == 500 * 10
  expect entries_for(Rule { votes: 500, members: 10, any_members: 97 }) == 500 * 10
}

test "an option that never matters needs no larger table than the votes alone" {
  expect entries_for(Rule { votes: 2500, members: each(0, 1, 20), any_members: each(80, 100) })
    == 2500
}

test "a rule that no coalition meets needs no table" {
  expect entries_for(Rule { votes: 2500, members: each(101, 1 << 56) }) == 0
}

test "a rule about a few members needs no grid, even where the other side's would be smaller" {
  weights = List.filled_by(70, at => Size(at + 1_000_000_000 / (at + 1).pow(3)))
  rule = Rule { votes: weights.sum() / 25, any_members: 67 }
  expect bytes_to_count(weights, rule) == bytes_to_count(weights, Rule { votes: rule.votes })
}
