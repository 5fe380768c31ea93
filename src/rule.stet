// What it takes for a coalition to win.
import ./quota { Quota }

pub type Blockers = Int where 1 <= it <= 1 << 56

// The options for winning, which are the same before and after any changes.
pub data Conditions { threshold: Size, min_members: Quota?, min_blockers: Blockers? }

// A coalition wins if it has `votes` and any `members` that are asked for, or else `any_members`.
pub data Rule { votes: Size, members: Size? = none, any_members: Size? = none }

// Returns the rule for an assembly of this many members.
pub fn Conditions.among(self, assembly_size: Size) -> Rule {
  // The rule says what the options do, of every coalition that there is.
  claim result.votes == @threshold
  claim (result.members is none) == (@min_members is none)
  claim (result.any_members is none) == (@min_blockers is none)
  claim every votes: Size {
    every members in 0..assembly_size + 1 {
      result.is_won(votes, members) == @are_met(votes, members, assembly_size)
    }
  }

  Rule {
    votes: @threshold,
    members: @min_members?.least_of(assembly_size),
    any_members: @min_blockers.map(blockers => Size(max(assembly_size - blockers + 1, 0))),
  }
}

spec fn Conditions.are_met(self, votes: Int, members: Int, assembly_size: Int) -> Bool {
  has_members = if @min_members is some(quota) {
    quota.is_met(members, assembly_size)
  } else {
    true
  }

  is_unblocked = @min_blockers is some(blockers) and assembly_size - members < blockers
  (votes >= @threshold and has_members) or is_unblocked
}

pub fn Rule.is_by_votes_alone(self) -> Bool { @members is none and @any_members is none }

// How many coalitions of the others lose, less those that still lose once `member` has joined.
pub spec fn Rule.decisive_count(self, weights: [Size], member: Int) -> Int {
  require 0 <= member < weights.size

  others = weights.without(member)
  @losing(others, 0, 0) - @losing(others, weights[member], 1)
}

// How many coalitions of these members lose, even with the help of some more votes and members.
// Each either leaves out the last member or has it.
pub spec fn Rule.losing(self, weights: [Size], votes: Int, members: Int) -> Int {
  last = weights.last() else return if @is_won(votes, members) { 0 } else { 1 }
  others = weights[..weights.size - 1]
  @losing(others, votes, members) + @losing(others, votes + last, members + 1)
}

pub spec fn Rule.is_won(self, votes: Int, members: Int) -> Bool {
  (votes >= @votes and members >= (@members else 0))
    or (@any_members is some(enough) and members >= enough)
}
