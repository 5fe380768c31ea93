// Lays out what's printed.
import big { Nat }
import ./banzhaf
import ./brief
import ./changes { Bloc, Change }
import ./double
import ./full
import ./grid
import ./memory { Budget }
import ./vote_table
import ./power { Power }
import ./roster { Member, Roster }
import ./rule { Conditions, Rule }
import ./shift { Shift }

const no_shares = "\nNobody can be decisive, so there are no shares.\n"

pub type Layout = full | brief

// Returns the whole output, or fails if one of the changes can't be made, or else if the table of
// counts doesn't fit the budget.
pub fn text(
  assembly: Roster,
  conditions: Conditions,
  wanted: [Change],
  budget: Budget,
  layout: Layout,
) -> Text {
  spec weights = assembly.members.map(member => member.weight)
  spec rule = conditions.among(assembly.members.size)

  // Each table is laid out from the true counts of its own members, under their own rule.
  claim before power_now(shown, needed, counts, _) {
    shown.members == assembly.members and needed == rule and double.are_true(counts, weights, rule)
  }

  claim before Shift.of(blocs, counts) {
    double.are_true(counts.before, weights, rule)
      and double.are_true(
        counts.after,
        blocs.map(bloc => bloc.weight),
        conditions.among(blocs.size),
      )
      and any changes.apply_all(members, made) returned changed {
        members == assembly.members and made == wanted and changed == blocs
      }
  }

  // What was counted is what's laid out, and no table is left out.
  claim before power_table(members, total, power, _) {
    members == assembly.members
      and total == assembly.total
      and double.are_true(power.counts, weights, rule)
  }

  claim before change_heading(needed) {
    any changes.apply_all(_, _) returned blocs { needed == conditions.among(blocs.size) }
  }

  claim before change_table(shown, shift, _) {
    any Shift.of(blocs, _) returned compared { blocs == shown and identical(compared, shift) }
  }

  // A brief table is rounded from counts that follow the votes, so its figures do too.
  claim before brief.lay_out(members, power) {
    banzhaf.follows_weight(members.map(member => member.weight), power.counts)
      and double.are_true(
        power.counts,
        members.map(member => member.weight),
        conditions.among(members.size),
      )
  }

  claim if succeeds {
    power_table called and (wanted.is_empty() or change_table called)
  }

  claim if fails { changes.apply_all failed _ or Budget.fail_if_short failed _ }

  // A run is refused before it builds any table, and a table is held to the budget that was given.
  claim if fails {
    vote_table.decisive_counts never called and grid.decisive_counts never called
  }

  claim before vote_table.decisive_counts(_, _, given) { given == budget }
  claim before grid.decisive_counts(_, _, _, given) { given == budget }

  // By votes alone, the only tables are those of vote_table.stet, which limits their size.
  claim if conditions.min_members is none and conditions.min_blockers is none {
    grid.decisive_counts never called
  }

  // Room is asked for just the table that would be built.
  claim before Budget.fail_if_short(given, bytes) {
    given == budget
      and if wanted.is_empty() {
        double.bytes_to_count(weights, rule) returned bytes
      } else {
        any changes.apply_all(_, _) returned blocs {
          double.bytes_to_compare(
            weights,
            blocs.map(bloc => bloc.weight),
            conditions,
          ) returned bytes
        }
      }
  }

  before = assembly.weights()
  rule_before = conditions.among(before.size)
  if wanted.is_empty() {
    budget.fail_if_short(double.bytes_to_count(before, rule_before))
    counts = double.decisive_counts(before, rule_before, budget)
    return power_now(assembly, rule_before, counts, layout)
  }

  blocs = changes.apply_all(assembly.members, wanted)
  after = blocs.map(bloc => bloc.weight)
  budget.fail_if_short(double.bytes_to_compare(before, after, conditions))
  counts = double.compare(before, after, conditions, budget)
  power_now(assembly, rule_before, counts.before, layout)
    + change_heading(conditions.among(after.size))
    + change_table(blocs, Shift.of(blocs, counts), layout)
}

fn power_now(assembly: Roster, rule: Rule, counts: [Nat], layout: Layout) -> Text {
  members = members_text(assembly.members.size)
  "{members} with {votes_text(assembly.total)}. A coalition wins with {rule_text(rule)}.\n\n"
    + power_table(assembly.members, assembly.total, Power.of(counts), layout)
}

fn change_heading(rule: Rule) -> Text {
  if rule.is_by_votes_alone() { return "\nAfter the change:\n\n" }
  "\nAfter the change, a coalition wins with {rule_text(rule)}:\n\n"
}

fn rule_text(rule: Rule) -> Text {
  var words = votes_text(rule.votes)
  if rule.members is some(members) { words.add(" and {members_text(members)}") }
  if rule.any_members is some(members) { words.add(", or with any {members_text(members)}") }
  words
}

fn votes_text(votes: Size) -> Text { votes.with_noun("vote", "votes") }

fn members_text(members: Size) -> Text { members.with_noun("member", "members") }

fn power_table(members: [Member], total: Size, power: Power, layout: Layout) -> Text {
  var lines = match layout {
    :full => full.lay_out(members, total, power)
    :brief => brief.lay_out(members, power)
  }

  if power.total.is_zero() { lines.add(no_shares) }

  lines
}

fn change_table(blocs: [Bloc], shift: Shift, layout: Layout) -> Text {
  var lines = match layout {
    :full => full.lay_out_change(blocs, shift)
    :brief => {
      members = blocs.map(bloc => Member { name: bloc.name(), weight: bloc.weight })
      brief.lay_out(members, shift.after)
    }
  }

  if shift.after.total.is_zero() and not shift.before.total.is_zero() { lines.add(no_shares) }

  lines
}
