// Lays out what's printed: a heading and a table, and the same again after any changes.
import ./analysis { Analysis }
import ./brief
import ./changes { Bloc }
import ./full
import ./power { Power }
import ./roster { Member, Roster }
import ./rule { Rule }
import ./shift { Shift }

const no_shares = "\nNobody can be decisive, so there are no shares.\n"

pub type Layout = full | brief

// Returns the whole output.
pub fn text(found: Analysis, layout: Layout) -> Text {
  spec members = found.assembly.members

  // What was counted is what's laid out, under its own rule, and no table is left out.
  claim before first_heading(shown, rule) {
    shown.members == members and rule == found.conditions.among(members.size)
  }

  claim before power_table(shown, total, power, _) {
    shown == members and total == found.assembly.total and identical(power, found.power)
  }

  claim before change_heading(rule) {
    found.changed is some(changed) and rule == found.conditions.among(changed.blocs.size)
  }

  claim before change_table(shown, shift, _) {
    found.changed is some(changed) and shown == changed.blocs and identical(shift, changed.shift)
  }

  claim power_table called and (found.changed is none or change_table called)

  // A brief table is rounded from counts that follow the votes, so its figures do too.
  claim before brief.lay_out(shown, power) {
    analysis.is_power_of(shown.map(member => member.weight), found.conditions, power)
  }

  assembly = found.assembly
  first = first_heading(assembly, found.conditions.among(assembly.members.size))
    + power_table(assembly.members, assembly.total, found.power, layout)
  changed = found.changed else return first
  first
    + change_heading(found.conditions.among(changed.blocs.size))
    + change_table(changed.blocs, changed.shift, layout)
}

fn first_heading(assembly: Roster, rule: Rule) -> Text {
  members = members_text(assembly.members.size)
  "{members} with {votes_text(assembly.total)}. A coalition wins with {rule_text(rule)}.\n\n"
}

fn change_heading(rule: Rule) -> Text {
  if rule.is_by_votes_alone() { return "\nAfter the change:\n\n" }
  "\nAfter the change, a coalition wins with {rule_text(rule)}:\n\n"
}

fn rule_text(rule: Rule) -> Text {
  var words = votes_text(rule.votes)
  if rule.members is some(members) { words.add(" and {members_text(members)}") }
  if rule.any_members is some(members) { words.add(", or with any {members_text(members)}") }
  words
}

fn votes_text(votes: Size) -> Text { votes.with_noun("vote", "votes") }

fn members_text(members: Size) -> Text { members.with_noun("member", "members") }

fn power_table(members: [Member], total: Size, power: Power, layout: Layout) -> Text {
  var lines = match layout {
    :full => full.lay_out(members, total, power)
    :brief => brief.lay_out(members, power)
  }

  if power.total.is_zero() { lines.add(no_shares) }

  lines
}

fn change_table(blocs: [Bloc], shift: Shift, layout: Layout) -> Text {
  var lines = match layout {
    :full => full.lay_out_change(blocs, shift)
    :brief => {
      members = blocs.map(bloc => Member { name: bloc.name(), weight: bloc.weight })
      brief.lay_out(members, shift.after)
    }
  }

  if shift.after.total.is_zero() and not shift.before.total.is_zero() { lines.add(no_shares) }

  lines
}
