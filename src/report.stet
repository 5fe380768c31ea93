// Lays out what's printed. The exact numbers come last in each row, since they can have hundreds
// of digits.
import big { Nat }
import unicode
import ./banzhaf
import ./fraction { Fraction }
import ./power { Power }
import ./roster { Member, Roster }

// Returns the whole output.
pub fn text(assembly: Roster, threshold: Size) -> Text {
  counts = banzhaf.decisive_counts(assembly.weights(), threshold)
  heading =
    "{assembly.members.size.with_noun("member", "members")} with {votes_text(assembly.total)}."
  "{heading} A coalition wins with {votes_text(threshold)}.\n\n"
    + power_table(assembly.members, assembly.total, Power.of(counts))
}

fn votes_text(votes: Size) -> Text { votes.with_noun("vote", "votes") }

fn power_table(members: [Member], total: Size, power: Power) -> Text {
  var rows: List<List<Text>> = [
    ["Member", "Votes", "% of votes", "% of power", "Decisive in", "Exact share"],
  ]
  for at, member in members {
    of_votes = Fraction.of(Nat.from_u64(u64(member.weight)), Nat.from_u64(u64(total)))
    rows.push([
      member.name,
      "{member.weight}",
      of_votes?.percent_text() else "-",
      power_cell(power, at),
      "{power.counts[at]}",
      power.share(at)?.exact_text() else "-",
    ])
  }

  var lines = unicode.format_table(rows, [:left, :right, :right, :right])
  if power.total.is_zero() {
    lines.add("\nNobody can be decisive, so there are no shares.\n")
  }

  lines
}

fn power_cell(power: Power, member: Int) -> Text {
  require 0 <= member < power.counts.size

  claim (result == "powerless") == (power.counts[member].value() == 0)

  if power.is_powerless(member) { return "powerless" }
  share = power.share(member) else panic("a member with a count has a share")
  share.percent_text()
}
