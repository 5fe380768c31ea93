// Lays out the full tables, for the members as they are and after any changes. The exact numbers
// come last in each row, since they can have hundreds of digits.
import big { Nat }
import unicode
import ./changes { Bloc }
import ./fraction { Fraction }
import ./power { Power }
import ./roster { Member }
import ./shift { Shift }
import ./spread

// Most of a row's time goes on reducing its fractions, which are short if the members are few.
const rows_for_cores = 100

pub fn lay_out(members: [Member], total: Size, power: Power) -> Text {
  var rows: List<List<Text>> = [
    ["Member", "Votes", "% of votes", "% of power", "Decisive in", "Exact share"],
  ]
  rows.append(spread.filled_by(members.size, members.size >= rows_for_cores, at => {
    member = members[at]
    of_votes = Fraction.of(Nat.from_u64(u64(member.weight)), Nat.from_u64(u64(total)))
    [
      member.name,
      "{member.weight}",
      of_votes?.percent_text() else "-",
      power_cell(power, at),
      "{power.counts[at]}",
      power.share(at)?.exact_text() else "-",
    ].list()
  }))

  unicode.format_table(rows, [:left, :right, :right, :right])
}

pub fn lay_out_change(blocs: [Bloc], shift: Shift) -> Text {
  var rows: List<List<Text>> = [
    [
      "Member", "Votes", "% before", "% after", "Change", "Decisive in", "Exact share",
      "Exact change",
    ],
  ]
  rows.append(spread.filled_by(blocs.size, blocs.size >= rows_for_cores, at => {
    bloc = blocs[at]
    change = shift.change(at)
    [
      bloc.name(),
      "{bloc.weight}",
      if bloc.origins.is_empty() { "new" } else { power_cell(shift.before, at) },
      power_cell(shift.after, at),
      change?.signed_percent_text() else "-",
      "{shift.after.counts[at]}",
      shift.after.share(at)?.exact_text() else "-",
      change?.exact_text() else "-",
    ].list()
  }))

  unicode.format_table(rows, [:left, :right, :right, :right, :right])
}

fn power_cell(power: Power, member: Int) -> Text {
  require 0 <= member < power.counts.size

  claim (result == "powerless") == (power.counts[member].value() == 0)

  if power.is_powerless(member) { return "powerless" }
  share = power.share(member) else panic("a member with a count has a share")
  share.percent_text()
}
