// Lays out what's printed. The exact numbers come last in each row, since they can have hundreds
// of digits.
import big { Nat }
import unicode
import ./banzhaf { Comparison }
import ./changes { Bloc, Change }
import ./fraction { Fraction }
import ./power { Power }
import ./roster { Member, Roster }
import ./spread

// Most of a row's time goes on reducing its fractions, which are short if the members are few.
const rows_for_cores = 100

// Returns the whole output, or fails if one of the changes can't be made.
pub fn text(assembly: Roster, threshold: Size, wanted: [Change]) -> Text {
  if wanted.is_empty() {
    counts = banzhaf.decisive_counts(assembly.weights(), threshold)
    return power_now(assembly, threshold, counts)
  }

  blocs = changes.apply_all(assembly.members, wanted)
  counts = banzhaf.compare(assembly.weights(), blocs.map(bloc => bloc.weight), threshold)
  power_now(assembly, threshold, counts.before)
    + "\nAfter the change:\n\n"
    + change_table(blocs, counts)
}

fn power_now(assembly: Roster, threshold: Size, counts: [Nat]) -> Text {
  members = assembly.members.size.with_noun("member", "members")
  "{members} with {votes_text(assembly.total)}. A coalition wins with {votes_text(threshold)}.\n\n"
    + power_table(assembly.members, assembly.total, Power.of(counts))
}

fn votes_text(votes: Size) -> Text { votes.with_noun("vote", "votes") }

fn power_table(members: [Member], total: Size, power: Power) -> Text {
  var rows: List<List<Text>> = [
    ["Member", "Votes", "% of votes", "% of power", "Decisive in", "Exact share"],
  ]
  rows.append(spread.filled_by(members.size, members.size >= rows_for_cores, at => {
    member = members[at]
    of_votes = Fraction.of(Nat.from_u64(u64(member.weight)), Nat.from_u64(u64(total)))
    [
      member.name,
      "{member.weight}",
      of_votes?.percent_text() else "-",
      power_cell(power, at),
      "{power.counts[at]}",
      power.share(at)?.exact_text() else "-",
    ].list()
  }))

  var lines = unicode.format_table(rows, [:left, :right, :right, :right])
  if power.total.is_zero() {
    lines.add("\nNobody can be decisive, so there are no shares.\n")
  }

  lines
}

// A merged member is compared with what its parts had between them.
fn change_table(blocs: [Bloc], counts: Comparison) -> Text {
  before = Power.of(blocs.map(bloc => Power.of(bloc.origins.map(at => counts.before[at])).total))
  after = Power.of(counts.after)
  var rows: List<List<Text>> = [
    [
      "Member", "Votes", "% before", "% after", "Change", "Decisive in", "Exact share",
      "Exact change",
    ],
  ]
  rows.append(spread.filled_by(blocs.size, blocs.size >= rows_for_cores, at => {
    bloc = blocs[at]
    change = share_change(before, after, at)
    [
      bloc.name(),
      "{bloc.weight}",
      if bloc.origins.is_empty() { "new" } else { power_cell(before, at) },
      power_cell(after, at),
      change?.signed_percent_text() else "-",
      "{after.counts[at]}",
      after.share(at)?.exact_text() else "-",
      change?.exact_text() else "-",
    ].list()
  }))

  unicode.format_table(rows, [:left, :right, :right, :right, :right])
}

fn share_change(before: Power, after: Power, member: Int) -> Fraction? {
  (try after.share(member)).minus(try before.share(member))
}

fn power_cell(power: Power, member: Int) -> Text {
  require 0 <= member < power.counts.size

  claim (result == "powerless") == (power.counts[member].value() == 0)

  if power.is_powerless(member) { return "powerless" }
  share = power.share(member) else panic("a member with a count has a share")
  share.percent_text()
}
