// Lays out what's printed. The exact numbers come last in each row, since they can have hundreds
// of digits.
import big { Nat }
import unicode
import ./banzhaf
import ./changes { Bloc, Change }
import ./fraction { Fraction }
import ./memory { Budget }
import ./planes
import ./power { Power }
import ./roster { Member, Roster }
import ./shift { Shift }
import ./spread

// Most of a row's time goes on reducing its fractions, which are short if the members are few.
const rows_for_cores = 100

// Returns the whole output, or fails if one of the changes can't be made, or else if the table of
// counts doesn't fit the budget.
pub fn text(assembly: Roster, threshold: Size, wanted: [Change], budget: Budget) -> Text {
  spec weights = assembly.members.map(member => member.weight)

  // Each table is laid out from the true counts of its own members, at this threshold.
  claim before power_now(shown, needed, counts) {
    shown.members == assembly.members
      and needed == threshold
      and banzhaf.are_true(counts, weights, threshold)
  }

  claim before Shift.of(blocs, counts) {
    banzhaf.are_true(counts.before, weights, threshold)
      and banzhaf.are_true(counts.after, blocs.map(bloc => bloc.weight), threshold)
      and any changes.apply_all(members, made) returned changed {
        members == assembly.members and made == wanted and changed == blocs
      }
  }

  // What was counted is what's laid out, and no table is left out.
  claim before power_table(members, total, power) {
    members == assembly.members
      and total == assembly.total
      and banzhaf.are_true(power.counts, weights, threshold)
  }

  claim before change_table(shown, shift) {
    any Shift.of(blocs, _) returned compared { blocs == shown and identical(compared, shift) }
  }

  claim if succeeds {
    power_table called and (wanted.is_empty() or change_table called)
  }

  claim if fails { changes.apply_all failed _ or Budget.fail_if_short failed _ }

  // A run is refused before it builds any table, and a table is held to the budget that was given.
  claim if fails { planes.decisive_counts never called }
  claim before planes.decisive_counts(_, _, given) { given == budget }

  // Room is asked for just the table that would be built.
  claim before Budget.fail_if_short(given, bytes) {
    given == budget
      and if wanted.is_empty() {
        banzhaf.bytes_to_count(weights, threshold) returned bytes
      } else {
        any changes.apply_all(_, _) returned blocs {
          banzhaf.bytes_to_compare(
            weights,
            blocs.map(bloc => bloc.weight),
            threshold,
          ) returned bytes
        }
      }
  }

  before = assembly.weights()
  if wanted.is_empty() {
    budget.fail_if_short(banzhaf.bytes_to_count(before, threshold))
    counts = banzhaf.decisive_counts(before, threshold, budget)
    return power_now(assembly, threshold, counts)
  }

  blocs = changes.apply_all(assembly.members, wanted)
  after = blocs.map(bloc => bloc.weight)
  budget.fail_if_short(banzhaf.bytes_to_compare(before, after, threshold))
  counts = banzhaf.compare(before, after, threshold, budget)
  power_now(assembly, threshold, counts.before)
    + "\nAfter the change:\n\n"
    + change_table(blocs, Shift.of(blocs, counts))
}

fn power_now(assembly: Roster, threshold: Size, counts: [Nat]) -> Text {
  members = assembly.members.size.with_noun("member", "members")
  "{members} with {votes_text(assembly.total)}. A coalition wins with {votes_text(threshold)}.\n\n"
    + power_table(assembly.members, assembly.total, Power.of(counts))
}

fn votes_text(votes: Size) -> Text { votes.with_noun("vote", "votes") }

fn power_table(members: [Member], total: Size, power: Power) -> Text {
  var rows: List<List<Text>> = [
    ["Member", "Votes", "% of votes", "% of power", "Decisive in", "Exact share"],
  ]
  rows.append(spread.filled_by(members.size, members.size >= rows_for_cores, at => {
    member = members[at]
    of_votes = Fraction.of(Nat.from_u64(u64(member.weight)), Nat.from_u64(u64(total)))
    [
      member.name,
      "{member.weight}",
      of_votes?.percent_text() else "-",
      power_cell(power, at),
      "{power.counts[at]}",
      power.share(at)?.exact_text() else "-",
    ].list()
  }))

  var lines = unicode.format_table(rows, [:left, :right, :right, :right])
  if power.total.is_zero() {
    lines.add("\nNobody can be decisive, so there are no shares.\n")
  }

  lines
}

fn change_table(blocs: [Bloc], shift: Shift) -> Text {
  var rows: List<List<Text>> = [
    [
      "Member", "Votes", "% before", "% after", "Change", "Decisive in", "Exact share",
      "Exact change",
    ],
  ]
  rows.append(spread.filled_by(blocs.size, blocs.size >= rows_for_cores, at => {
    bloc = blocs[at]
    change = shift.change(at)
    [
      bloc.name(),
      "{bloc.weight}",
      if bloc.origins.is_empty() { "new" } else { power_cell(shift.before, at) },
      power_cell(shift.after, at),
      change?.signed_percent_text() else "-",
      "{shift.after.counts[at]}",
      shift.after.share(at)?.exact_text() else "-",
      change?.exact_text() else "-",
    ].list()
  }))

  unicode.format_table(rows, [:left, :right, :right, :right, :right])
}

fn power_cell(power: Power, member: Int) -> Text {
  require 0 <= member < power.counts.size

  claim (result == "powerless") == (power.counts[member].value() == 0)

  if power.is_powerless(member) { return "powerless" }
  share = power.share(member) else panic("a member with a count has a share")
  share.percent_text()
}
