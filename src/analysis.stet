// Works out all that a run prints. It makes the changes, refuses the run if its table of counts
// won't fit in memory, and then counts.
import ./banzhaf
import ./changes { Bloc, Change }
import ./double
import ./grid
import ./memory { Budget }
import ./power { Power }
import ./roster { Roster }
import ./rule { Conditions }
import ./shift { Shift }
import ./vote_table

// Each power is from the true counts of its own members, under their own rule.
pub type Analysis {
  pub readonly assembly: Roster,
  pub readonly conditions: Conditions,
  pub readonly power: Power,
  pub readonly changed: Changed?,
}
  claim is_power_of(@assembly.members.map(member => member.weight), @conditions, @power)
  claim if @changed is some(changed) {
    is_power_of(changed.blocs.map(bloc => bloc.weight), @conditions, changed.shift.after)
  }

// The members after the changes, and how their power has moved.
pub data Changed { blocs: List<Bloc>, shift: Shift }

pub spec fn is_power_of(weights: [Size], conditions: Conditions, power: Power) -> Bool {
  double.are_true(power.counts, weights, conditions.among(weights.size))
    and banzhaf.follows_weight(weights, power.counts)
}

// Fails if one of the changes can't be made, or else if the table of counts doesn't fit the budget.
pub fn Analysis.of(
  take assembly: Roster,
  conditions: Conditions,
  wanted: [Change],
  budget: Budget,
) -> Analysis {
  spec members = old assembly.members
  spec weights = members.map(member => member.weight)
  spec rule = conditions.among(members.size)

  // It's of the members, the options and the changes that were given.
  claim if succeeds {
    identical(result.assembly, old assembly)
      and result.conditions == conditions
      and (result.changed is none) == wanted.is_empty()
  }

  claim if succeeds and result.changed is some(changed) {
    any Shift.of(blocs, _) returned shift {
      blocs == changed.blocs and identical(shift, changed.shift)
    }
  }

  claim before Shift.of(blocs, counts) {
    double.are_true(counts.before, weights, rule)
      and double.are_true(
        counts.after,
        blocs.map(bloc => bloc.weight),
        conditions.among(blocs.size),
      )
      and any changes.apply_all(given, made) returned changed {
        given == members and made == wanted and changed == blocs
      }
  }

  claim if fails { changes.apply_all failed _ or Budget.fail_if_short failed _ }

  // A run is refused before it builds any table, and a table is held to the budget that was given.
  claim if fails {
    vote_table.decisive_counts never called and grid.decisive_counts never called
  }

  claim before vote_table.decisive_counts(_, _, given) { given == budget }
  claim before grid.decisive_counts(_, _, _, given) { given == budget }

  // By votes alone, the only tables are those of vote_table.stet, which limits their size.
  claim if conditions.min_members is none and conditions.min_blockers is none {
    grid.decisive_counts never called
  }

  // Room is asked for just the table that would be built.
  claim before Budget.fail_if_short(given, bytes) {
    given == budget
      and if wanted.is_empty() {
        double.bytes_to_count(weights, rule) returned bytes
      } else {
        any changes.apply_all(_, _) returned blocs {
          double.bytes_to_compare(
            weights,
            blocs.map(bloc => bloc.weight),
            conditions,
          ) returned bytes
        }
      }
  }

  before = assembly.weights()
  if wanted.is_empty() {
    rule_before = conditions.among(before.size)
    budget.fail_if_short(double.bytes_to_count(before, rule_before))
    counts = double.decisive_counts(before, rule_before, budget)
    return Analysis { assembly, conditions, power: Power.of(counts), changed: none }
  }

  blocs = changes.apply_all(assembly.members, wanted)
  after = blocs.map(bloc => bloc.weight)
  budget.fail_if_short(double.bytes_to_compare(before, after, conditions))
  counts = double.compare(before, after, conditions, budget)
  (power, shift) = (Power.of(counts.before), Shift.of(blocs, counts))
  Analysis { assembly, conditions, power, changed: Changed { blocs, shift } }
}
