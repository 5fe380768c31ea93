// Compares each bloc's power after the changes with what its parts had between them before.
part proofs/shift

import big { Nat }
import ./banzhaf { Comparison }
import ./changes { Bloc }
import ./fraction { Fraction }
import ./power { Power }

// Both have an item for each bloc.
pub type Shift { pub readonly before: Power, pub readonly after: Power }

pub fn Shift.of(blocs: [Bloc], counts: Comparison) -> Shift {
  proved require changes.has_each_origin(blocs, counts.before.size)

  claim result.after.counts == counts.after

  // The counts are over the same total as in the first table, so a bloc's share is its parts' sum.
  claim result.before.counts.size == blocs.size
  claim every at, bloc in blocs {
    result.before.counts[at].value() == count_of_all(bloc.origins, counts.before)
  }

  claim result.before.total.value() == counts.before.sum(count => count.value())

  before = blocs.map(bloc => add_counts(bloc.origins, counts.before))
  proof {
    blocs_add_up(blocs, before, counts.before)
    each_counts_once(blocs, counts.before, counts.before.size)
  }

  Shift { before: Power.of(before), after: Power.of(counts.after) }
}

// Returns a bloc's share after, less its share before. That's none if either has no shares.
pub fn Shift.change(self, bloc: Int) -> Fraction? {
  require 0 <= bloc < @before.counts.size, bloc < @after.counts.size

  spec had_of = @before.total.value()
  spec has_of = @after.total.value()
  claim (result is not none) == (had_of > 0 and has_of > 0)
  claim if result is some(change) {
    change.numerator.value()
        == @after.counts[bloc].value() * had_of - @before.counts[bloc].value() * has_of
      and change.denominator.value() == has_of * had_of
  }

  (try @after.share(bloc)).minus(try @before.share(bloc))
}

fn add_counts(members: [Size], counts: [Nat]) -> Nat {
  claim result.value() == count_of_all(members, counts)

  var sum = Nat.zero()
  for member in members { sum = sum.add(counts[member]) }

  sum
}

pub spec fn count_of_all(members: [Size], counts: [Nat]) -> Int {
  members.sum(member => if member < counts.size { counts[member].value() } else { 0 })
}
