// Turns the members' counts into shares of power.
import big { Nat }
import ./fraction { Fraction }

pub type Power { pub readonly counts: List<Nat>, pub readonly total: Nat }
  claim @total.value() == @counts.sum(count => count.value())

pub fn Power.of(counts: [Nat]) -> Power {
  claim result.counts == counts

  var total = Nat.zero()
  for count in counts { total = total.add(count) }

  Power { counts, total }
}

pub fn Power.is_powerless(self, member: Int) -> Bool {
  require 0 <= member < @counts.size

  claim result == (@counts[member].value() == 0)

  @counts[member].is_zero()
}

// Returns none if nobody can be decisive.
pub fn Power.share(self, member: Int) -> Fraction? {
  require 0 <= member < @counts.size

  claim (result is not none) == any count in @counts { count.value() > 0 }

  // Each share is a count over the sum of all the counts, so together they're exactly one.
  claim if result is some(share) {
    share.numerator.value() == @counts[member].value()
      and share.denominator.value() == @counts.sum(count => count.value())
  }

  Fraction.of(@counts[member], @total)
}
