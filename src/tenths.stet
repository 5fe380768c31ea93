// Rounds shares of power to tenths of a percent, so that they add up to 100.0.
//
// Each share is cut down to a whole tenth, and the missing tenths go to the members that lost most.
// But members with equal power have to read the same, so they all get one or none does. That can
// leave no way to reach 100.0, and then the total is as near to it as it can be.
import big { Nat }
import ./power { Power }

const per_whole = 1000

// Returns each member's share in tenths of a percent. They're all 0 if nobody can be decisive.
pub fn round(power: Power) -> List<Int> {
  spec total = power.total.value()
  claim result.size == power.counts.size, total > 0 or result.sum() == 0
  claim every at, figure in result {
    figure >= 0 and (power.counts[at].value() > 0 or figure == 0)
  }

  // Each figure is less than a tenth of a percent away from the exact share.
  claim if total > 0 {
    every at, figure in result {
      -total < figure * total - 1000 * power.counts[at].value() < total
    }
  }

  // A member with more power never reads less, and so those with equal power read the same.
  claim every weak in 0..power.counts.size {
    every strong in 0..power.counts.size {
      if power.counts[weak].value() <= power.counts[strong].value() {
        result[weak] <= result[strong]
      }
    }
  }

  if power.total.is_zero() { return List.filled(power.counts.size, 0) }

  cuts = power.counts.map(count => Cut.of(count, power.total))
  handout = Handout.best(cuts)
  cuts.map(cut => if handout.raises(cut) { cut.tenths + 1 } else { cut.tenths })
}

// A member's share, cut down. What it lost is `lost / total` of a tenth.
data Cut { tenths: Int, lost: Nat }

fn Cut.of(count: Nat, total: Nat) -> Cut {
  claim result.tenths >= 0, result.lost.value() < total.value()
  claim result.tenths * total.value() + result.lost.value() == per_whole * count.value()

  division = count.mul(Nat.from_u64(per_whole)).div_rem(total) else panic("somebody is decisive")
  tenths = division.quotient.to_u64() else panic("a share is at most one")
  Cut { tenths: Int(tenths), lost: division.remainder }
}

fn Cut.is_below(self, other: Cut) -> Bool {
  if @tenths == other.tenths { @lost.compare(other.lost) < 0 } else { @tenths < other.tenths }
}

// A way to give out tenths. For each figure that shares were cut to, `least_losses` has what a
// share must have lost to be raised from it. So no handout can part equal shares, or lift a share
// above a larger one. `lost` is what those that it raises had lost between them.
data Handout { least_losses: Map<Int, Frozen<Nat>>, lost: Nat }

// A share that lost nothing stays, since it would end up a whole tenth too high.
fn Handout.raises(self, cut: Cut) -> Bool {
  not cut.lost.is_zero()
    and @least_losses.get(cut.tenths) is some(least)
    and cut.lost.compare(least) >= 0
}

// Of the handouts that come nearest to the missing tenths, returns the one that makes up for most.
fn Handout.best(cuts: [Cut]) -> Handout {
  var best_by_size = Map.of_pairs([(0, Handout { least_losses: Map(), lost: Nat.zero() })])
  var rising = cuts.filter(cut => not cut.lost.is_zero())
  rising.sort_with(Cut.is_below)
  for alike in rising.chunks_by(cut => cut.tenths) { add_handouts(edit best_by_size, alike) }

  missing = per_whole - cuts.sum(cut => cut.tenths)
  sizes = best_by_size.keys()
  nearest = sizes.min_by(size => ((size - missing).abs(), size)) else panic("there's a size 0")
  best_by_size.get(nearest) else panic("it's one of the keys")
}

// Tries each of the handouts with more and more of these shares, from the largest down. They were
// all cut to the same figure, which is above any that the handouts have. So a new handout wins a
// tie, because the larger share goes first.
fn add_handouts(edit best_by_size: Map<Int, Handout>, alike: [Cut]) {
  earlier = copy best_by_size
  var raised = 0, raised_lost = Nat.zero()
  for _, equals in reverse alike.chunks_by(cut => cut.lost) {
    raised += equals.size
    for cut in equals { raised_lost = raised_lost.add(cut.lost) }

    least = Frozen.of(equals[0].lost)
    for size, handout in earlier {
      lost = handout.lost.add(raised_lost)
      if best_by_size.get(size + raised) is some(rival) and rival.lost.compare(lost) > 0 {
        continue
      }

      var least_losses = copy handout.least_losses
      least_losses[equals[0].tenths] = least
      best_by_size[size + raised] = Handout { least_losses, lost }
    }
  }
}
