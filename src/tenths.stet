// Rounds shares of power to tenths of a percent, so that they add up to 100.0.
//
// Each share is cut down to a whole tenth, and the missing tenths go to the members that lost most.
// But equal votes have to show equal power, so members with equal votes all get one or none does.
// That can leave no way to reach 100.0, and then the total is as near to it as it can be.
import big { Nat }
import ./banzhaf
import ./power { Power }

const per_whole = 1000

// Returns each member's share in tenths of a percent. They're all 0 if nobody can be decisive.
pub fn round(weights: [Size], power: Power) -> List<Int> {
  require weights.size == power.counts.size

  spec total = power.total.value()
  claim result.size == weights.size, total > 0 or result.sum() == 0
  claim every at, figure in result {
    figure >= 0 and (power.counts[at].value() > 0 or figure == 0)
  }

  // Each figure is less than a tenth of a percent away from the exact share.
  claim if total > 0 {
    every at, figure in result {
      -total < figure * total - 1000 * power.counts[at].value() < total
    }
  }

  // A member with more power never reads less, and so those with equal power read the same.
  claim every weak in 0..power.counts.size {
    every strong in 0..power.counts.size {
      if power.counts[weak].value() <= power.counts[strong].value() {
        result[weak] <= result[strong]
      }
    }
  }

  // A heavier member never reads less, and so equal ones read the same.
  claim if banzhaf.follows_weight(weights, power.counts) {
    every light in 0..weights.size {
      every heavy in 0..weights.size {
        if weights[light] <= weights[heavy] { result[light] <= result[heavy] }
      }
    }
  }

  if power.total.is_zero() { return List.filled(weights.size, 0) }

  cuts = List.filled_by(weights.size, at => Cut.of(weights[at], power.counts[at], power.total))
  handout = Handout.best(cuts)
  cuts.map(cut => if handout.raises(cut) { cut.tenths + 1 } else { cut.tenths })
}

// A member's share, cut down. What it lost is `lost / total` of a tenth.
data Cut { weight: Size, tenths: Int, lost: Nat }

fn Cut.of(weight: Size, count: Nat, total: Nat) -> Cut {
  claim result.weight == weight, result.tenths >= 0, result.lost.value() < total.value()
  claim result.tenths * total.value() + result.lost.value() == per_whole * count.value()

  division = count.mul(Nat.from_u64(per_whole)).div_rem(total) else panic("somebody is decisive")
  tenths = division.quotient.to_u64() else panic("a share is at most one")
  Cut { weight, tenths: Int(tenths), lost: division.remainder }
}

// A way to give out tenths. For each figure that shares were cut to, `least_weights` has the votes
// that a member needs to be raised from it. So no handout can part equal members, or lift a member
// above a heavier one. `lost` is what those that it raises had lost between them.
data Handout { least_weights: Map<Int, Size>, lost: Nat }

// A share that lost nothing stays, since it would end up a whole tenth too high.
fn Handout.raises(self, cut: Cut) -> Bool {
  not cut.lost.is_zero() and @least_weights.get(cut.tenths) is some(least) and cut.weight >= least
}

// Of the handouts that come nearest to the missing tenths, returns the one that makes up for most.
fn Handout.best(cuts: [Cut]) -> Handout {
  var best_by_size = Map.of_pairs([(0, Handout { least_weights: Map(), lost: Nat.zero() })])
  rising = cuts.filter(cut => not cut.lost.is_zero()).sorted_by(cut => cut.weight)
  for alike in rising.chunks_by(cut => cut.tenths) { add_handouts(edit best_by_size, alike) }

  missing = per_whole - cuts.sum(cut => cut.tenths)
  sizes = best_by_size.keys()
  nearest = sizes.min_by(size => ((size - missing).abs(), size)) else panic("there's a size 0")
  best_by_size.get(nearest) else panic("it's one of the keys")
}

// Tries each of the handouts with more and more of these members, from the heaviest down. They were
// all cut to the same figure, which is above any that the handouts have. So a new handout wins a
// tie, because the larger share goes first.
fn add_handouts(edit best_by_size: Map<Int, Handout>, alike: [Cut]) {
  earlier = copy best_by_size
  var raised = 0, raised_lost = Nat.zero()
  for _, equals in reverse alike.chunks_by(cut => cut.weight) {
    raised += equals.size
    for cut in equals { raised_lost = raised_lost.add(cut.lost) }

    for size, handout in earlier {
      lost = handout.lost.add(raised_lost)
      if best_by_size.get(size + raised) is some(rival) and rival.lost.compare(lost) > 0 {
        continue
      }

      var least_weights = copy handout.least_weights
      least_weights[equals[0].tenths] = equals[0].weight
      best_by_size[size + raised] = Handout { least_weights, lost }
    }
  }
}
