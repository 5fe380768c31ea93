// How long the counts can be, which decides how many primes they need. A member tips only
// coalitions of the others, and only ones that lose. If the threshold is low, those are far fewer
// than all, and Chernoff's bound says how many fewer. It's worked out in whole numbers, rounding up
// at every step, so that it's proved never to be too low.
part proofs/bound

import ./definition { decisive_count, lighter_than }
import ./weights { Weight }

// Returns a power of two that no count is above, as its exponent.
pub fn count_bits(weights: [Weight], threshold: Weight) -> Size {
  claim every member in 0..weights.size {
    decisive_count(weights, threshold, member) <= Int(2).power(result)
  }

  // Any number of halvings gives a true bound, which is more than that number.
  var bits: Size = max(weights.size - 1, 0), halvings: Size = 0
  proof counts_fit_the_others(weights, threshold)
  while halvings < bits {
    proof counts_fit_the_losers(weights, threshold)
    bits = min(bits, losing_bits(weights, threshold, halvings))
    halvings += halvings / 2 + 1
  }

  bits
}

// Fractions are held as multiples of 1 / `one`.
const one = 1 << 28

// A value falls by 1/256 at each step, so this many steps take away just under half of it.
const steps_per_halving = 177

// A member that's further than this adds next to nothing to the bound, and is taken to be this far.
const most_steps = 16 * steps_per_halving

// What's left of a value after each number of steps.
type Decay { left: List<Int> }
  claim every steps, fraction in @left { is_left_after(steps, fraction) }

const decay = Decay.new()

fn Decay.new() -> Decay {
  var fractions = List<Int>(), left = one
  for steps in 0..most_steps + 1 {
    invariant fractions.size == steps, is_left_after(steps, left)

    fractions.push(left)
    left = (left * 255).ceil_div(256)
  }

  Decay { left: fractions }
}

// Bounds the losing coalitions, in bits. The empty one is valued at 2^halvings, and a coalition's
// value falls with its votes, but is still 1 at the threshold. So the sum of all the values, which
// is a product with a factor for each member, is at least the number that lose.
fn losing_bits(weights: [Weight], threshold: Weight, halvings: Size) -> Size {
  claim lighter_than(weights, threshold) <= Int(2).power(result)

  steps_to_threshold = halvings * steps_per_halving
  var product = Product { mantissa: one, exponent: 0 }
  proof nobody_is_bounded(threshold, steps_to_threshold)
  for at, weight in weights {
    // The product bounds the coalitions so far below every limit, and not just the threshold.
    invariant is_bounded(weights[..at], threshold, steps_to_threshold, product.scaled())

    spec before = product.scaled()
    if weight >= threshold { continue }

    exact_steps = steps_to_threshold.mul_div(weight, threshold, :floor) else panic("it's a part")
    steps = min(exact_steps, most_steps)
    left = decay.left[steps]
    product = product.times_one_plus(left)
    proof {
      member_is_bounded(
        weights[..at],
        weight,
        threshold,
        steps_to_threshold,
        before,
        steps,
        left,
        product.scaled(),
      )
    }
  }

  proof losers_are_bounded(weights, threshold, halvings, product)
  halvings + product.exponent + 1
}

// The number mantissa / `one` * 2^exponent.
type Product { mantissa: Int, exponent: Size }
  claim 0 <= @mantissa <= 2 * one

spec fn Product.scaled(self) -> Int { @mantissa * Int(2).power(@exponent) }

fn Product.times_one_plus(self, fraction: Int) -> Product {
  require 0 <= fraction <= one

  claim @scaled() * (one + fraction) <= result.scaled() * one

  proof product_grows(@mantissa, one + fraction, 2 * one, 2 * one)
  mantissa = (@mantissa * (one + fraction)).ceil_div(one)
  proof mul_monotonic(@mantissa * (one + fraction), mantissa * one, Int(2).power(@exponent))
  if mantissa <= 2 * one { return Product { mantissa, exponent: @exponent } }

  Product { mantissa: mantissa.ceil_div(2), exponent: @exponent + 1 }
}
