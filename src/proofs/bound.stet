// Why the bound is never too low.
part of bound

proof fn counts_fit_the_losers(weights: [Size], threshold: Int) {
  claim every member in 0..weights.size {
    decisive_count(weights, threshold, member) <= lighter_than(weights, threshold)
  }
}

proof fn counts_fit_the_others(weights: [Size], threshold: Int) {
  claim every member in 0..weights.size {
    decisive_count(weights, threshold, member) <= Int(2).power(weights.size - 1)
  } by {
    at_most_all(weights.without(member), threshold)
  }
}

proof fn at_most_all(weights: [Size], limit: Int) {
  claim lighter_than(weights, limit) <= Int(2).power(weights.size)

  if weights.last() is some(last) {
    at_most_all(weights[..weights.size - 1], limit)
    at_most_all(weights[..weights.size - 1], limit - last)
  }
}

// (255/256)^steps is at most `left` / `one`.
spec fn is_left_after(steps: Int, left: Int) -> Bool {
  0 <= left <= one and Int(255).power(steps) * one <= left * Int(256).power(steps)
}

// count * (255/256)^steps is at most `scaled` / `one`.
spec fn is_under(count: Int, steps: Int, scaled: Int) -> Bool {
  opaque

  count * Int(255).power(steps) * one <= scaled * Int(256).power(steps)
}

// That holds of the coalitions below any limit, for any steps that reach as far as the limit.
spec fn is_bounded(members: [Size], threshold: Int, all_steps: Int, scaled: Int) -> Bool {
  scaled >= 0 and every limit in 1..threshold + 1 {
    every steps in 0..all_steps + 1 {
      if reaches(steps, all_steps, limit, threshold) {
        is_under(lighter_than(members, limit), steps, scaled)
      }
    }
  }
}

spec fn reaches(steps: Int, all_steps: Int, limit: Int, threshold: Int) -> Bool {
  (limit - 1) * all_steps <= steps * threshold
}

proof fn nobody_is_bounded(threshold: Int, all_steps: Int) {
  claim is_bounded([], threshold, all_steps, one)

  prove every steps in 0..all_steps + 1 { is_under(1, steps, one) }
}

proof fn member_is_bounded(
  members: [Size],
  weight: Size,
  threshold: Int,
  all_steps: Int,
  before: Int,
  own_steps: Int,
  left: Int,
  after: Int,
) {
  require threshold > 0, all_steps >= 0, is_bounded(members, threshold, all_steps, before)
  require own_steps >= 0, own_steps * threshold <= all_steps * weight
  require is_left_after(own_steps, left), before * (one + left) <= after * one

  claim is_bounded(members + [weight], threshold, all_steps, after)

  prove every limit in 1..threshold + 1 {
    every steps in 0..all_steps + 1 {
      if reaches(steps, all_steps, limit, threshold) {
        is_under(lighter_than(members + [weight], limit), steps, after)
      }
    }
  } by {
    both_are_under(
      lighter_than(members, limit),
      lighter_than(members, limit - weight),
      steps,
      own_steps,
      left,
      before,
      after,
    )
  }
}

// The coalitions that a member joins have `own_steps` fewer to go than those that it doesn't.
proof fn both_are_under(
  without: Int,
  joined: Int,
  steps: Int,
  own_steps: Int,
  left: Int,
  before: Int,
  after: Int,
) {
  require own_steps >= 0, joined >= 0, before >= 0, is_left_after(own_steps, left)
  require is_under(without, steps, before), before * (one + left) <= after * one
  require joined == 0 or (steps >= own_steps and is_under(joined, steps - own_steps, before))

  claim is_under(without + joined, steps, after)

  if joined > 0 {
    rest = steps - own_steps
    unfold is_under(joined, rest, before)
    product_grows(
      joined * Int(255).power(rest) * one,
      Int(255).power(own_steps) * one,
      before * Int(256).power(rest),
      left * Int(256).power(own_steps),
    )
    power_of_sum(255, rest, own_steps)
    power_of_sum(256, rest, own_steps)
  }
}

proof fn steps_halve() {
  claim Int(256).power(steps_per_halving) <= 2 * Int(255).power(steps_per_halving)
}

proof fn losers_are_bounded(weights: [Size], threshold: Int, halvings: Int, product: Product) {
  require threshold > 0, halvings >= 0

  spec steps = halvings * steps_per_halving

  require is_bounded(weights, threshold, steps, product.scaled())

  claim lighter_than(weights, threshold) <= Int(2).power(halvings + product.exponent + 1)

  losers = lighter_than(weights, threshold)
  (kept, whole) = (Int(255).power(steps), Int(256).power(steps))
  prove reaches(steps, steps, threshold, threshold)
  prove is_under(losers, steps, product.scaled())
  unfold is_under(losers, steps, product.scaled())

  prove whole <= Int(2).power(halvings) * kept by {
    steps_halve()
    (kept_once, whole_once) = (Int(255).power(steps_per_halving), Int(256).power(steps_per_halving))
    power_grows_with_base(whole_once, 2 * kept_once, halvings)
    power_of_product(2, kept_once, halvings)
    power_of_power(255, steps_per_halving, halvings)
    power_of_power(256, steps_per_halving, halvings)
  }

  most = Int(2).power(halvings + product.exponent + 1)
  mul_monotonic(product.mantissa, 2 * one, Int(2).power(product.exponent))
  product_grows(
    product.scaled(),
    whole,
    one * Int(2).power(product.exponent + 1),
    Int(2).power(halvings) * kept,
  )
  power_of_sum(2, halvings, product.exponent + 1)
  multiply_both_sides(most, Int(2).power(halvings) * Int(2).power(product.exponent + 1), kept)
  prove losers * kept <= most * kept
}
