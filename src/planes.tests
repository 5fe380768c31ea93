import ./plain

type SmallWeight = Int where 1 <= it <= 40
type SmallThreshold = Int where 1 <= it <= 80

test "no count is above its bound" (members: List<SmallWeight>, threshold: SmallThreshold) {
  weights = members.map(weight => Int(weight))
  bound = Nat.from_u64(1).shl(count_bits(members.map(weight => Weight(weight)), threshold))
  for member in 0..min(weights.size, 3) {
    expect plain.recount(weights, threshold, member).compare(bound) <= 0
  }
}

// The heavy member tips every losing coalition, so no count could be larger.
test "the bound is close, even for a member that wins alone" {
  threshold = each(1, 2, 10, 60, 150, 300, 301)
  weights = [1000] + List.filled(300, 1)
  count = plain.recount(weights, threshold, 0)
  bits = count_bits(weights.map(weight => Weight(weight)), threshold)
  expect count.compare(Nat.from_u64(1).shl(bits)) <= 0
  expect bits <= count.bit_length() + 16
}

test "narrow and wide remainders both give the recounts, through several changes" {
  first = List.filled_by(70, at => 1 + at * at % 7)
  assemblies = [first, first[3..] + [40, 9], first[..50] + [200]]
  as_weights = assemblies.map(weights => weights.map(weight => Weight(weight)))
  found = count_with(as_weights, 100, Moduli.below(each(1 << 16, 1 << 32), 70))
  for at, weights in assemblies {
    for member in [0, 1, weights.size - 1] {
      expect found[at].get(weights[member]) == plain.recount(weights, 100, member)
    }
  }
}
