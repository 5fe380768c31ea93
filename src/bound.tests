import big { Nat }
import ./plain

type SmallWeight = Int where 1 <= it <= 40
type SmallThreshold = Int where 1 <= it <= 80

test "no count is above its bound" (members: List<SmallWeight>, threshold: SmallThreshold) {
  weights = members.map(weight => Int(weight))
  bound = Nat.from_u64(1).shl(count_bits(members.map(weight => Weight(weight)), threshold))
  for member in 0..min(weights.size, 3) {
    expect plain.recount(weights, threshold, member).compare(bound) <= 0
  }
}

// The heavy member tips every losing coalition, so no count could be larger.
test "the bound is close, even for a member that wins alone" {
  threshold = each(1, 2, 10, 60, 150, 300, 301)
  weights = [1000] + List.filled(300, 1)
  count = plain.recount(weights, threshold, 0)
  bits = count_bits(weights.map(weight => Weight(weight)), threshold)
  expect count.compare(Nat.from_u64(1).shl(bits)) <= 0
  expect bits <= count.bit_length() + 16
}

// The plain table would be far too large for these, but a common factor changes no count.
test "the bound doesn't depend on how large the votes are" {
  weights = List.filled_by(200, at => 1 + at * at % 11)
  threshold = each(5, 100, 300)
  scale = 1 << 45
  expect count_bits(weights.map(weight => Weight(weight * scale)), threshold * scale)
    == count_bits(weights.map(weight => Weight(weight)), threshold)
}
