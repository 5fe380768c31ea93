import ./plain

test "narrow and wide remainders both give the recounts, through several changes" {
  first = List.filled_by(70, at => 1 + at * at % 7)
  assemblies = [first, first[3..] + [40, 9], first[..50] + [200]]
  as_weights = assemblies.map(weights => weights.map(weight => Weight(weight)))
  budget = Budget { megabytes: 1, cores: 4 }
  found = count_with(as_weights, 100, Moduli.below(each(1 << 16, 1 << 32), 70), budget)
  for at, weights in assemblies {
    for member in [0, 1, weights.size - 1] {
      expect found[at].get(weights[member]) == plain.recount(weights, 100, member)
    }
  }
}

test "an entry takes 4 bytes if any assembly's counts may have over 45,000 bits, and else 2" {
  (narrow, wide) = (List.filled(45_001, Weight(1)), List.filled(45_002, Weight(1)))
  expect plane_bytes([narrow], 22_501) == 2 * 22_501
  expect plane_bytes([narrow, wide], 22_501) == 4 * 22_501
  expect plane_bytes([wide], 100) == 2 * 100
}
