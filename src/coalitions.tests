type SmallWeight = Int where 1 <= it <= 12
type Few = List<SmallWeight> where it.size <= 8

fn total_of(weights: [Weight], members: Int) -> Int {
  var total = 0
  for member, weight in weights {
    if (members >> member) % 2 == 1 { total += weight }
  }

  total
}

test "the coalitions between two cuts are those in that range" (few: Few, from: u8, width: u8) {
  weights = few.map(weight => Weight(weight))
  (start, end) = (Int(from) % 40, Int(from) % 40 + Int(width) % 40)
  every_total = List.filled_by(1 << weights.size, members => total_of(weights, members) - 3)

  coalitions = Coalitions.of(weights, -3)
  (bottom, top) = coalitions.outermost_cuts()
  low = coalitions.cut(start, bottom, top)
  found = coalitions.totals_between(low, coalitions.cut(end, low, top))

  expect found.sorted() == every_total.filter(total => start <= total < end).sorted()
  expect low.lighter == every_total.count(total => total < start)
}

test "a margin is the scores with a member, less those without" (few: Few) {
  weights = few.map(weight => Weight(weight))
  var expected = List.filled(weights.size, 0)
  for members in 0..(1 << weights.size) {
    score = total_of(weights, members).pow(2)
    for member in 0..weights.size {
      expected[member] += if (members >> member) % 2 == 1 { score } else { -score }
    }
  }

  coalitions = Coalitions.of(weights, 0)
  (bottom, top) = coalitions.outermost_cuts()

  // The proofs are about the scores that the pairing gives, and a test keeps no such value.
  unused: ProofOnly<Scoring> =
    proof_only(Scoring { others: [], threshold: 0, tie_threshold: 0, from: 0, to: 0 })
  var tally = coalitions.new_tally(unused)
  coalitions.add_scores(edit tally, bottom, top, total => total * total)
  expect coalitions.margins(tally) == expected
}
