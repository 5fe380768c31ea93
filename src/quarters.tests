import random
import ./plain

type SmallWeight = Int where 0 <= it <= 12
type Few = List<SmallWeight> where it.size <= 7
type Votes = Int where 1 <= it <= 50
type Needed = Int where 0 <= it <= 9

fn check(weights: [Size], votes: Size, members: Size) {
  expected = plain.enumerate_either(weights, votes, members)
  expect decisive_counts(weights, votes, members) == expected
  expect decisive_counts(weights, votes, members, most_sorted: 2) == expected
}

test "counts match trying every coalition" (few: Few, votes: Votes, members: Needed) {
  check(few.map(weight => Size(weight)), votes, members)
}

test "so do those of more members, whether totals are crowded or far apart" {
  spread = each(3, 500, 1 << 52)
  var generator = random.new(u64(spread))
  weights = List.filled_by(13, _ => Size(generator.below(spread)))
  check(weights, weights.sum() * each(1, 3, 5) / 6, each(3, 7, 11))
}

test "a window is never over its limit, however many coalitions tie" {
  weights = List.filled(6, Size(1_000_000_000))
  half = Half.of(weights, weights)
  edges = [0].list() + half.window_ends(0, 7_000_000_001, 10)
  for at in 1..edges.size {
    expect half.window(edges[at - 1], edges[at]).partners.coalitions.size <= 10
  }
}
