import ./budgets { ample }
import ./plain

type SmallWeight = Int where 0 <= it <= 12
type Few = List<SmallWeight> where it.size <= 7
type Votes = Int where 0 <= it <= 50
type Members = Int where 0 <= it <= 9
type Scale = Int where 1 <= it <= 4

test "counts match trying every coalition" (
  few: Few,
  scale: Scale,
  votes: Votes,
  members: Members,
) {
  weights = few.map(weight => Size(weight * scale))
  expected = plain.enumerate_either(weights, votes, members)
  expect "{Either { votes, members }.decisive_counts(weights, ample)}" == "{expected}"
}

test "there's no grid if the votes or the members never matter" {
  weights: List<Size> = [20, 50, 0, 30]
  expect Either { votes: 80, members: 3 }.way(weights) is :by_grid(_)
  expect Either { votes: 81, members: 3 }.way(weights) == :by_members
  expect Either { votes: 80, members: 5 }.way(weights) == :by_votes
}

test "a grid has a column for each unit of the votes" {
  weights = List.filled_by(70, at => Size(at * 1000))
  expect Either { votes: 100_001, members: 30 }.bytes_to_count(weights) == 2 * 101 * 30
}

test "members with no votes don't stop a few others from being paired" {
  weights = List.filled_by(62, at => Size((1 << 40) + at)) + List.filled(500, Size(0))
  expect Either { votes: 1 << 45, members: 300 }.way(weights) == :by_quarters
  expect Either { votes: 1 << 45, members: 300 }.way(weights + [1]) is :by_grid(_)
}

// Member i has `scale` * i * i + i votes.
fn squares(members: Size, scale: Int) -> List<Size> {
  List.filled_by(members, at => Size(scale * (at + 1) * (at + 1) + at + 1))
}

fn way_of_majority(weights: [Size]) -> Way {
  Either { votes: weights.sum() / 2 + 1, members: weights.size / 2 + 1 }.way(weights)
}

// slow/waits.py times these.
test "members aren't paired for minutes where a grid takes seconds" {
  expect way_of_majority(squares(62, 450)) is :by_grid(_)
  expect way_of_majority(squares(52, 650) + List.filled(20, Size(0))) is :by_grid(_)
}

type Voters = Int where 60 <= it <= 63
type Voteless = Int where 0 <= it <= 40
type Scatter = Int where 100 <= it <= 600

// Pairing these takes minutes, and a grid of up to 2 GB takes under one.
test "nor are any that are nearly too many" (voters: Voters, voteless: Voteless, scale: Scatter) {
  weights = squares(voters, scale) + List.filled(voteless, Size(0))
  if (weights.sum() / 2 + 1) * (weights.size / 2 + 1) <= 1 << 30 {
    expect way_of_majority(weights) is :by_grid(_)
  }
}

test "members are still paired if that's quicker, or if a grid wouldn't fit the default memory" {
  // These have few different totals, then few coalitions that lose, and then 4.8 GB of grid.
  expect way_of_majority(List.filled_by(62, at => Size(1_300_000 + at % 2))) == :by_quarters
  expect Either { votes: 40_000_000, members: 30 }.way(squares(62, 20_000)) == :by_quarters
  expect way_of_majority(squares(62, 1850)) == :by_quarters
  expect way_of_majority(squares(62, 1600)) is :by_grid(_)
}

test "a rule about a few members needs no grid, unless going through them would take too long" {
  weights = squares(each(60, 100), 1 << 30)
  expect Either { votes: weights.max() else 0, members: each(2, 4, 7) }.way(weights) == :by_small
  expect Either { votes: 1 << 44, members: 12 }.way(squares(100, 1 << 30)) is :by_grid(_)
}
