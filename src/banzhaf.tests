import ./budgets { ample }
import ./definition
import ./plain

type SmallWeight = Int where 0 <= it <= 12
type Few = List<SmallWeight> where it.size <= 7
type SmallThreshold = Int where 0 <= it <= 50
type Scale = Int where 1 <= it <= 4

fn counted(weights: [Int], threshold: Size) -> Text {
  "{decisive_counts(weights.map(weight => Size(weight)), threshold, ample)}"
}

// The Council of the EEC in 1958, where Luxembourg's vote never mattered.
expect counted([4, 4, 4, 2, 2, 1], 12) == "[10, 10, 10, 6, 6, 0]"

// The UN Security Council, with each veto written as 7 votes.
expect counted(List.filled(5, 7) + List.filled(10, 1), 39)
  == "{List.filled(5, 848) + List.filled(10, 84)}"

expect counted([], 1) == "[]"

test "counts match trying every coalition" (few: Few, scale: Scale, threshold: SmallThreshold) {
  weights = few.map(weight => weight * scale)
  expect counted(weights, threshold) == "{plain.enumerate(weights, threshold)}"
}

test "so do those of every small assembly, at every threshold" {
  choices = [0, 1, 2, 4, 6]
  for code in 0..125 {
    weights = [choices[code % 5], choices[code / 5 % 5], choices[code / 25], 2]
    for threshold in 0..=weights.sum() + 2 {
      expect counted(weights, threshold) == "{plain.enumerate(weights, threshold)}"
    }
  }
}

// This ties the program to the definition that the proofs are about.
fn counts_of_few(few: Few, threshold: SmallThreshold) -> List<Nat> {
  tested claim every member in 0..few.size {
    result[member].value()
      == definition.decisive_count(few.map(weight => Size(weight)), threshold, member)
  }

  decisive_counts(few.map(weight => Size(weight)), threshold, ample)
}

test "counts match the definition" (few: Few, threshold: SmallThreshold) {
  expect counts_of_few(few, threshold).size == few.size
}

test "long counts match a recount, below a majority and above it" {
  weights = List.filled_by(120, at => at * at % 7)
  threshold = each(60, 121, 200)
  found = decisive_counts(weights.map(weight => Size(weight)), threshold, ample)
  for member in 0..4 {
    expect found[member] == plain.recount(weights, threshold, member)
  }
}

test "huge weights need no huge table if they share a unit, or the threshold is near an end" {
  trillion = 1_000_000_000_000
  expect counted([2 * trillion, trillion, trillion], 2 * trillion + 1) == "[3, 1, 1]"
  expect counted([trillion, 1, 1], 2) == "[3, 1, 1]"
  expect counted([trillion, 1, 1], trillion + 1) == "[3, 1, 1]"
}

test "counts after votes move match trying every coalition" (
  few: Few,
  moves: List<(u8, u8, u8)>,
  scale: Scale,
  threshold: SmallThreshold,
) {
  before = few.map(weight => weight * scale)
  var after = before + [0]
  for (from, to, wanted) in moves.first_items(3) {
    votes = min(Int(wanted), after[Int(from) % after.size])
    after[Int(from) % after.size] -= votes
    after[Int(to) % after.size] += votes
  }

  found =
    compare(before.map(weight => Size(weight)), after.map(weight => Size(weight)), threshold, ample)
  expect "{found.before}" == "{plain.enumerate(before, threshold)}"
  expect "{found.after}" == "{plain.enumerate(after, threshold)}"
}

test "long counts after votes move match a fresh count, whether they shrink or grow" {
  many = List.filled_by(150, at => Size(2 + at % 3 * 2))
  fewer = many[60..] + [Size(many[..60].sum() - 1), 1]
  threshold = each(150, 301, 420)
  expect compare(many, fewer, threshold, ample).after == decisive_counts(fewer, threshold, ample)
  expect compare(fewer, many, threshold, ample).after == decisive_counts(many, threshold, ample)
}

// A table for these took gigabytes.
expect counted([50, 2_147_483_647, 1], 1_073_741_850) == "[0, 4, 0]"

test "a few huge weights match trying every coalition" (few: Few, tenths: SmallWeight) {
  before = few.map(weight => weight * weight * 1_000_000_007 + weight % 3) + [5]
  after = before[1..] + [before[0] - before[0] / 3, before[0] / 3]
  threshold = before.sum() * tenths / 10
  found =
    compare(before.map(weight => Size(weight)), after.map(weight => Size(weight)), threshold, ample)
  expect counted(before, threshold) == "{plain.enumerate(before, threshold)}"
  expect "{found.before}" == "{plain.enumerate(before, threshold)}"
  expect "{found.after}" == "{plain.enumerate(after, threshold)}"
}

// Each of these 5 planes takes 600,000 bytes, and the limits have room for 1, 3 and all of them.
test "counts are the same however many planes fit at once" {
  before = List.filled_by(70, at => Size(9000 + at))
  after = before[2..] + [before[0] + before[1]]
  budget = Budget { megabytes: each(1, 2, 3), cores: each(2, 4) }
  expect compare(before, after, 300_000, budget) == compare(before, after, 300_000, ample)
}

// Each member's count is the same either way, so only this can tell.
fn is_shared(before: [Size], after: [Size]) -> Bool {
  shared_table(before, after, before.sum() / 2 + 1) is not none
}

test "a few changes are made in place, and many are counted afresh" {
  members = List.filled_by(300, at => Size(1000 + at * at))
  expect is_shared(members, members[3..] + [Size(members[..3].sum())])
  expect not is_shared(members, members[200..] + [Size(members[..200].sum())])
}
