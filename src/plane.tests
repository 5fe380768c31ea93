import big { Nat }
import ./plain

type SmallWeight = Int where 1 <= it <= 40
type SmallSize = Int where 1 <= it <= 80

const test_prime = 65_521

fn plane_of(weights: [Int], size: Size) -> Plane<u16> {
  Plane.of(weights.map(weight => Weight(weight)), size, u16(test_prime), is_chained: false)
}

fn remainder_of(count: Nat, prime: Int = test_prime) -> Int {
  division = count.div_rem(Nat.from_u64(u64(prime))) else panic("a prime isn't zero")
  Int(division.remainder.to_u64() else panic("a remainder is small"))
}

fn plain_plane(weights: [Int], size: Size) -> List<u16> {
  plain.table_of(weights, size).map(count => u16(remainder_of(count)))
}

expect "{plane_of([1, 2, 2], 7).entries}" == "[1, 2, 4, 6, 7, 8, 8]"

test "a table matches the plain one" (weights: List<SmallWeight>, size: SmallSize) {
  members = weights.map(weight => Int(weight))
  expect plane_of(members, size).entries == plain_plane(members, size)
}

// Near the end of this table, every member doubles the counts.
test "counts that need several planes match the plain ones" {
  weights = List.filled(each(47, 48, 49, 96, 150), 1)
  expect plane_of(weights, 160).entries == plain_plane(weights, 160)
}

test "a table that grows over several batches matches one that's whole from the start" {
  disorder = each(0, 901)
  weights = List.filled_by(18, at => Weight(1 + at * at * at + at % 5 * disorder))
  size = each(3000, weights.sum() / 2, weights.sum() / 2 + 1, weights.sum() + 9)
  var whole = plane_of([], size)
  whole.multiply(weights)
  expect Plane.of(weights, size, u16(test_prime), is_chained: each(false, true)).entries
    == whole.entries
}

test "members can be added to a table that already has long counts" {
  weights = List.filled_by(130, at => 1 + at * at % 5)
  var built = plane_of(weights[..70], 200)
  built.multiply(weights[70..].map(weight => Weight(weight)))
  expect built.entries == plain_plane(weights, 200)
}

test "a plane of wide remainders multiplies and divides" {
  prime = 4_294_967_291
  weights = List.filled_by(60, at => 1 + at * at % 37)
  var wide = Plane.of((weights + [3, 50]).map(weight => Weight(weight)), 500, u32(prime), false)
  wide.divide([3, 50], proof_only(weights.map(weight => Size(weight))))
  expect wide.entries == plain.table_of(weights, 500).map(count => u32(remainder_of(count, prime)))
}

test "a batch has as many members as fit, and at least one" {
  expect first_batch([2, 33, 4], 96) == [2, 33]
  expect first_batch([2, 33, 4], 128) == [2, 33, 4]
  expect first_batch([65, 1], 64) == [65]
}

fn check_sweep(batch: [Weight], size: Size, block_size: Size, is_chained: Bool) {
  var swept = List.filled_by(size, at => u16((at * at * 997 + 1) % test_prime))
  var expected = swept.map(entry => Int(entry))
  for weight in batch {
    for at in reverse weight..size { expected[at] += expected[at - weight] }
  }

  sweep(edit swept, batch, block_size, u16(test_prime), is_chained, proof_only([]))
  expect swept == expected.map(entry => u16(entry % test_prime))
}

test "a sweep in blocks matches a pass for each member" (
  weights: List<SmallWeight>,
  size: SmallSize,
  block_size: SmallWeight,
) {
  scale = each(1, 7)
  batch = weights.first_items(15).map(weight => Weight(weight * scale))
  check_sweep(batch, size * scale, block_size * scale, is_chained: false)
}

test "so does one in chains, for every shuffle, and weights shorter and longer than a link" {
  first = each(1, 9, 17, 25)
  batch = List.filled_by(8, at => Weight(first + at + at % 3 * at % 4 * 320))
  check_sweep(batch, 4099, each(1, 2) * chains.entries_per_link, is_chained: true)
}

test "dividing leaves the table of the others" (weights: List<SmallWeight>, size: SmallSize) {
  members = weights.map(weight => Int(weight))
  whole = plane_of(members, size)
  for at, weight in members.first_items(5) {
    var quotient = copy whole
    quotient.divide([weight], proof_only(whole.members.without(at)))
    expect quotient.entries == plain_plane(plain.without(members, at), size)
  }
}

test "long counts divide, by weights on either side of a vector's length" {
  weights = [31, 32, 33] + List.filled_by(150, at => 1 + at % 3)
  at = each(0..6)
  var quotient = plane_of(weights, 320)
  quotient.divide([weights[at]], proof_only(quotient.members.without(at)))
  expect quotient.entries == plain_plane(plain.without(weights, at), 320)
}

test "several members divide out in one trip" (weights: List<SmallWeight>, block_size: SmallSize) {
  leaving = weights.first_items(6).map(weight => 3 * weight)
  var quotient = plane_of(leaving + [2, 45, 170], 300)
  quotient.divide(leaving.map(weight => Weight(weight)), proof_only([2, 45, 170]), block_size)
  expect quotient.entries == plain_plane([2, 45, 170], 300)
}

test "a decisive count matches a recount" {
  weights = [1, 7, 99, 100, 101, 500] + List.filled(110, 2)
  distinct_weights = weights[..7].map(weight => Weight(weight))
  expect plane_of(weights, 101).decisive_counts(distinct_weights, block_size: each(1, 10, 101, 200))
    == List.filled_by(7, at => remainder_of(plain.recount(weights, 101, at)))
}

test "so does that of a heavy member, which is divided several blocks at a time" {
  weights = [3, 700, heavy_weight, heavy_weight + 1, 2500, 3001, 4100]
  threshold = 4 * heavy_weight + 1000
  distinct_weights = weights.map(weight => Weight(weight))
  expect plane_of(weights, threshold).decisive_counts(distinct_weights, block_size: each(100, 1100))
    == plain.enumerate(weights, threshold)
}
