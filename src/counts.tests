import ./plain

type SmallWeight = Int where 1 <= it <= 40
type SmallSize = Int where 1 <= it <= 80

fn Table.entries(self) -> List<Nat> { List.filled_by(@size, total => @entry(total)) }

fn table_of(weights: [Int], size: Size) -> Table {
  var built = Table.new(size)
  built.multiply(weights.map(weight => Weight(weight)))
  built
}

expect "{table_of([1, 2, 2], 7).entries()}" == "[1, 2, 4, 6, 7, 8, 8]"

test "a table matches the plain one" (weights: List<SmallWeight>, size: SmallSize) {
  members = weights.map(weight => Int(weight))
  expect table_of(members, size).entries() == plain.table_of(members, size)
}

// Near the end of this table, every member doubles the counts, and the carries run furthest.
test "counts that need several planes match the plain ones" {
  weights = List.filled(each(47, 48, 49, 96, 150), 1)
  expect table_of(weights, 160).entries() == plain.table_of(weights, 160)
}

test "members can be added to a table that already has several planes" {
  weights = List.filled_by(130, at => 1 + at * at % 5)
  var built = table_of(weights[..70], 200)
  built.multiply(weights[70..].map(weight => Weight(weight)))
  expect built.entries() == plain.table_of(weights, 200)
}

test "a batch has room for the largest digits and carries" {
  full = Plane { digits: List.filled(64, digit_mask), carries: List.filled(64, u16(0xffff)) }
  var built = Table { size: 64, planes: [full] }
  built.multiply(List.filled(members_per_batch, Weight(1)))
  expect built.entry(63) == Nat.from_u64(digit_mask + 0xffff).shl(members_per_batch)
}

test "a sweep in blocks matches a pass for each member" (
  weights: List<SmallWeight>,
  size: SmallSize,
  block_size: SmallWeight,
) {
  batch = weights.first_items(members_per_batch).map(weight => Weight(weight))
  var swept = List.filled_by(size, at => u64(at * at + 1)), expected = copy swept
  for weight in batch {
    for at in reverse weight..size { expected[at] += expected[at - weight] }
  }

  sweep(edit swept, batch, block_size)
  expect swept == expected
}

test "dividing leaves the table of the others" (weights: List<SmallWeight>, size: SmallSize) {
  members = weights.map(weight => Int(weight))
  whole = table_of(members, size)
  for at, weight in members.first_items(5) {
    var quotient = copy whole
    quotient.divide(weight)
    expect quotient.entries() == plain.table_of(plain.without(members, at), size)
  }
}

test "division borrows across planes" {
  weights = List.filled_by(150, at => 1 + at % 3)
  at = each(0, 1, 2)
  var quotient = table_of(weights, 320)
  quotient.divide(weights[at])
  expect quotient.entries() == plain.table_of(plain.without(weights, at), 320)
}

test "a decisive count matches a recount, and leaves the table as it was" {
  weights = [1, 7, 99, 100, 101, 500] + List.filled(110, 2)
  at = each(0..7)
  var whole = table_of(weights, 101)
  before = whole.entries()
  expect whole.decisive_count(weights[at]) == plain.recount(weights, 101, at)
  expect whole.entries() == before
}
