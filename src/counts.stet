// A table of long counts by total weight. Entry t is the number of coalitions that weigh t or
// less, which is the coefficient of x^t in (1 + x^w1)(1 + x^w2)... / (1 - x), for weights w1, w2
// and so on. So adding a member multiplies the table by 1 + x^w, and taking one out divides it.
//
// The counts are written in base 2^48, and stored a digit at a time: plane 0 has the lowest digit
// of every entry, plane 1 the next, and so on. Each digit has a 64-bit word, so it can double many
// times before it has to carry. Until then a plane needs nothing from the others, so it can have a
// core to itself, and adding a member is a plain vector sum.
import big { Nat }

const digit_bits = 48
const digit_mask: u64 = (1 << digit_bits) - 1

// A digit and its carry are below 2^49 together, and each member at most doubles the largest.
const members_per_batch = 64 - (digit_bits + 1)

const lanes = 16
const digits_per_block = 2048

// A member with no votes would only double every count, so it's left out of the table.
pub type Weight = Size where it > 0

// `carries` has what each digit is still owed by the plane below. It's all zeros between calls.
type Plane { digits: List<u64>, carries: List<u16> }

pub type Table { size: Size, planes: List<Plane> }

// Returns the table for no members, with entries for the totals below `size`.
pub fn Table.new(size: Size) -> Table {
  require size > 0

  ones = Plane { digits: List.filled(size, u64(1)), carries: List.filled(size, u16(0)) }
  Table { size, planes: [ones] }
}

// Returns the number of coalitions that weigh `total` or less.
pub fn Table.entry(self, total: Int) -> Nat {
  require 0 <= total < @size

  var bytes = List<u8>()
  for plane in reverse @planes {
    digit = plane.digits[total].be_bytes()
    bytes.extend(digit[8 - digit_bits / 8..])
  }

  Nat.from_bytes(bytes)
}

// Adds a member for each weight.
pub fn Table.multiply(edit self, weights: [Weight]) {
  // A heavier member is in none of the coalitions that the table counts.
  light_enough = weights.filter(weight => weight < @size)
  for batch in light_enough.chunks(members_per_batch) { @multiply_batch(batch) }

  // A carry can cause another, one plane further up.
  while @planes.any(plane => has_carry(plane.carries)) { @multiply_batch([]) }
}

// Takes out a member of this weight, which the table has to include. The quotient's low entries
// are the table's own, and each later one is what's left after the one `weight` places before it.
pub fn Table.divide(edit self, weight: Weight) {
  for total in weight..@size { @subtract_entry(total, total - weight) }
}

// Returns the number of coalitions that a member of this weight tips, if the threshold is the
// table's size. The table has to include that member.
//
// It needs just two entries of the quotient, and they depend only on every `weight`th entry. So it
// divides those in place, and multiplies them back afterward.
pub fn Table.decisive_count(edit self, weight: Weight) -> Nat {
  last = @size - 1
  steps = last / weight
  if steps == 0 { return @entry(last) }

  for step in reverse 0..steps {
    @subtract_entry(last - step * weight, last - (step + 1) * weight)
  }

  count = @entry(last).checked_sub(@entry(last - weight)) else panic("the counts never fall")
  for step in 0..steps { @add_entry(last - step * weight, last - (step + 1) * weight) }

  count
}

fn Table.subtract_entry(edit self, target: Int, source: Int) {
  var borrow: u64 = 0
  for edit plane in @planes {
    difference = plane.digits[target] -% plane.digits[source] -% borrow
    plane.digits[target] = difference & digit_mask
    borrow = difference >> 63
  }

  if borrow != 0 { panic("only a member of the table is divided out") }
}

fn Table.add_entry(edit self, target: Int, source: Int) {
  var carry: u64 = 0
  for edit plane in @planes {
    sum = plane.digits[target] + plane.digits[source] + carry
    plane.digits[target] = sum & digit_mask
    carry = sum >> digit_bits
  }

  if carry != 0 { panic("an entry that's restored fits where it was") }
}

fn Table.multiply_batch(edit self, batch: [Weight]) {
  require batch.size <= members_per_batch

  @planes.parallel_each((_, edit plane) => {
    take_carries(edit plane.digits, plane.carries)
    sweep(edit plane.digits, batch, digits_per_block)
    give_carries(edit plane.digits, edit plane.carries)
  })

  // Each plane's carries move to the one above, and the top plane's may start a new one.
  var carries = List.filled(@size, u16(0))
  for edit plane in @planes { swap(edit plane.carries, edit carries) }
  if has_carry(carries) {
    @planes.push(Plane { digits: List.filled(@size, u64(0)), carries })
  }
}

// Does `add_shifted` for each weight in turn, but in one trip from the end of the plane, so that a
// block is still in the cache when the next member gets to it. Each member trails the one before it
// by its own weight, and so only reads digits that that one has finished.
fn sweep(edit digits: [u64], batch: [Weight], block_size: Size) {
  require block_size > 0

  blocks = (digits.size + batch.sum()).ceil_div(block_size)
  for block in 1..=blocks {
    var start = digits.size - block * block_size
    for weight in batch {
      start += weight
      low = max(start, weight)
      high = min(start + block_size, digits.size)
      if low < high { add_shifted(edit digits[low - weight..high], weight) }
    }
  }
}

// Adds to each digit the one that was `shift` places before it. It works from the end, and loads a
// whole row before it stores it, so it only reads digits that it hasn't changed yet.
//
// The sums never wrap (see `members_per_batch`), and `+%` only saves the test for that.
simd fn add_shifted(edit digits: [u64], shift: Weight) {
  var end: Size = digits.size
  while end - shift >= lanes {
    start = end - lanes
    var row = [u64(0); lanes]
    for lane in 0..lanes {
      row[lane] = digits[start + lane] +% digits[start - shift + lane]
    }

    for lane in 0..lanes { digits[start + lane] = row[lane] }
    end = start
  }

  for at in reverse shift..end { digits[at] += digits[at - shift] }
}

simd fn take_carries(edit digits: [u64], carries: [u16]) {
  require digits.size == carries.size

  for at in 0..digits.size { digits[at] += u64(carries[at]) }
}

simd fn give_carries(edit digits: [u64], edit carries: [u16]) {
  require digits.size == carries.size

  for at in 0..digits.size {
    carries[at] = u16(digits[at] >> digit_bits)
    digits[at] &= digit_mask
  }
}

simd fn has_carry(carries: [u16]) -> Bool { carries.any(carry => carry != 0) }
