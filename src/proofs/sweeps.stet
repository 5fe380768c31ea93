// How far a sweep has got, for the proofs in plane.stet and chains.stet. Each member of a batch
// trails the one before it, so partway through, entries have had different numbers of them added.
// Nothing here is built into the program.
import ../plane { lanes }
import ./model { entry }
import ../moduli { Residue, difference_mod, sum_mod }

// Adds `batch` to a table of `members`, or to the part of one that starts at the total `origin`.
pub spec data Sweep { members: List<Size>, batch: List<Size>, origin: Int, prime: Int }

pub spec fn padded(weight: Size) -> Int { (weight + lanes - 1) / lanes * lanes }

// How far the last of these members is behind the front of a sweep.
pub spec fn trail_of(batch: [Size]) -> Int {
  claim result >= 0

  batch.sum(weight => padded(weight))
}

// How many of these members are at most `distance` behind the front.
pub spec fn within(batch: [Size], distance: Int) -> Int {
  claim 0 <= result <= batch.size
  claim if distance < 0 { result == 0 }

  if batch.size == 0 or trail_of(batch) <= distance { return batch.size }
  within(batch[..batch.size - 1], distance)
}

pub proof fn trail_splits(batch: [Size], from: Int, to: Int) {
  require 0 <= from <= to <= batch.size

  claim trail_of(batch[..to]) == trail_of(batch[..from]) + trail_of(batch[from..to])
  claim if to == from + 1 { trail_of(batch[from..to]) == padded(batch[from]) }
}

pub proof fn within_by_trail(batch: [Size], count: Int, distance: Int) {
  require 0 < count <= batch.size

  claim (within(batch, distance) >= count) == (trail_of(batch[..count]) <= distance)

  if count < batch.size { within_by_trail(batch[..batch.size - 1], count, distance) }
}

proof fn within_grows(batch: [Size], near: Int, far: Int) {
  require near <= far

  claim within(batch, near) <= within(batch, far)
}

// What entry `at` is once the first `count` of the batch have been added to it.
pub spec fn Sweep.entry_after(self, count: Int, at: Int) -> Int {
  opaque

  claim if @prime > 0 { 0 <= result < @prime }

  entry(@members + @batch[..count.clamp(0, @batch.size)], @origin + at, @prime)
}

// How many members an entry has had added, if it's `distance` behind the front. The first `done`
// have finished the current block, and the rest are still a block further back.
pub spec fn Sweep.added(self, distance: Int, block_size: Int, done: Int) -> Int {
  max(min(within(@batch, distance), done), within(@batch, distance - block_size))
}

pub spec fn Sweep.has_reached<R: Residue>(
  self,
  entries: [R],
  front: Int,
  block_size: Int,
  done: Int,
) -> Bool {
  every at in 0..entries.size {
    entries[at].int() == @entry_after(@added(at - front, block_size, done), at)
  }
}

// Every member has finished the blocks from `front` on.
pub spec fn Sweep.is_at<R: Residue>(self, entries: [R], front: Int) -> Bool {
  every at in 0..entries.size {
    entries[at].int() == @entry_after(within(@batch, at - front), at)
  }
}

// Each entry from `low` to `high` has had the one `weight` before it added, and the rest are kept.
pub spec fn adds_shifted<R: Residue>(
  before: [R],
  after: [R],
  weight: Int,
  low: Int,
  high: Int,
  prime: Int,
) -> Bool {
  weight >= 0 and after.size == before.size and every at in 0..after.size {
    if max(low, weight) <= at < high {
      after[at].int() == sum_mod(before[at].int(), before[at - weight].int(), prime)
    } else {
      after[at].int() == before[at].int()
    }
  }
}

proof fn next_entry(sweep: Sweep, done: Int, at: Int) {
  require 0 <= done < sweep.batch.size, sweep.prime > 0

  spec weight = sweep.batch[done]
  claim sweep.entry_after(done + 1, at)
    == sum_mod(sweep.entry_after(done, at), sweep.entry_after(done, at - weight), sweep.prime)
  claim if sweep.origin + at < weight { sweep.entry_after(done, at - weight) == 0 }

  model.entry_with(sweep.members + sweep.batch[..done], weight, sweep.origin + at, sweep.prime)
}

// A member's block has had just the members before it added, and so has each entry that it reads.
proof fn block_is_ready(sweep: Sweep, distance: Int, block_size: Int, done: Int) {
  require 0 <= done < sweep.batch.size, block_size > 0

  spec start = trail_of(sweep.batch[..done + 1])
  claim if start <= distance < start + block_size {
    sweep.added(distance, block_size, done) == done
      and sweep.added(distance - sweep.batch[done], block_size, done) == done
      and sweep.added(distance, block_size, done + 1) == done + 1
  } else {
    sweep.added(distance, block_size, done + 1) == sweep.added(distance, block_size, done)
  }

  within_by_trail(sweep.batch, done + 1, distance)
  within_by_trail(sweep.batch, done + 1, distance - block_size)
  within_by_trail(sweep.batch, done + 1, distance - sweep.batch[done] - block_size)
  if done > 0 {
    within_by_trail(sweep.batch, done, distance - sweep.batch[done])
  }
}

pub proof fn one_more_member<R: Residue>(
  sweep: Sweep,
  before: [R],
  after: [R],
  front: Int,
  block_size: Int,
  done: Int,
) {
  require 0 <= done < sweep.batch.size, block_size > 0, sweep.prime > 0
  require sweep.has_reached(before, front, block_size, done)

  spec start = front + trail_of(sweep.batch[..done + 1])

  require sweep.origin == 0 or start >= sweep.batch[done]
  require adds_shifted(before, after, sweep.batch[done], start, start + block_size, sweep.prime)

  claim sweep.has_reached(after, front, block_size, done + 1)

  prove every at in 0..after.size {
    after[at].int() == sweep.entry_after(sweep.added(at - front, block_size, done + 1), at)
  } by {
    block_is_ready(sweep, at - front, block_size, done)
    next_entry(sweep, done, at)
  }
}

pub proof fn block_ends<R: Residue>(sweep: Sweep, entries: [R], front: Int, block_size: Int) {
  require block_size > 0, sweep.has_reached(entries, front, block_size, sweep.batch.size)

  claim sweep.is_at(entries, front)

  prove every at in 0..entries.size {
    entries[at].int() == sweep.entry_after(within(sweep.batch, at - front), at)
  } by {
    within_grows(sweep.batch, at - front - block_size, at - front)
  }
}

pub proof fn sweep_ends<R: Residue>(sweep: Sweep, entries: [R], front: Int) {
  require sweep.origin == 0, front + trail_of(sweep.batch) <= 0, sweep.is_at(entries, front)

  claim model.is_table(entries, sweep.members + sweep.batch, sweep.prime)
}

// The sweep that a chain makes for some of the batch, over the entries from `start` on.
pub spec fn Sweep.part(self, from: Int, to: Int, start: Int) -> Sweep {
  require 0 <= from <= to <= @batch.size

  Sweep {
    members: @members + @batch[..from],
    batch: @batch[from..to],
    origin: @origin + start,
    prime: @prime,
  }
}

proof fn entry_of_part(sweep: Sweep, from: Int, to: Int, start: Int, count: Int, at: Int) {
  require 0 <= from <= to <= sweep.batch.size, 0 <= count <= to - from

  claim sweep.part(from, to, start).entry_after(count, at)
    == sweep.entry_after(from + count, start + at)
}

proof fn within_part(batch: [Size], from: Int, to: Int, distance: Int) {
  require 0 <= from <= to <= batch.size
  decreases to

  claim from + within(batch[from..to], distance - trail_of(batch[..from]))
    == max(from, min(within(batch, distance), to))

  if from < to {
    within_part(batch, from, to - 1, distance)
    within_by_trail(batch, to, distance)
  }
}

// A chain only changes the entries from its first member's source to the end of its last's block.
proof fn added_in_part(sweep: Sweep, from: Int, to: Int, distance: Int, block_size: Int) {
  require 0 <= from < to <= sweep.batch.size, block_size > 0

  spec start = trail_of(sweep.batch[..from])
  spec batch = sweep.batch[from..to]
  claim if start <= distance < start + trail_of(batch) + block_size {
    sweep.added(distance, block_size, from) == from + within(batch, distance - block_size - start)
      and sweep.added(distance, block_size, to) == from + within(batch, distance - start)
  } else {
    sweep.added(distance, block_size, to) == sweep.added(distance, block_size, from)
  }

  within_part(sweep.batch, from, to, distance)
  within_part(sweep.batch, from, to, distance - block_size)
  within_grows(sweep.batch, distance - block_size, distance)
  if from > 0 { within_by_trail(sweep.batch, from, distance) }
}

pub proof fn chain_starts<R: Residue>(
  sweep: Sweep,
  entries: [R],
  front: Int,
  block_size: Int,
  from: Int,
  to: Int,
) {
  require 0 <= from < to <= sweep.batch.size, block_size > 0

  spec start = front + trail_of(sweep.batch[..from])
  spec end = start + trail_of(sweep.batch[from..to]) + block_size
  spec part = sweep.part(from, to, start)

  require 0 <= start, end <= entries.size, sweep.has_reached(entries, front, block_size, from)

  claim part.is_at(entries[start..end], block_size)

  prove every at in 0..end - start {
    entries[start + at].int() == part.entry_after(within(part.batch, at - block_size), at)
  } by {
    added_in_part(sweep, from, to, start + at - front, block_size)
    entry_of_part(sweep, from, to, start, within(part.batch, at - block_size), at)
  }
}

pub proof fn chain_ends<R: Residue>(
  sweep: Sweep,
  before: [R],
  after: [R],
  front: Int,
  block_size: Int,
  from: Int,
  to: Int,
) {
  require 0 <= from < to <= sweep.batch.size, block_size > 0, after.size == before.size

  spec start = front + trail_of(sweep.batch[..from])
  spec end = start + trail_of(sweep.batch[from..to]) + block_size
  spec part = sweep.part(from, to, start)

  require 0 <= start, end <= after.size, sweep.has_reached(before, front, block_size, from)
  require part.is_at(after[start..end], 0)
  require every at in 0..after.size { start <= at < end or identical(after[at], before[at]) }

  claim sweep.has_reached(after, front, block_size, to)

  prove every at in 0..after.size {
    after[at].int() == sweep.entry_after(sweep.added(at - front, block_size, to), at)
  } by {
    added_in_part(sweep, from, to, at - front, block_size)
  }
}

// A division is a sweep the other way. It starts with the table of `members` and `batch`, and takes
// the batch out in order. This is entry `at` once the first `count` have gone.
pub spec fn Sweep.entry_without(self, count: Int, at: Int) -> Int {
  opaque

  claim if @prime > 0 { 0 <= result < @prime }
  claim if at < 0 { result == 0 }

  entry(@members + @batch[count.clamp(0, @batch.size)..], at, @prime)
}

// How many members have left an entry that's `distance` behind the last one that the first has
// left.
pub spec fn gone_within(batch: [Size], distance: Int) -> Int {
  if distance < 0 { 0 } else { min(1 + within(batch, distance), batch.size) }
}

// The first `done` members have finished the block that starts at `front`.
pub spec fn Sweep.gone(self, distance: Int, block_size: Int, done: Int) -> Int {
  max(min(gone_within(@batch, distance + block_size), done), gone_within(@batch, distance))
}

pub spec fn Sweep.has_divided<R: Residue>(
  self,
  entries: [R],
  front: Int,
  block_size: Int,
  done: Int,
) -> Bool {
  every at in 0..entries.size {
    entries[at].int() == @entry_without(@gone(front - 1 - at, block_size, done), at)
  }
}

// Each entry from `low` to `high` has lost the new one `weight` before it, and the rest are kept.
pub spec fn subtracts_shifted<R: Residue>(
  before: [R],
  after: [R],
  weight: Int,
  low: Int,
  high: Int,
  prime: R,
) -> Bool {
  weight > 0 and after.size == before.size and every at in 0..after.size {
    if max(low, weight) <= at < high {
      identical(after[at], before[at].minus(after[at - weight], prime))
    } else {
      identical(after[at], before[at])
    }
  }
}

proof fn entry_of_quotient(sweep: Sweep, done: Int, at: Int) {
  require 0 <= done < sweep.batch.size, sweep.prime > 0

  spec weight = sweep.batch[done]
  claim sweep.entry_without(done + 1, at) == difference_mod(
    sweep.entry_without(done, at),
    sweep.entry_without(done + 1, at - weight),
    sweep.prime,
  )

  others = sweep.members + sweep.batch[done + 1..]
  model.entry_ignores_order(sweep.members + sweep.batch[done..], others + [weight], at, sweep.prime)
  model.entry_with(others, weight, at, sweep.prime)
}

// Just the members before it have left a member's block, and no later one has left what it reads.
proof fn block_is_ready_to_divide(sweep: Sweep, distance: Int, block_size: Int, done: Int) {
  require 0 <= done < sweep.batch.size, block_size > 0

  spec start = trail_of(sweep.batch[..done])
  claim if start - block_size <= distance < start {
    sweep.gone(distance, block_size, done) == done
      and sweep.gone(distance, block_size, done + 1) == done + 1
      and sweep.gone(distance + sweep.batch[done], block_size, done + 1) == done + 1
  } else {
    sweep.gone(distance, block_size, done + 1) == sweep.gone(distance, block_size, done)
  }

  within_by_trail(sweep.batch, done + 1, distance + sweep.batch[done])
  if done > 0 {
    within_by_trail(sweep.batch, done, distance)
    within_by_trail(sweep.batch, done, distance + block_size)
    within_by_trail(sweep.batch, done, distance + sweep.batch[done] + block_size)
  }
}

pub proof fn one_less_member<R: Residue>(
  sweep: Sweep,
  before: [R],
  after: [R],
  prime: R,
  front: Int,
  block_size: Int,
  done: Int,
) {
  require 0 <= done < sweep.batch.size, block_size > 0, sweep.prime > 0, sweep.prime == prime.int()
  require sweep.has_divided(before, front, block_size, done)

  spec start = front - trail_of(sweep.batch[..done])

  require subtracts_shifted(before, after, sweep.batch[done], start, start + block_size, prime)

  claim sweep.has_divided(after, front, block_size, done + 1)

  prove every at in 0..after.size {
    after[at].int() == sweep.entry_without(sweep.gone(front - 1 - at, block_size, done + 1), at)
  } by {
    entry_is_divided(sweep, before, after, prime, front, block_size, done, at)
  }
}

proof fn entry_is_divided<R: Residue>(
  sweep: Sweep,
  before: [R],
  after: [R],
  prime: R,
  front: Int,
  block_size: Int,
  done: Int,
  at: Int,
) {
  require 0 <= done < sweep.batch.size, block_size > 0, sweep.prime > 0, sweep.prime == prime.int()
  require sweep.has_divided(before, front, block_size, done), 0 <= at < after.size

  spec start = front - trail_of(sweep.batch[..done])

  require subtracts_shifted(before, after, sweep.batch[done], start, start + block_size, prime)
  decreases at

  claim after[at].int() == sweep.entry_without(sweep.gone(front - 1 - at, block_size, done + 1), at)

  block_is_ready_to_divide(sweep, front - 1 - at, block_size, done)
  entry_of_quotient(sweep, done, at)
  if at >= sweep.batch[done] {
    entry_is_divided(sweep, before, after, prime, front, block_size, done, at - sweep.batch[done])
  }
}

pub proof fn division_starts<R: Residue>(sweep: Sweep, entries: [R], block_size: Int) {
  require model.is_table(entries, sweep.members + sweep.batch, sweep.prime)

  claim sweep.has_divided(entries, 0, block_size, 0)
}

pub proof fn next_block<R: Residue>(sweep: Sweep, entries: [R], front: Int, block_size: Int) {
  require block_size > 0, sweep.has_divided(entries, front, block_size, sweep.batch.size)

  claim sweep.has_divided(entries, front + block_size, block_size, 0)

  prove every at in 0..entries.size {
    sweep.gone(front - 1 - at, block_size, sweep.batch.size)
      == sweep.gone(front + block_size - 1 - at, block_size, 0)
  } by {
    within_grows(sweep.batch, front - 1 - at, front - 1 - at + block_size)
  }
}

pub proof fn division_ends<R: Residue>(sweep: Sweep, entries: [R], front: Int, block_size: Int) {
  require front >= entries.size + trail_of(sweep.batch)
  require sweep.has_divided(entries, front, block_size, 0)

  claim model.is_table(entries, sweep.members, sweep.prime)
}
