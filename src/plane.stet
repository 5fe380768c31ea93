// A table of counts by total weight. Entry t is the number of coalitions that weigh t or less,
// which is the coefficient of x^t in (1 + x^w1)(1 + x^w2)... / (1 - x), for weights w1, w2 and so
// on. So adding a member multiplies the table by 1 + x^w, and taking one out divides it.
//
// The counts are long, so they're held as remainders (see moduli.stet). A plane has every entry's
// remainder by one prime, and needs nothing from the others. So it can have a core to itself, and
// be dropped once it's been read.
//
// A member with no votes would only double every count, so it's left out of the table.
import ./chains
import ./definition { count_for_weight }
import ./estimate { Nanoseconds }
import ./moduli { Residue, sum_mod }
import ./proofs/model { is_table }
import ./proofs/sweeps { Sweep, trail_of }
import ./weights { ProofWeights, Weight }

pub const lanes = 32
const rows = 4
const entries_per_block = 8192

// Light members are divided through a block that fits the nearest cache. A heavier one would find
// too few of its entries there to be worth the visit, and so waits for several blocks.
const entries_per_read = 1 << 14
const heavy_weight = 2048
const blocks_per_heavy_read = 8

// A sweep goes back to each entry until it's a batch's votes behind, so those should fit the cache.
const votes_per_batch = 400_000

// `is_chained` says whether to add members by chains.stet, which never changes an entry.
pub type Plane<R: Residue> {
  pub readonly entries: List<R>,
  pub readonly prime: R,
  is_chained: Bool,
  pub readonly members: ProofWeights,
}
  claim @prime.int() > 1, @entries.size > 0
  claim is_table(@entries, @members, @prime.int())

// Returns the plane for these members, with entries for the totals below `size`. It's quickest if
// the lightest come first, since it only computes entries for half of the votes that it has so far.
pub fn Plane.of<R: Residue>(weights: [Weight], size: Size, prime: R, is_chained: Bool) -> Plane<R> {
  require size > 0, prime.int() > 1

  claim result.members == weights, result.entries.size == size, identical(result.prime, prime)

  light_enough = weights.filter(weight => weight < size)
  var entries = List.filled(size, R.of_int(0)), known: Size = 0
  var next = 0, votes: Size = 0, coalitions = R.of_int(1)
  while next < light_enough.size {
    spec so_far = light_enough[..next]

    invariant 0 <= next <= light_enough.size, entries.size == size, votes == so_far.sum()

    // The entries are right as far as half of the votes so far, rounded up to whole rows.
    invariant known == min(((votes + 1) / 2 + 127) / 128 * 128, size)
    invariant is_table(entries[..known], so_far, prime.int())

    // All of a batch is swept as far as its last member needs, so it's small beside those before.
    batch = first_batch(
      light_enough[next..],
      min(votes / 16, size).clamp(entries_per_block, votes_per_batch),
    )
    needed = min((votes + batch.sum()).ceil_div(2).round_up(rows * lanes), size)
    members: ProofWeights = proof_only(so_far)
    reflect(edit entries[..needed], known, votes, coalitions, prime, members)
    sweep(edit entries[..needed], batch, entries_per_block, prime, is_chained, members)

    for done in 0..batch.size {
      invariant coalitions.int() == model.all_coalitions(next + done, prime.int())

      proof model.coalitions_double(next + done, prime.int())
      coalitions = coalitions.plus(coalitions, prime)
    }

    known = needed
    next += batch.size
    votes += batch.sum()
  }

  reflect(edit entries, known, votes, coalitions, prime, proof_only(light_enough))
  proof model.heavy_members_add_nothing(entries, [], weights, prime.int())
  Plane { entries, prime, is_chained, members: proof_only(weights) }
}

// Adds a member for each weight.
pub fn Plane.multiply(edit self, weights: [Weight]) {
  claim @members == old @members + weights
  claim @entries.size == old @entries.size, identical(@prime, old @prime)

  // A heavier member is in none of the coalitions that the table counts.
  light_enough = weights.filter(weight => weight < @entries.size)
  var next = 0
  while next < light_enough.size {
    batch = first_batch(light_enough[next..], votes_per_batch)
    members: ProofWeights = proof_only(@members + light_enough[..next])
    sweep(edit @entries, batch, entries_per_block, @prime, @is_chained, members)
    next += batch.size
  }

  proof model.heavy_members_add_nothing(@entries, @members, weights, @prime.int())
  @members = proof_only(@members + weights)
}

// Takes out a member of each weight, which the table has to include. A quotient's low entries are
// the table's own, and each later one is what's left after the one `weight` places before it.
//
// This is a sweep the other way. Each member waits until the one before has done with an entry.
pub fn Plane.divide(
  edit self,
  weights: [Weight],
  staying: ProofWeights,
  block_size: Size = entries_per_block,
) {
  require block_size > 0
  proved require is_permutation(@members, staying + weights)

  claim @members == staying, @entries.size == old @entries.size, identical(@prime, old @prime)

  light_enough = weights.filter(weight => weight < @entries.size)
  trail = light_enough.sum(weight => weight.round_up(lanes))
  prove trail == trail_of(light_enough)
  spec whole = Sweep { members: staying, batch: light_enough, origin: 0, prime: @prime.int() }
  proof {
    model.table_ignores_order(@entries, @members, staying + weights, @prime.int())
    model.heavy_members_add_nothing(@entries, staying, weights, @prime.int())
    sweeps.division_starts(whole, @entries, block_size)
  }

  blocks = (@entries.size + trail).ceil_div(block_size)
  for block in 0..blocks {
    spec front = block * block_size

    var start = block * block_size
    for done, weight in light_enough {
      invariant @entries.size == old @entries.size, start == front - trail_of(light_enough[..done])

      spec before = @entries
      low = max(start, weight)
      high = min(start + block_size, @entries.size)
      if low < high {
        subtract_shifted(edit @entries[low - weight..high], weight, @prime)
      }

      proof sweeps.one_less_member(whole, before, @entries, @prime, front, block_size, done)
      start -= weight.round_up(lanes)
    }

    proof sweeps.next_block(whole, @entries, front, block_size)
  }

  proof sweeps.division_ends(whole, @entries, blocks * block_size, block_size)
  @members = staying
}

// Returns the remainder of the number of coalitions that a member of each weight tips, if the
// threshold is the table's size. The table has to include those members. It's quickest if the
// lightest come first.
//
// That's the quotient's last entry, less the one `weight` before it. Those two add up to the
// table's last entry, and dividing as far as them takes only every `weight`th entry.
pub fn Plane.decisive_counts(
  self,
  weights: [Weight],
  block_size: Size = entries_per_read,
) -> List<Int> {
  require block_size > 0

  claim result.size == weights.size
  claim every at, weight in weights {
    if @members.has(weight) {
      result[at] == count_for_weight(@members, @entries.size, weight) % @prime.int()
    }
  }

  // Every division goes through a block before any goes on, so it's loaded only once.
  last = @entries.size - 1
  var divisions = weights.map(weight => Division { weight, next: last % weight, quotient: 0 })
  light = weights.partition_point(weight => weight < heavy_weight)
  whole: ProofOnly<List<R>> = proof_only(@entries)
  for block in 1..@entries.size.ceil_div(block_size) + 1 {
    invariant are_under_way(divisions, weights, @entries)

    so_far = @entries.first_items(block * block_size)
    active = if block % blocks_per_heavy_read == 0 { divisions.size } else { light }
    for at in 0..active { divisions[at].advance(so_far, whole) }
  }

  List.filled_by(weights.size, at => @count_from(divisions[at]))
}

// Finishes a division, and returns the remainder of its member's count.
fn Plane.count_from(self, division: Division) -> Int {
  proved require division.is_under_way(@entries)

  claim if @members.has(division.weight) {
    result == count_for_weight(@members, @entries.size, division.weight) % @prime.int()
  }

  count = 2 * division.finish(@entries) - @entries[@entries.size - 1].int()
  remainder = count.floor_mod(@prime.int())
  proof if @members.has(division.weight) {
    model.reads_the_count(@entries, @members, division.weight, @prime.int(), remainder)
  }

  remainder
}

// A division by 1 + x^weight, of every `weight`th entry. `quotient` is its entry before `next`.
type Division { weight: Weight, next: Size, quotient: Int }

spec fn Division.outcome<R: Residue>(self, entries: [R]) -> Int {
  model.last_quotient(entries, @weight, @next, @quotient)
}

// It will end as it would have from the start.
spec fn Division.is_under_way<R: Residue>(self, entries: [R]) -> Bool {
  @outcome(entries) == model.last_quotient(entries, @weight, (entries.size - 1) % @weight, 0)
}

spec fn are_under_way<R: Residue>(divisions: [Division], weights: [Weight], entries: [R]) -> Bool {
  divisions.size == weights.size and every at in 0..divisions.size {
    divisions[at].weight == weights[at] and divisions[at].is_under_way(entries)
  }
}

// Goes on four entries at a time, while it can.
inline fn Division.advance<R: Residue>(edit self, entries: [R], whole: ProofOnly<List<R>>) {
  proved require entries.is_prefix_of(whole)

  claim @weight == old @weight, @outcome(whole) == (old self).outcome(whole)

  step = @weight
  var next: Int = @next, quotient = @quotient
  while next + 3 * step < entries.size {
    // Going on from here, an entry at a time, would end as it would have before.
    invariant next >= 0, model.last_quotient(whole, step, next, quotient) == @outcome(whole)

    added = entries[next + step].int() + entries[next + 3 * step].int()
    quotient += added - entries[next].int() - entries[next + 2 * step].int()
    next += 4 * step
  }

  (@next, @quotient) = (next, quotient)
}

// Returns the quotient's last entry.
fn Division.finish<R: Residue>(self, entries: [R]) -> Int {
  claim result == @outcome(entries)

  var next: Int = @next, quotient = @quotient
  while next < entries.size {
    quotient = entries[next].int() - quotient
    next += @weight
  }

  quotient
}

// Returns as many of the first members as trail a sweep by at most `room`, but at least one.
fn first_batch(weights: [Weight], room: Size) -> [Weight] {
  claim result.size <= weights.size, result == weights[..result.size]

  (members, _) = members_within(weights, room)
  weights[..max(members, 1)]
}

// Fills in the entries after the first `known`, which have to reach half of the votes. Either a
// coalition weighs t or less, or those outside it weigh less than the votes minus t.
fn reflect<R: Residue>(
  edit entries: [R],
  known: Size,
  votes: Size,
  coalitions: R,
  prime: R,
  members: ProofWeights,
) {
  require known <= entries.size, known == entries.size or 2 * known >= votes
  proved require prime.int() > 0, is_table(entries[..known], members, prime.int())
  proved require votes == members.sum()
  proved require coalitions.int() == model.all_coalitions(members.size, prime.int())

  claim is_table(entries, members, prime.int())

  end = votes.clamp(known, entries.size)
  if known < end {
    (low, high) = (votes - end, votes - known)
    subtract_reversed(edit entries[known..end], entries[..known][low..high], coalitions, prime)
  }

  entries[end..].fill(coalitions)
  prove every total in known..entries.size {
    entries[total].int() == model.entry(members, total, prime.int())
  } by {
    model.entry_by_complement(members, total, prime.int())
  }
}

simd fn subtract_reversed<R: Residue>(edit target: [R], source: [R], from: R, prime: R) {
  require target.size == source.size

  claim every at in 0..target.size {
    identical(target[at], from.minus(source[source.size - 1 - at], prime))
  }

  for at in 0..target.size { target[at] = from.minus(source[source.size - 1 - at], prime) }
}

// Does `add_shifted` for each weight in turn, but in one trip from the end of the plane, so that a
// block is still in the cache when the next member gets to it. Each member trails the one before it
// by at least its own weight, and so only reads entries that that one has finished. Rounding that
// up starts every block at a whole vector.
fn sweep<R: Residue>(
  edit entries: [R],
  batch: [Weight],
  block_size: Size,
  prime: R,
  is_chained: Bool,
  members: ProofWeights,
) {
  require block_size > 0
  proved require prime.int() > 0, is_table(entries, members, prime.int())

  claim is_table(entries, members + batch, prime.int())

  spec whole = Sweep { members, batch, origin: 0, prime: prime.int() }
  trail = batch.sum(weight => weight.round_up(lanes))
  prove trail == trail_of(batch)
  (first_block, blocks) = (-trail.ceil_div(block_size), entries.size.ceil_div(block_size))
  for block in reverse first_block..blocks {
    // Each entry has had added the members that trail the last block by no more than it does.
    invariant whole.is_at(entries, block * block_size)

    spec front = block * block_size
    var start = block * block_size, next = 0
    while next < batch.size {
      invariant 0 <= next <= batch.size, start == front + trail_of(batch[..next])
      invariant whole.has_reached(entries, front, block_size, next)

      spec before = entries

      // A chain needs whole blocks, so it can't start before the plane or run past its end.
      room = if is_chained and start >= 0 { entries.size - block_size - start } else { 0 }
      (count, length) = members_within(batch[next..], room)
      if count > 1 {
        chained = batch[next..next + count]
        proof sweeps.trail_splits(batch, next, next + count)
        proof sweeps.chain_starts(whole, entries, front, block_size, next, next + count)
        part: ProofOnly<Sweep> = proof_only(whole.part(next, next + count, start))
        end = start + length + block_size
        chains.add_members(edit entries[start..end], chained, block_size, prime, part)
        proof sweeps.chain_ends(whole, before, entries, front, block_size, next, next + count)
        start += length
        next += count
      } else {
        weight = batch[next]
        start += weight.round_up(lanes)
        low = max(start, weight)
        high = min(start + block_size, entries.size)
        if low < high { add_shifted(edit entries[low - weight..high], weight, prime) }
        proof sweeps.one_more_member(whole, before, entries, front, block_size, next)
        next += 1
      }
    }

    proof sweeps.block_ends(whole, entries, front, block_size)
  }

  proof sweeps.sweep_ends(whole, entries, first_block * block_size)
}

// Returns how many of the first members trail a sweep by at most `room`, and how far the last does.
fn members_within(weights: [Weight], room: Int) -> (Int, Int) {
  claim 0 <= result.0 <= weights.size, result.1 == trail_of(weights[..result.0])
  claim result.0 == 0 or result.1 <= room

  var length = 0
  for members, weight in weights {
    if length + weight.round_up(lanes) > room { return (members, length) }
    length += weight.round_up(lanes)
  }

  (weights.size, length)
}

// Adds to each entry the one that was `shift` places before it. It works from the end, and loads
// its rows before it stores them, so it only reads entries that it hasn't changed yet.
simd fn add_shifted<R: Residue>(edit entries: [R], shift: Weight, prime: R) {
  claim is_added_from(shift, entries, old entries, shift, prime)

  var end: Size = entries.size
  while end - shift >= rows * lanes {
    invariant is_added_from(end, entries, old entries, shift, prime)

    start = end - rows * lanes
    var sums = [[prime; lanes]; rows]
    for row in reverse 0..rows {
      at = start + row * lanes
      for lane in 0..lanes {
        sums[row][lane] = entries[at + lane].plus(entries[at - shift + lane], prime)
      }
    }

    prove every row in 0..rows {
      every lane in 0..lanes {
        identical(
          sums[row][lane],
          shifted_sum(old entries, start + row * lanes + lane, shift, prime),
        )
      }
    }

    for row in reverse 0..rows {
      invariant is_added_from(start + row * lanes, entries, old entries, shift, prime)

      for lane in 0..lanes { entries[start + row * lanes + lane] = sums[row][lane] }
    }

    end = start
  }

  for at in reverse shift..end { entries[at] = entries[at].plus(entries[at - shift], prime) }
}

spec fn shifted_sum<R: Residue>(entries: [R], at: Int, shift: Size, prime: R) -> R {
  if shift <= at < entries.size { entries[at].plus(entries[at - shift], prime) } else { prime }
}

spec fn is_added_from<R: Residue>(from: Int, now: [R], before: [R], shift: Size, prime: R) -> Bool {
  now.size == before.size and every at in 0..now.size {
    if at >= max(from, shift) {
      identical(now[at], shifted_sum(before, at, shift, prime))
    } else {
      identical(now[at], before[at])
    }
  }
}

// Undoes `add_shifted`. It works from the start, since it needs the entries that it has changed.
simd fn subtract_shifted<R: Residue>(edit entries: [R], shift: Weight, prime: R) {
  claim sweeps.subtracts_shifted(old entries, entries, shift, 0, entries.size, prime)

  var start: Size = shift
  while shift >= lanes and entries.size - start >= lanes {
    var row = [prime; lanes]
    for lane in 0..lanes {
      row[lane] = entries[start + lane].minus(entries[start - shift + lane], prime)
    }

    for lane in 0..lanes { entries[start + lane] = row[lane] }

    start += lanes
  }

  for at in start..entries.size {
    invariant sweeps.subtracts_shifted(old entries, entries, shift, 0, at, prime)

    entries[at] = entries[at].minus(entries[at - shift], prime)
  }
}

// Returns about how long `Plane.of` takes.
pub fn time_to_build(weights: [Weight], size: Size) -> Nanoseconds {
  var time = estimate.fill_entry * F64(size), votes = 0
  for weight in weights.filter(each => each < size) {
    votes += weight
    time += sweep_time(weight) * F64(min(votes / 2, size))
  }

  time
}

// The same for `Plane.divide` and then `Plane.multiply`, which go through all of the plane.
pub fn time_to_change(leaving: [Weight], joining: [Weight], size: Size) -> Nanoseconds {
  leaving.sum(weight => estimate.divide_entry(weight) * F64(max(size - weight, 0)))
    + joining.sum(weight => sweep_time(weight) * F64(max(size - weight, 0)))
}

// The same for `Plane.decisive_counts`.
pub fn time_to_read(weights: [Weight], size: Size) -> Nanoseconds {
  weights.sum(weight => estimate.read_entry * F64(size / weight))
}

// A member's time for each entry. Those in a batch share the cost of loading it.
fn sweep_time(weight: Weight) -> Nanoseconds {
  estimate.add_to_entry
    + estimate.load_entry * F64(min(weight, votes_per_batch)) / F64(votes_per_batch)
}
