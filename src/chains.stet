// Adds several members to a plane with the entries held in registers. In a sweep, the entries that
// one member has just finished are the ones that the next adds to its own. With AVX-512 they
// needn't be loaded again: a shuffle moves them into line, and every load and store is a whole
// vector.
part proofs/chains

import ./moduli { Residue, sum_mod }
import ./plane { lanes }
import ./proofs/sweeps { Sweep, trail_of }
import ./weights { Weight }

const rows = 16
pub const entries_per_link = rows * lanes

// A link of the chain, and the row after it.
type Held<R> = [[R; lanes]; rows + 1]
type Offset = Int where 0 <= it < lanes

// Adds each member to one block of `entries`. The first block only supplies the first member, and
// each later one is its member's weight further on, rounded up to a whole vector.
pub simd fn add_members<R: Residue>(
  edit entries: [R],
  batch: [Weight],
  block_size: Size,
  prime: R,
  sweep: ProofOnly<Sweep>,
) {
  require block_size % entries_per_link == 0
  proved require sweep.batch == batch, sweep.prime == prime.int(), sweep.prime > 0
  proved require sweep.is_at(entries, block_size)

  claim sweep.is_at(entries, 0)

  for link in reverse 0..block_size / entries_per_link {
    spec front = link * entries_per_link
    var start: Size = link * entries_per_link, held = [[prime; lanes]; rows + 1]
    load_link(edit held, entries[start..start + entries_per_link], 0)
    for done, weight in batch {
      invariant start == front + trail_of(batch[..done])
      invariant holds(held, rows, entries[start..], 0)
      invariant sweep.has_reached(entries, front, entries_per_link, done)

      // Rounding the weight up takes the member this far into the row after the link.
      excess = -weight & (lanes - 1)
      source = entries[start..start + entries_per_link + lanes]
      for lane in 0..lanes { held[rows][lane] = source[entries_per_link + lane] }
      shift_link(edit held, source, excess)

      proof sweeps.trail_splits(batch, done, done + 1)
      spec before = entries
      start += weight + excess
      spec link_held = held
      add_link(edit entries[start..start + entries_per_link], edit held, prime)
      proof {
        link_is_added(link_held, before, entries, start, weight, prime)
        sweeps.one_more_member(sweep, before, entries, front, entries_per_link, done)
      }
    }

    proof sweeps.block_ends(sweep, entries, front, entries_per_link)
  }
}

// The first `count` rows have the entries of `source` from `offset` on.
spec fn holds<R: Residue>(held: Held<R>, count: Int, source: [R], offset: Int) -> Bool {
  0 <= count <= rows + 1
    and offset >= 0
    and offset + count * lanes <= source.size
    and every row in 0..count {
      every lane in 0..lanes {
        identical(held[row][lane], source[offset + row * lanes + lane])
      }
    }
}

inline fn load_link<R: Residue>(edit held: Held<R>, source: [R], offset: Offset) {
  require offset + entries_per_link <= source.size

  claim holds(held, rows, source, offset), identical(held[rows], old held[rows])

  for row in 0..rows {
    for lane in 0..lanes { held[row][lane] = source[offset + row * lanes + lane] }
  }
}

// Moves the link `offset` entries along `source`, all of which it holds.
inline fn shift_link<R: Residue>(edit held: Held<R>, source: [R], offset: Offset) {
  proved require holds(held, rows + 1, source, 0)

  claim same as load_link

  if has_avx512() { shuffle_link(edit held, offset) } else { load_link(edit held, source, offset) }
}

inline fn shuffle_link<R: Residue>(edit held: Held<R>, offset: Offset) {
  claim identical(held[rows], old held[rows])
  claim every row in 0..rows {
    is_shuffle(held[row], old held[row], old held[row + 1], offset)
  }

  var picks = [u16(0); lanes]
  for lane in 0..lanes { picks[lane] = u16(lane) + u16(offset) }

  for row in 0..rows { held[row] = shuffled(held[row], held[row + 1], picks) }
}

spec fn is_shuffle<R: Residue>(
  row: [R; lanes],
  low: [R; lanes],
  high: [R; lanes],
  offset: Offset,
) -> Bool {
  every lane in 0..lanes { identical(row[lane], lane_of(low, high, lane + offset)) }
}

spec fn lane_of<R: Residue>(low: [R; lanes], high: [R; lanes], lane: Int) -> R {
  require 0 <= lane < 2 * lanes

  if lane < lanes { low[lane] } else { high[lane - lanes] }
}

inline fn shuffled<R: Residue>(
  low: [R; lanes],
  high: [R; lanes],
  picks: [u16; lanes],
) -> [R; lanes] {
  proved require every lane in 0..lanes { picks[lane] < 2 * lanes }

  claim every lane in 0..lanes { identical(result[lane], lane_of(low, high, picks[lane])) }

  var pair = [low[0]; 2 * lanes], row = low
  for lane in 0..lanes { pair[lane] = low[lane] }
  for lane in 0..lanes { pair[lanes + lane] = high[lane] }
  for lane in 0..lanes { row[lane] = pair[Int(picks[lane])] }
  row
}

// Adds the link to `target`, and then holds the sums.
inline fn add_link<R: Residue>(edit target: [R], edit held: Held<R>, prime: R) {
  require target.size == entries_per_link

  claim holds(held, rows, target, 0), is_sum(target, old held, old target, prime)

  for row in 0..rows {
    for lane in 0..lanes {
      held[row][lane] = held[row][lane].plus(target[row * lanes + lane], prime)
    }

    for lane in 0..lanes { target[row * lanes + lane] = held[row][lane] }
  }
}
