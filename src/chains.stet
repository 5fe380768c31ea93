// Adds several members to a plane with the entries held in registers. In a sweep, the entries that
// one member has just finished are the ones that the next adds to its own, so they needn't be
// loaded again. They're moved into line by a shuffle, and every load and store is a whole vector.
//
// That takes AVX-512 and 16-bit entries. Anywhere else it gives the same answers, but slowly.
import ./counts { Weight, lanes }
import ./moduli { Residue }

const rows = 16
pub const entries_per_link = rows * lanes

// Adds each member to one block of `entries`. The first block only supplies the first member, and
// each later one is its member's weight further on, rounded up to a whole vector.
pub simd fn add_members<R: Residue>(
  edit entries: [R],
  batch: [Weight],
  block_size: Size,
  prime: R,
) {
  require block_size % entries_per_link == 0

  var lane_numbers = [u16(0); lanes]
  for lane in 0..lanes { lane_numbers[lane] = u16(lane) }

  for link in reverse 0..block_size / entries_per_link {
    var start: Size = link * entries_per_link, held = [[prime; lanes]; rows + 1]
    load_rows(edit held, 0, rows, entries[start..start + entries_per_link])
    for weight in batch {
      // Rounding the weight up takes the shuffle this far into the row after the held ones.
      excess = u16(-weight & (lanes - 1))
      end = start + entries_per_link
      load_rows(edit held, rows, 1, entries[end..end + lanes])

      var picks = [u16(0); lanes]
      for lane in 0..lanes { picks[lane] = lane_numbers[lane] + excess }

      start += weight + excess
      add_shuffled(edit entries[start..start + entries_per_link], edit held, picks, prime)
    }
  }
}

inline fn load_rows<R: Residue>(
  edit held: [[R; lanes]; rows + 1],
  first: Size,
  count: Size,
  source: [R],
) {
  require first + count <= rows + 1, source.size == count * lanes

  for row in 0..count {
    for lane in 0..lanes { held[first + row][lane] = source[row * lanes + lane] }
  }
}

// Adds to each row of `target` the lanes that `picks` names in its held row and the next, and then
// holds the sums.
inline fn add_shuffled<R: Residue>(
  edit target: [R],
  edit held: [[R; lanes]; rows + 1],
  picks: [u16; lanes],
  prime: R,
) {
  require target.size == entries_per_link

  for row in 0..rows {
    var pair = [prime; 2 * lanes]
    for lane in 0..lanes { pair[lane] = held[row][lane] }
    for lane in 0..lanes { pair[lanes + lane] = held[row + 1][lane] }
    for lane in 0..lanes {
      picked = pair[Int(picks[lane] & (2 * lanes - 1))]
      held[row][lane] = picked.plus(target[row * lanes + lane], prime)
    }

    for lane in 0..lanes { target[row * lanes + lane] = held[row][lane] }
  }
}
