// Counts for a few members with huge weights, where nearly all of a table would be totals that no
// coalition has. It lists the coalitions of each half of the members, and counts pairs of them.
import big { Nat }
import ./counts { Weight }

const max_members = 62  // The count of their coalitions has to fit in an Int.

// A table of up to this many entries is quick to build, however few the members are.
const modest_table_size = 1 << 22

// Whether these lists would be much smaller than a table that's too large to be quick.
pub fn is_better(members: Size, table_size: Size) -> Bool {
  table_size > modest_table_size and members <= max_members and (4 << (members / 2)) < table_size
}

// Returns the number of coalitions that a member of this weight tips. It has to be in `weights`.
pub fn decisive_count(weights: [Weight], threshold: Size, weight: Weight) -> Nat {
  require weights.size <= max_members

  var others = copy weights
  _ = others.remove(weights.find(weight) else panic("the member is one of these"))
  left = sorted_totals(others[..others.size / 2])
  right = sorted_totals(others[others.size / 2..])
  tipped = pairs_below(left, right, threshold) - pairs_below(left, right, threshold - weight)
  Nat.from_u64(u64(tipped))
}

// Returns the weight of each coalition.
fn sorted_totals(weights: [Weight]) -> List<Int> {
  var totals: List<Int> = [0]
  for weight in weights { totals.append(totals.map(total => total + weight)) }
  totals.sort_by_int(total => total)
  totals
}

// As the left total rises, fewer of the right ones fit beside it.
fn pairs_below(left: [Int], right: [Int], limit: Int) -> Int {
  var pairs = 0, fitting = right.size
  for total in left {
    while fitting > 0 and total + right[fitting - 1] >= limit { fitting -= 1 }
    pairs += fitting
  }

  pairs
}
