// Every coalition of up to 31 members, in little memory. The members are divided into an outer and
// an inner group, and a coalition is one of the first's joined with one of the second's. So for
// each outer coalition, those whose totals are in some range are one run of the sorted inner ones.
import ./counts { Weight }

pub const max_members = 31

// Some votes and an offset, neither of which is further from zero than the most votes there can be.
pub type Total = Int where -(1 << 57) <= it <= 1 << 57

// The coalitions of one group, lightest first. Bit i of an item of `members` stands for member i.
pub type Group { pub readonly totals: List<Total>, members: List<u32> }

pub type Coalitions { pub readonly outer: Group, pub readonly inner: Group }

// Divides the coalitions at a total. For each outer one, `ends` has how many inner ones join it to
// weigh less than that, and `lighter` is the sum of those.
pub type Cut { pub readonly ends: List<u32>, pub readonly lighter: Int }

// A number for each coalition, kept only as its sum over each outer and each inner one.
pub data Tally { outer: List<Int>, inner: List<Int> }

// Every total has `offset` added to it.
pub fn Coalitions.of(weights: [Weight], offset: Int) -> Coalitions {
  require weights.size <= max_members

  // The inner group is the larger, so that runs are long.
  outer_size = max(weights.size - 5, 0) / 2
  Coalitions {
    outer: Group.of(weights[..outer_size], offset),
    inner: Group.of(weights[outer_size..], 0),
  }
}

pub fn Coalitions.count(self) -> Int { @outer.totals.size * @inner.totals.size }

// Returns the cut below the lightest coalition, and the one above the heaviest.
pub fn Coalitions.outermost_cuts(self) -> (Cut, Cut) {
  runs = @outer.totals.size
  (
    Cut { ends: List.filled(runs, u32(0)), lighter: 0 },
    Cut { ends: List.filled(runs, u32(@inner.totals.size)), lighter: @count() },
  )
}

// Returns the cut at a total that's between two other cuts.
pub fn Coalitions.cut(self, total: Int, low: Cut, high: Cut) -> Cut {
  var ends = copy low.ends, lighter = 0
  for at, outer in @outer.totals {
    room = total - outer
    run = @inner.totals[low.ends[at]..high.ends[at]]
    ends[at] += u32(run.partition_point(inner => inner < room))
    lighter += ends[at]
  }

  Cut { ends, lighter }
}

// Calls `visit` with the total of each coalition between two cuts, in no particular order.
pub inline fn Coalitions.each_total(self, low: Cut, high: Cut, visit: fn(Int)) {
  for at, outer in @outer.totals {
    for inner in @inner.totals[low.ends[at]..high.ends[at]] { visit(outer + inner) }
  }
}

pub fn Coalitions.new_tally(self) -> Tally {
  Tally { outer: List.filled(@outer.totals.size, 0), inner: List.filled(@inner.totals.size, 0) }
}

// Adds to the tally a score for each coalition between two cuts, which depends only on its total.
pub inline fn Coalitions.add_scores(
  self,
  edit tally: Tally,
  low: Cut,
  high: Cut,
  score_of: fn(Int) -> Int,
) {
  for at, outer in @outer.totals {
    run = @inner.totals[low.ends[at]..high.ends[at]]
    edit inner_scores = tally.inner[low.ends[at]..high.ends[at]]
    var sum = 0
    for place, inner in run {
      score = score_of(outer + inner)
      inner_scores[place] += score
      sum += score
    }

    tally.outer[at] += sum
  }
}

// Returns for each member the scores of the coalitions that it's in, less those of the rest.
pub fn Coalitions.margins(self, tally: Tally) -> List<Int> {
  @outer.margins(tally.outer) + @inner.margins(tally.inner)
}

// Each member doubles the list, by a merge of the coalitions without it and those with it.
fn Group.of(weights: [Weight], offset: Int) -> Group {
  var group = Group { totals: [offset], members: [0] }
  for member, weight in weights {
    size = group.totals.size
    var totals = List.filled(2 * size, Total(0)), members = List.filled(2 * size, u32(0))
    var without = 0, joined = 0
    for at in 0..2 * size {
      if without < size and group.totals[without] < group.totals[joined] + weight {
        (totals[at], members[at]) = (group.totals[without], group.members[without])
        without += 1
      } else {
        totals[at] = group.totals[joined] + weight
        members[at] = group.members[joined] | (u32(1) << member)
        joined += 1
      }
    }

    group = Group { totals, members }
  }

  group
}

// In the order of their bits, the last member's coalitions are the upper half. Adding those to the
// lower half leaves the same problem for the other members.
fn Group.margins(self, scores: [Int]) -> List<Int> {
  var by_members = List.filled(scores.size, 0)
  for at, score in scores { by_members[@members[at]] = score }

  var margins = List.filled(scores.size.trailing_zeros(), 0)
  for member in reverse 0..margins.size {
    half = 1 << member
    var margin = 0
    for at in 0..half {
      margin += by_members[half + at] - by_members[at]
      by_members[at] += by_members[half + at]
    }

    margins[member] = margin
  }

  margins
}
