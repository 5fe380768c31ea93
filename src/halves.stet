// Counts for a few members with huge weights, where nearly all of a table would be totals that no
// coalition has. It pairs up the coalitions of one half of the members with those of the other.
//
// A member's count is the winning coalitions that it's in, less those that it isn't in, and the
// losing ones give the same with the sign changed. So each coalition of its own half gets a score:
// the partners in the other half that it wins with, less those that it loses with. That gives the
// counts of the whole half at once, twice over. The totals are taken a small range at a time.
part proofs/halves

import parallel
import ./coalitions { Coalitions, Cut, Tally, Total, count_below }
import ./definition { coalition_count, count_for_weight, lighter_than }
import ./proofs/scoring { Scoring }
import ./weights { Weight }

const max_members = 2 * coalitions.max_members  // Their coalitions' count has to fit in an Int.

// A table of up to this many entries is quick to build, however few the members are.
const modest_table_size = 1 << 22

// A larger one takes over 128 MB on each core, and pairing needs next to none.
const affordable_table_size = 1 << 26

// Pairing goes through the coalitions of half of the members. Each takes very roughly as long as
// this many entries of a table.
const entries_per_coalition = 4

// Whether the table would take too much memory, or is slow and far larger than the halves.
pub fn is_better(members: Size, table_size: Size) -> Bool {
  if members > max_members or table_size <= modest_table_size { return false }
  table_size > affordable_table_size or table_size > entries_per_coalition << (members / 2)
}

// How the work is divided, which never changes a count.
pub data Grain {
  least_job: Size = 1 << 16,    // Fewer coalitions than this aren't shared between cores.
  most_sorted: Size = 1 << 12,  // The most partners that are sorted at once.
  most_cells: Size = 1 << 17,   // The widest range whose totals each get a cell.
}

const lanes = 16
const jobs_per_half = 8

// Sorting costs about as much for each coalition as this many cells do.
const cells_per_coalition = 32

// Returns the number of coalitions that each member tips, in the order of `weights`.
pub fn decisive_counts(weights: [Weight], threshold: Size, grain: Grain = Grain {}) -> List<Int> {
  require weights.size <= max_members

  claim result.size == weights.size
  claim every member, weight in weights {
    result[member] == count_for_weight(weights, threshold, weight)
  }

  (first, second) = (weights[..weights.size / 2], weights[weights.size / 2..])
  by_half = parallel.map([(first, second), (second, first)], ((own, others)) => {
    Pairing.new(own, others, threshold, grain).decisive_counts()
  })

  proof halves_join(weights, threshold, first.size, by_half[0], by_half[1])
  by_half[0] + by_half[1]
}

// A partner's total here is what it needs from `own` to win: the threshold, less its votes.
type Pairing {
  own: Coalitions,
  partners: Coalitions,
  own_votes: Int,
  kind: ThresholdKind,
  grain: Grain,
  threshold: ProofOnly<Size>,
}
  claim @own.outer.offset == 0, @own_votes == @own.weights().sum()
  claim @partners.outer.offset == @threshold - @partners.weights().sum()
  claim if @kind is not :other {
    @threshold + tie_threshold(@kind, @threshold) == @own_votes + @partners.weights().sum() + 1
  }

spec fn tie_threshold(kind: ThresholdKind, threshold: Int) -> Int {
  if kind is :majority_with_ties { threshold + 1 } else { threshold }
}

// How the totals in a range are scored.
spec fn Pairing.scores(self, from: Int, to: Int) -> Scoring {
  Scoring {
    others: @partners.weights(),
    threshold: @threshold,
    tie_threshold: tie_threshold(@kind, @threshold),
    from,
    to,
  }
}

// Under a majority rule, a coalition's score is the opposite of its complement's, so only the
// lighter of the two is scored. If the votes can be split evenly, a tie has to score nothing. That
// averages the thresholds on either side of it, which give the same counts.
type ThresholdKind = majority | majority_with_ties | other

table kind_of(excess_of_twice_threshold: Int) -> ThresholdKind {
  1    => :majority
  0    => :majority_with_ties
  else => :other
}

type Score = Int where -(1 << coalitions.max_members) <= it <= 1 << coalitions.max_members

// Divides both halves' coalitions at the same total.
type Edge { total: Int, own: Cut, partners: Cut }

spec fn Pairing.has_edge(self, edge: Edge) -> Bool {
  @own.has_cut(edge.own)
    and @partners.has_cut(edge.partners)
    and edge.own.total == edge.total
    and edge.partners.total == edge.total
}

spec fn Pairing.has_range(self, low: Edge, high: Edge) -> Bool {
  @has_edge(low) and @has_edge(high) and low.total <= high.total
}

// The tally has the score of each of the half's own coalitions in this range, and no others.
spec fn Pairing.has_scored(self, tally: Tally, from: Int, to: Int) -> Bool {
  from <= to and tally.scores == @scores(from, to) and @own.has_tally(tally)
}

fn Pairing.new(own: [Weight], others: [Weight], threshold: Size, grain: Grain) -> Pairing {
  claim result.own.weights() == own, result.partners.weights() == others
  claim result.threshold == threshold

  // A partner's votes are all of its half's, less those of the coalition that it leaves out.
  partners = Coalitions.of(others, threshold - others.sum())
  kind = kind_of(2 * threshold - own.sum() - others.sum())
  Pairing {
    own: Coalitions.of(own, 0),
    partners,
    own_votes: own.sum(),
    kind,
    grain,
    threshold: proof_only(threshold),
  }
}

fn Pairing.decisive_counts(self) -> List<Int> {
  claim are_counts(result, @own.weights(), @partners.weights(), @threshold)

  (own_bottom, own_top) = @own.outermost_cuts()
  (partners_bottom, partners_top) = @partners.outermost_cuts()
  bottom = Edge { total: Int.min_value(), own: own_bottom, partners: partners_bottom }
  top = Edge { total: Int.max_value(), own: own_top, partners: partners_top }
  low = @edge(0, bottom, top)
  (end, copies) = if @kind is :other { (@own_votes + 1, 2) } else { (@own_votes.ceil_div(2), 1) }
  high = @edge(end, low, top)

  job_size = max(coalitions_between(low, high) / jobs_per_half, @grain.least_job)
  edges = [low].list() + @job_ends(low, high, job_size)
  margins = parallel.filled_by(edges.size - 1, job => @margins(edges[job], edges[job + 1]))
  prove every job in 0..margins.size {
    @has_margins(margins[job], edges[job].total, edges[job + 1].total)
  }

  prove every member, weight in @own.weights() {
    margins.sum(of_job => of_job[member])
      == copies * count_for_weight(@own.weights() + @partners.weights(), @threshold, weight)
  } by {
    jobs_add_up(self, edges, margins, member, margins.size)
    margin_is_the_count(self, member)
  }

  List.filled_by(margins[0].size, member => margins.sum(of_job => of_job[member]) / copies)
}

fn Pairing.margins(self, low: Edge, high: Edge) -> List<Int> {
  proved require @has_range(low, high)

  claim @has_margins(result, low.total, high.total)

  var tally = @own.new_tally(proof_only(@scores(low.total, low.total))), cells = List<u32>()
  @score(edit tally, edit cells, low, high)
  @own.margins(tally)
}

fn Pairing.edge(self, total: Int, low: Edge, high: Edge) -> Edge {
  proved require @has_range(low, high), low.total <= total <= high.total

  claim @has_edge(result), result.total == total

  Edge {
    total,
    own: @own.cut(total, low.own, high.own),
    partners: @partners.cut(total, low.partners, high.partners),
  }
}

fn Pairing.middle(self, low: Edge, high: Edge) -> Edge {
  proved require @has_range(low, high)

  claim @has_range(low, result), @has_range(result, high)

  @edge(low.total + (high.total - low.total) / 2, low, high)
}

fn coalitions_between(low: Edge, high: Edge) -> Int {
  high.own.lighter - low.own.lighter + high.partners.lighter - low.partners.lighter
}

fn Pairing.job_ends(self, low: Edge, high: Edge, job_size: Int) -> List<Edge> {
  proved require @has_range(low, high)

  claim result.size > 0 and @divides([low] + result, low.total, high.total)

  if coalitions_between(low, high) <= job_size or high.total - low.total == 1 { return [copy high] }
  middle = @middle(low, high)
  @job_ends(low, middle, job_size) + @job_ends(middle, high, job_size)
}

// Scores the half's own coalitions that are between two edges. `cells` is scratch space.
fn Pairing.score(self, edit tally: Tally, edit cells: List<u32>, low: Edge, high: Edge) {
  proved require @has_range(low, high), @has_scored(tally, tally.scores.from, low.total)

  claim @has_scored(tally, old tally.scores.from, high.total)

  if high.own.lighter == low.own.lighter { return @own.skip(edit tally, low.own, high.own) }

  partners = high.partners.lighter - low.partners.lighter
  width = high.total - low.total
  is_crowded = width / cells_per_coalition <= coalitions_between(low, high)
  if partners == 0 or width == 1 {
    score = @score_of(low.partners.lighter, partners)
    prove every total in low.total..high.total { score == @true_score(total) } by {
      score_by_needs(self, total)
      more_are_below(@partners, low.total, total)
      more_are_below(@partners, total, total + 1)
      more_are_below(@partners, total + 1, high.total)
    }

    @own.add_scores(edit tally, low.own, high.own, _ => score)
  } else if is_crowded and width <= @grain.most_cells and 2 * partners <= u32.max_value() {
    cells.clear()
    cells.grow_to(width.round_up(lanes), 0)
    @score_by_cells(edit tally, edit cells, low, high)
  } else if not is_crowded and partners <= @grain.most_sorted {
    @score_by_sorting(edit tally, low, high)
  } else {
    middle = @middle(low, high)
    @score(edit tally, edit cells, low, middle)
    @score(edit tally, edit cells, middle, high)
  }
}

// Scores a total, given how many partners need less than it, and how many need just that.
fn Pairing.score_of(self, needing_less: Int, needing_all: Int) -> Score {
  claim result == @score_from(needing_less, needing_all)

  tying = if @kind is :majority_with_ties { needing_all } else { 0 }
  winning = needing_less + needing_all - tying
  losing = @partners.count() - needing_less - needing_all
  winning - losing
}

// Takes a zero for each total in the range, and turns it into what that adds to the lowest score.
fn Pairing.score_by_cells(self, edit tally: Tally, edit cells: [u32], low: Edge, high: Edge) {
  proved require @has_range(low, high), @has_scored(tally, tally.scores.from, low.total)
  proved require cells.size >= high.total - low.total, every cell in cells { cell == 0 }

  claim @has_scored(tally, old tally.scores.from, high.total)

  start = Total(low.total)
  @partners.count_totals(edit cells, start, low.partners, high.partners)
  spec needing = cells
  accumulate(edit cells, @kind is :majority_with_ties)
  lowest = @score_of(low.partners.lighter, 0)
  prove every total in low.total..high.total {
    lowest + cells[total - start] == @true_score(total)
  } by {
    score_by_needs(self, total)
    cells_add_up(@partners, needing, start, high.total - start, total - start + 1)
  }

  @own.add_scores(edit tally, low.own, high.own, total => lowest + cells[total - start])
}

// Turns the number of partners that need each total into what they add to its score. That's 2 for
// each that wins, and 1 for each that ties.
simd fn accumulate(edit cells: [u32], has_ties: Bool) {
  require cells.size % lanes == 0

  claim is_accumulated(cells, old cells, cells.size, has_ties)

  tie_mask = if has_ties { u32.max_value() } else { 0 }
  var before = [u32(0); lanes]
  for row in 0..cells.size / lanes {
    spec base = lanes * row

    invariant is_accumulated(cells, old cells, base, has_ties)
    invariant every lane in 0..lanes { before[lane] == sum_before(old cells, base) }

    edit here = cells[lanes * row..lanes * row + lanes]
    var sums = [u32(0); lanes]
    for lane in 0..lanes { sums[lane] = here[lane] }

    add_earlier_lanes(edit sums, 1)
    add_earlier_lanes(edit sums, 2)
    add_earlier_lanes(edit sums, 4)
    prove are_spans(sums, old cells, base, 8)
    add_earlier_lanes(edit sums, 8)
    for lane in 0..lanes { sums[lane] += before[lane] }
    for lane in 0..lanes { before[lane] = sums[lanes - 1] }
    for lane in 0..lanes {
      here[lane] = sums[lane] + sums[lane] - (here[lane] & tie_mask)
    }
  }
}

inline fn add_earlier_lanes(edit sums: [u32; lanes], distance: Size) {
  claim every lane in 0..lanes {
    sums[lane] == (old sums)[lane] + if lane >= distance { (old sums)[lane - distance] } else { 0 }
  }

  var earlier = [u32(0); lanes]
  for lane in 0..lanes {
    earlier[lane] = if lane >= distance { sums[lane - distance] } else { 0 }
  }

  for lane in 0..lanes { sums[lane] += earlier[lane] }
}

fn Pairing.score_by_sorting(self, edit tally: Tally, low: Edge, high: Edge) {
  proved require @has_range(low, high), @has_scored(tally, tally.scores.from, low.total)

  claim @has_scored(tally, old tally.scores.from, high.total)

  var needs = @partners.totals_between(low.partners, high.partners)
  needs.sort_by_int(need => need)
  prove every total in low.total..high.total {
    if @score_among(needs, low.partners.lighter, total) returns score {
      score == @true_score(total)
    }
  } by {
    score_by_needs(self, total)
  }

  @own.add_scores(
    edit tally,
    low.own,
    high.own,
    total => @score_among(needs, low.partners.lighter, total),
  )
}

// Scores a total, given the sorted needs of the partners near it, and how many need less than
// those.
inline fn Pairing.score_among(self, needs: [Int], lighter: Int, total: Int) -> Int {
  spec below = count_below(needs, total)
  claim if needs.is_sorted() {
    result == @score_from(lighter + below, count_below(needs, total + 1) - below)
  }

  less = needs.partition_point(need => need < total)
  is_needed = needs.get(less) == total
  exact = if is_needed { needs[less..].partition_point(need => need == total) } else { 0 }
  proof if needs.is_sorted() {
    coalitions.split_is_the_count(needs, less, total)
    coalitions.split_is_the_count(needs, less + exact, total + 1)
  }

  @score_of(lighter + less, exact)
}
