// Counts for a few members with huge weights, where a coalition wins with enough votes or with
// enough members. As in halves.stet, each coalition of one half is paired with those of the other,
// its partners. Here its score is the number of them that it loses with, and a member's count is
// the scores of the coalitions that it isn't in, less those of the ones that it's in.
//
// Only the coalitions of about a quarter of the members are ever listed in full. The partners are
// listed a window of votes at a time, which scores the coalitions that are short by that many.
part proofs/quarters

import parallel
import ./estimate { Nanoseconds }
import ./proofs/sized { below, either_count }
import ./ranks { Coalition, Exactly, Ranks, Row, count_below, row_size }
import ./weights { ProofWeights }

// The number of coalitions that lose has to fit in an Int.
pub const max_members = 63

// An estimate looks for the coalitions' different totals. Looking for more than these allow would
// take a noticeable part of the time that it's estimating.
const coalitions_per_total_sought = 512
const most_totals_sought = 1 << 15

// An estimate rounds the weights, so that this many parts make up the votes that win.
const rough_totals = 256

// Returns each member's count, if a coalition wins with `votes` votes or with `members` members.
// `most_sorted` is the most partners in a window, which never changes a count.
pub fn decisive_counts(
  weights: [Size],
  votes: Size,
  members: Size,
  most_sorted: Size = 1 << 17,
) -> List<Int> {
  require weights.size <= max_members, votes > 0

  claim result.size == weights.size
  claim every member, count in result { count == either_count(weights, votes, members, member) }

  (first, second) = (weights[..weights.size / 2], weights[weights.size / 2..])
  by_half = parallel.map([(first, second), (second, first)], ((own, others)) => {
    half_counts(own, others, votes, members, most_sorted)
  })

  prove every member in 0..second.size {
    by_half[1][member] == either_count(weights, votes, members, first.size + member)
  } by {
    halves_swap(first, second, member, votes, members)
  }

  by_half[0] + by_half[1]
}

// Walking a half gives the counts of its outer members, so each of its quarters takes that turn.
fn half_counts(
  own: [Size],
  others: [Size],
  votes: Size,
  members: Size,
  most_sorted: Size,
) -> List<Int> {
  require own.size <= ranks.max_members, others.size <= ranks.max_members, votes > 0

  claim result.size == own.size
  claim every member, count in result {
    count == either_count(own + others, votes, members, member)
  }

  (first, second) = (own[..own.size / 2], own[own.size / 2..])
  turns = (Half.of(first, second), Half.of(second, first))

  // The partners are walked many times for each window, so they have fewer outer members.
  walked = max(others.size - 5, 0) / 2
  partners = Half.of(others[..walked], others[walked..])
  edges = [0].list() + partners.window_ends(0, votes, most_sorted)
  by_window = parallel.filled_by(edges.size - 1, at => {
    window = partners.window(edges[at], edges[at + 1])
    found = turns.0.counts(votes, members, window) + turns.1.counts(votes, members, window)
    prove window.span().has_shares(found, own, votes, members)
    found
  })

  spec all = partners.first(walked)
  prove is_permutation(all, others) by { prove others == others[..walked] + others[walked..] }

  prove every member in 0..own.size {
    by_window.sum(found => found.get(member) else 0)
      == either_count(own + others, votes, members, member)
  } by {
    windows_add_up(all, own, edges, by_window, member, votes, members, by_window.size)
    share_is_the_count(all, own, others, member, votes, members)
  }

  List.filled_by(own.size, member => by_window.sum(counts => counts[member]))
}

// A coalition is some of the outer members, joined with one of the inner coalitions. A walk tries
// each choice of the first `left` outer members, once the rest have been chosen.
type Half { outer: List<Size>, inner: Ranks, inner_weights: ProofWeights }
  claim @outer.size + @inner_weights.size <= ranks.max_members
  claim is_permutation(ranks.exactly(@inner.coalitions), ranks.all_of(@inner_weights))
  claim every limit in 0..row_size { @inner.lighter[limit] == 0 }

fn Half.of(outer: [Size], inner: [Size]) -> Half {
  require outer.size + inner.size <= ranks.max_members

  claim result.outer == outer, result.inner_weights == inner

  Half { outer, inner: Ranks.of(ranks.coalitions_of(inner)), inner_weights: proof_only(inner) }
}

// Counts the partners that are below any number of members, and any number of votes that's over
// `low` and up to `high`.
type Window { low: Int, high: Int, partners: Ranks, weights: ProofWeights }
  claim @low < @high
  claim every votes in @low + 1..@high + 1 {
    every members: Int {
      @partners.true_count(votes, members) == below(@weights, votes, members)
    }
  }

// Divides a range into windows. A window lists no partners at either end, so one that's a single
// vote wide is empty, however many coalitions tie there.
fn Half.window_ends(self, low: Int, high: Int, most_sorted: Size) -> List<Int> {
  require low < high

  claim result.last() == high, are_increasing([low] + result)

  listed = @below(@outer.size, high, row_size) - @below(@outer.size, low + 1, row_size)
  if listed <= most_sorted or high - low == 1 { return [high] }
  middle = low + (high - low) / 2
  @window_ends(low, middle, most_sorted) + @window_ends(middle, high, most_sorted)
}

fn Half.window(self, low: Int, high: Int) -> Window {
  require low < high

  claim result.low == low, result.high == high, result.weights == @first(@outer.size)

  var lighter: Row = [0; row_size], listed = List<Coalition>()
  for limit in 0..row_size { lighter[limit] = @below(@outer.size, low + 1, limit) }

  @list(@outer.size, Coalition { votes: 0, members: 0 }, low + 1, high, edit listed)
  spec all = @first(@outer.size)
  partners = Ranks.of(listed, lighter)
  prove every votes in low + 1..high + 1 {
    every members: Int {
      partners.true_count(votes, members) == below(all, votes, members)
    }
  } by {
    if members >= row_size { sized.only_votes_matter(all, low + 1, members) }
  }

  Window { low, high, partners, weights: proof_only(all) }
}

// Returns how many coalitions have fewer than this many votes, and fewer than this many members.
fn Half.below(self, left: Size, votes: Int, members: Int) -> Int {
  require left <= @outer.size

  claim result == below(@first(left), votes, members)

  if votes <= 0 or members <= 0 { return 0 }
  proof ranks.all_are_counted(@inner.coalitions, @inner_weights, votes, members)
  if left == 0 { return @inner.below(votes, members) }
  @below(left - 1, votes, members) + @below(left - 1, votes - @outer[left - 1], members - 1)
}

// Adds the coalitions that have at least `from` votes and fewer than `to`.
fn Half.list(self, left: Size, chosen: Coalition, from: Int, to: Int, edit found: List<Coalition>) {
  require left <= @outer.size, from <= to

  claim every votes in from..to + 1 {
    every members: Int {
      count_below(found, votes, members) - count_below(old found, votes, members)
        == below(@first(left), votes - chosen.votes, members - chosen.members)
          - below(@first(left), from - chosen.votes, members - chosen.members)
    }
  }

  if left == 0 {
    (start, end) = @run(from - chosen.votes, to - chosen.votes)
    run = @inner.coalitions[start..end]
    for at, inner in run {
      invariant every votes in from..to + 1 {
        every members: Int {
          count_below(found, votes, members) - count_below(old found, votes, members)
            == count_below(run[..at], votes - chosen.votes, members - chosen.members)
        }
      }

      found.push(inner.joined(chosen.votes, chosen.members))
    }

    prove every votes in from..to + 1 {
      every members: Int {
        count_below(run, votes - chosen.votes, members - chosen.members)
          == below(@first(0), votes - chosen.votes, members - chosen.members)
            - below(@first(0), from - chosen.votes, members - chosen.members)
      }
    } by {
      run_is_counted(
        self,
        start,
        end,
        from - chosen.votes,
        to - chosen.votes,
        votes - chosen.votes,
        members - chosen.members,
      )
    }
  } else {
    @list(left - 1, chosen, from, to, edit found)
    @list(left - 1, chosen.joined(@outer[left - 1], 1), from, to, edit found)
  }
}

// Returns where the inner coalitions that have at least `from` votes and fewer than `to` start and
// end.
fn Half.run(self, from: Int, to: Int) -> (Size, Size) {
  require from <= to

  claim is_run(@inner.coalitions, result.0, result.1, from, to)

  (@inner.rank(from), @inner.rank(to))
}

// Returns what a window adds to the count of each outer member.
fn Half.counts(self, votes: Int, members: Int, window: Window) -> List<Int> {
  claim result.size == @outer.size
  claim every member, count in result {
    count == window.span().margin(@inner_weights, @outer, member, votes, members)
  }

  var counts = List.filled(@outer.size, 0)
  _ = @score(@outer.size, votes, members, window, edit counts)
  counts
}

// Returns the sum of the scores in a window, where `votes` and `members` are what's still needed to
// win. It adds to each member's count the scores without it, less those with it.
fn Half.score(
  self,
  left: Size,
  votes: Int,
  members: Int,
  window: Window,
  edit counts: [Int],
) -> Int {
  require left <= @outer.size, counts.size == @outer.size

  spec span = window.span()
  claim result == span.over(@first(left), votes, members)
  claim every member in left..counts.size { counts[member] == (old counts)[member] }
  claim every member in 0..left {
    counts[member]
      == (old counts)[member] + span.margin(@inner_weights, @outer[..left], member, votes, members)
  }

  if left == 0 {
    (start, end) = @run(votes - window.high, votes - window.low)
    proof run_is_scored(self, span, start, end, votes, members)
    return window.score(@inner.coalitions[start..end], votes, members)
  }

  last = left - 1
  without = @score(last, votes, members, window, edit counts)
  joined = @score(last, votes - @outer[last], members - 1, window, edit counts)
  counts[last] += without - joined

  without + joined
}

// Returns the sum of the scores of some coalitions, each of which is in the window.
fn Window.score(self, run: [Coalition], votes: Int, members: Int) -> Int {
  proved require every inner in run { @low < votes - inner.votes <= @high }

  claim result == sum_listed(@span(), run, votes, members)

  var sum = 0
  for inner in run {
    sum += @partners.below(votes - inner.votes, members - inner.members)
  }

  sum
}

// Returns about how long `decisive_counts` takes. That goes by the coalitions of each half that are
// short of the votes, and each is quicker if both halves have only a few different totals.
pub fn time_to_count(weights: [Size], votes: Size) -> Nanoseconds {
  require weights.size <= max_members, votes > 0

  halves = [weights[..weights.size / 2], weights[weights.size / 2..]]
  short = halves.sum(half => roughly_short(half, votes))

  most = min(short / coalitions_per_total_sought, most_totals_sought)
  totals = max(count_totals(halves[0], votes, most), count_totals(halves[1], votes, most))
  each_time = if totals > most {
    estimate.pair_among_many_totals
  } else if totals > estimate.few_totals {
    estimate.pair_among_some_totals
  } else {
    estimate.pair_among_few_totals
  }

  F64(short) * each_time
}

// Returns about how many coalitions have fewer than this many votes, from a table of rounded ones.
fn roughly_short(weights: [Size], votes: Size) -> Int {
  var by_total = [0; rough_totals]
  by_total[0] = 1
  for weight in weights.filter(each => each < votes) {
    step = weight.mul_div(by_total.size, votes, :half_even) else panic("it's a part")
    for total in reverse step..by_total.size { by_total[total] += by_total[total - step] }
  }

  by_total.sum()
}

// Counts the coalitions' different totals below `votes`, but stops once there are over `most`.
fn count_totals(weights: [Size], votes: Size, most: Int) -> Size {
  var totals = Set.of([0])
  for weight in weights {
    totals.extend(totals.map(total => total + weight).filter(total => total < votes))
    if totals.size > most { break }
  }

  totals.size
}
