// Counts for a few members with huge weights, where a coalition wins with enough votes or with
// enough members. As in halves.stet, each coalition of one half is paired with those of the other,
// its partners. Here its score is the number of them that it loses with, and a member's count is
// the scores of the coalitions that it isn't in, less those of the ones that it's in.
//
// Only the coalitions of about a quarter of the members are ever listed in full. The partners are
// listed a window of votes at a time, which scores the coalitions that are short by that many.
import parallel
import ./ranks { Coalition, Ranks, Row, row_size }

// The number of coalitions that lose has to fit in an Int.
pub const max_members = 63

// Returns each member's count, if a coalition wins with `votes` votes or with `members` members.
// `most_sorted` is the most partners in a window, which never changes a count.
pub fn decisive_counts(
  weights: [Size],
  votes: Size,
  members: Size,
  most_sorted: Size = 1 << 17,
) -> List<Int> {
  require weights.size <= max_members, votes > 0

  (first, second) = (weights[..weights.size / 2], weights[weights.size / 2..])
  by_half = parallel.map([(first, second), (second, first)], ((own, others)) => {
    half_counts(own, others, votes, members, most_sorted)
  })

  by_half[0] + by_half[1]
}

// Walking a half gives the counts of its outer members, so each of its quarters takes that turn.
fn half_counts(
  own: [Size],
  others: [Size],
  votes: Size,
  members: Size,
  most_sorted: Size,
) -> List<Int> {
  (first, second) = (own[..own.size / 2], own[own.size / 2..])
  turns = (Half.of(first, second), Half.of(second, first))

  // The partners are walked many times for each window, so they have fewer outer members.
  walked = max(others.size - 5, 0) / 2
  partners = Half.of(others[..walked], others[walked..])
  edges = [0].list() + partners.window_ends(0, votes, most_sorted)
  by_window = parallel.filled_by(edges.size - 1, at => {
    window = partners.window(edges[at], edges[at + 1])
    turns.0.counts(votes, members, window) + turns.1.counts(votes, members, window)
  })

  List.filled_by(own.size, member => by_window.sum(counts => counts[member]))
}

// A coalition is some of the outer members, joined with one of the inner coalitions. A walk tries
// each choice of the first `left` outer members, once the rest have been chosen.
type Half { outer: List<Size>, inner: Ranks }

fn Half.of(outer: [Size], inner: [Size]) -> Half {
  Half { outer, inner: Ranks.of(ranks.coalitions_of(inner)) }
}

// Counts the partners that are below any number of members, and any number of votes that's over
// `low` and up to `high`.
type Window { low: Int, high: Int, partners: Ranks }

// Divides a range into windows. A window lists no partners at either end, so one that's a single
// vote wide is empty, however many coalitions tie there.
fn Half.window_ends(self, low: Int, high: Int, most_sorted: Size) -> List<Int> {
  listed = @below(@outer.size, high, row_size) - @below(@outer.size, low + 1, row_size)
  if listed <= most_sorted or high - low == 1 { return [high] }
  middle = low + (high - low) / 2
  @window_ends(low, middle, most_sorted) + @window_ends(middle, high, most_sorted)
}

fn Half.window(self, low: Int, high: Int) -> Window {
  var lighter: Row = [0; row_size], listed = List<Coalition>()
  for limit in 0..row_size { lighter[limit] = @below(@outer.size, low + 1, limit) }

  @list(@outer.size, Coalition { votes: 0, members: 0 }, low + 1, high, edit listed)
  Window { low, high, partners: Ranks.of(listed, lighter) }
}

// Returns how many coalitions have fewer than this many votes, and fewer than this many members.
fn Half.below(self, left: Size, votes: Int, members: Int) -> Int {
  if votes <= 0 or members <= 0 { return 0 }
  if left == 0 { return @inner.below(votes, members) }
  @below(left - 1, votes, members) + @below(left - 1, votes - @outer[left - 1], members - 1)
}

// Adds the coalitions that have at least `from` votes and fewer than `to`.
fn Half.list(self, left: Size, chosen: Coalition, from: Int, to: Int, edit found: List<Coalition>) {
  if left == 0 {
    for inner in @run(from - chosen.votes, to - chosen.votes) {
      found.push(inner.joined(chosen.votes, chosen.members))
    }
  } else {
    @list(left - 1, chosen, from, to, edit found)
    @list(left - 1, chosen.joined(@outer[left - 1], 1), from, to, edit found)
  }
}

// Returns the inner coalitions that have at least `from` votes and fewer than `to`.
fn Half.run(self, from: Int, to: Int) -> [Coalition] {
  @inner.coalitions[@inner.rank(from)..@inner.rank(to)]
}

// Returns what a window adds to the count of each outer member.
fn Half.counts(self, votes: Int, members: Int, window: Window) -> List<Int> {
  var counts = List.filled(@outer.size, 0)
  _ = @score(@outer.size, votes, members, window, edit counts)
  counts
}

// Returns the sum of the scores in a window, where `votes` and `members` are what's still needed to
// win. It adds to each member's count the scores without it, less those with it.
fn Half.score(
  self,
  left: Size,
  votes: Int,
  members: Int,
  window: Window,
  edit counts: [Int],
) -> Int {
  if left == 0 {
    return @run(votes - window.high, votes - window.low).sum(inner => {
      window.partners.below(votes - inner.votes, members - inner.members)
    })
  }

  last = left - 1
  without = @score(last, votes, members, window, edit counts)
  joined = @score(last, votes - @outer[last], members - 1, window, edit counts)
  counts[last] += without - joined
  without + joined
}
