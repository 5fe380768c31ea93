// Why the windows' scores add up to each member's count.
part of quarters

// The partners, and the shortfalls of votes that one window scores.
spec data Span { partners: List<Size>, low: Int, high: Int }

// The score of a coalition that's short of this many votes and this many members.
spec fn Span.score(self, votes: Int, members: Int) -> Int {
  if @low < votes <= @high { below(@partners, votes, members) } else { 0 }
}

// The sum of the scores of all the coalitions of these members.
spec fn Span.over(self, weights: [Size], votes: Int, members: Int) -> Int {
  last = weights.last() else return @score(votes, members)
  others = weights[..weights.size - 1]
  @over(others, votes, members) + @over(others, votes - last, members - 1)
}

// The scores of the coalitions that an outer member isn't in, less those of the ones that it's in.
spec fn Span.margin(
  self,
  inner: [Size],
  outer: [Size],
  member: Int,
  votes: Int,
  members: Int,
) -> Int {
  require 0 <= member < outer.size

  others = inner + outer.without(member)
  @over(others, votes, members) - @over(others, votes - outer[member], members - 1)
}

// The inner members, and the first `left` of the outer ones.
spec fn Half.first(self, left: Int) -> [Size] {
  require 0 <= left <= @outer.size

  @inner_weights + @outer[..left]
}

spec fn Window.span(self) -> Span { Span { partners: @weights, low: @low, high: @high } }

spec fn are_increasing(edges: [Int]) -> Bool {
  every at in 1..edges.size { edges[at - 1] < edges[at] }
}

spec fn sum_scores(span: Span, listed: [Exactly], votes: Int, members: Int) -> Int {
  listed.sum(each => span.score(votes - each.votes, members - each.members))
}

proof fn all_are_scored(span: Span, weights: [Size], votes: Int, members: Int) {
  claim sum_scores(span, ranks.all_of(weights), votes, members)
    == span.over(weights, votes, members)

  if weights.last() is some(last) {
    others = weights[..weights.size - 1]
    all_are_scored(span, others, votes, members)
    all_are_scored(span, others, votes - last, members - 1)
  }
}

spec fn sum_listed(span: Span, listed: [Coalition], votes: Int, members: Int) -> Int {
  listed.sum(each => span.score(votes - each.votes, members - each.members))
}

// The inner coalitions that are outside a window's run score nothing in it.
proof fn run_is_scored(half: Half, span: Span, start: Int, end: Int, votes: Int, members: Int) {
  spec listed = half.inner.coalitions

  require is_run(listed, start, end, votes - span.high, votes - span.low)

  claim sum_listed(span, listed[start..end], votes, members)
    == span.over(half.inner_weights, votes, members)

  all_are_scored(span, half.inner_weights, votes, members)
  permutation_sum(
    ranks.exactly(listed),
    ranks.all_of(half.inner_weights),
    each => span.score(votes - each.votes, members - each.members),
  )
  prove sum_listed(span, listed, votes, members)
    == sum_scores(span, ranks.exactly(listed), votes, members)
  prove sum_listed(span, listed[end..], votes, members) == 0
}

// The coalitions from `start` to `end` are those that have at least `from` votes and fewer than
// `to`.
spec fn is_run(listed: [Coalition], start: Int, end: Int, from: Int, to: Int) -> Bool {
  0 <= start <= end <= listed.size
    and (every at, each in listed { (at < start) == (each.votes < from) })
    and every at, each in listed { (at < end) == (each.votes < to) }
}

proof fn run_is_counted(
  half: Half,
  start: Int,
  end: Int,
  from: Int,
  to: Int,
  votes: Int,
  members: Int,
) {
  spec listed = half.inner.coalitions

  require is_run(listed, start, end, from, to), from <= votes <= to

  claim count_below(listed[start..end], votes, members)
    == below(half.inner_weights, votes, members) - below(half.inner_weights, from, members)

  ranks.all_are_counted(listed, half.inner_weights, votes, members)
  prove count_below(listed[..start], votes, members) == count_below(listed[..start], from, members)
  prove count_below(listed[start..], from, members) == 0
}

proof fn spans_join(
  partners: [Size],
  weights: [Size],
  low: Int,
  high: Int,
  votes: Int,
  members: Int,
) {
  require 0 <= low <= high

  claim Span { partners, low: 0, high }.over(weights, votes, members)
    == Span { partners, low: 0, high: low }.over(weights, votes, members)
      + Span { partners, low, high }.over(weights, votes, members)

  if weights.last() is some(last) {
    spans_join(partners, weights[..weights.size - 1], low, high, votes, members)
    spans_join(partners, weights[..weights.size - 1], low, high, votes - last, members - 1)
  }
}

proof fn span_covers_all(partners: [Size], weights: [Size], high: Int, votes: Int, members: Int) {
  require votes <= high

  claim Span { partners, low: 0, high }.over(weights, votes, members)
    == below(partners + weights, votes, members)

  if weights.last() is some(last) {
    others = weights[..weights.size - 1]
    span_covers_all(partners, others, high, votes, members)
    span_covers_all(partners, others, high, votes - last, members - 1)
  }
}

// The members that a turn's walk sees without this one, which is outer in that turn.
spec fn rest_of(own: [Size], member: Int) -> [Size] {
  require 0 <= member < own.size

  middle = own.size / 2
  if member < middle {
    own[middle..] + own[..middle].without(member)
  } else {
    own[..middle] + own[middle..].without(member - middle)
  }
}

spec fn Span.share(self, own: [Size], member: Int, votes: Int, members: Int) -> Int {
  require 0 <= member < own.size

  rest = rest_of(own, member)
  @over(rest, votes, members) - @over(rest, votes - own[member], members - 1)
}

spec fn Span.has_shares(self, found: [Int], own: [Size], votes: Int, members: Int) -> Bool {
  found.size == own.size
    and every member in 0..own.size { found[member] == @share(own, member, votes, members) }
}

proof fn windows_add_up(
  partners: [Size],
  own: [Size],
  edges: [Int],
  by_window: [List<Int>],
  member: Int,
  votes: Int,
  members: Int,
  done: Int,
) {
  require 0 <= member < own.size, 0 <= done <= by_window.size, edges.size == by_window.size + 1
  require edges[0] == 0, are_increasing(edges)
  require every at, found in by_window {
    Span { partners, low: edges[at], high: edges[at + 1] }.has_shares(found, own, votes, members)
  }

  decreases done

  claim edges[done] >= 0
  claim by_window[..done].sum(found => found.get(member) else 0)
    == Span { partners, low: 0, high: edges[done] }.share(own, member, votes, members)

  if done > 0 {
    windows_add_up(partners, own, edges, by_window, member, votes, members, done - 1)
  }

  (rest, low) = (rest_of(own, member), edges[max(done - 1, 0)])
  spans_join(partners, rest, low, edges[done], votes, members)
  spans_join(partners, rest, low, edges[done], votes - own[member], members - 1)
}

proof fn share_is_the_count(
  partners: [Size],
  own: [Size],
  others: [Size],
  member: Int,
  votes: Int,
  members: Int,
) {
  require 0 <= member < own.size, is_permutation(partners, others)

  claim Span { partners, low: 0, high: votes }.share(own, member, votes, members)
    == either_count(own + others, votes, members, member)

  (rest, middle) = (rest_of(own, member), own.size / 2)
  span_covers_all(partners, rest, votes, votes, members)

  sized.count_among(own + others, member, partners + rest, votes, members)
}

proof fn halves_swap(first: [Size], second: [Size], member: Int, votes: Int, members: Int) {
  require 0 <= member < second.size

  claim either_count(first + second, votes, members, first.size + member)
    == either_count(second + first, votes, members, member)

  sized.count_among(
    first + second,
    first.size + member,
    second.without(member) + first,
    votes,
    members,
  )
}
