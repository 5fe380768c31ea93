// Why the blocs' counts before a change add up to the members'.
part of shift

spec fn count_of_blocs(blocs: [Bloc], counts: [Nat]) -> Int {
  blocs.sum(bloc => count_of_all(bloc.origins, counts))
}

proof fn blocs_add_up(blocs: [Bloc], sums: [Nat], counts: [Nat]) {
  require sums.size == blocs.size
  require every at, bloc in blocs { sums[at].value() == count_of_all(bloc.origins, counts) }

  claim sums.sum(sum => sum.value()) == count_of_blocs(blocs, counts)

  if blocs.size > 0 {
    blocs_add_up(blocs[..blocs.size - 1], sums[..blocs.size - 1], counts)
  }
}

proof fn last_in_bloc(members: [Size], counts: [Nat], last: Size) {
  require last < counts.size

  claim count_of_all(members, counts[..last + 1])
    == count_of_all(members, counts[..last]) + members.count_of(last) * counts[last].value()

  if members.size > 0 { last_in_bloc(members[..members.size - 1], counts, last) }
}

proof fn last_in_blocs(blocs: [Bloc], counts: [Nat], last: Size) {
  require last < counts.size

  claim count_of_blocs(blocs, counts[..last + 1])
    == count_of_blocs(blocs, counts[..last])
      + changes.times_among(blocs, last) * counts[last].value()

  if blocs.last() is some(bloc) {
    others = blocs[..blocs.size - 1]
    last_in_blocs(others, counts, last)
    last_in_bloc(bloc.origins, counts, last)
  }
}

proof fn each_counts_once(blocs: [Bloc], counts: [Nat], members: Size) {
  require changes.has_each_origin(blocs, counts.size), members <= counts.size
  decreases members

  claim count_of_blocs(blocs, counts[..members]) == counts[..members].sum(count => count.value())

  if members > 0 {
    each_counts_once(blocs, counts, Size(members - 1))
    last_in_blocs(blocs, counts, Size(members - 1))
  }
}
