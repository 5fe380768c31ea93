// Why adding a link is a step of a sweep.
part of chains

spec fn is_sum<R: Residue>(sums: [R], held: Held<R>, target: [R], prime: R) -> Bool {
  sums.size == entries_per_link and target.size == entries_per_link and every row in 0..rows {
    every lane in 0..lanes {
      identical(sums[row * lanes + lane], held[row][lane].plus(target[row * lanes + lane], prime))
    }
  }
}

proof fn link_is_added<R: Residue>(
  held: Held<R>,
  before: [R],
  after: [R],
  start: Int,
  weight: Size,
  prime: R,
) {
  spec end = start + entries_per_link

  require weight <= start, end <= before.size, after.size == before.size
  require every at in 0..before.size { before[at].int() < prime.int() }
  require holds(held, rows, before, start - weight)
  require is_sum(after[start..end], held, before[start..end], prime)
  require every at in 0..after.size { start <= at < end or identical(after[at], before[at]) }

  claim sweeps.adds_shifted(before, after, weight, start, end, prime.int())

  prove every at in start..end {
    after[at].int() == sum_mod(before[at].int(), before[at - weight].int(), prime.int())
  } by {
    (row, lane) = ((at - start) / lanes, (at - start) % lanes)
    prove identical(held[row][lane], before[at - weight])
  }
}
