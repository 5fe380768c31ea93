// Slow and obvious versions, which share no code with the program.
import big { Nat }

// Returns how many coalitions weigh each total below `size`, or less.
pub fn table_of(weights: [Int], size: Size) -> List<Nat> {
  var exactly = List.filled(size, Nat.zero())
  if size > 0 { exactly[0] = Nat.from_u64(1) }
  for weight in weights {
    before = copy exactly
    for total in weight..size { exactly[total] = before[total].add(before[total - weight]) }
  }

  var so_far = Nat.zero(), at_most = List<Nat>()
  for count in exactly {
    so_far = so_far.add(count)
    at_most.push(so_far)
  }

  at_most
}
