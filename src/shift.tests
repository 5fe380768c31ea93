fn nats(counts: [u64]) -> List<Nat> { counts.map(count => Nat.from_u64(count)) }

fn bloc_of(origins: [Size]) -> Bloc { Bloc("Some", 1, origins) }

test "a merged bloc had its parts' shares, and a new one had none" {
  blocs = [bloc_of([1]), bloc_of([2, 0]), bloc_of([])]
  shift = Shift.of(blocs, Comparison { before: nats([3, 2, 1]), after: nats([1, 1, 2]) })
  expect List.filled_by(3, at => shift.before.share(at)?.exact_text() else "-")
    == ["1/3", "2/3", "0"]
  expect List.filled_by(3, at => shift.change(at)?.exact_text() else "-")
    == ["-1/12", "-5/12", "1/2"]
}

test "there's no change if either side has no shares" {
  (before, after) = each((0, 1), (1, 0))
  counts = Comparison { before: nats([u64(before)]), after: nats([u64(after)]) }
  expect Shift.of([bloc_of([0])], counts).change(0) is none
}
