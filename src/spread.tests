test "items come back in order, however many shares they were dealt into" {
  (size, at_once) = (each(0..9), each(1..11))
  expect filled_in_shares(size, at_once, at => at * at) == List.filled_by(size, at => at * at)
}
