fn power_of(counts: [u64]) -> Power { Power.of(counts.map(count => Nat.from_u64(count))) }

test "a share is a count over the total" {
  power = power_of([3, 1, 0])
  expect power.share(0)?.exact_text() == "3/4"
  expect power.share(2)?.exact_text() == "0"
}

test "a tiny share is still power" {
  power = power_of([u64.max_value(), 1, 0])
  expect power.share(1)?.exact_text() == "1/18446744073709551616"
  expect not power.is_powerless(1)
  expect power.is_powerless(2)
}

expect power_of([0, 0]).share(0) is none
