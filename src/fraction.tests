fn fraction(part: u64, whole: u64) -> Fraction {
  Fraction.of(Nat.from_u64(part), Nat.from_u64(whole)) else panic("the whole isn't zero")
}

expect Fraction.of(Nat.zero(), Nat.zero()) is none

test "exact text is in lowest terms" {
  expect fraction(10, 42).exact_text() == "5/21"
  expect fraction(0, 42).exact_text() == "0"
  expect fraction(42, 42).exact_text() == "1"
}

test "percentages round to the nearest, and a half goes up" {
  expect fraction(10, 42).percent_text() == "23.8095"
  expect fraction(2, 3).percent_text() == "66.6667"
  expect fraction(1, 128).percent_text() == "0.7813"
  expect fraction(1, 2_000_000).percent_text() == "0.0001"
}

test "only zero reads as zero, and only one as 100" {
  expect fraction(0, 7).percent_text() == "0.0000"
  expect fraction(1, 2_000_001).percent_text() == "<0.0001"
  expect fraction(1_999_999, 2_000_000).percent_text() == ">99.9999"
  expect fraction(7, 7).percent_text() == "100.0000"
}

test "a difference has a sign, however small it is" {
  expect fraction(1, 3).minus(fraction(1, 2)).exact_text() == "-1/6"
  expect fraction(1, 3).minus(fraction(1, 2)).signed_percent_text() == "-16.6667"
  expect fraction(1, 9_999).minus(fraction(1, 10_000)).signed_percent_text() == "+<0.0001"
  expect fraction(1, 3).minus(fraction(2, 6)).signed_percent_text() == "0.0000"
}
