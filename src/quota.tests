fn least(text: Str, total: Size) -> Size? { Quota.read(text)?.least_of(total) }

test "a share is rounded up, and one with a + is passed" {
  expect least("65%", 449_206_580) == 291_984_277
  expect least("55%", 27) == 15
  expect least("66.7%", 100) == 67
  expect least("2/3", 900) == 600
  expect least("2/3+", 900) == 601
  expect least("2/3+", 901) == 601
  expect least("50%+", 5) == 3
}

// In floating point, 0.55 * 100 is a little over 55, and 0.29 * 100 is a little under 29.
test "a share that comes to a whole number is exact" {
  expect least("55%", 100) == 55
  expect least("29%+", 100) == 30
  expect least("0.000001%", 100_000_000) == 1
  expect least("0.000001%", 100_000_001) == 2
}

test "a share may be nothing or everything, and so may the total" {
  expect least(each("0%", "0/7", "0.000000%"), 9) == 0
  expect least(each("0%+", "0/7+"), 9) == 1
  expect least(each("100%", "100.000000%", "7/7"), 9) == 9
  expect least("100%", 0) == 0
  expect least("99%+", 0) == 1
}

test "the largest numbers don't overflow" {
  most = 1 << 56
  expect least("2/3", most) == 48_038_396_025_285_291
  expect least("{most}/{most}", most) == most
  expect least("{most - 1}/{most}", most) == most - 1
  expect least("{most - 1}/{most}+", most) == most
  expect least("99.999999%", most) == 72_057_593_317_351_996
}

test "a whole number is itself, even with a sign or above the total" {
  expect least(each("12", "+12", "012"), 9) == 12
  expect least(each("0", "-0"), 9) == 0
  expect least("{1 << 56}", 9) == 1 << 56
}

test "any other form is refused" {
  over = (1 << 56) + 1
  too_much: List<Text> = [
    "101%",
    "100.000001%",
    "3/2",
    "100%+",
    "1/1+",
    "{over}",
    "1/{over}",
    "{over}0000%",
  ]
  misshapen: List<Text> = [
    "",
    "+",
    "%",
    "/",
    "5+",
    "-1",
    "0.5",
    "1/0",
    "0/0",
    "1/",
    "/2",
    "1/2/3",
    "1/2%",
    "1.5/2",
    "+1/2",
    "1/+2",
    "-0%",
    "+5%",
    ".5%",
    "5.%",
    "1.2.3%",
    "5.+1%",
    "0.0000001%",
    "5%%",
    "5+%",
    "5%++",
    "5 %",
    " 5%",
    "1 / 2",
    "1e1%",
    "6,5%",
    "\u{665}%",
  ]
  for text in too_much + misshapen { expect Quota.read(text) is none }
}

type Hundredths = Int where 0 <= it < 10_000

test "a percentage gives the first number that meets it" (share: Hundredths, total: u8) {
  text = "{share / 100}.{(share % 100).zero_pad(2)}%"
  numbers = List.filled_by(300, number => number)
  expect least(text, total) == numbers.find_where(number => 10_000 * number >= share * total)
  expect least(text + "+", total) == numbers.find_where(number => 10_000 * number > share * total)
}

test "a quota is read back from its text" (quota: Quota) { expect Quota.read("{quota}") == quota }
