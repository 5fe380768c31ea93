// Returns how many of 20 planes of 10 MB are held at once.
fn at_once(megabytes: Megabytes, cores: Size) -> Size {
  Budget { megabytes, cores }.planes_at_once(20, 10 << 20)
}

test "as many cores are used as have room for a plane" {
  expect [10, 19, 20, 39, 40].map(megabytes => at_once(megabytes, 4)) == [1, 1, 2, 3, 4]
}

test "there are no more shares than cores, unless every plane can have its own" {
  expect at_once(199, 4) == 4
  expect at_once(39, 2) == 2
  expect at_once(200, 4) == 20
}
