fn at_home() -> Locator<Int> {
  var locator = Locator<Int>()
  locator.add_probe(1, 666)
  locator.add_probe(2, 7)
  locator.confirm(2, false, 0s)
  locator
}

expect at_home().home == 7

test "a receipt moves a path only if it's down, or its home has missed a report" {
  var locator = at_home()
  locator.hear(7, 1s)
  locator.hear(8, 1.1s)
  locator.add_probe(5, 8)
  (is_up, now, home) = each((true, 1150ms, 7), (true, 1151ms, 8), (false, 1s, 8))
  locator.confirm(5, is_up, now)
  expect locator.home == home
}

test "a probe is forgotten once the path is known to work" {
  var locator = at_home()
  locator.add_probe(5, 666)
  locator.confirm(6, true, 100ms)
  locator.confirm(each(u64(1), 5), false, 1h)
  expect locator.home == 7
}

test "a flood of probes pushes out the oldest" {
  var locator = Locator<Int>()
  for to in 1..=max_probes + 1 { locator.add_probe(u64(to), to) }
  locator.confirm(1, false, 0s)
  expect locator.home is none
  locator.confirm(2, false, 0s)
  expect locator.home == 2
}
