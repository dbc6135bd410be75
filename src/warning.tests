test "only a large search counts as slow" {
  expect not may_be_slow(5, 20) and not may_be_slow(1, 1_000_000_000)
  expect may_be_slow(5, 50) and may_be_slow(40, 1_000_000_000)
}

test "a cascade is announced sooner, but not at the sizes that have to be quick" {
  expect may_be_slow(5, 20, is_cascade: true) and may_be_slow(3, 1000, is_cascade: true)
  (count, limit) = each((3, 100), (4, 20), (5, 10))
  expect not may_be_slow(count, limit, is_cascade: true)
}
