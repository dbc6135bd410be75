fn covariance_of(sources: [List<Int>]) -> Covariance {
  Covariance(sources[0].size, sources.map(source => source.map(part => Integer.from_int(part))))
}

test "independent errors add in squares, and a shared one cancels" {
  covariance = covariance_of([[3, 0], [0, 4], [12, 12]])
  expect covariance.variance([1, 0]).to_int() == 9 + 144
  expect covariance.variance([1, 1]).to_int() == 9 + 16 + 576
  expect covariance.variance([1, -1]).to_int() == 9 + 16
}

test "a known error is gone, and takes away what it shares" {
  // Each variance is 20 and the covariance is 16, which leaves 20 - 16 * 16 / 20 = 144 / 20.
  (left, factor) = covariance_of([[2, 0], [0, 2], [4, 4]]).given([1, 0])
  expect left.variance([1, 0]).is_zero()
  expect left.variance([0, 1]).mul(factor).to_int() == 144
  expect left.variance([7, 1]) == left.variance([0, 1])
}

test "nothing is left once every error is known" {
  covariance = covariance_of([[2, 0], [0, 2], [4, 4]])
  expect covariance.given([1, -1]).0.given([4, -3]).0 == covariance_of([[0, 0]])
}
