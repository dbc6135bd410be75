import ./samples { carriers_of, draft_of, gps }

fn pool_of(carriers: Carriers, limit: Limit, listed: [List<Int>] = []) -> Pool {
  covariance = count_covariance(carriers, Uncertainty { range: 0.5, first_delay: 0.1 })
  Pool { carriers, limit, listed, covariance }
}

fn best_after(pool: Pool, members: [List<Int>], met: [List<Int>] = []) -> List<Int>? {
  var covariance = copy pool.covariance
  for member in members { covariance = covariance.given(member).0 }
  best_member(pool, draft_of(pool.carriers.count(), members), covariance, DeadEnds { met })
}

test "GPS starts with the extra-wide lane, which can't be taken again" {
  expect best_after(pool_of(gps(), 10), []) == [0, 1, -1]
  expect best_after(pool_of(gps(), 10), [[0, 1, -1]]) == [1, -7, 6]
}

test "a tie goes to a listed combination, and then to the least error alone" {
  earlier: List<List<Int>> = [[0, 1, -1]]
  expect best_after(pool_of(gps(), 10, [[1, -3, 2]]), earlier) == [1, -3, 2]
  expect best_after(pool_of(gps(), 10, [[1, -3, 2], [1, -4, 3]]), earlier) == [1, -4, 3]

  // Being listed only settles ties.
  expect best_after(pool_of(gps(), 10, [[1, 0, 0]]), []) == [0, 1, -1]
}

test "what's still tied goes by the coefficients, until all are dead ends" {
  pool = pool_of(carriers_of("1200:0.01 1200:0.01"), 1)
  expect best_after(pool, []) == [1, 0]
  expect best_after(pool, [], [[1, 0]]) == [0, 1]
  expect best_after(pool, [], [[1, 0], [0, 1]]) == [1, 1]
  expect best_after(pool, [], [[1, 0], [0, 1], [1, 1]]) is none
}

test "the last step has a ceiling" {
  pool = pool_of(gps(), 10)
  first = draft_of(3, [[0, 1, -1]])
  second = draft_of(3, [[0, 1, -1], [1, -7, 6]])
  covariance = pool.covariance.given([0, 1, -1]).0
  expect not is_last_step(first, covariance)
    and is_last_step(second, covariance.given([1, -7, 6]).0)
}
