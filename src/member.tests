import ./samples { carriers_of, gps }

fn pool_of(carriers: Carriers, limit: Limit, listed: [List<Int>] = []) -> Pool {
  errors = count_errors(carriers, Uncertainty { range: 0.5, first_delay: 0.1 })
  Pool { carriers, limit, listed, errors }
}

fn best_after(pool: Pool, members: [List<Int>], ruled_out: [List<Int>] = []) -> List<Int>? {
  var draft = Draft(Basis(pool.carriers.count())), errors = copy pool.errors
  for member in members {
    draft = draft.with_member(member) else panic("the test's members fit")
    errors = errors.given(member).0
  }

  best_member(pool, draft, errors, ruled_out)
}

test "GPS starts with the extra-wide lane, which can't be taken again" {
  expect best_after(pool_of(gps(), 10), []) == [0, 1, -1]
  expect best_after(pool_of(gps(), 10), [[0, 1, -1]]) == [1, -7, 6]
}

test "a tie goes to a listed combination, and then to the least error alone" {
  earlier: List<List<Int>> = [[0, 1, -1]]
  expect best_after(pool_of(gps(), 10, [[1, -3, 2]]), earlier) == [1, -3, 2]
  expect best_after(pool_of(gps(), 10, [[1, -3, 2], [1, -4, 3]]), earlier) == [1, -4, 3]

  // Being listed only settles ties.
  expect best_after(pool_of(gps(), 10, [[1, 0, 0]]), []) == [0, 1, -1]
}

test "what's still tied goes by the coefficients, until all are ruled out" {
  pool = pool_of(carriers_of("1200:0.01 1200:0.01"), 1)
  expect best_after(pool, []) == [1, 0]
  expect best_after(pool, [], [[1, 0]]) == [0, 1]
  expect best_after(pool, [], [[1, 0], [0, 1]]) == [1, 1]
  expect best_after(pool, [], [[1, 0], [0, 1], [1, 1]]) is none
}

test "the last step has a ceiling" {
  pool = pool_of(gps(), 10)
  first = Draft(Basis(3)).with_member([0, 1, -1]) else panic("this fits")
  second = first.with_member([1, -7, 6]) else panic("so does this")
  errors = pool.errors.given([0, 1, -1]).0
  expect not is_last_step(first, errors) and is_last_step(second, errors.given([1, -7, 6]).0)
}
