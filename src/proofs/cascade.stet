// Why the member that's best by the errors that are left has the least step error.
part of cascade

// It may need more than 64 bits.
spec data Factor { value: Int }

// `covariance` is what's left of the pool's once those rows are fixed, but for a positive factor.
spec fn is_left(covariance: Covariance, factor: Int, pool: Pool, fixed: [List<Int>]) -> Bool {
  factor > 0 and covariance.entries.size == pool.carriers.count() and every a: List<Int> {
    every b: List<Int> {
      if covariance.covers(a) and covariance.covers(b) {
        covariance.between(a, b) * factor == pool.covariance.after(fixed, a, b)
      }
    }
  }
}

spec fn Residual.is_after(self, pool: Pool, fixed: [List<Int>]) -> Bool {
  is_left(@covariance, @factor.value, pool, fixed)
}

// No set within the limit has the draft's members and one of these rows.
spec fn are_dead_ends(pool: Pool, draft: Draft, rows: [List<Int>]) -> Bool {
  every other: Basis {
    if is_within(other, pool.carriers, pool.limit) and other.extends(draft) {
      every row in rows { not other.rows.has(row) }
    }
  }
}

proof fn still_left(
  pool: Pool,
  fixed: [List<Int>],
  covariance: Covariance,
  before: Factor,
  row: List<Int>,
  left: Covariance,
  divisor: Integer,
) {
  spec factor = before.value
  spec common = divisor.value()

  require is_left(covariance, factor, pool, fixed), covariance.covers(row)
  require common > 0, left.entries.size == covariance.entries.size
  require every a: List<Int> {
    every b: List<Int> {
      if covariance.covers(a) and covariance.covers(b) {
        left.between(a, b) * common
          == covariance.between(row, row) * covariance.between(a, b)
            - covariance.between(a, row) * covariance.between(b, row)
      }
    }
  }

  claim is_left(left, factor * factor * common, pool, fixed + [row])
}

proof fn best_of_the_rest(
  pool: Pool,
  draft: Draft,
  covariance: Covariance,
  factor: Factor,
  dead_ends: [List<Int>],
  members: [List<Int>],
) {
  spec place = draft.members.size

  require place < members.size, members[..place] == draft.members, covariance.covers(members[place])
  require draft.columns.size == pool.carriers.count()
  require is_left(covariance, factor.value, pool, draft.members),
    are_dead_ends(pool, draft, dead_ends)

  spec row = members[place]

  require every other: List<Int> {
    if pool.fits_within_limit(draft, other) and not dead_ends.has(other) {
      not pool.prefers(other, covariance.between(other, other), row, covariance.between(row, row))
    }
  }

  claim is_best_at(pool, members, place)

  spec fixed = draft.members
  prove every other: Basis {
    if is_within(other, pool.carriers, pool.limit) and other.extends(draft) {
      every rival in other.rows {
        fixed.has(rival)
          or not pool.prefers(
            rival,
            pool.covariance.after(fixed, rival, rival),
            row,
            pool.covariance.after(fixed, row, row),
          )
      }
    }
  }
}

proof fn only_one_is_best(pool: Pool, a: Basis, b: Basis, place: Int) {
  require is_within(a, pool.carriers, pool.limit), is_within(b, pool.carriers, pool.limit)
  require 0 <= place < a.rows.size, a.rows[..place] == b.rows[..place]
  require is_best_at(pool, a.rows, place), is_best_at(pool, b.rows, place)
  claim a.rows[place] == b.rows[place]

  members_differ(a, place)
  members_differ(b, place)
  spec fixed = a.rows[..place]
  prove fixed.all(row => a.rows.has(row)) and fixed.all(row => b.rows.has(row))
}

// Every row of this size that's within the limit.
spec fn all_rows(limit: Int, size: Int) -> [List<Int>] {
  if size <= 0 { return [[]] }
  all_rows(limit, size - 1)
    .flat_map(start => range_list(-limit, limit + 1).map(last => start + [last]))
}

proof fn is_among_all_rows(limit: Int, row: [Int]) {
  require every coefficient in row { -limit <= coefficient <= limit }
  claim all_rows(limit, row.size).has(row)

  if row.last() is some(last) {
    spec start = row[..row.size - 1]
    is_among_all_rows(limit, start)
    prove range_list(-limit, limit + 1).map(each => start + [each])[last + limit] == row
  }
}

// There are only so many dead ends to meet.
proof fn one_fewer(limit: Int, dead_ends: [List<Int>], row: List<Int>) {
  require not dead_ends.has(row), every coefficient in row { -limit <= coefficient <= limit }

  spec all = all_rows(limit, row.size)
  claim all.count(each => not (dead_ends + [row]).has(each))
    < all.count(each => not dead_ends.has(each))

  is_among_all_rows(limit, row)
}
