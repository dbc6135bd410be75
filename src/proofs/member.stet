// Why it's safe for the search for a member to turn back.
part of member

spec fn Search.is_sound(self) -> Bool {
  @draft.open_places() > 0
    and @draft.columns.size == @pool.carriers.count()
    and @terms.size == @draft.columns.size
    and (every at, term in @terms { term.earlier.size == at })
    and every row: List<Int> {
      if @ceiling is some(ceiling) and @competes(row) { total(@terms, row) <= ceiling.value() }
    }
}

spec fn Search.competes(self, row: [Int]) -> Bool {
  @pool.fits_within_limit(@draft, row) and not @dead_ends.met.has(row)
}

spec fn Search.is_true(self, best: Candidate?) -> Bool {
  found = best else return true
  is_allowed(@pool.carriers, @pool.limit, found.row)
    and not @dead_ends.met.has(found.row)
    and found.step.value() == total(@terms, found.row)
    and found.is_listed == @pool.listed.has(found.row)
    and found.alone.value() == @pool.covariance.between(found.row, found.row)
}

// The row can't take the place of the best so far.
spec fn Search.is_settled(self, row: [Int], best: Candidate?) -> Bool {
  not @competes(row)
    or (best is some(found)
      and not @pool.prefers(row, total(@terms, row), found.row, found.step.value()))
}

spec fn Search.begins(self, row: [Int], start: [Int]) -> Bool {
  start.size <= row.size and row.size == @terms.size and row[..start.size] == start
}

// `start` is within the limit, and `step` is the sum of its terms, however the row goes on.
spec fn Search.is_start(self, start: [Int], step: Int) -> Bool {
  start.size <= @terms.size
    and start.all(coefficient => -@pool.limit <= coefficient <= @pool.limit)
    and every row: List<Int> {
      if @begins(row, start) { total(@terms[..start.size], row) == step }
    }
}

// What one more coefficient does to the sum, and to that of the rows that are further out.
proof fn one_further(search: Search, start: [Int], step: Int, next: Int) {
  require search.is_sound(), search.is_start(start, step), start.size < search.terms.size
  require -search.pool.limit <= next <= search.pool.limit

  spec at = start.size
  spec term = search.terms[at]
  spec offset = dot(start, values(term.earlier))
  claim search.is_start(start + [next], step + term.height(offset, next))
  claim every row: List<Int> {
    if search.begins(row, start) and row[at] == next { search.begins(row, start + [next]) }
  }

  claim every row: List<Int> {
    if search.begins(row, start)
        and ((row[at] <= next and term.is_falling(offset, next))
          or (row[at] >= next and term.is_rising(offset, next))) {
      total(search.terms, row) >= step + term.height(offset, next)
    }
  } by {
    grows_outwards(term, offset, next, row[at])
    first_terms_bound(search.terms, at + 1, row)
  }

  prove every row: List<Int> {
    if search.begins(row, start) {
      total(search.terms[..at + 1], row) == step + term.height(offset, row[at])
    }
  }
}
