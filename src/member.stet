// Finds the best combination to be a cascade's next member.
//
// The search chooses one coefficient after another, and turns back once those that are chosen
// already make the step error larger than the best so far.
part proofs/member

import big { Integer }
import ./allowed { Limit, is_allowed, is_within }
import ./basis { Basis, Draft, last_share_is_one }
import ./combination { Carriers, Combination }
import ./covariance { Covariance }
import ./dead_end { DeadEnds }
import ./error_budget { count_covariance }
import ./figures { Uncertainty }
import ./squares { Square, Squares, first_terms_bound, grows_outwards, total }
import ./tradeoffs
import ./vector { dot, values }

// The combinations that members are chosen from, and what settles a tie between them.
pub data Pool {
  carriers: Carriers,
  limit: Limit,
  listed: List<List<Int>>,
  covariance: Covariance,  // before any count is fixed
}

pub fn Pool.new(
  carriers: Carriers,
  limit: Limit,
  tradeoffs: [Combination],
  uncertainty: Uncertainty,
) -> Pool {
  Pool {
    carriers,
    limit,
    listed: tradeoffs.map(tradeoff => copy tradeoff.coefficients),
    covariance: count_covariance(carriers, uncertainty),
  }
}

// Whether `a` would be chosen over `b`, if their step errors were equal.
pub spec fn Pool.wins_tie(self, a: [Int], b: [Int]) -> Bool {
  if @listed.has(a) != @listed.has(b) { return @listed.has(a) }
  (a_alone, b_alone) = (@covariance.between(a, a), @covariance.between(b, b))
  a_alone < b_alone or (a_alone == b_alone and a > b)
}

// Whether `a` would be chosen over `b`, given the squares of their step errors in any one unit.
pub spec fn Pool.prefers(self, a: [Int], a_step: Int, b: [Int], b_step: Int) -> Bool {
  a_step < b_step or (a_step == b_step and @wins_tie(a, b))
}

// The row is a new member of some set within the limit that has all of the draft's.
pub spec fn Pool.fits_within_limit(self, draft: Draft, row: [Int]) -> Bool {
  not draft.members.has(row) and any set: Basis {
    is_within(set, @carriers, @limit) and set.extends(draft) and set.rows.has(row)
  }
}

// `step` and `alone` are variances, with and without the earlier members' counts.
data Candidate { row: List<Int>, step: Integer, is_listed: Bool, alone: Integer }

fn Candidate.precedes(self, other: Candidate) -> Bool {
  step_order = @step.compare(other.step)
  if step_order != 0 { return step_order < 0 }
  if @is_listed != other.is_listed { return @is_listed }
  alone_order = @alone.compare(other.alone)
  if alone_order != 0 { alone_order < 0 } else { @row > other.row }
}

data Search {
  pool: Pool,
  draft: Draft,
  dead_ends: DeadEnds,
  terms: List<Square>,
  ceiling: Integer?,  // nothing that the draft could take has a larger step
}

// The best combination that the draft can take, apart from dead ends that are met or foreseen. It
// may be a dead end itself. `covariance` is what's left once the draft's members are fixed.
pub fn best_member(
  pool: Pool,
  draft: Draft,
  covariance: Covariance,
  dead_ends: DeadEnds,
) -> List<Int>? {
  proved require draft.open_places() > 0 and draft.columns.size == pool.carriers.count()
  proved require covariance.entries.size == draft.columns.size
  claim if result is some(row) {
    is_allowed(pool.carriers, pool.limit, row) and not dead_ends.met.has(row)
  }

  claim every other: List<Int> {
    if pool.fits_within_limit(draft, other) and not dead_ends.met.has(other) {
      result is some(row)
        and not pool.prefers(
          other,
          covariance.between(other, other),
          row,
          covariance.between(row, row),
        )
    }
  }

  squares = Squares(covariance)
  ceiling = if is_last_step(draft, covariance) { some(copy squares.scale) } else { none }
  search = Search { pool, draft, dead_ends, terms: copy squares.terms, ceiling }
  var best: Candidate? = none
  _ = search.explore([], Integer.from_int(0), edit best)
  (try best).row
}

// With one place open, the only error left is that place's, and whatever can fill it has a variance
// of 1. Few rows can, so without that ceiling the search would try most of the others.
fn is_last_step(draft: Draft, covariance: Covariance) -> Bool {
  claim every row: List<Int> {
    if result and row.size == draft.columns.size and draft.fits_at_some_limit(row) {
      covariance.between(row, row) == 1
    }
  }

  if draft.open_places() != 1 { return false }
  last = draft.columns[draft.members.size]
  prove every row: List<Int> {
    if row.size == draft.columns.size and draft.fits_at_some_limit(row) {
      dot(row, values(last)) is 1 | -1
    }
  } by {
    last_share_is_one(draft, row)
  }

  covariance == Covariance(draft.columns.size, [last])
}

fn Search.is_too_large(self, step: Integer, best: Candidate?) -> Bool {
  if best is some(rival) { return step.compare(rival.step) > 0 }
  @ceiling is some(ceiling) and step.compare(ceiling) > 0
}

// Tries the rows that begin with `start`, whose terms add up to `step`. Returns false if that's
// already too much.
fn Search.explore(self, start: [Int], step: Integer, edit best: Candidate?) -> Bool {
  proved require @is_sound() and @is_true(best) and @is_start(start, step.value())
  decreases @terms.size - start.size
  claim @is_true(best)
  claim every row: List<Int> {
    if @is_settled(row, old best) or @begins(row, start) { @is_settled(row, best) }
  }

  claim every row: List<Int> {
    if not result and total(@terms, row) >= step.value() { @is_settled(row, best) }
  }

  if @is_too_large(step, best) {
    prove every row: List<Int> {
      if @begins(row, start) { total(@terms, row) >= step.value() }
    } by {
      first_terms_bound(@terms, start.size, row)
    }

    return false
  }

  if start.size == @terms.size {
    @consider(start, step, edit best)
    return true
  }

  // The next coefficient works outwards from where it adds the least, on both sides in turn.
  term = @terms[start.size]
  offset = term.offset(start)
  limit = @pool.limit
  var below = term.turning_point(offset, limit), above = below + 1
  while below >= -limit or above <= limit {
    decreases below - above + 2 * limit + 2
    invariant -limit - 1 <= below <= limit and -limit <= above <= limit + 1 and @is_true(best)
    invariant below < -limit or term.is_falling(offset.value(), below)
    invariant above > limit or term.is_rising(offset.value(), above)
    invariant every row: List<Int> {
      if @is_settled(row, old best) or (@begins(row, start) and below < row[start.size] < above) {
        @is_settled(row, best)
      }
    }

    if below >= -limit {
      proof one_further(self, start, step.value(), below)
      is_near = @explore(start + [below], step.add(term.at(offset, below)), edit best)
      below = if is_near { below - 1 } else { -limit - 1 }
    }

    if above <= limit {
      proof one_further(self, start, step.value(), above)
      is_near = @explore(start + [above], step.add(term.at(offset, above)), edit best)
      above = if is_near { above + 1 } else { limit + 1 }
    }
  }

  true
}

fn Search.consider(self, row: [Int], step: Integer, edit best: Candidate?) {
  proved require @is_sound() and @is_true(best)
  proved require @is_start(row, step.value()) and row.size == @terms.size
  claim @is_true(best)
  claim every other: List<Int> {
    if @is_settled(other, old best) or other == row { @is_settled(other, best) }
  }

  if @pool.carriers.lane(row) <= 0 or @dead_ends.met.has(row) { return }
  candidate = Candidate {
    row,
    step,
    is_listed: @pool.listed.has(row),
    alone: @pool.covariance.variance(row),
  }

  if best is some(rival) and not candidate.precedes(rival) { return }
  larger = @draft.with_member(row) else return
  if @dead_ends.foresee(@pool.carriers, @pool.limit, larger) { return }
  best = candidate
}
