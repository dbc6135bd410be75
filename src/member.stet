// Finds the best combination to be a cascade's next member.
//
// The search chooses one coefficient after another, and turns back once those that are chosen
// already make the step error larger than the best so far.
import big { Integer }
import ./basis { Draft }
import ./combination { Carriers }
import ./covariance { Covariance }
import ./squares { Squares }
import ./tradeoffs { Limit }

// The combinations that members are chosen from, and what settles a tie between them.
pub data Pool {
  carriers: Carriers,
  limit: Limit,
  listed: List<List<Int>>,
  errors: Covariance,  // before any count is fixed
}

// `step` and `alone` are variances, with and without the earlier members' counts.
data Candidate { row: List<Int>, step: Integer, is_listed: Bool, alone: Integer }

fn Candidate.precedes(self, other: Candidate) -> Bool {
  step_order = @step.compare(other.step)
  if step_order != 0 { return step_order < 0 }
  if @is_listed != other.is_listed { return @is_listed }
  alone_order = @alone.compare(other.alone)
  if alone_order != 0 { alone_order < 0 } else { @row > other.row }
}

data Search {
  pool: read Pool,
  draft: read Draft,
  ruled_out: [List<Int>],
  squares: Squares,
  ceiling: Integer?,  // the largest step that could still win
  best: Candidate?,
}

// The best combination that the draft can take, apart from those that are ruled out. `errors` is
// what's left once the draft's members are fixed.
pub fn best_member(
  pool: Pool,
  draft: Draft,
  errors: Covariance,
  ruled_out: [List<Int>],
) -> List<Int>? {
  squares = Squares(errors)
  ceiling = if is_last_step(draft, errors) { some(copy squares.scale) } else { none }
  var search = Search { pool, draft, ruled_out, squares, ceiling, best: none }
  _ = search.explore([], Integer.from_int(0))
  search.best.map(best => copy best.row)
}

// With one place open, the only error left is that place's, and whatever can fill it has a variance
// of 1. Few rows can, so without that ceiling the search would try most of the others.
fn is_last_step(draft: Draft, errors: Covariance) -> Bool {
  draft.open_places() == 1
    and errors == Covariance(draft.columns.size, draft.columns[draft.members.size..])
}

// Tries the rows that begin with `start`, whose terms add up to `step`. Returns false if that's
// already too much.
fn Search.explore(edit self, start: [Int], step: Integer) -> Bool {
  if @ceiling is some(ceiling) and step.compare(ceiling) > 0 { return false }
  if start.size == @squares.terms.size {
    @consider(start, step)
    return true
  }

  // The next coefficient works outwards from where it adds the least, on both sides in turn.
  term = copy @squares.terms[start.size]
  offset = term.offset(start)
  limit = @pool.limit
  var below = term.turning_point(offset, limit), above = below + 1
  while below >= -limit or above <= limit {
    if below >= -limit {
      is_near = @explore(start + [below], step.add(term.at(offset, below)))
      below = if is_near { below - 1 } else { -limit - 1 }
    }

    if above <= limit {
      is_near = @explore(start + [above], step.add(term.at(offset, above)))
      above = if is_near { above + 1 } else { limit + 1 }
    }
  }

  true
}

fn Search.consider(edit self, row: [Int], step: Integer) {
  if @pool.carriers.lane(row) <= 0 or @ruled_out.has(row) { return }
  candidate = Candidate {
    row,
    step,
    is_listed: @pool.listed.has(row),
    alone: @pool.errors.variance(row),
  }

  if @best is some(best) and not candidate.precedes(best) { return }
  if @draft.with_member(row) is none { return }
  @ceiling = copy step
  @best = candidate
}
