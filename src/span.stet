// Finds how many combinations it takes before the original counts follow from theirs at all. No set
// can be made of fewer, so the choice of a set needn't try any.
part proofs/span

import big { Integer }
import ./basis { Basis }
import ./vector { dot, dot_commutes, dot_linear, dot_with_item, minus_multiple, values }

// All the whole-number sums of some combinations. They're kept as one row for each signal, which
// has only zeros before that signal's coefficient.
type Span { rows: List<List<Integer>> }
  claim is_triangular(@rows)

fn Span.new(count: Size) -> Span {
  claim result.rows.size == count

  Span { rows: List.filled(count, List.filled(count, Integer.from_int(0))) }
}

// Whether each signal alone is one of the sums.
fn Span.is_everything(self) -> Bool {
  claim result == every i, row in @rows { row[i].value() is 1 | -1 }

  for i, row in @rows {
    if row[i].to_int() is not some(1 | -1) { return false }
  }

  true
}

fn Span.add(edit self, combination: [Int]) {
  proved require combination.size == @rows.size
  claim @rows.size == (old @rows).size
  claim every probe: Probe {
    if misses_all(@rows, probe) { misses_all(old @rows, probe) and misses(combination, probe) }
  }

  var rest = combination.map(coefficient => Integer.from_int(coefficient))
  prove values(rest) == combination
  for i in 0..combination.size {
    invariant is_triangular(@rows)
      and @rows.size == combination.size
      and rest.size == combination.size
    invariant every before in 0..i { rest[before].value() == 0 }
    invariant every probe: Probe {
      if misses_all(@rows, probe) and misses(values(rest), probe) {
        misses_all(old @rows, probe) and misses(combination, probe)
      }
    }

    (row, left_over) = eliminate(copy @rows[i], rest, i)
    @rows[i] = row
    rest = left_over
  }

  prove every probe: Probe {
    if probe.counts.size == rest.size { misses(values(rest), probe) }
  }
}

// Euclid's algorithm. Returns two rows with the same sums as these, of which the second has a zero
// at `index`.
fn eliminate(
  take a: List<Integer>,
  take b: List<Integer>,
  index: Size,
) -> (List<Integer>, List<Integer>) {
  proved require a.size == b.size and index < a.size
  proved require every i in 0..index { a[i].value() == 0 and b[i].value() == 0 }
  decreases b[index].value().abs()
  claim result.0.size == (old a).size and result.1.size == (old a).size
  claim every i in 0..index { result.0[i].value() == 0 and result.1[i].value() == 0 }
  claim result.1[index].value() == 0
  claim every probe: Probe {
    if misses(values(result.0), probe) and misses(values(result.1), probe) {
      misses(values(old a), probe) and misses(values(old b), probe)
    }
  }

  division = a[index].div_rem_floor(b[index]) else return (a, b)
  rest = minus_multiple(a, division.quotient, b)
  prove every probe: Probe {
    if misses(values(b), probe) and misses(values(rest), probe) { misses(values(a), probe) }
  } by {
    sum_misses(values(b), division.quotient.value(), values(rest), values(a), probe)
  }

  eliminate(b, rest, index)
}

// Every set that converts back has a member that's in neither list.
pub spec fn holds_no_set(count: Int, members: [List<Int>], candidates: [List<Int>]) -> Bool {
  every set: Basis {
    if set.rows.size == count {
      any row in set.rows { not members.has(row) and not candidates.has(row) }
    }
  }
}

// How many of the first candidates are too few to recover `count` signals' counts, together with
// the members. That may be all of them.
pub fn too_few(count: Size, members: [List<Int>], candidates: [List<Int>]) -> Size {
  proved require every row in members { row.size == count }
  proved require every row in candidates { row.size == count }
  claim result <= candidates.size
  claim result == 0 or holds_no_set(count, members, candidates[..result])

  var span = Span(count)
  for at, member in members {
    invariant span.rows.size == count and are_in_span(members[..at], span)

    span.add(member)
  }

  for at, candidate in candidates {
    invariant span.rows.size == count
      and are_in_span(members, span)
      and are_in_span(candidates[..at], span)

    span.add(candidate)
    if span.is_everything() { return at }
    proof no_set_within(span, members, candidates[..at + 1])
  }

  candidates.size
}
