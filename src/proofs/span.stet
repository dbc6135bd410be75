// Why combinations that don't span everything can't make a set. There are then counts, one of which
// is 1, that all of them turn into multiples of some other number.
part of span

spec fn is_triangular(rows: [List<Integer>]) -> Bool {
  every m in 0..rows.size {
    rows[m].size == rows.size and every i in 0..m { rows[m][i].value() == 0 }
  }
}

spec fn is_multiple(number: Int, divisor: Int) -> Bool {
  if divisor == 0 { number == 0 } else { number % divisor == 0 }
}

spec data Probe { counts: List<Int>, divisor: Int }

// The row can't tell the probe's counts from zero, except by a multiple of its divisor.
spec fn misses(row: [Int], probe: Probe) -> Bool {
  row.size == probe.counts.size and is_multiple(dot(row, probe.counts), probe.divisor)
}

spec fn misses_all(rows: [List<Integer>], probe: Probe) -> Bool {
  rows.size == probe.counts.size and every m in 0..rows.size { misses(values(rows[m]), probe) }
}

// The combinations can tell no more than the span does.
spec fn are_in_span(combinations: [List<Int>], span: Span) -> Bool {
  every probe: Probe {
    if misses_all(span.rows, probe) {
      every row in combinations { misses(row, probe) }
    }
  }
}

proof fn multiples_add(a: Int, times: Int, b: Int, divisor: Int) {
  require is_multiple(a, divisor), is_multiple(b, divisor)
  claim is_multiple(a * times + b, divisor)
}

proof fn sum_misses(a: [Int], times: Int, b: [Int], sum: [Int], probe: Probe) {
  require misses(a, probe), misses(b, probe), sum.size == a.size
  require every i in 0..a.size { sum[i] == times * a[i] + b[i] }
  claim misses(sum, probe)

  dot_linear(probe.counts, a, b, sum, times, 1)
  dot_commutes(probe.counts, a)
  multiples_add(dot(a, probe.counts), times, dot(b, probe.counts), probe.divisor)
}

// One cycle of the signal `gap`, and what it takes of those from `first` on to cancel their rows.
spec fn hidden_counts(rows: [List<Integer>], first: Int, gap: Int) -> [Int] {
  require is_triangular(rows) and 0 <= first <= gap < rows.size
  decreases gap - first
  claim result.size == rows.size and result[gap] == 1
  claim every i in 0..first { result[i] == 0 }

  if first == gap {
    return range_list(0, rows.size).map(i => if i == gap { 1 } else { 0 })
  }

  later = hidden_counts(rows, first + 1, gap)
  later.with_item_at(first, -rows[first][first].value() * dot(values(rows[first]), later))
}

proof fn counts_are_hidden(rows: [List<Integer>], first: Int, gap: Int, m: Int) {
  require is_triangular(rows) and 0 <= first <= gap < rows.size and first <= m < rows.size
  require every i in 0..gap { rows[i][i].value() is 1 | -1 }
  decreases gap - first

  spec counts = hidden_counts(rows, first, gap)
  claim dot(counts, values(rows[m])) == if m == gap { rows[gap][gap].value() } else { 0 }

  if first < gap {
    spec later = hidden_counts(rows, first + 1, gap)
    if m > first { counts_are_hidden(rows, first + 1, gap, m) }
    dot_commutes(later, values(rows[first]))
    dot_with_item(later, values(rows[m]), first, counts[first])
  }
}

// What the first `members` of a set add to one signal's count is a multiple too.
proof fn recovers_a_multiple(set: Basis, probe: Probe, signal: Int, members: Int) {
  require 0 <= signal < set.rows.size and 0 <= members <= set.rows.size
  require every row in set.rows { misses(row, probe) }
  claim is_multiple(
    range_list(0, members)
      .sum(m => dot(set.rows[m], probe.counts) * set.columns[m][signal].value()),
    probe.divisor,
  )

  if members > 0 {
    spec last = members - 1
    recovers_a_multiple(set, probe, signal, last)
    multiples_add(
      dot(set.rows[last], probe.counts),
      set.columns[last][signal].value(),
      range_list(0, last).sum(m => dot(set.rows[m], probe.counts) * set.columns[m][signal].value()),
      probe.divisor,
    )
  }
}

proof fn no_set_misses(set: Basis, probe: Probe, gap: Int) {
  require 0 <= gap < probe.counts.size and probe.counts[gap] == 1 and probe.divisor is not 1 | -1
  claim set.rows.size != probe.counts.size or any row in set.rows { not misses(row, probe) }

  if set.rows.size == probe.counts.size and every row in set.rows { misses(row, probe) } {
    recovers_a_multiple(set, probe, gap, set.rows.size)
  }
}

proof fn no_set_within(span: Span, members: [List<Int>], candidates: [List<Int>]) {
  require are_in_span(members, span), are_in_span(candidates, span)
  require any i in 0..span.rows.size { span.rows[i][i].value() is not 1 | -1 }
  claim holds_no_set(span.rows.size, members, candidates)

  spec rows = span.rows
  if range_list(0, rows.size).find_where(i => rows[i][i].value() is not 1 | -1) is some(gap) {
    spec probe = Probe { counts: hidden_counts(rows, 0, gap), divisor: rows[gap][gap].value() }
    prove every m in 0..rows.size { misses(values(rows[m]), probe) } by {
      counts_are_hidden(rows, 0, gap, m)
    }

    prove misses_all(rows, probe)
    prove every set: Basis {
      set.rows.size != rows.size or any row in set.rows { not misses(row, probe) }
    } by {
      no_set_misses(set, probe, gap)
    }
  }
}
