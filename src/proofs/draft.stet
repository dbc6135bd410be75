// Why a draft can always be made to convert back, and why it turns down no member that could.
part of basis

// What Draft.mix_stand_ins does to the columns.
spec fn is_mixed(
  columns: [List<Integer>],
  new_columns: [List<Integer>],
  at: Int,
  other: Int,
  quotient: Int,
) -> Bool {
  0 <= at < other < columns.size
    and new_columns.size == columns.size
    and (every m in 0..columns.size {
      columns[m].size == columns.size and new_columns[m].size == columns.size
    })
    and (every m in 0..columns.size { m == at or m == other or new_columns[m] == columns[m] })
    and new_columns[at] == columns[other]
    and every i in 0..columns.size {
      new_columns[other][i].value() == columns[at][i].value() - quotient * columns[other][i].value()
    }
}

// The rows that go with those columns: (a, b) become (quotient * a + b, a).
spec fn mixed_rows(rows: [List<Int>], at: Int, other: Int, quotient: Int) -> [List<Int>] {
  require 0 <= at < other < rows.size and rows[at].size == rows[other].size

  sum = range_list(0, rows[at].size).map(i => quotient * rows[at][i] + rows[other][i])
  rows.with_item_at(at, sum).with_item_at(other, rows[at])
}

proof fn mixed_count(rows: [List<Int>], at: Int, other: Int, quotient: Int, counts: [Int]) {
  require 0 <= at < other < rows.size
    and rows[at].size == counts.size
    and rows[other].size == counts.size

  spec sum = mixed_rows(rows, at, other, quotient)[at]
  claim dot(sum, counts) == quotient * dot(rows[at], counts) + dot(rows[other], counts)

  dot_linear(counts, rows[at], rows[other], sum, quotient, 1)
  dot_commutes(counts, sum)
}

proof fn mixing_keeps_inverse(
  rows: [List<Int>],
  columns: [List<Integer>],
  new_columns: [List<Integer>],
  at: Int,
  other: Int,
  quotient: Int,
) {
  require is_square(rows, columns), is_inverse(rows, columns)
  require is_mixed(columns, new_columns, at, other, quotient)

  spec new_rows = mixed_rows(rows, at, other, quotient)
  claim is_square(new_rows, new_columns) and is_inverse(new_rows, new_columns)

  prove is_square(new_rows, new_columns)
  prove every n in 0..rows.size {
    dot(new_rows[at], values(columns[n]))
      == if n == at { quotient } else if n == other { 1 } else { 0 }
  } by {
    mixed_count(rows, at, other, quotient, values(columns[n]))
  }

  prove every m, row in new_rows {
    dot(row, values(new_columns[other])) == if m == other { 1 } else { 0 }
  } by {
    dot_linear(
      row,
      values(columns[at]),
      values(columns[other]),
      values(new_columns[other]),
      1,
      -quotient,
    )
  }
}

proof fn mixing_recovers(
  rows: [List<Int>],
  columns: [List<Integer>],
  new_columns: [List<Integer>],
  at: Int,
  other: Int,
  quotient: Int,
  counts: [Int],
) {
  require recovers(rows, columns, counts), is_mixed(columns, new_columns, at, other, quotient)

  spec new_rows = mixed_rows(rows, at, other, quotient)
  claim recovers(new_rows, new_columns, counts)

  spec all = range_list(0, rows.size)
  prove is_square(new_rows, new_columns)
  mixed_count(rows, at, other, quotient, counts)
  prove every i in 0..rows.size { recovered(new_rows, new_columns, counts, i) == counts[i] } by {
    spec before = all.map(m => dot(rows[m], counts) * columns[m][i].value())
    spec after = all.map(m => dot(new_rows[m], counts) * new_columns[m][i].value())
    spec a = dot(rows[at], counts)
    spec b = dot(rows[other], counts)
    spec x = columns[at][i].value()
    spec y = columns[other][i].value()
    prove recovered(rows, columns, counts, i) == counts[i]
    prove before[at] == a * x and before[other] == b * y
    prove after[at] == (quotient * a + b) * y
    prove after[other] == a * (x - quotient * y)
    prove every m in 0..rows.size { m == at or m == other or after[m] == before[m] }
    mixed_terms(before, after, at, other, quotient, a, b, x, y)
  }
}

// What one of the two terms gains, the other loses.
proof fn mixed_terms(
  before: [Int],
  after: [Int],
  at: Int,
  other: Int,
  quotient: Int,
  a: Int,
  b: Int,
  x: Int,
  y: Int,
) {
  require 0 <= at < other < before.size and after.size == before.size
  require before[at] == a * x and after[at] == (quotient * a + b) * y
  require before[other] == b * y and after[other] == a * (x - quotient * y)
  require every m in 0..before.size { m == at or m == other or after[m] == before[m] }
  claim after.sum() == before.sum()
}

// If a set holds the members and a new row, then the row's only share of a stand-in is 1 or -1.
proof fn only_one_share_fits(draft: Draft, set: Basis, row: [Int]) {
  spec at = draft.members.size

  require at < draft.columns.size, row.size == draft.columns.size
  require every m in at + 1..draft.columns.size { dot(row, values(draft.columns[m])) == 0 }

  claim if set.extends(draft) and set.rows.has(row) and not draft.members.has(row) {
    dot(row, values(draft.columns[at])) is 1 | -1
  }

  if set.extends(draft) and not draft.members.has(row) and set.rows.find(row) is some(place) {
    // These counts make one cycle of the row, and none of the members. So that 1 is a whole
    // multiple of the row's share.
    spec counts = Counts { each: values(set.columns[place]) }
    spec rows = draft.filled.rows
    prove every member in draft.members { dot(member, counts.each) == 0 }
    count_from_members(rows, draft.columns, counts.each, row)
    sum_differs_at(
      range_list(0, rows.size),
      at,
      m => dot(rows[m], counts.each) * dot(row, values(draft.columns[m])),
      _ => 0,
    )
  }
}

// An open place's column makes one cycle of its stand-in, and none of any member.
proof fn open_place_needs_a_member(draft: Draft, set: Basis) {
  require draft.members.size < draft.columns.size
  claim if set.extends(draft) {
    any row in set.rows { not draft.members.has(row) }
  }

  if set.extends(draft) and every row in set.rows { draft.members.has(row) } {
    spec at = draft.members.size
    spec counts = Counts { each: values(draft.columns[at]) }
    prove every m in 0..set.rows.size { dot(set.rows[m], counts.each) == 0 }
    count_from_members(set.rows, set.columns, counts.each, draft.filled.rows[at])
  }
}
