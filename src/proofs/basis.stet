// Why a set converts back, at the start and after each exchange.
part of basis

spec fn is_identity(rows: [List<Int>], columns: [List<Integer>]) -> Bool {
  is_square(rows, columns)
    and every m in 0..rows.size { is_unit(rows[m], m) and is_unit(values(columns[m]), m) }
}

proof fn identity_recovers(rows: [List<Int>], columns: [List<Integer>], counts: [Int]) {
  require is_identity(rows, columns), counts.size == rows.size
  claim recovers(rows, columns, counts)

  prove every signal in 0..rows.size {
    recovered(rows, columns, counts, signal) == counts[signal]
  } by {
    dot_unit(rows[signal], counts, signal)
    prove every m in 0..rows.size { columns[m][signal].value() == values(columns[m])[signal] }
    sum_differs_at(
      range_list(0, rows.size),
      signal,
      m => dot(rows[m], counts) * columns[m][signal].value(),
      _ => 0,
    )
  }
}

// What Draft.replace_stand_in does to the two matrices.
spec fn is_exchange(
  rows: [List<Int>],
  columns: [List<Integer>],
  new_rows: [List<Int>],
  new_columns: [List<Integer>],
  at: Int,
  sign: Int,
) -> Bool {
  is_square(rows, columns)
    and is_square(new_rows, new_columns)
    and new_rows.size == rows.size
    and 0 <= at < rows.size
    and (sign == 1 or sign == -1)
    and sign == dot(new_rows[at], values(columns[at]))
    and (every m in 0..rows.size { m == at or new_rows[m] == rows[m] })
    and (every i in 0..rows.size { new_columns[at][i].value() == sign * columns[at][i].value() })
    and every m in 0..rows.size {
      m == at or every i in 0..rows.size {
        new_columns[m][i].value()
          == columns[m][i].value()
            - dot(new_rows[at], values(columns[m])) * new_columns[at][i].value()
      }
    }
}

proof fn exchange_keeps_inverse(
  rows: [List<Int>],
  columns: [List<Integer>],
  new_rows: [List<Int>],
  new_columns: [List<Integer>],
  at: Int,
  sign: Int,
) {
  require is_exchange(rows, columns, new_rows, new_columns, at, sign), is_inverse(rows, columns)
  claim is_inverse(new_rows, new_columns)

  spec pivot = values(new_columns[at])
  prove every m, row in new_rows {
    dot(row, pivot) == if m == at { 1 } else { 0 }
  } by {
    dot_linear(row, values(columns[at]), pivot, pivot, sign, 0)
  }

  prove every m, row in new_rows {
    every n, column in new_columns {
      if n != at {
        dot(row, values(column)) == if m == n { 1 } else { 0 }
      }
    }
  } by {
    dot_linear(
      row,
      values(columns[n]),
      pivot,
      values(column),
      1,
      -dot(new_rows[at], values(columns[n])),
    )
  }
}

// Any combination's count follows from the members' counts.
proof fn count_from_members(
  rows: [List<Int>],
  columns: [List<Integer>],
  counts: [Int],
  row: [Int],
) {
  require recovers(rows, columns, counts), row.size == rows.size
  claim dot(row, counts)
    == range_list(0, rows.size).sum(m => dot(rows[m], counts) * dot(row, values(columns[m])))

  count_from_first_members(rows, columns, counts, row, rows.size)
}

// What the first `members` of the set add to each original count.
spec fn partly_recovered(
  rows: [List<Int>],
  columns: [List<Integer>],
  counts: [Int],
  members: Int,
) -> [Int] {
  require is_square(rows, columns), 0 <= members <= rows.size

  range_list(0, rows.size)
    .map(i => range_list(0, members).sum(m => dot(rows[m], counts) * columns[m][i].value()))
}

proof fn count_from_first_members(
  rows: [List<Int>],
  columns: [List<Integer>],
  counts: [Int],
  row: [Int],
  members: Int,
) {
  require is_square(rows, columns), row.size == rows.size, 0 <= members <= rows.size
  claim dot(row, partly_recovered(rows, columns, counts, members))
    == range_list(0, members).sum(m => dot(rows[m], counts) * dot(row, values(columns[m])))

  if members > 0 {
    spec last = members - 1
    count_from_first_members(rows, columns, counts, row, last)
    dot_linear(
      row,
      partly_recovered(rows, columns, counts, last),
      values(columns[last]),
      partly_recovered(rows, columns, counts, members),
      1,
      dot(rows[last], counts),
    )
  }
}

proof fn exchange_recovers(
  rows: [List<Int>],
  columns: [List<Integer>],
  new_rows: [List<Int>],
  new_columns: [List<Integer>],
  at: Int,
  sign: Int,
  counts: [Int],
) {
  require is_exchange(rows, columns, new_rows, new_columns, at, sign),
    recovers(rows, columns, counts)
  claim recovers(new_rows, new_columns, counts)

  spec all = range_list(0, rows.size)
  spec row = new_rows[at]
  count_from_members(rows, columns, counts, row)
  prove every i in 0..rows.size { recovered(new_rows, new_columns, counts, i) == counts[i] } by {
    spec pivot = new_columns[at][i].value()
    prove recovered(rows, columns, counts, i) == counts[i]
    sum_scaled(
      all,
      pivot,
      m => dot(rows[m], counts) * dot(row, values(columns[m])),
      m => pivot * (dot(rows[m], counts) * dot(row, values(columns[m]))),
    )
    sum_differs_at(
      all,
      at,
      m => dot(new_rows[m], counts) * new_columns[m][i].value(),
      m => dot(rows[m], counts) * columns[m][i].value()
        - pivot * (dot(rows[m], counts) * dot(row, values(columns[m]))),
    )
  }
}

proof fn recovers_in_order(
  basis: Basis,
  order: [Int],
  factors: [Integer],
  signal: Int,
  counts: [Int],
) {
  require recovers(basis.rows, basis.columns, counts), 0 <= signal < basis.rows.size
  require is_permutation(order, range_list(0, basis.rows.size)), factors.size == order.size
  require every place, at in order { factors[place] == basis.columns[at][signal] }
  claim worked_out(basis, order, factors, counts) == counts[signal]

  spec all = range_list(0, order.size)
  sum_in_order(
    all.map(at => dot(basis.rows[at], counts) * basis.columns[at][signal].value()),
    order,
    all.map(place => dot(basis.rows[order[place]], counts) * factors[place].value()),
  )
}
