// A set of combinations from whose cycle counts the original ones can be recovered. It's a square
// matrix of whole numbers, kept together with its inverse, which is whole too.
part draft, proofs/basis, proofs/draft

import big { Integer }
import ./vector {
  dot, dot_commutes, dot_linear, dot_unit, is_unit, minus_multiple, sum_in_order, unit, values,
  weighted_sum,
}

pub type Basis {
  pub readonly rows: List<List<Int>>,         // each combination's coefficients
  pub readonly columns: List<List<Integer>>,  // what one cycle of each adds to the original counts
}
  claim is_square(@rows, @columns)
  // Combining any cycle counts and converting back gives the original ones.
  claim every counts: Counts {
    if counts.each.size == @rows.size { recovers(@rows, @columns, counts.each) }
  }
  // One cycle of a member, converted back and combined again, is one of it and none of the others.
  claim is_inverse(@rows, @columns)

// A cycle count for each signal. Unlike those of a List<Int>, these may need more than 64 bits.
pub spec data Counts { each: List<Int> }

pub spec fn is_square(rows: [List<Int>], columns: [List<Integer>]) -> Bool {
  columns.size == rows.size
    and every m in 0..rows.size { rows[m].size == rows.size and columns[m].size == rows.size }
}

// The count that converting back gives one signal, once `counts` have been combined.
pub spec fn recovered(
  rows: [List<Int>],
  columns: [List<Integer>],
  counts: [Int],
  signal: Int,
) -> Int {
  require is_square(rows, columns), 0 <= signal < rows.size

  range_list(0, rows.size).sum(m => dot(rows[m], counts) * columns[m][signal].value())
}

pub spec fn recovers(rows: [List<Int>], columns: [List<Integer>], counts: [Int]) -> Bool {
  is_square(rows, columns)
    and counts.size == rows.size
    and every signal in 0..rows.size { recovered(rows, columns, counts, signal) == counts[signal] }
}

pub spec fn is_inverse(rows: [List<Int>], columns: [List<Integer>]) -> Bool {
  every m, row in rows {
    every n, column in columns {
      dot(row, values(column)) == if m == n { 1 } else { 0 }
    }
  }
}

// The signals themselves, uncombined.
pub fn Basis.new(count: Size) -> Basis {
  claim result.rows.size == count and every at, row in result.rows { is_unit(row, at) }

  rows = List.filled_by(count, index => unit(count, index))
  columns = rows.map(row => row.map(entry => Integer.from_int(entry)))
  prove every m in 0..count { is_unit(rows[m], m) and is_unit(values(columns[m]), m) }
  prove every counts: Counts {
    if counts.each.size == count { recovers(rows, columns, counts.each) }
  } by {
    identity_recovers(rows, columns, counts.each)
  }

  Basis { rows, columns }
}

// No member comes twice.
pub proof fn members_differ(set: Basis, place: Int) {
  require 0 <= place < set.rows.size
  claim not set.rows[..place].has(set.rows[place])
}

// The factors that give one signal's count from the members' counts, with the members in `order`.
pub fn Basis.formula(self, order: [Int], signal: Size) -> List<Integer> {
  proved require is_permutation(order, range_list(0, @rows.size)) and signal < @rows.size
  claim result.size == order.size
  claim every counts: Counts {
    if counts.each.size == @rows.size {
      worked_out(self, order, result, counts.each) == counts.each[signal]
    }
  }

  factors = order.map(at => copy @columns[at][signal])
  prove every counts: Counts {
    if counts.each.size == @rows.size {
      worked_out(self, order, factors, counts.each) == counts.each[signal]
    }
  } by {
    recovers_in_order(self, order, factors, signal, counts.each)
  }

  factors
}

// What a formula comes to, once `counts` have been combined.
pub spec fn worked_out(basis: Basis, order: [Int], factors: [Integer], counts: [Int]) -> Int {
  require factors.size == order.size, every at in order { 0 <= at < basis.rows.size }

  range_list(0, order.size)
    .sum(place => dot(basis.rows[order[place]], counts) * factors[place].value())
}
