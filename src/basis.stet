// A set of combinations from whose cycle counts the original ones can be recovered. It's a square
// matrix of whole numbers, kept together with its inverse, which is whole too.
import big { Integer }
import ./vector { unit, weighted_sum }

pub type Basis {
  pub readonly rows: List<List<Int>>,         // each combination's coefficients
  pub readonly columns: List<List<Integer>>,  // what one cycle of each adds to the original counts
}

// The signals themselves, uncombined.
pub fn Basis.new(count: Size) -> Basis {
  rows = List.filled_by(count, index => unit(count, index))
  columns = rows.map(row => row.map(entry => Integer.from_int(entry)))
  Basis { rows, columns }
}

// Puts a combination in place of one row, if the set would still convert back. That's so when the
// combination, written in terms of the rows, takes that row exactly once, added or subtracted.
pub fn Basis.exchange(edit self, at: Size, row: [Int]) -> Bool {
  require at < @rows.size, row.size == @rows.size

  some(sign) = weighted_sum(row, @columns[at]).to_int() else return false
  if sign != 1 and sign != -1 { return false }

  pivot = @columns[at].map(entry => entry.mul_int(sign))
  @columns = List.filled_by(@columns.size, index => {
    column = @columns[index]
    if index == at { copy pivot } else { minus_multiple(column, weighted_sum(row, column), pivot) }
  })

  @rows[at] = copy row
  true
}

fn minus_multiple(column: [Integer], factor: Integer, pivot: [Integer]) -> List<Integer> {
  require column.size == pivot.size

  List.filled_by(column.size, i => column[i].sub(factor.mul(pivot[i])))
}
