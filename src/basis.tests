type Coefficient = Int where -2 <= it <= 2
type Place = Int where 0 <= it < 3

fn determinant(a: [Int], b: [Int], c: [Int]) -> Int {
  a[0] * (b[1] * c[2] - b[2] * c[1])
    - a[1] * (b[0] * c[2] - b[2] * c[0])
    + a[2] * (b[0] * c[1] - b[1] * c[0])
}

fn round_trip(basis: Basis, counts: [Int]) -> List<Int> {
  var recovered = List.filled(counts.size, 0)
  for index, row in basis.rows {
    var combined = 0
    for i, coefficient in row { combined += coefficient * counts[i] }
    for i, entry in basis.columns[index] {
      recovered[i] += combined * (entry.to_int() else panic("the test's numbers are small"))
    }
  }

  recovered
}

test "a row is exchanged just when the determinant stays 1 or -1, and counts come back" (
  steps: List<(Place, [Coefficient; 3])>,
  counts: [i32; 3],
) {
  original = counts.map(count => Int(count))
  var basis = Basis(3)
  for (at, coefficients) in steps {
    row = coefficients.map(coefficient => Int(coefficient))
    before = copy basis.rows
    var after = copy before
    after[at] = row
    is_whole = determinant(after[0], after[1], after[2]).abs() == 1
    expect basis.exchange(at, row) == is_whole
    expect basis.rows == if is_whole { after } else { before }
    expect round_trip(basis, original) == original
  }
}

test "the wide lane and the narrow lane don't make a set, since they'd leave half cycles" {
  var basis = Basis(2)
  expect basis.exchange(0, [1, -1])
  expect not basis.exchange(1, [1, 1])
  expect basis.exchange(1, [4, -3])
  expect round_trip(basis, [123, -45]) == [123, -45]
}
