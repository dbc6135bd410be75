import ./model { determinant, subsets }

type Coefficient = Int where -3 <= it <= 3
type Rows = List<[Coefficient; 3]> where it.size <= 8

test "candidates are too few while they miss a direction, or would leave half cycles" {
  expect too_few(3, [], [[1, -1, 0], [0, 1, -1], [1, 0, -1], [1, 0, 0]]) == 3
  expect too_few(3, [[1, -1, 0]], [[0, 1, -1], [1, 1, 0], [0, 1, 1], [1, 0, 0]]) == 3
  expect too_few(3, [], [[1, 0, 0], [0, 1, 0]]) == 2
}

// The counts follow from some rows' just when the determinants among them share no factor.
test "candidates stop being too few as soon as the counts follow from theirs" (drawn: Rows) {
  rows = drawn.map(row => row.map(coefficient => Int(coefficient)))
  var expected = 0
  for size in 1..=rows.size {
    var factor = 0
    for picks in subsets(size, 3) {
      factor = factor.gcd(determinant(picks.map(pick => copy rows[pick])))
    }

    if factor != 1 { expected = size }
  }

  expect too_few(3, [], rows) == expected
}
