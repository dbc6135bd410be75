type Coefficient = Int where -4 <= it <= 4

fn determinant(a: [Int], b: [Int], c: [Int]) -> Int {
  a[0] * (b[1] * c[2] - b[2] * c[1])
    - a[1] * (b[0] * c[2] - b[2] * c[0])
    + a[2] * (b[0] * c[1] - b[1] * c[0])
}

fn round_trip(basis: Basis, counts: [Int]) -> List<Int> {
  var recovered = List.filled(counts.size, 0)
  for index, row in basis.rows {
    var combined = 0
    for i, coefficient in row { combined += coefficient * counts[i] }
    for i, entry in basis.columns[index] {
      recovered[i] += combined * (entry.to_int() else panic("the test's numbers are small"))
    }
  }

  recovered
}

// Rows can be made up to a set just when their largest determinants share no factor.
fn can_be_completed(rows: [List<Int>]) -> Bool {
  if rows.size == 3 { return determinant(rows[0], rows[1], rows[2]).abs() == 1 }
  var factor = 0
  for index in 0..3 {
    factor = factor.gcd(match rows {
      [a, b] => determinant(a, b, unit(3, index))
      else => rows[0][index]
    })
  }

  factor == 1
}

test "a member is taken just when a set can still be made, and counts come back" (
  offers: List<[Coefficient; 3]>,
  counts: [i32; 3],
) {
  var draft = Draft(Basis(3))
  for offer in offers {
    row = offer.map(coefficient => Int(coefficient))
    wanted = draft.members + [row]
    outcome = draft.with_member(row)
    expect (outcome is not none) == can_be_completed(wanted)
    draft = outcome else continue
    expect draft.members == wanted
    if draft.open_places() == 0 {
      original = counts.map(count => Int(count))
      expect round_trip(draft.finish(), original) == original
      return
    }
  }
}

test "the wide lane and the narrow lane don't make a set, since they'd leave half cycles" {
  wide = Draft(Basis(2)).with_member([1, -1]) else panic("the wide lane fits")
  expect wide.with_member([1, 1]) is none
  both = wide.with_member([4, -3]) else panic("so does this")
  expect round_trip(both.finish(), [123, -45]) == [123, -45]
}

test "a member needs no coefficient of 1" {
  first = Draft(Basis(3)).with_member([6, 10, 15]) else panic("these share no factor")
  second = first.with_member([3, 5, 7]) else panic("nor do these two rows' determinants")
  third = second.with_member([2, 3, 4]) else panic("the determinant is 1 or -1")
  expect round_trip(third.finish(), [123, -45, 6]) == [123, -45, 6]
}
