type Part = Int where -3 <= it <= 3
type Sources = List<[Part; 4]> where it.size <= 5

// With fewer sources than quantities, some errors follow from the others.
test "the terms add up to the variance" (sources: Sources, coefficients: [i8; 4]) {
  covariance = Covariance(4, sources.map(source => source.map(part => Integer.from_int(part))))
  row = coefficients.map(coefficient => Int(coefficient))
  squares = Squares(covariance)
  var total = Integer.from_int(0)
  for at, term in squares.terms { total = total.add(term.at(term.offset(row[..at]), row[at])) }
  expect squares.scale.sign() > 0 and total == covariance.variance(row).mul(squares.scale)
}

test "a term grows both ways from its turning point" (own: Part, offset: Int) {
  term = Square { weight: Integer.from_int(2), earlier: [], own: Integer.from_int(own.abs()) }
  wide = Integer.from_int(offset).mul_int(each(1, 1 << 40))
  point = term.turning_point(wide, 5)
  for below in -4..=point {
    expect term.at(wide, below - 1).compare(term.at(wide, below)) >= 0
  }

  for above in point + 1..5 {
    expect term.at(wide, above + 1).compare(term.at(wide, above)) >= 0
  }
}
