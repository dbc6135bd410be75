// A slow, plain version of the cascade, written from README.md. It takes its variances from
// determinants, and tries every combination. Like the model, it imports none of the program.
import big { Integer }
import ./model { Entry, Exact, Fraction, Unknowns, alone, determinant, fraction, subsets, unbeaten }

const light = 299_792_458

fn decimal_fraction(number: F64) -> Fraction {
  (whole, some(part)) = "{number.without_exponent()}.".cut('.') else panic("a point was added")
  places = part.trim_suffix(".")
  Fraction {
    above: Integer.parse_decimal("{whole}{places}") else panic("expected digits"),
    below: Integer.from_int(10).pow(places.size),
  }
}

// The covariances of the signals' counts, the range and the delay, in that order, times `scale`.
pub data CovarianceTable { table: List<List<Integer>>, scale: Integer }

pub fn covariance_table(entries: [Entry], unknowns: Unknowns) -> CovarianceTable {
  (zero, one) = (fraction(0, 1), fraction(1, 1))
  first = fraction(entries[0].hertz(), 1)
  per_range = entries.map(entry => fraction(entry.hertz(), light)) + [one, zero]
  per_delay =
    entries.map(entry => fraction(1, entry.hertz()).times(first).times(per_range[0])) + [zero, one]
  range = per_range.map(cycles => cycles.times(decimal_fraction(unknowns.range)))
  delay = per_delay.map(cycles => cycles.times(decimal_fraction(unknowns.delay)))
  table = List.filled_by(range.size, i => List.filled_by(range.size, j => {
    noise = if i == j and i < entries.size { entries[i].noise_cycles() } else { zero }
    noise.times(noise).plus(range[i].times(range[j])).plus(delay[i].times(delay[j]))
  }))

  var scale = Integer.from_int(1)
  for entry in table.join([]) {
    lowest = quotient(entry.below, entry.below.magnitude.gcd(entry.above.magnitude).to_integer())
    scale = scale.mul(quotient(lowest, lowest.magnitude.gcd(scale.magnitude).to_integer()))
  }

  CovarianceTable {
    table: table.map(row => row.map(entry => quotient(entry.above.mul(scale), entry.below))),
    scale,
  }
}

fn quotient(a: Integer, b: Integer) -> Integer {
  (a.div_rem_floor(b) else panic("expected a divisor")).quotient
}

fn CovarianceTable.between(self, a: [Int], b: [Int]) -> Integer {
  var total = Integer.from_int(0)
  for i, x in a {
    for j, y in b { total = total.add(@table[i][j].mul_int(x * y)) }
  }

  total
}

fn wide_determinant(rows: [List<Integer>]) -> Integer {
  if rows.is_empty() { return Integer.from_int(1) }
  var total = Integer.from_int(0)
  for column, entry in rows[0] {
    term = entry.mul(wide_determinant(rows[1..].map(row => row[..column] + row[column + 1..])))
    total = if column % 2 == 0 { total.add(term) } else { total.sub(term) }
  }

  total
}

// The determinant of the rows' covariances. It's the product of their step variances.
fn CovarianceTable.volume(self, rows: [List<Int>]) -> Integer {
  wide_determinant(rows.map(a => rows.map(b => @between(a, b))))
}

pub fn CovarianceTable.deviation(self, row: [Int], given: [List<Int>]) -> F64 {
  Fraction { above: @volume(given + [row]), below: @volume(given).mul(@scale) }.float().sqrt()
}

pub fn CovarianceTable.range(self, given: [List<Int>]) -> F64 {
  @deviation(alone(@table.size, @table.size - 2), given)
}

pub fn CovarianceTable.delay(self, given: [List<Int>]) -> F64 {
  @deviation(alone(@table.size, @table.size - 1), given)
}

// Whether some set that converts back has these rows, and otherwise only ones from `all`.
pub fn can_complete(rows: [List<Int>], all: [Exact]) -> Bool {
  count = rows[0].size

  // A factor that the rows' largest determinants share would divide the whole set's.
  var factor = 0
  for columns in subsets(count, rows.size) {
    factor = factor.gcd(determinant(rows.map(row => columns.map(column => row[column]))))
  }

  factor == 1
    and (rows.size == count or all.any(next => can_complete(rows + [next.coefficients], all)))
}

// The members in their order. Those after `first` are chosen from `all`.
pub fn expected_cascade(
  errors: CovarianceTable,
  all: [Exact],
  first: [List<Int>] = [],
) -> List<List<Int>> {
  listed = unbeaten(all)
  var members = copy first
  for _ in first.size..all[0].coefficients.size {
    var ranked = all.map(
      each => (
        errors.volume(members + [each.coefficients]),
        not listed.has(each),
        errors.volume([each.coefficients]),
        copy each.coefficients,
      )
    )
    ranked.sort_with((a, b) => (a.0.compare(b.0), a.1, a.2.compare(b.2), b.3) < (0, b.1, 0, a.3))
    best = ranked.first_where(each => can_complete(members + [each.3], all))
    members.push((best else panic("the last member allowed a set")).3)
  }

  members
}

// The chance that a normal error is under half a cycle, by Simpson's rule.
pub fn chance_of(error: F64) -> F64 {
  width = min(0.5 / error, 9.0) / 2000.0  // Nothing that a float can show lies further out.
  var total = 0.0
  for i in 0..=2000 {
    weight = if i == 0 or i == 2000 { 1.0 } else if i % 2 == 1 { 4.0 } else { 2.0 }
    total += weight * (-(F64(i) * width).powi(2) / 2.0).exp()
  }

  total * width / 3.0 * (2.0 / F64(-1).acos()).sqrt()
}
