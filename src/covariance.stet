// How the errors of several quantities vary together. It's exact, so errors that tie are equal.
import big { Integer, Nat }
import ./vector { minus_multiple, weighted_sum }

// The covariance of each pair of quantities, in a unit that's up to the caller. A row of
// coefficients stands for that sum of the quantities.
pub type Covariance { pub readonly entries: List<List<Integer>> }

// A source is an independent error. It has what one standard deviation adds to each quantity.
pub fn Covariance.new(count: Size, sources: [List<Integer>]) -> Covariance {
  one = Integer.from_int(1)
  var total = Covariance { entries: List.filled(count, List.filled(count, Integer.from_int(0))) }
  for source in sources { total = total.mixed(one, one.neg(), source) }
  total
}

// The row's covariance with each quantity.
pub fn Covariance.with_each(self, row: [Int]) -> List<Integer> {
  @entries.map(entries => weighted_sum(row, entries))
}

pub fn Covariance.variance(self, row: [Int]) -> Integer { weighted_sum(row, @with_each(row)) }

// What's left of the errors once the row's is known. The second result keeps the numbers small: the
// new unit is the old one times that, and divided by the row's variance.
pub fn Covariance.given(self, row: [Int]) -> (Covariance, Integer) {
  variance = @variance(row)
  if variance.sign() <= 0 { panic("only an error that's still unknown is revealed") }
  @mixed(variance, Integer.from_int(1), @with_each(row)).reduced()
}

// `times` this covariance, less `weight` times that of the source.
fn Covariance.mixed(self, times: Integer, weight: Integer, source: [Integer]) -> Covariance {
  Covariance {
    entries: List.filled_by(@entries.size, i => {
      minus_multiple(@entries[i].map(entry => entry.mul(times)), weight.mul(source[i]), source)
    }),
  }
}

// Divides the entries by their common factor, and returns that too.
fn Covariance.reduced(self) -> (Covariance, Integer) {
  var common = Nat.zero()
  for entries in @entries {
    for entry in entries { common = common.gcd(entry.magnitude) }
  }

  factor = if common.is_zero() { Integer.from_int(1) } else { common.to_integer() }
  smaller = @entries.map(entries => entries.map(entry => exact_quotient(entry, factor)))
  (Covariance { entries: smaller }, factor)
}

fn exact_quotient(multiple: Integer, factor: Integer) -> Integer {
  division = multiple.div_rem_floor(factor) else panic("the factor isn't zero")
  if not division.remainder.is_zero() { panic("a common factor divides each entry") }
  division.quotient
}
