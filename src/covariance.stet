// How the errors of several quantities vary together. It's exact, so errors that tie are equal.
part proofs/covariance

import big { Integer, Nat }
import ./vector { dot, dot_linear, minus_multiple, values, weighted_sum }

// The covariance of each pair of quantities, in a unit that's up to the caller. A row of
// coefficients stands for that sum of the quantities.
pub type Covariance { pub readonly entries: List<List<Integer>> }
  claim every line in @entries { line.size == @entries.size }

pub spec fn Covariance.covers(self, row: [Int]) -> Bool { row.size == @entries.size }

spec fn Covariance.shares(self, row: [Int]) -> [Int] {
  @entries.map(line => dot(row, values(line)))
}

// The covariance of two rows.
pub spec fn Covariance.between(self, a: [Int], b: [Int]) -> Int { dot(a, @shares(b)) }

// The same, once the errors of the `fixed` rows are known. For normal errors, knowing m leaves
// cov(a, b) - cov(a, m) * cov(b, m) / cov(m, m). Here that's multiplied by cov(m, m) to keep it
// whole.
pub spec fn Covariance.after(self, fixed: [List<Int>], a: [Int], b: [Int]) -> Int {
  m = fixed.last() else return @between(a, b)
  earlier = fixed[..fixed.size - 1]
  @after(earlier, m, m) * @after(earlier, a, b) - @after(earlier, a, m) * @after(earlier, b, m)
}

// A source is an independent error. It has what one standard deviation adds to each quantity.
pub fn Covariance.new(count: Size, sources: [List<Integer>]) -> Covariance {
  proved require every source in sources { source.size == count }
  claim result.entries.size == count
  claim every a: List<Int> {
    every b: List<Int> {
      if a.size == count and b.size == count {
        result.between(a, b) == sources.sum(each => dot(a, values(each)) * dot(b, values(each)))
      }
    }
  }

  one = Integer.from_int(1)
  var total = Covariance { entries: List.filled(count, List.filled(count, Integer.from_int(0))) }
  for at, source in sources {
    invariant total.entries.size == count
    invariant every a: List<Int> {
      every b: List<Int> {
        if a.size == count and b.size == count {
          total.between(a, b)
            == sources[..at].sum(each => dot(a, values(each)) * dot(b, values(each)))
        }
      }
    }

    total = total.mixed(one, one.neg(), source)
  }

  total
}

// The row's covariance with each quantity.
pub fn Covariance.with_each(self, row: [Int]) -> List<Integer> {
  claim result.size == @entries.size and values(result) == @shares(row)

  @entries.map(line => weighted_sum(row, line))
}

pub fn Covariance.variance(self, row: [Int]) -> Integer {
  claim result.value() == @between(row, row)

  weighted_sum(row, @with_each(row))
}

// What's left of the errors once the row's is known. The second result keeps the numbers small: the
// new unit is the old one times that, and divided by the row's variance.
pub fn Covariance.given(self, row: [Int]) -> (Covariance, Integer) {
  claim @between(row, row) > 0 and result.1.value() > 0 and result.0.entries.size == @entries.size
  claim every a: List<Int> {
    every b: List<Int> {
      if @covers(a) and @covers(b) {
        result.0.between(a, b) * result.1.value()
          == @between(row, row) * @between(a, b) - @between(a, row) * @between(b, row)
      }
    }
  }

  variance = @variance(row)
  if variance.sign() <= 0 { panic("only an error that's still unknown is revealed") }
  @mixed(variance, Integer.from_int(1), @with_each(row)).reduced()
}

// `times` this covariance, less `weight` times that of the source.
fn Covariance.mixed(self, times: Integer, weight: Integer, source: [Integer]) -> Covariance {
  proved require source.size == @entries.size
  claim result.entries.size == @entries.size
  claim every a: List<Int> {
    every b: List<Int> {
      if @covers(a) and @covers(b) {
        result.between(a, b)
          == times.value() * @between(a, b)
            - weight.value() * dot(a, values(source)) * dot(b, values(source))
      }
    }
  }

  mix = Covariance {
    entries: List.filled_by(@entries.size, i => {
      minus_multiple(@entries[i].map(entry => entry.mul(times)), weight.mul(source[i]), source)
    }),
  }

  proof mixing_is_linear(self, mix, times.value(), weight.value(), values(source))
  mix
}

// Divides the entries by their common factor, and returns that too.
fn Covariance.reduced(self) -> (Covariance, Integer) {
  claim result.0.entries.size == @entries.size and result.1.value() > 0
  claim every a: List<Int> {
    every b: List<Int> {
      if @covers(a) and @covers(b) { result.0.between(a, b) * result.1.value() == @between(a, b) }
    }
  }

  var common = Nat.zero()
  for line in @entries {
    for entry in line { common = common.gcd(entry.magnitude) }
  }

  factor = if common.is_zero() { Integer.from_int(1) } else { common.to_integer() }
  smaller = Covariance {
    entries: @entries.map(line => line.map(each => exact_quotient(each, factor))),
  }

  proof mixing_is_linear(smaller, self, factor.value(), 0, range_list(0, @entries.size))
  (smaller, factor)
}

fn exact_quotient(multiple: Integer, factor: Integer) -> Integer {
  claim result.value() * factor.value() == multiple.value()

  division = multiple.div_rem_floor(factor) else panic("the factor isn't zero")
  if not division.remainder.is_zero() { panic("a common factor divides each entry") }
  division.quotient
}
