// Writes a row's variance as a sum of squares, each of which needs one more of its coefficients. So
// the first few coefficients already show how small the variance could be.
part proofs/squares

import big { Integer }
import ./covariance { Covariance }
import ./vector { dot, dot_unit, unit, values, weighted_sum }

// `weight` times the square of a sum, which has `earlier` times the coefficients before this
// term's, and `own` times that one.
pub data Square { weight: Integer, earlier: List<Integer>, own: Integer }
  where not weight.negative and not own.negative

pub spec fn Square.height(self, offset: Int, coefficient: Int) -> Int {
  sum = offset + @own.value() * coefficient
  @weight.value() * (sum * sum)
}

pub spec fn Square.of(self, row: [Int]) -> Int {
  coefficient = row.get(@earlier.size) else return 0
  @height(dot(row[..@earlier.size], values(@earlier)), coefficient)
}

pub spec fn total(terms: [Square], row: [Int]) -> Int { terms.sum(term => term.of(row)) }

pub data Squares { terms: List<Square>, scale: Integer }

// The terms add up to the variance times `scale`.
pub spec fn Squares.add_up_to(self, covariance: Covariance) -> Bool {
  @scale.value() > 0
    and @terms.size == covariance.entries.size
    and (every at, term in @terms { term.earlier.size == at })
    and every row: List<Int> {
      if covariance.covers(row) {
        total(@terms, row) == @scale.value() * covariance.between(row, row)
      }
    }
}

// Reveals each quantity's error in turn, from the last. Each term is the variance that goes with
// it.
pub fn Squares.new(covariance: Covariance) -> Squares {
  claim result.add_up_to(covariance)

  count = covariance.entries.size
  var left = copy covariance, terms = List<Square>()
  var scale = Integer.from_int(1), weight = Integer.from_int(1)
  for at in reverse 0..count {
    invariant left.entries.size == count and scale.value() > 0 and terms.size == count - at
    invariant every i, term in terms { term.earlier.size == at + i }
    invariant every row: List<Int> {
      if row.size == count {
        scale.value() * covariance.between(row, row)
          == total(terms, row) + weight.value() * left.between(row, row)
      }
    }

    alone = unit(count, at)
    shares = left.with_each(alone)
    if shares[at + 1..].any(share => not share.is_zero()) {
      panic("known covariance share nothing")
    }

    term = Square { weight: copy weight, earlier: copy shares[..at], own: copy shares[at] }
    if term.own.is_zero() {
      if term.earlier.any(share => not share.is_zero()) { panic("nor does an error of zero") }
      prove every row: List<Int> {
        if row.size == count { term.of(row) == 0 }
      } by {
        prove dot(row[..at], values(term.earlier)) == 0
      }
    } else {
      (smaller, factor) = left.given(alone)
      scaled = terms.map(later => Square { ..later, weight: later.weight.mul(term.own) })
      proof dot_unit(alone, values(shares), at)
      prove left.between(alone, alone) == term.own.value()
      prove every row: List<Int> {
        if row.size == count {
          scale.value() * term.own.value() * covariance.between(row, row)
            == term.of(row)
              + total(scaled, row)
              + weight.value() * factor.value() * smaller.between(row, row)
        }
      } by {
        term_is_share(term, values(shares), row)
        total_scales(terms, scaled, term.own.value(), row)
        prove left.between(row, alone) == dot(row, values(shares))
        one_more_term(
          scale.value(),
          covariance.between(row, row),
          total(terms, row),
          weight.value(),
          left.between(row, row),
          term.own.value(),
          factor.value(),
          smaller.between(row, row),
          left.between(row, alone),
        )
      }

      (left, terms, scale, weight) = (smaller, scaled, scale.mul(term.own), weight.mul(factor))
    }

    terms.insert(0, term)
  }

  if left != Covariance(count, []) { panic("nothing is left once every error is known") }
  Squares { terms, scale }
}

// What the earlier coefficients add to the sum that's squared.
pub fn Square.offset(self, start: [Int]) -> Integer {
  claim result.value() == dot(start, values(@earlier))

  weighted_sum(start, @earlier)
}

pub fn Square.at(self, offset: Integer, coefficient: Int) -> Integer {
  claim result.value() == @height(offset.value(), coefficient)

  sum = offset.add(@own.mul_int(coefficient))
  sum.mul(sum).mul(@weight)
}

// The term never shrinks going down from this coefficient to -limit, or up from the next to
// `limit`.
pub fn Square.turning_point(self, offset: Integer, limit: Int) -> Int {
  proved require 0 <= limit < Int.max_value()
  claim -limit - 1 <= result <= limit
  claim result < -limit or @is_falling(offset.value(), result)
  claim result == limit or @is_rising(offset.value(), result + 1)

  division = offset.neg().div_rem_floor(@own) else return 0
  point = division.quotient.to_int() else division.quotient.sign() * Int.max_value()
  point.clamp(-limit - 1, limit)
}
