// Writes a row's variance as a sum of squares, each of which needs one more of its coefficients. So
// the first few coefficients already show how small the variance could be.
import big { Integer }
import ./covariance { Covariance }
import ./vector { unit, weighted_sum }

// `weight` times the square of a sum, which has `earlier` times the coefficients before this
// term's, and `own` times that one.
pub data Square { weight: Integer, earlier: List<Integer>, own: Integer }
  where not weight.negative and not own.negative

// The terms add up to the variance times `scale`.
pub data Squares { terms: List<Square>, scale: Integer }

// Reveals each quantity's error in turn, from the last. Each term is the variance that goes with
// it.
pub fn Squares.new(errors: Covariance) -> Squares {
  count = errors.entries.size
  var left = copy errors, terms = List<Square>()

  // The variance times `scale` is the terms so far, and `weight` times the variance that's left.
  var scale = Integer.from_int(1), weight = Integer.from_int(1)
  for at in reverse 0..count {
    alone = unit(count, at)
    shares = left.with_each(alone)
    if shares[at + 1..].any(share => not share.is_zero()) { panic("known errors share nothing") }
    term = Square { weight: copy weight, earlier: copy shares[..at], own: copy shares[at] }
    if not term.own.is_zero() {
      (smaller, factor) = left.given(alone)
      (left, scale, weight) = (smaller, scale.mul(term.own), weight.mul(factor))
      terms = terms.map(later => Square { ..later, weight: later.weight.mul(term.own) })
    }

    terms.insert(0, term)
  }

  Squares { terms, scale }
}

// What the earlier coefficients add to the sum that's squared.
pub fn Square.offset(self, start: [Int]) -> Integer { weighted_sum(start, @earlier) }

pub fn Square.at(self, offset: Integer, coefficient: Int) -> Integer {
  sum = offset.add(@own.mul_int(coefficient))
  sum.mul(sum).mul(@weight)
}

// The term never shrinks going down from this coefficient to -limit, or up from the next to
// `limit`.
pub fn Square.turning_point(self, offset: Integer, limit: Int) -> Int {
  division = offset.neg().div_rem_floor(@own) else return 0
  point = division.quotient.to_int() else division.quotient.sign() * Int.max_value()
  point.clamp(-limit - 1, limit)
}
