// Why the terms add up to the variance.
part of squares

// A term can leave out the later coefficients, since their shares are zero.
proof fn term_is_share(term: Square, shares: [Int], row: [Int]) {
  spec at = term.earlier.size

  require row.size == shares.size, at < row.size
  require values(term.earlier) == shares[..at], term.own.value() == shares[at]
  require every i in at + 1..row.size { shares[i] == 0 }

  claim term.of(row) == term.weight.value() * (dot(row, shares) * dot(row, shares))

  sum_join(range_list(0, at + 1), range_list(at + 1, row.size), i => row[i] * shares[i])
  prove dot(row, shares) == dot(row[..at], values(term.earlier)) + shares[at] * row[at]
}

proof fn total_scales(terms: [Square], scaled: [Square], times: Int, row: [Int]) {
  require scaled.size == terms.size
  require every i, term in terms {
    scaled[i].weight.value() == times * term.weight.value()
      and scaled[i].earlier == term.earlier
      and scaled[i].own == term.own
  }

  claim total(scaled, row) == times * total(terms, row)

  if terms.size > 0 {
    spec last = terms.size - 1
    total_scales(terms[..last], scaled[..last], times, row)
    prove scaled[last].of(row) == times * terms[last].of(row)
  }
}

proof fn one_more_term(
  scale: Int,
  whole: Int,
  done: Int,
  weight: Int,
  left: Int,
  own: Int,
  factor: Int,
  smaller: Int,
  share: Int,
) {
  require scale * whole == done + weight * left, smaller * factor == own * left - share * share
  claim scale * own * whole == weight * (share * share) + own * done + weight * factor * smaller
}

pub spec fn Square.is_falling(self, offset: Int, coefficient: Int) -> Bool {
  @own.value() == 0 or offset + @own.value() * coefficient <= 0
}

pub spec fn Square.is_rising(self, offset: Int, coefficient: Int) -> Bool {
  @own.value() == 0 or offset + @own.value() * coefficient >= 0
}

pub proof fn grows_outwards(term: Square, offset: Int, near: Int, far: Int) {
  require (far <= near and term.is_falling(offset, near))
    or (far >= near and term.is_rising(offset, near))
  claim term.height(offset, near) <= term.height(offset, far)

  spec a = offset + term.own.value() * near
  spec b = offset + term.own.value() * far
  prove term.own.value() >= 0
  prove a == b or b <= a <= 0 or 0 <= a <= b
}

proof fn weighted_squares(weight: Int, a: Int, b: Int) {
  require weight >= 0, a == b or b <= a <= 0 or 0 <= a <= b
  claim 0 <= weight * (a * a) <= weight * (b * b)
}

// No term is negative, so the first few never add up to more than all of them.
pub proof fn first_terms_bound(terms: [Square], count: Int, row: [Int]) {
  require 0 <= count <= terms.size
  claim total(terms[..count], row) <= total(terms, row)

  prove every term in terms { term.of(row) >= 0 } by {
    if row.get(term.earlier.size) is some(coefficient) {
      spec sum =
        dot(row[..term.earlier.size], values(term.earlier)) + term.own.value() * coefficient
      weighted_squares(term.weight.value(), sum, sum)
    }
  }
}
