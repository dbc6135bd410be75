// Which combinations and sets the limit allows.
import ./basis { Basis }
import ./combination { Carriers, Measures }
import ./vector { dot_negated, values }

// The top of this range keeps the square of a coefficient in an Int.
pub type Limit = Int where 1 <= it <= 1_000_000_000

// The combinations that compete: those within the limit that have a wavelength. Of a combination
// and its negative, it's the one with the positive frequency.
pub spec fn is_allowed(carriers: Carriers, limit: Int, coefficients: [Int]) -> Bool {
  coefficients.size == carriers.signals.size
    and coefficients.all(coefficient => -limit <= coefficient <= limit)
    and carriers.measures(coefficients).lane > 0
}

// Leaving out the negative frequencies loses nothing. Each is the negative of a combination that
// competes, with the same wavelength, noise and size of delay.
pub proof fn negative_is_allowed(carriers: Carriers, limit: Int, coefficients: [Int]) {
  require coefficients.size == carriers.signals.size, carriers.measures(coefficients).lane < 0
  require coefficients.all(coefficient => -limit <= coefficient <= limit)

  spec negative = coefficients.map(coefficient => -coefficient)
  spec measures = carriers.measures(coefficients)
  claim is_allowed(carriers, limit, negative)
  claim carriers.measures(negative) == Measures { ..measures, lane: -measures.lane }

  dot_negated(coefficients, negative, carriers.lanes)
  dot_negated(coefficients, negative, values(carriers.delays))
}

// The set has a member for each signal, and each is within the limit and has a wavelength.
pub spec fn is_within(set: Basis, carriers: Carriers, limit: Int) -> Bool {
  set.rows.size == carriers.count() and every row in set.rows { is_allowed(carriers, limit, row) }
}
