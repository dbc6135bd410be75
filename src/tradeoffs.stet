// Finds the combinations that no other within the limit beats.
//
// The search splits the range of coefficients into ever smaller boxes. It skips a box if even the
// best cost that the box could hold is beaten by a combination that has been found.
import big { Integer }
import ./combination { Carriers, Combination, Cost }

// The top of this range keeps the square of a coefficient in an Int.
pub type Limit = Int where 1 <= it <= 1_000_000_000

// The lowest or the highest coefficients in a box. Frequency and delay both rise with each
// coefficient, so a box's two corners have their extremes.
data Corner { coefficients: List<Int>, lane: i128, delay: Integer }

fn Corner.new(carriers: Carriers, coefficient: Int) -> Corner {
  coefficients = List.filled(carriers.count(), coefficient)
  Corner { lane: carriers.lane(coefficients), delay: carriers.delay(coefficients), coefficients }
}

fn Corner.moved(self, carriers: Carriers, side: Size, coefficient: Int) -> Corner {
  step = coefficient - @coefficients[side]
  var coefficients = copy @coefficients
  coefficients[side] = coefficient
  Corner {
    coefficients,
    lane: @lane + i128(step) * carriers.lanes[side],
    delay: @delay.add(carriers.delays[side].mul_int(step)),
  }
}

// Returns the best tradeoffs, from the longest wavelength to the shortest.
pub fn best_tradeoffs(carriers: Carriers, limit: Limit) -> List<Combination> {
  var found = List<Combination>()
  search(
    carriers,
    Corner(carriers, -limit),
    Corner(carriers, limit),
    Integer.from_int(0),
    edit found,
  )
  found.sort_with(is_listed_before)
  found
}

fn is_listed_before(a: Combination, b: Combination) -> Bool {
  if a.cost.lane != b.cost.lane { return a.cost.lane < b.cost.lane }
  noise_order = a.cost.variance.compare(b.cost.variance)
  if noise_order != 0 { noise_order < 0 } else { a.coefficients > b.coefficients }
}

// Updates `found` with the combinations in the box from `low` to `high`. `variance` is the least
// that any of them has.
fn search(
  carriers: Carriers,
  low: Corner,
  high: Corner,
  take variance: Integer,
  edit found: List<Combination>,
) {
  // A negative frequency is the mirror image of a positive one, and zero has no wavelength.
  if high.lane <= 0 { return }

  // Nothing in the box does better than this in any way. For a box of one, it's the true cost.
  best = Cost { lane: max(low.lane, 1), variance, delay: distance_from_zero(low.delay, high.delay) }
  if found.any(rival => rival.cost.beats(best)) { return }

  side = widest_side(low.coefficients, high.coefficients) else {
    found.retain(rival => not best.beats(rival.cost))
    found.push(Combination { coefficients: copy low.coefficients, cost: best })
    return
  }

  (first, last) = (low.coefficients[side], high.coefficients[side])
  middle = (first + last).floor_div(2)
  lower_high = high.moved(carriers, side, middle)
  upper_low = low.moved(carriers, side, middle + 1)
  weight = carriers.variances[side]
  before = least_square(first, last)

  // The half that's nearer to zero goes first, since its low noise rules out the most.
  if middle >= 0 {
    search(carriers, low, lower_high, best.variance, edit found)
    rise = weight.mul_int(least_square(middle + 1, last) - before)
    search(carriers, upper_low, high, best.variance.add(rise), edit found)
  } else {
    search(carriers, upper_low, high, best.variance, edit found)
    rise = weight.mul_int(least_square(first, middle) - before)
    search(carriers, low, lower_high, best.variance.add(rise), edit found)
  }
}

// The least square of a number from `first` to `last`.
fn least_square(first: Int, last: Int) -> Int {
  if first > 0 { first * first } else if last < 0 { last * last } else { 0 }
}

fn distance_from_zero(low: Integer, high: Integer) -> Integer {
  if low.sign() > 0 { low } else if high.sign() < 0 { high.neg() } else { Integer.from_int(0) }
}

// Returns none if the box holds just one combination.
fn widest_side(low: [Int], high: [Int]) -> Size? {
  var widest: Size? = none, widest_width = 0
  for side in 0..low.size {
    width = high[side] - low[side]
    if width > widest_width { (widest, widest_width) = (side, width) }
  }

  widest
}
