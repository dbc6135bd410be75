// Finds the combinations that no other within the limit beats.
//
// The search splits the range of coefficients into ever smaller boxes. It skips a box if even the
// best cost that the box could hold is beaten by a combination that has been found.
import big { Integer }
import ./combination { Carriers, Combination, Cost }

// The top of this range keeps the square of a coefficient in an Int.
pub type Limit = Int where 1 <= it <= 1_000_000_000

// Returns the best tradeoffs, from the longest wavelength to the shortest.
pub fn best_tradeoffs(carriers: Carriers, limit: Limit) -> List<Combination> {
  var found = List<Combination>()
  low = List.filled(carriers.count(), -limit)
  high = List.filled(carriers.count(), Int(limit))
  search(carriers, low, high, edit found)
  found.sort_with(is_listed_before)
  found
}

fn is_listed_before(a: Combination, b: Combination) -> Bool {
  if a.cost.lane != b.cost.lane { return a.cost.lane < b.cost.lane }
  noise_order = a.cost.variance.compare(b.cost.variance)
  if noise_order != 0 { noise_order < 0 } else { a.coefficients > b.coefficients }
}

// Updates `found` with the combinations whose coefficients lie from `low` to `high`.
fn search(carriers: Carriers, low: [Int], high: [Int], edit found: List<Combination>) {
  // A negative frequency is the mirror image of a positive one, and zero has no wavelength.
  if carriers.lane(high) <= 0 { return }
  best = best_case(carriers, low, high)
  if found.any(rival => rival.cost.beats(best)) { return }

  side = widest_side(low, high) else {
    found.retain(rival => not best.beats(rival.cost))
    found.push(Combination { coefficients: low, cost: best })
    return
  }

  middle = (low[side] + high[side]).floor_div(2)
  var lower_high = copy high, upper_low = copy low
  lower_high[side] = middle
  upper_low[side] = middle + 1

  // Small coefficients go first, since their low noise rules out the most.
  if middle >= 0 {
    search(carriers, low, lower_high, edit found)
    search(carriers, upper_low, high, edit found)
  } else {
    search(carriers, upper_low, high, edit found)
    search(carriers, low, lower_high, edit found)
  }
}

// No combination in the box does better than this in any way. For a box of one, it's the true cost.
fn best_case(carriers: Carriers, low: [Int], high: [Int]) -> Cost {
  quietest = List.filled_by(low.size, i => 0.clamp(low[i], high[i]))
  Cost {
    lane: max(carriers.lane(low), 1),
    variance: carriers.variance(quietest),
    delay: distance_from_zero(carriers.delay(low), carriers.delay(high)),
  }
}

fn distance_from_zero(low: Integer, high: Integer) -> Integer {
  if low.sign() > 0 { low } else if high.sign() < 0 { high.neg() } else { Integer.from_int(0) }
}

// Returns none if the box holds just one combination.
fn widest_side(low: [Int], high: [Int]) -> Size? {
  var widest: Size? = none, widest_width = 0
  for side in 0..low.size {
    width = high[side] - low[side]
    if width > widest_width { (widest, widest_width) = (side, width) }
  }

  widest
}
