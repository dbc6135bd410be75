// Finds the combinations that no other within the limit beats.
//
// The search splits the range of coefficients into ever smaller boxes. It skips a box if even the
// best cost that the box could hold is beaten by a combination that has been found. So it's only
// quick if good ones are found early, and it works outwards from zero to make sure of that.
part proofs/tradeoffs

import big { Integer }
import ./allowed { Limit, is_allowed }
import ./combination { Carriers, Combination, Cost }
import ./front { Front }
import ./vector { dot, dot_le, dot_with_item, squares, values }

// The combination is in the list, or something in the list beats it.
pub spec fn accounts_for(carriers: Carriers, list: [Combination], coefficients: [Int]) -> Bool {
  any listed in list {
    listed.coefficients == coefficients
      or listed.cost.value().is_better(carriers.measures(coefficients))
  }
}

// Some combination within the limit beats this one.
pub spec fn is_beaten(carriers: Carriers, limit: Int, coefficients: [Int]) -> Bool {
  any rival: List<Int> {
    is_allowed(carriers, limit, rival)
      and carriers.measures(rival).is_better(carriers.measures(coefficients))
  }
}

// Each listed combination is within the limit, has its true cost and is unbeaten, and nothing is
// missed.
pub spec fn is_best_list(carriers: Carriers, limit: Int, list: [Combination]) -> Bool {
  (every listed in list {
    is_allowed(carriers, limit, listed.coefficients)
      and listed.cost.value() == carriers.measures(listed.coefficients)
      and not is_beaten(carriers, limit, listed.coefficients)
  })
    and every other: List<Int> {
      if is_allowed(carriers, limit, other) { accounts_for(carriers, list, other) }
    }
}

// The lowest or the highest coefficients in a box. Frequency and delay both rise with each
// coefficient, so a box's two corners have their extremes.
data Corner { coefficients: List<Int>, lane: i128, delay: Integer }

fn Corner.new(carriers: Carriers, coefficient: Int) -> Corner {
  claim result.is_measured(carriers) and result.coefficients.all(each => each == coefficient)

  coefficients = List.filled(carriers.count(), coefficient)
  Corner { lane: carriers.lane(coefficients), delay: carriers.delay(coefficients), coefficients }
}

fn Corner.moved(self, carriers: Carriers, side: Size, coefficient: Int) -> Corner {
  proved require @is_measured(carriers) and side < @coefficients.size
  claim result.is_measured(carriers)
  claim result.coefficients == @coefficients.with_item_at(side, coefficient)

  // Each sum changes by just the one term.
  proof dot_with_item(@coefficients, carriers.lanes, side, coefficient)

  // That goes for the delay too.
  proof dot_with_item(@coefficients, values(carriers.delays), side, coefficient)
  step = coefficient - @coefficients[side]
  var coefficients = copy @coefficients
  coefficients[side] = coefficient
  Corner {
    coefficients,
    lane: @lane + i128(step) * carriers.lanes[side],
    delay: @delay.add(carriers.delays[side].mul_int(step)),
  }
}

// Returns the best tradeoffs, from the longest wavelength to the shortest.
pub fn best_tradeoffs(carriers: Carriers, limit: Limit) -> List<Combination> {
  claim is_best_list(carriers, limit, result)

  // Nothing that's listed is beaten for someone who reads the noise and the delay in metres,
  // either.
  claim every rival: List<Int> {
    if is_allowed(carriers, limit, rival) {
      every listed in result {
        not carriers.measures(rival).is_better_in_metres(carriers.measures(listed.coefficients))
      }
    }
  }

  claim every i in 1..result.size { result[i - 1].cost.lane <= result[i].cost.lane }
  claim terminates

  front = search_outwards(carriers, limit)
  proof front_is_best(carriers, limit, front)
  var found = front.members
  put_in_order(edit found)
  prove every rival: List<Int> {
    every listed in found {
      if carriers.measures(rival).lane > 0
          and carriers.measures(rival).is_better_in_metres(carriers.measures(listed.coefficients)) {
        carriers.measures(rival).is_better(carriers.measures(listed.coefficients))
      }
    }
  } by {
    better_in_cycles_too(carriers, rival, listed.coefficients)
  }

  found
}

fn put_in_order(edit found: List<Combination>) {
  claim is_permutation(found, old found)
  claim every i in 1..found.size { found[i - 1].cost.lane <= found[i].cost.lane }

  found.sort_with(is_listed_before)
}

fn is_listed_before(a: Combination, b: Combination) -> Bool {
  if a.cost.lane != b.cost.lane { return a.cost.lane < b.cost.lane }
  noise_order = a.cost.variance.compare(b.cost.variance)
  if noise_order != 0 { noise_order < 0 } else { a.coefficients > b.coefficients }
}

// Grows a box from zero to the limit, and searches each slab that's added. A combination is only
// beaten by one with no more noise, so the quietest slab goes next. In any other order, the search
// could go through a wide region that has nothing good, with nothing yet found to rule it out.
fn search_outwards(carriers: Carriers, limit: Limit) -> Front {
  claim are_measured(carriers, result.members)
  claim every member in result.members { is_allowed(carriers, limit, member.coefficients) }
  claim every other: List<Int> {
    if is_allowed(carriers, limit, other) { accounts_for(carriers, result.members, other) }
  }

  var found = Front(), low = Corner(carriers, 0), high = Corner(carriers, 0)
  loop {
    decreases carriers.count() * limit - high.coefficients.sum()
    invariant every i, reach in high.coefficients {
      0 <= reach <= limit and low.coefficients[i] == -reach
    }

    // `found` is the answer for the box so far.
    invariant are_measured(carriers, found.members)
    invariant every member in found.members { is_allowed(carriers, limit, member.coefficients) }
    invariant every other: List<Int> {
      if is_in_box(other, low.coefficients, high.coefficients)
          and carriers.measures(other).lane > 0 {
        accounts_for(carriers, found.members, other)
      }
    }

    side = quietest_side(carriers, high.coefficients, limit) else return found
    near = high.coefficients[side] + 1
    far = min(near + near / 4, limit)  // A thicker slab would mix quiet and noisy combinations.
    variance = carriers.variances[side].mul_int(near * near)
    (wider_low, wider_high) = (low.moved(carriers, side, -far), high.moved(carriers, side, far))

    // On that side, the top slab runs from `near` to `far`, and the bottom one is its mirror image.
    top_slab_low = low.moved(carriers, side, near)
    bottom_slab_high = high.moved(carriers, side, -near)
    proof no_variance_around_zero(carriers, low.coefficients, high.coefficients)
    proof variance_with_new_side(
      carriers, low.coefficients, high.coefficients, top_slab_low.coefficients,
      wider_high.coefficients, side,
    )
    proof variance_with_new_side(
      carriers, low.coefficients, high.coefficients, wider_low.coefficients,
      bottom_slab_high.coefficients, side,
    )

    // The box and the two slabs make up the wider box.
    prove every other: List<Int> {
      is_in_box(other, wider_low.coefficients, wider_high.coefficients)
        == (is_in_box(other, low.coefficients, high.coefficients)
          or is_in_box(other, top_slab_low.coefficients, wider_high.coefficients)
          or is_in_box(other, wider_low.coefficients, bottom_slab_high.coefficients))
    }

    search_box(carriers, top_slab_low, wider_high, variance, edit found)
    search_box(carriers, wider_low, bottom_slab_high, variance, edit found)
    (low, high) = (wider_low, wider_high)
  }
}

// The signal whose next coefficient beyond `reach` has the least noise. Returns none if all have
// reached the limit.
fn quietest_side(carriers: Carriers, reach: [Int], limit: Limit) -> Size? {
  claim if result is some(side) { side < reach.size and reach[side] < limit }
  claim if result is none {
    every each in reach { each >= limit }
  }

  var quietest: (Size, Integer)? = none
  for side, coefficient in reach {
    if coefficient >= limit { continue }
    variance = carriers.variances[side].mul_int((coefficient + 1) * (coefficient + 1))
    if quietest is some((_, least)) and least.compare(variance) <= 0 { continue }
    quietest = (side, variance)
  }

  (try quietest).0
}

// Updates `found` with the combinations in the box from `low` to `high`, by searching its halves.
// `variance` is the least that any of them has.
fn search_box(
  carriers: Carriers,
  low: Corner,
  high: Corner,
  take variance: Integer,
  edit found: Front,
) {
  proved require low.is_measured(carriers) and high.is_measured(carriers)
  proved require is_in_box(low.coefficients, low.coefficients, high.coefficients)
  proved require variance.value() == least_variance(carriers, low.coefficients, high.coefficients)
  proved require are_measured(carriers, found.members)
  decreases high.coefficients.sum() - low.coefficients.sum()
  claim are_measured(carriers, found.members)
  claim every member in found.members {
    (old found.members).has(member)
      or is_in_box(member.coefficients, low.coefficients, high.coefficients)
  }

  claim every other: List<Int> {
    if accounts_for(carriers, old found.members, other) {
      accounts_for(carriers, found.members, other)
    }
  }

  claim every other: List<Int> {
    if is_in_box(other, low.coefficients, high.coefficients) and carriers.measures(other).lane > 0 {
      accounts_for(carriers, found.members, other)
    }
  }

  prove every other: List<Int> {
    if is_in_box(other, low.coefficients, high.coefficients) {
      is_bounded(carriers, other, low, high)
    }
  } by {
    box_bounds(carriers, other, low, high)
  }

  // A negative frequency is the mirror image of a positive one, and zero has no wavelength.
  if high.lane <= 0 { return }

  // Nothing in the box does better than this in any way. For a box of one, it's the true cost.
  best = Cost { lane: max(low.lane, 1), variance, delay: distance_from_zero(low.delay, high.delay) }
  if found.beats(best) { return }

  side = widest_side(low.coefficients, high.coefficients) else {
    prove low.coefficients == high.coefficients
    proof variance_of_one(carriers, low.coefficients)
    found.add(Combination { coefficients: copy low.coefficients, cost: best })
    return
  }

  (first, last) = (low.coefficients[side], high.coefficients[side])
  middle = (first + last).floor_div(2)
  lower_high = high.moved(carriers, side, middle)
  upper_low = low.moved(carriers, side, middle + 1)
  weight = carriers.variances[side]
  before = least_square(first, last)
  proof variance_with_new_side(
    carriers, low.coefficients, high.coefficients, low.coefficients, lower_high.coefficients, side,
  )
  proof variance_with_new_side(
    carriers, low.coefficients, high.coefficients, upper_low.coefficients, high.coefficients, side,
  )

  // The two halves make up the box.
  prove every other: List<Int> {
    is_in_box(other, low.coefficients, high.coefficients)
      == (is_in_box(other, low.coefficients, lower_high.coefficients)
        or is_in_box(other, upper_low.coefficients, high.coefficients))
  }

  // The half that's nearer to zero goes first, since its low noise rules out the most.
  if middle >= 0 {
    search_box(carriers, low, lower_high, best.variance, edit found)
    rise = weight.mul_int(least_square(middle + 1, last) - before)
    search_box(carriers, upper_low, high, best.variance.add(rise), edit found)
  } else {
    search_box(carriers, upper_low, high, best.variance, edit found)
    rise = weight.mul_int(least_square(first, middle) - before)
    search_box(carriers, low, lower_high, best.variance.add(rise), edit found)
  }
}

// The least square of a number from `first` to `last`.
fn least_square(first: Int, last: Int) -> Int {
  claim result == nearest_zero(first, last) * nearest_zero(first, last)

  if first > 0 { first * first } else if last < 0 { last * last } else { 0 }
}

fn distance_from_zero(low: Integer, high: Integer) -> Integer {
  if low.sign() > 0 { low } else if high.sign() < 0 { high.neg() } else { Integer.from_int(0) }
}

// Returns none if the box holds just one combination.
fn widest_side(low: [Int], high: [Int]) -> Size? {
  claim if result is some(side) { side < low.size and low[side] < high[side] }
  claim if result is none {
    every side in 0..low.size { high[side] <= low[side] }
  }

  var widest: Size? = none, widest_width = 0
  for side in 0..low.size {
    width = high[side] - low[side]
    if width > widest_width { (widest, widest_width) = (side, width) }
  }

  widest
}
