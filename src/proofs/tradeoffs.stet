// Why it's safe for the search to skip a box.
part of tradeoffs

spec fn Corner.is_measured(self, carriers: Carriers) -> Bool {
  @coefficients.size == carriers.signals.size
    and @lane == dot(@coefficients, carriers.lanes)
    and @delay.value() == dot(@coefficients, values(carriers.delays))
}

// Each combination has a wavelength, and its true cost.
spec fn are_measured(carriers: Carriers, combinations: [Combination]) -> Bool {
  every each in combinations {
    each.cost.value() == carriers.measures(each.coefficients) and each.cost.lane > 0
  }
}

spec fn is_in_box(point: [Int], low: [Int], high: [Int]) -> Bool {
  point.size == low.size
    and point.size == high.size
    and every i in 0..point.size { low[i] <= point[i] <= high[i] }
}

spec fn nearest_zero(first: Int, last: Int) -> Int {
  if first > 0 { first } else if last < 0 { last } else { 0 }
}

spec fn least_squares(low: [Int], high: [Int]) -> [Int] {
  squares(range_list(0, min(low.size, high.size)).map(i => nearest_zero(low[i], high[i])))
}

spec fn least_variance(carriers: Carriers, low: [Int], high: [Int]) -> Int {
  dot(least_squares(low, high), values(carriers.variances))
}

spec fn is_bounded(carriers: Carriers, point: [Int], low: Corner, high: Corner) -> Bool {
  measures = carriers.measures(point)
  low.lane <= measures.lane <= high.lane
    and least_variance(carriers, low.coefficients, high.coefficients) <= measures.variance
    and max(low.delay.value(), -high.delay.value()) <= measures.delay
}

proof fn box_bounds(carriers: Carriers, point: [Int], low: Corner, high: Corner) {
  require low.is_measured(carriers), high.is_measured(carriers)
  require is_in_box(point, low.coefficients, high.coefficients)
  claim is_bounded(carriers, point, low, high)

  dot_le(low.coefficients, point, carriers.lanes)
  dot_le(point, high.coefficients, carriers.lanes)
  dot_le(low.coefficients, point, values(carriers.delays))
  dot_le(point, high.coefficients, values(carriers.delays))
  dot_le(
    least_squares(low.coefficients, high.coefficients),
    squares(point),
    values(carriers.variances),
  )
}

proof fn no_variance_around_zero(carriers: Carriers, low: [Int], high: [Int]) {
  require low.size == high.size, every i in 0..low.size { low[i] <= 0 <= high[i] }
  claim least_variance(carriers, low, high) == 0
}

proof fn variance_of_one(carriers: Carriers, point: [Int]) {
  claim least_variance(carriers, point, point) == carriers.measures(point).variance

  prove least_squares(point, point) == squares(point)
}

// A new range for one side of a box changes just that side's share of the variance.
proof fn variance_with_new_side(
  carriers: Carriers,
  low: [Int],
  high: [Int],
  new_low: [Int],
  new_high: [Int],
  side: Int,
) {
  require low.size == carriers.signals.size, high.size == low.size
  require new_low.size == low.size, new_high.size == low.size, 0 <= side < low.size
  require every i in 0..low.size {
    i == side or (new_low[i] == low[i] and new_high[i] == high[i])
  }

  spec before = nearest_zero(low[side], high[side])
  spec after = nearest_zero(new_low[side], new_high[side])
  claim least_variance(carriers, new_low, new_high)
    == least_variance(carriers, low, high)
      + carriers.variances[side].value() * (after * after - before * before)

  prove least_squares(new_low, new_high)
    == least_squares(low, high).with_item_at(side, after * after)
  dot_with_item(least_squares(low, high), values(carriers.variances), side, after * after)
}

proof fn better_in_cycles_too(carriers: Carriers, rival: [Int], listed: [Int]) {
  require listed.size == carriers.signals.size, carriers.measures(rival).lane > 0
  require carriers.measures(rival).is_better_in_metres(carriers.measures(listed))
  claim carriers.measures(rival).is_better(carriers.measures(listed))

  spec a = carriers.measures(rival)
  spec b = carriers.measures(listed)
  prove b.variance >= 0
  prove 0 < a.lane * a.lane <= b.lane * b.lane
  scaled_down(a.variance, b.variance, a.lane * a.lane, b.lane * b.lane)
  scaled_down(a.delay, b.delay, a.lane, b.lane)
}

proof fn scaled_down(a: Int, b: Int, small: Int, large: Int) {
  require b >= 0, 0 < small <= large, a * large <= b * small
  claim a <= b
}

// If a rival beat a member, then so would the member that accounts for that rival.
proof fn front_is_best(carriers: Carriers, limit: Int, found: Front) {
  require are_measured(carriers, found.members)
  require every member in found.members { is_allowed(carriers, limit, member.coefficients) }
  require every other: List<Int> {
    if is_allowed(carriers, limit, other) { accounts_for(carriers, found.members, other) }
  }

  claim is_best_list(carriers, limit, found.members)
}
