// Exact sums of products of whole numbers.
import big { Integer }

// The sum of a[i] * b[i].
pub spec fn dot(a: [Int], b: [Int]) -> Int {
  range_list(0, a.size).sum(i => a[i] * (b.get(i) else 0))
}

pub spec fn values(numbers: [Integer]) -> [Int] { numbers.map(number => number.value()) }

pub spec fn squares(numbers: [Int]) -> [Int] { numbers.map(number => number * number) }

pub fn weighted_sum(factors: [Int], weights: [Integer]) -> Integer {
  require factors.size == weights.size
  claim result.value() == dot(factors, values(weights))

  var total = Integer.from_int(0)
  for i, factor in factors { total = total.add(weights[i].mul_int(factor)) }
  total
}

// A 1 at `index`, among zeros.
pub fn unit(count: Size, index: Size) -> List<Int> {
  List.filled_by(count, i => if i == index { 1 } else { 0 })
}

pub proof fn dot_with_item(a: [Int], b: [Int], at: Int, item: Int) {
  require a.size == b.size, 0 <= at < a.size
  claim dot(a.with_item_at(at, item), b) == dot(a, b) + (item - a[at]) * b[at]
}

pub proof fn dot_le(small: [Int], large: [Int], weights: [Int]) {
  require small.size == weights.size, large.size == weights.size
  require every i in 0..weights.size { small[i] <= large[i] and weights[i] >= 0 }
  claim dot(small, weights) <= dot(large, weights)
}
