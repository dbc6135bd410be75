// Exact sums of products of whole numbers.
import big { Integer }

// The sum of a[i] * b[i].
pub spec fn dot(a: [Int], b: [Int]) -> Int {
  range_list(0, a.size).sum(i => a[i] * (b.get(i) else 0))
}

pub spec fn values(numbers: [Integer]) -> [Int] { numbers.map(number => number.value()) }

pub spec fn squares(numbers: [Int]) -> [Int] { numbers.map(number => number * number) }

pub fn weighted_sum(factors: [Int], weights: [Integer]) -> Integer {
  require factors.size == weights.size
  claim result.value() == dot(factors, values(weights))

  var total = Integer.from_int(0)
  for i, factor in factors { total = total.add(weights[i].mul_int(factor)) }
  total
}

// a - factor * b.
pub fn minus_multiple(a: [Integer], factor: Integer, b: [Integer]) -> List<Integer> {
  require a.size == b.size
  claim result.size == a.size
  claim every i, entry in result {
    entry.value() == a[i].value() - factor.value() * b[i].value()
  }

  List.filled_by(a.size, i => a[i].sub(factor.mul(b[i])))
}

// A 1 at `index`, among zeros.
pub spec fn is_unit(vector: [Int], index: Int) -> Bool {
  every i, entry in vector {
    entry == if i == index { 1 } else { 0 }
  }
}

pub fn unit(count: Size, index: Size) -> List<Int> {
  claim result.size == count and is_unit(result, index)

  List.filled_by(count, i => if i == index { 1 } else { 0 })
}

pub proof fn dot_with_item(a: [Int], b: [Int], at: Int, item: Int) {
  require a.size == b.size, 0 <= at < a.size
  claim dot(a.with_item_at(at, item), b) == dot(a, b) + (item - a[at]) * b[at]
}

pub proof fn dot_commutes(a: [Int], b: [Int]) {
  require a.size == b.size
  claim dot(a, b) == dot(b, a)
}

pub proof fn dot_le(small: [Int], large: [Int], weights: [Int]) {
  require small.size == weights.size, large.size == weights.size
  require every i in 0..weights.size { small[i] <= large[i] and weights[i] >= 0 }
  claim dot(small, weights) <= dot(large, weights)
}

pub proof fn dot_negated(a: [Int], negative: [Int], b: [Int]) {
  require a.size == b.size, negative == a.map(entry => -entry)
  claim dot(negative, b) == -dot(a, b)
}

pub proof fn dot_unit(a: [Int], b: [Int], index: Int) {
  require a.size == b.size, 0 <= index < a.size, is_unit(a, index)
  claim dot(a, b) == b[index]

  sum_differs_at(range_list(0, a.size), index, i => a[i] * b[i], _ => 0)
}

// If c is x * a + y * b, then so are their products with any row.
pub proof fn dot_linear(row: [Int], a: [Int], b: [Int], c: [Int], x: Int, y: Int) {
  require a.size == row.size, b.size == row.size, c.size == row.size
  require every i in 0..row.size { c[i] == x * a[i] + y * b[i] }
  claim dot(row, c) == x * dot(row, a) + y * dot(row, b)

  spec all = range_list(0, row.size)
  sum_scaled(all, x, i => row[i] * a[i], i => x * (row[i] * a[i]))
  sum_scaled(all, y, i => row[i] * b[i], i => y * (row[i] * b[i]))
  sum_same(all, i => row[i] * c[i], i => x * (row[i] * a[i]) + y * (row[i] * b[i]))
}

// It doesn't matter in which order a sum's terms are taken.
pub proof fn sum_in_order(terms: [Int], order: [Int], reordered: [Int]) {
  require is_permutation(order, range_list(0, terms.size)), reordered.size == order.size
  require every place, at in order { reordered[place] == (terms.get(at) else 0) }
  claim reordered.sum() == terms.sum()

  permutation_sum(order, range_list(0, terms.size), at => terms.get(at) else 0)
}
