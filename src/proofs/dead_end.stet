// Why the look-up misses no row that could fill the last place.
part of dead_end

spec fn Weights.allows(self, row: [Int]) -> Bool {
  row.size == @shares.size and row.all(coefficient => -@limit <= coefficient <= @limit)
}

// What the first `count` coefficients add.
spec fn first_part(row: [Int], weights: [Int], count: Int) -> Int {
  range_list(0, count).sum(i => (row.get(i) else 0) * (weights.get(i) else 0))
}

spec fn Weights.are_sums(self, sums: Sums, row: [Int], count: Int) -> Bool {
  sums.share == first_part(row, @shares, count) and sums.lane == first_part(row, @lanes, count)
}

spec fn Weights.are_all(self, by_share: Map<i128, List<Sums>>, count: Int) -> Bool {
  every row: List<Int> {
    if @allows(row) {
      any share, group in by_share {
        any sums in group { sums.share == share and @are_sums(sums, row, count) }
      }
    }
  }
}

spec fn Weights.fills(self, row: [Int]) -> Bool {
  @allows(row)
    and first_part(row, @shares, row.size) == 1
    and first_part(row, @lanes, row.size) != 0
}

spec fn Weights.fills_with(self, row: [Int], count: Int, rest: Sums) -> Bool {
  @allows(row)
    and first_part(row, @shares, count) + rest.share == 1
    and first_part(row, @lanes, count) + rest.lane != 0
}

proof fn either_sign_fills(weights: Weights, row: [Int]) {
  require weights.allows(row), dot(row, weights.shares) is 1 | -1, dot(row, weights.lanes) != 0

  spec negative = row.map(coefficient => -coefficient)
  claim weights.fills(row) or weights.fills(negative)

  dot_negated(row, negative, weights.shares)
  dot_negated(row, negative, weights.lanes)
}
