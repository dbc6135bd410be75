import ./samples { carriers_of, gps }

test "a lane counts the frequencies' common divisor" {
  expect gps().lane_hertz == 10_230_000
  expect gps().lane([1, -1, 0]) == 34 and gps().lane([0, -1, 1]) == -5
}

test "the known delay-free combinations of GPS cancel the delay" {
  expect gps().combine(each([77, -60, 0], [0, 24, -23], [154, 0, -115])).is_delay_free()
  expect not gps().combine(each([1, -1, 0], [9, -7, 0], [77, -60, 1])).is_delay_free()
}

test "a leftover too small for a float isn't delay-free" {
  // 1/(f - 1) - 2/f + 1/(f + 1) is about 2/f³, which is 1e-18 of each term.
  carriers = carriers_of("1575.419999:0.01 1575.42:0.01 1575.420001:0.01")
  expect not carriers.combine([1, -2, 1]).is_delay_free()
}

test "noise adds in squares, whatever unit it's given in" {
  carriers = carriers_of("299.792458:30mm 1000:0.02 1200:0.05")
  expect carriers.variance([1, -2, 0]) == carriers.variance([0, 0, 1])
}

fn cost_of(lane: Int, variance: Int, delay: Int) -> Cost {
  Cost { lane, variance: Integer.from_int(variance), delay: Integer.from_int(delay) }
}

test "a cost beats another if it's better in one way and worse in none" {
  (lane, variance, delay) = (each(1..4), each(1..4), each(1..4))
  expect cost_of(lane, variance, delay).beats(cost_of(2, 2, 2))
    == (not [lane, variance, delay].has(3) and [lane, variance, delay].has(1))
}
