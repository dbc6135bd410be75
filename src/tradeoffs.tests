import ./model {
  Entries, Few, affordable_limit, all_coefficients, candidates, typed_signals, unbeaten,
}
import ./samples { SmallLimit, SmallSignal, SmallSignals, carriers_of, gps, small_carriers }

// The model tries every combination against every other, with arithmetic of its own.
data Plain { coefficients: List<Int>, hertz: Int, variance: Int, delay: Int }

fn plain_measures(signals: [SmallSignal], coefficients: [Int]) -> Plain {
  var hertz = 0, variance = 0, delay = 0
  for i, signal in signals {
    hertz += coefficients[i] * signal.hertz
    variance += (coefficients[i] * signal.nanocycles).pow(2)
    delay += coefficients[i] * (27_720 / signal.hertz)  // Each of 1 to 12 divides 27,720.
  }

  Plain { coefficients, hertz, variance, delay: delay.abs() }
}

fn plainly_beats(a: Plain, b: Plain) -> Bool {
  a.hertz <= b.hertz
    and a.variance <= b.variance
    and a.delay <= b.delay
    and (a.hertz, a.variance, a.delay) != (b.hertz, b.variance, b.delay)
}

fn plain_tradeoffs(signals: [SmallSignal], limit: Int) -> List<Plain> {
  all = all_coefficients(signals.size, limit)
    .map(coefficients => plain_measures(signals, coefficients))
    .filter(plain => plain.hertz > 0)
  all
    .filter(plain => not all.any(rival => plainly_beats(rival, plain)))
    .sorted_by(plain => (plain.hertz, plain.variance, plain.coefficients.map(k => -k)))
}

test "the search agrees with trying everything" (signals: SmallSignals, limit: SmallLimit) {
  found = best_tradeoffs(small_carriers(signals), limit)
  expect found.map(each => (copy each.coefficients, each.is_delay_free()))
    == plain_tradeoffs(signals, limit).map(plain => (copy plain.coefficients, plain.delay == 0))
}

test "the search agrees with the model on real frequencies and mixed units" (
  entries: Entries,
  reach: Few,
) {
  limit = affordable_limit(entries, reach)
  found = best_tradeoffs(carriers_of(typed_signals(entries)), limit)
  expected = unbeaten(candidates(entries, limit))
  expect found.map(each => (copy each.coefficients, each.is_delay_free()))
    == expected.map(each => (copy each.coefficients, each.is_delay_free()))
}

fn listed(carriers: Carriers, limit: Limit) -> List<List<Int>> {
  best_tradeoffs(carriers, limit).map(each => copy each.coefficients)
}

test "GPS has its well-known wide lanes" {
  expect listed(gps(), 10).has(each([0, 1, -1], [1, -6, 5], [-3, 1, 3]))

  // L2 - L5 has the same noise in cycles as L1 - L2, a longer wavelength and less delay.
  expect not listed(gps(), 10).has([1, -1, 0])
  expect listed(carriers_of("1575.42:0.01 1227.60:0.01"), 10).has([1, -1])
}

test "a delay-free combination appears as soon as the limit allows it" {
  carriers = carriers_of("1575.42:0.01 1227.60:0.01")
  expect not best_tradeoffs(carriers, 76).any(each => each.is_delay_free())
  expect listed(carriers, 77).has([77, -60])
}

test "combinations that tie are all listed" {
  expect listed(carriers_of("1200:0.01 1200:0.01"), 2) == [[1, 0], [0, 1]]
}

test "noise in millimetres ties with the same noise in cycles, and the last digit breaks the tie" {
  // Half a metre is a cycle at this frequency.
  expect listed(carriers_of("599.584916:5mm 599.584916:0.01"), 2) == [[1, 0], [0, 1]]
  expect listed(carriers_of("599.584916:5mm 599.584916:0.010000001"), 2) == [[1, 0]]
  expect listed(carriers_of("599.584916:5.000001mm 599.584916:0.01"), 2) == [[0, 1]]
}

test "three GLONASS channels have thousands of tradeoffs, which are still found quickly" {
  expect listed(carriers_of("1599.1875:2mm 1604.8125:2mm 1602:2mm"), 1000).size == 1952
}
