// A slow, plain version of the calculation, written from the formulas in README.md. It works in
// fractions and tries every combination. It imports none of the program, and has to stay that way.
import big { Integer }

const light = 299_792_458

pub data Fraction { above: Integer, below: Integer }  // `below` is positive

pub fn fraction(above: Int, below: Int) -> Fraction {
  Fraction { above: Integer.from_int(above), below: Integer.from_int(below) }
}

pub fn Fraction.plus(self, other: Fraction) -> Fraction {
  Fraction {
    above: @above.mul(other.below).add(other.above.mul(@below)),
    below: @below.mul(other.below),
  }
}

pub fn Fraction.times(self, other: Fraction) -> Fraction {
  Fraction { above: @above.mul(other.above), below: @below.mul(other.below) }
}

fn Fraction.compare_size(self, other: Fraction) -> Int {
  @above.abs().mul(other.below).compare(other.above.abs().mul(@below))
}

pub fn Fraction.float(self) -> F64 { @above.divide_to_float(@below) else panic("too large") }

// The carriers of GPS, Galileo, BeiDou and GLONASS.
pub table Band | hertz: Int {
  l1           | 1_575_420_000
  l2           | 1_227_600_000
  l5           | 1_176_450_000
  e5b          | 1_207_140_000
  e6           | 1_278_750_000
  b1           | 1_561_098_000
  g1           | 1_602_562_500
}

pub type Few = Int where 1 <= it <= 4
pub type Units = Int where it > 0

pub type Frequency =
  | real(Band)
  | per_metre(Few)    // Whole cycles in a metre make exact cancellation and ties common.
  | hertz_above(Few)  // One hertz more than that, so that they're only just missed.
  | hertz(Units)

pub type Level = centicycles(Few) | centimetres(Few) | nanocycles(Units) | nanometres(Units)

// A signal as an analyst has it in mind.
pub data Entry { frequency: Frequency, level: Level }

pub fn Entry.hertz(self) -> Int {
  match @frequency {
    :real(band) => band.hertz
    :per_metre(cycles) => cycles * light
    :hertz_above(cycles) => cycles * light + 1
    :hertz(count) => count
  }
}

pub fn Entry.noise_cycles(self) -> Fraction {
  cycles_per_metre = fraction(@hertz(), light)
  match @level {
    :centicycles(count) => fraction(count, 100)
    :centimetres(count) => fraction(count, 100).times(cycles_per_metre)
    :nanocycles(count) => fraction(count, 1_000_000_000)
    :nanometres(count) => fraction(count, 1_000_000_000).times(cycles_per_metre)
  }
}

fn millionths(count: Int) -> Text { "{count / 1_000_000}.{(count % 1_000_000).zero_pad(6)}" }

// What the analyst types.
pub fn Entry.typed(self) -> Text {
  noise = match @level {
    :centicycles(count) => "0.0{count}"
    :centimetres(count) => "{count}0mm"
    :nanocycles(count) => "{count}e-9"
    :nanometres(count) => "{millionths(count)}mm"
  }

  "{millionths(@hertz())}:{noise}"
}

pub fn typed_signals(entries: [Entry]) -> Text { entries.map(entry => entry.typed()).join(" ") }

pub type Entries = List<Entry> where 1 <= it.size <= 4

// The fewer the signals, the larger the limit that the model can afford.
pub fn affordable_limit(entries: Entries, reach: Few) -> Int {
  [[1, 2, 9, 50], [1, 2, 4, 24], [1, 2, 3, 5], [1, 1, 2, 2]][entries.size - 1][reach - 1]
}

pub data Exact {
  coefficients: List<Int>,
  hertz: Integer,      // Σ k·f
  variance: Fraction,  // Σ (k·σ)²
  delay: Fraction,     // Σ k/f
}

pub fn exact(entries: [Entry], coefficients: [Int]) -> Exact {
  var hertz = Integer.from_int(0), variance = fraction(0, 1), delay = fraction(0, 1)
  for i, entry in entries {
    noise = entry.noise_cycles().times(fraction(coefficients[i], 1))
    hertz = hertz.add(Integer.from_int(entry.hertz()).mul_int(coefficients[i]))
    variance = variance.plus(noise.times(noise))
    delay = delay.plus(fraction(coefficients[i], entry.hertz()))
  }

  Exact { coefficients, hertz, variance, delay }
}

pub fn Exact.is_delay_free(self) -> Bool { @delay.above.is_zero() }

pub fn Exact.beats(self, other: Exact) -> Bool {
  by_hertz = @hertz.compare(other.hertz)
  if by_hertz > 0 { return false }
  orders = [by_hertz, @variance.compare_size(other.variance), @delay.compare_size(other.delay)]
  orders.all(order => order <= 0) and orders.any(order => order < 0)
}

pub fn all_coefficients(count: Size, limit: Int) -> List<List<Int>> {
  if count == 0 { return [[]] }
  var all = List<List<Int>>()
  for start in all_coefficients(count - 1, limit) {
    for last in -limit..=limit { all.push(start + [last]) }
  }

  all
}

// Every combination within the limit that has a wavelength. The quiet ones are first, since they
// beat the most.
pub fn candidates(entries: [Entry], limit: Int) -> List<Exact> {
  all_coefficients(entries.size, limit)
    .map(coefficients => exact(entries, coefficients))
    .filter(candidate => candidate.hertz.sign() > 0)
    .sorted_by(candidate => candidate.variance.float())
}

// From the longest wavelength to the shortest, and then from the least noise to the most.
pub fn unbeaten(all: [Exact]) -> List<Exact> {
  var best = all.filter(candidate => not all.any(rival => rival.beats(candidate)))
  best.sort_with((a, b) => {
    (a.hertz.compare(b.hertz), a.variance.compare_size(b.variance), b.coefficients)
      < (0, 0, a.coefficients)
  })

  best
}

pub fn alone(count: Size, index: Size) -> List<Int> {
  List.filled_by(count, i => if i == index { 1 } else { 0 })
}

pub fn Exact.wavelength(self) -> F64 {
  Fraction { above: Integer.from_int(light), below: @hertz }.float()
}

pub fn Exact.noise_cycles(self) -> F64 { @variance.float().sqrt() }

// The cycles of delay for each metre that the first signal is delayed.
pub fn Exact.delay_cycles(self, first: Entry) -> F64 {
  @delay.times(fraction(first.hertz(), light)).times(fraction(first.hertz(), 1)).float()
}

// What's unknown, in metres.
pub data Unknowns { range: F64, delay: F64 }

pub const usual = Unknowns { range: 0.5, delay: 0.1 }

// Turns two drawn numbers into errors from 0 to `largest`.
pub fn drawn_unknowns(range: Few, delay: Few, largest: F64 = 1e6) -> Unknowns {
  metres = [0.0, 0.01, 0.5, largest]
  Unknowns { range: metres[range - 1], delay: metres[delay - 1] }
}

pub fn Exact.error(self, first: Entry, unknowns: Unknowns) -> F64 {
  parts = [@noise_cycles(), unknowns.range / @wavelength(), unknowns.delay * @delay_cycles(first)]
  parts.sum(part => part * part).sqrt()
}

// A set converts back to whole counts just when this is 1 or -1.
pub fn determinant(rows: [List<Int>]) -> Int {
  if rows.is_empty() { return 1 }
  var total = 0
  for column, entry in rows[0] {
    minor = determinant(rows[1..].map(row => row[..column] + row[column + 1..]))
    total += if column % 2 == 0 { entry * minor } else { -entry * minor }
  }

  total
}

// Every way to pick `size` of the numbers below `count`.
pub fn subsets(count: Int, size: Int) -> List<List<Int>> {
  if size == 0 { return [[]] }
  var all = List<List<Int>>()
  for last in 0..count {
    for start in subsets(last, size - 1) { all.push(start + [last]) }
  }

  all
}
