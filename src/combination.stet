// Measures combinations of signals. Every measure is a whole number, so comparing two of them, or
// comparing a delay with zero, involves no rounding.
import big { Integer }
import ./signal { Positive, Signal }
import ./vector { dot, squares, values, weighted_sum }

// The signals, and what one cycle of each adds to a combination's measures.
pub type Carriers {
  pub readonly signals: List<Signal>,
  pub readonly lane_hertz: Positive,  // the largest frequency that divides all of the signals'
  pub readonly delay_scale: Integer,  // a multiple of every signal's frequency
  pub readonly lanes: List<Int>,
  pub readonly variances: List<Integer>,
  pub readonly delays: List<Integer>,
}
  claim @signals.size > 0 and @delay_scale.value() > 0
  claim @lanes.size == @signals.size
    and @variances.size == @signals.size
    and @delays.size == @signals.size
  claim every i, signal in @signals { @lanes[i] > 0 and @lanes[i] * @lane_hertz == signal.hertz }
  claim every i, signal in @signals {
    @variances[i].value() > 0
      and @variances[i].value() == signal.scaled_noise() * signal.scaled_noise()
  }
  // Each delay is exactly 1/f, on a scale that all the signals share.
  claim every i, signal in @signals {
    @delays[i].value() > 0 and @delays[i].value() * signal.hertz == @delay_scale.value()
  }

// What a combination is judged by. Less is better in all three.
pub data Cost {
  lane: i128,         // the frequency, in units of lane_hertz
  variance: Integer,  // the square of the noise in cycles, in the unit of Signal.scaled_noise
  delay: Integer,     // the size of the delay in cycles
}

pub data Combination { coefficients: List<Int>, cost: Cost }

// A Cost as plain numbers, for claims.
pub spec data Measures { lane: Int, variance: Int, delay: Int }

pub spec fn Cost.value(self) -> Measures {
  Measures { lane: @lane, variance: @variance.value(), delay: @delay.value() }
}

pub spec fn Carriers.measures(self, coefficients: [Int]) -> Measures {
  delay = dot(coefficients, values(@delays))
  Measures {
    lane: dot(coefficients, @lanes),
    variance: dot(squares(coefficients), values(@variances)),
    delay: max(delay, -delay),
  }
}

pub spec fn Measures.is_no_worse(self, other: Measures) -> Bool {
  @lane <= other.lane and @variance <= other.variance and @delay <= other.delay
}

pub spec fn Measures.is_better(self, other: Measures) -> Bool {
  @is_no_worse(other) and not other.is_no_worse(self)
}

// The same comparison with noise and delay in metres, where each is multiplied by the wavelength.
pub spec fn Measures.is_no_worse_in_metres(self, other: Measures) -> Bool {
  @lane <= other.lane
    and @variance * (other.lane * other.lane) <= other.variance * (@lane * @lane)
    and @delay * other.lane <= other.delay * @lane
}

pub spec fn Measures.is_better_in_metres(self, other: Measures) -> Bool {
  @is_no_worse_in_metres(other) and not other.is_no_worse_in_metres(self)
}

pub fn Carriers.new(signals: [Signal]) -> Carriers {
  require signals.size > 0
  claim result.signals == signals

  lane_hertz = common_divisor(signals)
  (delay_scale, delays) = scaled_inverses(signals)
  Carriers {
    signals,
    lane_hertz,
    delay_scale,
    lanes: signals.map(signal => signal.hertz / lane_hertz),
    variances: signals.map(signal => square(signal.scaled_noise())),
    delays,
  }
}

fn common_divisor(signals: [Signal]) -> Positive {
  require signals.size > 0
  claim every signal in signals { signal.hertz % result == 0 }

  var divisor: Int = signals[0].hertz
  for signal in signals { divisor = divisor.gcd(signal.hertz) }
  divisor
}

// A delay goes as 1/f² in metres, and so as 1/f in cycles. Returns the product of the frequencies,
// and each 1/f times that product.
fn scaled_inverses(signals: [Signal]) -> (Integer, List<Integer>) {
  claim result.0.value() > 0 and result.1.size == signals.size
  claim every i, inverse in result.1 {
    inverse.value() > 0 and inverse.value() * signals[i].hertz == result.0.value()
  }

  var product = Integer.from_int(1), inverses = List<Integer>()
  for signal in signals {
    inverses = inverses.map(inverse => inverse.mul_int(signal.hertz))
    inverses.push(product)
    product = product.mul_int(signal.hertz)
  }

  (product, inverses)
}

fn square(number: i128) -> Integer {
  wide = Integer.from_i128(number)
  wide.mul(wide)
}

pub fn Carriers.count(self) -> Size { @signals.size }

pub fn Carriers.lane(self, coefficients: [Int]) -> i128 {
  require coefficients.size == @count()
  claim result == dot(coefficients, @lanes)

  var total: i128 = 0
  for i, coefficient in coefficients { total += i128(coefficient) * @lanes[i] }
  total
}

pub fn Carriers.variance(self, coefficients: [Int]) -> Integer {
  claim result.value() == dot(squares(coefficients), values(@variances))

  weighted_sum(coefficients.map(coefficient => coefficient * coefficient), @variances)
}

// The sum of coefficient / hertz over the signals, times delay_scale.
pub fn Carriers.delay(self, coefficients: [Int]) -> Integer { weighted_sum(coefficients, @delays) }

pub fn Carriers.combine(self, coefficients: [Int]) -> Combination {
  claim result.coefficients == coefficients and result.cost.value() == @measures(coefficients)

  cost = Cost {
    lane: @lane(coefficients),
    variance: @variance(coefficients),
    delay: @delay(coefficients).abs(),
  }

  Combination { coefficients, cost }
}

pub fn Combination.is_delay_free(self) -> Bool {
  claim result == (@cost.value().delay == 0)

  @cost.delay.is_zero()
}

// True if this cost is no worse than the other in any way, and is better in at least one.
pub fn Cost.beats(self, other: Cost) -> Bool {
  claim result == @value().is_better(other.value())

  if @lane > other.lane { return false }
  noise_order = @variance.compare(other.variance)
  if noise_order > 0 { return false }
  delay_order = @delay.compare(other.delay)
  delay_order <= 0 and (@lane < other.lane or noise_order < 0 or delay_order < 0)
}
