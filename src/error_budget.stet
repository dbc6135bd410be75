// Where the errors in the counts come from, and how they shrink as counts are fixed.
import big { Integer }
import ./combination { Carriers }
import ./covariance { Covariance }
import ./figures { Uncertainty }
import ./signal { nanocycles_per_cycle, scaled_cycle, speed_of_light }
import ./vector { unit }

// What one standard deviation of each independent error adds to each signal's count, in cycles, and
// then to the range and the delay, in metres. Each is multiplied by `scale`, which makes it whole.
data Sources { each: List<List<Integer>>, scale: Integer }

fn Sources.new(carriers: Carriers, uncertainty: Uncertainty) -> Sources {
  claim every source in result.each { source.size == carriers.count() + 2 }

  (range, range_divisor) = as_fraction(uncertainty.range)
  (delay, delay_divisor) = as_fraction(uncertainty.first_delay)

  // The scale is the product of all that a source would be divided by: those two divisors, the
  // carriers' delay_scale, the speed of light and the nanocycles in a cycle. Each factor has the
  // parts of it that its own source doesn't cancel.
  // - Noise, as a scaled_noise, cancels the speed of light and the nanocycles.
  // - The range cancels its divisor and the speed of light.
  // - The delay cancels its divisor, the speed of light and, through each 1/f, the delay_scale.
  noise_factor = range_divisor.mul(delay_divisor).mul(carriers.delay_scale)
  range_factor = range.mul(delay_divisor).mul(carriers.delay_scale).mul_int(nanocycles_per_cycle)
  delay_factor = delay.mul(range_divisor).mul_int(nanocycles_per_cycle)
  var each = List<List<Integer>>()
  for index, signal in carriers.signals {
    noise = Integer.from_i128(signal.scaled_noise()).mul(noise_factor)
    each.push(unit(carriers.count() + 2, index).map(share => noise.mul_int(share)))
  }

  // A metre of range is f / c cycles, and a metre of the first signal's delay is f₁² / (c·f).
  zero = Integer.from_int(0)
  first_hertz = carriers.signals[0].hertz
  each.push(
    carriers.signals.map(signal => range_factor.mul_int(signal.hertz))
      + [range_factor.mul_int(speed_of_light), zero]
  )
  each.push(
    carriers.delays.map(part => part.mul(delay_factor).mul_int(first_hertz).mul_int(first_hertz))
      + [zero, delay_factor.mul(carriers.delay_scale).mul_int(speed_of_light)]
  )
  Sources { each, scale: noise_factor.mul_int(scaled_cycle) }
}

// The decimal that the number prints as. A float's own value for 0.1 is a little more, which could
// break a tie.
fn as_fraction(metres: F64) -> (Integer, Integer) {
  (digits, exponent) = metres.decimal_digits() else panic("an uncertainty is finite")
  ten = Integer.from_int(10)
  (ten.pow(max(exponent, 0)).mul_int(digits), ten.pow(max(-exponent, 0)))
}

// The errors in the signals' counts, before any is fixed.
pub fn count_covariance(carriers: Carriers, uncertainty: Uncertainty) -> Covariance {
  claim result.entries.size == carriers.count()

  count = carriers.count()
  Covariance(count, Sources(carriers, uncertainty).each.map(source => copy source[..count]))
}

// The standard deviations at one step of a cascade.
pub data Step {
  error: F64,  // of the member's count, in cycles, once the earlier ones are fixed
  range: F64,  // in metres, once the member's is fixed too
  delay: F64,
}

// Fixes the members' counts in their order.
pub fn steps(carriers: Carriers, uncertainty: Uncertainty, members: [List<Int>]) -> List<Step> {
  count = carriers.count()
  sources = Sources(carriers, uncertainty)
  var covariance = Covariance(count + 2, sources.each), all = List<Step>()

  // The unit of `covariance` is above / below.
  var above = Integer.from_int(1), below = sources.scale.mul(sources.scale)
  for member in members {
    row = member + [0, 0]
    variance = covariance.variance(row)
    error = root(variance.mul(above), below)
    (left, factor) = covariance.given(row)
    (covariance, above, below) = (left, above.mul(factor), below.mul(variance))
    all.push(Step {
      error,
      range: root(covariance.entries[count][count].mul(above), below),
      delay: root(covariance.entries[count + 1][count + 1].mul(above), below),
    })
  }

  all
}

// The square root of a fraction. It may fit in a float when the fraction doesn't, so a power of
// four is taken out first.
fn root(above: Integer, below: Integer) -> F64 {
  half = (above.magnitude.bit_length() - below.magnitude.bit_length()) / 2
  near_one = above.shl(max(-2 * half, 0)).divide_to_float(below.shl(max(2 * half, 0)))
  (near_one else panic("the scale isn't zero")).sqrt().ldexp(half)
}
