// Turns exact measures into the figures that people read. Floats start here, after the tradeoffs
// have been chosen.
import big { Integer }
import ./combination { Carriers }
import ./signal { scaled_cycle, speed_of_light }

pub data Figures {
  wavelength: F64,  // in metres
  noise_cycles: F64,
  delay_ratio: F64,  // the metres of delay for each metre that the first signal is delayed
}

pub fn Figures.new(carriers: Carriers, coefficients: [Int]) -> Figures {
  require coefficients.size == carriers.count(), carriers.lane(coefficients) > 0

  hertz = Integer.from_i128(carriers.lane(coefficients)).mul_int(carriers.lane_hertz)
  cycle = Integer.from_int(scaled_cycle)
  first_hertz = carriers.signals[0].hertz
  delay = carriers.delay(coefficients).mul_int(first_hertz).mul_int(first_hertz)
  Figures {
    wavelength: ratio(Integer.from_int(speed_of_light), hertz),
    noise_cycles: ratio(carriers.variance(coefficients), cycle.mul(cycle)).sqrt(),
    delay_ratio: ratio(delay, carriers.delay_scale.mul(hertz)),
  }
}

fn ratio(numerator: Integer, denominator: Integer) -> F64 {
  numerator.divide_to_float(denominator) else panic("the inputs' ranges keep every figure finite")
}

pub fn Figures.noise_metres(self) -> F64 { @noise_cycles * @wavelength }

// The cycles of delay for each metre that the first signal is delayed.
pub fn Figures.delay_cycles(self) -> F64 { @delay_ratio / @wavelength }

pub type Metres = F64 where 0.0 <= it <= F64.max_value(), "has to be 0 or more"

// What's still unknown when cycles are counted, as standard deviations.
pub data Uncertainty { range: Metres, first_delay: Metres }

// How far the measured count is likely to be from the true one, in cycles.
pub fn Figures.expected_error(self, uncertainty: Uncertainty) -> F64 {
  from_range = uncertainty.range / @wavelength
  from_delay = uncertainty.first_delay * @delay_cycles()
  @noise_cycles.hypot(from_range).hypot(from_delay)
}
