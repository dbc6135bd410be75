// Turns exact measures into the figures that people read. Floats start here, after the tradeoffs
// have been chosen.
import big { Integer }
import ./combination { Carriers }
import ./signal { speed_of_light }

pub data Figures {
  wavelength: F64,  // in metres
  noise_cycles: F64,
  delay_ratio: F64,  // the metres of delay for each metre that the first signal is delayed
}

pub fn Figures.new(carriers: Carriers, coefficients: [Int]) -> Figures {
  require coefficients.size == carriers.count(), carriers.lane(coefficients) > 0

  hertz = Integer.from_i128(carriers.lane(coefficients)).mul_int(carriers.lane_hertz)
  noise_unit = Integer.from_int(speed_of_light * 1_000_000_000)
  first_hertz = carriers.signals[0].hertz
  delay = carriers.delay(coefficients).mul_int(first_hertz).mul_int(first_hertz)
  Figures {
    wavelength: ratio(Integer.from_int(speed_of_light), hertz),
    noise_cycles: ratio(carriers.variance(coefficients), noise_unit.mul(noise_unit)).sqrt(),
    delay_ratio: ratio(delay, carriers.delay_scale.mul(hertz)),
  }
}

fn ratio(numerator: Integer, denominator: Integer) -> F64 {
  numerator.divide_to_float(denominator) else panic("the inputs' ranges keep every figure finite")
}

pub fn Figures.noise_metres(self) -> F64 { @noise_cycles * @wavelength }

// The cycles of delay for each metre that the first signal is delayed.
pub fn Figures.delay_cycles(self) -> F64 { @delay_ratio / @wavelength }
