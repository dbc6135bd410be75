// One carrier as the analyst enters it. Its numbers are whole counts of small units, so that
// nothing is rounded on the way in.
import decimal

pub const speed_of_light = 299_792_458  // in metres a second, which is exact by definition
pub const nanocycles_per_cycle = 1_000_000_000

// One cycle, in the unit of Signal.scaled_noise.
pub const scaled_cycle = speed_of_light * nanocycles_per_cycle

pub type Positive = Int where it > 0
pub type Noise = nanocycles(Positive) | nanometres(Positive)
pub data Signal { hertz: Positive, noise: Noise }

pub table SignalError | message: Str {
  no_noise            | "expected MHZ:NOISE, such as 1575.42:0.01 or 1575.42:2mm"
  bad_frequency       | "the frequency has to be a number of MHz, above 0 and below 9e12, with at most 6 decimals"
  bad_cycles          | "the noise has to be a number of cycles, above 0 and below 9e9, with at most 9 decimals, or end in mm"
  bad_length          | "noise in mm has to be a number above 0 and below 9e12, with at most 6 decimals"
}

// The text spells exactly this signal. `decimal.read` scales a number by a power of ten, and is
// proved to give none where it would have to round.
pub spec fn Signal.is_written_as(self, text: Str) -> Bool {
  (frequency, some(noise)) = text.cut(':') else return false
  decimal.read(frequency, 6) == @hertz and match @noise {
    :nanocycles(count) => not noise.ends_with("mm") and decimal.read(noise, 9) == count
    :nanometres(count) =>
      noise.ends_with("mm") and decimal.read(noise[..noise.size - 2], 6) == count
  }
}

// Reads a frequency in MHz and its noise, in cycles as in "1575.42:0.01" or as in "1575.42:2mm".
pub fn Signal.parse(text: Str) -> Signal {
  claim if succeeds { result.is_written_as(text) }

  // A signal that can be held exactly is never refused.
  claim if fails {
    every signal: Signal { not signal.is_written_as(text) }
  }

  (frequency, some(noise)) = text.cut(':') else fail SignalError.no_noise
  hertz = read_positive(frequency, 6) else fail SignalError.bad_frequency
  Signal { hertz, noise: parse_noise(noise) }
}

fn parse_noise(text: Str) -> Noise {
  if text.strip_suffix("mm") is some(length) {
    return :nanometres(read_positive(length, 6) else fail SignalError.bad_length)
  }

  :nanocycles(read_positive(text, 9) else fail SignalError.bad_cycles)
}

fn read_positive(text: Str, places: Int) -> Positive? {
  Positive.of(try decimal.read(text, places))
}

pub fn Signal.megahertz(self) -> Text { decimal.text(@hertz, 6).without_trailing_zeros() }

// The noise in nanocycles, times the speed of light. Noise of either kind is whole in that unit.
pub fn Signal.scaled_noise(self) -> i128 {
  // The claims about noise all rest on this function, so the speed of light is spelled out here. A
  // length is length / wavelength cycles, and the wavelength is c / f.
  claim if @noise is :nanocycles(count) { result == count * 299_792_458 }
  claim if @noise is :nanometres(length) { result == length * @hertz }

  match @noise {
    :nanocycles(count) => i128(count) * speed_of_light
    :nanometres(count) => i128(count) * @hertz
  }
}
