import decimal

test "a signal has its noise in cycles or in millimetres" {
  expect Signal.parse("1575.42:0.01")
    == Signal { hertz: 1_575_420_000, noise: :nanocycles(10_000_000) }
  expect Signal.parse("1602.5625:2.5mm")
    == Signal { hertz: 1_602_562_500, noise: :nanometres(2_500_000) }
}

test "a number that can't be held exactly is refused" {
  expect Signal.parse(each("", "1575.42")) fails :no_noise
  expect Signal.parse(
    "{each("", "0", "-1", "L1", "nan", "1.0000001", "1e13")}:1"
  ) fails :bad_frequency
  expect Signal.parse("1:{each("", "0", "-1", "2cm", "1:1", "1e-10", "1e10")}") fails :bad_cycles
  expect Signal.parse("1:{each("", "0", "-1", "1e-7", "1e13")}mm") fails :bad_length
}

test "every signal reads back exactly" (signal: Signal) {
  noise = match signal.noise {
    :nanocycles(count) => decimal.text(count, 9)
    :nanometres(count) => decimal.text(count, 6) + "mm"
  }

  expect Signal.parse("{signal.megahertz()}:{noise}") == signal
}

test "at a wavelength of one metre, 10 mm is a hundredth of a cycle" {
  expect Signal.parse("299.792458:10mm").scaled_noise()
    == Signal.parse("299.792458:0.01").scaled_noise()
}

test "a digit beyond the last place is refused unless it's 0" (count: Positive) {
  digit = each(0, 1, 5, 9)
  six = decimal.text(count, 6)
  nine = decimal.text(count, 9)
  text = each("{six}{digit}:{nine}", "{six}:{nine}{digit}", "{six}:{six}{digit}mm")
  if digit == 0 {
    signal = Signal.parse(text)
    expect signal.hertz == count
    expect signal.noise
      == if text.ends_with("mm") { :nanometres(count) } else { :nanocycles(count) }
  } else {
    expect Signal.parse(text) fails _
  }
}
