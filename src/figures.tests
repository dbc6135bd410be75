import ./samples { carriers_of, gps }

fn rounded(figures: Figures) -> List<Text> {
  [figures.wavelength, figures.noise_metres(), figures.delay_ratio].map(each => each.to_fixed(4))
}

// These are the textbook values for GPS.
test "the wavelength, noise and delay of the usual combinations" {
  expect rounded(Figures(gps(), [1, 0, 0])) == ["0.1903", "0.0019", "1.0000"]
  expect rounded(Figures(gps(), [0, 1, 0])) == ["0.2442", "0.0024", "1.6469"]
  expect rounded(Figures(gps(), [1, -1, 0])) == ["0.8619", "0.0122", "-1.2833"]
  expect rounded(Figures(gps(), [1, 1, 0])) == ["0.1070", "0.0015", "1.2833"]
  expect rounded(Figures(gps(), [0, 1, -1])) == ["5.8610", "0.0829", "-1.7186"]
  expect rounded(Figures(gps(), [1, -6, 5])) == ["3.2561", "0.2564", "-0.0744"]
  expect rounded(Figures(gps(), [77, -60, 0])) == ["0.0063", "0.0061", "0.0000"]
}

test "cancelling the delay with L1 and L2 costs three times the noise" {
  carriers = carriers_of("1575.42:1mm 1227.60:1mm")
  expect (Figures(carriers, [77, -60]).noise_metres() * 1000.0).to_fixed(3) == "2.978"
}

test "a metre of delay is 5.255 cycles of L1" {
  expect Figures(gps(), [1, 0, 0]).delay_cycles().to_fixed(3) == "5.255"
}

test "the parts of the expected error add in squares" {
  figures = Figures { wavelength: 2.0, noise_cycles: 0.03, delay_ratio: -4.0 }
  error = figures.expected_error(Uncertainty { range: 0.08, first_delay: 0.06 })
  expect error.to_fixed(6) == "0.130000"  // from 0.03, 0.04 and 0.12
}
