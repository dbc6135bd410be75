import ./figures { Figures }
import ./samples { carriers_of, gps }

fn rounded(step: Step) -> List<Text> {
  [step.error, step.range, step.delay].map(each => each.to_fixed(4))
}

test "each fixed count sharpens the range and the delay for the next" {
  all = steps(gps(), Uncertainty { range: 0.5, first_delay: 0.1 }, [
    [0, 1, -1],
    [1, -7, 6],
    [4, -8, 3],
  ])
  expect all.map(rounded) == [
    ["0.0913", "0.1783", "0.0947"],
    ["0.1110", "0.1158", "0.0875"],
    ["1.0668", "0.0051", "0.0036"],
  ]
}

test "the first step's error is the error alone" {
  metres = [0.0, 1e-300, 0.01, 0.5, 1e6, 1e300]
  uncertainty = Uncertainty { range: metres[each(0..6)], first_delay: metres[each(0..6)] }
  alone = Figures(gps(), [1, -7, 6]).expected_error(uncertainty)
  expect (steps(gps(), uncertainty, [[1, -7, 6]])[0].error / alone).is_near(1.0, 1e-14)
}

test "with nothing known, two signals give the delay-free range, at three times their noise" {
  metres = each(1e6, 1e308)
  carriers = carriers_of("1575.42:1mm 1227.60:1mm")
  last = steps(carriers, Uncertainty { range: metres, first_delay: metres }, [[1, -1], [1, 0]])[1]
  expect (last.range * 1000.0).to_fixed(3) == "2.978"
}

test "an uncertainty is the decimal that was entered, and not the nearest float" {
  // The wavelength is a metre, so 0.3 cycles of noise and 0.4 m of range make 0.5 cycles.
  carriers = carriers_of("299.792458:0.3")
  uncertainty = Uncertainty { range: 0.4, first_delay: 0.0 }
  scale = Sources(carriers, uncertainty).scale
  expect count_covariance(carriers, uncertainty).variance([2]) == scale.mul(scale)
}
