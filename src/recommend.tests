import ./allowed { Limit }
import ./model { determinant }
import ./samples { SmallLimit, SmallSignals, carriers_of, gps, small_carriers }
import ./tradeoffs { best_tradeoffs }

const usual = Uncertainty { range: 0.5, first_delay: 0.1 }

fn recommended(carriers: Carriers, limit: Limit, uncertainty: Uncertainty) -> List<List<Int>> {
  recommend(carriers, best_tradeoffs(carriers, limit), uncertainty).rows.sorted()
}

test "a set has a determinant of 1 or -1, and holds only tradeoffs and original signals" (
  signals: SmallSignals,
  limit: SmallLimit,
  uncertainty: Uncertainty,
) {
  carriers = small_carriers(signals)
  listed = best_tradeoffs(carriers, limit).map(tradeoff => copy tradeoff.coefficients)
  rows = recommended(carriers, limit, uncertainty)
  expect rows.size == signals.size and determinant(rows).abs() == 1
  for row in rows {
    expect listed.has(row) or (row.has(1) and row.count(k => k != 0) == 1)
  }
}

test "GPS gets three wide lanes" {
  expect recommended(gps(), 10, usual) == [[0, 1, -1], [1, -7, 6], [4, -8, 3]]
}

test "Galileo gets a set that can be rounded, though no single exchange leads to it" {
  carriers = carriers_of("1575.42:2mm 1176.45:2mm 1207.14:2mm 1278.75:2mm")
  uncertainty = Uncertainty { range: 0.02, first_delay: 5.0 }
  expected_errors =
    recommended(carriers, 10, uncertainty).map(row => error_of(carriers, row, uncertainty))
  expect expected_errors.map(error => error.to_fixed(2)).sorted()
    == ["0.08", "0.11", "0.12", "0.19"]
}

test "no beaten signal stays if two exchanges at once would drop it" {
  carriers = carriers_of("1191.795:3mm 2492.028:3mm 1561.098:1mm")
  expect recommended(carriers, 5, Uncertainty { range: 2.0, first_delay: 0.01 })
    == [[-1, -2, 4], [-1, 3, -4], [4, 0, -3]]
}

test "with nothing unknown but noise, the signals are best left alone" {
  expect recommended(gps(), 10, Uncertainty { range: 0.0, first_delay: 0.0 })
    == [[0, 0, 1], [0, 1, 0], [1, 0, 0]]
}

test "a beaten signal stays if the tradeoffs can't make a set" {
  carriers = carriers_of("1200:0.01 1200:0.02")
  expect best_tradeoffs(carriers, 5).size == 1
  expect recommended(carriers, 5, usual) == [[0, 1], [1, 0]]
}
