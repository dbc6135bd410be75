import ./cascade_model { errors_of, expected_cascade }
import ./model { Band, Entries, Entry, Few, Unknowns, affordable_limit, candidates }
import ./samples { carriers_of }
import ./tradeoffs { best_tradeoffs }

fn planned(signals: Str, limit: Limit, range: F64, delay: F64) -> List<List<Int>> {
  carriers = carriers_of(signals)
  uncertainty = Uncertainty { range, first_delay: delay }
  plan_cascade(carriers, limit, best_tradeoffs(carriers, limit), uncertainty).rows
}

fn check(entries: [Entry], limit: Limit, range: F64, delay: F64) {
  expect planned(entries.map(entry => entry.typed()).join(" "), limit, range, delay)
    == expected_cascade(errors_of(entries, Unknowns { range, delay }), candidates(entries, limit))
}

const metres = [0.0, 0.01, 0.5, 1e6]

test "the cascade is the model's" (entries: Entries, reach: Few, range: Few, delay: Few) {
  check(entries, affordable_limit(entries, reach), metres[range - 1], metres[delay - 1])
}

test "so it is for any four real signals" (bands: [Band; 4], range: Few, delay: Few) {
  entries = bands.map(band => Entry { frequency: :real(band), level: :nanometres(2_000_000) })
  check(entries, 2, metres[range - 1], metres[delay - 1])
}

test "one signal is its own cascade, at any limit" {
  expect planned("1575.42:2mm", 1_000_000_000, 0.5, 0.1) == [[1]]
}
