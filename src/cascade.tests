import ./cascade_model { Errors, errors_of, expected_cascade }
import ./figures { Uncertainty }
import ./model { Band, Entries, Entry, Few, Unknowns, affordable_limit, candidates }
import ./samples { carriers_of }
import ./tradeoffs { Limit, best_tradeoffs }

fn planned(signals: Str, limit: Limit, range: F64, delay: F64) -> List<List<Int>> {
  carriers = carriers_of(signals)
  uncertainty = Uncertainty { range, first_delay: delay }
  plan_cascade(Pool(carriers, limit, best_tradeoffs(carriers, limit), uncertainty)).rows
}

fn check(entries: [Entry], limit: Limit, range: F64, delay: F64) {
  expect planned(entries.map(entry => entry.typed()).join(" "), limit, range, delay)
    == expected_cascade(errors_of(entries, Unknowns { range, delay }), candidates(entries, limit))
}

const metres = [0.0, 0.01, 0.5, 1e6]

test "the cascade is the model's" (entries: Entries, reach: Few, range: Few, delay: Few) {
  check(entries, affordable_limit(entries, reach), metres[range - 1], metres[delay - 1])
}

test "so it is for any four real signals" (bands: [Band; 4], range: Few, delay: Few) {
  entries = bands.map(band => Entry { frequency: :real(band), level: :nanometres(2_000_000) })
  check(entries, 2, metres[range - 1], metres[delay - 1])
}

test "one signal is its own cascade, at any limit" {
  expect planned("1575.42:2mm", 1_000_000_000, 0.5, 0.1) == [[1]]
}

// No real signals are known to lead here, so the errors are made up. They favour four members that
// only a coefficient of 4 or more could complete.
test "a member is passed over if the set couldn't then be completed within the limit" {
  set_time_limit(120s)
  tempting: List<List<Int>> = [
    [2, 2, 3, -2, 3],
    [-3, 3, -3, 3, 2],
    [-3, -3, 3, 2, 3],
    [3, 2, 3, 3, -3],
  ]
  var draft = Draft(Basis(5))
  for row in tempting { draft = draft.with_member(row) else panic("these fit") }
  sources =
    List.filled_by(5, at => draft.columns[at].map(entry => entry.mul_int(Int(1000).pow(at))))
  errors = Covariance(5, sources)

  entries = List.filled(5, Entry { frequency: :real(:l1), level: :centicycles(1) })
  carriers = carriers_of(entries.map(entry => entry.typed()).join(" "))
  listed = best_tradeoffs(carriers, 3).map(tradeoff => copy tradeoff.coefficients)
  pool = Pool { carriers, limit: 3, listed, errors }
  set = plan_cascade(pool)
  expect set.rows[..3] == tempting[..3] and set.rows[3] != tempting[3]
  table = Errors { table: errors.entries, scale: Integer.from_int(1) }
  expect set.rows == expected_cascade(table, candidates(entries, 3))

  expect plan_cascade(Pool { ..pool, limit: 4 }).rows[..4] == tempting
}
