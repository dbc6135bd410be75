import ./allowed { Limit }
import ./cascade_model { CovarianceTable, can_complete, covariance_table, expected_cascade }
import ./figures { Uncertainty }
import ./model {
  Band, Entries, Entry, Few, Unknowns, affordable_limit, candidates, drawn_unknowns, typed_signals,
  usual,
}
import ./samples { carriers_of, draft_of }
import ./tradeoffs { best_tradeoffs }

fn planned(
  signals: Str,
  limit: Limit,
  unknowns: Unknowns,
  first: [List<Int>] = [],
) -> List<List<Int>>? {
  carriers = carriers_of(signals)
  uncertainty = Uncertainty { range: unknowns.range, first_delay: unknowns.delay }
  pool = Pool(carriers, limit, best_tradeoffs(carriers, limit), uncertainty)
  plan_cascade(pool, draft_of(carriers.count(), first))?.rows
}

fn check(entries: [Entry], limit: Limit, unknowns: Unknowns) {
  expect planned(typed_signals(entries), limit, unknowns)
    == expected_cascade(covariance_table(entries, unknowns), candidates(entries, limit))
}

test "the cascade is the model's" (entries: Entries, reach: Few, range: Few, delay: Few) {
  check(entries, affordable_limit(entries, reach), drawn_unknowns(range, delay))
}

test "the cascade is the model's for any four real signals" (
  bands: [Band; 4],
  range: Few,
  delay: Few,
) {
  entries = bands.map(band => Entry { frequency: :real(band), level: :nanometres(2_000_000) })
  check(entries, 2, drawn_unknowns(range, delay))
}

test "the cascade is the model's from any first members" (
  entries: Entries,
  reach: Few,
  range: Few,
  delay: Few,
  picks: [u16; 4],
  wanted: Few,
) {
  limit = affordable_limit(entries, reach)
  all = candidates(entries, limit)
  var first = List<List<Int>>()
  for pick in picks[..min(wanted, entries.size)] {
    at = Int(pick) % all.size
    next = (all[at..] + all[..at]).first_where(row => can_complete(first + [row.coefficients], all))
    first.push((next else panic("the last member allowed a set")).coefficients)
  }

  unknowns = drawn_unknowns(range, delay)
  expect planned(typed_signals(entries), limit, unknowns, first)
    == expected_cascade(covariance_table(entries, unknowns), all, first)
}

test "one signal is its own cascade, at any limit" {
  expect planned("1575.42:2mm", 1_000_000_000, usual) == [[1]]
}

// Only a coefficient of 4 or more could complete these.
const tempting: List<List<Int>> = [
  [2, 2, 3, -2, 3],
  [-3, 3, -3, 3, 2],
  [-3, -3, 3, 2, 3],
  [3, 2, 3, 3, -3],
]

test "there's no cascade from members that can't be completed within the limit" {
  signals = "1575.42:0.01 ".repeat(5)
  expect planned(signals, 3, usual, tempting) is none
  expect planned(signals, 4, usual, tempting) is some(rows) and rows[..4] == tempting
}

// No real signals are known to lead here, so the errors are made up to favour those four.
test "a member is passed over if the set couldn't then be completed within the limit" {
  set_time_limit(120s)
  draft = draft_of(5, tempting)
  sources =
    List.filled_by(5, at => draft.columns[at].map(entry => entry.mul_int(Int(1000).pow(at))))
  covariance = Covariance(5, sources)

  entries = List.filled(5, Entry { frequency: :real(:l1), level: :centicycles(1) })
  carriers = carriers_of(typed_signals(entries))
  listed = best_tradeoffs(carriers, 3).map(tradeoff => copy tradeoff.coefficients)
  pool = Pool { carriers, limit: 3, listed, covariance }
  set = plan_cascade(pool, draft_of(5, [])) else panic("there's always a set")
  expect set.rows[..3] == tempting[..3] and set.rows[3] != tempting[3]
  table = CovarianceTable { table: covariance.entries, scale: Integer.from_int(1) }
  expect set.rows == expected_cascade(table, candidates(entries, 3))

  expect plan_cascade(pool, draft_of(5, tempting[..3]))?.rows == set.rows
  expect plan_cascade(Pool { ..pool, limit: 4 }, draft_of(5, [])) is some(wider)
    and wider.rows[..4] == tempting
}
