import ./cascade_model { Errors, can_complete, errors_of, expected_cascade }
import ./figures { Uncertainty }
import ./model { Band, Entries, Entry, Few, Unknowns, affordable_limit, candidates }
import ./samples { carriers_of }
import ./tradeoffs { Limit, best_tradeoffs }

fn draft_of(count: Size, members: [List<Int>]) -> Draft {
  var draft = Draft(Basis(count))
  for row in members {
    draft = draft.with_member(row) else panic("the test's members fit")
  }

  draft
}

fn planned(
  signals: Str,
  limit: Limit,
  range: F64,
  delay: F64,
  first: [List<Int>] = [],
) -> List<List<Int>>? {
  carriers = carriers_of(signals)
  uncertainty = Uncertainty { range, first_delay: delay }
  pool = Pool(carriers, limit, best_tradeoffs(carriers, limit), uncertainty)
  plan_cascade(pool, draft_of(carriers.count(), first))?.rows
}

fn check(entries: [Entry], limit: Limit, range: F64, delay: F64) {
  expect planned(entries.map(entry => entry.typed()).join(" "), limit, range, delay)
    == expected_cascade(errors_of(entries, Unknowns { range, delay }), candidates(entries, limit))
}

const metres = [0.0, 0.01, 0.5, 1e6]

test "the cascade is the model's" (entries: Entries, reach: Few, range: Few, delay: Few) {
  check(entries, affordable_limit(entries, reach), metres[range - 1], metres[delay - 1])
}

test "so it is for any four real signals" (bands: [Band; 4], range: Few, delay: Few) {
  entries = bands.map(band => Entry { frequency: :real(band), level: :nanometres(2_000_000) })
  check(entries, 2, metres[range - 1], metres[delay - 1])
}

test "and from any first members" (
  entries: Entries,
  reach: Few,
  range: Few,
  delay: Few,
  picks: [u16; 4],
  wanted: Few,
) {
  limit = affordable_limit(entries, reach)
  all = candidates(entries, limit)
  var first = List<List<Int>>()
  for pick in picks[..min(wanted, entries.size)] {
    at = Int(pick) % all.size
    next = (all[at..] + all[..at]).first_where(row => can_complete(first + [row.coefficients], all))
    first.push((next else panic("the last member allowed a set")).coefficients)
  }

  unknowns = Unknowns { range: metres[range - 1], delay: metres[delay - 1] }
  signals = entries.map(entry => entry.typed()).join(" ")
  expect planned(signals, limit, unknowns.range, unknowns.delay, first)
    == expected_cascade(errors_of(entries, unknowns), all, first)
}

test "one signal is its own cascade, at any limit" {
  expect planned("1575.42:2mm", 1_000_000_000, 0.5, 0.1) == [[1]]
}

// Only a coefficient of 4 or more could complete these.
const tempting: List<List<Int>> = [
  [2, 2, 3, -2, 3],
  [-3, 3, -3, 3, 2],
  [-3, -3, 3, 2, 3],
  [3, 2, 3, 3, -3],
]

test "there's no cascade from members that can't be completed within the limit" {
  signals = "1575.42:0.01 ".repeat(5)
  expect planned(signals, 3, 0.5, 0.1, tempting) is none
  expect planned(signals, 4, 0.5, 0.1, tempting) is some(rows) and rows[..4] == tempting
}

// No real signals are known to lead here, so the errors are made up to favour those four.
test "a member is passed over if the set couldn't then be completed within the limit" {
  set_time_limit(120s)
  draft = draft_of(5, tempting)
  sources =
    List.filled_by(5, at => draft.columns[at].map(entry => entry.mul_int(Int(1000).pow(at))))
  errors = Covariance(5, sources)

  entries = List.filled(5, Entry { frequency: :real(:l1), level: :centicycles(1) })
  carriers = carriers_of(entries.map(entry => entry.typed()).join(" "))
  listed = best_tradeoffs(carriers, 3).map(tradeoff => copy tradeoff.coefficients)
  pool = Pool { carriers, limit: 3, listed, errors }
  set = plan_cascade(pool, draft_of(5, [])) else panic("there's always a set")
  expect set.rows[..3] == tempting[..3] and set.rows[3] != tempting[3]
  table = Errors { table: errors.entries, scale: Integer.from_int(1) }
  expect set.rows == expected_cascade(table, candidates(entries, 3))

  expect plan_cascade(pool, draft_of(5, tempting[..3]))?.rows == set.rows
  expect plan_cascade(Pool { ..pool, limit: 4 }, draft_of(5, [])) is some(wider)
    and wider.rows[..4] == tempting
}
