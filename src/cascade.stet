// Picks a set whose counts are to be fixed one after another.
import ./basis { Basis, Draft }
import ./combination { Carriers, Combination }
import ./covariance { Covariance }
import ./errors { count_errors }
import ./figures { Uncertainty }
import ./member { Pool, best_member }
import ./tradeoffs { Limit }

// Returns the members in the order of fixing. Each has the least step error of all the combinations
// with which the set can still be completed.
pub fn plan_cascade(
  carriers: Carriers,
  limit: Limit,
  tradeoffs: [Combination],
  uncertainty: Uncertainty,
) -> Basis {
  pool = Pool {
    carriers,
    limit,
    listed: tradeoffs.map(tradeoff => copy tradeoff.coefficients),
    errors: count_errors(carriers, uncertainty),
  }

  signals = Basis(carriers.count())
  complete(pool, Draft(signals), pool.errors) else panic("the signals themselves make a set")
}

// `errors` is what's left once the draft's members are fixed. A draft can always be completed, but
// perhaps only from beyond the limit, and then the member that led there is ruled out.
fn complete(pool: Pool, draft: Draft, errors: Covariance) -> Basis? {
  if draft.open_places() == 0 { return draft.finish() }
  var ruled_out = List<List<Int>>()
  loop {
    row = try best_member(pool, draft, errors, ruled_out)
    larger = draft.with_member(row) else panic("the search only finds members that fit")
    if complete(pool, larger, errors.given(row).0) is some(set) { return set }
    ruled_out.push(row)
  }
}
