import ./model { all_coefficients, determinant }
import ./samples { SmallSignal, carriers_of, draft_if_any, draft_of, small_carriers }

type Count = Int where 1 <= it <= 4
type Reach = Int where 1 <= it <= 2
type Coefficient = Int where -3 <= it <= 3

// The members may be beyond the limit, which makes dead ends common.
test "a dead end is found just when no row gives a determinant of 1" (
  signals: [SmallSignal; 4],
  count: Count,
  limit: Reach,
  offers: [[Coefficient; 4]; 3],
) {
  members = offers[..count - 1].map(offer => offer[..count].map(coefficient => Int(coefficient)))
  draft = draft_if_any(count, members) else return
  carriers = small_carriers(copy signals[..count])
  expect has_no_last_member(carriers, limit, draft) == not all_coefficients(count, limit)
    .any(row => carriers.lane(row) > 0 and determinant(members + [row]).abs() == 1)
}

test "a row with no wavelength doesn't fill the place" {
  // Within the limit, only 1, -1 and its negative go with this member.
  draft = draft_of(2, [[3, -2]])
  expect has_no_last_member(carriers_of("1200:0.01 1200:0.01"), 1, draft)
  expect not has_no_last_member(carriers_of("1200:0.01 1300:0.01"), 1, draft)
}
