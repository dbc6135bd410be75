// Picks a set whose counts are to be fixed one after another.
part proofs/cascade

import big { Integer }
import ./allowed { is_allowed, is_within }
import ./basis { Basis, Draft, members_are_not_enough, members_differ }
import ./covariance { Covariance }
import ./dead_end { DeadEnds }
import ./member { Pool, best_member }

// Returns the members in the order of fixing, beginning with those of `start`. Each of the others
// has the least step error of all the combinations with which the set can still be completed.
// Returns none if no set within the limit has the members of `start`.
pub fn plan_cascade(pool: Pool, start: Draft) -> Basis? {
  proved require pool.covariance.entries.size == pool.carriers.count()
  proved require start.columns.size == pool.carriers.count()
  proved require every row in start.members { is_allowed(pool.carriers, pool.limit, row) }
  claim if result is some(set) { is_cascade(pool, start.members, set) }
  claim every other: Basis {
    if is_within(other, pool.carriers, pool.limit) and other.extends(start) { result is not none }
  }

  // With no members to begin with, there's always a set.
  claim if start.members.is_empty() { result is not none }
  claim terminates

  // The signals themselves make one.
  _signals = Basis(pool.carriers.count())
  prove is_within(_signals, pool.carriers, pool.limit)

  var residual = Residual { covariance: pool.covariance, factor: proof_only(Factor { value: 1 }) }
  for place, row in start.members {
    invariant residual.is_after(pool, start.members[..place])

    residual = residual.after_fixing(pool, start.members[..place], row)
  }

  complete(pool, start, residual)
}

// What's left of the pool's covariance once some members are fixed, divided by a positive factor.
// That doesn't change which step error is the least, so only the proofs keep it.
data Residual { covariance: Covariance, factor: ProofOnly<Factor> }

// Fixes one more member. Only the proofs need the pool and the earlier members.
fn Residual.after_fixing(self, pool: Pool, earlier: [List<Int>], row: List<Int>) -> Residual {
  proved require @is_after(pool, earlier) and @covariance.covers(row)
  claim result.is_after(pool, earlier + [row])

  (covariance, common) = @covariance.given(row)
  proof still_left(pool, earlier, @covariance, @factor, row, covariance, common)
  spec factor = Factor { value: @factor.value * @factor.value * common.value() }
  Residual { covariance, factor: proof_only(factor) }
}

// The set begins with `first`, and each member after those is the best that it could be.
pub spec fn is_cascade(pool: Pool, first: [List<Int>], set: Basis) -> Bool {
  is_within(set, pool.carriers, pool.limit)
    and first.size <= set.rows.size
    and set.rows[..first.size] == first
    and every place in first.size..set.rows.size { is_best_at(pool, set.rows, place) }
}

// Beginning with the members that would have been chosen anyway leads to the same set.
pub proof fn naming_changes_nothing(pool: Pool, unnamed: Basis, named: Basis, count: Int) {
  require is_cascade(pool, [], unnamed), 0 <= count <= unnamed.rows.size
  require is_cascade(pool, unnamed.rows[..count], named)
  decreases unnamed.rows.size - count
  claim named.rows == unnamed.rows

  if count < unnamed.rows.size {
    only_one_is_best(pool, unnamed, named, count)
    naming_changes_nothing(pool, unnamed, named, count + 1)
  }
}

// Of all the sets that have the members before this place, none has a further member with a smaller
// step error than this one's, or one that would win a tie with it.
spec fn is_best_at(pool: Pool, members: [List<Int>], place: Int) -> Bool {
  chosen = members.get(place) else return false
  fixed = members[..place]
  every other: Basis {
    if is_within(other, pool.carriers, pool.limit) and fixed.all(row => other.rows.has(row)) {
      every rival in other.rows {
        fixed.has(rival)
          or not pool.prefers(
            rival,
            pool.covariance.after(fixed, rival, rival),
            chosen,
            pool.covariance.after(fixed, chosen, chosen),
          )
      }
    }
  }
}

// In `residual`, the draft's members are fixed. A draft can always be completed,
// but perhaps only from beyond the limit, and then the member that led there is a dead end.
fn complete(pool: Pool, draft: Draft, residual: Residual) -> Basis? {
  proved require draft.columns.size == pool.carriers.count()
  proved require every row in draft.members { is_allowed(pool.carriers, pool.limit, row) }
  proved require residual.is_after(pool, draft.members)
  decreases draft.open_places()
  claim if result is some(set) { is_cascade(pool, draft.members, set) }
  claim every other: Basis {
    if is_within(other, pool.carriers, pool.limit) and other.extends(draft) { result is not none }
  }

  if draft.open_places() == 0 { return draft.finish() }
  proof members_are_not_enough(draft)
  var dead_ends = DeadEnds {}
  loop {
    decreases all_rows(pool.limit, draft.columns.size).count(each => not dead_ends.met.has(each))

    // Passing over those loses no set.
    invariant are_dead_ends(pool, draft, dead_ends.met)

    row = try best_member(pool, draft, residual.covariance, dead_ends)
    larger = draft.with_member(row) else panic("the search only finds members that fit")
    next = residual.after_fixing(pool, draft.members, row)
    if complete(pool, larger, next) is some(set) {
      proof best_of_the_rest(
        pool, draft, residual.covariance, residual.factor, dead_ends.met, set.rows,
      )
      return set
    }

    proof one_fewer(pool.limit, dead_ends.met, row)
    dead_ends.met.push(row)
  }
}
