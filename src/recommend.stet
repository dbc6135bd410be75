// Picks the set of combinations to recommend.
import ./basis { Basis, Draft, members_are_not_enough }
import ./combination { Carriers, Combination }
import ./figures { Figures, Uncertainty }
import ./span { too_few }
import ./vector { is_unit }

// Of all the sets that convert back, returns the one whose worst member is the best, and then whose
// next worst is, and so on. Any tradeoff is better than a signal that's beaten, and otherwise a
// smaller error is better.
pub fn recommend(carriers: Carriers, tradeoffs: [Combination], uncertainty: Uncertainty) -> Basis {
  proved require every tradeoff in tradeoffs { has_wavelength(carriers, tradeoff.coefficients) }
  claim is_made_of(result, carriers, tradeoffs)

  // Another set can only drop a member by taking in one that's no better.
  claim every other: Basis {
    if is_made_of(other, carriers, tradeoffs) {
      every row in result.rows {
        other.rows.has(row) or any newcomer in other.rows {
          not result.rows.has(newcomer)
            and if is_listed(newcomer, tradeoffs) == is_listed(row, tradeoffs) {
              not (error_of(carriers, newcomer, uncertainty) < error_of(carriers, row, uncertainty))
            } else {
              is_listed(row, tradeoffs)
            }
        }
      }
    }
  }

  // If the tradeoffs alone make a set, then no member is beaten, or has an error above its largest.
  claim every other: Basis {
    if other.rows.size == carriers.count() and other.rows.all(row => is_listed(row, tradeoffs)) {
      every row in result.rows {
        is_listed(row, tradeoffs) and any rival in other.rows {
          not (error_of(carriers, rival, uncertainty) < error_of(carriers, row, uncertainty))
        }
      }
    }
  }

  claim terminates

  signals = Basis(carriers.count())
  ranked = rank(carriers, tradeoffs, signals.rows, uncertainty)
  draft = Draft(signals)
  prove every other: Basis {
    if is_made_of(other, carriers, tradeoffs) {
      every row in other.rows { is_listed(row, tradeoffs) or signals.rows.has(row) }
    }
  }

  prove every other: Basis {
    if is_made_of(other, carriers, tradeoffs) { completes(other, draft, ranked) }
  }

  found = best_completion(draft, ranked)

  // There's always a set, so this never panics.
  prove completes(signals, draft, ranked) and found is not none
  found else panic("the signals themselves make a set")
}

spec fn has_wavelength(carriers: Carriers, row: [Int]) -> Bool {
  row.size == carriers.count() and carriers.measures(row).lane > 0
}

spec fn is_listed(row: [Int], tradeoffs: [Combination]) -> Bool {
  any tradeoff in tradeoffs { tradeoff.coefficients == row }
}

// The set has a member for each signal, and each is a tradeoff or an original signal.
spec fn is_made_of(set: Basis, carriers: Carriers, tradeoffs: [Combination]) -> Bool {
  set.rows.size == carriers.count() and every row in set.rows {
    is_listed(row, tradeoffs) or any index in 0..carriers.count() { is_unit(row, index) }
  }
}

fn error_of(carriers: Carriers, row: [Int], uncertainty: Uncertainty) -> F64 {
  Figures(carriers, row).expected_error(uncertainty)
}

// The tradeoffs, and then the signals that aren't among them.
fn rank(
  carriers: Carriers,
  tradeoffs: [Combination],
  signals: [List<Int>],
  uncertainty: Uncertainty,
) -> List<List<Int>> {
  claim every row in result { is_listed(row, tradeoffs) or signals.has(row) }
  claim every tradeoff in tradeoffs { result.has(tradeoff.coefficients) }
  claim every signal in signals { result.has(signal) }
  claim every later in 0..result.size {
    every earlier in 0..later {
      if is_listed(result[later], tradeoffs) == is_listed(result[earlier], tradeoffs) {
        not (error_of(carriers, result[later], uncertainty)
          < error_of(carriers, result[earlier], uncertainty))
      } else {
        is_listed(result[earlier], tradeoffs)
      }
    }
  }

  listed = tradeoffs.map(tradeoff => copy tradeoff.coefficients)
  beaten = signals.filter(signal => not listed.has(signal))
  by_error(carriers, listed, uncertainty) + by_error(carriers, beaten, uncertainty)
}

// From the least expected error to the most.
fn by_error(carriers: Carriers, rows: [List<Int>], uncertainty: Uncertainty) -> List<List<Int>> {
  claim is_permutation(result, rows)
  claim every later in 0..result.size {
    every earlier in 0..later {
      not (error_of(carriers, result[later], uncertainty)
        < error_of(carriers, result[earlier], uncertainty))
    }
  }

  rows.sorted_by(row => error_of(carriers, row, uncertainty))
}

// The set is the draft's members, and some of the candidates.
spec fn completes(set: Basis, draft: Draft, candidates: [List<Int>]) -> Bool {
  set.extends(draft) and every row in set.rows { draft.members.has(row) or candidates.has(row) }
}

// For each of this set's members that the other lacks, the other has a newcomer that's ranked
// lower.
spec fn ranks_above(set: [List<Int>], other: [List<Int>], ranked: [List<Int>]) -> Bool {
  every row in set {
    other.has(row) or any cut in 0..ranked.size {
      ranked[..cut].has(row) and other.has(ranked[cut]) and not set.has(ranked[cut])
    }
  }
}

// Completes the draft from `ranked`, which has the best first. It tries each in turn as the worst
// of the new members, so the first that works is the best that the worst can be.
fn best_completion(draft: Draft, ranked: [List<Int>]) -> Basis? {
  proved require every row in ranked { row.size == draft.columns.size }
  decreases ranked.size
  claim if result is some(best) { completes(best, draft, ranked) }
  claim every other: Basis {
    if completes(other, draft, ranked) {
      result is some(best) and ranks_above(best.rows, other.rows, ranked)
    }
  }

  if draft.open_places() == 0 { return draft.finish() }

  // Skipping the first few saves trying every choice among them.
  proof members_are_not_enough(draft)
  for worst in too_few(draft.columns.size, draft.members, ranked)..ranked.size {
    invariant every other: Basis { not completes(other, draft, ranked[..worst]) }

    larger = draft.with_member(ranked[worst]) else continue
    if best_completion(larger, ranked[..worst]) is some(best) { return best }
  }

  none
}
