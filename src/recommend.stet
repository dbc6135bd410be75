// Picks the set of combinations to recommend.
import ./basis { Basis }
import ./combination { Carriers, Combination }
import ./figures { Figures, Uncertainty }
import ./vector { is_unit }

// Starts from the signals themselves, and exchanges a member for a better tradeoff for as long as
// one fits. Any tradeoff is better than a signal that's beaten.
pub fn recommend(carriers: Carriers, tradeoffs: [Combination], uncertainty: Uncertainty) -> Basis {
  proved require every tradeoff in tradeoffs { has_wavelength(carriers, tradeoff.coefficients) }
  claim result.rows.size == carriers.count()
  claim every at, row in result.rows {
    is_unit(row, at) or any tradeoff in tradeoffs { tradeoff.coefficients == row }
  }

  // No single exchange helps. If a tradeoff could take a member's place, that member is a tradeoff
  // too, and its error is no greater.
  claim every at, row in result.rows {
    every tradeoff in tradeoffs {
      if result.can_take(at, tradeoff.coefficients) {
        (any listed in tradeoffs { listed.coefficients == row })
          and not (error_of(carriers, tradeoff.coefficients, uncertainty)
            < error_of(carriers, row, uncertainty))
      }
    }
  }

  // Another set can only drop a member by taking in one that's no better.
  claim every other: Basis {
    if is_made_of(other, carriers, tradeoffs) {
      every row in result.rows {
        other.rows.has(row) or any newcomer in other.rows {
          not result.rows.has(newcomer)
            and if is_listed(newcomer, tradeoffs) == is_listed(row, tradeoffs) {
              not (error_of(carriers, newcomer, uncertainty) < error_of(carriers, row, uncertainty))
            } else {
              is_listed(row, tradeoffs)
            }
        }
      }
    }
  }

  // If the tradeoffs alone make a set, then no member is beaten, or has an error above its largest.
  claim every other: Basis {
    if other.rows.size == carriers.count() and other.rows.all(row => is_listed(row, tradeoffs)) {
      every row in result.rows {
        is_listed(row, tradeoffs) and any rival in other.rows {
          not (error_of(carriers, rival, uncertainty) < error_of(carriers, row, uncertainty))
        }
      }
    }
  }

  claim terminates

  ranked = by_error(carriers, tradeoffs, uncertainty)
  var basis = Basis(carriers.count())
  loop {
    decreases total_rank(basis.rows, ranked)

    if not improve(edit basis, ranked) { return basis }
  }
}

spec fn has_wavelength(carriers: Carriers, row: [Int]) -> Bool {
  row.size == carriers.count() and carriers.measures(row).lane > 0
}

spec fn is_listed(row: [Int], tradeoffs: [Combination]) -> Bool {
  any tradeoff in tradeoffs { tradeoff.coefficients == row }
}

// The set has a member for each signal, and each is a tradeoff or an original signal.
spec fn is_made_of(set: Basis, carriers: Carriers, tradeoffs: [Combination]) -> Bool {
  set.rows.size == carriers.count() and every row in set.rows {
    is_listed(row, tradeoffs) or any index in 0..carriers.count() { is_unit(row, index) }
  }
}

fn error_of(carriers: Carriers, row: [Int], uncertainty: Uncertainty) -> F64 {
  Figures(carriers, row).expected_error(uncertainty)
}

// The tradeoffs' coefficients, from the least expected error to the most.
fn by_error(
  carriers: Carriers,
  tradeoffs: [Combination],
  uncertainty: Uncertainty,
) -> List<List<Int>> {
  claim every row in result {
    any tradeoff in tradeoffs { tradeoff.coefficients == row }
  }

  claim every tradeoff in tradeoffs { result.has(tradeoff.coefficients) }
  claim every later in 0..result.size {
    every earlier in 0..later {
      not (error_of(carriers, result[later], uncertainty)
        < error_of(carriers, result[earlier], uncertainty))
    }
  }

  tradeoffs
    .map(tradeoff => copy tradeoff.coefficients)
    .sorted_by(row => error_of(carriers, row, uncertainty))
}

// A row's place in the ranking. A signal that isn't a tradeoff comes last.
spec fn rank_of(row: [Int], ranked: [List<Int>]) -> Int { ranked.find(row) else ranked.size }

spec fn total_rank(rows: [List<Int>], ranked: [List<Int>]) -> Int {
  rows.sum(row => rank_of(row, ranked))
}

// Makes one exchange, of the worst member that the best possible newcomer can replace. Returns
// false if there's none. Each lowers the sum of the members' ranks, so they come to an end.
fn improve(edit basis: Basis, ranked: [List<Int>]) -> Bool {
  claim basis.rows.size == (old basis.rows).size
  claim every at, row in basis.rows { row == (old basis.rows)[at] or ranked.has(row) }
  claim if result {
    total_rank(basis.rows, ranked) < total_rank(old basis.rows, ranked)
  }

  claim result or every at, member in basis.rows {
    every rank in 0..rank_of(member, ranked) { not basis.can_take(at, ranked[rank]) }
  }

  ranks = basis.rows.map(row => ranked.find(row) else ranked.size)
  worst_first = List.filled_by(ranks.size, at => at).sorted_by(at => -ranks[at])
  prove every at, member in basis.rows { ranks[at] == rank_of(member, ranked) }
  for rank, row in ranked {
    invariant identical(basis, old basis)
    invariant every at in 0..ranks.size {
      every tried in 0..min(rank, ranks[at]) { not basis.can_take(at, ranked[tried]) }
    }

    for turn, at in worst_first {
      invariant identical(basis, old basis)
      invariant every tried in worst_first[..turn] {
        rank >= ranks[tried] or not basis.can_take(tried, row)
      }

      if rank < ranks[at] and basis.exchange(at, row) { return true }
    }
  }

  false
}
