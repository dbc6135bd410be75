// Picks the set of combinations to recommend.
import ./basis { Basis }
import ./combination { Carriers, Combination }
import ./figures { Figures, Uncertainty }
import ./vector { is_unit }

// Starts from the signals themselves, and exchanges a member for a better tradeoff for as long as
// one fits. Any tradeoff is better than a signal that's beaten.
pub fn recommend(carriers: Carriers, tradeoffs: [Combination], uncertainty: Uncertainty) -> Basis {
  claim result.rows.size == carriers.count()
  claim every at, row in result.rows {
    is_unit(row, at) or any tradeoff in tradeoffs { tradeoff.coefficients == row }
  }

  ranked = tradeoffs
    .map(tradeoff => copy tradeoff.coefficients)
    .sorted_by(row => Figures(carriers, row).expected_error(uncertainty))
  var basis = Basis(carriers.count())
  while improve(edit basis, ranked) {}
  basis
}

// Makes one exchange, of the worst member that the best possible newcomer can replace. Returns
// false if there's none. Each lowers the sum of the members' ranks, so they come to an end.
fn improve(edit basis: Basis, ranked: [List<Int>]) -> Bool {
  claim basis.rows.size == (old basis.rows).size
  claim every at, row in basis.rows { row == (old basis.rows)[at] or ranked.has(row) }

  ranks = basis.rows.map(row => ranked.find(row) else ranked.size)
  worst_first = List.filled_by(ranks.size, at => at).sorted_by(at => -ranks[at])
  for rank, row in ranked {
    for at in worst_first {
      if rank < ranks[at] and basis.exchange(at, row) { return true }
    }
  }

  false
}
