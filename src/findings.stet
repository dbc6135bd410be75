// The best tradeoffs, kept with what was entered. Choosing a set and writing the report start here.
import ./allowed { Limit }
import ./combination { Carriers, Combination }
import ./figures { Uncertainty }
import ./tradeoffs { best_tradeoffs, is_best_list }

pub type Findings {
  pub readonly carriers: Carriers,
  pub readonly limit: Limit,
  pub readonly uncertainty: Uncertainty,
  pub readonly tradeoffs: List<Combination>,
}
  claim is_best_list(@carriers, @limit, @tradeoffs)

pub fn Findings.search(carriers: Carriers, limit: Limit, uncertainty: Uncertainty) -> Findings {
  claim result.carriers == carriers and result.limit == limit

  Findings { carriers, limit, uncertainty, tradeoffs: best_tradeoffs(carriers, limit) }
}
