import cli
import io
import ./allowed { Limit, is_allowed }
import ./basis { Draft }
import ./cascade { plan_cascade }
import ./chance { Percent }
import ./combination { Carriers }
import ./error_budget { steps }
import ./figures { Metres, Uncertainty }
import ./member { Pool }
import ./named { Refusal, begins_with, check_spelling, read_draft }
import ./recommend { recommend }
import ./report
import ./signal { Signal }
import ./tradeoffs { best_tradeoffs }
import ./vector { dot_unit, is_unit }
import ./warning { may_be_slow, warn_if_slow }

// Finds whole-number combinations of navigation signals that lengthen the wavelength or cancel
// atmospheric delay. Each SIGNAL is MHZ:NOISE, with the noise in cycles (1575.42:0.01) or in
// millimetres (1575.42:2mm).
data Options {
  signals: SignalTexts,
  limit: Limit = 10,          // the largest size of a coefficient
  range_error: Metres = 0.5,  // how well the range is known, for picking the set
  delay_error: Metres = 0.1,  // how well the first signal's delay is known, for picking the set
  cascade: Bool,              // pick a set to fix in order, and say which counts are safe to round
  success: Percent?,          // the chance that makes a cascade's counts safe (99.9 by default)
  first: List<Text>,          // begin the cascade with this combination, such as 1,-1,0
}
  where cascade or success is none, "--success needs --cascade",
    cascade or first.is_empty(), "--first needs --cascade"

type SignalTexts = List<Text> where it.size > 0

Options is cli.Cli {
  signals as "SIGNAL",
  limit as "-l --limit N",
  range_error as "--range-error METRES",
  delay_error as "--delay-error METRES",
  success as "--success PERCENT",
  first as "--first K1,K2,..."
}

fn main() -> u8 {
  options = cli.read<Options>("carriers") catch e { return cli.report(reworded(e)) }

  // The shell splits `--first 1, -1, 0`, and the pieces then look like bad signals.
  check_spelling(options.first) catch e { return refuse_first(e) }
  var signals = List<Signal>()
  for text in options.signals {
    signal = Signal.parse(text) catch e {
      io.print_error("carriers: \"{text}\": {e.message}")
      return 2
    }

    signals.push(signal)
  }

  carriers = Carriers(signals)
  start = read_draft(options.first, carriers, options.limit) catch e { return refuse_first(e) }

  is_large = may_be_slow(signals.size, options.limit, options.cascade)
  request = Request { options, carriers, start }
  output = warn_if_slow(is_large, () => analyse(request)) else {
    io.print_error("carriers: --first: the set can only be completed with a larger --limit")
    return 2
  }

  io.write_stdout(output) catch e {
    return io.report(3, "carriers: the output is incomplete: {e}")
  }

  0
}

fn refuse_first(refusal: Refusal) -> u8 {
  io.print_error("carriers: --first \"{refusal.text}\": {refusal.mistake.message}")
  2
}

// The usual message only asks for a number, but one such as 1e999 gets it too.
fn reworded(mistake: cli.Error) -> cli.Error {
  if mistake.reason is not :bad_float { return mistake }
  cli.invalid(
    "carriers",
    "{mistake.name} has to be a number, such as 0.5 or 1e-8, and at most 1e308",
  )
}

// The options, and what was read from them. `start` has the named members.
type Request { options: Options, carriers: Carriers, start: Draft }
  // The signals that are analysed are exactly those that were entered, in their order.
  claim @carriers.signals.size == @options.signals.size
  claim every i, signal in @carriers.signals { signal.is_written_as(@options.signals[i]) }
  claim @start.columns.size == @carriers.count() and @start.members.size == @options.first.size
  claim begins_with(@start.members, @options.first)
  claim every row in @start.members { is_allowed(@carriers, @options.limit, row) }

// Returns none if no set within the limit has the named members.
fn analyse(request: Request) -> Text? {
  spec first = request.options.first

  // The set that's shown begins with the named combinations, and is shown in that order.
  claim before report.set_section(_, set, _, _, _, listing) {
    begins_with(set.rows, first) and (first.is_empty() or listing == :as_fixed)
  }

  claim if first.is_empty() { result is not none }

  Request { options, carriers, start } = request
  tradeoffs = best_tradeoffs(carriers, options.limit)
  uncertainty = Uncertainty { range: options.range_error, first_delay: options.delay_error }
  (basis, order) = if options.cascade {
    pool = Pool(carriers, options.limit, tradeoffs, uncertainty)
    (try plan_cascade(pool, start), report.Order.as_fixed)
  } else {
    (recommend(carriers, tradeoffs, uncertainty), report.Order.by_error)
  }

  // An original signal is within any limit, and has a wavelength.
  prove every row in basis.rows { is_allowed(carriers, options.limit, row) } by {
    if row.find(1) is some(index) and row.size == carriers.count() and is_unit(row, index) {
      dot_unit(row, carriers.lanes, index)
    }
  }

  var sections: List<Text> = [
    report.signals_section(carriers),
    report.tradeoffs_section(carriers, options.limit, tradeoffs),
    report.set_section(carriers, basis, proof_only(options.limit), tradeoffs, uncertainty, order),
  ]
  if options.cascade {
    asked = options.success else Percent.usual()
    sections.push(report.cascade_section(steps(carriers, uncertainty, basis.rows), asked))
  }

  sections.join("\n")
}
