import cli
import io
import ./allowed { Limit, is_allowed, is_within }
import ./basis { Basis, Draft }
import ./cascade { plan_cascade }
import ./chance { Percent }
import ./combination { Carriers }
import ./figures { Metres, Uncertainty }
import ./findings { Findings }
import ./member { Pool }
import ./named { begins_with, check_spelling, read_draft }
import ./recommend { recommend }
import ./refusal { Refusal }
import ./report
import ./signal { Signal }
import ./vector { dot_unit, is_unit }
import ./warning { may_be_slow, warn_if_slow }

// Finds whole-number combinations of navigation signals that lengthen the wavelength or cancel
// atmospheric delay. Each SIGNAL is MHZ:NOISE, with the noise in cycles (1575.42:0.01) or in
// millimetres (1575.42:2mm).
data Options {
  signals: SignalTexts,
  limit: Limit = 10,          // the largest size of a coefficient
  range_error: Metres = 0.5,  // how well the range is known, for picking the set
  delay_error: Metres = 0.1,  // how well the first signal's delay is known, for picking the set
  cascade: Bool,              // pick a set to fix in order, and say which counts are safe to round
  success: Percent?,          // the chance that makes a cascade's counts safe (99.9 by default)
  first: List<Text>,          // begin the cascade with this combination, such as 1,-1,0
}
  where cascade or success is none, "--success needs --cascade",
    cascade or first.is_empty(), "--first needs --cascade"

type SignalTexts = List<Text> where it.size > 0

Options is cli.Cli {
  signals as "SIGNAL",
  limit as "-l --limit N",
  range_error as "--range-error METRES",
  delay_error as "--delay-error METRES",
  success as "--success PERCENT",
  first as "--first K1,K2,..."
}

fn main() -> u8 {
  output = answer() catch e { return e.report() }
  io.write_stdout(output) catch e {
    return io.report(3, "carriers: the output is incomplete: {e}")
  }

  0
}

// Returns the report. Each step here can refuse the command line, and the first that does is the
// one that's reported.
fn answer() -> Text fails Refusal {
  options = cli.read<Options>("carriers") catch e { fail Refusal.bad_options(e) }

  // The shell splits `--first 1, -1, 0`, and the pieces then look like bad signals.
  check_spelling(options.first)
  carriers = Carriers(read_signals(options.signals))
  start = read_draft(options.first, carriers, options.limit)

  // Only the search can tell that the named members need a larger limit, so that may follow a
  // warning.
  is_large = may_be_slow(carriers.count(), options.limit, options.cascade)
  request = Request { options, carriers, start }
  warn_if_slow(is_large, () => analyse(request))
}

fn read_signals(texts: [Text]) -> List<Signal> {
  var signals = List<Signal>()
  for text in texts {
    signal = Signal.parse(text) catch e { fail Refusal.bad_signal(text, e) }
    signals.push(signal)
  }

  signals
}

// The options, and what was read from them. `start` has the named members.
type Request { options: Options, carriers: Carriers, start: Draft }
  // The signals that are analysed are exactly those that were entered, in their order.
  claim @carriers.signals.size == @options.signals.size
  claim every i, signal in @carriers.signals { signal.is_written_as(@options.signals[i]) }
  claim @start.columns.size == @carriers.count() and @start.members.size == @options.first.size
  claim begins_with(@start.members, @options.first)
  claim every row in @start.members { is_allowed(@carriers, @options.limit, row) }

fn analyse(request: Request) -> Text {
  spec first = request.options.first

  // The set that's shown begins with the named combinations, and is shown in that order.
  claim before report.with_set(_, set, order) {
    begins_with(set.rows, first) and (first.is_empty() or order == :as_fixed)
  }

  claim if first.is_empty() { succeeds }

  Request { options, carriers, start } = request
  uncertainty = Uncertainty { range: options.range_error, first_delay: options.delay_error }
  findings = Findings.search(carriers, options.limit, uncertainty)
  if options.cascade {
    report.with_cascade(
      findings,
      choose_cascade(findings, start),
      options.success else Percent.usual(),
    )
  } else {
    report.with_set(findings, choose_set(findings), :by_error)
  }
}

fn choose_set(findings: Findings) -> Basis {
  claim is_within(result, findings.carriers, findings.limit)

  Findings { carriers, limit, uncertainty, tradeoffs } = findings
  set = recommend(carriers, tradeoffs, uncertainty)

  // An original signal is within any limit, and has a wavelength.
  prove every row in set.rows { is_allowed(carriers, limit, row) } by {
    if row.find(1) is some(index) and row.size == carriers.count() and is_unit(row, index) {
      dot_unit(row, carriers.lanes, index)
    }
  }

  set
}

fn choose_cascade(findings: Findings, start: Draft) -> Basis {
  proved require start.columns.size == findings.carriers.count()
  proved require every row in start.members { is_allowed(findings.carriers, findings.limit, row) }

  // The named members are only refused if no set within the limit has them.
  claim every set: Basis {
    if is_within(set, findings.carriers, findings.limit) and set.extends(start) { succeeds }
  }

  Findings { carriers, limit, uncertainty, tradeoffs } = findings
  pool = Pool(carriers, limit, tradeoffs, uncertainty)
  plan_cascade(pool, start) else fail Refusal.bad_first(none, :needs_larger_limit)
}
