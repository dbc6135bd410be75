import cli
import io
import ./signal { Signal }

// Finds whole-number combinations of navigation signals that lengthen the wavelength or cancel
// atmospheric delay. Each SIGNAL is MHZ:NOISE, with the noise in cycles (1575.42:0.01) or in
// millimetres (1575.42:2mm).
data Options { signals: SignalTexts }

type SignalTexts = List<Text> where it.size > 0

Options is cli.Cli { signals as "SIGNAL" }

fn main() -> u8 {
  options = cli.read<Options>("carriers") catch e { return cli.report(e) }
  var signals = List<Signal>()
  for text in options.signals {
    signal = Signal.parse(text) catch e {
      io.print_error("carriers: \"{text}\": {e.message}")
      return 2
    }

    signals.push(signal)
  }

  for signal in signals { Console.print("{signal.megahertz()} MHz") }

  0
}
