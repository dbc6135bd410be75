// All that the command refuses, and how it says so. `answer`, in main.stet, has the checks in
// order.
import cli
import io
import ./signal { SignalError }

pub type Refusal =
  | bad_options(cli.Error)
  | bad_signal(Text, SignalError)
  | bad_first(Text?, Mistake)  // with the value that's at fault, if it's just one

const expected_numbers =
  "expected one whole number for each signal, with commas between them and no spaces or decimals"

// What can be wrong with --first, in the order that it's checked. All the values are checked for
// the first mistake, then each in turn for those down to `no_set`, and then all together for the
// last.
pub table Mistake    | message: Str {
  not_numbers        | expected_numbers
  too_many           | "a cascade has only one member for each signal"
  wrong_count        | expected_numbers
  beyond_limit       | "a coefficient is larger than --limit allows"
  no_wavelength      | "the frequencies add up to zero, so it has no wavelength"
  repeated           | "that combination, or its negative, is already named"
  no_set             | "no set with the combinations named so far converts back to whole cycle counts"
  needs_larger_limit | "the set can only be completed with a larger --limit"
}

// Prints the message, and returns the exit code.
pub fn Refusal.report(self) -> u8 {
  message = match self {
    :bad_options(error) => return cli.report(reworded(error))
    :bad_signal(text, error) => "\"{text}\": {error.message}"
    :bad_first(some(text), mistake) => "--first \"{text}\": {mistake.message}"
    :bad_first(none, mistake) => "--first: {mistake.message}"
  }

  io.print_error("carriers: {message}")
  2
}

// The usual message only asks for a number, but one such as 1e999 gets it too.
fn reworded(mistake: cli.Error) -> cli.Error {
  if mistake.reason is not :bad_float { return mistake }
  cli.invalid(
    "carriers",
    "{mistake.name} has to be a number, such as 0.5 or 1e-8, and at most 1e308",
  )
}
