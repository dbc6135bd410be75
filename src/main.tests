// Runs the real main on a simulated machine. The tests that do so are in command/, by subject.
import server/scenarios { CommandResult, run_command }
import ./model { Entry, Unknowns, typed_signals }

pub fn with_tool(scene: fn()) { scenarios.run(main, autostart: false, scene) }

pub fn report_for(entries: [Entry], limit: Int, unknowns: Unknowns, more: Str = "") -> Text {
  options = "--limit {limit} --range-error {unknowns.range} --delay-error {unknowns.delay}"
  result = run_command("{typed_signals(entries)} {options}{more}")
  expect result.exit_code == 0 and result.stderr == ""
  result.stdout
}

pub fn expect_report(arguments: Str, stdout: Str) {
  with_tool(() => { expect run_command(arguments) == CommandResult { stdout } })
}

// A refusal exits with 2 and prints no report. Returns its message.
pub fn run_refused(arguments: Str) -> Text {
  result = run_command(arguments)
  expect result == CommandResult { exit_code: 2, stderr: result.stderr }
  result.stderr
}

pub fn expect_refusal(arguments: Str, message: Str) {
  with_tool(() => { expect run_refused(arguments) == "carriers: {message}\n" })
}
