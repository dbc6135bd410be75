// These tests run the real main on a simulated machine.
import server/scenarios { CommandResult, run_command }
import ./cascade_model { can_complete }
import ./model { Band, Entries, Entry, Few, Unknowns, affordable_limit, candidates }
import ./printed { check_cascade, check_report, evaluate, number }
import ./samples { SmallLimit, SmallSignals }

fn with_tool(scene: fn()) { scenarios.run(main, autostart: false, scene) }

fn expect_report(arguments: Str, stdout: Str) {
  with_tool(() => { expect run_command(arguments) == CommandResult { stdout } })
}

const saved_reports = embed "command/reports/"

// The text of command/reports/NAME.txt.
fn saved(name: Str) -> Text {
  file = saved_reports.first_where(each => each.0 == "{name}.txt") else panic("no such report")
  file.1.utf8() else panic("a report is text")
}

// Every report for GPS at the default limit begins with the same signals and tradeoffs.
fn after_gps_tables(name: Str) -> Text { "{saved("gps_tables")}\n{saved(name)}" }

test "the report for two signals" with scenarios {
  expect_report("1575.42:2mm 1227.60:2mm --limit 3", saved("l1_l2"))
}

const gps = "1575.42:0.01 1227.60:0.01 1176.45:0.01"
const usual = Unknowns { range: 0.5, delay: 0.1 }

fn report_for(entries: [Entry], limit: Int, unknowns: Unknowns, more: Str = "") -> Text {
  options = "--limit {limit} --range-error {unknowns.range} --delay-error {unknowns.delay}"
  result = run_command("{entries.map(entry => entry.typed()).join(" ")} {options}{more}")
  expect result.exit_code == 0 and result.stderr == ""
  result.stdout
}

fn run_and_check(entries: [Entry], limit: Int, unknowns: Unknowns = usual) {
  check_report(report_for(entries, limit, unknowns), entries, limit, unknowns)
}

test "the printed report agrees with the model" (
  entries: Entries,
  reach: Few,
  range: Few,
  delay: Few,
) with scenarios {
  metres = [0.0, 0.01, 0.5, 20.0]
  unknowns = Unknowns { range: metres[range - 1], delay: metres[delay - 1] }
  with_tool(() => run_and_check(entries, affordable_limit(entries, reach), unknowns))
}

// Three real signals have many sets to choose from, and the good ones are far from the signals
// themselves when the range is known much better than the delay, or much worse.
test "so does the report for any three real signals" (
  bands: [Band; 3],
  centicycles: [Few; 3],
  is_range_known: Bool,
) with scenarios {
  entries = List.filled_by(3, i => Entry {
    frequency: :real(bands[i]),
    level: :centicycles(centicycles[i]),
  })

  unknowns = if is_range_known {
    Unknowns { range: 0.02, delay: 5.0 }
  } else {
    Unknowns { range: 2.0, delay: 0.01 }
  }

  with_tool(() => run_and_check(entries, 5, unknowns))
}

test "so does the report for GPS, with noise in both units" with scenarios {
  l1 = Entry { frequency: :real(:l1), level: :nanometres(2_000_000) }
  l2 = Entry { frequency: :real(:l2), level: :centicycles(1) }
  l5 = Entry { frequency: :real(:l5), level: :nanometres(1_500_000) }
  with_tool(() => {
    run_and_check([l1, l2, l5], 10)
    run_and_check([l2, l5], 23)
    run_and_check([l2, l5], 24)

    // This puts the delay-free combination in the set.
    run_and_check([l2, l5], 24, Unknowns { range: 0.0, delay: 20.0 })
  })
}

// The lines of the output that end with `note`, with one space between their words.
fn lines_noted(arguments: Str, note: Str) -> List<Text> {
  lines = run_command(arguments).stdout.lines().map(line => line.words().list().join(" "))
  lines.filter(line => line.ends_with(note))
}

test "only an exact cancellation is called delay-free, or printed as 0" with scenarios {
  with_tool(() => {
    expect lines_noted("1575.42:2mm 1227.60:2mm -l 77", "delay-free")
      == ["77 -60 0.0063 0.9468 5.96 0 0 delay-free"]

    // This is one hertz away from the case above.
    expect lines_noted("1575.420001:2mm 1227.60:2mm -l 77", "delay-free") == []
    expect lines_noted("1575.420001:2mm 1227.60:2mm -l 77", "e-09")
      == ["77 -60 0.0063 0.9468 5.96 -2.6e-07 -1.6e-09"]
  })
}

test "the report says that nothing is delay-free only until the limit allows it" with scenarios {
  with_tool(() => {
    expect lines_noted("1575.42:2mm 1227.60:2mm -l 76", "is delay-free.")
      == ["No combination within this limit is delay-free."]
    expect lines_noted("1575.42:2mm 1227.60:2mm -l 77", "is delay-free.") == []
  })
}

test "a combination with no wavelength doesn't count as a delay-free one" with scenarios {
  with_tool(() => {
    // N1 - N2 cancels the delay, but the distance too.
    expect lines_noted("1200:0.01 1200:0.02", "is delay-free.").size == 1
  })
}

test "a member of the set that isn't a tradeoff is marked" with scenarios {
  with_tool(() => {
    expect lines_noted("1200:0.01 1200:0.02", "beaten, but completes the set")
      == ["C2 0 1 0.2498 0.0200 5.00 4.0028 1.0000 2.0411 beaten, but completes the set"]
  })
}

test "the defaults are those that the README gives" with scenarios {
  with_tool(() => {
    expect run_command(gps) == run_command("{gps} --limit 10 --range-error 0.5 --delay-error 0.1")
  })
}

test "the options for what's known change the set" with scenarios {
  with_tool(() => {
    output = run_command("1575.42:0.01 1227.60:0.02 --range-error 0 --delay-error 0").stdout
    expect output.contains("a range known to 0 m and a delay known to 0 m")
    expect output.ends_with("N1 = C1\n  N2 = C2\n")
  })
}

test "the printed formulas undo the printed set" (
  signals: SmallSignals,
  limit: SmallLimit,
  counts: [i32; 4],
) with scenarios {
  arguments = signals.map(signal => "{1100 + 40 * signal.hertz}:{signal.nanocycles}mm").join(" ")
  with_tool(() => {
    output = run_command("{arguments} -l {limit}").stdout
    var members = Map<Text, Int>(), recovered = List<Int>()
    for line in output.lines() {
      words = line.words().list()
      if line.starts_with("  C") {
        var combined = 0
        for i in 0..signals.size { combined += number(words[i + 1]) * counts[i] }
        members[words[0]] = combined
      } else if line.cut('=') is (_, some(sum)) {
        recovered.push(evaluate(sum, members))
      }
    }

    expect recovered == counts[..signals.size].map(count => Int(count))
  })
}

test "a negative uncertainty is refused" with scenarios {
  option = each("--range-error", "--delay-error")
  expect_refusal("1:1 {option} -1", "{option}: has to be 0 or more (see --help)")
}

test "a command line with no signals is refused" with scenarios {
  expect_refusal("", "too few arguments for SIGNAL...: expected at least 1 (see --help)")
}

test "a limit that's out of range is refused" with scenarios {
  limit = each("0", "-1", "1000000001")
  expect_refusal("1:1 -l {limit}", "--limit must be 1 to 1000000000 (see --help)")
}

test "a limit that isn't whole is refused" with scenarios {
  expect_refusal("1:1 -l 1.5", "--limit has to be an integer (see --help)")
}

const no_noise = "expected MHZ:NOISE, such as 1575.42:0.01 or 1575.42:2mm"

test "a signal with no noise level is refused by name" with scenarios {
  expect_refusal("1575.42:0.01 1227.6", "\"1227.6\": {no_noise}")
}

test "a large search is announced, and still done" with scenarios {
  with_tool(() => {
    result = run_command("1575.42:2mm 1227.60:2mm -l 1000000000")
    expect result.exit_code == 0 and result.stdout.contains("0  delay-free")
    expect result.stderr
      == "carriers: this search may take very long; a lower --limit is much quicker\n"
  })
}

test "the printed cascade agrees with the model" (
  entries: Entries,
  reach: Few,
  range: Few,
  delay: Few,
  success: Few,
) with scenarios {
  metres = [0.0, 0.01, 0.5, 1e6]
  unknowns = Unknowns { range: metres[range - 1], delay: metres[delay - 1] }
  limit = affordable_limit(entries, reach)
  percent = [0.5, 30.0, 90.0, 99.9999][success - 1]
  with_tool(() => {
    output = report_for(entries, limit, unknowns, " --cascade --success {percent}")
    members = check_cascade(output, entries, limit, unknowns, percent)

    // Naming the members that it begins with anyway changes nothing.
    for count in 1..=members.size {
      more = " --cascade --success {percent}{naming(members[..count])}"
      expect report_for(entries, limit, unknowns, more) == output
    }
  })
}

fn naming(rows: [List<Int>]) -> Text {
  rows.map(row => " --first {row.map(coefficient => "{coefficient}").join(",")}").join("")
}

fn negative(row: [Int]) -> List<Int> { row.map(coefficient => -coefficient) }

type Slight = Int where -2 <= it <= 2

test "named members are refused just when the model can't complete them, and else come first" (
  entries: Entries,
  reach: Few,
  range: Few,
  delay: Few,
  offers: [[Slight; 4]; 5],
) with scenarios {
  metres = [0.0, 0.01, 0.5, 1e6]
  unknowns = Unknowns { range: metres[range - 1], delay: metres[delay - 1] }
  limit = affordable_limit(entries, reach)
  all = candidates(entries, limit)
  signals = entries.map(entry => entry.typed()).join(" ")
  with_tool(() => {
    var typed = List<List<Int>>(), first = List<List<Int>>()
    for offer in offers {
      row = offer[..entries.size].map(coefficient => Int(coefficient))
      shown = all.first_where(each => [copy row, negative(row)].has(each.coefficients))
      if shown is some(member) and can_complete(first + [member.coefficients], all) {
        typed.push(row)
        first.push(member.coefficients)
        output = report_for(entries, limit, unknowns, " --cascade{naming(typed)}")
        _ = check_cascade(output, entries, limit, unknowns, 99.9, first)
      } else {
        message = run_refused("{signals} --limit {limit} --cascade{naming(typed + [row])}")
        expect message.starts_with("carriers: --first")
      }
    }
  })
}

const not_a_percentage = "--success has to be a number above 0 and below 100 (see --help)"

test "a value of --success that's out of range is refused" with scenarios {
  value = each("100", "0", "-1", "100.5", "100%", "0%")
  expect_refusal("1575.42:2mm 1227.60:2mm --cascade --success {value}", not_a_percentage)
}

test "--success needs --cascade, even with the usual percentage" with scenarios {
  expect_refusal(
    "1575.42:2mm 1227.60:2mm --success {each("95", "99.9")}",
    "--success needs --cascade (see --help)",
  )
}

test "cascade: GPS has two safe counts" with scenarios {
  expect_report("1575.42:0.01 1227.60:0.01 1176.45:0.01 --cascade", after_gps_tables("gps_cascade"))
}

test "cascade: Galileo has four, with a beaten member" with scenarios {
  expect_report(
    "1575.42:2mm 1278.75:2mm 1207.14:2mm 1176.45:2mm --cascade -l 6 --delay-error 0.01",
    saved("galileo_cascade"),
  )
}

test "cascade: it's the chance so far that makes a count safe" with scenarios {
  expect_report(
    "1575.42:2mm 1227.60:2mm --cascade --delay-error 0.01 --success 90",
    saved("success_90"),
  )
}

test "cascade: a delay that isn't known is a million metres" with scenarios {
  expect_report(
    "1575.42:2mm 1227.60:2mm 1176.45:2mm --cascade -l 24 --range-error 0.02 --delay-error 1000000 --success 80",
    saved("unknown_delay"),
  )
}

test "cascade: ties go by the coefficients, and no count after an unsafe one is safe"
    with scenarios {
  expect_report("1200:0.01 1200:0.01 --cascade -l 2", saved("tied_cascade"))
}

test "cascade: a range and a delay that are known exactly stay so" with scenarios {
  expect_report(
    "1227.60:0.01 1575.42:0.01 --cascade -l 3 --range-error 0 --delay-error 0",
    saved("known_range_and_delay"),
  )
}

// A refusal exits with 2 and prints no report. Returns its message.
fn run_refused(arguments: Str) -> Text {
  result = run_command(arguments)
  expect result == CommandResult { exit_code: 2, stderr: result.stderr }
  result.stderr
}

fn expect_refusal(arguments: Str, message: Str) {
  with_tool(() => { expect run_refused(arguments) == "carriers: {message}\n" })
}

test "--first needs --cascade" with scenarios {
  expect_refusal("{gps} --first 1,-1,0", "--first needs --cascade (see --help)")
}

test "a value of --first that isn't a whole number for each signal is named" with scenarios {
  value = each("1,-1", "1,-1.5,0")
  expect_refusal("{gps} --cascade --first {value}", "--first \"{value}\": {not_numbers}")
}

test "members that can't convert back are refused, with no warning of a long search"
    with scenarios {
  expect_refusal(
    "{gps} {each("", "-l 1000000000")} --cascade --first 1,-1,0 --first 1,1,0",
    "--first \"1,1,0\": no set with the combinations named so far converts back to whole cycle counts",
  )
}

test "named members that only a larger limit could complete are refused" with scenarios {
  signals = "{gps} 1207.14:0.01 1278.75:0.01"
  first = "--first 2,2,3,-2,3 --first -3,3,-3,3,2 --first -3,-3,3,2,3 --first 3,2,3,3,-3"
  expect_refusal(
    "{signals} -l 3 --cascade {first}",
    "--first: the set can only be completed with a larger --limit",
  )
}

test "the help describes --first" with scenarios {
  with_tool(() => {
    expect run_command("--help").stdout.contains("--first K1,K2,...")
  })
}

test "first: a beaten member comes first if it's named" with scenarios {
  expect_report("{gps} --cascade --first 1,-1,0", after_gps_tables("gps_first_beaten"))
}

test "first: every member may be named" with scenarios {
  expect_report(
    "{gps} --cascade --first 0,1,-1 --first 1,-1,0 --first 1,0,0",
    after_gps_tables("gps_first_all"),
  )
}

test "first: the member that would be chosen anyway may be named" with scenarios {
  expect_report("{gps} --limit 6 --cascade --first 0,1,-1", saved("first_as_chosen"))
}

test "first: a negative is shown as the combination itself" with scenarios {
  expect_report(
    "1575.42:0.01 1227.60:0.01 --limit 5 --range-error 0.1 --delay-error 0.02 --cascade --first -1,1",
    saved("first_negative"),
  )
}

test "first: the members after two named ones are chosen" with scenarios {
  expect_report(
    "1575.42:1mm 1176.45:1mm 1207.14:1mm 1278.75:1mm --limit 4 --cascade --success 95 --first 0,-1,1,0 --first 1,0,0,-1",
    saved("first_two_of_four"),
  )
}

test "a large limit: the S band may come first" with scenarios {
  expect_report("2492.028:2mm 1602:2mm 1246:2mm --limit 1000", saved("s_band_first"))
}

test "a large limit: two close frequencies may come first" with scenarios {
  expect_report("1248.06:2mm 1248.1875:2mm 1246:2mm --limit 1000", saved("close_frequencies_first"))
}

test "first: three large members that leave out the S band" with scenarios {
  expect_report(
    "1191.795:0.005 1227.60:3mm 1246:3mm 2492.028:0.02 1246.4375:1mm --cascade --range-error 1000000 --first 10,8,9,0,-10 --first 9,-8,9,0,10 --first 10,10,-8,0,9",
    saved("dead_ends_mixed_noise"),
  )
}

test "first: so with equal noise and the usual errors" with scenarios {
  expect_report(
    "1246:2mm 1202.025:2mm 1207.14:2mm 1191.795:2mm 2492.028:2mm --cascade --first -9,10,-10,-9,0 --first -10,-10,9,-10,0 --first 10,9,10,-10,0",
    saved("dead_ends_equal_noise"),
  )
}

test "cascade: --success may end in a percent sign" with scenarios {
  expect_report(
    "1575.42:0.01 1227.60:0.01 1176.45:0.01 --cascade --success 99.9995%",
    after_gps_tables("gps_percent_sign"),
  )
}

test "a value of --success that isn't a number is refused" with scenarios {
  value = each("nan", "most", "99,9", "99.9%%", "%99.9", "%")
  expect_refusal("{gps} --cascade --success {value}", not_a_percentage)
}

test "a decimal comma in a frequency or a noise level is refused as not a number" with scenarios {
  (signal, message) = each(
    ("1575,42:0.01", bad_frequency),
    ("1575.42:0,01", bad_cycles),
    ("1575.42:2,5mm", bad_length),
  )
  expect_refusal(signal, "\"{signal}\": {message}")
}

test "an uncertainty that isn't a number, or is too large for a float, is refused" with scenarios {
  option = each("--range-error", "--delay-error")
  expect_refusal(
    "{gps} {option} {each("nan", "inf", "1e999")}",
    "{option} has to be a number, such as 0.5 or 1e-8, and at most 1e308 (see --help)",
  )
}

table Piece | text: Str {
  nine      | "9"
  zero      | "0"
  one       | "1"
  point     | "."
  comma     | ","
  minus     | "-"
  percent   | "%"
}

type Pieces = List<Piece> where 1 <= it.size <= 6

test "--success is refused just when its message is true, and reads what the report writes" (
  pieces: Pieces,
) with scenarios {
  value = pieces.map(piece => piece.text).join("")
  is_percentage = value.trim_suffix("%").to_float() is some(number) and 0.0 < number < 100.0
  command = "1575.42:2mm 1227.60:2mm --cascade --success="
  if is_percentage {
    with_tool(() => {
      result = run_command("{command}{value}")
      last_line = result.stdout.lines().last() else panic("expected a report")
      written = last_line.trim_prefix("Safe at ").cut(':').0
      expect run_command("{command}{written}") == result
    })
  } else {
    expect_refusal("{command}{value}", not_a_percentage)
  }
}

const not_numbers =
  "expected one whole number for each signal, with commas between them and no spaces or decimals"

test "--first with spaces and no quotes isn't blamed on a signal" with scenarios {
  expect_refusal("{gps} --cascade --first 1, -1, 0", "--first \"1,\": {not_numbers}")
}

fn is_digits(text: Str) -> Bool {
  not text.is_empty() and text.bytes.all(byte => byte.is_digit())
}

test "a value of --first that isn't numbers is reported ahead of a bad signal, and no other is" (
  values: [Pieces; 2],
  is_signal_first: Bool,
) with scenarios {
  texts = values[..].map(pieces => pieces.map(piece => piece.text).join(""))
  wrong =
    texts.first_where(text => not text.split(',').all(part => is_digits(part.trim_prefix("-"))))
  (signals, named) = ("{gps} 1207.14", texts.map(text => "--first={text}").join(" "))
  expect_refusal(
    if is_signal_first { "{signals} --cascade {named}" } else { "{named} --cascade {signals}" },
    if wrong is some(text) {
      "--first \"{text}\": {not_numbers}"
    } else {
      "\"1207.14\": {no_noise}"
    },
  )
}

test "a coefficient with too many digits for an Int is beyond the limit" with scenarios {
  expect_refusal(
    "{gps} --cascade --first 99999999999999999999,1,0",
    "--first \"99999999999999999999,1,0\": a coefficient is larger than --limit allows",
  )
}

test "without --cascade, the set keeps to the tradeoffs, though beaten ones have smaller errors"
    with scenarios {
  expect_report("1575.42:2mm 1227.60:2mm 1207.14:2mm --delay-error 0.01", saved("listed_only"))
}

test "L1 and L2 have a delay-free combination at limit 77" with scenarios {
  expect_report("1575.42:2mm 1227.60:2mm --limit 77", saved("delay_free"))
}

test "one hertz away from L1 and L2, nothing is delay-free" with scenarios {
  expect_report("1575.420001:2mm 1227.60:2mm --limit 77", saved("nearly_delay_free"))
}

test "two signals may have the same frequency" with scenarios {
  expect_report("1200:0.01 1200:0.02", saved("same_frequency"))
}

test "cascade: one signal is enough" with scenarios {
  expect_report(
    "1176.45:1.5mm --cascade --range-error 0.02 --delay-error 0.005",
    saved("one_signal_cascade"),
  )
}

test "a frequency with too many decimals is refused, and not rounded" with scenarios {
  expect_refusal("1575.4200001:2mm 1227.60:2mm", "\"1575.4200001:2mm\": {bad_frequency}")
}

const bad_frequency =
  "the frequency has to be a number of MHz, above 0 and below 9e12, with at most 6 decimals"

const bad_cycles = "the noise has to be a number of cycles, above 0 and below 9e9, with at most 9 decimals, or end in mm"
const bad_length = "noise in mm has to be a number above 0 and below 9e12, with at most 6 decimals"
