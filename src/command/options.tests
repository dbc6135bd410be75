// The signals, the limit and the two errors on the command line.
import server/scenarios { run_command }
import ../main { expect_refusal, run_refused, with_tool }
import ./cases { gps, no_noise }

const bad_frequency =
  "the frequency has to be a number of MHz, above 0 and below 9e12, with at most 6 decimals"

const bad_cycles = "the noise has to be a number of cycles, above 0 and below 9e9, with at most 9 decimals, or end in mm"
const bad_length = "noise in mm has to be a number above 0 and below 9e12, with at most 6 decimals"

test "the defaults are those that the README gives" with scenarios {
  with_tool(() => {
    expect run_command(gps) == run_command("{gps} --limit 10 --range-error 0.5 --delay-error 0.1")
  })
}

test "a command line with no signals is refused" with scenarios {
  expect_refusal("", "too few arguments for SIGNAL...: expected at least 1 (see --help)")
}

test "a signal with no noise level is refused by name" with scenarios {
  expect_refusal("1575.42:0.01 1227.6", "\"1227.6\": {no_noise}")
}

test "a frequency with too many decimals is refused, and not rounded" with scenarios {
  expect_refusal("1575.4200001:2mm 1227.60:2mm", "\"1575.4200001:2mm\": {bad_frequency}")
}

test "a decimal comma in a frequency or a noise level is refused as not a number" with scenarios {
  (signal, message) = each(
    ("1575,42:0.01", bad_frequency),
    ("1575.42:0,01", bad_cycles),
    ("1575.42:2,5mm", bad_length),
  )
  expect_refusal(signal, "\"{signal}\": {message}")
}

test "a limit that's out of range is refused" with scenarios {
  limit = each("0", "-1", "1000000001")
  expect_refusal("1:1 -l {limit}", "--limit must be 1 to 1000000000 (see --help)")
}

test "a limit that isn't whole is refused" with scenarios {
  expect_refusal("1:1 -l 1.5", "--limit has to be an integer (see --help)")
}

test "a large search is announced, and still done" with scenarios {
  with_tool(() => {
    result = run_command("1575.42:2mm 1227.60:2mm -l 1000000000")
    expect result.exit_code == 0 and result.stdout.contains("0  delay-free")
    expect result.stderr
      == "carriers: this search may take very long; a lower --limit is much quicker\n"
  })
}

test "the options for what's known change the set" with scenarios {
  with_tool(() => {
    output = run_command("1575.42:0.01 1227.60:0.02 --range-error 0 --delay-error 0").stdout
    expect output.contains("a range known to 0 m and a delay known to 0 m")
    expect output.ends_with("N1 = C1\n  N2 = C2\n")
  })
}

test "a negative uncertainty is refused" with scenarios {
  option = each("--range-error", "--delay-error")
  expect_refusal("1:1 {option} -1", "{option}: has to be 0 or more (see --help)")
}

test "an uncertainty that isn't a number, or is too large for a float, is refused" with scenarios {
  option = each("--range-error", "--delay-error")
  expect_refusal(
    "{gps} {option} {each("nan", "inf", "1e999")}",
    "{option} has to be a number, such as 0.5 or 1e-8, and at most 1e308 (see --help)",
  )
}

test "of several mistakes, only the first that's checked for is reported" with scenarios {
  (arguments, start) = each(
    ("1:1 2 --first 2,2 --first x -l 0", "--limit must be"),
    ("1:1 2 --first 2,2 --first x", "--first \"x\": expected"),
    ("1:1 2 --first 2,2", "\"2\": expected"),
    ("1:1 2:1 --first 2,2 --first 1", "--first \"2,2\": no set"),
    ("1:1 --first 1 --first 11,1", "--first \"11,1\": a cascade has only"),
    ("1:1 2:1 --first 11", "--first \"11\": expected"),
    ("1:1 2:1 --first 12,-6", "--first \"12,-6\": a coefficient"),
    ("1:1 2:1 --first 4,-2", "--first \"4,-2\": the frequencies"),
  )
  with_tool(() => {
    expect run_refused("{arguments} --cascade").starts_with("carriers: {start}")
  })
}
