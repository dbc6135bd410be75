// These tests run the real main on a simulated machine.
import server/scenarios { CommandResult, run_command }
import ./model { Band, Entries, Entry, Few, Unknowns, affordable_limit }
import ./printed { check_report, evaluate, number }
import ./samples { SmallLimit, SmallSignals }

fn with_tool(scene: fn()) { scenarios.run(main, autostart: false, scene) }

test "the report for two signals" with scenarios {
  expected = """
    Signals (delays are for each metre that N1 is delayed)
          frequency  wavelength   noise  noise     delay   delay
                MHz           m  cycles     mm  cycles/m     m/m
      N1    1575.42      0.1903  0.0105   2.00    5.2550  1.0000
      N2     1227.6      0.2442  0.0082   2.00    6.7440  1.6469

    Best tradeoffs with coefficients from -3 to 3
      N1  N2  wavelength   noise  noise     delay    delay
                       m  cycles     mm  cycles/m      m/m
       1  -1      0.8619  0.0133  11.48   -1.4889  -1.2833
       0   1      0.2442  0.0082   2.00    6.7440   1.6469
       1   0      0.1903  0.0105   2.00    5.2550   1.0000
    No combination within this limit is delay-free.

    Recommended set, for a range known to 0.5 m and a delay known to 0.1 m
          N1  N2  wavelength   noise  noise     delay    delay   error
                           m  cycles     mm  cycles/m      m/m  cycles
      C1   1  -1      0.8619  0.0133  11.48   -1.4889  -1.2833  0.5991
      C2   0   1      0.2442  0.0082   2.00    6.7440   1.6469  2.1556

    Original cycle counts
      N1 = C1 + C2
      N2 = C2

    """
  with_tool(() => {
    expect run_command("1575.42:2mm 1227.60:2mm --limit 3") == CommandResult { stdout: expected }
  })
}

const usual = Unknowns { range: 0.5, delay: 0.1 }

fn run_and_check(entries: [Entry], limit: Int, unknowns: Unknowns = usual) {
  options = "--limit {limit} --range-error {unknowns.range} --delay-error {unknowns.delay}"
  result = run_command("{entries.map(entry => entry.typed()).join(" ")} {options}")
  expect result.exit_code == 0 and result.stderr == ""
  check_report(result.stdout, entries, limit, unknowns)
}

test "the printed report agrees with the model" (
  entries: Entries,
  reach: Few,
  range: Few,
  delay: Few,
) with scenarios {
  metres = [0.0, 0.01, 0.5, 20.0]
  unknowns = Unknowns { range: metres[range - 1], delay: metres[delay - 1] }
  with_tool(() => run_and_check(entries, affordable_limit(entries, reach), unknowns))
}

// Three real signals have many sets to choose from, and the good ones are far from the signals
// themselves when the range is known much better than the delay, or much worse.
test "so does the report for any three real signals" (
  bands: [Band; 3],
  centicycles: [Few; 3],
  is_range_known: Bool,
) with scenarios {
  entries = List.filled_by(3, i => Entry {
    frequency: :real(bands[i]),
    level: :centicycles(centicycles[i]),
  })

  unknowns = if is_range_known {
    Unknowns { range: 0.02, delay: 5.0 }
  } else {
    Unknowns { range: 2.0, delay: 0.01 }
  }

  with_tool(() => run_and_check(entries, 5, unknowns))
}

test "so does the report for GPS, with noise in both units" with scenarios {
  l1 = Entry { frequency: :real(:l1), level: :nanometres(2_000_000) }
  l2 = Entry { frequency: :real(:l2), level: :centicycles(1) }
  l5 = Entry { frequency: :real(:l5), level: :nanometres(1_500_000) }
  with_tool(() => {
    run_and_check([l1, l2, l5], 10)
    run_and_check([l2, l5], 23)
    run_and_check([l2, l5], 24)

    // This puts the delay-free combination in the set.
    run_and_check([l2, l5], 24, Unknowns { range: 0.0, delay: 20.0 })
  })
}

// The lines of the output that end with `note`, with one space between their words.
fn lines_noted(arguments: Str, note: Str) -> List<Text> {
  lines = run_command(arguments).stdout.lines().map(line => line.words().list().join(" "))
  lines.filter(line => line.ends_with(note))
}

test "only an exact cancellation is called delay-free, or printed as 0" with scenarios {
  with_tool(() => {
    expect lines_noted("1575.42:2mm 1227.60:2mm -l 77", "delay-free")
      == ["77 -60 0.0063 0.9468 5.96 0 0 delay-free"]

    // This is one hertz away from the case above.
    expect lines_noted("1575.420001:2mm 1227.60:2mm -l 77", "delay-free") == []
    expect lines_noted("1575.420001:2mm 1227.60:2mm -l 77", "e-09")
      == ["77 -60 0.0063 0.9468 5.96 -2.6e-07 -1.6e-09"]
  })
}

test "the report says that nothing is delay-free only until the limit allows it" with scenarios {
  with_tool(() => {
    expect lines_noted("1575.42:2mm 1227.60:2mm -l 76", "is delay-free.")
      == ["No combination within this limit is delay-free."]
    expect lines_noted("1575.42:2mm 1227.60:2mm -l 77", "is delay-free.") == []
  })
}

test "a combination with no wavelength doesn't count as a delay-free one" with scenarios {
  with_tool(() => {
    // N1 - N2 cancels the delay, but the distance too.
    expect lines_noted("1200:0.01 1200:0.02", "is delay-free.").size == 1
  })
}

test "a member of the set that isn't a tradeoff is marked" with scenarios {
  with_tool(() => {
    expect lines_noted("1200:0.01 1200:0.02", "beaten, but completes the set")
      == ["C2 0 1 0.2498 0.0200 5.00 4.0028 1.0000 2.0411 beaten, but completes the set"]
  })
}

test "the defaults are those that the README gives" with scenarios {
  gps = "1575.42:0.01 1227.60:0.01 1176.45:0.01"
  with_tool(() => {
    expect run_command(gps) == run_command("{gps} --limit 10 --range-error 0.5 --delay-error 0.1")
  })
}

test "the options for what's known change the set" with scenarios {
  with_tool(() => {
    output = run_command("1575.42:0.01 1227.60:0.02 --range-error 0 --delay-error 0").stdout
    expect output.contains("a range known to 0 m and a delay known to 0 m")
    expect output.ends_with("N1 = C1\n  N2 = C2\n")
  })
}

test "the printed formulas undo the printed set" (
  signals: SmallSignals,
  limit: SmallLimit,
  counts: [i32; 4],
) with scenarios {
  arguments = signals.map(signal => "{1100 + 40 * signal.hertz}:{signal.nanocycles}mm").join(" ")
  with_tool(() => {
    output = run_command("{arguments} -l {limit}").stdout
    var members = Map<Text, Int>(), recovered = List<Int>()
    for line in output.lines() {
      words = line.words().list()
      if line.starts_with("  C") {
        var combined = 0
        for i in 0..signals.size { combined += number(words[i + 1]) * counts[i] }
        members[words[0]] = combined
      } else if line.cut('=') is (_, some(sum)) {
        recovered.push(evaluate(sum, members))
      }
    }

    expect recovered == counts[..signals.size].map(count => Int(count))
  })
}

test "an uncertainty that's negative or not a number is refused" with scenarios {
  with_tool(() => {
    result = run_command("1:1 {each("--range-error", "--delay-error")} {each("-1", "nan", "inf")}")
    expect result.exit_code == 2 and result.stdout == "" and result.stderr != ""
  })
}

test "a command line with no signals or a bad limit is refused" with scenarios {
  with_tool(() => {
    result = run_command(each("", "1:1 -l 0", "1:1 -l -1", "1:1 -l 1.5", "1:1 -l 1000000001"))
    expect result.exit_code == 2 and result.stdout == "" and result.stderr != ""
  })
}

test "a bad signal is named, and nothing else is printed" with scenarios {
  with_tool(() => {
    expect run_command("1575.42:0.01 1227.6") == CommandResult {
      exit_code: 2,
      stderr: "carriers: \"1227.6\": expected MHZ:NOISE, such as 1575.42:0.01 or 1575.42:2mm\n",
    }
  })
}

test "a large search is announced, and still done" with scenarios {
  with_tool(() => {
    result = run_command("1575.42:2mm 1227.60:2mm -l 1000000000")
    expect result.exit_code == 0 and result.stdout.contains("0  delay-free")
    expect result.stderr
      == "carriers: this search may take very long; a lower --limit is much quicker\n"
  })
}
