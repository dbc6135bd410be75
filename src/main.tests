// These tests run the real main on a simulated machine.
import server/scenarios { CommandResult, run_command }
import ./cascade_model { can_complete }
import ./model { Band, Entries, Entry, Few, Unknowns, affordable_limit, candidates }
import ./printed { check_cascade, check_report, evaluate, number }
import ./samples { SmallLimit, SmallSignals }

fn with_tool(scene: fn()) { scenarios.run(main, autostart: false, scene) }

test "the report for two signals" with scenarios {
  expected = """
    Signals (delays are for each metre that N1 is delayed)
          frequency  wavelength   noise  noise     delay   delay
                MHz           m  cycles     mm  cycles/m     m/m
      N1    1575.42      0.1903  0.0105   2.00    5.2550  1.0000
      N2     1227.6      0.2442  0.0082   2.00    6.7440  1.6469

    Best tradeoffs with coefficients from -3 to 3
      N1  N2  wavelength   noise  noise     delay    delay
                       m  cycles     mm  cycles/m      m/m
       1  -1      0.8619  0.0133  11.48   -1.4889  -1.2833
       0   1      0.2442  0.0082   2.00    6.7440   1.6469
       1   0      0.1903  0.0105   2.00    5.2550   1.0000
    No combination within this limit is delay-free.

    Recommended set, for a range known to 0.5 m and a delay known to 0.1 m
          N1  N2  wavelength   noise  noise     delay    delay   error
                           m  cycles     mm  cycles/m      m/m  cycles
      C1   1  -1      0.8619  0.0133  11.48   -1.4889  -1.2833  0.5991
      C2   0   1      0.2442  0.0082   2.00    6.7440   1.6469  2.1556

    Original cycle counts
      N1 = C1 + C2
      N2 = C2

    """
  with_tool(() => {
    expect run_command("1575.42:2mm 1227.60:2mm --limit 3") == CommandResult { stdout: expected }
  })
}

const gps = "1575.42:0.01 1227.60:0.01 1176.45:0.01"
const usual = Unknowns { range: 0.5, delay: 0.1 }

fn report_for(entries: [Entry], limit: Int, unknowns: Unknowns, more: Str = "") -> Text {
  options = "--limit {limit} --range-error {unknowns.range} --delay-error {unknowns.delay}"
  result = run_command("{entries.map(entry => entry.typed()).join(" ")} {options}{more}")
  expect result.exit_code == 0 and result.stderr == ""
  result.stdout
}

fn run_and_check(entries: [Entry], limit: Int, unknowns: Unknowns = usual) {
  check_report(report_for(entries, limit, unknowns), entries, limit, unknowns)
}

test "the printed report agrees with the model" (
  entries: Entries,
  reach: Few,
  range: Few,
  delay: Few,
) with scenarios {
  metres = [0.0, 0.01, 0.5, 20.0]
  unknowns = Unknowns { range: metres[range - 1], delay: metres[delay - 1] }
  with_tool(() => run_and_check(entries, affordable_limit(entries, reach), unknowns))
}

// Three real signals have many sets to choose from, and the good ones are far from the signals
// themselves when the range is known much better than the delay, or much worse.
test "so does the report for any three real signals" (
  bands: [Band; 3],
  centicycles: [Few; 3],
  is_range_known: Bool,
) with scenarios {
  entries = List.filled_by(3, i => Entry {
    frequency: :real(bands[i]),
    level: :centicycles(centicycles[i]),
  })

  unknowns = if is_range_known {
    Unknowns { range: 0.02, delay: 5.0 }
  } else {
    Unknowns { range: 2.0, delay: 0.01 }
  }

  with_tool(() => run_and_check(entries, 5, unknowns))
}

test "so does the report for GPS, with noise in both units" with scenarios {
  l1 = Entry { frequency: :real(:l1), level: :nanometres(2_000_000) }
  l2 = Entry { frequency: :real(:l2), level: :centicycles(1) }
  l5 = Entry { frequency: :real(:l5), level: :nanometres(1_500_000) }
  with_tool(() => {
    run_and_check([l1, l2, l5], 10)
    run_and_check([l2, l5], 23)
    run_and_check([l2, l5], 24)

    // This puts the delay-free combination in the set.
    run_and_check([l2, l5], 24, Unknowns { range: 0.0, delay: 20.0 })
  })
}

// The lines of the output that end with `note`, with one space between their words.
fn lines_noted(arguments: Str, note: Str) -> List<Text> {
  lines = run_command(arguments).stdout.lines().map(line => line.words().list().join(" "))
  lines.filter(line => line.ends_with(note))
}

test "only an exact cancellation is called delay-free, or printed as 0" with scenarios {
  with_tool(() => {
    expect lines_noted("1575.42:2mm 1227.60:2mm -l 77", "delay-free")
      == ["77 -60 0.0063 0.9468 5.96 0 0 delay-free"]

    // This is one hertz away from the case above.
    expect lines_noted("1575.420001:2mm 1227.60:2mm -l 77", "delay-free") == []
    expect lines_noted("1575.420001:2mm 1227.60:2mm -l 77", "e-09")
      == ["77 -60 0.0063 0.9468 5.96 -2.6e-07 -1.6e-09"]
  })
}

test "the report says that nothing is delay-free only until the limit allows it" with scenarios {
  with_tool(() => {
    expect lines_noted("1575.42:2mm 1227.60:2mm -l 76", "is delay-free.")
      == ["No combination within this limit is delay-free."]
    expect lines_noted("1575.42:2mm 1227.60:2mm -l 77", "is delay-free.") == []
  })
}

test "a combination with no wavelength doesn't count as a delay-free one" with scenarios {
  with_tool(() => {
    // N1 - N2 cancels the delay, but the distance too.
    expect lines_noted("1200:0.01 1200:0.02", "is delay-free.").size == 1
  })
}

test "a member of the set that isn't a tradeoff is marked" with scenarios {
  with_tool(() => {
    expect lines_noted("1200:0.01 1200:0.02", "beaten, but completes the set")
      == ["C2 0 1 0.2498 0.0200 5.00 4.0028 1.0000 2.0411 beaten, but completes the set"]
  })
}

test "the defaults are those that the README gives" with scenarios {
  with_tool(() => {
    expect run_command(gps) == run_command("{gps} --limit 10 --range-error 0.5 --delay-error 0.1")
  })
}

test "the options for what's known change the set" with scenarios {
  with_tool(() => {
    output = run_command("1575.42:0.01 1227.60:0.02 --range-error 0 --delay-error 0").stdout
    expect output.contains("a range known to 0 m and a delay known to 0 m")
    expect output.ends_with("N1 = C1\n  N2 = C2\n")
  })
}

test "the printed formulas undo the printed set" (
  signals: SmallSignals,
  limit: SmallLimit,
  counts: [i32; 4],
) with scenarios {
  arguments = signals.map(signal => "{1100 + 40 * signal.hertz}:{signal.nanocycles}mm").join(" ")
  with_tool(() => {
    output = run_command("{arguments} -l {limit}").stdout
    var members = Map<Text, Int>(), recovered = List<Int>()
    for line in output.lines() {
      words = line.words().list()
      if line.starts_with("  C") {
        var combined = 0
        for i in 0..signals.size { combined += number(words[i + 1]) * counts[i] }
        members[words[0]] = combined
      } else if line.cut('=') is (_, some(sum)) {
        recovered.push(evaluate(sum, members))
      }
    }

    expect recovered == counts[..signals.size].map(count => Int(count))
  })
}

test "an uncertainty that's negative or not a number is refused" with scenarios {
  with_tool(() => {
    result = run_command("1:1 {each("--range-error", "--delay-error")} {each("-1", "nan", "inf")}")
    expect result.exit_code == 2 and result.stdout == "" and result.stderr != ""
  })
}

test "a command line with no signals or a bad limit is refused" with scenarios {
  with_tool(() => {
    result = run_command(each("", "1:1 -l 0", "1:1 -l -1", "1:1 -l 1.5", "1:1 -l 1000000001"))
    expect result.exit_code == 2 and result.stdout == "" and result.stderr != ""
  })
}

test "a bad signal is named, and nothing else is printed" with scenarios {
  with_tool(() => {
    expect run_command("1575.42:0.01 1227.6") == CommandResult {
      exit_code: 2,
      stderr: "carriers: \"1227.6\": expected MHZ:NOISE, such as 1575.42:0.01 or 1575.42:2mm\n",
    }
  })
}

test "a large search is announced, and still done" with scenarios {
  with_tool(() => {
    result = run_command("1575.42:2mm 1227.60:2mm -l 1000000000")
    expect result.exit_code == 0 and result.stdout.contains("0  delay-free")
    expect result.stderr
      == "carriers: this search may take very long; a lower --limit is much quicker\n"
  })
}

test "the printed cascade agrees with the model" (
  entries: Entries,
  reach: Few,
  range: Few,
  delay: Few,
  success: Few,
) with scenarios {
  metres = [0.0, 0.01, 0.5, 1e6]
  unknowns = Unknowns { range: metres[range - 1], delay: metres[delay - 1] }
  limit = affordable_limit(entries, reach)
  percent = [0.5, 30.0, 90.0, 99.9999][success - 1]
  with_tool(() => {
    output = report_for(entries, limit, unknowns, " --cascade --success {percent}")
    members = check_cascade(output, entries, limit, unknowns, percent)

    // Naming the members that it begins with anyway changes nothing.
    for count in 1..=members.size {
      more = " --cascade --success {percent}{naming(members[..count])}"
      expect report_for(entries, limit, unknowns, more) == output
    }
  })
}

fn naming(rows: [List<Int>]) -> Text {
  rows.map(row => " --first {row.map(coefficient => "{coefficient}").join(",")}").join("")
}

fn negative(row: [Int]) -> List<Int> { row.map(coefficient => -coefficient) }

type Slight = Int where -2 <= it <= 2

test "named members are refused just when the model can't complete them, and else come first" (
  entries: Entries,
  reach: Few,
  range: Few,
  delay: Few,
  offers: [[Slight; 4]; 5],
) with scenarios {
  metres = [0.0, 0.01, 0.5, 1e6]
  unknowns = Unknowns { range: metres[range - 1], delay: metres[delay - 1] }
  limit = affordable_limit(entries, reach)
  all = candidates(entries, limit)
  signals = entries.map(entry => entry.typed()).join(" ")
  with_tool(() => {
    var typed = List<List<Int>>(), first = List<List<Int>>()
    for offer in offers {
      row = offer[..entries.size].map(coefficient => Int(coefficient))
      shown = all.first_where(each => [copy row, negative(row)].has(each.coefficients))
      if shown is some(member) and can_complete(first + [member.coefficients], all) {
        typed.push(row)
        first.push(member.coefficients)
        output = report_for(entries, limit, unknowns, " --cascade{naming(typed)}")
        _ = check_cascade(output, entries, limit, unknowns, 99.9, first)
      } else {
        result = run_command("{signals} --limit {limit} --cascade{naming(typed + [row])}")
        expect result.exit_code == 2 and result.stdout == "" and result.stderr.contains("--first")
      }
    }
  })
}

test "a percentage that's out of range is refused" with scenarios {
  with_tool(() => {
    percent = each("100", "0", "-1", "100.5", "nan", "most")
    result = run_command("1575.42:2mm 1227.60:2mm --cascade --success {percent}")
    expect result.exit_code == 2 and result.stdout == "" and result.stderr.contains("success")
  })
}

test "so is a percentage without a cascade, even the usual one" with scenarios {
  with_tool(() => {
    result = run_command("1575.42:2mm 1227.60:2mm --success {each("95", "99.9")}")
    expect result.exit_code == 2 and result.stdout == "" and result.stderr.contains("cascade")
  })
}

fn expect_report(arguments: Str, stdout: Str) {
  with_tool(() => { expect run_command(arguments) == CommandResult { stdout } })
}

test "cascade: GPS has two safe counts" with scenarios {
  expected = """
    Signals (delays are for each metre that N1 is delayed)
          frequency  wavelength   noise  noise     delay   delay
                MHz           m  cycles     mm  cycles/m     m/m
      N1    1575.42      0.1903  0.0100   1.90    5.2550  1.0000
      N2     1227.6      0.2442  0.0100   2.44    6.7440  1.6469
      N3    1176.45      0.2548  0.0100   2.55    7.0372  1.7933

    Best tradeoffs with coefficients from -10 to 10
      N1  N2  N3  wavelength   noise    noise     delay      delay
                           m  cycles       mm  cycles/m        m/m
      -6   1   7     29.3052  0.0927  2717.65   24.4740   717.2159
       4  -8   3     29.3052  0.0943  2764.65  -11.8200  -346.3884
      -1   8  -7     29.3052  0.1068  3128.94   -0.5636   -16.5159
       3   0  -4     14.6526  0.0500   732.63  -12.3836  -181.4522
      -3   1   3      9.7684  0.0436   425.80   12.0904   118.1039
       1  -7   6      7.3263  0.0927   679.41    0.2704     1.9808
       0   1  -1      5.8610  0.0141    82.89   -0.2932    -1.7186
       1  -6   5      3.2561  0.0787   256.39   -0.0228    -0.0744
       0   0   1      0.2548  0.0100     2.55    7.0372     1.7933
       0   1   0      0.2442  0.0100     2.44    6.7440     1.6469
       1   0   0      0.1903  0.0100     1.90    5.2550     1.0000
       4  -1  -2      0.1102  0.0458     5.05    0.2018     0.0222
       4   0  -3      0.1081  0.0500     5.41   -0.0914    -0.0099
    No combination within this limit is delay-free.

    Recommended set, for a range known to 0.5 m and a delay known to 0.1 m
          N1  N2  N3  wavelength   noise    noise     delay      delay   error
                               m  cycles       mm  cycles/m        m/m  cycles
      C1   0   1  -1      5.8610  0.0141    82.89   -0.2932    -1.7186  0.0913
      C2   1  -7   6      7.3263  0.0927   679.41    0.2704     1.9808  0.1183
      C3   4  -8   3     29.3052  0.0943  2764.65  -11.8200  -346.3884  1.1859

    Original cycle counts
      N1 = 27*C1 + 5*C2 - C3
      N2 = 21*C1 + 4*C2 - C3
      N3 = 20*C1 + 4*C2 - C3

    Cascade, with each count fixed before the next
           error   chance   so far   range   delay
          cycles        %        %       m       m
      C1  0.0913  99.9999  99.9999  0.1783  0.0947  safe
      C2  0.1110  99.9993  99.9993  0.1158  0.0875  safe
      C3  1.0668  36.0719  36.0716  0.0051  0.0036
    Safe at 99.9%: 2 of 3.

    """
  expect_report("1575.42:0.01 1227.60:0.01 1176.45:0.01 --cascade", expected)
}

test "cascade: Galileo has four, with a beaten member" with scenarios {
  expected = """
    Signals (delays are for each metre that N1 is delayed)
          frequency  wavelength   noise  noise     delay   delay
                MHz           m  cycles     mm  cycles/m     m/m
      N1    1575.42      0.1903  0.0105   2.00    5.2550  1.0000
      N2    1278.75      0.2344  0.0085   2.00    6.4742  1.5178
      N3    1207.14      0.2483  0.0081   2.00    6.8583  1.7032
      N4    1176.45      0.2548  0.0078   2.00    7.0372  1.7933

    Best tradeoffs with coefficients from -6 to 6
      N1  N2  N3  N4  wavelength   noise   noise     delay    delay
                               m  cycles      mm  cycles/m      m/m
       0   1  -3   2     29.3052  0.0300  880.55   -0.0262  -0.7690
       0   0   1  -1      9.7684  0.0112  109.85   -0.1789  -1.7477
       2  -6  -1   5      1.9537  0.0683  133.46   -0.0075  -0.0147
       0   0   0   1      0.2548  0.0078    2.00    7.0372   1.7933
       0   0   1   0      0.2483  0.0081    2.00    6.8583   1.7032
       0   1   0   0      0.2344  0.0085    2.00    6.4742   1.5178
       1   0   0   0      0.1903  0.0105    2.00    5.2550   1.0000
       3   3   0  -5      0.1119  0.0565    6.32    0.0018  2.0e-04
    No combination within this limit is delay-free.

    Recommended set, for a range known to 0.5 m and a delay known to 0.01 m
          N1  N2  N3  N4  wavelength   noise    noise     delay     delay   error
                                   m  cycles       mm  cycles/m       m/m  cycles
      C1   0   1  -3   2     29.3052  0.0300   880.55   -0.0262   -0.7690  0.0346
      C2  -1   4   0  -3     29.3052  0.0428  1253.38   -0.4698  -13.7663  0.0463  beaten, but completes the set
      C3   0   0   1  -1      9.7684  0.0112   109.85   -0.1789   -1.7477  0.0524
      C4   0   0   0   1      0.2548  0.0078     2.00    7.0372    1.7933  1.9634

    Original cycle counts
      N1 = 4*C1 - C2 + 12*C3 + C4
      N2 = C1 + 3*C3 + C4
      N3 = C3 + C4
      N4 = C4

    Cascade, with each count fixed before the next
           error   chance   so far   range   delay
          cycles        %        %       m       m
      C1  0.0346  99.9999  99.9999  0.4348  0.0100  safe
      C2  0.0459  99.9999  99.9999  0.4071  0.0099  safe
      C3  0.0452  99.9999  99.9999  0.0161  0.0099  safe
      C4  0.1277  99.9909  99.9909  0.0048  0.0031  safe
    Safe at 99.9%: 4 of 4.

    """
  expect_report(
    "1575.42:2mm 1278.75:2mm 1207.14:2mm 1176.45:2mm --cascade -l 6 --delay-error 0.01",
    expected,
  )
}

test "cascade: it's the chance so far that makes a count safe" with scenarios {
  expected = """
    Signals (delays are for each metre that N1 is delayed)
          frequency  wavelength   noise  noise     delay   delay
                MHz           m  cycles     mm  cycles/m     m/m
      N1    1575.42      0.1903  0.0105   2.00    5.2550  1.0000
      N2     1227.6      0.2442  0.0082   2.00    6.7440  1.6469

    Best tradeoffs with coefficients from -10 to 10
      N1  N2  wavelength   noise    noise     delay     delay
                       m  cycles       mm  cycles/m       m/m
      -7   9     14.6526  0.1041  1525.94   23.9104  350.3500
       4  -5      1.8316  0.0587   107.49  -12.6997  -23.2604
      -3   4      1.6281  0.0455    74.02   11.2107   18.2519
       1  -1      0.8619  0.0133    11.48   -1.4889   -1.2833
       0   1      0.2442  0.0082     2.00    6.7440    1.6469
       1   0      0.1903  0.0105     2.00    5.2550    1.0000
       4  -3      0.1145  0.0487     5.57    0.7883    0.0902
       5  -4      0.1011  0.0619     6.26   -0.7007   -0.0708
       9  -7      0.0537  0.1106     5.94    0.0876    0.0047
    No combination within this limit is delay-free.

    Recommended set, for a range known to 0.5 m and a delay known to 0.01 m
          N1  N2  wavelength   noise    noise     delay     delay   error
                           m  cycles       mm  cycles/m       m/m  cycles
      C1  -7   9     14.6526  0.1041  1525.94   23.9104  350.3500  0.2630
      C2   4  -5      1.8316  0.0587   107.49  -12.6997  -23.2604  0.3067

    Original cycle counts
      N1 = 5*C1 + 9*C2
      N2 = 4*C1 + 7*C2

    Cascade, with each count fixed before the next
           error   chance   so far   range   delay
          cycles        %        %       m       m
      C1  0.2630  94.2695  94.2695  0.4958  0.0042  safe
      C2  0.2888  91.6554  86.4031  0.0055  0.0040
    Safe at 90%: 1 of 2.

    """
  expect_report("1575.42:2mm 1227.60:2mm --cascade --delay-error 0.01 --success 90", expected)
}

test "cascade: a delay that isn't known is a million metres" with scenarios {
  expected = """
    Signals (delays are for each metre that N1 is delayed)
          frequency  wavelength   noise  noise     delay   delay
                MHz           m  cycles     mm  cycles/m     m/m
      N1    1575.42      0.1903  0.0105   2.00    5.2550  1.0000
      N2     1227.6      0.2442  0.0082   2.00    6.7440  1.6469
      N3    1176.45      0.2548  0.0078   2.00    7.0372  1.7933

    Best tradeoffs with coefficients from -24 to 24
      N1  N2   N3  wavelength   noise    noise     delay      delay
                            m  cycles       mm  cycles/m        m/m
       4  -8    3     29.3052  0.0813  2383.34  -11.8200  -346.3884
      -1   8   -7     29.3052  0.0861  2524.55   -0.5636   -16.5159
       3   0   -4     14.6526  0.0445   651.95  -12.3836  -181.4522
      -3   1    3      9.7684  0.0402   392.64   12.0904   118.1039
       1  -7    6      7.3263  0.0749   548.96    0.2704     1.9808
       0   1   -1      5.8610  0.0113    66.48   -0.2932    -1.7186
       1  -6    5      3.2561  0.0638   207.60   -0.0228    -0.0744
       0   0    1      0.2548  0.0078     2.00    7.0372     1.7933
       0   1    0      0.2442  0.0082     2.00    6.7440     1.6469
       1   0    0      0.1903  0.0105     2.00    5.2550     1.0000
       0  24  -23      0.1247  0.2669    33.28         0          0  delay-free
       4  -1   -2      0.1102  0.0456     5.03    0.2018     0.0222
       4   0   -3      0.1081  0.0482     5.21   -0.0914    -0.0099
      12  -1   -8      0.0363  0.1411     5.12    0.0190    6.9e-04
      13  -7   -3      0.0359  0.1500     5.38   -0.0038   -1.4e-04

    Recommended set, for a range known to 0.02 m and a delay known to 1000000 m
          N1  N2   N3  wavelength   noise  noise     delay     delay       error
                                m  cycles     mm  cycles/m       m/m      cycles
      C1   0  24  -23      0.1247  0.2669  33.28         0         0      0.3114  delay-free
      C2  13  -7   -3      0.0359  0.1500   5.38   -0.0038  -1.4e-04   3807.9968
      C3  12  -1   -8      0.0363  0.1411   5.12    0.0190   6.9e-04  19039.9836

    Original cycle counts
      N1 = -53*C1 - 215*C2 + 233*C3
      N2 = -68*C1 - 276*C2 + 299*C3
      N3 = -71*C1 - 288*C2 + 312*C3

    Cascade, with each count fixed before the next
              error   chance   so far   range         delay
             cycles        %        %       m             m
      C1     0.3114  89.1704  89.1704  0.0171  1000000.0000  safe
      C2  3807.9968   0.0104   0.0093  0.0171      134.7629
      C3     3.0398  13.0650   0.0012  0.0049        0.0033
    Safe at 80%: 1 of 3.

    """
  expect_report(
    "1575.42:2mm 1227.60:2mm 1176.45:2mm --cascade -l 24 --range-error 0.02 --delay-error 1000000 --success 80",
    expected,
  )
}

test "cascade: ties go by the coefficients, and no count after an unsafe one is safe"
    with scenarios {
  expected = """
    Signals (delays are for each metre that N1 is delayed)
          frequency  wavelength   noise  noise     delay   delay
                MHz           m  cycles     mm  cycles/m     m/m
      N1       1200      0.2498  0.0100   2.50    4.0028  1.0000
      N2       1200      0.2498  0.0100   2.50    4.0028  1.0000

    Best tradeoffs with coefficients from -2 to 2
      N1  N2  wavelength   noise  noise     delay   delay
                       m  cycles     mm  cycles/m     m/m
       1   0      0.2498  0.0100   2.50    4.0028  1.0000
       0   1      0.2498  0.0100   2.50    4.0028  1.0000
    No combination within this limit is delay-free.

    Recommended set, for a range known to 0.5 m and a delay known to 0.1 m
          N1  N2  wavelength   noise  noise     delay   delay   error
                           m  cycles     mm  cycles/m     m/m  cycles
      C1   1   0      0.2498  0.0100   2.50    4.0028  1.0000  2.0410
      C2   0   1      0.2498  0.0100   2.50    4.0028  1.0000  2.0410

    Original cycle counts
      N1 = C1
      N2 = C2

    Cascade, with each count fixed before the next
           error   chance   so far   range   delay
          cycles        %        %       m       m
      C1  2.0410  19.3522  19.3522  0.0981  0.0981
      C2  0.0141  99.9999  19.3522  0.0981  0.0981
    Safe at 99.9%: 0 of 2.

    """
  expect_report("1200:0.01 1200:0.01 --cascade -l 2", expected)
}

test "cascade: a range and a delay that are known exactly stay so" with scenarios {
  expected = """
    Signals (delays are for each metre that N1 is delayed)
          frequency  wavelength   noise  noise     delay   delay
                MHz           m  cycles     mm  cycles/m     m/m
      N1     1227.6      0.2442  0.0100   2.44    4.0948  1.0000
      N2    1575.42      0.1903  0.0100   1.90    3.1908  0.6072

    Best tradeoffs with coefficients from -3 to 3
      N1  N2  wavelength   noise  noise     delay    delay
                       m  cycles     mm  cycles/m      m/m
      -1   1      0.8619  0.0141  12.19   -0.9041  -0.7792
       1   0      0.2442  0.0100   2.44    4.0948   1.0000
       0   1      0.1903  0.0100   1.90    3.1908   0.6072
    No combination within this limit is delay-free.

    Recommended set, for a range known to 0 m and a delay known to 0 m
          N1  N2  wavelength   noise  noise     delay   delay   error
                           m  cycles     mm  cycles/m     m/m  cycles
      C1   1   0      0.2442  0.0100   2.44    4.0948  1.0000  0.0100
      C2   0   1      0.1903  0.0100   1.90    3.1908  0.6072  0.0100

    Original cycle counts
      N1 = C1
      N2 = C2

    Cascade, with each count fixed before the next
           error   chance   so far  range  delay
          cycles        %        %      m      m
      C1  0.0100  99.9999  99.9999      0      0  safe
      C2  0.0100  99.9999  99.9999      0      0  safe
    Safe at 99.9%: 2 of 2.

    """
  expect_report(
    "1227.60:0.01 1575.42:0.01 --cascade -l 3 --range-error 0 --delay-error 0",
    expected,
  )
}

fn expect_refusal(arguments: Str, message: Str) {
  with_tool(() => {
    expect run_command(arguments) == CommandResult { exit_code: 2, stderr: "carriers: {message}\n" }
  })
}

test "--first needs --cascade" with scenarios {
  with_tool(() => {
    result = run_command("{gps} --first 1,-1,0")
    expect result.exit_code == 2 and result.stdout == ""
    expect result.stderr.contains("--first needs --cascade")
  })
}

test "a value of --first that isn't a whole number for each signal is named" with scenarios {
  value = each("1,-1", "1,-1.5,0")
  expect_refusal("{gps} --cascade --first {value}", "--first \"{value}\": {not_numbers}")
}

test "a mistake in --first is reported before a long search is announced" with scenarios {
  expect_refusal(
    "{gps} -l 1000000000 --cascade --first 1,-1,0 --first 1,1,0",
    "--first \"1,1,0\": no set with the combinations named so far converts back to whole cycle counts",
  )
}

test "named members that only a larger limit could complete are refused" with scenarios {
  signals = "{gps} 1207.14:0.01 1278.75:0.01"
  first = "--first 2,2,3,-2,3 --first -3,3,-3,3,2 --first -3,-3,3,2,3 --first 3,2,3,3,-3"
  expect_refusal(
    "{signals} -l 3 --cascade {first}",
    "--first: the set can only be completed with a larger --limit",
  )
}

test "the help describes --first" with scenarios {
  with_tool(() => {
    expect run_command("--help").stdout.contains("--first K1,K2,...")
  })
}

test "first: a beaten member comes first if it's named" with scenarios {
  expected = """
    Signals (delays are for each metre that N1 is delayed)
          frequency  wavelength   noise  noise     delay   delay
                MHz           m  cycles     mm  cycles/m     m/m
      N1    1575.42      0.1903  0.0100   1.90    5.2550  1.0000
      N2     1227.6      0.2442  0.0100   2.44    6.7440  1.6469
      N3    1176.45      0.2548  0.0100   2.55    7.0372  1.7933

    Best tradeoffs with coefficients from -10 to 10
      N1  N2  N3  wavelength   noise    noise     delay      delay
                           m  cycles       mm  cycles/m        m/m
      -6   1   7     29.3052  0.0927  2717.65   24.4740   717.2159
       4  -8   3     29.3052  0.0943  2764.65  -11.8200  -346.3884
      -1   8  -7     29.3052  0.1068  3128.94   -0.5636   -16.5159
       3   0  -4     14.6526  0.0500   732.63  -12.3836  -181.4522
      -3   1   3      9.7684  0.0436   425.80   12.0904   118.1039
       1  -7   6      7.3263  0.0927   679.41    0.2704     1.9808
       0   1  -1      5.8610  0.0141    82.89   -0.2932    -1.7186
       1  -6   5      3.2561  0.0787   256.39   -0.0228    -0.0744
       0   0   1      0.2548  0.0100     2.55    7.0372     1.7933
       0   1   0      0.2442  0.0100     2.44    6.7440     1.6469
       1   0   0      0.1903  0.0100     1.90    5.2550     1.0000
       4  -1  -2      0.1102  0.0458     5.05    0.2018     0.0222
       4   0  -3      0.1081  0.0500     5.41   -0.0914    -0.0099
    No combination within this limit is delay-free.

    Recommended set, for a range known to 0.5 m and a delay known to 0.1 m
          N1  N2  N3  wavelength   noise    noise     delay      delay   error
                               m  cycles       mm  cycles/m        m/m  cycles
      C1   1  -1   0      0.8619  0.0141    12.19   -1.4889    -1.2833  0.5991  beaten, but completes the set
      C2   0   1  -1      5.8610  0.0141    82.89   -0.2932    -1.7186  0.0913
      C3   4  -8   3     29.3052  0.0943  2764.65  -11.8200  -346.3884  1.1859

    Original cycle counts
      N1 = 5*C1 - 3*C2 - C3
      N2 = 4*C1 - 3*C2 - C3
      N3 = 4*C1 - 4*C2 - C3

    Cascade, with each count fixed before the next
           error   chance   so far   range   delay
          cycles        %        %       m       m
      C1  0.5991  59.6071  59.6071  0.1248  0.0969
      C2  0.0169  99.9999  59.6071  0.1158  0.0875
      C3  1.0668  36.0719  21.5014  0.0051  0.0036
    Safe at 99.9%: 0 of 3.

    """
  expect_report("{gps} --cascade --first 1,-1,0", expected)
}

test "first: every member may be named" with scenarios {
  expected = """
    Signals (delays are for each metre that N1 is delayed)
          frequency  wavelength   noise  noise     delay   delay
                MHz           m  cycles     mm  cycles/m     m/m
      N1    1575.42      0.1903  0.0100   1.90    5.2550  1.0000
      N2     1227.6      0.2442  0.0100   2.44    6.7440  1.6469
      N3    1176.45      0.2548  0.0100   2.55    7.0372  1.7933

    Best tradeoffs with coefficients from -10 to 10
      N1  N2  N3  wavelength   noise    noise     delay      delay
                           m  cycles       mm  cycles/m        m/m
      -6   1   7     29.3052  0.0927  2717.65   24.4740   717.2159
       4  -8   3     29.3052  0.0943  2764.65  -11.8200  -346.3884
      -1   8  -7     29.3052  0.1068  3128.94   -0.5636   -16.5159
       3   0  -4     14.6526  0.0500   732.63  -12.3836  -181.4522
      -3   1   3      9.7684  0.0436   425.80   12.0904   118.1039
       1  -7   6      7.3263  0.0927   679.41    0.2704     1.9808
       0   1  -1      5.8610  0.0141    82.89   -0.2932    -1.7186
       1  -6   5      3.2561  0.0787   256.39   -0.0228    -0.0744
       0   0   1      0.2548  0.0100     2.55    7.0372     1.7933
       0   1   0      0.2442  0.0100     2.44    6.7440     1.6469
       1   0   0      0.1903  0.0100     1.90    5.2550     1.0000
       4  -1  -2      0.1102  0.0458     5.05    0.2018     0.0222
       4   0  -3      0.1081  0.0500     5.41   -0.0914    -0.0099
    No combination within this limit is delay-free.

    Recommended set, for a range known to 0.5 m and a delay known to 0.1 m
          N1  N2  N3  wavelength   noise  noise     delay    delay   error
                               m  cycles     mm  cycles/m      m/m  cycles
      C1   0   1  -1      5.8610  0.0141  82.89   -0.2932  -1.7186  0.0913
      C2   1  -1   0      0.8619  0.0141  12.19   -1.4889  -1.2833  0.5991  beaten, but completes the set
      C3   1   0   0      0.1903  0.0100   1.90    5.2550   1.0000  2.6796

    Original cycle counts
      N1 = C3
      N2 = -C2 + C3
      N3 = -C1 - C2 + C3

    Cascade, with each count fixed before the next
           error   chance   so far   range   delay
          cycles        %        %       m       m
      C1  0.0913  99.9999  99.9999  0.1783  0.0947  safe
      C2  0.1110  99.9993  99.9993  0.1158  0.0875  safe
      C3  1.0668  36.0719  36.0716  0.0051  0.0036
    Safe at 99.9%: 2 of 3.

    """
  expect_report("{gps} --cascade --first 0,1,-1 --first 1,-1,0 --first 1,0,0", expected)
}

test "first: the member that would be chosen anyway may be named" with scenarios {
  expected = """
    Signals (delays are for each metre that N1 is delayed)
          frequency  wavelength   noise  noise     delay   delay
                MHz           m  cycles     mm  cycles/m     m/m
      N1    1575.42      0.1903  0.0100   1.90    5.2550  1.0000
      N2     1227.6      0.2442  0.0100   2.44    6.7440  1.6469
      N3    1176.45      0.2548  0.0100   2.55    7.0372  1.7933

    Best tradeoffs with coefficients from -6 to 6
      N1  N2  N3  wavelength   noise   noise     delay      delay
                           m  cycles      mm  cycles/m        m/m
       3   0  -4     14.6526  0.0500  732.63  -12.3836  -181.4522
      -3   1   3      9.7684  0.0436  425.80   12.0904   118.1039
       0   1  -1      5.8610  0.0141   82.89   -0.2932    -1.7186
       1  -6   5      3.2561  0.0787  256.39   -0.0228    -0.0744
       0   0   1      0.2548  0.0100    2.55    7.0372     1.7933
       0   1   0      0.2442  0.0100    2.44    6.7440     1.6469
       1   0   0      0.1903  0.0100    1.90    5.2550     1.0000
       4  -1  -2      0.1102  0.0458    5.05    0.2018     0.0222
       4   0  -3      0.1081  0.0500    5.41   -0.0914    -0.0099
    No combination within this limit is delay-free.

    Recommended set, for a range known to 0.5 m and a delay known to 0.1 m
          N1  N2  N3  wavelength   noise   noise     delay     delay   error
                               m  cycles      mm  cycles/m       m/m  cycles
      C1   0   1  -1      5.8610  0.0141   82.89   -0.2932   -1.7186  0.0913
      C2   1  -6   5      3.2561  0.0787  256.39   -0.0228   -0.0744  0.1726
      C3  -3   1   3      9.7684  0.0436  425.80   12.0904  118.1039  1.2109

    Original cycle counts
      N1 = 23*C1 + 4*C2 + C3
      N2 = 18*C1 + 3*C2 + C3
      N3 = 17*C1 + 3*C2 + C3

    Cascade, with each count fixed before the next
           error   chance   so far   range   delay
          cycles        %        %       m       m
      C1  0.0913  99.9999  99.9999  0.1783  0.0947  safe
      C2  0.1110  99.9993  99.9993  0.1158  0.0875  safe
      C3  1.0668  36.0719  36.0716  0.0051  0.0036
    Safe at 99.9%: 2 of 3.

    """
  expect_report("{gps} --limit 6 --cascade --first 0,1,-1", expected)
}

test "first: a negative is shown as the combination itself" with scenarios {
  expected = """
    Signals (delays are for each metre that N1 is delayed)
          frequency  wavelength   noise  noise     delay   delay
                MHz           m  cycles     mm  cycles/m     m/m
      N1    1575.42      0.1903  0.0100   1.90    5.2550  1.0000
      N2     1227.6      0.2442  0.0100   2.44    6.7440  1.6469

    Best tradeoffs with coefficients from -5 to 5
      N1  N2  wavelength   noise   noise     delay     delay
                       m  cycles      mm  cycles/m       m/m
       4  -5      1.8316  0.0640  117.28  -12.6997  -23.2604
      -3   4      1.6281  0.0500   81.40   11.2107   18.2519
       1  -1      0.8619  0.0141   12.19   -1.4889   -1.2833
       0   1      0.2442  0.0100    2.44    6.7440    1.6469
       1   0      0.1903  0.0100    1.90    5.2550    1.0000
       4  -3      0.1145  0.0500    5.72    0.7883    0.0902
       5  -4      0.1011  0.0640    6.47   -0.7007   -0.0708
    No combination within this limit is delay-free.

    Recommended set, for a range known to 0.1 m and a delay known to 0.02 m
          N1  N2  wavelength   noise  noise     delay    delay   error
                           m  cycles     mm  cycles/m      m/m  cycles
      C1   1  -1      0.8619  0.0141  12.19   -1.4889  -1.2833  0.1206
      C2  -3   4      1.6281  0.0500  81.40   11.2107  18.2519  0.2378

    Original cycle counts
      N1 = 4*C1 + C2
      N2 = 3*C1 + C2

    Cascade, with each count fixed before the next
           error   chance   so far   range   delay
          cycles        %        %       m       m
      C1  0.1206  99.9966  99.9966  0.0273  0.0194  safe
      C2  0.2378  96.4513  96.4480  0.0060  0.0046
    Safe at 99.9%: 1 of 2.

    """
  expect_report(
    "1575.42:0.01 1227.60:0.01 --limit 5 --range-error 0.1 --delay-error 0.02 --cascade --first -1,1",
    expected,
  )
}

test "first: the members after two named ones are chosen" with scenarios {
  expected = """
    Signals (delays are for each metre that N1 is delayed)
          frequency  wavelength   noise  noise     delay   delay
                MHz           m  cycles     mm  cycles/m     m/m
      N1    1575.42      0.1903  0.0053   1.00    5.2550  1.0000
      N2    1176.45      0.2548  0.0039   1.00    7.0372  1.7933
      N3    1207.14      0.2483  0.0040   1.00    6.8583  1.7032
      N4    1278.75      0.2344  0.0043   1.00    6.4742  1.5178

    Best tradeoffs with coefficients from -4 to 4
      N1  N2  N3  N4  wavelength   noise   noise     delay    delay
                               m  cycles      mm  cycles/m      m/m
       0   2  -3   1     29.3052  0.0150  440.27   -0.0262  -0.7690
       0  -1   1   0      9.7684  0.0056   54.92   -0.1789  -1.7477
       0   1   0   0      0.2548  0.0039    1.00    7.0372   1.7933
       0   0   1   0      0.2483  0.0040    1.00    6.8583   1.7032
       0   0   0   1      0.2344  0.0043    1.00    6.4742   1.5178
       1   0   0   0      0.1903  0.0053    1.00    5.2550   1.0000
       3  -3  -3   4      0.1114  0.0287    3.20   -0.0244  -0.0027
    No combination within this limit is delay-free.

    Recommended set, for a range known to 0.5 m and a delay known to 0.1 m
          N1  N2  N3  N4  wavelength   noise   noise     delay    delay   error
                                   m  cycles      mm  cycles/m      m/m  cycles
      C1   0  -1   1   0      9.7684  0.0056   54.92   -0.1789  -1.7477  0.0545
      C2   1   0   0  -1      1.0105  0.0068    6.84   -1.2192  -1.2320  0.5096  beaten, but completes the set
      C3   0   2  -3   1     29.3052  0.0150  440.27   -0.0262  -0.7690  0.0229
      C4   0   1   0   0      0.2548  0.0039    1.00    7.0372   1.7933  2.0845

    Original cycle counts
      N1 = 3*C1 + C2 + C3 + C4
      N2 = C4
      N3 = C1 + C4
      N4 = 3*C1 + C3 + C4

    Cascade, with each count fixed before the next
           error   chance   so far   range   delay
          cycles        %        %       m       m
      C1  0.0545  99.9999  99.9999  0.1720  0.0945  safe
      C2  0.0714  99.9999  99.9999  0.0895  0.0720  safe
      C3  0.0102  99.9999  99.9999  0.0594  0.0447  safe
      C4  0.5454  64.0729  64.0729  0.0025  0.0016
    Safe at 95%: 3 of 4.

    """
  expect_report(
    "1575.42:1mm 1176.45:1mm 1207.14:1mm 1278.75:1mm --limit 4 --cascade --success 95 --first 0,-1,1,0 --first 1,0,0,-1",
    expected,
  )
}

test "a large limit: the S band may come first" with scenarios {
  expected = """
    Signals (delays are for each metre that N1 is delayed)
          frequency  wavelength   noise  noise     delay   delay
                MHz           m  cycles     mm  cycles/m     m/m
      N1   2492.028      0.1203  0.0166   2.00    8.3125  1.0000
      N2       1602      0.1871  0.0107   2.00   12.9307  2.4198
      N3       1246      0.2406  0.0083   2.00   16.6252  4.0001

    Best tradeoffs with coefficients from -1000 to 1000
       N1    N2   N3  wavelength   noise      noise     delay         delay
                               m  cycles         mm  cycles/m           m/m
        1     0   -2  10706.8735  0.0235  251731.43  -24.9379  -267007.0000
        2    -7    5   5353.4367  0.0918  491519.29    9.2360    49444.5556
        5   -14    8   2141.3747  0.1836  393215.76   -6.4658   -13845.7556
        7   -21   13   1529.5534  0.2749  420534.38    2.7702     4237.1905
       19   -56   34    563.5197  0.7334  413274.61   -0.9254     -521.4795
       45  -133   81    237.9305  1.7417  414400.76    0.9194      218.7580
       64  -189  115    167.2949  2.4751  414066.31   -0.0060       -1.0000
      -51   151  -92      1.6978  1.9769    3356.45   -0.9189       -1.5601
      -13    39  -24      1.6877  0.5101     860.95   -2.7697       -4.6743
       -6    18  -11      1.6858  0.2352     396.50   5.6e-04       9.4e-04
       -2     4   -1      1.6848  0.0548      92.31   18.4726       31.1219
       -1     4   -3      1.6845  0.0522      87.95   -6.4653      -10.8907
        1    -3    2      1.6840  0.0398      66.95    2.7708        4.6659
       -1     1    1      0.8422  0.0214      18.06   21.2434       17.8908
        0     1   -1      0.8421  0.0135      11.40   -3.6945       -3.1112
        1    -2    1      0.5614  0.0283      15.90   -0.9237       -0.5186
       -5    16  -10      0.4211  0.2075      87.39   -0.9232       -0.3888
        0     0    1      0.2406  0.0083       2.00   16.6252        4.0001
        3    -7    4      0.2406  0.0959      23.06    0.9233        0.2221
        0     1    0      0.1871  0.0107       2.00   12.9307        2.4198
        4    -9    5      0.1684  0.1241      20.90  -3.7e-04      -6.3e-05
       -2     9   -6      0.1531  0.1133      17.35   1.9e-04       2.9e-05
       -1     7   -5      0.1203  0.0872      10.49   -0.9235       -0.1111
        1     2   -2      0.0936  0.0318       2.97    0.9235        0.0864
        2     0   -1      0.0802  0.0343       2.75  -1.9e-04      -1.5e-05
        0     9   -7      0.0526  0.1124       5.92         0             0  delay-free

    Recommended set, for a range known to 0.5 m and a delay known to 0.1 m
          N1   N2   N3  wavelength   noise      noise     delay        delay   error
                                 m  cycles         mm  cycles/m          m/m  cycles
      C1  -6   18  -11      1.6858  0.2352     396.50   5.6e-04      9.4e-04  0.3785
      C2   7  -21   13   1529.5534  0.2749  420534.38    2.7702    4237.1905  0.3903
      C3   5  -14    8   2141.3747  0.1836  393215.76   -6.4658  -13845.7556  0.6722

    Original cycle counts
      N1 = 14*C1 + 10*C2 + 3*C3
      N2 = 9*C1 + 7*C2 + C3
      N3 = 7*C1 + 6*C2

    """
  expect_report("2492.028:2mm 1602:2mm 1246:2mm --limit 1000", expected)
}

test "a large limit: two close frequencies may come first" with scenarios {
  expected = """
    Signals (delays are for each metre that N1 is delayed)
          frequency  wavelength   noise  noise     delay   delay
                MHz           m  cycles     mm  cycles/m     m/m
      N1    1248.06      0.2402  0.0083   2.00    4.1631  1.0000
      N2  1248.1875      0.2402  0.0083   2.00    4.1627  0.9998
      N3       1246      0.2406  0.0083   2.00    4.1700  1.0033

    Best tradeoffs with coefficients from -1000 to 1000
        N1    N2   N3   wavelength   noise         noise     delay     delay
                                 m  cycles            mm  cycles/m       m/m
      -326   307   19  119916.9832  3.7320  447527590.92   2.2e-04   26.4832
       223  -210  -13   59958.4916  2.5528  153064434.00  -1.7e-04  -10.4020
      -103    97    6   39972.3277  1.1791   47132907.67   4.7e-05    1.8931
        17   -16   -1   14989.6229  0.1946    2916428.11  -7.9e-05   -1.1807
       -86    81    5   10901.5439  0.9846   10733391.08  -3.1e-05   -0.3424
      -189   178   11    8565.4988  2.1637   18533287.47   1.6e-05    0.1366
      -275   259   16    4796.6793  3.1483   15101333.05  -1.5e-05   -0.0741
      -464   437   27    3074.7944  5.3120   16333316.69   4.9e-07    0.0015
        -1     1    0    2351.3134  0.0118      27688.06  -4.3e-04   -0.9999
         1     0   -1     145.5303  0.0118       1712.20   -0.0069   -1.0017
         0     0    1       0.2406  0.0083          2.00    4.1700    1.0033
         1     0    0       0.2402  0.0083          2.00    4.1631    1.0000
         0     1    0       0.2402  0.0083          2.00    4.1627    0.9998
    No combination within this limit is delay-free.

    Recommended set, for a range known to 0.5 m and a delay known to 0.1 m
          N1  N2  N3  wavelength   noise     noise     delay    delay   error
                               m  cycles        mm  cycles/m      m/m  cycles
      C1  -1   1   0   2351.3134  0.0118  27688.06  -4.3e-04  -0.9999  0.0118
      C2   1   0  -1    145.5303  0.0118   1712.20   -0.0069  -1.0017  0.0123
      C3   0   0   1      0.2406  0.0083      2.00    4.1700   1.0033  2.1195

    Original cycle counts
      N1 = C2 + C3
      N2 = C1 + C2 + C3
      N3 = C3

    """
  expect_report("1248.06:2mm 1248.1875:2mm 1246:2mm --limit 1000", expected)
}

test "first: three large members that leave out the S band" with scenarios {
  expected = """
    Signals (delays are for each metre that N1 is delayed)
          frequency  wavelength   noise  noise     delay   delay
                MHz           m  cycles     mm  cycles/m     m/m
      N1   1191.795      0.2515  0.0050   1.26    3.9754  1.0000
      N2     1227.6      0.2442  0.0123   3.00    3.8595  0.9425
      N3       1246      0.2406  0.0125   3.00    3.8025  0.9149
      N4   2492.028      0.1203  0.0200   2.41    1.9012  0.2287
      N5  1246.4375      0.2405  0.0042   1.00    3.8011  0.9142

    Best tradeoffs with coefficients from -10 to 10
      N1  N2  N3  N4  N5   wavelength   noise        noise     delay         delay
                                    m  cycles           mm  cycles/m           m/m
      -2   6   5  -7   5  199861.6387  0.1716  34299157.96   39.9154  7977548.4586
       3  -9   7   3  -7   46121.9166  0.1566   7221212.03  -17.0959  -788495.3896
      -3   9  -9  -2   7   13943.8353  0.1658   2311837.52   11.3922   158850.7670
       0   0  -2   1   0   10706.8735  0.0320    342262.85   -5.7037   -61068.8765
       1  -3   4   0  -2    2498.2705  0.0628    156810.83    0.0046       11.5707
       1  -3   2   1  -2    2025.6247  0.0497    100757.10   -5.6991   -11544.1895
      -1   3  -3  -1   3    1035.5525  0.0578     59829.09    5.6977     5900.3106
       0   0   1  -1   1     732.0939  0.0239     17520.66    5.7024     4174.6726
       0   0  -1   0   1     685.2399  0.0131      9006.48   -0.0013       -0.9146
       1  -3   1   0   1     209.2792  0.0394      8255.08   6.3e-04        0.1313
       1  -3   0   0   2     160.3168  0.0381      6109.57  -7.1e-04       -0.1134
       2  -6   1   0   3      90.7774  0.0764      6939.44  -8.0e-05       -0.0072
       0  -1   0   0   1      15.9147  0.0130       206.40   -0.0583       -0.9283
      -1   0   0   0   1       5.4864  0.0065        35.68   -0.1743       -0.9562
       1   0   0   0   0       0.2515  0.0050         1.26    3.9754        1.0000
       0   0   0   0   1       0.2405  0.0042         1.00    3.8011        0.9142
      -2   6  -2   2  -3       0.0803  0.0889         7.14   3.7e-05       3.0e-06
       0   0  -1   2   0       0.0802  0.0419         3.36  -4.3e-05      -3.4e-06
      -2   6  -3   4  -3       0.0401  0.1161         4.66  -5.8e-06      -2.3e-07
    No combination within this limit is delay-free.

    Recommended set, for a range known to 1000000 m and a delay known to 0.1 m
           N1  N2  N3  N4   N5  wavelength   noise  noise     delay   delay          error
                                         m  cycles     mm  cycles/m     m/m         cycles
      C1   10   8   9   0  -10      0.0146  0.1627   2.38   66.8405  0.9780  68341862.6896  beaten, but completes the set
      C2    9  -8   9   0   10      0.0122  0.1613   1.97   77.1363  0.9407  82002496.5405  beaten, but completes the set
      C3   10  10  -8   0    9      0.0118  0.1701   2.00   82.1390  0.9678  84871673.1226  beaten, but completes the set
      C4  -10  10  10  -1   -4      0.0561  0.1839  10.32   19.7594  1.1093  17813229.9779  beaten, but completes the set
      C5   -6   5   8  -1   10      0.0158  0.1294   2.05   61.9745  0.9816  63135600.9630  beaten, but completes the set

    Original cycle counts
      N1 = 1513*C1 - 1817*C2 - 1116*C3 - 3096*C4 + 3096*C5
      N2 = -1662*C1 + 1996*C2 + 1226*C3 + 3401*C4 - 3401*C5
      N3 = -1597*C1 + 1918*C2 + 1178*C3 + 3268*C4 - 3268*C5
      N4 = -42704*C1 + 51286*C2 + 31500*C3 + 87385*C4 - 87386*C5
      N5 = -1254*C1 + 1506*C2 + 925*C3 + 2566*C4 - 2566*C5

    Cascade, with each count fixed before the next
                  error   chance  so far   range   delay
                 cycles        %       %       m       m
      C1  68341862.6896   0.0000  0.0000  0.0978  0.1000
      C2         0.3870  80.3656  0.0000  0.0584  0.0611
      C3         0.2491  95.5297  0.0000  0.0583  0.0610
      C4         0.1148  99.9986  0.0000  0.0483  0.0505
      C5        3.5e-06  99.9999  0.0000  0.0031  0.0034
    Safe at 99.9%: 0 of 5.

    """
  expect_report(
    "1191.795:0.005 1227.60:3mm 1246:3mm 2492.028:0.02 1246.4375:1mm --cascade --range-error 1000000 --first 10,8,9,0,-10 --first 9,-8,9,0,10 --first 10,10,-8,0,9",
    expected,
  )
}

test "first: so with equal noise and the usual errors" with scenarios {
  expected = """
    Signals (delays are for each metre that N1 is delayed)
          frequency  wavelength   noise  noise     delay   delay
                MHz           m  cycles     mm  cycles/m     m/m
      N1       1246      0.2406  0.0083   2.00    4.1562  1.0000
      N2   1202.025      0.2494  0.0080   2.00    4.3083  1.0745
      N3    1207.14      0.2483  0.0081   2.00    4.2900  1.0654
      N4   1191.795      0.2515  0.0080   2.00    4.3452  1.0930
      N5   2492.028      0.1203  0.0166   2.00    2.0781  0.2500

    Best tradeoffs with coefficients from -10 to 10
      N1  N2  N3  N4  N5  wavelength   noise      noise     delay        delay
                                   m  cycles         mm  cycles/m          m/m
      -2   0   0   0   1  10706.8735  0.0235  251731.43   -6.2343  -66750.2500
      -2  -3   2   1   1  10706.8735  0.0381  408288.91   -6.2339  -66745.2168
      -2  -6   4   2   1  10706.8735  0.0645  690429.72   -6.2334  -66740.1835
      -2  -9   6   3   1  10706.8735  0.0931  996668.86   -6.2329  -66735.1503
       2  -3  -5   6   0    301.2990  0.0689   20770.45    0.0091       2.7295
       2   0  -7   5   0    301.2990  0.0710   21378.62    0.0086       2.5878
       2   3  -9   4   0    301.2990  0.0844   25423.12    0.0081       2.4462
       1   1   3  -3  -1    147.5357  0.0395    5831.69    6.2207     917.7720
       1   4   1  -4  -1    147.5357  0.0495    7303.64    6.2202     917.7026
      -1   1   3  -3   0    145.5303  0.0359    5218.88   -0.0137      -1.9875
      -1  -2   5  -2   0    145.5303  0.0469    6826.78   -0.0132      -1.9191
       1  -2  -2   3   0     98.1317  0.0340    3334.56   -0.0046      -0.4512
       1  -5   0   4   0     98.1317  0.0518    5087.89   -0.0041      -0.4051
       1  -8   2   5   0     98.1317  0.0776    7616.70   -0.0037      -0.3590
       2  -1   1   0  -1     58.9331  0.0261    1538.97    6.2161     366.3326
       2   2  -1  -1  -1     58.9331  0.0306    1804.99    6.2156     366.3049
       0  -1   1   0   0     58.6105  0.0114     666.10   -0.0183      -1.0700
       0   1   0  -1   0     29.3052  0.0113     330.93   -0.0370      -1.0837
       0   0   0   1   0      0.2515  0.0080       2.00    4.3452       1.0930
       0   1   0   0   0      0.2494  0.0080       2.00    4.3083       1.0745
       0   0   1   0   0      0.2483  0.0081       2.00    4.2900       1.0654
       1   0   0   0   0      0.2406  0.0083       2.00    4.1562       1.0000
      -2   2   2  -3   2      0.0803  0.0497       3.99    0.0046      3.7e-04
      -2   5   0  -4   2      0.0803  0.0633       5.08    0.0041      3.3e-04
      -2   8  -2  -5   2      0.0803  0.0857       6.88    0.0036      2.9e-04
      -1   0   0   0   2      0.0802  0.0343       2.75  -4.7e-05     -3.7e-06
       8  -9   6  -8   7      0.0210  0.1719       3.60   1.1e-07      2.3e-09
    No combination within this limit is delay-free.

    Recommended set, for a range known to 0.5 m and a delay known to 0.1 m
           N1   N2  N3   N4  N5  wavelength   noise  noise     delay   delay    error
                                          m  cycles     mm  cycles/m     m/m   cycles
      C1    9  -10  10    9   0      0.0136  0.1537   2.10   76.3305  1.0406  37.4637  beaten, but completes the set
      C2   10   10  -9   10   0      0.0117  0.1578   1.85   89.4870  1.0507  43.5164  beaten, but completes the set
      C3   10    9  10  -10   0      0.0128  0.1579   2.02   79.7841  1.0208  39.8862  beaten, but completes the set
      C4  -10   -3  10   10   1      0.0288  0.1434   4.13   33.9437  0.9770  17.7000  beaten, but completes the set
      C5   -5   10   6    6   1      0.0132  0.1142   1.51   76.1911  1.0073  38.5793  beaten, but completes the set

    Original cycle counts
      N1 = 1614*C1 - 1634*C2 - 1633*C3 - 3629*C4 + 3629*C5
      N2 = -1610*C1 + 1630*C2 + 1629*C3 + 3620*C4 - 3620*C5
      N3 = -1690*C1 + 1711*C2 + 1710*C3 + 3800*C4 - 3800*C5
      N4 = -1525*C1 + 1544*C2 + 1543*C3 + 3429*C4 - 3429*C5
      N5 = 43460*C1 - 44000*C2 - 43973*C3 - 97719*C4 + 97720*C5

    Cascade, with each count fixed before the next
            error   chance  so far   range   delay
           cycles        %       %       m       m
      C1  37.4637   1.0648  1.0648  0.1019  0.0979
      C2   0.2544  95.0616  1.0122  0.0966  0.0924
      C3   0.2609  94.4703  0.9562  0.0686  0.0661
      C4   0.2037  98.5885  0.9427  0.0444  0.0432
      C5  2.8e-06  99.9999  0.9427  0.0026  0.0028
    Safe at 99.9%: 0 of 5.

    """
  expect_report(
    "1246:2mm 1202.025:2mm 1207.14:2mm 1191.795:2mm 2492.028:2mm --cascade --first -9,10,-10,-9,0 --first -10,-10,9,-10,0 --first 10,9,10,-10,0",
    expected,
  )
}

test "cascade: --success may end in a percent sign" with scenarios {
  expected = """
    Signals (delays are for each metre that N1 is delayed)
          frequency  wavelength   noise  noise     delay   delay
                MHz           m  cycles     mm  cycles/m     m/m
      N1    1575.42      0.1903  0.0100   1.90    5.2550  1.0000
      N2     1227.6      0.2442  0.0100   2.44    6.7440  1.6469
      N3    1176.45      0.2548  0.0100   2.55    7.0372  1.7933

    Best tradeoffs with coefficients from -10 to 10
      N1  N2  N3  wavelength   noise    noise     delay      delay
                           m  cycles       mm  cycles/m        m/m
      -6   1   7     29.3052  0.0927  2717.65   24.4740   717.2159
       4  -8   3     29.3052  0.0943  2764.65  -11.8200  -346.3884
      -1   8  -7     29.3052  0.1068  3128.94   -0.5636   -16.5159
       3   0  -4     14.6526  0.0500   732.63  -12.3836  -181.4522
      -3   1   3      9.7684  0.0436   425.80   12.0904   118.1039
       1  -7   6      7.3263  0.0927   679.41    0.2704     1.9808
       0   1  -1      5.8610  0.0141    82.89   -0.2932    -1.7186
       1  -6   5      3.2561  0.0787   256.39   -0.0228    -0.0744
       0   0   1      0.2548  0.0100     2.55    7.0372     1.7933
       0   1   0      0.2442  0.0100     2.44    6.7440     1.6469
       1   0   0      0.1903  0.0100     1.90    5.2550     1.0000
       4  -1  -2      0.1102  0.0458     5.05    0.2018     0.0222
       4   0  -3      0.1081  0.0500     5.41   -0.0914    -0.0099
    No combination within this limit is delay-free.

    Recommended set, for a range known to 0.5 m and a delay known to 0.1 m
          N1  N2  N3  wavelength   noise    noise     delay      delay   error
                               m  cycles       mm  cycles/m        m/m  cycles
      C1   0   1  -1      5.8610  0.0141    82.89   -0.2932    -1.7186  0.0913
      C2   1  -7   6      7.3263  0.0927   679.41    0.2704     1.9808  0.1183
      C3   4  -8   3     29.3052  0.0943  2764.65  -11.8200  -346.3884  1.1859

    Original cycle counts
      N1 = 27*C1 + 5*C2 - C3
      N2 = 21*C1 + 4*C2 - C3
      N3 = 20*C1 + 4*C2 - C3

    Cascade, with each count fixed before the next
           error   chance   so far   range   delay
          cycles        %        %       m       m
      C1  0.0913  99.9999  99.9999  0.1783  0.0947  safe
      C2  0.1110  99.9993  99.9993  0.1158  0.0875
      C3  1.0668  36.0719  36.0716  0.0051  0.0036
    Safe at 99.9995%: 1 of 3.

    """
  expect_report("1575.42:0.01 1227.60:0.01 1176.45:0.01 --cascade --success 99.9995%", expected)
}

test "a value of --success that isn't a number is told so" with scenarios {
  value = each("99,9", "99.9%%", "%99.9", "%", "100%", "0%")
  expect_refusal(
    "{gps} --cascade --success {value}",
    "--success has to be a number above 0 and below 100 (see --help)",
  )
}

test "so is a frequency or a noise level" with scenarios {
  signal = each("1575,42:0.01", "1575.42:0,01", "1575.42:2,5mm")
  with_tool(() => {
    result = run_command(signal)
    expect result.exit_code == 2 and result.stdout == "" and result.stderr.contains("be a number")
  })
}

test "an uncertainty that's too large for a float is told its bound" with scenarios {
  option = each("--range-error", "--delay-error")
  expect_refusal(
    "{gps} {option} 1e999",
    "{option} has to be a number, such as 0.5 or 1e-8, and at most 1e308 (see --help)",
  )
}

table Piece | text: Str {
  nine      | "9"
  zero      | "0"
  one       | "1"
  point     | "."
  comma     | ","
  minus     | "-"
  percent   | "%"
}

type Pieces = List<Piece> where 1 <= it.size <= 6

test "--success is refused just when its message is true, and reads what the report writes" (
  pieces: Pieces,
) with scenarios {
  value = pieces.map(piece => piece.text).join("")
  is_percentage = value.trim_suffix("%").to_float() is some(number) and 0.0 < number < 100.0
  command = "1575.42:2mm 1227.60:2mm --cascade --success="
  with_tool(() => {
    result = run_command("{command}{value}")
    if is_percentage {
      last_line = result.stdout.lines().last() else panic("expected a report")
      written = last_line.trim_prefix("Safe at ").cut(':').0
      expect run_command("{command}{written}") == result
    } else {
      expect result.exit_code == 2 and result.stdout == ""
      expect result.stderr.contains("--success has to be a number above 0 and below 100")
    }
  })
}

const not_numbers =
  "expected one whole number for each signal, with commas between them and no spaces or decimals"

test "--first with spaces and no quotes isn't blamed on a signal" with scenarios {
  expect_refusal("{gps} --cascade --first 1, -1, 0", "--first \"1,\": {not_numbers}")
}

fn is_digits(text: Str) -> Bool {
  not text.is_empty() and text.bytes.all(byte => byte.is_digit())
}

test "a value of --first that isn't numbers is reported ahead of a bad signal, and no other is" (
  values: [Pieces; 2],
  is_signal_first: Bool,
) with scenarios {
  texts = values[..].map(pieces => pieces.map(piece => piece.text).join(""))
  wrong =
    texts.first_where(text => not text.split(',').all(part => is_digits(part.trim_prefix("-"))))
  (signals, named) = ("{gps} 1207.14", texts.map(text => "--first={text}").join(" "))
  expect_refusal(
    if is_signal_first { "{signals} --cascade {named}" } else { "{named} --cascade {signals}" },
    if wrong is some(text) {
      "--first \"{text}\": {not_numbers}"
    } else {
      "\"1207.14\": expected MHZ:NOISE, such as 1575.42:0.01 or 1575.42:2mm"
    },
  )
}

test "a coefficient with too many digits for an Int is beyond the limit" with scenarios {
  expect_refusal(
    "{gps} --cascade --first 99999999999999999999,1,0",
    "--first \"99999999999999999999,1,0\": a coefficient is larger than --limit allows",
  )
}
