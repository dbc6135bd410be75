// These tests run the real main on a simulated machine.
import server/scenarios { CommandResult, run_command }

fn with_tool(scene: fn()) { scenarios.run(main, autostart: false, scene) }

test "the report for two signals" with scenarios {
  expected = """
    Signals (delays are for each metre that N1 is delayed)
          frequency  wavelength   noise  noise     delay   delay
                MHz           m  cycles     mm  cycles/m     m/m
      N1    1575.42      0.1903  0.0105   2.00    5.2550  1.0000
      N2     1227.6      0.2442  0.0082   2.00    6.7440  1.6469

    Best tradeoffs with coefficients from -3 to 3
      N1  N2  wavelength   noise  noise     delay    delay
                       m  cycles     mm  cycles/m      m/m
       1  -1      0.8619  0.0133  11.48   -1.4889  -1.2833
       0   1      0.2442  0.0082   2.00    6.7440   1.6469
       1   0      0.1903  0.0105   2.00    5.2550   1.0000
    No combination within this limit is delay-free.

    """
  with_tool(() => {
    expect run_command("1575.42:2mm 1227.60:2mm --limit 3") == CommandResult { stdout: expected }
  })
}

// The lines of the output that end with `note`, with one space between their words.
fn lines_noted(arguments: Str, note: Str) -> List<Text> {
  lines = run_command(arguments).stdout.lines().map(line => line.words().list().join(" "))
  lines.filter(line => line.ends_with(note))
}

test "only an exact cancellation is called delay-free, or printed as 0" with scenarios {
  with_tool(() => {
    expect lines_noted("1575.42:2mm 1227.60:2mm -l 77", "delay-free")
      == ["77 -60 0.0063 0.9468 5.96 0 0 delay-free"]

    // This is one hertz away from the case above.
    expect lines_noted("1575.420001:2mm 1227.60:2mm -l 77", "delay-free") == []
    expect lines_noted("1575.420001:2mm 1227.60:2mm -l 77", "e-09")
      == ["77 -60 0.0063 0.9468 5.96 -2.6e-07 -1.6e-09"]
  })
}

test "a command line with no signals or a bad limit is refused" with scenarios {
  with_tool(() => {
    result = run_command(each("", "1:1 -l 0", "1:1 -l -1", "1:1 -l 1.5", "1:1 -l 1000000001"))
    expect result.exit_code == 2 and result.stdout == "" and result.stderr != ""
  })
}

test "a bad signal is named, and nothing else is printed" with scenarios {
  with_tool(() => {
    expect run_command("1575.42:0.01 1227.6") == CommandResult {
      exit_code: 2,
      stderr: "carriers: \"1227.6\": expected MHZ:NOISE, such as 1575.42:0.01 or 1575.42:2mm\n",
    }
  })
}
