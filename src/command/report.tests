// The report without --cascade: the signals, the tradeoffs, the set and its formulas.
import server/scenarios { run_command }
import ../main { expect_report, report_for, with_tool }
import ../model { Band, Entries, Entry, Few, Unknowns, affordable_limit, drawn_unknowns, usual }
import ../printed { check_report, evaluate, number }
import ../samples { SmallLimit, SmallSignals }
import ./cases { saved }

test "the report for two signals" with scenarios {
  expect_report("1575.42:2mm 1227.60:2mm --limit 3", saved("l1_l2"))
}

test "without --cascade, the set keeps to the tradeoffs, though beaten ones have smaller errors"
    with scenarios {
  expect_report("1575.42:2mm 1227.60:2mm 1207.14:2mm --delay-error 0.01", saved("listed_only"))
}

test "two signals may have the same frequency" with scenarios {
  expect_report("1200:0.01 1200:0.02", saved("same_frequency"))
}

test "at a large limit, the S band may be the first signal" with scenarios {
  expect_report("2492.028:2mm 1602:2mm 1246:2mm --limit 1000", saved("s_band_first"))
}

test "at a large limit, two close frequencies may be the first signals" with scenarios {
  expect_report("1248.06:2mm 1248.1875:2mm 1246:2mm --limit 1000", saved("close_frequencies_first"))
}

test "L1 and L2 have a delay-free combination at limit 77" with scenarios {
  expect_report("1575.42:2mm 1227.60:2mm --limit 77", saved("delay_free"))
}

test "one hertz away from L1 and L2, nothing is delay-free" with scenarios {
  expect_report("1575.420001:2mm 1227.60:2mm --limit 77", saved("nearly_delay_free"))
}

// The lines of the output that end with `note`, with one space between their words.
fn lines_noted(arguments: Str, note: Str) -> List<Text> {
  lines = run_command(arguments).stdout.lines().map(line => line.words().list().join(" "))
  lines.filter(line => line.ends_with(note))
}

test "only an exact cancellation is called delay-free, or printed as 0" with scenarios {
  with_tool(() => {
    expect lines_noted("1575.42:2mm 1227.60:2mm -l 77", "delay-free")
      == ["77 -60 0.0063 0.9468 5.96 0 0 delay-free"]

    // This is one hertz away from the case above.
    expect lines_noted("1575.420001:2mm 1227.60:2mm -l 77", "delay-free") == []
    expect lines_noted("1575.420001:2mm 1227.60:2mm -l 77", "e-09")
      == ["77 -60 0.0063 0.9468 5.96 -2.6e-07 -1.6e-09"]
  })
}

test "the report says that nothing is delay-free only until the limit allows it" with scenarios {
  with_tool(() => {
    expect lines_noted("1575.42:2mm 1227.60:2mm -l 76", "is delay-free.")
      == ["No combination within this limit is delay-free."]
    expect lines_noted("1575.42:2mm 1227.60:2mm -l 77", "is delay-free.") == []
  })
}

test "a combination with no wavelength doesn't count as a delay-free one" with scenarios {
  with_tool(() => {
    // N1 - N2 cancels the delay, but the distance too.
    expect lines_noted("1200:0.01 1200:0.02", "is delay-free.").size == 1
  })
}

test "a member of the set that isn't a tradeoff is marked" with scenarios {
  with_tool(() => {
    expect lines_noted("1200:0.01 1200:0.02", "beaten, but completes the set")
      == ["C2 0 1 0.2498 0.0200 5.00 4.0028 1.0000 2.0411 beaten, but completes the set"]
  })
}

fn run_and_check(entries: [Entry], limit: Int, unknowns: Unknowns = usual) {
  check_report(report_for(entries, limit, unknowns), entries, limit, unknowns)
}

test "the printed report agrees with the model" (
  entries: Entries,
  reach: Few,
  range: Few,
  delay: Few,
) with scenarios {
  unknowns = drawn_unknowns(range, delay, largest: 20.0)
  with_tool(() => run_and_check(entries, affordable_limit(entries, reach), unknowns))
}

// Three real signals have many sets to choose from, and the good ones are far from the signals
// themselves when the range is known much better than the delay, or much worse.
test "the report for any three real signals agrees with the model" (
  bands: [Band; 3],
  centicycles: [Few; 3],
  is_range_known: Bool,
) with scenarios {
  entries = List.filled_by(3, i => Entry {
    frequency: :real(bands[i]),
    level: :centicycles(centicycles[i]),
  })

  unknowns = if is_range_known {
    Unknowns { range: 0.02, delay: 5.0 }
  } else {
    Unknowns { range: 2.0, delay: 0.01 }
  }

  with_tool(() => run_and_check(entries, 5, unknowns))
}

test "the report for GPS, with noise in both units, agrees with the model" with scenarios {
  l1 = Entry { frequency: :real(:l1), level: :nanometres(2_000_000) }
  l2 = Entry { frequency: :real(:l2), level: :centicycles(1) }
  l5 = Entry { frequency: :real(:l5), level: :nanometres(1_500_000) }
  with_tool(() => {
    run_and_check([l1, l2, l5], 10)
    run_and_check([l2, l5], 23)
    run_and_check([l2, l5], 24)

    // This puts the delay-free combination in the set.
    run_and_check([l2, l5], 24, Unknowns { range: 0.0, delay: 20.0 })
  })
}

test "the printed formulas undo the printed set" (
  signals: SmallSignals,
  limit: SmallLimit,
  counts: [i32; 4],
) with scenarios {
  arguments = signals.map(signal => "{1100 + 40 * signal.hertz}:{signal.nanocycles}mm").join(" ")
  with_tool(() => {
    output = run_command("{arguments} -l {limit}").stdout
    var members = Map<Text, Int>(), recovered = List<Int>()
    for line in output.lines() {
      words = line.words().list()
      if line.starts_with("  C") {
        var combined = 0
        for i in 0..signals.size { combined += number(words[i + 1]) * counts[i] }
        members[words[0]] = combined
      } else if line.cut('=') is (_, some(sum)) {
        recovered.push(evaluate(sum, members))
      }
    }

    expect recovered == counts[..signals.size].map(count => Int(count))
  })
}
