// The report with --cascade.
import server/scenarios
import ../main { expect_report, report_for, with_tool }
import ../model { Entries, Few, affordable_limit, drawn_unknowns }
import ../printed { check_cascade }
import ./cases { after_gps_tables, gps, naming, saved }

test "a cascade for GPS has two safe counts" with scenarios {
  expect_report("{gps} --cascade", after_gps_tables("gps_cascade"))
}

test "a cascade for Galileo has four safe counts, and a beaten member" with scenarios {
  expect_report(
    "1575.42:2mm 1278.75:2mm 1207.14:2mm 1176.45:2mm --cascade -l 6 --delay-error 0.01",
    saved("galileo_cascade"),
  )
}

test "one signal has a cascade of one step" with scenarios {
  expect_report(
    "1176.45:1.5mm --cascade --range-error 0.02 --delay-error 0.005",
    saved("one_signal_cascade"),
  )
}

test "a cascade begins delay-free if the delay is only known to a million metres" with scenarios {
  expect_report(
    "1575.42:2mm 1227.60:2mm 1176.45:2mm --cascade -l 24 --range-error 0.02 --delay-error 1000000 --success 80",
    saved("unknown_delay"),
  )
}

test "a cascade's ties go by the coefficients, and no count after an unsafe one is safe"
    with scenarios {
  expect_report("1200:0.01 1200:0.01 --cascade -l 2", saved("tied_cascade"))
}

test "a range and a delay that are known exactly stay so through a cascade" with scenarios {
  expect_report(
    "1227.60:0.01 1575.42:0.01 --cascade -l 3 --range-error 0 --delay-error 0",
    saved("known_range_and_delay"),
  )
}

test "the printed cascade agrees with the model" (
  entries: Entries,
  reach: Few,
  range: Few,
  delay: Few,
  success: Few,
) with scenarios {
  unknowns = drawn_unknowns(range, delay)
  limit = affordable_limit(entries, reach)
  percent = [0.5, 30.0, 90.0, 99.9999][success - 1]
  with_tool(() => {
    output = report_for(entries, limit, unknowns, " --cascade --success {percent}")
    members = check_cascade(output, entries, limit, unknowns, percent)

    // Naming the members that it begins with anyway changes nothing.
    for count in 1..=members.size {
      more = " --cascade --success {percent}{naming(members[..count])}"
      expect report_for(entries, limit, unknowns, more) == output
    }
  })
}
