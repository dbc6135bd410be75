// The option --success.
import server/scenarios { run_command }
import ../main { expect_refusal, expect_report, with_tool }
import ./cases { Pieces, after_gps_tables, gps, saved, text_of }

const not_a_percentage = "--success has to be a number above 0 and below 100 (see --help)"

test "it's the chance so far that has to reach --success" with scenarios {
  expect_report(
    "1575.42:2mm 1227.60:2mm --cascade --delay-error 0.01 --success 90",
    saved("success_90"),
  )
}

test "--success may end in a percent sign" with scenarios {
  expect_report("{gps} --cascade --success 99.9995%", after_gps_tables("gps_percent_sign"))
}

test "--success needs --cascade, even with the usual percentage" with scenarios {
  expect_refusal(
    "1575.42:2mm 1227.60:2mm --success {each("95", "99.9")}",
    "--success needs --cascade (see --help)",
  )
}

test "a value of --success that's out of range is refused" with scenarios {
  value = each("100", "0", "-1", "100.5", "100%", "0%")
  expect_refusal("1575.42:2mm 1227.60:2mm --cascade --success {value}", not_a_percentage)
}

test "a value of --success that isn't a number is refused" with scenarios {
  value = each("nan", "most", "99,9", "99.9%%", "%99.9", "%")
  expect_refusal("{gps} --cascade --success {value}", not_a_percentage)
}

test "--success is refused just when its message is true, and reads what the report writes" (
  pieces: Pieces,
) with scenarios {
  value = text_of(pieces)
  is_percentage = value.trim_suffix("%").to_float() is some(number) and 0.0 < number < 100.0
  command = "1575.42:2mm 1227.60:2mm --cascade --success="
  if is_percentage {
    with_tool(() => {
      result = run_command("{command}{value}")
      last_line = result.stdout.lines().last() else panic("expected a report")
      written = last_line.trim_prefix("Safe at ").cut(':').0
      expect run_command("{command}{written}") == result
    })
  } else {
    expect_refusal("{command}{value}", not_a_percentage)
  }
}
