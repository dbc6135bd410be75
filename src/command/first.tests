// The option --first: the reports, then the refusals, and then both against the model.
import server/scenarios { run_command }
import ../cascade_model { can_complete }
import ../main { expect_refusal, expect_report, report_for, run_refused, with_tool }
import ../model { Entries, Few, affordable_limit, candidates, drawn_unknowns, typed_signals }
import ../printed { check_cascade }
import ./cases { Pieces, after_gps_tables, gps, naming, no_noise, saved, text_of }

const not_numbers =
  "expected one whole number for each signal, with commas between them and no spaces or decimals"

test "the help describes --first" with scenarios {
  with_tool(() => {
    expect run_command("--help").stdout.contains("--first K1,K2,...")
  })
}

test "a beaten member comes first if it's named" with scenarios {
  expect_report("{gps} --cascade --first 1,-1,0", after_gps_tables("gps_first_beaten"))
}

test "every member may be named" with scenarios {
  expect_report(
    "{gps} --cascade --first 0,1,-1 --first 1,-1,0 --first 1,0,0",
    after_gps_tables("gps_first_all"),
  )
}

test "the member that would be chosen anyway may be named" with scenarios {
  expect_report("{gps} --limit 6 --cascade --first 0,1,-1", saved("first_as_chosen"))
}

test "a member that's named by its negative is shown as itself" with scenarios {
  expect_report(
    "1575.42:0.01 1227.60:0.01 --limit 5 --range-error 0.1 --delay-error 0.02 --cascade --first -1,1",
    saved("first_negative"),
  )
}

test "the members after two named ones are chosen" with scenarios {
  expect_report(
    "1575.42:1mm 1176.45:1mm 1207.14:1mm 1278.75:1mm --limit 4 --cascade --success 95 --first 0,-1,1,0 --first 1,0,0,-1",
    saved("first_two_of_four"),
  )
}

test "named members that lead to many dead ends are completed, with the range unknown"
    with scenarios {
  expect_report(
    "1191.795:0.005 1227.60:3mm 1246:3mm 2492.028:0.02 1246.4375:1mm --cascade --range-error 1000000 --first 10,8,9,0,-10 --first 9,-8,9,0,10 --first 10,10,-8,0,9",
    saved("dead_ends_mixed_noise"),
  )
}

test "named members that lead to many dead ends are completed, with the usual errors"
    with scenarios {
  expect_report(
    "1246:2mm 1202.025:2mm 1207.14:2mm 1191.795:2mm 2492.028:2mm --cascade --first -9,10,-10,-9,0 --first -10,-10,9,-10,0 --first 10,9,10,-10,0",
    saved("dead_ends_equal_noise"),
  )
}

test "--first needs --cascade" with scenarios {
  expect_refusal("{gps} --first 1,-1,0", "--first needs --cascade (see --help)")
}

test "--first with spaces and no quotes isn't blamed on a signal" with scenarios {
  expect_refusal("{gps} --cascade --first 1, -1, 0", "--first \"1,\": {not_numbers}")
}

fn is_digits(text: Str) -> Bool {
  not text.is_empty() and text.bytes.all(byte => byte.is_digit())
}

test "a value of --first that isn't numbers is reported ahead of a bad signal, and no other is" (
  values: [Pieces; 2],
  is_signal_first: Bool,
) with scenarios {
  texts = values[..].map(pieces => text_of(pieces))
  wrong =
    texts.first_where(text => not text.split(',').all(part => is_digits(part.trim_prefix("-"))))
  (signals, named) = ("{gps} 1207.14", texts.map(text => "--first={text}").join(" "))
  expect_refusal(
    if is_signal_first { "{signals} --cascade {named}" } else { "{named} --cascade {signals}" },
    if wrong is some(text) {
      "--first \"{text}\": {not_numbers}"
    } else {
      "\"1207.14\": {no_noise}"
    },
  )
}

test "a value of --first that isn't a whole number for each signal is refused by name"
    with scenarios {
  value = each("1,-1", "1,-1.5,0")
  expect_refusal("{gps} --cascade --first {value}", "--first \"{value}\": {not_numbers}")
}

test "a coefficient with too many digits for an Int is beyond the limit" with scenarios {
  expect_refusal(
    "{gps} --cascade --first 99999999999999999999,1,0",
    "--first \"99999999999999999999,1,0\": a coefficient is larger than --limit allows",
  )
}

test "members that can't convert back are refused, with no warning of a long search"
    with scenarios {
  expect_refusal(
    "{gps} {each("", "-l 1000000000")} --cascade --first 1,-1,0 --first 1,1,0",
    "--first \"1,1,0\": no set with the combinations named so far converts back to whole cycle counts",
  )
}

test "named members that only a larger limit could complete are refused" with scenarios {
  signals = "{gps} 1207.14:0.01 1278.75:0.01"
  first = "--first 2,2,3,-2,3 --first -3,3,-3,3,2 --first -3,-3,3,2,3 --first 3,2,3,3,-3"
  expect_refusal(
    "{signals} -l 3 --cascade {first}",
    "--first: the set can only be completed with a larger --limit",
  )
}

fn negative(row: [Int]) -> List<Int> { row.map(coefficient => -coefficient) }

type Slight = Int where -2 <= it <= 2

test "named members are refused just when the model can't complete them, and else come first" (
  entries: Entries,
  reach: Few,
  range: Few,
  delay: Few,
  offers: [[Slight; 4]; 5],
) with scenarios {
  unknowns = drawn_unknowns(range, delay)
  limit = affordable_limit(entries, reach)
  all = candidates(entries, limit)
  signals = typed_signals(entries)
  with_tool(() => {
    var typed = List<List<Int>>(), first = List<List<Int>>()
    for offer in offers {
      row = offer[..entries.size].map(coefficient => Int(coefficient))
      shown = all.first_where(each => [copy row, negative(row)].has(each.coefficients))
      if shown is some(member) and can_complete(first + [member.coefficients], all) {
        typed.push(row)
        first.push(member.coefficients)
        output = report_for(entries, limit, unknowns, " --cascade{naming(typed)}")
        _ = check_cascade(output, entries, limit, unknowns, 99.9, first)
      } else {
        message = run_refused("{signals} --limit {limit} --cascade{naming(typed + [row])}")
        expect message.starts_with("carriers: --first")
      }
    }
  })
}
