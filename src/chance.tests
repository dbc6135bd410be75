fn percent(text: Str) -> Percent { Percent.read(text) else panic("expected a percentage") }

fn safe_among(step_errors: [F64], asked: Str) -> Size {
  safe_count(step_errors.map(error => Chance.of_rounding(error)), percent(asked))
}

// One, two and three standard deviations hold 68.268949%, 95.449974% and 99.730020%.
test "a chance is rounded down, and is never certain" {
  step_errors = [0.5, 0.25, 0.5 / 3.0, 0.01, 1e-300, 1e9, F64.infinity()]
  expect step_errors.map(error => Chance.of_rounding(error).percent_text())
    == ["68.2689", "95.4499", "99.7300", "99.9999", "99.9999", "0.0000", "0.0000"]
}

test "it's the chances together that have to be enough" {
  expect safe_among([0.25, 0.25, 0.25], "95") == 1
  expect safe_among([0.25, 0.25, 0.25], "90") == 2
  expect safe_among([0.25, 0.25, 0.25], "86") == 3
  expect safe_among([0.5, 0.01], "90") == 0
}

test "the chance is compared before it's rounded" {
  expect safe_among([0.25], "95.4499736103") == 1 and safe_among([0.25], "95.4499736104") == 0
  expect safe_among([1.0], "38.2924922548") == 1 and safe_among([1.0], "38.2924922549") == 0
}

test "a run of nines is taken at its word" {
  // Ten standard deviations miss 1.52e-21% of the time.
  nines = "99.{"9".repeat(20)}"
  expect safe_among([0.05], "{nines}84") == 1 and safe_among([0.05], "{nines}85") == 0
  expect safe_among([0.05, 0.05], "{nines}84") == 1
}

test "a chance that underflows isn't taken for enough" {
  expect safe_among([0.5 / 39.0], "99.{"9".repeat(400)}") == 0  // It misses 1e-330% of the time.
  expect safe_among([1e200, 1e200], "1e-350") == 1
}

test "a percentage is above 0 and below 100" {
  expect Percent.read(each("0", "-0", "-1", "100", "1e2", "100.1", "nan", "inf", "", "9 %")) is none
  expect ["99.90", "90%", "90", "9e1", "0.001", "1e-9999999999"].map(text => "{percent(text)}")
    == ["99.9", "90", "90", "90", "0.001", "1e-9999999999"]
}
