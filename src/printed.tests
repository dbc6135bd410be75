// Reads the printed report back, and compares it with the model.
import ./cascade_model { CovarianceTable, chance_of, covariance_table, expected_cascade }
import ./model { Entry, Exact, Unknowns, alone, candidates, determinant, exact, subsets, unbeaten }

const no_delay_free_line = "No combination within this limit is delay-free."

// Whether a cell is the value, rounded to these decimal places. A tiny value keeps two digits and a
// huge one five, and only zero reads as zero.
fn shows(cell: Str, value: F64, places: Int) -> Bool {
  printed = cell.to_float() else return false
  if value == 0.0 { return cell == "0" }
  size = value.abs()
  last_digit = if size >= 1e9 { size / 1e4 } else { min(F64(10).powi(-places), size / 10.0) }
  (printed - value).abs() <= last_digit / 2.0 + size * 1e-14  // Floats round a little too.
}

// Checks the five figures at the start of `cells`.
fn check_figures(cells: [Str], entries: [Entry], expected: Exact) {
  wavelength = expected.wavelength()
  delay = expected.delay_cycles(entries[0])
  expect shows(cells[0], wavelength, 4)
  expect shows(cells[1], expected.noise_cycles(), 4)
  expect shows(cells[2], expected.noise_cycles() * wavelength * 1000.0, 2)
  expect shows(cells[3], delay, 4)
  expect shows(cells[4], delay * wavelength, 4)
}

// Each section has a heading and two lines of column titles.
fn check_signals(lines: [Str], entries: [Entry]) {
  expect lines.size == 3 + entries.size
  for index, entry in entries {
    cells = lines[3 + index].words().list()
    expect cells.size == 7 and cells[0] == "N{index + 1}"
    (whole, part) = cells[1].cut('.')
    expect "{whole}{(part else "").pad_end(6, '0')}".to_int() == entry.hertz()
    check_figures(cells[2..], entries, exact(entries, alone(entries.size, index)))
  }
}

fn check_tradeoffs(lines: [Str], entries: [Entry], limit: Int, all: [Exact]) {
  expect lines[0] == "Best tradeoffs with coefficients from -{limit} to {limit}"
  best = unbeaten(all)
  for place, expected in best {
    cells = lines[3 + place].words().list()
    expect cells[..entries.size].join(" ") == expected.coefficients.map(k => "{k}").join(" ")
    check_figures(cells[entries.size..], entries, expected)
    expect cells[entries.size + 5..].join(" ")
      == if expected.is_delay_free() { "delay-free" } else { "" }
  }

  // The line speaks of every combination, so it's checked against all of them.
  expect lines[3 + best.size..].join("\n")
    == if all.any(candidate => candidate.is_delay_free()) { "" } else { no_delay_free_line }
}

pub fn number(text: Str) -> Int { text.to_int() else panic("expected a number") }

// Works out a printed sum, such as "-C1 + 4*C3".
pub fn evaluate(sum: Str, members: Map<Text, Int>) -> Int {
  var total = 0
  for term in sum.replace("- ", "-").replace("+ ", "").words() {
    sign = if term.starts_with("-") { -1 } else { 1 }
    (first, second) = term.trim_prefix("-").cut('*')
    total += sign
      * if second is some(name) { number(first) * members[name] } else { members[first] }
  }

  total
}

// Returns the set's members, in their printed order.
fn check_set(lines: [Str], entries: [Entry], unknowns: Unknowns, all: [Exact]) -> List<Exact> {
  expect lines[0].ends_with("known to {unknowns.range} m and a delay known to {unknowns.delay} m")
  expect lines.size == 3 + entries.size
  var members = List<Exact>()
  for place, line in lines[3..] {
    words = line.words().list()
    expect words[0] == "C{place + 1}"
    member = exact(entries, words[1..=entries.size].map(word => number(word)))
    expect all.has(member)  // It's within the limit, and has a wavelength.
    cells = words[entries.size + 1..]
    check_figures(cells, entries, member)
    expect shows(cells[5], member.error(entries[0], unknowns), 4)
    var notes = List<Str>()
    if member.is_delay_free() { notes.push("delay-free") }
    if is_beaten(member, all) { notes.push("beaten, but completes the set") }
    expect cells[6..].join(" ") == notes.join(" ")
    members.push(member)
  }

  members
}

fn is_beaten(member: Exact, all: [Exact]) -> Bool { all.any(rival => rival.beats(member)) }

// The set is in order of error. Every other set that converts back is tried, and for each member
// that it drops, it has to take in one that's no better.
fn check_choice(members: [Exact], entries: [Entry], unknowns: Unknowns, all: [Exact]) {
  first = entries[0]
  for member in members {
    // Only an original signal may be beaten.
    if is_beaten(member, all) { expect member.coefficients.sum(k => k.abs()) == 1 }
  }

  // The program rounds differently, so errors that agree to 14 digits count as a tie.
  expected_errors = members.map(member => member.error(first, unknowns) * (1.0 - 1e-14))
  for place in 1..members.size {
    expect expected_errors[place - 1] <= members[place].error(first, unknowns)
  }

  // A beaten signal is the worst kind of member.
  var choices =
    unbeaten(all).map(each => (false, each.error(first, unknowns), copy each.coefficients))
  for index in 0..members.size {
    signal = exact(entries, alone(members.size, index))
    if is_beaten(signal, all) {
      choices.push((true, signal.error(first, unknowns), copy signal.coefficients))
    }
  }

  rows = members.map(member => copy member.coefficients)
  are_beaten = members.map(member => is_beaten(member, all))
  for picks in subsets(choices.size, members.size) {
    other = picks.map(pick => copy choices[pick].2)
    if determinant(other).abs() != 1 { continue }
    newcomers = picks.filter(pick => not rows.has(choices[pick].2))
    for place, member in members {
      if other.has(member.coefficients) { continue }
      expect newcomers.any(
        pick => (are_beaten[place], expected_errors[place]) <= (choices[pick].0, choices[pick].1)
      )
    }
  }
}

// The formulas are sums, so if they give back one cycle of each signal, they give back any counts.
fn check_formulas(lines: [Str], members: [Exact]) {
  expect lines.size == 1 + members.size
  for cycled in 0..members.size {
    var counts = Map<Text, Int>()
    for place, member in members { counts["C{place + 1}"] = member.coefficients[cycled] }
    for index, line in lines[1..] {
      sum = line.strip_prefix("  N{index + 1} = ") else panic("expected a formula")
      expect evaluate(sum, counts) == if index == cycled { 1 } else { 0 }
    }
  }
}

pub fn check_report(report: Str, entries: [Entry], limit: Int, unknowns: Unknowns) {
  sections = report.split_text("\n\n").map(section => section.lines())
  expect sections.size == 4
  all = candidates(entries, limit)
  check_signals(sections[0], entries)
  check_tradeoffs(sections[1], entries, limit, all)
  members = check_set(sections[2], entries, unknowns, all)
  check_choice(members, entries, unknowns, all)
  check_formulas(sections[3], members)
}

// Whether a cell is the chance as a percentage, rounded down to four decimals and short of 100.
fn shows_chance(cell: Str, chance: F64) -> Bool {
  (whole, some(part)) = cell.cut('.') else return false
  millionths = F64(number("{whole}{part}"))
  slack = 1e-5  // Simpson's rule is a little off.
  part.size == 4 and millionths < 1e6 and -slack <= chance * 1e6 - millionths < 1.0 + slack
}

fn check_steps(lines: [Str], covariance: CovarianceTable, members: [List<Int>], percent: F64) {
  expect lines.size == 4 + members.size
  var so_far = 1.0, safe = 0
  for place, member in members {
    cells = lines[3 + place].words().list()
    error = covariance.deviation(member, members[..place])
    so_far *= chance_of(error)
    expect cells[0] == "C{place + 1}" and shows(cells[1], error, 4)
    expect shows_chance(cells[2], chance_of(error)) and shows_chance(cells[3], so_far)
    expect shows(cells[4], covariance.range(members[..=place]), 4)
    expect shows(cells[5], covariance.delay(members[..=place]), 4)
    is_safe = so_far * 100.0 >= percent
    expect cells[6..].join(" ") == if is_safe { "safe" } else { "" }
    if is_safe { safe += 1 }
  }

  expect lines[3 + members.size] == "Safe at {percent}%: {safe} of {members.size}."
}

// Returns the members, which have to begin with `first`.
pub fn check_cascade(
  report: Str,
  entries: [Entry],
  limit: Int,
  unknowns: Unknowns,
  percent: F64,
  first: [List<Int>] = [],
) -> List<List<Int>> {
  sections = report.split_text("\n\n").map(section => section.lines())
  expect sections.size == 5
  all = candidates(entries, limit)
  check_signals(sections[0], entries)
  check_tradeoffs(sections[1], entries, limit, all)
  members = check_set(sections[2], entries, unknowns, all)
  check_formulas(sections[3], members)
  covariance = covariance_table(entries, unknowns)
  rows = members.map(member => copy member.coefficients)
  expect rows == expected_cascade(covariance, all, first)
  check_steps(sections[4], covariance, rows, percent)
  rows
}
