// Reads the printed report back, and compares it with the model.
import ./model { Entry, Exact, alone, candidates, exact, unbeaten }

const no_delay_free_line = "No combination within this limit is delay-free."

// Whether a cell is the value, rounded to these decimal places. A tiny value keeps two digits and a
// huge one five, and only zero reads as zero.
fn shows(cell: Str, value: F64, places: Int) -> Bool {
  printed = cell.to_float() else return false
  if value == 0.0 { return cell == "0" }
  size = value.abs()
  last_digit = if size >= 1e9 { size / 1e4 } else { min(F64(10).powi(-places), size / 10.0) }
  (printed - value).abs() <= last_digit / 2.0 + size * 1e-14  // Floats round a little too.
}

// Checks the five figures at the start of `cells`.
fn check_figures(cells: [Str], entries: [Entry], expected: Exact) {
  wavelength = expected.wavelength()
  delay = expected.delay_cycles(entries[0])
  expect shows(cells[0], wavelength, 4)
  expect shows(cells[1], expected.noise_cycles(), 4)
  expect shows(cells[2], expected.noise_cycles() * wavelength * 1000.0, 2)
  expect shows(cells[3], delay, 4)
  expect shows(cells[4], delay * wavelength, 4)
}

// Each section has a heading and two lines of column titles.
fn check_signals(lines: [Str], entries: [Entry]) {
  expect lines.size == 3 + entries.size
  for index, entry in entries {
    cells = lines[3 + index].words().list()
    expect cells.size == 7 and cells[0] == "N{index + 1}"
    (whole, part) = cells[1].cut('.')
    expect "{whole}{(part else "").pad_end(6, '0')}".to_int() == entry.hertz()
    check_figures(cells[2..], entries, exact(entries, alone(entries.size, index)))
  }
}

fn check_tradeoffs(lines: [Str], entries: [Entry], limit: Int, all: [Exact]) {
  expect lines[0] == "Best tradeoffs with coefficients from -{limit} to {limit}"
  best = unbeaten(all)
  for place, expected in best {
    cells = lines[3 + place].words().list()
    expect cells[..entries.size].join(" ") == expected.coefficients.map(k => "{k}").join(" ")
    check_figures(cells[entries.size..], entries, expected)
    expect cells[entries.size + 5..].join(" ")
      == if expected.is_delay_free() { "delay-free" } else { "" }
  }

  // The line speaks of every combination, so it's checked against all of them.
  expect lines[3 + best.size..].join("\n")
    == if all.any(candidate => candidate.is_delay_free()) { "" } else { no_delay_free_line }
}

pub fn check_report(report: Str, entries: [Entry], limit: Int) {
  sections = report.split_text("\n\n").map(section => section.lines())
  expect sections.size == 4
  check_signals(sections[0], entries)
  check_tradeoffs(sections[1], entries, limit, candidates(entries, limit))
}
