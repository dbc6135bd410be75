// Lays out the results as text.
import big { Integer }
import printf
import unicode { Align }
import ./allowed { is_allowed, is_within }
import ./basis { Basis }
import ./chance { Chance, Percent, safe_count, so_far }
import ./combination { Carriers, Combination }
import ./error_budget { Step }
import ./figures { Figures, Uncertainty }
import ./findings { Findings }
import ./tradeoffs { is_beaten, is_best_list }
import ./vector { unit }

const measure_titles: List<Text> = ["wavelength", "noise", "noise", "delay", "delay"]
const measure_units: List<Text> = ["m", "cycles", "mm", "cycles/m", "m/m"]
const delay_free_note = "delay-free"
const beaten_note = "beaten, but completes the set"
const safe_note = "safe"
const no_delay_free_line = "No combination within this limit is delay-free.\n"

pub type Order = by_error | as_fixed

// The sections that every report has.
pub fn with_set(findings: Findings, basis: Basis, order: Order) -> Text {
  // No member has a coefficient beyond the limit, or lacks a wavelength.
  proved require is_within(basis, findings.carriers, findings.limit)

  Findings { carriers, limit, uncertainty, tradeoffs } = findings
  positions = shown_positions(carriers, basis, uncertainty, order)
  sections: List<Text> = [
    signals_section(carriers),
    tradeoffs_section(carriers, limit, tradeoffs),
    set_section(findings, basis, positions),
    formulas_section(basis, positions),
  ]
  sections.join("\n")
}

// The report for a set whose counts are fixed in order.
pub fn with_cascade(findings: Findings, basis: Basis, asked: Percent) -> Text {
  proved require is_within(basis, findings.carriers, findings.limit)

  with_set(findings, basis, :as_fixed)
    + "\n"
    + cascade_section(
      error_budget.steps(findings.carriers, findings.uncertainty, basis.rows),
      asked,
    )
}

fn signals_section(carriers: Carriers) -> Text {
  var rows: List<List<Text>> = [["", "frequency"] + measure_titles, ["", "MHz"] + measure_units]
  for index, signal in carriers.signals {
    alone = unit(carriers.count(), index)
    rows.push([signal_name(index), signal.megahertz()] + measure_cells(Figures(carriers, alone)))
  }

  "Signals (delays are for each metre that {signal_name(0)} is delayed)\n" + table_text(rows)
}

fn tradeoffs_section(carriers: Carriers, limit: Int, tradeoffs: [Combination]) -> Text {
  proved require is_best_list(carriers, limit, tradeoffs)

  "Best tradeoffs with coefficients from -{limit} to {limit}\n"
    + table_text(tradeoff_rows(carriers, tradeoffs))
    + delay_remark(carriers, limit, tradeoffs)
}

// The cells have the coefficients, then the figures, and then the note if the delay cancels.
spec fn describes(cells: [Text], carriers: Carriers, coefficients: [Int]) -> Bool {
  notes_at = coefficients.size + measure_titles.size
  spells(cells, coefficients)
    and if carriers.measures(coefficients).delay == 0 {
      cells.size == notes_at + 1 and cells[notes_at] == delay_free_note
    } else {
      cells.size == notes_at
    }
}

spec fn spells(cells: [Text], coefficients: [Int]) -> Bool {
  cells.size >= coefficients.size
    and every i, coefficient in coefficients { cells[i] == signed_decimal(coefficient) }
}

// Two rows of titles, and then a row for each tradeoff.
fn tradeoff_rows(carriers: Carriers, tradeoffs: [Combination]) -> List<List<Text>> {
  proved require every tradeoff in tradeoffs {
    tradeoff.cost.value() == carriers.measures(tradeoff.coefficients)
  }

  claim result.size == 2 + tradeoffs.size
  claim every i, tradeoff in tradeoffs { describes(result[2 + i], carriers, tradeoff.coefficients) }

  names = signal_names(carriers)
  var rows: List<List<Text>> = [names + measure_titles, names.map(_ => Text()) + measure_units]
  for tradeoff in tradeoffs { rows.push(tradeoff_cells(carriers, tradeoff)) }
  rows
}

fn tradeoff_cells(carriers: Carriers, tradeoff: Combination) -> List<Text> {
  proved require tradeoff.cost.value() == carriers.measures(tradeoff.coefficients)
  claim describes(result, carriers, tradeoff.coefficients)

  combination_cells(carriers, tradeoff) + notes(tradeoff)
}

// The remark is about every combination within the limit, but it's enough to look at the list. Only
// a delay-free combination can beat one that's delay-free.
fn delay_remark(carriers: Carriers, limit: Int, tradeoffs: [Combination]) -> Text {
  proved require is_best_list(carriers, limit, tradeoffs)
  spec is_possible = any coefficients: List<Int> {
    is_allowed(carriers, limit, coefficients) and carriers.measures(coefficients).delay == 0
  }

  claim result == if is_possible { "" } else { no_delay_free_line }

  if tradeoffs.any(tradeoff => tradeoff.is_delay_free()) { "" } else { no_delay_free_line }
}

// The positions of the set's members, in the order that they're shown.
fn shown_positions(
  carriers: Carriers,
  basis: Basis,
  uncertainty: Uncertainty,
  order: Order,
) -> List<Int> {
  claim is_permutation(result, range_list(0, basis.rows.size))
  claim if order == :as_fixed { result == range_list(0, basis.rows.size) }

  positions = List.filled_by(basis.rows.size, at => at)
  match order {
    :by_error =>
      positions.sorted_by(at => Figures(carriers, basis.rows[at]).expected_error(uncertainty))
    :as_fixed => positions
  }
}

fn set_section(findings: Findings, basis: Basis, positions: [Int]) -> Text {
  proved require is_within(basis, findings.carriers, findings.limit)

  Findings { carriers, limit, uncertainty, tradeoffs } = findings
  names = [Text()] + signal_names(carriers)
  var rows: List<List<Text>> = [
    names + measure_titles + ["error"],
    names.map(_ => Text()) + measure_units + ["cycles"],
  ]
  for place, at in positions {
    member = carriers.combine(basis.rows[at])
    var row = [member_name(place)] + combination_cells(carriers, member)
    row.push(number_text(Figures(carriers, member.coefficients).expected_error(uncertainty), 4))
    row.append(member_notes(carriers, proof_only(limit), tradeoffs, member))
    rows.push(row)
  }

  "Recommended set, for a range known to {uncertainty.range} m"
    + " and a delay known to {uncertainty.first_delay} m\n{table_text(rows)}"
}

// How to convert back.
fn formulas_section(basis: Basis, positions: [Int]) -> Text {
  proved require is_permutation(positions, range_list(0, basis.rows.size))

  var text = "Original cycle counts\n"
  for index in 0..basis.rows.size {
    text.add("  {signal_name(index)} = {sum_text(basis.formula(positions, index))}\n")
  }

  text
}

fn member_notes(
  carriers: Carriers,
  limit: ProofOnly<Int>,
  tradeoffs: [Combination],
  member: Combination,
) -> List<Text> {
  proved require is_best_list(carriers, limit, tradeoffs)
  proved require is_allowed(carriers, limit, member.coefficients)
  proved require member.cost.value() == carriers.measures(member.coefficients)
  claim result.has(beaten_note) == is_beaten(carriers, limit, member.coefficients)
  claim result.has(delay_free_note) == (carriers.measures(member.coefficients).delay == 0)

  var cells = notes(member)
  if not tradeoffs.any(tradeoff => tradeoff.coefficients == member.coefficients) {
    cells.push(beaten_note)
  }

  cells
}

fn cascade_section(steps: [Step], asked: Percent) -> Text {
  chances = steps.map(step => Chance.of_rounding(step.error))
  totals = so_far(chances)
  safe = safe_count(chances, asked)
  var rows: List<List<Text>> = [
    ["", "error", "chance", "so far", "range", "delay"],
    ["", "cycles", "%", "%", "m", "m"],
  ]
  for place, step in steps {
    var row: List<Text> = [
      member_name(place),
      number_text(step.error, 4),
      chances[place].percent_text(),
      totals[place].percent_text(),
      number_text(step.range, 4),
      number_text(step.delay, 4),
    ]
    if place < safe { row.push(safe_note) }
    rows.push(row)
  }

  "Cascade, with each count fixed before the next\n{table_text(rows)}"
    + "Safe at {asked}%: {safe} of {steps.size}.\n"
}

// Writes a sum of the set's members, such as "-C1 + 4*C3".
fn sum_text(factors: [Integer]) -> Text {
  var text = ""
  for place, factor in factors {
    if factor.is_zero() { continue }
    if not text.is_empty() {
      text.add(if factor.negative { " - " } else { " + " })
    } else if factor.negative {
      text.add("-")
    }

    if factor.abs() != Integer.from_int(1) { text.add("{factor.abs()}*") }
    text.add(member_name(place))
  }

  text
}

fn member_name(place: Size) -> Text { "C{place + 1}" }

fn signal_names(carriers: Carriers) -> List<Text> {
  List.filled_by(carriers.count(), index => signal_name(index))
}

fn signal_name(index: Size) -> Text { "N{index + 1}" }

fn combination_cells(carriers: Carriers, combination: Combination) -> List<Text> {
  claim result.size == combination.coefficients.size + measure_titles.size
  claim spells(result, combination.coefficients)

  combination.coefficients.map(coefficient => "{coefficient}")
    + measure_cells(Figures(carriers, combination.coefficients))
}

fn notes(combination: Combination) -> List<Text> {
  if combination.is_delay_free() { [delay_free_note] } else { [] }
}

fn measure_cells(figures: Figures) -> List<Text> {
  [
    number_text(figures.wavelength, 4),
    number_text(figures.noise_cycles, 4),
    number_text(figures.noise_metres() * 1000.0, 2),
    number_text(figures.delay_cycles(), 4),
    number_text(figures.delay_ratio, 4),
  ]
}

// A number too small for its decimal places gets an exponent, so that only zero reads as zero. So
// does a huge one, whose last digits a float wouldn't have right.
fn number_text(number: F64, places: Int) -> Text {
  if number == 0.0 { return "0" }
  if number.abs() * F64(10).powi(places) < 10.0 { return printf.format_double(number, 'e', 1) }
  if number.abs() >= 1e9 { return printf.format_double(number, 'e', 4) }
  number.to_fixed(places)
}

// The first row has the titles. Any cell beyond them is a note.
fn table_text(rows: [List<Text>]) -> Text {
  table = unicode.format_table(rows, List.filled(rows[0].size, Align.right))
  table.lines().map(line => "  {line.trim_end()}\n").join("")
}
