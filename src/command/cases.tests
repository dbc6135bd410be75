// Arguments and answers that several of the command's tests use.

pub const gps = "1575.42:0.01 1227.60:0.01 1176.45:0.01"

pub const no_noise = "expected MHZ:NOISE, such as 1575.42:0.01 or 1575.42:2mm"

const saved_reports = embed "reports/"

// The text of reports/NAME.txt.
pub fn saved(name: Str) -> Text {
  file = saved_reports.first_where(each => each.0 == "{name}.txt") else panic("no such report")
  file.1.utf8() else panic("a report is text")
}

// Every report for GPS at the default limit begins with the same signals and tradeoffs.
pub fn after_gps_tables(name: Str) -> Text { "{saved("gps_tables")}\n{saved(name)}" }

// Text that's drawn from these is often a number, or nearly one.
pub table Piece | text: Str {
  nine          | "9"
  zero          | "0"
  one           | "1"
  point         | "."
  comma         | ","
  minus         | "-"
  percent       | "%"
}

pub type Pieces = List<Piece> where 1 <= it.size <= 6

pub fn text_of(pieces: Pieces) -> Text { pieces.map(piece => piece.text).join("") }

// The options that name these members.
pub fn naming(rows: [List<Int>]) -> Text {
  rows.map(row => " --first {row.map(coefficient => "{coefficient}").join(",")}").join("")
}
