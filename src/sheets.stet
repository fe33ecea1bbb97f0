// Splits a CSV file into its header and rows, and reads each row as a record.
import csv
import ./records
import ./warnings { Warning }

pub data BadInput { message: Text }

// Each row comes with the number of its line.
pub data Sheet<T> { rows: List<(Int, T)>, warnings: List<Warning> }

const optional_columns: [Str] = ["belly_mm"]

// Only the first mistake in a file is reported.
pub fn read<T: csv.Csv + Owned>(text: Str) -> Sheet<T> {
  parse<T>(text) catch csv.ParseError(e) { fail BadInput { message: "{e}" } }
}

// This finds the columns itself, since csv.named_reader would refuse a row of spaces, or two unused
// columns that have the same name.
fn parse<T: csv.Csv + Owned>(text: Str) -> Sheet<T> {
  required = csv.column_names<T>().filter(name => not optional_columns.has(name))
  lines = text.lines()
  refuse_other_breaks(lines)
  separator = find_separator(lines, required) else csv.guess_separator(text)
  (header_line, header) = read_header(lines, separator)
  names = csv.column_names<T>().filter(name => required.has(name) or header.has(name))
  columns = names.map(name => find_column(header, name))

  var sheet = Sheet<T> { rows: [], warnings: [] }
  for at in header_line..lines.size {
    line = at + 1
    cells = split_row(lines[at], line, separator) else continue
    if cells.size != header.size { fail csv.ParseError { line, kind: :wrong_cell_count } }
    used = columns.map(column => copy cells[column])
    row = records.decode<T>(names, used, optional_columns) catch csv.RecordError(e) {
      fail BadInput { message: "{csv.RecordError { ..e, line }}" }
    }

    sheet.rows.push((line, row))
    if warnings.may_have_thousands(header, cells, separator) {
      sheet.warnings.push(:thousands(line))
    }
  }

  if warnings.may_be_cut_short(text) { sheet.warnings.push(:cut_short) }

  sheet
}

// Some programs end a line with one of these, but Str.lines would join that line to the next.
const other_breaks: [Str] = ["\u{b}", "\u{c}", "\u{85}", "\u{2028}", "\u{2029}"]

fn refuse_other_breaks(lines: [Str]) {
  if lines.find_where(line => other_breaks.any(other => line.contains(other))) is some(at) {
    fail BadInput { message: "there's a line break other than LF or CR LF, on line {at + 1}" }
  }
}

const separators: [csv.Separator; 4] = [',', ';', '\t', '|']

// The separator is the one that gives the header all the columns that it needs. If none does, a
// guess only serves to say what's wrong.
fn find_separator(lines: [Str], names: [Text]) -> csv.Separator? {
  for separator in separators {
    // A line break isn't caught here, since no other separator would mend it.
    (_, header) = read_header(lines, separator) catch csv.ParseError(_) { continue }
    if names.all(name => header.has(name)) { return separator }
  }

  none
}

// Returns the first row that isn't empty, with the number of its line.
fn read_header(lines: [Str], separator: csv.Separator) -> (Size, List<Text>) {
  for at, text in lines {
    cells = split_row(text, at + 1, separator) else continue
    return (at + 1, cells.map(name => name.trim().lower_ascii()))
  }

  (lines.size, [])
}

// Returns one line's cells, or none if its row is empty. csv is only given a line at a time, so
// that a quote, such as a ditto mark, can't take in the lines after it.
fn split_row(text: Str, line: Size, separator: csv.Separator) -> List<Text>? {
  if text.has('\r') { fail broken_row(line) }

  var reader = csv.reader_with_blank_lines(text, separator)
  _ = reader.next() catch e {
    if e.kind is :unclosed_quote { fail broken_row(line) }
    fail csv.ParseError { ..e, line }
  }

  // Two ditto marks with a tab between them look like one blank cell.
  if reader.row.all(cell => cell.is_blank() and not cell.has(separator)) { return none }
  copy reader.row
}

fn broken_row(line: Int) -> BadInput {
  BadInput { message: "a cell has a line break, or a quote isn't closed, on line {line}" }
}

// Every column has to be there, or a one-line order with no header would pass for an empty order.
fn find_column(header: [Text], name: Str) -> Size {
  claim if succeeds { result < header.size and header[result] == name }

  if header.count(each => each == name) > 1 {
    fail BadInput { message: "the header has two columns named {name}" }
  }

  header.find_where(each => each == name)
    else fail BadInput { message: "the header has no column named {name}" }
}
