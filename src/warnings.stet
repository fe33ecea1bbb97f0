// The signs that a file may have been misread. A good file can have them too.
import csv

pub type Warning = thousands(line: Int) | cut_short

pub fn Warning.message(self) -> Text {
  match self {
    :thousands(line) => "a thousands comma may have split a number, on line {line}"
    :cut_short => "the last line has no line ending, so the file may be cut short"
  }
}

pub fn may_be_cut_short(text: Str) -> Bool { not text.ends_with("\n") }

// Either name counts in either file, since a split in an unused column shifts the cells after it.
pub fn may_have_thousands(header: [Text], cells: [Text], separator: csv.Separator) -> Bool {
  if separator != ',' { return false }

  for at, name in header {
    if name is "quantity" | "weight_g"
        and cells.get(at + 1) is some(next)
        and digit_count(cells[at]) is some(1..=3)
        and digit_count(next) == 3 {
      return true
    }
  }

  false
}

// Returns none if the cell has anything but digits, apart from any spaces round them.
fn digit_count(cell: Str) -> Size? {
  digits = cell.trim()
  if digits.bytes.all(c => c.is_digit()) { digits.size } else { none }
}
