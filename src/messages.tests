// Messages that several tests expect. They're written out here, and not taken from the code.

pub const line_break = "a cell has a line break, or a quote isn't closed"
pub const other_break = "there's a line break other than LF or CR LF"
pub const bad_measure = "isn't a whole number from 1 to 100,000"
pub const too_narrow = "is less than its base or its top"
pub const cut_short = "the last line has no line ending, so the file may be cut short"

pub fn thousands(line: Int) -> Text { "a thousands comma may have split a number, on line {line}" }
