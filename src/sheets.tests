import random
import ./messages { line_break, other_break }
import ./orders { OrderLine, totals }
import ./pots { Pot }
import ./samples { Sketch, catalogue_header }

test "an order may come from a spreadsheet" {
  expect totals("\u{feff}Quantity; Note; Model\r\n2;\"red; glazed\"; A\r\n;;\r\n\r\n1;;B")
    == ["2 A", "1 B"]
}

test "an order needs its header" {
  expect totals(each("", "A,3\n")) fails BadInput {
    message: "the header has no column named model",
  }
}

test "a column that's used can't be there twice" {
  expect totals("model,quantity, Quantity\nA,1,2\n") fails BadInput {
    message: "the header has two columns named quantity",
  }
}

test "empty rows and unused columns are ignored, whatever their shape" {
  expect totals(" \n,\nnote,model,quantity,note\n  \nx,A,1,y\n,,,,,\n,A,2,\n") == ["3 A"]
}

test "two ditto marks with a tab between them aren't an empty row" {
  expect totals("model\tquantity\nA\t1\n\"\t\"\n") fails BadInput {
    message: "a row has a different number of cells than the header, on line 3",
  }
}

test "an unused column may be full of another separator" {
  expect totals("model,quantity,a;b;c;d\nA,3,a;b;c;d\n") == ["3 A"]
}

test "the first mistake in a file is the one that's reported" {
  expect totals("model,note\nA,\"\n") fails BadInput {
    message: "the header has no column named quantity",
  }

  expect totals("model,quantity\nA,x\nA,\"\n") fails BadInput {
    message: "quantity: must be a whole number, on line 2",
  }
}

// The proofs begin at the rows that `read` returns, so these tests lay out a file in every way
// that NOTES.md allows, and expect each row back with its own line's number.
pub table Mark | text: Str {
  comma        | ","
  semicolon    | ";"
  tab          | "\t"
  bar          | "|"
}

pub type Note = blank | word | quoted
pub type Gap = no_gap | empty_line | empty_cells | spaces

pub data Layout { mark: Mark, seed: u8, shouts: Bool, notes: Int, crlf: Bool, ends: Bool, gap: Gap }
  where 0 <= notes <= 2

pub data Styled<T> { value: T, note: Note, gap: Gap, is_spaced: Bool }

fn Gap.text(self, layout: Layout, width: Int) -> Text {
  match self {
    :no_gap => ""
    :empty_line => "\n"
    :empty_cells => layout.mark.text.repeat(width - 1) + "\n"
    :spaces => "  \n"
  }
}

fn Note.text(self) -> Text {
  match self {
    :blank => ""
    :word => "red"
    :quoted => `"5"" deep, 7; 8|9"`
  }
}

// Returns the file, and the line on which each row starts.
pub fn laid_out(names: [Text], rows: [Styled<List<Text>>], layout: Layout) -> (Text, List<Int>) {
  var columns = List.filled_by(names.size + layout.notes, at => at)
  var rng = random.new(layout.seed)
  rng.shuffle(edit columns)

  headings = columns.map(at => if at < names.size { copy names[at] } else { "note" })
  heading = headings.join(layout.mark.text)
  var text = layout.gap.text(layout, columns.size), starts = List<Int>()
  text.add(if layout.shouts { heading.upper_ascii() } else { heading })
  for row in rows {
    text.add("\n" + row.gap.text(layout, columns.size))
    starts.push(text.count("\n") + 1)
    space = if row.is_spaced { " " } else { "" }
    cells = columns.map(at => {
      if at < names.size { "{space}{row.value[at]}{space}" } else { row.note.text() }
    })

    text.add(cells.join(layout.mark.text))
  }

  if layout.ends { text.add("\n") }
  (if layout.crlf { text.replace("\n", "\r\n") } else { text }, starts)
}

pub fn Styled.with_cells(self, take cells: List<Text>) -> Styled<List<Text>> {
  Styled { value: cells, note: @note, gap: @gap, is_spaced: @is_spaced }
}

test "every line of an order is read, however it's laid out" (
  lines: List<Styled<OrderLine>>,
  layout: Layout,
) {
  rows = lines.map(line => line.with_cells(["{line.value.model}", "{line.value.quantity}"]))
  (text, starts) = laid_out(["model", "quantity"], rows, layout)
  found = read<OrderLine>(text).rows
  expect found.map(row => row.1) == lines.map(line => line.value)
  expect found.map(row => row.0) == starts
}

test "every measure of a pot is read, however it's laid out" (
  sketches: List<Styled<(Sketch, pots.Belly)>>,
  layout: Layout,
  has_bellies: Bool,
) {
  var names = catalogue_header.split(',').map(name => "{name}")
  if has_bellies { names.push("belly_mm") }
  made = sketches.map(sketch => {
    Pot { ..sketch.value.0.pot("P"), belly: if has_bellies { sketch.value.1 } else { :unstated } }
  })

  rows = List.filled_by(made.size, at => {
    each = made[at]
    measures: List<Int> = [
      each.height,
      each.base,
      each.top,
      each.rim_width,
      each.rim_height,
      each.wall,
      each.grams,
    ]
    sketches[at].with_cells(["P"] + measures.map(measure => "{measure}") + ["{each.belly}"])
  })

  (text, _) = laid_out(names, rows, layout)
  expect read<Pot>(text).rows.map(row => row.1) == made
}

// What a person might type in a column that isn't used, with no thought for CSV.
table Scrawl | text: Str {
  nothing    | ""
  word       | "red"
  ditto      | `"`
  two_dittos | `""`
  opening    | `"red`
  inches     | `12"`
  quoted     | `"red"`
}

test "whatever the notes say, each line is read as its own row or the file is refused" (
  notes: List<Scrawl>,
  notes_come_first: Bool,
  mark: Mark,
) {
  var text = if notes_come_first { "note,model,quantity\n" } else { "model,quantity,note\n" }
  var expected = List<Text>()
  for at, note in notes {
    text.add(if notes_come_first { "{note.text},P{at},{at}\n" } else { "P{at},{at},{note.text}\n" })
    expected.push("line {at + 2} has {at} P{at}")

    found = read<OrderLine>(text.replace(",", mark.text)) catch _ { continue }
    expect found.rows.map(((line, item)) => "line {line} has {item.quantity} {item.model}")
      == expected
  }
}

table BrokenCell | text: Str {
  two_lines      | "\"red\nA,9\""
  only_a_break   | "\"\n\""
  after_quotes   | "\"5\"\"\n\n\""
  quoted_cr      | "\"red\rglazed\""
  bare_cr        | "red\rglazed"
}

test "a line break in any cell refuses the file, at the line where its row begins" (
  lines: List<Styled<OrderLine>>,
  layout: Layout,
  broken: BrokenCell,
  row_choice: u8,
  column_choice: u8,
) {
  var names: List<Text> = ["model", "quantity", "remark"]
  var rows = lines.map(line => line.with_cells(["{line.value.model}", "{line.value.quantity}", ""]))
  row = Int(row_choice) % (rows.size + 1)  // The header is row 0.
  column = Int(column_choice) % names.size
  if row == 0 {
    names[column] = broken.text
  } else {
    rows[row - 1].value[column] = broken.text
    rows[row - 1].is_spaced = false  // A space before a quote would be another mistake.
  }

  (text, starts) = laid_out(names, rows, layout)
  line = if row > 0 { starts[row - 1] } else if layout.gap is :no_gap { 1 } else { 2 }
  expect read<OrderLine>(text) fails BadInput { message: "{line_break}, on line {line}" }
}

test "a row that's empty but for a line break is refused too" {
  row = each("\"\n\"", "\"\r\",", " \r ", "\r\r")
  expect totals("model,quantity\n{row}\nA,1\n") fails BadInput {
    message: "{line_break}, on line 2",
  }

  expect totals("{row}\nmodel,quantity\nA,1\n") fails BadInput {
    message: "{line_break}, on line 1",
  }
}

test "a ditto mark is reported on its own line, whatever comes after it" {
  rest = each("", "\n", "\nB,2,\n", "\nB,2,\"red\"\n", "\r\nB,2,\"\r\nB,3,\"\r\n")
  expect totals("model,quantity,note\nA,1,\"{rest}") fails BadInput {
    message: "{line_break}, on line 2",
  }
}

// Besides LF and CR, these are all the characters that Unicode says must end a line.
table OtherBreak | text: Str {
  vertical_tab   | "\u{b}"
  form_feed      | "\u{c}"
  next_line      | "\u{85}"
  line           | "\u{2028}"
  paragraph      | "\u{2029}"
}

test "any other line break refuses a file at its line, wherever it is" (
  lines: List<Styled<OrderLine>>,
  layout: Layout,
  other: OtherBreak,
) {
  rows = lines.first_items(3)
    .map(line => line.with_cells(["{line.value.model}", "{line.value.quantity}"]))
  (text, _) = laid_out(["model", "quantity"], rows, layout)
  for at in 0..=text.size {
    line = text[..at].count("\n") + 1
    expect read<OrderLine>("{text[..at]}{other.text}{text[at..]}") fails BadInput {
      message: "{other_break}, on line {line}",
    }
  }
}

test "no other character in a note ends its line or refuses the file" {
  var text = "model,quantity,note\n", count = 0
  for code in 0..0x3000 {
    character = "{Char.of(u32(code)) else panic("it's below the surrogates")}"
    if character is "\n" | "\r" or OtherBreak.all.any(other => other.text == character) { continue }
    text.add("A,1,\"{character.replace("\"", "\"\"")}\"\n")
    count += 1
  }

  expect totals(text) == ["{count} A"]
}
