import random
import ./messages { bad_measure, cut_short, line_break, other_break, thousands, too_narrow }
import ./samples { Sketch, catalogue_header, pot }

fn catalogue() -> Catalogue {
  read_catalogue("{catalogue_header}\nA,300,200,370,25,30,12,5000\nB,100,60,100,20,20,10,1000\n")
}

fn order(text: Str) -> List<Text> {
  read_order(text, catalogue()).map((each, quantity) => "{quantity} {each.model}")
}

test "each column goes to its own measure" {
  expect catalogue().values() == [
    Pot {
      model: "A",
      height: 300,
      base: 200,
      top: 370,
      rim_width: 25,
      rim_height: 30,
      wall: 12,
      grams: 5000,
    },
    pot("B", height: 100, base: 60, top: 100),
  ]
}

test "lines for the same model add up" {
  expect order("model,quantity\nA,2\nB,0\nA,3\n") == ["5 A", "0 B"]
  expect order("model,quantity\n").is_empty()
}

// The real limit takes 72 million lines to reach, and used to end in a panic.
test "lines that add up to too many of a model are refused" {
  text = "model,quantity\nA,6\nB,10\nA,4\n"
  expect read_order(text, catalogue(), most_of_a_model: 10).values() == [10, 10]
  expect read_order(text + "A,1\n", catalogue(), most_of_a_model: 10) fails BadInput {
    message: "there are too many of A to count, on line 5",
  }
}

test "an order may come from a spreadsheet" {
  expect order("\u{feff}Quantity; Note; Model\r\n2;\"red; glazed\"; A\r\n;;\r\n\r\n1;;B")
    == ["2 A", "1 B"]
}

table BadPot | row: Str                   | message: Str {
  bracket    | "B[,100,60,100,20,20,10,1" | "model: must be made of A-Z, a-z, 0-9 and . _ / -"
  flat       | "B,0,60,100,20,20,10,1"    | "height_mm: must be from 1 to 100,000 mm"
  weightless | "B,100,60,100,20,20,10,0"  | "weight_g: must be from 1 to 1,000,000,000 g"
  solid      | "B,100,20,100,20,20,10,1"  | "the wall is too thick to leave any room inside"
  thin_rim   | "B,100,60,100,9,20,10,1"   | "the rim is narrower than the wall"
  high_rim   | "B,100,60,100,20,101,10,1" | "the rim is higher than the pot"
  no_mouth   | "B,100,60,40,20,20,10,1"   | "the rim is too wide to leave a mouth"
  overlapped | "B,100,60,39,20,20,10,1"   | "the rim is too wide to leave a mouth"
}

test "a catalogue with an impossible pot is refused" {
  bad = each(BadPot.all)
  expect read_catalogue("{catalogue_header}\n{bad.row}") fails BadInput {
    message: "{bad.message}, on line 2",
  }
}

test "a catalogue may have a jar, however small its mouth" {
  expect read_catalogue("{catalogue_header}\nB,100,60,{each(41, 79)},20,20,10,1")["B"].is_jar()
}

test "a catalogue can't list a model twice" {
  expect read_catalogue(
    "{catalogue_header}\nB,100,60,100,20,20,10,1\nB,200,60,100,20,20,10,1\n"
  ) fails BadInput { message: "B is listed again, on line 3" }
}

test "an order needs its header" {
  expect order(each("", "A,3\n")) fails BadInput { message: "the header has no column named model" }
}

test "a column that's used can't be there twice" {
  expect order("model,quantity, Quantity\nA,1,2\n") fails BadInput {
    message: "the header has two columns named quantity",
  }
}

test "empty rows and unused columns are ignored, whatever their shape" {
  expect order(" \n,\nnote,model,quantity,note\n  \nx,A,1,y\n,,,,,\n,A,2,\n") == ["3 A"]
}

test "two ditto marks with a tab between them aren't an empty row" {
  expect order("model\tquantity\nA\t1\n\"\t\"\n") fails BadInput {
    message: "a row has a different number of cells than the header, on line 3",
  }
}

test "an unused column may be full of another separator" {
  expect order("model,quantity,a;b;c;d\nA,3,a;b;c;d\n") == ["3 A"]
}

test "a row with only a note isn't empty, and a quantity has no thousands mark" {
  expect order("model,quantity,note\n,,urgent\n") fails BadInput { .. }
  expect order(each("model;quantity\nA;1,000\n", "model;quantity\nA;1.000\n")) fails BadInput {
    message: "quantity: must be a whole number, on line 2",
  }
}

table BadLine | row: Str  | message: Str {
  unknown     | "a,1"     | "a isn't in the catalogue"
  negative    | "A,-1"    | "quantity: must be from 0 to 1,000,000,000"
  blank       | "A,"      | "quantity: is empty, but must be a whole number"
  thousands   | "A,1.000" | "quantity: must be a whole number"
  extra       | "A,1,000" | "a row has a different number of cells than the header"
}

test "an order with a line that's unclear is refused" {
  bad = each(BadLine.all)
  expect order("model,quantity\nA,1\n\n{bad.row}\n") fails BadInput {
    message: "{bad.message}, on line 4",
  }
}

// The catalogue has a planter with a top of 370 mm, and a jar with a base of 260 and a top of 250.
fn with_bellies(columns: Str, planter: Str, jar: Str) -> Catalogue {
  rows = "A,300,200,370,25,30,12,5000{planter}\nJ,350,260,250,20,25,12,6500{jar}\n"
  read_catalogue("{catalogue_header}{columns}\n{rows}")
}

fn widths(known: Catalogue, planters: Int = 1, jars: Int = 1) -> List<Text> {
  wanted = read_order("model,quantity\nA,{planters}\nJ,{jars}\n", known)
  check_bellies(wanted)
  widths_of(wanted).map((each, width) => "{each.model} {width}")
}

test "a jar is as wide as its belly, and any other pot as its rim" {
  expect widths(with_bellies(",belly_mm", ",", ",421")) == ["A 370", "J 421"]
  expect widths(with_bellies(",note, Belly_MM ", ",red,370", ",red, 260 ")) == ["A 370", "J 260"]
}

test "a missing column, or a cell with no digit from 1 to 9, gives no belly" {
  cell = each("", " ", `""`, "0", "000", "0.0", "-0", "0 mm", "n/a", "-")
  for known in [with_bellies("", "", ""), with_bellies(",belly_mm", ",{cell}", ",{cell}")] {
    expect widths(known, jars: 0) == ["A 370"]
    expect widths(known) fails BadInput { message: "J is a jar, and a plan needs its belly_mm" }
  }
}

table BadBelly | planter: Str | jar: Str | problem: Str {
  unit         | "70 cm"      | "421mm"  | bad_measure
  negative     | "-700"       | "-421"   | bad_measure
  huge         | "100001"     | "100001" | bad_measure
  just_under   | "369"        | "259"    | too_narrow
  under_both   | "1"          | "249"    | too_narrow
}

test "a bad belly is refused, but only for a pot that's ordered" {
  bad = each(BadBelly.all)
  known = with_bellies(",belly_mm", ",{bad.planter}", ",{bad.jar}")
  expect widths(known, jars: 0) fails BadInput { message: "the belly_mm of A {bad.problem}" }
  expect widths(known, planters: 0) fails BadInput { message: "the belly_mm of J {bad.problem}" }
  expect widths(known, planters: 0, jars: 0).is_empty()
}

test "two columns of bellies refuse the catalogue, even if it has no pots" {
  rows = each("", "A,300,200,370,25,30,12,5000,,\n", "J,350,240,250,20,25,12,6500,421,421\n")
  expect read_catalogue("{catalogue_header},belly_mm, Belly_mm\n{rows}") fails BadInput {
    message: "the header has two columns named belly_mm",
  }
}

test "a belly is written like any other measure" {
  cell =
    each("421", "+421", "0421", `" 421"`, "421.0", "4e2", "4_21", "421mm", "0", "-421", "100000")
  text = "{catalogue_header},belly_mm\nJ,{cell},240,220,20,25,12,6500,{cell}\n"
  belly = read_catalogue(text.replace("J,{cell}", "J,350"))["J"].belly
  expect (if belly is :stated(width) { some(width) } else { none })
    == (read_catalogue(text).get("J").map(jar => jar.height) catch _ { none })
}

test "bellies are found by the catalogue's separator, whatever other columns are called" {
  text = catalogue_header.replace(",", ";")
    + ";belly_mm;a,model,belly_mm\nJ;350;240;220;20;25;12;6500;421;a,J,999\n"
  expect read_catalogue(text)["J"].belly == :stated(421)
}

// The proofs begin at the rows that read_rows returns, so these tests lay out a file in every way
// that NOTES.md allows, and expect each row back with its own line's number.
table Mark  | text: Str {
  comma     | ","
  semicolon | ";"
  tab       | "\t"
  bar       | "|"
}

type Note = blank | word | quoted
type Gap = no_gap | empty_line | empty_cells | spaces

data Layout { mark: Mark, seed: u8, shouts: Bool, notes: Int, crlf: Bool, ends: Bool, gap: Gap }
  where 0 <= notes <= 2

data Styled<T> { value: T, note: Note, gap: Gap, is_spaced: Bool }

fn Gap.text(self, layout: Layout, width: Int) -> Text {
  match self {
    :no_gap => ""
    :empty_line => "\n"
    :empty_cells => layout.mark.text.repeat(width - 1) + "\n"
    :spaces => "  \n"
  }
}

fn Note.text(self) -> Text {
  match self {
    :blank => ""
    :word => "red"
    :quoted => `"5"" deep, 7; 8|9"`
  }
}

// Returns the file, and the line on which each row starts.
fn laid_out(names: [Text], rows: [Styled<List<Text>>], layout: Layout) -> (Text, List<Int>) {
  var columns = List.filled_by(names.size + layout.notes, at => at)
  var rng = random.new(layout.seed)
  rng.shuffle(edit columns)

  headings = columns.map(at => if at < names.size { copy names[at] } else { "note" })
  heading = headings.join(layout.mark.text)
  var text = layout.gap.text(layout, columns.size), starts = List<Int>()
  text.add(if layout.shouts { heading.upper_ascii() } else { heading })
  for row in rows {
    text.add("\n" + row.gap.text(layout, columns.size))
    starts.push(text.count("\n") + 1)
    space = if row.is_spaced { " " } else { "" }
    cells = columns.map(at => {
      if at < names.size { "{space}{row.value[at]}{space}" } else { row.note.text() }
    })

    text.add(cells.join(layout.mark.text))
  }

  if layout.ends { text.add("\n") }
  (if layout.crlf { text.replace("\n", "\r\n") } else { text }, starts)
}

fn Styled.with_cells(self, take cells: List<Text>) -> Styled<List<Text>> {
  Styled { value: cells, note: @note, gap: @gap, is_spaced: @is_spaced }
}

test "every line of an order is read, however it's laid out" (
  lines: List<Styled<OrderLine>>,
  layout: Layout,
) {
  rows = lines.map(line => line.with_cells(["{line.value.model}", "{line.value.quantity}"]))
  (text, starts) = laid_out(["model", "quantity"], rows, layout)
  found = read_rows<OrderLine>(text)
  expect found.map(row => row.1) == lines.map(line => line.value)
  expect found.map(row => row.0) == starts
}

test "every measure of a pot is read, however it's laid out" (
  sketches: List<Styled<(Sketch, pots.Belly)>>,
  layout: Layout,
  has_bellies: Bool,
) {
  var names = catalogue_header.split(',').map(name => "{name}")
  if has_bellies { names.push("belly_mm") }
  made = sketches.map(sketch => {
    Pot { ..sketch.value.0.pot("P"), belly: if has_bellies { sketch.value.1 } else { :unstated } }
  })

  rows = List.filled_by(made.size, at => {
    each = made[at]
    measures: List<Int> = [
      each.height,
      each.base,
      each.top,
      each.rim_width,
      each.rim_height,
      each.wall,
      each.grams,
    ]
    sketches[at].with_cells(["P"] + measures.map(measure => "{measure}") + ["{each.belly}"])
  })

  (text, _) = laid_out(names, rows, layout)
  expect read_rows<Pot>(text).map(row => row.1) == made
}

// What a person might type in a column that isn't used, with no thought for CSV.
table Scrawl | text: Str {
  nothing    | ""
  word       | "red"
  ditto      | `"`
  two_dittos | `""`
  opening    | `"red`
  inches     | `12"`
  quoted     | `"red"`
}

test "whatever the notes say, each line is read as its own row or the file is refused" (
  notes: List<Scrawl>,
  notes_come_first: Bool,
  mark: Mark,
) {
  var text = if notes_come_first { "note,model,quantity\n" } else { "model,quantity,note\n" }
  var expected = List<Text>()
  for at, note in notes {
    text.add(if notes_come_first { "{note.text},P{at},{at}\n" } else { "P{at},{at},{note.text}\n" })
    expected.push("line {at + 2} has {at} P{at}")

    found = read_rows<OrderLine>(text.replace(",", mark.text)) catch _ { continue }
    expect found.map(((line, item)) => "line {line} has {item.quantity} {item.model}") == expected
  }
}

table BrokenCell | text: Str {
  two_lines      | "\"red\nA,9\""
  only_a_break   | "\"\n\""
  after_quotes   | "\"5\"\"\n\n\""
  quoted_cr      | "\"red\rglazed\""
  bare_cr        | "red\rglazed"
}

test "a line break in any cell refuses the file, at the line where its row begins" (
  lines: List<Styled<OrderLine>>,
  layout: Layout,
  broken: BrokenCell,
  row_choice: u8,
  column_choice: u8,
) {
  var names: List<Text> = ["model", "quantity", "remark"]
  var rows = lines.map(line => line.with_cells(["{line.value.model}", "{line.value.quantity}", ""]))
  row = Int(row_choice) % (rows.size + 1)  // The header is row 0.
  column = Int(column_choice) % names.size
  if row == 0 {
    names[column] = broken.text
  } else {
    rows[row - 1].value[column] = broken.text
    rows[row - 1].is_spaced = false  // A space before a quote would be another mistake.
  }

  (text, starts) = laid_out(names, rows, layout)
  line = if row > 0 { starts[row - 1] } else if layout.gap is :no_gap { 1 } else { 2 }
  expect read_rows<OrderLine>(text) fails BadInput { message: "{line_break}, on line {line}" }
}

test "a row that's empty but for a line break is refused too" {
  row = each("\"\n\"", "\"\r\",", " \r ", "\r\r")
  expect order("model,quantity\n{row}\nA,1\n") fails BadInput { message: "{line_break}, on line 2" }
  expect order("{row}\nmodel,quantity\nA,1\n") fails BadInput { message: "{line_break}, on line 1" }
}

test "a ditto mark is reported on its own line, whatever comes after it" {
  rest = each("", "\n", "\nB,2,\n", "\nB,2,\"red\"\n", "\r\nB,2,\"\r\nB,3,\"\r\n")
  expect order("model,quantity,note\nA,1,\"{rest}") fails BadInput {
    message: "{line_break}, on line 2",
  }
}

test "one to three digits, and then exactly three, may be one number" {
  cells = each("1,000", "0,999", "12,500", "999,123", "007,007", " 1 , 000 ", `"1","000"`)
  expect warnings<OrderLine>("model,quantity,note\nA,{cells}\n") == [thousands(2)]
}

test "no other pair of cells is taken for one number" {
  cells = each("1000,000", "+1,000", "1,", "1,00", "1,0000", "1,+00", "1,00a", `1,"000,000"`)
  expect warnings<OrderLine>("model,quantity,note\nA,{cells}\n").is_empty()
}

test "a thousands comma is only looked for straight after a quantity or a weight" {
  expect warnings<OrderLine>("model,note,quantity\nA,1,100\n100,100,1\n").is_empty()
  expect warnings<OrderLine>("model,quantity,note,price\nA,1,2,000\n").is_empty()
  expect warnings<OrderLine>("quantity,model\n1,100\n") == [thousands(2)]
  expect warnings<OrderLine>("model,weight_g,quantity,note\nA,12,500,3\n") == [thousands(2)]
  expect warnings<Pot>("{catalogue_header},belly_mm\nA,300,200,370,25,30,12,900,421\n")
    == [thousands(2)]
}

test "the rows that may have a thousands comma are found in any layout, if it has commas" (
  rows: List<Styled<(u16, u16)>>,
  layout: Layout,
) {
  // The two cells go in as one column, so that they stay side by side.
  mark = layout.mark.text
  pairs = rows.map(row => row.with_cells(["A", "{row.value.0}{mark}{row.value.1}"]))
  (text, starts) = laid_out(["model", "quantity{mark}next"], pairs, layout)

  var expected = List<Text>()
  for at, row in rows {
    (quantity, next) = row.value
    if mark == "," and quantity < 1000 and 100 <= next < 1000 {
      expected.push(thousands(starts[at]))
    }
  }

  if not layout.ends { expected.push(cut_short) }

  expect warnings<OrderLine>(text) == expected
}

// Besides LF and CR, these are all the characters that Unicode says must end a line.
table OtherBreak | text: Str {
  vertical_tab   | "\u{b}"
  form_feed      | "\u{c}"
  next_line      | "\u{85}"
  line           | "\u{2028}"
  paragraph      | "\u{2029}"
}

test "any other line break refuses a file at its line, wherever it is" (
  lines: List<Styled<OrderLine>>,
  layout: Layout,
  other: OtherBreak,
) {
  rows = lines.first_items(3)
    .map(line => line.with_cells(["{line.value.model}", "{line.value.quantity}"]))
  (text, _) = laid_out(["model", "quantity"], rows, layout)
  for at in 0..=text.size {
    line = text[..at].count("\n") + 1
    expect read_rows<OrderLine>("{text[..at]}{other.text}{text[at..]}") fails BadInput {
      message: "{other_break}, on line {line}",
    }
  }
}

test "no other character in a note ends its line or refuses the file" {
  var text = "model,quantity,note\n", count = 0
  for code in 0..0x3000 {
    character = "{Char.of(u32(code)) else panic("it's below the surrogates")}"
    if character is "\n" | "\r" or OtherBreak.all.any(other => other.text == character) { continue }
    text.add("A,1,\"{character.replace("\"", "\"\"")}\"\n")
    count += 1
  }

  expect order(text) == ["{count} A"]
}
