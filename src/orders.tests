import ./messages { bad_measure, too_narrow }
import ./samples { catalogue_header, pot }

fn catalogue() -> Catalogue {
  read_catalogue("{catalogue_header}\nA,300,200,370,25,30,12,5000\nB,100,60,100,20,20,10,1000\n")
}

// Shows what an order comes to, as the quantity of each model.
pub fn totals(text: Str) -> List<Text> {
  read_order(text, catalogue()).map((each, quantity) => "{quantity} {each.model}")
}

test "each column goes to its own measure" {
  expect catalogue().values() == [
    Pot {
      model: "A",
      height: 300,
      base: 200,
      top: 370,
      rim_width: 25,
      rim_height: 30,
      wall: 12,
      grams: 5000,
    },
    pot("B", height: 100, base: 60, top: 100),
  ]
}

test "lines for the same model add up" {
  expect totals("model,quantity\nA,2\nB,0\nA,3\n") == ["5 A", "0 B"]
  expect totals("model,quantity\n").is_empty()
}

// The real limit takes 72 million lines to reach, and used to end in a panic.
test "lines that add up to too many of a model are refused" {
  text = "model,quantity\nA,6\nB,10\nA,4\n"
  expect read_order(text, catalogue(), most_of_a_model: 10).values() == [10, 10]
  expect read_order(text + "A,1\n", catalogue(), most_of_a_model: 10) fails BadInput {
    message: "there are too many of A to count, on line 5",
  }
}

table BadPot | row: Str                   | message: Str {
  bracket    | "B[,100,60,100,20,20,10,1" | "model: must be made of A-Z, a-z, 0-9 and . _ / -"
  flat       | "B,0,60,100,20,20,10,1"    | "height_mm: must be from 1 to 100,000 mm"
  weightless | "B,100,60,100,20,20,10,0"  | "weight_g: must be from 1 to 1,000,000,000 g"
  solid      | "B,100,20,100,20,20,10,1"  | "the wall is too thick to leave any room inside"
  thin_rim   | "B,100,60,100,9,20,10,1"   | "the rim is narrower than the wall"
  high_rim   | "B,100,60,100,20,101,10,1" | "the rim is higher than the pot"
  no_mouth   | "B,100,60,40,20,20,10,1"   | "the rim is too wide to leave a mouth"
  overlapped | "B,100,60,39,20,20,10,1"   | "the rim is too wide to leave a mouth"
}

test "a catalogue with an impossible pot is refused" {
  bad = each(BadPot.all)
  expect read_catalogue("{catalogue_header}\n{bad.row}") fails BadInput {
    message: "{bad.message}, on line 2",
  }
}

test "a catalogue may have a jar, however small its mouth" {
  expect read_catalogue("{catalogue_header}\nB,100,60,{each(41, 79)},20,20,10,1")["B"].is_jar()
}

test "a catalogue can't list a model twice" {
  expect read_catalogue(
    "{catalogue_header}\nB,100,60,100,20,20,10,1\nB,200,60,100,20,20,10,1\n"
  ) fails BadInput { message: "B is listed again, on line 3" }
}

test "a row with only a note isn't empty, and a quantity has no thousands mark" {
  expect totals("model,quantity,note\n,,urgent\n") fails BadInput { .. }
  expect totals(each("model;quantity\nA;1,000\n", "model;quantity\nA;1.000\n")) fails BadInput {
    message: "quantity: must be a whole number, on line 2",
  }
}

table BadLine | row: Str  | message: Str {
  unknown     | "a,1"     | "a isn't in the catalogue"
  negative    | "A,-1"    | "quantity: must be from 0 to 1,000,000,000"
  blank       | "A,"      | "quantity: is empty, but must be a whole number"
  thousands   | "A,1.000" | "quantity: must be a whole number"
  extra       | "A,1,000" | "a row has a different number of cells than the header"
}

test "an order with a line that's unclear is refused" {
  bad = each(BadLine.all)
  expect totals("model,quantity\nA,1\n\n{bad.row}\n") fails BadInput {
    message: "{bad.message}, on line 4",
  }
}

// The catalogue has a planter with a top of 370 mm, and a jar with a base of 260 and a top of 250.
fn with_bellies(columns: Str, planter: Str, jar: Str) -> Catalogue {
  rows = "A,300,200,370,25,30,12,5000{planter}\nJ,350,260,250,20,25,12,6500{jar}\n"
  read_catalogue("{catalogue_header}{columns}\n{rows}")
}

fn widths(known: Catalogue, planters: Int = 1, jars: Int = 1) -> List<Text> {
  wanted = read_order("model,quantity\nA,{planters}\nJ,{jars}\n", known)
  check_bellies(wanted)
  widths_of(wanted).map((each, width) => "{each.model} {width}")
}

test "a jar is as wide as its belly, and any other pot as its rim" {
  expect widths(with_bellies(",belly_mm", ",", ",421")) == ["A 370", "J 421"]
  expect widths(with_bellies(",note, Belly_MM ", ",red,370", ",red, 260 ")) == ["A 370", "J 260"]
}

test "a missing column, or a cell with no digit from 1 to 9, gives no belly" {
  cell = each("", " ", `""`, "0", "000", "0.0", "-0", "0 mm", "n/a", "-")
  for known in [with_bellies("", "", ""), with_bellies(",belly_mm", ",{cell}", ",{cell}")] {
    expect widths(known, jars: 0) == ["A 370"]
    expect widths(known) fails BadInput { message: "J is a jar, and a plan needs its belly_mm" }
  }
}

table BadBelly | planter: Str | jar: Str | problem: Str {
  unit         | "70 cm"      | "421mm"  | bad_measure
  negative     | "-700"       | "-421"   | bad_measure
  huge         | "100001"     | "100001" | bad_measure
  just_under   | "369"        | "259"    | too_narrow
  under_both   | "1"          | "249"    | too_narrow
}

test "a bad belly is refused, but only for a pot that's ordered" {
  bad = each(BadBelly.all)
  known = with_bellies(",belly_mm", ",{bad.planter}", ",{bad.jar}")
  expect widths(known, jars: 0) fails BadInput { message: "the belly_mm of A {bad.problem}" }
  expect widths(known, planters: 0) fails BadInput { message: "the belly_mm of J {bad.problem}" }
  expect widths(known, planters: 0, jars: 0).is_empty()
}

test "two columns of bellies refuse the catalogue, even if it has no pots" {
  rows = each("", "A,300,200,370,25,30,12,5000,,\n", "J,350,240,250,20,25,12,6500,421,421\n")
  expect read_catalogue("{catalogue_header},belly_mm, Belly_mm\n{rows}") fails BadInput {
    message: "the header has two columns named belly_mm",
  }
}

test "a belly is written like any other measure" {
  cell =
    each("421", "+421", "0421", `" 421"`, "421.0", "4e2", "4_21", "421mm", "0", "-421", "100000")
  text = "{catalogue_header},belly_mm\nJ,{cell},240,220,20,25,12,6500,{cell}\n"
  belly = read_catalogue(text.replace("J,{cell}", "J,350"))["J"].belly
  expect (if belly is :stated(width) { some(width) } else { none })
    == (read_catalogue(text).get("J").map(jar => jar.height) catch _ { none })
}

test "bellies are found by the catalogue's separator, whatever other columns are called" {
  text = catalogue_header.replace(",", ";")
    + ";belly_mm;a,model,belly_mm\nJ;350;240;220;20;25;12;6500;421;a,J,999\n"
  expect read_catalogue(text)["J"].belly == :stated(421)
}
