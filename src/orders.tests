import ./samples { pot }

const header = "model,height_mm,base_mm,top_mm,rim_width_mm,rim_height_mm,wall_mm,weight_g\n"

fn catalogue() -> Catalogue {
  read_catalogue(header + "A,300,200,370,25,30,12,5000\nB,100,60,100,20,20,10,1000\n")
}

fn order(text: Str) -> List<Text> {
  read_order(text, catalogue()).map((each, quantity) => "{quantity} {each.model}")
}

test "each column goes to its own measure" {
  expect catalogue().values() == [
    Pot {
      model: "A",
      height: 300,
      base: 200,
      top: 370,
      rim_width: 25,
      rim_height: 30,
      wall: 12,
      grams: 5000,
    },
    pot("B", height: 100, base: 60, top: 100),
  ]
}

test "lines for the same model add up" {
  expect order("model,quantity\nA,2\nB,0\nA,3\n") == ["5 A", "0 B"]
  expect order("model,quantity\n").is_empty()
}

// The real limit takes 72 million lines to reach, and used to end in a panic.
test "lines that add up to too many of a model are refused" {
  text = "model,quantity\nA,6\nB,10\nA,4\n"
  expect read_order(text, catalogue(), most_of_a_model: 10).values() == [10, 10]
  expect read_order(text + "A,1\n", catalogue(), most_of_a_model: 10) fails BadInput {
    message: "there are too many of A to count, on line 5",
  }
}

test "an order may come from a spreadsheet" {
  expect order("\u{feff}Quantity; Note; Model\r\n2;\"red; glazed\"; A\r\n;;\r\n\r\n1;;B")
    == ["2 A", "1 B"]
}

table BadPot | row: Str                   | message: Str {
  bracket    | "B[,100,60,100,20,20,10,1" | "model: must be made of A-Z, a-z, 0-9 and . _ / -"
  flat       | "B,0,60,100,20,20,10,1"    | "height_mm: must be from 1 to 100,000 mm"
  weightless | "B,100,60,100,20,20,10,0"  | "weight_g: must be from 1 to 1,000,000,000 g"
  solid      | "B,100,20,100,20,20,10,1"  | "the wall is too thick to leave any room inside"
  thin_rim   | "B,100,60,100,9,20,10,1"   | "the rim is narrower than the wall"
  high_rim   | "B,100,60,100,20,101,10,1" | "the rim is higher than the pot"
  narrowing  | "B,100,60,79,20,20,10,1"   | "the pot is narrower at its mouth than at its base"
}

test "a catalogue with an impossible pot is refused" {
  bad = each(BadPot.all)
  expect read_catalogue(header + bad.row) fails BadInput { message: "{bad.message}, on line 2" }
}

test "a catalogue can't list a model twice" {
  expect read_catalogue(
    header + "B,100,60,100,20,20,10,1\nB,200,60,100,20,20,10,1\n"
  ) fails BadInput { message: "B is listed again, on line 3" }
}

test "an order needs its header" {
  expect order(each("", "A,3\n")) fails BadInput { message: "the header has no column named model" }
}

table BadLine | row: Str  | message: Str {
  unknown     | "a,1"     | "a isn't in the catalogue"
  negative    | "A,-1"    | "quantity: must be from 0 to 1,000,000,000"
  blank       | "A,"      | "quantity: is empty, but must be a whole number"
  thousands   | "A,1.000" | "quantity: must be a whole number"
  extra       | "A,1,000" | "a row has a different number of cells than the header"
}

test "an order with a line that's unclear is refused" {
  bad = each(BadLine.all)
  expect order("model,quantity\nA,1\n\n{bad.row}\n") fails BadInput {
    message: "{bad.message}, on line 4",
  }
}
