import ./samples { catalogue_header, pot }

pub fn read_catalogue(text: Str) -> Catalogue { build_catalogue(sheets.read<Pot>(text).rows) }

pub fn read_order(text: Str, known: Catalogue) -> Quantities {
  build_order(sheets.read<OrderLine>(text).rows, known)
}

fn catalogue() -> Catalogue {
  read_catalogue("{catalogue_header}\nA,300,200,370,25,30,12,5000\nB,100,60,100,20,20,10,1000\n")
}

// Shows what an order comes to, as the quantity of each model.
pub fn totals(text: Str) -> List<Text> {
  read_order(text, catalogue()).map((each, quantity) => "{quantity} {each.model}")
}

test "each column goes to its own measure" {
  expect catalogue().values() == [
    Pot {
      model: "A",
      height: 300,
      base: 200,
      top: 370,
      rim_width: 25,
      rim_height: 30,
      wall: 12,
      grams: 5000,
    },
    pot("B", height: 100, base: 60, top: 100),
  ]
}

test "lines for the same model add up" {
  expect totals("model,quantity\nA,2\nB,0\nA,3\n") == ["5 A", "0 B"]
  expect totals("model,quantity\n").is_empty()
}

// The real limit takes 72 million lines to reach.
test "lines that add up to too many of a model are refused" {
  text = "model,quantity\nA,6\nB,10\nA,4\n"
  lines = sheets.read<OrderLine>(text).rows
  expect build_order(lines, catalogue(), most_of_a_model: 10).values() == [10, 10]

  one_more = sheets.read<OrderLine>(text + "A,1\n").rows
  expect build_order(one_more, catalogue(), most_of_a_model: 10) fails BadInput {
    message: "there are too many of A to count, on line 5",
  }
}

table BadPot | row: Str                   | message: Str {
  bracket    | "B[,100,60,100,20,20,10,1" | "model: must be made of A-Z, a-z, 0-9 and . _ / -"
  flat       | "B,0,60,100,20,20,10,1"    | "height_mm: must be from 1 to 100,000 mm"
  weightless | "B,100,60,100,20,20,10,0"  | "weight_g: must be from 1 to 1,000,000,000 g"
  solid      | "B,100,20,100,20,20,10,1"  | "the wall is too thick to leave any room inside"
  thin_rim   | "B,100,60,100,9,20,10,1"   | "the rim is narrower than the wall"
  high_rim   | "B,100,60,100,20,101,10,1" | "the rim is higher than the pot"
  no_mouth   | "B,100,60,40,20,20,10,1"   | "the rim is too wide to leave a mouth"
  overlapped | "B,100,60,39,20,20,10,1"   | "the rim is too wide to leave a mouth"
}

test "a catalogue with an impossible pot is refused" {
  bad = each(BadPot.all)
  expect read_catalogue("{catalogue_header}\n{bad.row}") fails BadInput {
    message: "{bad.message}, on line 2",
  }
}

test "a catalogue may have a jar, however small its mouth" {
  expect read_catalogue("{catalogue_header}\nB,100,60,{each(41, 79)},20,20,10,1")["B"].is_jar()
}

test "a catalogue can't list a model twice" {
  expect read_catalogue(
    "{catalogue_header}\nB,100,60,100,20,20,10,1\nB,200,60,100,20,20,10,1\n"
  ) fails BadInput { message: "B is listed again, on line 3" }
}

test "a row with only a note isn't empty, and a quantity has no thousands mark" {
  expect totals("model,quantity,note\n,,urgent\n") fails BadInput { .. }
  expect totals(each("model;quantity\nA;1,000\n", "model;quantity\nA;1.000\n")) fails BadInput {
    message: "quantity: must be a whole number, on line 2",
  }
}

table BadLine | row: Str  | message: Str {
  unknown     | "a,1"     | "a isn't in the catalogue"
  negative    | "A,-1"    | "quantity: must be from 0 to 1,000,000,000"
  blank       | "A,"      | "quantity: is empty, but must be a whole number"
  thousands   | "A,1.000" | "quantity: must be a whole number"
  extra       | "A,1,000" | "a row has a different number of cells than the header"
}

test "an order with a line that's unclear is refused" {
  bad = each(BadLine.all)
  expect totals("model,quantity\nA,1\n\n{bad.row}\n") fails BadInput {
    message: "{bad.message}, on line 4",
  }
}
