import ./messages { cut_short, thousands }
import ./orders { OrderLine }
import ./pots { Pot }
import ./samples { catalogue_header }
import ./sheets { Layout, Styled, laid_out }

fn warnings<T: csv.Csv + Owned>(text: Str) -> List<Text> {
  sheets.read<T>(text).warnings.map(warning => warning.message())
}

test "one to three digits, and then exactly three, may be one number" {
  cells = each("1,000", "0,999", "12,500", "999,123", "007,007", " 1 , 000 ", `"1","000"`)
  expect warnings<OrderLine>("model,quantity,note\nA,{cells}\n") == [thousands(2)]
}

test "no other pair of cells is taken for one number" {
  cells = each("1000,000", "+1,000", "1,", "1,00", "1,0000", "1,+00", "1,00a", `1,"000,000"`)
  expect warnings<OrderLine>("model,quantity,note\nA,{cells}\n").is_empty()
}

test "a thousands comma is only looked for straight after a quantity or a weight" {
  expect warnings<OrderLine>("model,note,quantity\nA,1,100\n100,100,1\n").is_empty()
  expect warnings<OrderLine>("model,quantity,note,price\nA,1,2,000\n").is_empty()
  expect warnings<OrderLine>("quantity,model\n1,100\n") == [thousands(2)]
  expect warnings<OrderLine>("model,weight_g,quantity,note\nA,12,500,3\n") == [thousands(2)]
  expect warnings<Pot>("{catalogue_header},belly_mm\nA,300,200,370,25,30,12,900,421\n")
    == [thousands(2)]
}

test "the rows that may have a thousands comma are found in any layout, if it has commas" (
  rows: List<Styled<(u16, u16)>>,
  layout: Layout,
) {
  // The two cells go in as one column, so that they stay side by side.
  mark = layout.mark.text
  pairs = rows.map(row => row.with_cells(["A", "{row.value.0}{mark}{row.value.1}"]))
  (text, starts) = laid_out(["model", "quantity{mark}next"], pairs, layout)

  var expected = List<Text>()
  for at, row in rows {
    (quantity, next) = row.value
    if mark == "," and quantity < 1000 and 100 <= next < 1000 {
      expected.push(thousands(starts[at]))
    }
  }

  if not layout.ends { expected.push(cut_short) }

  expect warnings<OrderLine>(text) == expected
}
