import ./messages { bad_measure, too_narrow }
import ./orders { Catalogue, read_catalogue, read_order }
import ./samples { catalogue_header }

// The catalogue has a planter with a top of 370 mm, and a jar with a base of 260 and a top of 250.
fn with_bellies(columns: Str, planter: Str, jar: Str) -> Catalogue {
  rows = "A,300,200,370,25,30,12,5000{planter}\nJ,350,260,250,20,25,12,6500{jar}\n"
  read_catalogue("{catalogue_header}{columns}\n{rows}")
}

fn widths(known: Catalogue, planters: Int = 1, jars: Int = 1) -> List<Text> {
  wanted = read_order("model,quantity\nA,{planters}\nJ,{jars}\n", known)
  check(wanted)
  check_jars(wanted)
  wanted.keys().filter(each => wanted[each] > 0).map(each => "{each.model} {each.width()}")
}

test "a jar is as wide as its belly, and any other pot as its rim" {
  expect widths(with_bellies(",belly_mm", ",", ",421")) == ["A 370", "J 421"]
  expect widths(with_bellies(",note, Belly_MM ", ",red,370", ",red, 260 ")) == ["A 370", "J 260"]
}

test "a missing column, or a cell with no digit from 1 to 9, gives no belly" {
  cell = each("", " ", `""`, "0", "000", "0.0", "-0", "0 mm", "n/a", "-")
  for known in [with_bellies("", "", ""), with_bellies(",belly_mm", ",{cell}", ",{cell}")] {
    expect widths(known, jars: 0) == ["A 370"]
    expect widths(known) fails BadInput { message: "J is a jar, and a plan needs its belly_mm" }
  }
}

table BadBelly | planter: Str | jar: Str | problem: Str {
  unit         | "70 cm"      | "421mm"  | bad_measure
  negative     | "-700"       | "-421"   | bad_measure
  huge         | "100001"     | "100001" | bad_measure
  just_under   | "369"        | "259"    | too_narrow
  under_both   | "1"          | "249"    | too_narrow
}

test "a bad belly is refused, but only for a pot that's ordered" {
  bad = each(BadBelly.all)
  known = with_bellies(",belly_mm", ",{bad.planter}", ",{bad.jar}")
  expect widths(known, jars: 0) fails BadInput { message: "the belly_mm of A {bad.problem}" }
  expect widths(known, planters: 0) fails BadInput { message: "the belly_mm of J {bad.problem}" }
  expect widths(known, planters: 0, jars: 0).is_empty()
}

test "two columns of bellies refuse the catalogue, even if it has no pots" {
  rows = each("", "A,300,200,370,25,30,12,5000,,\n", "J,350,240,250,20,25,12,6500,421,421\n")
  expect read_catalogue("{catalogue_header},belly_mm, Belly_mm\n{rows}") fails BadInput {
    message: "the header has two columns named belly_mm",
  }
}

test "a belly is written like any other measure" {
  cell =
    each("421", "+421", "0421", `" 421"`, "421.0", "4e2", "4_21", "421mm", "0", "-421", "100000")
  text = "{catalogue_header},belly_mm\nJ,{cell},240,220,20,25,12,6500,{cell}\n"
  belly = read_catalogue(text.replace("J,{cell}", "J,350"))["J"].belly
  expect (if belly is :stated(width) { some(width) } else { none })
    == (read_catalogue(text).get("J").map(jar => jar.height) catch _ { none })
}

test "bellies are found by the catalogue's separator, whatever other columns are called" {
  text = catalogue_header.replace(",", ";")
    + ";belly_mm;a,model,belly_mm\nJ;350;240;220;20;25;12;6500;421;a,J,999\n"
  expect read_catalogue(text)["J"].belly == :stated(421)
}
