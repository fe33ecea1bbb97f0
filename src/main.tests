// These tests run the real main, and the real Python, on a simulated machine. The tests in
// end_to_end/ do too, a topic to a file, with the helpers that are here.
import server/scenarios { CommandResult, run_command, write_file }
import ./messages { cut_short, line_break, other_break, thousands }
import ./samples { catalogue_header }

pub const catalogue: [u8] = embed "../examples/catalogue.csv"
pub const order: [u8] = embed "../examples/order.csv"

pub const usual = "catalogue order --padding 10 --lift 30"
pub const euro_pallet = "--pallet 1200x800x1800 --load 600"

// ORCIO-35 and ORCIO-90 are jars, and only the first has a belly.
pub const jar_catalogue = """
  {catalogue_header},belly_mm
  VASO-40,350,220,400,25,35,14,7000,
  VASO-20,180,105,200,14,20,8,1100,n/a
  ORCIO-35,350,240,220,20,25,12,6500,421
  ORCIO-90,900,400,380,40,45,25,62000,

  """

// The machine starts with the example files, named "catalogue" and "order".
pub fn with_files(scene: fn()) {
  scenarios.run(main, autostart: false, () => {
    write_file("catalogue", catalogue)
    write_file("order", order)
    scene()
  })
}

pub fn refusal(exit_code: u8, message: Str) -> CommandResult {
  CommandResult { exit_code, stderr: "nestpots: {message}\n" }
}

pub fn warning(file: Str, message: Str) -> Text { "nestpots: warning: {file}: {message}\n" }

test "the example in README.md" with scenarios {
  stdout = """
    PALLET LIST
    2 x CONCA-60[VASO-40[CIOTOLA-35[VASO-20]]] 470mm 29700g
    1 x CONCA-60[VASO-40[VASO-30]] 450mm 29200g
    1 x VASO-50[VASO-50[VASO-30[VASO-20]]] 547mm 29300g
    1 x VASO-40[VASO-40[VASO-30[VASO-30]]] 509mm 20400g
    1 x CILINDRO-30[VASO-30[VASO-30[VASO-20]]] 509mm 13500g
    1 x CILINDRO-30[VASO-20[VASO-20[VASO-20]]] 360mm 9300g
    1 x CILINDRO-30[VASO-20[VASO-20]] 320mm 8200g
    TOTAL 8 nests 30 pots

    """
  with_files(() => {
    expect run_command(usual) == CommandResult { stdout }
    expect run_command("{usual} --straw 0") == CommandResult { stdout }
  })
}

table Variation     | options: Str                 | nests: Str {
  just_light_enough | "--padding 10 --lift 10.2"   | "1 x VASO-40[VASO-30] 350mm 10200g\nTOTAL 1"
  a_gram_too_heavy  | "--padding 10 --lift 10.199" | "1 x VASO-40 350mm 7000g\n1 x VASO-30 260mm 3200g\nTOTAL 2"
  thick_straw       | "--padding 90 --lift 30"     | "1 x VASO-40 350mm 7000g\n1 x VASO-30 260mm 3200g\nTOTAL 2"
}

test "the padding and the lifting weight decide what's nested" with scenarios {
  variation = each(Variation.all)
  with_files(() => {
    write_file("order", "model,quantity\nVASO-30,1\nVASO-40,1\n")
    expect run_command("catalogue order {variation.options}")
      == CommandResult { stdout: "PALLET LIST\n{variation.nests} nests 2 pots\n" }
  })
}

test "a nest's height leaves room for all the straw under a pot in a shallow bowl" with scenarios {
  with_files(() => {
    // The bowl's wall is 25 mm up under the edge of the cup's base.
    models = "CIOTOLA-70,120,200,700,20,20,10,9000\nCOPPA,100,280,340,20,20,10,3000\n"
    write_file("catalogue", concat([catalogue, models]))
    write_file("order", "model,quantity\nCIOTOLA-70,1\nCOPPA,1\n")
    expect run_command("catalogue order --padding 20 --lift 30").stdout
      == "PALLET LIST\n1 x CIOTOLA-70[COPPA] 145mm 12000g\nTOTAL 1 nests 2 pots\n"
  })
}

test "identical pots need only be a quarter inside" with scenarios {
  with_files(() => {
    write_file("order", "model,quantity\nVASO-20,100\n")
    expect run_command("catalogue order --padding 13 --lift 30") == CommandResult {
      stdout: """
        PALLET LIST
        25 x VASO-20[VASO-20[VASO-20[VASO-20]]] 456mm 4400g
        TOTAL 25 nests 100 pots

        """,
    }

    write_file("order", "model,quantity\nVASO-30,2\nVASO-20,3\n")
    expect run_command("catalogue order --padding 24 --lift 30") == CommandResult {
      stdout: """
        PALLET LIST
        1 x VASO-30[VASO-30[VASO-20]] 410mm 7500g
        2 x VASO-20 180mm 1100g
        TOTAL 3 nests 5 pots

        """,
    }
  })
}

test "exactly a quarter will do, but not for another model with the same measures" with scenarios {
  models = "VASO-20,180,105,200,14,20,8,1100\nVASO-20R,180,105,200,14,20,8,1100\n"
  stdout = """
    PALLET LIST
    1 x VASO-20[VASO-20[VASO-20[VASO-20]]] 585mm 4400g
    1 x VASO-20 180mm 1100g
    1 x VASO-20R 180mm 1100g
    TOTAL 3 nests 6 pots

    """
  with_files(() => {
    write_file("catalogue", "{catalogue_header}\n{models}")
    write_file("order", "model,quantity\nVASO-20,5\nVASO-20R,1\n")
    expect run_command("catalogue order --padding 23 --lift 30") == CommandResult { stdout }
  })
}

test "a column that isn't used may be in Latin-1" with scenarios {
  with_files(() => {
    write_file("order", concat(["model;quantity;citt", [0xe0], "\nVASO-20;1;Forl", [0xec], "\n"]))
    expect run_command(usual).stdout.contains("\n1 x VASO-20 180mm 1100g\n")
  })
}

test "ditto marks in an order don't swallow its lines" with scenarios {
  with_files(() => {
    write_file(
      "order",
      """
        model,quantity,note
        VASO-50,1,for the terrace
        VASO-30,1,"
        VASO-40,2,"
        VASO-20,1,

        """,
    )
    expect run_command(usual) == refusal(2, "order: {line_break}, on line 3")
  })
}

test "ditto marks in a catalogue don't give a pot another's measures" with scenarios {
  with_files(() => {
    write_file(
      "catalogue",
      """
        model,finish,height_mm,base_mm,top_mm,rim_width_mm,rim_height_mm,wall_mm,weight_g
        CONCA-60,natural,450,340,600,40,45,20,19000
        VASO-50,",430,280,500,30,40,16,12500
        VASO-20,",180,105,200,14,20,8,1100

        """,
    )
    write_file("order", "model,quantity\nVASO-50,4\n")
    expect run_command(usual) == refusal(2, "catalogue: {line_break}, on line 3")
  })
}

test "an order with other line endings isn't taken for an empty one" with scenarios {
  ending = each("\u{2028}", "\u{85}", "\u{2029}", "\u{b}", "\u{c}")
  with_files(() => {
    write_file("order", "model,quantity,note{ending}VASO-20,2,a{ending}")
    expect run_command(usual) == refusal(2, "order: {other_break}, on line 1")
  })
}

test "a catalogue is refused for another line break too, before any other mistake" with scenarios {
  ending = each("\u{2028}", "\u{85}", "\u{2029}", "\u{b}", "\u{c}")
  with_files(() => {
    // The byte before it is a Latin-1 letter, which would begin a longer character in UTF-8.
    write_file("catalogue", concat([catalogue_header, "\nVASO-20,180\n", [0xe2], ending, "\n"]))
    expect run_command(usual) == refusal(2, "catalogue: {other_break}, on line 3")
  })
}

test "the byte 0x85 isn't a line break in a UTF-8 Å, or as a Windows-1252 ellipsis" with scenarios {
  stdout = "PALLET LIST\n1 x VASO-20[VASO-20] 259mm 2200g\nTOTAL 1 nests 2 pots\n"
  with_files(() => {
    write_file("order", concat(["model,quantity,note\nVASO-20,1,Åre\nVASO-20,1,red", [0x85], "\n"]))
    expect run_command(usual) == CommandResult { stdout }
  })
}

test "a quoted cell on one line may hold separators and doubled quotes" with scenarios {
  lines: List<Text> = [
    "model,quantity,note",
    `VASO-50,1,"terrace, north side"`,
    `VASO-30,1,"the 12"" one"`,
    `VASO-40,2,""""`,
    "VASO-20,1,",
  ]
  stdout = """
    PALLET LIST
    1 x VASO-50[VASO-40[VASO-40[VASO-30]]] 528mm 29700g
    1 x VASO-20 180mm 1100g
    TOTAL 2 nests 5 pots

    """
  with_files(() => {
    write_file("order", lines.join("\r\n") + "\r\n")
    expect run_command(usual) == CommandResult { stdout }
  })
}

fn damaged(original: [u8], position: u16, new_byte: u8?) -> Text {
  var bytes = copy original
  index = Int(position) % bytes.size
  if new_byte is some(byte) { bytes[index] = byte } else { bytes.truncate(index) }
  bytes.utf8_lossy()
}

test "damaged input is refused, or else gives a list that passes its check" (
  position: u16,
  new_byte: u8?,
  in_order: Bool,
) {
  catalogue_text = if in_order {
    catalogue.utf8_lossy()
  } else {
    damaged(catalogue, position, new_byte)
  }

  order_text = if in_order { damaged(order, position, new_byte) } else { order.utf8_lossy() }
  wanted = orders.read_order(order_text, orders.read_catalogue(catalogue_text)) catch _ { return }
  batches = packing.pack(wanted, Rules { padding: 10, lifting_grams: 30_000 }) catch _ { return }
  expect lists.checked_list(wanted, batches).ends_with(" pots\n")
}

test "the plan in README.md" with scenarios {
  stdout = """
    1 x PALLET 1586mm 169300g
    LAYER 0mm
    300,300 CONCA-60[VASO-40[CIOTOLA-35[VASO-20]]]
    877,498 CONCA-60[VASO-40[CIOTOLA-35[VASO-20]]]
    LAYER 500mm
    300,300 CONCA-60[VASO-40[VASO-30]]
    802,549 VASO-50[VASO-50[VASO-30[VASO-20]]]
    897,150 CILINDRO-30[VASO-30[VASO-30[VASO-20]]]
    LAYER 1077mm
    200,200 VASO-40[VASO-40[VASO-30[VASO-30]]]
    150,557 CILINDRO-30[VASO-20[VASO-20[VASO-20]]]
    446,463 CILINDRO-30[VASO-20[VASO-20]]
    PALLET LIST
    2 x CONCA-60[VASO-40[CIOTOLA-35[VASO-20]]] 470mm 29700g
    1 x CONCA-60[VASO-40[VASO-30]] 450mm 29200g
    1 x VASO-50[VASO-50[VASO-30[VASO-20]]] 547mm 29300g
    1 x VASO-40[VASO-40[VASO-30[VASO-30]]] 509mm 20400g
    1 x CILINDRO-30[VASO-30[VASO-30[VASO-20]]] 509mm 13500g
    1 x CILINDRO-30[VASO-20[VASO-20[VASO-20]]] 360mm 9300g
    1 x CILINDRO-30[VASO-20[VASO-20]] 320mm 8200g
    TOTAL 8 nests 30 pots

    SHIPMENT 1 pallets 8 nests 30 pots

    """
  with_files(() => {
    command = "{usual} --pallet 1200x800x1800 --load 600"
    expect run_command(command) == CommandResult { stdout }
    expect run_command("{command} --straw 0") == CommandResult { stdout }
  })
}

test "identical pallets in a row share a block" with scenarios {
  stdout = """
    24999999 x PALLET 1372mm 280000g
    LAYER 0mm
    200,200 VASO-40[VASO-40[VASO-40[VASO-40]]]
    290,600 VASO-40[VASO-40[VASO-40[VASO-40]]]
    592,321 VASO-40[VASO-40[VASO-40[VASO-40]]]
    893,600 VASO-40[VASO-40[VASO-40[VASO-40]]]
    984,200 VASO-40[VASO-40[VASO-40[VASO-40]]]
    LAYER 701mm
    200,200 VASO-40[VASO-40[VASO-40[VASO-40]]]
    290,600 VASO-40[VASO-40[VASO-40[VASO-40]]]
    592,321 VASO-40[VASO-40[VASO-40[VASO-40]]]
    893,600 VASO-40[VASO-40[VASO-40[VASO-40]]]
    984,200 VASO-40[VASO-40[VASO-40[VASO-40]]]
    PALLET LIST
    10 x VASO-40[VASO-40[VASO-40[VASO-40]]] 671mm 28000g
    TOTAL 10 nests 40 pots

    1 x PALLET 1372mm 273000g
    LAYER 0mm
    200,200 VASO-40[VASO-40[VASO-40[VASO-40]]]
    290,600 VASO-40[VASO-40[VASO-40[VASO-40]]]
    592,321 VASO-40[VASO-40[VASO-40[VASO-40]]]
    893,600 VASO-40[VASO-40[VASO-40[VASO-40]]]
    984,200 VASO-40[VASO-40[VASO-40[VASO-40]]]
    LAYER 701mm
    200,200 VASO-40[VASO-40[VASO-40[VASO-40]]]
    290,600 VASO-40[VASO-40[VASO-40[VASO-40]]]
    592,321 VASO-40[VASO-40[VASO-40[VASO-40]]]
    893,600 VASO-40[VASO-40[VASO-40[VASO-40]]]
    984,200 VASO-40[VASO-40[VASO-40]]
    PALLET LIST
    9 x VASO-40[VASO-40[VASO-40[VASO-40]]] 671mm 28000g
    1 x VASO-40[VASO-40[VASO-40]] 564mm 21000g
    TOTAL 10 nests 39 pots

    SHIPMENT 25000000 pallets 250000000 nests 999999999 pots

    """
  with_files(() => {
    write_file("order", "model,quantity\nVASO-40,999999999\n")
    expect run_command("{usual} --pallet 1200x800x1400 --load 600") == CommandResult { stdout }
  })
}

test "a nest is no taller than the pallet allows" with scenarios {
  stdout = """
    1 x PALLET 364mm 9900g
    LAYER 0mm
    100,100 VASO-20[VASO-20[VASO-20]]
    100,313 VASO-20[VASO-20[VASO-20]]
    285,206 VASO-20[VASO-20[VASO-20]]
    PALLET LIST
    3 x VASO-20[VASO-20[VASO-20]] 364mm 3300g
    TOTAL 3 nests 9 pots

    1 x PALLET 364mm 5500g
    LAYER 0mm
    100,100 VASO-20[VASO-20[VASO-20]]
    100,313 VASO-20[VASO-20]
    PALLET LIST
    1 x VASO-20[VASO-20[VASO-20]] 364mm 3300g
    1 x VASO-20[VASO-20] 272mm 2200g
    TOTAL 2 nests 5 pots

    SHIPMENT 2 pallets 5 nests 14 pots

    """
  with_files(() => {
    write_file("order", "model,quantity\nVASO-20,14\n")
    expect run_command("catalogue order --padding 13 --lift 30 --pallet 413x413x364 --load 600")
      == CommandResult { stdout }
  })
}

test "a nest is no heavier than the pallet allows" with scenarios {
  stdout = """
    1 x PALLET 430mm 20200g
    LAYER 0mm
    250,250 VASO-50[VASO-20[VASO-20[VASO-20]]]
    100,578 VASO-20[VASO-20[VASO-20[VASO-20]]]
    PALLET LIST
    1 x VASO-50[VASO-20[VASO-20[VASO-20]]] 430mm 15800g
    1 x VASO-20[VASO-20[VASO-20[VASO-20]]] 417mm 4400g
    TOTAL 2 nests 8 pots

    1 x PALLET 430mm 15800g
    LAYER 0mm
    250,250 VASO-50[VASO-20[VASO-20[VASO-20]]]
    PALLET LIST
    1 x VASO-50[VASO-20[VASO-20[VASO-20]]] 430mm 15800g
    TOTAL 1 nests 4 pots

    SHIPMENT 2 pallets 3 nests 12 pots

    """
  with_files(() => {
    write_file("order", "model,quantity\nVASO-50,2\nVASO-20,10\n")
    expect run_command("{usual} --pallet 1200x800x1800 --load 20.2") == CommandResult { stdout }
  })
}

test "a catalogue that has lost its last three bytes is warned of" with scenarios {
  stdout = "PALLET LIST\n1 x CONCA-60[CILINDRO-30] 450mm 19060g\nTOTAL 1 nests 2 pots\n"
  with_files(() => {
    write_file("catalogue", catalogue[..catalogue.size - 3])
    write_file("order", "model,quantity\nCILINDRO-30,1\nCONCA-60,1\n")
    expect run_command("catalogue order --padding 10 --lift 20")
      == CommandResult { stdout, stderr: warning("catalogue", cut_short) }
  })
}

test "wherever a file is cut within a line, it's refused, or read as it stands with a warning"
    with scenarios {
  (file, whole) = each(
    (
      "catalogue",
      "{catalogue_header}\nVASO-30,260,160,300,20,28,11,3200\nVASO-20,180,105,200,14,20,8,1100\n",
    ),
    ("order", "model,quantity,note\nVASO-30,2,red\n  \nVASO-20,1,\n"),
    ("order", "model;quantity\nVASO-30;2\nVASO-20;12\n"),
  )
  ending = each("\n", "\r\n")
  command = each("{usual}", "{usual} {euro_pallet}")
  text = whole.replace("\n", ending)
  with_files(() => {
    write_file("order", "model,quantity\nVASO-30,2\n")
    for size in 1..text.size {
      kept = text[..size]
      if kept.ends_with("\n") { continue }

      write_file(file, kept + ending)
      ended = run_command(command)
      write_file(file, kept)
      expect run_command(command)
        == if ended.exit_code == 0 {
          CommandResult { stdout: ended.stdout, stderr: warning(file, cut_short) }
        } else {
          ended
        }
    }
  })
}

test "each file has its own warning, but a refusal has none" with scenarios {
  with_files(() => {
    write_file("catalogue", catalogue.trim())
    write_file("order", "model,quantity\nCONCA-60,1")
    expect run_command(usual).stderr
      == warning("catalogue", cut_short) + warning("order", cut_short)
    expect run_command("catalogue order --padding 10 --lift 18.5")
      == refusal(1, "one CONCA-60 weighs 19000 g, which is over the 18500 g that may be lifted")
  })
}

test "a thousands comma in a quantity is warned of" with scenarios {
  stdout = "PALLET LIST\n1 x VASO-20 180mm 1100g\nTOTAL 1 nests 1 pots\n"
  with_files(() => {
    write_file("order", "model,quantity,note\nVASO-20,1,000\n")
    expect run_command(usual) == CommandResult { stdout, stderr: warning("order", thousands(2)) }
  })
}

test "a thousands comma in a weight is warned of" with scenarios {
  stdout = "PALLET LIST\n1 x VASO-50[VASO-50[VASO-50[VASO-50]]] 781mm 48g\nTOTAL 1 nests 4 pots\n"
  with_files(() => {
    write_file("catalogue", "{catalogue_header},note\nVASO-50,430,280,500,30,40,16,12,500\n")
    write_file("order", "model,quantity\nVASO-50,4\n")
    expect run_command(usual)
      == CommandResult { stdout, stderr: warning("catalogue", thousands(2)) }
  })
}

type Typed = Int where 1 <= it <= 1_000_000_000

// A person types each number with its commas, and leaves off the empty cells that they push out.
test "every line where a number was typed with thousands commas is warned of, and no other" (
  numbers: List<Typed>,
  are_weights: Bool,
  is_plan: Bool,
) with scenarios {
  file = if are_weights { "catalogue" } else { "order" }
  heading = if are_weights { catalogue_header } else { "model,quantity" }
  var text = "{heading},note,colour,price\n", stderr = ""
  for at, number in numbers {
    typed = number.with_commas()
    start = if are_weights { "P{at},180,105,200,14,20,8" } else { "VASO-20" }
    text.add("{start},{typed}{",".repeat(3 - typed.count(","))}\n")
    if number >= 1000 { stderr.add(warning(file, thousands(at + 2))) }
  }

  with_files(() => {
    write_file("order", "model,quantity\n")
    write_file(file, text)
    ran = run_command(if is_plan { "{usual} {euro_pallet}" } else { "{usual}" })
    expect ran.exit_code == 0 and ran.stderr == stderr
  })
}
