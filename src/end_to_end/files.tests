// Files in other layouts and encodings, and files that are damaged.
import server/scenarios { CommandResult, run_command, write_file }
import ../lists
import ../main { catalogue, order, refusal, usual, warning, with_files }
import ../messages { cut_short, line_break, other_break }
import ../nests { Rules }
import ../orders { read_catalogue, read_order }
import ../packing
import ../samples { catalogue_header }

fn damaged(original: [u8], position: u16, new_byte: u8?) -> Text {
  var bytes = copy original
  index = Int(position) % bytes.size
  if new_byte is some(byte) { bytes[index] = byte } else { bytes.truncate(index) }
  bytes.utf8_lossy()
}

test "an order may come from a spreadsheet, and its lines for one model add up" with scenarios {
  lines: List<Text> = [
    "\u{feff}Quantity;Note;MODEL",
    `2;"red; glazed";VASO-30`,
    ";;",
    "1;;VASO-40",
    "0;;CONCA-60",
    "3;terrace;VASO-30",
  ]
  stdout = """
    PALLET LIST
    1 x VASO-40[VASO-30[VASO-30[VASO-30]]] 492mm 16600g
    1 x VASO-30[VASO-30] 350mm 6400g
    TOTAL 2 nests 6 pots

    """
  with_files(() => {
    write_file("order", lines.join("\r\n") + "\r\n")
    expect run_command(usual) == CommandResult { stdout }
  })
}

test "a quoted cell on one line may hold separators and doubled quotes" with scenarios {
  lines: List<Text> = [
    "model,quantity,note",
    `VASO-50,1,"terrace, north side"`,
    `VASO-30,1,"the 12"" one"`,
    `VASO-40,2,""""`,
    "VASO-20,1,",
  ]
  stdout = """
    PALLET LIST
    1 x VASO-50[VASO-40[VASO-40[VASO-30]]] 528mm 29700g
    1 x VASO-20 180mm 1100g
    TOTAL 2 nests 5 pots

    """
  with_files(() => {
    write_file("order", lines.join("\r\n") + "\r\n")
    expect run_command(usual) == CommandResult { stdout }
  })
}

test "a column that isn't used may be in Latin-1" with scenarios {
  with_files(() => {
    write_file("order", concat(["model;quantity;citt", [0xe0], "\nVASO-20;1;Forl", [0xec], "\n"]))
    expect run_command(usual).stdout.contains("\n1 x VASO-20 180mm 1100g\n")
  })
}

test "the byte 0x85 isn't a line break in a UTF-8 Å, or as a Windows-1252 ellipsis" with scenarios {
  stdout = "PALLET LIST\n1 x VASO-20[VASO-20] 259mm 2200g\nTOTAL 1 nests 2 pots\n"
  with_files(() => {
    write_file("order", concat(["model,quantity,note\nVASO-20,1,Åre\nVASO-20,1,red", [0x85], "\n"]))
    expect run_command(usual) == CommandResult { stdout }
  })
}

test "the lone byte 0x85 is text even in a header, so lines that end in it are read as one"
    with scenarios {
  stdout = "PALLET LIST\nTOTAL 0 nests 0 pots\n"
  latin_1 = concat(["model,quantity,note", [0x85], "VASO-20,2,a", [0x85]])
  with_files(() => {
    write_file("order", latin_1)
    expect run_command(usual) == CommandResult { stdout, stderr: warning("order", cut_short) }

    write_file("order", concat([latin_1, "\n"]))
    expect run_command(usual) == CommandResult { stdout }
  })
}

test "ditto marks in an order don't swallow its lines" with scenarios {
  with_files(() => {
    write_file(
      "order",
      """
        model,quantity,note
        VASO-50,1,for the terrace
        VASO-30,1,"
        VASO-40,2,"
        VASO-20,1,

        """,
    )
    expect run_command(usual) == refusal(2, "order: {line_break}, on line 3")
  })
}

test "ditto marks in a catalogue don't give a pot another's measures" with scenarios {
  with_files(() => {
    write_file(
      "catalogue",
      """
        model,finish,height_mm,base_mm,top_mm,rim_width_mm,rim_height_mm,wall_mm,weight_g
        CONCA-60,natural,450,340,600,40,45,20,19000
        VASO-50,",430,280,500,30,40,16,12500
        VASO-20,",180,105,200,14,20,8,1100

        """,
    )
    write_file("order", "model,quantity\nVASO-50,4\n")
    expect run_command(usual) == refusal(2, "catalogue: {line_break}, on line 3")
  })
}

test "an order with other line endings isn't taken for an empty one" with scenarios {
  ending = each("\u{2028}", "\u{85}", "\u{2029}", "\u{b}", "\u{c}")
  with_files(() => {
    write_file("order", "model,quantity,note{ending}VASO-20,2,a{ending}")
    expect run_command(usual) == refusal(2, "order: {other_break}, on line 1")
  })
}

test "a catalogue is refused for another line break too, before any other mistake" with scenarios {
  ending = each("\u{2028}", "\u{85}", "\u{2029}", "\u{b}", "\u{c}")
  with_files(() => {
    // The byte before it is a Latin-1 letter, which would begin a longer character in UTF-8.
    write_file("catalogue", concat([catalogue_header, "\nVASO-20,180\n", [0xe2], ending, "\n"]))
    expect run_command(usual) == refusal(2, "catalogue: {other_break}, on line 3")
  })
}

test "damaged input is refused, or else gives a list that passes its check" (
  position: u16,
  new_byte: u8?,
  in_order: Bool,
) {
  catalogue_text = if in_order {
    catalogue.utf8_lossy()
  } else {
    damaged(catalogue, position, new_byte)
  }

  order_text = if in_order { damaged(order, position, new_byte) } else { order.utf8_lossy() }
  wanted = read_order(order_text, read_catalogue(catalogue_text)) catch _ { return }
  batches = packing.pack(wanted, Rules { padding: 10, lifting_grams: 30_000 }) catch _ { return }
  expect lists.checked_list(wanted, batches).ends_with(" pots\n")
}
