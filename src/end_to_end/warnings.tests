// The warnings on standard error.
import server/scenarios { CommandResult, run_command, write_file }
import ../main { catalogue, euro_pallet, refusal, usual, warning, with_files }
import ../messages { cut_short, thousands }
import ../samples { catalogue_header }

type Typed = Int where 1 <= it <= 1_000_000_000

test "a catalogue that has lost its last three bytes is warned of" with scenarios {
  stdout = "PALLET LIST\n1 x CONCA-60[CILINDRO-30] 450mm 19060g\nTOTAL 1 nests 2 pots\n"
  with_files(() => {
    write_file("catalogue", catalogue[..catalogue.size - 3])
    write_file("order", "model,quantity\nCILINDRO-30,1\nCONCA-60,1\n")
    expect run_command("catalogue order --padding 10 --lift 20")
      == CommandResult { stdout, stderr: warning("catalogue", cut_short) }
  })
}

test "wherever a file is cut within a line, it's refused, or read as it stands with a warning"
    with scenarios {
  (file, whole) = each(
    (
      "catalogue",
      "{catalogue_header}\nVASO-30,260,160,300,20,28,11,3200\nVASO-20,180,105,200,14,20,8,1100\n",
    ),
    ("order", "model,quantity,note\nVASO-30,2,red\n  \nVASO-20,1,\n"),
    ("order", "model;quantity\nVASO-30;2\nVASO-20;12\n"),
  )
  ending = each("\n", "\r\n")
  command = each("{usual}", "{usual} {euro_pallet}")
  text = whole.replace("\n", ending)
  with_files(() => {
    write_file("order", "model,quantity\nVASO-30,2\n")
    for size in 1..text.size {
      kept = text[..size]
      if kept.ends_with("\n") { continue }

      write_file(file, kept + ending)
      ended = run_command(command)
      write_file(file, kept)
      expect run_command(command)
        == if ended.exit_code == 0 {
          CommandResult { stdout: ended.stdout, stderr: warning(file, cut_short) }
        } else {
          ended
        }
    }
  })
}

test "each file has its own warning, but a refusal has none" with scenarios {
  with_files(() => {
    write_file("catalogue", catalogue.trim())
    write_file("order", "model,quantity\nCONCA-60,1")
    expect run_command(usual).stderr
      == warning("catalogue", cut_short) + warning("order", cut_short)
    expect run_command("catalogue order --padding 10 --lift 18.5")
      == refusal(1, "one CONCA-60 weighs 19000 g, which is over the 18500 g that may be lifted")
  })
}

test "a thousands comma in a quantity is warned of" with scenarios {
  stdout = "PALLET LIST\n1 x VASO-20 180mm 1100g\nTOTAL 1 nests 1 pots\n"
  with_files(() => {
    write_file("order", "model,quantity,note\nVASO-20,1,000\n")
    expect run_command(usual) == CommandResult { stdout, stderr: warning("order", thousands(2)) }
  })
}

test "a thousands comma in a weight is warned of" with scenarios {
  stdout = "PALLET LIST\n1 x VASO-50[VASO-50[VASO-50[VASO-50]]] 781mm 48g\nTOTAL 1 nests 4 pots\n"
  with_files(() => {
    write_file("catalogue", "{catalogue_header},note\nVASO-50,430,280,500,30,40,16,12,500\n")
    write_file("order", "model,quantity\nVASO-50,4\n")
    expect run_command(usual)
      == CommandResult { stdout, stderr: warning("catalogue", thousands(2)) }
  })
}

test "a good weight just before a belly of three digits is warned of too" with scenarios {
  stdout = """
    1 x PALLET 200mm 2700g
    LAYER 0mm
    131,131 ORCIOLO
    131,403 ORCIOLO
    188,669 ORCIOLO
    PALLET LIST
    3 x ORCIOLO 200mm 900g
    TOTAL 3 nests 3 pots

    SHIPMENT 1 pallets 3 nests 3 pots

    """
  with_files(() => {
    write_file("catalogue", "{catalogue_header},belly_mm\nORCIOLO,200,150,140,15,15,8,900,261\n")
    write_file("order", "model,quantity\nORCIOLO,3\n")
    expect run_command("{usual} {euro_pallet}")
      == CommandResult { stdout, stderr: warning("catalogue", thousands(2)) }
  })
}

// A person types each number with its commas, and leaves off the empty cells that they push out.
test "every line where a number was typed with thousands commas is warned of, and no other" (
  numbers: List<Typed>,
  are_weights: Bool,
  is_plan: Bool,
) with scenarios {
  file = if are_weights { "catalogue" } else { "order" }
  heading = if are_weights { catalogue_header } else { "model,quantity" }
  var text = "{heading},note,colour,price\n", stderr = ""
  for at, number in numbers {
    typed = number.with_commas()
    start = if are_weights { "P{at},180,105,200,14,20,8" } else { "VASO-20" }
    text.add("{start},{typed}{",".repeat(3 - typed.count(","))}\n")
    if number >= 1000 { stderr.add(warning(file, thousands(at + 2))) }
  }

  with_files(() => {
    write_file("order", "model,quantity\n")
    write_file(file, text)
    ran = run_command(if is_plan { "{usual} {euro_pallet}" } else { "{usual}" })
    expect ran.exit_code == 0 and ran.stderr == stderr
  })
}
