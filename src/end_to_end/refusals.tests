// Orders and catalogues that are refused, and lists that fail their check.
import server/scenarios { CommandResult, run_command, write_file }
import ../main { refusal, usual, with_files }
import ../old_module { OldModule }
import ../samples { catalogue_header }

table SmallPallet | options: Str                         | adjective: Str {
  narrow          | "--pallet 800x599x1800 --load 600"   | "wide"
  short           | "--pallet 599x800x1800 --load 600"   | "wide"
  low             | "--pallet 600x600x449 --load 600"    | "tall"
  weak            | "--pallet 600x600x450 --load 18.999" | "heavy"
}

test "a refusal says why, and prints no list" with scenarios {
  with_files(() => {
    expect run_command("catalogue order --padding 10 --lift 18.5")
      == refusal(1, "one CONCA-60 weighs 19000 g, which is over the 18500 g that may be lifted")
    expect run_command("catalogue order --padding 10")
      == refusal(2, "--lift is needed (see --help)")
    expect run_command("catalogue order --padding=-1 --lift 30")
      == refusal(2, "--padding: must be from 0 to 100,000 mm (see --help)")
    expect run_command("catalogue x --padding 10 --lift 30")
      == refusal(2, "\"x\": no such file or folder")
    expect run_command("order catalogue --padding 10 --lift 30")
      == refusal(2, "order: the header has no column named height_mm")
  })
}

test "a pot that's a gram too heavy refuses the whole order" with scenarios {
  with_files(() => {
    write_file("order", "model,quantity\nVASO-20,4\nCONCA-60,1\n")
    expect run_command("catalogue order --padding 10 --lift 18.999")
      == refusal(1, "one CONCA-60 weighs 19000 g, which is over the 18999 g that may be lifted")
  })
}

test "a model's code has to match the catalogue's, case included" with scenarios {
  with_files(() => {
    write_file("order", "model,quantity\nVASO-20,1\nvaso-30,2\n")
    expect run_command(usual) == refusal(2, "order: vaso-30 isn't in the catalogue, on line 3")
  })
}

test "a pot with no mouth refuses the catalogue, even if it isn't ordered" with scenarios {
  models = "VASO-20,180,105,200,14,20,8,1100\nTAPPO-10,200,150,100,50,20,10,1500\n"
  with_files(() => {
    write_file("catalogue", "{catalogue_header}\n{models}")
    write_file("order", "model,quantity\nVASO-20,1\n")
    expect run_command(usual)
      == refusal(2, "catalogue: the rim is too wide to leave a mouth, on line 3")
  })
}

test "a pot that doesn't fit on an empty pallet is refused, unless none is ordered" with scenarios {
  small = each(SmallPallet.all)
  with_files(() => {
    write_file("order", "model,quantity\nCONCA-60,1\nVASO-20,1\n")
    expect run_command("{usual} {small.options}")
      == refusal(1, "one CONCA-60 is too {small.adjective} for an empty pallet")

    write_file("order", "model,quantity\nCONCA-60,0\n")
    expect run_command("{usual} {small.options}")
      == CommandResult { stdout: "SHIPMENT 0 pallets 0 nests 0 pots\n" }
  })
}

test "a pot may meet every limit exactly, but still has to be lifted" with scenarios {
  options = "--padding 10 --pallet 600x600x450 --load 19"
  with_files(() => {
    write_file("order", "model,quantity\nCONCA-60,2\n")
    expect run_command("catalogue order {options} --lift 19").stdout
      .starts_with("2 x PALLET 450mm 19000g\nLAYER 0mm\n300,300 CONCA-60\nPALLET LIST\n")
    expect run_command("catalogue order {options} --lift 18.5")
      == refusal(1, "one CONCA-60 weighs 19000 g, which is over the 18500 g that may be lifted")
  })
}

test "a list that fails its check isn't printed" with scenarios {
  OldModule.read.answer_next([])
  with_files(() => {
    expect run_command(usual)
      == refusal(4, "the old reader didn't find the planned nests and the ordered pots in the list")
  })
}

test "a plan with a list that fails its check isn't printed" with scenarios {
  OldModule.read.answer_next([])
  problem = "the old reader didn't find the planned nests and the ordered pots in a pallet's list"
  with_files(() => {
    expect run_command("{usual} --pallet 1200x800x500 --load 600") == refusal(4, problem)
  })
}
