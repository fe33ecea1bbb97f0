// Jars, and the bellies that the catalogue gives.
import server/scenarios { CommandResult, run_command, write_file }
import ../main { catalogue, euro_pallet, jar_catalogue, refusal, usual, with_files }
import ../messages { bad_measure, too_narrow }
import ../samples { catalogue_header }

// The example catalogue has no bellies, and this adds a pot with a wide mouth that has one.
fn catalogue_with_orcio(belly: Str) -> Text {
  rows = catalogue.utf8_lossy().replace("\n", ",\n").replace("weight_g,", "weight_g,belly_mm")
  "{rows}ORCIO,600,300,400,40,40,20,30000,{belly}\n"
}

test "a jar travels by itself, unless it's too heavy" with scenarios {
  models = """
    CONCA-60,450,340,600,40,45,20,19000
    VASO-20,180,105,200,14,20,8,1100
    ORCIO-35,350,240,220,20,25,12,6500
    ORCIO-90,900,400,380,40,45,25,62000

    """
  stdout = """
    PALLET LIST
    1 x CONCA-60[VASO-20[VASO-20[VASO-20]]] 450mm 22300g
    2 x ORCIO-35 350mm 6500g
    1 x VASO-20[VASO-20] 259mm 2200g
    TOTAL 4 nests 8 pots

    """
  with_files(() => {
    write_file("catalogue", "{catalogue_header}\n{models}")
    write_file("order", "model,quantity\nCONCA-60,1\nORCIO-35,2\nVASO-20,5\n")
    expect run_command(usual) == CommandResult { stdout }

    write_file("order", "model,quantity\nORCIO-90,1\n")
    expect run_command(usual)
      == refusal(1, "one ORCIO-90 weighs 62000 g, which is over the 30000 g that may be lifted")
  })
}

test "a pot with a wide mouth and a belly isn't nested" with scenarios {
  stdout = """
    PALLET LIST
    1 x CONCA-60 450mm 19000g
    1 x ORCIO 600mm 30000g
    TOTAL 2 nests 2 pots

    """
  with_files(() => {
    write_file("catalogue", catalogue_with_orcio("700"))
    write_file("order", "model,quantity\nORCIO,1\nCONCA-60,1\n")
    expect run_command("catalogue order --padding 10 --lift 50") == CommandResult { stdout }
  })
}

test "a belly makes a jar if it's a millimetre over the top, but not if it's equal" with scenarios {
  models = """
    VASO-50,430,280,500,30,40,16,12500,0
    VASO-40,350,220,400,25,35,14,7000,400
    VASO-30,260,160,300,20,28,11,3200,301
    VASO-20,180,105,200,14,20,8,1100,n/a
    ORCIO,600,300,400,40,40,20,30000,70 cm

    """
  lines = "VASO-50,1,for Åre\nVASO-40,2,\nVASO-30,2,\nVASO-20,1,\nORCIO,0,\n"
  stdout = """
    PALLET LIST
    1 x VASO-50[VASO-40[VASO-40[VASO-20]]] 528mm 27600g
    2 x VASO-30 260mm 3200g
    TOTAL 3 nests 6 pots

    """
  with_files(() => {
    write_file("catalogue", "{catalogue_header},belly_mm\n{models}")
    write_file("order", "model,quantity,note\n{lines}")
    expect run_command(usual) == CommandResult { stdout }
  })
}

test "a jar takes the room of its belly" with scenarios {
  stdout = """
    1 x PALLET 730mm 40600g
    LAYER 0mm
    211,211 ORCIO-35
    421,589 ORCIO-35
    643,211 ORCIO-35
    853,589 ORCIO-35
    LAYER 380mm
    211,211 ORCIO-35
    372,600 VASO-40[VASO-20]
    PALLET LIST
    1 x VASO-40[VASO-20] 350mm 8100g
    5 x ORCIO-35 350mm 6500g
    TOTAL 6 nests 7 pots

    SHIPMENT 1 pallets 6 nests 7 pots

    """
  with_files(() => {
    write_file("catalogue", jar_catalogue)
    write_file("order", "model,quantity\nVASO-40,1\nORCIO-35,5\nVASO-20,1\nORCIO-90,0\n")
    expect run_command("{usual} --pallet 1200x800x730 --load 600") == CommandResult { stdout }
  })
}

test "a pot with a wide mouth takes the room of its belly" with scenarios {
  stdout = """
    1 x PALLET 1230mm 61100g
    LAYER 0mm
    350,350 ORCIO
    649,700 VASO-20
    LAYER 630mm
    350,350 ORCIO
    PALLET LIST
    2 x ORCIO 600mm 30000g
    1 x VASO-20 180mm 1100g
    TOTAL 3 nests 3 pots

    SHIPMENT 1 pallets 3 nests 3 pots

    """
  command = "catalogue order --padding 10 --lift 50"
  with_files(() => {
    write_file("catalogue", catalogue_with_orcio("700"))
    write_file("order", "model,quantity\nORCIO,2\nVASO-20,1\n")
    expect run_command("{command} {euro_pallet}") == CommandResult { stdout }
    expect run_command("{command} --pallet 1200x699x1800 --load 600")
      == refusal(1, "one ORCIO is too wide for an empty pallet")
  })
}

test "an odd width is rounded up before it's compared with the deck" with scenarios {
  with_files(() => {
    write_file("catalogue", jar_catalogue)
    write_file("order", "model,quantity\nORCIO-35,1\n")
    expect run_command("{usual} --pallet 422x422x350 --load 600").stdout
      .contains("211,211 ORCIO-35")
    expect run_command("{usual} --pallet 422x421x350 --load 600")
      == refusal(1, "one ORCIO-35 is too wide for an empty pallet")
  })
}

test "a jar with no belly refuses a plan, before any pot that doesn't fit, but not a list"
    with scenarios {
  problem = "ORCIO-90 is a jar, and a plan needs its belly_mm"
  command = "catalogue order --padding 10 --lift 70"
  with_files(() => {
    write_file("catalogue", jar_catalogue)
    write_file("order", "model,quantity\nVASO-40,1\nORCIO-90,1\n")
    for size in ["1200x800x1800", "1x1x1"] {
      expect run_command("{command} --pallet {size} --load 600")
        == refusal(2, "catalogue: {problem}")
    }

    expect run_command(command).stdout.ends_with("TOTAL 2 nests 2 pots\n")
  })
}

test "an ordered pot's bad belly refuses a list or a plan, before any pot that's too heavy"
    with scenarios {
  (belly, problem) = each(("70 cm", bad_measure), ("399", too_narrow))
  with_files(() => {
    write_file("catalogue", catalogue_with_orcio(belly))
    write_file("order", "model,quantity\nORCIO,1\nCONCA-60,1\n")
    for options in ["--lift 50", "--lift 1", "--lift 50 {euro_pallet}"] {
      expect run_command("catalogue order --padding 10 {options}")
        == refusal(2, "catalogue: the belly_mm of ORCIO {problem}")
    }
  })
}

test "two columns of bellies refuse the catalogue, even if both are empty" with scenarios {
  models = "VASO-20,180,105,200,14,20,8,1100,,\n"
  with_files(() => {
    write_file("catalogue", "{catalogue_header},belly_mm,Belly_MM\n{models}")
    write_file("order", "model,quantity\nVASO-20,1\n")
    expect run_command(usual) == refusal(2, "catalogue: the header has two columns named belly_mm")
  })
}
