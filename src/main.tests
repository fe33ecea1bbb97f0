// These tests run the real main, and the real Python, on a simulated machine. The tests in
// end_to_end/ do too, a topic to a file, with the helpers that are here.
import server/scenarios { CommandResult, run_command, write_file }
import ./samples { catalogue_header }

pub const catalogue: [u8] = embed "../examples/catalogue.csv"
pub const order: [u8] = embed "../examples/order.csv"

pub const usual = "catalogue order --padding 10 --lift 30"
pub const euro_pallet = "--pallet 1200x800x1800 --load 600"

// ORCIO-35 and ORCIO-90 are jars, and only the first has a belly.
pub const jar_catalogue = """
  {catalogue_header},belly_mm
  VASO-40,350,220,400,25,35,14,7000,
  VASO-20,180,105,200,14,20,8,1100,n/a
  ORCIO-35,350,240,220,20,25,12,6500,421
  ORCIO-90,900,400,380,40,45,25,62000,

  """

// The machine starts with the example files, named "catalogue" and "order".
pub fn with_files(scene: fn()) {
  scenarios.run(main, autostart: false, () => {
    write_file("catalogue", catalogue)
    write_file("order", order)
    scene()
  })
}

pub fn refusal(exit_code: u8, message: Str) -> CommandResult {
  CommandResult { exit_code, stderr: "nestpots: {message}\n" }
}

pub fn warning(file: Str, message: Str) -> Text { "nestpots: warning: {file}: {message}\n" }

test "the example in README.md" with scenarios {
  stdout = """
    PALLET LIST
    2 x CONCA-60[VASO-40[CIOTOLA-35[VASO-20]]] 470mm 29700g
    1 x CONCA-60[VASO-40[VASO-30]] 450mm 29200g
    1 x VASO-50[VASO-50[VASO-30[VASO-20]]] 547mm 29300g
    1 x VASO-40[VASO-40[VASO-30[VASO-30]]] 509mm 20400g
    1 x CILINDRO-30[VASO-30[VASO-30[VASO-20]]] 509mm 13500g
    1 x CILINDRO-30[VASO-20[VASO-20[VASO-20]]] 360mm 9300g
    1 x CILINDRO-30[VASO-20[VASO-20]] 320mm 8200g
    TOTAL 8 nests 30 pots

    """
  with_files(() => {
    expect run_command(usual) == CommandResult { stdout }
    expect run_command("{usual} --straw 0") == CommandResult { stdout }
  })
}

table Variation     | options: Str                 | nests: Str {
  just_light_enough | "--padding 10 --lift 10.2"   | "1 x VASO-40[VASO-30] 350mm 10200g\nTOTAL 1"
  a_gram_too_heavy  | "--padding 10 --lift 10.199" | "1 x VASO-40 350mm 7000g\n1 x VASO-30 260mm 3200g\nTOTAL 2"
  thick_straw       | "--padding 90 --lift 30"     | "1 x VASO-40 350mm 7000g\n1 x VASO-30 260mm 3200g\nTOTAL 2"
}

test "the padding and the lifting weight decide what's nested" with scenarios {
  variation = each(Variation.all)
  with_files(() => {
    write_file("order", "model,quantity\nVASO-30,1\nVASO-40,1\n")
    expect run_command("catalogue order {variation.options}")
      == CommandResult { stdout: "PALLET LIST\n{variation.nests} nests 2 pots\n" }
  })
}

test "a nest's height leaves room for all the straw under a pot in a shallow bowl" with scenarios {
  with_files(() => {
    // The bowl's wall is 25 mm up under the edge of the cup's base.
    models = "CIOTOLA-70,120,200,700,20,20,10,9000\nCOPPA,100,280,340,20,20,10,3000\n"
    write_file("catalogue", concat([catalogue, models]))
    write_file("order", "model,quantity\nCIOTOLA-70,1\nCOPPA,1\n")
    expect run_command("catalogue order --padding 20 --lift 30").stdout
      == "PALLET LIST\n1 x CIOTOLA-70[COPPA] 145mm 12000g\nTOTAL 1 nests 2 pots\n"
  })
}

test "identical pots need only be a quarter inside" with scenarios {
  with_files(() => {
    write_file("order", "model,quantity\nVASO-20,100\n")
    expect run_command("catalogue order --padding 13 --lift 30") == CommandResult {
      stdout: """
        PALLET LIST
        25 x VASO-20[VASO-20[VASO-20[VASO-20]]] 456mm 4400g
        TOTAL 25 nests 100 pots

        """,
    }

    write_file("order", "model,quantity\nVASO-30,2\nVASO-20,3\n")
    expect run_command("catalogue order --padding 24 --lift 30") == CommandResult {
      stdout: """
        PALLET LIST
        1 x VASO-30[VASO-30[VASO-20]] 410mm 7500g
        2 x VASO-20 180mm 1100g
        TOTAL 3 nests 5 pots

        """,
    }
  })
}

test "exactly a quarter will do, but not for another model with the same measures" with scenarios {
  models = "VASO-20,180,105,200,14,20,8,1100\nVASO-20R,180,105,200,14,20,8,1100\n"
  stdout = """
    PALLET LIST
    1 x VASO-20[VASO-20[VASO-20[VASO-20]]] 585mm 4400g
    1 x VASO-20 180mm 1100g
    1 x VASO-20R 180mm 1100g
    TOTAL 3 nests 6 pots

    """
  with_files(() => {
    write_file("catalogue", "{catalogue_header}\n{models}")
    write_file("order", "model,quantity\nVASO-20,5\nVASO-20R,1\n")
    expect run_command("catalogue order --padding 23 --lift 30") == CommandResult { stdout }
  })
}

test "the plan in README.md" with scenarios {
  stdout = """
    1 x PALLET 1586mm 169300g
    LAYER 0mm
    300,300 CONCA-60[VASO-40[CIOTOLA-35[VASO-20]]]
    877,498 CONCA-60[VASO-40[CIOTOLA-35[VASO-20]]]
    LAYER 500mm
    300,300 CONCA-60[VASO-40[VASO-30]]
    802,549 VASO-50[VASO-50[VASO-30[VASO-20]]]
    897,150 CILINDRO-30[VASO-30[VASO-30[VASO-20]]]
    LAYER 1077mm
    200,200 VASO-40[VASO-40[VASO-30[VASO-30]]]
    150,557 CILINDRO-30[VASO-20[VASO-20[VASO-20]]]
    446,463 CILINDRO-30[VASO-20[VASO-20]]
    PALLET LIST
    2 x CONCA-60[VASO-40[CIOTOLA-35[VASO-20]]] 470mm 29700g
    1 x CONCA-60[VASO-40[VASO-30]] 450mm 29200g
    1 x VASO-50[VASO-50[VASO-30[VASO-20]]] 547mm 29300g
    1 x VASO-40[VASO-40[VASO-30[VASO-30]]] 509mm 20400g
    1 x CILINDRO-30[VASO-30[VASO-30[VASO-20]]] 509mm 13500g
    1 x CILINDRO-30[VASO-20[VASO-20[VASO-20]]] 360mm 9300g
    1 x CILINDRO-30[VASO-20[VASO-20]] 320mm 8200g
    TOTAL 8 nests 30 pots

    SHIPMENT 1 pallets 8 nests 30 pots

    """
  with_files(() => {
    command = "{usual} --pallet 1200x800x1800 --load 600"
    expect run_command(command) == CommandResult { stdout }
    expect run_command("{command} --straw 0") == CommandResult { stdout }
  })
}

test "identical pallets in a row share a block" with scenarios {
  stdout = """
    24999999 x PALLET 1372mm 280000g
    LAYER 0mm
    200,200 VASO-40[VASO-40[VASO-40[VASO-40]]]
    290,600 VASO-40[VASO-40[VASO-40[VASO-40]]]
    592,321 VASO-40[VASO-40[VASO-40[VASO-40]]]
    893,600 VASO-40[VASO-40[VASO-40[VASO-40]]]
    984,200 VASO-40[VASO-40[VASO-40[VASO-40]]]
    LAYER 701mm
    200,200 VASO-40[VASO-40[VASO-40[VASO-40]]]
    290,600 VASO-40[VASO-40[VASO-40[VASO-40]]]
    592,321 VASO-40[VASO-40[VASO-40[VASO-40]]]
    893,600 VASO-40[VASO-40[VASO-40[VASO-40]]]
    984,200 VASO-40[VASO-40[VASO-40[VASO-40]]]
    PALLET LIST
    10 x VASO-40[VASO-40[VASO-40[VASO-40]]] 671mm 28000g
    TOTAL 10 nests 40 pots

    1 x PALLET 1372mm 273000g
    LAYER 0mm
    200,200 VASO-40[VASO-40[VASO-40[VASO-40]]]
    290,600 VASO-40[VASO-40[VASO-40[VASO-40]]]
    592,321 VASO-40[VASO-40[VASO-40[VASO-40]]]
    893,600 VASO-40[VASO-40[VASO-40[VASO-40]]]
    984,200 VASO-40[VASO-40[VASO-40[VASO-40]]]
    LAYER 701mm
    200,200 VASO-40[VASO-40[VASO-40[VASO-40]]]
    290,600 VASO-40[VASO-40[VASO-40[VASO-40]]]
    592,321 VASO-40[VASO-40[VASO-40[VASO-40]]]
    893,600 VASO-40[VASO-40[VASO-40[VASO-40]]]
    984,200 VASO-40[VASO-40[VASO-40]]
    PALLET LIST
    9 x VASO-40[VASO-40[VASO-40[VASO-40]]] 671mm 28000g
    1 x VASO-40[VASO-40[VASO-40]] 564mm 21000g
    TOTAL 10 nests 39 pots

    SHIPMENT 25000000 pallets 250000000 nests 999999999 pots

    """
  with_files(() => {
    write_file("order", "model,quantity\nVASO-40,999999999\n")
    expect run_command("{usual} --pallet 1200x800x1400 --load 600") == CommandResult { stdout }
  })
}

test "a nest is no taller than the pallet allows" with scenarios {
  stdout = """
    1 x PALLET 364mm 9900g
    LAYER 0mm
    100,100 VASO-20[VASO-20[VASO-20]]
    100,313 VASO-20[VASO-20[VASO-20]]
    285,206 VASO-20[VASO-20[VASO-20]]
    PALLET LIST
    3 x VASO-20[VASO-20[VASO-20]] 364mm 3300g
    TOTAL 3 nests 9 pots

    1 x PALLET 364mm 5500g
    LAYER 0mm
    100,100 VASO-20[VASO-20[VASO-20]]
    100,313 VASO-20[VASO-20]
    PALLET LIST
    1 x VASO-20[VASO-20[VASO-20]] 364mm 3300g
    1 x VASO-20[VASO-20] 272mm 2200g
    TOTAL 2 nests 5 pots

    SHIPMENT 2 pallets 5 nests 14 pots

    """
  with_files(() => {
    write_file("order", "model,quantity\nVASO-20,14\n")
    expect run_command("catalogue order --padding 13 --lift 30 --pallet 413x413x364 --load 600")
      == CommandResult { stdout }
  })
}

test "a nest is no heavier than the pallet allows" with scenarios {
  stdout = """
    1 x PALLET 430mm 20200g
    LAYER 0mm
    250,250 VASO-50[VASO-20[VASO-20[VASO-20]]]
    100,578 VASO-20[VASO-20[VASO-20[VASO-20]]]
    PALLET LIST
    1 x VASO-50[VASO-20[VASO-20[VASO-20]]] 430mm 15800g
    1 x VASO-20[VASO-20[VASO-20[VASO-20]]] 417mm 4400g
    TOTAL 2 nests 8 pots

    1 x PALLET 430mm 15800g
    LAYER 0mm
    250,250 VASO-50[VASO-20[VASO-20[VASO-20]]]
    PALLET LIST
    1 x VASO-50[VASO-20[VASO-20[VASO-20]]] 430mm 15800g
    TOTAL 1 nests 4 pots

    SHIPMENT 2 pallets 3 nests 12 pots

    """
  with_files(() => {
    write_file("order", "model,quantity\nVASO-50,2\nVASO-20,10\n")
    expect run_command("{usual} --pallet 1200x800x1800 --load 20.2") == CommandResult { stdout }
  })
}
