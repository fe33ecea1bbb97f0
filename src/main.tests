// These tests run the real main, and the real Python, on a simulated machine. The tests in
// end_to_end/ do too, a topic to a file, with the helpers that are here.
import server/scenarios { CommandResult, run_command, write_file }
import ./samples { catalogue_header }

pub const catalogue: [u8] = embed "../examples/catalogue.csv"
pub const order: [u8] = embed "../examples/order.csv"

pub const usual = "catalogue order --padding 10 --lift 30"
pub const euro_pallet = "--pallet 1200x800x1800 --load 600"

// ORCIO-35 and ORCIO-90 are jars, and only the first has a belly.
pub const jar_catalogue = """
  {catalogue_header},belly_mm
  VASO-40,350,220,400,25,35,14,7000,
  VASO-20,180,105,200,14,20,8,1100,n/a
  ORCIO-35,350,240,220,20,25,12,6500,421
  ORCIO-90,900,400,380,40,45,25,62000,

  """

// The machine starts with the example files, named "catalogue" and "order".
pub fn with_files(scene: fn()) {
  scenarios.run(main, autostart: false, () => {
    write_file("catalogue", catalogue)
    write_file("order", order)
    scene()
  })
}

pub fn refusal(exit_code: u8, message: Str) -> CommandResult {
  CommandResult { exit_code, stderr: "nestpots: {message}\n" }
}

pub fn warning(file: Str, message: Str) -> Text { "nestpots: warning: {file}: {message}\n" }

test "the example in README.md" with scenarios {
  stdout = """
    PALLET LIST
    2 x CONCA-60[VASO-40[CIOTOLA-35[VASO-20]]] 470mm 29700g
    1 x CONCA-60[VASO-40[VASO-30]] 450mm 29200g
    1 x VASO-50[VASO-50[VASO-30[VASO-20]]] 547mm 29300g
    1 x VASO-40[VASO-40[VASO-30[VASO-30]]] 509mm 20400g
    1 x CILINDRO-30[VASO-30[VASO-30[VASO-20]]] 509mm 13500g
    1 x CILINDRO-30[VASO-20[VASO-20[VASO-20]]] 360mm 9300g
    1 x CILINDRO-30[VASO-20[VASO-20]] 320mm 8200g
    TOTAL 8 nests 30 pots

    """
  with_files(() => {
    expect run_command(usual) == CommandResult { stdout }
    expect run_command("{usual} --straw 0") == CommandResult { stdout }
  })
}

test "the plan in README.md" with scenarios {
  stdout = """
    1 x PALLET 1586mm 169300g
    LAYER 0mm
    300,300 CONCA-60[VASO-40[CIOTOLA-35[VASO-20]]]
    877,498 CONCA-60[VASO-40[CIOTOLA-35[VASO-20]]]
    LAYER 500mm
    300,300 CONCA-60[VASO-40[VASO-30]]
    802,549 VASO-50[VASO-50[VASO-30[VASO-20]]]
    897,150 CILINDRO-30[VASO-30[VASO-30[VASO-20]]]
    LAYER 1077mm
    200,200 VASO-40[VASO-40[VASO-30[VASO-30]]]
    150,557 CILINDRO-30[VASO-20[VASO-20[VASO-20]]]
    446,463 CILINDRO-30[VASO-20[VASO-20]]
    PALLET LIST
    2 x CONCA-60[VASO-40[CIOTOLA-35[VASO-20]]] 470mm 29700g
    1 x CONCA-60[VASO-40[VASO-30]] 450mm 29200g
    1 x VASO-50[VASO-50[VASO-30[VASO-20]]] 547mm 29300g
    1 x VASO-40[VASO-40[VASO-30[VASO-30]]] 509mm 20400g
    1 x CILINDRO-30[VASO-30[VASO-30[VASO-20]]] 509mm 13500g
    1 x CILINDRO-30[VASO-20[VASO-20[VASO-20]]] 360mm 9300g
    1 x CILINDRO-30[VASO-20[VASO-20]] 320mm 8200g
    TOTAL 8 nests 30 pots

    SHIPMENT 1 pallets 8 nests 30 pots

    """
  with_files(() => {
    command = "{usual} --pallet 1200x800x1800 --load 600"
    expect run_command(command) == CommandResult { stdout }
    expect run_command("{command} --straw 0") == CommandResult { stdout }
  })
}
