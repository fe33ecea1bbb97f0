// The straw's weight, in lists and in plans.
import server/scenarios { CommandResult, run_command, write_file }
import ../main { euro_pallet, jar_catalogue, usual, with_files }

test "a list's weights have the straw of each nested pot" with scenarios {
  stdout = """
    PALLET LIST
    2 x CONCA-60[VASO-40[CIOTOLA-35[VASO-20]]] 470mm 29940g
    1 x CONCA-60[VASO-40[VASO-30]] 450mm 29360g
    1 x VASO-50[VASO-50[VASO-30[VASO-20]]] 547mm 29540g
    1 x VASO-40[VASO-40[VASO-30[VASO-30]]] 509mm 20640g
    1 x CILINDRO-30[VASO-30[VASO-30[VASO-20]]] 509mm 13740g
    1 x CILINDRO-30[VASO-20[VASO-20[VASO-20]]] 360mm 9540g
    1 x CILINDRO-30[VASO-20[VASO-20]] 320mm 8360g
    TOTAL 8 nests 30 pots

    """
  with_files(() => {
    expect run_command("{usual} --straw 80") == CommandResult { stdout }
  })
}

test "a jar, or any other pot that travels alone, has no straw" with scenarios {
  stdout = """
    PALLET LIST
    2 x ORCIO-35 350mm 6500g
    2 x VASO-20[VASO-20[VASO-20[VASO-20]]] 417mm 4850g
    1 x VASO-20 180mm 1100g
    TOTAL 5 nests 11 pots

    """
  with_files(() => {
    write_file("catalogue", jar_catalogue)
    write_file("order", "model,quantity\nORCIO-35,2\nVASO-20,9\n")
    expect run_command("{usual} --straw 150") == CommandResult { stdout }
  })
}

test "the straw has its weight even if the padding is 0" with scenarios {
  stdout = """
    PALLET LIST
    1 x VASO-30[VASO-30[VASO-30[VASO-30]]] 401mm 13175g
    1 x VASO-30[VASO-30[VASO-30]] 354mm 9850g
    TOTAL 2 nests 7 pots

    """
  with_files(() => {
    write_file("order", "model,quantity\nVASO-30,7\n")
    expect run_command("catalogue order --padding 0 --lift 30 --straw 125")
      == CommandResult { stdout }
  })
}

test "a pallet's weight has the straw in its own nests" with scenarios {
  stdout = """
    1 x PALLET 960mm 59600g
    LAYER 0mm
    200,200 VASO-40[VASO-40[VASO-40[VASO-40]]]
    610,200 VASO-40[VASO-40[VASO-40[VASO-40]]]
    LAYER 701mm
    100,100 VASO-20[VASO-20]
    PALLET LIST
    2 x VASO-40[VASO-40[VASO-40[VASO-40]]] 671mm 28600g
    1 x VASO-20[VASO-20] 259mm 2400g
    TOTAL 3 nests 10 pots

    2 x PALLET 671mm 57200g
    LAYER 0mm
    200,200 VASO-40[VASO-40[VASO-40[VASO-40]]]
    610,200 VASO-40[VASO-40[VASO-40[VASO-40]]]
    PALLET LIST
    2 x VASO-40[VASO-40[VASO-40[VASO-40]]] 671mm 28600g
    TOTAL 2 nests 8 pots

    1 x PALLET 417mm 11500g
    LAYER 0mm
    190,190 ORCIO-35
    470,298 VASO-20[VASO-20[VASO-20[VASO-20]]]
    PALLET LIST
    1 x ORCIO-35 350mm 6500g
    1 x VASO-20[VASO-20[VASO-20[VASO-20]]] 417mm 5000g
    TOTAL 2 nests 5 pots

    SHIPMENT 4 pallets 9 nests 31 pots

    """
  options = "--padding 10 --lift 40 --pallet 820x400x1000 --load 600 --straw 200"
  with_files(() => {
    write_file("catalogue", jar_catalogue.replace(",421", ",380"))
    write_file("order", "model,quantity\nVASO-40,24\nVASO-20,6\nORCIO-35,1\n")
    expect run_command("catalogue order {options}") == CommandResult { stdout }
  })
}

test "the straw never takes a nest over the lifting weight or the load" with scenarios {
  limit =
    each("--lift 2.35", "--lift 2.35 {euro_pallet}", "--lift 30 --pallet 1200x800x1800 --load 2.35")
  with_files(() => {
    write_file("order", "model,quantity\nVASO-20,2\n")
    command = "catalogue order --padding 10 {limit}"
    expect run_command("{command} --straw 150").stdout
      .contains("PALLET LIST\n1 x VASO-20[VASO-20] 259mm 2350g\nTOTAL")
    expect run_command("{command} --straw 151").stdout
      .contains("PALLET LIST\n2 x VASO-20 180mm 1100g\nTOTAL")
  })
}

test "the straw never takes a pallet over the load" with scenarios {
  command = "{usual} --pallet 1200x800x1800 --load 9.7"
  with_files(() => {
    write_file("order", "model,quantity\nVASO-20,8\n")
    expect run_command("{command} --straw 150").stdout.starts_with("1 x PALLET 417mm 9700g\n")
    expect run_command("{command} --straw 151").stdout.starts_with("2 x PALLET 417mm 4853g\n")
  })
}
