// How nests are loaded onto pallets.
import server/scenarios { CommandResult, run_command, write_file }
import ../main { euro_pallet, usual, with_files }
import ../samples { catalogue_header }

test "identical pallets in a row share a block" with scenarios {
  stdout = """
    24999999 x PALLET 1372mm 280000g
    LAYER 0mm
    200,200 VASO-40[VASO-40[VASO-40[VASO-40]]]
    290,600 VASO-40[VASO-40[VASO-40[VASO-40]]]
    592,321 VASO-40[VASO-40[VASO-40[VASO-40]]]
    893,600 VASO-40[VASO-40[VASO-40[VASO-40]]]
    984,200 VASO-40[VASO-40[VASO-40[VASO-40]]]
    LAYER 701mm
    200,200 VASO-40[VASO-40[VASO-40[VASO-40]]]
    290,600 VASO-40[VASO-40[VASO-40[VASO-40]]]
    592,321 VASO-40[VASO-40[VASO-40[VASO-40]]]
    893,600 VASO-40[VASO-40[VASO-40[VASO-40]]]
    984,200 VASO-40[VASO-40[VASO-40[VASO-40]]]
    PALLET LIST
    10 x VASO-40[VASO-40[VASO-40[VASO-40]]] 671mm 28000g
    TOTAL 10 nests 40 pots

    1 x PALLET 1372mm 273000g
    LAYER 0mm
    200,200 VASO-40[VASO-40[VASO-40[VASO-40]]]
    290,600 VASO-40[VASO-40[VASO-40[VASO-40]]]
    592,321 VASO-40[VASO-40[VASO-40[VASO-40]]]
    893,600 VASO-40[VASO-40[VASO-40[VASO-40]]]
    984,200 VASO-40[VASO-40[VASO-40[VASO-40]]]
    LAYER 701mm
    200,200 VASO-40[VASO-40[VASO-40[VASO-40]]]
    290,600 VASO-40[VASO-40[VASO-40[VASO-40]]]
    592,321 VASO-40[VASO-40[VASO-40[VASO-40]]]
    893,600 VASO-40[VASO-40[VASO-40[VASO-40]]]
    984,200 VASO-40[VASO-40[VASO-40]]
    PALLET LIST
    9 x VASO-40[VASO-40[VASO-40[VASO-40]]] 671mm 28000g
    1 x VASO-40[VASO-40[VASO-40]] 564mm 21000g
    TOTAL 10 nests 39 pots

    SHIPMENT 25000000 pallets 250000000 nests 999999999 pots

    """
  with_files(() => {
    write_file("order", "model,quantity\nVASO-40,999999999\n")
    expect run_command("{usual} --pallet 1200x800x1400 --load 600") == CommandResult { stdout }
  })
}

test "a nest is no taller than the pallet allows" with scenarios {
  stdout = """
    1 x PALLET 364mm 9900g
    LAYER 0mm
    100,100 VASO-20[VASO-20[VASO-20]]
    100,313 VASO-20[VASO-20[VASO-20]]
    285,206 VASO-20[VASO-20[VASO-20]]
    PALLET LIST
    3 x VASO-20[VASO-20[VASO-20]] 364mm 3300g
    TOTAL 3 nests 9 pots

    1 x PALLET 364mm 5500g
    LAYER 0mm
    100,100 VASO-20[VASO-20[VASO-20]]
    100,313 VASO-20[VASO-20]
    PALLET LIST
    1 x VASO-20[VASO-20[VASO-20]] 364mm 3300g
    1 x VASO-20[VASO-20] 272mm 2200g
    TOTAL 2 nests 5 pots

    SHIPMENT 2 pallets 5 nests 14 pots

    """
  with_files(() => {
    write_file("order", "model,quantity\nVASO-20,14\n")
    expect run_command("catalogue order --padding 13 --lift 30 --pallet 413x413x364 --load 600")
      == CommandResult { stdout }
  })
}

test "a nest is no heavier than the pallet allows" with scenarios {
  stdout = """
    1 x PALLET 430mm 20200g
    LAYER 0mm
    250,250 VASO-50[VASO-20[VASO-20[VASO-20]]]
    100,578 VASO-20[VASO-20[VASO-20[VASO-20]]]
    PALLET LIST
    1 x VASO-50[VASO-20[VASO-20[VASO-20]]] 430mm 15800g
    1 x VASO-20[VASO-20[VASO-20[VASO-20]]] 417mm 4400g
    TOTAL 2 nests 8 pots

    1 x PALLET 430mm 15800g
    LAYER 0mm
    250,250 VASO-50[VASO-20[VASO-20[VASO-20]]]
    PALLET LIST
    1 x VASO-50[VASO-20[VASO-20[VASO-20]]] 430mm 15800g
    TOTAL 1 nests 4 pots

    SHIPMENT 2 pallets 3 nests 12 pots

    """
  with_files(() => {
    write_file("order", "model,quantity\nVASO-50,2\nVASO-20,10\n")
    expect run_command("{usual} --pallet 1200x800x1800 --load 20.2") == CommandResult { stdout }
  })
}

test "a nest takes the room of its widest rim, even if that's the inner pot's" with scenarios {
  models = "TUBO-30,300,280,300,20,20,10,5000\nCONO-34,300,100,339,20,20,10,3000\n"
  stdout = """
    1 x PALLET 409mm 13000g
    LAYER 0mm
    170,170 TUBO-30[CONO-34]
    150,500 TUBO-30
    PALLET LIST
    1 x TUBO-30[CONO-34] 409mm 8000g
    1 x TUBO-30 300mm 5000g
    TOTAL 2 nests 3 pots

    SHIPMENT 1 pallets 2 nests 3 pots

    """
  with_files(() => {
    write_file("catalogue", "{catalogue_header}\n{models}")
    write_file("order", "model,quantity\nTUBO-30,2\nCONO-34,1\n")
    expect run_command("{usual} {euro_pallet}") == CommandResult { stdout }
  })
}

test "an order for no pots takes no pallets, whatever the limits" with scenarios {
  with_files(() => {
    write_file("order", "model,quantity\nCONCA-60,0\n")
    expect run_command("catalogue order --padding 10 --lift 1 --pallet 100x100x100 --load 1")
      == CommandResult { stdout: "SHIPMENT 0 pallets 0 nests 0 pots\n" }
  })
}
