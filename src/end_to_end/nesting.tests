// Which pots share a nest, and how high it stands.
import server/scenarios { CommandResult, run_command, write_file }
import ../main { catalogue, with_files }
import ../samples { catalogue_header }

table Variation     | options: Str                 | nests: Str {
  just_light_enough | "--padding 10 --lift 10.2"   | "1 x VASO-40[VASO-30] 350mm 10200g\nTOTAL 1"
  a_gram_too_heavy  | "--padding 10 --lift 10.199" | "1 x VASO-40 350mm 7000g\n1 x VASO-30 260mm 3200g\nTOTAL 2"
  thick_straw       | "--padding 90 --lift 30"     | "1 x VASO-40 350mm 7000g\n1 x VASO-30 260mm 3200g\nTOTAL 2"
}

test "the padding and the lifting weight decide what's nested" with scenarios {
  variation = each(Variation.all)
  with_files(() => {
    write_file("order", "model,quantity\nVASO-30,1\nVASO-40,1\n")
    expect run_command("catalogue order {variation.options}")
      == CommandResult { stdout: "PALLET LIST\n{variation.nests} nests 2 pots\n" }
  })
}

test "a nest's height leaves room for all the straw under a pot in a shallow bowl" with scenarios {
  with_files(() => {
    // The bowl's wall is 25 mm up under the edge of the cup's base.
    models = "CIOTOLA-70,120,200,700,20,20,10,9000\nCOPPA,100,280,340,20,20,10,3000\n"
    write_file("catalogue", concat([catalogue, models]))
    write_file("order", "model,quantity\nCIOTOLA-70,1\nCOPPA,1\n")
    expect run_command("catalogue order --padding 20 --lift 30").stdout
      == "PALLET LIST\n1 x CIOTOLA-70[COPPA] 145mm 12000g\nTOTAL 1 nests 2 pots\n"
  })
}

test "identical pots need only be a quarter inside" with scenarios {
  with_files(() => {
    write_file("order", "model,quantity\nVASO-20,100\n")
    expect run_command("catalogue order --padding 13 --lift 30") == CommandResult {
      stdout: """
        PALLET LIST
        25 x VASO-20[VASO-20[VASO-20[VASO-20]]] 456mm 4400g
        TOTAL 25 nests 100 pots

        """,
    }

    write_file("order", "model,quantity\nVASO-30,2\nVASO-20,3\n")
    expect run_command("catalogue order --padding 24 --lift 30") == CommandResult {
      stdout: """
        PALLET LIST
        1 x VASO-30[VASO-30[VASO-20]] 410mm 7500g
        2 x VASO-20 180mm 1100g
        TOTAL 3 nests 5 pots

        """,
    }
  })
}

test "exactly a quarter will do, but not for another model with the same measures" with scenarios {
  models = "VASO-20,180,105,200,14,20,8,1100\nVASO-20R,180,105,200,14,20,8,1100\n"
  stdout = """
    PALLET LIST
    1 x VASO-20[VASO-20[VASO-20[VASO-20]]] 585mm 4400g
    1 x VASO-20 180mm 1100g
    1 x VASO-20R 180mm 1100g
    TOTAL 3 nests 6 pots

    """
  with_files(() => {
    write_file("catalogue", "{catalogue_header}\n{models}")
    write_file("order", "model,quantity\nVASO-20,5\nVASO-20R,1\n")
    expect run_command("catalogue order --padding 23 --lift 30") == CommandResult { stdout }
  })
}
