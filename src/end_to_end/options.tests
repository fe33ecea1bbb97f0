// Reading the command line.
import server/scenarios { CommandResult, run_command, write_file }
import ../main { euro_pallet, refusal, usual, with_files }

test "the options are read as they're stated, or else refused" with scenarios {
  with_files(() => {
    write_file("order", "model,quantity\nVASO-20,1\nVASO-20,1\n")
    expect run_command("--lift 2.2 --padding 0 catalogue order").stdout
      .contains("1 x VASO-20[VASO-20] 215mm 2200g")
    expect run_command("catalogue order --padding 10 --lift 2.2").stdout
      .contains("1 x VASO-20[VASO-20] 259mm 2200g")
    for lift in ["2.1999", "2,2", "2kg"] {
      expect run_command("catalogue order --padding 10 --lift {lift}")
        == refusal(2, "--lift has to be a number with at most 3 decimal places (see --help)")
    }

    expect run_command("catalogue order --padding 10 --lift 0")
      == refusal(2, "--lift: must be from 0.001 to 1,000,000 kg (see --help)")
    expect run_command("catalogue order --padding 9.5 --lift 30")
      == refusal(2, "--padding has to be an integer (see --help)")
  })
}

test "the straw is read as it's stated, or else refused" with scenarios {
  with_files(() => {
    write_file("order", "model,quantity\nVASO-20,2\n")
    expect run_command("{usual} --straw 10000") == CommandResult {
      stdout: "PALLET LIST\n1 x VASO-20[VASO-20] 259mm 12200g\nTOTAL 1 nests 2 pots\n",
    }

    for command in ["{usual}", "{usual} {euro_pallet}"] {
      for straw in ["10001", "-1"] {
        expect run_command("{command} --straw {straw}")
          == refusal(2, "--straw: must be from 0 to 10,000 g (see --help)")
      }

      for straw in ["1.5", "150g", "1,000"] {
        expect run_command("{command} --straw {straw}")
          == refusal(2, "--straw has to be an integer (see --help)")
      }
    }

    expect run_command("--help").stdout.contains("--straw GRAMS")
  })
}

test "the pallet's options are read as they're stated, or else refused" with scenarios {
  with_files(() => {
    write_file("order", "model,quantity\nVASO-20,1\n")
    expect run_command("{usual} --pallet 3000x3000x3000 --load 1000000").exit_code == 0
    for alone in ["--pallet 1200x800x1800", "--load 600"] {
      expect run_command("{usual} {alone}")
        == refusal(2, "--pallet and --load have to be given together (see --help)")
    }

    for size in [
      "9x9", "9x9x9x9", "9x9x9x", "9xx9", "0x9x9", "9x3001x9", "9x9x9.5", "9X9X9", "9x+9x9",
    ] {
      expect run_command("{usual} --pallet {size} --load 600")
        == refusal(2, "--pallet must be LENGTHxWIDTHxHEIGHT, each from 1 to 3,000 mm (see --help)")
    }

    expect run_command("{usual} --pallet 9x9x9 --load 0")
      == refusal(2, "--load: must be from 0.001 to 1,000,000 kg (see --help)")
    expect run_command("{usual} --pallet 9x9x9 --load 2.1999")
      == refusal(2, "--load has to be a number with at most 3 decimal places (see --help)")
  })
}
