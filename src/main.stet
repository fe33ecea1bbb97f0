// nestpots CATALOGUE ORDER --padding MM --lift KG [--pallet LENGTHxWIDTHxHEIGHT --load KG]
//
// Prints the packing list for an order of pots, or a plan for loading them onto pallets.
must only panic explicitly

import cli
import io
import system
import ./layers { Deck, Measure }
import ./lists
import ./meaning
import ./nests { Rules }
import ./old_module { OldModule }
import ./orders
import ./packing
import ./pallets { Limits }
import ./plans
import ./pots { Padding }
import ./promise

type Thousandths = Decimal(3)
type Kilograms = Thousandths where 0.001 <= it <= 1_000_000, "must be from 0.001 to 1,000,000 kg"

data PalletSize { deck: Deck, height: Measure }

PalletSize is Shown {
  fn text(self) -> Text { "{@deck.length}x{@deck.width}x{@height}" }
}

PalletSize is FromText {
  misfit = "must be LENGTHxWIDTHxHEIGHT, each from 1 to 3,000 mm"

  fn read(text: Str) -> PalletSize? {
    measures = text.split('x').map(part => Measure.of(try part.parse_digits(10)))
    [some(length), some(width), some(height)] = measures else return none
    PalletSize { deck: Deck { length, width }, height }
  }
}

// Nests an order of pots, and prints its packing list or a plan for loading pallets.
data Options {
  catalogue: cli.File,  // CSV with each model's measures and weight
  order: cli.File,      // CSV with the columns model and quantity
  padding: Padding,     // the least straw between two pots, in millimetres
  lift: Kilograms,      // the most that a nest may weigh, in kilograms
  pallet: PalletSize?,  // print a loading plan for this deck and height of load, in millimetres
  load: Kilograms?,     // the most that one pallet's pots may weigh, in kilograms
} where (pallet is none) == (load is none), "--pallet and --load have to be given together"

Options is cli.Cli {
  catalogue as "CATALOGUE",
  order as "ORDER",
  padding as "--padding MM",
  lift as "--lift KG",
  pallet as "--pallet LENGTHxWIDTHxHEIGHT",
  load as "--load KG"
}

table Exit     | code: u8 {
  unfit_pot    | 1
  bad_input    | 2
  output_lost  | 3
  failed_check | 4
}

data Failure { exit: Exit, message: Text }

// Every cell that's used is ASCII, so other columns may be in any spreadsheet's encoding.
fn read_text(file: cli.File) -> Text {
  claim if succeeds {
    any io.read(path, _) returned bytes { path == file.path() and result == bytes.utf8_lossy() }
  }

  bytes = io.read(file.path()) catch e { fail Failure { exit: :bad_input, message: "{e}" } }
  bytes.utf8_lossy()
}

fn bad_input(file: cli.File, problem: orders.BadInput) -> Failure {
  Failure { exit: :bad_input, message: "{file}: {problem.message}" }
}

fn too_heavy(pot: packing.TooHeavy, rules: Rules) -> Failure {
  message = "one {pot.model} weighs {pot.grams} g, which is over the {rules.lifting_grams} g that may be lifted"
  Failure { exit: :unfit_pot, message }
}

fn failed_check(problem: lists.CheckFailure, list: Str) -> Failure {
  message = match problem {
    :refused(line, reason) => "the old reader refused line {line} of {list}: {reason}"
    :misread => "the old reader didn't find the planned nests and the ordered pots in {list}"
  }

  Failure { exit: :failed_check, message }
}

fn print_list(order: packing.Quantities, rules: Rules) {
  proved require meaning.has_distinct_models(order)

  // All that's printed is the checked list for this order, packed by these rules.
  claim never uses Stdout except [io.write_stdout]
  claim before io.write_stdout(bytes) {
    any packing.pack(packed_order, packed_by) returned batches {
      identical(packed_order, order)
        and packed_by == rules
        and any lists.checked_list(checked_order, listed) returned text {
          identical(checked_order, order) and listed == batches and bytes == text.bytes
        }
    }
  }

  claim before io.write_stdout(bytes) {
    any OldModule.read(text) returned entries {
      bytes == text.bytes
        and bytes == meaning.spelled(entries)
        and promise.is_list_for(entries, order, rules)
    }
  }

  // There's a list unless a pot is too heavy by itself, the old reader disagrees or the write
  // fails.
  claim if fails {
    (any pot, quantity in order { quantity > 0 and pot.grams > rules.lifting_grams })
      or OldModule.read failed _
      or (any OldModule.read(_) returned found {
        any packing.pack(_, _) returned batches { not meaning.describes_all(found, batches) }
      })
      or io.write_stdout failed _
  }

  batches = packing.pack(order, rules) catch e { fail too_heavy(e, rules) }
  proof promise.from_packing(batches, order, rules)
  list = lists.checked_list(order, batches) catch e { fail failed_check(e, "the list") }
  io.write_stdout(list) catch e {
    fail Failure { exit: :output_lost, message: "the list is incomplete: {e}" }
  }
}

fn print_plan(order: packing.Quantities, widths: orders.Widths, lift: pots.Grams, limits: Limits) {
  claim never uses Stdout except [io.write_stdout]

  for pot, width in widths {
    if limits.misfit(pot, width) is some(misfit) {
      message = "one {pot.model} is too {misfit.adjective} for an empty pallet"
      fail Failure { exit: :unfit_pot, message }
    }
  }

  rules = Rules {
    padding: limits.padding,
    lifting_grams: min(lift, limits.load_grams),
    max_height: limits.height,
  }

  batches = packing.pack(order, rules) catch e { fail too_heavy(e, rules) }
  plan = plans.checked_plan(batches, widths, limits) catch e {
    fail failed_check(e, "a pallet's list")
  }

  io.write_stdout(plan) catch e {
    fail Failure { exit: :output_lost, message: "the plan is incomplete: {e}" }
  }
}

fn run(options: Options) {
  claim never uses Stdout except [print_list, print_plan]

  spec grams = (options.lift * 1000).to_int(:down)

  // What's printed spells out a right list for the rows of these two files and for these options.
  claim before io.write_stdout(bytes) {
    options.pallet is not none or any read_text(catalogue_file) returned catalogue_csv {
      any read_text(order_file) returned order_csv {
        any OldModule.read(text) returned entries {
          identical(catalogue_file, options.catalogue)
            and identical(order_file, options.order)
            and bytes == text.bytes
            and bytes == meaning.spelled(entries)
            and promise.is_right_list(entries, catalogue_csv, order_csv, options.padding, grams)
        }
      }
    }
  }

  // It has no reasons of its own to refuse.
  claim if fails {
    read_text failed _
      or orders.read_catalogue failed _
      or orders.read_order failed _
      or orders.read_widths failed _
      or print_list failed _
      or print_plan failed _
  }

  catalogue_text = read_text(options.catalogue)
  catalogue = orders.read_catalogue(catalogue_text) catch e { fail bad_input(options.catalogue, e) }
  order_text = read_text(options.order)
  order = orders.read_order(order_text, catalogue) catch e { fail bad_input(options.order, e) }

  if options.pallet is some(size) and options.load is some(load) {
    widths = orders.read_widths(catalogue_text, order) catch e {
      fail bad_input(options.catalogue, e)
    }

    limits = Limits {
      deck: size.deck,
      height: size.height,
      load_grams: load.units,
      padding: options.padding,
    }

    print_plan(order, widths, options.lift.units, limits)
  } else {
    rules = Rules { padding: options.padding, lifting_grams: options.lift.units }
    proof promise.from_files(catalogue_text, order_text, catalogue, order, rules)
    print_list(order, rules)
  }
}

fn main() -> u8 {
  // Apart from --help, it prints at most one list, and that's for the options on the command line.
  claim never uses Stdout except [cli.read, cli.report, run]
  claim io.write_stdout.calls.size <= 1
  claim before run(given) {
    any cli.read<Options>(_, _, _, _, _) returned options { identical(given, options) }
  }

  // It only exits with 0 once all of the list is written, and only with another code on a failure.
  claim if result == 0 { io.write_stdout returned _ } else { cli.read failed _ or run failed _ }

  options = cli.read<Options>("nestpots") catch e { return cli.report(e) }
  run(options) catch failure {
    return io.report(failure.exit.code, "nestpots: {system.unquoted_line(failure.message)}")
  }

  0
}
