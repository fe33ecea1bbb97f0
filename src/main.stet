// nestpots CATALOGUE ORDER --padding MM --lift KG [--straw GRAMS]
//   [--pallet LENGTHxWIDTHxHEIGHT --load KG]
//
// Prints the packing list for an order of pots, or a plan for loading them onto pallets.
must only panic explicitly

import cli
import csv
import io
import system
import ./bellies
import ./layers { Deck, PalletMm }
import ./lists
import ./meaning
import ./nests { Rules }
import ./old_module { OldModule }
import ./orders { OrderLine }
import ./packing
import ./pallets { Limits }
import ./plan_meaning
import ./plans { Plan }
import ./pots { Padding, Pot, StrawGrams }
import ./promise
import ./sheets { Sheet }
import ./warnings { Warning }

type Thousandths = Decimal(3)
type Kilograms = Thousandths where 0.001 <= it <= 1_000_000, "must be from 0.001 to 1,000,000 kg"

data PalletSize { deck: Deck, height: PalletMm }

PalletSize is Shown {
  fn text(self) -> Text { "{@deck.length}x{@deck.width}x{@height}" }
}

PalletSize is FromText {
  misfit = "must be LENGTHxWIDTHxHEIGHT, each from 1 to 3,000 mm"

  fn read(text: Str) -> PalletSize? {
    measures = text.split('x').map(part => PalletMm.of(try part.parse_digits(10)))
    [some(length), some(width), some(height)] = measures else return none
    PalletSize { deck: Deck { length, width }, height }
  }
}

// Nests an order of pots, and prints its packing list or a plan for loading pallets.
data Options {
  catalogue: cli.File,    // CSV with each model's measures and weight
  order: cli.File,        // CSV with the columns model and quantity
  padding: Padding,       // the least straw between two pots, in millimetres
  lift: Kilograms,        // the most that a nest may weigh with straw, in kilograms
  straw: StrawGrams = 0,  // the weight of the straw round each nested pot, in grams
  pallet: PalletSize?,    // print a loading plan for this deck and height of load, in millimetres
  load: Kilograms?,       // the most that one pallet's nests may weigh with straw, in kilograms
} where (pallet is none) == (load is none), "--pallet and --load have to be given together"

Options is cli.Cli {
  catalogue as "CATALOGUE",
  order as "ORDER",
  padding as "--padding MM",
  lift as "--lift KG",
  straw as "--straw GRAMS",
  pallet as "--pallet LENGTHxWIDTHxHEIGHT",
  load as "--load KG"
}

fn Options.rules(self) -> Rules {
  claim result.padding == @padding
    and result.lifting_grams == (@lift * 1000).to_int(:down)
    and result.straw_grams == @straw
    and result.max_height is none

  Rules { padding: @padding, lifting_grams: @lift.units, straw_grams: @straw }
}

fn Options.limits(self) -> Limits? {
  claim (result is none) == (@pallet is none)
  claim if result is some(limits) and @pallet is some(size) and @load is some(load) {
    limits.deck == size.deck
      and limits.height == size.height
      and limits.padding == @padding
      and limits.load_grams == (load * 1000).to_int(:down)
  }

  (size, load) = (try @pallet, try @load)
  Limits { deck: size.deck, height: size.height, load_grams: load.units, padding: @padding }
}

table Exit     | code: u8 {
  unfit_pot    | 1
  bad_input    | 2
  output_lost  | 3
  failed_check | 4
}

data Failure { exit: Exit, message: Text }

// Every cell that's used is ASCII, so other columns may be in any spreadsheet's encoding.
fn read_sheet<T: csv.Csv + Owned>(file: cli.File) -> Sheet<T> {
  claim if succeeds {
    any io.read(path, _) returned bytes {
      path == file.path()
        and sheets.read<T>(bytes.utf8_lossy()) returns sheet
        and identical(result, sheet)
    }
  }

  claim if fails { io.read failed _ or sheets.read failed _ }

  text = io.read(file.path()).utf8_lossy() catch e {
    fail Failure { exit: :bad_input, message: "{e}" }
  }

  sheets.read<T>(text) catch e { fail bad_input(file, e) }
}

fn bad_input(file: cli.File, problem: sheets.BadInput) -> Failure {
  Failure { exit: :bad_input, message: "{file}: {problem.message}" }
}

fn warn(file: cli.File, warnings: [Warning]) {
  for warning in warnings {
    Log.line("nestpots: warning: {system.unquoted_line("{file}: {warning.message()}")}")
  }
}

fn too_heavy(pot: packing.TooHeavy, rules: Rules) -> Failure {
  message = "one {pot.model} weighs {pot.grams} g, which is over the {rules.lifting_grams} g that may be lifted"
  Failure { exit: :unfit_pot, message }
}

fn failed_check(problem: lists.CheckFailure, list: Str) -> Failure {
  message = match problem {
    :refused(line, reason) => "the old reader refused line {line} of {list}: {reason}"
    :misread => "the old reader didn't find the planned nests and the ordered pots in {list}"
  }

  Failure { exit: :failed_check, message }
}

fn print_list(order: packing.Quantities, rules: Rules) {
  proved require meaning.has_distinct_models(order) and rules.max_height is none

  // All that's printed is the checked list for this order, packed by these rules.
  claim never uses Stdout except [io.write_stdout]
  claim io.write_stdout.calls.size <= 1
  claim if succeeds { io.write_stdout returned _ }
  claim before io.write_stdout(bytes) {
    any packing.pack(packed_order, packed_by) returned batches {
      identical(packed_order, order)
        and packed_by == rules
        and any lists.checked_list(checked_order, listed) returned text {
          identical(checked_order, order) and listed == batches and bytes == text.bytes
        }
    }
  }

  claim before io.write_stdout(bytes) {
    any OldModule.read(text) returned entries {
      bytes == text.bytes
        and bytes == meaning.spelled(entries)
        and promise.is_list_for(entries, order, rules)
    }
  }

  // There's a list unless a pot is too heavy by itself, the old reader disagrees or the write
  // fails.
  claim if fails {
    (any pot, quantity in order { quantity > 0 and pot.grams > rules.lifting_grams })
      or OldModule.read failed _
      or (any OldModule.read(_) returned found {
        any packing.pack(_, _) returned batches { not meaning.describes_all(found, batches) }
      })
      or io.write_stdout failed _
  }

  batches = packing.pack(order, rules) catch e { fail too_heavy(e, rules) }
  proof promise.from_packing(batches, order, rules)
  list = lists.checked_list(order, batches) catch e { fail failed_check(e, "the list") }
  io.write_stdout(list) catch e {
    fail Failure { exit: :output_lost, message: "the list is incomplete: {e}" }
  }
}

fn print_plan(order: packing.Quantities, rules: Rules, limits: Limits) {
  proved require meaning.has_distinct_models(order) and bellies.has_true_widths(order)

  // All that's printed is a plan for this order, whose lists have passed their check.
  claim never uses Stdout except [io.write_stdout]
  claim io.write_stdout.calls.size <= 1
  claim if succeeds { io.write_stdout returned _ }
  claim before io.write_stdout(bytes) {
    any plans.checked_plan(checked) returned text {
      bytes == text.bytes
        and bytes == plan_meaning.spelled_plan(checked)
        and promise.is_plan_for(checked, order, limits.tighten(rules), limits)
    }
  }

  // There's a plan unless a pot is unfit by itself, a list fails its check or the write fails.
  claim if fails {
    (any pot, quantity in order {
      quantity > 0 and (limits.misfit(pot) is not none or pot.grams > rules.lifting_grams)
    })
      or plans.checked_plan failed _
      or io.write_stdout failed _
  }

  for pot, quantity in order {
    if quantity > 0 and limits.misfit(pot) is some(misfit) {
      message = "one {pot.model} is too {misfit.adjective} for an empty pallet"
      fail Failure { exit: :unfit_pot, message }
    }
  }

  nest_rules = limits.tighten(rules)
  batches = packing.pack(order, nest_rules) catch e { fail too_heavy(e, nest_rules) }
  proof meaning.only_ordered_pots(batches, order)
  plan = Plan(batches, limits)
  proof meaning.lists_the_order(plan.whole, batches, order)
  proof promise.from_packing(batches, order, nest_rules)
  proof plan_meaning.outlines_stay_true(plan, plan_meaning.pots_in(batches), order.keys())
  plan_text = plans.checked_plan(plan) catch e { fail failed_check(e, "a pallet's list") }
  io.write_stdout(plan_text) catch e {
    fail Failure { exit: :output_lost, message: "the plan is incomplete: {e}" }
  }
}

fn run(options: Options) {
  claim never uses Stdout except [print_list, print_plan]
  claim io.write_stdout.calls.size <= 1
  claim if succeeds { io.write_stdout returned _ }

  // Without --pallet, what's printed spells out a right list for the rows of these two files and
  // for these options.
  claim before io.write_stdout(bytes) {
    options.pallet is not none or any read_sheet<Pot>(catalogue_file) returned models {
      any read_sheet<OrderLine>(order_file) returned lines {
        any OldModule.read(text) returned entries {
          identical(catalogue_file, options.catalogue)
            and identical(order_file, options.order)
            and bytes == text.bytes
            and bytes == meaning.spelled(entries)
            and promise.is_right_list(entries, models.rows, lines.rows, options.rules())
        }
      }
    }
  }

  // With --pallet, it spells out a right plan instead.
  claim before io.write_stdout(bytes) {
    options.pallet is none or any read_sheet<Pot>(catalogue_file) returned models {
      any read_sheet<OrderLine>(order_file) returned lines {
        any plans.checked_plan(plan) returned _ {
          identical(catalogue_file, options.catalogue)
            and identical(order_file, options.order)
            and bytes == plan_meaning.spelled_plan(plan)
            and options.limits() is some(stated)
            and promise.is_right_plan(plan, models.rows, lines.rows, options.rules(), stated)
        }
      }
    }
  }

  // It has no reasons of its own to refuse.
  claim if fails {
    read_sheet failed _
      or orders.build_catalogue failed _
      or orders.build_order failed _
      or bellies.check failed _
      or bellies.check_jars failed _
      or print_list failed _
      or print_plan failed _
  }

  models = read_sheet<Pot>(options.catalogue)
  catalogue = orders.build_catalogue(models.rows) catch e { fail bad_input(options.catalogue, e) }
  lines = read_sheet<OrderLine>(options.order)
  order = orders.build_order(lines.rows, catalogue) catch e { fail bad_input(options.order, e) }
  bellies.check(order) catch e { fail bad_input(options.catalogue, e) }
  proof promise.from_rows(models.rows, lines.rows, catalogue, order)

  if options.limits() is some(limits) {
    bellies.check_jars(order) catch e { fail bad_input(options.catalogue, e) }
    print_plan(order, options.rules(), limits)
  } else {
    print_list(order, options.rules())
  }

  // These come last, so that a long plan doesn't push them off the screen.
  warn(options.catalogue, models.warnings)
  warn(options.order, lines.warnings)
}

fn main() -> u8 {
  // Apart from --help, it prints at most one list or plan, for the options on the command line.
  claim never uses Stdout except [cli.read, cli.report, run]
  claim io.write_stdout.calls.size <= 1
  claim before run(given) {
    any cli.read<Options>(_, _, _, _, _) returned options { identical(given, options) }
  }

  // It only exits with 0 once all of that is written, and only with another code on a failure.
  claim if result == 0 { io.write_stdout returned _ } else { cli.read failed _ or run failed _ }

  options = cli.read<Options>("nestpots") catch e { return cli.report(e) }
  run(options) catch failure {
    return io.report(failure.exit.code, "nestpots: {system.unquoted_line(failure.message)}")
  }

  0
}
