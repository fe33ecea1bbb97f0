// Makes a loading plan, writes it, and checks each pallet's list through the old reader.
import ./bellies { has_true_width }
import ./lists { is_writable }
import ./loading { Block }
import ./meaning { spelled }
import ./nests { Nest }
import ./old_module { Entry, OldModule }
import ./packing { Batch }
import ./pallets { Limits, Outline, Pallet, Waiting, fits_alone }
import ./plan_meaning { is_true_outline, own_list, pots_in, spelled_block }

// Each place on a pallet names a line of `whole`, which is the list for the whole order.
pub type Plan { pub readonly whole: List<Entry>, pub readonly blocks: List<Block> }
  claim is_writable(@whole) and every block in @blocks { has_lines_of(block.pallet, @whole) }

spec fn has_lines_of(pallet: Pallet, whole: [Entry]) -> Bool {
  every place in pallet.places { place.outline.line < whole.size }
}

pub spec fn fits_empty_pallet(nest: Nest, limits: Limits) -> Bool {
  nest.rules.lifting_grams <= limits.load_grams
    and nest.rules.max_height is some(most)
    and most <= limits.height
    and every pot in nest.pots { has_true_width(pot) and limits.misfit(pot) is none }
}

pub fn Plan.new(batches: [Batch], limits: Limits) -> Plan {
  proved require every batch in batches { fits_empty_pallet(batch.nest, limits) }
  claim terminates
  claim meaning.describes_all(result.whole, batches)
  claim plan_meaning.is_loading(result, limits)
  claim plan_meaning.has_true_outlines(result, pots_in(batches))

  whole = lists.entries_for(batches)
  var queue = List<Waiting>()
  for line, batch in batches {
    invariant every waiting in queue {
      waiting.copies > 0
        and waiting.taken == 0
        and fits_alone(waiting.outline, limits)
        and is_true_outline(waiting.outline, whole, pots_in(batches))
    }

    invariant every each in 0..batches.size {
      loading.copies_of(queue, each) == if each < line { batches[each].copies } else { 0 }
    }

    queue.push(Waiting { outline: outline_of(batch.nest, line, limits), copies: batch.copies })
  }

  blocks = loading.load_pallets(queue, limits)
  prove every model: Text {
    plan_meaning.on_pallets(blocks, whole, model) == meaning.listed(whole, model)
  } by {
    plan_meaning.every_pot_is_listed(blocks, whole, model)
  }

  Plan { whole, blocks }
}

// The widest pot may be any of them, since a flared one can stand in a narrower straight one.
fn outline_of(nest: Nest, line: Size, limits: Limits) -> Outline {
  proved require fits_empty_pallet(nest, limits)
  claim fits_alone(result, limits)
  claim result.line == line and result.height == nest.height() and result.grams == nest.grams()
  claim every pot in nest.pots { pot.width() <= 2 * result.radius }

  width = nest.pots.map(pot => pot.width()).max() else panic("a nest is never empty")
  Outline { line, radius: width.ceil_div(2), height: nest.height(), grams: nest.grams() }
}

// Returns the plan's text, once the old reader has checked each pallet's list.
pub fn checked_plan(plan: Plan) -> Text {
  claim if succeeds { result.bytes == plan_meaning.spelled_plan(plan) }

  // The old reader has found in each pallet's list just the nests that are placed on it.
  claim if succeeds {
    every block in plan.blocks {
      any OldModule.read(list) returned found {
        found == own_list(block.pallet, plan.whole) and list.bytes == spelled(found)
      }
    }
  }

  claim if fails { lists.format_and_read_back failed _ }

  var text = ""
  for block in plan.blocks {
    list = lists.format_and_read_back(own_entries(block.pallet, plan.whole))
    text.add(format_block(block, plan.whole, list))
  }

  pallet_count = plan.blocks.sum(block => i128(block.copies))
  text + "SHIPMENT {pallet_count} pallets {lists.format_totals(plan.whole)}\n"
}

// Returns the whole list's lines for the nests on one pallet, with the number that it has of each.
fn own_entries(pallet: Pallet, whole: [Entry]) -> List<Entry> {
  proved require is_writable(whole) and has_lines_of(pallet, whole)
  claim result == own_list(pallet, whole) and is_writable(result)

  var counts = List.filled(whole.size, 0), own = List<Entry>()
  for at, place in pallet.places {
    invariant every line, count in counts {
      count == pallet.places[..at].count(done => done.outline.line == line)
    }

    counts[place.outline.line] += 1
  }

  for line, entry in whole {
    invariant own == own_list(pallet, whole[..line]) and is_writable(own)

    if counts[line] > 0 { own.push(Entry { ..entry, copies: counts[line] }) }
  }

  own
}

fn format_block(block: Block, whole: [Entry], list: Str) -> Text {
  proved require is_writable(whole) and has_lines_of(block.pallet, whole)
  proved require list.bytes == spelled(own_list(block.pallet, whole))
  claim result.bytes == spelled_block(block, whole)

  places = block.pallet.places
  var layers = ""
  for at, place in places {
    invariant layers.bytes == plan_meaning.spelled_places(places[..at], whole)

    if at == 0 or place.level != places[at - 1].level { layers.add("LAYER {place.level}mm\n") }
    layers.add("{place.x},{place.y} {lists.format_nest(whole[place.outline.line])}\n")
  }

  "{block.copies} x PALLET {block.pallet.top}mm {block.pallet.grams}g\n{layers}{list}\n"
}
