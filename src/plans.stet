// Writes a loading plan, and checks each pallet's list through the old reader.
import ./lists
import ./loading { Block }
import ./nests { Nest }
import ./old_module { Entry }
import ./orders { Widths }
import ./packing { Batch }
import ./pallets { Limits, Outline, Pallet, Waiting }

// Each nest has to fit on an empty pallet.
pub fn checked_plan(batches: [Batch], widths: Widths, limits: Limits) -> Text {
  whole = lists.entries_for(batches)
  blocks = loading.load(waiting_for(batches, widths), limits)

  var text = ""
  for block in blocks {
    text.add(format_block(block, whole, lists.checked_text(own_entries(block.pallet, whole))))
  }

  pallet_count = blocks.sum(block => i128(block.copies))
  text + "SHIPMENT {pallet_count} pallets {lists.format_totals(whole)}\n"
}

fn waiting_for(batches: [Batch], widths: Widths) -> List<Waiting> {
  List.filled_by(batches.size, line => Waiting {
    outline: outline_of(batches[line].nest, line, widths),
    copies: batches[line].copies,
  })
}

// The widest pot may be any of them, since a flared one can stand in a narrower straight one.
fn outline_of(nest: Nest, line: Size, widths: Widths) -> Outline {
  width = nest.pots.map(pot => widths[pot]).max() else panic("a nest is never empty")
  Outline { line, radius: width.ceil_div(2), height: nest.height(), grams: nest.grams() }
}

// Returns the whole list's lines for the nests on one pallet, with the number that it has of each.
fn own_entries(pallet: Pallet, whole: [Entry]) -> List<Entry> {
  var counts = List.filled(whole.size, 0), own = List<Entry>()
  for place in pallet.places { counts[place.outline.line] += 1 }
  for line, entry in whole {
    if counts[line] > 0 { own.push(Entry { ..entry, copies: counts[line] }) }
  }

  own
}

fn format_block(block: Block, whole: [Entry], own_list: Str) -> Text {
  places = block.pallet.places
  var text = "{block.copies} x PALLET {block.pallet.top}mm {block.pallet.grams}g\n"
  for at, place in places {
    if at == 0 or place.level != places[at - 1].level { text.add("LAYER {place.level}mm\n") }
    text.add("{place.x},{place.y} {lists.format_nest(whole[place.outline.line])}\n")
  }

  text + "{own_list}\n"
}
