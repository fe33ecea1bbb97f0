// Writes a packing list, and checks it through the old reader.
import ./meaning { describes_all, has_distinct_models, listed, spelled, wanted }
import ./nests
import ./old_module { Entry, OldModule }
import ./packing { Batch, Quantities }

// Either of these means a bug, or that the old module's format has changed.
pub type CheckFailure = refused(line: Int, reason: Text) | misread

// The pallet format has no way to write an empty nest, or one that's too deep.
pub spec fn is_writable_line(entry: Entry) -> Bool { 1 <= entry.models.size <= nests.max_pots }

pub spec fn is_writable(entries: [Entry]) -> Bool {
  every entry in entries { is_writable_line(entry) }
}

// Returns the list for batches that were packed from this order.
pub fn checked_list(order: Quantities, batches: [Batch]) -> Text {
  // The text spells out these nests and the ordered pots, and the old reader has found them in it.
  claim if succeeds {
    any OldModule.read(text) returned found {
      text == result
        and text.bytes == spelled(found)
        and describes_all(found, batches)
        and every model: Text { listed(found, model) == wanted(order, model) }
    }
  }

  // A right packing is only stopped if the old reader refuses the list or finds something else in
  // it.
  claim if fails and packing.is_packing_of(order, batches) and has_distinct_models(order) {
    OldModule.read failed _
      or any OldModule.read(_) returned found { not describes_all(found, batches) }
  }

  entries = entries_for(batches)
  proof meaning.lists_the_order(entries, batches, order)
  text = format_and_read_back(entries)
  if not holds_order(entries, order) { fail CheckFailure.misread }
  text
}

// Returns a list with these lines, once the old reader has found just those in it.
pub fn format_and_read_back(entries: [Entry]) -> Text {
  proved require is_writable(entries)
  claim if succeeds {
    result.bytes == spelled(entries)
      and any OldModule.read(text) returned found { text == result and found == entries }
  }

  claim if fails {
    OldModule.read failed _ or any OldModule.read(_) returned found { found != entries }
  }

  text = format(entries)
  found = OldModule.read(text) catch e { fail CheckFailure.refused(e.line, e.reason) }
  if found != entries { fail CheckFailure.misread }
  text
}

pub fn entries_for(batches: [Batch]) -> List<Entry> {
  claim describes_all(result, batches)

  batches.map(batch => Entry {
    copies: batch.copies,
    models: batch.nest.pots.map(pot => "{pot.model}"),
    height_mm: batch.nest.height(),
    grams: batch.nest.grams(),
  })
}

fn format(entries: [Entry]) -> Text {
  proved require is_writable(entries)
  claim result.bytes == spelled(entries)

  var text = "PALLET LIST\n"
  for entry in entries { text.add(format_line(entry)) }

  text + "TOTAL {format_totals(entries)}\n"
}

pub fn format_totals(entries: [Entry]) -> Text {
  proved require is_writable(entries)
  claim result.bytes == meaning.spelled_totals(entries)

  // The count of pots fits in an i128 all the way along. A line has up to 2^63 nests, since that's
  // the range of an Int, and a list has no more lines than the largest Size.
  spec most_on_a_line = nests.max_pots * (1 << 63)
  spec most_in_all = most_on_a_line * Size.largest()
  prove every done in 0..=entries.size {
    -most_in_all <= entries[..done].sum(entry => entry.copies * entry.models.size) <= most_in_all
  } by {
    sum_bounds(
      entries[..done],
      entry => entry.copies * entry.models.size,
      -most_on_a_line,
      most_on_a_line,
    )
  }

  // One model's quantity fits in an Int, but the total of many models may not.
  nest_count = entries.sum(entry => i128(entry.copies))
  pot_count = entries.sum(entry => i128(entry.copies) * entry.models.size)
  "{nest_count} nests {pot_count} pots"
}

fn format_line(entry: Entry) -> Text {
  proved require is_writable_line(entry)
  claim result.bytes == meaning.spelled_line(entry)

  "{entry.copies} x {format_nest(entry)} {entry.height_mm}mm {entry.grams}g\n"
}

pub fn format_nest(entry: Entry) -> Text {
  proved require is_writable_line(entry)
  claim result.bytes == meaning.bracketed(entry.models)

  entry.models.join("[") + "]".repeat(entry.models.size - 1)
}

// Counts each model in the entries against the order, without relying on the packer.
fn holds_order(entries: [Entry], order: Quantities) -> Bool {
  proved require every entry in entries { entry.models.size <= nests.max_pots }
  claim result == every model: Text { listed(entries, model) == wanted(order, model) }

  var missing = Map<Text, i128>()
  for pot, quantity in order { missing.get_or_insert(pot.model, 0) += quantity }
  for at, entry in entries {
    invariant every model: Text {
      (missing.get(model) else 0) == wanted(order, model) - listed(entries[..at], model)
    }

    for place, model in entry.models {
      invariant every each: Text {
        (missing.get(each) else 0)
          == wanted(order, each)
            - listed(entries[..at], each)
            - entry.copies * entry.models[..place].count_of(each)
      }

      missing.get_or_insert(model, 0) -= entry.copies
    }
  }

  missing.all((_, count) => count == 0)
}
