// Writes a packing list, and checks it through the old reader.
import ./meaning { describes_all, listed, wanted }
import ./old_module { Entry, OldModule }
import ./packing { Batch, Quantities }

// Either of these means a bug, or that the old module's format has changed.
pub type CheckFailure = refused(line: Int, reason: Text) | misread

// Returns the list for batches that were packed from this order.
pub fn checked_list(order: Quantities, batches: [Batch]) -> Text {
  // The old reader has read this very text, and found these nests and the ordered pots in it.
  claim if succeeds {
    any OldModule.read(text) returned found {
      text == result
        and describes_all(found, batches)
        and every model: Text { listed(found, model) == wanted(order, model) }
    }
  }

  entries = entries_for(batches)
  text = format(entries)
  found = OldModule.read(text) catch e { fail CheckFailure.refused(e.line, e.reason) }
  if found != entries or not holds_order(found, order) { fail CheckFailure.misread }
  text
}

fn entries_for(batches: [Batch]) -> List<Entry> {
  claim describes_all(result, batches)

  batches.map(batch => Entry {
    copies: batch.copies,
    models: batch.nest.pots.map(pot => "{pot.model}"),
    height_mm: batch.nest.height(),
    grams: batch.nest.grams(),
  })
}

fn format(entries: [Entry]) -> Text {
  var text = "PALLET LIST\n"
  for entry in entries {
    nest = entry.models.join("[") + "]".repeat(entry.models.size - 1)
    text.add("{entry.copies} x {nest} {entry.height_mm}mm {entry.grams}g\n")
  }

  nests = entries.sum(entry => entry.copies)
  pots = entries.sum(entry => entry.copies * entry.models.size)
  text + "TOTAL {nests} nests {pots} pots\n"
}

// Counts each model in the entries against the order, without relying on the packer.
fn holds_order(entries: [Entry], order: Quantities) -> Bool {
  claim result == every model: Text { listed(entries, model) == wanted(order, model) }

  var missing = Map<Text, Int>()
  for pot, quantity in order { missing.get_or_insert(pot.model, 0) += quantity }
  for at, entry in entries {
    invariant every model: Text {
      (missing.get(model) else 0) == wanted(order, model) - listed(entries[..at], model)
    }

    for place, model in entry.models {
      invariant every each: Text {
        (missing.get(each) else 0)
          == wanted(order, each)
            - listed(entries[..at], each)
            - entry.copies * entry.models[..place].count_of(each)
      }

      missing.get_or_insert(model, 0) -= entry.copies
    }
  }

  missing.all((_, count) => count == 0)
}
