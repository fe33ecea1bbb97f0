// What the lines of a packing list mean, and how they're spelled. Only claims use this module.
import ./nests { Nest }
import ./old_module { Entry }
import ./packing { Batch, Quantities, is_packing_of, packed, stock }
import ./pots { Pot }

// The line has this nest's models from the outside in, its weight with one lot of straw for each
// pot that's inside another, and its highest rim's height.
pub spec fn describes(entry: Entry, nest: Nest) -> Bool {
  entry.models.size == nest.pots.size
    and (every at, pot in nest.pots { entry.models[at] == pot.model })
    and entry.grams
      == nest.pots.sum(pot => pot.grams) + (nest.pots.size - 1) * nest.rules.straw_grams
    and (every at, pot in nest.pots { nest.levels[at] + pot.height <= entry.height_mm })
    and (any at, pot in nest.pots { nest.levels[at] + pot.height == entry.height_mm })
}

// There's one line for each batch, with its number of nests.
pub spec fn describes_all(entries: [Entry], batches: [Batch]) -> Bool {
  entries.size == batches.size and every at, batch in batches {
    entries[at].copies == batch.copies and describes(entries[at], batch.nest)
  }
}

// How many pots of a model are on the list.
pub spec fn listed(entries: [Entry], model: Text) -> Int {
  entries.sum(entry => entry.copies * entry.models.count_of(model))
}

// How many pots of a model are in the order.
pub spec fn wanted(order: Quantities, model: Text) -> Int {
  order.entry_list().sum(entry => if entry.key.model == model { entry.value } else { 0 })
}

// The whole list in the pallet format.
pub spec fn spelled(entries: [Entry]) -> [u8] {
  "PALLET LIST\n".bytes
    + entries.flat_map(entry => spelled_line(entry))
    + "TOTAL ".bytes
    + spelled_totals(entries)
    + "\n".bytes
}

pub spec fn spelled_totals(entries: [Entry]) -> [u8] {
  nest_count = entries.sum(entry => entry.copies)
  pot_count = entries.sum(entry => entry.copies * entry.models.size)
  signed_decimal(nest_count) + " nests ".bytes + signed_decimal(pot_count) + " pots".bytes
}

pub spec fn spelled_line(entry: Entry) -> [u8] {
  "{entry.copies} x ".bytes
    + bracketed(entry.models)
    + " {entry.height_mm}mm {entry.grams}g\n".bytes
}

// The outermost model, and then all that's inside it in one pair of brackets.
pub spec fn bracketed(models: [Text]) -> [u8] {
  outer = models.first() else return []
  if models.size == 1 { outer.bytes } else { outer.bytes + ['['] + bracketed(models[1..]) + [']'] }
}

pub spec fn has_distinct_models(order: Quantities) -> Bool {
  every a, _ in order {
    every b, _ in order {
      if a.model == b.model { a == b }
    }
  }
}

// The packer counts pots, and the list only has their models' codes. The two counts agree.
pub proof fn lists_the_order(entries: [Entry], batches: [Batch], order: Quantities) {
  claim if describes_all(entries, batches)
      and is_packing_of(order, batches)
      and has_distinct_models(order) {
    every model: Text { listed(entries, model) == wanted(order, model) }
  }

  if describes_all(entries, batches)
      and is_packing_of(order, batches)
      and has_distinct_models(order) {
    only_ordered_pots(batches, order)
    prove every model: Text { listed(entries, model) == wanted(order, model) } by {
      if order.keys().first_where(pot => pot.model == model) is some(pot) {
        listed_as_packed(entries, batches, pot)
      } else {
        prove every entry in entries { entry.models.count_of(model) == 0 }
      }
    }
  }
}

pub proof fn only_ordered_pots(batches: [Batch], order: Quantities) {
  require is_packing_of(order, batches)
  claim every batch in batches {
    every pot in batch.nest.pots { stock(order, pot) > 0 }
  }
}

proof fn listed_as_packed(entries: [Entry], batches: [Batch], pot: Pot) {
  require describes_all(entries, batches)
  require every batch in batches {
    every each in batch.nest.pots {
      if each.model == pot.model { each == pot }
    }
  }

  claim listed(entries, pot.model) == packed(batches, pot)

  if batches.size > 0 {
    last = batches.size - 1
    listed_as_packed(entries[..last], batches[..last], pot)
    prove entries[last].models.count_of(pot.model) == batches[last].nest.pots.count_of(pot)
  }
}
