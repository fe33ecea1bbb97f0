// What the lines of a packing list mean. Only claims use this module.
import ./nests { Nest }
import ./old_module { Entry }
import ./packing { Batch, Quantities }

// The line has this nest's models from the outside in, its weight, and its highest rim's height.
pub spec fn describes(entry: Entry, nest: Nest) -> Bool {
  entry.models.size == nest.pots.size
    and (every at, pot in nest.pots { entry.models[at] == pot.model })
    and entry.grams == nest.pots.sum(pot => pot.grams)
    and (every at, pot in nest.pots { nest.levels[at] + pot.height <= entry.height_mm })
    and (any at, pot in nest.pots { nest.levels[at] + pot.height == entry.height_mm })
}

// There's one line for each batch, with its number of nests.
pub spec fn describes_all(entries: [Entry], batches: [Batch]) -> Bool {
  entries.size == batches.size and every at, batch in batches {
    entries[at].copies == batch.copies and describes(entries[at], batch.nest)
  }
}

// How many pots of a model are on the list.
pub spec fn listed(entries: [Entry], model: Text) -> Int {
  entries.sum(entry => entry.copies * entry.models.count_of(model))
}

// How many pots of a model are in the order.
pub spec fn wanted(order: Quantities, model: Text) -> Int {
  order.entry_list().sum(entry => if entry.key.model == model { entry.value } else { 0 })
}
