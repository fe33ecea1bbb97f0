// The rules in NOTES.md, as they apply to a printed list. Only claims use this module.
import ./meaning { describes, describes_all, listed, wanted }
import ./nests { Nest, Rules }
import ./old_module { Entry }
import ./orders { Catalogue, OrderLine, ordered }
import ./packing { Batch, Quantities }
import ./pots { Pot }

// `rows` and `lines` are those of the catalogue's file and of the order's.
pub spec fn is_right_list(
  entries: [Entry],
  rows: [(Int, Pot)],
  lines: [(Int, OrderLine)],
  padding: Int,
  lifting_grams: Int,
) -> Bool {
  (every model: Text { listed(entries, model) == ordered(lines, model) })
    and (every entry in entries { is_right_line(entry, rows, padding, lifting_grams) })
}

// The claims on Nest say that its pots have their padding, and sit as low as they can.
pub spec fn is_right_line(
  entry: Entry,
  rows: [(Int, Pot)],
  padding: Int,
  lifting_grams: Int,
) -> Bool {
  entry.copies >= 1 and entry.models.size <= 4 and entry.grams <= lifting_grams and any nest: Nest {
    describes(entry, nest) and nest.rules.padding == padding and every pot in nest.pots {
      any row in rows { row.1 == pot }
    }
  }
}

// The same rules, for an order that has already been read.
pub spec fn is_list_for(entries: [Entry], order: Quantities, rules: Rules) -> Bool {
  (every model: Text { listed(entries, model) == wanted(order, model) })
    and (every entry in entries {
      entry.copies >= 1 and any nest: Nest {
        describes(entry, nest) and nest.rules == rules and every pot in nest.pots { order.has(pot) }
      }
    })
}

pub proof fn from_packing(batches: [Batch], order: Quantities, rules: Rules) {
  require packing.is_packing_of(order, batches)
    and every batch in batches { batch.nest.rules == rules }
  claim every entries: List<Entry> {
    if describes_all(entries, batches)
        and (every model: Text { listed(entries, model) == wanted(order, model) }) {
      is_list_for(entries, order, rules)
    }
  }

  meaning.only_ordered_pots(batches, order)
}

pub proof fn from_files(catalogue: Catalogue, order: Quantities, rules: Rules) {
  claim every rows: List<(Int, Pot)> {
    every lines: List<(Int, OrderLine)> {
      every entries: List<Entry> {
        if orders.is_catalogue_of(rows, catalogue)
            and orders.is_order_of(lines, catalogue, order)
            and is_list_for(entries, order, rules) {
          is_right_list(entries, rows, lines, rules.padding, rules.lifting_grams)
        }
      }
    }
  }
}
