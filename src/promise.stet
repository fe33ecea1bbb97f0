// The rules in NOTES.md, as they apply to a printed list or plan. Only claims use this module.
import ./bellies { has_good_belly }
import ./meaning { describes, describes_all, listed, wanted }
import ./nests { Nest, Rules }
import ./old_module { Entry }
import ./orders { Catalogue, OrderLine, ordered }
import ./packing { Batch, Quantities }
import ./pallets { Limits }
import ./plan_meaning { has_true_outlines, is_loading }
import ./plans { Plan }
import ./pots { Grams, Pot, StrawGrams }

// The list has as many of each model as the order's lines add up to, and every nest keeps the
// rules.
pub spec fn is_right_list(
  entries: [Entry],
  rows: [(Int, Pot)],
  lines: [(Int, OrderLine)],
  padding: Int,
  lifting_grams: Int,
  straw_grams: Int,
) -> Bool {
  opaque

  (every model: Text { listed(entries, model) == ordered(lines, model) })
    and (every entry in entries {
      is_right_line(entry, rows, padding, lifting_grams, straw_grams)
    })
}

// The claims on Nest say that its pots have their padding, and sit as low as they can. They go by
// each pot's belly, so that can't be a bad one.
pub spec fn is_right_line(
  entry: Entry,
  rows: [(Int, Pot)],
  padding: Int,
  lifting_grams: Int,
  straw_grams: Int,
) -> Bool {
  entry.copies >= 1 and entry.models.size <= 4 and entry.grams <= lifting_grams and any nest: Nest {
    describes(entry, nest)
      and nest.rules.padding == padding
      and nest.rules.straw_grams == straw_grams
      and every pot in nest.pots {
        has_good_belly(pot) and any row in rows { row.1 == pot }
      }
  }
}

// The pallets are safely loaded with the nests of a right list, by the catalogue's widths.
pub spec fn is_right_plan(
  plan: Plan,
  rows: [(Int, Pot)],
  lines: [(Int, OrderLine)],
  lifting_grams: Int,
  straw_grams: Int,
  limits: Limits,
) -> Bool {
  opaque

  is_right_list(
    plan.whole,
    rows,
    lines,
    limits.padding,
    min(lifting_grams, limits.load_grams),
    straw_grams,
  )
    and is_loading(plan, limits)
    and has_true_outlines(plan, rows.map(row => row.1))
}

// The same rules, for an order that has already been read.
pub spec fn is_list_for(entries: [Entry], order: Quantities, rules: Rules) -> Bool {
  (every model: Text { listed(entries, model) == wanted(order, model) })
    and (every entry in entries {
      entry.copies >= 1 and any nest: Nest {
        describes(entry, nest)
          and nest.rules == rules
          and every pot in nest.pots { packing.stock(order, pot) > 0 }
      }
    })
}

pub spec fn is_plan_for(plan: Plan, order: Quantities, rules: Rules, limits: Limits) -> Bool {
  opaque

  is_list_for(plan.whole, order, rules)
    and is_loading(plan, limits)
    and has_true_outlines(plan, order.keys())
}

pub proof fn from_packing(batches: [Batch], order: Quantities, rules: Rules) {
  require packing.is_packing_of(order, batches)
    and every batch in batches { batch.nest.rules == rules }
  claim every entries: List<Entry> {
    if describes_all(entries, batches)
        and (every model: Text { listed(entries, model) == wanted(order, model) }) {
      is_list_for(entries, order, rules)
    }
  }
}

pub proof fn from_files(
  rows: [(Int, Pot)],
  lines: [(Int, OrderLine)],
  catalogue: Catalogue,
  order: Quantities,
  rules: Rules,
) {
  require orders.is_catalogue_of(rows, catalogue)
  require orders.is_order_of(lines, catalogue, order)
  require bellies.has_good_bellies(order)
  claim every entries: List<Entry> {
    if is_list_for(entries, order, rules) {
      is_right_list(entries, rows, lines, rules.padding, rules.lifting_grams, rules.straw_grams)
    }
  }

  prove every pot, _ in order {
    any row in rows { row.1 == pot }
  }

  prove every entries: List<Entry> {
    if is_list_for(entries, order, rules) {
      every entry in entries {
        is_right_line(entry, rows, rules.padding, rules.lifting_grams, rules.straw_grams)
      }
    }
  }
}

pub proof fn plan_from_files(
  rows: [(Int, Pot)],
  lines: [(Int, OrderLine)],
  catalogue: Catalogue,
  order: Quantities,
  lifting_grams: Grams,
  straw_grams: StrawGrams,
  limits: Limits,
) {
  require orders.is_catalogue_of(rows, catalogue)
  require orders.is_order_of(lines, catalogue, order)
  require bellies.has_good_bellies(order)

  spec rules = limits.nest_rules(lifting_grams, straw_grams)
  claim every plan: Plan {
    if is_plan_for(plan, order, rules, limits) {
      is_right_plan(plan, rows, lines, lifting_grams, straw_grams, limits)
    }
  }

  from_files(rows, lines, catalogue, order, rules)
}
