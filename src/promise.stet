// The rules in NOTES.md, as they apply to a printed list or plan. Only claims use this module.
import ./bellies { has_good_bellies, has_good_belly }
import ./meaning { describes, describes_all, listed, wanted }
import ./nests { Nest, Rules }
import ./old_module { Entry }
import ./orders { Catalogue, OrderLine, is_catalogue_of, is_order_of, ordered }
import ./packing { Batch, Quantities }
import ./pallets { Limits }
import ./plan_meaning { has_true_outlines, is_loading }
import ./plans { Plan }
import ./pots { Pot }

// The list has as many of each model as the order's lines add up to, and every nest keeps the
// rules.
pub spec fn is_right_list(
  entries: [Entry],
  rows: [(Int, Pot)],
  lines: [(Int, OrderLine)],
  rules: Rules,
) -> Bool {
  opaque

  (every model: Text { listed(entries, model) == ordered(lines, model) })
    and (every entry in entries { is_right_line(entry, rows, rules) })
}

// The claims on Nest say that its pots have their padding, and sit as low as they can. They go by
// each pot's belly, so that can't be a bad one.
pub spec fn is_right_line(entry: Entry, rows: [(Int, Pot)], rules: Rules) -> Bool {
  entry.copies >= 1
    and entry.models.size <= 4
    and entry.grams <= rules.lifting_grams
    and any nest: Nest {
      describes(entry, nest)
        and nest.rules.padding == rules.padding
        and nest.rules.straw_grams == rules.straw_grams
        and every pot in nest.pots {
          has_good_belly(pot) and any row in rows { row.1 == pot }
        }
    }
}

// The pallets are safely loaded with the nests of a right list, by the catalogue's widths.
pub spec fn is_right_plan(
  plan: Plan,
  rows: [(Int, Pot)],
  lines: [(Int, OrderLine)],
  rules: Rules,
  limits: Limits,
) -> Bool {
  opaque

  is_right_list(plan.whole, rows, lines, rules)
    and (every entry in plan.whole { entry.grams <= limits.load_grams })
    and is_loading(plan, limits)
    and has_true_outlines(plan, rows.map(row => row.1))
}

// The same rules, for an order that has already been read.
pub spec fn is_list_for(entries: [Entry], order: Quantities, rules: Rules) -> Bool {
  (every model: Text { listed(entries, model) == wanted(order, model) })
    and (every entry in entries {
      entry.copies >= 1 and any nest: Nest {
        describes(entry, nest)
          and nest.rules == rules
          and every pot in nest.pots { packing.stock(order, pot) > 0 }
      }
    })
}

pub spec fn is_plan_for(plan: Plan, order: Quantities, rules: Rules, limits: Limits) -> Bool {
  opaque

  is_list_for(plan.whole, order, rules)
    and is_loading(plan, limits)
    and has_true_outlines(plan, order.keys())
}

pub proof fn from_packing(batches: [Batch], order: Quantities, rules: Rules) {
  require packing.is_packing_of(order, batches)
    and every batch in batches { batch.nest.rules == rules }
  claim every entries: List<Entry> {
    if describes_all(entries, batches)
        and (every model: Text { listed(entries, model) == wanted(order, model) }) {
      is_list_for(entries, order, rules)
    }
  }
}

// Whatever is right for the order that was built from these rows is right for the rows too.
pub proof fn from_rows(
  rows: [(Int, Pot)],
  lines: [(Int, OrderLine)],
  catalogue: Catalogue,
  order: Quantities,
) {
  require is_catalogue_of(rows, catalogue) and is_order_of(lines, catalogue, order)
  require has_good_bellies(order)
  claim every rules: Rules {
    every entries: List<Entry> {
      if is_list_for(entries, order, rules) { is_right_list(entries, rows, lines, rules) }
    }
  }

  claim every rules: Rules {
    every limits: Limits {
      every plan: Plan {
        if is_plan_for(plan, order, limits.tighten(rules), limits) {
          is_right_plan(plan, rows, lines, rules, limits)
        }
      }
    }
  }

  prove every pot, _ in order {
    any row in rows { row.1 == pot }
  }
}
