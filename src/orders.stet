// Builds the catalogue and the order from the rows of their files. Each row comes with the number
// of its line.
import csv
import ./meaning { wanted }
import ./packing { Quantities }
import ./pots { Model, Pot }
import ./sheets { BadInput }

pub type Catalogue = Map<Model, Pot>

// This bound is far beyond any real order.
pub type Quantity = Int where 0 <= it <= 1_000_000_000, "must be from 0 to 1,000,000,000"

pub data OrderLine { model: Model, quantity: Quantity }
OrderLine is csv.Csv

// The total of the order's lines that name a model.
pub spec fn ordered(lines: [(Int, OrderLine)], model: Text) -> Int {
  lines.sum(line => if line.1.model == model { line.1.quantity } else { 0 })
}

// The catalogue has each row's pot under its own model, and nothing else.
pub spec fn is_catalogue_of(rows: [(Int, Pot)], catalogue: Catalogue) -> Bool {
  (every row in rows { catalogue.get(row.1.model) == row.1 })
    and (every model, pot in catalogue {
      pot.model == model and any row in rows { row.1 == pot }
    })
}

// The order has the catalogue's pots, and as many of each model as its lines add up to.
pub spec fn is_order_of(
  lines: [(Int, OrderLine)],
  catalogue: Catalogue,
  order: Quantities,
) -> Bool {
  (every pot, _ in order { catalogue.get(pot.model) == pot })
    and (every model: Text { wanted(order, model) == ordered(lines, model) })
}

pub fn build_catalogue(rows: [(Int, Pot)]) -> Catalogue {
  claim if succeeds { is_catalogue_of(rows, result) }

  // It's only refused for a model that's listed twice.
  claim if fails {
    any at, row in rows {
      any earlier in rows[..at] { earlier.1.model == row.1.model }
    }
  }

  var catalogue = Catalogue()
  for at, (line, pot) in rows {
    invariant is_catalogue_of(rows[..at], catalogue)

    if catalogue.has(pot.model) {
      fail BadInput { message: "{pot.model} is listed again, on line {line}" }
    }

    catalogue[pot.model] = pot
  }

  catalogue
}

// Lines that name the same model add up, to at most `most_of_a_model`. That's all that Quantities
// can hold, unless a test lowers it.
pub fn build_order(
  lines: [(Int, OrderLine)],
  catalogue: Catalogue,
  most_of_a_model: Size = Size.largest(),
) -> Quantities {
  proved require every model, pot in catalogue { pot.model == model }
  claim if succeeds { is_order_of(lines, catalogue, result) }

  // It's only refused for an unknown model, or for too many of one.
  claim if fails {
    any line in lines {
      not catalogue.has(line.1.model) or ordered(lines, line.1.model) > most_of_a_model
    }
  }

  var order = Quantities()
  for at, (line, item) in lines {
    invariant is_order_of(lines[..at], catalogue, order)
    invariant every model, pot in catalogue {
      packing.stock(order, pot) == ordered(lines[..at], model)
    }

    pot = catalogue.get(item.model)
      else fail BadInput { message: "{item.model} isn't in the catalogue, on line {line}" }
    edit total = order.get_or_insert(pot, 0)
    if item.quantity > most_of_a_model - total {
      proof total_so_far(lines, at)
      fail BadInput { message: "there are too many of {item.model} to count, on line {line}" }
    }

    total += item.quantity
  }

  order
}

// No quantity is negative, so later lines can't bring a total back under the limit.
proof fn total_so_far(lines: [(Int, OrderLine)], at: Int) {
  require 0 <= at < lines.size
  claim ordered(lines[..at], lines[at].1.model) + lines[at].1.quantity
    <= ordered(lines, lines[at].1.model)
}
