// Reads the catalogue and the order, which are both CSV.
import csv
import ./packing { Quantities }
import ./pots { Model, Pot }

pub type Catalogue = Map<Model, Pot>

// This bound is far beyond any real order. It keeps a list's totals from overflowing.
type Quantity = Int where 0 <= it <= 1_000_000_000, "must be from 0 to 1,000,000,000"

data OrderLine { model: Model, quantity: Quantity }
OrderLine is csv.Csv

pub data BadInput { message: Text }

pub fn read_catalogue(text: Str) -> Catalogue {
  var catalogue = Catalogue()
  for (line, pot) in read_rows<Pot>(text) {
    if catalogue.has(pot.model) {
      fail BadInput { message: "{pot.model} is listed again, on line {line}" }
    }

    catalogue[pot.model] = pot
  }

  catalogue
}

// Lines that name the same model add up.
pub fn read_order(text: Str, catalogue: Catalogue) -> Quantities {
  var order = Quantities()
  for (line, wanted) in read_rows<OrderLine>(text) {
    pot = catalogue.get(wanted.model)
      else fail BadInput { message: "{wanted.model} isn't in the catalogue, on line {line}" }
    order.get_or_insert(pot, 0) += wanted.quantity
  }

  order
}

// Returns each row with the number of its line.
fn read_rows<T: csv.Csv + Owned>(text: Str) -> List<(Int, T)> {
  var reader = open_table(text) catch e { fail BadInput { message: "{e}" } }

  // Without this, a one-line order with no header would pass for an empty order.
  for column in csv.column_names<T>() {
    if not reader.names.has(column) {
      fail BadInput { message: "the header has no column named {column}" }
    }
  }

  var rows = List<(Int, T)>()
  {
    while reader.next() {
      if reader.row.all(cell => cell.is_blank()) { continue }
      rows.push((reader.line, reader.decode<T>(csv.RecordOptions { trim_cells: true })))
    }
  } catch e {
    fail BadInput { message: "{e}" }
  }

  rows
}

fn open_table(text: Str) -> csv.Reader {
  var reader = csv.named_reader(text, csv.guess_separator(text))
  reader.rename_columns(name => name.trim().lower_ascii())
  reader
}
