// Calls legacy/pallet_list.py, which defines the pallet format. old_module.py answers the port.

// One line of a list: a number of identical nests, and one nest's models from the outside in, with
// its height and weight.
pub data Entry { copies: Int, models: List<Text>, height_mm: Int, grams: Int }

// One line of an order for the old writer. `rise_mm` is the height that each further pot adds to a
// nest, or none if the model doesn't go inside itself.
pub data Item { model: Text, quantity: Int, height_mm: Int, rise_mm: Int?, grams: Int }

pub data Unreadable { line: Int, reason: Text }

pub port OldModule {
  read(text: Str) readonly -> List<Entry> fails Unreadable

  // The writer that this program replaces. Only tests call it, to compare the two.
  write(order: [Item], lifting_grams: Int) readonly -> Text
}
