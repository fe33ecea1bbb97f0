import ./old_module { Item, OldModule }
import ./samples { Detail, Sketch, order_of, pot, sketched_order }

const usual = Rules { padding: 10, lifting_grams: 25_000 }

fn large() -> Pot {
  pot("LARGE", height: 400, base: 280, top: 500, grams: 11_000)
}

fn medium() -> Pot { pot("MEDIUM", height: 300, base: 200, top: 370, grams: 5000) }
fn small() -> Pot { pot("SMALL", height: 160, base: 100, top: 220, grams: 1500) }

fn nests_for(order: [(Pot, Size)], rules: Rules = usual) -> List<Text> {
  pack(order_of(order), rules).map(batch => {
    "{batch.copies} x {batch.nest.pots.map(each => "{each.model}").join(" ")}"
  })
}

expect nests_for([]).is_empty()

test "different models travel together" {
  expect nests_for([(small(), 2), (large(), 1), (medium(), 1)]) == ["1 x LARGE MEDIUM SMALL SMALL"]
}

test "a light pot uses the weight that a wider one would exceed" {
  expect nests_for([(large(), 5), (medium(), 6), (small(), 4)])
    == ["2 x LARGE LARGE SMALL SMALL", "1 x LARGE MEDIUM MEDIUM", "1 x MEDIUM MEDIUM MEDIUM MEDIUM"]
}

test "a pot whose straw would make a nest too heavy goes in another" {
  order = [(large(), Size(2)), (small(), Size(2))]  // They weigh just 25 kg.
  expect nests_for(order) == ["1 x LARGE LARGE SMALL SMALL"]
  expect nests_for(order, Rules { ..usual, straw_grams: 1 })
    == ["1 x LARGE LARGE SMALL", "1 x SMALL"]
  expect nests_for(order, Rules { ..usual, straw_grams: 3001 })
    == ["1 x LARGE SMALL SMALL", "1 x LARGE"]
}

test "a small pot uses the height that a wider one would exceed" {
  expect nests_for([(medium(), 3), (small(), 1)], Rules { ..usual, max_height: 380 })
    == ["1 x MEDIUM MEDIUM SMALL", "1 x MEDIUM"]
}

test "a flared pot stands in a narrower straight one" {
  tube = pot("TUBE", height: 300, base: 280, top: 300)
  cone = pot("CONE", height: 300, base: 100, top: 340)
  expect nests_for([(tube, 3), (cone, 1)]) == ["1 x TUBE CONE", "2 x TUBE"]
}

test "a huge order is packed a batch at a time" {
  expect nests_for([(small(), 1_000_000_001)])
    == ["250000000 x SMALL SMALL SMALL SMALL", "1 x SMALL"]
}

test "the largest measures, weights and quantities are packed" {
  huge = pot("HUGE", height: pots.max_mm, base: 21, top: pots.max_mm, grams: 250_000_000)
  order: Quantities = Map.of_pairs([(huge, Size(1 << 56))])
  batches = pack(order, Rules { padding: 10, lifting_grams: 1_000_000_000 })
  expect batches.map(batch => (Int(batch.copies), batch.nest.grams())) == [(1 << 54, 1_000_000_000)]
}

test "a pot that's too heavy by itself is refused, unless none is ordered" {
  heavy = Pot { ..small(), grams: 25_001 }
  expect nests_for([(large(), 1), (heavy, 1)]) fails TooHeavy { model: "SMALL", grams: 25_001 }
  expect nests_for([(large(), 1), (heavy, 0)]) == ["1 x LARGE"]
  expect nests_for([(Pot { ..small(), grams: 25_000 }, 2)]) == ["2 x SMALL"]
}

test "the order of the lines doesn't matter" (lines: List<(Sketch, Detail)>) {
  order = sketched_order(lines)
  backward = Map.of(order.entry_list().reversed(), entry => (entry.key, entry.value))
  expect pack(order, usual) == pack(backward, usual)
}

test "jars travel singly, in their place by width, and change no other nest" (
  lines: List<(Sketch, Detail)>,
  jars: List<(Sketch, Detail, Bool)>,
) {
  var order = sketched_order(lines), singles = List<(Int, List<Pot>)>()
  without_jars = pack(order, usual)
  for at, (sketch, quantity, is_bellied) in jars {
    jar = if is_bellied { sketch.bellied("J{at}") } else { sketch.jar("J{at}") }
    order[jar] = quantity
    if quantity > 0 { singles.push((quantity, [jar])) }
  }

  batches = pack(order, usual)
  expect batches.filter(batch => not has_jar(batch)) == without_jars
  expect batches.filter(batch => has_jar(batch)).map(batch => (Int(batch.copies), batch.nest.pots))
    == singles.sorted_by(((_, alone)) => (-alone[0].top, -alone[0].height, alone[0].model[..]))
  expect batches.map(batch => -widest(batch.nest)).is_sorted()
}

fn has_jar(batch: Batch) -> Bool { batch.nest.pots.any(each => each.model.starts_with("J")) }

// Packs as README.md describes, one nest at a time, from a heap of single pots.
fn nests_one_by_one(order: Quantities, rules: Rules) -> List<List<Pot>> {
  var heap = List<Pot>(), made = List<List<Pot>>()
  for each, quantity in order { heap.append(List.filled(quantity, each)) }
  heap.sort_by(each => (-each.top, -each.height, each.model[..]))

  while not heap.is_empty() {
    var inside: List<Pot> = [heap.remove(0)], passed_over = List<Pot>()
    for each in heap {
      tries = List.filled_by(inside.size + 1, at => inside[..at] + [each] + inside[at..])
      if tries.last_where(tried => is_allowed(tried, rules)) is some(larger) {
        inside = copy larger
      } else {
        passed_over.push(each)
      }
    }

    made.push(inside)
    heap = passed_over
  }

  made
}

// This weighs the pots and their straw itself, and only asks Nest about their shapes.
fn is_allowed(outside_in: [Pot], rules: Rules) -> Bool {
  grams = outside_in[0].grams + outside_in[1..].sum(each => each.grams + rules.straw_grams)
  grams <= rules.lifting_grams
    and Nest.of(outside_in, Rules { ..rules, lifting_grams: 1_000_000_000 }) is not none
}

test "batches are what packing one nest at a time would give" (
  lines: List<(Sketch, Detail)>,
  padding: Detail,
  spare_kilograms: Detail,
  headroom: Detail?,
  straw: Detail,
) {
  order = sketched_order(lines.first_items(6))
  tallest = order.keys().map(each => each.height).max() else 1
  max_height = headroom.map(spare => pots.Length(tallest + 20 * spare))
  rules = Rules {
    padding,
    lifting_grams: 16_000 + 2000 * spare_kilograms,
    straw_grams: 250 * straw,
    max_height,
  }

  expect pack(order, rules).flat_map(batch => List.filled(batch.copies, batch.nest.pots))
    == nests_one_by_one(order, rules)
}

// The old writer is only told to nest a model where our own rules would, a quarter inside included.
test "it never takes more nests or more floor than the old writer" (lines: List<(Sketch, Detail)>) {
  order = sketched_order(lines)
  items = order.map((each, quantity) => {
    pair = Nest.of([each, each], usual)
    rise_mm = pair.map(nest => nest.height() - each.height)
    Item { model: each.model, quantity, height_mm: each.height, rise_mm, grams: each.grams }
  })

  widths = Map.of(order.keys(), each => ("{each.model}", each.top))
  entries = OldModule.read(OldModule.write(items, usual.lifting_grams))

  batches = pack(order, usual)
  expect batches.sum(batch => batch.copies) <= entries.sum(entry => entry.copies)
  expect batches.sum(batch => batch.copies * widest(batch.nest).pow(2))
    <= entries.sum(entry => entry.copies * Int(widths[entry.models[0]]).pow(2))
}

fn widest(nest: Nest) -> Int {
  nest.pots.map(each => each.top).max() else panic("it has a pot")
}
