import ./layers { Deck, PalletMm, Radius }
import ./pallets { Outline }
import ./pots { Grams }
import ./samples { Detail }
import ./loading_model

const usual = Limits {
  deck: Deck { length: 1200, width: 800 },
  height: 1800,
  load_grams: 600_000,
  padding: 10,
}

fn nests(line: Size, copies: Size, radius: Radius, height: PalletMm, grams: Grams = 1) -> Waiting {
  Waiting { outline: Outline { line, radius, height, grams }, copies }
}

// Shows each nest as its line and its level.
fn blocks_for(list: [Waiting], limits: Limits = usual) -> List<Text> {
  load_pallets(list, limits).map(block => {
    places = block.pallet.places.map(place => "{place.outline.line}@{place.level}")
    "{block.copies} x {places.join(" ")}"
  })
}

expect blocks_for([]).is_empty()

test "the widest go first, with ties in the list's order" {
  expect blocks_for([nests(0, 1, 50, 100), nests(1, 2, 90, 100), nests(2, 1, 50, 900)])
    == ["1 x 1@0 1@0 0@0 2@0"]
}

test "a layer stands on a board over the padding, and may reach the height exactly" {
  list = [nests(0, 2, 400, 500)]
  expect blocks_for(list, Limits { ..usual, height: 1030 }) == ["1 x 0@0 0@530"]
  expect blocks_for(list, Limits { ..usual, height: 1029 }) == ["2 x 0@0"]
}

test "a nest that's too tall or heavy is passed over for a narrower one" {
  expect blocks_for([nests(0, 2, 400, 1000), nests(1, 1, 390, 700)])
    == ["1 x 0@0 1@1030", "1 x 0@0"]
  expect blocks_for([nests(0, 2, 100, 100, grams: 400_000), nests(1, 1, 90, 100, grams: 200_000)])
    == ["1 x 0@0 1@0", "1 x 0@0"]
}

test "a pallet takes at most 1,000 nests, in one layer or in many" {
  blocks = load_pallets([nests(0, 2001, radius: each(2, 60), height: 10)], usual)
  expect blocks.map(block => (Int(block.copies), block.pallet.places.size)) == [(2, 1000), (1, 1)]
}

test "the largest quantity is loaded a block at a time" {
  expect blocks_for([nests(0, 1 << 56, 400, 500)])
    == ["{(1 << 56) / 3} x 0@0 0@530 0@1060", "1 x 0@0"]
  expect blocks_for([nests(0, 1 << 56, 400, 1800)]) == ["{1 << 56} x 0@0"]
}

data Sample { copies: Detail, radius: Detail, height: Detail, grams: Detail }

test "blocks are what loading one nest at a time would give" (
  samples: List<Sample>,
  spare: [Detail; 4],
  padding: Detail,
) {
  limits = Limits {
    deck: Deck { length: 16 + spare[0], width: 16 + spare[1] },
    height: 16 + 6 * spare[2],
    load_grams: 16 + 20 * spare[3],
    padding: padding / 3,
  }

  var list = List<Waiting>()
  for line, sample in samples.first_items(8) {
    list.push(
      nests(line, 1 + sample.copies, 1 + sample.radius / 2, 1 + sample.height, 1 + sample.grams)
    )
  }

  blocks = load_pallets(list, limits)
  singly = list.flat_map(waiting => List.filled(waiting.copies, waiting.outline))
  expect blocks.flat_map(block => List.filled(block.copies, block.pallet.places))
    == loading_model.load_one_by_one(singly, limits)
  for at in 1..blocks.size {
    expect blocks[at].pallet.places != blocks[at - 1].pallet.places
  }
}
