import ./samples { Detail, Sketch, planter, pot }

const usual = Rules { padding: 10, lifting_grams: 25_000 }

fn nest_of(outside_in: [Pot]) -> Nest { Nest.of(outside_in, usual) else panic("they should fit") }

test "identical pots ride up until the padding fits" {
  nest = nest_of(List.filled(4, planter()))
  expect nest.levels == [0, 80, 160, 240]
  expect nest.height() == 540 and nest.grams() == 4000
}

test "a pot that's wholly inside adds no height" {
  nest = nest_of([planter(), pot("SMALL", height: 100, base: 60, top: 100)])
  expect nest.levels == [0, 20] and nest.height() == 300
}

test "a nest has from one to four pots" {
  expect Nest.of([], usual) is none
  expect Nest.of(List.filled(5, planter()), usual) is none
}

test "a nest may weigh exactly the lifting weight" {
  expect Nest.of([planter(), planter()], Rules { ..usual, lifting_grams: 2000 }) is not none
  expect Nest.of([planter(), planter()], Rules { ..usual, lifting_grams: 1999 }) is none
}

test "each pot that's inside another adds one lot of straw, whatever the padding" {
  (size, grams) = each((1, 1000), (2, 2150), (3, 3300), (4, 4450))
  rules = Rules { ..usual, padding: each(0, 10), straw_grams: 150 }
  expect Nest.of(List.filled(size, planter()), rules)?.grams() == grams
}

test "the straw has to be lifted too, but a pot by itself has none" {
  rules = Rules { ..usual, straw_grams: 150 }
  expect Nest.of([planter(), planter()], Rules { ..rules, lifting_grams: 2150 }) is not none
  expect Nest.of([planter(), planter()], Rules { ..rules, lifting_grams: 2149 }) is none
  expect Nest.of([planter()], Rules { ..rules, lifting_grams: 1000 }) is not none
}

test "a nest may be exactly as tall as its limit" {
  expect Nest.of([planter(), planter()], Rules { ..usual, max_height: 380 }) is not none
  expect Nest.of([planter(), planter()], Rules { ..usual, max_height: 379 }) is none
  expect Nest.of([planter()], Rules { ..usual, max_height: 299 }) is none
}

test "at least half of a pot has to be inside" {
  expect nest_of([planter(), pot("TUBE", height: 440, base: 200, top: 220)]).levels == [0, 80]
  expect Nest.of([planter(), pot("TUBE", height: 441, base: 200, top: 220)], usual) is none
}

test "a quarter is enough in a holder of the same model, but not of just the same measures" {
  rules = Rules { ..usual, padding: 20 }
  cup = pot("CUP", height: 300, base: 200, top: 300)  // It needs to ride 225 mm up.
  expect Nest.of([cup, cup], rules)?.levels == [0, 225]
  expect Nest.of([cup, Pot { ..cup, model: "TWIN" }], rules) is none

  // This one would have 75 mm inside, and a quarter is 75.25.
  taller = Pot { ..cup, height: 301 }
  expect Nest.of([taller, taller], rules) is none
}

test "only the pot directly around another counts as its holder" {
  tub = pot("TUB", height: 300, base: 400, top: 500)
  cup = pot("CUP", height: 300, base: 200, top: 300)
  rules = Rules { ..usual, padding: 20 }
  expect Nest.of([tub, cup, cup], rules)?.levels == [0, 30, 255]

  // A planter would be 110 mm inside the bowl, which is over a quarter of it but under half.
  bowl = pot("BOWL", height: 130, base: 220, top: 400)
  expect Nest.of([planter(), bowl], usual) is not none
  expect Nest.of([planter(), bowl, planter()], usual) is none
  expect Nest.of([planter(), Pot { ..bowl, model: "PLANTER" }, planter()], usual) is not none
}

test "a jar neither holds a pot nor goes in one, but a straight pot does both" {
  small = pot("SMALL", height: 100, base: 60, top: 100)
  straight = pot("STRAIGHT", height: 200, base: 160, top: 180)  // It's 140 mm wide all the way up.
  expect Nest.of([planter(), straight, small], usual) is not none

  jar = Pot { ..straight, top: 179 }
  expect nest_of([jar]).height() == 200
  expect Nest.of([planter(), jar], usual) is none
  expect Nest.of([jar, small], usual) is none
}

test "a pot that fits its holder may still hit the pot around that" {
  tube = pot("TUBE", height: 600, base: 260, top: 280)
  cup = pot("CUP", height: 150, base: 120, top: 220)
  collared = Pot { ..pot("COLLARED", height: 200, base: 60, top: 300), rim_width: 110 }
  expect Nest.of([tube, cup], usual) is not none
  expect Nest.of([cup, collared], usual) is not none
  expect Nest.of([tube, cup, collared], usual) is none
}

// Tries every level from the ground up.
fn levels_by_trying(outside_in: [Pot], padding: Padding) -> List<Int>? {
  var levels: List<Int> = [0]
  for at in 1..outside_in.size {
    inner = outside_in[at]
    rim = levels[at - 1] + outside_in[at - 1].height
    var level = 0
    while not (every outer in 0..at {
      pots.fits(outside_in[outer], inner, level - levels[outer], padding)
    }) {
      level += 1
    }

    share = if outside_in[at - 1].model == inner.model { 0.25 } else { 0.5 }
    if F64(rim - level) < share * F64(inner.height) { return none }
    levels.push(level)
  }

  levels
}

test "each pot sits as low as it can" (first: Sketch, others: List<Sketch>, padding: Detail) {
  // The widest goes outside, so that many of these nests are possible.
  sketches = [first] + others.first_items(3)
  outside_in =
    List.filled_by(sketches.size, at => sketches[at].pot("P{at}")).sorted_by(each => -each.top)
  nest = Nest.of(outside_in, Rules { padding, lifting_grams: 100_000 })
  expect nest.map(found => found.levels.map(level => Int(level)))
    == levels_by_trying(outside_in, padding)
}

test "each pot sits as low as it can in a nest that repeats a model" (
  first: Sketch,
  second: Sketch,
  are_first: [Bool; 4],
  padding: Detail,
) {
  models = are_first.map(is_first => if is_first { first.pot("A") } else { second.pot("B") })
  outside_in = models.sorted_by(each => -each.top)
  nest = Nest.of(outside_in, Rules { padding, lifting_grams: 100_000 })
  expect nest.map(found => found.levels.map(level => Int(level)))
    == levels_by_trying(outside_in, padding)
}
