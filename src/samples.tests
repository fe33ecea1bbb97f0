// Pots, orders and files for the other tests to use.
import ./packing { Quantities }
import ./pots { Grams, Length, Model, Pot }

// The header of a catalogue that has no bellies, without its line ending.
pub const catalogue_header =
  "model,height_mm,base_mm,top_mm,rim_width_mm,rim_height_mm,wall_mm,weight_g"

// A pot with 10 mm walls, and a rim that's 20 mm wide and 20 mm high.
pub fn pot(model: Model, height: Length, base: Length, top: Length, grams: Grams = 1000) -> Pot {
  Pot { model, height, base, top, rim_width: 20, rim_height: 20, wall: 10, grams }
}

// Inside, this is 180 mm wide at level 0, and gains 1 mm for every 2 up to its 330 mm mouth.
pub fn planter() -> Pot { pot("PLANTER", height: 300, base: 200, top: 370) }

pub fn order_of(lines: [(Pot, Size)]) -> Quantities { Map.of_pairs(copy lines) }

// Any sketch makes a valid pot, of a size at which generated pots often fit in each other.
pub data Sketch {
  depth: Centimetres,
  floor: Centimetres,
  flare: Centimetres,
  wall: Detail,
  overhang: Detail,
  rim_height: Detail,
  kilograms: Detail,
}

pub type Centimetres = Int where 0 <= it <= 30
pub type Detail = Int where 0 <= it <= 15

pub fn Sketch.pot(self, model: Model) -> Pot {
  wall = 1 + @wall
  base = 2 * wall + 1 + 10 * @floor
  Pot {
    model,
    height: 40 + 10 * @depth,
    base,
    top: base + 10 * @flare + 2 * @overhang,
    rim_width: wall + @overhang,
    rim_height: 1 + 2 * @rim_height,
    wall,
    grams: 1000 + 1000 * @kilograms,
  }
}

// The same pot with a base that's wider inside than its mouth, by as little as 1 mm.
pub fn Sketch.jar(self, model: Model) -> Pot {
  open = @pot(model)
  Pot { ..open, base: open.top - 2 * @overhang + 1 + 10 * @floor }
}

// The same pot with a belly that's wider than its top, by as little as 1 mm.
pub fn Sketch.bellied(self, model: Model) -> Pot {
  open = @pot(model)
  Pot { ..open, belly: :stated(open.top + 1 + 10 * @floor) }
}

// An order for a quantity of each sketch's pot. The models are P0, P1 and so on.
pub fn sketched_order(lines: [(Sketch, Detail)]) -> Quantities {
  var order = Quantities()
  for at, (sketch, quantity) in lines { order[sketch.pot("P{at}")] = quantity }
  order
}
