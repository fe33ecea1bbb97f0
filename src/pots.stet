// The shape of a pot, and whether one has room for its padding inside another.
//
// A pot's body is a straight taper from its base to its top, where the rim sticks out as a collar.
// Widths are diameters. A level is a height above a pot's base.
import csv
import ./records

// These bounds are far beyond any real pot. They keep the arithmetic from overflowing.
pub const max_mm = 100_000
pub type Length = Int where 1 <= it <= max_mm, "must be from 1 to 100,000 mm"
pub type Padding = Int where 0 <= it <= max_mm, "must be from 0 to 100,000 mm"
pub type Grams = Int where 1 <= it <= 1_000_000_000, "must be from 1 to 1,000,000,000 g"

// The weight of the straw that goes round one pot when it's put inside another.
pub type StrawGrams = Int where 0 <= it <= 10_000, "must be from 0 to 10,000 g"

type Level = Int where 0 <= it <= max_mm

// A length with the padding on both sides added or taken away.
type Width = Int where -2 * max_mm <= it <= 3 * max_mm

// The pallet format has no way to write any other character.
const model_chars = ascii_set_where(c => c.is_letter() or c.is_digit() or "._/-".has(c))

pub type Model = Text
  where not it.is_empty() and it.bytes.all(c => model_chars.has(c)),
    "must be made of A-Z, a-z, 0-9 and . _ / -"

// What the catalogue says of a pot's greatest width. An unreadable one doesn't refuse the whole
// catalogue, since the cell may hold anything for a pot that isn't ordered.
pub type Belly = unstated | stated(Length) | unreadable

pub Belly is Shown {
  fn text(self) -> Text {
    match self {
      :unstated => ""
      :stated(width) => "{width}"
      :unreadable => "-1"  // Any text will do that's read back as unreadable.
    }
  }
}

pub Belly is FromText {
  fn read(text: Str) -> Belly? {
    if not text.bytes.any(c => c is '1'..='9') { return :unstated }
    measure = records.decode<BellyCell>(["mm"], [copy text]) catch _ { return :unreadable }
    :stated(measure.mm)
  }
}

// This lets csv read a belly just as it reads the other measures.
data BellyCell { mm: Length }
BellyCell is csv.Csv

pub data Pot {
  model: Model,
  height: Length,
  base: Length,        // across the outside of the base
  top: Length,         // across the outside of the rim
  rim_width: Length,   // from the rim's outer edge to the mouth
  rim_height: Length,  // from the top of the rim to its underside
  wall: Length,        // the thickness of the sides and of the floor
  grams: Grams,
  belly: Belly = :unstated,
}
  where wall < height and 2 * wall < base, "the wall is too thick to leave any room inside",
    wall <= rim_width, "the rim is narrower than the wall",
    rim_height <= height, "the rim is higher than the pot",
    2 * rim_width < top, "the rim is too wide to leave a mouth"

Pot is csv.Csv {
  height as "height_mm",
  base as "base_mm",
  top as "top_mm",
  rim_width as "rim_width_mm",
  rim_height as "rim_height_mm",
  wall as "wall_mm",
  grams as "weight_g",
  belly as "belly_mm"
}

fn Pot.mouth(self) -> Int { @top - 2 * @rim_width }

// A jar has a narrow mouth, or a belly that's wider than its top. The catalogue doesn't give its
// shape, so there's no telling what it fits in or what fits in it.
pub fn Pot.is_jar(self) -> Bool {
  @mouth() < @base - 2 * @wall or (@belly is :stated(belly) and belly > @top)
}

// How wide the pot is from above. That's only known for a jar whose belly is stated, so a plan
// checks the bellies first.
pub fn Pot.width(self) -> Length {
  if @belly is :stated(belly) { belly } else { @top }
}

// The body's outside width at a level, times the pot's height, so that nothing is rounded.
fn Pot.scaled_width(self, level: Level) -> Int {
  flare = @mouth() + 2 * @wall - @base
  @base * @height + flare * level
}

fn Pot.has_room_for(self, width: Width, level: Level) -> Bool {
  (width + 2 * @wall) * @height <= @scaled_width(level)
}

fn Pot.is_within(self, width: Width, level: Level) -> Bool {
  @scaled_width(level) <= width * @height
}

// Says whether the padding fits when the base of `inner` is `rise` above the base of `outer`.
// Only a jar narrows toward the top, so what fits at one rise also fits at any greater one.
pub fn fits(outer: Pot, inner: Pot, rise: Int, padding: Padding) -> Bool {
  proved require not outer.is_jar() and not inner.is_jar()
  claim never panics

  // Room beside a shallow wall leaves less above it, so the pot also has to be able to sink by the
  // padding without cutting into the other.
  leaves_gap(outer, inner, rise, padding) and leaves_gap(outer, inner, rise - padding, 0)
}

// The inner pot isn't below the outer one's floor, and has this gap on each side.
pub fn leaves_gap(outer: Pot, inner: Pot, rise: Int, gap: Padding) -> Bool {
  if rise >= outer.height { return true }

  rise >= outer.wall
    and outer.has_room_for(inner.base + 2 * gap, rise)
    and inner.is_within(outer.mouth() - 2 * gap, min(outer.height - rise, inner.height))
    and rim_is_clear(outer, inner, rise, gap)
}

// The inner pot's own rim has to stay above the outer one's, or else fit inside the outer pot.
fn rim_is_clear(outer: Pot, inner: Pot, rise: Level, gap: Padding) -> Bool {
  underside = rise + inner.height - inner.rim_height
  underside >= outer.height + gap
    or outer.has_room_for(inner.top + 2 * gap, min(underside, outer.height))
}
