// Loads one pallet, a layer at a time.
import ./layers { Circle, Deck, Layer, Measure, Radius }
import ./pots { Grams, Length, Padding, Pot }

const board_mm = 20
const max_nests = 1000

pub data Limits { deck: Deck, height: Measure, load_grams: Grams, padding: Padding }

pub table Misfit | adjective: Str {
  too_wide       | "wide"
  too_tall       | "tall"
  too_heavy      | "heavy"
}

// Says why a pot of this width wouldn't go on an empty pallet by itself.
pub fn Limits.misfit(self, pot: Pot, width: Length) -> Misfit? {
  if width.round_up(2) > min(@deck.length, @deck.width) { return :too_wide }
  if pot.height > @height { return :too_tall }
  if pot.grams > @load_grams { return :too_heavy }

  none
}

// All that loading needs to know about the nest on one line of the whole list.
pub data Outline { line: Size, radius: Radius, height: Measure, grams: Grams }

// A number of identical nests that haven't been loaded yet.
pub data Waiting { outline: Outline, copies: Size }

pub data Place { outline: Outline, x: Measure, y: Measure, level: Level }
pub type Level = Int where 0 <= it <= 3000

pub type Pallet {
  pub readonly limits: Limits,
  pub readonly places: List<Place> = [],  // in the order that they were filled
  pub readonly top: Level = 0,
  pub readonly grams: Size = 0,
}

// Returns a full pallet, and how many of each entry in the queue are on it. The queue has to be
// widest first.
pub fn load(queue: [Waiting], limits: Limits) -> (Pallet, List<Size>) {
  var pallet = Pallet { limits }, taken = List.filled(queue.size, Size(0)), level = 0
  while level < limits.height {
    before = pallet.places.size
    pallet.add_layer(level, queue, edit taken)
    if pallet.places.size == before { break }
    level = pallet.top + limits.padding + board_mm
  }

  (pallet, taken)
}

fn Pallet.add_layer(edit self, level: Level, queue: [Waiting], edit taken: [Size]) {
  var layer = Layer(@limits.deck, @limits.padding), at = 0
  while at < queue.size {
    outline = queue[at].outline
    var from_x = 0, passed_over = 0
    while taken[at] < queue[at].copies and @allows(outline, level) {
      circle = layer.first_room(outline.radius, from_x) else {
        passed_over = count_too_wide(queue[at + 1..], layer)
        break
      }

      layer.add(circle)
      @add(Place { outline, x: circle.x, y: circle.y, level })
      taken[at] += 1
      from_x = circle.x
    }

    at += 1 + passed_over
  }
}

// Says whether the limits allow one more nest at a level, if there's room for it on the deck.
fn Pallet.allows(self, outline: Outline, level: Level) -> Bool {
  level + outline.height <= @limits.height
    and @grams + outline.grams <= @limits.load_grams
    and @places.size < max_nests
}

fn Pallet.add(edit self, place: Place) {
  @places.push(place)
  @top = max(@top, place.level + place.outline.height)
  @grams += place.outline.grams
}

// It can find this by halving, because any room for one nest is also room for a narrower one.
fn count_too_wide(widest_first: [Waiting], layer: Layer) -> Size {
  widest_first.partition_point(waiting => layer.first_room(waiting.outline.radius) is none)
}
