// Loads one pallet, a layer at a time.
import ./layers { Circle, Deck, Layer, PalletMm, Radius, is_on_deck, spans }
import ./nests { Rules }
import ./pots { Grams, Padding, Pot }

const board_mm = 20
const max_nests = 1000

pub data Limits { deck: Deck, height: PalletMm, load_grams: Grams, padding: Padding }

// No nest is made taller or heavier than a pallet can take.
pub fn Limits.tighten(self, rules: Rules) -> Rules {
  Rules { ..rules, lifting_grams: min(rules.lifting_grams, @load_grams), max_height: @height }
}

pub table Misfit | adjective: Str {
  too_wide       | "wide"
  too_tall       | "tall"
  too_heavy      | "heavy"
}

// Says why a pot wouldn't go on an empty pallet by itself.
pub fn Limits.misfit(self, pot: Pot) -> Misfit? {
  spec even_width = pot.width() + pot.width() % 2
  claim (result is none)
    == (even_width <= @deck.length
      and even_width <= @deck.width
      and pot.height <= @height
      and pot.grams <= @load_grams)

  if pot.width().round_up(2) > min(@deck.length, @deck.width) { return :too_wide }
  if pot.height > @height { return :too_tall }
  if pot.grams > @load_grams { return :too_heavy }

  none
}

// All that loading needs to know about the nest on one line of the whole list.
pub data Outline { line: Size, radius: Radius, height: PalletMm, grams: Grams }

// A number of identical nests that aren't on any earlier pallet, and how many are on this one.
pub data Waiting { outline: Outline, copies: Size, taken: Size = 0 } where taken <= copies

pub data Place { outline: Outline, x: PalletMm, y: PalletMm, level: Level }
pub type Level = Int where 0 <= it <= 3000

// The claims on Pallet mean that no unsafe one can be made.
pub type Pallet {
  pub readonly limits: Limits,
  pub readonly places: List<Place> = [],  // in the order that they were filled
  pub readonly top: Level = 0,
  pub readonly grams: Size = 0,
}
  claim @places.size <= 1000
  claim @grams == @places.sum(place => place.outline.grams) and @grams <= @limits.load_grams

  // `top` is the highest top of any nest.
  claim @top <= @limits.height
  claim every place in @places { place.level + place.outline.height <= @top }
  claim @top == 0 or any place in @places { place.level + place.outline.height == @top }

  claim every place in @places {
    is_on_deck(@limits.deck, place.x, place.y, place.outline.radius)
  }
  claim every later in 0..@places.size {
    every earlier in 0..later { are_apart(@places[earlier], @places[later], @limits.padding) }
  }

// The padding is between the two nests, or else between the earlier one and the later one's board.
spec fn are_apart(earlier: Place, later: Place, padding: Int) -> Bool {
  distance = earlier.outline.radius + padding + later.outline.radius
  is_under_board(earlier, later.level, padding)
    or (earlier.level == later.level and spans(later.x - earlier.x, later.y - earlier.y, distance))
}

spec fn is_under_board(place: Place, level: Int, padding: Int) -> Bool {
  place.level + place.outline.height + padding <= level - 20
}

// How many nests from a line of the whole list are on the pallet.
pub spec fn placed(pallet: Pallet, line: Int) -> Int {
  pallet.places.count(place => place.outline.line == line)
}

pub spec fn taken_of(queue: [Waiting], line: Int) -> Int {
  queue.sum(waiting => if waiting.outline.line == line { waiting.taken } else { 0 })
}

pub spec fn fits_alone(outline: Outline, limits: Limits) -> Bool {
  2 * outline.radius <= min(limits.deck.length, limits.deck.width)
    and outline.height <= limits.height
    and outline.grams <= limits.load_grams
}

// The queue is as it was, except that what's on the pallet is marked as taken.
pub spec fn is_taken_from(pallet: Pallet, queue: [Waiting], before: [Waiting]) -> Bool {
  queue.size == before.size
    and (every at, waiting in queue {
      waiting.outline == before[at].outline and waiting.copies == before[at].copies
    })
    and (every line: Int { placed(pallet, line) == taken_of(queue, line) })
    and (every place in pallet.places {
      any waiting in before { waiting.outline == place.outline }
    })
}

// Fills a pallet from a queue that's widest first.
pub fn fill_pallet(edit queue: [Waiting], limits: Limits) -> Pallet {
  proved require every waiting in queue { waiting.taken == 0 }
  claim terminates
  claim result.limits == limits and is_taken_from(result, queue, old queue)
  claim if (old queue).first() is some(first)
      and first.copies > 0
      and fits_alone(first.outline, limits) {
    result.places.size > 0
  }

  var pallet = Pallet { limits }, level = 0
  while level < limits.height {
    // The board for this level clears every nest so far, so only the new layer's can meet.
    invariant every place in pallet.places { is_under_board(place, level, limits.padding) }
    invariant if pallet.places.size == 0 {
      level == 0 and every waiting in queue { waiting.taken == 0 }
    }

    decreases max_nests - pallet.places.size

    before = pallet.places.size
    pallet.add_layer(level, edit queue)
    if pallet.places.size == before { break }
    level = pallet.top + limits.padding + board_mm
  }

  pallet
}

fn Pallet.add_layer(edit self, level: Level, edit queue: [Waiting]) {
  proved require every place in @places { is_under_board(place, level, @limits.padding) }
  proved require is_taken_from(self, queue, queue)
  claim terminates
  claim @limits == old @limits and is_taken_from(self, queue, old queue)
  claim @places.size >= old @places.size
  claim if (old queue).first() is some(first)
      and first.taken < first.copies
      and fits_alone(first.outline, @limits)
      and level == 0 {
    @places.size > 0
  }

  var layer = Layer(@limits.deck, @limits.padding), at = 0
  while at < queue.size {
    invariant if (old queue).first() is some(first)
        and first.taken < first.copies
        and fits_alone(first.outline, @limits)
        and level == 0 {
      @places.size > 0 or (at == 0 and layer.circles.size == 0 and queue[0] == first)
    }

    is_out_of_room = @add_copies(edit queue[at], edit layer, level)
    at += 1
    if is_out_of_room { at += count_too_wide(queue[at..], layer) }
  }
}

// The layer has the circle of each nest on the pallet that isn't under the board at this level.
spec fn is_top_layer(layer: Layer, level: Int, pallet: Pallet) -> Bool {
  layer.deck == pallet.limits.deck
    and layer.padding == pallet.limits.padding
    and every place in pallet.places {
      is_under_board(place, level, layer.padding)
        or (place.level == level
          and layer.circles.has(Circle { x: place.x, y: place.y, radius: place.outline.radius }))
    }
}

// Places as many of one nest as fit. Returns true if there was no room on the deck for the next.
fn Pallet.add_copies(edit self, edit waiting: Waiting, edit layer: Layer, level: Level) -> Bool {
  proved require is_top_layer(layer, level, self)
  claim terminates
  claim is_top_layer(layer, level, self) and has_gained(self, old self, waiting, old waiting)
  claim if old (layer.circles.size == 0 and waiting.taken < waiting.copies)
      and fits_alone(waiting.outline, @limits)
      and level == 0 {
    @places.size > 0
  }

  outline = waiting.outline
  var from_x = 0
  while waiting.taken < waiting.copies and @allows(outline, level) {
    invariant is_top_layer(layer, level, self) and has_gained(self, old self, waiting, old waiting)
    invariant @places.size > 0 or (from_x == 0 and layer == old layer and waiting == old waiting)

    prove if layer.circles.size == 0 and fits_alone(outline, @limits) {
      is_on_deck(layer.deck, outline.radius, outline.radius, outline.radius)
        and layers.is_clear_of(
          layer.circles,
          outline.radius,
          outline.radius,
          layer.padding + outline.radius,
        )
    }

    circle = layer.first_room(outline.radius, from_x) else return true
    @add(Place { outline, x: circle.x, y: circle.y, level })
    layer.add(circle)
    waiting.taken += 1
    from_x = circle.x
  }

  false
}

// The pallet has gained just those nests that have been marked as taken.
spec fn has_gained(pallet: Pallet, before: Pallet, waiting: Waiting, was: Waiting) -> Bool {
  pallet.limits == before.limits
    and waiting.outline == was.outline
    and waiting.copies == was.copies
    and pallet.places.size >= before.places.size
    and (every place in pallet.places { place.outline == was.outline or before.places.has(place) })
    and (every line: Int {
      placed(pallet, line)
        == placed(before, line)
          + if line == was.outline.line { waiting.taken - was.taken } else { 0 }
    })
}

// Says whether the limits allow one more nest at a level, if there's room for it on the deck.
fn Pallet.allows(self, outline: Outline, level: Level) -> Bool {
  level + outline.height <= @limits.height
    and @grams + outline.grams <= @limits.load_grams
    and @places.size < max_nests
}

fn Pallet.add(edit self, place: Place) {
  proved require @allows(place.outline, place.level)
  proved require is_on_deck(@limits.deck, place.x, place.y, place.outline.radius)
  proved require every earlier in @places { are_apart(earlier, place, @limits.padding) }
  claim @places == old @places + [place] and @limits == old @limits

  @places.push(place)
  @top = max(@top, place.level + place.outline.height)
  @grams += place.outline.grams
}

// It can find this by halving, because any room for one nest is also room for a narrower one.
fn count_too_wide(widest_first: [Waiting], layer: Layer) -> Size {
  widest_first.partition_point(waiting => layer.first_room(waiting.outline.radius) is none)
}
