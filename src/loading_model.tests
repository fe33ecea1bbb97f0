// Loads pallets as plainly as it can, for the other tests to compare with.
import ./layers { Circle, Deck, Radius }
import ./pallets { Limits, Outline, Place }

// Tries every millimetre of the deck.
pub fn first_room(placed: [Circle], radius: Radius, deck: Deck, padding: Int) -> Circle? {
  for x in radius..=deck.length - radius {
    for y in radius..=deck.width - radius {
      is_clear = placed.all(other => {
        (x - other.x).pow(2) + (y - other.y).pow(2) >= (radius + padding + other.radius).pow(2)
      })

      if is_clear { return Circle { x, y, radius } }
    }
  }

  none
}

// Follows the rules for loading one nest at a time, and returns the places on each pallet.
pub fn load_one_by_one(nests: [Outline], limits: Limits) -> List<List<Place>> {
  var waiting = nests.sorted_by(nest => (-nest.radius, nest.line)), loaded = List<List<Place>>()
  var places = List<Place>(), level = 0
  while not waiting.is_empty() {
    var circles = List<Circle>(), passed_over = List<Outline>(), highest = 0
    for nest in waiting {
      is_allowed = level + nest.height <= limits.height
        and places.sum(place => place.outline.grams) + nest.grams <= limits.load_grams
        and places.size < 1000
      if is_allowed
          and first_room(circles, nest.radius, limits.deck, limits.padding) is some(circle) {
        circles.push(circle)
        places.push(Place { outline: nest, x: circle.x, y: circle.y, level })
        highest = max(highest, level + nest.height)
      } else {
        passed_over.push(nest)
      }
    }

    waiting = passed_over
    level = highest + limits.padding + 20
    if circles.is_empty() or waiting.is_empty() {
      loaded.push(replace(edit places, []))
      level = 0
    }
  }

  loaded
}
