// Loads pallets as plainly as it can, for the other tests to compare with.
import ./layers { Circle, Deck, Radius }

// Tries every millimetre of the deck.
pub fn first_room(placed: [Circle], radius: Radius, deck: Deck, padding: Int) -> Circle? {
  for x in radius..=deck.length - radius {
    for y in radius..=deck.width - radius {
      is_clear = placed.all(other => {
        (x - other.x).pow(2) + (y - other.y).pow(2) >= (radius + padding + other.radius).pow(2)
      })

      if is_clear { return Circle { x, y, radius } }
    }
  }

  none
}
