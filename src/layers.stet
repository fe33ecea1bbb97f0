// Finds room in one layer of a pallet, where a nest is a circle seen from above.
import ./pots { Padding }

pub type Measure = Int where 1 <= it <= 3000
pub type Radius = Int where 1 <= it <= 1500

// x is along the deck's length, and y is across its width.
pub data Deck { length: Measure, width: Measure }
pub data Circle { x: Measure, y: Measure, radius: Radius }

pub type Layer {
  pub readonly deck: Deck,
  pub readonly padding: Padding,
  pub readonly circles: List<Circle>,  // in order of y
}

pub fn Layer.new(deck: Deck, padding: Padding) -> Layer { Layer { deck, padding, circles: [] } }

pub fn Layer.add(edit self, circle: Circle) { insert_by_y(edit @circles, circle) }

// Returns where up to `most` more circles would go. Each has the least x that's left, and then the
// least y.
//
// It sweeps along the deck a strip at a time. A strip that's plainly full is passed over, and the
// next is twice as broad. Any other is halved, until it's a single x.
pub fn Layer.find_room(self, radius: Radius, most: Size) -> List<Circle> {
  clearance = radius + @padding
  var found = List<Circle>(), near = copy @circles, x = Int(radius), breadth = 1
  while found.size < most and x + radius <= @deck.length {
    last_x = min(x + breadth - 1, @deck.length - radius)
    y = first_gap(near, x, last_x, radius, @padding)
    if y + radius > @deck.width {
      breadth = 2 * (last_x - x + 1)
      x = last_x + 1
      near.retain(circle => circle.x + circle.radius + clearance > x)
    } else if last_x > x {
      breadth = (last_x - x + 1) / 2
    } else {
      circle = Circle { x, y, radius }
      found.push(circle)
      insert_by_y(edit near, circle)
    }
  }

  found
}

// Returns the least y for a new circle's centre that no one circle blocks all the way from
// `first_x` to `last_x`.
//
// One pass is enough, since the circles are in order of y: stepping past one only leads further
// from those before it.
fn first_gap(
  circles: [Circle],
  first_x: Measure,
  last_x: Measure,
  radius: Radius,
  padding: Padding,
) -> Int {
  var y = Int(radius)
  for circle in circles {
    apart = circle.radius + padding + radius
    along = max(circle.x - first_x, last_x - circle.x)
    shortfall = apart * apart - along * along
    across = y - circle.y
    if across * across < shortfall { y = circle.y + (shortfall - 1).isqrt() + 1 }
  }

  y
}

fn insert_by_y(edit circles: List<Circle>, circle: Circle) {
  circles.insert(circles.partition_point(each => each.y <= circle.y), circle)
}
