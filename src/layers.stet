// Finds room in one layer of a pallet, where a nest is a circle seen from above.
import ./pots { Padding }

pub type Measure = Int where 1 <= it <= 3000
pub type Radius = Int where 1 <= it <= 1500

// x is along the deck's length, and y is across its width.
pub data Deck { length: Measure, width: Measure }
pub data Circle { x: Measure, y: Measure, radius: Radius }

pub type Layer {
  pub readonly deck: Deck,
  pub readonly padding: Padding,
  pub readonly circles: List<Circle>,  // in order of y
}

pub fn Layer.new(deck: Deck, padding: Padding) -> Layer { Layer { deck, padding, circles: [] } }

pub fn Layer.add(edit self, circle: Circle) {
  @circles.insert(@circles.partition_point(each => each.y <= circle.y), circle)
}

// Returns where another circle would go: at the least x where it fits, and then the least y.
// `from_x` saves searching again where there's known to be no room for it.
pub fn Layer.first_room(self, radius: Radius, from_x: Int = 0) -> Circle? {
  (first_x, last_x) = (max(from_x, radius), @deck.length - radius)
  if first_x > last_x { return none }

  @search_strip(@circles, first_x, last_x, radius)
}

// Passes over a strip of the deck if it's plainly full, and otherwise searches each half in turn.
fn Layer.search_strip(
  self,
  circles: [Circle],
  first_x: Measure,
  last_x: Measure,
  radius: Radius,
) -> Circle? {
  near = circles.filter(circle => {
    max(first_x - circle.x, circle.x - last_x) < circle.radius + @padding + radius
  })

  y = first_gap(near, first_x, last_x, radius, @padding)
  if y + radius > @deck.width { return none }
  if first_x == last_x { return Circle { x: first_x, y, radius } }

  middle = (first_x + last_x) / 2
  @search_strip(near, first_x, middle, radius) else @search_strip(near, middle + 1, last_x, radius)
}

// Returns the least y for a new circle's centre that no one circle blocks all the way from
// `first_x` to `last_x`.
//
// One pass is enough, since the circles are in order of y: stepping past one only leads further
// from those before it.
fn first_gap(
  circles: [Circle],
  first_x: Measure,
  last_x: Measure,
  radius: Radius,
  padding: Padding,
) -> Int {
  var y = Int(radius)
  for circle in circles {
    apart = circle.radius + padding + radius
    along = max(circle.x - first_x, last_x - circle.x)
    shortfall = apart * apart - along * along
    across = y - circle.y
    if across * across < shortfall { y = circle.y + (shortfall - 1).isqrt() + 1 }
  }

  y
}
