// Finds room in one layer of a pallet, where a nest is a circle seen from above.
import ./pots { Padding }

// A distance along, across or above a pallet's deck. The limit is that of --pallet.
pub type PalletMm = Int where 1 <= it <= 3000
pub type Radius = Int where 1 <= it <= 1500  // half of the widest deck

// x is along the deck's length, and y is across its width.
pub data Deck { length: PalletMm, width: PalletMm }
pub data Circle { x: PalletMm, y: PalletMm, radius: Radius }

pub type Layer {
  pub readonly deck: Deck,
  pub readonly padding: Padding,
  pub readonly circles: List<Circle>,
}
  claim is_in_order_of_y(@circles)

spec fn is_in_order_of_y(circles: [Circle]) -> Bool {
  every later in 0..circles.size {
    every earlier in 0..later { circles[earlier].y <= circles[later].y }
  }
}

pub spec fn is_on_deck(deck: Deck, x: Int, y: Int, radius: Int) -> Bool {
  x - radius >= 0 and x + radius <= deck.length and y - radius >= 0 and y + radius <= deck.width
}

// Two points that are this far apart in x and in y are at least `distance` apart.
pub spec fn spans(along: Int, across: Int, distance: Int) -> Bool {
  along * along + across * across >= distance * distance
}

pub spec fn is_clear_of(circles: [Circle], x: Int, y: Int, clearance: Int) -> Bool {
  every circle in circles { spans(x - circle.x, y - circle.y, circle.radius + clearance) }
}

pub fn Layer.new(deck: Deck, padding: Padding) -> Layer { Layer { deck, padding, circles: [] } }

pub fn Layer.add(edit self, circle: Circle) {
  claim @deck == old @deck and @padding == old @padding
  claim @circles.has(circle) and every each in old @circles { @circles.has(each) }

  @circles.insert(@circles.partition_point(each => each.y <= circle.y), circle)
}

// Returns where another circle would go: at the least x where it fits, and then the least y.
// `from_x` saves searching again where there's known to be no room for it.
pub fn Layer.first_room(self, radius: Radius, from_x: Int = 0) -> Circle? {
  claim terminates
  claim if result is some(found) {
    found.radius == radius
      and is_on_deck(@deck, found.x, found.y, radius)
      and is_clear_of(@circles, found.x, found.y, @padding + radius)
  }

  // It passes over no room.
  claim every x in from_x..=@deck.length {
    every y in 0..=@deck.width {
      if is_on_deck(@deck, x, y, radius) and is_clear_of(@circles, x, y, @padding + radius) {
        result is some(found) and (found.x < x or (found.x == x and found.y <= y))
      }
    }
  }

  (first_x, last_x) = (max(from_x, radius), @deck.length - radius)
  if first_x > last_x { return none }

  @search_strip(@circles, first_x, last_x, radius)
}

// Passes over a strip of the deck if it's plainly full, and otherwise searches each half in turn.
fn Layer.search_strip(
  self,
  circles: [Circle],
  first_x: PalletMm,
  last_x: PalletMm,
  radius: Radius,
) -> Circle? {
  proved require first_x <= last_x and is_in_order_of_y(circles)
  decreases last_x - first_x
  claim terminates
  claim if result is some(found) {
    found.radius == radius
      and first_x <= found.x <= last_x
      and radius <= found.y <= @deck.width - radius
      and is_clear_of(circles, found.x, found.y, @padding + radius)
  }

  claim every x in first_x..=last_x {
    every y in radius..=@deck.width - radius {
      if is_clear_of(circles, x, y, @padding + radius) {
        result is some(found) and (found.x < x or (found.x == x and found.y <= y))
      }
    }
  }

  near = circles.filter(circle => {
    max(first_x - circle.x, circle.x - last_x) < circle.radius + @padding + radius
  })

  // The circles that are left out are too far along the deck to matter.
  prove every circle in circles {
    near.has(circle) or every x in first_x..=last_x {
      every y in radius..=@deck.width - radius {
        spans(x - circle.x, y - circle.y, circle.radius + @padding + radius)
      }
    }
  } by {
    if not near.has(circle) {
      spec apart = circle.radius + @padding + radius
      prove every x in first_x..=last_x {
        every y in radius..=@deck.width - radius { spans(x - circle.x, y - circle.y, apart) }
      } by {
        further_spans(apart, 0, x - circle.x, y - circle.y, apart)
      }
    }
  }

  prove every x in first_x..=last_x {
    every y in radius..=@deck.width - radius {
      is_clear_of(near, x, y, @padding + radius) == is_clear_of(circles, x, y, @padding + radius)
    }
  }

  gap = first_gap(near, first_x, last_x, radius, @padding)
  if gap + radius > @deck.width { return none }
  if first_x == last_x { return Circle { x: first_x, y: gap, radius } }

  middle = (first_x + last_x) / 2
  @search_strip(near, first_x, middle, radius) else @search_strip(near, middle + 1, last_x, radius)
}

// Returns the least y for a new circle's centre that no one circle blocks all the way from
// `first_x` to `last_x`.
//
// One pass is enough, since the circles are in order of y: stepping past one only leads further
// from those before it.
fn first_gap(
  circles: [Circle],
  first_x: PalletMm,
  last_x: PalletMm,
  radius: Radius,
  padding: Padding,
) -> Int {
  proved require first_x <= last_x and is_in_order_of_y(circles)
  claim radius <= result <= 2 * pots.max_mm
  claim if first_x == last_x { is_clear_of(circles, first_x, result, padding + radius) }
  claim every x in first_x..=last_x {
    every lower in radius..result { not is_clear_of(circles, x, lower, padding + radius) }
  }

  var y = Int(radius)
  for at, circle in circles {
    invariant radius <= y <= 2 * pots.max_mm
    invariant if first_x == last_x { is_clear_of(circles[..at], first_x, y, padding + radius) }

    // There's no room anywhere in the strip below y.
    invariant every x in first_x..=last_x {
      every lower in radius..y { not is_clear_of(circles, x, lower, padding + radius) }
    }

    apart = circle.radius + padding + radius
    along = max(circle.x - first_x, last_x - circle.x)
    shortfall = apart * apart - along * along
    across = y - circle.y
    if across * across < shortfall {
      reach = (shortfall - 1).isqrt()
      prove -reach <= across <= reach and reach < apart

      // This circle blocks every y that's stepped over.
      prove every x in first_x..=last_x {
        every blocked in y..=circle.y + reach { not spans(x - circle.x, blocked - circle.y, apart) }
      } by {
        further_spans(x - circle.x, blocked - circle.y, along, reach, apart)
      }

      // The new y is no nearer to any earlier circle.
      prove every done in circles[..at] {
        if spans(first_x - done.x, y - done.y, done.radius + padding + radius) {
          spans(first_x - done.x, circle.y + reach + 1 - done.y, done.radius + padding + radius)
        }
      }

      y = circle.y + reach + 1
    }
  }

  y
}

proof fn further_spans(along: Int, across: Int, more_along: Int, more_across: Int, distance: Int) {
  require along.abs() <= more_along.abs() and across.abs() <= more_across.abs()
  claim if spans(along, across, distance) { spans(more_along, more_across, distance) }
}
