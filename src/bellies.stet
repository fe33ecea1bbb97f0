// Checks the bellies of the pots that are ordered. Any other pot's cell may hold anything.
import ./packing { Quantities }
import ./pots { Length, Pot }
import ./sheets { BadInput }

// How wide each ordered pot is from above: a jar at its belly, and any other pot at its rim.
pub type Widths = Map<Pot, Length>

// If the catalogue gives the pot a belly, it's a valid measure, and at least its base and its top.
pub spec fn has_good_belly(pot: Pot) -> Bool {
  pot.belly is :unstated or (pot.belly is :stated(belly) and belly >= pot.base and belly >= pot.top)
}

pub spec fn has_good_bellies(order: Quantities) -> Bool {
  every pot, quantity in order { quantity == 0 or has_good_belly(pot) }
}

// No part of the pot is wider than this, and it's the pot's belly or else its top.
pub spec fn has_width(pot: Pot, width: Int) -> Bool {
  width >= max(pot.base, pot.top) and match pot.belly {
    :stated(belly) => width == belly
    :unstated => width == pot.top and not pot.is_jar()
    :unreadable => false
  }
}

pub spec fn covers_order(widths: Widths, order: Quantities) -> Bool {
  every pot: Pot { widths.has(pot) == (packing.stock(order, pot) > 0) }
}

pub fn check(order: Quantities) {
  claim succeeds == has_good_bellies(order)

  for pot, quantity in order {
    if quantity == 0 { continue }
    match pot.belly {
      :unstated => {}
      :stated(belly) if belly >= max(pot.base, pot.top) => {}
      :stated(_) => fail bad_belly(pot, "is less than its base or its top")
      :unreadable => fail bad_belly(pot, "isn't a whole number from 1 to 100,000")
    }
  }
}

fn bad_belly(pot: Pot, problem: Str) -> BadInput {
  BadInput { message: "the belly_mm of {pot.model} {problem}" }
}

pub fn widths_of(order: Quantities) -> Widths {
  proved require has_good_bellies(order)
  claim if succeeds {
    covers_order(result, order) and every pot, width in result { has_width(pot, width) }
  }

  // It only refuses an ordered jar that has no belly.
  claim if fails {
    any pot, quantity in order { quantity > 0 and pot.is_jar() and pot.belly is :unstated }
  }

  ordered_pots = order.keys().filter(pot => order[pot] > 0)
  var widths = Widths()
  for at, pot in ordered_pots {
    invariant every each: Pot { widths.has(each) == ordered_pots[..at].has(each) }
    invariant every each, width in widths { has_width(each, width) }

    widths[pot] = if pot.is_jar() { belly_of(pot) } else { pot.top }
  }

  widths
}

fn belly_of(jar: Pot) -> Length {
  :stated(belly) = jar.belly
    else fail BadInput { message: "{jar.model} is a jar, and a plan needs its belly_mm" }
  belly
}
