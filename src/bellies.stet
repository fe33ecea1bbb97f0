// Checks the bellies of the pots that are ordered. Any other pot's cell may hold anything.
import ./packing { Quantities }
import ./pots { Pot }
import ./sheets { BadInput }

// If the catalogue gives the pot a belly, it's a valid measure, and at least its base and its top.
pub spec fn has_good_belly(pot: Pot) -> Bool {
  pot.belly is :unstated or (pot.belly is :stated(belly) and belly >= pot.base and belly >= pot.top)
}

pub spec fn has_good_bellies(order: Quantities) -> Bool {
  every pot, quantity in order { quantity == 0 or has_good_belly(pot) }
}

// No part of the pot is wider than `width` says, and that's the pot's belly or else its top.
pub spec fn has_true_width(pot: Pot) -> Bool {
  pot.width() >= max(pot.base, pot.top) and match pot.belly {
    :stated(belly) => pot.width() == belly
    :unstated => pot.width() == pot.top and not pot.is_jar()
    :unreadable => false
  }
}

pub spec fn has_true_widths(order: Quantities) -> Bool {
  every pot, quantity in order { quantity == 0 or has_true_width(pot) }
}

pub fn check(order: Quantities) {
  claim succeeds == has_good_bellies(order)

  for pot, quantity in order {
    if quantity == 0 { continue }
    match pot.belly {
      :unstated => {}
      :stated(belly) if belly >= max(pot.base, pot.top) => {}
      :stated(_) => fail bad_belly(pot, "is less than its base or its top")
      :unreadable => fail bad_belly(pot, "isn't a whole number from 1 to 100,000")
    }
  }
}

fn bad_belly(pot: Pot, problem: Str) -> BadInput {
  BadInput { message: "the belly_mm of {pot.model} {problem}" }
}

// A plan needs every pot's width, and only its belly gives a jar's.
pub fn check_jars(order: Quantities) {
  proved require has_good_bellies(order)
  claim if succeeds { has_true_widths(order) }

  // It only refuses an ordered jar that has no belly.
  claim if fails {
    any pot, quantity in order { quantity > 0 and pot.is_jar() and pot.belly is :unstated }
  }

  for pot, quantity in order {
    if quantity > 0 and pot.is_jar() and pot.belly is :unstated {
      fail BadInput { message: "{pot.model} is a jar, and a plan needs its belly_mm" }
    }
  }
}
