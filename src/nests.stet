// A nest of pots, one inside the next. The claims on Nest mean that no unsafe one can be made.
import ./gaps
import ./pots { Grams, Length, Padding, Pot, StrawGrams }

// The pallet format allows three levels of brackets.
pub const max_pots = 4

// Only a nest that's to go on a pallet has a `max_height`.
pub data Rules {
  padding: Padding,
  lifting_grams: Grams,
  straw_grams: StrawGrams = 0,
  max_height: Length? = none,
}

pub fn Rules.allows_height(self, height: Int) -> Bool {
  if @max_height is some(most) { height <= most } else { true }
}

// `pots` go from the outside in. `levels` has the height of each one's base above the ground.
pub type Nest {
  pub readonly rules: Rules,
  pub readonly pots: List<Pot>,
  pub readonly levels: List<Size>,
}
  claim 1 <= @pots.size <= 4
  claim @levels.size == @pots.size and @levels[0] == 0
  claim @pots.sum(pot => pot.grams) + (@pots.size - 1) * @rules.straw_grams <= @rules.lifting_grams
  claim if @rules.max_height is some(most) {
    every at, pot in @pots { @levels[at] + pot.height <= most }
  }

  // A pot whose mouth is narrower than the inside of its base is alone.
  claim every pot in @pots {
    if pot.top - 2 * pot.rim_width < pot.base - 2 * pot.wall { @pots.size == 1 }
  }

  // So is any pot whose belly is wider than its top.
  claim every pot in @pots {
    if pot.belly is :stated(belly) and belly > pot.top { @pots.size == 1 }
  }

  // A pot has padding against every pot around it, and not just the one that holds it.
  claim every inner in 0..@pots.size {
    every outer in 0..inner {
      gaps.is_padded(@pots[outer], @pots[inner], @levels[inner] - @levels[outer], @rules.padding)
    }
  }

  // A pot is far enough inside the one that holds it.
  claim every at in 1..@pots.size {
    is_held(@pots[at - 1], @pots[at], @levels[at] - @levels[at - 1])
  }

  // Each pot sits as low as it can: at any lower level, it would lack padding against some pot.
  claim every at in 1..@pots.size {
    has_no_room_below(@levels[at], @pots[..at], @levels[..at], @pots[at], @rules.padding)
  }

// At least half of the pot is below its holder's rim, or a quarter in a holder of its own model.
spec fn is_held(holder: Pot, pot: Pot, rise: Int) -> Bool {
  inside = holder.height - rise
  2 * inside >= pot.height or (holder.model == pot.model and 4 * inside >= pot.height)
}

spec fn has_no_room_below(
  level: Int,
  around: [Pot],
  levels: [Size],
  pot: Pot,
  padding: Int,
) -> Bool {
  around.size == levels.size and every lower in 0..level {
    any at, outer in around { not gaps.is_padded(outer, pot, lower - levels[at], padding) }
  }
}

// Nests the pots in the order given, each as low as it will go. Returns none if that breaks a rule.
pub fn Nest.of(outside_in: [Pot], rules: Rules) -> Nest? {
  claim never panics
  claim if result is some(nest) { nest.pots == outside_in and nest.rules == rules }
  claim if outside_in is [pot] {
    (result is not none) == (pot.grams <= rules.lifting_grams and rules.allows_height(pot.height))
  }

  if not (1 <= outside_in.size <= max_pots) { return none }
  if grams_with_straw(outside_in, rules.straw_grams) > rules.lifting_grams { return none }
  if outside_in.size > 1 and outside_in.any(pot => pot.is_jar()) { return none }

  var levels: List<Size> = [0]
  for at in 1..outside_in.size {
    levels.push(try lowest_level(outside_in[..at], levels, outside_in[at], rules.padding))
  }

  for at, pot in outside_in {
    if not rules.allows_height(levels[at] + pot.height) { return none }
  }

  Nest { rules, pots: copy outside_in, levels }
}

// Finds where a pot comes to rest in the innermost of the pots `around` it. It can do that by
// halving, because a pot that fits at one level also fits at any higher one.
fn lowest_level(around: [Pot], levels: [Size], pot: Pot, padding: Padding) -> Size? {
  proved require 1 <= around.size == levels.size
  proved require not pot.is_jar() and every outer in around { not outer.is_jar() }
  proved require every level in levels { level <= max_pots * pots.max_mm }
  claim never panics
  claim if result is some(level) { has_no_room_below(level, around, levels, pot, padding) }
  claim if result is some(level) {
    (every at, outer in around { gaps.is_padded(outer, pot, level - levels[at], padding) })
      and is_held(around[around.size - 1], pot, level - levels[around.size - 1])
  }

  holder = around.size - 1
  rim = levels[holder] + around[holder].height
  var low = levels[holder], high = rim - least_inside(around[holder], pot)
  if high < low or not fits_at(high, around, levels, pot, padding) { return none }

  while low < high {
    // The pot fits at `high`, and nowhere below `low`.
    invariant has_no_room_below(low, around, levels, pot, padding)

    middle = low + (high - low) / 2
    if fits_at(middle, around, levels, pot, padding) { high = middle } else { low = middle + 1 }
  }

  high
}

// How much of a pot has to be below its holder's rim. Identical pots centre each other, so they can
// safely ride higher.
fn least_inside(holder: Pot, pot: Pot) -> Int {
  if holder.model == pot.model { pot.height.ceil_div(4) } else { pot.height.ceil_div(2) }
}

// A pot can stick out of a small holder and reach the wall of a larger one, so each is checked.
fn fits_at(level: Size, around: [Pot], levels: [Size], pot: Pot, padding: Padding) -> Bool {
  proved require around.size == levels.size
  proved require not pot.is_jar() and every outer in around { not outer.is_jar() }
  claim never panics
  claim if not result { has_no_room_below(level + 1, around, levels, pot, padding) }
  claim if result {
    every at, outer in around { gaps.is_padded(outer, pot, level - levels[at], padding) }
  }

  for at, outer in around {
    if not pots.fits(outer, pot, level - levels[at], padding) {
      prove every lower in 0..=level {
        not gaps.is_padded(outer, pot, lower - levels[at], padding)
      } by {
        gaps.no_room_below(outer, pot, lower - levels[at], level - levels[at], padding)
      }

      return false
    }

    proof gaps.fitting_pots_are_padded(outer, pot, level - levels[at], padding)
  }

  true
}

// The highest rim may be any pot's, since a small one can be wholly inside another.
pub fn Nest.height(self) -> Int {
  claim every at, pot in @pots { @levels[at] + pot.height <= result }
  claim any at, pot in @pots { @levels[at] + pot.height == result }

  var highest = Int(@pots[0].height)
  for at, pot in @pots { highest = max(highest, @levels[at] + pot.height) }

  highest
}

pub fn Nest.grams(self) -> Int { grams_with_straw(@pots, @rules.straw_grams) }

// Every pot but the outermost has straw round it.
fn grams_with_straw(outside_in: [Pot], straw_grams: StrawGrams) -> Int {
  proved require 1 <= outside_in.size <= max_pots

  outside_in.sum(pot => pot.grams) + (outside_in.size - 1) * straw_grams
}
