// What the padding is for, in terms of the space between two pots. Only claims use this module.
// `pots.fits` looks at just the base and the rims, and the proofs here show that it asks for
// neither too little nor too much.
import ./pots { Padding, Pot }

// The proofs rely on a pot never narrowing toward its top.
pub type Planter = Pot where not it.is_jar()

// The width of the body at a level is this number divided by the pot's height.
spec fn body(pot: Pot, level: Int) -> Int {
  shoulder = pot.top - 2 * (pot.rim_width - pot.wall)
  pot.base * (pot.height - level) + shoulder * level
}

// The same for the hollow in the pot.
spec fn hollow(pot: Pot, level: Int) -> Int { body(pot, level) - 2 * pot.wall * pot.height }

// The room that's left beside the inner body and its padding at one of the outer pot's levels,
// times both heights.
spec fn slack(outer: Pot, inner: Pot, rise: Int, padding: Int, level: Int) -> Int {
  hollow(outer, level) * inner.height
    - (body(inner, level - rise) + 2 * padding * inner.height) * outer.height
}

// The inner pot is on or above the outer one's floor. At every millimetre of height that they
// share, there's a gap on both sides of its body and of its rim. The two rims are that far apart
// too, either across or up. With a gap of 0, this says that neither pot cuts into the other.
spec fn is_clear(outer: Pot, inner: Pot, rise: Int, gap: Int) -> Bool {
  if rise >= outer.height { return true }

  underside = rise + inner.height - inner.rim_height
  rise >= outer.wall
    and (every level in rise..=min(outer.height, rise + inner.height) {
      slack(outer, inner, rise, gap, level) >= 0
    })
    and (every level in underside..outer.height {
      (inner.top + 2 * gap) * outer.height <= hollow(outer, level)
    })
    and (underside - outer.height >= gap or inner.top + 2 * gap <= outer.top - 2 * outer.rim_width)
}

// There's padding beside the inner pot, and under every part of it: it could sink by the whole
// padding without cutting into the outer pot anywhere.
pub spec fn is_padded(outer: Pot, inner: Pot, rise: Int, padding: Int) -> Bool {
  is_clear(outer, inner, rise, padding)
    and every sunk in rise - padding..=rise { is_clear(outer, inner, sunk, 0) }
}

pub proof fn fitting_pots_are_padded(outer: Planter, inner: Planter, rise: Int, padding: Padding) {
  claim if pots.fits(outer, inner, rise, padding) { is_padded(outer, inner, rise, padding) }

  if pots.fits(outer, inner, rise, padding) {
    gap_is_everywhere(outer, inner, rise, padding)

    // It's clear once it has sunk all the way, and so at every level that it passes.
    prove every sunk in rise - padding..=rise { is_clear(outer, inner, sunk, 0) } by {
      gap_stays_higher_up(outer, inner, rise - padding, sunk, 0)
      gap_is_everywhere(outer, inner, sunk, 0)  // From the base and the rims to every level.
    }
  }
}

pub proof fn padded_pots_fit(outer: Planter, inner: Planter, rise: Int, padding: Padding) {
  claim if is_padded(outer, inner, rise, padding) { pots.fits(outer, inner, rise, padding) }

  if is_padded(outer, inner, rise, padding) {
    // The first gives the padding beside the pot, and the second the padding under it.
    clear_pots_leave_gap(outer, inner, rise, padding)
    clear_pots_leave_gap(outer, inner, rise - padding, 0)
  }
}

// A pot that doesn't fit at one rise has no room for its padding anywhere below that.
pub proof fn no_room_below(outer: Planter, inner: Planter, low: Int, high: Int, padding: Padding) {
  require low <= high
  claim if not pots.fits(outer, inner, high, padding) { not is_padded(outer, inner, low, padding) }

  if is_padded(outer, inner, low, padding) {
    padded_pots_fit(outer, inner, low, padding)
    gap_stays_higher_up(outer, inner, low, high, padding)
    gap_stays_higher_up(outer, inner, low - padding, high - padding, 0)
  }
}

proof fn gap_is_everywhere(outer: Planter, inner: Planter, rise: Int, gap: Padding) {
  claim if pots.leaves_gap(outer, inner, rise, gap) { is_clear(outer, inner, rise, gap) }

  if rise < outer.height and pots.leaves_gap(outer, inner, rise, gap) {
    end = min(outer.height, rise + inner.height)
    underside = rise + inner.height - inner.rim_height
    prove every level in underside..=outer.height {
      hollow(outer, underside) <= hollow(outer, level)
    }

    // There's room at the base, and where the pots part, and so at every level between.
    prove slack(outer, inner, rise, gap, rise) >= 0
    if end == outer.height {
      slack_at_mouth(outer, inner, rise, gap)  // The inner pot reaches the outer one's mouth.
    } else {
      slack_at_top(outer, inner, rise, gap)
    }

    prove every level in rise..=end { slack(outer, inner, rise, gap, level) >= 0 } by {
      slack_between(outer, inner, rise, gap, end, level)
    }
  }
}

proof fn clear_pots_leave_gap(outer: Planter, inner: Planter, rise: Int, gap: Padding) {
  claim if is_clear(outer, inner, rise, gap) { pots.leaves_gap(outer, inner, rise, gap) }

  if rise < outer.height and is_clear(outer, inner, rise, gap) {
    end = min(outer.height, rise + inner.height)
    underside = rise + inner.height - inner.rim_height
    room_at_base(outer, inner, rise, gap)
    room_at_mouth(outer, inner, rise, gap, end)
    prove if underside < outer.height {
      (inner.top + 2 * gap) * outer.height <= hollow(outer, underside)
    }

    prove end - rise == min(outer.height - rise, inner.height)
  }
}

proof fn gap_stays_higher_up(outer: Planter, inner: Planter, low: Int, high: Int, gap: Padding) {
  require low <= high
  claim if pots.leaves_gap(outer, inner, low, gap) { pots.leaves_gap(outer, inner, high, gap) }

  // Higher up, the outer pot is wider, and a narrower part of the inner one is level with its
  // mouth.
  widens(outer, low, high)
  widens(inner, min(outer.height - high, inner.height), min(outer.height - low, inner.height))
  body_height = inner.height - inner.rim_height
  widens(outer, min(low + body_height, outer.height), min(high + body_height, outer.height))
}

proof fn widens(pot: Planter, low: Int, high: Int) {
  require low <= high
  claim hollow(pot, low) <= hollow(pot, high)
}

proof fn room_at_base(outer: Pot, inner: Pot, rise: Int, padding: Int) {
  require slack(outer, inner, rise, padding, rise) >= 0
  claim (inner.base + 2 * padding) * outer.height <= hollow(outer, rise)
}

// What has room at some level of a pot can pass through its mouth.
proof fn room_at_mouth(outer: Planter, inner: Planter, rise: Int, padding: Int, level: Int) {
  require level <= outer.height and slack(outer, inner, rise, padding, level) >= 0
  claim body(inner, level - rise) <= (outer.top - 2 * outer.rim_width - 2 * padding) * inner.height

  prove hollow(outer, level) * inner.height <= hollow(outer, outer.height) * inner.height
}

proof fn slack_at_mouth(outer: Pot, inner: Pot, rise: Int, padding: Int) {
  require body(inner, outer.height - rise)
    <= (outer.top - 2 * outer.rim_width - 2 * padding) * inner.height
  claim slack(outer, inner, rise, padding, outer.height) >= 0
}

// A pot that's wholly inside is no wider at its top than its rim is.
proof fn slack_at_top(outer: Pot, inner: Pot, rise: Int, padding: Int) {
  require (inner.top + 2 * padding) * outer.height <= hollow(outer, rise + inner.height)
  claim slack(outer, inner, rise, padding, rise + inner.height) >= 0
}

// Both walls are straight, so the gap between them is narrowest at one end.
proof fn slack_between(outer: Pot, inner: Pot, rise: Int, padding: Int, end: Int, level: Int) {
  require rise <= level <= end
  require slack(outer, inner, rise, padding, rise) >= 0
  require slack(outer, inner, rise, padding, end) >= 0
  claim slack(outer, inner, rise, padding, level) >= 0

  start = slack(outer, inner, rise, padding, 0)
  slope = slack(outer, inner, rise, padding, 1) - start
  prove slack(outer, inner, rise, padding, rise) == start + slope * rise
  prove slack(outer, inner, rise, padding, end) == start + slope * end
  prove slack(outer, inner, rise, padding, level) == start + slope * level
}
