import ./samples { Detail, Sketch, planter, pot }

test "the padding has to fit under the base" {
  small = pot("SMALL", height: 100, base: 60, top: 100)
  expect fits(planter(), small, 25, padding: 15)
  expect not fits(planter(), small, 24, padding: 15)
}

test "the padding has to fit around the base" {
  tube = pot("TUBE", height: 400, base: 200, top: 220)
  expect fits(planter(), tube, 80, padding: 10)
  expect not fits(planter(), tube, 79, padding: 10)
}

test "the padding has to fit at the outer pot's rim" {
  cone = pot("CONE", height: 400, base: 100, top: 520)  // It's 310 mm wide at level 210.
  expect fits(planter(), cone, 90, padding: 10)
  expect not fits(planter(), cone, 89, padding: 10)
}

test "a rim that's too wide to go in stays above the outer rim" {
  collared = Pot { ..pot("COLLARED", height: 200, base: 100, top: 400), rim_width: 130 }
  expect fits(planter(), collared, 130, padding: 10)
  expect not fits(planter(), collared, 129, padding: 10)
}

test "a rim that goes in has padding around it" {
  bowl = pot("BOWL", height: 100, base: 100, top: 240)
  expect fits(planter(), bowl, 80, padding: 10)
  expect not fits(planter(), bowl, 79, padding: 10)
}

// This gains 4 mm of width for every 1 of height, from 200 mm outside and 180 mm inside at level 0.
// So straw that fits beside its wall only half fits above or below it.
fn shallow() -> Pot { pot("SHALLOW", height: 120, base: 200, top: 700) }

test "the padding has to fit between a base and a shallow wall under it" {
  tube = pot("TUBE", height: 200, base: 280, top: 300)  // The wall is at level 25 under its edge.
  expect fits(shallow(), tube, 45, padding: 20)
  expect not fits(shallow(), tube, 44, padding: 20)
}

test "the padding has to fit between a rim and a shallow wall under it" {
  // The rim's underside is at its own level 40, and the wall is at level 80 under its edge.
  collared = Pot { ..pot("COLLARED", height: 60, base: 100, top: 500), rim_width: 190 }
  expect fits(shallow(), collared, 60, padding: 20)
  expect not fits(shallow(), collared, 59, padding: 20)
}

test "the padding has to fit between a shallow wall and the rim under it" {
  tube = pot("TUBE", height: 300, base: 380, top: 400)  // The bowl fills its mouth at level 40.
  expect fits(tube, shallow(), 280, padding: 20)
  expect not fits(tube, shallow(), 279, padding: 20)
}

test "the largest sizes don't overflow" {
  huge = pot("HUGE", height: max_mm, base: 21, top: max_mm)
  expect fits(huge, huge, 50_000, padding: 10)
  expect not fits(huge, huge, 50_000, padding: max_mm)
}

// The model measures both pots at every millimetre, in floating point.
fn body_at(shape: Pot, level: Int) -> F64 {
  shoulder = shape.top - 2 * (shape.rim_width - shape.wall)
  share = F64(level) / F64(shape.height)
  F64(shape.base) * (1.0 - share) + F64(shoulder) * share
}

fn fits_by_measuring_across(outer: Pot, inner: Pot, rise: Int, padding: Int) -> Bool {
  if rise >= outer.height { return true }
  if rise - outer.wall < padding { return false }

  underside = rise + inner.height - inner.rim_height
  for level in rise..=min(outer.height, rise + inner.height) {
    // A rim that's just above the outer one counts as level with it.
    is_rim = level >= min(underside, outer.height) and underside < outer.height + padding
    width = if is_rim { F64(inner.top) } else { body_at(inner, level - rise) }
    gap = (body_at(outer, level) - width) / 2.0 - F64(outer.wall)
    if gap < F64(padding) - 1e-9 { return false }
  }

  true
}

// The level of a pot's underside, and of what's uppermost, on a circle of this width.
fn bottom_at(shape: Pot, width: F64) -> F64 {
  min(level_at(shape, width), F64(shape.height - shape.rim_height))
}

fn top_at(shape: Pot, width: F64) -> F64 {
  max(level_at(shape, width + F64(2 * shape.wall)), F64(shape.wall))
}

// The level at which the body reaches a width, or its height if it never does.
fn level_at(shape: Pot, width: F64) -> F64 {
  (base, shoulder) = (body_at(shape, 0), body_at(shape, shape.height))
  if width <= base { return 0.0 }
  if width >= shoulder { return F64(shape.height) }
  F64(shape.height) * (width - base) / (shoulder - base)
}

// Finds the rise at which the pots would touch, by measuring straight down at every millimetre of
// width. It measures just to each side, since a surface may have a step there.
fn rise_at_contact(outer: Pot, inner: Pot) -> F64 {
  var rise = 0.0
  for whole in 0..min(outer.top, inner.top) {
    for width in [F64(whole) + 1e-9, F64(whole + 1) - 1e-9] {
      rise = max(rise, top_at(outer, width) - bottom_at(inner, width))
    }
  }

  rise
}

test "it agrees with measuring, and a pot that fits still fits higher up" (
  first: Sketch,
  second: Sketch,
  padding: Detail,
) {
  outer = first.pot("OUTER")
  inner = second.pot("INNER")
  contact = rise_at_contact(outer, inner)
  for rise in 0..=outer.height + padding {
    has_straw_under = F64(rise) - contact >= F64(padding) - 1e-6
    expect fits(outer, inner, rise, padding)
      == (has_straw_under and fits_by_measuring_across(outer, inner, rise, padding))
    if fits(outer, inner, rise, padding) { expect fits(outer, inner, rise + 1, padding) }
  }
}
