// From the levels of one sounding to its gradient over the lowest kilometer.

part of refractivity

// These ranges hold all that a balloon can measure, from below the Dead Sea to above the highest
// flight, and from a vacuum to saturated air at 45 °C. They're here to refuse the marks that
// archives use for a missing value, such as -9999 and 999.9, which would pass for a duct or a very
// low k.
pub type Height = Meters where -500 <= it <= 60_000
pub type Refractivity = NUnits where 0 <= it <= 600

pub data Level { height: Height, refractivity: Refractivity }

// Why a sounding has no gradient. A conflict is two different refractivities at one height. Only a
// read of an archive gives `no_level`, for a sounding whose rows all have blanks, and
// `disputed_duct`, for one that's ducting in just some of the files or names that have all of it.
pub type Flaw =
  | no_level
  | too_shallow
  | conflict(Height)
  | gap(Gap)
  | off_ground(OffGround)
  | disputed_duct

// The nearest levels to the top of the kilometer are too far apart to interpolate between.
pub data Gap { below: Height, above: Height }

// A sounding's lowest level is too far above or below its station's ground. Only a read of an
// archive can tell, since that takes the station's other soundings.
pub data OffGround { start: Height, ground: Height }

Flaw is Shown {
  fn text(self) -> Text {
    match self {
      :no_level => "it has no complete level"
      :too_shallow => "it doesn't reach a kilometer above its lowest level"
      :conflict(height) => "it has two refractivities at {in_meters(height)}"
      :gap(Gap { below, above }) =>
        "it has no level between {in_meters(below)} and {in_meters(above)}"
      :off_ground(OffGround { start, ground }) =>
        "it starts at {in_meters(start)}, but its station's ground is at {in_meters(ground)}"
      :disputed_duct => "one of its records is ducting, and another isn't"
    }
  }
}

fn in_meters(height: Height) -> Text { "{height.text().without_trailing_zeros()} m" }

const kilometer: Meters = 1000

// A straight line across more than this is mostly a guess, and can hide a duct.
const max_gap: Meters = 2000

// Returns the change in refractivity from the lowest level to one kilometer above it, where it's
// interpolated between the nearest levels. They may be in any order.
//
// The result is rounded up, so it reaches the trapping threshold exactly when the true value does.
pub fn gradient_of(levels: [Level]) -> Gradient fails Flaw uses nothing {
  claim never panics
  claim never fails :no_level | :off_ground(_) | :disputed_duct
  claim (fails :too_shallow) == not spans_a_kilometer(levels)
  claim if fails :conflict(height) {
    any a in levels {
      any b in levels { a.height == height and b.height == height and a != b }
    }
  }

  claim if fails :conflict(height) {
    any lowest in levels, below in levels, above in levels {
      are_the_levels_to_use(levels, lowest, below, above)
        and (height == lowest.height or height == below.height or height == above.height)
    }
  }

  claim if fails :gap(gap) {
    any lowest in levels, below in levels, above in levels {
      are_the_levels_to_use(levels, lowest, below, above)
        and gap.below == below.height
        and gap.above == above.height
        and above.height.units - below.height.units > 2_000_000
    }
  }

  claim if succeeds or fails :gap(_) {
    any lowest in levels, below in levels, above in levels {
      are_the_levels_to_use(levels, lowest, below, above)
        and is_undisputed(levels, lowest)
        and is_undisputed(levels, below)
        and is_undisputed(levels, above)
    }
  }

  claim if succeeds {
    every lowest in levels {
      every below in levels {
        every above in levels {
          if are_the_levels_to_use(levels, lowest, below, above) {
            is_gradient_rounded_up(result, lowest, below, above)
          }
        }
      }
    }
  }

  // No gradient rests on a guess: the top of the kilometer is between levels within 2,000 m.
  claim if succeeds {
    any low in levels, high in levels {
      low.height.units <= start_of(levels) + 1_000_000 <= high.height.units
        and high.height.units - low.height.units <= 2_000_000
    }
  }

  lowest = levels.min_by(level => level.height) else fail Flaw.too_shallow
  top = lowest.height + kilometer
  above = levels.filter(level => level.height >= top).min_by(level => level.height)
    else fail Flaw.too_shallow

  below = levels.filter(level => level.height <= top).max_by(level => level.height)
    else panic("the lowest level is below the top")

  // These three are the levels that the claims say exist.
  prove levels.has(lowest)
    and levels.has(below)
    and levels.has(above)
    and are_the_levels_to_use(levels, lowest, below, above)

  // A conflict at any other height can't change the answer.
  check_no_conflict(levels, lowest)
  check_no_conflict(levels, below)
  check_no_conflict(levels, above)
  if above.height - below.height > max_gap {
    fail Flaw.gap(Gap { below: below.height, above: above.height })
  }

  NUnitsPerKm.units(refractivity_at(top, below, above).units - lowest.refractivity.units)
}

fn check_no_conflict(levels: [Level], used: Level) {
  if levels.any(level => level.height == used.height and level.refractivity != used.refractivity) {
    fail Flaw.conflict(used.height)
  }
}

// Interpolates along a straight line, and rounds up.
fn refractivity_at(height: Meters, below: Level, above: Level) -> Refractivity {
  require below.height <= height <= above.height

  if height == below.height { return below.refractivity }
  change = (above.refractivity - below.refractivity).units
  share = (change * (height - below.height).units).ceil_div((above.height - below.height).units)
  below.refractivity + NUnits.units(share)
}

// Rounding twice, first the gradient and then k, never hides a duct, reports one that isn't there,
// or gives a k above the exact one.
//
// `ground` is the lowest level here, and not the station's ground. It keeps that name because a
// caller may pass it by label.
pub proof fn rounding_never_looks_safer(
  levels: [Level],
  ground: Level,
  below: Level,
  above: Level,
) {
  require levels.has(ground), levels.has(below), levels.has(above)
  require are_the_levels_to_use(levels, ground, below, above)

  // The exact gradient is `change / gap`, and the exact k is `earth / (earth + change)`.
  spec gap = max(above.height.units - below.height.units, 1)
  spec climb = ground.height.units + 1_000_000 - below.height.units
  spec change = (below.refractivity.units - ground.refractivity.units) * gap
    + (above.refractivity.units - below.refractivity.units) * climb
  spec earth = 157_000 * gap

  claim if gradient_of(levels) returns gradient {
    match bending_of(gradient) {
      :ducting => earth + change <= 0
      :k(k) => 0 < k.units * (earth + change) <= 1000 * earth
    }
  }

  if gradient_of(levels) returns gradient {
    prove is_gradient_rounded_up(gradient, ground, below, above)
    bending_of_a_fraction(gradient, change, gap)
  }
}

proof fn bending_of_a_fraction(gradient: Gradient, change: Int, gap: Int) {
  require gap > 0, (gradient.units - 1) * gap < change <= gradient.units * gap

  claim (bending_of(gradient) is :ducting) == (157_000 * gap + change <= 0)
  claim if bending_of(gradient) is :k(k) {
    0 < k.units * (157_000 * gap + change) <= 157_000_000 * gap
  }
}

// The order of the levels makes no difference, and nor do repeats. But how an archive's rows are
// filed can, since that decides which records `Sounding.gradient` compares.
pub proof fn order_and_repeats_are_ignored(a: [Level], b: [Level]) {
  require every level in a { b.has(level) }
  require every level in b { a.has(level) }

  claim if gradient_of(a) returns gradient { gradient_of(b) returns same and same == gradient }

  if gradient_of(a) returns gradient and gradient_of(b) returns other {
    prove any lowest in a, below in a, above in a {
      are_the_levels_to_use(a, lowest, below, above)
        and is_gradient_rounded_up(gradient, lowest, below, above)
        and is_gradient_rounded_up(other, lowest, below, above)
    }
  }
}

// The claims above are written in these terms. They count in thousandths, so a kilometer is
// 1,000,000.

spec fn spans_a_kilometer(levels: [Level]) -> Bool {
  any low in levels {
    any high in levels { high.height.units - low.height.units >= 1_000_000 }
  }
}

// No level is under `lowest`, and `below` and `above` are the nearest to a kilometer over it.
spec fn are_the_levels_to_use(levels: [Level], lowest: Level, below: Level, above: Level) -> Bool {
  top = lowest.height.units + 1_000_000
  below.height.units <= top <= above.height.units and every level in levels {
    level.height >= lowest.height
      and (level.height <= below.height or level.height.units > top)
      and (level.height >= above.height or level.height.units < top)
  }
}

spec fn is_undisputed(levels: [Level], used: Level) -> Bool {
  every level in levels { level.height != used.height or level == used }
}

// The exact gradient is the fraction `change / gap`.
spec fn is_gradient_rounded_up(
  gradient: Gradient,
  lowest: Level,
  below: Level,
  above: Level,
) -> Bool {
  top = lowest.height.units + 1_000_000
  gap = above.height.units - below.height.units
  if gap == 0 {
    return gradient.units == above.refractivity.units - lowest.refractivity.units
  }

  change = below.refractivity.units * (above.height.units - top)
    + above.refractivity.units * (top - below.height.units)
    - lowest.refractivity.units * gap

  (gradient.units - 1) * gap < change <= gradient.units * gap
}
