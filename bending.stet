// From a refractivity gradient to a k-factor, or to ducting.
//
// The numbers are exact decimals. In floats, 350.4 - 193.4 isn't 157, so a profile that's right on
// the trapping threshold could come out with an enormous k.

part of refractivity

// How fast refractivity changes with height. It's usually negative, at about -40. The range is all
// that a change in `Refractivity` over one kilometer can be.
pub type Gradient = NUnitsPerKm where -600 <= it <= 600

// The effective earth radius, as a multiple of the true one. `F64(k)` makes it a float.
pub type KFactor = Ratio where it > 0

pub type Bending = k(KFactor) | ducting

Bending is Shown {
  fn text(self) -> Text {
    match self {
      :k(k) => "k = {k}"
      :ducting => "ducting"
    }
  }
}

// At this gradient, a level beam curves just as much as the earth does (ITU-R P.834).
pub const trapping_threshold: Gradient = -157

// Returns k = 157 / (157 + gradient), rounded down, or ducting where that wouldn't be positive and
// finite.
pub fn bending_of(gradient: Gradient) -> Bending uses nothing {
  claim never panics
  claim (result is :ducting) == (gradient <= -157)
  claim if result is :k(k) {
    k.units * (157_000 + gradient.units) <= 157_000_000 < (k.units + 1) * (157_000 + gradient.units)
  }

  if gradient <= trapping_threshold { return :ducting }
  earth_curvature = -trapping_threshold.units
  :k(Ratio.units(earth_curvature * 1000 / (earth_curvature + gradient.units)))
}

// Air that bends the beam less never gets a larger k, and is never the only one to be ducting.
pub proof fn less_bending_never_looks_safer(steep: Gradient, gentle: Gradient) {
  require steep <= gentle

  claim if bending_of(steep) is :k(high) { bending_of(gentle) is :k(low) and low <= high }
}
