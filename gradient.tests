fn at(height: Height, refractivity: Refractivity) -> Level { Level { height, refractivity } }

test "the kilometer is measured from the station, and not from sea level" {
  expect gradient_of([at(1600, 280), at(2000, 270), at(2600, 245), at(5000, 170)]) == -35
}

test "the top of the kilometer is interpolated between the nearest levels" {
  expect gradient_of([at(0, 320), at(400, 330), at(800, 290), at(1600, 250), at(3000, 0)]) == -40
}

test "a trapping layer inside the kilometer needn't show as ducting" {
  // N falls by 500 per km over the first 100 m.
  expect bending_of(gradient_of([at(10, 380), at(110, 330), at(1010, 300)])) == :k(2.038)
}

test "levels may be repeated or out of order" {
  expect gradient_of([at(1600, 250), at(800, 290), at(0, 320), at(800, 290)]) == -40
}

test "a sounding has to reach a whole kilometer" {
  expect gradient_of([]) fails :too_shallow
  expect gradient_of([at(10, 320)]) fails :too_shallow
  expect gradient_of([at(10, 320), at(1009.999, 280)]) fails :too_shallow
  expect gradient_of([at(10, 320), at(1010, 280)]) == -40
}

test "two refractivities at one height are refused if the answer depends on them" {
  levels: List<Level> = [at(0, 320), at(400, 300), at(800, 290), at(1600, 250), at(3000, 200)]
  height: Height = each(0, 800, 1600)
  expect gradient_of(levels + [at(height, 100)]) fails :conflict(found) and found == height
  expect gradient_of(levels + [at(400, 100), at(3000, 100)]) == -40
}

test "a profile right on the threshold is ducting, though floats would miss it" {
  expect 193.4 - 350.4 > -157.0
  expect bending_of(gradient_of([at(0, 350.4), at(1000, 193.4)])) == :ducting
}

test "rounding doesn't carry a profile across the threshold" {
  // The exact gradients are -156.9995 and -157.0005.
  expect bending_of(gradient_of([at(0, 400), at(2000, 86.001)])) == :k(157_000)
  expect bending_of(gradient_of([at(0, 400), at(2000, 85.999)])) == :ducting
}

test "the ends of the ranges are handled" {
  expect gradient_of([at(-500, 600), at(500, 0)]) == -600
  expect gradient_of([at(59_000, 0), at(60_000, 600)]) == 600
  expect gradient_of([at(-500, 0), at(60_000, 600)]) fails :gap(Gap { below: -500, above: 60_000 })
  expect gradient_of([at(-500, 0), at(1500, 600)]) == 300
  expect gradient_of([at(58_000, 600), at(60_000, 0)]) == -300
}

test "air with one gradient throughout gives it, wherever the levels are" (
  slope: i8,
  heights: List<u8>,
) {
  // The levels are at multiples of 8 m, and the slope is in N-units per km.
  levels = ([0, 255].list() + heights.map(step => Int(step))).map(step => {
    at(Meters(step * 8), NUnits.units(300_000 + Int(slope) * step * 8))
  })

  // The levels span 2,040 m, so they can leave too wide a gap.
  if levels.any(low => levels.any(high => low.height <= 1000 <= high.height <= low.height + 2000)) {
    expect gradient_of(levels) == NUnitsPerKm(slope)
  } else {
    expect gradient_of(levels) fails :gap(_)
  }
}

test "the top of the kilometer isn't interpolated across more than 2,000 m" {
  expect gradient_of([at(0, 380), at(500, 290), at(9999, 92)]) fails flaw
    and "{flaw}" == "it has no level between 500 m and 9999 m"

  expect bending_of(gradient_of([at(0, 320), at(500, 300), at(2500, 220)])) == :k(1.341)
  expect gradient_of([at(0, 320), at(500, 300), at(2500.001, 220)]) fails flaw
    and "{flaw}" == "it has no level between 500 m and 2500.001 m"
}

test "a level right at the top leaves no gap, and gaps elsewhere don't matter" {
  expect bending_of(gradient_of([at(0, 320), at(1000, 280), at(30_000, 4)])) == :k(1.341)
  expect gradient_of([at(0, 320), at(800, 290), at(1600, 250), at(30_000, 4)]) == -40
}
