test "the textbook gradients give the textbook k-factors" {
  expect bending_of(-39.25) == :k(1.333)
  expect bending_of(0) == :k(1)
  expect bending_of(78.5) == :k(0.666)
  expect bending_of(-78.5) == :k(2)
}

test "ducting starts exactly at the threshold" {
  expect bending_of(-156.999) == :k(157_000)
  expect bending_of(-157) == :ducting
  expect bending_of(-157.001) == :ducting
  expect bending_of(-600) == :ducting
}

test "the most that refractivity can rise still gives a positive k" {
  expect bending_of(600) == :k(0.207)
}

test "k agrees with the formula from the earth's radius" (gradient: Gradient) {
  // Nearer the threshold, it matters that 157 is a rounding of 1,000,000 / 6,371.
  if gradient < -100 { return }
  :k(k) = bending_of(gradient) else panic("that gradient doesn't trap the beam")
  expect (F64(k) - 1.0 / (1.0 + 6371.0 * F64(gradient) * 1e-6)).abs() < 0.003
}

test "a bending prints as its k or as ducting" {
  expect "{bending_of(-40)}, {bending_of(-200)}" == "k = 1.341, ducting"
}
