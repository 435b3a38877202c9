test "digits past the third place are rounded" {
  expect levels_in(header + "A,2025-07-01T12:00:00Z,304.80000000000001,3.1523456789e2")
    == [Level { height: 304.8, refractivity: 315.235 }]
}

test "a number goes to the nearest thousandth, and a tie goes away from zero" {
  (text, height): (Str, Height) = each(
    ("12.3451", 12.345),
    ("12.34549", 12.345),
    ("12.3445", 12.345),
    ("12.3455", 12.346),
    ("12.3459", 12.346),
    ("-12.3451", -12.345),
    ("-12.3445", -12.345),
    ("-12.3459", -12.346),
  )

  expect levels_in(header + "A,2025-07-01T12:00:00Z,{text},{text.trim_prefix("-")}")
    == [Level { height, refractivity: NUnits.units(height.units.abs()) }]
}

test "a long number just short of a tie isn't rounded as one" {
  text = each(
    "315.23449999999997",
    "3.152344999999999686e+02",
    "31523449999999997E-14",
    "3.152344e0000000000000002",
    "0000000000000000315.234499999999999999",
  )
  expect levels_in(header + "A,2025-07-01T12:00:00Z,-{text},{text}")
    == [Level { height: -315.234, refractivity: 315.234 }]
}

type Digit = Int where 0 <= it <= 9
type WholeMeters = Int where 0 <= it < 59_999
type Thousandths = Int where 0 <= it <= 999

test "only the fourth place decides how a number is rounded, however it's written" (
  whole: WholeMeters,
  part: Thousandths,
  fourth: Digit,
  rest: List<Digit>,
) {
  padding = each("", "0", "9").repeat(20)
  places = "{part.zero_pad(3)}{fourth}{padding}{rest.map(digit => "{digit}").join("")}"
  text =
    each("{whole}.{places}", "+0.{whole.zero_pad(5)}{places}e5", "{whole}{places}E-{places.size}")

  expect read_height(text) is some(height)
    and height.units == whole * 1000 + part + Int(fourth >= 5)
}
