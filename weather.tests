fn n_of(pressure_hpa: Pressure, temperature_c: Temperature, moisture: Moisture) -> Refractivity {
  refractivity_of(Reading { pressure_hpa, temperature_c, moisture })
}

test "a reading may have a humidity or a dew point" {
  expect n_of(1013.25, 15, :humidity_pct(50)) == 311.370
  expect n_of(1000, 0, :humidity_pct(0)) == 284.093
  expect n_of(300, -45, :dewpoint_c(-55)) == 102.294
  expect n_of(1000, 20, each(:humidity_pct(100), :dewpoint_c(20))) == 366.724
}

test "a dew point may be 1 °C above the temperature, and no more" {
  expect n_of(1000, 20, :dewpoint_c(21)) == 373.219
  expect n_of(1000, 20, :dewpoint_c(21.001)) fails BadReading(bad)
    and "{bad}" == "dewpoint_c is more than 1 °C above temperature_c"
}

test "a reading whose N is out of range is refused" {
  expect n_of(1000, 50, :humidity_pct(100)) fails BadReading(bad)
    and "{bad}" == "its refractivity would be out of range: 683.852 isn't from 0 to 600"
}

test "the limit on N applies after rounding" {
  // Unrounded, these are 600.00046 and 600.00079.
  expect n_of(1000.1, 50, :humidity_pct(81.097)) == 600
  expect n_of(1000.45, 50, :humidity_pct(81.078)) fails :out_of_range(600.001)
}

type Quarters = Int where 100 <= it <= 1_100_000

test "an N that's halfway between two thousandths is rounded up" (quarters: Quarters) {
  // At 310.4 K, the N of dry air is exactly a quarter of its pressure.
  n = n_of(Hectopascals.units(quarters), 37.25, :humidity_pct(0))
  expect n.units == (quarters + 2) / 4
}

// The formula of ITU-R P.453, as README.md gives it, with no rounding.
fn plain_n(reading: Reading) -> F64 {
  p = F64(reading.pressure_hpa)
  t = F64(reading.temperature_c)
  (x, share) = match reading.moisture {
    :dewpoint_c(dew_point) => (F64(dew_point), 1.0)
    :humidity_pct(humidity) => (t, F64(humidity) / 100.0)
  }

  s = (1.0 + 0.0001 * (7.2 + p * (0.032 + 0.0000059 * x.powi(2)))) * 6.1121
    * ((18.678 - x / 234.5) * x / (x + 257.14)).exp()
  e = s * share
  77.6 * p / (t + 273.15) - 5.6 * e / (t + 273.15) + 375_000.0 * e / (t + 273.15).powi(2)
}

fn expect_the_nearest_thousandth(reading: Reading) {
  n: NUnits = refractivity_of(reading) catch bad {
    match bad {
      :dew_point_too_high => return
      :out_of_range(refused) => refused
    }
  }

  // The last digit allows for the error in the plain formula's own floats.
  expect (F64(n) - plain_n(reading)).abs() <= 0.000_500_000_001
}

test "any reading's N is the formula's, to the nearest thousandth" (reading: Reading) {
  expect_the_nearest_thousandth(reading)
}

test "the ends of a reading's ranges are handled" {
  expect_the_nearest_thousandth(Reading {
    pressure_hpa: each(0.1, 1100),
    temperature_c: each(-120, 60),
    moisture: each(:dewpoint_c(-150), :dewpoint_c(60), :humidity_pct(0), :humidity_pct(110)),
  })
}
