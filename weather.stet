// From one reading of pressure, temperature and moisture to its refractivity.

part of refractivity

pub type Pressure = Hectopascals where 0.1 <= it <= 1100
pub type Temperature = Celsius where -120 <= it <= 60
pub type DewPoint = Celsius where -150 <= it <= 60
pub type Humidity = Percent where 0 <= it <= 110

// The names are those of a weather file's columns.
pub data Reading { pressure_hpa: Pressure, temperature_c: Temperature, moisture: Moisture }
pub type Moisture = dewpoint_c(DewPoint) | humidity_pct(Humidity)

// Why a reading has no refractivity. `out_of_range` holds what it would have been.
pub type BadReading = dew_point_too_high | out_of_range(NUnits)

BadReading is Shown {
  fn text(self) -> Text {
    match self {
      :dew_point_too_high => "dewpoint_c is more than 1 °C above temperature_c"
      :out_of_range(n) => "its refractivity would be out of range: {n} isn't from 0 to 600"
    }
  }
}

// Returns N by the formula of ITU-R P.453, always over water, to the nearest thousandth.
pub fn refractivity_of(reading: Reading) -> Refractivity fails BadReading uses nothing {
  claim (fails :dew_point_too_high)
    == (reading.moisture is :dewpoint_c(dew) and dew.units > reading.temperature_c.units + 1000)
  claim if fails :out_of_range(n) { n == rounded_formula(reading) and not (0 <= n <= 600) }
  claim if succeeds { result == rounded_formula(reading) }

  if reading.moisture is :dewpoint_c(dew_point) {
    check_dew_point(dew_point, reading.temperature_c)
  }

  n = rounded_formula(reading)
  Refractivity.of(n) else fail BadReading.out_of_range(n)
}

// Sensors in a cloud can read a little past saturation.
const max_dew_point_excess: Celsius = 1

fn check_dew_point(dew_point: DewPoint, temperature: Temperature) fails BadReading {
  if dew_point - temperature > max_dew_point_excess { fail BadReading.dew_point_too_high }
}

const zero_celsius_in_kelvin: Celsius = 273.15

fn rounded_formula(reading: Reading) -> NUnits {
  pressure = F64(reading.pressure_hpa)
  vapor = match reading.moisture {
    :dewpoint_c(dew_point) => saturation_pressure(F64(dew_point), pressure)
    :humidity_pct(humidity) =>
      saturation_pressure(F64(reading.temperature_c), pressure) * F64(humidity) / 100.0
  }

  // These count in thousandths. Dry air can be exactly halfway between two, and one division of
  // whole numbers keeps it there, where 77.6 * P / T in floats could fall short.
  kelvin = reading.temperature_c + zero_celsius_in_kelvin
  dry = F64(77_600 * reading.pressure_hpa.units) / F64(kelvin.units)
  wet = 1000.0 * vapor * (375_000.0 / F64(kelvin) - 5.6) / F64(kelvin)
  NUnits.units((dry + wet).round().to_int() else panic("a reading's limits keep N small"))
}

// The pressure of water vapor in saturated air, in hPa.
fn saturation_pressure(celsius: F64, pressure: F64) -> F64 {
  enhancement = 1.0 + 0.0001 * (7.2 + pressure * (0.032 + 0.0000059 * celsius * celsius))
  enhancement * 6.1121 * ((18.678 - celsius / 234.5) * celsius / (celsius + 257.14)).exp()
}
