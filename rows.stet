// From the cells of one row to its station, its time and its level.

part of refractivity

// A row has no level if a value that it needs is blank.
type Row { station: Str, time: Moment, level: Level? }

// Names the first column whose cell is wrong.
fn read_row(header: Header, cells: [Text]) -> Row fails Fault {
  claim if succeeds { has_only_blanks_and_good_values(header, cells) }
  claim if succeeds { (result.level is not none) == is_complete(header, cells) }
  claim if succeeds and result.level is some(level) { is_level_of(level, header, cells) }

  // A stray comma, as in 320,5, would cut a number short or move it to another column.
  if cells.size != header.width { fail Fault.not_csv(:wrong_cell_count) }

  station = cell(header, cells, :station)
  if station.is_empty() { fail :bad_cell(:station) }
  launched = time.parse(cell(header, cells, :time)) else fail :bad_cell(:time)
  Row { station, time: launched, level: read_level(header, cells) }
}

// Every cell is checked, even if a blank has already cost the row its level.
fn read_level(header: Header, cells: [Text]) -> Level? fails Fault {
  height = read_value(header, cells, :height_m, read_height)
  if header.place_of(:refractivity) is not none {
    refractivity = read_value(header, cells, :refractivity, read_refractivity)
    return Level { height: try height, refractivity: try refractivity }
  }

  {
    reading = read_weather(header, cells)
    Level { height: try height, refractivity: refractivity_of(try reading) }
  } catch BadReading(bad) {
    fail Fault.bad_reading(bad)
  }
}

// Returns none if a value that N needs is blank.
fn read_weather(header: Header, cells: [Text]) -> Reading? fails Fault | BadReading {
  pressure = read_value(header, cells, :pressure_hpa, read_pressure)
  temperature = read_value(header, cells, :temperature_c, read_temperature)
  dew_point = read_value(header, cells, :dewpoint_c, read_dew_point)
  humidity = read_value(header, cells, :humidity_pct, read_humidity)
  if dew_point is some(dew) and temperature is some(air) { check_dew_point(dew, air) }

  moisture: Moisture = if dew_point is some(dew) {
    :dewpoint_c(dew)
  } else {
    :humidity_pct(try humidity)
  }

  Reading { pressure_hpa: try pressure, temperature_c: try temperature, moisture }
}

// Returns none for a blank.
fn read_value<T: Plain>(header: Header, cells: [Text], column: Column, parse: fn(Str) -> T?) -> T?
    fails Fault {
  text = cell(header, cells, column)
  if text.is_empty() { return none }
  some(parse(text) else fail Fault.bad_cell(column))
}

// A weather file may lack a dew point column or a humidity one, which is then blank in every row.
fn cell(header: Header, cells: [Text], column: Column) -> Str {
  place = header.place_of(column) else return ""
  unicode.trim(cells.get(place) else panic("a row is as wide as its header"))
}

fn read_height(text: Str) -> Height? { Height.of(try read_rounded<Meters>(text)) }

fn read_refractivity(text: Str) -> Refractivity? { Refractivity.of(try read_rounded<NUnits>(text)) }

fn read_pressure(text: Str) -> Pressure? { Pressure.of(try read_rounded<Hectopascals>(text)) }

fn read_temperature(text: Str) -> Temperature? { Temperature.of(try read_rounded<Celsius>(text)) }

fn read_dew_point(text: Str) -> DewPoint? { DewPoint.of(try read_rounded<Celsius>(text)) }

fn read_humidity(text: Str) -> Humidity? { Humidity.of(try read_rounded<Percent>(text)) }

// The claims above are written in these terms.

spec fn has_only_blanks_and_good_values(header: Header, cells: [Text]) -> Bool {
  height = cell(header, cells, :height_m)
  refractivity = cell(header, cells, :refractivity)
  pressure = cell(header, cells, :pressure_hpa)
  temperature = cell(header, cells, :temperature_c)
  dew_point = cell(header, cells, :dewpoint_c)
  humidity = cell(header, cells, :humidity_pct)
  if not height.is_empty() and read_height(height) is none { return false }
  if header.place_of(:refractivity) is not none {
    return refractivity.is_empty() or read_refractivity(refractivity) is not none
  }

  (pressure.is_empty() or read_pressure(pressure) is not none)
    and (temperature.is_empty() or read_temperature(temperature) is not none)
    and (dew_point.is_empty() or read_dew_point(dew_point) is not none)
    and (humidity.is_empty() or read_humidity(humidity) is not none)
}

spec fn is_complete(header: Header, cells: [Text]) -> Bool {
  is_filled(header, cells, :height_m)
    and if header.place_of(:refractivity) is not none {
      is_filled(header, cells, :refractivity)
    } else {
      is_filled(header, cells, :pressure_hpa)
        and is_filled(header, cells, :temperature_c)
        and (is_filled(header, cells, :dewpoint_c) or is_filled(header, cells, :humidity_pct))
    }
}

spec fn is_filled(header: Header, cells: [Text], column: Column) -> Bool {
  not cell(header, cells, column).is_empty()
}

// The level has the row's height, and its refractivity or else what a caller gets for its reading.
spec fn is_level_of(level: Level, header: Header, cells: [Text]) -> Bool {
  if read_height(cell(header, cells, :height_m)) != level.height { return false }
  if header.place_of(:refractivity) is not none {
    return read_refractivity(cell(header, cells, :refractivity)) == level.refractivity
  }

  reading_in(header, cells) is some(reading)
    and refractivity_of(reading) returns n
    and n == level.refractivity
}

spec fn reading_in(header: Header, cells: [Text]) -> Reading? {
  pressure_hpa = try read_pressure(cell(header, cells, :pressure_hpa))
  temperature_c = try read_temperature(cell(header, cells, :temperature_c))
  moisture: Moisture = if is_filled(header, cells, :dewpoint_c) {
    :dewpoint_c(try read_dew_point(cell(header, cells, :dewpoint_c)))
  } else {
    :humidity_pct(try read_humidity(cell(header, cells, :humidity_pct)))
  }

  Reading { pressure_hpa, temperature_c, moisture }
}
