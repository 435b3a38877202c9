import system { FakeDisk }

with Fs, Disk, FileInfo, FileControl = FakeDisk.new()

test "any kind of space around a cell or a column's name is ignored" {
  space = each(" ", "\t", "\u{a0}", "\u{202f}", "\u{3000}")
  row = "A,2025-07-01T12:00:00Z,0,320"
  plain = soundings_in(header + row)
  expect soundings_in(header + row.replace("A", "A{space}")) == plain

  padded = [header.trim(), row].map(line => space + line.replace(",", "{space},{space}") + space)
  expect soundings_in(padded.join("\n")) == plain
  expect soundings_in(header + row.replace("A", space)) fails BadFile(bad)
    and bad.fault == :bad_cell(:station)
}

test "a cell may be right on a limit, or round to one" {
  (cells, level) = each(
    ("-500,0", Level { height: -500, refractivity: 0 }),
    ("-500.0004,-0.0004", Level { height: -500, refractivity: 0 }),
    ("60000,600", Level { height: 60_000, refractivity: 600 }),
    ("60000.0004,600.0004", Level { height: 60_000, refractivity: 600 }),
  )

  expect levels_in(header + "A,2025-07-01T12:00:00Z,{cells}") == [level]
}

test "a cell that's a thousandth past a limit is refused, and the message gives the limits" {
  (cells, reason) = each(
    ("-500.001,320", "height_m has to be a number from -500 to 60000"),
    ("60000.001,320", "height_m has to be a number from -500 to 60000"),
    ("0,-0.001", "refractivity has to be a number from 0 to 600"),
    ("0,600.001", "refractivity has to be a number from 0 to 600"),
  )

  expect soundings_in(header + "A,2025-07-01T12:00:00Z,{cells}") fails BadFile(bad)
    and "{bad}" == "a.csv, line 2: {reason}"
}

test "any level reads back as it was written" (level: Level) {
  expect levels_in(header + "A,2025-07-01T12:00:00Z,{level.height},{level.refractivity}") == [level]
}

test "a bad cell, or a mark for a missing value, is refused with its line and column" {
  (row, column) = each(
    (" ,2025-07-01T12:00:00Z,0,320", Column.station),
    ("A,2025-02-30T12:00:00Z,0,320", Column.time),
    ("A,2025-07-01T12:00:00,0,320", Column.time),
    ("A,2025-07-01T12:00:00Z,-999,320", Column.height_m),
    ("A,2025-07-01T12:00:00Z,99999,320", Column.height_m),
    ("A,2025-07-01T12:00:00Z,1e400,320", Column.height_m),
    ("A, ,0,320", Column.time),
    (",2025-07-01T12:00:00Z,,", Column.station),
    ("A,,,", Column.time),
    ("A,2025-07-01T12:00:00Z,-9999,", Column.height_m),
    ("A,2025-07-01T12:00:00Z,,-9999", Column.refractivity),
    ("A,2025-07-01T12:00:00Z,0,NaN", Column.refractivity),
    ("A,2025-07-01T12:00:00Z,0,320.00000000000000001?", Column.refractivity),
    ("A,2025-07-01T12:00:00Z,0,-9999", Column.refractivity),
    ("A,2025-07-01T12:00:00Z,0,999.9", Column.refractivity),
  )

  expect soundings_in("{header}A,2025-07-01T00:00:00Z,0,320\n{row}") fails BadFile(bad)
    and bad == BadFile { file: "a.csv", line: 3, fault: :bad_cell(column) }
}

test "a row with a blank gives no level, but its sounding exists" {
  blank = each("", "  ", "\t\u{a0}", `""`)
  cells = each("0,{blank}", "{blank},320", "{blank},{blank}")
  soundings = soundings_in(header + "A,2025-07-01T12:00:00Z,{cells}")
  expect soundings.by_station["A"].values().map(sounding => sounding.levels()) == [[]]
}

test "a row has to be as wide as the header, even if the cells that are used are there" {
  row = each("A,2025-07-01T12:00:00Z,0,320", "A,2025-07-01T12:00:00Z,0,320,5,calm")
  expect soundings_in("station,time,height_m,refractivity,note\n\n{row}") fails BadFile(bad)
    and bad == BadFile { file: "a.csv", line: 3, fault: :not_csv(:wrong_cell_count) }
}

// The rest are about the rows of a weather file.

const ordinary = "12,1013,15,10 780,925,10,4 1480,850,6,-2"

test "a weather file gives a k or a duct" {
  put_columns("a.csv", with_dew_point, [ordinary])
  expect outline(read_strict()) == "A: -46.607 (k = 1.422)"

  put_columns("a.csv", with_dew_point, ["5,1004,33,29 1005,897,35,-5"])
  expect outline(read_strict()) == "A: -172.263 (ducting)"
}

test "a sounding starts at its lowest complete level" {
  put_columns("a.csv", with_dew_point, [
    "110,1000,_,_ 790,925,_,_ 1611,838,20,2 _,800,17,0 2300,773,14,-1 3140,700,7,-5 20700,50,-60,_",
  ])
  expect outline(read_strict()) == "A: -25.549 (k = 1.194)"

  put_columns("b.csv", with_dew_point, ["", ordinary, ordinary])
  expect reasons(read_lossy())
    == ["A 2025-01-01: it starts at 1611 m, but its station's ground is at 12 m"]
}

test "a row uses its dew point if it has one, and otherwise its humidity" {
  put_columns("a.csv", with_both, ["12,1013,15,10,20 1012,900,9,_,60"])
  expect outline(read_strict()) == "A: -48.289 (k = 1.444)"

  put_columns("a.csv", with_humidity, ["12,1013,15,20 1012,900,9,60"])
  expect outline(read_strict()) == "A: -8.249 (k = 1.055)"
}

test "a sounding that blanks have spoiled is listed" {
  no_moisture = "500,955,12,_ 1480,850,6,_"
  put_columns("a.csv", with_dew_point, [
    ordinary,
    no_moisture,
    "12,1013,_,10 780,925,10,4 1480,850,6,-2 3000,700,-3,-12",
    "12,1013,15,10 780,925,10,4 1480,850,6,_ 3000,700,-3,-12",
  ])
  expect read_lossy().archive["A"].map(profile => profile.gradient) == [-46.607]
  expect reasons(read_lossy()) == [
    "A 2025-01-02: it has no complete level",
    "A 2025-01-03: it starts at 780 m, but its station's ground is at 12 m",
    "A 2025-01-04: it has no level between 780 m and 3000 m",
  ]
  expect read_strict() fails ArchiveError(error)
    and "{error}"
      == "the sounding from A at 2025-01-02T00:00:00.000Z has no gradient: it has no complete level"

  put_columns("a.csv", with_dew_point, ["", no_moisture])
  expect reasons(read_lossy()) == ["A 2025-01-02: it has no complete level"]
  expect read_lossy().archive.keys() == ["A"] and read_lossy().archive["A"].is_empty()
}

// A weather file whose one row has just this value.
fn with_only(column: Column, text: Str) -> Text {
  cells = weather_columns.map(other => if other == column { Text(text) } else { "" })
  "{weather_header}A,2025-07-01T12:00:00Z,,{cells.join(",")}"
}

test "a weather cell may round to a limit, but not past it, and the message gives the limits" {
  (column, low, high, inside, outside) = each(
    (Column.pressure_hpa, "0.1", "1100", "0.0995 1100.0004", "0.0994 1100.0005"),
    (Column.temperature_c, "-120", "60", "-120.0004 60.0004", "-120.0005 60.0005"),
    (Column.dewpoint_c, "-150", "60", "-150.0004 60.0004", "-150.0005 60.0005"),
    (Column.humidity_pct, "0", "110", "-0.0004 110.0004", "-0.0005 110.0005"),
  )

  for text in "{low} {high} {inside}".words() { expect levels_in(with_only(column, text)) == [] }
  for text in "{outside} -9999 NaN M - //".words() {
    expect soundings_in(with_only(column, text)) fails BadFile(bad)
      and "{bad}" == "a.csv, line 2: {column.name} has to be a number from {low} to {high}"
  }
}

test "a wrong unit that's in range is taken as it is" {
  put_columns("a.csv", with_humidity, ["12,1013,30,90 1012,900,26,10"])
  expect outline(read_strict()) == "A: -167.656 (ducting)"

  put_columns("a.csv", with_humidity, ["12,1013,30,0.9 1012,900,26,0.1"])
  expect outline(read_strict()) == "A: -27.264 (k = 1.210)"
}

test "no text in a weather file makes the reader panic" (cells: (Text, Text, Text, Text)) {
  row = "A,2025-07-01T12:00:00Z,12,{cells.0},{cells.1},{cells.2},{cells.3}"
  _ = soundings_in(weather_header + row) catch _ {}
}

test "a bad row fails both reads, even if it would give no level" {
  (row, reason) = each(
    ("_,925,-9999,_,_", "temperature_c has to be a number from -120 to 60"),
    ("_,_,20,21.001,_", "dewpoint_c is more than 1 °C above temperature_c"),
    ("12,1000,20,21.001,50", "dewpoint_c is more than 1 °C above temperature_c"),
    ("12,1013,15,10,-9999", "humidity_pct has to be a number from 0 to 110"),
    ("12,1000,50,_,100", "its refractivity would be out of range: 683.852 isn't from 0 to 600"),
  )

  put_columns("a.csv", with_both, ["12,1013,15,10,_ {row}"])
  expect_both_reads_to_fail("a.csv, line 3: {reason}")
}

test "a row with no height isn't complete, so its N can't be out of range" {
  put_columns("a.csv", with_humidity, ["12,1013,15,20 _,1000,50,100 1012,900,9,60"])
  expect outline(read_strict()) == "A: -8.249 (k = 1.055)"
}

data WeatherRow {
  pressure: Pressure,
  temperature: Temperature,
  dew_point: DewPoint,
  humidity: Humidity,
}

type Cell = height | pressure | temperature | dew_point | humidity

fn WeatherRow.text_of(self, cell: Cell) -> Text {
  match cell {
    :height => "12"
    :pressure => "{@pressure}"
    :temperature => "{@temperature}"
    :dew_point => "{@dew_point}"
    :humidity => "{@humidity}"
  }
}

// Returns the row's N as a caller would work it out, or _ if it has none, or none if it's bad.
fn WeatherRow.converted(self, blanks: [Cell]) -> Text? {
  has_dew_point = not blanks.has(:dew_point)
  if has_dew_point and not blanks.has(:temperature) and @dew_point > @temperature + 1 {
    return none
  }

  lacks_moisture = not has_dew_point and blanks.has(:humidity)
  if lacks_moisture or blanks.has(:pressure) or blanks.has(:temperature) { return "_" }
  reading = Reading {
    pressure_hpa: @pressure,
    temperature_c: @temperature,
    moisture: if has_dew_point { :dewpoint_c(@dew_point) } else { :humidity_pct(@humidity) },
  }

  n = refractivity_of(reading) catch _ {
    return if blanks.has(:height) { "_" } else { none }
  }

  "{n}"
}

test "with any blanks, a weather row reads as its N would, and no sounding is lost" (
  row: WeatherRow,
) {
  for pattern in 0..32 {
    blanks = Cell.all.filter(cell => ((pattern >> Int(cell)) & 1) == 1)
    cells = Cell.all.map(cell => if blanks.has(cell) { "_" } else { row.text_of(cell) })

    // The row is alone in one sounding. In the other it's a kilometer below an N of 280.761, so its
    // own N shows in the gradient.
    put_columns("a.csv", with_both, [cells.join(","), "{cells.join(",")} 1012,900,9,2,_"])
    n = row.converted(blanks) else {
      expect read_lossy() fails :bad_file(bad) and bad.line == 2 and bad.fault is :bad_reading(_)
      continue
    }

    lossy = read_lossy()
    expect lossy.archive["A"].size + lossy.skipped.size == 2

    put_columns("a.csv", "height_m,refractivity", ["{cells[0]},{n}", "{cells[0]},{n} 1012,280.761"])
    expect read_lossy() == lossy
  }
}
