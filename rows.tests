import system { FakeDisk }

with Fs, Disk, FileInfo, FileControl = FakeDisk.new()

test "any kind of space around a cell or a column's name is ignored" {
  space = each(" ", "\t", "\u{a0}", "\u{202f}", "\u{3000}")
  row = "A,2025-07-01T12:00:00Z,0,320"
  plain = soundings_in(header + row)
  expect soundings_in(header + row.replace("A", "A{space}")) == plain

  padded = [header.trim(), row].map(line => space + line.replace(",", "{space},{space}") + space)
  expect soundings_in(padded.join("\n")) == plain
  expect soundings_in(header + row.replace("A", space)) fails BadFile(bad)
    and bad.fault == :bad_cell(:station)
}

test "a cell may be right on a limit, or round to one" {
  (cells, level) = each(
    ("-500,0", Level { height: -500, refractivity: 0 }),
    ("-500.0004,-0.0004", Level { height: -500, refractivity: 0 }),
    ("60000,600", Level { height: 60_000, refractivity: 600 }),
    ("60000.0004,600.0004", Level { height: 60_000, refractivity: 600 }),
  )

  expect levels_in(header + "A,2025-07-01T12:00:00Z,{cells}") == [level]
}

test "a cell that's a thousandth past a limit is refused, and the message gives the limits" {
  (cells, reason) = each(
    ("-500.001,320", "height_m has to be a number from -500 to 60000"),
    ("60000.001,320", "height_m has to be a number from -500 to 60000"),
    ("0,-0.001", "refractivity has to be a number from 0 to 600"),
    ("0,600.001", "refractivity has to be a number from 0 to 600"),
  )

  expect soundings_in(header + "A,2025-07-01T12:00:00Z,{cells}") fails BadFile(bad)
    and "{bad}" == "a.csv, line 2: {reason}"
}

test "any level reads back as it was written" (level: Level) {
  expect levels_in(header + "A,2025-07-01T12:00:00Z,{level.height},{level.refractivity}") == [level]
}

test "a bad cell, or a mark for a missing value, is refused with its line and column" {
  (row, column) = each(
    (" ,2025-07-01T12:00:00Z,0,320", Column.station),
    ("A,2025-02-30T12:00:00Z,0,320", Column.time),
    ("A,2025-07-01T12:00:00,0,320", Column.time),
    ("A,2025-07-01T12:00:00Z,-999,320", Column.height_m),
    ("A,2025-07-01T12:00:00Z,99999,320", Column.height_m),
    ("A,2025-07-01T12:00:00Z,1e400,320", Column.height_m),
    ("A, ,0,320", Column.time),
    (",2025-07-01T12:00:00Z,,", Column.station),
    ("A,,,", Column.time),
    ("A,2025-07-01T12:00:00Z,-9999,", Column.height_m),
    ("A,2025-07-01T12:00:00Z,,-9999", Column.refractivity),
    ("A,2025-07-01T12:00:00Z,0,NaN", Column.refractivity),
    ("A,2025-07-01T12:00:00Z,0,320.00000000000000001?", Column.refractivity),
    ("A,2025-07-01T12:00:00Z,0,-9999", Column.refractivity),
    ("A,2025-07-01T12:00:00Z,0,999.9", Column.refractivity),
  )

  expect soundings_in("{header}A,2025-07-01T00:00:00Z,0,320\n{row}") fails BadFile(bad)
    and bad == BadFile { file: "a.csv", line: 3, fault: :bad_cell(column) }
}

test "a row with a blank gives no level, but its sounding exists" {
  blank = each("", "  ", "\t\u{a0}", `""`)
  cells = each("0,{blank}", "{blank},320", "{blank},{blank}")
  soundings = soundings_in(header + "A,2025-07-01T12:00:00Z,{cells}")
  expect soundings.by_station["A"].values().map(sounding => sounding.levels) == [[]]
}

test "a row has to be as wide as the header, even if the cells that are used are there" {
  row = each("A,2025-07-01T12:00:00Z,0,320", "A,2025-07-01T12:00:00Z,0,320,5,calm")
  expect soundings_in("station,time,height_m,refractivity,note\n\n{row}") fails BadFile(bad)
    and bad == BadFile { file: "a.csv", line: 3, fault: :not_csv(:wrong_cell_count) }
}

// A weather file whose one row has just this value.
fn with_only(column: Column, text: Str) -> Text {
  cells = weather_columns.map(other => if other == column { Text(text) } else { "" })
  "{weather_header}A,2025-07-01T12:00:00Z,,{cells.join(",")}"
}

test "a weather cell may round to a limit, but not past it, and the message gives the limits" {
  (column, low, high, inside, outside) = each(
    (Column.pressure_hpa, "0.1", "1100", "0.0995 1100.0004", "0.0994 1100.0005"),
    (Column.temperature_c, "-120", "60", "-120.0004 60.0004", "-120.0005 60.0005"),
    (Column.dewpoint_c, "-150", "60", "-150.0004 60.0004", "-150.0005 60.0005"),
    (Column.humidity_pct, "0", "110", "-0.0004 110.0004", "-0.0005 110.0005"),
  )

  for text in "{low} {high} {inside}".words() { expect levels_in(with_only(column, text)) == [] }
  for text in "{outside} -9999 NaN M - //".words() {
    expect soundings_in(with_only(column, text)) fails BadFile(bad)
      and "{bad}" == "a.csv, line 2: {column.name} has to be a number from {low} to {high}"
  }
}

test "a wrong unit that's in range is taken as it is" {
  put_columns("a.csv", with_humidity, ["12,1013,30,90 1012,900,26,10"])
  expect outline(read_strict()) == "A: -167.656 (ducting)"

  put_columns("a.csv", with_humidity, ["12,1013,30,0.9 1012,900,26,0.1"])
  expect outline(read_strict()) == "A: -27.264 (k = 1.210)"
}

test "no text in a weather file makes the reader panic" (cells: (Text, Text, Text, Text)) {
  row = "A,2025-07-01T12:00:00Z,12,{cells.0},{cells.1},{cells.2},{cells.3}"
  _ = soundings_in(weather_header + row) catch _ {}
}
