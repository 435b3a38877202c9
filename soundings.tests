import system { FakeDisk }

with Fs, Disk, FileInfo, FileControl = FakeDisk.new()

test "rows are gathered by station and by time, however the time is written" {
  soundings = soundings_in(
    header + """
      A,2025-07-01T12:00:00Z,0,320
      B,2025-07-01T12:00:00Z,0,310
      A,2025-07-02T12:00:00Z,0,300
      A,2025-07-01T14:00:00+02:00,1000,280
      """
  )

  sizes =
    soundings.by_station.map((station, by_time) => (station, by_time.map((_, s) => s.levels.size)))
  expect "{sizes}" == `[("A", [2, 1]), ("B", [1])]`
}

test "case matters in a station's name, and spaces around it don't" {
  rows = ["Oslo", "OSLO", " Oslo ", "Os lo"].map(name => "{name},2025-07-01T12:00:00Z,0,320")
  expect soundings_in(header + rows.join("\n")).by_station.keys() == ["Oslo", "OSLO", "Os lo"]
}

test "any kind of space around a cell or a column's name is ignored" {
  space = each(" ", "\t", "\u{a0}", "\u{202f}", "\u{3000}")
  row = "A,2025-07-01T12:00:00Z,0,320"
  plain = soundings_in(header + row)
  expect soundings_in(header + row.replace("A", "A{space}")) == plain

  padded = [header.trim(), row].map(line => space + line.replace(",", "{space},{space}") + space)
  expect soundings_in(padded.join("\n")) == plain
  expect soundings_in(header + row.replace("A", space)) fails BadFile(bad)
    and bad.fault == :bad_cell(:station)
}

test "launches that are a moment apart are different soundings" {
  rows = ["12:00:00", "12:00:00.5", "12:00:01"].map(clock => "A,2025-07-01T{clock}Z,0,320")
  expect soundings_in(header + rows.join("\n")).by_station["A"].size == 3
}

test "a launch that two files time differently counts twice" {
  put("a.csv", rows_of("A", levels_with(-40), "2025-03-01"))
  put("b.csv", "A,2025-02-28T23:02:00Z,10,320\nA,2025-02-28T23:02:00Z,1010,280\n")
  archive = read_strict()
  expect outline(archive) == "A: -40 (k = 1.341), -40 (k = 1.341)"
  expect archive["A"].map(profile => profile.season()) == [:dec_to_feb, :mar_to_may]
}

test "rows from a balloon's descent count as levels" {
  ascent: Levels = [(100, 320), (600, 300), (1100, 280), (3000, 220)]
  put("a.csv", rows_of("A", ascent))
  expect outline(read_strict()) == "A: -40 (k = 1.341)"

  put("a.csv", rows_of("A", ascent + [(1500, 262), (700, 296), (20, 360)]))
  expect outline(read_strict()) == "A: -76.8 (k = 1.957)"
}

test "a wrong unit that's in range is taken as it is" {
  put_columns("a.csv", with_humidity, ["12,1013,30,90 1012,900,26,10"])
  expect outline(read_strict()) == "A: -167.656 (ducting)"

  put_columns("a.csv", with_humidity, ["12,1013,30,0.9 1012,900,26,0.1"])
  expect outline(read_strict()) == "A: -27.264 (k = 1.210)"
}

test "the last line needs no line break, so a file that's cut off in it is read as it stands" {
  rows = "A,2025-01-01T00:00:00Z,10,320\nA,2025-01-01T00:00:00Z,1010,280"
  put("a.csv", rows)
  expect outline(read_strict()) == "A: -40 (k = 1.341)"

  put("a.csv", rows.trim_suffix("0"))
  expect outline(read_strict()) == "A: -292 (ducting)"

  put("a.csv", rows.trim_suffix("280"))
  expect reasons(read_lossy())
    == ["A 2025-01-01: it doesn't reach a kilometer above its lowest level"]
}

test "a spreadsheet's export is read, with its extra columns, spaces and line endings" {
  text = "\u{feff}Refractivity, note, Time, Station, Height_m\r\n"
    + "320.5,\"calm, clear\", 2025-07-01 12:00:00Z, A, -12\r\n\r\n"

  expect levels_in(text) == [Level { height: -12, refractivity: 320.5 }]
}

test "a cell may be right on a limit, or round to one" {
  (cells, level) = each(
    ("-500,0", Level { height: -500, refractivity: 0 }),
    ("-500.0004,-0.0004", Level { height: -500, refractivity: 0 }),
    ("60000,600", Level { height: 60_000, refractivity: 600 }),
    ("60000.0004,600.0004", Level { height: 60_000, refractivity: 600 }),
  )

  expect levels_in(header + "A,2025-07-01T12:00:00Z,{cells}") == [level]
}

test "a cell that's a thousandth past a limit is refused, and the message gives the limits" {
  (cells, reason) = each(
    ("-500.001,320", "height_m has to be a number from -500 to 60000"),
    ("60000.001,320", "height_m has to be a number from -500 to 60000"),
    ("0,-0.001", "refractivity has to be a number from 0 to 600"),
    ("0,600.001", "refractivity has to be a number from 0 to 600"),
  )

  expect soundings_in(header + "A,2025-07-01T12:00:00Z,{cells}") fails BadFile(bad)
    and "{bad}" == "a.csv, line 2: {reason}"
}

test "any level reads back as it was written" (level: Level) {
  expect levels_in(header + "A,2025-07-01T12:00:00Z,{level.height},{level.refractivity}") == [level]
}

test "a bad cell, or a mark for a missing value, is refused with its line and column" {
  (row, column) = each(
    (" ,2025-07-01T12:00:00Z,0,320", Column.station),
    ("A,2025-02-30T12:00:00Z,0,320", Column.time),
    ("A,2025-07-01T12:00:00,0,320", Column.time),
    ("A,2025-07-01T12:00:00Z,-999,320", Column.height_m),
    ("A,2025-07-01T12:00:00Z,99999,320", Column.height_m),
    ("A,2025-07-01T12:00:00Z,1e400,320", Column.height_m),
    ("A, ,0,320", Column.time),
    (",2025-07-01T12:00:00Z,,", Column.station),
    ("A,,,", Column.time),
    ("A,2025-07-01T12:00:00Z,-9999,", Column.height_m),
    ("A,2025-07-01T12:00:00Z,,-9999", Column.refractivity),
    ("A,2025-07-01T12:00:00Z,0,NaN", Column.refractivity),
    ("A,2025-07-01T12:00:00Z,0,320.00000000000000001?", Column.refractivity),
    ("A,2025-07-01T12:00:00Z,0,-9999", Column.refractivity),
    ("A,2025-07-01T12:00:00Z,0,999.9", Column.refractivity),
  )

  expect soundings_in("{header}A,2025-07-01T00:00:00Z,0,320\n{row}") fails BadFile(bad)
    and bad == BadFile { file: "a.csv", line: 3, fault: :bad_cell(column) }
}

test "a row with a blank gives no level, but its sounding exists" {
  blank = each("", "  ", "\t\u{a0}", `""`)
  cells = each("0,{blank}", "{blank},320", "{blank},{blank}")
  soundings = soundings_in(header + "A,2025-07-01T12:00:00Z,{cells}")
  expect soundings.by_station["A"].values().map(sounding => sounding.levels) == [[]]
}

test "a file has to have every column, in every row" {
  expect soundings_in("") fails BadFile { fault: :missing_column(:station), .. }
  expect soundings_in("station,time,height_ft,refractivity") fails BadFile(bad)
    and "{bad}" == "a.csv, line 1: there's no column called height_m"

  expect soundings_in(header + "A,2025-07-01T12:00:00Z,0") fails BadFile {
    line: 2,
    fault: :not_csv(:wrong_cell_count),
    ..,
  }
}

test "a row has to be as wide as the header, even if the cells that are used are there" {
  row = each("A,2025-07-01T12:00:00Z,0,320", "A,2025-07-01T12:00:00Z,0,320,5,calm")
  expect soundings_in("station,time,height_m,refractivity,note\n\n{row}") fails BadFile(bad)
    and bad == BadFile { file: "a.csv", line: 3, fault: :not_csv(:wrong_cell_count) }
}

test "a quote that's never closed is refused, and doesn't swallow the rows after it" {
  row = "A,2025-07-01T12:00:00Z,0,320"
  text = "station,time,height_m,refractivity,note\n{row},\"calm\n{row},\n"
  expect soundings_in(text) fails BadFile(bad) and "{bad}" == "a.csv, line 2: a quote isn't closed"
}

test "a row that isn't CSV is refused at its own line, even after blank ones" {
  (row, kind): (Str, csv.ErrorKind) =
    each(("\rA", :bare_cr), ("A\"", :bare_quote), ("\"A", :unclosed_quote))
  (before, line) = each(("\n\r\n", 3), ("{header}\n\r\n", 4))
  expect soundings_in("{before}{row}\n") fails BadFile(bad)
    and bad == BadFile { file: "a.csv", line, fault: :not_csv(kind) }
}

test "spaces may be inside a cell's quotes, but not outside them" {
  rest = ",2025-07-01T12:00:00Z,0,320"
  expect soundings_in(header + `" A "` + rest).by_station.keys() == ["A"]

  (station, kind): (Str, csv.ErrorKind) = each((` "A"`, :bare_quote), (`"A" `, :text_after_quote))
  expect soundings_in(header + station + rest) fails BadFile(bad) and bad.fault == :not_csv(kind)
}

test "no text makes the reader panic" (cells: (Text, Text, Text), rest: Text) {
  _ = soundings_in("{header}{cells.0},2025-07-01T12:00:00Z,{cells.1},{cells.2}\n{rest}") catch _ {}
}

// A weather file whose one row has just this value.
fn with_only(column: Column, text: Str) -> Text {
  cells = weather_columns.map(other => if other == column { Text(text) } else { "" })
  "{weather_header}A,2025-07-01T12:00:00Z,,{cells.join(",")}"
}

test "a weather cell may round to a limit, but not past it, and the message gives the limits" {
  (column, low, high, inside, outside) = each(
    (Column.pressure_hpa, "0.1", "1100", "0.0995 1100.0004", "0.0994 1100.0005"),
    (Column.temperature_c, "-120", "60", "-120.0004 60.0004", "-120.0005 60.0005"),
    (Column.dewpoint_c, "-150", "60", "-150.0004 60.0004", "-150.0005 60.0005"),
    (Column.humidity_pct, "0", "110", "-0.0004 110.0004", "-0.0005 110.0005"),
  )

  for text in "{low} {high} {inside}".words() { expect levels_in(with_only(column, text)) == [] }
  for text in "{outside} -9999 NaN M - //".words() {
    expect soundings_in(with_only(column, text)) fails BadFile(bad)
      and "{bad}" == "a.csv, line 2: {column.name} has to be a number from {low} to {high}"
  }
}

test "no text in a weather file makes the reader panic" (cells: (Text, Text, Text, Text)) {
  row = "A,2025-07-01T12:00:00Z,12,{cells.0},{cells.1},{cells.2},{cells.3}"
  _ = soundings_in(weather_header + row) catch _ {}
}
