import system { FakeDisk }

with Fs, Disk, FileInfo, FileControl = FakeDisk.new()

test "rows are gathered by station and by time, however the time is written" {
  soundings = soundings_in(
    header + """
      A,2025-07-01T12:00:00Z,0,320
      B,2025-07-01T12:00:00Z,0,310
      A,2025-07-02T12:00:00Z,0,300
      A,2025-07-01T14:00:00+02:00,1000,280
      """
  )

  sizes =
    soundings.by_station.map((station, by_time) => (station, by_time.map((_, s) => s.levels.size)))
  expect "{sizes}" == `[("A", [2, 1]), ("B", [1])]`
}

test "case matters in a station's name, and spaces around it don't" {
  rows = ["Oslo", "OSLO", " Oslo ", "Os lo"].map(name => "{name},2025-07-01T12:00:00Z,0,320")
  expect soundings_in(header + rows.join("\n")).by_station.keys() == ["Oslo", "OSLO", "Os lo"]
}

test "launches that are a moment apart are different soundings" {
  rows = ["12:00:00", "12:00:00.5", "12:00:01"].map(clock => "A,2025-07-01T{clock}Z,0,320")
  expect soundings_in(header + rows.join("\n")).by_station["A"].size == 3
}

test "both kinds of file may share a sounding" {
  put_columns("a.csv", with_dew_point, ["12,1013,15,10 1012,900,9,2"])
  put_columns("b.csv", "height_m,refractivity", ["12,328.244 1012,280.761 1012,_ 20000,_"])
  expect outline(read_strict()) == "A: -47.483 (k = 1.433)"

  put_columns("b.csv", "height_m,refractivity", ["12,328.2 1012,280.761 1012,_ 20000,_"])
  expect reasons(read_lossy()) == ["A 2025-01-01: it has two refractivities at 12 m"]
}

test "a launch that two files time differently counts twice" {
  put("a.csv", rows_of("A", levels_with(-40), "2025-03-01"))
  put("b.csv", "A,2025-02-28T23:02:00Z,10,320\nA,2025-02-28T23:02:00Z,1010,280\n")
  archive = read_strict()
  expect outline(archive) == "A: -40 (k = 1.341), -40 (k = 1.341)"
  expect archive["A"].map(profile => profile.season()) == [:dec_to_feb, :mar_to_may]
}

test "rows from a balloon's descent count as levels" {
  ascent: Levels = [(100, 320), (600, 300), (1100, 280), (3000, 220)]
  put("a.csv", rows_of("A", ascent))
  expect outline(read_strict()) == "A: -40 (k = 1.341)"

  put("a.csv", rows_of("A", ascent + [(1500, 262), (700, 296), (20, 360)]))
  expect outline(read_strict()) == "A: -76.8 (k = 1.957)"
}

test "the last line needs no line break, so a file that's cut off in it is read as it stands" {
  rows = "A,2025-01-01T00:00:00Z,10,320\nA,2025-01-01T00:00:00Z,1010,280"
  put("a.csv", rows)
  expect outline(read_strict()) == "A: -40 (k = 1.341)"

  put("a.csv", rows.trim_suffix("0"))
  expect outline(read_strict()) == "A: -292 (ducting)"

  put("a.csv", rows.trim_suffix("280"))
  expect reasons(read_lossy())
    == ["A 2025-01-01: it doesn't reach a kilometer above its lowest level"]
}

test "a spreadsheet's export is read, with its extra columns, spaces and line endings" {
  text = "\u{feff}Refractivity, note, Time, Station, Height_m\r\n"
    + "320.5,\"calm, clear\", 2025-07-01 12:00:00Z, A, -12\r\n\r\n"

  expect levels_in(text) == [Level { height: -12, refractivity: 320.5 }]
}

test "a file has to have every column, in every row" {
  expect soundings_in("") fails BadFile { fault: :missing_column(:station), .. }
  expect soundings_in("station,time,height_ft,refractivity") fails BadFile(bad)
    and "{bad}" == "a.csv, line 1: there's no column called height_m"

  expect soundings_in(header + "A,2025-07-01T12:00:00Z,0") fails BadFile {
    line: 2,
    fault: :not_csv(:wrong_cell_count),
    ..,
  }
}

test "a quote that's never closed is refused, and doesn't swallow the rows after it" {
  row = "A,2025-07-01T12:00:00Z,0,320"
  text = "station,time,height_m,refractivity,note\n{row},\"calm\n{row},\n"
  expect soundings_in(text) fails BadFile(bad) and "{bad}" == "a.csv, line 2: a quote isn't closed"
}

test "a row that isn't CSV is refused at its own line, even after blank ones" {
  (row, kind): (Str, csv.ErrorKind) =
    each(("\rA", :bare_cr), ("A\"", :bare_quote), ("\"A", :unclosed_quote))
  (before, line) = each(("\n\r\n", 3), ("{header}\n\r\n", 4))
  expect soundings_in("{before}{row}\n") fails BadFile(bad)
    and bad == BadFile { file: "a.csv", line, fault: :not_csv(kind) }
}

test "spaces may be inside a cell's quotes, but not outside them" {
  rest = ",2025-07-01T12:00:00Z,0,320"
  expect soundings_in(header + `" A "` + rest).by_station.keys() == ["A"]

  (station, kind): (Str, csv.ErrorKind) = each((` "A"`, :bare_quote), (`"A" `, :text_after_quote))
  expect soundings_in(header + station + rest) fails BadFile(bad) and bad.fault == :not_csv(kind)
}

test "no text makes the reader panic" (cells: (Text, Text, Text), rest: Text) {
  _ = soundings_in("{header}{cells.0},2025-07-01T12:00:00Z,{cells.1},{cells.2}\n{rest}") catch _ {}
}
