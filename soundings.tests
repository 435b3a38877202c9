import system { FakeDisk }

with Fs, Disk, FileInfo, FileControl = FakeDisk.new()

test "rows are gathered by station and by time, however the time is written" {
  soundings = soundings_in(
    header + """
      A,2025-07-01T12:00:00Z,0,320
      B,2025-07-01T12:00:00Z,0,310
      A,2025-07-02T12:00:00Z,0,300
      A,2025-07-01T14:00:00+02:00,1000,280
      """
  )

  sizes = soundings.by_station.map(
    (station, by_time) => (station, by_time.map((_, s) => s.levels().size))
  )
  expect "{sizes}" == `[("A", [2, 1]), ("B", [1])]`
}

test "case matters in a station's name, and spaces around it don't" {
  rows = ["Oslo", "OSLO", " Oslo ", "Os lo"].map(name => "{name},2025-07-01T12:00:00Z,0,320")
  expect soundings_in(header + rows.join("\n")).by_station.keys() == ["Oslo", "OSLO", "Os lo"]
}

test "launches that are a moment apart are different soundings" {
  rows = ["12:00:00", "12:00:00.5", "12:00:01"].map(clock => "A,2025-07-01T{clock}Z,0,320")
  expect soundings_in(header + rows.join("\n")).by_station["A"].size == 3
}

test "both kinds of file may share a sounding" {
  put_columns("a.csv", with_dew_point, ["12,1013,15,10 1012,900,9,2"])
  put_columns("b.csv", "height_m,refractivity", ["12,328.244 1012,280.761 1012,_ 20000,_"])
  expect outline(read_strict()) == "A: -47.483 (k = 1.433)"

  put_columns("b.csv", "height_m,refractivity", ["12,328.2 1012,280.761 1012,_ 20000,_"])
  expect reasons(read_lossy()) == ["A 2025-01-01: it has two refractivities at 12 m"]
}

test "a launch that two files time differently counts twice" {
  put("a.csv", rows_of("A", levels_with(-40), "2025-03-01"))
  put("b.csv", "A,2025-02-28T23:02:00Z,10,320\nA,2025-02-28T23:02:00Z,1010,280\n")
  archive = read_strict()
  expect outline(archive) == "A: -40 (k = 1.341), -40 (k = 1.341)"
  expect archive["A"].map(profile => profile.season()) == [:dec_to_feb, :mar_to_may]
}

test "rows from a balloon's descent count as levels" {
  ascent: Levels = [(100, 320), (600, 300), (1100, 280), (3000, 220)]
  put("a.csv", rows_of("A", ascent))
  expect outline(read_strict()) == "A: -40 (k = 1.341)"

  put("a.csv", rows_of("A", ascent + [(1500, 262), (700, 296), (20, 360)]))
  expect outline(read_strict()) == "A: -76.8 (k = 1.957)"
}
