import system { FakeDisk }

with Fs, Disk, FileInfo, FileControl = FakeDisk.new()

test "a sounding with too wide a gap fails a strict read, and a lossy one lists it" {
  put("a.csv", daily_rows("A", [
    [(0, 380), (500, 290), (9999, 92)],
    [(0, 320), (500, 300), (2500, 220)],
    [(0, 320), (500, 300), (2500.001, 220)],
    [(0, 320), (1000, 280), (30_000, 4)],
  ]))

  expect reasons(read_lossy()) == [
    "A 2025-01-01: it has no level between 500 m and 9999 m",
    "A 2025-01-03: it has no level between 500 m and 2500.001 m",
  ]
  expect k_factors_at("A") == [1.341, 1.341]
  expect read_strict() fails :bad_sounding(bad) and bad.time == launch_on(0)
}

test "of several reasons, depth and conflicts come first, then the gap, and then the ground" {
  flawed: List<Levels> = [
    [(5000, 160), (5500, 150)],
    [(5000, 160), (9000, 104)],
    [(10, 320), (10, 321), (4000, 190)],
    [(5000, 160), (9000, 104), (9000, 105)],
  ]
  put("a.csv", daily_rows("A", List<Levels>.filled(4, [(10, 320), (1010, 280)]) + flawed))
  expect reasons(read_lossy()) == [
    "A 2025-01-05: it doesn't reach a kilometer above its lowest level",
    "A 2025-01-06: it has no level between 5000 m and 9000 m",
    "A 2025-01-07: it has two refractivities at 10 m",
    "A 2025-01-08: it has two refractivities at 9000 m",
  ]
}

test "a row with a blank plays no part in conflicts, gaps or where a sounding starts" {
  rows = daily_rows("A", [[(12, 320), (1012, 280)], [(12, 320), (500, 300), (3000, 200)]])
  put("a.csv", rows)
  without_blanks = read_lossy()
  expect reasons(read_lossy()) == ["A 2025-01-02: it has no level between 500 m and 3000 m"]

  blank = each("-200,", "12,", "1012,", "1500,", "20000,", ",290", ",")
  put("a.csv", "A,{launch_on(0)},{blank}\n{rows}A,{launch_on(1)},{blank}\n")
  expect read_lossy() == without_blanks
}

test "a sounding with no level fails a strict read, and a lossy one lists it" {
  put("a.csv", "A,{launch_on(0)},12,\nA,{launch_on(0)},,280\n")
  expect reasons(read_lossy()) == ["A 2025-01-01: it has no complete level"]
  expect read_lossy().archive["A"].is_empty()
  expect read_strict() fails :bad_sounding(bad) and bad.flaw == :no_level
}

test "a lossy read lists the soundings that it goes on without" {
  put_sounding("a.csv", "A", 1, 0)
  put_sounding("b.csv", "A", 2, -40)
  put_sounding("c.csv", "A", 2, -41)
  put("d.csv", rows_of("B", [(0, 320)]))
  lossy = read_lossy()
  expect outline(lossy.archive) == "A: 0 (k = 1.000); B: "
  expect lossy.skipped.map(bad => bad.station) == ["A", "B"]
  expect lossy.skipped.map(bad => bad.flaw) == [:conflict(1010), :too_shallow]
}

// A missing height or `is_dry` leaves a cell blank.
data SampleRow { file: Few, station: Few, day: Few, height: Few?, is_dry: Bool? }

test "each sounding is reported or skipped once, however its rows are filed" (
  first: SampleRow,
  rest: List<SampleRow>,
) {
  rows = [first].list() + rest
  line_of_each = rows.map(row => {
    height = row.height.map(step => "{step * 700}") else ""
    fall = (row.height else 0) * 90
    refractivity = row.is_dry.map(is_dry => "{(if is_dry { 300 } else { 350 }) - fall}") else ""
    "S{row.station},2025-07-0{row.day + 1}T12:00:00Z,{height},{refractivity}"
  })

  put("together/all.csv", line_of_each.reversed().join("\n"))
  for index, row in rows { put("apart/{row.file}/{index}.csv", line_of_each[index]) }
  apart = read_archive_lossy(grants.readable("apart"))
  expect apart == read_archive_lossy(grants.readable("together"))

  var found = apart.skipped.map(bad => "{bad.station} {time.date(bad.time).day}")
  for station, profiles in apart.archive {
    for profile in profiles { found.push("{station} {time.date(profile.time).day}") }
  }

  expect found.sorted() == Set.of(rows.map(row => "S{row.station} {row.day + 1}")).keys().sorted()
}
