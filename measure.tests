import system { FakeDisk }

with Fs, Disk, FileInfo, FileControl = FakeDisk.new()

// The soundings are a day apart, from the start of 2025.
fn daily_rows(station: Str, soundings: [Levels]) -> Text {
  var rows = ""
  for day, levels in soundings {
    rows.add(rows_of(station, levels, "{time.date(launch_on(day))}"))
  }

  rows
}

fn launch_on(day: Int) -> Moment {
  time.Date { year: 2025, month: 1, day: 1 }.start_of_day() + 24h * day
}

fn k_factors_at(station: Str) -> List<KFactor> {
  summarize(read_lossy().archive[station], :dec_to_feb).k_factors
}

test "a sounding that has lost its low levels has no gradient" {
  put("a.csv", daily_rows("A", [
    [(12, 320), (1012, 280)],
    [(12, 320), (1012, 275)],
    [(9000, 104), (10_000, 92)],
  ]))
  message = "the sounding from A at 2025-01-03T00:00:00.000Z has no gradient: "
    + "it starts at 9000 m, but its station's ground is at 12 m"

  expect "{summarize(read_lossy().archive["A"], :dec_to_feb)}"
    == "Dec-Feb: 2 used, 0 left out as ducting; "
      + "k at 99.9% 1.341, 99% 1.341, 90% 1.341, 50% 1.401, 10% 1.401"
  expect read_lossy().skipped.map(bad => "{bad}") == [message]
  expect read_strict() fails ArchiveError(error) and "{error}" == message
}

test "a sounding may start 100 m above or below the ground, and no further" {
  starts: List<Height> = [99.999, 100, 200, 200, 200, 300, 300.001]
  put("a.csv", daily_rows("A", starts.map(start => [(start, 320), (start + 1000, 280)])))
  expect reasons(read_lossy()) == [
    "A 2025-01-01: it starts at 99.999 m, but its station's ground is at 200 m",
    "A 2025-01-07: it starts at 300.001 m, but its station's ground is at 200 m",
  ]
  expect k_factors_at("A") == [1.341, 1.341, 1.341, 1.341, 1.341]
}

test "each station has its own ground, which is the lower of the middle two starts" {
  put(
    "a.csv",
    daily_rows("A", [[(760, 290), (1760, 255)], [(12, 320), (1012, 280)]])
      + daily_rows("B", [[(9000, 104), (10_000, 92)]]),
  )
  expect reasons(read_lossy())
    == ["A 2025-01-01: it starts at 760 m, but its station's ground is at 12 m"]
  expect k_factors_at("A") == [1.341] and k_factors_at("B") == [1.082]
}

test "soundings that have no gradient count toward the ground, whichever file they're in" {
  put("a.csv", daily_rows("A", [[], [], [(500, 300), (1500, 260)]]))
  put("b.csv", daily_rows("A", [[(-0.5, 320)], [(-0.5, 320), (-0.5, 321), (999.5, 280)]]))
  expect reasons(read_lossy()) == [
    "A 2025-01-01: it doesn't reach a kilometer above its lowest level",
    "A 2025-01-02: it has two refractivities at -0.5 m",
    "A 2025-01-03: it starts at 500 m, but its station's ground is at -0.5 m",
  ]
}

test "a sounding with too wide a gap fails a strict read, and a lossy one lists it" {
  put("a.csv", daily_rows("A", [
    [(0, 380), (500, 290), (9999, 92)],
    [(0, 320), (500, 300), (2500, 220)],
    [(0, 320), (500, 300), (2500.001, 220)],
    [(0, 320), (1000, 280), (30_000, 4)],
  ]))

  expect reasons(read_lossy()) == [
    "A 2025-01-01: it has no level between 500 m and 9999 m",
    "A 2025-01-03: it has no level between 500 m and 2500.001 m",
  ]
  expect k_factors_at("A") == [1.341, 1.341]
  expect read_strict() fails :bad_sounding(bad) and bad.time == launch_on(0)
}

test "of several reasons, depth and conflicts come first, then the gap, and then the ground" {
  flawed: List<Levels> = [
    [(5000, 160), (5500, 150)],
    [(5000, 160), (9000, 104)],
    [(10, 320), (10, 321), (4000, 190)],
    [(5000, 160), (9000, 104), (9000, 105)],
  ]
  put("a.csv", daily_rows("A", List<Levels>.filled(4, [(10, 320), (1010, 280)]) + flawed))
  expect reasons(read_lossy()) == [
    "A 2025-01-05: it doesn't reach a kilometer above its lowest level",
    "A 2025-01-06: it has no level between 5000 m and 9000 m",
    "A 2025-01-07: it has two refractivities at 10 m",
    "A 2025-01-08: it has two refractivities at 9000 m",
  ]
}

test "a row with a blank plays no part in conflicts, gaps or where a sounding starts" {
  rows = daily_rows("A", [[(12, 320), (1012, 280)], [(12, 320), (500, 300), (3000, 200)]])
  put("a.csv", rows)
  without_blanks = read_lossy()
  expect reasons(read_lossy()) == ["A 2025-01-02: it has no level between 500 m and 3000 m"]

  blank = each("-200,", "12,", "1012,", "1500,", "20000,", ",290", ",")
  put("a.csv", "A,{launch_on(0)},{blank}\n{rows}A,{launch_on(1)},{blank}\n")
  expect read_lossy() == without_blanks
}

test "a sounding with no level fails a strict read, and a lossy one lists it" {
  put("a.csv", "A,{launch_on(0)},12,\nA,{launch_on(0)},,280\n")
  expect reasons(read_lossy()) == ["A 2025-01-01: it has no complete level"]
  expect read_lossy().archive["A"].is_empty()
  expect read_strict() fails :bad_sounding(bad) and bad.flaw == :no_level
}

test "soundings that have no level don't count toward the ground" {
  height = each("-400", "9000", "")
  put("a.csv", daily_rows("A", [[(12, 320), (1012, 280)], [(760, 290), (1760, 255)]]))
  put("b.csv", [2, 3, 4].map(day => "A,{launch_on(day)},{height},\n").join(""))
  expect reasons(read_lossy()) == [
    "A 2025-01-02: it starts at 760 m, but its station's ground is at 12 m",
    "A 2025-01-03: it has no complete level",
    "A 2025-01-04: it has no complete level",
    "A 2025-01-05: it has no complete level",
  ]
  expect k_factors_at("A") == [1.341]
}
