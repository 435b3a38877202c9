import system { FakeDisk }

with Fs, Disk, FileInfo, FileControl = FakeDisk.new()

test "a sounding that has lost its low levels has no gradient" {
  put("a.csv", daily_rows("A", [
    [(12, 320), (1012, 280)],
    [(12, 320), (1012, 275)],
    [(9000, 104), (10_000, 92)],
  ]))
  message = "the sounding from A at 2025-01-03T00:00:00.000Z has no gradient: "
    + "it starts at 9000 m, but its station's ground is at 12 m"

  expect "{summarize(read_lossy().archive["A"], :dec_to_feb)}"
    == "Dec-Feb: 2 used, 0 left out as ducting; "
      + "k at 99.9% 1.341, 99% 1.341, 90% 1.341, 50% 1.401, 10% 1.401"
  expect read_lossy().skipped.map(bad => "{bad}") == [message]
  expect read_strict() fails ArchiveError(error) and "{error}" == message
}

test "a sounding may start 100 m above or below the ground, and no further" {
  starts: List<Height> = [99.999, 100, 200, 200, 200, 300, 300.001]
  put("a.csv", daily_rows("A", starts.map(start => [(start, 320), (start + 1000, 280)])))
  expect reasons(read_lossy()) == [
    "A 2025-01-01: it starts at 99.999 m, but its station's ground is at 200 m",
    "A 2025-01-07: it starts at 300.001 m, but its station's ground is at 200 m",
  ]
  expect k_factors_at("A") == [1.341, 1.341, 1.341, 1.341, 1.341]
}

test "each station has its own ground, which is the lower of the middle two starts" {
  put(
    "a.csv",
    daily_rows("A", [[(760, 290), (1760, 255)], [(12, 320), (1012, 280)]])
      + daily_rows("B", [[(9000, 104), (10_000, 92)]]),
  )
  expect reasons(read_lossy())
    == ["A 2025-01-01: it starts at 760 m, but its station's ground is at 12 m"]
  expect k_factors_at("A") == [1.341] and k_factors_at("B") == [1.082]
}

test "soundings that have no gradient count toward the ground, whichever file they're in" {
  put("a.csv", daily_rows("A", [[], [], [(500, 300), (1500, 260)]]))
  put("b.csv", daily_rows("A", [[(-0.5, 320)], [(-0.5, 320), (-0.5, 321), (999.5, 280)]]))
  expect reasons(read_lossy()) == [
    "A 2025-01-01: it doesn't reach a kilometer above its lowest level",
    "A 2025-01-02: it has two refractivities at -0.5 m",
    "A 2025-01-03: it starts at 500 m, but its station's ground is at -0.5 m",
  ]
}

test "soundings that have no level don't count toward the ground" {
  height = each("-400", "9000", "")
  put("a.csv", daily_rows("A", [[(12, 320), (1012, 280)], [(760, 290), (1760, 255)]]))
  put("b.csv", [2, 3, 4].map(day => "A,{launch_on(day)},{height},\n").join(""))
  expect reasons(read_lossy()) == [
    "A 2025-01-02: it starts at 760 m, but its station's ground is at 12 m",
    "A 2025-01-03: it has no complete level",
    "A 2025-01-04: it has no complete level",
    "A 2025-01-05: it has no complete level",
  ]
  expect k_factors_at("A") == [1.341]
}
