import file_details
import system { FakeDisk }

with Fs, Disk, FileInfo, FileControl = FakeDisk.new()

// Each record is station A's, in a file of its own.
fn put_records(records: [Levels]) {
  for index, levels in records { put("{index}.csv", rows_of("A", levels)) }
}

// Returns the archive that both reads give.
fn read_both(renames: [(Text, Text)] = []) -> Archive {
  archive = read_strict(renames)
  expect read_lossy(renames) == LossyArchive { archive, skipped: [] }
  archive
}

const duct_from_5_m: Levels = [(5, 340), (705, 228), (1405, 116)]
const duct_from_10_m: Levels = [(10, 350), (1010, 190)]
const ordinary_from_5_m: Levels = [(5, 330), (705, 302), (1405, 274)]

test "a sounding that's in two files counts once" {
  put_sounding("july.csv", "A", 1, 0)
  put_sounding("year.csv", "A", 1, 0)
  expect outline(read_strict()) == "A: 0 (k = 1.000)"
}

test "two files that disagree about a sounding are refused" {
  put_sounding("july.csv", "A", 1, 0)
  put_sounding("year.csv", "A", 1, -200)
  expect read_strict() fails ArchiveError(error)
    and "{error}"
      == "the sounding from A at 2025-01-01T00:00:00.000Z has no gradient: "
        + "it has two refractivities at 1010 m"
}

test "a duct that's under two names, or in two files, is still a duct" {
  put("0.csv", rows_of("KJAX", duct_from_5_m) + rows_of("72206", duct_from_10_m))
  expect outline(read_both([("KJAX", "72206")])) == "72206: -160 (ducting)"

  put("0.csv", rows_of("72206", duct_from_5_m))
  put("1.csv", rows_of("72206", duct_from_10_m))
  expect outline(read_both()) == "72206: -160 (ducting)"
}

test "a sounding takes the lowest k of its whole records" {
  other: Levels = [(10, 320), (1010, each(280, 240))]
  put_records(each([ordinary_from_5_m, other], [other, ordinary_from_5_m]))
  expect outline(read_both()) == "A: -40 (k = 1.341)"
}

test "a weather file's record is compared with a refractivity file's" {
  put_columns("weather.csv", with_dew_point, ["12,1013,15,10 1012,900,9,2"])
  put_records([[(5, 330), (705, 288), (1405, 246)]])
  expect outline(read_both()) == "A: -47.483 (k = 1.433)"

  put_records([ordinary_from_5_m])
  expect outline(read_both()) == "A: -40 (k = 1.341)"
}

test "a sounding has no gradient if only one of its records is ducting" {
  put_records([ordinary_from_5_m, duct_from_10_m])
  message = "the sounding from A at 2025-01-01T00:00:00.000Z has no gradient: "
    + "one of its records is ducting, and another isn't"

  expect read_strict() fails ArchiveError(error) and "{error}" == message
  expect read_lossy().skipped.map(bad => "{bad}") == [message]
  expect read_lossy().archive["A"].is_empty()
}

test "a record that's right on the threshold agrees with a duct, and one just short of it doesn't" {
  put_records([[(5, 400), (1005, 200)], [(10, 400), (1010, 243)]])
  expect outline(read_both()) == "A: -157 (ducting)"

  put_records([[(5, 400), (1005, 200)], [(10, 400), (1010, 243.001)]])
  expect reasons(read_lossy()) == ["A 2025-01-01: one of its records is ducting, and another isn't"]
}

test "with fewer than two whole records, all the rows are measured together" {
  put_records([[(10, 330)], [(60, 318), (1010, 280), (1060, 278)]])
  expect outline(read_both()) == "A: -50 (k = 1.467)"

  put_records([[(10, 320), (500, 300), (1010, 280)], [(3000, 220), (4000, 200)]])
  expect outline(read_both()) == "A: -40 (k = 1.341)"
}

test "whole records that conflict at a height are skipped for that, even if one is ducting" {
  put_records([[(10, 320), (1010, 280)], [(10, each(321, 450)), (1010, 280)]])
  expect reasons(read_lossy()) == ["A 2025-01-01: it has two refractivities at 10 m"]
}

test "a record is whole if it starts 100 m from the ground, and no further" {
  put_records([[(10, 320), (1210, 260)], [(110, 310), (1110, 280)]])
  expect outline(read_both()) == "A: -30 (k = 1.236)"

  put_records([[(10, 320), (1210, 260)], [(110.001, 310), (1110.001, 280)]])
  expect outline(read_both()) == "A: -36.999 (k = 1.308)"
}

test "a link to a file, or a copy of it, is a second whole record" {
  whole = rows_of("A", [(10, 320), (1210, 260)])
  put("a.csv", whole)
  put("b.csv", rows_of("A", [(110.001, 310), (1110.001, 280)]))
  expect outline(read_both()) == "A: -36.999 (k = 1.308)"

  if each(true, false) { file_details.make_symlink("a.csv", "c.csv") } else { put("c.csv", whole) }
  expect outline(read_both()) == "A: -50 (k = 1.467)"
}

type Choice = Int where 0 <= it <= 5

// The station's ground is at 100 m, so the first four of these are near it.
const starts: List<Int> = [100, 0, 95, 200, -1, 201]
const depths: List<Int> = [1000, 1250, 1500, 1750, 500, 2500]
const gradients: List<Int> = [-40, -160, -156, -157, 20, -200]

// Two levels. There are few files and names, so that flights often share one, or both.
data Flight { file: Few, name: Few, start: Choice, depth: Choice, gradient: Choice }

type Flights = List<Flight> where it.size <= 3

fn Flight.levels(self) -> Levels {
  (start, depth) = (starts[@start], depths[@depth])
  top = 500 + gradients[@gradient] * depth / 1000
  [(Height(start), 500), (Height(start + depth), Refractivity(top))]
}

// Returns the gradient of these flights' rows taken together, or the reason that they have none.
fn measure_together(flights: [Flight]) -> Gradient fails Flaw {
  rows = flights.flat_map(flight => flight.levels())
  gradient = gradient_of(rows.map(row => Level { height: row.0, refractivity: row.1 }))
  start = rows.map(row => row.0).min() else panic("they have a gradient")
  if not (0 <= start <= 200) { fail :off_ground(OffGround { start, ground: 100 }) }

  gradient
}

test "however a launch is filed and named, it looks no safer than any of its whole records" (
  first: Flight,
  second: Flight,
  rest: Flights,
) {
  flights = [first, second].list() + rest
  for day in 2..=3 {
    put("day{day}.csv", rows_of("S0", [(100, 320), (1100, 280)], "2025-01-0{day}"))
  }

  for file, filed in flights.group_by(flight => flight.file) {
    put("{file}.csv", filed.map(flight => rows_of("S{flight.name}", flight.levels())).join(""))
  }

  lossy = read_lossy([("S1", "S0"), ("S2", "S0")])
  (profiles, skipped) = (lossy.archive["S0"], lossy.skipped.map(bad => "{bad.flaw}"))
  expect profiles.size + skipped.size == 3

  together = measure_together(flights) catch flaw {
    expect skipped == ["{flaw}"]
    return
  }

  records = flights.group_by(flight => (flight.file, flight.name)).values()
  whole = records.filter_map(record => some(measure_together(record)) catch _ { none })
  if whole.size < 2 {
    expect skipped.is_empty() and profiles[0].gradient == together
  } else if whole.any(gradient => gradient <= -157) and whole.any(gradient => gradient > -157) {
    expect skipped == ["one of its records is ducting, and another isn't"]
  } else {
    expect skipped.is_empty() and profiles[0].gradient == whole.max()
  }
}
