// These see only what a caller would.

import grants
import refractivity {
  ArchiveError, DewPoint, Humidity, LossyArchive, Pressure, Reading, Temperature,
}
import system { FakeDisk }

with Fs, Disk, FileInfo, FileControl = FakeDisk.new()

const with_dew_point = "height_m,pressure_hpa,temperature_c,dewpoint_c"
const with_humidity = "height_m,pressure_hpa,temperature_c,humidity_pct"
const with_both = "height_m,pressure_hpa,temperature_c,dewpoint_c,humidity_pct"

// Each sounding is its rows, with spaces between them and _ for a blank. They're all from station
// A, and a day apart from the start of 2025.
fn put(name: Str, columns: Str, soundings: [Str]) {
  var text = "station,time,{columns}\n"
  for day, rows in soundings {
    for row in rows.words() {
      text.add("A,2025-01-{(day + 1).zero_pad(2)}T00:00:00Z,{row.replace("_", "")}\n")
    }
  }

  Fs.write_file(name, text)
}

fn read_strict() -> refractivity.Archive {
  refractivity.read_archive(grants.fake_folder().readable)
}

fn read_lossy() -> LossyArchive {
  refractivity.read_archive_lossy(grants.fake_folder().readable)
}

fn outline() -> List<Text> {
  read_strict()["A"].map(profile => "{profile.gradient}, {profile.bending()}")
}

fn reasons() -> List<Text> { read_lossy().skipped.map(bad => "{bad.flaw}") }

fn expect_both_reads_to_fail(message: Str) {
  expect read_strict() fails ArchiveError(error) and "{error}" == message
  expect read_lossy() fails ArchiveError(error) and "{error}" == message
}

const ordinary = "12,1013,15,10 780,925,10,4 1480,850,6,-2"

test "a caller gets the N of one reading, and can check a value's limits first" {
  reading = Reading { pressure_hpa: 1013.25, temperature_c: 15, moisture: :humidity_pct(50) }
  expect refractivity.refractivity_of(reading) == 311.370

  mark: refractivity.Hectopascals = -9999
  expect Pressure.of(mark) is none
}

test "a weather file gives a k or a duct" {
  put("a.csv", with_dew_point, [ordinary])
  expect outline() == ["-46.607, k = 1.422"]

  put("a.csv", with_dew_point, ["5,1004,33,29 1005,897,35,-5"])
  expect outline() == ["-172.263, ducting"]
}

test "a sounding starts at its lowest complete level" {
  put("a.csv", with_dew_point, [
    "110,1000,_,_ 790,925,_,_ 1611,838,20,2 _,800,17,0 2300,773,14,-1 3140,700,7,-5 20700,50,-60,_",
  ])
  expect outline() == ["-25.549, k = 1.194"]

  put("b.csv", with_dew_point, ["", ordinary, ordinary])
  expect reasons() == ["it starts at 1611 m, but its station's ground is at 12 m"]
}

test "a row uses its dew point if it has one, and otherwise its humidity" {
  put("a.csv", with_both, ["12,1013,15,10,20 1012,900,9,_,60"])
  expect outline() == ["-48.289, k = 1.444"]

  put("a.csv", with_humidity, ["12,1013,15,20 1012,900,9,60"])
  expect outline() == ["-8.249, k = 1.055"]
}

test "a sounding that blanks have spoiled is listed" {
  no_moisture = "500,955,12,_ 1480,850,6,_"
  put("a.csv", with_dew_point, [
    ordinary,
    no_moisture,
    "12,1013,_,10 780,925,10,4 1480,850,6,-2 3000,700,-3,-12",
    "12,1013,15,10 780,925,10,4 1480,850,6,_ 3000,700,-3,-12",
  ])
  expect read_lossy().archive["A"].map(profile => profile.gradient) == [-46.607]
  expect reasons() == [
    "it has no complete level",
    "it starts at 780 m, but its station's ground is at 12 m",
    "it has no level between 780 m and 3000 m",
  ]
  expect read_strict() fails ArchiveError(error)
    and "{error}"
      == "the sounding from A at 2025-01-02T00:00:00.000Z has no gradient: it has no complete level"

  put("a.csv", with_dew_point, ["", no_moisture])
  expect reasons() == ["it has no complete level"]
  expect read_lossy().archive.keys() == ["A"] and read_lossy().archive["A"].is_empty()
}

test "both kinds of file may share a sounding" {
  put("a.csv", with_dew_point, ["12,1013,15,10 1012,900,9,2"])
  put("b.csv", "height_m,refractivity", ["12,328.244 1012,280.761 1012,_ 20000,_"])
  expect outline() == ["-47.483, k = 1.433"]

  put("b.csv", "height_m,refractivity", ["12,328.2 1012,280.761 1012,_ 20000,_"])
  expect reasons() == ["it has two refractivities at 12 m"]
}

test "a file that has a refractivity column ignores its weather columns" {
  put("a.csv", "height_m,refractivity,pressure_hpa,temperature_c,dewpoint_c", [
    "12,320,-9999,15,10 500,_,955,12,7 1012,240,900,9,x 1012,_,900,9,2",
  ])
  expect outline() == ["-80.000, k = 2.038"]

  put("a.csv", "height_m,dewpoint_c,dewpoint_c,Refractivity", ["12,1,2,320 1012,1,2,240"])
  expect outline() == ["-80.000, k = 2.038"]
}

test "a file with no refractivity column is told which weather columns it lacks" {
  (columns, needs) = each(
    ("pressure_hpa,dewpoint_c", "temperature_c"),
    ("temperature_c,humidity_pct", "pressure_hpa"),
    ("pressure_hpa,temperature_c", "either dewpoint_c or humidity_pct"),
    ("dewpoint_c,humidity_pct", "pressure_hpa and temperature_c"),
    ("pressure_hpa", "temperature_c and either dewpoint_c or humidity_pct"),
    ("n", "pressure_hpa and temperature_c and either dewpoint_c or humidity_pct"),
  )

  put("a.csv", "height_m,{columns}", [])
  expect_both_reads_to_fail(
    "a.csv, line 1: there's no column called refractivity, and working it out needs {needs}"
  )
}

test "a bad row fails both reads, even if it would give no level" {
  (row, reason) = each(
    ("_,925,-9999,_,_", "temperature_c has to be a number from -120 to 60"),
    ("_,_,20,21.001,_", "dewpoint_c is more than 1 °C above temperature_c"),
    ("12,1000,20,21.001,50", "dewpoint_c is more than 1 °C above temperature_c"),
    ("12,1013,15,10,-9999", "humidity_pct has to be a number from 0 to 110"),
    ("12,1000,50,_,100", "its refractivity would be out of range: 683.852 isn't from 0 to 600"),
  )

  put("a.csv", with_both, ["12,1013,15,10,_ {row}"])
  expect_both_reads_to_fail("a.csv, line 3: {reason}")
}

test "a row with no height isn't complete, so its N can't be out of range" {
  put("a.csv", with_humidity, ["12,1013,15,20 _,1000,50,100 1012,900,9,60"])
  expect outline() == ["-8.249, k = 1.055"]
}

data WeatherRow {
  pressure: Pressure,
  temperature: Temperature,
  dew_point: DewPoint,
  humidity: Humidity,
}

type Cell = height | pressure | temperature | dew_point | humidity

fn WeatherRow.text_of(self, cell: Cell) -> Text {
  match cell {
    :height => "12"
    :pressure => "{@pressure}"
    :temperature => "{@temperature}"
    :dew_point => "{@dew_point}"
    :humidity => "{@humidity}"
  }
}

// Returns the row's N as a caller would work it out, or _ if it has none, or none if it's bad.
fn WeatherRow.converted(self, blanks: [Cell]) -> Text? {
  has_dew_point = not blanks.has(:dew_point)
  if has_dew_point and not blanks.has(:temperature) and @dew_point > @temperature + 1 {
    return none
  }

  lacks_moisture = not has_dew_point and blanks.has(:humidity)
  if lacks_moisture or blanks.has(:pressure) or blanks.has(:temperature) { return "_" }
  reading = Reading {
    pressure_hpa: @pressure,
    temperature_c: @temperature,
    moisture: if has_dew_point { :dewpoint_c(@dew_point) } else { :humidity_pct(@humidity) },
  }

  n = refractivity.refractivity_of(reading) catch _ {
    return if blanks.has(:height) { "_" } else { none }
  }

  "{n}"
}

test "with any blanks, a weather row reads as its N would, and no sounding is lost" (
  row: WeatherRow,
) {
  for pattern in 0..32 {
    blanks = Cell.all.filter(cell => ((pattern >> Int(cell)) & 1) == 1)
    cells = Cell.all.map(cell => if blanks.has(cell) { "_" } else { row.text_of(cell) })

    // The row is alone in one sounding. In the other it's a kilometer below an N of 280.761, so its
    // own N shows in the gradient.
    put("a.csv", with_both, [cells.join(","), "{cells.join(",")} 1012,900,9,2,_"])
    n = row.converted(blanks) else {
      expect read_lossy() fails :bad_file(bad) and bad.line == 2 and bad.fault is :bad_reading(_)
      continue
    }

    lossy = read_lossy()
    expect lossy.archive["A"].size + lossy.skipped.size == 2

    put("a.csv", "height_m,refractivity", ["{cells[0]},{n}", "{cells[0]},{n} 1012,280.761"])
    expect read_lossy() == lossy
  }
}
