// The helpers that the parts' tests share. Each part's .tests file sees them without an import.

import system { FakeDisk }

with Fs, Disk, FileInfo, FileControl = FakeDisk.new()

// With so few values, the things that a test generates often overlap.
type Few = Int where 0 <= it <= 2

// Writing an archive.

const header = "station,time,height_m,refractivity\n"

// Each level's height and refractivity.
type Levels = List<(Height, Refractivity)>

// The rows of a sounding that was launched at midnight UTC.
fn rows_of(station: Str, levels: Levels, date: Str = "2025-01-01") -> Text {
  levels.map(((height, n)) => "{station},{date}T00:00:00Z,{height},{n}\n").join("")
}

// The soundings are a day apart, from the start of 2025.
fn daily_rows(station: Str, soundings: [Levels]) -> Text {
  var rows = ""
  for day, levels in soundings {
    rows.add(rows_of(station, levels, "{time.date(launch_on(day))}"))
  }

  rows
}

fn launch_on(day: Int) -> Moment {
  time.Date { year: 2025, month: 1, day: 1 }.start_of_day() + 24h * day
}

// Two levels that are a kilometer apart.
fn levels_with(gradient: Int, start: Height = 10) -> Levels {
  [(start, 320), (start + 1000, Refractivity(320 + gradient))]
}

fn put(name: Str, rows: Str) { Fs.write_file(name, "{header}{rows}") }

// A file with one sounding, from a day in January 2025.
fn put_sounding(name: Str, station: Str, day: Int, gradient: Int) {
  put(name, rows_of(station, levels_with(gradient), "2025-01-{day.zero_pad(2)}"))
}

const with_dew_point = "height_m,pressure_hpa,temperature_c,dewpoint_c"
const with_humidity = "height_m,pressure_hpa,temperature_c,humidity_pct"
const with_both = "height_m,pressure_hpa,temperature_c,dewpoint_c,humidity_pct"
const weather_header = "station,time,{with_both}\n"

// A file with these columns after the station and the time. Each sounding is its rows, with spaces
// between them and _ for a blank. They're all station A's, and a day apart from the start of 2025.
fn put_columns(name: Str, columns: Str, soundings: [Str]) {
  var text = "station,time,{columns}\n"
  for day, rows in soundings {
    for row in rows.words() { text.add("A,{launch_on(day)},{row.replace("_", "")}\n") }
  }

  Fs.write_file(name, text)
}

// Reading it.

fn whole_disk() -> grants.Readable { copy grants.fake_folder().readable }

fn read_strict(renames: [(Text, Text)] = []) -> Archive { read_archive(whole_disk(), renames) }

fn read_lossy(renames: [(Text, Text)] = []) -> LossyArchive {
  read_archive_lossy(whole_disk(), renames)
}

// Reads the text of one file, with no disk.
fn soundings_in(text: Str) -> Soundings {
  var soundings = Soundings {}
  soundings.add_file(read_records("a.csv", text), Renames {})
  soundings
}

fn levels_in(text: Str) -> List<Level> {
  soundings_in(text).by_station
    .values()
    .flat_map(by_time => by_time.values().flat_map(s => s.levels()))
}

fn expect_both_reads_to_fail(
  message: Str,
  renames: [(Text, Text)] = [],
  folder: grants.Readable = whole_disk(),
) {
  expect read_archive(folder, renames) fails ArchiveError(error) and "{error}" == message
  expect read_archive_lossy(folder, renames) fails ArchiveError(error) and "{error}" == message
}

// Showing what was read.

// Each station's gradients and what they come to, as in "A: -40 (k = 1.341), -200 (ducting); B: ".
fn outline(archive: Archive) -> Text {
  stations = archive.map((station, profiles) => {
    shown = profiles.map(p => "{p.gradient.text().without_trailing_zeros()} ({p.bending()})")
    "{station}: {shown.join(", ")}"
  })

  stations.join("; ")
}

// Why each sounding was skipped, as in "A 2025-01-01: it has no complete level".
fn reasons(lossy: LossyArchive) -> List<Text> {
  lossy.skipped.map(bad => "{bad.station} {time.date(bad.time)}: {bad.flaw}")
}

// A station's k-factors for December to February, lowest first.
fn k_factors_at(station: Str) -> List<KFactor> {
  summarize(read_lossy().archive[station], :dec_to_feb).k_factors
}
