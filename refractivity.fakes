// A fake sounding archive, for the tests of planning tools. It's a folder of CSV files on a fake
// disk, so a test runs the same reader that its program does.
//
// - COAST has 100 profiles with a k in each season, so that all five percentiles differ. It also
//   has 0, 3, 12 and 5 ducting ones, from Dec-Feb to Sep-Nov.
// - GULF has 3 ducting profiles in Jun-Aug and no others, so it never has a k.
// - UPLAND has one profile in each season, with a k of 0.666, 1, 1.333 and 2.
//
// Planning tools' tests depend on these numbers, so changing one breaks them.

import system { FakeDisk }

with Fs, Disk, FileInfo, FileControl = replaceable(fake_disk())

// In a test that says `with refractivity`, pass `fake_folder().readable` to `read_archive`.
pub fn fake_folder() -> grants.Writable { grants.fake_folder() }

// Returns a disk with the archive in this folder, for a tool that opens a path of its own.
pub fn fake_disk(folder: Str = ".") -> FakeDisk {
  var disk = FakeDisk.new()
  for station, profiles in fake_archive() {
    disk.write_file("{folder}/{station}.csv", fake_csv(station, profiles))
  }

  disk
}

// Returns what `read_archive` finds in the fake folder, for a test that needs no disk.
pub fn fake_archive() -> Archive {
  coast = twice_daily(1, falling_from(10))
    + twice_daily(3, falling_from(0) + List<Gradient>.filled(3, -157))
    + twice_daily(6, falling_from(-20) + List<Gradient>.filled(12, -190))
    + twice_daily(9, falling_from(-5) + List<Gradient>.filled(5, -170))

  gulf = twice_daily(7, [-157, -210, -305.5])
  upland = twice_daily(1, [78.5])
    + twice_daily(4, [0])
    + twice_daily(7, [-39.25])
    + twice_daily(10, [-78.5])

  Map.of_pairs([("COAST", coast), ("GULF", gulf), ("UPLAND", upland)])
}

// Returns a file that reads back as these profiles, for a test that needs a station of its own.
pub fn fake_csv(station: Str, profiles: [Profile]) -> Text {
  var file = csv.Writer.for_programs(',', line_ending: :lf)
  file.write_row(["station", "time", "height_m", "refractivity"])
  for profile in profiles {
    // Centering the change on 300 keeps both levels in range, whatever the gradient.
    lowest = NUnits.units(300_000 - profile.gradient.units / 2)
    top = lowest + NUnits.units(profile.gradient.units)
    file.write_row([station, "{profile.time}", "20", "{lowest}"])
    file.write_row([station, "{profile.time}", "1020", "{top}"])
  }

  file.take_text()
}

// 100 gradients, each 1 N-unit per km steeper than the last.
fn falling_from(first: Int) -> List<Gradient> {
  List.filled_by(100, step => Gradient(first - step))
}

// The profiles start on the first day of this month in 2025.
fn twice_daily(month: time.Month, gradients: [Gradient]) -> List<Profile> {
  start = time.Date { year: 2025, month, day: 1 }.start_of_day()
  List.filled_by(gradients.size, i => Profile { time: start + 12h * i, gradient: gradients[i] })
}
