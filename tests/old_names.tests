// These see only what a caller would.

import grants
import refractivity { Archive, ArchiveError, BadSounding, LossyArchive }
import system { FakeDisk }

with Fs, Disk, FileInfo, FileControl = FakeDisk.new()

// Each level is a height and a refractivity. A sounding gets a file of its own.
fn put_levels(station: Str, date: Str, levels: [(Int, Int)]) {
  rows = levels.map(((height, n)) => "{station},{date}T00:00:00Z,{height},{n}\n")
  Fs.write_file("{station}/{date}.csv", "station,time,height_m,refractivity\n{rows.join("")}")
}

fn put(station: Str, date: Str, gradient: Int, start: Int = 10) {
  put_levels(station, date, [(start, 320), (start + 1000, 320 + gradient)])
}

fn put_jacksonville() {
  put("KJAX", "2024-01-01", -40)
  put("KJAX", "2024-01-02", -160)
  put("KJAX", "2025-01-03", 0)
  put("72206", "2025-01-01", -80)
  put("72206", "2025-01-02", 20)
}

const jacksonville: List<(Text, Text)> = [("KJAX", "72206")]

const joined_report = "Dec-Feb: 4 used, 1 left out as ducting; "
  + "k at 99.9% 0.887, 99% 0.887, 90% 0.887, 50% 1.341, 10% 2.038"

fn read_strict(renames: [(Text, Text)]) -> Archive {
  refractivity.read_archive(grants.fake_folder().readable, renames)
}

fn read_lossy(renames: [(Text, Text)]) -> LossyArchive {
  refractivity.read_archive_lossy(grants.fake_folder().readable, renames)
}

// Each station, and its gradients.
fn outline(archive: Archive) -> Text {
  stations = archive.map((station, profiles) => {
    "{station}: {profiles.map(p => p.gradient.text().without_trailing_zeros()).join(" ")}"
  })

  stations.join("; ")
}

fn reasons(lossy: LossyArchive) -> List<Text> {
  lossy.skipped.map(bad => "{bad.station} {"{bad.time}".first_bytes(10)}: {bad.flaw}")
}

test "an old name's profiles join the current name's, in order of time" {
  put_jacksonville()
  archive = read_strict(jacksonville)
  expect outline(archive) == "72206: -40 -160 -80 20 0"
  expect "{refractivity.summarize(archive["72206"], :dec_to_feb)}" == joined_report
}

test "with no list, or an empty one, each name is a station" {
  put_jacksonville()
  folder = grants.fake_folder().readable
  archive = each(
    refractivity.read_archive(folder),
    refractivity.read_archive(folder, []),
    refractivity.read_archive_lossy(folder).archive,
    refractivity.read_archive_lossy(folder, []).archive,
  )

  expect outline(archive) == "72206: -80 20; KJAX: -40 -160 0"
}

test "an old name's sounding with no gradient is reported under the current name" {
  put_jacksonville()
  put_levels("KJAX", "2025-01-04", [(10, 320), (500, 300)])
  message = "the sounding from 72206 at 2025-01-04T00:00:00.000Z has no gradient: "
    + "it doesn't reach a kilometer above its lowest level"

  expect read_strict(jacksonville) fails ArchiveError(error) and "{error}" == message

  lossy = read_lossy(jacksonville)
  expect lossy.skipped.map(bad => "{bad}") == [message] and lossy.archive.keys() == ["72206"]
  expect "{refractivity.summarize(lossy.archive["72206"], :dec_to_feb)}" == joined_report
}

test "a station may have several old names, and a pair may be repeated" {
  for at, station in ["A", "B", "M", "Z"] { put(station, "2025-01-0{at + 1}", -40) }
  expect outline(read_strict([("A", "Z"), ("B", "Z"), ("A", "Z")])) == "M: -40; Z: -40 -40 -40"
}

test "skipped soundings are in order of current name, and then of time" {
  put_levels("A", "2025-01-03", [(10, 320)])
  put_levels("M", "2025-01-04", [(10, 320)])
  put_levels("Z", "2025-01-02", [(10, 320)])
  expect reasons(read_lossy([("A", "Z")])).map(reason => "{reason.cut(':').0}")
    == ["M 2025-01-04", "Z 2025-01-02", "Z 2025-01-03"]
  expect read_strict([("A", "Z")]) fails :bad_sounding(bad) and bad.station == "M"
}

test "a current name needn't be in any file" {
  put_jacksonville()
  expect outline(read_strict([("KJAX", "JAX"), ("72206", "JAX")])) == "JAX: -40 -160 -80 20 0"
}

test "case matters in the list, and a pair whose old name is in no file does nothing" {
  put_jacksonville()
  expect outline(read_strict([("kjax", "JAX")])) == "72206: -80 20; KJAX: -40 -160 0"
}

test "spaces around a name don't matter, in the list or in a file" {
  put_jacksonville()
  expect outline(read_strict([(" KJAX ", "72206 ")])) == "72206: -40 -160 -80 20 0"

  put("\u{a0}KJAX ", "2025-01-04", -1)
  expect outline(read_strict(jacksonville)) == "72206: -40 -160 -80 20 0 -1"
}

test "an old name may be in a weather file" {
  Fs.write_file(
    "old.csv",
    """
      station,time,height_m,pressure_hpa,temperature_c,dewpoint_c
      KJAX,2024-01-01T00:00:00Z,12,1013,15,10
      KJAX,2024-01-01T00:00:00Z,1012,900,9,2
      """,
  )
  put("72206", "2025-01-01", -80)
  expect read_strict(jacksonville)["72206"].map(profile => "{profile.bending()}")
    == ["k = 1.433", "k = 2.038"]
}

fn expect_refusal(renames: [(Text, Text)], reason: Str) {
  message = "can't use the list of old names: {reason}"
  expect read_strict(renames) fails ArchiveError(error) and "{error}" == message
  expect read_lossy(renames) fails ArchiveError(error) and "{error}" == message
}

test "a bad list is refused, whatever the folder holds" {
  if each(true, false) { put_jacksonville() }
  Fs.write_file(each("notes.txt", "bad.csv", "2024.csv.gz"), "?")

  expect_refusal([("KJAX", "72206"), ("KJAX", "JAX")], "KJAX has two different current names")
  expect_refusal([("KJAX", "JAX"), ("JAX", "72206")], "JAX is both an old name and a current one")
  expect_refusal([("OSLO", "OSLO")], "OSLO is both an old name and a current one")
  expect_refusal([("KJAX", " ")], "a name is blank")
}

test "a sounding that's under both names counts once" {
  put_jacksonville()
  put("72206", "2024-01-02", -160)
  put("72206", "2025-01-03", 0)
  expect outline(read_strict(jacksonville)) == "72206: -40 -160 -80 20 0"
}

test "a sounding that's cut short under one name isn't both counted and skipped" {
  put_jacksonville()
  put_levels("KJAX", "2025-01-01", [(10, 320), (500, 300)])
  expect outline(read_strict(jacksonville)) == "72206: -40 -160 -80 20 0"
}

test "a sounding that two names disagree about is skipped once" {
  put_jacksonville()
  put("KJAX", "2025-01-01", -81)
  lossy = read_lossy(jacksonville)
  expect outline(lossy.archive) == "72206: -40 -160 20 0"
  expect reasons(lossy) == ["72206 2025-01-01: it has two refractivities at 1010 m"]
}

test "a station has one ground, from the soundings of all its names" {
  put("KJAX", "2024-01-01", -12, start: 9000)
  put("KJAX", "2024-01-02", -13, start: 9000)
  put("KJAX", "2024-01-03", -40)
  put("72206", "2025-01-01", -80)
  put("72206", "2025-01-02", 20)
  expect outline(read_lossy([]).archive) == "72206: -80 20; KJAX: -12 -13"

  lossy = read_lossy(jacksonville)
  expect outline(lossy.archive) == "72206: -40 -80 20"
  expect reasons(lossy) == [
    "72206 2024-01-01: it starts at 9000 m, but its station's ground is at 10 m",
    "72206 2024-01-02: it starts at 9000 m, but its station's ground is at 10 m",
  ]
}

// There are few of each, so that names often share a sounding or disagree about the ground.
type Few = Int where 0 <= it <= 2
type Name = Int where 0 <= it <= 4

// The starts are 0, 90 and 180 m. A sounding with no fall is cut short.
data Sample { name: Name, day: Few, start: Few, fall: Few? }

fn put_samples(file: Str, samples: [Sample]) {
  var text = "station,time,height_m,refractivity\n"
  for Sample { name, day, start, fall } in samples {
    launch = "S{name},2025-01-0{day + 1}T00:00:00Z"
    text.add("{launch},{start * 90},320\n")
    if fall is some(steps) {
      text.add("{launch},{start * 90 + 1000},{320 - steps * 80}\n")
    }
  }

  Fs.write_file(file, text)
}

// A list that's accepted: each name that's chosen as current is left off the old ones.
fn pairs_from(choices: [(Name, Name)]) -> Map<Name, Name> {
  Map.of_pairs(choices.filter(pair => not choices.any(other => other.1 == pair.0)))
}

test "a list gives what editing the files would, and leaves other stations alone" (
  first: Sample,
  rest: List<Sample>,
  choices: (Name, Name, Name, Name),
) {
  current_of = pairs_from([(choices.0, choices.1), (choices.2, choices.3)])
  renames = current_of.map((old_name, current) => ("S{old_name}", "S{current}"))
  samples = [first].list() + rest
  put_samples("published/all.csv", samples)

  // Each name's rows get a file of their own, so that they stay records of their own.
  for name, named in samples.group_by(sample => sample.name) {
    current = current_of.get(name) else name
    put_samples("edited/{name}.csv", named.map(sample => Sample { ..sample, name: current }))
  }

  joined = refractivity.read_archive_lossy(grants.readable("published"), renames)
  edited = refractivity.read_archive_lossy(grants.readable("edited"))
  expect joined == edited and joined.archive.keys() == edited.archive.keys()
  for (old_name, _) in renames {
    expect not joined.archive.has(old_name) and joined.skipped.all(bad => bad.station != old_name)
  }

  apart = refractivity.read_archive_lossy(grants.readable("published"))
  for name in 0..=4 {
    station = "S{name}"
    if renames.any(pair => pair.0 == station or pair.1 == station) { continue }
    expect joined.archive.get(station) == apart.archive.get(station)
    expect joined.skipped.filter(bad => bad.station == station)
      == apart.skipped.filter(bad => bad.station == station)
  }
}

test "names that share a ground and no time have their profiles and skipped soundings added" (
  launches: List<(Bool, Few?)>,
) {
  put_jacksonville()
  for day, (is_old, fall) in launches {
    station = if is_old { "KJAX" } else { "72206" }
    date = "{Moment.epoch() + 24h * day}"
    put_levels(station, date.first_bytes(10), [(10, 320)])
    if fall is some(steps) { put(station, date.first_bytes(10), steps * -80) }
  }

  apart = read_lossy([])
  joined = read_lossy(jacksonville)
  expect joined.archive["72206"]
    == (apart.archive["KJAX"] + apart.archive["72206"]).sorted_by(profile => profile.time)
  expect joined.skipped
    == apart.skipped.sorted_by(bad => bad.time).map(bad => BadSounding { ..bad, station: "72206" })
}
