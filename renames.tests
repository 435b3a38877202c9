import system { FakeDisk }

with Fs, Disk, FileInfo, FileControl = FakeDisk.new()

test "each old name leads to its current one, and any other name to itself" {
  renames = check_renames([("A", "Z"), ("B", "Z"), ("A", "Z")])
  expect ["A", "B", "M", "Z", "a"].map(name => "{renames.current_name(name)}")
    == ["Z", "Z", "M", "Z", "a"]
}

test "any kind of space around a name in the list is ignored" {
  space = each(" ", "\t", "\u{a0}", "\u{202f}", "\u{3000}")
  renames = check_renames([("{space}Os lo{space}", "{space}B{space}"), ("Os lo", "B")])
  expect renames == check_renames([("Os lo", "B")]) and renames.current_name("Os lo") == "B"
  expect check_renames([("A{space}", "B"), ("A", "C")]) fails :two_current_names("A")
  expect check_renames([("A", "{space}A")]) fails :old_and_current("A")
}

test "either name of a pair is refused if it's blank" {
  blank: Text = each("", " ", "\u{a0}\t")
  pair = each((blank, "B"), ("B", blank), (blank, blank))
  expect check_renames([("A", "Z"), pair]) fails :blank_name
}

test "a name can't be both old and current, whichever pair comes first" {
  expect check_renames([("A", "B"), ("B", "C")]) fails :old_and_current("B")
  expect check_renames([("B", "C"), ("A", "B")]) fails :old_and_current("B")
  expect check_renames([("A", "B"), ("B", "A")]) fails :old_and_current("B")
}

test "case matters in the list, so names that differ by it don't clash" {
  renames = check_renames([("oslo", "OSLO"), ("Oslo", "B")])
  expect renames.current_name("oslo") == "OSLO" and renames.current_name("Oslo") == "B"
  expect check_renames([("A", "z"), ("A", "Z")]) fails :two_current_names("A")
}

test "of several faults, a name that's both old and current comes last" {
  expect check_renames([("A", "A"), ("B", ""), ("A", "C")]) fails :blank_name
  expect check_renames([("A", "A"), ("A", "C"), ("B", "")]) fails :two_current_names("A")
}

// The rest read an archive with a list.

// Each sounding gets a file of its own.
fn put_launch(station: Str, date: Str, levels: Levels) {
  put("{station}/{date}.csv", rows_of(station, levels, date))
}

fn put_jacksonville() {
  put_launch("KJAX", "2024-01-01", levels_with(-40))
  put_launch("KJAX", "2024-01-02", levels_with(-160))
  put_launch("KJAX", "2025-01-03", levels_with(0))
  put_launch("72206", "2025-01-01", levels_with(-80))
  put_launch("72206", "2025-01-02", levels_with(20))
}

const jacksonville: List<(Text, Text)> = [("KJAX", "72206")]

const joined_profiles =
  "-40 (k = 1.341), -160 (ducting), -80 (k = 2.038), 20 (k = 0.887), 0 (k = 1.000)"

const profiles_apart = "72206: -80 (k = 2.038), 20 (k = 0.887); "
  + "KJAX: -40 (k = 1.341), -160 (ducting), 0 (k = 1.000)"

const joined_report = "Dec-Feb: 4 used, 1 left out as ducting; "
  + "k at 99.9% 0.887, 99% 0.887, 90% 0.887, 50% 1.341, 10% 2.038"

test "an old name's profiles join the current name's, in order of time" {
  put_jacksonville()
  archive = read_strict(jacksonville)
  expect outline(archive) == "72206: {joined_profiles}"
  expect "{summarize(archive["72206"], :dec_to_feb)}" == joined_report
}

test "with no list, or an empty one, each name is a station" {
  put_jacksonville()
  folder = whole_disk()
  archive = each(
    read_archive(folder),
    read_archive(folder, []),
    read_archive_lossy(folder).archive,
    read_archive_lossy(folder, []).archive,
  )

  expect outline(archive) == profiles_apart
}

test "an old name's sounding with no gradient is reported under the current name" {
  put_jacksonville()
  put_launch("KJAX", "2025-01-04", [(10, 320), (500, 300)])
  message = "the sounding from 72206 at 2025-01-04T00:00:00.000Z has no gradient: "
    + "it doesn't reach a kilometer above its lowest level"

  expect read_strict(jacksonville) fails ArchiveError(error) and "{error}" == message

  lossy = read_lossy(jacksonville)
  expect lossy.skipped.map(bad => "{bad}") == [message] and lossy.archive.keys() == ["72206"]
  expect "{summarize(lossy.archive["72206"], :dec_to_feb)}" == joined_report
}

test "a station may have several old names, and a pair may be repeated" {
  for at, station in ["A", "B", "M", "Z"] {
    put_launch(station, "2025-01-0{at + 1}", levels_with(-40))
  }

  expect outline(read_strict([("A", "Z"), ("B", "Z"), ("A", "Z")]))
    == "M: -40 (k = 1.341); Z: -40 (k = 1.341), -40 (k = 1.341), -40 (k = 1.341)"
}

test "skipped soundings are in order of current name, and then of time" {
  put_launch("A", "2025-01-03", [(10, 320)])
  put_launch("M", "2025-01-04", [(10, 320)])
  put_launch("Z", "2025-01-02", [(10, 320)])
  expect reasons(read_lossy([("A", "Z")])).map(reason => "{reason.cut(':').0}")
    == ["M 2025-01-04", "Z 2025-01-02", "Z 2025-01-03"]
  expect read_strict([("A", "Z")]) fails :bad_sounding(bad) and bad.station == "M"
}

test "a current name needn't be in any file" {
  put_jacksonville()
  expect outline(read_strict([("KJAX", "JAX"), ("72206", "JAX")])) == "JAX: {joined_profiles}"
}

test "case matters in the list, and a pair whose old name is in no file does nothing" {
  put_jacksonville()
  expect outline(read_strict([("kjax", "JAX")])) == profiles_apart
}

test "spaces around a name don't matter, in the list or in a file" {
  put_jacksonville()
  expect outline(read_strict([(" KJAX ", "72206 ")])) == "72206: {joined_profiles}"

  put_launch("\u{a0}KJAX ", "2025-01-04", levels_with(-1))
  expect outline(read_strict(jacksonville)) == "72206: {joined_profiles}, -1 (k = 1.006)"
}

test "an old name may be in a weather file" {
  Fs.write_file(
    "old.csv",
    """
      station,time,height_m,pressure_hpa,temperature_c,dewpoint_c
      KJAX,2024-01-01T00:00:00Z,12,1013,15,10
      KJAX,2024-01-01T00:00:00Z,1012,900,9,2
      """,
  )
  put_launch("72206", "2025-01-01", levels_with(-80))
  expect read_strict(jacksonville)["72206"].map(profile => "{profile.bending()}")
    == ["k = 1.433", "k = 2.038"]
}

test "a bad list is refused, whatever the folder holds" {
  if each(true, false) { put_jacksonville() }
  Fs.write_file(each("notes.txt", "bad.csv", "2024.csv.gz"), "?")

  (renames, reason): (List<(Text, Text)>, Str) = each(
    ([("KJAX", "72206"), ("KJAX", "JAX")], "KJAX has two different current names"),
    ([("KJAX", "JAX"), ("JAX", "72206")], "JAX is both an old name and a current one"),
    ([("OSLO", "OSLO")], "OSLO is both an old name and a current one"),
    ([("KJAX", " ")], "a name is blank"),
  )

  expect_both_reads_to_fail("can't use the list of old names: {reason}", renames)
}

test "a sounding that's under both names counts once" {
  put_jacksonville()
  put_launch("72206", "2024-01-02", levels_with(-160))
  put_launch("72206", "2025-01-03", levels_with(0))
  expect outline(read_strict(jacksonville)) == "72206: {joined_profiles}"
}

test "a sounding that's cut short under one name isn't both counted and skipped" {
  put_jacksonville()
  put_launch("KJAX", "2025-01-01", [(10, 320), (500, 300)])
  expect outline(read_strict(jacksonville)) == "72206: {joined_profiles}"
}

test "a sounding that two names disagree about is skipped once" {
  put_jacksonville()
  put_launch("KJAX", "2025-01-01", levels_with(-81))
  lossy = read_lossy(jacksonville)
  expect outline(lossy.archive)
    == "72206: -40 (k = 1.341), -160 (ducting), 20 (k = 0.887), 0 (k = 1.000)"
  expect reasons(lossy) == ["72206 2025-01-01: it has two refractivities at 1010 m"]
}

test "a station has one ground, from the soundings of all its names" {
  put_launch("KJAX", "2024-01-01", levels_with(-12, start: 9000))
  put_launch("KJAX", "2024-01-02", levels_with(-13, start: 9000))
  put_launch("KJAX", "2024-01-03", levels_with(-40))
  put_launch("72206", "2025-01-01", levels_with(-80))
  put_launch("72206", "2025-01-02", levels_with(20))
  expect outline(read_lossy([]).archive)
    == "72206: -80 (k = 2.038), 20 (k = 0.887); KJAX: -12 (k = 1.082), -13 (k = 1.090)"

  lossy = read_lossy(jacksonville)
  expect outline(lossy.archive) == "72206: -40 (k = 1.341), -80 (k = 2.038), 20 (k = 0.887)"
  expect reasons(lossy) == [
    "72206 2024-01-01: it starts at 9000 m, but its station's ground is at 10 m",
    "72206 2024-01-02: it starts at 9000 m, but its station's ground is at 10 m",
  ]
}

// There are few names, so that they often share a sounding or disagree about the ground.
type Name = Int where 0 <= it <= 4

// The starts are 0, 90 and 180 m. A sounding with no fall is cut short.
data Sample { name: Name, day: Few, start: Few, fall: Few? }

fn put_samples(file: Str, samples: [Sample]) {
  var rows = ""
  for Sample { name, day, start, fall } in samples {
    var levels = levels_with((fall else 0) * -80, Height(start * 90))
    if fall is none { levels.truncate(1) }
    rows.add(rows_of("S{name}", levels, "2025-01-0{day + 1}"))
  }

  put(file, rows)
}

// A list that's accepted: each name that's chosen as current is left off the old ones.
fn pairs_from(choices: [(Name, Name)]) -> Map<Name, Name> {
  Map.of_pairs(choices.filter(pair => not choices.any(other => other.1 == pair.0)))
}

test "a list gives what editing the files would, and leaves other stations alone" (
  first: Sample,
  rest: List<Sample>,
  choices: (Name, Name, Name, Name),
) {
  current_of = pairs_from([(choices.0, choices.1), (choices.2, choices.3)])
  renames = current_of.map((old_name, current) => ("S{old_name}", "S{current}"))
  samples = [first].list() + rest
  put_samples("published/all.csv", samples)

  // Each name's rows get a file of their own, so that they stay records of their own.
  for name, named in samples.group_by(sample => sample.name) {
    current = current_of.get(name) else name
    put_samples("edited/{name}.csv", named.map(sample => Sample { ..sample, name: current }))
  }

  joined = read_archive_lossy(grants.readable("published"), renames)
  edited = read_archive_lossy(grants.readable("edited"))
  expect joined == edited and joined.archive.keys() == edited.archive.keys()
  for (old_name, _) in renames {
    expect not joined.archive.has(old_name) and joined.skipped.all(bad => bad.station != old_name)
  }

  apart = read_archive_lossy(grants.readable("published"))
  for name in 0..=4 {
    station = "S{name}"
    if renames.any(pair => pair.0 == station or pair.1 == station) { continue }
    expect joined.archive.get(station) == apart.archive.get(station)
    expect joined.skipped.filter(bad => bad.station == station)
      == apart.skipped.filter(bad => bad.station == station)
  }
}

test "names that share a ground and no time have their profiles and skipped soundings added" (
  launches: List<(Bool, Few?)>,
) {
  put_jacksonville()
  for day, (is_old, fall) in launches {
    station = if is_old { "KJAX" } else { "72206" }
    date = "{Moment.epoch() + 24h * day}"
    put_launch(station, date.first_bytes(10), [(10, 320)])
    if fall is some(steps) {
      put_launch(station, date.first_bytes(10), levels_with(steps * -80))
    }
  }

  apart = read_lossy([])
  joined = read_lossy(jacksonville)
  expect joined.archive["72206"]
    == (apart.archive["KJAX"] + apart.archive["72206"]).sorted_by(profile => profile.time)
  expect joined.skipped
    == apart.skipped.sorted_by(bad => bad.time).map(bad => BadSounding { ..bad, station: "72206" })
}
