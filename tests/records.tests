// A sounding that's in several files, or under several names. These see only what a caller would.

import grants
import refractivity { ArchiveError, Height, LossyArchive, Refractivity }
import system { FakeDisk }

with Fs, Disk, FileInfo, FileControl = FakeDisk.new()

type Levels = List<(Height, Refractivity)>

fn rows_of(station: Str, levels: Levels, day: Int = 1) -> Text {
  levels.map(((height, n)) => "{station},2025-01-0{day}T00:00:00Z,{height},{n}\n").join("")
}

fn put(name: Str, rows: Str) {
  Fs.write_file(name, "station,time,height_m,refractivity\n{rows}")
}

// Each record is station A's, in a file of its own.
fn put_records(records: [Levels]) {
  for index, levels in records { put("{index}.csv", rows_of("A", levels)) }
}

fn read_lossy(renames: [(Text, Text)] = []) -> LossyArchive {
  refractivity.read_archive_lossy(grants.fake_folder().readable, renames)
}

// The profiles that both reads give.
fn outline(renames: [(Text, Text)] = []) -> List<Text> {
  archive = refractivity.read_archive(grants.fake_folder().readable, renames)
  expect read_lossy(renames) == LossyArchive { archive, skipped: [] }
  archive.values().flat_map(profiles => profiles.map(p => "{p.gradient}, {p.bending()}"))
}

fn reasons() -> List<Text> { read_lossy().skipped.map(bad => "{bad.flaw}") }

const duct_from_5_m: Levels = [(5, 340), (705, 228), (1405, 116)]
const duct_from_10_m: Levels = [(10, 350), (1010, 190)]
const ordinary_from_5_m: Levels = [(5, 330), (705, 302), (1405, 274)]

test "a duct that's under two names, or in two files, is still a duct" {
  put("0.csv", rows_of("KJAX", duct_from_5_m) + rows_of("72206", duct_from_10_m))
  expect outline([("KJAX", "72206")]) == ["-160.000, ducting"]

  put("0.csv", rows_of("72206", duct_from_5_m))
  put("1.csv", rows_of("72206", duct_from_10_m))
  expect outline() == ["-160.000, ducting"]
}

test "a sounding takes the lowest k of its whole records" {
  other: Levels = [(10, 320), (1010, each(280, 240))]
  put_records(each([ordinary_from_5_m, other], [other, ordinary_from_5_m]))
  expect outline() == ["-40.000, k = 1.341"]
}

test "a sounding has no gradient if only one of its records is ducting" {
  put_records([ordinary_from_5_m, duct_from_10_m])
  message = "the sounding from A at 2025-01-01T00:00:00.000Z has no gradient: "
    + "one of its records is ducting, and another isn't"

  expect refractivity.read_archive(grants.fake_folder().readable) fails ArchiveError(error)
    and "{error}" == message
  expect read_lossy().skipped.map(bad => "{bad}") == [message]
  expect read_lossy().archive["A"].is_empty()
}

test "with fewer than two whole records, all the rows are measured together" {
  put_records([[(10, 330)], [(60, 318), (1010, 280), (1060, 278)]])
  expect outline() == ["-50.000, k = 1.467"]

  put_records([[(10, 320), (500, 300), (1010, 280)], [(3000, 220), (4000, 200)]])
  expect outline() == ["-40.000, k = 1.341"]
}

test "whole records that conflict at a height are skipped for that, even if one is ducting" {
  put_records([[(10, 320), (1010, 280)], [(10, each(321, 450)), (1010, 280)]])
  expect reasons() == ["it has two refractivities at 10 m"]
}

test "a record is whole if it starts 100 m from the ground, and no further" {
  put_records([[(10, 320), (1210, 260)], [(110, 310), (1110, 280)]])
  expect outline() == ["-30.000, k = 1.236"]

  put_records([[(10, 320), (1210, 260)], [(110.001, 310), (1110.001, 280)]])
  expect outline() == ["-36.999, k = 1.308"]
}
