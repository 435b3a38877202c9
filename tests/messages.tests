// These see only what a caller would.

import file_details
import grants
import io
import refractivity { ArchiveError }
import system { FakeDisk }

with Fs, Disk, FileInfo, FileControl = FakeDisk.new()

fn expect_both_reads_to_fail(message: Str, renames: [(Text, Text)] = []) {
  folder = grants.fake_folder().readable
  expect refractivity.read_archive(folder, renames) fails ArchiveError(error)
    and "{error}" == message
  expect refractivity.read_archive_lossy(folder, renames) fails ArchiveError(error)
    and "{error}" == message
}

test "a station's name is escaped in a message, and stays as it is in the data" {
  (station, shown) = each(("A\u{1b}[2JB", `A\x1b[2JB`), ("Ørland", "Ørland"), (`A\B`, `A\B`))
  launch = "{station},2025-01-01T00:00:00Z"
  Fs.write_file("a.csv", "station,time,height_m,refractivity\n{launch},10,320\n{launch},500,300")
  message = "the sounding from {shown} at 2025-01-01T00:00:00.000Z has no gradient: "
    + "it doesn't reach a kilometer above its lowest level"

  folder = grants.fake_folder().readable
  expect refractivity.read_archive(folder) fails ArchiveError(error) and "{error}" == message

  lossy = refractivity.read_archive_lossy(folder)
  expect lossy.skipped.map(bad => "{bad}") == [message]
  expect lossy.skipped[0].station == station and lossy.archive.keys() == [station]
}

const garbled: Text = "A\u{1b}[2J\nB"
const escaped = `A\x1b[2J\x0aB`

test "a file's name is escaped in a message" {
  (ending, reason) = each(
    (".csv", ", line 1: there's no column called station"),
    (".csv.gz", " is compressed, so replace it with the unpacked file"),
  )

  Fs.write_file("{garbled}{ending}", "")
  expect_both_reads_to_fail("{escaped}{ending}{reason}")
}

test "a name in the list of old names is escaped in a message" {
  start = "can't use the list of old names: {escaped}"
  expect_both_reads_to_fail("{start} is both an old name and a current one", [(garbled, garbled)])
  expect_both_reads_to_fail("{start} has two different current names", [
    (garbled, "X"),
    (garbled, "Y"),
  ])
}

// Any case that's added to `ArchiveError`, or to a type inside it, is drawn too.
test "every message is one line that's safe to print" (error: ArchiveError) {
  expect not "{error}".chars.any(char => char.is_unsafe_to_print())
}

test "a control character is shown as it is in the name of an unreadable file" (drawn: Char) {
  char = each(drawn, '\u{0}', '\t', '\r', '\u{7f}', '\u{9b}', '\u{2028}', '\u{202e}')
  name = each("a{char}", system.decode_file_name([0x61, 0xe9]))
  unreadable = "{io.Error { path: name, reason: :missing }}"
  shown = if name.chars.any(c => c.is_unsafe_to_print()) {
    unreadable.split('"').list()[1]
  } else {
    name
  }

  expect "{refractivity.BadEntry.link_to_folder(name)}"
    == "{shown} is a link to a folder, and links to folders aren't followed"
}

fn expect_folder_to_fail(folder: grants.Readable, message: Str) {
  expect refractivity.read_archive(folder) fails ArchiveError(error) and "{error}" == message
  expect refractivity.read_archive_lossy(folder) fails ArchiveError(error) and "{error}" == message
}

test "a granted folder that doesn't exist is called that" {
  file_details.make_symlink("gone", "current")
  place: Path = each("soundigns", "soundigns/2025", "current")
  message = "can't read the archive: the granted folder doesn't exist"
  expect_folder_to_fail(grants.readable(place), message)
  expect_folder_to_fail(grants.readable_files(place, ["a.csv"], 1000), message)
}

test "a link to nothing in a folder that does exist is still named" {
  file_details.make_symlink("gone", "a.csv")
  expect_both_reads_to_fail(`can't read the archive: "a.csv": no such file or folder`)
}

test "whatever is wrong with the granted folder, the message calls it that" (
  reason: system.FsError,
) {
  Fs.list_with_stat.answer_next(:failed(reason))
  fault = if reason is :missing { " doesn't exist" } else { ": {reason}" }
  expect refractivity.read_archive(grants.fake_folder().readable) fails ArchiveError(error)
    and "{error}" == "can't read the archive: the granted folder{fault}"
}

test "a granted folder that's a file, or is closed to the reader, is called that too" {
  Fs.write_file("soundings/a.csv", "")
  start = "can't read the archive: the granted folder"
  expect_folder_to_fail(grants.readable("soundings/a.csv"), "{start}: it isn't a folder")

  file_details.chmod("soundings", 0)
  expect_folder_to_fail(grants.readable("soundings"), "{start}: access is denied")
}
