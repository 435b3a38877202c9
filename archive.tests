import file_details
import sim
import system { FakeDisk }

with Fs, Disk, FileInfo, FileControl = FakeDisk.new()

test "every CSV file is read, and the profiles are put in order" {
  put_sounding("1.csv", "B", 1, 0)
  put_sounding("2.CSV", "A", 9, -200)
  put_sounding("old.csv/2025/3.csv", "A", 2, -40)
  expect outline(read_strict()) == "A: -40 (k = 1.341), -200 (ducting); B: 0 (k = 1.000)"
}

test "a sounding that stops short fails the read" {
  put_sounding("a.csv", "A", 1, 0)
  put("b.csv", rows_of("B", [(0, 320), (900, 290)]))
  expect read_strict() fails :bad_sounding(bad) and bad.station == "B" and bad.flaw == :too_shallow
}

test "several soundings with no gradient fail the read too, and the first is named" {
  put_sounding("a.csv", "A", 1, 0)
  put("b.csv", rows_of("C", [(0, 320)]) + rows_of("B", [(0, 320)], "2025-01-03"))
  put("c.csv", rows_of("B", [(0, 320)], "2025-01-02"))
  expect read_strict() fails ArchiveError(error)
    and "{error}"
      == "the sounding from B at 2025-01-02T00:00:00.000Z has no gradient: "
        + "it doesn't reach a kilometer above its lowest level"
}

test "a file that can't be read fails the read" {
  put_sounding("a.csv", "A", 1, 0)
  Fs.write_file("b.csv", [0xff, 0xfe])
  expect read_strict() fails :unreadable(error) and error.path == "b.csv"
  expect read_strict() fails ArchiveError(error)
    and "{error}" == `can't read the archive: "b.csv": it isn't UTF-8 text`
}

test "a folder with no soundings is refused" {
  expect read_strict() fails :no_soundings
  put("a.csv", "")
  expect read_strict() fails :no_soundings
  expect "{ArchiveError.no_soundings}" == "the folder has no .csv file with a sounding in it"
}

test "a granted folder that doesn't exist is called that" {
  file_details.make_symlink("gone", "current")
  place: Path = each("soundigns", "soundigns/2025", "current")
  message = "can't read the archive: the granted folder doesn't exist"
  expect_both_reads_to_fail(message, folder: grants.readable(place))
  expect_both_reads_to_fail(message, folder: grants.readable_files(place, ["a.csv"], 1000))
}

test "whatever is wrong with the granted folder, the message calls it that" (
  reason: system.FsError,
) {
  Fs.list_with_stat.answer_next(:failed(reason))
  fault = if reason is :missing { " doesn't exist" } else { ": {reason}" }
  expect read_strict() fails ArchiveError(error)
    and "{error}" == "can't read the archive: the granted folder{fault}"
}

test "a granted folder that's a file, or is closed to the reader, is called that too" {
  Fs.write_file("soundings/a.csv", "")
  start = "can't read the archive: the granted folder"
  expect_both_reads_to_fail(
    "{start}: it isn't a folder",
    folder: grants.readable("soundings/a.csv"),
  )

  file_details.chmod("soundings", 0)
  expect_both_reads_to_fail("{start}: access is denied", folder: grants.readable("soundings"))
}

test "a failing disk gives a failure or the whole archive, and never a part of it" {
  put_sounding("a.csv", "A", 1, 0)
  put_sounding("2025/b.csv", "A", 2, -200)
  put_sounding(".store/2025/c.csv", "A", 3, -40)
  file_details.make_symlink(".store/2025/c.csv", "c.csv")
  simulate(() => {
    archive = read_strict() catch :unreadable(_) { return }
    expect outline(archive) == "A: 0 (k = 1.000), -200 (ducting), -40 (k = 1.341)"
  })
}

test "a lossy read still refuses a bad file" {
  put_sounding("a.csv", "A", 1, 0)
  put("b.csv", "A,2025-07-02T12:00:00Z,0,-9999")
  expect read_lossy() fails :bad_file(_)
}
