// These see only what a caller would.

import grants
import refractivity { Archive, ArchiveError }
import system { FakeDisk }

with Fs, Disk, FileInfo, FileControl = FakeDisk.new()

// Three soundings of two rows each. The second is a duct.
fn put_notes(on_line_3: Str, on_line_5: Str) {
  Fs.write_file(
    "a.csv",
    """
      station,time,height_m,refractivity,note
      A,2025-01-01T00:00:00Z,10,320,calm
      A,2025-01-01T00:00:00Z,1010,280,{on_line_3}
      A,2025-01-02T00:00:00Z,10,320,calm
      A,2025-01-02T00:00:00Z,1010,160,{on_line_5}
      A,2025-01-03T00:00:00Z,10,320,calm
      A,2025-01-03T00:00:00Z,1010,280,calm
      """,
  )
}

fn read_strict() -> Archive { refractivity.read_archive(grants.fake_folder().readable) }

fn expect_refusal_at(line: Int) {
  message = "a.csv, line {line}: a quoted cell runs past the end of its line"
  expect read_strict() fails ArchiveError(error) and "{error}" == message
  expect refractivity.read_archive_lossy(grants.fake_folder().readable) fails ArchiveError(error)
    and "{error}" == message
}

test "ditto marks are refused, and don't swallow the sounding between them" {
  put_notes(`"`, `"`)
  expect_refusal_at(3)
}

test "a ditto mark is refused at its own line, even if the next quote starts a note" {
  put_notes(`"`, `"calm, clear"`)
  expect_refusal_at(3)
}

test "a quoted note may have a comma, but not a line break" {
  put_notes(`"calm, clear"`, "calm")
  expect read_strict()["A"].map(profile => "{profile.bending()}")
    == ["k = 1.341", "ducting", "k = 1.341"]

  put_notes("\"calm,{each("\n", "\r\n", "\r")}clear\"", "calm")
  expect_refusal_at(3)
}
