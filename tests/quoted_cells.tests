// These see only what a caller would.

import csv
import grants
import refractivity { Archive, ArchiveError }
import system { FakeDisk }

with Fs, Disk, FileInfo, FileControl = FakeDisk.new()

// Three soundings of two rows each. The second is a duct.
fn put_notes(on_line_3: Str, on_line_5: Str) {
  Fs.write_file(
    "a.csv",
    """
      station,time,height_m,refractivity,note
      A,2025-01-01T00:00:00Z,10,320,calm
      A,2025-01-01T00:00:00Z,1010,280,{on_line_3}
      A,2025-01-02T00:00:00Z,10,320,calm
      A,2025-01-02T00:00:00Z,1010,160,{on_line_5}
      A,2025-01-03T00:00:00Z,10,320,calm
      A,2025-01-03T00:00:00Z,1010,280,calm
      """,
  )
}

fn read_strict() -> Archive { refractivity.read_archive(grants.fake_folder().readable) }

fn expect_refusal_at(line: Int) {
  message = "a.csv, line {line}: a quoted cell runs past the end of its line"
  expect read_strict() fails ArchiveError(error) and "{error}" == message
  expect refractivity.read_archive_lossy(grants.fake_folder().readable) fails ArchiveError(error)
    and "{error}" == message
}

test "ditto marks are refused, and don't swallow the sounding between them" {
  put_notes(`"`, `"`)
  expect_refusal_at(3)
}

test "a ditto mark is refused at its own line, even if the next quote starts a note" {
  put_notes(`"`, `"calm, clear"`)
  expect_refusal_at(3)
}

test "a quoted note may have a comma, but not a line break" {
  put_notes(`"calm, clear"`, "calm")
  expect read_strict()["A"].map(profile => "{profile.bending()}")
    == ["k = 1.341", "ducting", "k = 1.341"]

  put_notes("\"calm,{each("\n", "\r\n", "\r")}clear\"", "calm")
  expect_refusal_at(3)
}

table Note    | text: Str {
  plain       | "calm"
  quoted      | `"calm, clear"`
  with_quotes | `"""calm"""`
  ditto       | `"`
  opening     | `"calm`
  closing     | `clear"`
}

type Notes = List<Note> where 1 <= it.size <= 9

// Each line is a sounding of its own.
test "whatever quotes a file has, each of its lines is a row, or the read fails" (notes: Notes) {
  ending = each("\n", "\r\n")
  var text = "station,time,height_m,refractivity,note{ending}"
  for index, note in notes {
    text.add("A,2025-01-0{index + 1}T00:00:00Z,10,320,{note.text}{ending}")
  }

  Fs.write_file("a.csv", text)
  first_stray = notes.find_where(note => note is :ditto | :opening | :closing)
  lossy = refractivity.read_archive_lossy(grants.fake_folder().readable) catch :bad_file(bad) {
    expect first_stray == bad.line - 2
    return
  }

  expect lossy.skipped.size == notes.size and first_stray is none
}

test "a line break is refused in any cell, even the header's, or one that would be trimmed" {
  var rows: List<List<Text>> = [
    ["station", "time", "height_m", "refractivity", "note"],
    ["A", "2025-01-01T00:00:00Z", "10", "320", "calm"],
    ["A", "2025-01-01T00:00:00Z", "1010", "280", "calm"],
  ]

  (row, column) = (each(0..3), each(0..5))
  rows[row][column].insert(each(0, 1), each("\n", "\r\n", "\r"))
  var file = csv.Writer.for_programs(',')
  for cells in rows { file.write_row(cells) }
  Fs.write_file("a.csv", file.take_text())
  expect_refusal_at(row + 1)
}
