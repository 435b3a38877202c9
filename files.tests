import system { FakeDisk }

with Fs, Disk, FileInfo, FileControl = FakeDisk.new()

test "a spreadsheet's export is read, with its extra columns, spaces and line endings" {
  text = "\u{feff}Refractivity, note, Time, Station, Height_m\r\n"
    + "320.5,\"calm, clear\", 2025-07-01 12:00:00Z, A, -12\r\n\r\n"

  expect levels_in(text) == [Level { height: -12, refractivity: 320.5 }]
}

test "a file has to have every column, in every row" {
  expect soundings_in("") fails BadFile { fault: :missing_column(:station), .. }
  expect soundings_in("station,time,height_ft,refractivity") fails BadFile(bad)
    and "{bad}" == "a.csv, line 1: there's no column called height_m"

  expect soundings_in(header + "A,2025-07-01T12:00:00Z,0") fails BadFile {
    line: 2,
    fault: :not_csv(:wrong_cell_count),
    ..,
  }
}

test "a file with no rows adds nothing, but one with no header fails the read" {
  put("a.csv", "")
  put_sounding("b.csv", "A", 1, 0)
  expect outline(read_strict()) == "A: 0 (k = 1.000)"

  Fs.write_file("c.csv", "")
  expect read_strict() fails :bad_file(bad) and bad.file == "c.csv"
}

test "a bad file is named" {
  put("2025/a.csv", "A,2025-07-01T12:00:00Z,0,-9999")
  expect read_strict() fails ArchiveError(error)
    and "{error}" == "2025/a.csv, line 2: refractivity has to be a number from 0 to 600"
}

test "the last line needs no line break, so a file that's cut off in it is read as it stands" {
  rows = "A,2025-01-01T00:00:00Z,10,320\nA,2025-01-01T00:00:00Z,1010,280"
  put("a.csv", rows)
  expect outline(read_strict()) == "A: -40 (k = 1.341)"

  put("a.csv", rows.trim_suffix("0"))
  expect outline(read_strict()) == "A: -292 (ducting)"

  put("a.csv", rows.trim_suffix("280"))
  expect reasons(read_lossy())
    == ["A 2025-01-01: it doesn't reach a kilometer above its lowest level"]
}

test "a row that isn't CSV is refused at its own line, even after blank ones" {
  (row, kind): (Str, csv.ErrorKind) =
    each(("\rA", :bare_cr), ("A\"", :bare_quote), ("\"A", :unclosed_quote))
  (before, line) = each(("\n\r\n", 3), ("{header}\n\r\n", 4))
  expect soundings_in("{before}{row}\n") fails BadFile(bad)
    and bad == BadFile { file: "a.csv", line, fault: :not_csv(kind) }
}

test "no text makes the reader panic" (cells: (Text, Text, Text), rest: Text) {
  _ = soundings_in("{header}{cells.0},2025-07-01T12:00:00Z,{cells.1},{cells.2}\n{rest}") catch _ {}
}

// The rest are about quotes.

test "spaces may be inside a cell's quotes, but not outside them" {
  rest = ",2025-07-01T12:00:00Z,0,320"
  expect soundings_in(header + `" A "` + rest).by_station.keys() == ["A"]

  (station, kind): (Str, csv.ErrorKind) = each((` "A"`, :bare_quote), (`"A" `, :text_after_quote))
  expect soundings_in(header + station + rest) fails BadFile(bad) and bad.fault == :not_csv(kind)
}

test "a quote that's never closed is refused, and doesn't swallow the rows after it" {
  row = "A,2025-07-01T12:00:00Z,0,320"
  text = "station,time,height_m,refractivity,note\n{row},\"calm\n{row},\n"
  expect soundings_in(text) fails BadFile(bad) and "{bad}" == "a.csv, line 2: a quote isn't closed"
}

// Three soundings of two rows each. The second is a duct.
fn put_notes(on_line_3: Str, on_line_5: Str) {
  Fs.write_file(
    "a.csv",
    """
      station,time,height_m,refractivity,note
      A,2025-01-01T00:00:00Z,10,320,calm
      A,2025-01-01T00:00:00Z,1010,280,{on_line_3}
      A,2025-01-02T00:00:00Z,10,320,calm
      A,2025-01-02T00:00:00Z,1010,160,{on_line_5}
      A,2025-01-03T00:00:00Z,10,320,calm
      A,2025-01-03T00:00:00Z,1010,280,calm
      """,
  )
}

fn line_break_at(line: Int) -> Text {
  "a.csv, line {line}: a quoted cell runs past the end of its line"
}

test "ditto marks are refused, and don't swallow the sounding between them" {
  put_notes(`"`, `"`)
  expect_both_reads_to_fail(line_break_at(3))
}

test "a ditto mark is refused at its own line, even if the next quote starts a note" {
  put_notes(`"`, `"calm, clear"`)
  expect_both_reads_to_fail(line_break_at(3))
}

test "a quoted note may have a comma, but not a line break" {
  put_notes(`"calm, clear"`, "calm")
  expect read_strict()["A"].map(profile => "{profile.bending()}")
    == ["k = 1.341", "ducting", "k = 1.341"]

  put_notes("\"calm,{each("\n", "\r\n", "\r")}clear\"", "calm")
  expect_both_reads_to_fail(line_break_at(3))
}

table Note    | text: Str {
  plain       | "calm"
  quoted      | `"calm, clear"`
  with_quotes | `"""calm"""`
  ditto       | `"`
  opening     | `"calm`
  closing     | `clear"`
}

type Notes = List<Note> where 1 <= it.size <= 9

// Each line is a sounding of its own.
test "whatever quotes a file has, each of its lines is a row, or the read fails" (notes: Notes) {
  ending = each("\n", "\r\n")
  var text = "station,time,height_m,refractivity,note{ending}"
  for index, note in notes {
    text.add("A,2025-01-0{index + 1}T00:00:00Z,10,320,{note.text}{ending}")
  }

  Fs.write_file("a.csv", text)
  first_stray = notes.find_where(note => note is :ditto | :opening | :closing)
  lossy = read_lossy() catch :bad_file(bad) {
    expect first_stray == bad.line - 2
    return
  }

  expect lossy.skipped.size == notes.size and first_stray is none
}

test "a line break is refused in any cell, even the header's, or one that would be trimmed" {
  var rows: List<List<Text>> = [
    ["station", "time", "height_m", "refractivity", "note"],
    ["A", "2025-01-01T00:00:00Z", "10", "320", "calm"],
    ["A", "2025-01-01T00:00:00Z", "1010", "280", "calm"],
  ]

  (row, column) = (each(0..3), each(0..5))
  rows[row][column].insert(each(0, 1), each("\n", "\r\n", "\r"))
  var file = csv.Writer.for_programs(',')
  for cells in rows { file.write_row(cells) }
  Fs.write_file("a.csv", file.take_text())
  expect_both_reads_to_fail(line_break_at(row + 1))
}
