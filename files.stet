// From the text of one CSV file to its records, or to the line that's at fault.

part of refractivity

// `file` is relative to the archive's folder.
pub data BadFile { file: Text, line: Size, fault: Fault }

// `missing_weather` is for a file with no refractivity column, and only some of the weather columns
// that it needs instead. It lists those that it lacks.
pub type Fault =
  | not_csv(csv.ErrorKind)
  | line_break_in_cell
  | missing_column(Column)
  | missing_weather(List<Column>)
  | bad_cell(Column)
  | bad_reading(BadReading)

BadFile is Shown {
  fn text(self) -> Text {
    reason = match @fault {
      :not_csv(kind) => "{kind.message()}"
      :line_break_in_cell => "a quoted cell runs past the end of its line"
      :missing_column(:refractivity) => describe_lack(weather_columns)
      :missing_column(column) => "there's no column called {column.name}"
      :missing_weather(columns) => describe_lack(columns)
      :bad_cell(column) => "{column.name} has to be {column.holds}"
      :bad_reading(bad) => "{bad}"
    }

    "{printable(@file)}, line {@line}: {reason}"
  }
}

fn read_records(file: Str, text: Str) -> FileRecords fails BadFile {
  claim if succeeds { has_just_the_rows_read(result) }
  claim if succeeds { has_read_every_row(text) }

  // A `named_reader` would refuse a repeated name, even among the columns that aren't used.
  var rows = csv.reader(text, ','), found = FileRecords {}
  has_quotes = text.has('"')  // Most files have none, and then their cells needn't be searched.

  // An empty file leaves the row empty, and so has none of the columns.
  _ = next_row(edit rows, file, has_quotes)
  header = read_header(rows.row) catch fault { fail BadFile { file, line: rows.line, fault } }
  while next_row(edit rows, file, has_quotes) {
    invariant after csv.reader returned _ { csv.Reader.next.calls.size == read_row.calls.size + 1 }
    invariant has_just_the_rows_read(found)

    row = read_row(header, rows.row) catch fault { fail BadFile { file, line: rows.line, fault } }
    found.add(row)
  }

  found
}

// A cell of several lines is valid CSV, but so are two ditto marks with soundings between them.
fn next_row(edit rows: csv.Reader, file: Str, has_quotes: Bool) -> Bool fails BadFile {
  has_row = rows.next() catch error {
    // Only a quoted cell can take a row past the line that it starts on.
    fault: Fault = if error.line > rows.line { :line_break_in_cell } else { :not_csv(error.kind) }
    fail BadFile { file, line: rows.line, fault }
  }

  if has_quotes and rows.row.any(text => text.find_in(line_breaks) is not none) {
    fail BadFile { file, line: rows.line, fault: :line_break_in_cell }
  }

  has_row
}

const line_breaks = ascii_set("\r\n")

// The claims above are written in these terms.

// There's a record for each name and time that's in a row, with those rows' levels and no others.
spec fn has_just_the_rows_read(found: FileRecords) -> Bool {
  every name: Text, launched: Moment, fact: Fact {
    if fact.is_about_rows() {
      found.says(name, launched, fact)
        == any read_row returned row { row.says(name, launched, fact) }
    }
  }
}

// The reader came to the end of the text, and no row on the way was bad or was passed over. Two
// calls of `next` give no row: the one for the header, and the one at the end.
spec fn has_read_every_row(text: Str) -> Bool {
  csv.reader(text) returned _
    and last csv.Reader.next returned false
    and after csv.reader returned _ { csv.Reader.next.calls.size == read_row.calls.size + 2 }
    and read_row never failed _
}
