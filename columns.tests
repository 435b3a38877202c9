import system { FakeDisk }

with Fs, Disk, FileInfo, FileControl = FakeDisk.new()

test "each missing column is named" {
  columns: List<Column> = [:station, :time, :height_m, :refractivity]
  missing = each(columns)
  names = columns.filter(column => column != missing).map(column => column.name)
  expect soundings_in(names.join(",")) fails BadFile(bad) and bad.fault == :missing_column(missing)
}

test "two columns with a name that's used are refused, since either could be meant" {
  again = each("Refractivity", "height_m", " time", "station")
  expect soundings_in("station,time,height_m,refractivity,{again}") fails BadFile {
    line: 1,
    fault: :not_csv(:duplicate_column),
    ..,
  }
}

test "columns that aren't used may share a name" {
  others = each("qc,qc", "t,T")
  text = "station,time,height_m,refractivity,{others}\nA,2025-07-01T12:00:00Z,0,320,1,2"
  expect levels_in(text) == [Level { height: 0, refractivity: 320 }]
}

// There are few names, so that they're often repeated.
table OtherName | text: Str {
  blank         | ""
  lower         | "t"
  upper         | "T"
  spaced        | " t"
  longer        | "time_s"
}

data OtherColumn { place: u8, name: OtherName, cell: Text }

test "other columns on one line change nothing, whatever they're called and wherever they are" (
  level: Level,
  others: List<OtherColumn>,
) {
  var names: List<Text> = ["station", "time", "height_m", "refractivity"]
  var cells: List<Text> = ["A", "2025-07-01T12:00:00Z", "{level.height}", "{level.refractivity}"]
  plain = soundings_in(header + cells.join(","))
  for other in others {
    at = Int(other.place) % (names.size + 1)
    names.insert(at, other.name.text)
    cells.insert(at, other.cell)
  }

  var file = csv.Writer.for_programs(',')
  file.write_row(names)
  file.write_row(cells)
  if others.any(other => other.cell.has('\n') or other.cell.has('\r')) {
    expect soundings_in(file.take_text()) fails BadFile(bad)
      and bad == BadFile { file: "a.csv", line: 2, fault: :line_break_in_cell }
  } else {
    expect soundings_in(file.take_text()) == plain
  }
}

test "weather columns are found, and their numbers rounded, like any others" {
  text = " DewPoint_C ,Time,note,TEMPERATURE_C,station,pressure_hPa,height_m\n"
    + "21.0004,2025-07-01T12:00:00Z,calm, 19.9995 ,A,1e3,12"

  expect levels_in(text) == [Level { height: 12, refractivity: 373.219 }]
}

test "a weather file can't repeat a weather column, or lack a common one" {
  expect soundings_in("{weather_header.trim()},{each(weather_columns).name}") fails BadFile(bad)
    and bad.fault == :not_csv(:duplicate_column)

  missing = each(common_columns)
  expect soundings_in(weather_header.replace(missing.name, "other")) fails BadFile(bad)
    and bad.fault == :missing_column(missing)
}

test "a file that has a refractivity column ignores its weather columns" {
  put_columns("a.csv", "height_m,refractivity,pressure_hpa,temperature_c,dewpoint_c", [
    "12,320,-9999,15,10 500,_,955,12,7 1012,240,900,9,x 1012,_,900,9,2",
  ])
  expect outline(read_strict()) == "A: -80 (k = 2.038)"

  put_columns("a.csv", "height_m,dewpoint_c,dewpoint_c,Refractivity", ["12,1,2,320 1012,1,2,240"])
  expect outline(read_strict()) == "A: -80 (k = 2.038)"
}

test "a file with no refractivity column is told which weather columns it lacks" {
  (columns, needs) = each(
    ("pressure_hpa,dewpoint_c", "temperature_c"),
    ("temperature_c,humidity_pct", "pressure_hpa"),
    ("pressure_hpa,temperature_c", "either dewpoint_c or humidity_pct"),
    ("dewpoint_c,humidity_pct", "pressure_hpa and temperature_c"),
    ("pressure_hpa", "temperature_c and either dewpoint_c or humidity_pct"),
    ("n", "pressure_hpa and temperature_c and either dewpoint_c or humidity_pct"),
  )

  put_columns("a.csv", "height_m,{columns}", [])
  expect_both_reads_to_fail(
    "a.csv, line 1: there's no column called refractivity, and working it out needs {needs}"
  )
}

test "a missing choice of columns is listed as both, and one of them is enough" {
  expect soundings_in("station,time,height_m,temperature_c") fails BadFile(bad)
    and bad.fault == :missing_weather([:pressure_hpa, :dewpoint_c, :humidity_pct])
  expect soundings_in("station,time,height_m,{each("dewpoint_c", "humidity_pct")}") fails BadFile(
    bad
  ) and bad.fault == :missing_weather([:pressure_hpa, :temperature_c])
}
