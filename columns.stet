// From a file's header to the place of each column that it uses.

part of refractivity

pub table Column | holds: Str {
  station        | "a name"
  time           | "a time such as 2025-07-01T12:00:00Z"
  height_m       | "a number from -500 to 60000"
  refractivity   | "a number from 0 to 600"
  pressure_hpa   | "a number from 0.1 to 1100"
  temperature_c  | "a number from -120 to 60"
  dewpoint_c     | "a number from -150 to 60"
  humidity_pct   | "a number from 0 to 110"
}

const common_columns: List<Column> = [:station, :time, :height_m]
const weather_columns: List<Column> = [:pressure_hpa, :temperature_c, :dewpoint_c, :humidity_pct]

// A weather file needs a pressure, a temperature and one of these.
const moisture_columns: List<Column> = [:dewpoint_c, :humidity_pct]

// Returns the columns that meet the same need as this one, including itself.
fn choices_for(column: Column) -> List<Column> {
  if moisture_columns.has(column) { moisture_columns } else { [column] }
}

// How many cells a file's rows have, and where the cell for each of `Column.all` is. A column has
// no place if the file lacks it or doesn't use it.
type Header { width: Size, places: List<Size?> }

fn Header.place_of(self, column: Column) -> Size? {
  @places.get(Int(column)) else panic("a header has an entry for every column")
}

fn read_header(cells: [Text]) -> Header fails Fault {
  names = cells.map(name => unicode.trim(name).lower_ascii())
  is_weather = not names.has(Column.refractivity.name)
  var places = List<Size?>()
  for column in Column.all {
    if weather_columns.has(column) and not is_weather {
      places.push(none)
      continue
    }

    // Either could be meant.
    if names.count(name => name == column.name) > 1 { fail Fault.not_csv(:duplicate_column) }
    place = names.find_where(name => name == column.name)
    if place is none and common_columns.has(column) { fail Fault.missing_column(column) }
    places.push(place)
  }

  header = Header { width: cells.size, places }
  if is_weather { check_weather_columns(header) }
  header
}

fn check_weather_columns(header: Header) fails Fault {
  lacking = weather_columns.filter(column => {
    choices_for(column).all(choice => header.place_of(choice) is none)
  })

  if lacking == weather_columns { fail Fault.missing_column(:refractivity) }
  if not lacking.is_empty() { fail Fault.missing_weather(lacking) }
}

fn describe_lack(columns: [Column]) -> Text {
  needs = columns.filter_map(column => describe_need(column))
  "there's no column called refractivity, and working it out needs {needs.join(" and ")}"
}

// A need that has two choices is described once, for the first of them.
fn describe_need(column: Column) -> Text? {
  [first, second] = choices_for(column) else return column.name
  if column == first { "either {first.name} or {second.name}" } else { none }
}
