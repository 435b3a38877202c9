// From the text of CSV files to the records of each sounding.

part of refractivity

// Rows with the same station and time are one sounding, whichever files they're in. So files that
// overlap don't make a sounding count twice. A row goes under its station's current name, so that
// holds even if the files call the station by different names, and it has just one ground.
type Soundings { by_station: Map<Text, Launches> = Map() }
  // There's no station without a sounding, so each one comes from a row.
  claim every _, by_time in @by_station { not by_time.is_empty() }

// Each of a station's soundings, by its time. One whose rows all have blanks is here too, with no
// levels.
type Launches = Map<Moment, Sounding>

fn Soundings.add_file(edit self, found: FileRecords, renames: Renames) {
  claim every station: Text, launched: Moment, fact: Fact {
    @has(station, launched, fact)
      == ((old self).has(station, launched, fact) or found.says(station, launched, fact, renames))
  }

  claim if (old self).has_no_old_name(renames) { @has_no_old_name(renames) }

  for name, by_time in found.by_name {
    invariant every station: Text, launched: Moment, fact: Fact {
      @has(station, launched, fact)
        == ((old self).has(station, launched, fact) or any done, records in found.by_name {
          not _rest.has(done)
            and renames.current_name(done) == station
            and records.get(launched) is some(record)
            and fact.is_from(record)
        })
    }

    @add_records(renames.current_name(name), by_time)
  }
}

fn Soundings.add_records(edit self, current: Str, by_time: Map<Moment, Record>) {
  claim every station: Text, launched: Moment, fact: Fact {
    @has(station, launched, fact)
      == ((old self).has(station, launched, fact)
        or (station == current and by_time.get(launched) is some(record) and fact.is_from(record)))
  }

  claim every station, _ in @by_station { station == current or (old @by_station).has(station) }

  for launched, record in by_time {
    invariant every station: Text, at: Moment, fact: Fact {
      @has(station, at, fact)
        == ((old self).has(station, at, fact)
          or (station == current
            and not _rest.has(at)
            and by_time.get(at) is some(done)
            and fact.is_from(done)))
    }

    @by_station.get_or_insert(current, Map()).get_or_insert(launched, Sounding {}).add(record)
  }
}

// One file's records, by the name that the file gives each, and then by its time.
type FileRecords { by_name: Map<Text, Map<Moment, Record>> = Map() }

fn FileRecords.add(edit self, row: Row) {
  claim every name: Text, launched: Moment, level: Level {
    @has(name, launched, level)
      == ((old self).has(name, launched, level)
        or (row.station == name and row.time == launched and row.level == level))
  }

  claim every name: Text, launched: Moment {
    @has_launch(name, launched)
      == ((old self).has_launch(name, launched) or (row.station == name and row.time == launched))
  }

  edit record = @by_name.get_or_insert(row.station, Map()).get_or_insert(row.time, [])
  if row.level is some(level) { record.push(level) }
}

// The claims above, and those of `read_soundings`, are written in these terms.

// The soundings and their levels are those of the rows that have been read. A row makes a sounding
// whether or not it has a level.
spec fn gathers_the_rows_read(soundings: Soundings, renames: Renames) -> Bool {
  has_their_soundings = every station: Text, launched: Moment {
    soundings.has(station, launched, :exists)
      == any read_row returned row { row.is_from(station, launched, renames) }
  }

  has_their_soundings and every station: Text, launched: Moment, level: Level {
    soundings.has(station, launched, :level(level))
      == any read_row returned row { row.says(station, launched, level, renames) }
  }
}

// The records are those of the files that have been read.
spec fn gathers_the_records_read(soundings: Soundings, renames: Renames) -> Bool {
  every station: Text, launched: Moment, record: Record {
    soundings.has(station, launched, :record(record))
      == any read_records returned found { found.says(station, launched, :record(record), renames) }
  }
}

spec fn Soundings.has_no_old_name(self, renames: Renames) -> Bool {
  every station, _ in @by_station { not renames.by_old_name.has(station) }
}

// What a record tells of its sounding: that it exists, that it has a level, or that it has that
// record.
spec type Fact = exists | level(Level) | record(Record)

spec fn Fact.is_from(self, record: Record) -> Bool {
  match self {
    :exists => true
    :level(level) => record.has(level)
    :record(same) => same == record
  }
}

spec fn Soundings.has(self, station: Str, launched: Moment, fact: Fact) -> Bool {
  @by_station.get(station) is some(by_time)
    and by_time.get(launched) is some(sounding)
    and match fact {
      :exists => true
      :level(level) => sounding.levels.has(level)
      :record(record) => sounding.has_record(record)
    }
}

spec fn FileRecords.has_launch(self, name: Str, launched: Moment) -> Bool {
  @by_name.get(name) is some(by_time) and by_time.has(launched)
}

spec fn FileRecords.has(self, name: Str, launched: Moment, level: Level) -> Bool {
  @by_name.get(name) is some(by_time)
    and by_time.get(launched) is some(record)
    and record.has(level)
}

spec fn FileRecords.says(
  self,
  station: Str,
  launched: Moment,
  fact: Fact,
  renames: Renames,
) -> Bool {
  any name, by_time in @by_name {
    renames.current_name(name) == station
      and by_time.get(launched) is some(record)
      and fact.is_from(record)
  }
}

proof fn records_say_what_their_rows_do(found: FileRecords, renames: Renames) {
  claim every station: Text, launched: Moment {
    found.says(station, launched, :exists, renames) == any name: Text {
      renames.current_name(name) == station and found.has_launch(name, launched)
    }
  }

  claim every station: Text, launched: Moment, level: Level {
    found.says(station, launched, :level(level), renames) == any name: Text {
      renames.current_name(name) == station and found.has(name, launched, level)
    }
  }
}

spec fn Row.is_from(self, station: Str, launched: Moment, renames: Renames) -> Bool {
  renames.current_name(@station) == station and @time == launched
}

spec fn Row.says(self, station: Str, launched: Moment, level: Level, renames: Renames) -> Bool {
  @is_from(station, launched, renames) and @level == level
}
