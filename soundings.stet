// From a folder's files to each station's soundings.

part of refractivity

// Rows with the same station and time are one sounding, whichever files they're in. So files that
// overlap don't make a sounding count twice. A row goes under its station's current name, so that
// holds even if the files call the station by different names, and it has just one ground.
type Soundings { by_station: Map<Text, Launches> = Map() }
  // There's no station without a sounding, so each one comes from a row.
  claim every _, by_time in @by_station { not by_time.is_empty() }

// Each of a station's soundings, by its time. One whose rows all have blanks is here too, with no
// levels.
type Launches = Map<Moment, Sounding>

fn read_soundings(folder: grants.Readable, renames: Renames) -> Soundings {
  claim if succeeds { gathers_the_rows_read(result, renames) }
  claim if succeeds { gathers_the_records_read(result, renames) }
  claim if succeeds { result.has_no_old_name(renames) }
  claim if succeeds {
    any list_archive returned listing {
      every file in listing.files { was_read(file.name) }
    }
  }

  // Nothing is reported unless the archive was checked after its last file was read.
  claim if succeeds {
    check_unchanged returned _ and after read_records returned _ { check_unchanged returned _ }
  }

  var soundings = Soundings {}, hashes = LinkHashes()
  listing = list_archive(folder)
  for at, file in listing.files {
    invariant every done in listing.files[..at] { was_read(done.name) }
    invariant gathers_the_rows_read(soundings, renames)

    // Each file's records are added before the next one is read.
    invariant gathers_the_records_read(soundings, renames)

    found = {
      text = read_as_listed(folder, file)
      if file.stat.kind is :link { hashes[file.name] = xxh.xxh64(text) }
      read_records(file.name, text)
    } catch error {
      // A file may be bad only because it's half written.
      check_unchanged(folder, listing, hashes)
      fail error
    }

    soundings.add_file(found, renames)
  }

  check_unchanged(folder, listing, hashes)
  soundings
}

fn Soundings.add_file(edit self, found: FileRecords, renames: Renames) {
  claim every station: Text, launched: Moment, fact: Fact {
    @says(station, launched, fact)
      == ((old self).says(station, launched, fact) or any name: Text {
        renames.current_name(name) == station and found.says(name, launched, fact)
      })
  }

  claim if (old self).has_no_old_name(renames) { @has_no_old_name(renames) }

  for name, by_time in found.by_name {
    invariant every station: Text, launched: Moment, fact: Fact {
      @says(station, launched, fact)
        == ((old self).says(station, launched, fact) or any done: Text {
          not _rest.has(done)
            and renames.current_name(done) == station
            and found.says(done, launched, fact)
        })
    }

    @add_records(renames.current_name(name), by_time)
  }
}

fn Soundings.add_records(edit self, current: Str, by_time: Map<Moment, Record>) {
  claim every station: Text, launched: Moment, fact: Fact {
    @says(station, launched, fact)
      == ((old self).says(station, launched, fact)
        or (station == current and by_time.get(launched) is some(record) and fact.is_from(record)))
  }

  claim every station, _ in @by_station { station == current or (old @by_station).has(station) }

  for launched, record in by_time {
    invariant every station: Text, at: Moment, fact: Fact {
      @says(station, at, fact)
        == ((old self).says(station, at, fact)
          or (station == current
            and not _rest.has(at)
            and by_time.get(at) is some(done)
            and fact.is_from(done)))
    }

    edit sounding = @by_station.get_or_insert(current, Map()).get_or_insert(launched, Sounding {})
    sounding.records.push(record)
  }
}

// The claims above are written in these terms.

// The text of the file with this name was read, and turned into records.
spec fn was_read(file: Str) -> Bool {
  any grants.Readable.read_text(_, name) returned text {
    name == file and read_records(file: file, text: text) returned _
  }
}

// The soundings and their levels are those of the rows that have been read, under current names.
spec fn gathers_the_rows_read(soundings: Soundings, renames: Renames) -> Bool {
  every station: Text, launched: Moment, fact: Fact {
    if fact.is_about_rows() {
      soundings.says(station, launched, fact) == any read_row returned row {
        renames.current_name(row.station) == station and row.says(row.station, launched, fact)
      }
    }
  }
}

// Their records are those of the files that have been read.
spec fn gathers_the_records_read(soundings: Soundings, renames: Renames) -> Bool {
  every station: Text, launched: Moment, record: Record {
    soundings.says(station, launched, :record(record)) == any read_records returned found {
      any name: Text {
        renames.current_name(name) == station and found.says(name, launched, :record(record))
      }
    }
  }
}

spec fn Soundings.has_no_old_name(self, renames: Renames) -> Bool {
  every station, _ in @by_station { not renames.by_old_name.has(station) }
}

spec fn Soundings.says(self, station: Str, launched: Moment, fact: Fact) -> Bool {
  @by_station.get(station) is some(by_time)
    and by_time.get(launched) is some(sounding)
    and (fact is :exists or sounding.records.any(record => fact.is_from(record)))
}
