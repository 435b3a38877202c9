// From a file's rows to its records, and from the records of one sounding to its gradient.

part of refractivity

// The levels of a sounding's rows that are in one file under one name.
type Record = List<Level>

// One file's records, by the name that the file gives each, and then by its time.
type FileRecords { by_name: Map<Text, Map<Moment, Record>> = Map() }

fn FileRecords.add(edit self, row: Row) {
  claim every name: Text, launched: Moment, level: Level {
    @has(name, launched, level)
      == ((old self).has(name, launched, level)
        or (row.station == name and row.time == launched and row.level == level))
  }

  claim every name: Text, launched: Moment {
    @has_launch(name, launched)
      == ((old self).has_launch(name, launched) or (row.station == name and row.time == launched))
  }

  edit record = @by_name.get_or_insert(row.station, Map()).get_or_insert(row.time, [])
  if row.level is some(level) { record.push(level) }
}

// One launch of a balloon, with a record for each file and name that it's under.
type Sounding { records: List<Record> = [] }

// The levels of all its records together.
fn Sounding.levels(self) -> List<Level> {
  claim result == @all_levels()

  @records.flat_map(record => record)
}

// Two whole records are two accounts of the same air, and a line from one's lowest level to the
// other's top is neither. So the sounding takes the one with the lowest k.
fn Sounding.gradient(self, ground: Height?) -> Gradient fails Flaw {
  spec own = @whole_gradients(ground)

  claim if gradient_near(ground, @levels()) fails flaw { fails same and same == flaw }
  claim if gradient_near(ground, @levels()) returns pooled {
    if own.size < 2 {
      succeeds and result == pooled
    } else if own.any(gradient => gradient <= -157) and own.any(gradient => gradient > -157) {
      fails :disputed_duct
    } else {
      succeeds and own.has(result) and every gradient in own { gradient <= result }
    }
  }

  claim (fails :no_level) == (@all_levels().is_empty() or ground is none)
  claim if succeeds {
    ground is some(height) and (start_of(@all_levels()) - height.units).abs() <= 100_000
  }

  // Having a launch twice never hides a duct, or asks for less clearance than either account does.
  claim if succeeds and own.size >= 2 and bending_of(result) is :k(k) {
    every record in @records {
      if gradient_near(ground, record) returns gradient {
        bending_of(gradient) is :k(its_k) and k <= its_k
      }
    }
  }

  // This is only a shortcut. Most soundings have one record, which needn't be measured twice.
  if @records is [only] { return gradient_near(ground, only) }

  together = gradient_near(ground, @levels())
  whole = @whole_gradients(ground)
  if whole.size < 2 { return together }

  highest = whole.max() else panic("there are at least two")
  if highest > trapping_threshold and whole.any(gradient => gradient <= trapping_threshold) {
    fail Flaw.disputed_duct
  }

  highest
}

// A record is whole if it has a gradient by itself, and starts near the ground.
fn Sounding.whole_gradients(self, ground: Height?) -> List<Gradient> {
  claim result.size == @records.count(record => gradient_near(ground, record) succeeds)
  claim every gradient: Gradient {
    result.has(gradient) == any record in @records {
      gradient_near(ground, record) returns own and own == gradient
    }
  }

  @records.filter_map(record => some(gradient_near(ground, record)) catch _ { none })
}

// The claims above, and those of `read_records` and `read_soundings`, are written in these terms.

// Unlike `levels`, this has a value however many there are.
spec fn Sounding.all_levels(self) -> [Level] { @records.flat_map(record => record) }

// What a record tells of its sounding: that it exists, that it has a level, or that it has that
// record.
spec type Fact = exists | level(Level) | record(Record)

spec fn Fact.is_from(self, record: Record) -> Bool {
  match self {
    :exists => true
    :level(level) => record.has(level)
    :record(same) => same == record
  }
}

spec fn FileRecords.has_launch(self, name: Str, launched: Moment) -> Bool {
  @by_name.get(name) is some(by_time) and by_time.has(launched)
}

spec fn FileRecords.has(self, name: Str, launched: Moment, level: Level) -> Bool {
  @by_name.get(name) is some(by_time)
    and by_time.get(launched) is some(record)
    and record.has(level)
}

spec fn FileRecords.says(
  self,
  station: Str,
  launched: Moment,
  fact: Fact,
  renames: Renames,
) -> Bool {
  any name, by_time in @by_name {
    renames.current_name(name) == station
      and by_time.get(launched) is some(record)
      and fact.is_from(record)
  }
}
