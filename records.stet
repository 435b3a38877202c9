// From a file's rows to its records, and from the records of one sounding to its gradient.

part of refractivity

// The levels of a sounding's rows that are in one file under one name.
type Record = List<Level>

// One file's records, by the name that the file gives each, and then by its time.
type FileRecords { by_name: Map<Text, Map<Moment, Record>> = Map() }

fn FileRecords.add(edit self, row: Row) {
  claim every name: Text, launched: Moment, fact: Fact {
    if fact.is_about_rows() {
      @says(name, launched, fact)
        == ((old self).says(name, launched, fact) or row.says(name, launched, fact))
    }
  }

  edit record = @by_name.get_or_insert(row.station, Map()).get_or_insert(row.time, [])
  if row.level is some(level) { record.push(level) }
}

// One launch of a balloon, with a record for each file and name that it's under.
type Sounding { records: List<Record> = [] }

// The levels of all its records together.
fn Sounding.levels(self) -> List<Level> {
  claim result == @all_levels()
  claim every level: Level {
    result.has(level) == @records.any(record => record.has(level))
  }

  @records.flat_map(record => record)
}

// Two whole records are two accounts of the same air, and a line from one's lowest level to the
// other's top is neither. So the sounding takes the one with the lowest k.
fn Sounding.gradient(self, ground: Height?) -> Gradient fails Flaw {
  spec own = @whole_gradients(ground)

  claim if gradient_near(ground, @levels()) fails flaw { fails same and same == flaw }
  claim if gradient_near(ground, @levels()) returns pooled {
    if own.size < 2 {
      succeeds and result == pooled
    } else if own.any(gradient => gradient <= -157) and own.any(gradient => gradient > -157) {
      fails :disputed_duct
    } else {
      succeeds and own.has(result) and every gradient in own { gradient <= result }
    }
  }

  claim (fails :no_level) == (@all_levels().is_empty() or ground is none)
  claim if succeeds {
    ground is some(height) and (start_of(@all_levels()) - height.units).abs() <= 100_000
  }

  // Having a launch twice never hides a duct, or asks for less clearance than either account does.
  claim if succeeds and own.size >= 2 and bending_of(result) is :k(k) {
    every record in @records {
      if gradient_near(ground, record) returns gradient {
        bending_of(gradient) is :k(its_k) and k <= its_k
      }
    }
  }

  // This is only a shortcut. Most soundings have one record, which needn't be measured twice.
  if @records is [only] { return gradient_near(ground, only) }

  together = gradient_near(ground, @levels())
  whole = @whole_gradients(ground)
  if whole.size < 2 { return together }

  highest = whole.max() else panic("there are at least two")
  if highest > trapping_threshold and whole.any(gradient => gradient <= trapping_threshold) {
    fail Flaw.disputed_duct
  }

  highest
}

// A record is whole if it has a gradient by itself, and starts near the ground.
fn Sounding.whole_gradients(self, ground: Height?) -> List<Gradient> {
  claim result.size == @records.count(record => gradient_near(ground, record) succeeds)
  claim every gradient: Gradient {
    result.has(gradient) == any record in @records {
      gradient_near(ground, record) returns own and own == gradient
    }
  }

  @records.filter_map(record => some(gradient_near(ground, record)) catch _ { none })
}

// The claims above, and those of `read_records` and `read_soundings`, are written in these terms.

// Unlike `levels`, this has a value however many there are.
spec fn Sounding.all_levels(self) -> [Level] { @records.flat_map(record => record) }

// What can be said of the sounding with some name and time: that it exists, that it has this level,
// or that it has this record. A `Row`, a `FileRecords` and `Soundings` each have a `says`, and each
// step of a read claims that its result says just what its input did.
spec type Fact = exists | level(Level) | record(Record)

// It takes a whole file to say what a record is.
spec fn Fact.is_about_rows(self) -> Bool { self is not :record(_) }

spec fn Fact.is_from(self, record: Record) -> Bool {
  match self {
    :exists => true
    :level(level) => record.has(level)
    :record(same) => same == record
  }
}

// A row says that its sounding exists, whether or not it has a level.
spec fn Row.says(self, name: Str, launched: Moment, fact: Fact) -> Bool {
  @station == name and @time == launched and match fact {
    :exists => true
    :level(level) => @level == level
    :record(_) => false
  }
}

spec fn FileRecords.says(self, name: Str, launched: Moment, fact: Fact) -> Bool {
  @by_name.get(name) is some(by_time)
    and by_time.get(launched) is some(record)
    and fact.is_from(record)
}
