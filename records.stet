// From the records of one sounding to its gradient.

part of refractivity

// The levels of a sounding's rows that are in one file under one name.
type Record = List<Level>

// `levels` has those of all its records, and `spans` says where each record's are.
type Sounding { levels: List<Level> = [], spans: List<Span> = [] }
  claim every span in @spans { span.end <= @levels.size }

data Span { start: Size, end: Size } where start <= end

fn Sounding.add(edit self, record: Record) {
  claim @levels == old @levels + record
  claim @spans.size == old @spans.size + 1
  claim every other: Record {
    @has_record(other) == ((old self).has_record(other) or other == record)
  }

  start = @levels.size
  @levels.extend(record)
  @spans.push(Span { start, end: @levels.size })
}

fn Sounding.record_at(self, span: Span) -> [Level] {
  require span.end <= @levels.size

  @levels[span.start..span.end]
}

// Two whole records are two accounts of the same air, and a line from one's lowest level to the
// other's top is neither. So the sounding takes the one with the lowest k.
fn Sounding.gradient(self, ground: Height?) -> Gradient fails Flaw {
  spec own = @whole_gradients(ground)

  claim if gradient_near(ground, @levels) fails flaw { fails same and same == flaw }
  claim if gradient_near(ground, @levels) returns pooled {
    if own.size < 2 {
      succeeds and result == pooled
    } else if own.any(gradient => gradient <= -157) and own.any(gradient => gradient > -157) {
      fails :disputed_duct
    } else {
      succeeds and own.has(result) and every gradient in own { gradient <= result }
    }
  }

  // Having a launch twice never hides a duct, or asks for less clearance than either account does.
  claim if succeeds and own.size >= 2 and bending_of(result) is :k(k) {
    every span in @spans {
      if gradient_near(ground, @record_at(span)) returns gradient {
        bending_of(gradient) is :k(its_k) and k <= its_k
      }
    }
  }

  together = gradient_near(ground, @levels)
  if @spans.size < 2 { return together }

  whole = @whole_gradients(ground)
  if whole.size < 2 { return together }

  highest = whole.max() else panic("there are at least two")
  if highest > trapping_threshold and whole.any(gradient => gradient <= trapping_threshold) {
    fail Flaw.disputed_duct
  }

  highest
}

// A record is whole if it has a gradient by itself, and starts near the ground.
fn Sounding.whole_gradients(self, ground: Height?) -> List<Gradient> {
  claim result.size == @spans.count(span => gradient_near(ground, @record_at(span)) succeeds)
  claim every gradient: Gradient {
    result.has(gradient) == any span in @spans {
      gradient_near(ground, @record_at(span)) returns own and own == gradient
    }
  }

  @spans.filter_map(span => some(gradient_near(ground, @record_at(span))) catch _ { none })
}

spec fn Sounding.has_record(self, record: Record) -> Bool {
  any span in @spans { @record_at(span) == record }
}
