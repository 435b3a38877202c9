// From a station's soundings to its ground, and whether one of them starts there.

part of refractivity

// A sounding that starts further than this from its station's ground has measured other air.
const max_distance_from_ground: Meters = 100

// Returns the median of the soundings' lowest heights, or the lower of the middle two. Those that
// have no gradient count too, so long as they have a level. If none does, there's no ground.
fn ground_of(by_time: Launches) -> Height? {
  claim never panics
  claim (result is none) == every _, sounding in by_time { sounding.all_levels().is_empty() }
  claim if result is some(ground) { is_lower_median(ground.units, starts_of(by_time)) }
  claim every _, sounding in by_time {
    if result is some(ground)
        and (start_of(sounding.all_levels()) - ground.units).abs() <= 100_000 {
      starts_near_the_ground(sounding.all_levels(), by_time)
    }
  }

  starts = by_time.filter_map((_, sounding) => sounding.start())
  prove starts.map(start => start.units) == starts_of(by_time)
  if starts.is_empty() { return none }
  ground = lower_median(starts)
  proof near_the_median(ground.units, starts_of(by_time))
  ground
}

fn lower_median(heights: [Height]) -> Height {
  require not heights.is_empty()

  claim is_lower_median(result.units, heights.map(height => height.units))

  sorted = heights.sorted()
  middle = (sorted.size - 1) / 2

  // None up to the middle is higher than it, and none from there on is lower.
  prove sorted[..middle + 1].count(height => height <= sorted[middle]) == middle + 1
  prove sorted[middle..].count(height => height < sorted[middle]) == 0
  sorted[middle]
}

// The ground only decides whether a sounding counts. It's still measured from its own lowest level.
//
// A station has no ground if none of its soundings has a level. Each of those still has to be
// skipped, and it's for the same reason as any other sounding with no level.
fn gradient_near(station_ground: Height?, levels: [Level]) -> Gradient fails Flaw {
  claim (fails :no_level) == (levels.is_empty() or station_ground is none)
  claim if station_ground is not none and not levels.is_empty() {
    if gradient_of(levels) fails flaw { fails same and same == flaw }
  }

  claim if station_ground is some(ground) and gradient_of(levels) returns gradient {
    if (start_of(levels) - ground.units).abs() <= 100_000 {
      succeeds and result == gradient
    } else {
      fails :off_ground(off) and off.start.units == start_of(levels) and off.ground == ground
    }
  }

  (some(start), some(ground)) = (lowest_height(levels), station_ground) else fail Flaw.no_level
  gradient = gradient_of(levels)
  if (start - ground).abs() > max_distance_from_ground {
    fail Flaw.off_ground(OffGround { start, ground })
  }

  gradient
}

// This goes through the records, since `levels` would copy them all.
fn Sounding.start(self) -> Height? {
  claim (result is none) == @all_levels().is_empty()
  claim if result is some(height) { height.units == start_of(@all_levels()) }

  var start: Height? = none
  for record in @records {
    height = lowest_height(record) else continue
    start = min(height, start else height)
  }

  start
}

fn lowest_height(levels: [Level]) -> Height? {
  claim (result is none) == levels.is_empty()
  claim if result is some(height) { height.units == start_of(levels) }

  levels.min_by(level => level.height)?.height
}

// The claims above, and those of `read_archive_lossy`, are written in these terms. They count in
// thousandths of a meter.

// The median of the station's starts is within 100 m of this one.
spec fn starts_near_the_ground(levels: [Level], by_time: Launches) -> Bool {
  is_near_the_median(start_of(levels), starts_of(by_time))
}

// At least half of them are no more than 100 m above it, and fewer than half are further below it.
spec fn is_near_the_median(start: Int, starts: [Int]) -> Bool {
  2 * starts.count(other => other <= start + 100_000) >= starts.size
    and 2 * starts.count(other => other < start - 100_000) < starts.size
}

proof fn near_the_median(median: Int, starts: [Int]) {
  require is_lower_median(median, starts)

  claim every start: Int {
    if (start - median).abs() <= 100_000 { is_near_the_median(start, starts) }
  }
}

spec fn is_lower_median(median: Int, starts: [Int]) -> Bool {
  starts.has(median)
    and 2 * starts.count(start => start <= median) >= starts.size
    and 2 * starts.count(start => start < median) < starts.size
}

// A sounding with no level has no start.
spec fn starts_of(by_time: Launches) -> [Int] {
  by_time.filter_map((_, sounding) => {
    if sounding.all_levels().is_empty() { none } else { start_of(sounding.all_levels()) }
  })
}

// The lowest height, or 0 if there's no level. `min` won't take a list as long as a proof's can be.
spec fn start_of(levels: [Level]) -> Int {
  claim every level in levels { result <= level.height.units }
  claim levels.is_empty() or any level in levels { result == level.height.units }

  last = levels.last() else return 0
  if levels.size == 1 { return last.height.units }
  min(start_of(levels[..levels.size - 1]), last.height.units)
}
