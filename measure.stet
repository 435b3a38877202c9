// From the levels of each sounding to each station's profiles.

part of refractivity

// Each sounding becomes exactly one profile, or exactly one skipped entry.
fn Soundings.measure(self) -> LossyArchive {
  claim has_every_sounding(result, self)
  claim has_nothing_else(result, self)
  claim is_in_order_without_repeats(result)
  claim counts_add_up(result, self)

  var archive = Map<Text, List<Profile>>(), skipped = List<BadSounding>()
  stations = @by_station.keys().sorted()
  for at, station in stations {
    // The claims hold of the stations that are done.
    invariant archive.keys() == stations[..at]
    invariant every name, profiles in archive {
      @by_station.get(name) is some(by_time) and every launched, sounding in by_time {
        is_reported(name, ground_of(by_time), launched, sounding, profiles, skipped)
      }
    }

    invariant every name, profiles in archive {
      @by_station.get(name) is some(by_time)
        and every profile in profiles { is_profile_from(profile, by_time) }
    }

    invariant every _, profiles in archive { are_profiles_in_order(profiles) }
    invariant every bad in skipped {
      @by_station.get(bad.station) is some(by_time) and is_skipped_from(bad, by_time)
    }

    invariant every bad in skipped {
      every later in stations[at..] { bad.station < later }
    }

    invariant are_skipped_in_order(skipped)
    invariant every name, profiles in archive {
      @by_station.get(name) is some(by_time)
        and profiles.size + skipped.count(bad => bad.station == name) == by_time.size
    }

    by_time = @by_station.get(station) else panic("that's one of the keys")
    (profiles, bad_ones) = measure_station(station, by_time)
    archive[station] = profiles
    skipped.append(bad_ones)
  }

  LossyArchive { archive, skipped }
}

fn measure_station(station: Str, by_time: Launches) -> (List<Profile>, List<BadSounding>) {
  claim every launched, sounding in by_time {
    is_reported(station, ground_of(by_time), launched, sounding, result.0, result.1)
  }

  claim every profile in result.0 { is_profile_from(profile, by_time) }
  claim every bad in result.1 { bad.station == station and is_skipped_from(bad, by_time) }
  claim are_profiles_in_order(result.0) and are_skipped_in_order(result.1)
  claim result.0.size + result.1.size == by_time.size

  ground = ground_of(by_time)
  var profiles = List<Profile>(), skipped = List<BadSounding>()
  times = by_time.keys().sorted()
  for at, launched in times {
    invariant every done in times[..at] {
      by_time.get(done) is some(sounding)
        and is_reported(station, ground, done, sounding, profiles, skipped)
    }

    // What's pushed next is later than all so far, which keeps both lists in order.
    invariant every profile in profiles {
      every later in times[at..] { profile.time < later }
    }

    invariant every bad in skipped {
      every later in times[at..] { bad.time < later }
    }

    // Each sounding so far is in exactly one of the lists.
    invariant profiles.size + skipped.size == at

    sounding = by_time.get(launched) else panic("that's one of the keys")
    gradient = sounding.gradient(ground) catch flaw {
      skipped.push(BadSounding { station, time: launched, flaw })
      continue
    }

    profiles.push(Profile { time: launched, gradient })
  }

  (profiles, skipped)
}

// The claims above, and those of `read_archive_lossy`, are written in these terms.

spec fn has_every_sounding(lossy: LossyArchive, soundings: Soundings) -> Bool {
  every station, by_time in soundings.by_station {
    lossy.archive.get(station) is some(profiles) and every launched, sounding in by_time {
      is_reported(station, ground_of(by_time), launched, sounding, profiles, lossy.skipped)
    }
  }
}

spec fn is_reported(
  station: Str,
  ground: Height?,
  launched: Moment,
  sounding: Sounding,
  profiles: [Profile],
  skipped: [BadSounding],
) -> Bool {
  gradient = sounding.gradient(ground) catch flaw {
    return any bad in skipped {
      bad.station == station and bad.time == launched and bad.flaw == flaw
    }
  }

  any profile in profiles { profile.time == launched and profile.gradient == gradient }
}

spec fn has_nothing_else(lossy: LossyArchive, soundings: Soundings) -> Bool {
  no_other_profile = every station, profiles in lossy.archive {
    soundings.by_station.get(station) is some(by_time)
      and every profile in profiles { is_profile_from(profile, by_time) }
  }

  no_other_profile and every bad in lossy.skipped {
    soundings.by_station.get(bad.station) is some(by_time) and is_skipped_from(bad, by_time)
  }
}

spec fn is_profile_from(profile: Profile, by_time: Launches) -> Bool {
  by_time.get(profile.time) is some(sounding)
    and sounding.gradient(ground_of(by_time)) returns gradient
    and gradient == profile.gradient
    and not sounding.all_levels().is_empty()
    and starts_near_the_ground(sounding.all_levels(), by_time)
}

spec fn is_skipped_from(bad: BadSounding, by_time: Launches) -> Bool {
  by_time.get(bad.time) is some(sounding)
    and sounding.gradient(ground_of(by_time)) fails flaw
    and flaw == bad.flaw
    and (bad.flaw is :no_level) == sounding.all_levels().is_empty()
}

// None goes missing or counts twice, whatever makes a sounding usable.
spec fn counts_add_up(lossy: LossyArchive, soundings: Soundings) -> Bool {
  every station, by_time in soundings.by_station {
    lossy.archive.get(station) is some(profiles)
      and profiles.size + lossy.skipped.count(bad => bad.station == station) == by_time.size
  }
}

spec fn is_in_order_without_repeats(lossy: LossyArchive) -> Bool {
  lossy.archive.keys().is_sorted()
    and are_skipped_in_order(lossy.skipped)
    and every _, profiles in lossy.archive { are_profiles_in_order(profiles) }
}

spec fn are_profiles_in_order(profiles: [Profile]) -> Bool {
  profiles.strictly_sorted((a, b) => a.time < b.time)
}

spec fn are_skipped_in_order(skipped: [BadSounding]) -> Bool {
  every j in 0..skipped.size {
    every i in 0..j {
      skipped[i].station < skipped[j].station
        or (skipped[i].station == skipped[j].station and skipped[i].time < skipped[j].time)
    }
  }
}
