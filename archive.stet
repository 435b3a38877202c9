// From the folder that the caller grants to each station's profiles.

part of refractivity

// Each station's profiles, by its current name. Stations are in order of name, and profiles in
// order of time.
pub type Archive = Map<Text, List<Profile>>

pub data BadSounding { station: Text, time: Moment, flaw: Flaw }

BadSounding is Shown {
  fn text(self) -> Text {
    "the sounding from {printable(@station)} at {@time} has no gradient: {@flaw}"
  }
}

pub type ArchiveError =
  | bad_rename(BadRename)
  | unreadable(io.Error)
  | changed
  | bad_entry(BadEntry)
  | bad_file(BadFile)
  | bad_sounding(BadSounding)
  | no_soundings

ArchiveError is Shown {
  fn text(self) -> Text {
    match self {
      :bad_rename(bad) => "can't use the list of old names: {bad}"
      :unreadable(error) => "can't read the archive: {describe_unreadable(error)}"
      :changed => "the archive changed during the read, so read it again"
      :bad_entry(bad) => "{bad}"
      :bad_file(bad) => "{bad}"
      :bad_sounding(bad) => "{bad}"
      :no_soundings => "the folder has no .csv file with a sounding in it"
    }
  }
}

// The handle calls its own folder ".", which a user would take for their working folder.
fn describe_unreadable(error: io.Error) -> Text {
  if error.path != "." { return "{error}" }
  if error.reason is :missing { return "the granted folder doesn't exist" }
  "the granted folder: {error.reason}"
}

// Reads every .csv file in the folder and below it, apart from those with hidden names. It fails if
// any file or sounding can't be used, since percentiles of the rest could be too hopeful. For the
// same reason, it fails with `:changed` if the files are updated meanwhile.
//
// Each of `renames` is an old name and that station's current name, as in ("KJAX", "72206"). The
// old name's soundings are reported under the current one.
pub fn read_archive(folder: grants.Readable, renames: [(Text, Text)] = []) -> Archive
    fails ArchiveError uses files.read {
  claim never uses files except [read_archive_lossy]
  claim read_archive_lossy.calls.size == 1
  claim before read_archive_lossy(_, given) { given == renames }
  claim every read_archive_lossy failed error { fails same and same == error }
  claim every read_archive_lossy returned lossy {
    if lossy.skipped.first() is some(first) {
      fails :bad_sounding(bad) and bad == first
    } else {
      succeeds and identical(result, lossy.archive)
    }
  }

  // An archive is never short of a sounding that was read.
  claim if succeeds {
    every read_soundings returned soundings {
      every station, by_time in soundings.by_station {
        result.get(station) is some(profiles) and profiles.size == by_time.size
      }
    }
  }

  LossyArchive { archive, skipped } = read_archive_lossy(folder, renames)
  if skipped.first() is some(bad) { fail ArchiveError.bad_sounding(bad) }
  archive
}

// Every sounding is in one field or the other. A station with only skipped ones has no profiles.
pub data LossyArchive { archive: Archive, skipped: List<BadSounding> }

// Like `read_archive`, but goes on without the soundings that have no gradient, such as those whose
// balloon burst early. A bad file or entry still fails it, since there's no telling which soundings
// it spoils.
pub fn read_archive_lossy(folder: grants.Readable, renames: [(Text, Text)] = []) -> LossyArchive
    fails ArchiveError uses files.read {
  claim never uses files except [
    grants.Readable.walk,
    grants.Readable.list,
    grants.Readable.stat,
    grants.Readable.read_text,
    grants.Readable.read_bytes_at,
  ]

  claim if check_renames(renames) fails bad {
    fails :bad_rename(same) and same == bad and read_soundings never called
  } else {
    read_soundings.calls.size == 1
  }

  claim before read_soundings(_, used) { has_just_these(used.by_old_name, renames) }
  claim if read_soundings failed _ {
    fails :unreadable(_) | :changed | :bad_entry(_) | :bad_file(_)
  }

  claim every read_soundings returned soundings {
    if soundings.by_station.is_empty() {
      fails :no_soundings
    } else {
      succeeds
        and has_every_sounding(result, soundings)
        and has_nothing_else(result, soundings)
        and is_in_order_without_repeats(result)
        and counts_add_up(result, soundings)
    }
  }

  // An old name is never reported.
  claim if succeeds {
    (every station, _ in result.archive { not is_old(station, renames) })
      and every bad in result.skipped { not is_old(bad.station, renames) }
  }

  // No k and no duct comes from air that a link wouldn't pass through.
  claim if succeeds {
    every read_soundings returned soundings {
      every station, profiles in result.archive {
        soundings.by_station.get(station) is some(by_time) and every profile in profiles {
          by_time.get(profile.time) is some(sounding)
            and starts_near_the_ground(sounding.all_levels(), by_time)
        }
      }
    }
  }

  // A sounding is said to have no complete level only if that's so, and then it always is.
  claim if succeeds {
    every read_soundings returned soundings {
      every station, by_time in soundings.by_station {
        every launched, sounding in by_time {
          sounding.all_levels().is_empty() == any bad in result.skipped {
            bad.station == station and bad.time == launched and bad.flaw is :no_level
          }
        }
      }
    }
  }

  checked = check_renames(renames) catch bad { fail ArchiveError.bad_rename(bad) }
  soundings = read_soundings(folder, checked) catch error {
    match error {
      io.Error(cause) => fail ArchiveError.unreadable(cause)
      Changed(_) => fail ArchiveError.changed
      BadEntry(bad) => fail ArchiveError.bad_entry(bad)
      BadFile(bad) => fail ArchiveError.bad_file(bad)
    }
  }

  // That's more likely the wrong folder than a station that has never launched a balloon.
  if soundings.by_station.is_empty() { fail ArchiveError.no_soundings }
  soundings.measure()
}
