// These see only what a planning tool's tests would.

import grants
import refractivity { Gradient, Profile, Season }
import system

fn reports(station: Str) -> List<Text> {
  archive = refractivity.read_archive(refractivity.fake_folder().readable)
  profiles = archive.get(station) else panic("the fake archive has that station")
  Season.all.map(season => "{refractivity.summarize(profiles, season)}")
}

test "the fake folder reads as the fake archive" with refractivity {
  expect refractivity.read_archive(refractivity.fake_folder().readable)
    == refractivity.fake_archive()
}

// The numbers were worked out apart from the package, with exact fractions.
test "COAST has five different percentiles in each season" with refractivity {
  expect reports("COAST") == [
    "Dec-Feb: 100 used, 0 left out as ducting; "
      + "k at 99.9% 0.940, 99% 0.945, 90% 1.000, 50% 1.341, 10% 2.038",
    "Mar-May: 100 used, 3 left out as ducting; "
      + "k at 99.9% 1.000, 99% 1.006, 90% 1.068, 50% 1.467, 10% 2.343",
    "Jun-Aug: 100 used, 12 left out as ducting; "
      + "k at 99.9% 1.145, 99% 1.154, 90% 1.236, 50% 1.804, 10% 3.340",
    "Sep-Nov: 100 used, 5 left out as ducting; "
      + "k at 99.9% 1.032, 99% 1.039, 90% 1.105, 50% 1.539, 10% 2.532",
  ]
}

test "GULF never has a k" with refractivity {
  expect reports("GULF") == [
    "Dec-Feb: 0 used, 0 left out as ducting; no k",
    "Mar-May: 0 used, 0 left out as ducting; no k",
    "Jun-Aug: 0 used, 3 left out as ducting; no k",
    "Sep-Nov: 0 used, 0 left out as ducting; no k",
  ]
}

test "UPLAND has the textbook k-factors" {
  profiles =
    refractivity.fake_archive().get("UPLAND") else panic("the fake archive has that station")
  expect Season.all.flat_map(season => refractivity.summarize(profiles, season).k_factors)
    == [0.666, 1, 1.333, 2]
}

test "the archive can be put in a tool's own folder"
    with Fs, Disk, FileInfo, FileControl = refractivity.fake_disk("data/soundings") {
  expect refractivity.read_archive(grants.readable("data/soundings")).keys()
    == ["COAST", "GULF", "UPLAND"]
}

test "a test can add a station with any gradient" (gradient: Gradient)
    with Fs, Disk, FileInfo, FileControl = system.FakeDisk.new() {
  profile = Profile { time: Moment.epoch(), gradient }
  Fs.write_file("mine.csv", refractivity.fake_csv("Cape, North", [profile]))
  expect refractivity.read_archive(refractivity.fake_folder().readable)
    == Map.of_pairs([("Cape, North", [profile].list())])
}
