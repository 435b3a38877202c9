# refractivity

Turns an archive of soundings into effective earth k-factors, for checking the clearance of microwave links. Each profile's refractivity gradient G over its lowest kilometer gives k = 157 / (157 + G). At -157 N-units per km or beyond, the air traps the beam, and the profile is reported as ducting instead.

## Using it
Run `stet add PATH/TO/THIS/FOLDER radio/refractivity`, and put `may use files.read` under its entry in package.stet. It needs no other grant.

```stet
import grants
import radio/refractivity { Season }

fn main() {
  for station, profiles in refractivity.read_archive(grants.readable("soundings")) {
    for season in Season.all {
      Console.print("{station} {refractivity.summarize(profiles, season)}")
    }
  }
}
```

It prints lines like this one:

    COAST Jun-Aug: 100 used, 12 left out as ducting; k at 99.9% 1.145, 99% 1.154, 90% 1.236, 50% 1.804, 10% 3.340

| Call | What it gives |
|-|-|
| `read_archive(folder)` | Each station's profiles. It fails, and says where, if any file or sounding can't be used. |
| `read_archive_lossy(folder)` | The same, but it skips and lists the soundings that have no gradient. |
| `profile.bending()` | `:k(k)` or `:ducting`. A k is an exact decimal, and `F64(k)` makes it a float. |
| `summarize(profiles, season)` | A report with the season's `k_factors` and its `ducting_count`. |
| `report.percentiles()` | The k that's reached in 99.9%, 99%, 90%, 50% and 10% of the non-ducting profiles, or none if there aren't any. |
| `report.k_exceeded(99.5)` | The same, for any share. |
| `gradient_of(levels)`, `bending_of(gradient)` | The two steps, for data that isn't in an archive. |

A percentile is always a k that was observed. So with fewer than 1,000 profiles, the one at 99.9% is just the lowest.

demo/main.stet is a small planning tool:

    stet build demo/main.stet -o tmp/demo
    tmp/demo demo/soundings

## The archive
Every .csv file in the folder and below it is read. Each row is one level, and the rows with the same station and time are one sounding, in any order and in any files. Other columns are ignored.

```csv
station,time,height_m,refractivity
HARBOR,2025-01-10T00:00:00Z,12,318.4
HARBOR,2025-01-10T00:00:00Z,760,290.1
HARBOR,2025-01-10T00:00:00Z,1450,263.0
```

A sounding's lowest level is taken as the ground, and it has to reach a kilometer above that. Heights are from -500 to 60,000 m and refractivities from 0 to 600 N-units, so a blank or a mark such as -9999 is refused. Leave out a level that has no value. Numbers are read to the nearest thousandth.

The levels are held in memory during a read. An archive of 770 MB, with 438,000 soundings, took 2.4 s and 540 MB.

## Testing a planning tool
A test that says `with refractivity` gets a fake archive of three stations, which refractivity.fakes describes.

```stet
import radio/refractivity

test "summer on the coast has ducts" with refractivity {
  archive = refractivity.read_archive(refractivity.fake_folder().readable)
  coast = archive.get("COAST") else panic("the fake archive has that station")
  report = refractivity.summarize(coast, :jun_to_aug)
  expect report.ducting_count == 12 and report.k_exceeded(99.9) == 1.145
}
```

`fake_disk("soundings")` has the archive in a folder that your tool names, `fake_archive()` gives the profiles with no disk, and `fake_csv(station, profiles)` makes a file for a station of your own.

## What's proved
- A profile is ducting exactly when its gradient is at or past the threshold. Any other has a positive, finite k, which is the formula's, rounded down to three places. Less bending never gives a larger k.
- The gradient of a list of levels is the exact change over its lowest kilometer, interpolated and rounded up to three places. So that rounding never carries it across the threshold, or raises k. Levels are refused only if they span less than a kilometer, or disagree at one height.
- A report has the k of each of the season's non-ducting profiles and no others, and counts exactly its ducting ones.
- A percentile is the highest of those k-factors that the given share of them reach, and there is one unless there are no k-factors.

The compiler checks that the package reaches files only by listing and reading through the handle that it's given. That handle checks on every call that a name or a link stays inside the folder, which is tested on a real disk too.

Finding the files, parsing them and gathering their rows into soundings are only tested, as are the printed text and the fake archive.
