# refractivity

Turns an archive of soundings into effective earth k-factors, for checking the clearance of microwave links. Each profile's refractivity gradient G over its lowest kilometer gives k = 157 / (157 + G). At -157 N-units per km or beyond, the air traps the beam, and the profile is reported as ducting instead.

## Using it
Run `stet add PATH/TO/THIS/FOLDER radio/refractivity`, and put `may use files.read` under its entry in package.stet. It needs no other grant.

```stet
import grants
import radio/refractivity { Season }

fn main() {
  for station, profiles in refractivity.read_archive(grants.readable("soundings")) {
    for season in Season.all {
      Console.print("{station} {refractivity.summarize(profiles, season)}")
    }
  }
}
```

It prints lines like this one:

    COAST Jun-Aug: 100 used, 12 left out as ducting; k at 99.9% 1.145, 99% 1.154, 90% 1.236, 50% 1.804, 10% 3.340

| Call | What it gives |
|-|-|
| `read_archive(folder)` | Each station's profiles. It fails, and says where, if any file, link or sounding can't be used. |
| `read_archive_lossy(folder)` | The same, but it skips and lists the soundings that have no gradient. |
| `profile.bending()` | `:k(k)` or `:ducting`. A k is an exact decimal, and `F64(k)` makes it a float. |
| `summarize(profiles, season)` | A report with the season's `k_factors` and its `ducting_count`. |
| `report.percentiles()` | The k that's reached in 99.9%, 99%, 90%, 50% and 10% of the non-ducting profiles, or none if there aren't any. |
| `report.k_exceeded(99.5)` | The same, for any share. |
| `gradient_of(levels)`, `bending_of(gradient)` | The two steps, for data that isn't in an archive. |

A percentile is always a k that was observed. So with fewer than 1,000 profiles, the one at 99.9% is just the lowest.

demo/main.stet is a small planning tool:

    stet build demo/main.stet -o tmp/demo
    tmp/demo demo/soundings

## The archive
Every .csv file in the folder and below it is read, apart from those with hidden names. Links to files are followed as long as they stay inside it. A link to a folder fails the read, even a lossy one, unless its name is hidden. The folder that you grant may itself be reached by a link.

A file, or a link to one, whose name ends in `.csv.gz`, `.csv.bz2`, `.csv.xz`, `.csv.zst` or `.csv.zip`, in any case, fails either read too. Replace it with the unpacked file. Hidden names and all other endings, such as `.tar.gz`, are passed over.

Each row is one level, and the rows with the same station and time are one sounding, in any order and in any files. Other columns are ignored.

```csv
station,time,height_m,refractivity
HARBOR,2025-01-10T00:00:00Z,12,318.4
HARBOR,2025-01-10T00:00:00Z,760,290.1
HARBOR,2025-01-10T00:00:00Z,1450,263.0
```

Heights are from -500 to 60,000 m and refractivities from 0 to 600 N-units, so a blank or a mark such as -9999 is refused. A mark that's in range isn't, so leave out a level that has no value. Numbers are read to the nearest thousandth.

The last line needn't end with a line break, so **a file that's cut off inside its last number can't be detected.** If 360 is cut to 36, it's read as 36, and that sounding may be called ducting.

A sounding is measured from its own lowest level. It has no gradient if:
- It doesn't reach a kilometer above that level.
- It has two refractivities at that level, or at a nearest one to the top of the kilometer.
- The top of the kilometer falls between two levels that are more than 2,000 m apart. A level exactly at the top leaves no gap, and gaps elsewhere don't matter.
- It starts more than 100 m above or below its station's ground. That's the median of the lowest heights of all the station's soundings in the archive, usable or not. With an even number, it's the lower of the middle two.

The last rule can't help a station whose soundings mostly start too high: those count, and the good ones are refused. And a station that has moved far up or down needs a second name. `gradient_of` knows of no station, so it applies only the other three.

The levels are held in memory during a read. An archive of 770 MB, with 438,000 soundings, took 2.4 s and 540 MB.

## Testing a planning tool
A test that says `with refractivity` gets a fake archive of three stations, which refractivity.fakes describes.

```stet
import radio/refractivity

test "summer on the coast has ducts" with refractivity {
  archive = refractivity.read_archive(refractivity.fake_folder().readable)
  coast = archive.get("COAST") else panic("the fake archive has that station")
  report = refractivity.summarize(coast, :jun_to_aug)
  expect report.ducting_count == 12 and report.k_exceeded(99.9) == 1.145
}
```

`fake_disk("soundings")` has the archive in a folder that your tool names, `fake_archive()` gives the profiles with no disk, and `fake_csv(station, profiles)` makes a file for a station of your own.

## What's proved
From a file's rows to an archive:
- A read that succeeds has gone through every row of every file that it found, and none was bad. A sounding has just the levels of the rows with its station and time.
- In a lossy read, each sounding that was read becomes exactly one profile, with its own time and the gradient of its own levels, or else exactly one skipped entry, with the reason. Nothing else is reported. Stations are in order of name, and profiles in order of time.
- A station's ground is the lower median of all its soundings' lowest heights. No profile comes from a sounding that starts more than 100 m from it, and any other is skipped only if its own levels are refused.
- Once the files are read, a lossy read fails only if they had no soundings. `read_archive` gives the same archive if nothing was skipped, and otherwise fails with the first sounding that was.

From a sounding to a k:
- The gradient of a list of levels is the exact change over its lowest kilometer, interpolated and rounded up to three places. The order of the levels doesn't change it, and nor do repeats.
- Levels are refused exactly when they span less than a kilometer, disagree at the lowest level or at a nearest level to the top of the kilometer, or have that top in a gap of more than 2,000 m. The reason is the first of those that applies.
- A profile is ducting exactly when its gradient is at or past the threshold. Any other has a positive, finite k, which is the formula's, rounded down to three places. Less bending never gives a larger k.
- Those two roundings together never hide a duct, report one that isn't there, or give a k above the exact one for those levels.

From profiles to a report:
- A report has the k of each of the season's non-ducting profiles and no others, and counts exactly its ducting ones. The four seasons' counts add up to the number of profiles.
- A percentile is the highest of those k-factors that the given share of them reach, and there is one unless there are no k-factors.

The proofs start from the list of files that was found, and from the station, time and level that each row was read as. They end at a report's numbers, and rely on Stet's libraries, as for the month that a time is in.

## What's checked or only tested
The compiler checks that the package reaches files only by listing and reading through the handle that it's given. That handle checks on every call that a name or a link stays inside the folder, which is tested on a real disk too.

These are only tested:
- **Finding the files,** with hidden names, links, hard-linked copies, and a disk that fails. That includes refusing compressed files and links to folders. Generated names and layouts of links are compared with a plain model.
- **Reading a row:** splitting the CSV text, finding its columns, and each cell's form, limits and rounding. So it's only tested that a good file is accepted, and that a bad one's line and column are named.
- **The season of a time outside the years 0 to 9999,** which no archive can hold.
- **The printed text and the fake archive.**
