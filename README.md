# refractivity

This Stet package helps the planner of a microwave link check that the beam clears hills and buildings. It reads a folder of soundings, which are the measurements of weather balloons, and reports how much the air at each station bends a beam in each season.

Air bends a beam because its refractivity, N, changes with height. Planners allow for that by drawing the beam straight, over an earth whose radius is **k** times the real one. In ordinary air, k is about 4/3. A lower k makes the earth bulge further into the path, so the link needs more clearance. The package finds the gradient G, which is the change in N over a sounding's lowest kilometer, and then k = 157 / (157 + G).

If G is -157 or steeper, the beam curves at least as much as the earth does, and the air traps it. That's called **ducting**, and no k describes it. So the package counts those soundings separately, and leaves them out of a season's percentiles.

## Getting a season's report
Run these commands in this package's folder. They start a project in a temporary folder, add the package to it, and let the package read the files that you hand it. It needs no other grant. Adding it can take a minute the first time.

```sh
package=$PWD
cd "$(mktemp -d)"
mkdir src soundings
head -n 1 "$package/package.stet" >package.stet
stet add "$package" radio/refractivity
echo "  may use files.read" >>package.stet
```

Save these four soundings as soundings/harbor.csv. Each row gives the refractivity at one height.

```csv
station,time,height_m,refractivity
HARBOR,2025-07-01T00:00:00Z,10,320
HARBOR,2025-07-01T00:00:00Z,1010,280
HARBOR,2025-07-02T00:00:00Z,10,350
HARBOR,2025-07-02T00:00:00Z,1010,270
HARBOR,2025-07-03T00:00:00Z,10,300
HARBOR,2025-07-03T00:00:00Z,1010,320
HARBOR,2025-07-04T00:00:00Z,10,400
HARBOR,2025-07-04T00:00:00Z,1010,240
```

Save this program as src/main.stet.

```stet
import grants
import radio/refractivity

fn main() {
  for station, profiles in refractivity.read_archive(grants.readable("soundings")) {
    Console.print("{station} {refractivity.summarize(profiles, :jun_to_aug)}")
  }
}
```

Then `stet run` prints the report for June to August.

```text
HARBOR Jun-Aug: 3 used, 1 left out as ducting; k at 99.9% 0.887, 99% 0.887, 90% 0.887, 50% 1.341, 10% 2.038
```

The last sounding is ducting. At least 99.9% of the others have a k of 0.887 or more, and at least half have 1.341 or more. Clearance is usually checked at those two values.

## What's proved, and what's only tested
The proofs start once the files have been found and each cell has been read as a name, a time, a number or a blank. They end at a report's numbers, and rely on Stet's libraries. These are proved:
- A sounding is ducting exactly when its gradient is -157 or steeper. Any other gradient has the formula's k, which is positive and finite.
- A gradient is interpolated exactly, and rounding never hides a duct, invents one or raises k.
- A read that succeeds has gone through every row of every file that it found. Each level has its own row's height and N, and a blank is never taken for a number.
- Each station and time in those rows becomes exactly one profile or one skipped sounding, under the station's current name. It's measured or skipped by the rules below for [a launch that's there twice](#a-launch-thats-in-the-archive-twice) and for [soundings with no gradient](#soundings-with-no-gradient).
- A list of old names is refused exactly when it has one of [its three faults](#old-names).
- A season's report has the k of each of its non-ducting profiles and no others, and counts exactly its ducting ones. Each percentile is the highest k that at least its share of the non-ducting ones reach.

The compiler checks that the package only reads, and only through the handle that you give it. The handle checks on every call that a name or a link stays inside the folder.

These are only tested: finding the files, noticing an update during a read, splitting the CSV text and finding its columns, each cell's form, limits and rounding, the formula for N from weather readings, that no record is counted twice, that a list of old names changes no other station's report, the seasons of years outside 0 to 9999, the printed text, and the fake archive.

## What can give a wrong k unnoticed
Each of these can give a wrong answer in a read that succeeds.

In the method:
- **A trapping layer inside the kilometer needn't show as ducting,** since only the change over the whole kilometer counts.
- **Missing levels can hide a duct.** The top of the kilometer is interpolated across as much as 2,000 m. And if the surface row has a blank, the sounding is measured from its next level, which may be 100 m up.
- **If most of a station's soundings start too high,** they set its ground. So those count, and the good ones are refused.

In the files:
- **Rows from a balloon's descent count as levels.** If it lands below where it rose, the kilometer starts there.
- **A wrong unit that's in range is taken as it is,** such as a humidity of 0.9 for 90%.
- **A mark for a missing value is taken for a number if it's in range,** such as a dew point of -99.9. Leave the cell blank.
- **A file that's cut off can't always be detected,** since its last line needn't end with a line break. If 280 is cut to 28, it's read as 28. If the whole number is cut off, it's a blank, and a cut between rows just leaves fewer levels.
- **A launch that two files time differently counts twice,** as with 00:00 in one and 23:02 the day before in the other.
- **Two accounts of a launch have their levels mixed** if one is only partial, or both are in one file under one name. That can give a k that neither has, or hide a duct.
- **Names have to have the very same characters.** If Zürich is spelled with ü and also with u and a separate accent, it's two stations, and a pair in the list of old names matches only one.

In the folder:
- **With `grants.readable_files`, a name that matches nothing is passed over.**
- **A packed file such as 2024.zip or 2024.tar.gz is passed over,** since its ending isn't one that [fails the read](#the-archive).
- **A file that's half written for the whole of a read is taken as it is.** Write each one under a hidden name, and rename it into place.
- **Some [updates during a read](#updates-during-a-read) can't be noticed:**
  - A file that's rewritten in place, and keeps its size and its modification time. That happens with `cp -p`, a memory mapping, or a second write within a tick of the disk's clock, which is 2 s on FAT.
  - A change that's undone before the read ends, or that a network disk's cache hides.
  - A file that keeps moving, and is missed every time that the folder is listed.

## The calls
| Call | What it gives |
|-|-|
| `read_archive(folder)` | Each station's *profiles*, which are its soundings' times and gradients. It fails, and says where, if any file, link or sounding can't be used. |
| `read_archive_lossy(folder)` | The same, but it skips and lists the soundings that have no gradient. |
| `read_archive(folder, renames)`, `read_archive_lossy(folder, renames)` | The same, with each station's [old names](#old-names) reported under its current one. |
| `profile.bending()` | `:k(k)` or `:ducting`. A k is an exact decimal, and `F64(k)` makes it a float. |
| `summarize(profiles, season)` | A report with the season's `k_factors` and its `ducting_count`. |
| `report.percentiles()` | The k that's reached in 99.9%, 99%, 90%, 50% and 10% of the non-ducting profiles, or none if there aren't any. |
| `report.k_exceeded(99.5)` | The same, for any share. |
| `gradient_of(levels)`, `bending_of(gradient)` | The two steps, for data that isn't in an archive. A gradient is rounded up to three places, and a k down. |
| `refractivity_of(reading)` | The N of one [weather reading](#weather-files). |

The seasons are `:dec_to_feb`, `:mar_to_may`, `:jun_to_aug` and `:sep_to_nov`, which `refractivity.Season.all` lists. They go by the date in UTC, with all years pooled. A percentile is always a k that was observed, so with fewer than 1,000 profiles, the one at 99.9% is just the lowest.

A message is one line, with any control character in a name shown as an escape, such as `\x1b`. The names in the data stay as they are. So if you don't trust the files, print a station as demo/main.stet does. That's a small planning tool, which you can try in this package's folder:

    stet build demo/main.stet -o tmp/demo
    tmp/demo demo/soundings

## The archive
Every .csv file in the folder and below it is read. Hidden files and folders, whose names start with a dot, are passed over. Links to files are followed as long as they stay inside the folder, which may itself be reached by a link. Both reads fail on a link to a folder, and on a file whose name ends in `.csv.gz`, `.csv.bz2`, `.csv.xz`, `.csv.zst` or `.csv.zip`, in any case.

A file needs the four columns of the first example, or those of a [weather file](#weather-files), and others are ignored. Each row is one level, and the rows with the same station and time are one sounding, in any order and in any files. A time is in RFC 3339 form, with a `Z` or an offset. Heights are from -500 to 60,000 m and refractivities from 0 to 600, and numbers are read to the nearest thousandth.

A cell that's empty or only spaces is a missing value. A row gives no level if it lacks its height, or anything that its N needs, but its sounding still exists. Both reads fail on a blank station or time, and on any other value that's malformed or out of range, such as -9999, even in a row that gives no level. They also fail on a line break inside a quoted cell, in any column, since that can't be told from two ditto marks with soundings between them.

The levels are held in memory during a read, and so is the text of one file. An archive of 515 MB, with 437,000 soundings, took 2 s and 350 MB.

### Weather files
A file with no `refractivity` column may have these instead. It needs the first two, and one or both of the others. A file that has a `refractivity` column ignores them. Both kinds of file may share an archive, and a sounding.

| Column | From | To |
|-|-|-|
| `pressure_hpa` | 0.1 | 1100 |
| `temperature_c` | -120 | 60 |
| `dewpoint_c` | -150 | 60 |
| `humidity_pct` | 0 | 110 |

```csv
station,time,height_m,pressure_hpa,temperature_c,dewpoint_c
HILLS,2025-01-01T00:00:00Z,790,925,,
HILLS,2025-01-01T00:00:00Z,1611,838,20,2
HILLS,2025-01-01T00:00:00Z,,800,17,0
HILLS,2025-01-01T00:00:00Z,2300,773,14,-1
HILLS,2025-01-01T00:00:00Z,3140,700,7,-5
HILLS,2025-01-01T00:00:00Z,20700,50,-60,
HILLS,2025-01-02T00:00:00Z,1611,840,18,
```

Save that as tmp/weather/hills.csv, and `tmp/demo tmp/weather` prints:

```text
skipped: the sounding from HILLS at 2025-01-02T00:00:00.000Z has no gradient: it has no complete level
HILLS
  Dec-Feb: 1 used, 0 left out as ducting; k at 99.9% 1.194, 99% 1.194, 90% 1.194, 50% 1.194, 10% 1.194
    bulge over 40 km: 26.3 m at 50%, 26.3 m at 99.9%
  Mar-May: 0 used, 0 left out as ducting; no k
  Jun-Aug: 0 used, 0 left out as ducting; no k
  Sep-Nov: 0 used, 0 left out as ducting; no k
```

N comes from Recommendation ITU-R P.453, always over water, and is rounded to the nearest thousandth. P is the pressure, t the temperature, and T = t + 273.15.

    s(x) = (1 + 0.0001 (7.2 + P (0.032 + 0.0000059 x²))) × 6.1121 × exp((18.678 - x / 234.5) x / (x + 257.14))
    e = s(dew point), or else s(t) × humidity / 100
    N = 77.6 P / T - 5.6 e / T + 375000 e / T²

A row that has both uses the dew point. A dew point more than 1 °C above its row's temperature fails both reads, and so does a complete row whose N is outside 0 to 600. `refractivity_of` gives the same N for one reading, and fails with a `BadReading` in those two cases:

```stet
reading = refractivity.Reading { pressure_hpa: 1013.25, temperature_c: 15, moisture: :humidity_pct(50) }
expect refractivity.refractivity_of(reading) == 311.370
```

For a dew point, write `:dewpoint_c(10)`. A value outside the table's limits panics there, so check one first with `Pressure.of(x)`, or the same on `Temperature`, `DewPoint` or `Humidity`.

### Soundings with no gradient
A sounding is measured from its own lowest level. It has no gradient if any of these is true of all its rows together, and the first that applies is the reason given:
1. It has no complete level.
2. It doesn't reach a kilometer above its lowest level.
3. It has two different refractivities at that level, or at a nearest one to the top of the kilometer.
4. The top of the kilometer falls between two levels that are more than 2,000 m apart.
5. It starts more than 100 m above or below its station's *ground*. That's the median of the lowest heights of all the station's soundings that have a level, usable or not. With an even number, it's the lower of the middle two.
6. One of its whole records is ducting, and another isn't.

`gradient_of` knows of no station, so it applies only 2 to 4, and calls an empty list too shallow.

### A launch that's in the archive twice
A *record* is a sounding's rows that are in one file under one name. It's *whole* if it has a gradient by itself, and starts within 100 m of its station's ground. A sounding with two or more whole records takes the highest of their own gradients, which is the lowest k. With fewer, all its rows are measured together, which lets a sounding be split between files.

### Old names
If a station has been renamed, give either read a list of pairs. Each is an old name, and then that station's current name.

```stet
import grants
import radio/refractivity

const renames: List<(Text, Text)> = [("KJAX", "72206"), ("JAX", "72206")]

fn main() {
  for station, profiles in refractivity.read_archive(grants.readable("soundings"), renames) {
    Console.print("{station} {refractivity.summarize(profiles, :dec_to_feb)}")
  }
}
```

The soundings of all three names are then reported under 72206. One that's under two of the names counts once, with a record for each. The station has one ground, so if it moved more than 100 m up or down, the soundings from one site have no gradient. Give such a station two names, and don't pair them.

Either read fails with `:bad_rename` if a name is blank, an old name has two different current names, or a name is both an old one and a current one. So for a station that was renamed twice, pair each old name with the latest.

### Updates during a read
Either read gives what it would for the archive as it stood at one moment, or else fails with `:changed`. Then read it again. To tell, it lists the folder again when it's done, compares each CSV file's name, size, modification time and identity, and rereads each file that's behind a link. A change to something that's passed over, such as a hidden file or a log, doesn't fail it.

## Testing a planning tool
A test that says `with refractivity` gets a fake archive of three stations, which refractivity.fakes describes.

```stet
import radio/refractivity

test "summer on the coast has ducts" with refractivity {
  archive = refractivity.read_archive(refractivity.fake_folder().readable)
  coast = archive.get("COAST") else panic("the fake archive has that station")
  report = refractivity.summarize(coast, :jun_to_aug)
  expect report.ducting_count == 12 and report.k_exceeded(99.9) == 1.145
}
```

`fake_disk("soundings")` has the archive in a folder that your tool names, `fake_archive()` gives the profiles with no disk, and `fake_csv(station, profiles)` makes a file for a station of your own.

## Working on the package
AGENTS.md says where the code and each kind of test are, and NOTES.md has the rules that must always hold.
