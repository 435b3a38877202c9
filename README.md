# refractivity

Turns an archive of soundings into effective earth k-factors, for checking the clearance of microwave links. Each profile's refractivity gradient G over its lowest kilometer gives k = 157 / (157 + G). At -157 N-units per km or beyond, the air traps the beam, and the profile is reported as ducting instead.

## Using it
Run `stet add PATH/TO/THIS/FOLDER radio/refractivity`, and put `may use files.read` under its entry in package.stet. It needs no other grant.

```stet
import grants
import radio/refractivity { Season }

fn main() {
  for station, profiles in refractivity.read_archive(grants.readable("soundings")) {
    for season in Season.all {
      Console.print("{station} {refractivity.summarize(profiles, season)}")
    }
  }
}
```

It prints lines like this one:

    COAST Jun-Aug: 100 used, 12 left out as ducting; k at 99.9% 1.145, 99% 1.154, 90% 1.236, 50% 1.804, 10% 3.340

| Call | What it gives |
|-|-|
| `read_archive(folder)` | Each station's profiles. It fails, and says where, if any file, link or sounding can't be used. |
| `read_archive_lossy(folder)` | The same, but it skips and lists the soundings that have no gradient. |
| `read_archive(folder, renames)`, `read_archive_lossy(folder, renames)` | The same, with each station's [old names](#old-names) reported under its current one. |
| `profile.bending()` | `:k(k)` or `:ducting`. A k is an exact decimal, and `F64(k)` makes it a float. |
| `summarize(profiles, season)` | A report with the season's `k_factors` and its `ducting_count`. |
| `report.percentiles()` | The k that's reached in 99.9%, 99%, 90%, 50% and 10% of the non-ducting profiles, or none if there aren't any. |
| `report.k_exceeded(99.5)` | The same, for any share. |
| `gradient_of(levels)`, `bending_of(gradient)` | The two steps, for data that isn't in an archive. |
| `refractivity_of(reading)` | The N of one reading of pressure, temperature, and dew point or humidity. |

The message of a failure or a skipped sounding is one line, with any control character in a name shown as an escape, such as `\x1b`. The names in the data stay as they are, so if you don't trust the files, print a station as the demo does.

A percentile is always a k that was observed. So with fewer than 1,000 profiles, the one at 99.9% is just the lowest.

demo/main.stet is a small planning tool:

    stet build demo/main.stet -o tmp/demo
    tmp/demo demo/soundings

## The archive
Every .csv file in the folder and below it is read, apart from those with hidden names. Links to files are followed as long as they stay inside it. A link to a folder fails the read, even a lossy one, unless its name is hidden. The folder that you grant may itself be reached by a link.

A file, or a link to one, whose name ends in `.csv.gz`, `.csv.bz2`, `.csv.xz`, `.csv.zst` or `.csv.zip`, in any case, fails either read too. Replace it with the unpacked file. Hidden names and all other endings, such as `.tar.gz`, are passed over.

Each complete row is one level, and the rows with the same station and time are one sounding, in any order and in any files. But it can matter which file a row is in, if [a launch is in the archive twice](#a-launch-thats-in-the-archive-twice). Other columns are ignored.

```csv
station,time,height_m,refractivity
HARBOR,2025-01-10T00:00:00Z,12,318.4
HARBOR,2025-01-10T00:00:00Z,760,290.1
HARBOR,2025-01-10T00:00:00Z,1450,263.0
```

Heights are from -500 to 60,000 m and refractivities from 0 to 600 N-units, so a mark such as -9999 is refused. A mark that's in range isn't, so leave the cell blank where there's no value. Numbers are read to the nearest thousandth.

**Each row has to be on one line.** A line break inside a quoted cell, in any column, fails both reads. So a note can't have several lines, since that can't be told from two ditto marks with soundings between them.

The last line needn't end with a line break, so **a file that's cut off inside its last number can't be detected.** If 360 is cut to 36, it's read as 36, and that sounding may be called ducting. If the whole number is cut off, it's read as a blank.

The levels are held in memory during a read, and so is the text of one file. An archive of 545 MB, with 437,000 soundings, took 3 s and 320 MB. One weather file of 810 MB, with 17 million rows, took 6 s and 1.1 GB.

### Updates during a read
Either read gives what it would for the archive as it stood at one moment, or else fails with `:changed`, and says that the archive changed during the read. Then read it again. A change to something that's passed over, such as a hidden file or a log, doesn't fail it.

To tell, a read lists the folder again when it's done, and compares each CSV file's name, size, modification time and identity. A file behind a link is read a second time. **These changes can't always be noticed:**
- A file that's rewritten in place, and keeps its size and its modification time. That happens if the writer puts the time back, as `cp -p` does, writes through a memory mapping, or writes again within a tick of the disk's clock. A tick is a few milliseconds, or 2 s on FAT.
- A change that's undone before the read ends, such as a link that's switched and then switched back.
- A file that keeps moving, and is missed every time that the folder is listed. While the folders' own times keep changing, a read lists it up to 20 more times.
- A change that a network disk's cache hides.

A file that's half written for the whole of a read is taken as it is. So write each one under a hidden name, and rename it into place.

### Weather files
A file with no `refractivity` column may have these instead. It needs the first two, and one or both of the others.

| Column | From | To |
|-|-|-|
| `pressure_hpa` | 0.1 | 1100 |
| `temperature_c` | -120 | 60 |
| `dewpoint_c` | -150 | 60 |
| `humidity_pct` | 0 | 110 |

A file that has a `refractivity` column uses only that, and ignores these. Both kinds of file may share an archive, and a sounding.

```csv
station,time,height_m,pressure_hpa,temperature_c,dewpoint_c
HILLS,2025-01-01T00:00:00Z,790,925,,
HILLS,2025-01-01T00:00:00Z,1611,838,20,2
HILLS,2025-01-01T00:00:00Z,,800,17,0
HILLS,2025-01-01T00:00:00Z,2300,773,14,-1
HILLS,2025-01-01T00:00:00Z,3140,700,7,-5
HILLS,2025-01-01T00:00:00Z,20700,50,-60,
HILLS,2025-01-02T00:00:00Z,1611,840,18,
```

Save that as tmp/weather/hills.csv, and `tmp/demo tmp/weather` prints:

```text
skipped: the sounding from HILLS at 2025-01-02T00:00:00.000Z has no gradient: it has no complete level
HILLS
  Dec-Feb: 1 used, 0 left out as ducting; k at 99.9% 1.194, 99% 1.194, 90% 1.194, 50% 1.194, 10% 1.194
    bulge over 40 km: 26.3 m at 50%, 26.3 m at 99.9%
  Mar-May: 0 used, 0 left out as ducting; no k
  Jun-Aug: 0 used, 0 left out as ducting; no k
  Sep-Nov: 0 used, 0 left out as ducting; no k
```

The formula is that of Recommendation ITU-R P.453, always over water. P is the pressure, t the temperature, and T = t + 273.15.

    s(x) = (1 + 0.0001 (7.2 + P (0.032 + 0.0000059 x²))) × 6.1121 × exp((18.678 - x / 234.5) x / (x + 257.14))
    e = s(dew point), or else s(t) × humidity / 100
    N = 77.6 P / T - 5.6 e / T + 375000 e / T²

A row that has both uses the dew point. N is rounded to the nearest thousandth, and is then a level like any other. A dew point more than 1 °C above its row's temperature fails both reads, and so does a complete row whose N is outside 0 to 600.

`refractivity_of` gives the same N for one reading, and fails with a `BadReading` in those two cases:

```stet
reading = refractivity.Reading { pressure_hpa: 1013.25, temperature_c: 15, moisture: :humidity_pct(50) }
expect refractivity.refractivity_of(reading) == 311.370
```

For a dew point, write `:dewpoint_c(10)`. The table's limits are those of the types `Pressure`, `Temperature`, `DewPoint` and `Humidity`, so a value outside them panics. Check one that comes from outside with `Pressure.of(x)` and the like, which give none.

### Blanks
In either kind of file, a cell that's empty or only spaces is a missing value. A row gives no level if it lacks its height, or anything that its N needs. **A row with no height is passed over, and not placed by its pressure.** Such rows play no part in conflicts, gaps, or where a sounding starts, but their sounding still exists.

A blank station or time fails both reads. So does anything but a blank or a number within its limits in a column that the file uses, even in a row that would give no level.

### A launch that's in the archive twice
A *record* is a sounding's rows that are in one file under one name. It's *whole* if it has a gradient by itself, and starts within 100 m of its station's ground.

A sounding with two or more whole records takes the highest of their own gradients, which is the lowest k. If one of them is ducting and another isn't, it has no gradient.

**With fewer than two whole records, all of a sounding's rows are measured together.** That lets a sounding be split between files. But if a partial record disagrees with the rest, or two accounts of a launch are in one file under one name, their levels are mixed. That can give a k that neither has, or hide a duct. A conflict is found only where both have a level at the very same height.

### Soundings with no gradient
A sounding is measured from its own lowest level. It has no gradient if its whole records disagree about ducting, or if any of these is true of all its rows together:
- It has no complete level.
- It doesn't reach a kilometer above its lowest level.
- It has two refractivities at that level, or at a nearest one to the top of the kilometer.
- The top of the kilometer falls between two levels that are more than 2,000 m apart. A level exactly at the top leaves no gap, and gaps elsewhere don't matter.
- It starts more than 100 m above or below its station's ground. That's the median of the lowest heights of all the station's soundings in the archive that have a level, usable or not. With an even number, it's the lower of the middle two.

The last rule can't help a station whose soundings mostly start too high: those count, and the good ones are refused. And a station that has moved far up or down needs a second name, which isn't paired with its first in a list of old names. `gradient_of` knows of no station, so it applies only the three rules before that one, and calls an empty list too shallow.

### Old names
If a station has been renamed, give either read a list of pairs. Each is an old name, and then that station's current name.

```stet
import grants
import radio/refractivity

const renames: List<(Text, Text)> = [("KJAX", "72206"), ("JAX", "72206")]

fn main() {
  for station, profiles in refractivity.read_archive(grants.readable("soundings"), renames) {
    Console.print("{station} {refractivity.summarize(profiles, :dec_to_feb)}")
  }
}
```

A row with an old name goes under the current one. So 72206 gets the profiles of all three names, in order of time, and their soundings with no gradient are reported under 72206 too. A season's counts are those of the names added together, except in two cases:
- **A sounding that's under two of the names counts once.** Each name has a [record](#a-launch-thats-in-the-archive-twice) of it, as two files would.
- **The station has one ground,** from the soundings of all its names. So if it moved more than 100 m up or down when it was renamed, the soundings from one site have no gradient.

Case matters in a name, and spaces around it don't. A current name needn't be in any file. A pair whose old name is in no file does nothing, and one that's repeated counts once.

Either read fails with `:bad_rename`, before it looks in the folder, if a name is blank, an old name has two different current names, or a name is both an old one and a current one. So for a station that was renamed twice, pair each old name with the latest.

## Testing a planning tool
A test that says `with refractivity` gets a fake archive of three stations, which refractivity.fakes describes.

```stet
import radio/refractivity

test "summer on the coast has ducts" with refractivity {
  archive = refractivity.read_archive(refractivity.fake_folder().readable)
  coast = archive.get("COAST") else panic("the fake archive has that station")
  report = refractivity.summarize(coast, :jun_to_aug)
  expect report.ducting_count == 12 and report.k_exceeded(99.9) == 1.145
}
```

`fake_disk("soundings")` has the archive in a folder that your tool names, `fake_archive()` gives the profiles with no disk, and `fake_csv(station, profiles)` makes a file for a station of your own.

## What's proved
The proofs start once the files have been found and each cell has been read as a name, a time, a number or a blank. They end at a report's numbers. The steps before and after are [only tested](#whats-checked-or-only-tested). The proofs also rely on Stet's libraries, as for the month that a time is in.

From a row's cells to a level:
- A row is accepted only if its cells for height and N each hold a blank or a valid number. It gives a level exactly when it has a height and all that its N needs.
- That level has the row's own height and N. In a weather file, N is what `refractivity_of` gives for the row's pressure, temperature and dew point, or its humidity if the dew point is blank.
- `refractivity_of` refuses a reading exactly when its dew point is more than 1 °C above its temperature, or its N comes out below 0 or above 600. The formula for N is only tested.

From a list of old names to a row's station:
- A list is refused exactly when a name is blank, an old name has two different current names, or a name is both old and current. The failure names one of the list's faults, and the folder isn't read.
- A row goes under its station's current name. A name that the list doesn't mention keeps its own rows, and gets no others.
- An old name is never a station in the result, or the station of a skipped sounding.

From the rows to an archive, where a station includes its old names:
- A read succeeds only if it has gone through every row of every file that it found, and none was bad.
- There's one sounding for each station and time that's in a row, even a row that gave no level, and there are no others. A sounding has the levels of all its rows, and no others.
- Each of a sounding's records has the levels of its rows in one file under one name, and no record is left out. It's only tested that each is counted just once.
- In a lossy read, each sounding becomes either one profile or one skipped entry, and nothing else is reported. A profile has its sounding's time and gradient.
- A sounding is skipped exactly when it has no complete level, its levels are refused as below, it starts more than 100 m from its station's ground, or one of its whole records is ducting and another isn't. Its entry gives the first of those reasons that applies.
- Any other sounding has the highest gradient of its whole records, if it has two or more, and otherwise that of all its levels together. So with two or more, it never has a k above any of theirs, and never has a k if one of them is ducting.
- A station's ground is the median height at which its soundings start, or the lower of the middle two. Soundings with no level are left out of that.
- Stations are in order of name, and profiles in order of time.
- Once the files are read, a lossy read fails only if they had no soundings. `read_archive` gives the same archive if nothing was skipped, and otherwise fails with the first skipped sounding.

From levels to a k:
- The gradient is the exact change in N over the lowest kilometer, interpolated and rounded up to three places. The order of the levels doesn't change it, and nor do repeats.
- Levels are refused exactly when they span less than a kilometer, have two refractivities at the lowest level or at a nearest one to the top of the kilometer, or have that top in a gap of more than 2,000 m. The reason is the first of those that applies.
- A profile is ducting exactly when its gradient is -157 or steeper. Any other has a positive, finite k, which is the formula's, rounded down to three places. Less bending never gives a larger k.
- Rounding the gradient and then k never hides a duct, reports one that isn't there, or gives a k above the exact one for those levels.

From profiles to a report:
- A season's report has the k of each of its non-ducting profiles and no others, and counts exactly its ducting ones. The four seasons' counts add up to the number of profiles.
- A percentile is the highest k that at least the given share of the season's non-ducting profiles reach. There's always one, unless the season has no such profiles.

## What's checked or only tested
The compiler checks that the package reaches files only by listing them, looking up their details and reading them, through the handle that it's given. That handle checks on every call that a name or a link stays inside the folder, which is tested on a real disk too.

These are only tested:
- **Finding the files,** with hidden names, links, hard-linked copies, and a disk that fails. That includes refusing compressed files and links to folders. Generated names and layouts of links are compared with a plain model.
- **Noticing an update during a read.** Generated updates are made at any point in a read, which is then compared with an undisturbed read after each step. It's proved only that a read never succeeds without making that check after its last file.
- **Reading a row:** splitting the CSV text, finding its columns, and each cell's form, limits and rounding. So it's only tested that a good file is accepted, that a quoted cell can't swallow the lines after it, that a cell of spaces is blank, that a dew point is checked in a row that gives no level, and that a bad file's line and column are named.
- **A read with a list of old names, next to one without.** Generated archives are compared with edited copies that have a file for each name, and with the names' records added together. A station that the list doesn't mention is compared with its report without the list.
- **The formula for N,** which is worked out in floats. Generated readings are compared with a plain version of it. A generated weather row, with every pattern of blanks, is also compared with a file that has its N.
- **The season of a time outside the years 0 to 9999,** which no archive can hold.
- **The printed text and the fake archive.** Generated failures of every kind are checked for control characters.
