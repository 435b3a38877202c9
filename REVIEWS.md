# Reviews
Each review describes the code as it was then. The two bugs below, and gap 9, have since been fixed.

## 2027-01-07, after the ticket on old names
One bug was found. "(10, 320)" below is a row's height and refractivity.

### What was tried
All of it went through a separate program that imports the package.
- 1,500 random archives, with both reads, next to an independent model in exact arithmetic. They had about 54,000 soundings, both kinds of file, blanks, old names, time offsets, many spellings of a number, and 1,750 gradients right on the threshold. Every gradient, k, count, percentile and kind of reason agreed. The model pools rows as NOTES.md says, so it couldn't find the bug below.
- About 130 odd inputs: numbers, times, encodings, joined and cut files, file names, links, pipes and bad lists of old names. None panicked or hung, and no link out of the folder was followed.
- A million soundings, tied, reversed or all skipped. Also a million stations, 50,000 old names for one station, 5 million levels in one sounding, and 50,000 files with a link to each. Each took under 4 s and about 400 MB at most.
- The fake archive, `fake_csv` read back, and shares of 0.001% and 100%.

### Bug: two names that disagree about a launch can give a k that neither has, with no warning
**Input.** `read_archive(folder, [("KJAX", "72206")])`, where both names have the same launch, at different heights, as when a station's elevation was revised along with its name:

```csv
station,time,height_m,refractivity
KJAX,2025-01-01T00:00:00Z,5,340
KJAX,2025-01-01T00:00:00Z,705,228
KJAX,2025-01-01T00:00:00Z,1405,116
72206,2025-01-01T00:00:00Z,10,350
72206,2025-01-01T00:00:00Z,1010,190
```

With no list, each name has a gradient of -160, and is ducting.

**The right answer.** A conflict, since README.md says of a sounding that's under two names, "If they disagree about it, that's a conflict". These two are about 10 N-units apart all the way up. Ducting would be defensible too, since both records say so, and the ticket adds an old name's profiles to the current one's. A k isn't.

**What it did.** The strict read succeeded, with one profile of -149.377 and **k = 20.595**. The duct is gone.

Ordinary air shows it too. KJAX with (5, 330), (705, 302) and (1405, 274), and 72206 with (10, 320) and (1010, 280), each give k = 1.341. With the list they give **k = 1.462**, which asks for less clearance than either record does, against rule 5 of NOTES.md.

Two files that use one name gave the same two answers. The rule in NOTES.md on two refractivities at one height doesn't forbid them, so the owner may have to say which rule wins.

### For the owner to decide
These gaps are named in README.md or NOTES.md. Each was tried, and could hurt a user.
1. **A list of old names can cost a station its old record.** OLD has a duct and a k of 0.723, both starting at 10 m. NEW has three of 1.341, starting at 111 m. With OLD → NEW, the strict read fails, and the lossy one skips both of OLD's, so the lowest k rises to 1.341. The ticket asks for the counts added together. A smaller move can lose a sounding too: if OLD's three start at 10 m, and NEW's two at 70 m and 120 m, the last is good only without the list.
2. **A blank in the surface row can change k greatly, and nothing says so.** Take the (height, pressure, temperature, dew point) rows (12, 1013, 32, 31), (90, 1004, 29, 15), (1000, 902, 22, 10) and (1200, 880, 20, 9). They give k = 19.808. With the first row's dew point or height blank, the sounding starts 78 m up, and gives 1.353.
3. **A mark for a missing value that's in range is taken for a number.** The rows (12, 1013, 30, 26) and (1012, 900, 22, -99.9) are called ducting, even with a humidity of 80 beside the mark. With a blank there, k is 1.781. Heights of -99 and pressures of 999.9 pass too.
4. **A file that's cut inside its last number gives a false duct.** (10, 320) and (1010, 280), cut to 28, is ducting in a strict read. A cut inside a station's name, if that's the last column, moves the row to a new station, and a lossy read measures the real sounding without it.
5. **Some packed files are passed over in silence.** Beside a good file, b.zip, b.tar.gz, b.csv.Z and b.csv.7z are left out, and the read succeeds.
6. **If most of a station's soundings start too high, those are the ones that count.** With two that start at 500 m and a duct that starts at 10 m, the lossy read skips the duct.
7. **A trapping layer inside the kilometer isn't reported.** (10, 380), (110, 330) and (1010, 300) fall by 500 N-units per km over the first 100 m, and give k = 2.038.

## 2027-01-07, a second look at the same code
One more bug was found. The one above is still open.

### What was tried
It looks where the review above didn't, again through a separate program that imports the package.
- Files that are replaced, rewritten in place or moved during a read, on two kinds of file system. Replacing one file with the same rows never gave a wrong answer, in 1,500 reads. Moving soundings from one file to another did, as below.
- 400 reads with deadlines from 0 to 40 ms, and 32 reads at once. Each failed or gave the whole archive.
- 30 odd file names and depths, such as Latin-1 names and 1,500 nested folders. Also 13 spellings of the granted folder, absolute links, handles to only some files, and a file of 4.5 GB, which took 8 s.
- A file without read permission fails the read. That was only tried on the fake disk.
- The fakes from another project's tests, all 1,200,001 gradients, and `stet release` of the package.
- About 25 files with the habits and mistakes of real ones. Those that could hurt are listed below.

### Bug: if the archive is updated during a read, soundings that never left it can go missing, with no warning
**Input.** A folder has 1975-2023.csv, which is 121 MB of another station and makes a read take 0.5 s, and this current.csv:

```csv
station,time,height_m,refractivity
A,2024-01-01T00:00:00Z,10,320
A,2024-01-01T00:00:00Z,1010,380
A,2024-01-02T00:00:00Z,10,320
A,2024-01-02T00:00:00Z,1010,160
A,2025-01-01T00:00:00Z,10,320
A,2025-01-01T00:00:00Z,1010,280
```

Start either read. After 0.1 s, roll the year over: first add 2024.csv with the four rows from 2024, and then replace current.csv with one that has just the last two. Write each under a hidden name and rename it into place, so that no file is ever half written.

**The right answer.** The report that a read gives before, between and after those two steps, or else a failure. All three soundings are in the archive at every moment, and rule 8 of NOTES.md says that each is counted once or listed as skipped, or else the read fails. Neither README.md nor NOTES.md says that the folder has to stay still.

    Dec-Feb: 2 used, 1 left out as ducting; k at 99.9% 0.723, 99% 0.723, 90% 0.723, 50% 1.341, 10% 1.341

**What it did.** Both reads succeeded without 2024, in 10 runs of 10 each, and the lossy one listed nothing as skipped. The duct is gone, and the k at 99.9% asks for too little clearance.

    Dec-Feb: 1 used, 0 left out as ducting; k at 99.9% 1.341, 99% 1.341, 90% 1.341, 50% 1.341, 10% 1.341

Two other updates gave the same wrong report:
- The granted folder is a link, as README.md allows, and is switched during the read from a complete copy of the old layout to one of the new. That was 10 runs of 10.
- 2024.csv is moved back and forth between two subfolders. That was 1 run of 600.

An archive that nothing writes to during a read isn't affected.

### For the owner to decide
Each of these follows README.md, NOTES.md or the CSV standard, and gives its answer in a strict read with no warning. The numbers go on from the list above.

8. **A gap of up to 2,000 m can hide a duct.** (10, 400), (1010, 235) and (2010, 200) are ducting. With the 235 blank, k is 2.754.
9. **Two ditto marks in an unused column swallow the rows between them.** A lone `"` opens a quoted cell, and the next one closes it. Three soundings of two rows each have a `note` column, with `"` in the last row of the first two. The second, which is a duct, is neither counted nor listed.
10. **Rows from the balloon's descent count as levels.** (100, 320), (600, 300), (1100, 280) and (3000, 220) give k = 1.341. Add (1500, 262), (700, 296) and (20, 360), as it falls into a valley, and the sounding starts where it landed, and gives 1.957.
11. **A file that's cut between rows can hide a duct, if its rows go from the top down.** (1200, 284), (1000, 291), (90, 342.5) and (12, 450) are ducting. Without the last line, k is 1.533. It's 1.533 too if just the 450 is blank, even with that row's pressure, temperature and dew point beside it.
12. **A wrong unit that's in range is taken as it is.** The (height, pressure, temperature, humidity) rows (12, 1013, 30, 90) and (1012, 900, 26, 10) are ducting. With the humidities as 0.9 and 0.1, k is 1.210. Pressures in kPa pass too, and so do pressures that rise with height.
13. **One launch counts twice if two files time it differently,** as with a nominal 00:00 and a release at 23:02 the day before.
14. **A name in the list has to have the very same characters as the file's.** With Zürich → LSZH, rows that spell the ü as a u and a separate accent stay under a station that prints as Zürich. A pair also does nothing if its old name starts with a byte-order mark, as it may in a list that's loaded from a file.
15. **With `grants.readable_files`, a name that matches nothing is passed over.** Given 2025.csv and either a missing file or `./2023.csv`, which does exist, the read succeeds with just 2025.
