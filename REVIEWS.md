# Reviews

## 2027-01-07, after the ticket on old names
One bug was found. "(10, 320)" below is a row's height and refractivity.

### What was tried
All of it went through a separate program that imports the package.
- 1,500 random archives, with both reads, next to an independent model in exact arithmetic. They had about 54,000 soundings, both kinds of file, blanks, old names, time offsets, many spellings of a number, and 1,750 gradients right on the threshold. Every gradient, k, count, percentile and kind of reason agreed. The model pools rows as NOTES.md says, so it couldn't find the bug below.
- About 130 odd inputs: numbers, times, encodings, joined and cut files, file names, links, pipes and bad lists of old names. None panicked or hung, and no link out of the folder was followed.
- A million soundings, tied, reversed or all skipped. Also a million stations, 50,000 old names for one station, 5 million levels in one sounding, and 50,000 files with a link to each. Each took under 4 s and about 400 MB at most.
- The fake archive, `fake_csv` read back, and shares of 0.001% and 100%.

### Bug: two names that disagree about a launch can give a k that neither has, with no warning
**Input.** `read_archive(folder, [("KJAX", "72206")])`, where both names have the same launch, at different heights, as when a station's elevation was revised along with its name:

```csv
station,time,height_m,refractivity
KJAX,2025-01-01T00:00:00Z,5,340
KJAX,2025-01-01T00:00:00Z,705,228
KJAX,2025-01-01T00:00:00Z,1405,116
72206,2025-01-01T00:00:00Z,10,350
72206,2025-01-01T00:00:00Z,1010,190
```

With no list, each name has a gradient of -160, and is ducting.

**The right answer.** A conflict, since README.md says of a sounding that's under two names, "If they disagree about it, that's a conflict". These two are about 10 N-units apart all the way up. Ducting would be defensible too, since both records say so, and the ticket adds an old name's profiles to the current one's. A k isn't.

**What it did.** The strict read succeeded, with one profile of -149.377 and **k = 20.595**. The duct is gone.

Ordinary air shows it too. KJAX with (5, 330), (705, 302) and (1405, 274), and 72206 with (10, 320) and (1010, 280), each give k = 1.341. With the list they give **k = 1.462**, which asks for less clearance than either record does, against rule 5 of NOTES.md.

Two files that use one name gave the same two answers. The rule in NOTES.md on two refractivities at one height doesn't forbid them, so the owner may have to say which rule wins.

### For the owner to decide
These gaps are named in README.md or NOTES.md. Each was tried, and could hurt a user.
1. **A list of old names can cost a station its old record.** OLD has a duct and a k of 0.723, both starting at 10 m. NEW has three of 1.341, starting at 111 m. With OLD → NEW, the strict read fails, and the lossy one skips both of OLD's, so the lowest k rises to 1.341. The ticket asks for the counts added together. A smaller move can lose a sounding too: if OLD's three start at 10 m, and NEW's two at 70 m and 120 m, the last is good only without the list.
2. **A blank in the surface row can change k greatly, and nothing says so.** Take the (height, pressure, temperature, dew point) rows (12, 1013, 32, 31), (90, 1004, 29, 15), (1000, 902, 22, 10) and (1200, 880, 20, 9). They give k = 19.808. With the first row's dew point or height blank, the sounding starts 78 m up, and gives 1.353.
3. **A mark for a missing value that's in range is taken for a number.** The rows (12, 1013, 30, 26) and (1012, 900, 22, -99.9) are called ducting, even with a humidity of 80 beside the mark. With a blank there, k is 1.781. Heights of -99 and pressures of 999.9 pass too.
4. **A file that's cut inside its last number gives a false duct.** (10, 320) and (1010, 280), cut to 28, is ducting in a strict read. A cut inside a station's name, if that's the last column, moves the row to a new station, and a lossy read measures the real sounding without it.
5. **Some packed files are passed over in silence.** Beside a good file, b.zip, b.tar.gz, b.csv.Z and b.csv.7z are left out, and the read succeeds.
6. **If most of a station's soundings start too high, those are the ones that count.** With two that start at 500 m and a duct that starts at 10 m, the lossy read skips the duct.
7. **A trapping layer inside the kilometer isn't reported.** (10, 380), (110, 330) and (1010, 300) fall by 500 N-units per km over the first 100 m, and give k = 2.038.
