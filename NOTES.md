# Notes

## Open questions
None.

## Rules that must always hold
1. A profile is ducting exactly when its gradient is at or past the trapping threshold. Any other has a positive, finite k, and none has both.
2. A season's percentiles come only from that season's profiles that aren't ducting.
3. No sounding goes missing or counts twice. A read gives the archive as it stood at one moment, or else fails, and says so if that's because the archive changed. Each of its soundings, even one that's all blanks, is counted once or listed as skipped, and a season's report says how many were left out as ducting. A change to something that's passed over doesn't fail a read. The only exceptions are the changes that can't be noticed, which README.md lists.
4. I'm never told that the beam bends more than the archive says, read to three places. From there on, rounding and percentiles err toward a lower k, which asks for more clearance. A sounding with two or more whole records never has a k above any of theirs, and never has a k if one of them is ducting.
5. The package reads nothing outside the folder that I gave it.
6. No k and no duct comes from a sounding that starts more than 100 m from its station's ground, or from interpolating across more than 2,000 m.
7. A missing value is never taken for a number.
8. A weather row says its N, to the nearest thousandth, as I'd get it for that one reading. So a weather file gives exactly the profiles that it would with those in a `refractivity` column.
9. The names that my list joins are one station, with one ground, and a launch under two of them counts once. An old name is never a station in the result, or the station of a skipped sounding. The list changes no other station's report.

## Other rules
Cells and columns:
- A number that's halfway between two thousandths is rounded away from zero. The limits on a cell apply after rounding, and so do those on a dew point's excess and on an N that's worked out.
- Case doesn't matter in `.csv` or in a column's name, but it does in a station's, in a file or in the list of old names. Spaces of any kind around a name or a cell's text are ignored.
- Spaces outside a cell's quotes, as in `A, "calm, clear"`, make the file bad, since that could be two cells or three. A carriage return by itself inside the quotes is a line break.
- Only the columns that a file uses have to have names of their own. Every row has to have as many cells as the header.
- A file that has neither `refractivity` nor enough weather columns is told of both, with every weather column that it lacks.

The folder:
- A folder with no soundings fails the read. So does a bad or unreadable file, even if the read is lossy. A file with just a header adds nothing, and an empty one is bad.
- A link to a file counts as that file, under the link's own name. So a file and a link to it each have a record of a sounding, as two copies would. A link that leads out of the folder, to nothing, or to a folder that can't be listed fails the read as unreadable, since there's no telling what's there.
- Adding, replacing or even touching a CSV file during a read can fail it as changed, though the soundings are the same.

Old names:
- A current name needn't be in any file. A pair whose old name is in no file does nothing, and one that's repeated counts once.
- The list is checked before the folder is touched. If it has several faults, the first pair with a blank name or a second current name is reported, and otherwise the first current name that's also an old one.

Results and messages:
- Stations come in order of current name, and then profiles and skipped soundings in order of time. A strict read fails with the first that a lossy one would skip. A skipped sounding is in no season's counts.
- Heights in a reason have no trailing zeros.
- If the granted folder doesn't exist, or is a link to nothing, the message is `can't read the archive: the granted folder doesn't exist`. It's called "the granted folder" for any other fault too, as in `the granted folder: access is denied`.
- In a message, line separators, marks that change the direction of text, and the bytes of a file's name that aren't UTF-8 are escaped too. A backslash or a quote in a name is escaped only in the message for an unreadable file.
