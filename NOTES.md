# Notes

## Open questions
SPEC.md leaves these open. Each says what the package does today.
- **What format is the archive in?** CSV files that give refractivity by height. Working refractivity out from pressure, temperature and humidity is left to whoever fills the archive.
- **What about a sounding that has no gradient,** such as one that stops below a kilometer? It can be neither a k nor ducting, so it fails the read. A caller can ask to go on without it, and is then told of each one.
- **Is a thin duct ducting?** Only the gradient over the whole lowest kilometer counts. A trapping layer inside it isn't reported if that gradient is above the threshold.
- **Is a link to a hidden folder part of the archive?** Yes, if the link's own name isn't hidden. Passing it over would lose its soundings without a word.
- **Which threshold, seasons and percentiles?** The threshold is -157 N-units per km. Seasons are December to February and so on, with all years pooled. The percentiles are the k that's reached in 99.9%, 99%, 90%, 50% and 10% of profiles.

## Rules that must always hold
1. Every profile is reported either with a positive, finite k or as ducting, and never both.
2. A gradient at or past the trapping threshold is always ducting, and no other is.
3. A season's percentiles come only from that season's profiles that aren't ducting.
4. A season's report says how many profiles were left out as ducting, and none goes missing or counts twice.
5. I'm never told that the beam bends more than the archive says, read to three places. Rounding and percentiles err toward a lower k, which asks for more clearance.
6. The package reads nothing outside the folder that I gave it.

## Other rules
- A profile's season goes by its date in UTC. A time has to be in RFC 3339 form, with a `Z` or an offset.
- A number that's halfway between two thousandths is rounded away from zero. The limits on a cell apply after rounding.
- The top of the kilometer is interpolated between the nearest levels, however far apart they are.
- A row that's repeated counts once. Two refractivities at one height leave a sounding with no gradient only if that's the ground, or a nearest level to the top of the kilometer.
- Files and folders whose names start with a dot are passed over. Case doesn't matter in `.csv` or in a column's name, but it does in a station's. Spaces around a cell are ignored.
- A link counts as the file or folder that it leads to, under the link's own name. So `current -> .store` is read, though `.store` alone wouldn't be. A link that leads out of the folder, or to nothing, fails the read.
- A folder with no soundings fails the read. So does a bad or unreadable file, even if the read is lossy. A file with just a header adds nothing, and an empty one is bad.
- Stations come in order of name, and profiles in order of time. A skipped sounding is in no season's counts.
