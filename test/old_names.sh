#!/bin/sh
# Builds README.md's example of old names, and runs it on a long record.
set -e
package=$(pwd)
work=$(mktemp -d)
trap 'rm -rf "$work"' EXIT
cd "$work"
mkdir src soundings
head -n 1 "$package/package.stet" >package.stet
sed -n '/^### Old names/,/^```$/p' "$package/README.md" | sed '1,/^```stet$/d;$d' >src/main.stet

# Exit code 3 says that the package is installed, and needs a grant.
stet add "$package" radio/refractivity || test $? = 3
echo "  may use files.read" >>package.stet
stet build -o planner

# Two soundings a day, of 30 levels each, with a duct on the first of each month.
write_years() {
  awk -v station="$1" -v from="$2" -v to="$3" 'BEGIN {
    print "station,time,height_m,refractivity"
    for (year = from; year <= to; year++) for (month = 1; month <= 12; month++)
      for (day = 1; day <= 28; day++) for (hour = 0; hour <= 12; hour += 12)
        for (level = 0; level < 30; level++)
          printf "%s,%d-%02d-%02dT%02d:00:00Z,%d,%.2f\n", station, year, month, day, hour,
            level * 60, 400 - level * 0.06 * (day == 1 ? 157 : 30 + day)
  }' >"soundings/$1.csv"
}

# These make fifty years, since 2000 was published under two names.
write_years JAX 1975 1989
write_years KJAX 1990 2000
write_years 72206 2000 2024
report="8100 used, 300 left out as ducting; k at 99.9% 1.256, 99% 1.256, 90% 1.276, 50% 1.401, 10% 1.554"
test "$(./planner)" = "72206 Dec-Feb: $report"
