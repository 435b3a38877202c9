# What the scripts here share. It has no #! line, so `stet test --scripts` doesn't run it by itself.
# A script starts in the package's folder, and this moves it to an empty one of its own.
set -e
package=$(pwd)
work=$(mktemp -d)
trap 'rm -rf "$work"' EXIT
cd "$work"

build_demo() {
  (cd "$package" && stet build demo/main.stet -o "$work/demo")
}

# Builds the program on standard input as ./planner, in a project that doesn't trust the package.
build_planner() {
  head -n 1 "$package/package.stet" >package.stet
  stet add "$package" radio/refractivity </dev/null
  echo "  may use files.read" >>package.stet
  mkdir src
  cat >src/main.stet
  stet build -o planner
}

# readme_block HEADING N prints the Nth block of code after that heading of README.md.
readme_block() {
  awk -v heading="$1" -v wanted="$2" '
    /^#+ / && substr($0, index($0, " ") + 1) == heading { is_after = 1 }
    is_after && /^```/ { fences++; next }
    fences == 2 * wanted - 1 { print; is_found = 1 }
    END { exit !is_found }
  ' "$package/README.md"
}

# write_years STATION FROM TO prints a file with two soundings a day, of 30 levels each, and a duct
# on the first of each month. Fifty years are 33,600 soundings, with this report on every season.
fifty_years="8100 used, 300 left out as ducting; k at 99.9% 1.256, 99% 1.256, 90% 1.276, 50% 1.401, 10% 1.554"
write_years() {
  awk -v station="$1" -v from="$2" -v to="$3" 'BEGIN {
    print "station,time,height_m,refractivity"
    for (year = from; year <= to; year++) for (month = 1; month <= 12; month++)
      for (day = 1; day <= 28; day++) for (hour = 0; hour <= 12; hour += 12)
        for (level = 0; level < 30; level++)
          printf "%s,%d-%02d-%02dT%02d:00:00Z,%d,%.2f\n", station, year, month, day, hour,
            level * 60, 400 - level * 0.06 * (day == 1 ? 157 : 30 + day)
  }'
}
