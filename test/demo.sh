#!/bin/sh
# Checks what the built demo prints.
. test/common.sh
build_demo

./demo "$package/demo/soundings" | diff - "$package/demo/expected.txt"

# An escape code in a station's name doesn't reach the terminal.
mkdir garbled
printf 'station,time,height_m,refractivity\nA\033[2JB,2025-01-01T00:00:00Z,10,320\n' >garbled/a.csv
./demo garbled >out
grep -F 'skipped: the sounding from A\x1b[2JB at' out
test "$(grep -c "$(printf '\033')" out)" = 0

# README.md's weather file prints what README.md says.
mkdir weather
readme_block "Weather files" 1 >weather/hills.csv
readme_block "Weather files" 2 >shown
./demo weather | diff - shown
