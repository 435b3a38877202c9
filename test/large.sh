#!/bin/sh
# Reads fifty years of a station, in three forms.
. test/common.sh
build_demo

# In one file.
mkdir together
write_years LONG 1975 2024 >together/long.csv
./demo together >out
test "$(grep -cF "$fifty_years" out)" = 4

# With a file for each sounding, and a folder for each year, the whole output is the same.
for year in $(seq 1975 2024); do mkdir -p "filed/$year"; done
awk -F, '
  NR == 1 { header = $0; next }
  $2 != launch {
    if (file) close(file)
    launch = $2
    file = "filed/" substr(launch, 1, 4) "/" substr(launch, 1, 13) ".csv"
    print header >file
  }
  { print >file }
' together/long.csv
./demo filed | diff - out

# As weather, with blanks. The humidity sensor fails on the first of each month.
mkdir weather
awk 'BEGIN {
  print "station,time,height_m,pressure_hpa,temperature_c,dewpoint_c"
  for (year = 1975; year < 2025; year++) for (month = 1; month <= 12; month++)
    for (day = 1; day <= 28; day++) for (hour = 0; hour <= 12; hour += 12) {
      launch = sprintf("LONG,%d-%02d-%02dT%02d:00:00Z", year, month, day, hour)
      print launch ",-90,1025,,"
      print launch ",12,1013,15," (day == 1 ? "" : 10)
      for (level = 0; level < 28; level++)
        printf "%s,%d,%d,%d,%s\n", launch, 1012 + level * 500, 900 - level * 28, 9 - level * 3,
          (day == 1 || level > 20 ? "" : 2 - level * 4)
    }
}' >weather/long.csv
./demo weather >out
report="8100 used, 0 left out as ducting; k at 99.9% 1.433, 99% 1.433, 90% 1.433, 50% 1.433, 10% 1.433"
test "$(grep -cF "$report" out)" = 4
test "$(grep -c "it has no complete level" out)" = 1200
