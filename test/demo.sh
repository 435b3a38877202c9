#!/bin/sh
# Runs the built demo on real folders: its own, some with links, and large ones.
set -e
work=$(mktemp -d)
trap 'rm -rf "$work"' EXIT
stet build demo/main.stet -o "$work/demo"

"$work/demo" demo/soundings | diff - demo/expected.txt

# README.md's weather file prints what README.md says.
mkdir "$work/weather"
sed -n '/^station,time,height_m,pressure_hpa/,/^```$/p' README.md | sed '$d' >"$work/weather/hills.csv"
sed -n '/^```text$/,/^```$/p' README.md | sed '1d;$d' >"$work/shown"
test -s "$work/shown"
"$work/demo" "$work/weather" | diff - "$work/shown"

expect_refusal() {
  status=0
  "$work/demo" "$work/granted" >"$work/out" 2>"$work/errors" || status=$?
  test "$status" = 1
  test ! -s "$work/out"
  grep -F "$1" "$work/errors"
}

mkdir "$work/granted" "$work/other"
cp demo/soundings/harbor.csv "$work/granted"
sed s/HARBOR/OTHER/ demo/soundings/harbor.csv >"$work/other/other.csv"
for target in ../other/other.csv "$work/other/other.csv" ../other "$work/other"; do
  link="$work/granted/$(basename "$target")"
  ln -s "$target" "$link"
  expect_refusal "access is denied"
  rm "$link"
done

for target in gone harbor.csv/2024 2024; do
  ln -s "$target" "$work/granted/2024"
  expect_refusal '"2024"'
  rm "$work/granted/2024"
done

# Links to other kinds of file are passed over.
mkfifo "$work/granted/pipe"
ln -s pipe "$work/granted/to-pipe"
ln -s harbor.csv "$work/granted/to-file"
"$work/demo" "$work/granted" | diff - demo/expected.txt

# A link to a folder is refused unless its name is hidden, but the granted folder may be one.
mkdir "$work/granted/.store"
for target in .store .; do
  ln -s "$target" "$work/granted/current"
  expect_refusal "current is a link to a folder, and links to folders aren't followed"
  mv "$work/granted/current" "$work/granted/.current"
  "$work/demo" "$work/granted" | diff - demo/expected.txt
  rm "$work/granted/.current"
done

ln -s granted "$work/way-in"
"$work/demo" "$work/way-in" | diff - demo/expected.txt

touch "$work/granted/2024.csv.gz"
expect_refusal "2024.csv.gz is compressed, so replace it with the unpacked file"
rm "$work/granted/2024.csv.gz"

# An escape code in a station's name doesn't reach the terminal.
mkdir "$work/garbled"
printf 'station,time,height_m,refractivity\nA\033[2JB,2025-01-01T00:00:00Z,10,320\n' >"$work/garbled/a.csv"
"$work/demo" "$work/garbled" >"$work/out"
grep -F 'skipped: the sounding from A\x1b[2JB at' "$work/out"
test "$(grep -c "$(printf '\033')" "$work/out")" = 0

# The two links are hard-linked copies, which lead to different stations.
mkdir -p "$work/copies/a/.raw" "$work/copies/b/.raw"
cp demo/soundings/harbor.csv "$work/copies/a/.raw/all.csv"
cp "$work/other/other.csv" "$work/copies/b/.raw/all.csv"
ln -s .raw/all.csv "$work/copies/a/all.csv"
ln -P "$work/copies/a/all.csv" "$work/copies/b/all.csv"
test "$("$work/demo" "$work/copies" | grep -cx -e HARBOR -e OTHER)" = 2

# Nothing writes to this pipe, so reading it would never end.
mkfifo "$work/granted/pipe.csv"
expect_refusal pipe.csv

# Fifty years of a station: 33,600 soundings of 30 levels, with a duct on the first of each month.
mkdir "$work/large"
awk 'BEGIN {
  print "station,time,height_m,refractivity"
  for (year = 1975; year < 2025; year++) for (month = 1; month <= 12; month++)
    for (day = 1; day <= 28; day++) for (hour = 0; hour <= 12; hour += 12)
      for (level = 0; level < 30; level++)
        printf "LONG,%d-%02d-%02dT%02d:00:00Z,%d,%.2f\n", year, month, day, hour, level * 60,
          400 - level * 0.06 * (day == 1 ? 157 : 30 + day)
}' >"$work/large/long.csv"
"$work/demo" "$work/large" >"$work/out"
report="8100 used, 300 left out as ducting; k at 99.9% 1.256, 99% 1.256, 90% 1.276, 50% 1.401, 10% 1.554"
test "$(grep -cF "$report" "$work/out")" = 4

# The year is rolled over, or the granted link is switched, while 120 MB of another station is read.
write_soundings() {
  echo station,time,height_m,refractivity
  for sounding; do
    printf 'A,%sT00:00:00Z,%s\n' "${sounding%=*}" 10,320 "${sounding%=*}" "1010,${sounding#*=}"
  done
}

roll_over() {
  write_soundings 2024-01-01=380 2024-01-02=160 >"$1/.new"
  mv "$1/.new" "$1/2024.csv"
  write_soundings 2025-01-01=280 >"$1/.new"
  mv "$1/.new" "$1/current.csv"
}

for update in roll switch log; do
  rm -rf "$work/before" "$work/after" "$work/live"
  for copy in "$work/before" "$work/after"; do
    mkdir "$copy"
    for part in 1 2 3 4; do ln "$work/large/long.csv" "$copy/1975-2023.$part.csv"; done
    write_soundings 2024-01-01=380 2024-01-02=160 2025-01-01=280 >"$copy/current.csv"
  done

  roll_over "$work/after"
  ln -s before "$work/live"
  "$work/demo" "$work/live" >"$work/during" 2>&1 &
  sleep 0.1
  case $update in
    roll) roll_over "$work/before" ;;
    switch) ln -s after "$work/next" && mv -T "$work/next" "$work/live" ;;
    log) echo done | tee "$work/before/.2024.tmp" >"$work/before/log.txt" ;;
  esac

  if wait $!; then
    grep -F "Dec-Feb: 2 used, 1 left out as ducting; k at 99.9% 0.723" "$work/during"
  else
    test $update != log
    grep -F "the archive changed during the read" "$work/during"
  fi
done

# The fifty years again, with a file for each sounding, and a folder for each year.
for year in $(seq 1975 2024); do mkdir -p "$work/filed/$year"; done
awk -F, -v store="$work/filed" '
  NR == 1 { header = $0; next }
  $2 != launch {
    if (file) close(file)
    launch = $2
    file = store "/" substr(launch, 1, 4) "/" substr(launch, 1, 13) ".csv"
    print header >file
  }
  { print >file }
' "$work/large/long.csv"
"$work/demo" "$work/filed" | diff - "$work/out"

# Fifty years of weather, with blanks. The humidity sensor fails on the first of each month.
mkdir "$work/large-weather"
awk 'BEGIN {
  print "station,time,height_m,pressure_hpa,temperature_c,dewpoint_c"
  for (year = 1975; year < 2025; year++) for (month = 1; month <= 12; month++)
    for (day = 1; day <= 28; day++) for (hour = 0; hour <= 12; hour += 12) {
      launch = sprintf("LONG,%d-%02d-%02dT%02d:00:00Z", year, month, day, hour)
      print launch ",-90,1025,,"
      print launch ",12,1013,15," (day == 1 ? "" : 10)
      for (level = 0; level < 28; level++)
        printf "%s,%d,%d,%d,%s\n", launch, 1012 + level * 500, 900 - level * 28, 9 - level * 3,
          (day == 1 || level > 20 ? "" : 2 - level * 4)
    }
}' >"$work/large-weather/long.csv"
"$work/demo" "$work/large-weather" >"$work/out"
report="8100 used, 0 left out as ducting; k at 99.9% 1.433, 99% 1.433, 90% 1.433, 50% 1.433, 10% 1.433"
test "$(grep -cF "$report" "$work/out")" = 4
test "$(grep -c "it has no complete level" "$work/out")" = 1200
