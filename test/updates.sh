#!/bin/sh
# Rolls the year over, switches the granted link or writes a log, while the demo reads a real folder.
. test/common.sh
build_demo

# Each argument is a date and the refractivity at the top, as in 2025-01-01=280.
write_soundings() {
  echo station,time,height_m,refractivity
  for sounding; do
    printf 'A,%sT00:00:00Z,%s\n' "${sounding%=*}" 10,320 "${sounding%=*}" "1010,${sounding#*=}"
  done
}

roll_over() {
  write_soundings 2024-01-01=380 2024-01-02=160 >"$1/.new"
  mv "$1/.new" "$1/2024.csv"
  write_soundings 2025-01-01=280 >"$1/.new"
  mv "$1/.new" "$1/current.csv"
}

# Four copies of this make the read last until the update.
write_years LONG 1975 2024 >long.csv

for update in roll switch log; do
  rm -rf before after live
  for copy in before after; do
    mkdir $copy
    for part in 1 2 3 4; do ln long.csv $copy/1975-2023.$part.csv; done
    write_soundings 2024-01-01=380 2024-01-02=160 2025-01-01=280 >$copy/current.csv
  done

  roll_over after
  ln -s before live
  ./demo live >during 2>&1 &
  sleep 0.1
  case $update in
    roll) roll_over before ;;
    switch) ln -s after next && mv -T next live ;;
    log) echo done | tee before/.2024.tmp >before/log.txt ;;
  esac

  if wait $!; then
    grep -F "Dec-Feb: 2 used, 1 left out as ducting; k at 99.9% 0.723" during
  else
    test $update != log
    grep -F "the archive changed during the read" during
  fi
done
