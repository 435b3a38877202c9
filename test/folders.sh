#!/bin/sh
# Reads real folders that have links, pipes and compressed files in them.
. test/common.sh
build_demo

# Each check starts from these: a granted folder with the demo's station, and another beside it.
start_afresh() {
  rm -rf granted other
  mkdir granted other
  cp "$package/demo/soundings/harbor.csv" granted
  sed s/HARBOR/OTHER/ granted/harbor.csv >other/other.csv
}

expect_harbor_in() {
  ./demo "$1" | diff - "$package/demo/expected.txt"
}

expect_refusal() {
  status=0
  ./demo granted >out 2>errors || status=$?
  test "$status" = 1
  test ! -s out
  grep -F "$1" errors
}

# A link out of the folder isn't followed.
for target in ../other/other.csv "$work/other/other.csv" ../other "$work/other"; do
  start_afresh
  ln -s "$target" "granted/$(basename "$target")"
  expect_refusal "access is denied"
done

# A link to nothing is named.
for target in gone harbor.csv/2024 2024; do
  start_afresh
  ln -s "$target" granted/2024
  expect_refusal '"2024"'
done

# Links to other kinds of file are passed over.
start_afresh
mkfifo granted/pipe
ln -s pipe granted/to-pipe
ln -s harbor.csv granted/to-file
expect_harbor_in granted

# A link to a folder is refused unless its name is hidden.
for target in .store .; do
  start_afresh
  mkdir granted/.store
  ln -s "$target" granted/current
  expect_refusal "current is a link to a folder, and links to folders aren't followed"
  mv granted/current granted/.current
  expect_harbor_in granted
done

# The granted folder may itself be a link.
start_afresh
ln -s granted way-in
expect_harbor_in way-in

# These two links are hard-linked copies, which lead to different stations.
start_afresh
mkdir -p granted/a/.raw granted/b/.raw
mv granted/harbor.csv granted/a/.raw/all.csv
mv other/other.csv granted/b/.raw/all.csv
ln -s .raw/all.csv granted/a/all.csv
ln -P granted/a/all.csv granted/b/all.csv
test "$(./demo granted | grep -cx -e HARBOR -e OTHER)" = 2

# A compressed file is refused.
start_afresh
touch granted/2024.csv.gz
expect_refusal "2024.csv.gz is compressed, so replace it with the unpacked file"

# Nothing writes to this pipe, so reading it would never end.
start_afresh
mkfifo granted/pipe.csv
expect_refusal pipe.csv
