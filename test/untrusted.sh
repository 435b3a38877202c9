#!/bin/sh
# Builds the demo as a stranger would: the package isn't trusted, and may only read what it's handed.
. test/common.sh
sed 's|^import refractivity|import radio/refractivity|' "$package/demo/main.stet" | build_planner
./planner "$package/demo/soundings" | diff - "$package/demo/expected.txt"
