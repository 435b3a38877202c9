#!/bin/sh
# Builds README.md's example of old names, and runs it on a long record.
. test/common.sh
readme_block "Old names" 1 | build_planner

# These make fifty years, since 2000 was published under two names.
mkdir soundings
write_years JAX 1975 1989 >soundings/JAX.csv
write_years KJAX 1990 2000 >soundings/KJAX.csv
write_years 72206 2000 2024 >soundings/72206.csv
test "$(./planner)" = "72206 Dec-Feb: $fifty_years"
