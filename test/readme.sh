#!/bin/sh
# Follows README.md's first example as a newcomer would, and expects the output that it shows.
. test/common.sh
heading="Getting a season's report"

# The commands start in the package's folder, and end in a new one, which this puts inside $work.
commands=$(readme_block "$heading" 1)
export TMPDIR="$work"
cd "$package"
eval "$commands"

readme_block "$heading" 2 >soundings/harbor.csv
readme_block "$heading" 3 >src/main.stet
readme_block "$heading" 4 >shown
stet run >out
diff out shown
