#!/bin/sh
# Builds the demo as a stranger would: the package isn't trusted, and may only read what it's handed.
set -e
package=$(pwd)
work=$(mktemp -d)
trap 'rm -rf "$work"' EXIT
cd "$work"
mkdir src
head -n 1 "$package/package.stet" >package.stet
sed 's|^import refractivity|import radio/refractivity|' "$package/demo/main.stet" >src/main.stet

# Exit code 3 says that the package is installed, and needs a grant.
stet add "$package" radio/refractivity || test $? = 3
echo "  may use files.read" >>package.stet
stet build -o planner
./planner "$package/demo/soundings" | diff - "$package/demo/expected.txt"
