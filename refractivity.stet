// Turns the profiles of sounding stations into effective earth k-factors, for checking the
// clearance of microwave links. Air that traps the beam is reported as ducting, and has no k.

pub module

must only panic explicitly

import csv
import grants
import io
import time
import unicode
import xxh

part units
part messages
part bending
part gradient
part seasons
part percentiles
part weather
part renames
part numbers
part columns
part rows
part files
part records
part soundings
part ground
part measure
part folders
part updates
part archive
