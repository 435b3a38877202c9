// Turns the profiles of sounding stations into effective earth k-factors, for checking the
// clearance of microwave links. Air that traps the beam is reported as ducting, and has no k.

pub module

must only panic explicitly

import csv
import grants
import io
import time
import unicode

part bending, gradient, seasons, percentiles, weather, soundings, ground, measure, folders, archive
