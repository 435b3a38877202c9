// A small planning tool. For each station in a folder, it prints each season's report, and how far
// the earth rises into the middle of a 40 km link.

import grants
import printf
import refractivity { KFactor, Season }

const path_km = 40.0
const earth_radius_km = 6371.0

fn midpath_bulge_m(k: KFactor) -> F64 {
  1000.0 * path_km * path_km / (8.0 * F64(k) * earth_radius_km)
}

fn print_station(station: Str, profiles: [refractivity.Profile]) {
  Console.print(printf.replace_control_chars(station))
  for season in Season.all {
    report = refractivity.summarize(profiles, season)
    Console.print("  {report}")
    k = report.percentiles() else continue
    usual = midpath_bulge_m(k.median).to_fixed(1)
    worst = midpath_bulge_m(k.exceeded_99_9).to_fixed(1)
    Console.print("    bulge over {path_km} km: {usual} m at 50%, {worst} m at 99.9%")
  }
}

fn main() -> u8 {
  [folder] = Env.args() else {
    Log.line("usage: demo FOLDER")
    return 2
  }

  found = refractivity.read_archive_lossy(grants.readable("{folder}"))
  for bad in found.skipped { Console.print("skipped: {bad}") }
  for station, profiles in found.archive { print_station(station, profiles) }
  0
}
