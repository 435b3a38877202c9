// The parts' tests see private names too, so they wouldn't notice if one of these lost its `pub`.

import refractivity {
  Archive, ArchiveError, BadEntry, BadFile, BadReading, BadRename, BadSounding, Bending, Celsius,
  Column, DewPoint, Fault, Flaw, Gap, Gradient, Hectopascals, Height, Humidity, KFactor, Level,
  LossyArchive, Meters, Moisture, NUnits, NUnitsPerKm, OffGround, Percent, Percentiles, Pressure,
  Profile, Ratio, Reading, Refractivity, Season, SeasonReport, Share, Temperature,
}

test "a caller can go from levels to a k, with no archive" {
  (height, top): (Height, Meters) = (10, 1010)
  (n, fall): (Refractivity, NUnits) = (320, 40)
  gradient: Gradient = refractivity.gradient_of([
    Level { height, refractivity: n },
    Level { height: top, refractivity: n - fall },
  ])

  expect gradient == NUnitsPerKm(-40) and gradient > refractivity.trapping_threshold
  expect refractivity.bending_of(gradient) == Bending.k(KFactor(Ratio.units(1341)))
}

test "a caller can name a reading's types" {
  (pressure_hpa, temperature_c) = (Pressure(Hectopascals(1000)), Temperature(Celsius(20)))
  moisture = each(Moisture.dewpoint_c(DewPoint(20)), Moisture.humidity_pct(Humidity(Percent(100))))
  expect refractivity.refractivity_of(Reading { pressure_hpa, temperature_c, moisture }) == 366.724
}

test "a caller can go from a read to a season's percentiles" with refractivity {
  lossy: LossyArchive = refractivity.read_archive_lossy(refractivity.fake_folder().readable, [])
  archive: Archive = lossy.archive
  profile: Profile = archive["UPLAND"][0]
  expect lossy.skipped.is_empty()
  expect profile.season() == Season.dec_to_feb and profile.bending() == :k(0.666)

  report: SeasonReport = refractivity.summarize([profile], :dec_to_feb)
  percentiles: Percentiles = try report.percentiles()
  expect percentiles.median == 0.666 and report.k_exceeded(Share(50)) == 0.666
}

test "a caller can build and print each kind of failure" {
  flaw = each(
    Flaw.gap(Gap { below: 0, above: 3000 }),
    Flaw.off_ground(OffGround { start: 200, ground: 0 }),
  )
  fault = each(Fault.bad_cell(Column.time), Fault.bad_reading(BadReading.dew_point_too_high))
  errors: List<ArchiveError> = [
    :bad_rename(BadRename.old_and_current("NAME")),
    :bad_entry(BadEntry.compressed("NAME")),
    :bad_file(BadFile { file: "NAME", line: 2, fault }),
    :bad_sounding(BadSounding { station: "NAME", time: Moment.epoch(), flaw }),
  ]

  expect errors.all(error => "{error}".contains("NAME"))
}

test "a caller gets the N of one reading, and can check a value's limits first" {
  reading = Reading { pressure_hpa: 1013.25, temperature_c: 15, moisture: :humidity_pct(50) }
  expect refractivity.refractivity_of(reading) == 311.370

  mark: refractivity.Hectopascals = -9999
  expect Pressure.of(mark) is none
}
