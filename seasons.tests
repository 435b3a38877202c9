fn profile_on(date: Str, gradient: Gradient) -> Profile {
  Profile { time: time.parse("{date}T12:00:00Z") else panic("that's a date"), gradient }
}

test "a season changes at midnight UTC" {
  (when, season) = each(
    ("2024-02-29T23:59:59Z", Season.dec_to_feb),
    ("2024-03-01T00:00:00Z", Season.mar_to_may),
    ("2024-03-01T00:30:00+01:00", Season.dec_to_feb),
    ("1969-11-30T23:59:59.9Z", Season.sep_to_nov),
    ("9999-12-31T23:59:59Z", Season.dec_to_feb),
  )

  expect Profile { time: time.parse(when) else panic("that's a time"), gradient: 0 }.season()
    == season
}

test "each month is in its season" {
  seasons = List.filled_by(12, i => profile_on("2025-{(i + 1).zero_pad(2)}-15", 0).season())
  expect seasons.map(season => Int(season)) == [0, 0, 1, 1, 1, 2, 2, 2, 3, 3, 3, 0]
}

test "a July is in its season after the year 9999, and before the year 0" {
  july =
    each(profile_on("9999-07-15", 0).time + 24h * 366, profile_on("0000-07-15", 0).time - 24h * 365)
  expect Profile { time: july, gradient: 0 }.season() == :jun_to_aug
}

// A Moment goes about 18,000 years each side of 1970.
type FarYear = Int where -16_000 <= it <= 20_000

fn is_leap(year: Int) -> Bool { year % 4 == 0 and (year % 100 != 0 or year % 400 == 0) }

fn days_in(years: Int, first: Int) -> Int {
  List.filled_by(years, i => if is_leap(first + i) { 366 } else { 365 }).sum()
}

test "the seasons start on the same days in every year that a time can be in" (year: FarYear) {
  new_year = if year >= 1970 { days_in(year - 1970, 1970) } else { -days_in(1970 - year, year) }
  march = Moment.epoch() + 24h * (new_year + 59 + Int(is_leap(year)))
  (days_later, ended, started): (Int, Season, Season) = each(
    (0, :dec_to_feb, :mar_to_may),
    (92, :mar_to_may, :jun_to_aug),
    (184, :jun_to_aug, :sep_to_nov),
    (275, :sep_to_nov, :dec_to_feb),
  )

  start = march + 24h * days_later
  expect Profile { time: start - 1us, gradient: 0 }.season() == ended
  expect Profile { time: start, gradient: 0 }.season() == started
}

test "a report pools the years, and leaves out ducting and other seasons" {
  profiles = [
    profile_on("2023-07-01", -78.5),
    profile_on("2024-06-01", -157),
    profile_on("2024-08-31", 0),
    profile_on("2024-09-01", -40),
    profile_on("2024-09-02", -300),
    profile_on("2025-07-01", -200),
  ]

  report = summarize(profiles, :jun_to_aug)
  expect report.k_factors == [1, 2] and report.ducting_count == 2
}

test "every profile is in exactly one season's report" (profiles: List<Profile>) {
  reports = Season.all.map(season => summarize(profiles, season))
  expect reports.sum(report => report.k_factors.size + report.ducting_count) == profiles.size
}
