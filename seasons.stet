// From a station's profiles to a report on each season.

part of refractivity

// One sounding, reduced to what a planner needs of it.
pub data Profile { time: Moment, gradient: Gradient }

pub fn Profile.bending(self) -> Bending uses nothing {
  claim (result is :ducting) == (@gradient <= -157)

  // The claims of `summarize` get each k from here, so this ties them to the formula.
  claim result == bending_of(@gradient)

  bending_of(@gradient)
}

// Seasons are named by their months, since July is summer at only some stations.
pub table Season | label: Str {
  dec_to_feb     | "Dec-Feb"
  mar_to_may     | "Mar-May"
  jun_to_aug     | "Jun-Aug"
  sep_to_nov     | "Sep-Nov"
}

// Goes by the date in UTC.
pub fn Profile.season(self) -> Season uses nothing {
  claim Int(result) == month_of(@time) % 12 / 3

  match month_of(@time) {
    12 | 1 | 2 => :dec_to_feb
    3..=5 => :mar_to_may
    6..=8 => :jun_to_aug
    9..=11 => :sep_to_nov
  }
}

// `time.date` stops at the years 0 and 9999, and a Moment doesn't. The calendar repeats every 400
// years.
fn month_of(moment: Moment) -> time.Month {
  claim if time.min_millis <= moment.ms() <= time.max_millis { result == time.date(moment).month }

  if time.min_millis <= moment.ms() <= time.max_millis { return time.date(moment).month }
  time.date(Moment.from_ms(moment.ms().floor_mod(ms_in_400_years))).month
}

const ms_in_400_years = 146_097 * 24 * 3_600_000

// `k_factors` has the k of each profile that isn't ducting, lowest first. `ducting_count` is the
// number that were left out.
pub type SeasonReport {
  pub readonly season: Season,
  pub readonly k_factors: List<KFactor>,
  pub readonly ducting_count: Size,
}
  claim @k_factors.is_sorted()

SeasonReport is Shown {
  fn text(self) -> Text {
    counts = "{@season.label}: {@k_factors.size} used, {@ducting_count} left out as ducting"
    k = @percentiles() else return "{counts}; no k"
    "{counts}; k at 99.9% {k.exceeded_99_9}, 99% {k.exceeded_99}, 90% {k.exceeded_90}, "
      + "50% {k.median}, 10% {k.exceeded_10}"
  }
}

// Reports on the profiles that fall in this season, whatever their year.
pub fn summarize(profiles: [Profile], season: Season) -> SeasonReport uses nothing {
  spec in_season = profiles.filter(profile => profile.season() == season)

  claim never panics
  claim result.season == season
  claim result.ducting_count == in_season.count(profile => profile.gradient <= -157)
  claim is_permutation(
    result.k_factors,
    in_season.filter_map(profile => profile.bending().k_factor()),
  )
  claim result.k_factors.size + result.ducting_count == in_season.size

  var k_factors = List<KFactor>(), ducting_count = 0
  for profile in profiles.filter(profile => profile.season() == season) {
    match profile.bending() {
      :k(k) => k_factors.push(k)
      :ducting => ducting_count += 1
    }
  }

  k_factors.sort()
  SeasonReport { season, k_factors, ducting_count }
}

// No profile falls between the seasons, or counts in two.
pub proof fn the_seasons_add_up(profiles: [Profile]) {
  claim summarize(profiles, :dec_to_feb).profile_count()
      + summarize(profiles, :mar_to_may).profile_count()
      + summarize(profiles, :jun_to_aug).profile_count()
      + summarize(profiles, :sep_to_nov).profile_count()
    == profiles.size

  prove count_in(profiles, :dec_to_feb)
      + count_in(profiles, :mar_to_may)
      + count_in(profiles, :jun_to_aug)
      + count_in(profiles, :sep_to_nov)
    == profiles.size
}

spec fn count_in(profiles: [Profile], season: Season) -> Int {
  profiles.count(profile => profile.season() == season)
}

spec fn SeasonReport.profile_count(self) -> Int { @k_factors.size + @ducting_count }

spec fn Bending.k_factor(self) -> KFactor? {
  if self is :k(k) { k } else { none }
}
