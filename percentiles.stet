// The k-factors that a season can be relied on to reach.

part of refractivity

pub type Share = Percent where 0 < it <= 100

// Returns the highest k that at least `share` percent of the non-ducting profiles reach, or none if
// there are no such profiles. It's always a k that was observed, since one that was interpolated
// would be reached by fewer profiles than the caller asked for.
pub fn SeasonReport.k_exceeded(self, share: Share) -> KFactor? uses nothing {
  claim never panics
  claim (result is none) == @k_factors.is_empty()
  claim if result is some(k) { is_percentile(k, @k_factors, share) }

  if @k_factors.is_empty() { return none }
  needed = @k_factors.size.mul_div(share.units, Percent(100).units, :ceiling)
    else panic("a share is no more than the whole")

  @k_factors[@k_factors.size - needed]
}

// The k that's reached in 99.9%, 99%, 90%, 50% and 10% of a season's non-ducting profiles.
// Clearance is usually checked at the median and at 99.9% (ITU-R P.530).
pub data Percentiles {
  exceeded_99_9: KFactor,
  exceeded_99: KFactor,
  exceeded_90: KFactor,
  median: KFactor,
  exceeded_10: KFactor,
}

// Returns none if the season has no profiles, or only ducting ones.
pub fn SeasonReport.percentiles(self) -> Percentiles? uses nothing {
  claim (result is none) == @k_factors.is_empty()
  claim if result is some(k) {
    is_percentile(k.exceeded_99_9, @k_factors, 99.9)
      and is_percentile(k.exceeded_99, @k_factors, 99)
      and is_percentile(k.exceeded_90, @k_factors, 90)
      and is_percentile(k.median, @k_factors, 50)
      and is_percentile(k.exceeded_10, @k_factors, 10)
  }

  Percentiles {
    exceeded_99_9: try @k_exceeded(99.9),
    exceeded_99: try @k_exceeded(99),
    exceeded_90: try @k_exceeded(90),
    median: try @k_exceeded(50),
    exceeded_10: try @k_exceeded(10),
  }
}

// Enough of the k-factors reach k, and too few reach anything higher. 100% is 100,000 units.
spec fn is_percentile(k: KFactor, k_factors: [KFactor], share: Share) -> Bool {
  wanted = share.units * k_factors.size
  k_factors.has(k)
    and k_factors.count(other => other >= k) * 100_000 >= wanted
    and k_factors.count(other => other > k) * 100_000 < wanted
}
