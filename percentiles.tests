fn winter_of(gradients: [Gradient]) -> SeasonReport {
  summarize(gradients.map(gradient => Profile { time: Moment.epoch(), gradient }), :dec_to_feb)
}

// The k-factors are 0.001, 0.002 and so on, so each one gives its own rank.
fn ranked(count: Size) -> SeasonReport {
  k_factors = List.filled_by(count, i => KFactor(Ratio.units(i + 1)))
  SeasonReport { season: :dec_to_feb, k_factors, ducting_count: 0 }
}

test "the percentiles count down from the highest k" {
  expect ranked(2000).percentiles() == Percentiles {
    exceeded_99_9: 0.003,
    exceeded_99: 0.021,
    exceeded_90: 0.201,
    median: 1.001,
    exceeded_10: 1.801,
  }
}

test "it takes a thousand profiles for 99.9% to pass over the worst" {
  expect ranked(999).k_exceeded(99.9) == 0.001
  expect ranked(1000).k_exceeded(99.9) == 0.002
  expect ranked(1000).k_exceeded(100) == 0.001
  expect ranked(1000).k_exceeded(0.001) == 1
}

test "ties and a single profile give the k that was seen" {
  expect winter_of([0, -78.5, 0, 0]).k_exceeded(each(25.001, 50, 100)) == 1
  expect winter_of([0, -78.5, 0, 0]).k_exceeded(25) == 2
  expect winter_of([-78.5]).k_exceeded(each(0.001, 100)) == 2
}

test "a season with nothing but ducting has no percentiles" {
  expect winter_of([]).percentiles() is none
  expect "{winter_of([-157, -300])}" == "Dec-Feb: 0 used, 2 left out as ducting; no k"
}

test "a ducting profile changes no percentile" (gradients: List<Gradient>, share: Share) {
  expect winter_of(gradients + [-157]).k_exceeded(share) == winter_of(gradients).k_exceeded(share)
}

test "a report prints its counts and its percentiles" {
  expect "{winter_of([0, -39.25, -78.5, -200])}"
    == "Dec-Feb: 3 used, 1 left out as ducting; "
      + "k at 99.9% 1.000, 99% 1.000, 90% 1.000, 50% 1.333, 10% 2.000"
}
