// Why the median of a trial's rounds is judged as most of them are, and the same either way round.
part of fit

spec fn count_at_least(trial: [Response], phase: Int, limit: Int) -> Int {
  require 0 <= phase < 3

  trial.count(response => response[phase] >= limit)
}

spec fn count_at_most(trial: [Response], phase: Int, limit: Int) -> Int {
  require 0 <= phase < 3

  trial.count(response => response[phase] <= limit)
}

// The value keeps to any limit that most of the rounds keep to.
spec fn follows_majority(value: Int, trial: [Response], phase: Int) -> Bool {
  require 0 <= phase < 3

  every limit: Int {
    (if 2 * count_at_least(trial, phase, limit) > trial.size { value >= limit })
      and (if 2 * count_at_most(trial, phase, limit) > trial.size { value <= limit })
  }
}

proof fn stays_between(typical: Response, trial: [Response], phase: Int, low: Int, high: Int) {
  require 0 <= phase < 3, follows_majority(typical[phase], trial, phase)
  require -(1 << 40) <= low <= high <= 1 << 40
  require 2 * trial.count(response => low <= response[phase] <= high) > trial.size
  claim low <= typical[phase] <= high

  prove 2 * count_at_least(trial, phase, low) > trial.size
  prove 2 * count_at_most(trial, phase, high) > trial.size
}

proof fn typical_round_is_like_most(typical: Response, trial: [Response], rating: heater.Watts) {
  require every phase in 0..3 { follows_majority(typical[phase], trial, phase) }
  claim if mostly_responds(trial, rating) { not is_quiet(typical, rating) }
  claim if is_mostly_quiet(trial, rating) { is_quiet(typical, rating) } by {
    prove every phase in 0..3 { typical[phase].abs() < 250 * rating } by {
      stays_between(typical, trial, phase, 1 - 250 * rating, 250 * rating - 1)
    }
  }

  claim every found: Match {
    if mostly_fits_well(trial, rating, found) { fits_clearly(typical, rating, found) }
  } by {
    if found.is_backward {
      stays_between(typical, trial, Int(found.phase), -1250 * rating, -750 * rating)
    } else {
      stays_between(typical, trial, Int(found.phase), 750 * rating, 1250 * rating)
    }

    prove every other in 0..3 {
      if other != Int(found.phase) { typical[other].abs() <= 560 * rating }
    } by {
      stays_between(typical, trial, other, -560 * rating, 560 * rating)
    }
  }
}

proof fn turning_negates_the_median(trial: List<Response>, turned: List<Response>, phase: Phase) {
  require is_turned(trial, turned), trial.size > 0
  claim typical_rise(turned, phase) == -typical_rise(trial, phase)

  median.negating_negates_the_median(rises_on(trial, phase), rises_on(turned, phase))
}

proof fn turning_keeps_a_rounds_verdict(
  response: Response,
  turned: Response,
  rating: heater.Watts,
) {
  require is_negated(response, turned)
  claim judge(turned, rating) == opposite_fit(judge(response, rating))
}

proof fn turning_keeps_the_majority(
  trial: List<Response>,
  turned: List<Response>,
  rating: heater.Watts,
  found: Match,
) {
  require is_turned(trial, turned)
  claim mostly_fits(turned, rating, opposite(found)) == mostly_fits(trial, rating, found)

  prove every i, response in trial {
    fits_clearly(turned[i], rating, opposite(found)) == fits_clearly(response, rating, found)
  }
}
