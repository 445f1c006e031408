// How truly a clamp that fitted showed the heater's current, which is in step with its voltage.
must not panic

import ./fit { Match, Milliwatts, Trial }
import ./heater
import ./median

// What a clamp showed in one round, on the phase that fitted, and turned the right way.
pub data Power { real: Milliwatts, reactive: Milliwatts }

pub type Rounds = List<Power> where it.size > 0

// The share of the heater's power that a clamp typically saw, to the nearest whole percent.
pub type Reading = Int where -(1 << 40) <= it <= 1 << 40

// A shift is kept as its tangent in millionths, which sorts as the angle does.
type Shift = Int where -(1 << 60) <= it <= 1 << 60

// A clamp is warned of if it's over 3.5 degrees out, and refused if it's over 16.5.
pub table Limit | max_shift: Int {
  warning       | 61_162
  refusal       | 296_213
}

// What the heater showed of a clamp that's good enough to use. One that's warned of is still used
// as it reads, since the heater's label may be what's wrong.
pub data Grade {
  reading: Reading,
  has_reading_warning: Bool = false,
  has_shift_warning: Bool = false,
}

// The rounds on each circuit where the clamp fits clearly. A circuit's clamp has just one.
pub fn clear_trials(trials: [Trial], rating: heater.Watts) -> List<Rounds> {
  claim result.size == trials.count(trial => fit.judge_trial(trial.real, rating) is :clear(_))
  claim every trial in trials {
    if fit.judge_trial(trial.real, rating) is :clear(found) {
      any rounds in result { is_shown_in(trial, found, rounds) }
    }
  }

  claim every rounds in result {
    any trial in trials {
      fit.judge_trial(trial.real, rating) is :clear(found) and is_shown_in(trial, found, rounds)
    }
  }

  trials.filter_map(trial => rounds_if_clear(trial, rating))
}

fn rounds_if_clear(trial: Trial, rating: heater.Watts) -> Rounds? {
  claim match fit.judge_trial(trial.real, rating) {
    :clear(found) => result is some(rounds) and is_shown_in(trial, found, rounds)
    else => result is none
  }

  :clear(found) = fit.judge_trial(trial.real, rating) else return none
  phase = Int(found.phase)
  sign = if found.is_backward { -1 } else { 1 }
  List.filled_by(trial.real.size, round => Power {
    real: sign * trial.real[round][phase],
    reactive: sign * trial.reactive[round][phase],
  })
}

pub spec fn is_shown_in(trial: Trial, found: Match, rounds: [Power]) -> Bool {
  phase = Int(found.phase)
  rounds.size == trial.real.size and every i, power in rounds {
    (real, reactive) = (trial.real[i][phase], trial.reactive[i][phase])
    if found.is_backward {
      power.real == -real and power.reactive == -reactive
    } else {
      power.real == real and power.reactive == reactive
    }
  }
}

pub fn grade_of(trials: [Rounds], rating: heater.Watts) -> Grade {
  require trials.size > 0
  claim result.reading == reading_of(trials, rating)
  claim result.has_reading_warning == not (95 <= result.reading <= 105)
  claim result.has_shift_warning == shifts_over(trials, :warning)

  reading = reading_of(trials, rating)
  Grade {
    reading,
    has_reading_warning: reading < 95 or reading > 105,
    has_shift_warning: shifts_over(trials, :warning),
  }
}

pub fn shifts_over(trials: [Rounds], limit: Limit) -> Bool {
  require trials.size > 0

  // A shift isn't overlooked, and nor is one made out of a few spoiled rounds.
  claim if mostly_shifts_over(trials, :lag, limit) or mostly_shifts_over(trials, :lead, limit) {
    result
  }

  claim if mostly_keeps_in_step(trials, :lag, limit)
      and mostly_keeps_in_step(trials, :lead, limit) {
    not result
  }

  shifts = trials.map(rounds => Int(typical_shift(rounds)))

  // A trial's shift is on the same side of the limit as most of its rounds.
  prove median.count_at_most(shifts, limit.max_shift)
    >= trials.count(rounds => 2 * count_over_limit(rounds, :lag, limit) < rounds.size)
  prove median.count_at_least(shifts, -limit.max_shift)
    >= trials.count(rounds => 2 * count_over_limit(rounds, :lead, limit) < rounds.size)
  prove median.count_at_least(shifts, limit.max_shift + 1)
    >= trials.count(rounds => 2 * count_over_limit(rounds, :lag, limit) > rounds.size)
  prove median.count_at_most(shifts, -limit.max_shift - 1)
    >= trials.count(rounds => 2 * count_over_limit(rounds, :lead, limit) > rounds.size)

  shift: Shift = median.of(shifts)
  shift.abs() > limit.max_shift
}

fn typical_shift(rounds: Rounds) -> Shift {
  claim every limit: Limit {
    (lagging, leading) =
      (count_over_limit(rounds, :lag, limit), count_over_limit(rounds, :lead, limit))
    (if 2 * lagging > rounds.size { result > limit.max_shift })
      and (if 2 * lagging < rounds.size { result <= limit.max_shift })
      and (if 2 * leading > rounds.size { result < -limit.max_shift })
      and (if 2 * leading < rounds.size { result >= -limit.max_shift })
  }

  shifts = rounds.map(power => Int(shift_in(power)))
  prove every limit: Limit {
    median.count_at_most(shifts, limit.max_shift) + count_over_limit(rounds, :lag, limit)
      == rounds.size
  }

  prove every limit: Limit {
    median.count_at_least(shifts, -limit.max_shift) + count_over_limit(rounds, :lead, limit)
      == rounds.size
  }

  median.of(shifts)
}

// A spoiled round may show no real power, or less. That's a shift of 90 degrees or more, so it's
// sorted to one end.
fn shift_in(power: Power) -> Shift {
  claim every limit: Limit {
    (result > limit.max_shift) == is_over_limit(power, :lag, limit)
  }

  claim every limit: Limit {
    (result < -limit.max_shift) == is_over_limit(power, :lead, limit)
  }

  1_000_000 * power.reactive / max(power.real, 1)
}

pub type Way = lag | lead

// The tangent of 3.5 degrees is 0.0611626, and that of 16.5 is 0.2962135.
pub spec fn is_over_limit(power: Power, way: Way, limit: Limit) -> Bool {
  reactive = if way is :lag { power.reactive } else { -power.reactive }
  reactive > 0 and match limit {
    :warning => 1_000_000 * reactive >= 61_163 * power.real
    :refusal => 1_000_000 * reactive >= 296_214 * power.real
  }
}

pub spec fn count_over_limit(rounds: [Power], way: Way, limit: Limit) -> Int {
  rounds.count(power => is_over_limit(power, way, limit))
}

// Most of the trials show a shift over the limit this way, each in most of its rounds.
pub spec fn mostly_shifts_over(trials: [Rounds], way: Way, limit: Limit) -> Bool {
  2 * trials.count(rounds => 2 * count_over_limit(rounds, way, limit) > rounds.size) > trials.size
}

pub spec fn mostly_keeps_in_step(trials: [Rounds], way: Way, limit: Limit) -> Bool {
  2 * trials.count(rounds => 2 * count_over_limit(rounds, way, limit) < rounds.size) > trials.size
}

pub fn reading_of(trials: [Rounds], rating: heater.Watts) -> Reading {
  require trials.size > 0

  // It keeps to any limit that most of the trials do, each in most of its rounds.
  claim every percent: Int {
    if mostly_at_least(trials, (10 * percent - 5) * rating) { result >= percent }
  }

  claim every percent: Int {
    if mostly_at_most(trials, (10 * percent + 5) * rating - 1) { result <= percent }
  }

  milliwatts: Milliwatts = median.of(trials.map(rounds => Int(typical_milliwatts(rounds))))
  (milliwatts + 5 * rating).floor_div(10 * rating)
}

fn typical_milliwatts(rounds: Rounds) -> Milliwatts {
  claim every limit: Int {
    (if 2 * rounds.count(power => power.real >= limit) > rounds.size { result >= limit })
      and (if 2 * rounds.count(power => power.real <= limit) > rounds.size { result <= limit })
  }

  median.of(rounds.map(power => Int(power.real)))
}

spec fn mostly_at_least(trials: [Rounds], limit: Int) -> Bool {
  2 * trials.count(rounds => 2 * rounds.count(power => power.real >= limit) > rounds.size)
    > trials.size
}

spec fn mostly_at_most(trials: [Rounds], limit: Int) -> Bool {
  2 * trials.count(rounds => 2 * rounds.count(power => power.real <= limit) > rounds.size)
    > trials.size
}

// It's nearer to 100, or else as near and lower.
pub fn is_truer(reading: Reading, other: Reading) -> Bool {
  ((reading - 100).abs(), reading) < ((other - 100).abs(), other)
}

// Whichever way round a clamp is, it shows the same once it's turned the right way. So it has the
// same shift and the same reading.
pub proof fn turning_keeps_the_rounds(
  trials: List<Trial>,
  turned: List<Trial>,
  rating: heater.Watts,
) {
  require turned.size == trials.size and every i, trial in trials { is_turned(trial, turned[i]) }
  claim clear_trials(turned, rating) == clear_trials(trials, rating)

  prove every i, trial in trials {
    rounds_if_clear(turned[i], rating) == rounds_if_clear(trial, rating)
  } by {
    fit.turning_keeps_the_verdict(trial.real, turned[i].real, rating)
  }
}

pub spec fn is_turned(trial: Trial, turned: Trial) -> Bool {
  fit.is_turned(trial.real, turned.real) and fit.is_turned(trial.reactive, turned.reactive)
}
