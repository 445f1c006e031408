// How truly a clamp that fitted showed the heater's current, which is in step with its voltage.
must not panic

import ./fit { Match, Milliwatts, Trial }
import ./heater
import ./median

// What a clamp showed in one round, on the phase that fitted, and turned the right way.
pub data Power { real: Milliwatts, reactive: Milliwatts }

pub type Rounds = List<Power> where it.size > 0

// The share of the heater's power that a clamp typically saw, to the nearest whole percent.
pub type Reading = Int where -(1 << 40) <= it <= 1 << 40

// A shift is kept as its tangent in millionths, which sorts as the angle does.
type Shift = Int where -(1 << 60) <= it <= 1 << 60

const max_shift = 296_213  // 16.5 degrees

// The rounds on each circuit where the clamp fits clearly. A circuit's clamp has just one.
pub fn clear_trials(trials: [Trial], rating: heater.Watts) -> List<Rounds> {
  trials.filter_map(trial => rounds_if_clear(trial, rating))
}

fn rounds_if_clear(trial: Trial, rating: heater.Watts) -> Rounds? {
  :clear(found) = fit.judge_trial(trial.real, rating) else return none
  phase = Int(found.phase)
  sign = if found.is_backward { -1 } else { 1 }
  List.filled_by(trial.real.size, round => Power {
    real: sign * trial.real[round][phase],
    reactive: sign * trial.reactive[round][phase],
  })
}

pub fn shifts_too_much(trials: [Rounds]) -> Bool {
  require trials.size > 0

  shift: Shift = median.of(trials.map(rounds => Int(typical_shift(rounds))))
  shift.abs() > max_shift
}

fn typical_shift(rounds: Rounds) -> Shift { median.of(rounds.map(power => Int(shift_in(power)))) }

// A spoiled round may show no real power, or less. That's a shift of 90 degrees or more, so it's
// sorted to one end.
fn shift_in(power: Power) -> Shift { 1_000_000 * power.reactive / max(power.real, 1) }

pub fn reading_of(trials: [Rounds], rating: heater.Watts) -> Reading {
  require trials.size > 0

  milliwatts: Milliwatts = median.of(trials.map(rounds => Int(typical_milliwatts(rounds))))
  (milliwatts + 5 * rating).floor_div(10 * rating)
}

fn typical_milliwatts(rounds: Rounds) -> Milliwatts {
  median.of(rounds.map(power => Int(power.real)))
}

// It's nearer to 100, or else as near and lower.
pub fn is_truer(reading: Reading, other: Reading) -> Bool {
  ((reading - 100).abs(), reading) < ((other - 100).abs(), other)
}

// The clamp is still used as it reads, since the heater's label may be what's wrong.
pub fn needs_checking(reading: Reading) -> Bool { reading < 95 or reading > 105 }

// Whichever way round a clamp is, it shows the same once it's turned the right way. So it has the
// same shift and the same reading.
pub proof fn turning_keeps_the_rounds(
  trials: List<Trial>,
  turned: List<Trial>,
  rating: heater.Watts,
) {
  require turned.size == trials.size and every i, trial in trials { is_turned(trial, turned[i]) }
  claim clear_trials(turned, rating) == clear_trials(trials, rating)

  prove every i, trial in trials {
    rounds_if_clear(turned[i], rating) == rounds_if_clear(trial, rating)
  } by {
    fit.turning_keeps_the_verdict(trial.real, turned[i].real, rating)
  }
}

pub spec fn is_turned(trial: Trial, turned: Trial) -> Bool {
  fit.is_turned(trial.real, turned.real) and fit.is_turned(trial.reactive, turned.reactive)
}
